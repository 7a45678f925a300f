// The runs that are being uploaded now. This is where a run's two senders meet its worker.
//
// Each file has an inbox with room for one batch, and the worker empties only the inbox of the file
// that it needs. So a sender that gets ahead finds its inbox full, and has to wait.
//
// A run is dropped by a worker too, so that only one task at a time ever has its files.
//
// Nothing here is saved. If an upload is lost, its senders resume from the run's saved progress.
import shared_state { SharedState, Table, Visitor }
import tasks
import ./fastq { Batch, Position }
import ./runs { Name }
import ./sides { Both, Side }
import ./unpacking { Checkpoint, Place }

pub const max_uploads = 32

pub shared port Uploads = SharedState<State>

// Uploads and guests get their ids from `next_id`, so a guest's id is above its upload's.
pub type State {
  uploads: Table<Name, Upload> = Table(),
  guests: Table<Int, Guest> = Table(),
  next_id: Int = 0,
}
  // Only a delivery fills an inbox, and it stays there until it's taken or the upload is closed.
  claim every method except [deliver, take_delivery, close, close_if_deserted] {
    every run: Name {
      every side: Side {
        @stream(run, side).inbox == (old self).stream(run, side).inbox
      }
    }
  }

  // Nothing else moves the place where a file resumes.
  claim every method except [open, deliver, close, close_if_deserted] {
    every run: Name {
      every side: Side {
        @stream(run, side).received == (old self).stream(run, side).received
      }
    }
  }

  // **Nothing is dropped unasked.**
  claim every method except [request_drop] {
    every run: Name {
      if @has_drop_request(run) { (old self).has_drop_request(run) }
    }
  }

type Upload { id: Int, stage: Stage, streams: Both<Stream>, is_dropping: Bool = false }

// A sender or a dropper. It may outlast its run, and by then the name may have a new one.
type Guest { run: Name, was_dropped: Bool = false }

type Stage =
  | needs_worker
  | opening
  | open
  | complete  // Both files had been saved to their ends, so the worker only has to publish them.

type Stream {
  sender_id: Int? = none,
  received: Place = Place {},    // The end of the last batch that went into the inbox.
  end: Place? = none,            // Where the file ends, if a sender has ever said so.
  has_ended: Bool = false,       // Whether the last batch has gone into the inbox.
  seen: Position = Position {},  // As the run's saved progress had it, when the upload was opened.
  inbox: Delivery? = none,
}

// If the file is gzipped, the checkpoint is the one to resume from after this batch.
pub data Delivery { batch: Frozen<Batch>, is_last: Bool, checkpoint: Checkpoint? = none }

pub fn Delivery.end(self) -> Place { Place { position: @batch.end, checkpoint: @checkpoint } }

// Whether this shows that its file doesn't have the record that ended at `seen`. The worker needs
// that record again before it can look ahead, so no read is skipped on account of another file.
fn Delivery.contradicts(self, seen: Position) -> Bool {
  index = seen.record_count - 1 - @batch.start.record_count
  if index < 0 { return false }
  record = @batch.records.get(index) else return @is_last or @batch.end.offset >= seen.offset
  record.end != seen
}

// Whether this is a stretch of the file, and is only the last if the file ends with it.
pub spec fn Delivery.is_in(self, file: [u8]) -> Bool {
  @batch.is_in(file) and (not @is_last or @batch.end.offset == file.size)
}

pub type Sender { pub readonly run: Name, pub readonly side: Side, id: Int }
pub type Dropper { run: Name, id: Int }
pub type Worker { pub readonly run: Name, upload_id: Int }

pub type Rejection =
  | busy      // Too many runs are being uploaded, or this one is being dropped.
  | replaced  // A newer connection is sending this file.
  | closed    // The upload is over. The saved run says what came of it.
  | dropped   // The run has been dropped since the sender joined it.
  | mismatch  // The file hasn't the end, or the records, that an earlier sender's had.

fn State.visit_tables(edit self, edit visitor: Visitor) {
  @uploads.visit(edit visitor)
  @guests.visit(edit visitor)
}

pub fn new() -> SharedState<State> { shared_state.new(State {}, State.visit_tables) }

// Every wait for an upload is a wait on this.
pub const changed = tasks.Notify.new()

pub fn change<R: Owned, E>(make_edit: pure fn(edit State) -> R fails E) -> R fails E {
  shared_state.change(Uploads, (state, tx) => {
    tx.wake_all(changed)
    make_edit(edit state)
  })
}

pub fn read<R: Owned, E>(look: pure fn(State) -> R fails E) -> R fails E {
  shared_state.read(Uploads, look)
}

fn State.new_id(edit self) -> Int {
  @next_id += 1
  @next_id
}

// Starts an upload if the run has none, and returns the guest's id.
fn State.add_guest(edit self, run: Name) -> Int {
  if not @uploads.has(run) {
    streams = Both { first: Stream {}, second: Stream {} }
    @uploads.put(run, Upload { id: @new_id(), stage: :needs_worker, streams })
  }

  id = @new_id()
  @guests.put(id, Guest { run })
  id
}

// Returns where new senders would start, or none if the run has no open upload.
pub fn State.received(self, run: Name) -> Both<Place>? {
  upload = try @uploads.get(run)
  if upload.stage is not :open or upload.is_dropping { return none }
  Both { first: upload.streams.first.received, second: upload.streams.second.received }
}

// ## For senders

// The newest sender wins, because the older one may be a connection that died without a word.
pub fn State.join(edit self, run: Name, side: Side) -> Sender {
  claim if succeeds {
    result.run == run and result.side == side and @is_current(result)
  }

  is_busy = match @uploads.get(run) {
    some(upload) => upload.is_dropping
    none => @uploads.count((_, upload) => not upload.is_dropping) >= max_uploads
  }

  if is_busy { fail Rejection.busy }
  id = @add_guest(run)
  @uploads.at_to_edit(run).streams.at(side).sender_id = id
  Sender { run, side, id }
}

pub fn State.leave(edit self, sender: Sender) {
  @guests.remove(sender.id)
  edit upload = @uploads.get_to_edit(sender.run) else return
  edit stream = upload.streams.at(sender.side)
  if stream.sender_id == sender.id { stream.sender_id = none }
}

fn State.upload_of(self, sender: Sender) -> read Upload fails Rejection {
  if @guests.get(sender.id)?.was_dropped == true { fail Rejection.dropped }
  upload = @uploads.get(sender.run) else fail Rejection.closed
  if upload.id > sender.id { fail Rejection.closed }
  if upload.streams.at(sender.side).sender_id != sender.id { fail Rejection.replaced }
  upload
}

pub fn State.is_current(self, sender: Sender) -> Bool {
  @uploads.get(sender.run) is some(upload) and upload.streams.at(sender.side).sender_id == sender.id
}

// Like the other questions, this fails if the sender has been replaced, or its run dropped.
pub fn State.is_closed(self, sender: Sender) -> Bool {
  _ = @upload_of(sender) catch :closed { return true }
  false
}

// Returns where the sender has to start, or none until the worker has opened the upload.
pub fn State.start_of(self, sender: Sender) -> Place? {
  claim if succeeds and result is not none { result == @stream(sender.run, sender.side).received }

  _ = @upload_of(sender)
  (try @received(sender.run)).at(sender.side)
}

// While the sender is current, nothing but its own last batch changes this in an open upload.
pub fn State.end_of(self, sender: Sender) -> Place? {
  claim result == @stream(sender.run, sender.side).end

  (try @uploads.get(sender.run)).streams.at(sender.side).end
}

// Returns false, and changes nothing, if the sender has to wait.
pub fn State.deliver(edit self, sender: Sender, delivery: Delivery) -> Bool {
  spec was = (old self).stream(sender.run, sender.side)

  // **Once and in order.** A batch only goes into an empty inbox, and a new sender starts after it.
  claim if succeeds and was.inbox is none and not was.has_ended {
    result
      and @stream(sender.run, sender.side) == Stream {
        ..was,
        inbox: delivery,
        received: delivery.end(),
        has_ended: delivery.is_last,
        end: if delivery.is_last { delivery.end() } else { was.end },
      }
  } else {
    @stream(sender.run, sender.side) == was and (fails or result == was.has_ended)
  }

  claim @differs_only_in(old self, sender.run, sender.side)
  claim if succeeds { was.sender_id == sender.id }

  // A file has one end, and nothing is accepted past it.
  claim if succeeds and result and was.end is some(end) {
    delivery.batch.end.offset <= end.position.offset
      and (not delivery.is_last or delivery.end() == end)
  }

  // **No other file.** Nothing gets past the record that was last seen, unless it's the same one.
  claim if succeeds and result and delivery.batch.start.record_count < was.seen.record_count {
    records = delivery.batch.records
    records.any(record => record.end == was.seen)
      or (not delivery.is_last
        and delivery.batch.start.record_count + records.size < was.seen.record_count)
  }

  // Nothing else is refused, as long as the sender is still part of the upload.
  claim if fails and (old self).upload_of(sender) succeeds and not delivery.contradicts(was.seen) {
    was.end is some(end)
      and delivery.end() != end
      and (delivery.is_last or delivery.batch.end.offset > end.position.offset)
  }

  if not @has_room(sender) { return false }

  edit stream = @uploads.at_to_edit(sender.run).streams.at(sender.side)
  reached = delivery.end()
  if stream.end is some(end)
      and (reached.position.offset > end.position.offset or (delivery.is_last and reached != end)) {
    fail Rejection.mismatch
  }

  if delivery.contradicts(stream.seen) { fail Rejection.mismatch }

  // A sender that reconnects after the end has nothing new to deliver.
  if stream.has_ended { return true }

  stream.inbox = delivery
  stream.received = reached
  stream.has_ended = delivery.is_last
  if delivery.is_last { stream.end = reached }
  true
}

pub fn State.has_room(self, sender: Sender) -> Bool {
  stream = @upload_of(sender).streams.at(sender.side)
  stream.has_ended or stream.inbox is none
}

// Whether the other file can be expected to catch up, or has no need to.
pub fn State.has_partner(self, sender: Sender) -> Bool {
  upload = @upload_of(sender)
  other = upload.streams.at(sender.side.other())
  other.sender_id is not none or other.has_ended or upload.stage is :complete
}

// ## For droppers

// Returns none if the run is already being dropped.
pub fn State.request_drop(edit self, run: Name) -> Dropper? {
  claim every name: Name {
    @has_drop_request(name) == (name == run or (old self).has_drop_request(name))
  }

  claim @keeps_other_runs(old self, run)

  if @uploads.get(run)?.is_dropping == true { return none }
  id = @add_guest(run)
  @uploads.at_to_edit(run).is_dropping = true
  Dropper { run, id }
}

// Whether the worker has ended, with or without dropping the run.
pub fn State.is_settled(self, dropper: Dropper) -> Bool {
  upload = @uploads.get(dropper.run) else return true
  upload.id > dropper.id
}

pub fn State.has_dropped(self, dropper: Dropper) -> Bool { @guests.at(dropper.id).was_dropped }

pub fn State.dismiss(edit self, dropper: Dropper) { @guests.remove(dropper.id) }

// ## For workers

pub fn State.run_without_worker(self) -> Name? {
  @uploads.keys_where((_, upload) => upload.stage is :needs_worker).first()
}

pub fn State.assign_worker(edit self) -> Worker? {
  run = try @run_without_worker()
  edit upload = @uploads.at_to_edit(run)
  upload.stage = :opening
  Worker { run, upload_id: upload.id }
}

// What a run's saved progress says about one of its files.
pub data ResumePoint { start: Place, end: Place? = none, seen: Position = Position {} }

pub fn State.open(edit self, worker: Worker, points: Both<ResumePoint>) {
  claim every side: Side {
    (stream, point) = (@stream(worker.run, side), points.at(side))
    stream.received == point.start and stream.end == point.end and stream.seen == point.seen
  }

  edit upload = @uploads.at_to_edit(worker.run)
  upload.stage = :open
  for side in Side.all {
    edit stream = upload.streams.at(side)
    point = points.at(side)
    (stream.received, stream.end, stream.seen) = (point.start, point.end, point.seen)
  }
}

pub fn State.mark_complete(edit self, worker: Worker) {
  @uploads.at_to_edit(worker.run).stage = :complete
}

pub fn State.has_delivery(self, worker: Worker, side: Side) -> Bool {
  claim result == (@stream(worker.run, side).inbox is not none)

  @uploads.at(worker.run).streams.at(side).inbox is not none
}

pub fn State.take_delivery(edit self, worker: Worker, side: Side) -> Delivery? {
  spec was = (old self).stream(worker.run, side)

  claim result == was.inbox and @stream(worker.run, side) == Stream { ..was, inbox: none }
  claim @differs_only_in(old self, worker.run, side)

  @uploads.at_to_edit(worker.run).streams.at(side).inbox.take()
}

pub fn State.has_senders(self, worker: Worker) -> Bool {
  Side.all.any(side => @uploads.at(worker.run).streams.at(side).sender_id is not none)
}

// This is false once the worker has closed its upload.
pub fn State.is_dropping(self, worker: Worker) -> Bool {
  claim if result { @has_drop_request(worker.run) }

  @uploads.get(worker.run) is some(upload) and upload.id == worker.upload_id and upload.is_dropping
}

pub fn State.mark_dropped(edit self, worker: Worker) {
  for id in @guests.keys_where((_, guest) => guest.run == worker.run) {
    @guests.at_to_edit(id).was_dropped = true
  }
}

pub fn State.is_deserted(self, worker: Worker) -> Bool {
  not @has_senders(worker) and not @is_dropping(worker)
}

// Returns whether it closed the upload.
pub fn State.close_if_deserted(edit self, worker: Worker) -> Bool {
  claim @keeps_other_runs(old self, worker.run)
  claim result or identical(self, old self)

  if not @is_deserted(worker) { return false }
  @close(worker)
  true
}

// It's safe to call this twice, even if the run has a new upload by then.
pub fn State.close(edit self, worker: Worker) {
  claim @keeps_other_runs(old self, worker.run)

  if @uploads.get(worker.run)?.id == worker.upload_id { @uploads.remove(worker.run) }
}

// **No deadlock.** A sender only waits for room if the worker has a batch to take from its inbox.
// So the sender of the file that the worker is waiting for is never held up.
pub proof fn one_of_them_can_go_on(state: State, sender: Sender, worker: Worker) {
  require worker.run == sender.run

  claim if state.has_room(sender) returns false { state.has_delivery(worker, sender.side) }
}

// ## Terms for the claims

// A run that has no upload counts as having empty streams.
spec fn State.stream(self, run: Name, side: Side) -> Stream {
  if @uploads.get(run) is some(upload) { upload.streams.at(side) } else { Stream {} }
}

spec fn State.has_drop_request(self, run: Name) -> Bool { @uploads.get(run)?.is_dropping == true }

spec fn State.differs_only_in(self, earlier: State, run: Name, side: Side) -> Bool {
  @keeps_other_runs(earlier, run)
    and @stream(run, side.other()) == earlier.stream(run, side.other())
}

spec fn State.keeps_other_runs(self, earlier: State, run: Name) -> Bool {
  every other: Name {
    every side: Side {
      other == run or @stream(other, side) == earlier.stream(other, side)
    }
  }
}
