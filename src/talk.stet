// Handles one connection: it reads each request, carries it out, and sends the reply.
import crc
import net
import tasks
import server/config
import server/listener { Connection }
import server/saved_state
import ./fastq { Malformed, Parser }
import ./format
import ./protocol { Refusal }
import ./runs { Name }
import ./shards
import ./sides { Side }
import ./unpacking { Place, Unpacking }
import ./uploads { Delivery, Dropper, Rejection, Sender }
import ./prefixes { Prefix }

// How long a sender that's ahead may wait while nobody is sending the other file.
const max_wait_alone = 1m

pub const options: listener.Options = listener.Options {
  shutdown_timeout: 8s,
  request_read_timeout: 5m,  // A client that trickles one chunk can't hold an upload forever.
  files_per_connection: shards.max_parallel_writes,  // These are opened by its run's worker.
  memory_per_connection: 4 * protocol.max_chunk_size,
  // A chunk of the smallest records takes many times its size once it's parsed.
  limits: tasks.Limits { cpu: :per_slice(10s), memory: 64 * protocol.max_chunk_size },
}

pub fn handle_connection(edit connection: Connection) {
  claim never uses files except [files.read, saved_state.Store]

  run_commands(edit connection) catch Refusal(refusal) { connection.send(refusal.reply()) }
}

// The listener calls this whenever a connection ends, unless handle_connection returned normally.
pub fn send_goodbye(socket: net.Conn, reason: listener.EndReason) {
  match reason {
    :too_long => _ = Net.write(socket, Refusal.command.reply())
    :full => _ = Net.write(socket, Refusal.busy.reply())
    :draining => _ = Net.write(socket, Refusal.down.reply())
    :idle | :stopped(_) | :closed | :aborted => {}
  }
}

fn run_commands(edit connection: Connection) {
  claim before uploads.State.request_drop(_, run) {
    last protocol.parse_command returned some(:drop(name)) and run == name
  }

  loop {
    command = protocol.parse_command(read_request(edit connection)) else fail Refusal.command
    reply = match command {
      :create(name, settings) => create(name, settings)
      :status(name) => status(name)
      :drop(name) => drop(edit connection, name)
      :send(name, side) => receive_file(edit connection, name, side) catch e {
        match e {
          Refusal(refusal) => fail refusal
          Malformed(malformed) => fail Refusal.record(malformed)
          unpacking.Failure(:damaged) => fail Refusal.gzip
          unpacking.Failure(:other_file) => fail Refusal.mismatch
          Rejection(rejection) => fail refusal_for(rejection, name, side)
          listener.EndReason(reason) => fail reason
        }
      }
    }

    connection.send("{reply}\n")
  }
}

fn read_request(edit connection: Connection) -> List<u8> {
  connection.mark_idle()  // A shutdown doesn't wait for a connection that is between requests.
  connection.read_line(protocol.max_line_size)
}

fn create(name: Name, settings: runs.Settings) -> Text {
  has_those_settings = runs.create(name, settings) catch e {
    Log.line("can't create run {name}: {e}")
    fail Refusal.down
  }

  if not has_those_settings { fail Refusal.exists }
  "OK"
}

fn status(name: Name) -> Text {
  run = runs.find(name) else fail Refusal.unknown
  if not run.is_published { return "OK unfinished {resume_offsets(name, run.progress)}" }

  ends = Side.all.map(side => published_end(run, side))
  sizes = "{ends[0].sent().size} {ends[1].sent().size}"
  tally = run.progress.tally
  unpaired = tally.unpaired_counts
  "OK published {sizes} {tally.pair_count} {unpaired.first} {unpaired.second}"
}

fn published_end(run: runs.Run, side: Side) -> Place {
  run.progress.end(side) else panic("a published run is complete")
}

fn resume_offsets(name: Name, saved: runs.Progress) -> Text {
  match uploads.read(state => state.received(name)) {
    some(starts) => "{starts.first.sent().size} {starts.second.sent().size}"
    none => "{saved.resume_offset(:first)} {saved.resume_offset(:second)}"
  }
}

// ## Refusing a sender

fn refusal_for(rejection: Rejection, name: Name, side: Side) -> Refusal {
  match rejection {
    :busy => :busy
    :replaced => :replaced
    :mismatch => :mismatch
    :dropped => :unknown  // After `down`, a client would create the run again.
    :closed => outcome_of(name, side).refusal()
  }
}

// What came of an upload that has closed, for the sender of one of its files.
type Outcome =
  | published(end: Place)  // That's where the published run's file ends.
  | apart
  | interrupted  // The worker failed or was stopped, so the run has to be resumed.

fn outcome_of(name: Name, side: Side) -> Outcome {
  match runs.find(name) {
    some(run) if run.is_published => :published(published_end(run, side))
    some(run) if run.progress.is_apart() => :apart
    else => :interrupted
  }
}

// For a sender that has more to send, or whose file ends somewhere else.
fn Outcome.refusal(self) -> Refusal {
  match self {
    :published(_) => :mismatch
    :apart => :apart
    :interrupted => :down
  }
}

// ## Dropping a run

unique type DropRequest { dropper: Dropper } cleanup dismiss(dropper)

fn dismiss(dropper: Dropper) { uploads.change(state => state.dismiss(dropper)) }

fn drop(edit connection: Connection, name: Name) -> Text {
  claim if succeeds { uploads.State.has_dropped returned true }

  check_droppable(name)
  dropper = uploads.change(state => state.request_drop(name)) else fail Refusal.busy
  request = DropRequest { dropper }
  wait_until_settled(edit connection, request.dropper)
  if uploads.read(state => state.has_dropped(request.dropper)) { return "OK" }

  check_droppable(name)  // It may have been published meanwhile.
  fail Refusal.down
}

fn check_droppable(name: Name) {
  run = runs.find(name) else fail Refusal.unknown
  if run.is_published { fail Refusal.published }
}

fn wait_until_settled(edit connection: Connection, dropper: Dropper) {
  connection.flush()
  while not is_settled(dropper) {
    if listener.is_draining() { fail Refusal.down }
    _ = connection.wait_for(uploads.changed, 1s, () => is_settled(dropper))
  }
}

fn is_settled(dropper: Dropper) -> Bool { uploads.read(state => state.is_settled(dropper)) }

// ## Receiving a file

// However the connection ends, even in a panic, its sender leaves the upload.
unique type Seat { sender: Sender } cleanup leave(sender)

fn leave(sender: Sender) { uploads.change(state => state.leave(sender)) }

// Returns the last reply, once the run is published with the file that this client has.
fn receive_file(edit connection: Connection, name: Name, side: Side) -> Text {
  // **Checked chunks.** Nothing else is parsed, or unpacked if the file has been found to be
  // gzipped.
  claim before Parser.feed(parser, bytes) {
    if is_gzipped() {
      last Unpacking.next_piece returned piece and bytes == piece
    } else {
      is_checked_chunk(parser.offset(), bytes)
    }
  }

  claim before Unpacking.push(gzipped, bytes) { is_checked_chunk(gzipped.offset(), bytes) }

  // **Checked files.** A file only ends if it has the size and the checksum that END gave.
  claim before offer(_, delivery) {
    if delivery.is_last { is_declared(delivery.end().sent()) }
  }

  claim if succeeds {
    last finish(_, _, delivery) returned _ and is_declared(delivery.end().sent())
  }

  // A gzipped file has to be whole, too.
  claim before offer(_, delivery) {
    if delivery.is_last and is_gzipped() { Unpacking.finish returned _ }
  }

  claim before uploads.State.join(_, run, file) { run == name and file == side }

  // Each batch is delivered before the next request is read.
  claim before read_request(_) {
    after Parser.feed(_, _) returned batch {
      any deliver(_, _, delivery) returned _ {
        delivery.batch.value == batch and not delivery.is_last
      }
    }
  }

  // Whatever file the chunks are from, the worker is only offered stretches of that file.
  claim before offer(_, delivery) {
    every file: List<u8> {
      if is_sending(file) { delivery.is_in(file) }
    }
  }

  // **The right half.** A read that's marked as the other end never gets past its connection.
  claim before offer(_, delivery) { delivery.batch.may_be(side) }

  // END never calls a valid file malformed, even if it comes too soon. `feed` claims the same.
  claim every file: List<u8> {
    if fails Malformed and format.is_valid_as(file, side) {
      not is_sending(file) or Parser.feed failed
    }
  }

  if runs.find(name) is none { fail Refusal.unknown }
  seat = Seat { sender: uploads.change(state => state.join(name, side)) }
  start = wait_for_start(edit connection, seat.sender)
  known_end = end_of(seat.sender)
  connection.send("OK {start.sent().size} {start.sent().checksum.hex(8)}\n")

  var parser = Parser(side, start.position), gzipped = unpacking.resume(start)
  loop {
    invariant if gzipped is some(file) { file.text_offset() == parser.offset() }
    invariant parser.side == side and (gzipped is not none) == is_gzipped()
    invariant every file: List<u8> {
      if is_sending(file) { parser.is_reading(file) }
    }

    next_offset = gzipped?.offset() else parser.offset()
    match protocol.parse_file_command(read_request(edit connection)) else fail Refusal.command {
      :chunk(offset, size, checksum) => {
        if offset != next_offset { fail Refusal.offset }
        chunk = connection.read_exact(size)
        if crc.crc32(0, chunk) != checksum { fail Refusal.checksum }
        if known_end is some(end) and offset + size > end.size { fail Refusal.mismatch }

        // A file counts as plain until its second byte, so the parser may have been fed its first.
        if gzipped is none and parser.head() is some(head) {
          gzipped = unpacking.begin(head, chunk)
          if gzipped is not none { parser = Parser(side, fastq.Position {}) }
        }

        if edit gzipped is some(file) {
          deliver_unpacked(edit connection, seat.sender, edit parser, edit file, chunk)
        } else {
          batch = Frozen.of(parser.feed(chunk))
          deliver(edit connection, seat.sender, Delivery { batch, is_last: false })
        }

        connection.send("OK {offset + size}\n")
      }
      :end(size, checksum) => {
        if size != next_offset { fail Refusal.mismatch }
        finish(edit connection, seat.sender, last_delivery(parser, gzipped, checksum))
        return "OK"
      }
    }
  }
}

// Each piece of the text waits for room before the next is unpacked.
fn deliver_unpacked(
  edit connection: Connection,
  sender: Sender,
  edit parser: Parser,
  edit gzipped: Unpacking,
  chunk: [u8],
) {
  proved require gzipped.text_offset() == parser.offset()

  gzipped.push(chunk)
  loop {
    invariant parser.side == (old parser).side and gzipped.text_offset() == parser.offset()
    invariant every file: List<u8> {
      if (old parser).is_reading(file) and is_unpacking(file) { parser.is_reading(file) }
    }

    batch = Frozen.of(parser.feed(gzipped.next_piece()))
    checkpoint = gzipped.checkpoint_for(batch.end)
    deliver(edit connection, sender, Delivery { batch, is_last: false, checkpoint })
    if gzipped.needs_input() { return }
    if listener.is_draining() { fail Refusal.down }
  }
}

fn last_delivery(parser: Parser, gzipped: Unpacking?, checksum: u32) -> Delivery {
  checkpoint = gzipped.map(file => file.finish())
  last = Delivery { batch: Frozen.of(parser.finish()), is_last: true, checkpoint }
  if last.end().sent().checksum != checksum { fail Refusal.mismatch }
  last
}

spec fn is_gzipped() -> Bool {
  unpacking.resume returned some(_) or unpacking.begin returned some(_)
}

// Whether the bytes have the offset and the checksum that the client gave, and don't go past the
// end that an earlier sender gave the file.
spec fn is_checked_chunk(at: Int, bytes: [u8]) -> Bool {
  last protocol.parse_file_command returned command
    and command is some(:chunk(offset, size, declared))
    and crc.crc32(0, bytes) == declared
    and at == offset
    and bytes.size == size
    and last end_of returned known
    and if known is some(end) { at + bytes.size <= end.size }
}

spec fn is_declared(end: Prefix) -> Bool {
  last protocol.parse_file_command returned some(:end(size, checksum))
    and end.size == size
    and end.checksum == checksum
}

// Whether the start, the chunks and any END so far all agree with this file. If it's sent gzipped,
// it's what they unpack to that has to agree.
spec fn is_sending(file: [u8]) -> Bool {
  (every wait_for_start(_, _) returned start { start.position.is_in(file) })
    and (not is_gzipped() or is_unpacking(file))
    and (is_gzipped() or is_sending_plain(file))
}

spec fn is_sending_plain(file: [u8]) -> Bool {
  (every Parser.feed(parser, chunk) returned _ {
    appears_at(file, chunk, parser.offset() - chunk.size)
  })
    and every protocol.parse_file_command(_) returned command {
      if command is some(:end(size, _)) { size == file.size }
    }
}

spec fn is_unpacking(file: [u8]) -> Bool {
  (every Unpacking.next_piece(gzipped) returned piece {
    appears_at(file, piece, gzipped.text_offset() - piece.size)
  }) and every Unpacking.finish(_) returned end { end.text.size == file.size }
}

// A published run's file starts at its end, so a sender that missed the last reply can ask again.
fn wait_for_start(edit connection: Connection, sender: Sender) -> Place {
  {
    wait_until(edit connection, sender, state => state.start_of(sender) is not none)
    uploads.read(state => state.start_of(sender)) else panic("an upload stays open")
  } catch Rejection(:closed) {
    match outcome_of(sender.run, sender.side) {
      :published(end) => end
      other => fail other.refusal()
    }
  }
}

fn deliver(edit connection: Connection, sender: Sender, delivery: Delivery) {
  // The batch is accepted just once before this returns, and it only waits if there was no room.
  claim before offer(from, offered) {
    from == sender and offered == delivery and not offer returned true
  }

  claim if succeeds { offer returned true }
  claim before wait_until(_, _, _) { last offer returned false }

  if not config.has_memory_for_growth() { fail Refusal.busy }
  while not offer(sender, delivery) {
    wait_until(edit connection, sender, state => state.has_room(sender))
  }
}

fn offer(sender: Sender, delivery: Delivery) -> Bool {
  claim before uploads.State.deliver(_, from, offered) { from == sender and offered == delivery }
  claim if succeeds {
    last uploads.State.deliver returned is_taken and result == is_taken
  }

  uploads.change(state => state.deliver(sender, delivery))
}

// Delivers the last batch, and waits for the worker to close the upload.
fn finish(edit connection: Connection, sender: Sender, last: Delivery) {
  proved require last.is_last

  claim before deliver(_, _, delivery) { delivery == last }

  // END only gets its OK if the run is saved as published, with a file that ends just there.
  claim if succeeds {
    last runs.find(sender.run) returned some(run)
      and run.is_published
      and run.progress.end(sender.side) == last.end()
  }

  // The upload may be over before END comes, as it is at once if the run was already published.
  deliver(edit connection, sender, last) catch Rejection(:closed) {
    return confirm_published(sender, last.end())
  }

  wait_until(edit connection, sender, state => state.is_closed(sender))
  confirm_published(sender, last.end())
}

fn confirm_published(sender: Sender, end: Place) {
  outcome = outcome_of(sender.run, sender.side)
  if outcome != Outcome.published(end) { fail outcome.refusal() }
}

// Where the file ends, if an earlier sender has said so.
fn end_of(sender: Sender) -> Prefix? {
  if uploads.read(state => state.end_of(sender)) is some(end) { return end.sent() }
  if outcome_of(sender.run, sender.side) is :published(end) { end.sent() } else { none }
}

// Fails as soon as the sender is no longer part of the upload.
fn wait_until(
  edit connection: Connection,
  sender: Sender,
  is_ready: pure fn(uploads.State) -> Bool fails Rejection,
) {
  connection.flush()
  var had_partner_at = Clock.monotonic()
  while not uploads.read(is_ready) {
    if uploads.read(state => state.has_partner(sender)) { had_partner_at = Clock.monotonic() }
    if Clock.monotonic() - had_partner_at >= max_wait_alone { fail Refusal.alone }
    if listener.is_draining() { fail Refusal.down }

    // A client may close its sending side and still read, so that doesn't end the wait.
    _ = connection.wait_for(
      uploads.changed,
      1s,
      () => uploads.read(state => not state.is_current(sender) or is_ready(state)) catch _ { true },
    )
  }
}
