// A worker pairs one run's records as they arrive, writes them, and publishes the run at its end.
// If it's asked to, it drops the run instead.
import cores
import io
import tasks
import server/saved_state
import ./checkpoints { Trail }
import ./fastq { Position }
import ./layout { Folders }
import ./memory
import ./packing
import ./pairing { Pairer }
import ./publishing
import ./runs { Run }
import ./shards { Output }
import ./sides { Both, Side }
import ./tallies { Tally }
import ./unbroken { Cursor, Input }
import ./unpacking { Place }
import ./uploads { Delivery, Worker }

// How often a worker that's waiting looks at whether others need its memory.
const memory_check_interval = 1s

// How many bytes of a run's output may wait in memory before they're written and saved.
pub type SaveInterval = Int where 1 <= it <= 1 << 30

pub data Config { shards_folder: Path, save_every: SaveInterval }

pub fn run_workers(config: Config) {
  claim never uses files except [
    files.read,
    Output.prepare_files,
    shards.append,
    packing.pack,
    publishing.move_into_place,
    packing.remove_plain_files,
    checkpoints.save,
    checkpoints.remove_all,
    remove,
    saved_state.Store,
  ]

  tasks.workers(
    max_tasks: uploads.max_uploads + 1,  // So a DROP never waits for another run's upload to end.
    () => uploads.changed.wait_for_item(next_assignment),
    assignment => work_or_drop(assignment.worker, config),
  )
}

// However a worker ends, even in a panic, its upload is closed, and its senders are told.
unique type Assignment { worker: Worker } cleanup close(worker)

fn close(worker: Worker) { uploads.change(state => state.close(worker)) }

fn next_assignment() -> Assignment? {
  // Every change wakes this task, so it mustn't make one just to look.
  if uploads.read(state => state.run_without_worker()) is none { return none }
  Assignment { worker: try uploads.change(state => state.assign_worker()) }
}

fn work_or_drop(worker: Worker, config: Config) {
  claim before drop(dropping, _) {
    dropping == worker and last is_dropping(worker) returned true
  }

  // A DROP stops the work just as a shutdown does.
  if not is_dropping(worker) {
    tasks.cancel_when(
      () => work(worker, config) catch e { Log.line("run {worker.run} was interrupted: {e}") },
      () => _ = uploads.changed.wait_until(forever, () => is_dropping(worker)),
    )
  }

  if is_dropping(worker) {
    drop(worker, config) catch e { Log.line("can't drop run {worker.run}: {e}") }
  }
}

fn is_dropping(worker: Worker) -> Bool { uploads.read(state => state.is_dropping(worker)) }

fn drop(worker: Worker, config: Config) {
  // **No other run is removed,** and nor is a published one.
  claim before remove(removed, folders) {
    removed == worker
      and folders == Folders(config.shards_folder, worker.run)
      and last runs.find(worker.run) returned some(run)
      and not run.is_published
  }

  run = runs.find(worker.run) else return
  if run.is_published { return }

  // The run's folder may have appeared just before an interruption, and be in use by now.
  folders = Folders(config.shards_folder, worker.run)
  if is_in_place(run, folders) { work(worker, config) } else { remove(worker, folders) }
}

// The files go first. After a failure, the run is then still there to be dropped again, and a new
// run never finds an old one's files.
fn remove(worker: Worker, folders: Folders) {
  claim never uses files except [io.remove_tree, saved_state.Store]
  claim before io.remove_tree(path, _) { path == folders.hidden }

  // **A DROP's OK lasts.** The folder's removal is synced, and then the run's.
  claim before runs.forget(name) {
    name == worker.run and io.remove_tree(folders.hidden, true) returned _
  }

  claim before uploads.State.mark_dropped(_, marked) {
    marked == worker and runs.forget(worker.run) returned true
  }

  // Removing one huge file can take seconds.
  cores.without_blocking(() => io.remove_tree(folders.hidden))
  if not runs.forget(worker.run) { return }
  uploads.change(state => state.mark_dropped(worker))
  Log.line("dropped run {worker.run}")
}

fn is_in_place(run: Run, folders: Folders) -> Bool {
  if run.progress.is_apart() { return false }  // Only someone else can have moved its folder.
  match run.settings.format {
    :plain => run.progress.is_complete() and publishing.was_moved(folders, run.progress.tally)
    :gzip => run.packed is some(packed) and publishing.was_moved(folders.for_packed(), packed)
  }
}

fn work(worker: Worker, config: Config) {
  // **Resuming gives the same shards.** Each write has an unbroken upload's bytes at their places.
  claim before shards.append(_, name, tail) {
    every input: Input {
      if is_given(input) { tail.is_in(input, name) }
    }
  }

  // So it is for the next worker, whichever save it starts from.
  claim before runs.save_progress(name, progress) {
    name == worker.run and every input: Input {
      if is_given(input) { progress.is_part_of(input) }
    }
  }

  // And nothing is published until the tally has an unbroken upload's final sizes and checksums.
  claim before publish(_, _, tally) {
    every input: Input {
      if is_given(input) { tally.is_whole(input) }
    }
  }

  // **A run that's apart is never published,** whichever save the worker starts from.
  claim before publish(_, _, _, _) {
    every input: Input {
      if is_given(input) { not input.is_apart() }
    }
  }

  claim before publish(name, folders, _, given) {
    name == worker.run
      and folders == Folders(config.shards_folder, name)
      and last runs.begin_attempt returned run
      and given == run
  }

  // Senders start where the saved progress ends, once the files have been cut back to it.
  claim before uploads.State.open(_, _, starts, ends, seen) {
    Output.prepare_files returned _ and last runs.begin_attempt returned run and every side: Side {
      starts.at(side).position == run.progress.placed.at(side)
        and ends.at(side) == run.progress.end(side)
        and seen.at(side) == run.progress.seen.at(side)
    }
  }

  claim before runs.begin_attempt(name) { name == worker.run }

  if runs.find(worker.run)?.is_published == true { return }
  run = runs.begin_attempt(worker.run)
  if run.is_published { return }

  folders = Folders(config.shards_folder, worker.run)
  var progress = run.progress
  if progress.is_complete() {
    uploads.change(state => state.mark_complete(worker))
  } else {
    var job = Job(worker, run, folders)
    if not job.pair_to_end(config.save_every) { return }
    progress = job.progress
  }

  if progress.is_apart() {
    Log.line("run {worker.run} isn't published, since its files ended apart")
    return
  }

  publish(worker.run, folders, progress.tally, run)
  Log.line("published run {worker.run}")
}

// `run` is as the worker found it.
fn publish(name: runs.Name, folders: Folders, plain: Tally, run: Run) {
  // A gzip run only publishes what this try or an earlier one has packed.
  claim before packing.pack(from, tally) { from == folders and tally == plain }
  claim before runs.save_packed(saved, tally) { saved == name and packing.pack returned tally }
  claim before publishing.move_into_place(from, tally) {
    match run.settings.format {
      :plain => from == folders and tally == plain
      :gzip => from == folders.for_packed()
        and (run.packed == tally or runs.save_packed(name, tally) returned _)
    }
  }

  // The plain files are only removed once they're not needed, and before END can get its OK.
  claim before packing.remove_plain_files(_, _) { publishing.move_into_place returned _ }
  claim before runs.mark_published(marked) {
    marked == name
      and publishing.move_into_place returned _
      and checkpoints.remove_all(folders.hidden) returned _
      and (run.settings.format is :plain or packing.remove_plain_files(folders, plain) returned _)
  }

  checkpoints.remove_all(folders.hidden)
  match run.settings.format {
    :plain => publishing.move_into_place(folders, plain)
    :gzip => {
      publishing.move_into_place(folders.for_packed(), pack(name, folders, plain, run.packed))
      packing.remove_plain_files(folders, plain)
    }
  }

  runs.mark_published(name)
}

// An earlier try may have got as far as publishing the folder, and removed the plain files since.
fn pack(name: runs.Name, folders: Folders, plain: Tally, earlier: Tally?) -> Tally {
  if earlier is some(packed) and io.exists(folders.published) { return packed }
  packed = packing.pack(folders, plain)
  runs.save_packed(name, packed)
  packed
}

// Whether the saved run and each delivery so far are from this input.
spec fn is_given(input: Input) -> Bool {
  (every runs.begin_attempt(_) returned run { run.is_part_of(input) }) and is_delivered(input)
}

spec fn is_delivered(input: Input) -> Bool {
  every take_delivery(_, side) returned taken {
    if taken is some(delivery) { delivery.is_in(input.files.at(side)) }
  }
}

type Job {
  worker: Worker,
  folders: Folders,
  pairer: Pairer,
  output: Output,
  progress: runs.Progress,   // `save` updates what it has from the pairer, output and trails.
  received: Both<Position>,  // Where each file's next batch has to start.
  trails: Both<Trail>,
}
  claim every method { @worker == old @worker }

spec fn Job.cursor(self) -> Cursor { @progress.cursor(@pairer.misses, @output.pair_count) }

// Whether the job is at a point that an unbroken upload passes through.
spec fn Job.is_part_of(self, input: Input) -> Bool {
  @progress.has_positions_in(input)
    and @pairer.is_at(input, @cursor())
    and @output.is_at(input, @cursor())
    and input.has_strays(@cursor(), @progress.strays)
    and every side: Side {
      @received.at(side).record_count == @cursor().at(side) + @pairer.pending(side).size
    }
}

fn Job.new(worker: Worker, run: Run, folders: Folders) -> Job {
  claim result.pairer.seen == run.progress.seen
  claim every input: Input {
    if run.is_part_of(input) { result.is_part_of(input) }
  }

  pairer = Pairer(run.settings.look_ahead, run.progress.misses, run.progress.seen)
  Job {
    worker,
    folders,
    pairer,
    output: Output(run.progress.tally),
    progress: run.progress,
    received: run.progress.placed,
    trails: Both { first: Trail(), second: Trail() },
  }
}

// Returns false if the senders leave, or the work is canceled, before every record is placed.
fn Job.pair_to_end(edit self, save_every: SaveInterval) -> Bool {
  // **The file that's ahead waits.** Its batch stays in its inbox, and the job never waits for it.
  claim before take_delivery(_, side) { is_needed(side) }
  claim before uploads.State.has_delivery(_, _, side) { is_needed(side) }

  // **Stopping loses nothing.** When it returns, no record that it has placed is left unwritten.
  claim if succeeds { @output.waiting_size == 0 }

  claim if succeeds and result { @progress.is_complete() }
  claim every input: Input {
    if succeeds and result and (old self).is_part_of(input) and is_delivered(input) {
      @progress.is_part_of(input)
    }
  }

  @output.prepare_files(@folders)
  starts = Both { first: @load_start(:first), second: @load_start(:second) }
  ends = Both { first: @progress.end(:first), second: @progress.end(:second) }
  uploads.change(state => state.open(@worker, starts, ends, @progress.seen))
  loop {
    invariant @worker == old @worker
    invariant every input: Input {
      if (old self).is_part_of(input) and is_delivered(input) { @is_part_of(input) }
    }

    if @output.waiting_size >= save_every { @save() }
    match @pairer.step() {
      :paired(pair) => {
        @output.add_pair(pair)
        @progress.placed = Both { first: pair.first.end, second: pair.second.end }
        @progress.strays = Both { first: 0, second: 0 }
      }
      :unpaired(side, record) => {
        @output.add_unpaired(side, record)
        @progress.placed.at(side) = record.end
        @progress.strays.at(side) += 1

        // Looking ahead is slow enough to hold up other runs, if the files don't match at all.
        if not tasks.yield_now() {
          @save()  // The server is shutting down, or the run is being dropped.
          return false
        }
      }
      :needs(side) => @receive(side, @wait_for_delivery(side) else return false)
      :finished => {
        @skip_to_ends()
        @save()
        return true
      }
    }
  }
}

spec fn is_needed(side: Side) -> Bool {
  last Pairer.step returned :needs(needed) and needed == side
}

fn Job.load_start(edit self, side: Side) -> Place {
  checkpoint =
    @progress.checkpoints.at(side).map(saved => checkpoints.load(@folders.hidden, side, saved))
  @trails.at(side).add(checkpoint)
  Place { position: @progress.placed.at(side), checkpoint }
}

// Blank lines may follow a file's last record.
fn Job.skip_to_ends(edit self) {
  claim @progress.is_complete()
  claim every input: Input {
    if (old self).is_part_of(input) and input.next_move((old self).cursor()) is none {
      @is_part_of(input)
    }
  }

  for side in Side.all {
    @progress.placed.at(side) = @progress.ends.at(side) else panic("both files have ended")
  }
}

// If nobody is left to send anything, this saves, closes the upload and returns none.
fn Job.wait_for_delivery(edit self, side: Side) -> Delivery? {
  claim if succeeds and result is none { @output.waiting_size == 0 }
  claim every input: Input {
    if succeeds and (old self).is_part_of(input) { @is_part_of(input) }
  }

  claim every input: Input {
    if succeeds and result is some(delivery) and is_delivered(input) {
      delivery.is_in(input.files.at(side))
    }
  }

  worker = copy @worker
  loop {
    invariant @worker == old @worker
    invariant every input: Input {
      if (old self).is_part_of(input) { @is_part_of(input) }
    }

    // Output that's kept in memory could stop the next chunk from being read.
    if @output.waiting_size > 0 and memory.is_short() { @save() }

    has_news = uploads.changed.wait_until(
      memory_check_interval,
      () => uploads.read(state => state.has_delivery(worker, side) or state.is_deserted(worker)),
    )
    if not has_news and not tasks.is_canceled() { continue }
    if take_delivery(worker, side) is some(next) { return next }

    // A sender may come back during the save.
    if @output.waiting_size > 0 { @save() }
    if tasks.is_canceled() or uploads.change(state => state.close_if_deserted(worker)) {
      return none
    }
  }
}

fn take_delivery(worker: Worker, side: Side) -> Delivery? {
  claim before uploads.State.take_delivery(_, taker, inbox) { taker == worker and inbox == side }

  uploads.change(state => state.take_delivery(worker, side))
}

fn Job.receive(edit self, side: Side, delivery: Delivery) {
  // No proof follows a batch from its connection's task to this one, so this is checked.
  require delivery.batch.start == @received.at(side)

  claim if delivery.is_last {
    @pairer.has_ended(side) and @progress.ends.at(side) == delivery.batch.end
  }

  claim every input: Input {
    if (old self).is_part_of(input) and delivery.is_in(input.files.at(side)) { @is_part_of(input) }
  }

  for done, record in delivery.batch.records {
    invariant @pairer.pending(side).size == (old @pairer).pending(side).size + done
    invariant @pairer.pending(side.other()) == (old @pairer).pending(side.other())
    invariant every input: Input {
      if (old self).is_part_of(input) and delivery.is_in(input.files.at(side)) {
        @pairer.is_at(input, @cursor())
      }
    }

    @pairer.add(side, record)
  }

  @received.at(side) = delivery.batch.end
  @trails.at(side).add(delivery.checkpoint)
  if delivery.is_last {
    @pairer.end_file(side)
    @progress.ends.at(side) = delivery.batch.end
    @progress.gzipped_ends.at(side) = delivery.checkpoint?.pushed()
  }
}

// The files are synced first, so saved progress never counts a record that could still be lost.
fn Job.save(edit self) {
  claim before runs.save_progress(_, progress) {
    last Output.write returned tally
      and progress.tally == tally
      and progress.seen == old @pairer.seen
  }

  claim before runs.save_progress(_, progress) {
    every side: Side {
      if progress.checkpoints.at(side) is some(saved) {
        checkpoints.save(side: side) returned saved
      }
    }
  }

  claim before runs.save_progress(name, progress) {
    name == old @worker.run and every input: Input {
      if (old self).is_part_of(input) { progress.is_part_of(input) }
    }
  }

  claim every input: Input {
    if succeeds and (old self).is_part_of(input) {
      @is_part_of(input) and @progress.is_part_of(input)
    }
  }

  claim if succeeds { @output.waiting_size == 0 }
  claim @progress.placed == old @progress.placed and @progress.ends == old @progress.ends

  @progress.misses = @pairer.misses
  @progress.seen = @pairer.seen
  as_cleanup(() => {  // A shutdown gives this a few seconds to finish.
    @progress.tally = @output.write(@folders)
    @progress.checkpoints = Both {
      first: @save_checkpoint(:first),
      second: @save_checkpoint(:second),
    }

    runs.save_progress(@worker.run, @progress)
  })
}

fn Job.save_checkpoint(edit self, side: Side) -> checkpoints.Saved? {
  checkpoint = try @trails.at(side).advance_to(@progress.placed.at(side))
  checkpoints.save(@folders.hidden, side, checkpoint, @progress.checkpoints.at(side))
}
