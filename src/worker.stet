// A worker pairs one run's records as they arrive, writes them, and publishes the run at its end.
// If it's asked to, it drops the run instead.
import cores
import io
import tasks
import server/saved_state
import ./checkpoints
import ./jobs { Job, SaveInterval, is_delivered }
import ./layout { Folders }
import ./packing
import ./publishing
import ./runs { Run }
import ./shards { Output }
import ./sides { Side }
import ./tallies { Tally }
import ./unbroken { Input }
import ./uploads { Worker }

pub data Config { shards_folder: Path, save_every: SaveInterval }

pub fn run_workers(config: Config) {
  claim never uses files except [
    files.read,
    Output.prepare_files,
    shards.append,
    packing.pack,
    publishing.move_into_place,
    packing.remove_plain_files,
    checkpoints.save,
    checkpoints.remove_all,
    remove,
    saved_state.Store,
  ]

  tasks.workers(
    max_tasks: uploads.max_uploads + 1,  // So a DROP never waits for another run's upload to end.
    () => uploads.changed.wait_for_item(next_assignment),
    assignment => work_or_drop(assignment.worker, config),
  )
}

// However a worker ends, even in a panic, its upload is closed, and its senders are told.
unique type Assignment { worker: Worker } cleanup close(worker)

fn close(worker: Worker) { uploads.change(state => state.close(worker)) }

fn next_assignment() -> Assignment? {
  // Every change wakes this task, so it mustn't make one just to look.
  if uploads.read(state => state.run_without_worker()) is none { return none }
  Assignment { worker: try uploads.change(state => state.assign_worker()) }
}

fn work_or_drop(worker: Worker, config: Config) {
  claim before drop(dropping, _) {
    dropping == worker and last is_dropping(worker) returned true
  }

  // A DROP stops the work just as a shutdown does.
  if not is_dropping(worker) {
    tasks.cancel_when(
      () => work(worker, config) catch e { Log.line("run {worker.run} was interrupted: {e}") },
      () => _ = uploads.changed.wait_until(forever, () => is_dropping(worker)),
    )
  }

  if is_dropping(worker) {
    drop(worker, config) catch e { Log.line("can't drop run {worker.run}: {e}") }
  }
}

fn is_dropping(worker: Worker) -> Bool { uploads.read(state => state.is_dropping(worker)) }

fn drop(worker: Worker, config: Config) {
  // **No other run is removed,** and nor is a published one.
  claim before remove(removed, folders) {
    removed == worker
      and folders == Folders(config.shards_folder, worker.run)
      and last runs.find(worker.run) returned some(run)
      and not run.is_published
  }

  run = runs.find(worker.run) else return
  if run.is_published { return }

  // The run's folder may have appeared just before an interruption, and be in use by now.
  folders = Folders(config.shards_folder, worker.run)
  if is_in_place(run, folders) { work(worker, config) } else { remove(worker, folders) }
}

// The files go first. After a failure, the run is then still there to be dropped again, and a new
// run never finds an old one's files.
fn remove(worker: Worker, folders: Folders) {
  claim never uses files except [io.remove_tree, saved_state.Store]
  claim before io.remove_tree(path, _) { path == folders.hidden }

  // **A DROP's OK lasts.** The folder's removal is synced, and then the run's.
  claim before runs.forget(name) {
    name == worker.run and io.remove_tree(folders.hidden, true) returned _
  }

  claim before uploads.State.mark_dropped(_, marked) {
    marked == worker and runs.forget(worker.run) returned true
  }

  // Removing one huge file can take seconds.
  cores.without_blocking(() => io.remove_tree(folders.hidden))
  if not runs.forget(worker.run) { return }
  uploads.change(state => state.mark_dropped(worker))
  Log.line("dropped run {worker.run}")
}

fn is_in_place(run: Run, folders: Folders) -> Bool {
  if run.progress.is_apart() { return false }  // Only someone else can have moved its folder.
  match run.settings.format {
    :plain => run.progress.is_complete() and publishing.was_moved(folders, run.progress.tally)
    :gzip => run.packed is some(packed) and publishing.was_moved(folders.for_packed(), packed)
  }
}

fn work(worker: Worker, config: Config) {
  // **Resuming gives the same shards.** Each write has an unbroken upload's bytes at their places.
  claim before shards.append(_, name, tail) {
    every input: Input {
      if is_given(input) { tail.is_in(input, name) }
    }
  }

  // So it is for the next worker, whichever save it starts from.
  claim before runs.save_progress(name, progress) {
    name == worker.run and every input: Input {
      if is_given(input) { progress.is_part_of(input) }
    }
  }

  // And nothing is published until the tally has an unbroken upload's final sizes and checksums.
  claim before publish(_, _, tally) {
    every input: Input {
      if is_given(input) { tally.is_whole(input) }
    }
  }

  // **A run that's apart is never published,** whichever save the worker starts from.
  claim before publish(_, _, _, _) {
    every input: Input {
      if is_given(input) { not input.is_apart() }
    }
  }

  claim before publish(name, folders, _, given) {
    name == worker.run
      and folders == Folders(config.shards_folder, name)
      and last runs.begin_attempt returned run
      and given == run
  }

  // Senders start where the saved progress ends, once the files have been cut back to it.
  claim before uploads.State.open(_, _, starts, ends, seen) {
    Output.prepare_files returned _ and last runs.begin_attempt returned run and every side: Side {
      starts.at(side).position == run.progress.placed.at(side)
        and ends.at(side) == run.progress.end(side)
        and seen.at(side) == run.progress.seen.at(side)
    }
  }

  claim before runs.begin_attempt(name) { name == worker.run }

  if runs.find(worker.run)?.is_published == true { return }
  run = runs.begin_attempt(worker.run)
  if run.is_published { return }

  folders = Folders(config.shards_folder, worker.run)
  var progress = run.progress
  if progress.is_complete() {
    uploads.change(state => state.mark_complete(worker))
  } else {
    var job = Job(worker, run, folders)
    if not job.pair_to_end(config.save_every) { return }
    progress = job.progress
  }

  if progress.is_apart() {
    Log.line("run {worker.run} isn't published, since its files ended apart")
    return
  }

  publish(worker.run, folders, progress.tally, run)
  Log.line("published run {worker.run}")
}

// `run` is as the worker found it.
fn publish(name: runs.Name, folders: Folders, plain: Tally, run: Run) {
  // A gzip run only publishes what this try or an earlier one has packed.
  claim before packing.pack(from, tally) { from == folders and tally == plain }
  claim before runs.save_packed(saved, tally) { saved == name and packing.pack returned tally }
  claim before publishing.move_into_place(from, tally) {
    match run.settings.format {
      :plain => from == folders and tally == plain
      :gzip => from == folders.for_packed()
        and (run.packed == tally or runs.save_packed(name, tally) returned _)
    }
  }

  // The plain files are only removed once they're not needed, and before END can get its OK.
  claim before packing.remove_plain_files(_, _) { publishing.move_into_place returned _ }
  claim before runs.mark_published(marked) {
    marked == name
      and publishing.move_into_place returned _
      and checkpoints.remove_all(folders.hidden) returned _
      and (run.settings.format is :plain or packing.remove_plain_files(folders, plain) returned _)
  }

  checkpoints.remove_all(folders.hidden)
  match run.settings.format {
    :plain => publishing.move_into_place(folders, plain)
    :gzip => {
      publishing.move_into_place(folders.for_packed(), pack(name, folders, plain, run.packed))
      packing.remove_plain_files(folders, plain)
    }
  }

  runs.mark_published(name)
}

// An earlier try may have got as far as publishing the folder, and removed the plain files since.
fn pack(name: runs.Name, folders: Folders, plain: Tally, earlier: Tally?) -> Tally {
  if earlier is some(packed) and io.exists(folders.published) { return packed }
  packed = packing.pack(folders, plain)
  runs.save_packed(name, packed)
  packed
}

// Whether the saved run and each delivery so far are from this input.
spec fn is_given(input: Input) -> Bool {
  (every runs.begin_attempt(_) returned run { run.is_part_of(input) }) and is_delivered(input)
}
