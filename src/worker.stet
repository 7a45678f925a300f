// The pool of workers. Each takes one run, and has a job pair its records and then publishes it.
// If it's asked to, it drops the run instead.
import tasks
import server/saved_state
import ./checkpoints
import ./dropping
import ./jobs { Job, SaveInterval, is_delivered }
import ./layout { Folders }
import ./packing
import ./publishing
import ./runs
import ./shards { Output }
import ./sides { Side }
import ./unbroken { Input }
import ./uploads { Worker }

pub data Config { shards_folder: Path, save_every: SaveInterval }

pub fn run_workers(config: Config) {
  claim never uses files except [
    files.read,
    Output.prepare_files,
    shards.append,
    packing.pack,
    publishing.move_into_place,
    packing.remove_plain_files,
    checkpoints.save,
    checkpoints.remove_all,
    dropping.remove,
    saved_state.Store,
  ]

  tasks.workers(
    max_tasks: uploads.max_uploads + 1,  // So a DROP never waits for another run's upload to end.
    () => uploads.changed.wait_for_item(next_assignment),
    assignment => work_or_drop(assignment.worker, config),
  )
}

// However a worker ends, even in a panic, its upload is closed, and its senders are told.
unique type Assignment { worker: Worker } cleanup close(worker)

fn close(worker: Worker) { uploads.change(state => state.close(worker)) }

fn next_assignment() -> Assignment? {
  // Every change wakes this task, so it mustn't make one just to look.
  if uploads.read(state => state.run_without_worker()) is none { return none }
  Assignment { worker: try uploads.change(state => state.assign_worker()) }
}

fn work_or_drop(worker: Worker, config: Config) {
  claim before work(working, at, _) {
    working == worker and at == Folders(config.shards_folder, worker.run)
  }

  claim before dropping.drop(dropped, at) {
    dropped == worker
      and at == Folders(config.shards_folder, worker.run)
      and last is_dropping(worker) returned true
  }

  folders = Folders(config.shards_folder, worker.run)

  // A DROP stops the work just as a shutdown does.
  if not is_dropping(worker) {
    tasks.cancel_when(
      () => work(worker, folders, config.save_every) catch e {
        Log.line("run {worker.run} was interrupted: {e}")
      },
      () => _ = uploads.changed.wait_until(forever, () => is_dropping(worker)),
    )
  }

  if is_dropping(worker) {
    dropping.drop(worker, folders) catch e { Log.line("can't drop run {worker.run}: {e}") }
  }
}

fn is_dropping(worker: Worker) -> Bool { uploads.read(state => state.is_dropping(worker)) }

fn work(worker: Worker, folders: Folders, save_every: SaveInterval) {
  // **Resuming gives the same shards.** Each write has an unbroken upload's bytes at their places.
  claim before shards.append(_, name, tail) {
    every input: Input {
      if is_given(input) { tail.is_in(input, name) }
    }
  }

  // So it is for the next worker, whichever save it starts from.
  claim before runs.save_progress(name, progress) {
    name == worker.run and every input: Input {
      if is_given(input) { progress.is_part_of(input) }
    }
  }

  // And nothing is published until the tally has an unbroken upload's final sizes and checksums.
  claim before publishing.publish(_, _, given) {
    every input: Input {
      if is_given(input) { given.progress.tally.is_whole(input) }
    }
  }

  // **A run that's apart is never published,** whichever save the worker starts from.
  claim before publishing.publish(_, _, _) {
    every input: Input {
      if is_given(input) { not input.is_apart() }
    }
  }

  claim before publishing.publish(name, at, given) {
    name == worker.run
      and at == folders
      and last runs.begin_attempt returned some(run)
      and given == runs.Run { ..run, progress: given.progress }
  }

  // Senders start where the saved progress ends, once the files have been cut back to it.
  claim before uploads.State.open(_, _, points) {
    Output.prepare_files returned _
      and last runs.begin_attempt returned some(run)
      and every side: Side {
        points.at(side).start.position == run.progress.placed.at(side)
          and points.at(side).end == run.progress.end(side)
          and points.at(side).seen == run.progress.seen.at(side)
      }
  }

  claim before runs.begin_attempt(name) { name == worker.run }

  var run = runs.begin_attempt(worker.run) else return
  if run.progress.is_complete() {
    uploads.change(state => state.mark_complete(worker))
  } else {
    var job = Job(worker, run, folders)
    run.progress = job.pair_to_end(save_every) else return
  }

  if run.progress.is_apart() {
    Log.line("run {worker.run} isn't published, since its files ended apart")
    return
  }

  publishing.publish(worker.run, folders, run)
}

// Whether the saved run and each delivery so far are from this input.
spec fn is_given(input: Input) -> Bool {
  (every runs.begin_attempt(_) returned begun {
    if begun is some(run) { run.is_part_of(input) }
  }) and is_delivered(input)
}
