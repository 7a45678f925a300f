// A worker pairs one run's records as they arrive, writes them, and publishes the run at its end.
import tasks
import ./pairing { Pairer }
import ./runs { Run }
import ./shards { Folders, Output }
import ./sides { Side }
import ./uploads { Delivery, Worker }

// How many bytes of a run's output may wait in memory before they're written and saved.
pub type SaveInterval = Int where 1 <= it <= 1 << 30

pub data Config { shards_folder: Path, save_every: SaveInterval }

pub fn run_workers(config: Config) {
  tasks.workers(
    max_tasks: uploads.max_uploads,
    () => uploads.changed.wait_for_item(next_assignment),
    assignment => work(assignment.worker, config) catch e {
      Log.line("run {assignment.worker.run} was interrupted: {e}")
    },
  )
}

// However a worker ends, even in a panic, its upload is closed, and its senders are told.
unique type Assignment { worker: Worker } cleanup close(worker)

fn close(worker: Worker) { uploads.change(state => state.close(worker)) }

fn next_assignment() -> Assignment? {
  // Every change wakes this task, so it mustn't make one just to look.
  if uploads.read(state => state.run_without_worker()) is none { return none }
  Assignment { worker: try uploads.change(state => state.assign_worker()) }
}

fn work(worker: Worker, config: Config) {
  claim before runs.mark_published(_) { shards.publish returned _ }

  if runs.find(worker.run)?.is_published == true { return }
  run = runs.begin_attempt(worker.run)
  if run.is_published { return }

  folders = Folders(config.shards_folder, worker.run)
  var progress = run.progress
  if not progress.is_complete() {
    var job = Job(worker, run, folders)
    if not job.pair_to_end(config.save_every) { return }
    progress = job.progress
  }

  shards.publish(folders, progress.tally)
  runs.mark_published(worker.run)
  Log.line("published run {worker.run}")
}

type Job {
  worker: Worker,
  folders: Folders,
  pairer: Pairer,
  output: Output,
  progress: runs.Progress,  // Its `misses` and `tally` are brought up to date by `save`.
}

fn Job.new(worker: Worker, run: Run, folders: Folders) -> Job {
  pairer = Pairer(run.settings.look_ahead, run.progress.misses)
  Job { worker, folders, pairer, output: Output(run.progress.tally), progress: run.progress }
}

// Returns false if the senders leave, or the server stops, before every record is placed.
fn Job.pair_to_end(edit self, save_every: SaveInterval) -> Bool {
  @output.prepare_files(@folders)
  uploads.change(state => state.open(@worker, @progress.placed, @progress.ends))
  loop {
    if @output.waiting_size >= save_every { @save() }
    match @pairer.step() {
      :paired(pair) => {
        @output.add_pair(pair)
        @progress.placed = sides.Both { first: pair.first.end, second: pair.second.end }
      }
      :unpaired(side, record) => {
        @output.add_unpaired(side, record)
        @progress.placed.at(side) = record.end

        // Looking ahead is slow enough to hold up other runs, if the files don't match at all.
        _ = tasks.yield_now()
      }
      :needs(side) => @receive(side, @wait_for_delivery(side) else return false)
      :finished => {
        // Blank lines may follow a file's last record.
        for side in Side.all {
          @progress.placed.at(side) = @progress.ends.at(side) else panic("both files have ended")
        }

        @save()
        return true
      }
    }
  }
}

// If nobody is left to send anything, this saves, closes the upload and returns none.
fn Job.wait_for_delivery(edit self, side: Side) -> Delivery? {
  worker = copy @worker
  loop {
    _ = uploads.changed.wait_until(
      forever,
      () => uploads.read(
        state => state.has_delivery(worker, side) or not state.has_senders(worker)
      ),
    )
    if uploads.change(state => state.take_delivery(worker, side)) is some(next) { return next }

    // A sender may come back during the save.
    if @output.waiting_size > 0 { @save() }
    if tasks.is_canceled() or uploads.change(state => state.close_if_deserted(worker)) {
      return none
    }
  }
}

fn Job.receive(edit self, side: Side, delivery: Delivery) {
  for record in delivery.batch.records { @pairer.add(side, record) }
  if delivery.is_last {
    @pairer.end_file(side)
    @progress.ends.at(side) = delivery.batch.end
  }
}

// The files are synced first, so saved progress never counts a record that could still be lost.
fn Job.save(edit self) {
  claim before runs.save_progress(_, progress) {
    last Output.write returned tally and progress.tally == tally
  }

  @progress.misses = @pairer.misses
  as_cleanup(() => {  // A shutdown gives this a few seconds to finish.
    @progress.tally = @output.write(@folders)
    runs.save_progress(@worker.run, @progress)
  })
}
