// A job takes one run's records as they arrive, pairs them, and saves its progress now and then.
import tasks
import ./checkpoints { Trail }
import ./fastq { Position }
import ./layout { Folders }
import ./memory
import ./pairing { Pairer }
import ./runs { Progress, Run }
import ./shards { Output }
import ./sides { Both, Side }
import ./tallies { Tally }
import ./unbroken { Cursor, Input }
import ./unpacking { Place }
import ./uploads { Delivery, ResumePoint, Worker }

// How often a worker that's waiting looks at whether others need its memory.
const memory_check_interval = 1s

// How many bytes of a run's output may wait in memory before they're written and saved.
pub type SaveInterval = Int where 1 <= it <= 1 << 30

pub type Job {
  worker: Worker,
  folders: Folders,
  pairer: Pairer,
  output: Output,
  sources: Both<Source>,
}
  claim every method { @worker == old @worker }

// How far the job has got with one of its two files.
type Source {
  placed: Position,    // The records before this are in the output, and no others are.
  strays: Size,        // How many of those follow the last pair.
  received: Position,  // Where the next batch has to start.
  end: Place?,
  trail: Trail,
  last_checkpoint: checkpoints.Saved?,  // The one that the store names.
}

fn Source.new(progress: Progress, side: Side) -> Source {
  Source {
    placed: progress.placed.at(side),
    strays: progress.strays.at(side),
    received: progress.placed.at(side),
    end: progress.end(side),
    trail: Trail(),
    last_checkpoint: progress.checkpoints.at(side),
  }
}

pub fn Job.new(worker: Worker, run: Run, folders: Folders) -> Job {
  claim result.pairer.seen == run.progress.seen
  claim every input: Input {
    if run.is_part_of(input) { result.is_part_of(input) }
  }

  progress = run.progress
  Job {
    worker,
    folders,
    pairer: Pairer(run.settings.look_ahead, progress.misses, progress.seen),
    output: Output(progress.tally),
    sources: Both { first: Source(progress, :first), second: Source(progress, :second) },
  }
}

// Returns what it saved once every record was placed, or none if the senders leave, or the work is
// canceled, before that.
pub fn Job.pair_to_end(edit self, save_every: SaveInterval) -> Progress? {
  // **The file that's ahead waits.** Its batch stays in its inbox, and the job never waits for it.
  claim before take_delivery(_, side) { is_needed(side) }
  claim before uploads.State.has_delivery(_, _, side) { is_needed(side) }

  // **Stopping loses nothing.** When it returns, no record that it has placed is left unwritten.
  claim if succeeds { @output.waiting_size == 0 }

  claim if succeeds and result is some(saved) { saved.is_complete() }
  claim every input: Input {
    if succeeds and result is some(saved) and (old self).is_part_of(input) and is_delivered(input) {
      saved.is_part_of(input)
    }
  }

  @output.prepare_files(@folders)
  points = Both { first: @load_resume_point(:first), second: @load_resume_point(:second) }
  uploads.change(state => state.open(@worker, points))
  loop {
    invariant @worker == old @worker
    invariant every input: Input {
      if (old self).is_part_of(input) and is_delivered(input) { @is_part_of(input) }
    }

    if @output.waiting_size >= save_every { _ = @save() }
    match @pairer.step() {
      :paired(pair) => {
        @output.add_pair(pair)
        (@sources.first.placed, @sources.first.strays) = (pair.first.end, 0)
        (@sources.second.placed, @sources.second.strays) = (pair.second.end, 0)
      }
      :unpaired(side, record) => {
        @output.add_unpaired(side, record)
        @sources.at(side).placed = record.end
        @sources.at(side).strays += 1

        // Looking ahead is slow enough to hold up other runs, if the files don't match at all.
        if not tasks.yield_now() {
          _ = @save()  // The server is shutting down, or the run is being dropped.
          return none
        }
      }
      :needs(side) => @receive(side, @wait_for_delivery(side) else return none)
      :finished => {
        @skip_to_ends()
        return @save()
      }
    }
  }
}

fn Job.load_resume_point(edit self, side: Side) -> ResumePoint {
  edit source = @sources.at(side)
  checkpoint = source.last_checkpoint.map(saved => checkpoints.load(@folders.hidden, side, saved))
  source.trail.add(checkpoint)
  start = Place { position: source.placed, checkpoint }
  ResumePoint { start, end: source.end, seen: @pairer.seen.at(side) }
}

// Blank lines may follow a file's last record.
fn Job.skip_to_ends(edit self) {
  claim @is_complete()
  claim every input: Input {
    if (old self).is_part_of(input) and input.next_move((old self).cursor()) is none {
      @is_part_of(input)
    }
  }

  for side in Side.all {
    @sources.at(side).placed = @sources.at(side).end?.position else panic("both files have ended")
  }
}

// If nobody is left to send anything, this saves, closes the upload and returns none.
fn Job.wait_for_delivery(edit self, side: Side) -> Delivery? {
  claim if succeeds and result is none { @output.waiting_size == 0 }
  claim every input: Input {
    if succeeds and (old self).is_part_of(input) { @is_part_of(input) }
  }

  claim every input: Input {
    if succeeds and result is some(delivery) and is_delivered(input) {
      delivery.is_in(input.files.at(side))
    }
  }

  worker = copy @worker
  loop {
    invariant @worker == old @worker
    invariant every input: Input {
      if (old self).is_part_of(input) { @is_part_of(input) }
    }

    // Output that's kept in memory could stop the next chunk from being read.
    if @output.waiting_size > 0 and memory.is_short() { _ = @save() }

    has_news = uploads.changed.wait_until(
      memory_check_interval,
      () => uploads.read(state => state.has_delivery(worker, side) or state.is_deserted(worker)),
    )
    if not has_news and not tasks.is_canceled() { continue }
    if take_delivery(worker, side) is some(next) { return next }

    // A sender may come back during the save.
    if @output.waiting_size > 0 { _ = @save() }
    if tasks.is_canceled() or uploads.change(state => state.close_if_deserted(worker)) {
      return none
    }
  }
}

fn take_delivery(worker: Worker, side: Side) -> Delivery? {
  claim before uploads.State.take_delivery(_, taker, inbox) { taker == worker and inbox == side }

  uploads.change(state => state.take_delivery(worker, side))
}

fn Job.receive(edit self, side: Side, delivery: Delivery) {
  // No proof follows a batch from its connection's task to this one, so this is checked.
  require delivery.batch.start == @sources.at(side).received

  claim if delivery.is_last {
    @pairer.has_ended(side) and @sources.at(side).end == delivery.end()
  }

  claim every input: Input {
    if (old self).is_part_of(input) and delivery.is_in(input.files.at(side)) { @is_part_of(input) }
  }

  for done, record in delivery.batch.records {
    invariant @pairer.pending(side).size == (old @pairer).pending(side).size + done
    invariant @pairer.pending(side.other()) == (old @pairer).pending(side.other())
    invariant every input: Input {
      if (old self).is_part_of(input) and delivery.is_in(input.files.at(side)) {
        @pairer.is_at(input, @cursor())
      }
    }

    @pairer.add(side, record)
  }

  edit source = @sources.at(side)
  source.received = delivery.batch.end
  source.trail.add(delivery.checkpoint)
  if delivery.is_last {
    source.end = delivery.end()
    @pairer.end_file(side)
  }
}

// The files are synced first, so saved progress never counts a record that could still be lost.
fn Job.save(edit self) -> Progress {
  claim before runs.save_progress(_, progress) {
    last Output.write returned tally
      and progress.tally == tally
      and progress.seen == old @pairer.seen
  }

  claim before runs.save_progress(_, progress) {
    every side: Side {
      if progress.checkpoints.at(side) is some(saved) {
        checkpoints.save(side: side) returned saved
      }
    }
  }

  claim before runs.save_progress(name, progress) {
    name == old @worker.run and every input: Input {
      if (old self).is_part_of(input) { progress.is_part_of(input) }
    }
  }

  claim every input: Input {
    if succeeds and (old self).is_part_of(input) { @is_part_of(input) and result.is_part_of(input) }
  }

  claim if succeeds { @output.waiting_size == 0 }
  claim every side: Side {
    (now, was) = (@sources.at(side), (old @sources).at(side))
    now.placed == was.placed and now.end == was.end
  }

  claim if succeeds and (old self).is_complete() { result.is_complete() }

  as_cleanup(() => {  // A shutdown gives this a few seconds to finish.
    tally = @output.write(@folders)
    for side in Side.all { @save_checkpoint(side) }
    progress = @progress(tally)
    runs.save_progress(@worker.run, progress)
    progress
  })
}

fn Job.save_checkpoint(edit self, side: Side) {
  edit source = @sources.at(side)
  source.last_checkpoint = match source.trail.advance_to(source.placed) {
    some(next) => checkpoints.save(@folders.hidden, side, next, source.last_checkpoint)
    none => none
  }
}

fn Job.progress(self, tally: Tally) -> Progress {
  var progress = Progress { tally, misses: @pairer.misses, seen: @pairer.seen }
  for side in Side.all {
    source = @sources.at(side)
    progress.placed.at(side) = source.placed
    progress.strays.at(side) = source.strays
    progress.checkpoints.at(side) = source.last_checkpoint
    progress.set_end(side, source.end)
  }

  progress
}

// ## Terms for the claims

spec fn Job.cursor(self) -> Cursor {
  Cursor {
    first: @sources.first.placed.record_count,
    second: @sources.second.placed.record_count,
    misses: @pairer.misses,
    pair_count: @output.pair_count,
  }
}

// Whether the job is at a point that an unbroken upload passes through.
pub spec fn Job.is_part_of(self, input: Input) -> Bool {
  @pairer.is_at(input, @cursor())
    and @output.is_at(input, @cursor())
    and input.has_strays(@cursor(), Both {
      first: @sources.first.strays,
      second: @sources.second.strays,
    })
    and every side: Side {
      source = @sources.at(side)
      runs.are_in(source.placed, source.end?.position, input.files.at(side))
        and source.received.record_count == @cursor().at(side) + @pairer.pending(side).size
    }
}

spec fn Job.is_complete(self) -> Bool {
  every side: Side { @sources.at(side).end?.position == @sources.at(side).placed }
}

spec fn is_needed(side: Side) -> Bool {
  last Pairer.step returned :needs(needed) and needed == side
}

pub spec fn is_delivered(input: Input) -> Bool {
  every take_delivery(_, side) returned taken {
    if taken is some(delivery) { delivery.is_in(input.files.at(side)) }
  }
}
