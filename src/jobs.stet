// A job takes one run's records as they arrive, pairs them, and saves its progress now and then.
import tasks
import ./checkpoints { Trail }
import ./fastq { Position }
import ./layout { Folders }
import ./memory
import ./pairing { Pairer }
import ./runs { Run }
import ./shards { Output }
import ./sides { Both, Side }
import ./unbroken { Cursor, Input }
import ./unpacking { Place }
import ./uploads { Delivery, Worker }

// How often a worker that's waiting looks at whether others need its memory.
const memory_check_interval = 1s

// How many bytes of a run's output may wait in memory before they're written and saved.
pub type SaveInterval = Int where 1 <= it <= 1 << 30

pub type Job {
  worker: Worker,
  folders: Folders,
  pairer: Pairer,
  output: Output,
  // `save` updates what it has from the pairer, output and trails.
  pub readonly progress: runs.Progress,
  received: Both<Position>,  // Where each file's next batch has to start.
  trails: Both<Trail>,
}
  claim every method { @worker == old @worker }

pub fn Job.new(worker: Worker, run: Run, folders: Folders) -> Job {
  claim result.pairer.seen == run.progress.seen
  claim every input: Input {
    if run.is_part_of(input) { result.is_part_of(input) }
  }

  pairer = Pairer(run.settings.look_ahead, run.progress.misses, run.progress.seen)
  Job {
    worker,
    folders,
    pairer,
    output: Output(run.progress.tally),
    progress: run.progress,
    received: run.progress.placed,
    trails: Both { first: Trail(), second: Trail() },
  }
}

// Returns false if the senders leave, or the work is canceled, before every record is placed.
pub fn Job.pair_to_end(edit self, save_every: SaveInterval) -> Bool {
  // **The file that's ahead waits.** Its batch stays in its inbox, and the job never waits for it.
  claim before take_delivery(_, side) { is_needed(side) }
  claim before uploads.State.has_delivery(_, _, side) { is_needed(side) }

  // **Stopping loses nothing.** When it returns, no record that it has placed is left unwritten.
  claim if succeeds { @output.waiting_size == 0 }

  claim if succeeds and result { @progress.is_complete() }
  claim every input: Input {
    if succeeds and result and (old self).is_part_of(input) and is_delivered(input) {
      @progress.is_part_of(input)
    }
  }

  @output.prepare_files(@folders)
  starts = Both { first: @load_start(:first), second: @load_start(:second) }
  ends = Both { first: @progress.end(:first), second: @progress.end(:second) }
  uploads.change(state => state.open(@worker, starts, ends, @progress.seen))
  loop {
    invariant @worker == old @worker
    invariant every input: Input {
      if (old self).is_part_of(input) and is_delivered(input) { @is_part_of(input) }
    }

    if @output.waiting_size >= save_every { @save() }
    match @pairer.step() {
      :paired(pair) => {
        @output.add_pair(pair)
        @progress.placed = Both { first: pair.first.end, second: pair.second.end }
        @progress.strays = Both { first: 0, second: 0 }
      }
      :unpaired(side, record) => {
        @output.add_unpaired(side, record)
        @progress.placed.at(side) = record.end
        @progress.strays.at(side) += 1

        // Looking ahead is slow enough to hold up other runs, if the files don't match at all.
        if not tasks.yield_now() {
          @save()  // The server is shutting down, or the run is being dropped.
          return false
        }
      }
      :needs(side) => @receive(side, @wait_for_delivery(side) else return false)
      :finished => {
        @skip_to_ends()
        @save()
        return true
      }
    }
  }
}

fn Job.load_start(edit self, side: Side) -> Place {
  checkpoint =
    @progress.checkpoints.at(side).map(saved => checkpoints.load(@folders.hidden, side, saved))
  @trails.at(side).add(checkpoint)
  Place { position: @progress.placed.at(side), checkpoint }
}

// Blank lines may follow a file's last record.
fn Job.skip_to_ends(edit self) {
  claim @progress.is_complete()
  claim every input: Input {
    if (old self).is_part_of(input) and input.next_move((old self).cursor()) is none {
      @is_part_of(input)
    }
  }

  for side in Side.all {
    @progress.placed.at(side) = @progress.ends.at(side) else panic("both files have ended")
  }
}

// If nobody is left to send anything, this saves, closes the upload and returns none.
fn Job.wait_for_delivery(edit self, side: Side) -> Delivery? {
  claim if succeeds and result is none { @output.waiting_size == 0 }
  claim every input: Input {
    if succeeds and (old self).is_part_of(input) { @is_part_of(input) }
  }

  claim every input: Input {
    if succeeds and result is some(delivery) and is_delivered(input) {
      delivery.is_in(input.files.at(side))
    }
  }

  worker = copy @worker
  loop {
    invariant @worker == old @worker
    invariant every input: Input {
      if (old self).is_part_of(input) { @is_part_of(input) }
    }

    // Output that's kept in memory could stop the next chunk from being read.
    if @output.waiting_size > 0 and memory.is_short() { @save() }

    has_news = uploads.changed.wait_until(
      memory_check_interval,
      () => uploads.read(state => state.has_delivery(worker, side) or state.is_deserted(worker)),
    )
    if not has_news and not tasks.is_canceled() { continue }
    if take_delivery(worker, side) is some(next) { return next }

    // A sender may come back during the save.
    if @output.waiting_size > 0 { @save() }
    if tasks.is_canceled() or uploads.change(state => state.close_if_deserted(worker)) {
      return none
    }
  }
}

fn take_delivery(worker: Worker, side: Side) -> Delivery? {
  claim before uploads.State.take_delivery(_, taker, inbox) { taker == worker and inbox == side }

  uploads.change(state => state.take_delivery(worker, side))
}

fn Job.receive(edit self, side: Side, delivery: Delivery) {
  // No proof follows a batch from its connection's task to this one, so this is checked.
  require delivery.batch.start == @received.at(side)

  claim if delivery.is_last {
    @pairer.has_ended(side) and @progress.ends.at(side) == delivery.batch.end
  }

  claim every input: Input {
    if (old self).is_part_of(input) and delivery.is_in(input.files.at(side)) { @is_part_of(input) }
  }

  for done, record in delivery.batch.records {
    invariant @pairer.pending(side).size == (old @pairer).pending(side).size + done
    invariant @pairer.pending(side.other()) == (old @pairer).pending(side.other())
    invariant every input: Input {
      if (old self).is_part_of(input) and delivery.is_in(input.files.at(side)) {
        @pairer.is_at(input, @cursor())
      }
    }

    @pairer.add(side, record)
  }

  @received.at(side) = delivery.batch.end
  @trails.at(side).add(delivery.checkpoint)
  if delivery.is_last {
    @pairer.end_file(side)
    @progress.ends.at(side) = delivery.batch.end
    @progress.gzipped_ends.at(side) = delivery.checkpoint?.pushed()
  }
}

// The files are synced first, so saved progress never counts a record that could still be lost.
fn Job.save(edit self) {
  claim before runs.save_progress(_, progress) {
    last Output.write returned tally
      and progress.tally == tally
      and progress.seen == old @pairer.seen
  }

  claim before runs.save_progress(_, progress) {
    every side: Side {
      if progress.checkpoints.at(side) is some(saved) {
        checkpoints.save(side: side) returned saved
      }
    }
  }

  claim before runs.save_progress(name, progress) {
    name == old @worker.run and every input: Input {
      if (old self).is_part_of(input) { progress.is_part_of(input) }
    }
  }

  claim every input: Input {
    if succeeds and (old self).is_part_of(input) {
      @is_part_of(input) and @progress.is_part_of(input)
    }
  }

  claim if succeeds { @output.waiting_size == 0 }
  claim @progress.placed == old @progress.placed and @progress.ends == old @progress.ends

  @progress.misses = @pairer.misses
  @progress.seen = @pairer.seen
  as_cleanup(() => {  // A shutdown gives this a few seconds to finish.
    @progress.tally = @output.write(@folders)
    @progress.checkpoints = Both {
      first: @save_checkpoint(:first),
      second: @save_checkpoint(:second),
    }

    runs.save_progress(@worker.run, @progress)
  })
}

fn Job.save_checkpoint(edit self, side: Side) -> checkpoints.Saved? {
  checkpoint = try @trails.at(side).advance_to(@progress.placed.at(side))
  checkpoints.save(@folders.hidden, side, checkpoint, @progress.checkpoints.at(side))
}

// ## Terms for the claims

spec fn Job.cursor(self) -> Cursor { @progress.cursor(@pairer.misses, @output.pair_count) }

// Whether the job is at a point that an unbroken upload passes through.
pub spec fn Job.is_part_of(self, input: Input) -> Bool {
  @progress.has_positions_in(input)
    and @pairer.is_at(input, @cursor())
    and @output.is_at(input, @cursor())
    and input.has_strays(@cursor(), @progress.strays)
    and every side: Side {
      @received.at(side).record_count == @cursor().at(side) + @pairer.pending(side).size
    }
}

spec fn is_needed(side: Side) -> Bool {
  last Pairer.step returned :needs(needed) and needed == side
}

pub spec fn is_delivered(input: Input) -> Bool {
  every take_delivery(_, side) returned taken {
    if taken is some(delivery) { delivery.is_in(input.files.at(side)) }
  }
}
