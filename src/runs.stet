// What's saved about each run. A run is one pair of sequence files, and the shards made from them.
import server/rules
import server/saved_state
import server/store
import ./checkpoints
import ./layout { Format, ShardCount }
import ./memory
import ./pairing { LookAhead }
import ./fastq { Position }
import ./sides { Both, Side }
import ./tallies { Tally }
import ./unbroken { Cursor, Input }
import ./unpacking { Place }
import ./prefixes { Prefix }

const max_runs = 1_000_000

// However small a file is, this many of its records may follow the last pair.
const allowed_strays = 1_000

// A name is also a folder's name, so it's kept to lower case for disks that ignore case.
pub type Name = Text where is_name(it)

fn is_name(text: Str) -> Bool {
  1 <= text.size <= 100 and text.bytes.all(c => c is 'a'..='z' | '0'..='9' | '-' | '_')
}

pub data Settings { shard_count: ShardCount, look_ahead: LookAhead, format: Format = :plain }

// A moment between two steps of pairing, with all that it takes to carry on from there. Saved runs
// force this shape, since each release has had to add its fields beside the earlier ones.
pub data Progress {
  // The records before these positions are in the run's files, and no others are.
  placed: Both<Position> = Both { first: Position {}, second: Position {} },
  // A gzipped file's end is partly in `gzipped_ends`, so use `end` and `set_end`.
  ends: Both<Position?> = Both { first: none, second: none },
  // Both of these count the records that have been placed since the last pair. `misses` is their
  // total, which steers the pairing, and `strays` says whether the run is apart. One can't be
  // worked out from the other, since `strays` leaves out what an older release placed.
  misses: Size = 0,
  strays: Both<Size> = Both { first: 0, second: 0 },
  // Reads were left unpaired because of the records before these, so those mustn't change either.
  seen: Both<Position> = Both { first: Position {}, second: Position {} },
  tally: Tally,
  // The positions above are in a file's text. These go with them if it's gzipped.
  checkpoints: Both<checkpoints.Saved?> = Both { first: none, second: none },
  gzipped_ends: Both<Prefix?> = Both { first: none, second: none },
}

pub fn Progress.resume_offset(self, side: Side) -> Size {
  @checkpoints.at(side)?.offset else @placed.at(side).offset
}

pub fn Progress.end(self, side: Side) -> Place? {
  Place.at_end(try @ends.at(side), @gzipped_ends.at(side))
}

pub fn Progress.set_end(edit self, side: Side, end: Place?) {
  @ends.at(side) = end?.position
  @gzipped_ends.at(side) = end?.checkpoint?.pushed()
}

pub fn Progress.is_complete(self) -> Bool {
  claim every input: Input {
    if result and @is_part_of(input) { @tally.is_whole(input) }
  }

  Side.all.all(side => @ends.at(side) == @placed.at(side))
}

// Whether both files have ended, and too much of each follows the last pair to publish them.
pub fn Progress.is_apart(self) -> Bool {
  claim every input: Input {
    if @is_part_of(input) { result == (@is_complete() and input.is_apart()) }
  }

  @is_complete()
    and Side.all.all(
      side => @strays.at(side) > max(allowed_strays, @placed.at(side).record_count / 10)
    )
}

fn Progress.counts_each_record_once(self) -> Bool {
  Side.all.all(
    side => @placed.at(side).record_count == @tally.pair_count + @tally.unpaired_counts.at(side)
  )
}

pub data Run {
  settings: Settings,
  progress: Progress,
  attempts: Size = 0,  // How many workers have started on it.
  is_published: Bool = false,
  packed: Tally? = none,  // A gzip run's packed files, from when they're made until it's published.
}

pub fn Run.new(settings: Settings) -> Run {
  claim every input: Input {
    if settings.are_of(input) and input.uncounted == Both<Size> { first: 0, second: 0 } {
      result.is_part_of(input)
    }
  }

  Run { settings, progress: Progress { tally: Tally(settings.shard_count) } }
}

pub type State { runs: store.Table<Name, Run> = store.Table(max_rows: max_runs) }

pub State is store.Tables

pub const database = saved_state.Database<State>.new()

pub State is saved_state.Stored {
  fn rules(before: State, after: State, edit tx: saved_state.Tx) {
    settings_are_fixed = after.runs.all_changes(
      before.runs,
      (_, was, now) => was is none or now is none or was?.settings == now?.settings,
    )
    kept_settings_are_fixed = tx.keeps_rule("a run keeps its settings", settings_are_fixed)
    proved require kept_settings_are_fixed

    counts_match = after.runs.all_new_values(
      before.runs,
      run => run.progress,
      progress => progress.counts_each_record_once(),
    )
    tx.guard_rule("as many records are placed as were read", counts_match)

    only_complete = after.runs.all_new_values(
      before.runs,
      run => run,
      run => not run.is_published or (run.progress.is_complete() and not run.progress.is_apart()),
    )
    tx.guard_rule("only a complete run that isn't apart is published", only_complete)

    published_is_fixed = after.runs.all_old_rows(before.runs, run => not run.is_published)
    tx.guard_rule("a published run never changes", published_is_fixed)
  }
}

pub data NoRoom {}

pub NoRoom is Shown {
  fn text(self) -> LogLine { "the server needs more memory to keep any more runs" }
}

// Returns false if the name is taken by a run with other settings. Repeating a call is harmless, so
// that both of a run's senders can make it.
pub fn create(name: Name, settings: Settings) -> Bool {
  room = memory.room_for_runs()
  database.change(rules.no_caller(), (state, _) => {
    if state.runs.get(name) is some(run) { return run.settings == settings }
    if state.runs.size() >= room { fail NoRoom {} }
    state.runs.insert(name, Run(settings))
    true
  })
}

pub fn find(name: Name) -> Run? { database.state().runs.get(name) }

// A DROP whose save failed may still have removed the run.
pub data Dropped {}

// Returns the run that a new worker has to carry on with, or none if it's published. This is a
// write and not just a read, because the last worker's failed save may still have reached the disk.
// Once this one has too, a crash can't bring back progress whose files the new worker has cut
// short.
pub fn begin_attempt(name: Name) -> Run? {
  // A published run never changes, so its senders needn't wait for a write, which might fail.
  if find(name)?.is_published == true { return none }

  database.change(rules.no_caller(), (state, _) => {
    _ = state.runs.update(name, run => if not run.is_published { run.attempts += 1 })
    run = state.runs.get(name) else fail Dropped {}

    // The save that seemed to fail may have been the one that marked it as published.
    if run.is_published { none } else { run }
  })
}

pub fn save_progress(name: Name, progress: Progress) {
  update(name, run => { run.progress = progress })
}

pub fn save_packed(name: Name, packed: Tally) {
  update(name, run => { run.packed = packed })
}

pub fn mark_published(name: Name) {
  update(name, run => { (run.is_published, run.packed) = (true, none) })
}

// Returns false, and keeps the run, if it's published.
pub fn forget(name: Name) -> Bool {
  database.change(rules.no_caller(), (state, tx) => {
    tx.allow_when_full()
    state.forget(name)
  })
}

fn State.forget(edit self, name: Name) -> Bool {
  claim result == ((old @runs).row(name)?.is_published != true)
  claim result == (@runs.row(name) is none)
  claim @runs.differs_only_at(old @runs, name)

  if @runs.get(name)?.is_published == true { return false }
  @runs.remove(name)
  true
}

fn update(name: Name, make_edit: pure fn(edit Run)) {
  database.change(rules.no_caller(), (state, _) => {
    if not state.runs.update(name, make_edit) { panic("only a run's own worker removes it") }
  })
}

// ## Terms for the claims

pub spec fn Run.is_part_of(self, input: Input) -> Bool {
  @settings.are_of(input) and @progress.is_part_of(input)
}

spec fn Settings.are_of(self, input: Input) -> Bool {
  @shard_count == input.shard_count and @look_ahead == input.look_ahead
}

// Whether carrying on from here gives just what an unbroken upload has after the tally's sizes.
pub spec fn Progress.is_part_of(self, input: Input) -> Bool {
  cursor = Cursor {
    first: @placed.first.record_count,
    second: @placed.second.record_count,
    misses: @misses,
    pair_count: @tally.pair_count,
  }

  @tally.is_at(input, cursor) and input.has_strays(cursor, @strays) and every side: Side {
    are_in(@placed.at(side), @ends.at(side), input.files.at(side))
  }
}

// Whether `placed` is a place in the file, and `end` is its end, if that's known.
pub spec fn are_in(placed: Position, end: Position?, file: [u8]) -> Bool {
  placed.is_in(file) and if end is some(last) { last.is_in(file) and last.offset == file.size }
}
