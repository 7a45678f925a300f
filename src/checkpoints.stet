// Keeps the checkpoints of a run's gzipped files. They're saved in the run's hidden folder and not
// in the store, which would hold an abandoned run's in memory until it's dropped.
import bytes
import io
import ./fastq { Position }
import ./gunzip { Unpacker }
import ./sides { Side }
import ./unpacking { Checkpoint }
import ./prefixes { Prefix }

// The checkpoints that a file's unplaced records need, in order. A plain file has none.
pub type Trail { checkpoints: List<Checkpoint> = [] }

pub fn Trail.new() -> Trail { Trail {} }

pub fn Trail.add(edit self, checkpoint: Checkpoint?) {
  match checkpoint {
    some(next) => if @checkpoints.last() != next { @checkpoints.push(next) }
    none => @checkpoints.clear()  // A plain file may replace a gzipped one that gave no text.
  }
}

// Returns the last checkpoint that's at or before the position, and forgets the earlier ones.
pub fn Trail.advance_to(edit self, placed: Position) -> Checkpoint? {
  // If a gzipped file were saved as plain, it could be finished without its trailer.
  claim (result is none) == (old @checkpoints).is_empty()
  claim if result is some(checkpoint) { checkpoint.text.size <= placed.offset }

  if @checkpoints.is_empty() { return none }
  index = @checkpoints.find_last_where(checkpoint => checkpoint.text.size <= placed.offset)
    else panic("a sender's first checkpoint is the one that it started from")
  @checkpoints.remove_range(0, index)
  @checkpoints[0]
}

// ## Files

// What the store has about a checkpoint.
pub data Saved { offset: Size, slot: Slot, contents: Prefix }

// Two files take turns, so the one that the store names is never being written.
pub type Slot = a | b

fn path_of(folder: Path, side: Side, slot: Slot) -> Path {
  "{folder}/checkpoint_R{side.number}.{slot.name}"
}

// `current` is what the store has now.
pub fn save(folder: Path, side: Side, checkpoint: Checkpoint, current: Saved?) -> Saved {
  claim if succeeds { result.slot != current?.slot }
  claim if succeeds {
    after io.File.write_at(_, _, _) returned _ { io.File.sync returned _ }
  }

  slot: Slot = if current?.slot == Slot.a { :b } else { :a }
  contents = bytes.encode(checkpoint.value)
  file = io.open_to_write(path_of(folder, side, slot))
  file.write_at(0, contents)
  file.sync()
  Saved { offset: checkpoint.offset(), slot, contents: Prefix {}.plus(contents) }
}

// If the checkpoint has been changed or removed, this returns one for the start of the file.
pub fn load(folder: Path, side: Side, saved: Saved) -> Checkpoint {
  path = path_of(folder, side, saved.slot)
  if read_checked(path, saved.contents) is some(unpacker) { return Frozen.of(unpacker) }
  Log.line("{path.display()} has changed, so its file has to be sent from the start")
  Frozen.of(Unpacker())
}

// The file may go on with the end of an earlier checkpoint.
fn read_checked(path: Path, expected: Prefix) -> Unpacker? {
  claim before bytes.try_decode(contents) { expected.describes(contents) }

  file = io.open(path) catch io.Error { reason: :missing, .. } { return none }
  contents = try file.read_exact(0, expected.size)
  if expected != Prefix {}.plus(contents) { return none }
  bytes.try_decode<Unpacker>(contents)
}

pub fn remove_all(folder: Path) {
  if not io.exists(folder) { return }
  for side in Side.all {
    for slot in Slot.all { io.remove(path_of(folder, side, slot), durable: false) }
  }

  io.sync(folder)
}
