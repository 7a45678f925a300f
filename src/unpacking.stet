// Turns the chunks of a gzipped file into pieces of text, and keeps track of where it could resume.
//
// A checkpoint holds a window of text, so there's only one now and then. A sender resumes from the
// last one before the text that's needed, and what it repeats is checked and dropped.
import tasks
import ./fastq { Position }
import ./gunzip { Unpacker }
import ./inflate { Stop }
import ./prefixes { Prefix }

// With a chunk's worth that one step may add, this has to stay under 2 MiB of the file as it's
// sent.
const checkpoint_interval = 512 << 10

// A piece takes about as much memory as the largest chunk of a plain file.
const piece_size = 1 << 20

pub type Checkpoint = Frozen<Unpacker>

// A position in a file's text. If the file is gzipped, the checkpoint is at or before it.
pub data Place { position: Position = Position {}, checkpoint: Checkpoint? = none }

pub fn Place.at_end(position: Position, gzipped: Prefix?) -> Place {
  checkpoint = gzipped.map(file => Frozen.of(Unpacker.at_end(file, text_before(position))))
  Place { position, checkpoint }
}

// What a sender that resumes from here doesn't have to send.
pub fn Place.sent(self) -> Prefix {
  if @checkpoint is some(checkpoint) { checkpoint.pushed() } else { text_before(@position) }
}

fn text_before(position: Position) -> Prefix {
  Prefix { size: position.offset, checksum: position.checksum }
}

pub type Failure =
  | damaged     // The file can't be unpacked.
  | other_file  // It doesn't start with the text that has already been received.

pub type Unpacking {
  unpacker: Unpacker,
  stop: Stop? = :needs_input,
  received: Prefix,    // The text that earlier senders have delivered.
  latest: Checkpoint,  // It may be inside a record that hasn't been parsed yet.
  usable: Checkpoint,
}
  claim every method { @received == old @received }

fn Unpacking.new(checkpoint: Checkpoint, received: Prefix) -> Unpacking {
  Unpacking { unpacker: checkpoint.value, received, latest: checkpoint, usable: checkpoint }
}

// Returns none if the file is plain, or if nothing of it has been kept, so that it still may be.
pub fn resume(start: Place) -> Unpacking? {
  // No proof follows a checkpoint from one connection to the next, so this is checked.
  require if start.checkpoint is some(saved) { saved.text.size <= start.position.offset }

  claim if start.checkpoint is some(saved) and start.position.offset > 0 {
    result is some(resumed)
      and resumed.unpacker == saved.value
      and resumed.received.size == start.position.offset
      and resumed.received.checksum == start.position.checksum
  }

  checkpoint = try start.checkpoint
  if checkpoint.offset() == 0 and start.position.offset == 0 { return none }
  Unpacking(checkpoint, text_before(start.position))
}

// Returns none unless a file that starts with `head` and then `chunk` is gzipped. The chunk has yet
// to be pushed.
pub fn begin(head: [u8], chunk: [u8]) -> Unpacking? {
  claim if head.size < 2 {
    (result is not none) == (head + chunk).starts_with([0x1f, 0x8b])
  }

  if not chunk.starts_with(try gunzip.magic.strip_prefix(head)) { return none }
  var unpacking = Unpacking(Frozen.of(Unpacker()), Prefix {})
  unpacking.unpacker.push(head)
  unpacking
}

pub fn Unpacking.offset(self) -> Int { @unpacker.offset() }

// Where in the text the next piece starts.
pub spec fn Unpacking.text_offset(self) -> Int { max(@unpacker.text.size, @received.size) }

pub fn Unpacking.sent(self) -> Prefix { @unpacker.pushed() }

pub fn Unpacking.needs_input(self) -> Bool { @stop is some(:needs_input) }

pub fn Unpacking.push(edit self, chunk: [u8]) {
  @unpacker.push(chunk)
  @stop = none
}

// The piece may be empty. If the file is damaged, it has the text before that.
pub fn Unpacking.next_piece(edit self) -> List<u8> fails Failure {
  claim if succeeds { @text_offset() == (old self).text_offset() + result.size }
  claim if succeeds {
    last drop_received(rest, earlier, received) returned _
      and result == rest
      and earlier == old @unpacker.text
      and received == old @received
  }

  if @is_checkpoint_due() { @latest = Frozen.of(@unpacker.checkpoint()) }

  earlier = @unpacker.text
  var piece = List<u8>()
  while @stop is none and piece.size < piece_size and not @is_checkpoint_due() {
    invariant @unpacker.text.size == earlier.size + piece.size

    @stop = @unpacker.step(edit piece, piece_size - piece.size)

    // A chunk can have so many tiny blocks that it would hold up other clients.
    if not tasks.yield_now() { break }
  }

  drop_received(edit piece, earlier, @received)
  piece
}

fn Unpacking.is_checkpoint_due(self) -> Bool {
  @unpacker.used_size() - @latest.used_size() >= checkpoint_interval
}

// A damaged copy's reads may have been kept before its checksum arrived. So a sound copy mustn't
// vouch for them, unless it has the same text.
fn drop_received(edit piece: List<u8>, earlier: Prefix, received: Prefix) fails Failure {
  claim every start: List<u8> {
    text = start + old piece
    if earlier.describes(start) {
      fails
        == (start.size < received.size <= text.size
          and not received.describes(text[..received.size]))
    }
  }

  claim if succeeds {
    piece == (old piece)[(received.size - earlier.size).clamp(0, (old piece).size)..]
  }

  if earlier.size >= received.size { return }
  repeated = piece.first_items(received.size - earlier.size)
  reached = earlier.plus(repeated)
  if reached.size == received.size and reached != received { fail Failure.other_file }
  piece.remove_range(0, repeated.size)
}

// Call this once a piece has been parsed, since a flaw in its text comes before the damage.
pub fn Unpacking.checkpoint_for(edit self, parsed: Position) -> Checkpoint fails Failure {
  claim if succeeds and old @usable.text.size <= parsed.offset { result.text.size <= parsed.offset }

  if @stop is some(:damaged) { fail @failure() }
  if @latest.text.size <= parsed.offset { @usable = @latest }
  @usable
}

// Fails unless the file may end here. Returns the checkpoint for its end.
pub fn Unpacking.finish(self) -> Checkpoint fails Failure {
  claim succeeds == (@unpacker.may_end() and @unpacker.text.size >= @received.size)

  if not @unpacker.may_end() { fail @failure() }
  if @unpacker.text.size < @received.size { fail Failure.other_file }
  Frozen.of(Unpacker.at_end(@sent(), @unpacker.text))
}

// A file is only unpacked before it's seen to be gzipped if an earlier sender's was.
fn Unpacking.failure(self) -> Failure {
  if @unpacker.has_seen_magic() { :damaged } else { :other_file }
}
