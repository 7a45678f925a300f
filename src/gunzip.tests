import gzip
import ./samples { Packing, Stretches, from_hex, member }
import ./prefixes { Prefix }

data Outcome { text: List<u8>, ending: Ending }
type Ending = whole | cut_short | damaged

// After each step, this goes on from a checkpoint, as a sender would after an interruption.
fn unpack(file: [u8], chunk_size: Int, room: Int) -> Outcome {
  var unpacker = Unpacker(), text = List<u8>()
  loop {
    stop = unpacker.step(edit text, room)
    expect unpacker.text.size == text.size
    if stop is some(:damaged) { return Outcome { text, ending: :damaged } }
    if stop is none {
      unpacker = unpacker.checkpoint()
    } else if unpacker.offset() < file.size {
      unpacker.push(file[unpacker.offset()..].first_items(chunk_size))
    } else {
      expect unpacker.pushed() == Prefix { size: file.size, checksum: crc.crc32(0, file) }
      expect unpacker.text.checksum == crc.crc32(0, text)
      return Outcome { text, ending: if unpacker.may_end() { :whole } else { :cut_short } }
    }
  }
}

fn outcome_of(file: [u8]) -> Text {
  Outcome { text, ending } = unpack(file, each(1, 1_000), each(1, 1_000))
  "{text.utf8_lossy()}: {ending.name}"
}

data Part { stretches: Stretches, packing: Packing }
type Parts = List<Part> where 1 <= it.size <= 3
type Amount = Int where 1 <= it <= 100_000

test "a file's members are unpacked in order, wherever it's interrupted" (
  parts: Parts,
  chunk_size: Amount,
  room: Amount,
) {
  text = parts.flat_map(it => samples.text_of(it.stretches))
  file = parts.flat_map(it => member(samples.text_of(it.stretches), it.packing))
  least = text.size / 100  // So that a long text doesn't take too many steps.
  expect unpack(file, least + chunk_size, least + room) == Outcome { text, ending: :whole }
}

test "a file with any one bit changed is taken just if Stet's library takes it" {
  text = "@ash/1\nACGTTGCAACGTAGGATC\n+\nFFFFFFFF:FFFFFFF,F\n".repeat(3)
  sound = member(text, each(Packing.all))
  for bit in 0..8 * sound.size {
    var file = copy sound
    file[bit / 8] ^= u8(1 << (bit % 8))
    outcome = unpack(file, 1_000, 1_000)
    is_taken = (gzip.decompress(file, max_output: 1 << 20) == text) catch _ { false }
    expect (outcome.ending is :whole) == is_taken
    if is_taken { expect outcome.text == text }
  }
}

test "a file can't end anywhere inside a member" {
  (first, second) = (member("ash"), member("elm", each(Packing.all)))
  file = first + second
  for size in 0..file.size {
    expect unpack(file[..size], 1_000, 1_000).ending
      == if size == first.size { Ending.whole } else { Ending.cut_short }
  }
}

test "only zeros and white space may follow the last member" {
  (rest, ending) = each(
    (from_hex("00000000"), "whole"),
    (from_hex("20090a0b0c0d00"), "whole"),
    (from_hex("1f"), "cut_short"),
    (concat(["j"]), "damaged"),
    (concat(["\njunk"]), "damaged"),
    (from_hex("00") + member("elm"), "damaged"),
  )
  expect outcome_of(member("ash") + rest) == "ash: {ending}"
}

test "a header's optional fields are skipped, and its checksum is checked" {
  (header, outcome) = each(
    ("1f8b08040000000000ff0600424302001b00", "ash: whole"),  // bgzip's
    ("1f8b081f0000000000ff0200787952310000f865", "ash: whole"),
    ("1f8b081f0000000000ff0200787952320000f865", ": damaged"),
    ("1f8b07000000000000ff", ": damaged"),
    ("1f8b08200000000000ff", ": damaged"),
  )
  expect outcome_of(concat([from_hex(header), member("ash")[10..]])) == outcome
}
