import codec
import ./samples { Packing, Stretches }

data Outcome { text: List<u8>, stop: Stop? }

// Gives the data `chunk_size` more bytes whenever it needs input, and `room` at each step.
fn unpack(data: [u8], chunk_size: Int, room: Int) -> Outcome {
  var stage = Stage.block_header, text = List<u8>(), input = Bits { bytes: data[..0], at: 0 }
  while stage is not :end {
    limit = text.size + room
    stage = stage.step(edit input, edit text, limit) catch stop {
      if stop is :damaged or input.bytes.size == data.size { return Outcome { text, stop } }
      input.bytes = data.first_items(input.bytes.size + chunk_size)
      continue
    }

    expect text.size < limit + 258
  }

  expect input.at.ceil_div(8) == data.size
  Outcome { text, stop: none }
}

type Amount = Int where 1 <= it <= 100_000

test "it undoes what Stet's library packs, wherever it has to stop" (
  stretches: Stretches,
  packing: Packing,
  chunk_size: Amount,
  room: Amount,
) {
  text = samples.text_of(stretches)
  member = samples.member(text, packing)
  least = text.size / 200  // So that a long text doesn't take too many steps.
  expect unpack(member[10..member.size - 8], least + chunk_size, least + room)
    == Outcome { text, stop: none }
}

fn outcome_of(hex: Str) -> Text {
  Outcome { text, stop } =
    unpack(codec.from_hex(hex) else panic("not hex"), each(1, 99), each(1, 999))
  shown = if text.size < 20 { text.utf8_lossy() } else { "{text.size} bytes" }
  "{shown}: {stop?.name else "end"}"
}

// These were made by hand, and zlib ends each in the same way.
test outcome_of {
  "010200fdff6162"                 => "ab: end"  // A stored block
  "010200fdff61"                   => "a: needs_input"
  "010200fcff6162"                 => ": damaged"       // Its two sizes disagree
  "07"                             => ": damaged"       // There's no fourth kind of block
  "4b040200"                       => "aaaa: end"       // A repeat that overlaps itself
  "4b1c05231f0000"                 => "517 bytes: end"  // The longest repeat, in both ways
  "4b044200"                       => "a: damaged"      // One from before the start
  "4b1c0300"                       => "a: damaged"      // An unused size
  "4b043e00"                       => "a: damaged"      // An unused distance
  "05c0870900000080a05bfdff0911"   => "a: end"          // No distances
  "0dc0870900000080a05bfdff89c202" => "a: damaged"      // But a repeat
  "0dc0870900000080a05bfdff89d202" => "aaaa: end"       // One distance
  "0dc0870900000080a05bfdff89d203" => "a: damaged"      // But the other bit
  "0dc0870900000080a05bfdff0905"   => ": damaged"       // Too many codes
  "05c0870900000080a05bfdff8900"   => ": damaged"       // Too few
  "0dc0870900000080a05bfdff0904"   => ": damaged"       // None for the block's end
  "05c0870900000080a05bfdff090f00" => ": damaged"       // Too many lengths
  "05c0870900000080a001"           => ": damaged"       // No length to repeat
  "f5c087"                         => ": damaged"       // Too many literals
  "05de87"                         => ": damaged"       // Too many distances
}
