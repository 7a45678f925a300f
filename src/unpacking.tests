import ./fastq { Parser }
import ./samples { Packing, member }
import ./prefixes { Prefix }

data Sent { text: List<u8> = [], places: List<Place> = [] }

// Sends the rest of a file. Returns the text that's passed on, and the place after each piece.
fn send(file: [u8], start: Place, chunk_size: Int = 1 << 20) -> Sent {
  var unpacking = resume(start) else begin([], file) else panic("the file isn't gzipped")
  var parser = Parser(:first, start.position), sent = Sent {}
  expect start.sent() == Prefix {}.plus(file[..start.sent().size])
  for chunk in file[start.sent().size..].chunks(chunk_size) {
    unpacking.push(chunk)
    while not unpacking.needs_input() {
      piece = unpacking.next_piece()
      expect piece.size < (1 << 20) + 258
      sent.text.extend(piece)
      position = parser.feed(piece).end
      sent.places.push(Place { position, checkpoint: unpacking.checkpoint_for(position) })
    }
  }

  end = unpacking.finish()
  expect end.pushed() == Prefix {}.plus(file)
  sent
}

test "a file is gzipped just if its first two bytes say so, wherever its first chunk ends" {
  expect begin([], [0x1f, 0x8b, 0])?.offset() == 0
  expect begin([0x1f], [0x8b])?.offset() == 1
  expect begin([], [0x1f]) is none and begin([0x1f], [0x1f, 0x8b]) is none
  expect begin(['@'], [0x1f, 0x8b]) is none
}

test "one long member resumes from near any place, with just the rest of its text" {
  text = samples.random_reads(3_000, 1)
  file = member(text, each(Packing.stored, Packing.fast))
  whole = send(file, Place {})
  expect whole.text == text
  for place in whole.places {
    expect send(file, place, 300_001).text == text[place.position.offset..]
    expect place.sent().size > place.position.offset * file.size / text.size - 700_000
  }
}

test "a record may be spread over several checkpoints" {
  nothing = concat([[u8(0x1f), 0x8b, 8, 8, 0, 0, 0, 0, 0, 0], "x".repeat(600_000), [u8(0)]])
    + member("")[10..]
  file = concat([member("@a\nA\n+\nI\n@b\nA"), nothing, nothing, member("\n+\nI\n")])
  whole = send(file, Place {}, 100_000)
  for place in whole.places {
    expect send(file, place).text == whole.text[place.position.offset..]
  }

  expect whole.places.last()?.sent().size is some(size) and size > 1 << 20
}

test "a chunk that unpacks to a thousand times its size comes in small pieces" {
  text = "@a\n{"A".repeat(4_000)}\n+\n{"A".repeat(4_000)}\n".repeat(500)
  expect send(member(text, :fast), Place {}).places.size == 4
}

test "a file that doesn't repeat the text that was received is another file" {
  text = "@a\nA\n+\nI\n"
  place = send(member(text), Place {}).places[0]
  chunk_size = each(1, 100)
  expect send(member(text.repeat(2), :stored), place, chunk_size).text == text
  for other in [member("@a\nT\n+\nI\n{text}"), member("@a\nA"), concat([text]), []] {
    expect send(other, place, chunk_size) fails Failure.other_file
  }
}
