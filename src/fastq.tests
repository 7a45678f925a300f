fn parse_in_chunks(file: [u8], chunk_size: Int, side: Side = :first) -> Batch {
  var parser = Parser(side, Position {}), records = List<Record>()
  for chunk in file.chunks(chunk_size) { records.append(parser.feed(chunk).records) }

  expect parser.offset() == file.size
  last = parser.finish()
  Batch { start: Position {}, records: records + last.records, end: last.end }
}

fn parse(file: [u8], side: Side = :first) -> Batch {
  parse_in_chunks(file, each(1, 7, 1 << 20), side)
}

fn name_in(header: Str) -> Text {
  side = if header.contains("/2") { Side.second } else { Side.first }
  parse("{header}\nAC\n+\nII\n", side).records[0].name().utf8_lossy()
}

test name_in {
  "@A01:7:1101:5 1:N:0:ACGT" => "A01:7:1101:5"
  "@leaf/1"                  => "leaf"
  "@leaf/2\tnote"            => "leaf"
  "@leaf/3"                  => "leaf/3"
  "@leaf/1/2"                => "leaf/1"
  "@SRR1.2"                  => "SRR1.2"
  "@leaf/1\r"                => "leaf"
}

test "records are kept as they were sent, and each knows where it ends" {
  texts = ["@a\nAC\n+\n@+\n", "@b x\r\nA\r\n+b\r\nI\r\n", "@empty\n\n+\n\n"]
  file = "{texts[0]}\n{texts[1]}{texts[2]}\r\n\n"
  batch = parse(file)
  expect batch.records.map(record => record.text.utf8_lossy()) == texts.map(text => "{text}")
  expect batch.records.map(record => record.end.offset) == [11, 28, 39]
  expect batch.end == Position { offset: 42, checksum: crc.crc32(0, file), record_count: 3 }
}

test "a record as the Sequence Read Archive writes it" {
  file = """
    @SRR001666.1 071112_SLXA-EAS1_s_7:5:1:817:345 length=36
    GGGTGATGGCCGCTGCCGATGGCGTCAAATCCCACC
    +SRR001666.1 071112_SLXA-EAS1_s_7:5:1:817:345 length=36
    IIIIIIIIIIIIIIIIIIIIIIIIIIIIII9IG9IC
    """
  expect parse(file).records.map(record => record.name().utf8_lossy()) == ["SRR001666.1"]
}

test "the last record gets a line break, which doesn't count as part of the file" {
  file = "@a\nAC\n+\nII"
  batch = parse(file)
  expect batch.records.map(record => record.text.utf8_lossy()) == ["{file}\n"]
  expect batch.end == Position { offset: 10, checksum: crc.crc32(0, file), record_count: 1 }
}

test "a malformed record is reported with its offset" {
  (text, flaw) = each(
    (">b\nA\n+\nI\n", Flaw.header),
    ("@\nA\n+\nI\n", Flaw.header),
    ("@/1 x\nA\n+\nI\n", Flaw.header),
    ("@b\nA\nC\n+\nII\n", Flaw.separator),
    ("@b\nAC\n+\nI\n", Flaw.quality),
    ("@b\nAC\n+\nI", Flaw.cut_off),
    ("@b\nAC\n", Flaw.cut_off),
    ("@b", Flaw.cut_off),
  )
  expect parse("@a\nA\n+\nI\n{text}") fails e and e == Malformed { offset: 9, flaw }
}

fn record_of_size(size: Int) -> Text { "@a {"x".repeat(size - 10)}\nA\n+\nI\n" }

test "a record may have 8 KiB and no more" {
  chunk_size = each(1_000, 8_192, 1 << 20)
  expect parse_in_chunks(record_of_size(8_192), chunk_size).records[0].text.size == 8_192
  expect parse_in_chunks(record_of_size(8_193), chunk_size) fails Malformed { flaw: :too_long, .. }
}

type Piece = record(name: u8, length: u8) | blank_line
type ChunkSize = Int where 1 <= it <= 600

test "parsing from any record's end gives the rest of the records" (
  pieces: List<Piece>,
  chunk_size: ChunkSize,
) {
  var file = "", texts = List<Text>()
  for piece in pieces {
    :record(name, length) = piece else {
      file.add("\n")
      continue
    }

    text = "@{name}\n{"A".repeat(length)}\n+\n{"@".repeat(length)}\n"
    file.add(text)
    texts.push(text)
  }

  whole = parse_in_chunks(file, chunk_size)
  expect whole.records.map(record => record.text.utf8_lossy()) == texts
  for i, record in whole.records {
    var parser = Parser(:first, record.end)
    rest = parser.feed(file.bytes[record.end.offset..])
    expect rest.records == whole.records[i + 1..] and rest.end == whole.end
  }
}
