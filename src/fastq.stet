// Parses a file of four-line records, which may arrive in pieces of any size.
import crc

pub const max_record_size = 8 << 10

const blanks = ascii_set(" \t")

// A place between two records. It describes everything in the file before that place.
pub data Position { offset: Size = 0, checksum: u32 = 0, record_count: Size = 0 }

pub type Record {
  pub readonly text: List<u8>,  // The four lines as they were sent, ending with a line break.
  name_end: Size,
  pub readonly end: Position,  // Where the file continues after this record.
} where 1 < name_end <= text.size

// The name that the record shares with its partner.
pub fn Record.name(self) -> [u8] { @text[1..@name_end] }

// A stretch of a file. It ends after its last record, or after blank lines that follow it.
pub data Batch { records: List<Record>, end: Position }

pub type Flaw =
  | header     // The first line isn't "@" and a name.
  | separator  // The third line doesn't start with "+".
  | quality    // The fourth line isn't as long as the second.
  | too_long   // The record has more than `max_record_size` bytes.
  | cut_off    // The file ends with something that isn't a whole record.

pub data Malformed { offset: Size, flaw: Flaw }

pub type Parser { parsed: Position, unparsed: List<u8> = [] }

pub fn Parser.new(start: Position) -> Parser { Parser { parsed: start } }

// The offset in the file of the next byte that the parser expects.
pub fn Parser.offset(self) -> Int { @parsed.offset + @unparsed.size }

// Returns the records that this chunk completes. Discard the parser if it fails.
pub fn Parser.feed(edit self, chunk: [u8]) -> Batch fails Malformed {
  input = concat([@unparsed, chunk])
  var records = List<Record>(), rest = input[..]
  while @next_item(rest) is some(item) {
    text = rest[..item.size]
    rest = rest[item.size..]
    @parsed = @parsed.after(text)
    if item.name_end is some(name_end) {
      @parsed.record_count += 1
      records.push(Record { text, name_end, end: @parsed })
    }
  }

  @unparsed = copy rest
  Batch { records, end: @parsed }
}

// Ends the file. Returns its last record if that lacks a line break, and gives it one.
pub fn Parser.finish(self) -> Batch fails Malformed {
  if @unparsed.is_empty() { return Batch { records: [], end: @parsed } }

  text = concat([@unparsed, "\n"])
  item = (@next_item(text) catch _ { none }) else fail @malformed(:cut_off)
  var end = @parsed.after(@unparsed)
  name_end = item.name_end else return Batch { records: [], end }
  end.record_count += 1
  Batch { records: [Record { text, name_end, end }], end }
}

fn Position.after(self, bytes: [u8]) -> Position {
  Position { ..self, offset: @offset + bytes.size, checksum: crc.crc32(@checksum, bytes) }
}

// A record, or else a blank line, which has no name.
data Item { size: Size, name_end: Size? }

// Returns what `input` starts with, or none if that isn't complete yet.
fn Parser.next_item(self, input: [u8]) -> Item? fails Malformed {
  var lines = Lines { input: input.first_items(max_record_size) }
  header = lines.next() else return @incomplete(input)
  if header.is_empty() { return Item { size: lines.used, name_end: none } }

  name_end = find_name_end(header) else fail @malformed(:header)
  bases = lines.next() else return @incomplete(input)
  separator = lines.next() else return @incomplete(input)
  if not separator.starts_with("+") { fail @malformed(:separator) }
  quality = lines.next() else return @incomplete(input)
  if quality.size != bases.size { fail @malformed(:quality) }
  Item { size: lines.used, name_end }
}

fn Parser.incomplete(self, input: [u8]) -> Item? fails Malformed {
  if input.size >= max_record_size { fail @malformed(:too_long) }
  none
}

fn Parser.malformed(self, flaw: Flaw) -> Malformed { Malformed { offset: @parsed.offset, flaw } }

// A name runs from the "@" to the first blank, without the "/1" or "/2" that older machines add.
fn find_name_end(header: [u8]) -> Size? {
  word = header[..header.find_in(blanks) else header.size]
  marked_name = word.strip_suffix("/1") else word.strip_suffix("/2") else word
  if marked_name.size > 1 and marked_name[0] == '@' { marked_name.size } else { none }
}

type Lines { input: [u8], used: Size = 0 } where used <= input.size

// Returns the next whole line, without its LF or CR LF.
fn Lines.next(edit self) -> [u8]? {
  rest = @input[@used..]
  size = try rest.find('\n')
  @used += size + 1
  rest[..size].strip_suffix("\r") else rest[..size]
}
