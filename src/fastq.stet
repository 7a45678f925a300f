// Parses a file of four-line records, which may arrive in pieces of any size.
part proofs/fastq

import crc
import ./format { Read }
import ./sides { Side }

pub const max_record_size = 8 << 10

const blanks = ascii_set(" \t")

// A place between two records. It describes everything in the file before that place.
pub data Position { offset: Size = 0, checksum: u32 = 0, record_count: Size = 0 }

pub type Record {
  pub readonly text: List<u8>,  // The four lines as they were sent, ending with a line break.
  name_end: Size,
  pub readonly end: Position,  // Where the file continues after this record.
} where 1 < name_end <= text.size

// The name that the record shares with its partner.
pub fn Record.name(self) -> [u8] { @text[1..@name_end] }

// A stretch of a file. It ends after its last record, or after blank lines that follow it.
pub data Batch { start: Position, records: List<Record>, end: Position }

pub type Flaw =
  | header     // The first line isn't "@" and a name.
  | separator  // The third line doesn't start with "+".
  | quality    // The fourth line isn't as long as the second.
  | too_long   // The record has more than `max_record_size` bytes.
  | cut_off    // The file ends with something that isn't a whole record.
  | mate       // The record has no other flaw, but it's marked as being from the other file.

pub data Malformed { offset: Size, flaw: Flaw }

pub type Parser { pub readonly side: Side, parsed: Position, unparsed: List<u8> = [] }
  claim every method { @side == old @side }

pub fn Parser.new(side: Side, start: Position) -> Parser {
  claim result.side == side and result.offset() == start.offset
  claim every file: List<u8> {
    if start.is_in(file) { result.is_reading(file) }
  }

  Parser { side, parsed: start }
}

// The offset in the file of the next byte that the parser expects.
pub fn Parser.offset(self) -> Int { @parsed.offset + @unparsed.size }

// Returns all of the file so far, unless some of it has been parsed.
pub fn Parser.head(self) -> [u8]? {
  if @parsed.offset == 0 { @unparsed[..] } else { none }
}

// Returns the records that this chunk completes. Discard the parser if it fails.
pub fn Parser.feed(edit self, chunk: [u8]) -> Batch fails Malformed {
  // **The records are the bytes that were sent,** wherever the chunks are cut. No part of a valid
  // file is refused.
  claim every file: List<u8> {
    if (old self).is_reading(file) and appears_at(file, chunk, (old self).offset()) {
      if succeeds {
        result.is_in(file) and @is_reading(file)
      } else {
        not format.is_valid_as(file, @side)
      }
    }
  }

  claim if succeeds { result.may_be(@side) }

  // Each batch starts where the last one ended.
  claim if succeeds { result.start == old @parsed and result.end == @parsed }
  claim if succeeds { @offset() == (old self).offset() + chunk.size }

  input = concat([@unparsed, chunk])
  var batch = Batch(@parsed), rest = input[..]
  while @next_item(rest) is some(item) {
    invariant batch.start == old @parsed and batch.end == @parsed
    invariant @side == old @side and batch.may_be(@side)
    invariant every file: List<u8> {
      if batch.start.is_in(file) and appears_at(file, input, batch.start.offset) {
        batch.is_in(file) and appears_at(file, rest, @parsed.offset)
      }
    }

    @check_marks(rest[..item.size])
    batch.add(item, rest, item.size)
    rest = rest[item.size..]
    @parsed = batch.end
  }

  @unparsed = copy rest
  batch
}

// Ends the file. Returns its last record if that lacks a line break, and gives it one.
pub fn Parser.finish(self) -> Batch fails Malformed {
  // **Nothing is left over.** So the end has the size and the checksum of all that was sent.
  claim if succeeds { result.start == @parsed and result.end.offset == @offset() }
  claim every file: List<u8> {
    if @is_reading(file) and @offset() == file.size {
      if succeeds {
        format.is_valid(file) and result.is_in(file)
      } else {
        not format.is_valid_as(file, @side)
      }
    }
  }

  claim if succeeds { result.may_be(@side) }

  var batch = Batch(@parsed)
  if @unparsed.is_empty() { return batch }

  text = concat([@unparsed, "\n"])
  item = (@next_item(text) catch _ { none }) else fail @malformed(:cut_off)
  @check_marks(text[..item.size])
  batch.add(item, text, @unparsed.size)
  batch
}

pub fn Batch.new(start: Position) -> Batch { Batch { start, records: [], end: start } }

// Adds the item that `input` starts with. Of its bytes, `sent_size` came from the file.
fn Batch.add(edit self, item: Item, input: [u8], sent_size: Size) {
  spec at = old @end.offset

  claim @start == old @start and @end.offset == at + sent_size
  claim every file: List<u8> {
    if (old self).is_in(file)
        and item.is_at(input, file, at)
        and is_piece(input, file, at)
        and sent_size == min(item.size, file.size - at) {
      @is_in(file)
    }
  }

  @end.offset += sent_size
  @end.checksum = crc.crc32(@end.checksum, input[..sent_size])
  if item.name_end is some(name_end) {
    @end.record_count += 1
    @records.push(Record { text: input[..item.size], name_end, end: @end })
  }
}

// A record, or else a blank line, which has no name.
data Item { size: Size, name_end: Size? }

// Returns what `input` starts with, or none if that isn't complete yet.
fn Parser.next_item(self, input: [u8]) -> Item? fails Malformed {
  spec at = @parsed.offset

  claim every file: List<u8> {
    if is_piece(input, file, at) {
      if succeeds and result is some(item) {
        item.is_at(input, file, at)
      } else if fails or at + input.size > file.size {
        not format.is_valid_from(file, at)
      } else {
        format.item_end(file, at) >= at + input.size
      }
    }
  } by {
    piece = input[..min(input.size, max_record_size)]
    second = format.next_line(piece, 0)
    third = format.next_line(piece, second)
    same_line(piece, file, at, 0)
    same_line(piece, file, at, second)
    same_line(piece, file, at, third)
    same_line(piece, file, at, format.next_line(piece, third))
  }

  var lines = Lines { input: input.first_items(max_record_size) }
  header = lines.next() else return @incomplete(input)
  if header.is_empty() { return Item { size: lines.used, name_end: none } }

  name_end = find_name_end(header) else fail @malformed(:header)
  bases = lines.next() else return @incomplete(input)
  separator = lines.next() else return @incomplete(input)
  if not separator.starts_with("+") { fail @malformed(:separator) }
  quality = lines.next() else return @incomplete(input)
  if quality.size != bases.size { fail @malformed(:quality) }
  Item { size: lines.used, name_end }
}

fn Parser.incomplete(self, input: [u8]) -> Item? fails Malformed {
  if input.size >= max_record_size { fail @malformed(:too_long) }
  none
}

fn Parser.malformed(self, flaw: Flaw) -> Malformed { Malformed { offset: @parsed.offset, flaw } }

// A name runs from the "@" to the first blank, without the "/1" or "/2" that older machines add.
fn find_name_end(header: [u8]) -> Size? {
  claim if result is some(end) {
    1 < end <= header.size and header[1..end] == format.name_in(header)
  }

  word = header[..header.find_in(blanks) else header.size]
  marked_name = word.strip_suffix("/1") else word.strip_suffix("/2") else word
  if marked_name.size > 1 and marked_name[0] == '@' { marked_name.size } else { none }
}

// Call this last, since a record's other flaws come first.
fn Parser.check_marks(self, text: [u8]) fails Malformed {
  claim fails == format.has_mark(text, @side.other())

  var lines = Lines { input: text }
  header = lines.next() else panic("an item is made of whole lines")
  if has_mark(header, @side.other()) { fail @malformed(:mate) }
}

// Older machines end the first word with "/1", and newer ones start the second with "1:N:" or
// "1:Y:".
fn has_mark(header: [u8], side: Side) -> Bool {
  first_end = header.find_in(blanks) else header.size
  (first, second) = (header[..first_end], header[header.skip(first_end, blanks)..])
  match side {
    :first => first.ends_with("/1") or second.starts_with("1:N:") or second.starts_with("1:Y:")
    :second => first.ends_with("/2") or second.starts_with("2:N:") or second.starts_with("2:Y:")
  }
}

type Lines { input: [u8], used: Size = 0 } where used <= input.size

// Returns the next whole line, without its LF or CR LF.
fn Lines.next(edit self) -> [u8]? {
  claim @input == old @input
  claim if result is some(line) {
    line == format.line(@input, old @used) and @used == format.next_line(@input, old @used)
  } else {
    format.line_end(@input, old @used) == @input.size
  }

  rest = @input[@used..]
  size = try rest.find('\n')
  @used += size + 1
  rest[..size].strip_suffix("\r") else rest[..size]
}

// ## Terms for the claims

// Whether this describes the start of the file, and parsing from here gives the rest of its reads.
pub spec fn Position.is_in(self, file: [u8]) -> Bool {
  reads = format.reads_in(file)
  @offset <= file.size
    and @checksum == crc.crc32_of(0, file[..@offset])
    and @record_count <= reads.size
    and format.reads_from(file, @offset) == reads[@record_count..]
    and format.is_valid_from(file, @offset) == format.is_valid(file)
}

// Whether this is the file's read with that index, and knows where the file goes on after it.
pub spec fn Record.is_in(self, file: [u8], index: Int) -> Bool {
  format.reads_in(file).get(index) is some(read)
    and @text == read.text
    and @name() == read.name
    and @end.record_count == index + 1
    and @end.is_in(file)
}

// Whether this has each of the file's reads between its start and its end, once and in order.
pub spec fn Batch.is_in(self, file: [u8]) -> Bool {
  @end.is_in(file)
    and @end.record_count == @start.record_count + @records.size
    and every i, record in @records { record.is_in(file, @start.record_count + i) }
}

// Whether none of the records is marked as being from the other side.
pub spec fn Batch.may_be(self, side: Side) -> Bool {
  every record in @records { not format.has_mark(record.text, side.other()) }
}

// Whether the parser is where it would be after reading the file up to its offset.
pub spec fn Parser.is_reading(self, file: [u8]) -> Bool {
  @parsed.is_in(file)
    and appears_at(file, @unparsed, @parsed.offset)
    and format.item_end(file, @parsed.offset) >= @offset()
}
