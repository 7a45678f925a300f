// Says what the reads of a whole file are, for the claims. Nothing here runs, and it shares no code
// with the parser.
import ./sides { Side }

pub spec data Read { name: List<u8>, text: List<u8> }

pub spec fn reads_in(file: [u8]) -> [Read] { reads_from(file, 0) }

// Blank lines are dropped, and any other line starts a record of four.
pub spec fn reads_from(file: [u8], at: Int) -> [Read] {
  decreases max(file.size - at, 0)

  if not 0 <= at < file.size { return [] }
  later = reads_from(file, item_end(file, at) + 1)
  if is_blank(file, at) { later } else { [read_at(file, at)] + later }
}

// A read's text ends with a line feed, even if the file doesn't.
pub spec fn read_at(file: [u8], at: Int) -> Read {
  require 0 <= at <= file.size

  Read { name: name_in(line(file, at)), text: file[at..item_end(file, at)] + ['\n'] }
}

// A name runs from the "@" to the first blank, without a final "/1" or "/2".
pub spec fn name_in(header: [u8]) -> [u8] {
  var end = header.find_where(byte => byte is ' ' | '\t') else header.size
  if end >= 2 and header[end - 2] == '/' and header[end - 1] is '1' | '2' { end -= 2 }
  header[min(1, end)..end]
}

// Whether the header of this read says that it's from that side. It may say so of both, or neither.
pub spec fn has_mark(text: [u8], side: Side) -> Bool {
  header = line(text, 0)
  digit: u8 = if side is :first { '1' } else { '2' }
  end = header.find_where(byte => byte is ' ' | '\t') else header.size
  rest = header[end..]
  second = rest[(rest.find_where(byte => byte is not ' ' | '\t') else rest.size)..]
  (end >= 2 and header[end - 2] == '/' and header[end - 1] == digit)
    or (second.size >= 4
      and second[0] == digit
      and second[1] == ':'
      and second[2] is 'N' | 'Y'
      and second[3] == ':')
}

// Whether the file is valid, and has no read that's marked as being from the other side.
pub spec fn is_valid_as(file: [u8], side: Side) -> Bool {
  is_valid(file) and every read in reads_in(file) { not has_mark(read.text, side.other()) }
}

pub spec fn is_valid(file: [u8]) -> Bool { is_valid_from(file, 0) }

pub spec fn is_valid_from(file: [u8], at: Int) -> Bool {
  decreases max(file.size - at, 0)

  if not 0 <= at < file.size { return true }
  (is_blank(file, at) or is_record(file, at)) and is_valid_from(file, item_end(file, at) + 1)
}

pub spec fn is_record(file: [u8], at: Int) -> Bool {
  bases = next_line(file, at)
  separator = next_line(file, bases)
  quality = next_line(file, separator)
  line(file, at).first() == '@'
    and name_in(line(file, at)).size > 0
    and line(file, separator).first() == '+'
    and quality <= file.size
    and line(file, quality).size == line(file, bases).size
    and next_line(file, quality) - at <= 8_192
}

pub spec fn is_blank(file: [u8], at: Int) -> Bool { line(file, at).size == 0 }

// The end of the blank line that starts here, or else of the record's fourth line.
pub spec fn item_end(file: [u8], at: Int) -> Int {
  if is_blank(file, at) { return line_end(file, at) }
  line_end(file, next_line(file, next_line(file, next_line(file, at))))
}

// The line that starts here, without its LF or CR LF.
pub spec fn line(file: [u8], at: Int) -> [u8] {
  end = line_end(file, at)
  if not 0 <= at < end { return [] }
  file[at..if file[end - 1] == '\r' { end - 1 } else { end }]
}

pub spec fn next_line(file: [u8], at: Int) -> Int { line_end(file, at) + 1 }

// Where the next line feed is, or else where the file ends.
pub spec fn line_end(file: [u8], at: Int) -> Int {
  decreases max(file.size - at, 0)
  claim min(at, file.size) <= result and 0 <= result <= file.size
  claim result == file.size or file[result] == '\n'
  claim if at >= 0 {
    every i in at..result { file[i] != '\n' }
  }

  if not 0 <= at < file.size { return file.size }
  if file[at] == '\n' { at } else { line_end(file, at + 1) }
}
