// Unpacks a gzipped file (RFC 1952), which may arrive in pieces of any size.
import bytes { Bytes }
import crc
import ./inflate { Bits, Stop }
import ./prefixes { Prefix }

pub const magic: [u8] = [0x1f, 0x8b]

pub type Unpacker {
  dropped: Prefix = Prefix {},  // The bytes before `input`.
  input: List<u8> = [],
  used_bits: Size = 0,
  stage: Stage = :start,
  pub readonly text: Prefix = Prefix {},  // What has been unpacked.
} where used_bits <= 8 * input.size

pub Unpacker is Bytes

type Stage = start | header(Header) | member(Member) | between_members | padding

pub fn Unpacker.new() -> Unpacker { Unpacker {} }

// One that has been through all of a file.
pub fn Unpacker.at_end(file: Prefix, text: Prefix) -> Unpacker {
  Unpacker { dropped: file, stage: :padding, text }
}

pub fn Unpacker.offset(self) -> Int { @dropped.size + @input.size }

pub fn Unpacker.pushed(self) -> Prefix { @dropped.plus(@input) }

pub fn Unpacker.has_seen_magic(self) -> Bool { @stage is not :start }

pub fn Unpacker.may_end(self) -> Bool {
  claim every text: List<u8> {
    if result and @has_unchecked(text) { text.is_empty() }
  }

  @stage is :between_members | :padding and @used_bits == 8 * @input.size
}

pub fn Unpacker.push(edit self, bytes: [u8]) {
  claim @stage == old @stage and @text == old @text
  claim @offset() == (old self).offset() + bytes.size
  claim crc.crc32_of(@dropped.checksum, @input)
    == crc.crc32_of(old @dropped.checksum, old @input + bytes)

  @drop_used_input()
  @input.extend(bytes)
}

// A copy that has only been pushed the bytes that this one has begun to use.
pub fn Unpacker.checkpoint(self) -> Unpacker {
  claim result.stage == @stage and result.text == @text

  Unpacker {
    dropped: @dropped.plus(@input[..@used_bits / 8]),
    input: @input[@used_bits / 8..@used_bits.ceil_div(8)],
    used_bits: @used_bits % 8,
    stage: @stage,
    text: @text,
  }
}

// How many of the file's bytes are done with.
pub fn Unpacker.used_size(self) -> Int { @dropped.size + @used_bits / 8 }

fn Unpacker.drop_used_input(edit self) {
  @dropped = @dropped.plus(@input[..@used_bits / 8])
  @input.remove_range(0, @used_bits / 8)
  @used_bits %= 8
}

// Reads one field or block, but adds little more than `room` bytes to `text`. Returns why there's
// no point in another step, if there isn't. All the text before that has been added.
pub fn Unpacker.step(edit self, edit text: List<u8>, room: Size) -> Stop? {
  require room > 0

  claim text.size >= (old text).size and @text == (old @text).plus(text[(old text).size..])

  // **Nothing goes unchecked.** Text stays so until a trailer has its checksum and its size.
  claim every unchecked: List<u8> {
    added = text[(old text).size..]
    if (old self).has_unchecked(unchecked) {
      @has_unchecked(unchecked + added)
        or (added.is_empty() and @has_unchecked([]) and @has_just_read_trailer_of(unchecked))
    }
  }

  var input = Bits { bytes: @input, at: @used_bits }, stop: Stop? = none
  size_before = text.size
  @stage.step(edit input, edit text, room) catch e { stop = e }
  @used_bits = input.at
  @text = @text.plus(text[size_before..])
  stop
}

fn Stage.step(edit self, edit input: Bits, edit text: List<u8>, room: Size) fails Stop {
  require room > 0

  match edit self {
    :start => self = read_magic(edit input)
    :header(header) => if header.step(edit input) { self = :member(Member {}) }
    :member(member) => if member.step(edit input, edit text, room) { self = :between_members }
    :between_members => {
      next = input.rest().first() else fail Stop.needs_input
      self = if is_padding(next) { :padding } else { read_magic(edit input) }
    }
    :padding => {
      if not input.rest().all(byte => is_padding(byte)) { fail Stop.damaged }
      input.skip(8 * input.rest().size)
      fail Stop.needs_input
    }
  }
}

fn is_padding(byte: u8) -> Bool { byte is 0 | ' ' | '\t'..='\r' }

fn read_magic(edit input: Bits) -> Stage fails Stop {
  if not magic.starts_with(input.rest().first_items(magic.size)) { fail Stop.damaged }
  input.skip(8 * magic.size)
  :header(Header { fields: [:basics], checksum: crc.crc32(0, magic) })
}

// ## A member's header

// The fields that are known to be left, and the checksum of the bytes before them.
data Header { fields: List<Field>, checksum: u32 }

type Field = basics | extra | string | checksum

const basics_size = 8
const deflate_method = 8
const reserved_flags = 0xe0

// Each has its flag, and they come in this order. The strings are a name and a comment.
const optional_fields: [(u8, Field)] = [(4, :extra), (8, :string), (16, :string), (2, :checksum)]

// Returns whether the header has ended.
fn Header.step(edit self, edit input: Bits) -> Bool fails Stop {
  field = @fields.first() else return true
  rest = input.rest()
  match field {
    :basics => {
      @skip(edit input, basics_size)
      (method, flags) = (rest[0], rest[1])
      if method != deflate_method or (flags & reserved_flags) != 0 { fail Stop.damaged }
      for (flag, optional) in optional_fields {
        if (flags & flag) != 0 { @fields.push(optional) }
      }
    }
    :extra => @skip(edit input, 2 + Int(rest.le16(0) else fail Stop.needs_input))
    :string => {
      // A string has no limit, so it isn't kept until it's whole.
      @skip(edit input, rest.find_or_end(0))
      @skip(edit input, 1)
    }
    :checksum => if input.read(16) != (@checksum & 0xffff) { fail Stop.damaged }
  }

  @fields.remove(0)
  false
}

fn Header.skip(edit self, edit input: Bits, size: Size) fails Stop {
  @checksum = crc.crc32(@checksum, input.rest().slice(0, size) else fail Stop.needs_input)
  input.skip(8 * size)
}

// ## Its data and its trailer

const trailer_size = 8

data Member {
  stage: inflate.Stage = :block_header,
  window: List<u8> = [],  // The end of the text.
  text: Prefix = Prefix {},
}

// Returns whether the member has ended.
fn Member.step(edit self, edit input: Bits, edit text: List<u8>, room: Size) -> Bool fails Stop {
  require room > 0

  if @stage is :end {
    input.align()
    trailer = input.rest().slice(0, trailer_size) else fail Stop.needs_input
    if trailer.le32(0) != @text.checksum or trailer.le32(4) != u32.wrap(@text.size) {
      fail Stop.damaged
    }

    input.skip(8 * trailer_size)
    return true
  }

  known_size = @window.size
  var stop: Stop? = none
  {
    @stage = @stage.step(edit input, edit @window, known_size + room)
  } catch e {
    stop = e
  }

  text.extend(@window[known_size..])
  @text = @text.plus(@window[known_size..])
  @window.remove_range(0, max(@window.size - inflate.window_size, 0))
  if stop is some(reason) { fail reason }
  false
}

// ## Terms for the claims

// Whether this is the text that has been unpacked since the last trailer, as far as a CRC-32 can
// tell.
spec fn Unpacker.has_unchecked(self, text: [u8]) -> Bool {
  if @stage is :member(member) { member.text.describes(text) } else { text.is_empty() }
}

spec fn Unpacker.has_just_read_trailer_of(self, text: [u8]) -> Bool {
  end = @used_bits / 8
  @input.le32(end - 8) == crc.crc32_of(0, text)
    and @input.le32(end - 4) is some(size)
    and size == text.size % (1 << 32)
}
