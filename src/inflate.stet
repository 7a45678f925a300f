// Unpacks DEFLATE data (RFC 1951), and can stop after any symbol. Stet's gzip library isn't used
// for this, because its state can't be saved, and an upload has to resume inside a member.
import cursor/low_bits
import ./huffman { Code, Length }

// How far back the data may refer to its own text.
pub const window_size = 32 << 10

// What comes next in the data. With the text in the window, it's all that it takes to go on.
pub type Stage =
  | block_header
  | stored(left: u16, is_last: Bool)
  | fixed(is_last: Bool)
  | dynamic(literals: List<Length>, distances: List<Length>, is_last: Bool)
  | end

pub type Stop = needs_input | damaged

// Some bytes, and how many of their bits have been used.
pub data Bits { bytes: [u8], at: Size }

pub inline fn Bits.peek(self) -> u64 { low_bits.peek_at(@bytes, @at) }

pub inline fn Bits.skip(edit self, count: Size) fails Stop {
  if @at + count > 8 * @bytes.size { fail Stop.needs_input }
  @at += count
}

pub inline fn Bits.read(edit self, count: Size) -> Size fails Stop {
  require count <= 16

  value = @peek() & ((1 << count) - 1)
  @skip(count)
  Int(value)
}

pub fn Bits.align(edit self) { @at = @at.round_up(8) }

// The bytes that none of the used bits are in.
pub fn Bits.rest(self) -> [u8] { @bytes[@at.ceil_div(8)..] }

// Reads a block's header, or else adds the block's text until `text` has about `limit` bytes. If it
// needs input, `input` is left at the first thing that isn't whole, and the stage stays as it is.
pub fn Stage.step(self, edit input: Bits, edit text: List<u8>, limit: Int) -> Stage fails Stop {
  require text.size < limit

  match self {
    :block_header => {
      var ahead = copy input
      next = read_block_header(edit ahead)
      input.at = ahead.at
      next
    }
    :stored(0, is_last) => after_block(is_last)
    :stored(left, is_last) => {
      bytes = input.rest().first_items(min(Int(left), limit - text.size))
      if bytes.is_empty() { fail Stop.needs_input }
      text.extend(bytes)
      input.skip(8 * bytes.size)
      :stored(left - u16(bytes.size), is_last)
    }
    :fixed(is_last) => {
      has_ended = fixed_codes.unpack(edit input, edit text, limit)
      if has_ended { after_block(is_last) } else { self }
    }
    :dynamic(literals, distances, is_last) => {
      codes = Codes.of(literals, distances) else fail Stop.damaged
      has_ended = codes.unpack(edit input, edit text, limit)
      if has_ended { after_block(is_last) } else { self }
    }
    :end => :end
  }
}

fn after_block(is_last: Bool) -> Stage {
  if is_last { :end } else { :block_header }
}

// ## A block's header

fn read_block_header(edit input: Bits) -> Stage fails Stop {
  is_last = input.read(1) == 1
  match input.read(2) {
    0 => {
      input.align()
      size = input.read(16)
      if input.read(16) != size ^ 0xffff { fail Stop.damaged }
      :stored(u16(size), is_last)
    }
    1 => :fixed(is_last)
    2 => read_dynamic_header(edit input, is_last)
    else => fail Stop.damaged
  }
}

const header_order = [16, 17, 18, 0, 8, 7, 9, 6, 10, 5, 11, 4, 12, 3, 13, 2, 14, 1, 15]

// The lengths of the block's two codes are written in a third, whose own lengths come first.
fn read_dynamic_header(edit input: Bits, is_last: Bool) -> Stage fails Stop {
  literal_count = 257 + input.read(5)
  distance_count = 1 + input.read(5)
  if literal_count > 286 or distance_count > 30 { fail Stop.damaged }

  var header_lengths: [Length; 19] = [0; 19]
  for value in header_order[..4 + input.read(4)] { header_lengths[value] = u8(input.read(3)) }
  header_code = Code.of(header_lengths) else fail Stop.damaged

  var lengths = List<Length>()
  while lengths.size < literal_count + distance_count {
    match read_symbol(edit input, header_code) {
      16 => lengths.grow_by(3 + input.read(2), lengths.last() else fail Stop.damaged)
      17 => lengths.grow_by(3 + input.read(3), 0)
      18 => lengths.grow_by(11 + input.read(7), 0)
      length => lengths.push(u8(length))
    }
  }

  if lengths.size > literal_count + distance_count { fail Stop.damaged }
  if lengths[end_of_block] == 0 { fail Stop.damaged }
  :dynamic(lengths[..literal_count], lengths[literal_count..], is_last)
}

// ## A block's symbols

const end_of_block = 256

// A symbol of `literals` is a byte, the end of the block, or the size of a repeat. One of
// `distances` then says how far back the repeat starts.
data Codes { literals: Code, distances: Code }

fn Codes.of(literals: [Length], distances: [Length]) -> Codes? {
  Codes { literals: try Code.of(literals), distances: try Code.of(distances) }
}

table fixed_length(value: Int) -> Length {
  144..=255 => 9
  256..=279 => 7
  else      => 8
}

const fixed_codes: Codes = Codes.of(
  List.filled_by(288, value => fixed_length(value)),
  List<Length>.filled(32, 5),
) else panic("the fixed codes are complete")

// Returns whether it reached the end of the block.
fn Codes.unpack(self, edit input: Bits, edit text: List<u8>, limit: Int) -> Bool fails Stop {
  var ahead = copy input
  while text.size < limit {
    value = read_symbol(edit ahead, @literals)
    if value < end_of_block {
      text.push(u8(value))
    } else if value > end_of_block {
      size = read_size(edit ahead, value - end_of_block - 1)
      distance = read_distance(edit ahead, @distances)
      if distance > text.size { fail Stop.damaged }
      for _ in 0..size { text.push(text[text.size - distance]) }
    }

    input.at = ahead.at
    if value == end_of_block { return true }
  }

  false
}

inline fn read_symbol(edit input: Bits, code: Code) -> Size fails Stop {
  symbol = code.decode(input.peek()) else fail Stop.damaged
  input.skip(symbol.length)
  symbol.value
}

// After the first eight, each four symbols have one more extra bit than the four before.
inline fn read_size(edit input: Bits, symbol: Size) -> Size fails Stop {
  if symbol < 8 { return 3 + symbol }
  if symbol == 28 { return 258 }
  if symbol > 28 { fail Stop.damaged }
  extra = symbol / 4 - 1
  3 + ((4 + symbol % 4) << extra) + input.read(extra)
}

// Here it's each two, after the first four.
inline fn read_distance(edit input: Bits, code: Code) -> Size fails Stop {
  symbol = read_symbol(edit input, code)
  if symbol < 4 { return 1 + symbol }
  if symbol > 29 { fail Stop.damaged }
  extra = symbol / 2 - 1
  1 + ((2 + symbol % 2) << extra) + input.read(extra)
}
