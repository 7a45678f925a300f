// Decodes the prefix codes that DEFLATE uses (RFC 1951, section 3.2.2).

const max_length = 15

// A code that has at most this many bits is found by one lookup.
const quick_length = 10

// How many bits a symbol's code has, or 0 if it has none.
pub type Length = u8 where it <= max_length

pub data Symbol { value: u16, length: Length }

pub type Code {
  quick: [Symbol; 1 << quick_length],  // By the next bits. The length is 0 if it takes more.
  counts: [Int; max_length + 1],       // How many codes have each length.
  values: List<u16>,                   // In the order of their codes.
}

// Returns none unless the codes use up all patterns of bits exactly. As in zlib, there may instead
// be no code, or just one of one bit.
pub fn Code.of(lengths: [Length]) -> Code? {
  var counts = [0; max_length + 1]
  for length in lengths {
    if length > 0 { counts[length] += 1 }
  }

  var patterns = [0; max_length + 1], places = [0; max_length + 1], used = 0, total = 0
  for length in 1..=max_length {
    (patterns[length], places[length]) = (2 * used, total)
    used = 2 * used + counts[length]
    total += counts[length]
  }

  if used != 1 << max_length and not (total <= 1 and total == counts[1]) { return none }

  var quick = [Symbol { value: 0, length: 0 }; 1 << quick_length]
  var values = List.filled(total, u16(0))
  for value, length in lengths {
    if length == 0 { continue }
    values[places[length]] = u16(value)
    if length <= quick_length {
      first = Int(u16(patterns[length]).reverse_bits() >> (16 - length))
      for bits in first..quick.size by 1 << Int(length) {
        quick[bits] = Symbol { value: u16(value), length }
      }
    }

    places[length] += 1
    patterns[length] += 1
  }

  Code { quick, counts, values }
}

// Returns the symbol that `bits` starts with, from its lowest bit. If there's none, the first bit
// is enough to show that.
pub inline fn Code.decode(self, bits: u64) -> Symbol? {
  symbol = @quick[bits & ((1 << quick_length) - 1)]
  if symbol.length > 0 { symbol } else { @decode_bit_by_bit(bits) }
}

fn Code.decode_bit_by_bit(self, bits: u64) -> Symbol? {
  var rank = 0, shorter_count = 0  // `rank` is among the patterns that shorter codes have left.
  for length in 1..=max_length {
    rank = 2 * rank + Int((bits >> (length - 1)) & 1)
    if rank < @counts[length] {
      return Symbol { value: @values[shorter_count + rank], length: u8(length) }
    }

    rank -= @counts[length]
    shorter_count += @counts[length]
  }

  none
}
