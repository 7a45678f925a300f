// Generated text, and gzip members that Stet's own library makes of it.
import gzip
import random

pub type Packing = stored | fast | best

pub fn member(text: [u8], packing: Packing = :best) -> List<u8> {
  var out = List<u8>()
  var compressor = gzip.Compressor.new(:gzip, match packing {
    :stored => :stored
    :fast => :fast
    :best => :best
  })

  compressor.write(text, edit out)
  compressor.finish(edit out)
  out
}

// Skewed bytes get codes of many lengths, and a repeat may reach the far end of the window.
pub type Stretch = few(u8) | skewed(size: u16, seed: u8) | repeat(distance: u16, size: RepeatSize)
pub type RepeatSize = Int where 0 <= it <= 600
pub type Stretches = List<Stretch> where it.size <= 6

pub fn text_of(stretches: [Stretch]) -> List<u8> {
  var text = List<u8>()
  for stretch in stretches {
    match stretch {
      :few(byte) => text.grow_by(1 + byte % 5, byte)
      :skewed(size, seed) => {
        var rng = random.new(seed)
        for _ in 0..size { text.push(u8(rng.below(1 + rng.below(1 + rng.below(256))))) }
      }
      :repeat(distance, size) => if not text.is_empty() {
        back = 1 + Int(distance) % text.size
        for _ in 0..size { text.push(text[text.size - back]) }
      }
    }
  }

  text
}

// Each record has 1 KiB, which packs to about half of that.
pub fn random_reads(count: Int, number: Int) -> List<u8> {
  var rng = random.new(number), text = List<u8>()
  for i in 0..count {
    text.extend("@{i.zero_pad(16)}/{number}\n")
    for _ in 0..500 { text.push("ACGT".bytes[rng.below(4)]) }
    text.extend("\n+\n")
    for _ in 0..500 { text.push(u8(33 + rng.below(42))) }
    text.push('\n')
  }

  text
}
