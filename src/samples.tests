// Files for the tests, plain and gzipped, which are made without any of this program's code.
import codec
import gzip
import random

// A file with a record for each letter. Those of file 1 have 11 bytes, and those of file 2 have 13.
pub fn reads(names: Str, number: Int) -> Text {
  names.char_list()
    .map(name => "@{name}/{number}\n{"A".repeat(number)}\n+\n{"I".repeat(number)}\n")
    .join("")
}

// A file with a record for each header. The record of "@ash/1" has 19 bytes.
pub fn records(headers: [Str]) -> Text {
  headers.map(header => "{header}\nACGT\n+\nFFFF\n").join("")
}

// The same, with a record for each word, which is marked with the file's number.
pub fn file_of(names: Str, number: Int) -> List<u8> {
  names.words().map(name => concat([records(["@{name}/{number}"])])).join([])
}

pub type Packing = stored | fast | best

pub fn member(text: [u8], packing: Packing = :best) -> List<u8> {
  var out = List<u8>()
  var compressor = gzip.Compressor.new(:gzip, match packing {
    :stored => :stored
    :fast => :fast
    :best => :best
  })

  compressor.write(text, edit out)
  compressor.finish(edit out)
  out
}

// Skewed bytes get codes of many lengths, and a repeat may reach the far end of the window.
pub type Stretch = few(u8) | skewed(size: u16, seed: u8) | repeat(distance: u16, size: RepeatSize)
pub type RepeatSize = Int where 0 <= it <= 600
pub type Stretches = List<Stretch> where it.size <= 6

pub fn text_of(stretches: [Stretch]) -> List<u8> {
  var text = List<u8>()
  for stretch in stretches {
    match stretch {
      :few(byte) => text.grow_by(1 + byte % 5, byte)
      :skewed(size, seed) => {
        var rng = random.new(seed)
        for _ in 0..size { text.push(u8(rng.below(1 + rng.below(1 + rng.below(256))))) }
      }
      :repeat(distance, size) => if not text.is_empty() {
        back = 1 + Int(distance) % text.size
        for _ in 0..size { text.push(text[text.size - back]) }
      }
    }
  }

  text
}

// Each record has 1 KiB, which packs to about half of that.
pub fn random_reads(count: Int, number: Int) -> List<u8> {
  var rng = random.new(number), text = List<u8>()
  for i in 0..count {
    text.extend("@{i.zero_pad(16)}/{number}\n")
    for _ in 0..500 { text.push("ACGT".bytes[rng.below(4)]) }
    text.extend("\n+\n")
    for _ in 0..500 { text.push(u8(33 + rng.below(42))) }
    text.push('\n')
  }

  text
}

pub fn from_hex(hex: Text) -> List<u8> { codec.from_hex(hex) else panic("not hex") }

// Two small files, of 80 and 59 bytes. Only birch has no partner.
pub fn trees() -> List<List<u8>> {
  [file_of("ash birch cedar elm", 1), file_of("ash cedar elm", 2)]
}

// The same, each as one stored block that starts at offset 15.
pub fn gzipped_trees() -> List<List<u8>> {
  [
    from_hex("1f8b08000000000000ff015000afff") + trees()[0] + from_hex("18cff21750000000"),
    from_hex("1f8b08000000000000ff013b00c4ff") + trees()[1] + from_hex("a4089e893b000000"),
  ]
}

// What a run of those with two shards publishes, by the name of each plain file.
pub fn tree_shards() -> List<(Text, Text)> {
  [
    ("shard-001_R1.fastq", records(["@ash/1", "@elm/1"])),
    ("shard-001_R2.fastq", records(["@ash/2", "@elm/2"])),
    ("shard-002_R1.fastq", records(["@cedar/1"])),
    ("shard-002_R2.fastq", records(["@cedar/2"])),
    ("unpaired_R1.fastq", records(["@birch/1"])),
    ("unpaired_R2.fastq", ""),
  ]
}
