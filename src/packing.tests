import system { FakeDisk }
import ./fastq
import ./outputs { oak, started }
import ./publishing { move_into_place }
import ./samples

with Fs, Disk, FileInfo, FileControl = FakeDisk.new()

// If a new Stet packs differently, this fails. Users would then get other checksums for their
// shards.
test "a file that takes several reads is always packed to the same bytes" {
  text = samples.random_reads(1_000, 1)
  var output = started(Tally(1)), parser = fastq.Parser(:first, fastq.Position {})
  for read in parser.feed(text).records { output.add_unpaired(:first, read) }
  move_into_place(oak().for_packed(), pack(oak(), output.write(oak())))
  packed = io.read("out/oak/unpaired_R1.fastq.gz")
  expect gzip.decompress(packed, max_output: text.size) == text
  expect "{packed.size} {crc.crc32(0, packed).hex(8)}" == "564750 e6b7aafe"
}
