import system { FakeDisk }
import ./fastq
import ./pairing { Pairer }
import ./samples

with Fs, Disk, FileInfo, FileControl = FakeDisk.new()

fn oak() -> Folders { Folders("out", "oak") }

fn text_of(name: Str, side: Side) -> Text { "@{name}/{side.number}\nA\n+\nI\n" }

fn record(name: Str, side: Side) -> Record {
  var parser = fastq.Parser(side, fastq.Position {})
  parser.feed(text_of(name, side)).records[0]
}

fn add_pairs(edit output: Output, names: [Str]) {
  var pairer = Pairer(1)
  for name in names {
    for side in Side.all { pairer.add(side, record(name, side)) }
    :paired(pair) = pairer.step() else panic("the names are the same")
    output.add_pair(pair)
  }
}

fn started(tally: Tally) -> Output {
  output = Output(tally)
  output.prepare_files(oak())
  output
}

fn holds(stem: Str, side: Side, names: [Str]) -> Bool {
  text = io.read_text("out/oak/{stem}_R{side.number}.fastq")
  text == names.map(name => text_of(name, side)).join("")
}

test "pairs go to the shards in turn, and the published files survive a power failure" {
  var output = started(Tally(2))
  add_pairs(edit output, ["a", "b", "c"])
  _ = output.write(oak())
  output.add_unpaired(:second, record("x", :second))
  add_pairs(edit output, ["d", "e"])
  tally = output.write(oak())
  expect tally.pair_count == 5 and tally.unpaired_counts == Both { first: 0, second: 1 }
  expect not io.exists("out/oak")

  publish(oak(), tally)
  Disk.restart(each(0..5))
  expect io.list_names("out") == ["oak"] and io.list_names("out/oak").size == 6
  for side in Side.all {
    expect holds("shard-001", side, ["a", "c", "e"]) and holds("shard-002", side, ["b", "d"])
  }

  expect holds("unpaired", :first, []) and holds("unpaired", :second, ["x"])
}

test "starting again from a tally drops what was written after it" {
  var output = started(Tally(2))
  add_pairs(edit output, ["a"])
  var tally = output.write(oak())
  add_pairs(edit output, ["lost-1", "lost-2"])
  _ = output.write(oak())

  output = started(tally)
  add_pairs(edit output, ["b"])
  tally = output.write(oak())
  publish(oak(), tally)
  expect holds("shard-001", :first, ["a"]) and holds("shard-002", :first, ["b"])
}

test "a file that has lost saved records isn't added to" {
  var output = started(Tally(1))
  add_pairs(edit output, ["a"])
  tally = output.write(oak())
  io.save("out/.oak/shard-001_R2.fastq", "@a")

  add_pairs(edit output, ["b"])
  expect output.write(oak()) fails WrongSize { .. }
  expect started(tally) fails WrongSize { .. }
}

test "publishing can be repeated, but it needs the files and replaces nothing" {
  tally = Tally(1)
  expect publish(oak(), tally) fails WrongSize { .. }
  _ = started(tally)
  publish(oak(), tally)
  publish(oak(), tally)

  _ = started(tally)
  expect publish(oak(), tally) fails io.Error { reason: :exists, .. }
}

test "someone else's folder isn't taken for the run, once the hidden one has been removed" {
  io.make_folders("out/oak")
  io.save("out/oak/notes.txt", "not a shard")
  expect publish(oak(), Tally(1)) fails WrongSize { .. }
}

test "a run that has lost a file isn't published, even if that file was empty" {
  _ = started(Tally(1))
  io.remove("out/.oak/{each("shard-001", "unpaired")}_R{each(1, 2)}.fastq")
  expect publish(oak(), Tally(1)) fails WrongSize { .. }
  expect not io.exists("out/oak")
}

// A file that's in the hidden folder before the run starts, or is put there while it goes on.
data Leftover { stem: Stem, side: Side, is_empty: Bool, is_late: Bool }
type Stem = shard(FewShards) | unpaired | other(u8)
type FewShards = Int where 1 <= it <= 4

fn Leftover.name(self) -> Text {
  stem = match @stem {
    :shard(number) => "shard-00{number}"
    :unpaired => "unpaired"
    :other(number) => ".copy-{number}"
  }

  "{stem}_R{@side.number}.fastq"
}

fn Leftover.put(self) {
  io.save("out/.oak/{@name()}", if @is_empty { "" } else { text_of("old", @side) })
}

test "whatever else was in its folder, a run publishes its own files or nothing" (
  shard_count: FewShards,
  leftovers: List<Leftover>,
) {
  io.make_folders("out/.oak")
  for leftover in leftovers.filter(it => not it.is_late) { leftover.put() }
  _ = started(Tally(shard_count))
  for leftover in leftovers.filter(it => it.is_late) { leftover.put() }

  stems = List.filled_by(shard_count, i => "shard-00{i + 1}") + ["unpaired"]
  names = stems.flat_map(stem => ["{stem}_R1.fastq", "{stem}_R2.fastq"])
  is_intact =
    io.list_names("out/.oak") == names and names.all(name => io.read("out/.oak/{name}").is_empty())
  publish(oak(), Tally(shard_count)) catch _ {}
  expect io.exists("out/oak") == is_intact
}

// Some pairs and unpaired records are written, and then a file may be changed without changing its
// size, and the run may start again from its tally.
data Round { pair_count: Count, unpaired: Side?, damage: Damage?, is_resumed: Bool }
data Damage { file: u8, at: u8, kind: DamageKind }
type DamageKind = flip_bits(u8) | swap_with(u8)
type Count = Int where 0 <= it <= 5
type Rounds = List<Round> where it.size <= 6

test "whatever happens to its files, a run is published just if they hold what was written" (
  shard_count: FewShards,
  rounds: Rounds,
) {
  var tally = Tally(shard_count), output = started(tally)
  paths = io.list_names("out/.oak").map(name => path_of(oak().hidden, name))
  var written = List.filled(paths.size, List<u8>())
  for i, round in rounds {
    for j in 0..round.pair_count { add_pairs(edit output, ["{i}-{j}"]) }
    if round.unpaired is some(side) { output.add_unpaired(side, record("{i}", side)) }
    tally = output.write(oak())
    for j, path in paths { written[j].append(copy io.read(path)[written[j].size..]) }

    if round.damage is some(damage) { damage.apply(paths[Int(damage.file) % paths.size]) }
    if round.is_resumed { output = started(tally) }
  }

  is_intact = paths.map(path => io.read(path)) == written
  publish(oak(), tally) catch _ {}
  expect io.exists("out/oak") == is_intact
}

fn Damage.apply(self, path: Path) {
  var bytes = io.read(path)
  if bytes.is_empty() { return }
  at = Int(@at) % bytes.size
  match @kind {
    :flip_bits(bits) => bytes[at] ^= bits
    :swap_with(other) => bytes.swap(at, Int(other) % bytes.size)
  }

  io.save(path, bytes)
}

// The run's files have 11 bytes for each pair.
fn written(pair_count: Int) -> Tally {
  var output = started(Tally(1))
  add_pairs(edit output, List.filled(pair_count, "a"[..]))
  output.write(oak())
}

test "a file that takes several reads is checked to its last byte" {
  tally = written(50_000)
  sound = io.read("out/.oak/shard-001_R2.fastq")
  var damaged = copy sound
  damaged[each(0, read_size - 1, read_size, sound.size - 1)] ^= 1
  io.save("out/.oak/shard-001_R2.fastq", damaged)
  expect publish(oak(), tally) fails e and e is Changed { file: "shard-001_R2.fastq" }

  io.save("out/.oak/shard-001_R2.fastq", sound)
  publish(oak(), tally)
}

test "a folder that already has the run's name is read back too" {
  tally = written(1)
  publish(oak(), tally)
  io.save("out/oak/shard-001_R1.fastq", text_of("b", :first))
  expect publish(oak(), tally) fails Changed { .. }
}

test "a run isn't published if its folder changes while it's being read back" {
  tally = written(1)
  name = each("shard-001_R1.fastq", "notes.txt")
  _ = tasks.all(
    () => publish(oak(), tally) catch _ {},
    () => {
      while Disk.read_at_yielding.calls.size < 2 { _ = tasks.sleep(0s) }
      io.open_to_write("out/.oak/{name}", durable: false).write_at(0, "@b")
    },
  )

  expect not io.exists("out/oak")
}

// If a new Stet packs differently, this fails. Users would then get other checksums for their
// shards.
test "a file that takes several reads is always packed to the same bytes" {
  text = samples.random_reads(1_000, 1)
  var output = started(Tally(1)), parser = fastq.Parser(:first, fastq.Position {})
  for read in parser.feed(text).records { output.add_unpaired(:first, read) }
  publish(oak().for_packed(), pack(oak(), output.write(oak())))
  packed = io.read("out/oak/unpaired_R1.fastq.gz")
  expect gzip.decompress(packed, max_output: text.size) == text
  expect "{packed.size} {crc.crc32(0, packed).hex(8)}" == "564750 e6b7aafe"
}
