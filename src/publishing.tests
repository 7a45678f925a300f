import system { FakeDisk }
import tasks
import ./checking { read_size }
import ./layout { path_of }
import ./outputs { add_pairs, oak, record, started, text_of }
import ./sides { Side }

with Fs, Disk, FileInfo, FileControl = FakeDisk.new()

test "publishing can be repeated, but it needs the files and replaces nothing" {
  tally = Tally(1)
  expect move_into_place(oak(), tally) fails WrongSize { .. }
  _ = started(tally)
  move_into_place(oak(), tally)
  move_into_place(oak(), tally)

  _ = started(tally)
  expect move_into_place(oak(), tally) fails io.Error { reason: :exists, .. }
}

test "someone else's folder isn't taken for the run, once the hidden one has been removed" {
  io.make_folders("out/oak")
  io.save("out/oak/notes.txt", "not a shard")
  expect move_into_place(oak(), Tally(1)) fails WrongSize { .. }
}

test "a run that has lost a file isn't published, even if that file was empty" {
  _ = started(Tally(1))
  io.remove("out/.oak/{each("shard-001", "unpaired")}_R{each(1, 2)}.fastq")
  expect move_into_place(oak(), Tally(1)) fails WrongSize { .. }
  expect not io.exists("out/oak")
}

// A file that's in the hidden folder before the run starts, or is put there while it goes on.
data Leftover { stem: Stem, side: Side, is_empty: Bool, is_late: Bool }
type Stem = shard(FewShards) | unpaired | other(u8)
type FewShards = Int where 1 <= it <= 4

fn Leftover.name(self) -> Text {
  stem = match @stem {
    :shard(number) => "shard-00{number}"
    :unpaired => "unpaired"
    :other(number) => ".copy-{number}"
  }

  "{stem}_R{@side.number}.fastq"
}

fn Leftover.put(self) {
  io.save("out/.oak/{@name()}", if @is_empty { "" } else { text_of("old", @side) })
}

test "whatever else was in its folder, a run publishes its own files or nothing" (
  shard_count: FewShards,
  leftovers: List<Leftover>,
) {
  io.make_folders("out/.oak")
  for leftover in leftovers.filter(it => not it.is_late) { leftover.put() }
  _ = started(Tally(shard_count))
  for leftover in leftovers.filter(it => it.is_late) { leftover.put() }

  stems = List.filled_by(shard_count, i => "shard-00{i + 1}") + ["unpaired"]
  names = stems.flat_map(stem => ["{stem}_R1.fastq", "{stem}_R2.fastq"])
  is_intact =
    io.list_names("out/.oak") == names and names.all(name => io.read("out/.oak/{name}").is_empty())
  move_into_place(oak(), Tally(shard_count)) catch _ {}
  expect io.exists("out/oak") == is_intact
}

// Some pairs and unpaired records are written, and then a file may be changed without changing its
// size, and the run may start again from its tally.
data Round { pair_count: Count, unpaired: Side?, damage: Damage?, is_resumed: Bool }
data Damage { file: u8, at: u8, kind: DamageKind }
type DamageKind = flip_bits(u8) | swap_with(u8)
type Count = Int where 0 <= it <= 5
type Rounds = List<Round> where it.size <= 6

test "whatever happens to its files, a run is published just if they hold what was written" (
  shard_count: FewShards,
  rounds: Rounds,
) {
  var tally = Tally(shard_count), output = started(tally)
  paths = io.list_names("out/.oak").map(name => path_of(oak().hidden, name))
  var written = List.filled(paths.size, List<u8>())
  for i, round in rounds {
    for j in 0..round.pair_count { add_pairs(edit output, ["{i}-{j}"]) }
    if round.unpaired is some(side) { output.add_unpaired(side, record("{i}", side)) }
    tally = output.write(oak())
    for j, path in paths { written[j].append(copy io.read(path)[written[j].size..]) }

    if round.damage is some(damage) { damage.apply(paths[Int(damage.file) % paths.size]) }
    if round.is_resumed { output = started(tally) }
  }

  is_intact = paths.map(path => io.read(path)) == written
  move_into_place(oak(), tally) catch _ {}
  expect io.exists("out/oak") == is_intact
}

fn Damage.apply(self, path: Path) {
  var bytes = io.read(path)
  if bytes.is_empty() { return }
  at = Int(@at) % bytes.size
  match @kind {
    :flip_bits(bits) => bytes[at] ^= bits
    :swap_with(other) => bytes.swap(at, Int(other) % bytes.size)
  }

  io.save(path, bytes)
}

// The run's files have 11 bytes for each pair.
fn written(pair_count: Int) -> Tally {
  var output = started(Tally(1))
  add_pairs(edit output, List.filled(pair_count, "a"[..]))
  output.write(oak())
}

test "a file that takes several reads is checked to its last byte" {
  tally = written(50_000)
  sound = io.read("out/.oak/shard-001_R2.fastq")
  var damaged = copy sound
  damaged[each(0, read_size - 1, read_size, sound.size - 1)] ^= 1
  io.save("out/.oak/shard-001_R2.fastq", damaged)
  expect move_into_place(oak(), tally) fails e and e is Changed { file: "shard-001_R2.fastq" }

  io.save("out/.oak/shard-001_R2.fastq", sound)
  move_into_place(oak(), tally)
}

test "a folder that already has the run's name is read back too" {
  tally = written(1)
  move_into_place(oak(), tally)
  io.save("out/oak/shard-001_R1.fastq", text_of("b", :first))
  expect move_into_place(oak(), tally) fails Changed { .. }
}

test "a run isn't published if its folder changes while it's being read back" {
  tally = written(1)
  name = each("shard-001_R1.fastq", "notes.txt")
  _ = tasks.all(
    () => move_into_place(oak(), tally) catch _ {},
    () => {
      while Disk.read_at_yielding.calls.size < 2 { _ = tasks.sleep(0s) }
      io.open_to_write("out/.oak/{name}", durable: false).write_at(0, "@b")
    },
  )

  expect not io.exists("out/oak")
}
