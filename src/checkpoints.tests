import system { FakeDisk }
import ./samples

with Fs, Disk, FileInfo, FileControl = FakeDisk.new()

// One that's inside a block, after about that much text.
fn checkpoint_at(size: Size) -> Checkpoint {
  var unpacker = Unpacker(), text = List<u8>()
  unpacker.push(samples.member(samples.random_reads(50, 1)))
  while text.size < size { expect unpacker.step(edit text, size - text.size) is none }
  Frozen.of(unpacker.checkpoint())
}

test "a trail gives the last checkpoint that isn't past the records that are placed" {
  (near, far) = (checkpoint_at(100), checkpoint_at(900))
  var trail = Trail()
  for checkpoint in [near, near, far] { trail.add(checkpoint) }
  expect trail.checkpoints.size == 2
  expect trail.advance_to(Position { offset: far.text.size - 1 }) == near
  expect trail.advance_to(Position { offset: far.text.size }) == far
  expect trail.checkpoints.size == 1

  trail.add(none)
  expect trail.advance_to(Position { offset: far.text.size }) is none
}

test "the last two checkpoints of each file survive a power failure" {
  io.make_folders("oak")
  checkpoints = [checkpoint_at(40_000), checkpoint_at(900), checkpoint_at(100)]
  first = save("oak", :first, checkpoints[0], none)
  other = save("oak", :second, checkpoints[0], none)
  second = save("oak", :first, checkpoints[1], first)
  third = save("oak", :first, checkpoints[2], second)
  Disk.restart(each(0..5))
  expect load("oak", :second, other) == checkpoints[0]
  expect load("oak", :first, second) == checkpoints[1]
  expect load("oak", :first, third) == checkpoints[2]

  remove_all("oak")
  Disk.restart(0)
  expect io.list_names("oak").is_empty()
}

test "a checkpoint that has been changed, cut or removed is replaced by the file's start" {
  io.make_folders("oak")
  saved = save("oak", :first, checkpoint_at(900), none)
  path: Path = "oak/checkpoint_R1.a"
  match each(0..3) {
    0 => io.save(path, io.read(path).replace("ACG", "TCG"))
    1 => io.save(path, io.read(path)[..100])
    else => io.remove(path)
  }

  expect load("oak", :first, saved).value == Unpacker()
}
