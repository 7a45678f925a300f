import system { FakeDisk }
import ./outputs { add_pairs, oak, record, started, text_of }
import ./publishing { move_into_place }

with Fs, Disk, FileInfo, FileControl = FakeDisk.new()

fn holds(stem: Str, side: Side, names: [Str]) -> Bool {
  text = io.read_text("out/oak/{stem}_R{side.number}.fastq")
  text == names.map(name => text_of(name, side)).join("")
}

test "pairs go to the shards in turn, and the published files survive a power failure" {
  var output = started(Tally(2))
  add_pairs(edit output, ["a", "b", "c"])
  _ = output.write(oak())
  output.add_unpaired(:second, record("x", :second))
  add_pairs(edit output, ["d", "e"])
  tally = output.write(oak())
  expect tally.pair_count == 5 and tally.unpaired_counts == Both { first: 0, second: 1 }
  expect not io.exists("out/oak")

  move_into_place(oak(), tally)
  Disk.restart(each(0..5))
  expect io.list_names("out") == ["oak"] and io.list_names("out/oak").size == 6
  for side in Side.all {
    expect holds("shard-001", side, ["a", "c", "e"]) and holds("shard-002", side, ["b", "d"])
  }

  expect holds("unpaired", :first, []) and holds("unpaired", :second, ["x"])
}

test "starting again from a tally drops what was written after it" {
  var output = started(Tally(2))
  add_pairs(edit output, ["a"])
  var tally = output.write(oak())
  add_pairs(edit output, ["lost-1", "lost-2"])
  _ = output.write(oak())

  output = started(tally)
  add_pairs(edit output, ["b"])
  tally = output.write(oak())
  move_into_place(oak(), tally)
  expect holds("shard-001", :first, ["a"]) and holds("shard-002", :first, ["b"])
}

test "a file that has lost saved records isn't added to" {
  var output = started(Tally(1))
  add_pairs(edit output, ["a"])
  tally = output.write(oak())
  io.save("out/.oak/shard-001_R2.fastq", "@a")

  add_pairs(edit output, ["b"])
  expect output.write(oak()) fails WrongSize { .. }
  expect started(tally) fails WrongSize { .. }
}
