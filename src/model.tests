// Compares the whole server with a plain model, on generated files and interruptions.
import server/scenarios { close, kill, power_loss, start, wait }
import ./client { ask, chunk, exchange, expect_published, reads, resumes_at, upload }
import ./main

with scenarios

// What a run should publish. Each letter is a record's name.
data Expected { shards: List<Text>, unpaired: List<Text> }

// This follows README.md's description of pairing, with both files in hand.
fn model(first: Str, second: Str, shard_count: Int, look_ahead: Int) -> Expected {
  var files = [first, second], pair_count = 0, misses = 0
  var expected = Expected { shards: List.filled(shard_count, ""), unpaired: ["", ""] }
  while files[0] != "" or files[1] != "" {
    if files[0] != "" and files[1].starts_with(files[0][..1]) {
      expected.shards[pair_count % shard_count].add(files[0][..1])
      files = [files[0][1..], files[1][1..]]
      (pair_count, misses) = (pair_count + 1, 0)
    } else {
      skipped = file_to_skip(files[0], files[1], look_ahead, misses)
      expected.unpaired[skipped].add(files[skipped][..1])
      files[skipped] = files[skipped][1..]
      misses += 1
    }
  }

  expected
}

fn file_to_skip(first: Str, second: Str, look_ahead: Int, misses: Int) -> Int {
  if second == "" { return 0 }
  if first == "" { return 1 }
  match (
    first.first_bytes(look_ahead + 1).find(second[0]),
    second.first_bytes(look_ahead + 1).find(first[0]),
  ) {
    (some(in_first), some(in_second)) => if in_first <= in_second { 0 } else { 1 }
    (some(_), none) => 0
    (none, some(_)) => 1
    (none, none) => ((misses / look_ahead + 1).to_radix(2, 1).size - 1) % 2
  }
}

// A fragment whose read is in both files or in just one. Names repeat, and so get out of order.
data Fragment { name: Letter, kept_in: KeptIn }
type Letter = a | b | c | d | e | f | g | h
type KeptIn = both | first | second
type Fragments = List<Fragment> where it.size <= 40
type Small = Int where 1 <= it <= 3

// How many more bytes of each file are sent, before the upload is cut off.
data Attempt { sizes: [u8; 2], cut: Cut }
type Cut = first_leaves | second_leaves | both_leave | crash | blackout
type Attempts = List<Attempt> where it.size <= 4

// The chunk gets no reply if its file is ahead.
fn send_some(connection: Str, number: Int, file: Str, size: Int) {
  greeting = ask(connection, "SEND oak {number}")
  offset = greeting.words().get(1)?.to_int() else panic("no offset in {greeting}")
  expect greeting == resumes_at(file, offset)
  to = min(offset + size, file.size)
  if to > offset {
    expect ["OK {to}", ""].has(exchange(connection, chunk(file, offset, to)))
  }
}

test "however an upload is interrupted, the server publishes what the model does" (
  fragments: Fragments,
  shard_count: Small,
  look_ahead: Small,
  attempts: Attempts,
) {
  names = [KeptIn.first, :second].map(side => {
    fragments
      .filter(it => it.kept_in is :both or it.kept_in == side)
      .map(it => it.name.name)
      .join("")
  })

  files = [reads(names[0], 1), reads(names[1], 2)]
  settings = ["--listen", "127.0.0.1:8090", "--data", "out", "--save-every", "30"]
  scenarios.run(main.main, settings: settings, () => {
    expect ask("setup", "CREATE oak {shard_count} {look_ahead}") == "OK"
    for index, attempt in attempts {
      connections = ["{index}-1", "{index}-2"]
      for i in 0..2 { send_some(connections[i], i + 1, files[i], attempt.sizes[i]) }
      match attempt.cut {
        :first_leaves => close(connections[0])
        :second_leaves => close(connections[1])
        :both_leave => for connection in connections { close(connection) }
        :crash => kill()
        :blackout => power_loss()
      }

      if attempt.cut is :crash | :blackout { start([]) }
      wait(1s)
    }

    expect upload("last", "oak", files, chunk_size: 50) == ["OK", "OK"]
    expected = model(names[0], names[1], shard_count, look_ahead)
    expect_published("oak", expected.shards.map(it => it[..]), expected.unpaired.map(it => it[..]))
  })
}
