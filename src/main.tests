// These tests run the real main on a simulated network, disk and clock.
import tasks
import server/scenarios { close, power_loss, set_disk_fault, start, wait, write_bytes }
import ./client {
  ask, ask_once, chunk, end, exchange, expect_published, published, resumes_at, upload,
}
import ./samples { reads, trees }
import ./scenes { with_run, with_server }

with scenarios

test "a run keeps its settings, even through a power failure" {
  with_server(() => {
    expect ask("before", "CREATE oak 4 100") == "OK"
    power_loss()
    start([])
    expect ask("same", "CREATE oak 4 100") == "OK"
    expect ask("shards", "CREATE oak 5 100") == "ERR exists"
    expect ask("look-ahead", "CREATE oak 4 101") == "ERR exists"
  })
}

test "when two clients create a run at once with different settings, one is refused" {
  with_server(() => {
    replies = simulate(only: [], () => tasks.map_index(2, i => ask("{i}", "CREATE oak {i + 1} 9")))
    expect replies.sorted() == ["ERR exists", "OK"]
  })
}

test "a run that can't be saved is refused" {
  with_server(() => {
    set_disk_fault(:full)
    expect ask("full", "CREATE oak 4 100") == "ERR down"
    set_disk_fault(:ok)
    expect ask("later", "CREATE oak 5 100") == "OK"
  })
}

test "a bad line closes the connection, and the lines after it aren't run" {
  with_server(() => {
    for i, line in [
      "HELLO",
      "",
      "CREATE ../oak 1 1",
      "CREATE Oak 1 1",
      "CREATE oak 0 1",
      "CREATE oak 257 1",
      "CREATE oak 1 0",
      "CREATE oak 1 10001",
      "CREATE elm 2 10 zip",
      "CREATE elm 2 10 plain",
      "CREATE elm 2 10 gzip gzip",
      "CREATE {"a".repeat(300)} 1 1",
    ] {
      reply = write_bytes("{i}", "{line}\nCREATE oak 1 1\n", 5s)
      expect reply.bytes() == "ERR command\n"
      expect reply.is_closed()
    }

    expect ask("good", "CREATE oak 256 10000") == "OK"
  })
}

test "a run's name has up to 100 letters" {
  with_server(() => {
    expect ask_once("CREATE {"a".repeat(100)} 1 1") == "OK"
    expect ask_once("CREATE {"a".repeat(101)} 1 1") == "ERR command"
  })
}

test "SEND needs a file's number, and CHUNK and END need a SEND" {
  with_run("1 1", () => {
    for line in ["SEND oak 0", "SEND oak 3", "END 0 0", "CHUNK 0 1 0"] {
      expect ask_once(line) == "ERR command"
    }
  })
}

test "a checksum may be in capitals" {
  with_run("1 1", () => {
    expect ask("1", "SEND oak 1") == "OK 0 00000000"
    expect exchange("1", concat(["CHUNK 0 80 17F2CF18\n", trees()[0]])) == "OK 80"
  })
}

test "two files are paired into shards, whatever the size of their chunks" {
  with_server(() => {
    expect ask("setup", "CREATE oak 2 3") == "OK"
    files = [reads("abxcdey", 1), reads("apqbcde", 2)]
    expect upload("up", "oak", files, each(1, 20, 1_000)) == ["OK", "OK"]
    power_loss()
    expect_published("oak", ["ace", "bd"], unpaired: ["xy", "pq"])
  })
}

test "a file may be empty, lack its last line break or end with blank lines" {
  with_server(() => {
    for run in ["empty", "ragged"] { expect ask("setup", "CREATE {run} 2 3") == "OK" }
    expect upload("up", "empty", ["", reads("ab", 2)]) == ["OK", "OK"]
    expect_published("empty", ["", ""], unpaired: ["", "ab"])
    expect upload("up", "ragged", [reads("ab", 1).trim_end(), reads("ab", 2) + "\n\n"])
      == ["OK", "OK"]
    expect_published("ragged", ["a", "b"], unpaired: ["", ""])
  })
}

test "the file that's ahead gets no reply until the other catches up" {
  with_server(() => {
    (first, second) = (reads("abcd", 1), reads("abcd", 2))
    expect exchange("1", "CREATE oak 1 3\nSEND oak 1\n") == "OK\nOK 0 00000000"
    expect exchange("1", chunk(first, 0, 11)) == "OK 11"
    expect exchange("1", chunk(first, 11, 22)) == "OK 22"
    expect exchange("1", chunk(first, 22, 33)) == ""

    expect ask("2", "SEND oak 2") == "OK 0 00000000"
    expect exchange("2", chunk(second, 0, 13)) == "OK 13"
    expect exchange("1", "") == "OK 33"
    expect exchange("1", chunk(first, 33, 44)) == ""
  })
}

test "a sender waits as long as the other file is being sent, but only a minute alone" {
  with_server(() => {
    (first, second) = (reads("a", 1), reads("a", 2))
    expect ask("setup", "CREATE oak 1 3") == "OK"
    for number in 1..=2 {
      expect ask("{number}", "SEND oak {number}") == "OK 0 00000000"
    }

    expect exchange("1", chunk(first, 0, 11)) == "OK 11"
    expect ask("1", end(first)) == ""
    for at in 0..3 {
      wait(40s)
      expect exchange("2", chunk(second, at, at + 1)) == "OK {at + 1}"
    }

    close("2")
    wait(45s)
    expect exchange("1", "") == ""
    expect exchange("1", "") == "ERR alone"
    expect published("oak", "shard-001", 1) is none
  })
}

test "a bad request is refused, and leaves no trace in the shards" {
  with_server(() => {
    (first, second) = (reads("abc", 1), reads("abc", 2))
    expect ask("stranger", "SEND elm 1") == "ERR unknown"
    expect ask("setup", "CREATE oak 1 3") == "OK"
    expect ask("other", "SEND oak 2") == "OK 0 00000000"
    expect ask("good", "SEND oak 1") == "OK 0 00000000"
    expect exchange("good", chunk(first, 0, 11)) == "OK 11"

    for i, (request, refusal) in [
      (chunk(first, 0, 11), "ERR offset"),
      (chunk(first, 22, 33), "ERR offset"),
      (chunk(first, 11, 22).replace("@b", "@x"), "ERR checksum"),
      (chunk("{reads("ax", 1)}@y\nAC\n+\nI\n", 11, 32), "ERR record 22 quality"),
      (concat(["{end(first)}\n"]), "ERR mismatch"),
      (concat(["{end(reads("x", 1))}\n"]), "ERR mismatch"),
      (concat(["CHUNK 11 1048577 0\n"]), "ERR command"),
      (concat(["CHUNK 11 0 0\n"]), "ERR command"),
      (concat(["SEND oak 2\n"]), "ERR command"),
    ] {
      expect ask("bad-{i}", "SEND oak 1") == resumes_at(first, 11)
      expect exchange("bad-{i}", request) == refusal
    }

    expect exchange("good", chunk(first, 11, 22)) == "ERR replaced"
    expect upload("up", "oak", [first, second]) == ["OK", "OK"]
    expect_published("oak", ["abc"], unpaired: ["", ""])
  })
}

test "a record is only said to be cut off if the sender's file ends there" {
  with_server(() => {
    file = reads("ab", 1)
    expect ask("setup", "CREATE oak 1 3") == "OK"
    (size, refusal) = each((file.size, "ERR mismatch"), (15, "ERR record 11 cut_off"))
    expect ask("1", "SEND oak 1") == "OK 0 00000000"
    expect exchange("1", chunk(file, 0, 15)) == "OK 15"
    expect ask("1", end(file[..size])) == refusal
  })
}

test "a published run confirms the files that it was made from, and refuses any others" {
  with_server(() => {
    files = [reads("ab", 1), reads("ab", 2)]
    expect ask("setup", "CREATE oak 1 3") == "OK"
    expect upload("up", "oak", files) == ["OK", "OK"]
    expect upload("again", "oak", files) == ["OK", "OK"]
    expect upload("longer", "oak", [reads("abc", 1), reads("ab", 2)]) == ["ERR mismatch", "OK"]
    expect ask("other", "SEND oak 1") == resumes_at(files[0], 22)
    expect ask("other", end(reads("xy", 1))) == "ERR mismatch"
    expect_published("oak", ["ab"], unpaired: ["", ""])
  })
}

test "runs that are uploaded at the same time don't mix" {
  with_server(() => {
    names = ["abc", "def"]
    for i in 0..2 { expect ask("setup", "CREATE run-{i} 1 3") == "OK" }
    replies = simulate(only: [], () => tasks.map_index(2, i => {
      upload("{i}", "run-{i}", [reads(names[i], 1), reads(names[i], 2)])
    }))

    for i in 0..2 {
      expect replies[i] == ["OK", "OK"]
      expect_published("run-{i}", [names[i]], unpaired: ["", ""])
    }
  })
}

test "a connection that says nothing for a minute is closed without a word" {
  with_server(() => {
    expect ask("silent", "CREATE oak 1 1") == "OK"
    early = write_bytes("silent", "", 55s)
    expect early.bytes().is_empty() and not early.is_closed()
    late = write_bytes("silent", "", 9s)
    expect late.bytes().is_empty() and late.is_closed()
  })
}

test "a chunk has five minutes to arrive" {
  with_server(() => {
    expect exchange("slow", "CREATE oak 1 3\nSEND oak 1\n") == "OK\nOK 0 00000000"
    expect ask("slow", "CHUNK 0 1000 0") == ""
    for _ in 0..5 {
      wait(45s)
      expect not write_bytes("slow", "@", 5s).is_closed()
    }

    wait(30s)
    expect write_bytes("slow", "@", 15s).is_closed()
  })
}

test "a 33rd upload is refused until another one's senders leave" {
  with_server(() => {
    for i in 0..32 {
      expect exchange("{i}", "CREATE run-{i} 1 1\nSEND run-{i} 1\n") == "OK\nOK 0 00000000"
    }

    expect exchange("early", "CREATE oak 1 1\nSEND oak 1\n") == "OK\nERR busy"
    close("0")
    wait(1s)
    expect ask("later", "SEND oak 1") == "OK 0 00000000"
  })
}
