// Interrupts uploads in every way, and checks that resuming them gives the same shards.
import tasks
import server/scenarios { close, power_loss, send_sigterm, set_disk_fault, start, wait }
import ./client {
  ask, chunk, end, exchange, expect_published, published, resume, resume_offsets, resumes_at,
  send_ends, send_start, upload,
}
import ./samples { reads, records }
import ./scenes { Interruption, interrupt, with_run }

with scenarios

const rarely = 1 << 20

test "a sender that reconnects resumes after its last whole record" {
  with_run("2 2", rarely, () => {
    files = [reads("abc", 1), reads("abc", 2)]
    send_start("oak", 1, files[0], 30)
    send_start("oak", 2, files[1], 5)
    close("1")
    expect ask("again", "SEND oak 1") == resumes_at(files[0], 22)
    expect upload("rest", "oak", files) == ["OK", "OK"]
    expect_published("oak", ["ac", "b"], unpaired: ["", ""])
  })
}

test "once both senders are cut off, each file resumes after its last record that was saved" {
  (how, save_every, saved_pairs) = each(
    (Interruption.both_leave, rarely, 3),
    (Interruption.shutdown, rarely, 3),
    (Interruption.crash, rarely, 0),
    (Interruption.crash, 48, 2),
    (Interruption.blackout, 48, 2),
  )
  with_run("2 2", save_every, () => {
    files = [reads("abcde", 1), reads("abcde", 2)]
    send_start("oak", 1, files[0], 50)
    send_start("oak", 2, files[1], 40)
    interrupt(how)

    expect ask("1", "SEND oak 1") == resumes_at(files[0], 11 * saved_pairs)
    expect ask("2", "SEND oak 2") == resumes_at(files[1], 13 * saved_pairs)
    expect upload("rest", "oak", files) == ["OK", "OK"]
    expect_published("oak", ["ace", "bd"], unpaired: ["", ""])
  })
}

test "an interruption during the search after a long gap doesn't change the shards" {
  with_run("2 2", 1, () => {
    files = [reads("abcdefghij", 1), reads("awxyzbcdefghij", 2)]
    send_start("oak", 1, files[0], 11 * each(5, 6, 10))
    send_start("oak", 2, files[1], 13 * each(4, 5, 7))
    interrupt(:crash)
    expect upload("rest", "oak", files) == ["OK", "OK"]
    expect_published("oak", ["aegi", "dfhj"], unpaired: ["bc", "wxyzbc"])
  })
}

test "a run isn't finished with another file than the one it began with" {
  with_run("2 2", 1, () => {
    files = [reads("abc", 1), reads("abc", 2)]
    send_start("oak", 1, files[0], 11)
    send_start("oak", 2, files[1], 13)
    interrupt(:crash)

    other = reads("xbc", 1)
    expect ask("1", "SEND oak 1") == resumes_at(files[0], 11)
    expect exchange("1", chunk(other, 11, 33)) == "OK 33"
    expect ask("1", end(other)) == "ERR mismatch"
    expect published("oak", "shard-001", 1) is none
  })
}

test "a file can't grow once records have gone unpaired because it had ended" {
  with_run("2 2", 1, () => {
    files = [reads("a", 1), reads("abc", 2)]
    send_start("oak", 1, files[0], 11)
    expect ask("1", end(files[0])) == ""
    send_start("oak", 2, files[1], 26)
    interrupt(:crash)

    expect ask("1", "SEND oak 1") == resumes_at(files[0], 11)
    expect exchange("1", chunk(reads("ab", 1), 11, 22)) == "ERR mismatch"
    expect upload("rest", "oak", files) == ["OK", "OK"]
    expect_published("oak", ["a", ""], unpaired: ["", "bc"])
  })
}

test "part of a record after a file's END is refused" {
  with_run("2 2", rarely, () => {
    files = [records(["@ash/1", "@elm/1"]), records(["@ash/2", "@elm/2"])]
    send_start("oak", 1, files[0], 38)
    expect ask("1", end(files[0])) == ""
    send_start("oak", 2, files[1], 19)

    expect ask("late", "SEND oak 1") == "OK 38 d5b26c6d"
    expect exchange("late", chunk("{files[0]}@oak", 38, 42)) == "ERR mismatch"
  })
}

// How far a run has got since its first file's END was taken.
type Ended = in_memory | saved | published

// The start of some text that follows a file's end.
data Extra { text: ExtraText, size: ExtraSize }
type ExtraSize = Int where 1 <= it <= 12

table ExtraText | text: Str {
  record        | "@x/1\nA\n+\nI\n"
  wrong_half    | "@x/2\nA\n+\nI\n"
  malformed     | "x\n"
  blank_lines   | "\r\n\n"
}

test "any chunk that goes past a file's end is refused, and the run can still finish" (
  ended: Ended,
  extra: Extra,
) {
  with_run("2 2", 1, () => {
    files = [reads("ad", 1), reads("abcde", 2)]
    send_start("oak", 1, files[0], 22)
    expect ask("1", end(files[0])) == ""
    match ended {
      :in_memory => {}
      :saved => {
        send_start("oak", 2, files[1], 52)  // That saves the end, though "d" is still to be paired.
        interrupt(:crash)
      }
      :published => expect upload("whole", "oak", files) == ["OK", "OK"]
    }

    offset = resume("late", "oak", 1, files[0])
    longer = files[0] + extra.text.text.first_bytes(extra.size)
    expect exchange("late", chunk(longer, offset, longer.size)) == "ERR mismatch"
    expect upload("rest", "oak", files) == ["OK", "OK"]
    expect_published("oak", ["a", "d"], unpaired: ["", "bce"])
  })
}

test "a full disk ends the upload, which resumes once there's room" {
  with_run("2 2", 1, () => {
    files = [reads("abc", 1), reads("abc", 2)]
    send_start("oak", 1, files[0], 11)
    send_start("oak", 2, files[1], 13)
    set_disk_fault(:full)
    expect exchange("1", chunk(files[0], 11, 22)) == "OK 22"
    expect exchange("2", chunk(files[1], 13, 26)) == "OK 26"
    expect exchange("1", chunk(files[0], 22, 33)) == "ERR down"

    set_disk_fault(:ok)
    expect upload("rest", "oak", files) == ["OK", "OK"]
    expect_published("oak", ["ac", "b"], unpaired: ["", ""])
  })
}

test "a shutdown tells a waiting sender, and doesn't wait for its partner" {
  with_run("2 2", rarely, () => {
    file = reads("a", 1)
    send_start("oak", 1, file, 11)
    expect ask("1", end(file)) == ""
    since = scenarios.checkpoint()
    send_sigterm()
    expect since.exit_codes() == [0]
    expect exchange("1", "") == "ERR down"
  })
}

// A slow save holds the worker up, so that it's told to stop with most of a batch still in hand.
// The files have 1,100 pairs, and then the reads that `rests` names. Returns the next try's
// replies.
fn shut_down_and_resume(rests: [Text]) -> List<Text> {
  common = "a".repeat(1_100)
  files = [1, 2].map(number => concat([reads(common + rests[number - 1], number)]))
  send_start("oak", 1, files[0], files[0].size)
  set_disk_fault(:slow(300ms))
  send_start("oak", 2, files[1], files[1].size)
  if each(false, true) { send_ends(files) }

  send_sigterm()
  set_disk_fault(:ok)
  start([])
  expect resume_offsets("oak")[0] >= reads(common, 1).size
  client.upload_bytes("rest", "oak", files, chunk_size: 10_000)
}

test "a shutdown saves what has been paired, whatever work comes next" {
  (more_pairs, loner_counts) =
    each((0, [1_000, 1_000]), (0, [1_500, 0]), (0, [0, 1_500]), (1_500, [0, 0]))
  loners = ["x".repeat(loner_counts[0]), "y".repeat(loner_counts[1])]
  with_run("2 2", 24 * 1_000, () => {
    expect shut_down_and_resume(loners.map(names => "a".repeat(more_pairs) + names)) == ["OK", "OK"]
    shard = "a".repeat((1_100 + more_pairs) / 2)
    expect_published("oak", [shard, shard], unpaired: [loners[0], loners[1]])
  })
}

test "a shutdown saves what has been paired in a run that turns out to be apart" {
  with_run("2 2", 24 * 1_000, () => {
    expect shut_down_and_resume(["x".repeat(1_500), "y".repeat(1_500)])
      == ["ERR apart", "ERR apart"]
  })
}

// This runs many times, with a crash, a power failure, a full disk or a failed sync at each write.
test "whatever fails, the run is published whole or not at all, and resuming gives the same shards" {
  with_run("2 2", 40, () => {
    files = [reads("abxcd", 1), reads("apbcd", 2)]
    replies = simulate(() => upload("first", "oak", files, chunk_size: 30))
    if replies.has("OK") or published("oak", "shard-001", 1) is not none {
      expect_published("oak", ["ac", "bd"], unpaired: ["x", "p"])
    }

    expect upload("second", "oak", files) == ["OK", "OK"]
    power_loss()
    expect_published("oak", ["ac", "bd"], unpaired: ["x", "p"])
  })
}

test "STATUS gives both resume offsets, and the counts once the run is published" {
  with_run("2 2", 24, () => {
    files = [reads("abxc", 1), reads("abpqc", 2)]
    expect ask("stranger", "STATUS elm") == "ERR unknown"
    expect ask("before", "STATUS oak") == "OK unfinished 0 0"
    send_start("oak", 1, files[0], 30)
    send_start("oak", 2, files[1], 15)
    expect ask("during", "STATUS oak") == "OK unfinished 22 13"
    interrupt(:crash)
    expect ask("after", "STATUS oak") == "OK unfinished 11 13"
    expect upload("rest", "oak", files) == ["OK", "OK"]
    expect ask("last", "STATUS oak") == "OK published 44 65 3 1 2"
  })
}

test "senders that come back while the run is being saved carry on where they were" {
  with_run("2 2", rarely, () => {
    files = [reads("abcde", 1), reads("abcde", 2)]
    send_start("oak", 1, files[0], 44)
    send_start("oak", 2, files[1], 26)
    set_disk_fault(:slow(1s))
    for connection in ["1", "2"] { close(connection) }
    wait(500ms)
    expect ask("back", "SEND oak 1") == resumes_at(files[0], 44)

    set_disk_fault(:ok)
    expect upload("rest", "oak", files) == ["OK", "OK"]
    expect_published("oak", ["ace", "bd"], unpaired: ["", ""])
  })
}

test "two clients that upload the same run at once don't repeat a record" {
  with_run("2 2", 24, () => {
    files = [reads("abxcd", 1), reads("apbcd", 2)]
    replies = simulate(only: [], () => tasks.map_index(2, i => upload("{i}", "oak", files)))
    for side in 0..2 {
      outcomes = [replies[0][side], replies[1][side]].sorted()
      expect outcomes == ["ERR replaced", "OK"] or outcomes == ["OK", "OK"]
    }

    expect_published("oak", ["ac", "bd"], unpaired: ["x", "p"])
  })
}

test "a run whose saved records have been removed isn't resumed" {
  with_run("2 2", 1, () => {
    send_start("oak", 1, reads("a", 1), 11)
    send_start("oak", 2, reads("a", 2), 13)
    interrupt(:both_leave)
    scenarios.remove_file("out/shards/.oak/shard-001_R2.fastq")
    expect ask("back", "SEND oak 1") == "ERR down"
  })
}

test "a run isn't published if a file that gets no more records has been cut or added to" {
  with_run("2 2", 1, () => {
    files = [reads("ab", 1), reads("ab", 2)]
    send_start("oak", 1, files[0], 11)
    send_start("oak", 2, files[1], 13)
    path = "out/shards/.oak/shard-001_R2.fastq"
    scenarios.write_file(path, reads(each("", "ax"), 2))
    expect upload("damaged", "oak", files) == ["ERR down", "ERR down"]
    expect published("oak", "shard-001", 1) is none

    scenarios.write_file(path, reads("a", 2))
    expect upload("restored", "oak", files) == ["OK", "OK"]
    expect_published("oak", ["a", "b"], unpaired: ["", ""])
  })
}

test "a folder that's in the way is left alone, and the run isn't said to be published" {
  with_run("2 2", rarely, () => {
    files = [reads("ab", 1), reads("ab", 2)]
    scenarios.write_file("out/shards/oak/notes.txt", "not a shard")
    for label in ["first", "again"] {
      expect upload(label, "oak", files) == ["ERR down", "ERR down"]
    }

    expect ask("status", "STATUS oak") == "OK unfinished 22 26"
    expect scenarios.read_file("out/shards/oak/notes.txt") == "not a shard"
    expect published("oak", "shard-001", 1) is none
  })
}

// This is what's left if the store is reset, and the run is sent again with fewer shards.
test "a shard that an earlier run left in the hidden folder isn't published" {
  with_run("2 2", rarely, () => {
    files = [reads("abc", 1), reads("abc", 2)]
    path = "out/shards/.oak/shard-003_R1.fastq"
    scenarios.write_file(path, reads("c", 1))
    since = scenarios.checkpoint()
    expect upload("stale", "oak", files) == ["ERR down", "ERR down"]
    expect since.was_logged("shard-003_R1.fastq")
    expect published("oak", "shard-001", 1) is none

    scenarios.remove_file(path)
    expect upload("cleared", "oak", files) == ["OK", "OK"]
    expect_published("oak", ["ac", "b"], unpaired: ["", ""])
  })
}
