// Sends gzipped files, both sound and damaged.
import server/scenarios { wait }
import ./client {
  ask, chunk, end, exchange, expect_trees, published, resume_offsets, send_file, send_start,
  send_up_to, upload_bytes,
}
import ./samples { gzipped_trees, member, records, trees }
import ./scenes { interrupt, restart, with_run }

with scenarios

// This is less than a pair, so each one is saved.
const save_every = 30

test "gzipped files give the same shards, and their offsets are of the bytes that are sent" {
  (second, size) = each((gzipped_trees()[1], 82), (trees()[1], 59))
  files = [gzipped_trees()[0], second]
  with_run("2 10", save_every, () => {
    expect upload_bytes("up", "oak", files, each(1, 1_000)) == ["OK", "OK"]
    expect_trees("oak")
    restart()
    expect ask("status", "STATUS oak") == "OK published 103 {size} 3 1 0"
    expect ask("longer", "SEND oak 1") == "OK 103 d21ae9d7"
    expect exchange("longer", chunk(files[0] + [0], 103, 104)) == "ERR mismatch"
    expect upload_bytes("again", "oak", files) == ["OK", "OK"]
  })
}

test "members may be empty, or end inside a record" {
  text = trees()[0]
  file = member(text[..25]) + member("") + member(text[25..]) + member("") + [0, 0, 0, 0]
  with_run("2 10", save_every, () => {
    expect upload_bytes("up", "oak", [file, gzipped_trees()[1]], each(1, 1_000)) == ["OK", "OK"]
    expect_trees("oak")
  })
}

test "a malformed record has its offset in the text, and comes before any later damage" {
  mixed = member(records(["@ash/1", "@elm/2"]))
  (file, number, refusal) = each(
    (gzipped_trees()[0], 2, "ERR record 0 mate"),
    (mixed, 1, "ERR record 19 mate"),
    (concat([mixed[..mixed.size - 8], "a wrong trailer"]), 1, "ERR record 19 mate"),
    (concat([member("")[..12], "is wrong", mixed]), 1, "ERR gzip"),
    (member(trees()[0][..25]), 1, "ERR record 19 cut_off"),
    (concat([[u8(0x1f)]]), 1, "ERR record 0 cut_off"),
  )
  with_run("2 10", save_every, () => {
    expect send_file("bad", "oak", number, file, 1_000) == refusal
    expect upload_bytes("mended", "oak", gzipped_trees()) == ["OK", "OK"]
    expect_trees("oak")
  })
}

test "a file that's cut short, or followed by junk, is refused until it's sent as it should be" {
  files = gzipped_trees()
  bad = each(copy files[0][..95], copy files[0][..60], concat([files[0], "junk"]))
  with_run("2 10", save_every, () => {
    expect upload_bytes("bad", "oak", [bad, files[1]], each(1, 1_000)) == ["ERR gzip", "ERR alone"]
    expect published("oak", "shard-001", 1) is none

    if each(false, true) { restart() }
    expect upload_bytes("whole", "oak", files) == ["OK", "OK"]
    expect_trees("oak")
  })
}

test "a sound copy doesn't vouch for a damaged read that was kept" {
  files = gzipped_trees()
  damaged = files[0][..22] + ['T'] + files[0][23..]
  (is_paired, is_restarted) = (each(false, true), each(false, true))
  with_run("2 10", save_every, () => {
    expect ask("2", "SEND oak 2") == "OK 0 00000000"
    if is_paired { expect exchange("2", chunk(files[1], 0, 82)) == "OK 82" }
    send_start("oak", 1, damaged, 95)
    expect exchange("1", chunk(damaged, 95, 103)) == "ERR gzip"
    if is_restarted { restart() }

    replies = upload_bytes("sound", "oak", [each(files[0], trees()[0]), files[1]])
    if is_restarted and not is_paired {
      expect replies == ["OK", "OK"]
      expect_trees("oak")
    } else {
      expect replies == ["ERR mismatch", "ERR alone"]
      expect send_file("empty", "oak", 1, "", 1) == "ERR mismatch"
      expect send_file("unpacked", "oak", 1, damaged[15..95], 1_000) == "ERR mismatch"
      expect published("oak", "shard-001", 1) is none
    }
  })
}

test "END has to give the size and the checksum of the gzipped bytes" {
  file = gzipped_trees()[0]
  with_run("2 10", save_every, () => {
    send_start("oak", 1, file, 103)
    expect ask("1", each(end(trees()[0]), "END 103 17f2cf18")) == "ERR mismatch"
  })
}

test "a plain file may replace a gzipped one that gave no record" {
  with_run("2 10", save_every, () => {
    for number in 1..=2 {
      expect ask("{number}", "SEND oak {number}") == "OK 0 00000000"
    }

    expect exchange("1", chunk(gzipped_trees()[0], 0, 20)) == "OK 20"
    expect upload_bytes("plain", "oak", trees()) == ["OK", "OK"]
    expect ask("status", "STATUS oak") == "OK published 80 59 3 1 0"
  })
}

test "a gzipped file has its size in STATUS, even if its END came before its last reads were saved" {
  halves = [1, 2].map(number => List.filled_by(200, i => records(["@r{i}/{number}"])).join(""))
  files = [concat([records(["@r9999/1"]), halves[0]]), member(halves[1])]
  with_run("1 200", save_every: 3_000, () => {
    for ended in [1, 0] {
      for i, file in files { send_up_to("oak", i + 1, file, file.size) }
      expect ask("{ended + 1}", end(files[ended])) == ""
      interrupt(if ended == 1 { :crash } else { :shutdown })
    }

    expect upload_bytes("last", "oak", files) == ["OK", "OK"]
    expect ask("status", "STATUS oak") == "OK published 3911 {files[1].size} 200 1 0"
  })
}

// ## Resuming from a checkpoint

// Empty members, with the longest extra field, put a checkpoint inside ash in the first file, and
// inside cedar in the second.
fn padded_trees() -> List<List<u8>> {
  header = samples.from_hex("1f8b08040000000000ffffff") + List.filled(0xffff, u8(0))
  padding = List.filled(9, concat([header, member("")[10..]])).join([])
  [(trees()[0], 10), (trees()[1], 25)].map(
    ((text, at)) => member(text[..at]) + padding + member(text[at..], :stored)
  )
}

// Only ash is paired and saved. Returns the offsets that STATUS then gives.
fn send_most_and_crash(files: [List<u8>]) -> List<Int> {
  for i, file in files { send_start("oak", i + 1, file, file.size - 10) }
  wait(1s)
  interrupt(:blackout)
  resume_offsets("oak")
}

test "after a crash, a file resumes from its last checkpoint before the reads that weren't saved" {
  files = padded_trees()
  with_run("2 10", save_every, () => {
    offsets = send_most_and_crash(files)
    expect offsets[0] > 512 << 10 and offsets[1] == 0
    expect ask("back", "SEND oak 1") == client.resumes_at(files[0], offsets[0])
    expect upload_bytes("rest", "oak", files, 100_000) == ["OK", "OK"]
    expect_trees("oak")
  })
}

test "if its checkpoint has changed on the disk, a file is sent from its start" {
  files = padded_trees()
  with_run("2 10", save_every, () => {
    _ = send_most_and_crash(files)
    scenarios.write_file("out/shards/.oak/checkpoint_R1.a", "x".repeat(1_000))
    since = scenarios.checkpoint()
    expect ask("back", "SEND oak 1") == "OK 0 00000000"
    expect since.was_logged("checkpoint_R1.a")
    expect upload_bytes("rest", "oak", files, 100_000) == ["OK", "OK"]
    expect_trees("oak")
  })
}

test "whatever fails, gzipped files resume and give the same shards" {
  with_run("2 10", save_every, () => {
    replies = simulate(() => upload_bytes("first", "oak", gzipped_trees(), 40))
    if replies.has("OK") or published("oak", "shard-001", 1) is not none { expect_trees("oak") }
    expect upload_bytes("second", "oak", gzipped_trees()) == ["OK", "OK"]
    scenarios.power_loss()
    expect_trees("oak")
    expect scenarios.read_file_bytes("out/shards/oak/checkpoint_R1.a") is none
  })
}
