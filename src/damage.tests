// Changes a run's files on the disk, and checks that only what the server wrote is published.
import server/scenarios { close, read_file, send_sigterm, set_disk_fault, start, wait, write_file }
import ./client { ask, exchange, published, send_up_to, upload_bytes }
import ./samples { file_of, records, trees }
import ./scenes { with_server }

with scenarios

// Sends the rest of each file without its END, and shuts the server down once it has paired them.
fn send_and_shut_down(files: [List<u8>]) {
  for i, file in files { send_up_to("rot", i + 1, file, file.size) }
  wait(1s)
  send_sigterm()
  for connection in ["1", "2"] { close(connection) }
}

fn change(name: Str, from: Str, to: Str) {
  path = "out/shards/.rot/{name}"
  text = read_file(path) else panic("there's no {path}")
  expect text.contains(from)
  write_file(path, text.replace(from, to))
}

fn expect_held_up_by(name: Str, files: [List<u8>]) {
  since = scenarios.checkpoint()
  expect upload_bytes("damaged", "rot", files) == ["ERR down", "ERR down"]
  expect since.was_logged(name)
  expect published("rot", "shard-001", 1) is none
}

// Sends the trees, and expects them to be published in one shard.
fn finish_run() {
  expect upload_bytes("sound", "rot", trees()) == ["OK", "OK"]
  expect ask("status", "STATUS rot") == "OK published 80 59 3 1 0"
  expect published("rot", "shard-001", 1) == records(["@ash/1", "@cedar/1", "@elm/1"])
  expect published("rot", "shard-001", 2) == records(["@ash/2", "@cedar/2", "@elm/2"])
  expect published("rot", "unpaired", 1) == records(["@birch/1"])
  expect published("rot", "unpaired", 2) == ""
}

test "a file that changed during an interruption isn't published until it's put right" {
  (name, right, wrong) =
    each(("shard-001_R1.fastq", "@ash", "@osh"), ("unpaired_R1.fastq", "@birch", "@oirch"))
  with_server(() => {
    expect ask("setup", "CREATE rot 1 1") == "OK"
    send_and_shut_down(trees())
    change(name, right, wrong)
    start([])
    for _ in 0..2 { expect_held_up_by(name, trees()) }

    change(name, wrong, right)
    finish_run()
  })
}

// The store that the last release without checksums left after `send_and_shut_down(trees())`. The
// zeros that ended its log have been cut off.
const old_store = embed "old_store/"

fn with_old_run(scene: fn()) {
  files = old_store.map(((name, bytes)) => ("out/store/{name}", copy bytes))
  with_server(disk: files.map(file => (file.0[..], file.1[..])), () => {
    write_file("out/shards/.rot/shard-001_R1.fastq", records(["@ash/1", "@cedar/1", "@elm/1"]))
    write_file("out/shards/.rot/shard-001_R2.fastq", trees()[1])
    write_file("out/shards/.rot/unpaired_R1.fastq", records(["@birch/1"]))
    write_file("out/shards/.rot/unpaired_R2.fastq", "")
    expect ask("old", "STATUS rot") == "OK unfinished 80 59"
    scene()
  })
}

test "a run that was saved without checksums still resumes" { with_old_run(finish_run) }

test "a run that was saved without checksums can be dropped" {
  with_old_run(() => {
    expect exchange("owner", "DROP rot\nCREATE rot 1 1\nSTATUS rot\n")
      == "OK\nOK\nOK unfinished 0 0"
    finish_run()
  })
}

test "what's added to a run that was saved without checksums is checked" {
  files = [trees()[0] + file_of("fir", 1), trees()[1] + file_of("fir", 2)]
  with_old_run(() => {
    send_and_shut_down(files)
    change("shard-001_R2.fastq", "@fir", "@fur")
    start([])
    expect_held_up_by("shard-001_R2.fastq", files)

    change("shard-001_R2.fastq", "@fur", "@fir")
    expect upload_bytes("sound", "rot", files) == ["OK", "OK"]
    expect published("rot", "shard-001", 2) == files[1].utf8()
  })
}

// Reading takes no time in a scene, so slow syncs stand in for a large run.
test "a sender that comes back alone waits for as long as it takes to publish its run" {
  with_server(() => {
    expect ask("setup", "CREATE rot 1 1") == "OK"
    send_and_shut_down(trees())
    change("shard-001_R1.fastq", "@ash", "@osh")
    start([])
    expect_held_up_by("shard-001_R1.fastq", trees())
    change("shard-001_R1.fastq", "@osh", "@ash")

    set_disk_fault(:slow(25s))
    since = scenarios.checkpoint()
    reply = scenarios.write_bytes("back", "SEND rot {each(1, 2)}\n", 5m)
    expect reply.bytes().starts_with("OK ")
    expect scenarios.checkpoint().at - since.at > 70_000
    set_disk_fault(:ok)
    finish_run()
  })
}
