// Asks for gzipped shards.
import gzip
import server/scenarios { close, read_file_bytes, set_disk_fault, start, wait, write_file }
import ./client { ask, exchange, send_ends, send_without_ends, upload_bytes }
import ./samples { gzipped_trees, tree_shards, trees }
import ./scenes { with_run }

with scenarios

fn packed_files(run: Str) -> List<List<u8>> {
  tree_shards().filter_map(((name, _)) => read_file_bytes("out/shards/{run}/{name}.gz"))
}

// Nothing else may be left of the run.
fn expect_packed_trees() {
  paths = scenarios.main_host().edit_disk(disk => disk.files.keys())
  expect paths.filter(path => path.contains("oak")).sorted()
    == tree_shards().map(((name, _)) => "out/shards/oak/{name}.gz")
  for i, file in packed_files("oak") {
    expect gzip.decompress(file, max_output: 1_000) == tree_shards()[i].1
  }

  expect client.checksum(packed_files("oak").join([])) == "d61b76fa"
}

test "gzip is one of a run's settings" {
  with_run("2 10 gzip", () => {
    scenarios.power_loss()
    start([])
    expect ask("plain", "CREATE oak 2 10") == "ERR exists"
    expect exchange("same", "CREATE oak 2 10 gzip\nCREATE elm 2 10\n") == "OK\nOK"
    expect ask("same", "CREATE elm 2 10 gzip") == "ERR exists"
  })
}

test "the same reads give the same packed files, whatever is sent and whenever" {
  with_run("2 10 gzip", () => {
    expect upload_bytes("plain", "oak", trees()) == ["OK", "OK"]
    expect_packed_trees()

    scenarios.move_clock(25h)
    expect ask("later", "CREATE elm 2 10 gzip") == "OK"
    expect upload_bytes("gzipped", "elm", gzipped_trees()) == ["OK", "OK"]
    expect packed_files("elm") == packed_files("oak")
  })
}

test "whatever fails, the same packed files are published, and nothing else is left" {
  with_run("2 10 gzip", () => {
    replies = simulate(() => upload_bytes("first", "oak", trees(), 100))
    if replies.has("OK") { expect_packed_trees() }
    expect packed_files("oak").size is 0 | 6

    expect upload_bytes("second", "oak", trees()) == ["OK", "OK"]
    scenarios.power_loss()
    expect_packed_trees()
  })
}

test "a plain file that has changed, or a stray one, holds up the packed files" {
  (name, sound) = tree_shards()[0]
  path = "out/shards/.oak/{name}{each("", ".copy")}"
  with_run("2 10 gzip", () => {
    send_without_ends("oak", trees())
    scenarios.send_sigterm()
    saved = scenarios.read_file(path)
    write_file(path, (saved else sound).replace("ACGT", "TCGT"))
    start([])
    since = scenarios.checkpoint()
    expect upload_bytes("damaged", "oak", trees()) == ["ERR down", "ERR down"]
    expect since.was_logged(name) and packed_files("oak").is_empty()

    if saved is none { scenarios.remove_file(path) } else { write_file(path, sound) }
    expect upload_bytes("sound", "oak", trees()) == ["OK", "OK"]
    expect_packed_trees()
  })
}

test "a packed file that changes before it's published is made again at the next try" {
  path = "out/shards/.oak/packed/shard-001_R1.fastq.gz"
  with_run("2 10 gzip", () => {
    send_without_ends("oak", trees())
    set_disk_fault(:slow(200ms))
    since = scenarios.checkpoint()
    send_ends(trees())
    scenarios.wait_for(10s, () => read_file_bytes(path.replace("R1", "R2")) is not none)
    var packed = read_file_bytes(path) else panic("the first file is packed first")
    packed[4] ^= 1  // That's the header's time, which `gzip -t` wouldn't notice.
    write_file(path, packed)
    expect exchange("1", "") == "ERR down"
    expect since.was_logged("shard-001_R1.fastq.gz") and packed_files("oak").is_empty()

    set_disk_fault(:ok)
    expect upload_bytes("again", "oak", trees()) == ["OK", "OK"]
    expect_packed_trees()
  })
}

// Packing takes no time in a scene, so slow syncs stand in for a large run.
test "a sender whose partner leaves after its END waits for as long as packing takes" {
  with_run("2 10 gzip", () => {
    send_without_ends("oak", trees())
    set_disk_fault(:slow(10s))
    send_ends(trees())
    _ = scenarios.write_bytes("2", "", 30s)
    _ = scenarios.write_bytes("replaces 2", "SEND oak 2\nHELLO\n", 1m)  // This one is hung up on.
    since = scenarios.checkpoint()
    expect scenarios.write_bytes("1", "", 10m).bytes() == "OK\n"
    expect scenarios.checkpoint().at - since.at > 70_000
    set_disk_fault(:ok)
    expect_packed_trees()
  })
}

test "senders that connect again while their run is being packed don't make it start again" {
  path = "out/shards/.oak/packed/shard-001_R1.fastq.gz"
  with_run("2 10 gzip", () => {
    send_without_ends("oak", trees())
    set_disk_fault(:slow(10s))
    send_ends(trees())
    scenarios.wait_for(5m, () => read_file_bytes(path) is not none)
    for _ in 0..3 {
      for connection in ["1", "2"] { close(connection) }
      for i, file in trees() {
        expect ask("{i + 1}", "CREATE oak 2 10 gzip") == "OK"
        expect ask("{i + 1}", "SEND oak {i + 1}") == client.resumes_at(file, file.size)
      }

      send_ends(trees())
      expect scenarios.consistently(15s, () => read_file_bytes(path) is not none)
    }

    set_disk_fault(:ok)
    for connection in ["1", "2"] {
      expect scenarios.write_bytes(connection, "", 1m).bytes() == "OK\n"
    }

    expect_packed_trees()
  })
}
