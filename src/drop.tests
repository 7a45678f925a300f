// Drops runs, and uses their names again.
import io
import tasks
import server/scenarios {
  close, main_host, power_loss, read_file, set_disk_fault, start, wait, write_file,
}
import ./client {
  ask, ask_once, chunk, end, exchange, expect_trees, published, send_ends, send_without_ends,
  upload, upload_bytes,
}
import ./samples { gzipped_trees, records, tree_shards, trees }
import ./scenes { interrupt, with_server }

with scenarios

// Creates the run, and leaves the connections "1" and "2" open.
fn begin_run(run: Str, files: [List<u8>], settings: Str = "2 10") {
  expect ask_once("CREATE {run} {settings}") == "OK"
  send_without_ends(run, files)
}

fn leave_halfway(run: Str) {
  begin_run(run, trees())
  interrupt(:shutdown)
  expect ask_once("STATUS {run}") == "OK unfinished 19 19"
}

fn publish_trees(run: Str) {
  expect ask_once("CREATE {run} 2 10") == "OK"
  expect upload_bytes("trees", run, trees()) == ["OK", "OK"]
  expect_trees(run)
}

// Makes a new run "oak", with other settings and other reads than the trees.
fn publish_fir() {
  files = [records(["@fir/1"]), records(["@fir/2"])]
  expect ask_once("CREATE oak 1 10") == "OK"
  for number in 1..=2 { expect ask_once("SEND oak {number}") == "OK 0 00000000" }
  expect upload("fir", "oak", files) == ["OK", "OK"]
  expect ask_once("STATUS oak") == "OK published 19 19 1 0 0"
  expect names_in("out/shards/oak").size == 4
  for i, file in files {
    expect published("oak", "shard-001", i + 1) == file
    expect published("oak", "unpaired", i + 1) == ""
  }
}

fn names_in(folder: Path) -> List<Text> {
  main_host().run_function(() => io.list_names(folder) catch e { panic("{e}") })
}

fn remove_by_hand(folder: Path) {
  main_host().run_function(() => io.remove_tree(folder) catch e { panic("{e}") })
}

test "a dropped run is unknown, and its name can have other settings" {
  with_server(() => {
    for line in ["CREATE oak 2 10", "DROP oak", "CREATE oak 3 5 gzip", "DROP oak"] {
      expect ask("owner", line) == "OK"
    }

    for line in ["STATUS oak", "SEND oak 1", "DROP oak"] { expect ask_once(line) == "ERR unknown" }
  })
}

test "a dropped run leaves nothing, even after a power failure" {
  with_server(() => {
    leave_halfway("oak")
    expect ask_once("DROP oak") == "OK"
    expect names_in("out/shards") == []
    power_loss()
    start([])
    expect ask_once("STATUS oak") == "ERR unknown"
    expect names_in("out/shards") == []
    publish_fir()
  })
}

test "after a DROP, a plain file may follow a gzipped one, or the reverse" {
  (dropped, sent) = each((trees(), gzipped_trees()), (gzipped_trees(), trees()))
  with_server(() => {
    begin_run("oak", dropped)
    interrupt(:shutdown)
    expect ask_once("DROP oak") == "OK"
    expect names_in("out/shards") == []
    begin_run("oak", sent)
    expect upload_bytes("rest", "oak", sent) == ["OK", "OK"]
    expect_trees("oak")
  })
}

test "a published run isn't dropped, even once its folder has gone" {
  with_server(() => {
    publish_trees("oak")
    expect ask_once("DROP oak") == "ERR published"
    expect_trees("oak")
    remove_by_hand("out/shards/oak")
    expect ask_once("DROP oak") == "ERR published"
    expect ask_once("STATUS oak") == "OK published 80 59 3 1 0"
  })
}

test "a run is dropped even if its folder has been removed or changed" {
  with_server(() => {
    for run in ["oak", "elm"] { leave_halfway(run) }
    remove_by_hand("out/shards/.oak")
    write_file("out/shards/.elm/shard-001_R1.fastq", records(["@osh/1"]))
    write_file("out/shards/.elm/{each("notes.txt", "mine/notes.txt")}", "not a shard")
    for run in ["oak", "elm"] { expect ask_once("DROP {run}") == "OK" }
    expect names_in("out/shards") == []
    for run in ["oak", "elm"] { publish_trees(run) }
  })
}

test "a malformed DROP, or one that follows SEND, drops nothing" {
  with_server(() => {
    leave_halfway("oak")
    for line in ["DROP", "DROP ", "DROP .", "DROP oak 1", "DROP ../oak", "DROP Oak"] {
      expect ask_once(line) == "ERR command"
    }

    expect ask("sender", "SEND oak 1") == client.resumes_at(trees()[0], 19)
    expect ask("sender", "DROP oak") == "ERR command"
    expect ask_once("STATUS oak") == "OK unfinished 19 19"
  })
}

// This runs many times, with a crash, a power failure, a full disk or a failed sync at each write.
test "whatever fails, a DROP's OK is final, another DROP finishes the job, and other runs resume" {
  with_server(() => {
    for run in ["oak", "oak-2"] { leave_halfway(run) }
    if simulate(() => ask_once("DROP oak")) != "OK" {
      is_gone = ask_once("STATUS oak") == "ERR unknown"
      expect ask_once("DROP oak") == if is_gone { "ERR unknown" } else { "OK" }
    }

    power_loss()
    start([])
    expect ask_once("STATUS oak") == "ERR unknown"
    expect names_in("out/shards") == [".oak-2"]
    expect ask_once("STATUS oak-2") == "OK unfinished 19 19"
    publish_trees("oak-2")
    publish_fir()
  })
}

test "a run whose folder can't be removed is kept, so that DROP can be tried again" {
  with_server(() => {
    leave_halfway("oak")
    main_host().edit_disk(disk => disk.denied.push("out/shards/.oak"))
    since = scenarios.checkpoint()
    expect ask_once("DROP oak") == "ERR down"
    expect since.was_logged("can't drop run")
    main_host().edit_disk(disk => disk.denied.clear())
    expect ask_once("DROP oak") == "OK"
    expect names_in("out/shards") == []
  })
}

test "a DROP frees a full disk" {
  with_server(() => {
    leave_halfway("oak")
    main_host().edit_disk(disk => { disk.free_bytes = 0 })
    expect upload_bytes("full", "oak", trees()) == ["ERR down", "ERR down"]
    expect ask_once("DROP oak") == "OK"
    expect names_in("out/shards") == []
  })
}

test "a run can be dropped while 32 others are being uploaded" {
  with_server(() => {
    for i in 0..32 {
      expect exchange("{i}", "CREATE run-{i} 1 1\nSEND run-{i} 1\n") == "OK\nOK 0 00000000"
    }

    expect exchange("owner", "CREATE oak 1 1\nDROP oak\nSTATUS oak\n") == "OK\nOK\nERR unknown"
  })
}

test "however publishing is interrupted, a run is dropped just if its folder hasn't appeared" {
  set_time_limit(120s)
  settings = each("2 10", "2 10 gzip")
  with_server(() => {
    begin_run("oak", trees(), settings)
    _ = simulate(() => tasks.map_index(2, i => ask("{i + 1}", end(trees()[i]))))
    interrupt(:shutdown)
    if names_in("out/shards").has("oak") {
      expect ask_once("DROP oak") == "ERR published"
      expect ask_once("STATUS oak") == "OK published 80 59 3 1 0"
      expect names_in("out/shards") == ["oak"] and names_in("out/shards/oak").size == 6
    } else {
      expect ask_once("DROP oak") == "OK"
      expect names_in("out/shards") == []
    }
  })
}

test "a folder that's in the way doesn't make a run published, and outlasts its DROP" {
  with_server(() => {
    // These have the run's names and sizes.
    others = tree_shards().map(((name, text)) => ("out/shards/oak/{name}", text.replace("A", "T")))
    for (path, text) in others { write_file(path, text) }
    expect ask_once("CREATE oak {each("2 10", "2 10 gzip")}") == "OK"
    expect upload_bytes("blocked", "oak", trees()) == ["ERR down", "ERR down"]
    if each(false, true) { remove_by_hand("out/shards/.oak") }

    expect ask_once("DROP oak") == "OK"
    expect names_in("out/shards") == ["oak"]
    for (path, text) in others { expect read_file(path) == text }
  })
}

test "a DROP stops the run's senders, whether they're waiting or not, and nobody else" {
  with_server(() => {
    expect exchange("other", "CREATE oak-2 2 10\nSEND oak-2 1\n") == "OK\nOK 0 00000000"
    begin_run("oak", trees())
    expect ask("1", end(trees()[0])) == ""
    expect ask_once("DROP oak") == "OK"
    expect exchange("1", "") == "ERR unknown"
    expect ask("2", end(trees()[1])) == "ERR unknown"
    expect exchange("other", chunk(trees()[0], 0, 19)) == "OK 19"
    interrupt(:shutdown)
    expect names_in("out/shards") == [".oak-2"]
  })
}

test "a dropped run's senders never reach the next run of that name" {
  with_server(() => {
    expect exchange("replaced", "CREATE oak 1 10\nSEND oak 1\n") == "OK\nOK 0 00000000"
    for number in 1..=2 {
      expect ask("old-{number}", "SEND oak {number}") == "OK 0 00000000"
    }

    fir = records(["@fir/2"])
    expect exchange("old-2", chunk(fir, 0, 19)) == "OK 19"

    expect exchange("new", "DROP oak\nCREATE oak 1 10\nSEND oak 1\n") == "OK\nOK\nOK 0 00000000"
    for connection in ["replaced", "old-1"] {
      expect exchange(connection, chunk(trees()[0], 0, 19)) == "ERR unknown"
    }

    publish_fir()
    expect ask("old-2", end(fir)) == "ERR unknown"
  })
}

// Slow syncs spread the last save, the packing and the publishing over about two seconds.
test "a DROP that follows both ENDs either stops the run or lets it be published, and all agree" {
  settings = each("2 10", "2 10 gzip")
  with_server(() => {
    var outcomes = Set<Text>()
    for step in 0..30 {
      run = "oak-{step}"
      begin_run(run, trees(), settings)
      set_disk_fault(:slow(100ms))
      send_ends(trees(), pause: 1ms)
      wait(100ms * step)
      outcome = ask_once("DROP {run}")
      set_disk_fault(:ok)

      replies = ["1", "2"].map(connection => exchange(connection, ""))
      left = names_in("out/shards").filter(name => name.ends_with(run))
      if outcome == "OK" {
        expect replies == ["ERR unknown", "ERR unknown"] and left == []
      } else {
        expect replies == ["OK", "OK"] and left == [run]
      }

      outcomes.add(outcome)
      for connection in ["1", "2"] { close(connection) }
    }

    expect outcomes.keys() == ["OK", "ERR published"]
  })
}

test "a DROP isn't lost if the senders leave at the same time" {
  with_server(() => {
    begin_run("oak", trees())
    set_disk_fault(:slow(100ms))
    for connection in ["1", "2"] { close(connection) }
    wait(100ms * each(0..6))
    expect ask_once("DROP oak") == "OK"
    expect names_in("out/shards") == []
  })
}

test "of two DROPs at once, just one gets OK" {
  with_server(() => {
    begin_run("oak", trees())
    replies = simulate(only: [], () => tasks.map_index(2, i => ask("owner-{i}", "DROP oak")))
    expect replies.sorted() == ["ERR busy", "OK"] or replies.sorted() == ["ERR unknown", "OK"]
    publish_fir()
  })
}

test "whatever fails while an upload is started over, none of its reads reach the new run" {
  with_server(() => {
    begin_run("oak", gzipped_trees())
    replies = simulate(() => exchange("owner", "DROP oak\nCREATE oak 1 10\nSEND oak 1\n"))
    power_loss()
    start([])
    if not replies.starts_with("OK") and ask_once("STATUS oak") != "ERR unknown" {
      expect ask_once("DROP oak") == "OK"
    }

    publish_fir()
  })
}

test "a run that's resumed after a failed DROP is published whole, or not at all" {
  with_server(() => {
    leave_halfway("oak")
    _ = simulate(() => ask_once("DROP oak"))
    if upload_bytes("rest", "oak", trees()).has("OK") or names_in("out/shards").has("oak") {
      expect_trees("oak")
    }
  })
}
