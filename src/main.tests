// These tests run the real main on a simulated network, disk and clock.
import tasks
import server/scenarios { power_loss, set_disk_fault, start, write_bytes }

with scenarios

fn with_server(scene: fn()) {
  scenarios.run(main, settings: ["--listen", "127.0.0.1:8090"], scene)
}

// Sends a line on the named connection. Returns the reply, which is empty if there wasn't one.
fn ask(connection: Str, line: Str) -> Text {
  write_bytes(connection, "{line}\n", 10s).bytes().utf8_lossy().trim_end()
}

test "a run keeps its settings, even through a power failure" {
  with_server(() => {
    expect ask("before", "CREATE oak 4 100") == "OK"
    power_loss()
    start([])
    expect ask("same", "CREATE oak 4 100") == "OK"
    expect ask("shards", "CREATE oak 5 100") == "ERR exists"
    expect ask("look-ahead", "CREATE oak 4 101") == "ERR exists"
  })
}

test "when two clients create a run at once with different settings, one is refused" {
  with_server(() => {
    replies = simulate(only: [], () => tasks.map_index(2, i => ask("{i}", "CREATE oak {i + 1} 9")))
    expect replies.sorted() == ["ERR exists", "OK"]
  })
}

test "a run that can't be saved is refused" {
  with_server(() => {
    set_disk_fault(:full)
    expect ask("full", "CREATE oak 4 100") == "ERR down"
    set_disk_fault(:ok)
    expect ask("later", "CREATE oak 5 100") == "OK"
  })
}

test "a bad line closes the connection, and the lines after it aren't run" {
  with_server(() => {
    for i, line in [
      "HELLO",
      "",
      "CREATE ../oak 1 1",
      "CREATE Oak 1 1",
      "CREATE oak 0 1",
      "CREATE oak 257 1",
      "CREATE oak 1 0",
      "CREATE oak 1 10001",
      "CREATE {"a".repeat(300)} 1 1",
    ] {
      reply = write_bytes("{i}", "{line}\nCREATE oak 1 1\n", 5s)
      expect reply.bytes() == "ERR command\n"
      expect reply.is_closed()
    }

    expect ask("good", "CREATE oak 256 10000") == "OK"
  })
}
