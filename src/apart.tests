// Sends files that never get back in step.
import io
import server/scenarios { main_host, power_loss, start }
import ./client { ask, exchange, published, records, upload_bytes }
import ./main
import ./samples

with scenarios

fn with_run(settings: Str, scene: fn()) {
  options = ["--listen", "127.0.0.1:8090", "--data", "out", "--save-every", "15000"]
  scenarios.run(main.main, settings: options, () => {
    expect ask("setup", "CREATE oak {settings}") == "OK"
    scene()
  })
}

// Both files begin with the same reads, and each then has some that have no partners.
fn files_with(pair_count: Size, loner_counts: [Size]) -> List<List<u8>> {
  List.filled_by(2, i => concat([
    records(["@r"]).repeat(pair_count),
    records(["@{i}"]).repeat(loner_counts[i]),
  ]))
}

fn upload(label: Str, files: [List<u8>]) -> List<Text> { upload_bytes(label, "oak", files, 10_000) }

fn expect_apart(files: [List<u8>]) {
  expect upload("apart", files) == ["ERR apart", "ERR apart"]
  expect not main_host().run_function(() => io.exists("out/shards/oak") catch e { panic("{e}") })
  expect ask("status", "STATUS oak").starts_with("OK unfinished ")
  scenarios.close("status")
}

test "a run that's apart is refused at every try, until it's dropped" {
  plain = files_with(5, [1_001, 1_001])
  (settings, files) = each(("1 2", plain), ("1 2 gzip", plain.map(file => samples.member(file))))
  with_run(settings, () => {
    expect_apart(files)
    expect_apart(files)
    power_loss()
    start([])
    expect_apart(files)

    expect exchange("owner", "DROP oak\nCREATE oak 1 2\n") == "OK\nOK"
    expect upload("right", samples.trees()) == ["OK", "OK"]
  })
}
