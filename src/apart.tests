// Sends files that never get back in step.
import io
import server/scenarios { main_host, power_loss, start }
import ./client { ask, ask_once, exchange, send_up_to, upload_bytes }
import ./samples { records }
import ./scenes { interrupt, with_run }

with scenarios

const save_every = 15_000

// Both files begin with the same reads, and each then has some that have no partners.
fn files_with(pair_count: Size, loner_counts: [Size]) -> List<List<u8>> {
  List.filled_by(2, i => concat([
    records(["@r"]).repeat(pair_count),
    records(["@{i}"]).repeat(loner_counts[i]),
  ]))
}

fn upload_oak(label: Str, files: [List<u8>]) -> List<Text> {
  upload_bytes(label, "oak", files, 10_000)
}

fn expect_apart(files: [List<u8>]) {
  expect upload_oak("apart", files) == ["ERR apart", "ERR apart"]
  expect not main_host().run_function(() => io.exists("out/shards/oak") catch e { panic("{e}") })
  expect ask_once("STATUS oak").starts_with("OK unfinished ")
}

test "a run that's apart is refused at every try, until it's dropped" {
  plain = files_with(5, [1_001, 1_001])
  (settings, files) = each(("1 2", plain), ("1 2 gzip", plain.map(file => samples.member(file))))
  with_run(settings, save_every, () => {
    expect_apart(files)
    expect_apart(files)
    power_loss()
    start([])
    expect_apart(files)

    expect exchange("owner", "DROP oak\nCREATE oak 1 2\n") == "OK\nOK"
    expect upload_oak("right", samples.trees()) == ["OK", "OK"]
  })
}

test "it can be dropped even if its hidden folder has been given its name by hand" {
  with_run("1 2", save_every, () => {
    expect_apart(files_with(0, [1_001, 1_001]))
    main_host()
      .run_function(() => io.rename("out/shards/.oak", "out/shards/oak") catch e { panic("{e}") })
    expect ask("owner", "DROP oak") == "OK"
    expect client.published("oak", "unpaired", 1) is not none
  })
}

test "whatever fails, a run that's apart isn't published" {
  set_time_limit(120s)
  files = files_with(1, [1_001, 1_001])
  with_run("1 2", save_every, () => {
    expect not simulate(() => upload_oak("first", files)).has("OK")
    expect_apart(files)
  })
}

// Each count is at one of the rule's limits, or well past it.
table Pairs | count: Size {
  zero      | 0
  few       | 9_008
  enough    | 9_009
}

table Loners | count: Size {
  allowed    | 1_000
  too_many   | 1_001
  far_more   | 1_500
}

// Both files are sent but for that many tenths of their loners.
data Attempt { left: Tenths, is_crash: Bool }
type Tenths = Int where 0 <= it <= 9
type Attempts = List<Attempt> where it.size <= 2

test "a run is apart just if both files end with enough loners, however it's interrupted" (
  pairs: Pairs,
  loners: [Loners; 2],
  attempts: Attempts,
) {
  counts = loners.map(it => it.count)
  files = files_with(pairs.count, counts)
  with_run("1 2", save_every, () => {
    for attempt in attempts {
      for i, file in files {
        left_size = records(["@0"]).size * counts[i] * attempt.left / 10
        send_up_to("oak", i + 1, file, file.size - left_size)
      }

      interrupt(if attempt.is_crash { :blackout } else { :shutdown })
    }

    if counts.all(count => count > 1_000 and 10 * count > pairs.count + count) {
      expect_apart(files)
    } else {
      expect upload_oak("last", files) == ["OK", "OK"]
      expect ask("status", "STATUS oak").ends_with(" {pairs.count} {counts[0]} {counts[1]}")
    }
  })
}
