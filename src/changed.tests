// Resumes runs with other files than the ones that they began with.
import tasks
import server/scenarios { wait }
import ./client { ask, chunk, end, exchange, published, send_start, try_resume, upload_bytes }
import ./samples { file_of }
import ./scenes { interrupt, restart, with_server }

with scenarios

// The run "unbroken" shows what "oak" should give.
fn with_two_runs(look_ahead: Int, scene: fn()) {
  with_server(() => {
    for run in ["oak", "unbroken"] { expect ask("setup", "CREATE {run} 1 {look_ahead}") == "OK" }
    scene()
  })
}

fn abandon(is_restarted: Bool) {
  interrupt(:both_leave)
  wait(2m)  // A sender that was waiting for a reply only counts as gone after its minute alone.
  if is_restarted { restart() }
}

// Returns whether the run was published.
fn expect_right_or_refused(files: [List<u8>]) -> Bool {
  replies = tasks.map_index(2, i => {
    if try_resume("check-{i}", "oak", i + 1, files[i]) is none { return "ERR mismatch" }
    client.send_file("last-{i}", "oak", i + 1, files[i], 20)
  })

  if replies.has("ERR mismatch") {
    expect published("oak", "shard-001", 1) is none
    return false
  }

  expect replies == ["OK", "OK"]
  expect upload_bytes("whole", "unbroken", files) == ["OK", "OK"]
  for stem in ["shard-001", "unpaired"] {
    for number in 1..=2 {
      expect published("oak", stem, number) == published("unbroken", stem, number)
    }
  }

  true
}

const four_names = "ash birch cedar elm"

fn expect_four_pairs(second: List<u8>) {
  files = [file_of(four_names, 1), second]
  if not expect_right_or_refused(files) {
    expect exchange("owner", "DROP oak\nCREATE oak 1 1\n") == "OK\nOK"
    expect upload_bytes("again", "oak", files) == ["OK", "OK"]
  }

  expect ask("status", "STATUS oak") == "OK published 80 {second.size} 4 0 0"
}

test "another sample's file costs no pairs once it has been replaced" {
  with_two_runs(1, () => {
    send_start("oak", 1, file_of(four_names, 1), 40)
    send_start("oak", 2, file_of("yew pine", 2), 39)
    abandon(each(false, true))
    expect_four_pairs(file_of(four_names, 2))
  })
}

test "nor does a damaged gzipped file" {
  sound = samples.from_hex("1f8b0800000000000403015000afff")
    + file_of(four_names, 2)
    + samples.from_hex("eaeff8ed50000000")
  damaged = sound.replace("ash", "asp")
  with_two_runs(1, () => {
    send_start("oak", 1, file_of(four_names, 1), 40)
    send_start("oak", 2, damaged, 95)
    expect exchange("2", chunk(damaged, 95, 103)) == "ERR gzip"
    abandon(each(false, true))
    expect_four_pairs(sound)
  })
}

test "a file resumes once it has been completed, or its malformed record mended" {
  files = [file_of(four_names, 1), file_of("birch cedar elm", 2)]
  (bad, flaw) = each(
    (copy files[1][..50], "cut_off"),
    (files[1].replace("elm/2\nACGT\n+", "elm/2\nACGT\n-"), "separator"),
  )
  with_two_runs(1, () => {
    expect upload_bytes("bad", "oak", [files[0], bad], each(1, 1_000))
      == ["ERR alone", "ERR record 42 {flaw}"]
    if each(false, true) { restart() } else { wait(1s) }
    expect expect_right_or_refused(files)
    expect ask("status", "STATUS oak") == "OK published 80 61 3 1 0"
  })
}

// ## Any change

// Names of several lengths move the records that follow a change.
type Name = ash | birch | cedar | elm | fir | hornbeam
type Names = List<Name> where it.size <= 2
type LookAhead = Int where 1 <= it <= 3

data Source { missing: Names, is_gzipped: Bool }

fn Source.names(self) -> List<Text> {
  Name.all.filter(name => not @missing.has(name)).map(name => "{name}")
}

fn Source.file(self, names: [Text], number: Int) -> List<u8> {
  text = file_of(names.join(" "), number)
  if @is_gzipped { samples.member(text, :stored) } else { text }
}

// Each file gets that many right reads, and then just enough to fill the look-ahead. Any more would
// have a wrong read placed, which SEND's checksum shows.
data Attempt { right_count: RightCount, rests: [Rest; 2], is_restarted: Bool }
type RightCount = Int where 0 <= it <= 4
type Rest = right | wrong([Name; 4]) | right_and_end | wrong_and_end(Names)
type Attempts = List<Attempt> where 1 <= it.size <= 3

fn Attempt.send(self, number: Int, source: Source, look_ahead: Int) {
  (rest, names) = (@rests[number - 1], source.names())
  right = names.first_items(@right_count)
  sent: List<Text> = match rest {
    :right => names.first_items(@right_count + look_ahead + 1)
    :wrong(others) => right + others.first_items(look_ahead + 1).map(name => "{name}")
    :right_and_end => names
    :wrong_and_end(others) => right + others.map(name => "{name}")
  }

  file = source.file(sent, number)
  offset = try_resume("{number}", "oak", number, file) else return
  if offset < file.size { _ = exchange("{number}", chunk(file, offset, file.size)) }
  if rest is :right_and_end | :wrong_and_end(_) { _ = ask("{number}", end(file)) }
}

test "whatever was sent earlier, a run is what its final files give, or one of them is refused" (
  sources: [Source; 2],
  attempts: Attempts,
  look_ahead: LookAhead,
) {
  files = [0, 1].map(i => sources[i].file(sources[i].names(), i + 1))
  was_wrong = attempts.any(it => it.rests.any(rest => rest is :wrong(_) | :wrong_and_end(_)))
  with_two_runs(look_ahead, () => {
    for attempt in attempts {
      for i, source in sources { attempt.send(i + 1, source, look_ahead) }
      abandon(attempt.is_restarted)
    }

    // If two earlier files were both sent to their ends, it's those that were final.
    _ = ask("finish", "SEND oak 1")
    if was_wrong and published("oak", "shard-001", 1) is not none { return }
    expect expect_right_or_refused(files) or was_wrong
  })
}
