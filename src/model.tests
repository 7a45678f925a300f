// Compares the whole server with a plain model, on generated files and interruptions.
import server/scenarios
import ./client { ask, chunk, end, exchange, published, resume, upload_bytes }
import ./samples { Packing }
import ./scenes { Interruption, interrupt, with_run }

with scenarios

// ## The model

data Read { name: Text, text: Text }

// What a run should publish from one of its files.
data Expected { shards: List<Text>, unpaired: List<Text> = [] }

// This follows README.md's description of pairing, with both files in hand.
fn model(first: [Read], second: [Read], shard_count: Int, look_ahead: Int) -> List<Expected> {
  var files = [first, second], pair_count = 0, misses = 0
  var expected = List.filled(2, Expected { shards: List.filled(shard_count, "") })
  while files.any(file => not file.is_empty()) {
    if file_to_skip(files[0], files[1], look_ahead, misses) is some(skipped) {
      expected[skipped].unpaired.push(files[skipped][0].text)
      files[skipped] = files[skipped][1..]
      misses += 1
    } else {
      for i in 0..2 {
        expected[i].shards[pair_count % shard_count].add(files[i][0].text)
        files[i] = files[i][1..]
      }

      (pair_count, misses) = (pair_count + 1, 0)
    }
  }

  expected
}

// Returns none if the next two reads are a pair.
fn file_to_skip(first: [Read], second: [Read], look_ahead: Int, misses: Int) -> Int? {
  if second.is_empty() { return 0 }
  if first.is_empty() { return 1 }
  if first[0].name == second[0].name { return none }
  match (
    first.first_items(look_ahead + 1).find_where(it => it.name == second[0].name),
    second.first_items(look_ahead + 1).find_where(it => it.name == first[0].name),
  ) {
    (some(in_first), some(in_second)) => if in_first <= in_second { 0 } else { 1 }
    (some(_), none) => 0
    (none, some(_)) => 1
    (none, none) => ((misses / look_ahead + 1).to_radix(2, 1).size - 1) % 2
  }
}

// ## Generated files

// Some fragments in a row, whose reads are in both files or in just one. Each stretch numbers its
// names from 0, so names repeat and get out of order, and one may be the start of another.
data Stretch { tile: Tile, size: StretchSize, kept_in: KeptIn, layouts: [Layout; 2] }
type Tile = a | b | c | d | e
type StretchSize = Int where 1 <= it <= 25
type KeptIn = both | first | second
type Stretches = List<Stretch> where it.size <= 40

data Layout { suffix: Suffix, length: Length, line_break: LineBreak, before: BlankLines }
type Suffix = bare | slash | space | tab
type Length = Int where 0 <= it <= 12

table LineBreak | text: Str {
  lf            | "\n"
  cr_lf         | "\r\n"
}

table BlankLines | text: Str {
  zero           | ""
  lf             | "\n"
  mixed          | "\r\n\n\r\n"
}

// A file ends with its last record's line break, without all or half of that, or with blank lines.
type Ending = whole | no_line_break | no_line_feed | blank_lines | half_a_blank_line

data File {
  text: Text = "",
  gzipped: List<u8>? = none,
  reads: List<Read> = [],
  spans: List<(Int, Int)> = [],  // Where each record starts and ends.
}

fn File.sent(self) -> List<u8> { @gzipped else copy @text.bytes }

// Each member but the last has that many bytes of the text, if there are so many left.
data Gzip { member_sizes: MemberSizes, packing: Packing, has_padding: Bool }
type MemberSizes = List<u8> where it.size <= 3

fn Gzip.pack(self, text: [u8]) -> List<u8> {
  var file = List<u8>(), rest = text
  for size in @member_sizes {
    first = rest.first_items(size)
    file.append(samples.member(first, @packing))
    rest = rest[first.size..]
  }

  concat([file, samples.member(rest, @packing), if @has_padding { "\n" } else { "" }])
}

fn make_file(stretches: [Stretch], number: Int, ending: Ending, gzip: Gzip?) -> File {
  var file = File {}
  for stretch in stretches {
    if stretch.kept_in == [KeptIn.second, :first][number - 1] { continue }
    for i in 0..stretch.size {
      file.add("M7:{stretch.tile}:{i}", number, stretch.layouts[number - 1])
    }
  }

  match ending {
    :whole => {}
    :no_line_break => file.cut_line_break(if file.text.ends_with("\r\n") { 2 } else { 1 })
    :no_line_feed => file.cut_line_break(1)
    :blank_lines => file.text.add("\n\r\n")
    :half_a_blank_line => file.text.add("\r")
  }

  file.gzipped = gzip.map(it => it.pack(file.text))
  file
}

// A note in the header tells two reads with the same name apart.
fn File.add(edit self, name: Str, number: Int, layout: Layout) {
  header = match layout.suffix {
    :bare => "@{name}"
    :slash => "@{name}/{number}"
    :space => "@{name} {number}:{@reads.size}"
    :tab => "@{name}/{number}\t{@reads.size}"
  }

  lines: List<Text> = [header, "A".repeat(layout.length), "+", "@".repeat(layout.length), ""]
  text = lines.join(layout.line_break.text)
  @text.add(layout.before.text)
  @spans.push((@text.size, @text.size + text.size))
  @text.add(text)
  @reads.push(Read { name, text })
}

// The server should then give the last record a line feed.
fn File.cut_line_break(edit self, size: Int) {
  (from, to) = @spans.pop() else return
  @text.truncate(to - size)
  @spans.push((from, to - size))
  @reads[@reads.size - 1].text = "{@text[from..]}\n"
}

// ## Generated interruptions

// How much more of each file is sent, before the upload is cut off.
data Attempt { amounts: [Amount; 2], cut: Interruption }
type Amount = bytes(u8) | share(u8) | all_but(Small) | all | all_and_end
type Attempts = List<Attempt> where it.size <= 4
type Small = Int where 1 <= it <= 3

// The chunk gets no reply if its file is ahead, and nor does END until both files have ended.
fn send_some(connection: Str, number: Int, file: File, amount: Amount) {
  sent = file.sent()
  offset = resume(connection, "oak", number, sent)
  if file.gzipped is none {
    expect not file.spans.any(((from, to)) => from < offset < to)
  }

  left = sent.size - offset
  reached = offset + match amount {
    :bytes(size) => min(Int(size), left)
    :share(share) => left * share / 256
    :all_but(size) => max(left - size, 0)
    :all | :all_and_end => left
  }

  if reached > offset {
    reply = exchange(connection, chunk(sent, offset, reached))
    if reply == "" { return }
    expect reply == "OK {reached}"
  }

  if amount is :all_and_end {
    reply = ask(connection, end(sent))
    expect reply == if published("oak", "unpaired", 1) is none { "" } else { "OK" }
  }
}

data Setup { shard_count: Small, look_ahead: LookAhead, saves: Saves }
type LookAhead = Int where 1 <= it <= 30

table Saves | interval: Int {
  always    | 1
  often     | 300
  rarely    | 1 << 20
}

fn compare(files: [File], setup: Setup, attempts: [Attempt]) {
  with_run("{setup.shard_count} {setup.look_ahead}", setup.saves.interval, () => {
    for index, attempt in attempts {
      connections = ["{index}-1", "{index}-2"]
      for i in 0..2 {
        send_some(connections[i], i + 1, files[i], attempt.amounts[i])
      }

      interrupt(attempt.cut, connections)
    }

    expect upload_bytes("last", "oak", files.map(file => file.sent()), chunk_size: 50)
      == ["OK", "OK"]
    expected = model(files[0].reads, files[1].reads, setup.shard_count, setup.look_ahead)
    for i, half in expected {
      expect published("oak", "unpaired", i + 1) == half.unpaired.join("")
      for shard, text in half.shards {
        expect published("oak", "shard-00{shard + 1}", i + 1) == text
      }
    }

    unpaired = expected.map(half => half.unpaired.size)
    sizes = "{files[0].sent().size} {files[1].sent().size}"
    counts = "{files[0].reads.size - unpaired[0]} {unpaired[0]} {unpaired[1]}"
    expect ask("status", "STATUS oak") == "OK published {sizes} {counts}"
  })
}

test "however an upload is interrupted, the server publishes what the model does" (
  stretches: Stretches,
  endings: [Ending; 2],
  setup: Setup,
  attempts: Attempts,
) {
  compare(
    [make_file(stretches, 1, endings[0], none), make_file(stretches, 2, endings[1], none)],
    setup,
    attempts,
  )
}

test "it's the same if either file is gzipped" (
  stretches: Stretches,
  endings: [Ending; 2],
  gzips: [Gzip?; 2],
  setup: Setup,
  attempts: Attempts,
) {
  compare([0, 1].map(i => make_file(stretches, i + 1, endings[i], gzips[i])), setup, attempts)
}

test "an upload may be cut off in any way at the very end of a file, however that ends" {
  layout = Layout { suffix: :slash, length: 2, line_break: :cr_lf, before: :mixed }
  stretches = [
    Stretch { tile: :a, size: 2, kept_in: :both, layouts: [layout; 2] },
    Stretch { tile: :b, size: 2, kept_in: :second, layouts: [layout; 2] },
  ]
  ending = each(Ending.all)
  amount = each(Amount.all_but(1), Amount.all, Amount.all_and_end)
  gzip: Gzip? = each(none, Gzip { member_sizes: [], packing: :fast, has_padding: false })
  compare(
    [make_file(stretches, 1, ending, gzip), make_file(stretches, 2, ending, gzip)],
    Setup { shard_count: 2, look_ahead: 1, saves: :always },
    [Attempt { amounts: [amount, :all_but(1)], cut: each(Interruption.all) }],
  )
}

// The gap makes the pairing wait for the shorter file's END, which is then saved ahead of its
// reads.
test "the two ENDs and the last reads may be saved in different tries" {
  layout = Layout { suffix: :slash, length: 12, line_break: :lf, before: :zero }
  stretches = [
    Stretch { tile: :a, size: 1, kept_in: each(KeptIn.first, KeptIn.second), layouts: [layout; 2] },
    Stretch { tile: :b, size: 6, kept_in: :both, layouts: [layout; 2] },
  ]
  gzip: Gzip? = each(none, Gzip { member_sizes: [], packing: :fast, has_padding: false })
  amounts = [Amount.all, Amount.all_and_end]
  cuts = [Interruption.crash, Interruption.shutdown]
  compare(
    [1, 2].map(number => make_file(stretches, number, :whole, gzip)),
    Setup { shard_count: 1, look_ahead: 6, saves: :often },
    List.filled_by(2, _ => Attempt { amounts: [each(amounts), each(amounts)], cut: each(cuts) }),
  )
}
