import ./fastq

fn records_named(names: [Text]) -> List<Record> {
  var parser = fastq.Parser(:first, fastq.Position {})
  parser.feed(names.map(name => "@{name}\nA\n+\nI\n").join("")).records
}

fn name_of(record: Record) -> Text { record.name().utf8_lossy() }

data Placed { pairs: List<Text> = [], unpaired: Both<List<Text>> = Both { first: [], second: [] } }

// Runs a pairer to its end. Whenever it needs a file, it's given `batch_size` more records.
fn place(first: [Text], second: [Text], look_ahead: LookAhead, batch_size: Int = 1) -> Placed {
  var pairer = Pairer(look_ahead), placed = Placed {}
  var files = Both {
    first: Deque.of(records_named(first)),
    second: Deque.of(records_named(second)),
  }

  loop {
    match pairer.step() {
      :paired(pair) => placed.pairs.push(name_of(pair.first))
      :unpaired(side, record) => placed.unpaired.at(side).push(name_of(record))
      :needs(side) => for _ in 0..batch_size {
        if files.at(side).pop_front() is some(record) {
          pairer.add(side, record)
        } else {
          pairer.end_file(side)
        }
      }
      :finished => return placed
    }
  }
}

// Each letter is a record's name. Returns the pairs, and then each file's unpaired records.
fn place_letters(first: Str, second: Str, look_ahead: LookAhead) -> Text {
  Placed { pairs, unpaired } = place(letters(first), letters(second), look_ahead)
  "{pairs.join("")}|{unpaired.first.join("")}|{unpaired.second.join("")}"
}

fn letters(text: Str) -> List<Text> { text.char_list().map(letter => "{letter}") }

test place_letters {
  "", "", 2         => "||"
  "abc", "abc", 2   => "abc||"
  "abc", "", 2      => "|abc|"
  "", "abc", 2      => "||abc"
  "axyb", "ab", 2   => "ab|xy|"
  "ab", "axyb", 2   => "ab||xy"
  "axyb", "apqb", 2 => "ab|xy|pq"
  "abx", "abpqr", 2 => "ab|x|pqr"
  "ab", "axyzb", 2  => "a|b|xyzb"
  "aab", "ab", 2    => "ab|a|"
  "abc", "bac", 2   => "bc|a|a"
  "bcda", "abcd", 3 => "bcd|a|a"
}

// After long gaps, reads can go unpaired even though both files have them on the same line.
expect place_letters("hijklmnabc", "tuvwxyzabc", 2) == "|hijklmnabc|tuvwxyzabc"

// A repeat can make the files disagree about the order: one has b before a, and one a before b.
expect place_letters("ba", "aba", 2) == "a|b|ba"

// How many records only the first file has, and how many only the second, before a common one.
data Gap { first: GapSize, second: GapSize }
type GapSize = Int where 0 <= it <= 3

test "if no gap is longer than the look-ahead, every read with a partner is paired" (
  gaps: List<Gap>,
) {
  var files = Both { first: List<Text>(), second: List<Text>() }, expected = Placed {}
  for i, gap in gaps {
    for (side, size) in [(Side.first, gap.first), (Side.second, gap.second)] {
      loners = List.filled_by(size, j => "{side.name}-{i}-{j}")
      files.at(side).append(loners + ["common-{i}"])
      expected.unpaired.at(side).append(loners)
    }

    expected.pairs.push("common-{i}")
  }

  expect place(files.first, files.second, 3) == expected
}

type LongGapSize = Int where 1 <= it <= 200
type SmallLookAhead = Int where 1 <= it <= 4

test "files that are alike after a gap in one of them get back in step, however long it is" (
  side: Side,
  gap_size: LongGapSize,
  look_ahead: SmallLookAhead,
) {
  common = List.filled_by(4 * gap_size + 10, i => "common-{i}")
  var files = Both { first: common, second: common }
  files.at(side) = List.filled_by(gap_size, i => "loner-{i}") + common

  placed = place(files.first, files.second, look_ahead)
  lost = common.size - placed.pairs.size
  expect lost <= 4 * gap_size and placed.pairs == common[lost..]
}

// With so few names, they often repeat and come in different orders.
type Name = a | b | c | d | e

test "every record is placed once, however the files arrive" (
  first_names: List<Name>,
  second_names: List<Name>,
  look_ahead: SmallLookAhead,
) {
  first = first_names.map(name => "{name.name}")
  second = second_names.map(name => "{name.name}")
  placed = place(first, second, look_ahead)
  expect (placed.pairs + placed.unpaired.first).sorted() == first.sorted()
  expect (placed.pairs + placed.unpaired.second).sorted() == second.sorted()
  for batch_size in [2, 5, 1_000] {
    expect place(first, second, look_ahead, batch_size) == placed
  }
}

// Two sorted files never disagree about the order.
test "names that repeat cost no pairs, as long as the files agree about the order" (
  first_names: List<Name>,
  second_names: List<Name>,
) {
  first = first_names.map(name => "{name.name}").sorted()
  second = second_names.map(name => "{name.name}").sorted()
  Placed { unpaired, .. } = place(first, second, 10_000)
  expect not unpaired.first.any(name => unpaired.second.has(name))
}
