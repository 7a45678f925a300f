// Sends files whose headers say which end they're from, as the right half and as the wrong one.
import server/scenarios
import ./client { ask, chunk, exchange, published, send_file, upload }
import ./samples { records }
import ./scenes { with_run }

with scenarios

test "the same file isn't taken as both halves, and the run can still get the right one" {
  with_run("1 3", () => {
    (first, second) = (records(["@ash/1", "@elm/1"]), records(["@ash/2", "@elm/2"]))
    expect upload("twice", "oak", [first, first]) == ["ERR alone", "ERR record 0 mate"]
    expect published("oak", "shard-001", 1) is none

    expect upload("right", "oak", [first, second]) == ["OK", "OK"]
    expect ask("status", "STATUS oak") == "OK published 38 38 2 0 0"
    expect published("oak", "shard-001", 2) == second
  })
}

test "a mark may be in the second word, and a header with both marks is in neither file" {
  (header, number) = each(
    ("@ash 2:N:0:ACGT", 1),
    ("@ash 1:Y:0:ACGT", 2),
    ("@ash/1 2:N:0:A", 1),
    ("@ash/1 2:N:0:A", 2),
  )
  with_run("1 3", () => {
    expect send_file("up", "oak", number, records([header]), 100) == "ERR record 0 mate"
  })
}

test "a later record's mark is checked too, but any other flaw comes first" {
  (rest, refusal) = each(
    ("ACGT\n+\nFFFF\n", "ERR record 19 mate"),
    ("ACGT\n+\nFFFF", "ERR record 19 mate"),
    ("ACGT\n+\nFFF\n", "ERR record 19 quality"),
    ("ACGT\n-\nFFFF\n", "ERR record 19 separator"),
    ("ACGT\n+\nFFF", "ERR record 19 cut_off"),
  )
  chunk_size = each(1, 100)
  with_run("1 3", () => {
    file = "{records(["@ash/1"])}@elm/2\n{rest}"
    files = [file, records(["@ash/2", "@elm/2"])]
    expect upload("up", "oak", files, chunk_size) == [refusal, "ERR alone"]
  })
}

test "records without marks are accepted in either file" {
  archived = records(["@SRR1.1 1 length=4", "@SRR1.2 2 length=4"])
  (first, second, status) = each(
    (archived, archived, "OK published 62 62 2 0 0"),
    (records(["@ash 1:N:0:ACGT"]), records(["@ash 3:N:0:ACGT"]), "OK published 28 28 1 0 0"),
  )
  with_run("1 3", () => {
    expect upload("up", "oak", [first, second]) == ["OK", "OK"]
    expect ask("status", "STATUS oak") == status
  })
}

// Words that have marks, or nearly do, at either end.
data Word { gap: Gap, start: Piece, end: Piece }
type Words = List<Word> where it.size <= 3

table Gap | text: Str {
  space   | " "
  tab     | "\t"
  several | "\t  "
  neither | "\r"
}

table Piece  | text: Str {
  empty      | ""
  slash_1    | "/1"
  slash_2    | "/2"
  slash_3    | "/3"
  kept_1     | "1:N:"
  kept_2     | "2:N:"
  filtered_1 | "1:Y:"
  filtered_2 | "2:Y:"
  short      | "2:N"
  lower_case | "1:n:"
}

fn has_mark(header: Str, number: Int) -> Bool {
  words = header.replace("\t", " ").split(' ').filter(word => not word.is_empty())
  second = words.get(1) else ""
  words[0].ends_with("/{number}")
    or second.starts_with("{number}:N:")
    or second.starts_with("{number}:Y:")
}

test "a record is refused just if it has the other file's mark" (name_end: Piece, words: Words) {
  rest = words.map(word => "{word.gap.text}{word.start.text}{word.end.text}").join("")
  header = "@ash{name_end.text}{rest}"
  file = "{header}\r\nA\r\n+\r\nI\r\n"
  with_run("1 3", () => {
    for number in 1..=2 {
      expect ask("{number}", "SEND oak {number}") == "OK 0 00000000"
      expect exchange("{number}", chunk(file, 0, file.size))
        == if has_mark(header, 3 - number) { "ERR record 0 mate" } else { "OK {file.size}" }
    }
  })
}
