// Fills the files of a run called "oak", for the tests that use a fake disk and no server.
import ./fastq { Record }
import ./layout { Folders }
import ./pairing { Pairer }
import ./shards { Output }
import ./sides { Side }
import ./tallies { Tally }

pub fn oak() -> Folders { Folders("out", "oak") }

pub fn text_of(name: Str, side: Side) -> Text { "@{name}/{side.number}\nA\n+\nI\n" }

pub fn record(name: Str, side: Side) -> Record {
  var parser = fastq.Parser(side, fastq.Position {})
  parser.feed(text_of(name, side)).records[0]
}

pub fn add_pairs(edit output: Output, names: [Str]) {
  var pairer = Pairer(1)
  for name in names {
    for side in Side.all { pairer.add(side, record(name, side)) }
    :paired(pair) = pairer.step() else panic("the names are the same")
    output.add_pair(pair)
  }
}

pub fn started(tally: Tally) -> Output {
  output = Output(tally)
  output.prepare_files(oak())
  output
}
