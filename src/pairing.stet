// Pairs the records of two files by name.
//
// Each step depends only on `misses` and the next `look_ahead + 1` records of each file, and isn't
// taken until the records that it depends on have arrived. That's why timing, chunk sizes and
// restarts can't change the result.
import ./fastq { Record }
import ./sides { Both, Side }

pub type LookAhead = Int where 1 <= it <= 10_000

pub type Pair { pub readonly first: Record, pub readonly second: Record }
  claim @first.name() == @second.name()

pub type Step =
  | paired(Pair)
  | unpaired(side: Side, record: Record)
  | needs(Side)  // No step can be taken until more of this file arrives.
  | finished

// The records of one file that have arrived and haven't been placed.
type Window { records: Deque<Record> = Deque(), has_ended: Bool = false }

pub type Pairer {
  look_ahead: LookAhead,
  pub readonly misses: Size,  // How many records have gone unpaired since the last pair.
  windows: Both<Window>,
}

// To carry on where another pairer stopped, pass its `misses`, and add what it hadn't placed.
pub fn Pairer.new(look_ahead: LookAhead, misses: Size = 0) -> Pairer {
  Pairer { look_ahead, misses, windows: Both { first: Window {}, second: Window {} } }
}

pub fn Pairer.add(edit self, side: Side, take record: Record) {
  @windows.at(side).records.push_back(record)
}

pub fn Pairer.end_file(edit self, side: Side) { @windows.at(side).has_ended = true }

// Places the next record or pair, or says why it can't.
pub fn Pairer.step(edit self) -> Step {
  match @choose() {
    :pair => {
      @misses = 0
      :paired(Pair { first: @take_next(:first), second: @take_next(:second) })
    }
    :skip(side) => {
      @misses += 1
      :unpaired(side, @take_next(side))
    }
    :wait_for(side) => :needs(side)
    :finish => :finished
  }
}

fn Pairer.take_next(edit self, side: Side) -> Record {
  @windows.at(side).records.pop_front() else panic("only a record that has arrived is placed")
}

type Choice = pair | skip(Side) | wait_for(Side) | finish

fn Pairer.choose(self) -> Choice {
  Both { first, second } = @windows
  if first.is_short_of(1) { return :wait_for(:first) }
  if second.is_short_of(1) { return :wait_for(:second) }
  if first.records.is_empty() {
    return if second.records.is_empty() { :finish } else { :skip(:second) }
  }

  if second.records.is_empty() { return :skip(:first) }
  if first.has_name_at(0, second.records[0]) { return :pair }

  if first.is_short_of(@look_ahead + 1) { return :wait_for(:first) }
  if second.is_short_of(@look_ahead + 1) { return :wait_for(:second) }

  // The files are in the same order. So if one file's next record is further on in the other, the
  // records that come before it there have no partners.
  for distance in 1..=@look_ahead {
    if first.has_name_at(distance, second.records[0]) { return :skip(:first) }
    if second.has_name_at(distance, first.records[0]) { return :skip(:second) }
  }

  :skip(side_to_search(@misses, @look_ahead))
}

// When no partner is in sight, either file may be the one with a long gap. So the files take turns
// at being skipped, for twice as long each time, which sooner or later brings them back in step.
fn side_to_search(misses: Size, look_ahead: LookAhead) -> Side {
  var side = Side.first, left: Int = misses, turn: Int = look_ahead
  while left >= turn {
    left -= turn
    turn *= 2
    side = side.other()
  }

  side
}

fn Window.is_short_of(self, count: Int) -> Bool { not @has_ended and @records.size < count }

fn Window.has_name_at(self, index: Size, wanted: Record) -> Bool {
  index < @records.size and @records[index].name() == wanted.name()
}
