// Pairs the records of two files by name.
//
// Each step depends only on `misses` and the next `look_ahead + 1` records of each file, and isn't
// taken until the records that it depends on have arrived. That's why timing, chunk sizes and
// restarts can't change the result.
import ./fastq { Position, Record }
import ./format
import ./sides { Both, Side }
import ./unbroken { Cursor, Input, Move }

pub type LookAhead = Int where 1 <= it <= 10_000

pub type Pair { pub readonly first: Record, pub readonly second: Record }
  claim @first.name() == @second.name()

pub type Step =
  | paired(Pair)
  | unpaired(side: Side, record: Record)
  | needs(Side)  // No step can be taken until more of this file arrives.
  | finished

// The records of one file that have arrived and haven't been placed.
type Window { records: Deque<Record> = Deque(), has_ended: Bool = false }

pub type Pairer {
  look_ahead: LookAhead,
  pub readonly misses: Size,  // How many records have gone unpaired since the last pair.
  // The end of each file's furthest record that a skip has depended on. It may not be placed yet.
  pub readonly seen: Both<Position>,
  windows: Both<Window>,
}
  claim every method {
    every side: Side {
      if (old self).has_ended(side) { @has_ended(side) }
    }
  }

// To carry on where another pairer stopped, pass its fields, and add what it hadn't placed.
pub fn Pairer.new(
  look_ahead: LookAhead,
  misses: Size = 0,
  seen: Both<Position> = Both { first: Position {}, second: Position {} },
) -> Pairer {
  Pairer { look_ahead, misses, seen, windows: Both { first: Window {}, second: Window {} } }
}

pub fn Pairer.add(edit self, side: Side, take record: Record) {
  claim @pending(side) == (old self).pending(side) + [record]
  claim @pending(side.other()) == (old self).pending(side.other())
  claim every input: Input {
    every cursor: Cursor {
      index = cursor.at(side) + (old self).pending(side).size
      if (old self).is_at(input, cursor) and record.is_in(input.files.at(side), index) {
        @is_at(input, cursor)
      }
    }
  }

  @windows.at(side).records.push_back(record)
}

pub fn Pairer.end_file(edit self, side: Side) { @windows.at(side).has_ended = true }

// Places the next record or pair, or says why it can't.
pub fn Pairer.step(edit self) -> Step {
  // **Exactly once.** What a step places is just what it takes from the front of each file.
  claim (old self).pending(:first) == placed_by(result, :first) + @pending(:first)
  claim (old self).pending(:second) == placed_by(result, :second) + @pending(:second)
  claim if result is :finished {
    every side: Side { @has_ended(side) and @pending(side).size == 0 }
  }

  // **No needless waits.** It only asks for a file that's still coming and isn't far ahead.
  claim if result is :needs(side) { not @has_ended(side) and @pending(side).size <= @look_ahead }

  claim if result is :unpaired(side, _) { (old self).may_skip(side) }
  claim @misses == match result {
    :paired(_) => 0
    :unpaired(_, _) => old @misses + 1
    :needs(_) | :finished => old @misses
  }

  claim every side: Side {
    @seen.at(side).record_count >= (old @seen).at(side).record_count
      and if (old self).choose() is :skip(_, depth) {
        @has_seen((old @windows).at(side), side, depth)
      }
  }

  // **The same steps.** Whatever part of the files it has, it moves as an unbroken upload does.
  claim every input: Input {
    every cursor: Cursor {
      if (old self).is_at(input, cursor) {
        result.is_next(input, cursor) and @is_at(input, result.advance(cursor))
      }
    }
  }

  match @choose() {
    :pair => {
      @misses = 0
      :paired(Pair { first: @take_next(:first), second: @take_next(:second) })
    }
    :skip(side, depth) => {
      @misses += 1
      @seen = Both {
        first: @windows.first.seen_after(depth, @seen.first),
        second: @windows.second.seen_after(depth, @seen.second),
      }

      :unpaired(side, @take_next(side))
    }
    :wait_for(side) => :needs(side)
    :finish => :finished
  }
}

fn Pairer.take_next(edit self, side: Side) -> Record {
  @windows.at(side).records.pop_front() else panic("only a record that has arrived is placed")
}

// A skip depends on each file's records up to the index `depth`.
type Choice = pair | skip(side: Side, depth: Size) | wait_for(Side) | finish

fn Pairer.choose(self) -> Choice {
  claim every input: Input {
    every cursor: Cursor {
      if @is_at(input, cursor) {
        match result {
          :pair => input.next_move(cursor) == Move.pair
          :skip(side, _) => input.next_move(cursor) == Move.skip(side)
          :finish => input.next_move(cursor) is none
          :wait_for(_) => true
        }
      }
    }
  }

  Both { first, second } = @windows
  if first.is_short_of(1) { return :wait_for(:first) }
  if second.is_short_of(1) { return :wait_for(:second) }
  if first.records.is_empty() {
    return if second.records.is_empty() { :finish } else { :skip(:second, 0) }
  }

  if second.records.is_empty() { return :skip(:first, 0) }
  if first.has_name_at(0, second.records[0]) { return :pair }

  if first.is_short_of(@look_ahead + 1) { return :wait_for(:first) }
  if second.is_short_of(@look_ahead + 1) { return :wait_for(:second) }

  // The files are in the same order. So if one file's next record is further on in the other, the
  // records that come before it there have no partners.
  distance = @nearest_partner() else return :skip(side_to_search(@misses, @look_ahead), @look_ahead)
  :skip(if first.has_name_at(distance, second.records[0]) { :first } else { :second }, distance)
}

// Returns the shortest distance at which either file has the partner of the other's next record.
fn Pairer.nearest_partner(self) -> Size? {
  require @windows.first.records.size > 0 and @windows.second.records.size > 0

  claim if result is some(distance) { 1 <= distance <= @look_ahead and @any_partner_at(distance) }
  claim every distance in 1..(result else @look_ahead + 1) { not @any_partner_at(distance) }

  Both { first, second } = @windows
  (first_next, second_next) = (first.records[0], second.records[0])
  for distance in 1..@look_ahead + 1 {
    if first.has_name_at(distance, second_next) or second.has_name_at(distance, first_next) {
      return distance
    }
  }

  none
}

// When no partner is in sight, either file may be the one with a long gap. So the files take turns
// at being skipped, for twice as long each time. That may never bring them back in step, as when
// one file has only half of the other's reads.
fn side_to_search(misses: Size, look_ahead: LookAhead) -> Side {
  claim result == unbroken.whose_turn(:first, misses, look_ahead)

  var side = Side.first, left: Int = misses, turn: Int = look_ahead
  while left >= turn {
    invariant turn > 0

    // The turns that are left lead to the same side as all of them do.
    invariant unbroken.whose_turn(side, left, turn)
      == unbroken.whose_turn(:first, misses, look_ahead)

    left -= turn
    turn *= 2
    side = side.other()
  }

  side
}

fn Window.is_short_of(self, count: Int) -> Bool { not @has_ended and @records.size < count }

fn Window.seen_after(self, depth: Size, seen: Position) -> Position {
  record = @records.get(min(depth, @records.size - 1)) else return seen
  if record.end.record_count > seen.record_count { record.end } else { seen }
}

fn Window.has_name_at(self, index: Size, wanted: Record) -> Bool {
  index < @records.size and @records[index].name() == wanted.name()
}

// ## Terms for the claims

pub spec fn Pairer.pending(self, side: Side) -> [Record] { @windows.at(side).records.stand_in() }

pub spec fn Pairer.has_ended(self, side: Side) -> Bool { @windows.at(side).has_ended }

// Whether an unbroken upload would have this pairer's `misses` at the cursor, and the records that
// it holds are the next ones of each file.
pub spec fn Pairer.is_at(self, input: Input, cursor: Cursor) -> Bool {
  @look_ahead == input.look_ahead
    and @misses == cursor.misses
    and @windows.first.is_in(input.files.first, cursor.first)
    and @windows.second.is_in(input.files.second, cursor.second)
}

spec fn Window.is_in(self, file: [u8], from: Int) -> Bool {
  unseen = format.reads_in(file).size - from - @records.size
  from >= 0
    and unseen >= 0
    and (unseen == 0 or not @has_ended)
    and every i in 0..@records.size { @records[i].is_in(file, from + i) }
}

// Whether this is the unbroken upload's next move, with the files' next reads. A wait always is.
pub spec fn Step.is_next(self, input: Input, cursor: Cursor) -> Bool {
  match self {
    :paired(pair) => input.next_move(cursor) == Move.pair
      and pair.first.is_in(input.files.first, cursor.first)
      and pair.second.is_in(input.files.second, cursor.second)
    :unpaired(side, record) => input.next_move(cursor) == Move.skip(side)
      and record.is_in(input.files.at(side), cursor.at(side))
    :needs(_) => true
    :finished => input.next_move(cursor) is none
  }
}

pub spec fn Step.advance(self, cursor: Cursor) -> Cursor {
  match self {
    :paired(_) => cursor.after(:pair)
    :unpaired(side, _) => cursor.after(:skip(side))
    :needs(_) | :finished => cursor
  }
}

spec fn placed_by(step: Step, side: Side) -> [Record] {
  match step {
    :paired(pair) => if side is :first { [pair.first] } else { [pair.second] }
    :unpaired(from, record) => if from == side { [record] } else { [] }
    :needs(_) | :finished => []
  }
}

// Whether the partner of this file's next record is that far into the other file.
spec fn Pairer.partner_is_at(self, side: Side, distance: Int) -> Bool {
  (own, other) = (@windows.at(side).records, @windows.at(side.other()).records)
  own.size > 0 and 0 <= distance < other.size and other[distance].name() == own[0].name()
}

spec fn Pairer.any_partner_at(self, distance: Int) -> Bool {
  @partner_is_at(:first, distance) or @partner_is_at(:second, distance)
}

// **No needless loss.** A record goes unpaired only after a look at all of the other file that's in
// reach. If its partner is there, the other file's next record has one that's at least as near, so
// the files disagree about the order and can't both be paired.
spec fn Pairer.may_skip(self, side: Side) -> Bool {
  other = @windows.at(side.other())
  (other.has_ended or other.records.size > @look_ahead) and every distance in 0..@look_ahead + 1 {
    if @partner_is_at(side, distance) {
      any nearer in 1..distance + 1 { @partner_is_at(side.other(), nearer) }
    }
  }
}

spec fn Pairer.has_seen(self, window: Window, side: Side, depth: Int) -> Bool {
  last = min(depth, window.records.size - 1)
  last < 0 or @seen.at(side).record_count >= window.records[last].end.record_count
}

// Whether `later` is what this window could become, if more of its file arrived.
spec fn Window.grows_into(self, later: Window) -> Bool {
  @records.size <= later.records.size
    and (every i in 0..@records.size { later.records[i] == @records[i] })
    and if @has_ended { later.has_ended and later.records.size == @records.size }
}

// **Timing doesn't matter.** If a step can be taken, it's the one that would be taken after any
// more of either file had arrived.
pub proof fn more_input_changes_nothing(now: Pairer, later: Pairer) {
  require now.look_ahead == later.look_ahead and now.misses == later.misses
  require now.windows.first.grows_into(later.windows.first)
  require now.windows.second.grows_into(later.windows.second)

  claim now.choose() is :wait_for(_) or later.choose() == now.choose()
}

// Whether the two have the same records up to that index, or up to the same end before it.
spec fn Window.agrees_up_to(self, other: Window, depth: Int) -> Bool {
  count = min(depth + 1, @records.size)
  count == min(depth + 1, other.records.size)
    and (every i in 0..count { other.records[i] == @records[i] })
    and (count > depth or other.has_ended)
}

// **What a skip hasn't seen doesn't matter,** so a file may be mended from there on.
pub proof fn a_skip_needs_only_what_it_saw(now: Pairer, mended: Pairer, side: Side, depth: Size) {
  require now.look_ahead == mended.look_ahead and now.misses == mended.misses
  require now.choose() == Choice.skip(side, depth)
  require now.windows.first.agrees_up_to(mended.windows.first, depth)
  require now.windows.second.agrees_up_to(mended.windows.second, depth)

  claim mended.choose() is :wait_for(_) or mended.choose() == now.choose()
}
