// Says what a run should publish, given all of both files at once. Nothing here runs. The worker
// claims to write just this however it's interrupted, and the rules at the end are proved of it.
part proofs/unbroken

import ./format { Read }
import ./sides { Both, Side }

pub spec data Input {
  files: Both<List<u8>>,
  shard_count: Int,
  look_ahead: Int,
  uncounted: Both<Size>,  // How many reads were placed by a release that didn't count strays.
} where 0 < shard_count <= 256 and look_ahead > 0

pub spec fn Input.reads(self, side: Side) -> [Read] { format.reads_in(@files.at(side)) }

// A place where reads land. It has a half for each file.
pub spec type Pile = shard(Int) | unpaired

pub spec fn Input.published(self, pile: Pile, side: Side) -> [Read] {
  @still_to_come(Cursor {}, pile, side)
}

pub spec fn Input.text(self, pile: Pile, side: Side) -> [u8] { text_of(@published(pile, side)) }

pub spec fn text_of(reads: [Read]) -> [u8] { reads.flat_map(read => read.text) }

// Whether too many reads of both files follow the last pair for the run to be published.
pub spec fn Input.is_apart(self) -> Bool {
  every side: Side {
    @stray_count(side) > 1_000 and 10 * @stray_count(side) > @reads(side).size
  }
}

// A stray is a read that follows the last pair.
spec fn Input.stray_count(self, side: Side) -> Int {
  @reads(side).size - max(@last_paired(Cursor {}, side), @uncounted.at(side))
}

// Whether counting on from these strays at the cursor gives `stray_count` in the end.
pub spec fn Input.has_strays(self, cursor: Cursor, strays: Both<Size>) -> Bool {
  every side: Side {
    before = cursor.at(side) - strays.at(side)
    before >= 0
      and @stray_count(side) == @reads(side).size - max(@last_paired(cursor, side), before)
  }
}

// The number of the file's last read that's paired from the cursor on, counting from 1, or else 0.
spec fn Input.last_paired(self, cursor: Cursor, side: Side) -> Int {
  decreases @left_count(cursor)

  move = @next_move(cursor) else return 0
  later = @last_paired(cursor.after(move), side)
  if move is :pair { max(later, cursor.at(side) + 1) } else { later }
}

// How far the pairing has got. `first` and `second` count the reads that it has placed.
pub spec data Cursor { first: Int = 0, second: Int = 0, misses: Int = 0, pair_count: Int = 0 }

pub spec fn Cursor.at(self, side: Side) -> Int {
  if side is :first { @first } else { @second }
}

pub spec type Move = pair | skip(Side)

pub spec fn Cursor.after(self, move: Move) -> Cursor {
  match move {
    :pair => Cursor { first: @first + 1, second: @second + 1, pair_count: @pair_count + 1 }
    :skip(:first) => Cursor { ..self, first: @first + 1, misses: @misses + 1 }
    :skip(:second) => Cursor { ..self, second: @second + 1, misses: @misses + 1 }
  }
}

// The reads that this half of the pile gets from the cursor on.
pub spec fn Input.still_to_come(self, cursor: Cursor, pile: Pile, side: Side) -> [Read] {
  decreases @left_count(cursor)

  move = @next_move(cursor) else return []
  later = @still_to_come(cursor.after(move), pile, side)
  lands_here = match move {
    :pair => pile == :shard(cursor.pair_count % @shard_count)
    :skip(skipped) => pile is :unpaired and side == skipped
  }

  if lands_here { [@left(cursor, side)[0]] + later } else { later }
}

pub spec fn Input.left(self, cursor: Cursor, side: Side) -> [Read] {
  if 0 <= cursor.at(side) <= @reads(side).size { @reads(side)[cursor.at(side)..] } else { [] }
}

spec fn Input.left_count(self, cursor: Cursor) -> Int {
  @left(cursor, :first).size + @left(cursor, :second).size
}

pub spec fn Input.next_move(self, cursor: Cursor) -> Move? {
  choose(@left(cursor, :first), @left(cursor, :second), cursor.misses, @look_ahead)
}

// This follows README.md's description of pairing.
spec fn choose(first: [Read], second: [Read], misses: Int, look_ahead: Int) -> Move? {
  if first.size == 0 and second.size == 0 { return none }
  if second.size == 0 { return :skip(:first) }
  if first.size == 0 { return :skip(:second) }
  if first[0].name == second[0].name { return :pair }

  in_first = first.find_where(read => read.name == second[0].name) else (look_ahead + 1)
  in_second = second.find_where(read => read.name == first[0].name) else (look_ahead + 1)
  if min(in_first, in_second) > look_ahead { return :skip(whose_turn(:first, misses, look_ahead)) }
  :skip(if in_first <= in_second { :first } else { :second })
}

// The files take turns, starting with `side`, and each turn is twice as long as the last.
pub spec fn whose_turn(side: Side, misses: Int, turn: Int) -> Side {
  decreases max(misses, 0)

  if 0 < turn <= misses { whose_turn(side.other(), misses - turn, 2 * turn) } else { side }
}

// ## The rules

// **Matching halves.** Both halves of a shard hold the same read names in the same order.
pub proof fn halves_match(input: Input, shard: Int) {
  claim names_of(input.published(:shard(shard), :first))
    == names_of(input.published(:shard(shard), :second))

  halves_match_from(input, Cursor {}, shard)
}

spec fn names_of(reads: [Read]) -> [List<u8>] { reads.map(read => read.name) }

// **Exactly once.** A read is in the shards and the unpaired list as often as it's in its file.
pub proof fn lands_exactly_once(input: Input, side: Side, read: Read) {
  claim input.reads(side).count_of(read)
    == input.published(:unpaired, side).count_of(read) + range_list(0, input.shard_count)
      .sum(shard => input.published(:shard(shard), side).count_of(read))

  lands_once_from(input, Cursor {}, side, read)
}

// **Balance.** No shard has more than one pair more than another.
pub proof fn is_balanced(input: Input, side: Side, a: Int, b: Int) {
  require 0 <= a < input.shard_count and 0 <= b < input.shard_count

  claim input.published(:shard(a), side).size <= input.published(:shard(b), side).size + 1

  balanced_from(input, Cursor {}, side, a, b)
}
