// Each of unbroken.stet's rules holds from any cursor, by induction on the moves that are left.
part of unbroken

proof fn halves_match_from(input: Input, cursor: Cursor, shard: Int) {
  decreases input.left_count(cursor)

  claim names_of(input.still_to_come(cursor, :shard(shard), :first))
    == names_of(input.still_to_come(cursor, :shard(shard), :second))

  if input.next_move(cursor) is some(move) { halves_match_from(input, cursor.after(move), shard) }
}

spec fn count_in_shards(
  input: Input,
  cursor: Cursor,
  side: Side,
  read: Read,
  shard_count: Int,
) -> Int {
  range_list(0, shard_count)
    .sum(shard => input.still_to_come(cursor, :shard(shard), side).count_of(read))
}

proof fn lands_once_from(input: Input, cursor: Cursor, side: Side, read: Read) {
  require cursor.pair_count >= 0
  decreases input.left_count(cursor)

  claim input.left(cursor, side).count_of(read)
    == input.still_to_come(cursor, :unpaired, side).count_of(read)
      + count_in_shards(input, cursor, side, read, input.shard_count)

  if input.next_move(cursor) is some(move) {
    lands_once_from(input, cursor.after(move), side, read)
    one_shard_gets_it(input, cursor, move, side, read, input.shard_count)
  }
}

proof fn one_shard_gets_it(
  input: Input,
  cursor: Cursor,
  move: Move,
  side: Side,
  read: Read,
  shard_count: Int,
) {
  require cursor.pair_count >= 0, shard_count >= 0, input.next_move(cursor) == move
  decreases shard_count

  claim count_in_shards(input, cursor, side, read, shard_count)
    == count_in_shards(input, cursor.after(move), side, read, shard_count) + Int(
      move is :pair
        and cursor.pair_count % input.shard_count < shard_count
        and input.left(cursor, side)[0] == read
    )

  if shard_count > 0 {
    one_shard_gets_it(input, cursor, move, side, read, shard_count - 1)
  }
}

// Of two shards, the one whose turn comes sooner gets as many more pairs as the other, or one more.
proof fn balanced_from(input: Input, cursor: Cursor, side: Side, a: Int, b: Int) {
  spec turn = cursor.pair_count % input.shard_count
  spec lead = input.still_to_come(cursor, :shard(a), side).size
    - input.still_to_come(cursor, :shard(b), side).size

  require cursor.pair_count >= 0, 0 <= a < input.shard_count, 0 <= b < input.shard_count
  decreases input.left_count(cursor)

  claim if turn <= a < b or b < turn <= a or a < b < turn {
    0 <= lead <= 1
  } else {
    -1 <= lead <= 0
  }

  if input.next_move(cursor) is some(move) { balanced_from(input, cursor.after(move), side, a, b) }
}
