// Deals pairs out to a run's shards in turn, and the other records to its unpaired list. Their text
// waits in memory until it's written.
part writing

import io
import tasks
import ./checking { WrongSize }
import ./fastq { Record }
import ./layout { FileId, Folders, path_of }
import ./pairing { Pair, Step }
import ./sides { Both, Side }
import ./tallies { Tail, Tally, pile_at }
import ./unbroken { Cursor, Input }

pub type Output {
  pub readonly pair_count: Size,
  unpaired_counts: Both<Size>,
  piles: List<Both<Tail>>,  // The shards, and then the unpaired list.
  pub readonly waiting_size: Size = 0,
} where piles.size > 1

pub fn Output.new(tally: Tally) -> Output {
  claim every input: Input {
    every cursor: Cursor {
      if tally.is_at(input, cursor) { result.is_at(input, cursor) }
    }
  }

  Output {
    pair_count: tally.pair_count,
    unpaired_counts: tally.unpaired_counts,
    piles: tally.piles(),
  }
}

fn Output.shard_count(self) -> Size { @piles.size - 1 }

pub fn Output.add_pair(edit self, pair: Pair) {
  // **Matching halves.** The two records go to the ends of one shard's halves, and nowhere else.
  spec turn = old @pair_count % (old self).shard_count()

  claim @pair_count == old @pair_count + 1 and @piles.size == old @piles.size
  claim @piles[turn].first.waiting == (old @piles)[turn].first.waiting + pair.first.text
  claim @piles[turn].second.waiting == (old @piles)[turn].second.waiting + pair.second.text
  claim every i in 0..@piles.size { i == turn or @piles[i] == (old @piles)[i] }
  claim @follows(old self, :paired(pair))

  edit shard = @piles[@pair_count % @shard_count()]
  shard.first.waiting.extend(pair.first.text)
  shard.second.waiting.extend(pair.second.text)
  @pair_count += 1
  @waiting_size += pair.first.text.size + pair.second.text.size
}

pub fn Output.add_unpaired(edit self, side: Side, record: Record) {
  spec last = (old self).shard_count()

  claim @pair_count == old @pair_count and @piles.size == old @piles.size
  claim @piles[last].at(side).waiting == (old @piles)[last].at(side).waiting + record.text
  claim @piles[last].at(side.other()) == (old @piles)[last].at(side.other())
  claim every i in 0..last { @piles[i] == (old @piles)[i] }
  claim @follows(old self, :unpaired(side, record))

  @piles[@shard_count()].at(side).waiting.extend(record.text)
  @unpaired_counts.at(side) += 1
  @waiting_size += record.text.size
}

// ## Terms for the claims

// Whether these are the counts, sizes and checksums that an unbroken upload has at the cursor, and
// each file has an unbroken upload's bytes waiting for it.
pub spec fn Output.is_at(self, input: Input, cursor: Cursor) -> Bool {
  @shard_count() == input.shard_count and @pair_count == cursor.pair_count and every side: Side {
    @pair_count + @unpaired_counts.at(side) == cursor.at(side)
      and every i, tails in @piles { tails.at(side).is_at(input, cursor, pile_at(input, i), side) }
  }
}

// Whether this output is one step on from `earlier`, in any upload whose next step that is.
spec fn Output.follows(self, earlier: Output, step: Step) -> Bool {
  every input: Input {
    every cursor: Cursor {
      if earlier.is_at(input, cursor) and step.is_next(input, cursor) {
        @is_at(input, step.advance(cursor))
      }
    }
  }
}
