// Counts what a run's files hold. Anything past a tally's sizes is left over from an interruption.
import crc
import ./layout { FileId, Format, ShardCount }
import ./sides { Both, Side }
import ./unbroken { Cursor, Input, Pile }

// What has been written to one file, and the text that's waiting to follow it.
pub data Tail {
  written: Size = 0,
  trusted: Size = 0,  // How much was written by a release that kept no checksums.
  checksum: u32 = 0,  // The CRC-32 of what has been written after that.
  waiting: List<u8> = [],
}

// Saved runs force this shape. The first release kept the unpaired list's sizes apart from the
// shards', and the lists that came later have an item for every pile. Other modules needn't know
// that: they make a tally with `of_piles`, and ask `tail` about a file.
pub data Tally {
  pair_count: Size = 0,
  unpaired_counts: Both<Size> = Both { first: 0, second: 0 },
  shard_sizes: List<Both<Size>>,
  unpaired_sizes: Both<Size> = Both { first: 0, second: 0 },
  // These are left empty where they can be, since a run is kept in memory until it's dropped.
  checksums: List<Both<u32>> = [],       // If it's empty, all that the files hold is trusted.
  trusted_sizes: List<Both<Size>> = [],  // It's empty if they're all 0.
  format: Format = :plain,
} where shard_sizes.size > 0

pub fn Tally.new(shard_count: ShardCount) -> Tally {
  claim every input: Input {
    if input.shard_count == shard_count { result.is_at(input, Cursor {}) }
  }

  Tally { shard_sizes: List.filled(shard_count, Both<Size> { first: 0, second: 0 }) }
}

// What the piles will hold once all that's waiting has been written.
pub fn Tally.of_piles(
  pair_count: Size,
  unpaired_counts: Both<Size>,
  piles: [Both<Tail>],
  format: Format = :plain,
) -> Tally {
  require piles.size > 1

  claim result.pair_count == pair_count and result.unpaired_counts == unpaired_counts
  claim result.shard_count() == piles.size - 1 and result.format == format
  claim every pile in 0..piles.size {
    every side: Side {
      result.tail(FileId { pile, side }).follows(piles[pile].at(side))
    }
  }

  shard_count = piles.size - 1
  trusted_sizes = piles.map(tails => trusted_sizes_of(tails))
  trusts_any = trusted_sizes.any(sizes => sizes.first > 0 or sizes.second > 0)
  Tally {
    pair_count,
    unpaired_counts,
    shard_sizes: piles[..shard_count].map(tails => sizes_of(tails)),
    unpaired_sizes: sizes_of(piles[shard_count]),
    checksums: piles.map(tails => checksums_of(tails)),
    trusted_sizes: if trusts_any { trusted_sizes } else { [] },
    format,
  }
}

fn sizes_of(tails: Both<Tail>) -> Both<Size> {
  Both {
    first: tails.first.written + tails.first.waiting.size,
    second: tails.second.written + tails.second.waiting.size,
  }
}

fn checksums_of(tails: Both<Tail>) -> Both<u32> {
  Both {
    first: crc.crc32(tails.first.checksum, tails.first.waiting),
    second: crc.crc32(tails.second.checksum, tails.second.waiting),
  }
}

fn trusted_sizes_of(tails: Both<Tail>) -> Both<Size> {
  Both { first: tails.first.trusted, second: tails.second.trusted }
}

pub fn Tally.tail(self, id: FileId) -> Tail {
  FileId { pile, side } = id
  written = (@shard_sizes.get(pile) else @unpaired_sizes).at(side)
  checksums = @checksums.get(pile) else return Tail { written, trusted: written }
  trusted = if @trusted_sizes.get(pile) is some(sizes) { sizes.at(side) } else { 0 }
  Tail { written, trusted, checksum: checksums.at(side) }
}

pub fn Tally.piles(self) -> List<Both<Tail>> {
  List.filled_by(@shard_count() + 1, pile => Both {
    first: @tail(FileId { pile, side: :first }),
    second: @tail(FileId { pile, side: :second }),
  })
}

pub fn Tally.shard_count(self) -> Size { @shard_sizes.size }

pub fn Tally.file_ids(self) -> List<FileId> { layout.file_ids(@shard_count()) }

pub fn Tally.name_of(self, id: FileId) -> Text { id.name(@shard_count(), @format) }

pub fn Tally.file_names(self) -> List<Text> { @file_ids().map(id => @name_of(id)) }

// ## Terms for the claims

// Whether these are the counts, sizes and checksums that an unbroken upload has at the cursor.
pub spec fn Tally.is_at(self, input: Input, cursor: Cursor) -> Bool {
  @shard_count() == input.shard_count and @pair_count == cursor.pair_count and every side: Side {
    @pair_count + @unpaired_counts.at(side) == cursor.at(side)
      and every pile in 0..=@shard_count() {
        @tail(FileId { pile, side }).is_at(input, cursor, pile_at(input, pile), side)
      }
  }
}

// Whether each file has the size and the checksum that it has at the end of an unbroken upload.
pub spec fn Tally.is_whole(self, input: Input) -> Bool {
  @shard_count() == input.shard_count and every side: Side {
    @pair_count + @unpaired_counts.at(side) == input.reads(side).size
      and every pile in 0..=@shard_count() {
        @tail(FileId { pile, side }).is_all_of(input.text(pile_at(input, pile), side))
      }
  }
}

pub spec fn pile_at(input: Input, index: Int) -> Pile {
  if index < input.shard_count { :shard(index) } else { :unpaired }
}

// Whether `waiting` is all that this half should have between `written` and the cursor, and the
// checksum is of what it should have before that.
pub spec fn Tail.is_at(self, input: Input, cursor: Cursor, pile: Pile, side: Side) -> Bool {
  whole = input.text(pile, side)
  @describes(whole)
    and whole[@written..] == @waiting + unbroken.text_of(input.still_to_come(cursor, pile, side))
}

// Whether the text starts with what has been written, as far as the checksum can tell.
spec fn Tail.describes(self, text: [u8]) -> Bool {
  @trusted <= @written <= text.size and @checksum == crc.crc32_of(0, text[@trusted..@written])
}

// Whether this is `earlier` once its waiting text has been written. Nothing more is trusted.
spec fn Tail.follows(self, earlier: Tail) -> Bool {
  @written == earlier.written + earlier.waiting.size
    and @trusted == earlier.trusted
    and @checksum == crc.crc32_of(earlier.checksum, earlier.waiting)
}

// Whether an unbroken upload has the waiting text at just that place, in the file of this name.
pub spec fn Tail.is_in(self, input: Input, name: Str) -> Bool {
  any pile in 0..=input.shard_count {
    any side: Side {
      name == FileId { pile, side }.name(input.shard_count)
        and appears_at(input.text(pile_at(input, pile), side), @waiting, @written)
    }
  }
}

pub spec fn Tail.is_all_of(self, text: [u8]) -> Bool { @written == text.size and @describes(text) }
