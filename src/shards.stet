// Deals pairs out to a run's shards in turn, and writes them and the unpaired records to files.
// The files grow in a hidden folder, which is published by giving it the run's name.
part packing

import crc
import gzip
import io
import tasks
import ./fastq { Record }
import ./layout { FileId, Folders, Format, ShardCount, path_of }
import ./pairing { Pair, Step }
import ./sides { Both, Side }
import ./unbroken { Cursor, Input, Pile }

pub const max_parallel_writes = 8

const read_size = 256 << 10

// How much a run's files hold. Anything past these sizes is left over from an interruption.
pub data Tally {
  pair_count: Size = 0,
  unpaired_counts: Both<Size> = Both { first: 0, second: 0 },
  shard_sizes: List<Both<Size>>,
  unpaired_sizes: Both<Size> = Both { first: 0, second: 0 },
  // These are indexed by pile, and left empty where they can be, since a run is kept in
  // memory until it's dropped. With no checksums, all that the files hold is trusted.
  checksums: List<Both<u32>> = [],
  trusted_sizes: List<Both<Size>> = [],  // It's empty if they're all 0.
  format: Format = :plain,
} where shard_sizes.size > 0

pub fn Tally.new(shard_count: ShardCount) -> Tally {
  claim every input: Input {
    if input.shard_count == shard_count { result.is_at(input, Cursor {}) }
  }

  Tally { shard_sizes: List.filled(shard_count, Both<Size> { first: 0, second: 0 }) }
}

// One file's size on disk, and the text that's waiting to follow it.
pub type Tail {
  written: Size,
  trusted: Size,  // How much was written by a release that kept no checksums.
  checksum: u32,  // The CRC-32 of what has been written after that.
  waiting: List<u8> = [],
}

fn Tally.tail(self, id: FileId) -> Tail {
  FileId { pile, side } = id
  written = (@shard_sizes.get(pile) else @unpaired_sizes).at(side)
  checksums = @checksums.get(pile) else return Tail { written, trusted: written, checksum: 0 }
  trusted = if @trusted_sizes.get(pile) is some(sizes) { sizes.at(side) } else { 0 }
  Tail { written, trusted, checksum: checksums.at(side) }
}

pub type Output {
  pub readonly pair_count: Size,
  unpaired_counts: Both<Size>,
  shards: List<Both<Tail>>,
  unpaired: Both<Tail>,
  pub readonly waiting_size: Size = 0,
} where shards.size > 0

pub fn Output.new(tally: Tally) -> Output {
  claim every input: Input {
    every cursor: Cursor {
      if tally.is_at(input, cursor) { result.is_at(input, cursor) }
    }
  }

  Output {
    pair_count: tally.pair_count,
    unpaired_counts: tally.unpaired_counts,
    shards: List.filled_by(tally.shard_sizes.size, index => tally.tails(index)),
    unpaired: tally.tails(tally.shard_sizes.size),
  }
}

fn Tally.tails(self, pile: Size) -> Both<Tail> {
  Both {
    first: @tail(FileId { pile, side: :first }),
    second: @tail(FileId { pile, side: :second }),
  }
}

// What the files will hold once all that's waiting has been written.
fn Output.tally(self) -> Tally {
  claim every id in @file_ids() { result.tail(id).follows(@tail(id)) }

  claim every input: Input {
    every cursor: Cursor {
      if @is_at(input, cursor) { result.is_at(input, cursor) }
    }
  }

  trusted_sizes = List.filled_by(@shards.size + 1, index => trusted_sizes_of(@tails(index)))
  trusts_any = trusted_sizes.any(sizes => sizes.first > 0 or sizes.second > 0)
  Tally {
    pair_count: @pair_count,
    unpaired_counts: @unpaired_counts,
    shard_sizes: @shards.map(shard => sizes_of(shard)),
    unpaired_sizes: sizes_of(@unpaired),
    checksums: List.filled_by(@shards.size + 1, index => checksums_of(@tails(index))),
    trusted_sizes: if trusts_any { trusted_sizes } else { [] },
  }
}

fn trusted_sizes_of(tails: Both<Tail>) -> Both<Size> {
  Both { first: tails.first.trusted, second: tails.second.trusted }
}

fn checksums_of(tails: Both<Tail>) -> Both<u32> {
  Both {
    first: crc.crc32(tails.first.checksum, tails.first.waiting),
    second: crc.crc32(tails.second.checksum, tails.second.waiting),
  }
}

fn sizes_of(tails: Both<Tail>) -> Both<Size> {
  Both {
    first: tails.first.written + tails.first.waiting.size,
    second: tails.second.written + tails.second.waiting.size,
  }
}

pub fn Output.add_pair(edit self, pair: Pair) {
  // **Matching halves.** The two records go to the ends of one shard's halves, and nowhere else.
  spec turn = old @pair_count % old @shards.size

  claim @pair_count == old @pair_count + 1 and @shards.size == old @shards.size
  claim @shards[turn].first.waiting == (old @shards)[turn].first.waiting + pair.first.text
  claim @shards[turn].second.waiting == (old @shards)[turn].second.waiting + pair.second.text
  claim every i in 0..@shards.size { i == turn or @shards[i] == (old @shards)[i] }
  claim @unpaired == old @unpaired
  claim @follows(old self, :paired(pair))

  edit shard = @shards[@pair_count % @shards.size]
  shard.first.waiting.extend(pair.first.text)
  shard.second.waiting.extend(pair.second.text)
  @pair_count += 1
  @waiting_size += pair.first.text.size + pair.second.text.size
}

pub fn Output.add_unpaired(edit self, side: Side, record: Record) {
  claim @unpaired.at(side).waiting == (old @unpaired).at(side).waiting + record.text
  claim @unpaired.at(side.other()) == (old @unpaired).at(side.other())
  claim @shards == old @shards and @pair_count == old @pair_count
  claim @follows(old self, :unpaired(side, record))

  @unpaired.at(side).waiting.extend(record.text)
  @unpaired_counts.at(side) += 1
  @waiting_size += record.text.size
}

// ## Files

// A file hasn't the size that the run saved, so someone else has changed or removed it.
pub data WrongSize { file: Text }

// A file has the right size, but it doesn't hold what was written, or changed during the check.
pub data Changed { file: Text }

// The hidden folder has a file that isn't this run's, such as a shard of an earlier run.
pub data StrayFile { file: Text }

// Creates the files, or cuts them back to the sizes that this output starts from.
pub fn Output.prepare_files(self, folders: Folders) {
  claim if succeeds {
    every id in @file_ids() { cut_back(folders.hidden, @name_of(id), @tail(id)) returned _ }
  }

  // After an attempt that failed partway, one call would make only the deepest name durable.
  io.make_folders(folders.parent)
  io.make_folders(folders.hidden)
  @each_file((name, tail) => cut_back(folders.hidden, name, tail))
  io.sync(folders.hidden)
}

fn cut_back(folder: Path, name: Str, tail: Tail) {
  claim before io.open_to_write(path, _, _) { path == path_of(folder, name) }
  claim if succeeds { io.File.resize(_, tail.written) returned _ }
  claim if succeeds {
    after io.File.resize(_, _) returned _ { io.File.sync returned _ }
  }

  file = io.open_to_write(path_of(folder, name), durable: false)
  if file.size() < tail.written { fail WrongSize { file: name } }
  file.resize(tail.written)
  file.sync()
}

// Makes all that has been added durable, and returns what the files then hold.
pub fn Output.write(edit self, folders: Folders) -> Tally {
  spec output = old self

  // Each file gets the text that was waiting for it, and no other.
  claim before append(folder, name, tail) {
    folder == folders.hidden
      and any id in output.file_ids() { name == output.name_of(id) and tail == output.tail(id) }
  }

  claim if succeeds {
    every id in output.file_ids() {
      append(folders.hidden, output.name_of(id), output.tail(id)) returned _
    }
  }

  claim if fails { self == output }
  claim every input: Input {
    every cursor: Cursor {
      if succeeds and output.is_at(input, cursor) {
        @is_at(input, cursor) and result.is_at(input, cursor)
      }
    }
  }

  @each_file((name, tail) => append(folders.hidden, name, tail))
  tally = @tally()
  self = Output(tally)
  tally
}

fn append(folder: Path, name: Str, tail: Tail) {
  claim before io.open_to_write(path, _, _) { path == path_of(folder, name) }
  claim before io.File.write_at_yielding(_, at, text) {
    at == tail.written and text == tail.waiting
  }

  claim if succeeds and tail.waiting.size > 0 { io.File.write_at_yielding returned _ }
  claim if succeeds {
    after io.File.write_at_yielding(_, _, _) returned _ { io.File.sync returned _ }
  }

  if tail.waiting.is_empty() { return }
  file = io.open_to_write(path_of(folder, name), create: false)
  if file.size() < tail.written { fail WrongSize { file: name } }
  file.write_at_yielding(tail.written, tail.waiting)
  file.sync()
}

// Several piles are visited at once, but only one file of each at a time.
fn Output.each_file(self, visit: concurrent fn(Str, Tail) fails io.Error | WrongSize) {
  tasks.each_index(@shards.size + 1, max_tasks: max_parallel_writes, pile => {
    for side in Side.all {
      id = FileId { pile, side }
      visit(@name_of(id), @tail(id))
    }
  })
}

fn Output.file_ids(self) -> List<FileId> { layout.file_ids(@shards.size) }

fn Output.name_of(self, id: FileId) -> Text { id.name(@shards.size) }

fn Output.tails(self, index: Size) -> read Both<Tail> {
  if index < @shards.size { @shards[index] } else { @unpaired }
}

fn Output.tail(self, id: FileId) -> read Tail { @tails(id.pile).at(id.side) }

// It's safe to call this again after a failure or a crash. It never replaces a published folder,
// and only takes one for this run's if its files have the tally's sizes and checksums.
pub fn publish(folders: Folders, tally: Tally) {
  claim before io.rename_new(from, _) { check_files(from, tally) returned _ }
  claim if succeeds {
    io.rename_new(folders.hidden, folders.published, true) returned _
      or (check_files(folders.published, tally) returned _
        and io.sync_parent(folders.published) returned _)
  }

  if io.exists(folders.hidden) {
    // Reading a run can take minutes. Don't start in vain, or miss a file that turns up meanwhile.
    check_names(folders.hidden, tally)
    check_files(folders.hidden, tally)
    check_names(folders.hidden, tally)
    io.rename_new(folders.hidden, folders.published)
  } else {
    check_files(folders.published, tally)
    io.sync_parent(folders.published)
  }
}

// Whether `publish` has already moved these files into place, and they're unchanged.
pub fn is_in_place(folders: Folders, tally: Tally) -> Bool {
  if io.exists(folders.hidden) { return false }
  check_files(folders.published, tally) catch WrongSize(_) | Changed(_) { return false }
  true
}

fn Tally.file_ids(self) -> List<FileId> { layout.file_ids(@shard_sizes.size) }

fn Tally.name_of(self, id: FileId) -> Text { id.name(@shard_sizes.size, @format) }

fn Tally.file_names(self) -> List<Text> { @file_ids().map(id => @name_of(id)) }

fn check_names(folder: Path, tally: Tally) {
  own_names = Set.of(tally.file_names())
  for name in io.list_names(folder) {
    if not own_names.has(name) { fail StrayFile { file: name } }
  }
}

fn check_files(folder: Path, tally: Tally) {
  claim if succeeds { check_sizes(folder, tally) returned _ }
  claim if succeeds {
    every id in tally.file_ids() {
      read_back(folder, tally.name_of(id), tally.tail(id)) returned _
    }
  }

  stats = check_sizes(folder, tally)
  for id in tally.file_ids() {
    read_back(folder, tally.name_of(id), tally.tail(id), _ => {})
  }

  // The first file may have been changed while the later ones were being read.
  for name, stat in stats {
    if io.stat(path_of(folder, name)) != stat { fail Changed { file: name } }
  }
}

// Each read lets other tasks run, and fails if the server is shutting down.
fn read_back(folder: Path, name: Str, tail: Tail, use_piece: fn([u8]) fails io.Error) {
  require tail.trusted <= tail.written

  claim never uses files except [files.read, use_piece]

  // **Only what was written.** The file passes just if it has the checksum, or can't be read.
  claim every contents: List<u8> {
    if io.holds(path_of(folder, name).display(), contents) {
      if succeeds {
        tail.is_all_of(contents)
      } else {
        fails io.Error or not tail.is_all_of(contents)
      }
    }
  }

  file = io.open(path_of(folder, name))
  var buffer = List.filled(read_size, u8(0)), at: Int = tail.trusted, checksum: u32 = 0
  if file.size() != tail.written { fail WrongSize { file: name } }
  while at < tail.written {
    invariant every contents: List<u8> {
      if io.holds(file.name, contents) {
        tail.trusted <= at <= contents.size
          and contents.size == tail.written
          and checksum == crc.crc32_of(0, contents[tail.trusted..at])
      }
    }

    size = file.read_at(at, edit buffer)
    if size == 0 { fail WrongSize { file: name } }
    checksum = crc.crc32(checksum, buffer[..size])
    use_piece(buffer[..size])
    at += size
  }

  if checksum != tail.checksum { fail Changed { file: name } }
}

// Returns each file's `Stat`, by its name.
fn check_sizes(folder: Path, tally: Tally) -> Map<Text, io.Stat> {
  var stats = Map<Text, io.Stat>()
  for id in tally.file_ids() {
    name = tally.name_of(id)
    stat = io.stat(path_of(folder, name)) else fail WrongSize { file: name }
    if stat.size != tally.tail(id).written { fail WrongSize { file: name } }
    stats[name] = stat
  }

  stats
}

// ## Terms for the claims

// Whether these are the counts, sizes and checksums that an unbroken upload has at the cursor.
pub spec fn Tally.is_at(self, input: Input, cursor: Cursor) -> Bool {
  @shard_sizes.size == input.shard_count and @pair_count == cursor.pair_count and every side: Side {
    @pair_count + @unpaired_counts.at(side) == cursor.at(side)
      and @tail(FileId { pile: @shard_sizes.size, side }).is_at(input, cursor, :unpaired, side)
      and every i in 0..@shard_sizes.size {
        @tail(FileId { pile: i, side }).is_at(input, cursor, :shard(i), side)
      }
  }
}

// The same, and each file has an unbroken upload's bytes waiting for it.
pub spec fn Output.is_at(self, input: Input, cursor: Cursor) -> Bool {
  @shards.size == input.shard_count and @pair_count == cursor.pair_count and every side: Side {
    @pair_count + @unpaired_counts.at(side) == cursor.at(side)
      and @unpaired.at(side).is_at(input, cursor, :unpaired, side)
      and every i, shard in @shards { shard.at(side).is_at(input, cursor, :shard(i), side) }
  }
}

// Whether `waiting` is all that this half should have between `written` and the cursor, and the
// checksum is of what it should have before that.
spec fn Tail.is_at(self, input: Input, cursor: Cursor, pile: Pile, side: Side) -> Bool {
  whole = input.text(pile, side)
  @describes(whole)
    and whole[@written..] == @waiting + unbroken.text_of(input.still_to_come(cursor, pile, side))
}

// Whether the text starts with what has been written, as far as the checksum can tell.
spec fn Tail.describes(self, text: [u8]) -> Bool {
  @trusted <= @written <= text.size and @checksum == crc.crc32_of(0, text[@trusted..@written])
}

// Whether this is `earlier` once its waiting text has been written. Nothing more is trusted.
spec fn Tail.follows(self, earlier: Tail) -> Bool {
  @written == earlier.written + earlier.waiting.size
    and @trusted == earlier.trusted
    and @checksum == crc.crc32_of(earlier.checksum, earlier.waiting)
}

// Whether this output is one step on from `earlier`, in any upload whose next step that is.
spec fn Output.follows(self, earlier: Output, step: Step) -> Bool {
  every input: Input {
    every cursor: Cursor {
      if earlier.is_at(input, cursor) and step.is_next(input, cursor) {
        @is_at(input, step.advance(cursor))
      }
    }
  }
}

// Whether an unbroken upload has the waiting text at just that place, in the file of this name.
pub spec fn Tail.is_in(self, input: Input, name: Str) -> Bool {
  any index in 0..=input.shard_count {
    any side: Side {
      pile = if index < input.shard_count { Pile.shard(index) } else { Pile.unpaired }
      name == FileId { pile: index, side }.name(input.shard_count)
        and appears_at(input.text(pile, side), @waiting, @written)
    }
  }
}

// Whether each file has the size and the checksum that it has at the end of an unbroken upload.
pub spec fn Tally.is_whole(self, input: Input) -> Bool {
  @shard_sizes.size == input.shard_count and every side: Side {
    @pair_count + @unpaired_counts.at(side) == input.reads(side).size
      and @tail(FileId { pile: @shard_sizes.size, side }).is_all_of(input.text(:unpaired, side))
      and every i in 0..@shard_sizes.size {
        @tail(FileId { pile: i, side }).is_all_of(input.text(:shard(i), side))
      }
  }
}

spec fn Tail.is_all_of(self, text: [u8]) -> Bool { @written == text.size and @describes(text) }
