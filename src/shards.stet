// Deals pairs out to a run's shards in turn, and writes them and the unpaired records to files.
// The files grow in a hidden folder, which is published by giving it the run's name.
part packing

import crc
import gzip
import io
import tasks
import ./fastq { Record }
import ./layout { FileId, Folders, path_of }
import ./pairing { Pair, Step }
import ./sides { Both, Side }
import ./tallies { Tail, Tally, pile_at }
import ./unbroken { Cursor, Input }

pub const max_parallel_writes = 8

const read_size = 256 << 10

pub type Output {
  pub readonly pair_count: Size,
  unpaired_counts: Both<Size>,
  piles: List<Both<Tail>>,  // The shards, and then the unpaired list.
  pub readonly waiting_size: Size = 0,
} where piles.size > 1

pub fn Output.new(tally: Tally) -> Output {
  claim every input: Input {
    every cursor: Cursor {
      if tally.is_at(input, cursor) { result.is_at(input, cursor) }
    }
  }

  Output {
    pair_count: tally.pair_count,
    unpaired_counts: tally.unpaired_counts,
    piles: tally.piles(),
  }
}

fn Output.shard_count(self) -> Size { @piles.size - 1 }

fn Output.tail(self, id: FileId) -> read Tail { @piles[id.pile].at(id.side) }

// What the files will hold once all that's waiting has been written.
fn Output.tally(self) -> Tally {
  claim every input: Input {
    every cursor: Cursor {
      if @is_at(input, cursor) { result.is_at(input, cursor) }
    }
  }

  Tally.of_piles(@pair_count, @unpaired_counts, @piles)
}

pub fn Output.add_pair(edit self, pair: Pair) {
  // **Matching halves.** The two records go to the ends of one shard's halves, and nowhere else.
  spec turn = old @pair_count % (old self).shard_count()

  claim @pair_count == old @pair_count + 1 and @piles.size == old @piles.size
  claim @piles[turn].first.waiting == (old @piles)[turn].first.waiting + pair.first.text
  claim @piles[turn].second.waiting == (old @piles)[turn].second.waiting + pair.second.text
  claim every i in 0..@piles.size { i == turn or @piles[i] == (old @piles)[i] }
  claim @follows(old self, :paired(pair))

  edit shard = @piles[@pair_count % @shard_count()]
  shard.first.waiting.extend(pair.first.text)
  shard.second.waiting.extend(pair.second.text)
  @pair_count += 1
  @waiting_size += pair.first.text.size + pair.second.text.size
}

pub fn Output.add_unpaired(edit self, side: Side, record: Record) {
  spec last = (old self).shard_count()

  claim @pair_count == old @pair_count and @piles.size == old @piles.size
  claim @piles[last].at(side).waiting == (old @piles)[last].at(side).waiting + record.text
  claim @piles[last].at(side.other()) == (old @piles)[last].at(side.other())
  claim every i in 0..last { @piles[i] == (old @piles)[i] }
  claim @follows(old self, :unpaired(side, record))

  @piles[@shard_count()].at(side).waiting.extend(record.text)
  @unpaired_counts.at(side) += 1
  @waiting_size += record.text.size
}

// ## Files

// A file hasn't the size that the run saved, so someone else has changed or removed it.
pub data WrongSize { file: Text }

// A file has the right size, but it doesn't hold what was written, or changed during the check.
pub data Changed { file: Text }

// The hidden folder has a file that isn't this run's, such as a shard of an earlier run.
pub data StrayFile { file: Text }

// Creates the files, or cuts them back to the sizes that this output starts from.
pub fn Output.prepare_files(self, folders: Folders) {
  claim if succeeds {
    every id in @file_ids() { cut_back(folders.hidden, @name_of(id), @tail(id)) returned _ }
  }

  // After an attempt that failed partway, one call would make only the deepest name durable.
  io.make_folders(folders.parent)
  io.make_folders(folders.hidden)
  @each_file((name, tail) => cut_back(folders.hidden, name, tail))
  io.sync(folders.hidden)
}

fn cut_back(folder: Path, name: Str, tail: Tail) {
  claim before io.open_to_write(path, _, _) { path == path_of(folder, name) }
  claim if succeeds { io.File.resize(_, tail.written) returned _ }
  claim if succeeds {
    after io.File.resize(_, _) returned _ { io.File.sync returned _ }
  }

  file = io.open_to_write(path_of(folder, name), durable: false)
  if file.size() < tail.written { fail WrongSize { file: name } }
  file.resize(tail.written)
  file.sync()
}

// Makes all that has been added durable, and returns what the files then hold.
pub fn Output.write(edit self, folders: Folders) -> Tally {
  spec output = old self

  // Each file gets the text that was waiting for it, and no other.
  claim before append(folder, name, tail) {
    folder == folders.hidden
      and any id in output.file_ids() { name == output.name_of(id) and tail == output.tail(id) }
  }

  claim if succeeds {
    every id in output.file_ids() {
      append(folders.hidden, output.name_of(id), output.tail(id)) returned _
    }
  }

  claim if fails { self == output }
  claim every input: Input {
    every cursor: Cursor {
      if succeeds and output.is_at(input, cursor) {
        @is_at(input, cursor) and result.is_at(input, cursor)
      }
    }
  }

  @each_file((name, tail) => append(folders.hidden, name, tail))
  tally = @tally()
  self = Output(tally)
  tally
}

fn append(folder: Path, name: Str, tail: Tail) {
  claim before io.open_to_write(path, _, _) { path == path_of(folder, name) }
  claim before io.File.write_at_yielding(_, at, text) {
    at == tail.written and text == tail.waiting
  }

  claim if succeeds and tail.waiting.size > 0 { io.File.write_at_yielding returned _ }
  claim if succeeds {
    after io.File.write_at_yielding(_, _, _) returned _ { io.File.sync returned _ }
  }

  if tail.waiting.is_empty() { return }
  file = io.open_to_write(path_of(folder, name), create: false)
  if file.size() < tail.written { fail WrongSize { file: name } }
  file.write_at_yielding(tail.written, tail.waiting)
  file.sync()
}

// Several piles are visited at once, but only one file of each at a time.
fn Output.each_file(self, visit: concurrent fn(Str, Tail) fails io.Error | WrongSize) {
  tasks.each_index(@piles.size, max_tasks: max_parallel_writes, pile => {
    for side in Side.all {
      id = FileId { pile, side }
      visit(@name_of(id), @tail(id))
    }
  })
}

fn Output.file_ids(self) -> List<FileId> { layout.file_ids(@shard_count()) }

fn Output.name_of(self, id: FileId) -> Text { id.name(@shard_count()) }

// It's safe to call this again after a failure or a crash. It never replaces a published folder,
// and only takes one for this run's if its files have the tally's sizes and checksums.
pub fn publish(folders: Folders, tally: Tally) {
  claim before io.rename_new(from, _) { check_files(from, tally) returned _ }
  claim if succeeds {
    io.rename_new(folders.hidden, folders.published, true) returned _
      or (check_files(folders.published, tally) returned _
        and io.sync_parent(folders.published) returned _)
  }

  if io.exists(folders.hidden) {
    // Reading a run can take minutes. Don't start in vain, or miss a file that turns up meanwhile.
    check_names(folders.hidden, tally)
    check_files(folders.hidden, tally)
    check_names(folders.hidden, tally)
    io.rename_new(folders.hidden, folders.published)
  } else {
    check_files(folders.published, tally)
    io.sync_parent(folders.published)
  }
}

// Whether `publish` has already moved these files into place, and they're unchanged.
pub fn is_in_place(folders: Folders, tally: Tally) -> Bool {
  if io.exists(folders.hidden) { return false }
  check_files(folders.published, tally) catch WrongSize(_) | Changed(_) { return false }
  true
}

fn check_names(folder: Path, tally: Tally) {
  own_names = Set.of(tally.file_names())
  for name in io.list_names(folder) {
    if not own_names.has(name) { fail StrayFile { file: name } }
  }
}

fn check_files(folder: Path, tally: Tally) {
  claim if succeeds { check_sizes(folder, tally) returned _ }
  claim if succeeds {
    every id in tally.file_ids() {
      read_back(folder, tally.name_of(id), tally.tail(id)) returned _
    }
  }

  stats = check_sizes(folder, tally)
  for id in tally.file_ids() {
    read_back(folder, tally.name_of(id), tally.tail(id), _ => {})
  }

  // The first file may have been changed while the later ones were being read.
  for name, stat in stats {
    if io.stat(path_of(folder, name)) != stat { fail Changed { file: name } }
  }
}

// Each read lets other tasks run, and fails if the server is shutting down.
fn read_back(folder: Path, name: Str, tail: Tail, use_piece: fn([u8]) fails io.Error) {
  require tail.trusted <= tail.written

  claim never uses files except [files.read, use_piece]

  // **Only what was written.** The file passes just if it has the checksum, or can't be read.
  claim every contents: List<u8> {
    if io.holds(path_of(folder, name).display(), contents) {
      if succeeds {
        tail.is_all_of(contents)
      } else {
        fails io.Error or not tail.is_all_of(contents)
      }
    }
  }

  file = io.open(path_of(folder, name))
  var buffer = List.filled(read_size, u8(0)), at: Int = tail.trusted, checksum: u32 = 0
  if file.size() != tail.written { fail WrongSize { file: name } }
  while at < tail.written {
    invariant every contents: List<u8> {
      if io.holds(file.name, contents) {
        tail.trusted <= at <= contents.size
          and contents.size == tail.written
          and checksum == crc.crc32_of(0, contents[tail.trusted..at])
      }
    }

    size = file.read_at(at, edit buffer)
    if size == 0 { fail WrongSize { file: name } }
    checksum = crc.crc32(checksum, buffer[..size])
    use_piece(buffer[..size])
    at += size
  }

  if checksum != tail.checksum { fail Changed { file: name } }
}

// Returns each file's `Stat`, by its name.
fn check_sizes(folder: Path, tally: Tally) -> Map<Text, io.Stat> {
  var stats = Map<Text, io.Stat>()
  for id in tally.file_ids() {
    name = tally.name_of(id)
    stat = io.stat(path_of(folder, name)) else fail WrongSize { file: name }
    if stat.size != tally.tail(id).written { fail WrongSize { file: name } }
    stats[name] = stat
  }

  stats
}

// ## Terms for the claims

// Whether these are the counts, sizes and checksums that an unbroken upload has at the cursor, and
// each file has an unbroken upload's bytes waiting for it.
pub spec fn Output.is_at(self, input: Input, cursor: Cursor) -> Bool {
  @shard_count() == input.shard_count and @pair_count == cursor.pair_count and every side: Side {
    @pair_count + @unpaired_counts.at(side) == cursor.at(side)
      and every i, tails in @piles { tails.at(side).is_at(input, cursor, pile_at(input, i), side) }
  }
}

// Whether this output is one step on from `earlier`, in any upload whose next step that is.
spec fn Output.follows(self, earlier: Output, step: Step) -> Bool {
  every input: Input {
    every cursor: Cursor {
      if earlier.is_at(input, cursor) and step.is_next(input, cursor) {
        @is_at(input, step.advance(cursor))
      }
    }
  }
}
