// Writes an output's text to the files in its run's hidden folder.
part of shards

pub const max_parallel_writes = 8

// Creates the files, or cuts them back to the sizes that this output starts from.
pub fn Output.prepare_files(self, folders: Folders) {
  claim if succeeds {
    every id: FileId {
      if @has_file(id) { cut_back(folders.hidden, @name_of(id), @tail(id)) returned _ }
    }
  }

  // After an attempt that failed partway, one call would make only the deepest name durable.
  io.make_folders(folders.parent)
  io.make_folders(folders.hidden)
  @each_file((name, tail) => cut_back(folders.hidden, name, tail))
  io.sync(folders.hidden)
}

fn cut_back(folder: Path, name: Str, tail: Tail) {
  claim before io.open_to_write(path, _, _) { path == path_of(folder, name) }
  claim if succeeds { io.File.resize(_, tail.written) returned _ }
  claim if succeeds {
    after io.File.resize(_, _) returned _ { io.File.sync returned _ }
  }

  file = io.open_to_write(path_of(folder, name), durable: false)
  if file.size() < tail.written { fail WrongSize { file: name } }
  file.resize(tail.written)
  file.sync()
}

// Makes all that has been added durable, and returns what the files then hold.
pub fn Output.write(edit self, folders: Folders) -> Tally {
  spec output = old self

  // Each file gets the text that was waiting for it, and no other.
  claim before append(folder, name, tail) {
    folder == folders.hidden and any id: FileId {
      output.has_file(id) and name == output.name_of(id) and tail == output.tail(id)
    }
  }

  claim if succeeds {
    every id: FileId {
      if output.has_file(id) {
        append(folders.hidden, output.name_of(id), output.tail(id)) returned _
      }
    }
  }

  claim if fails { self == output }
  claim every input: Input {
    every cursor: Cursor {
      if succeeds and output.is_at(input, cursor) {
        @is_at(input, cursor) and result.is_at(input, cursor)
      }
    }
  }

  @each_file((name, tail) => append(folders.hidden, name, tail))
  tally = @tally()
  self = Output(tally)
  tally
}

// What the files will hold once all that's waiting has been written.
fn Output.tally(self) -> Tally {
  claim every input: Input {
    every cursor: Cursor {
      if @is_at(input, cursor) { result.is_at(input, cursor) }
    }
  }

  Tally.of_piles(@pair_count, @unpaired_counts, @piles)
}

fn append(folder: Path, name: Str, tail: Tail) {
  claim before io.open_to_write(path, _, _) { path == path_of(folder, name) }
  claim before io.File.write_at_yielding(_, at, text) {
    at == tail.written and text == tail.waiting
  }

  claim if succeeds and tail.waiting.size > 0 { io.File.write_at_yielding returned _ }
  claim if succeeds {
    after io.File.write_at_yielding(_, _, _) returned _ { io.File.sync returned _ }
  }

  if tail.waiting.is_empty() { return }
  file = io.open_to_write(path_of(folder, name), create: false)
  if file.size() < tail.written { fail WrongSize { file: name } }
  file.write_at_yielding(tail.written, tail.waiting)
  file.sync()
}

// Several piles are visited at once, but only one file of each at a time.
fn Output.each_file(self, visit: concurrent fn(Str, Tail) fails io.Error | WrongSize) {
  tasks.each_index(@piles.size, max_tasks: max_parallel_writes, pile => {
    for side in Side.all {
      id = FileId { pile, side }
      visit(@name_of(id), @tail(id))
    }
  })
}

fn Output.name_of(self, id: FileId) -> Text { id.name(@shard_count()) }

fn Output.tail(self, id: FileId) -> read Tail { @piles[id.pile].at(id.side) }

spec fn Output.has_file(self, id: FileId) -> Bool { id.pile < @piles.size }
