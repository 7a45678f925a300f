// Checks that a folder holds just what a run's tally says, by reading the files back.
import crc
import io
import ./layout { path_of }
import ./tallies { Tail, Tally }

// This also sets the pieces in which a file is packed, so changing it may change the packed bytes.
pub const read_size = 256 << 10

// A file hasn't the size that the run saved, so someone else has changed or removed it.
pub data WrongSize { file: Text }

// A file has the right size, but it doesn't hold what was written, or changed during the check.
pub data Changed { file: Text }

// The hidden folder has a file that isn't this run's, such as a shard of an earlier run.
pub data StrayFile { file: Text }

pub fn check_names(folder: Path, tally: Tally) {
  own_names = Set.of(tally.file_names())
  for name in io.list_names(folder) {
    if not own_names.has(name) { fail StrayFile { file: name } }
  }
}

pub fn check_files(folder: Path, tally: Tally) {
  claim if succeeds { check_sizes(folder, tally) returned _ }
  claim if succeeds {
    every id in tally.file_ids() {
      read_back(folder, tally.name_of(id), tally.tail(id)) returned _
    }
  }

  stats = check_sizes(folder, tally)
  for id in tally.file_ids() {
    read_back(folder, tally.name_of(id), tally.tail(id), _ => {})
  }

  // The first file may have been changed while the later ones were being read.
  for name, stat in stats {
    if io.stat(path_of(folder, name)) != stat { fail Changed { file: name } }
  }
}

// Each read lets other tasks run, and fails if the server is shutting down.
pub fn read_back(folder: Path, name: Str, tail: Tail, use_piece: fn([u8]) fails io.Error) {
  require tail.trusted <= tail.written

  claim never uses files except [files.read, use_piece]

  // **Only what was written.** The file passes just if it has the checksum, or can't be read.
  claim every contents: List<u8> {
    if io.holds(path_of(folder, name).display(), contents) {
      if succeeds {
        tail.is_all_of(contents)
      } else {
        fails io.Error or not tail.is_all_of(contents)
      }
    }
  }

  file = io.open(path_of(folder, name))
  var buffer = List.filled(read_size, u8(0)), at: Int = tail.trusted, checksum: u32 = 0
  if file.size() != tail.written { fail WrongSize { file: name } }
  while at < tail.written {
    invariant every contents: List<u8> {
      if io.holds(file.name, contents) {
        tail.trusted <= at <= contents.size
          and contents.size == tail.written
          and checksum == crc.crc32_of(0, contents[tail.trusted..at])
      }
    }

    size = file.read_at(at, edit buffer)
    if size == 0 { fail WrongSize { file: name } }
    checksum = crc.crc32(checksum, buffer[..size])
    use_piece(buffer[..size])
    at += size
  }

  if checksum != tail.checksum { fail Changed { file: name } }
}

// Returns each file's `Stat`, by its name.
pub fn check_sizes(folder: Path, tally: Tally) -> Map<Text, io.Stat> {
  var stats = Map<Text, io.Stat>()
  for id in tally.file_ids() {
    name = tally.name_of(id)
    stat = io.stat(path_of(folder, name)) else fail WrongSize { file: name }
    if stat.size != tally.tail(id).written { fail WrongSize { file: name } }
    stats[name] = stat
  }

  stats
}
