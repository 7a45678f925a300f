// A gzip run's files are written plain, and packed once they're complete. So the packed bytes
// depend on nothing but the plain ones, however the upload went.
import crc
import gzip
import io
import ./checking { check_names, check_sizes, read_back }
import ./layout { FileId, Folders, path_of }
import ./sides { Both }
import ./tallies { Tail, Tally }

// A long sync would hold up a shutdown.
const max_unsynced_size = 32 << 20

// Makes the packed files afresh, and returns what they hold.
pub fn pack(folders: Folders, plain: Tally) -> Tally {
  claim if succeeds {
    every id in plain.file_ids() { pack_file(folders, plain, id) returned _ }
  }

  to = folders.for_packed().hidden
  io.remove_tree(to)
  check_names(folders.hidden, plain)
  _ = check_sizes(folders.hidden, plain)
  io.make_folders(to)

  var piles = List.filled(plain.shard_count() + 1, Both { first: Tail {}, second: Tail {} })
  for id in plain.file_ids() { piles[id.pile].at(id.side) = pack_file(folders, plain, id) }
  io.sync(to)
  Tally.of_piles(plain.pair_count, plain.unpaired_counts, piles, :gzip)
}

// The text is checked as it's packed, so there's no moment at which it could change unnoticed.
fn pack_file(folders: Folders, plain: Tally, id: FileId) -> Tail {
  require plain.tail(id).trusted == 0  // No release without checksums had gzip runs.

  claim if succeeds {
    read_back(folders.hidden, plain.name_of(id), plain.tail(id)) returned _
  }

  claim if succeeds {
    after io.File.write_at_yielding(_, _, _) returned _ { io.File.sync returned _ }
  }

  path = path_of(folders.for_packed().hidden, id.name(plain.shard_count(), :gzip))
  file = io.create_new(path, none)

  // Users record the checksums of these bytes, so keep the level and `read_size` as they are.
  var compressor = gzip.Compressor.new(:gzip, :default)
  var packed = Tail {}
  read_back(folders.hidden, plain.name_of(id), plain.tail(id), text => {
    compressor.write(text, edit packed.waiting)
    write_waiting(edit packed, file)
  })

  compressor.finish(edit packed.waiting)
  write_waiting(edit packed, file)
  file.sync()
  packed
}

fn write_waiting(edit tail: Tail, file: io.File) {
  file.write_at_yielding(tail.written, tail.waiting)
  if tail.written % max_unsynced_size + tail.waiting.size >= max_unsynced_size { file.sync() }
  tail.written += tail.waiting.size
  tail.checksum = crc.crc32(tail.checksum, tail.waiting)
  tail.waiting = []  // `clear` would keep the memory, for each of up to 514 files.
}

// Call this once the packed files are published. It's safe to call it again.
pub fn remove_plain_files(folders: Folders, plain: Tally) {
  for name in plain.file_names() { io.remove(path_of(folders.hidden, name), durable: false) }
  _ = io.remove_folder_if_empty(folders.hidden, durable: false)
  io.sync(folders.parent)
}
