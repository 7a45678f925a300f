// Says which files a run has, what they're called and where they are.
import ./sides { Side }

pub type ShardCount = Int where 1 <= it <= 256

pub table Format | extension: Str {
  plain          | "fastq"
  gzip           | "fastq.gz"
}

// Reads land in piles, each of which has a file for each side. The shards are numbered from 0, and
// the unpaired list is the pile after the last shard.
pub data FileId { pile: Size, side: Side }

pub fn file_ids(shard_count: Size) -> List<FileId> {
  claim every id: FileId { result.has(id) == (id.pile <= shard_count) }

  var ids = List<FileId>()
  for pile in 0..=shard_count {
    for side in Side.all { ids.push(FileId { pile, side }) }
  }

  ids
}

pub fn FileId.name(self, shard_count: Size, format: Format = :plain) -> Text {
  stem = if @pile < shard_count { "shard-{(@pile + 1).zero_pad(3)}" } else { "unpaired" }
  "{stem}_R{@side.number}.{format.extension}"
}

// The files grow in the hidden folder, which is published by giving it the run's name.
pub data Folders { parent: Path, hidden: Path, published: Path }

pub fn Folders.new(parent: Path, run: Str) -> Folders {
  Folders { parent, hidden: "{parent}/.{run}", published: "{parent}/{run}" }
}

// Packed files have a folder inside the hidden one, and it's that which is published.
pub fn Folders.for_packed(self) -> Folders { Folders { ..self, hidden: "{@hidden}/packed" } }

pub fn path_of(folder: Path, name: Str) -> Path { "{folder}/{name}" }
