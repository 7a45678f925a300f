// The lines that clients send, and the reasons for refusing them. README.md describes the protocol.
import ./fastq { Malformed }
import ./layout { Format, ShardCount }
import ./pairing { LookAhead }
import ./runs { Name, Settings }
import ./sides { Side }

pub const max_line_size = 256
pub const max_chunk_size = 1 << 20

pub type ChunkSize = Int where 1 <= it <= max_chunk_size

pub type Command =
  | create(name: Name, settings: Settings)
  | send(name: Name, side: Side)
  | status(name: Name)
  | drop(name: Name)

// What may follow SEND.
pub type FileCommand =
  | chunk(offset: Size, size: ChunkSize, checksum: u32)
  | end(size: Size, checksum: u32)

// The client gets "ERR" and the refusal, and then the connection is closed.
pub type Refusal =
  | command            // The line isn't a command here, or an argument is out of range.
  | exists             // A run of that name has other settings.
  | unknown            // There's no run of that name.
  | published          // The run is published, so it can't be dropped.
  | offset             // The chunk doesn't start where the last one ended.
  | checksum           // The chunk was damaged.
  | record(Malformed)  // The file has a malformed record.
  | gzip               // The file is gzipped, and can't be unpacked.
  | mismatch           // The file isn't the one that the server has received.
  | apart              // Too many records of both files follow the last pair.
  | replaced           // A newer connection is sending this file.
  | alone              // This file is ahead, and nobody is sending the other.
  | busy               // The server is full, or the run is being dropped.
  | down               // The server couldn't save something, or is shutting down.

pub fn Refusal.reply(self) -> Text {
  match self {
    :command => "ERR command\n"
    :exists => "ERR exists\n"
    :unknown => "ERR unknown\n"
    :published => "ERR published\n"
    :offset => "ERR offset\n"
    :checksum => "ERR checksum\n"
    :record(malformed) => "ERR record {malformed.offset} {malformed.flaw.name}\n"
    :gzip => "ERR gzip\n"
    :mismatch => "ERR mismatch\n"
    :apart => "ERR apart\n"
    :replaced => "ERR replaced\n"
    :alone => "ERR alone\n"
    :busy => "ERR busy\n"
    :down => "ERR down\n"
  }
}

pub fn parse_command(line: [u8]) -> Command? {
  match (try line.utf8()).split(' ').list()[..] {
    ["CREATE", name, shards, look_ahead] => parse_create(name, shards, look_ahead, :plain)
    ["CREATE", name, shards, look_ahead, "gzip"] => parse_create(name, shards, look_ahead, :gzip)
    ["STATUS", name] => :status(try Name.of(name))
    ["DROP", name] => :drop(try Name.of(name))
    ["SEND", name, "1"] => :send(try Name.of(name), :first)
    ["SEND", name, "2"] => :send(try Name.of(name), :second)
    else => none
  }
}

fn parse_create(name: Str, shards: Str, look_ahead: Str, format: Format) -> Command? {
  :create(try Name.of(name), Settings {
    shard_count: try ShardCount.of(try shards.parse_digits(10)),
    look_ahead: try LookAhead.of(try look_ahead.parse_digits(10)),
    format,
  })
}

pub fn parse_file_command(line: [u8]) -> FileCommand? {
  match (try line.utf8()).split(' ').list()[..] {
    ["CHUNK", offset, size, checksum] => :chunk(
      try parse_size(offset),
      try ChunkSize.of(try size.parse_digits(10)),
      try parse_checksum(checksum),
    )
    ["END", size, checksum] => :end(try parse_size(size), try parse_checksum(checksum))
    else => none
  }
}

fn parse_size(word: Str) -> Size? { Size.of(try word.parse_digits(10)) }

fn parse_checksum(word: Str) -> u32? { u32.of(try word.parse_digits(16)) }
