// The lines that clients send, and the reasons for refusing them. README.md describes the protocol.
import ./pairing { LookAhead }
import ./runs { Name, Settings }
import ./shards { ShardCount }

pub const max_line_size = 256

pub type Command = create(name: Name, settings: Settings)

// The client gets "ERR" and the refusal's text, and then the connection is closed.
pub type Refusal =
  | command  // The line isn't a command, or an argument is out of range.
  | exists   // A run of that name has other settings.
  | down     // The server couldn't save something.

pub fn Refusal.reply(self) -> Text { "ERR {@name}\n" }

pub fn parse_command(line: [u8]) -> Command? {
  match (try line.utf8()).split(' ').list()[..] {
    ["CREATE", name, shards, look_ahead] => :create(try Name.of(name), Settings {
      shard_count: try ShardCount.of(try shards.parse_digits(10)),
      look_ahead: try LookAhead.of(try look_ahead.parse_digits(10)),
    })
    else => none
  }
}
