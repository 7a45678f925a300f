// Handles one connection: it reads each request, carries it out, and sends the reply.
import net
import server/listener
import ./protocol { Refusal }
import ./runs

pub const options: listener.Options = listener.Options { shutdown_timeout: 8s }

pub fn handle_connection(edit connection: listener.Connection) {
  run_commands(edit connection) catch Refusal(refusal) { connection.send(refusal.reply()) }
}

fn run_commands(edit connection: listener.Connection) {
  loop {
    match protocol.parse_command(read_request(edit connection)) else fail Refusal.command {
      :create(name, settings) => {
        create(name, settings)
        connection.send("OK\n")
      }
    }
  }
}

fn read_request(edit connection: listener.Connection) -> List<u8> {
  connection.mark_idle()  // A shutdown doesn't wait for a connection that is between requests.
  connection.read_line(protocol.max_line_size)
}

fn create(name: runs.Name, settings: runs.Settings) {
  has_those_settings = runs.create(name, settings) catch e {
    Log.line("can't create run {name}: {e}")
    fail Refusal.down
  }

  if not has_those_settings { fail Refusal.exists }
}

// The listener calls this whenever a connection ends, unless handle_connection returned normally.
pub fn send_goodbye(socket: net.Conn, reason: listener.EndReason) {
  match reason {
    :too_long => _ = Net.write(socket, Refusal.command.reply())
    :full | :draining | :idle | :stopped(_) | :closed | :aborted => {}
  }
}
