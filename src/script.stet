// Serves one script's connection. The script's setup belongs to this task, so no other script can
// change it.
import net
import tasks
import server/listener
import ./setup { Setup, max_settings }

const max_line_size = 16 << 10  // This is enough to name every setting at once.

pub const options: listener.Options = listener.Options {
  // A script may pause for hours, and still expects its settings to be there.
  idle_timeout: forever,
  read_timeout: 60s,
  memory_per_connection: 64 << 10,
  shutdown_timeout: 4s,
  limits: tasks.Limits { cpu: :per_slice(10s), memory: 4 << 20 },
}

type Command = set(Setup) | reset | show

fn parse_command(line: [u8]) -> Command? {
  words = (try line.utf8()).words().list()
  match words {
    ["set", _, ..] => :set(try setup.parse(words[1..]))
    ["reset"] => :reset
    ["show"] => :show
    else => none
  }
}

pub fn handle_connection(edit connection: listener.Connection) {
  var wanted = Setup()
  loop {
    connection.mark_idle()
    line = connection.read_line(max_line_size)
    if line.trim().is_empty() { continue }

    // A line that can't be followed closes the connection. It may have been meant to change a
    // setting, and a measurement that was sent behind it would then be taken under the wrong one.
    command = parse_command(line) else return connection.send("error bad-command\n")
    reply = match command {
      :set(changes) => {
        for setting, value in changes { wanted[setting] = value }
        if wanted.size > max_settings { return connection.send("error too-many-settings\n") }
        "ok"
      }
      :reset => {
        wanted = Setup()
        "ok"
      }
      :show => setup.format("setup", wanted)
    }

    connection.send("{reply}\n")
  }
}

pub fn send_goodbye(socket: net.Conn, reason: listener.EndReason) {
  match reason {
    :full => _ = Net.write(socket, "error full\n")
    :too_long => _ = Net.write(socket, "error too-long\n")
    :draining | :idle | :stopped(_) | :closed | :aborted => {}
  }
}
