// Serves one script's connection. The script's setup belongs to this task, so no other script can
// change it.
import shared_state
import tasks
import server/listener
import ./bench { Shared }
import ./catalog { Catalog }
import ./setup { Setup, max_settings }

const max_line_size = 16 << 10           // This is enough to name every setting at once.
const max_remembered = 2 * max_settings  // This leaves room for misspelled names.

pub const options: listener.Options = listener.Options {
  // A script may pause for hours, and still expects its settings to be there.
  idle_timeout: forever,
  read_timeout: 60s,
  memory_per_connection: 64 << 10,
  shutdown_timeout: 4s,
  limits: tasks.Limits { cpu: :per_slice(10s), memory: 8 << 20 },
}

type Command = set(Setup) | reset | show | show_table

fn parse_command(line: [u8]) -> Command? {
  words = (try line.utf8()).words().list()
  match words {
    ["set", _, ..] => :set(try setup.parse(words[1..]))
    ["reset"] => :reset
    ["show"] => :show
    ["table"] => :show_table
    else => none
  }
}

pub fn handle_connection(edit connection: listener.Connection) {
  var wanted = Setup()
  loop {
    connection.mark_idle()
    line = connection.read_line(max_line_size)
    if line.trim().is_empty() { continue }

    // A line that can't be followed closes the connection. It may have been meant to change a
    // setting, and a measurement that was sent behind it would then be taken under the wrong one.
    command = parse_command(line) else return connection.send("error bad-command\n")
    reply = match command {
      :set(changes) => {
        for setting, value in changes { wanted[setting] = value }
        if wanted.size > max_remembered { return connection.send("error too-many-settings\n") }
        acknowledge(edit wanted)
      }
      :reset => {
        wanted = Setup()
        acknowledge(edit wanted)
      }
      :show => {
        if current_catalog() is some(current) { current.fill_defaults(edit wanted) }
        setup.format("setup", wanted)
      }
      :show_table => describe_table()
    }

    connection.send("{reply}\n")
  }
}

fn current_catalog() -> Frozen<Catalog>? { shared_state.read(Shared, state => state.catalog) }

// The defaults are copied into the script's setup, so that they stay put even if the instrument
// comes back with different ones.
fn acknowledge(edit wanted: Setup) -> Text {
  current = current_catalog() else return "warning no-instrument"
  current.fill_defaults(edit wanted)
  if current.problem(wanted) is some(problem) { "warning {problem.describe()}" } else { "ok" }
}

fn describe_table() -> Text {
  lines = (current_catalog() else return "error no-instrument").lines()
  var text = "table {lines.size}"
  for line in lines { text.add("\n{line}") }

  text
}
