// Serves one script's connection. The script's setup belongs to this task, so no other script can
// change it.
import shared_state
import tasks
import server/listener
import ./bench { Answer, Shared, Ticket, answered }
import ./catalog { Catalog }
import ./setup { Setup, max_settings }

const max_line_size = 16 << 10           // This is enough to name every setting at once.
const max_remembered = 2 * max_settings  // This leaves room for misspelled names.

pub const options: listener.Options = listener.Options {
  // A script may pause for hours, and still expects its settings to be there.
  idle_timeout: forever,
  read_timeout: 60s,
  memory_per_connection: 64 << 10,
  shutdown_timeout: 4s,
  limits: tasks.Limits { cpu: :per_slice(10s), memory: 8 << 20 },
}

type Command = set(Setup) | reset | show | show_table | measure

fn parse_command(line: [u8]) -> Command? {
  words = (try line.utf8()).words().list()
  match words {
    ["set", _, ..] => :set(try setup.parse(words[1..]))
    ["reset"] => :reset
    ["show"] => :show
    ["table"] => :show_table
    ["measure"] => :measure
    else => none
  }
}

pub fn handle_connection(edit connection: listener.Connection) {
  var wanted = Setup(), last_ticket: Ticket? = none
  loop {
    connection.mark_idle()
    line = connection.read_line(max_line_size)
    if line.trim().is_empty() { continue }

    // A line that can't be followed closes the connection. It may have been meant to change a
    // setting, and a measurement that was sent behind it would then be taken under the wrong one.
    command = parse_command(line) else return connection.send("error bad-command\n")
    reply = match command {
      :set(changes) => {
        setup.update(edit wanted, changes)
        if wanted.size > max_remembered { return connection.send("error too-many-settings\n") }
        acknowledge(edit wanted)
      }
      :reset => {
        wanted = Setup()
        acknowledge(edit wanted)
      }
      :measure => {
        connection.flush()  // The table may change during this wait, so the defaults come after it.
        adopt_defaults(edit wanted)
        measure(edit connection, wanted, edit last_ticket)
      }
      :show => {
        adopt_defaults(edit wanted)
        setup.format("setup", wanted)
      }
      :show_table => describe_table()
    }

    connection.send("{reply}\n")
  }
}

fn current_catalog() -> Frozen<Catalog>? { shared_state.read(Shared, state => state.catalog) }

// The defaults are copied into the script's setup, so that they stay put even if the instrument
// comes back with different ones.
fn adopt_defaults(edit wanted: Setup) {
  if current_catalog() is some(current) { current.fill_defaults(edit wanted) }
}

fn acknowledge(edit wanted: Setup) -> Text {
  adopt_defaults(edit wanted)
  current = current_catalog() else return "warning no-instrument"
  if current.problem(wanted) is some(problem) { "warning {problem.describe()}" } else { "ok" }
}

fn describe_table() -> Text {
  lines = (current_catalog() else return "error no-instrument").lines()
  var text = "table {lines.size}"
  for line in lines { text.add("\n{line}") }

  text
}

// ## Measuring

// However the connection ends, this is dropped and takes the request out of the line.
unique type Place { ticket: Ticket } cleanup leave_line(ticket)

fn leave_line(ticket: Ticket) {
  shared_state.change(Shared, (state, _) => state.forget(ticket))
}

fn measure(edit connection: listener.Connection, wanted: Setup, edit last_ticket: Ticket?) -> Text {
  ticket = shared_state.change(
    Shared,
    (state, tx) => state.submit(edit tx, wanted, last_ticket, Clock.monotonic()),
  ) catch refusal {
    return match refusal {
      :no_instrument => "error no-instrument"
      :unfit(problem) => "error {problem.describe()}"
    }
  }

  place = Place { ticket }
  last_ticket = ticket
  loop {
    if find_answer(place.ticket) is some(answer) { return describe(answer) }

    // A script that has closed its sending side may still be reading, so it keeps its place.
    _ = connection.wait_for(answered.derive(ticket), forever, () => find_answer(ticket) is not none)
  }
}

fn find_answer(ticket: Ticket) -> Answer? {
  shared_state.read(Shared, state => state.answer_for(ticket))
}

fn describe(answer: Answer) -> Text {
  match answer {
    :served(:measured(:reading(text))) => "reading {text}"
    :served(:measured(:failed(reason))) => "error failed {reason}".trim_end()
    :served(:rejected(step, reason)) => {
      "error rejected {step.setting}={step.value} {reason}".trim_end()
    }
    :no_route(:unreachable) => "error unreachable"
    :no_route(:too_hard) => "error too-hard"
    :instrument_lost => "error instrument-lost"
  }
}
