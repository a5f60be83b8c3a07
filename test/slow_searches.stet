// Runs the built relay on a table whose routes are slow to find, since in a simulation a search
// takes no time.
import tasks
import ./relay { ask, dial_in, try_dial_in }

const group_count = 3
const tied_count = 17

// In each group, x and y only change while the gate is shut, and a rule ties so many other settings
// to them that there are too many orders to compare. Last come p and q, which can't change at all.
fn slow_table() -> Text {
  var lines = ""
  for g in 0..group_count {
    lines.add("setting gate{g} 1000 open shut\n")
    for name in changing_in(g) { lines.add("setting {name} 1 a b\n") }

    lines.add("forbid x{g}=a y{g}=b gate{g}=open\nforbid x{g}=b y{g}=a gate{g}=open\n")
    lines.add("forbid gate{g}=open x{g}=a {at_b(changing_in(g)[1..])}\n")
  }

  "{lines}setting p 1 a b\nsetting q 1 a b\nforbid p=a q=b\nforbid p=b q=a"
}

fn changing_in(group: Int) -> List<Text> {
  ["x{group}", "y{group}"] + List.filled_by(tied_count, i => "s{group}.{i}")
}

fn at_b(names: [Text]) -> Text { names.map(name => "{name}=b").join(" ") }

fn far_setup() -> Text {
  List.filled_by(group_count, g => at_b(changing_in(g))).join(" ")
}

// The far setup, with every other setting at its default.
fn far_position() -> Text {
  "p=a q=a {List.filled_by(group_count, g => "gate{g}=open").join(" ")} {far_setup()}"
}

fn default_position() -> Text { far_position().replace("=b", "=a") }

// The line is never empty, and yet nothing is sent to the instrument. A ping would come after 15 s.
fn hang_up_during_searches() {
  instrument = dial_in(slow_table(), default_position())
  _scripts = List.filled_by(3, _ => ask("set {far_setup()} p=b q=b", 100))
  _ = take instrument
  for _ in 0..10 {
    _ = tasks.sleep(1s)
    if try_dial_in(slow_table(), default_position()) is not none { return }
  }

  panic("an instrument that hung up kept its place")
}

// Comparing these routes takes many times the limit. The last one doesn't exist, so its script's
// answer shows whether the comparison got that far before the oldest request had its turn.
fn reach_limit_during_searches() {
  var instrument = dial_in(slow_table(), default_position())
  _first = ask("set p=a")
  instrument.expect_line("measure 1")
  _others = List.filled_by(7, _ => ask("set {far_setup()}"))
  var last = ask("set {far_setup()} p=b q=b")
  if not instrument.exchange("reading 1 5").starts_with("set 2 ") { panic("nobody had a turn") }
  instrument.send("goodbye")
  last.expect_line("error instrument-lost")
}

// Parking's search is timed once it's left alone, and a request mustn't have waited for much of it.
fn ask_during_parking_search() {
  var instrument = dial_in(slow_table(), far_position())
  _ = tasks.sleep(30ms)
  asked_at = Clock.monotonic()
  _script = ask("set {far_setup()}")
  instrument.expect_line("measure 1")  // Parking has given way.
  read_at = Clock.monotonic()
  if not instrument.exchange("reading 1 5").starts_with("set 2 ") { panic("it wasn't parked") }
  if read_at - asked_at > (Clock.monotonic() - read_at) / 2 {
    panic("a request waited for parking's search")
  }
}

fn main() {
  relay.with_relay(hang_up_during_searches)
  relay.with_options("--max-wait 250ms", reach_limit_during_searches)
  relay.with_options("--park-after 1ms", ask_during_parking_search)
}
