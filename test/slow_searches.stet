// Runs the built relay on a table whose routes are slow to find, since in a simulation a search
// takes no time.
import tasks
import ./relay { Peer }

const group_count = 3
const tied_count = 17

// In each group, x and y only change while the gate is shut, and a rule ties so many other settings
// to them that there are too many orders to compare. Last come p and q, which can't change at all.
fn slow_table() -> Text {
  var lines = "", ready = "ready p=a q=a"
  for g in 0..group_count {
    lines.add("setting gate{g} 1000 open shut\n")
    ready.add(" gate{g}=open")
    for name in changing_in(g) {
      lines.add("setting {name} 1 a b\n")
      ready.add(" {name}=a")
    }

    lines.add("forbid x{g}=a y{g}=b gate{g}=open\nforbid x{g}=b y{g}=a gate{g}=open\n")
    lines.add("forbid gate{g}=open x{g}=a {at_b(changing_in(g)[1..])}\n")
  }

  "{lines}setting p 1 a b\nsetting q 1 a b\nforbid p=a q=b\nforbid p=b q=a\n{ready}"
}

fn changing_in(group: Int) -> List<Text> {
  ["x{group}", "y{group}"] + List.filled_by(tied_count, i => "s{group}.{i}")
}

fn at_b(names: [Text]) -> Text { names.map(name => "{name}=b").join(" ") }

fn far_setup() -> Text {
  List.filled_by(group_count, g => at_b(changing_in(g))).join(" ")
}

fn dial_in() -> Peer? {
  var instrument = relay.connect_instrument()
  if instrument.exchange(slow_table()) == "ok" { instrument } else { none }
}

// Returns once the relay has taken up the first measurement.
fn ask(setup: Str, measurements: Size = 1) -> Peer {
  var script = relay.connect_script()
  if script.exchange("set {setup}{"\nmeasure".repeat(measurements)}") != "ok" {
    panic("the setup wasn't taken")
  }

  script
}

// The line is never empty, and yet nothing is sent to the instrument. A ping would come after 15 s.
fn hang_up_during_searches() {
  var instrument = dial_in()
  _scripts = List.filled_by(3, _ => ask("{far_setup()} p=b q=b", 100))
  _ = instrument.take()
  for _ in 0..10 {
    _ = tasks.sleep(1s)
    if dial_in() is not none { return }
  }

  panic("an instrument that hung up kept its place")
}

// Comparing these routes takes many times the limit. The last one doesn't exist, so its script's
// answer shows whether the comparison got that far before the oldest request had its turn.
fn reach_limit_during_searches() {
  var instrument = dial_in() else panic("the table wasn't taken")
  _first = ask("p=a")
  if instrument.receive() != "measure 1" { panic("the first script had no turn") }
  _others = List.filled_by(7, _ => ask(far_setup()))
  var last = ask("{far_setup()} p=b q=b")
  if not instrument.exchange("reading 1 5").starts_with("set 2 ") { panic("nobody had a turn") }
  instrument.send("goodbye")
  if last.receive() != "error instrument-lost" { panic("an overdue request waited for searches") }
}

// Parking's search is timed once it's left alone, and a request mustn't have waited for much of it.
fn ask_during_parking_search() {
  (lines, _) = slow_table().cut_last('\n')
  gates = List.filled_by(group_count, g => "gate{g}=open").join(" ")
  var instrument = relay.connect_instrument()
  if instrument.exchange("{lines}\nready p=a q=a {gates} {far_setup()}") != "ok" {
    panic("the table wasn't taken")
  }

  _ = tasks.sleep(30ms)
  asked_at = Clock.monotonic()
  _script = ask(far_setup())
  if instrument.receive() != "measure 1" { panic("parking didn't give way") }
  read_at = Clock.monotonic()
  if not instrument.exchange("reading 1 5").starts_with("set 2 ") { panic("it wasn't parked") }
  if read_at - asked_at > (Clock.monotonic() - read_at) / 2 {
    panic("a request waited for parking's search")
  }
}

fn main() {
  relay.with_relay(10s, hang_up_during_searches)
  relay.with_relay(250ms, reach_limit_during_searches)
  relay.with_options(["--park-after", "1ms"], ask_during_parking_search)
}
