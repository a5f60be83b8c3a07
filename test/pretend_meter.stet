// Runs demo/meter.py, which real adapters are modeled on.
import exec
import net
import tasks
import ./relay { Peer }

const source: Str = embed "../demo/meter.py"

fn start_meter() -> exec.Child {
  command = exec.any_program("python3", ["-c", source, "127.0.0.1", "{relay.instrument_port()}"])
  :started(meter) =
    exec.start(command, exec.Start { error: :inherit }) else panic("the meter didn't start")
  meter
}

fn take_over_from_another_instrument() {
  first = relay.dial_in("setting gain 1 low", "gain=low")
  meter = start_meter()
  _ = tasks.sleep(1s)
  Net.close(first.socket)
  _ = tasks.sleep(3s)
  var script = relay.connect_script()
  script.send("measure")
  script.expect_line("reading 0 lux")
  _ = take meter
}

// Plays the relay until the meter has sent its table. Returns none if it doesn't dial in within 5
// s.
fn await_table(address: net.Conn) -> Peer? {
  :ok(socket) = tasks.limit_waits(5s, () => Net.accept(address)) else return none
  var meter = Peer(socket)
  while not meter.receive().starts_with("ready ") {}

  meter
}

// Each is all that the relay says before it hangs up, and the meter's exit code if that ends it.
const goodbyes: List<(Text, Int?)> = [
  ("error already-connected\n", none),
  ("error full\n", none),
  ("error bad-line\n", 1),
  ("error too-long\n", 1),
  ("ok\nerror no-reply\n", 1),
  ("ok\nerror bad-reply\n", 1),
  ("ok\n", 0),
  ("", 0),
]

fn say_goodbye(take meter: Peer, goodbye: Str) {
  meter.connection.send(goodbye)
  meter.connection.flush()
}

// The meter is first turned away once, to show that each later try is treated as the first is.
fn answer_with(goodbye: Str, exit_code: Int?) {
  address = net.listen("127.0.0.1", relay.instrument_port())
  meter = start_meter()
  for said in ["error already-connected\n", goodbye] {
    say_goodbye(await_table(address) else panic("the meter didn't dial in"), said)
  }

  said_at = Clock.monotonic()
  if exit_code is some(code) {
    if tasks.limit_waits(5s, () => exec.wait_for_end(meter)) != :exited(code) {
      panic("the meter didn't end with {code} after {goodbye}")
    }
  } else if await_table(address) is none or Clock.monotonic() - said_at < 800ms {
    panic("the meter didn't dial in again a second after {goodbye}")
  }
}

fn main() {
  for (goodbye, exit_code) in goodbyes { answer_with(goodbye, exit_code) }

  relay.with_relay(take_over_from_another_instrument)
}
