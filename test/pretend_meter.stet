// Runs demo/meter.py, which real adapters are modeled on.
import exec
import tasks
import ./relay

const source: Str = embed "../demo/meter.py"

fn start_meter() -> exec.Child {
  command = exec.any_program("python3", ["-c", source, "127.0.0.1", "{relay.instrument_port()}"])
  :started(meter) =
    exec.start(command, exec.Start { error: :inherit }) else panic("the meter didn't start")
  meter
}

fn take_over_from_another_instrument() {
  var first = relay.connect_instrument()
  if first.exchange("setting gain 1 low\nready gain=low") != "ok" {
    panic("the table wasn't taken")
  }

  _meter = start_meter()
  _ = tasks.sleep(1s)
  Net.close(first.socket)
  _ = tasks.sleep(3s)
  var script = relay.connect_script()
  reply = script.exchange("measure")
  if reply != "reading 0 lux" { panic("the meter didn't take over: {reply}") }
}

fn main() { relay.with_relay(10s, take_over_from_another_instrument) }
