// Runs the built relay, since a simulation has no SIGINT. A script resets its connection during its
// turn's first change, and then the relay is stopped.
import net
import tasks
import unix
import ./relay { Peer }

// Confirms the change once it's made, if the relay is still there. Returns when the relay hung up.
fn finish_turn(edit instrument: Peer, request: Str, change_time: Duration) -> MonotonicTime {
  if tasks.limit_waits(change_time, () => Net.wait_for_close(instrument.socket)) is not :closed {
    instrument.send("ok 1")
    if request == "measure" {
      instrument.expect_line("measure 2")
      instrument.send("reading 2 0 lux")
    }

    _ = Net.wait_for_close(instrument.socket)
  }

  Clock.monotonic()
}

// Returns how long after the signal the relay hung up.
fn stop_during_change(request: Str, signal: unix.SignalKind, change_time: Duration) -> Duration {
  server = relay.start("")
  var instrument = relay.dial_in("setting filter {change_time.ms()} clear dark", "filter=clear")
  var script = relay.connect_script()
  script.send("set filter=dark\n{request}")
  instrument.expect_line("set 1 filter=dark")
  net.reset(script.socket)
  _ = tasks.sleep(100ms)

  signaled_at = Clock.monotonic()
  (hung_up_at, _) = tasks.all(
    () => finish_turn(edit instrument, request, change_time),
    () => relay.stop(server, signal),
  )

  hung_up_at - signaled_at
}

fn main() {
  for request in ["measure", "hold 5000"] {
    for signal in [unix.SignalKind.term, unix.SignalKind.int] {
      waited = stop_during_change(request, signal, 800ms)
      if waited < 800ms or waited >= 3s {
        panic("it hung up after {waited}, and not after the change")
      }
    }
  }

  waited = stop_during_change("measure", :term, 10s)
  if waited < 3s or waited >= 5s { panic("it hung up after {waited}, and not after 3s") }
}
