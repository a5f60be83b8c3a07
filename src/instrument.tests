// These tests run a relay whose planner is broken. It takes one given route for every request.
import net
import sim
import server/scenarios { close, write_bytes }
import ./bench
import ./link { Link }
import ./peers { dial_in, post, receive, send }
import ./script
import ./setup { Choice }

fn follow(edit connection: listener.Connection, edit meter: Meter, route: Str) {
  steps = route.words().map(word => {
    (setting, value) = word.cut('=')
    Choice { setting, value: value else "" }
  })

  var link = Link(30s)
  while tasks.sleep(500ms) is :woke {
    for request in shared_state.read(Shared, state => state.line()) {
      outcome = meter.measure_in(edit link, edit connection, steps, request.wanted)
      shared_state.change(
        Shared,
        (state, tx) => state.answer(edit tx, request.ticket, :served(outcome)),
      )
    }
  }
}

fn listen(
  port: net.Port,
  limits: listener.Options,
  handle: concurrent fn(edit listener.Connection) fails listener.EndReason,
) {
  _ = listener.serve("127.0.0.1", port, limits, _ => {}, peer => handle(edit peer), (_, _) => {})
}

fn handle_instrument(edit connection: listener.Connection, route: Str) {
  with_meter(edit connection, (peer, meter) => follow(edit peer, edit meter, route))
}

fn broken_relay(route: Str) -> u8 {
  with Shared = bench.new() {
    _ = tasks.all(
      () => listen(8090, script.options, peer => script.handle_connection(edit peer, 60s)),
      () => listen(7001, options, peer => handle_instrument(edit peer, route)),
    )
  }

  0
}

const dim_request = "set range=low filter=dark shutter=open\nmeasure\n"

test "a sound route is followed, whoever planned it" with scenarios {
  scenarios.run(
    () => broken_relay("range=low filter=dark shutter=open"),
    () => {
      dial_in()
      expect post("ann", dim_request) == "ok\n"
      expect receive("meter") == "set 1 range=low\n"
      expect send("meter", "ok 1\n") == "set 2 filter=dark\n"
      expect send("meter", "ok 2\n") == "set 3 shutter=open\n"
      expect send("meter", "ok 3\n") == "measure 4\n"
      expect send("meter", "reading 4 5\n") == ""
      expect receive("ann") == "reading 5\n"
    },
  )
}

test "the relay hangs up where a route goes wrong, and the instrument can dial in again"
    with scenarios {
  sim.allow_panics(1)
  route = each(
    "range=low shutter=open filter=dark",  // It passes through a forbidden combination.
    "range=low",                           // It stops short.
    "range=low gain=10",                   // The table has no such setting.
    "range=low filter=off",                // It has no such value.
  )
  scenarios.run(
    () => broken_relay(route),
    () => {
      dial_in()
      expect post("ann", dim_request) == "ok\n"
      expect post("bob", "measure\n") == ""
      expect receive("meter") == "set 1 range=low\n"
      reply = write_bytes("meter", "ok 1\n", 1s)
      expect reply.bytes().utf8_lossy() == ""
      expect reply.is_closed()
      close("meter")
      expect receive("ann") == "error instrument-lost\n"
      expect receive("bob") == "error instrument-lost\n"

      dial_in()
      expect send("ann", "show\n") == "setup range=low filter=dark shutter=open units=lux\n"
    },
  )
}
