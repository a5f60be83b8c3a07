// relay --scripts HOST:PORT --instrument HOST:PORT [OPTIONS]
//
// Lets several scripts share one instrument, each with its own settings. README.md has the
// protocol.

import cli
import net
import tasks
import server/listener
import ./bench { Shared }
import ./instrument
import ./link
import ./meter
import ./script
import ./turns { Timing }

// Every change and every measurement goes through the Meter's checks.
claim never uses link.Link.change except [meter.Meter.change]
claim never uses link.Link.measure except [meter.Meter.measure]

// A change is either for a script, or parking's.
claim never uses meter.Meter.change except [meter.Meter.set_up, turns.park]
claim never uses turns.park except [turns.park_when_due]

// A script's changes and measurements are for its turn, or in its hold.
claim never uses meter.Meter.set_up except [turns.carry_out]
claim never uses meter.Meter.measure_in except [turns.carry_out]
claim never uses turns.carry_out except [turns.serve_line, turns.serve_holder]

// Those two jobs and parking are only taken up by `serve`, whose claims say when.
claim never uses turns.serve_line except [turns.serve]
claim never uses turns.serve_holder except [turns.serve]
claim never uses turns.park_when_due except [turns.serve]

// The record of its settings starts from what the instrument says as it dials in.
claim never uses meter.Meter.new except [instrument.read_table]

// Only a script's own connection puts its requests in line, reads their answers or takes them out.
claim never uses bench.Bench.submit except [script.handle_connection]
claim never uses bench.Bench.answer_for except [script.Script.measure, script.Script.hold]
claim never uses bench.Bench.forget except [script.handle_connection]

// An answer comes from the turns, or says that the instrument was lost or the hold has ended.
claim never uses bench.Bench.answer except [turns.serve, bench.Bench.detach, bench.Bench.end_hold]

// Only a turn begins a hold, so none can begin during another's. Its script or the turns end it.
claim never uses bench.Bench.begin_hold except [turns.serve_line]
claim never uses bench.Bench.end_hold except [turns.serve, script.leave]

data Options is cli.Cli {
  scripts: net.Address,          // where the scripts connect
  instrument: net.Address,       // where the instrument dials in
  max_wait: Wait = 10s,          // how long a script may be passed over for closer setups
  max_hold: Wait = 60s,          // the longest that a script may hold the instrument
  linger: Wait = 100ms,          // how long a script's setup is kept for its next measurement
  reply_timeout: Timeout = 30s,  // the instrument's time to reply, on top of a change's
  park_after: Timeout?,          // how long it may be idle before it's put back to its defaults
}

type Wait = Duration where it >= 0s
type Timeout = Duration where it > 0s

// The exit code is 2 for a bad option, and 1 for any other failure.
fn main() {
  options = cli.read<Options>("relay")
  timing = Timing {
    max_wait: options.max_wait,
    linger: options.linger,
    reply_timeout: options.reply_timeout,
    park_after: options.park_after,
  }

  with Shared = bench.new() {
    _ = tasks.all(
      () => serve_scripts(options.scripts, options.max_hold),
      () => serve_instrument(options.instrument, timing),
    )
  }
}

fn serve_scripts(address: net.Address, max_hold: Duration) {
  has_listened = listener.serve(
    address.host,
    address.port,
    script.options,
    port => Console.line("listening for scripts on {address.line_with_port(port)}"),
    connection => script.handle_connection(edit connection, max_hold),
    send_goodbye,
  )
  if not has_listened { tasks.quit(1) }
}

fn serve_instrument(address: net.Address, timing: Timing) {
  has_listened = listener.serve(
    address.host,
    address.port,
    instrument.options,
    port => Console.line("listening for the instrument on {address.line_with_port(port)}"),
    connection => instrument.handle_connection(edit connection, timing),
    send_goodbye,
  )
  if not has_listened { tasks.quit(1) }
}

fn send_goodbye(socket: net.Conn, reason: listener.EndReason) {
  match reason {
    :full => _ = Net.write(socket, "error full\n")
    :too_long => _ = Net.write(socket, "error too-long\n")
    :draining | :idle | :stopped(_) | :closed | :aborted => {}
  }
}
