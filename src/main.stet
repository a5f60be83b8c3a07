// relay --scripts HOST:PORT --instrument HOST:PORT [OPTIONS]
//
// Lets several scripts share one instrument, each with its own settings. README.md has the
// protocol.

import cli
import net
import tasks
import server/listener
import ./bench { Shared }
import ./instrument
import ./script

data Options is cli.Cli {
  scripts: net.Address,          // where the scripts connect
  instrument: net.Address,       // where the instrument dials in
  reply_timeout: Timeout = 30s,  // how long the instrument has to reply, on top of a change's time
}

type Timeout = Duration where it > 0s

// The exit code is 2 for a bad option, and 1 for any other failure.
fn main() {
  options = cli.read<Options>("relay")
  with Shared = bench.new() {
    _ = tasks.all(
      () => serve_scripts(options.scripts),
      () => serve_instrument(options.instrument, options.reply_timeout),
    )
  }
}

fn serve_scripts(address: net.Address) {
  has_listened = listener.serve(
    address.host,
    address.port,
    script.options,
    port => Console.line("listening for scripts on {address.line_with_port(port)}"),
    connection => script.handle_connection(edit connection),
    send_goodbye,
  )
  if not has_listened { tasks.quit(1) }
}

fn serve_instrument(address: net.Address, reply_timeout: Duration) {
  has_listened = listener.serve(
    address.host,
    address.port,
    instrument.options,
    port => Console.line("listening for the instrument on {address.line_with_port(port)}"),
    connection => instrument.handle_connection(edit connection, reply_timeout),
    send_goodbye,
  )
  if not has_listened { tasks.quit(1) }
}

fn send_goodbye(socket: net.Conn, reason: listener.EndReason) {
  match reason {
    :full => _ = Net.write(socket, "error full\n")
    :too_long => _ = Net.write(socket, "error too-long\n")
    :draining | :idle | :stopped(_) | :closed | :aborted => {}
  }
}
