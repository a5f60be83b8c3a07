// relay --scripts HOST:PORT
//
// Lets several scripts share one instrument, each with its own settings. README.md has the
// protocol.

import cli
import net
import tasks
import server/listener
import ./script

data Options is cli.Cli {
  scripts: net.Address,  // where the scripts connect
}

// The exit code is 2 for a bad option, and 1 for any other failure.
fn main() {
  Options { scripts: address } = cli.read<Options>("relay")
  has_listened = listener.serve(
    address.host,
    address.port,
    script.options,
    port => Console.line("listening for scripts on {address.line_with_port(port)}"),
    connection => script.handle_connection(edit connection),
    script.send_goodbye,
  )
  if not has_listened { tasks.quit(1) }
}
