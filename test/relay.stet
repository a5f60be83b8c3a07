// Starts the built relay for the scripts in this folder, and talks to it.
import exec
import net
import settings
import unix
import server/listener { Connection }

pub const max_table_size = 256 << 10
const max_line_size = 1 << 20

fn first_port() -> net.Port { settings.port("PORT") else panic("PORT isn't set") }

pub fn instrument_port() -> net.Port { first_port() + 1 }

// Runs `work` while the relay is listening, and then expects the relay to stop cleanly.
pub fn with_relay<E>(max_wait: Duration, work: fn() fails E) {
  with_options(["--max-wait", "{max_wait}"], work)
}

pub fn with_options<E>(options: [Text], work: fn() fails E) {
  server = start(options)
  work()
  stop(server, :term)
}

pub fn start(options: [Text]) -> exec.Child {
  program = Env.get("PROGRAM") else panic("PROGRAM isn't set")
  addresses: List<Text> = [
    "--scripts",
    "127.0.0.1:{first_port()}",
    "--instrument",
    "127.0.0.1:{instrument_port()}",
  ]
  command = exec.any_program(program, addresses + options)
  :started(server) = exec.start(command, exec.Start { output: :pipe, error: :inherit })
    else panic("the server didn't start")
  output = Exec.stream(server, :output) else panic("the server has no output")
  var printed = ""
  while printed.count("listening") < 2 {
    printed.add((output.next() else panic("the server didn't start")).utf8_lossy())
  }

  server
}

pub fn stop(server: exec.Child, signal: unix.SignalKind) {
  // On Windows, a signal is a kill.
  stopped = exec.stop(server, signal, 10s)
  if stopped is not :exited(0) and Process.system() is not :windows {
    panic("the server didn't stop cleanly")
  }
}

// Dropping this closes the connection.
pub type Peer { pub socket: net.Conn, pub connection: Connection }

pub fn connect_script() -> Peer { connect(first_port()) }

pub fn connect_instrument() -> Peer { connect(instrument_port()) }

fn connect(port: net.Port) -> Peer {
  socket = net.connect("127.0.0.1", port)
  connection = listener.wrap_outgoing(socket.id(), 120s)
  Peer { socket, connection }
}

pub fn Peer.send(edit self, line: Str) { @connection.send("{line}\n") }

pub fn Peer.receive(edit self) -> Text { @connection.read_line(max_line_size).utf8_lossy() }

pub fn Peer.exchange(edit self, line: Str) -> Text {
  @send(line)
  @receive()
}
