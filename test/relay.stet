// Starts the built relay for the scripts in this folder, and talks to it.
import exec
import net
import settings
import unix
import server/listener { Connection }

pub const max_table_size = 256 << 10
const max_line_size = 1 << 20

fn first_port() -> net.Port { settings.port("PORT") else panic("PORT isn't set") }

pub fn instrument_port() -> net.Port { first_port() + 1 }

// ## Starting and stopping

pub fn with_relay<E>(work: fn() fails E) { with_options("", work) }

// Runs `work` while the relay is listening, and then expects the relay to stop cleanly.
pub fn with_options<E>(options: Str, work: fn() fails E) {
  server = start(options)
  work()
  stop(server, :term)
}

pub fn start(options: Str) -> exec.Child {
  program = Env.get("PROGRAM") else panic("PROGRAM isn't set")
  addresses = "--scripts 127.0.0.1:{first_port()} --instrument 127.0.0.1:{instrument_port()}"
  command = exec.any_program(program, "{addresses} {options}".words().map(word => "{word}"))
  :started(server) = exec.start(command, exec.Start { output: :pipe, error: :inherit })
    else panic("the server didn't start")
  output = Exec.stream(server, :output) else panic("the server has no output")
  var printed = ""
  while printed.count("listening") < 2 {
    printed.add((output.next() else panic("the server didn't start")).utf8_lossy())
  }

  server
}

pub fn stop(server: exec.Child, signal: unix.SignalKind) {
  // On Windows, a signal is a kill.
  stopped = exec.stop(server, signal, 10s)
  if stopped is not :exited(0) and Process.system() is not :windows {
    panic("the server didn't stop cleanly")
  }
}

// ## Playing the scripts and the instrument

// Dropping this closes the connection.
pub type Peer { pub socket: net.Conn, pub connection: Connection }

pub fn Peer.new(take socket: net.Conn) -> Peer {
  connection = listener.wrap_outgoing(socket.id(), 120s)
  Peer { socket, connection }
}

pub fn Peer.send(edit self, line: Str) { @connection.send("{line}\n") }

pub fn Peer.receive(edit self) -> Text { @connection.read_line(max_line_size).utf8_lossy() }

pub fn Peer.exchange(edit self, line: Str) -> Text {
  @send(line)
  @receive()
}

pub fn Peer.expect_line(edit self, expected: Str) {
  line = @receive()
  if line != expected {
    panic("expected {expected.first_bytes(80)}, and got {line.first_bytes(80)}")
  }
}

pub fn connect_script() -> Peer { Peer(net.connect("127.0.0.1", first_port())) }

// Connects a script that sends `change`, which is a `set` or a `reset`, and then measures. Returns
// once the relay has taken up the first measurement.
pub fn ask(change: Str, measurements: Size = 1) -> Peer {
  var script = connect_script()
  script.send("{change}{"\nmeasure".repeat(measurements)}")
  script.expect_line("ok")
  script
}

// Connects an instrument with this table, which is set as `position` says. Returns none if it's
// turned away.
pub fn try_dial_in(lines: Str, position: Str) -> Peer? {
  var instrument = Peer(net.connect("127.0.0.1", instrument_port()))
  if instrument.exchange("{lines.trim_end()}\nready {position}") == "ok" {
    instrument
  } else {
    none
  }
}

pub fn dial_in(lines: Str, position: Str) -> Peer {
  try_dial_in(lines, position) else panic("the table wasn't taken")
}
