// Runs the built relay, for what a simulation can't show: real sockets, speed and memory.
import exec
import net
import settings
import unix

fn main() {
  program = Env.get("PROGRAM") else panic("PROGRAM isn't set")
  port = settings.port("PORT") else panic("PORT isn't set")
  command = exec.any_program(program, [
    "--scripts",
    "127.0.0.1:{port}",
    "--instrument",
    "127.0.0.1:{port + 1}",
  ])
  :started(server) = exec.start(command, exec.Start { output: :pipe, error: :inherit })
    else panic("the server didn't start")
  output = Exec.stream(server, :output) else panic("the server has no output")
  var printed = ""
  while printed.count("listening") < 2 {
    printed.add((output.next() else panic("the server didn't start")).utf8_lossy())
  }

  client = net.connect("127.0.0.1", port)
  client.add("set range=low\n".bytes)
  if (client.next() else []).utf8_lossy() != "warning no-instrument\n" {
    panic("the setting wasn't taken")
  }

  // On Windows, :term is a kill.
  stopped = exec.stop(server, :term, 10s)
  if stopped is not :exited(0) and Process.system() is not :windows {
    panic("the server didn't stop cleanly")
  }
}
