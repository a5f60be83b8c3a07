// Runs the built relay, for what a simulation can't show: real sockets, speed and memory. Hundreds
// of scripts share an instrument whose table is as large as a table may be.
import exec
import net
import random
import settings
import tasks
import unix
import server/listener { Connection }

const script_count = 300
const setting_count = 64
const value_count = 12
const max_table_size = 256 << 10

// The rules tie every setting to the next. Each forbids an odd value beside an even one, with one
// more setting to make the rules many, and so a setup whose values are all the same is allowed.
data Rule { terms: [(Int, Int); 3] }

fn make_rules(edit lines: Text) -> List<Rule> {
  var rules = List<Rule>(), rng = random.new(1)
  while lines.size < max_table_size - 1000 {
    first = rng.below(setting_count - 2)
    terms = [
      (first, 1 + 2 * rng.below(value_count / 2)),
      (first + 1, 2 * rng.below(value_count / 2)),
      (first + 2, rng.below(value_count)),
    ]
    lines.add("forbid {terms.map(((i, value)) => "s{i}={value}").join(" ")}\n")
    rules.push(Rule { terms })
  }

  rules
}

fn words_of(values: [Int]) -> Text {
  List.filled_by(values.size, i => "s{i}={values[i]}").join(" ")
}

fn exchange(edit connection: Connection, line: Str) -> Text {
  connection.send("{line}\n")
  connection.read_line(max_table_size).utf8_lossy()
}

// Its reading is its settings.
fn play_instrument(edit connection: Connection, rules: [Rule]) {
  var values = List.filled(setting_count, 0), readings = 0
  while readings < 2 * script_count {
    line = connection.read_line(1000).utf8_lossy()
    match line.words().list() {
      ["set", number, choice] => {
        (setting, value) = choice[1..].cut('=')
        values[setting.to_int() else panic("no setting")] = value?.to_int() else panic("no value")
        if rules.any(rule => rule.terms.all(((i, wanted)) => values[i] == wanted)) {
          panic("a forbidden combination")
        }

        connection.send("ok {number}\n")
      }
      ["measure", number] => {
        connection.send("reading {number} {words_of(values)}\n")
        readings += 1
      }
      ["ping", number] => connection.send("ok {number}\n")
      else => panic("not a command: {line}")
    }
  }
}

fn play_script(port: net.Port, index: Int) {
  socket = net.connect("127.0.0.1", port)
  var connection = listener.wrap_outgoing(socket.id(), 120s)
  for round in 0..2 {
    wanted = words_of(List.filled(setting_count, (index + round) % value_count))
    if exchange(edit connection, "set {wanted}") != "ok" { panic("the setup wasn't taken") }
    connection.send("measure\n")

    // Half of the scripts close their sending side while they're still in line.
    if round == 1 and index % 2 == 0 {
      connection.send("table\n")
      Net.shutdown(socket)
    }

    reply = connection.read_line(1000).utf8_lossy()
    if reply != "reading {wanted}" { panic("a wrong answer: {reply}") }
  }

  if index % 2 == 1 { connection.send("table\n") }
  line_count = connection.read_line(1000).utf8_lossy().trim_prefix("table ").to_int()
  for _ in 0..(line_count else panic("no table")) { _ = connection.read_line(1000) }
}

fn main() {
  program = Env.get("PROGRAM") else panic("PROGRAM isn't set")
  port = settings.port("PORT") else panic("PORT isn't set")
  command = exec.any_program(program, [
    "--scripts",
    "127.0.0.1:{port}",
    "--instrument",
    "127.0.0.1:{port + 1}",
    "--max-wait",
    "2m",
  ])
  :started(server) = exec.start(command, exec.Start { output: :pipe, error: :inherit })
    else panic("the server didn't start")
  output = Exec.stream(server, :output) else panic("the server has no output")
  var printed = ""
  while printed.count("listening") < 2 {
    printed.add((output.next() else panic("the server didn't start")).utf8_lossy())
  }

  values = List.filled_by(value_count, value => "{value}").join(" ")
  var lines = List.filled_by(setting_count, i => "setting s{i} {i % 7} {values}\n").join("")
  rules = make_rules(edit lines)
  socket = net.connect("127.0.0.1", port + 1)
  var instrument = listener.wrap_outgoing(socket.id(), 120s)
  if exchange(edit instrument, "{lines}ready {words_of(List.filled(setting_count, 0))}") != "ok" {
    panic("the table wasn't taken")
  }

  // The scripts read the table last, so the instrument's socket stays open until they're done.
  _ = tasks.all(
    () => play_instrument(edit instrument, rules),
    () => tasks.map_index(script_count, index => play_script(port, index)),
  )

  // On Windows, :term is a kill.
  stopped = exec.stop(server, :term, 10s)
  if stopped is not :exited(0) and Process.system() is not :windows {
    panic("the server didn't stop cleanly")
  }
}
