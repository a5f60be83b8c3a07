// Runs the built relay, since a simulated script can't close just its sending side. Hundreds of
// scripts each send a whole series ahead, in the longest hold that's allowed.
import tasks
import ./relay { Peer }

const script_count = 300
const series_size = 10

// Its reading is how many came before it, and then its one setting.
fn play_instrument(edit instrument: Peer) {
  var choice = "owner=0", readings = 0
  while readings < script_count * series_size {
    line = instrument.receive()
    match line.words().list() {
      ["set", number, change] => {
        choice = change
        instrument.send("ok {number}")
      }
      ["measure", number] => {
        instrument.send("reading {number} {readings} {choice}")
        readings += 1
      }
      ["ping", number] => instrument.send("ok {number}")
      else => panic("not a command: {line}")
    }
  }
}

// Half of the scripts never release, and close their sending side while they're still in line.
fn play_script(index: Int) {
  var script = relay.connect_script()
  script.send("set owner={index}\nhold {"9".repeat(16_000)}\nhold 60000")
  script.send(List.filled(series_size, "measure").join("\n"))
  if index % 2 == 0 { script.send("release") }
  script.connection.flush()
  if index % 2 == 1 { Net.shutdown(script.socket) }

  for expected in ["ok", "error hold-too-long", "held"] { script.expect_line(expected) }

  reply = script.receive()
  first = reply.words().get(1)?.to_int() else panic("not a reading: {reply}")
  if reply != "reading {first} owner={index}" { panic("a wrong answer: {reply}") }
  for i in 1..series_size { script.expect_line("reading {first + i} owner={index}") }
}

fn main() {
  values = List.filled_by(script_count, value => "{value}").join(" ")
  relay.with_options("--max-wait 0s", () => {
    var instrument = relay.dial_in("setting owner 1 {values}", "owner=0")
    _ = tasks.all(
      () => {
        play_instrument(edit instrument)
        instrument.connection.flush()
      },
      () => tasks.map_index(script_count, index => play_script(index)),
    )
  })
}
