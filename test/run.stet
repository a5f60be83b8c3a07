// Runs the built relay, for what a simulation can't show: real sockets, speed and memory. Hundreds
// of scripts share an instrument whose table is as large as a table may be.
import random
import tasks
import ./relay { Peer, max_table_size }

const script_count = 300
const setting_count = 64
const value_count = 12

// The rules tie every setting to the next. Each forbids an odd value beside an even one, with one
// more setting to make the rules many, and so a setup whose values are all the same is allowed.
data Rule { terms: [(Int, Int); 3] }

fn make_rules(edit lines: Text) -> List<Rule> {
  var rules = List<Rule>(), rng = random.new(1)
  while lines.size < max_table_size - 1000 {
    first = rng.below(setting_count - 2)
    terms = [
      (first, 1 + 2 * rng.below(value_count / 2)),
      (first + 1, 2 * rng.below(value_count / 2)),
      (first + 2, rng.below(value_count)),
    ]
    lines.add("forbid {terms.map(((i, value)) => "s{i}={value}").join(" ")}\n")
    rules.push(Rule { terms })
  }

  rules
}

fn words_of(values: [Int]) -> Text {
  List.filled_by(values.size, i => "s{i}={values[i]}").join(" ")
}

// Its reading is its settings. If it's to be parked, it goes on until it's back at its defaults.
fn play_instrument(edit instrument: Peer, rules: [Rule], is_parked: Bool) {
  var values = List.filled(setting_count, 0), readings = 0
  while readings < 2 * (script_count + 1) or (is_parked and values.any(value => value != 0)) {
    line = instrument.receive()
    match line.words().list() {
      ["set", number, choice] => {
        (setting, value) = choice[1..].cut('=')
        values[setting.to_int() else panic("no setting")] = value?.to_int() else panic("no value")
        if rules.any(rule => rule.terms.all(((i, wanted)) => values[i] == wanted)) {
          panic("a forbidden combination")
        }

        instrument.send("ok {number}")
      }
      ["measure", number] => {
        instrument.send("reading {number} {words_of(values)}")
        readings += 1
      }
      ["ping", number] => instrument.send("ok {number}")
      else => panic("not a command: {line}")
    }
  }
}

fn play_script(index: Int) {
  var script = relay.connect_script()
  for round in 0..2 {
    wanted = words_of(List.filled(setting_count, (index + round) % value_count))
    script.send("set {wanted}")
    script.expect_line("ok")
    script.send("measure")

    // Half of the scripts close their sending side while they're still in line.
    if round == 1 and index % 2 == 0 {
      script.send("table")
      Net.shutdown(script.socket)
    }

    script.expect_line("reading {wanted}")
  }

  if index % 2 == 1 { script.send("table") }
  line_count = script.receive().trim_prefix("table ").to_int()
  for _ in 0..(line_count else panic("no table")) { _ = script.receive() }
}

fn share_largest_table(options: Str, is_parked: Bool) {
  values = List.filled_by(value_count, value => "{value}").join(" ")
  var lines = List.filled_by(setting_count, i => "setting s{i} {i % 7} {values}\n").join("")
  rules = make_rules(edit lines)
  relay.with_options(options, () => {
    var instrument = relay.dial_in(lines, words_of(List.filled(setting_count, 0)))

    // The scripts read the table last, so the instrument's socket stays open until they're done.
    _ = tasks.all(
      () => play_instrument(edit instrument, rules, is_parked),
      () => {
        _ = tasks.map_index(script_count, index => play_script(index))
        play_script(0)  // This one leaves no setting at its default.
      },
    )
  })
}

fn main() {
  share_largest_table("--max-wait 2m", is_parked: false)
  share_largest_table("--max-wait 2m --park-after 1ms", is_parked: true)
}
