// Several scripts at once, with an instrument that's played by rule and may be flaky.
import random
import tasks
import server/scenarios { checkpoint, connect_to, wait }
import ../fixtures { light_meter }
import ../main { with_options, with_relay }
import ../peers { at_rest, dial_in, exchange, hang_up, parked, parking_log, time_since }

// The light meter of fixtures.tests, with its rules written out again. Its reading is its settings.
type PlayedMeter { values: Map<Text, Text> = Map(), troubles: Int = 0 }

fn PlayedMeter.turn(edit self, choice: Str) {
  (setting, value) = choice.cut('=')
  @values[setting] = value else panic("not a choice")
  if @values.get("shutter") == "open" {
    expect @values["filter"] != "gap"
    expect @values["filter"] != "clear" or @values["range"] != "low"
  }
}

fn PlayedMeter.position(self) -> Text {
  @values.map((setting, value) => "{setting}={value}").join(" ")
}

// Answers the relay until it falls silent. With `is_flaky`, it rejects some changes, and hangs up
// during others, which may have been made or not. Returns how often it did either. With
// `is_counted`, a reading starts with how many readings and changes came before it.
fn play_meter(seed: u64, is_flaky: Bool, is_counted: Bool = false) -> Int {
  var meter = PlayedMeter {}, rng = random.new(seed), reply = "", readings = 0, changes = 0
  for choice in at_rest.words() { meter.turn(choice) }

  loop {
    line = exchange("meter", reply, 3s)
    match line.trim_prefix("ok\n").words().list() {
      [] if line == "" => return meter.troubles
      [] => reply = ""
      ["measure", number] => {
        counts = if is_counted { "{readings} {changes} " } else { "" }
        reply = "reading {number} {counts}{meter.position()}\n"
        readings += 1
      }
      ["set", number, choice] => {
        changes += 1
        luck = if is_flaky { rng.below(12) } else { 11 }
        if luck < 4 { meter.troubles += 1 }
        if luck >= 3 { meter.turn(choice) }
        match luck {
          0 | 1 => reply = "rejected {number}\n"
          2 | 3 => {
            hang_up()
            connect_to("meter", 7001)
            reply = "{light_meter}\nready {meter.position()}\n"
          }
          else => reply = "ok {number}\n"
        }
      }
      else => panic("not a command: {line}")
    }
  }
}

const setups: List<Text> = [
  "range=high filter=clear shutter=open units=lux",
  "range=low filter=dark shutter=open units=watts",
  "range=low filter=clear shutter=closed units=lux",
  "range=high filter=gap shutter=closed units=watts",
]

// Measures in `count` setups, trying again after each trouble, and expects each reading to match.
fn play_script(name: Str, first_setup: Int, count: Int) {
  for i in 0..count {
    wanted = setups[(first_setup + i) % setups.size]
    expect exchange(name, "set {wanted}\n", 1s) is "ok\n" | "warning no-instrument\n"
    loop {
      match exchange(name, "measure\n", 1m).words().list() {
        ["error", "rejected", _] | ["error", "instrument-lost" | "no-instrument"] => {}
        words => {
          expect words.join(" ") == "reading {wanted}"
          break
        }
      }
    }
  }
}

test "scripts that measure at once each get their own setup, in any order of tasks" with scenarios {
  with_relay(() => {
    dial_in()
    _ = simulate(
      only: [],
      () => tasks.all(
        () => play_meter(0, false),
        () => tasks.map_index(3, i => play_script("script-{i}", i, 2)),
      ),
    )
  })
}

test "rejections and lost connections never lead to a wrong or an unsafe setup" with scenarios {
  seed = u64(each(0..10))
  with_relay(() => {
    dial_in()
    (troubles, _) = tasks.all(
      () => play_meter(seed, true),
      () => tasks.map_index(4, i => play_script("script-{i}", i, 6)),
    )
    expect troubles > 0
  })
}

test "a script is served at its limit, though closer ones keep the instrument busy" with scenarios {
  with_relay(() => {
    dial_in()
    _ = tasks.all(
      () => play_meter(0, false),
      () => tasks.map_index(3, i => {
        for _ in 0..40 {
          expect exchange("busy-{i}", "measure\n", 1m) == "reading {at_rest}\n"
        }
      }),
      () => {
        wait(1s)
        since = checkpoint()
        play_script("far", 1, 1)

        // That's the limit, the turn in progress, and its own five commands of 100 ms each.
        expect 10s <= time_since(since) <= 11s
      },
    )
  })
}

// Takes four readings in a hold, two in each of two setups, and returns how many it got.
fn play_series(name: Str, first_setup: Int, ms: Int) -> Int {
  _ = exchange(name, "set {setups[first_setup % setups.size]}\n", 1s)
  loop {
    match exchange(name, "hold {ms}\n", 5m).words().list() {
      ["held"] => break
      ["error", "rejected", _] | ["error", "instrument-lost" | "no-instrument"] => {
        expect exchange(name, "measure\n", 1s) == "error not-held\n"
      }
      words => panic("not an answer to a hold: {words}")
    }
  }

  var previous: (Int, Int, Text)? = none, count = 0, is_over = false
  for i in 0..4 {
    wanted = setups[(first_setup + i / 2) % setups.size]
    if i == 2 { _ = exchange(name, "set {wanted}\n", 1s) }
    answer = exchange(name, "measure\n", 2s)  // It doesn't wait for anyone.
    if is_over { expect answer == "error not-held\n" }
    words = answer.words().list()
    match words {
      ["error", "rejected", _] =>
        previous = previous.map(((readings, changes, _)) => (readings, changes, ""))
      ["error", "instrument-lost" | "not-held"] => is_over = true
      _ => {
        expect words[0] == "reading" and words[3..].join(" ") == wanted
        readings = words[1].to_int() else panic("no count")
        changes = words[2].to_int() else panic("no count")
        if previous is some((readings_before, changes_before, setup_before)) {
          expect readings == readings_before + 1
          if setup_before == wanted { expect changes == changes_before }
        }

        previous = (readings, changes, wanted)
        count += 1
      }
    }
  }

  expect exchange(name, "release\n", 1s) == "ok\n"
  count
}

// Keeps the line full of plain measurements, in setups that a holder also uses.
fn play_bystander(count: Int) {
  for i in 0..count {
    _ = exchange("bystander", "set {setups[i % setups.size]}\n", 1s)
    expect exchange("bystander", "measure\n", 5m) != ""
  }
}

test "scripts that hold at once each get a whole series, in any order of tasks" with scenarios {
  with_options("--max-wait 1s", () => {
    dial_in()
    (_, counts, _) = simulate(
      only: [],
      () => tasks.all(
        () => play_meter(0, false, is_counted: true),
        () => tasks.map_index(3, i => play_series("script-{i}", i, 9000)),
        () => play_bystander(3),
      ),
    )
    expect counts == [4, 4, 4]
  })
}

test "a series that's broken by time, rejections or lost connections always shows it"
    with scenarios {
  seed = u64(each(0..10))
  with_options("--max-wait {each("0s", "10s")}", () => {
    dial_in()
    (_, counts, _) = tasks.all(
      () => play_meter(seed, true, is_counted: true),
      () => tasks
        .map_index(4, i => {
          [1, 300, 1400, 2500, 9000].map(ms => play_series("script-{i}", i + ms / 100, ms))
        })
        .flat_map(each_count => each_count),
      () => play_bystander(12),
    )
    expect counts.has(0) and counts.has(2)  // Some were broken at once, and some partway.
  })
}

// Scripts come and go at uneven times, so their requests meet parking at each of its steps.
fn play_visitor(index: Int, seed: u64, rounds: Int) {
  var rng = random.new(seed * 10 + u64(index))
  for round in 0..rounds {
    wait(1ms * rng.below(2000))
    play_script("script-{index}", index + round, 1)
  }
}

test "parking among several scripts never leads to a wrong or an unsafe setup" with scenarios {
  seed = u64(each(0..6))
  with_options("--park-after {each("50us", "150ms")}", () => {
    since = checkpoint()
    dial_in()
    (troubles, _) = tasks.all(
      () => play_meter(seed, true),
      () => tasks.map_index(3, i => play_visitor(i, seed, 6)),
    )
    expect troubles > 0 and parking_log(since).has(parked)
  })
}

test "parking comes between holds and never into one, in any order of tasks" with scenarios {
  with_options("--park-after 1ms", () => {
    since = checkpoint()
    dial_in()
    (_, counts) = simulate(
      only: [],
      () => tasks.all(
        () => play_meter(0, false, is_counted: true),
        () => tasks.map_index(3, i => {
          wait(1500ms * i)
          play_series("script-{i}", i, 9000)
        }),
      ),
    )
    expect counts == [4, 4, 4] and parking_log(since).has(parked)
  })
}
