// Runs the real main on a simulated network and clock. The tests in scenes/ all start from here.
import random
import tasks
import server/scenarios { checkpoint, close, connect_to, send_sigterm, wait, write_bytes }
import ./fixtures { light_meter, shutter_only, slow_lamp, slow_pair }
import ./peers {
  at_rest, begin_failed_parking, dial_in, exchange, expect_command_at, hang_up, parked, parking_log,
  post, receive, send, time_since,
}

pub fn with_relay(scene: fn()) { with_options("", scene) }

pub fn with_parking(scene: fn()) { with_options("--park-after 500ms", scene) }

pub fn with_options(options: Str, scene: fn()) {
  arguments = "--scripts 127.0.0.1:8090 --instrument 127.0.0.1:7001 {options}"
  scenarios.run(main, settings: arguments.words().list(), scene)
}

test "--park-after takes a length of time that's more than 0s" with scenarios {
  value = each("0s", "soon", "-1s")
  scenarios.run(main, autostart: false, () => {
    ended = scenarios.run_command(
      "--scripts 127.0.0.1:8090 --instrument 127.0.0.1:7001 --park-after {value}"
    )
    expect ended.exit_code == 2
    expect ended.stderr.contains("--park-after")
  })
}

// ## A busy laboratory

// The light meter of fixtures.tests, with its rules written out again. Its reading is its settings.
type PlayedMeter { values: Map<Text, Text> = Map(), troubles: Int = 0 }

fn PlayedMeter.turn(edit self, choice: Str) {
  (setting, value) = choice.cut('=')
  @values[setting] = value else panic("not a choice")
  if @values.get("shutter") == "open" {
    expect @values["filter"] != "gap"
    expect @values["filter"] != "clear" or @values["range"] != "low"
  }
}

fn PlayedMeter.position(self) -> Text {
  @values.map((setting, value) => "{setting}={value}").join(" ")
}

// Answers the relay until it falls silent. With `is_flaky`, it rejects some changes, and hangs up
// during others, which may have been made or not. Returns how often it did either. With
// `is_counted`, a reading starts with how many readings and changes came before it.
fn play_meter(seed: u64, is_flaky: Bool, is_counted: Bool = false) -> Int {
  var meter = PlayedMeter {}, rng = random.new(seed), reply = "", readings = 0, changes = 0
  for choice in at_rest.words() { meter.turn(choice) }

  loop {
    line = exchange("meter", reply, 3s)
    match line.trim_prefix("ok\n").words().list() {
      [] if line == "" => return meter.troubles
      [] => reply = ""
      ["measure", number] => {
        counts = if is_counted { "{readings} {changes} " } else { "" }
        reply = "reading {number} {counts}{meter.position()}\n"
        readings += 1
      }
      ["set", number, choice] => {
        changes += 1
        luck = if is_flaky { rng.below(12) } else { 11 }
        if luck < 4 { meter.troubles += 1 }
        if luck >= 3 { meter.turn(choice) }
        match luck {
          0 | 1 => reply = "rejected {number}\n"
          2 | 3 => {
            hang_up()
            connect_to("meter", 7001)
            reply = "{light_meter}\nready {meter.position()}\n"
          }
          else => reply = "ok {number}\n"
        }
      }
      else => panic("not a command: {line}")
    }
  }
}

const setups: List<Text> = [
  "range=high filter=clear shutter=open units=lux",
  "range=low filter=dark shutter=open units=watts",
  "range=low filter=clear shutter=closed units=lux",
  "range=high filter=gap shutter=closed units=watts",
]

// Measures in `count` setups, trying again after each trouble, and expects each reading to match.
fn play_script(name: Str, first_setup: Int, count: Int) {
  for i in 0..count {
    wanted = setups[(first_setup + i) % setups.size]
    expect exchange(name, "set {wanted}\n", 1s) is "ok\n" | "warning no-instrument\n"
    loop {
      match exchange(name, "measure\n", 1m).words().list() {
        ["error", "rejected", _] | ["error", "instrument-lost" | "no-instrument"] => {}
        words => {
          expect words.join(" ") == "reading {wanted}"
          break
        }
      }
    }
  }
}

test "scripts that measure at once each get their own setup, in any order of tasks" with scenarios {
  with_relay(() => {
    dial_in()
    _ = simulate(
      only: [],
      () => tasks.all(
        () => play_meter(0, false),
        () => tasks.map_index(3, i => play_script("script-{i}", i, 2)),
      ),
    )
  })
}

test "rejections and lost connections never lead to a wrong or an unsafe setup" with scenarios {
  seed = u64(each(0..10))
  with_relay(() => {
    dial_in()
    (troubles, _) = tasks.all(
      () => play_meter(seed, true),
      () => tasks.map_index(4, i => play_script("script-{i}", i, 6)),
    )
    expect troubles > 0
  })
}

test "a script is served at its limit, though closer ones keep the instrument busy" with scenarios {
  with_relay(() => {
    dial_in()
    _ = tasks.all(
      () => play_meter(0, false),
      () => tasks.map_index(3, i => {
        for _ in 0..40 {
          expect exchange("busy-{i}", "measure\n", 1m) == "reading {at_rest}\n"
        }
      }),
      () => {
        wait(1s)
        since = checkpoint()
        play_script("far", 1, 1)

        // That's the limit, the turn in progress, and its own five commands of 100 ms each.
        expect 10s <= time_since(since) <= 11s
      },
    )
  })
}

// Takes four readings in a hold, two in each of two setups, and returns how many it got.
fn play_series(name: Str, first_setup: Int, ms: Int) -> Int {
  _ = exchange(name, "set {setups[first_setup % setups.size]}\n", 1s)
  loop {
    match exchange(name, "hold {ms}\n", 5m).words().list() {
      ["held"] => break
      ["error", "rejected", _] | ["error", "instrument-lost" | "no-instrument"] => {
        expect exchange(name, "measure\n", 1s) == "error not-held\n"
      }
      words => panic("not an answer to a hold: {words}")
    }
  }

  var previous: (Int, Int, Text)? = none, count = 0, is_over = false
  for i in 0..4 {
    wanted = setups[(first_setup + i / 2) % setups.size]
    if i == 2 { _ = exchange(name, "set {wanted}\n", 1s) }
    answer = exchange(name, "measure\n", 2s)  // It doesn't wait for anyone.
    if is_over { expect answer == "error not-held\n" }
    words = answer.words().list()
    match words {
      ["error", "rejected", _] =>
        previous = previous.map(((readings, changes, _)) => (readings, changes, ""))
      ["error", "instrument-lost" | "not-held"] => is_over = true
      _ => {
        expect words[0] == "reading" and words[3..].join(" ") == wanted
        readings = words[1].to_int() else panic("no count")
        changes = words[2].to_int() else panic("no count")
        if previous is some((readings_before, changes_before, setup_before)) {
          expect readings == readings_before + 1
          if setup_before == wanted { expect changes == changes_before }
        }

        previous = (readings, changes, wanted)
        count += 1
      }
    }
  }

  expect exchange(name, "release\n", 1s) == "ok\n"
  count
}

// Keeps the line full of plain measurements, in setups that a holder also uses.
fn play_bystander(count: Int) {
  for i in 0..count {
    _ = exchange("bystander", "set {setups[i % setups.size]}\n", 1s)
    expect exchange("bystander", "measure\n", 5m) != ""
  }
}

test "scripts that hold at once each get a whole series, in any order of tasks" with scenarios {
  with_options("--max-wait 1s", () => {
    dial_in()
    (_, counts, _) = simulate(
      only: [],
      () => tasks.all(
        () => play_meter(0, false, is_counted: true),
        () => tasks.map_index(3, i => play_series("script-{i}", i, 9000)),
        () => play_bystander(3),
      ),
    )
    expect counts == [4, 4, 4]
  })
}

test "a series that's broken by time, rejections or lost connections always shows it"
    with scenarios {
  seed = u64(each(0..10))
  with_options("--max-wait {each("0s", "10s")}", () => {
    dial_in()
    (_, counts, _) = tasks.all(
      () => play_meter(seed, true, is_counted: true),
      () => tasks
        .map_index(4, i => {
          [1, 300, 1400, 2500, 9000].map(ms => play_series("script-{i}", i + ms / 100, ms))
        })
        .flat_map(each_count => each_count),
      () => play_bystander(12),
    )
    expect counts.has(0) and counts.has(2)  // Some were broken at once, and some partway.
  })
}

// Scripts come and go at uneven times, so their requests meet parking at each of its steps.
fn play_visitor(index: Int, seed: u64, rounds: Int) {
  var rng = random.new(seed * 10 + u64(index))
  for round in 0..rounds {
    wait(1ms * rng.below(2000))
    play_script("script-{index}", index + round, 1)
  }
}

test "parking among several scripts never leads to a wrong or an unsafe setup" with scenarios {
  seed = u64(each(0..6))
  with_options("--park-after {each("50us", "150ms")}", () => {
    since = checkpoint()
    dial_in()
    (troubles, _) = tasks.all(
      () => play_meter(seed, true),
      () => tasks.map_index(3, i => play_visitor(i, seed, 6)),
    )
    expect troubles > 0 and parking_log(since).has(parked)
  })
}

test "parking comes between holds and never into one, in any order of tasks" with scenarios {
  with_options("--park-after 1ms", () => {
    since = checkpoint()
    dial_in()
    (_, counts) = simulate(
      only: [],
      () => tasks.all(
        () => play_meter(0, false, is_counted: true),
        () => tasks.map_index(3, i => {
          wait(1500ms * i)
          play_series("script-{i}", i, 9000)
        }),
      ),
    )
    expect counts == [4, 4, 4] and parking_log(since).has(parked)
  })
}

// ## Stopping

test "at a shutdown, the turn in progress finishes and the rest are told" with scenarios {
  with_relay(() => {
    dial_in()
    expect post("ann", "measure\n") == ""
    expect post("bob", "measure\n") == ""
    expect receive("meter") == "measure 1\n"
    _ = tasks.all(send_sigterm, () => {
      wait(1s)
      post("meter", "reading 1 5\n")
    })

    expect receive("ann") == "reading 5\n"
    expect receive("bob") == "error instrument-lost\n"
  })
}

test "at a shutdown, scripts are told even if the turn in progress can't finish" with scenarios {
  with_relay(() => {
    dial_in(slow_lamp, "lamp=off")
    expect post("ann", "set lamp=on\nmeasure\n") == "ok\n"
    expect post("bob", "measure\n") == ""
    expect receive("meter") == "set 1 lamp=on\n"
    send_sigterm()
    expect receive("ann") == "error instrument-lost\n"
    expect receive("bob") == "error instrument-lost\n"
  })
}

// The signal comes during a ping, a change or a measurement, and the instrument keeps up its pace.
test "at a shutdown, each measurement gets one answer, whatever the instrument is doing"
    with scenarios {
  replies = ["ok 1\n", "ok 2\n", "ok 3\n", "reading 4 5\n"]
  done = each(0..4)
  pace = each(500ms, 1300ms, 2800ms, 3200ms, 10s)
  with_relay(() => {
    dial_in()
    expect exchange("meter", "", 16s) == "ping 1\n"
    expect post("ann", "set range=low units=watts\nmeasure\n") == "ok\n"
    expect post("bob", "set filter=dark\nmeasure\nmeasure\n") == "ok\n"
    for reply in replies[..done] { _ = send("meter", reply) }

    since = checkpoint()
    _ = tasks.all(send_sigterm, () => {
      for reply in replies[done..] {
        wait(pace)
        if write_bytes("meter", reply, 1ms).is_closed() { break }
      }
    })

    is_finished = done > 0 and pace * (4 - done) < 3s
    expect receive("ann") == if is_finished { "reading 5\n" } else { "error instrument-lost\n" }
    expect receive("bob") == "error instrument-lost\nerror no-instrument\n"
    expect since.exit_codes() == [0]
  })
}

// Ann leaves her replies unread, so that closing her connection resets it. Nobody else is waiting.
test "at a shutdown, a command has its three seconds though its script has left" with scenarios {
  options = each("", "--park-after 1h")
  follows_ping = each(false, true)
  (request, command) = each([
    ("set filter=dark\nmeasure", "set"),
    ("set filter=dark\nhold 5000", "set"),
    ("hold 5000\nset filter=dark\nmeasure", "set"),
    ("reset\nmeasure", "measure"),
  ])
  with_options(options, () => {
    dial_in()
    if follows_ping {
      expect exchange("meter", "", 16s) == "ping 1\n"
      expect send("meter", "ok 1\n") == ""
    }

    _ = write_bytes("ann", "{request}\n", 0s)
    expect receive("meter").starts_with(command)
    close("ann")
    wait(100ms)
    since = checkpoint()
    send_sigterm()
    expect 3s <= time_since(since) < 4s
    expect since.exit_codes() == [0]
  })
}

test "a shutdown doesn't wait for an idle script or instrument" with scenarios {
  with_relay(() => {
    dial_in()
    expect send("ann", "reset\n") == "ok\n"
    since = checkpoint()
    send_sigterm()
    expect since.exit_codes() == [0]
    expect time_since(since) < 1s
  })
}

test "a shutdown only waits for a ping while parking is still to come" with scenarios {
  (options, is_awaited) = each([("", false), ("--park-after 1s", false), ("--park-after 1h", true)])
  with_options(options, () => {
    dial_in()
    expect exchange("meter", "", 16s) == "ping 1\n"
    since = checkpoint()
    send_sigterm()
    expect if is_awaited { 3s <= time_since(since) < 4s } else { time_since(since) < 1s }
    expect since.exit_codes() == [0]
  })
}

test "a shutdown doesn't wait for a hold" with scenarios {
  with_relay(() => {
    dial_in()
    expect send("ann", "hold 60000\n") == "held\n"
    expect post("bob", "measure\n") == ""
    since = checkpoint()
    send_sigterm()
    expect since.exit_codes() == [0]
    expect time_since(since) < 1s
    expect receive("bob") == "error instrument-lost\n"
  })
}

test "a shutdown ends a hold after the measurement that's under way" with scenarios {
  (pace, answer) = each([(1s, "reading 5"), (4s, "error instrument-lost")])
  with_relay(() => {
    dial_in()
    expect send("ann", "hold 60000\nmeasure\nmeasure\n") == "held\n"
    expect receive("meter") == "measure 1\n"
    _ = simulate(only: [], () => tasks.all(send_sigterm, () => {
      wait(pace)
      post("meter", "reading 1 5\n")
    }))

    expect receive("ann") == "{answer}\nerror not-held\n"
  })
}

test "no hold begins during a shutdown" with scenarios {
  with_relay(() => {
    dial_in()
    expect post("ann", "set units=watts\nhold 60000\nmeasure\n") == "ok\n"
    expect receive("meter") == "set 1 units=watts\n"
    _ = tasks.all(send_sigterm, () => {
      wait(1s)
      post("meter", "ok 1\n")
    })

    expect receive("ann") == "error instrument-lost\nerror not-held\n"
  })
}

test "at a shutdown, parking's change under way is finished, and the rest are dropped"
    with scenarios {
  pace = each(1ms, 1s, 2800ms, 10s)
  follows_hold = each(false, true)
  with_parking(() => {
    dialed = checkpoint()
    dial_in(slow_pair, "a=on b=on")
    if follows_hold {
      expect post("ann", "set a=on b=on\nhold 300\n") == "ok\nheld\n"
    }

    expect_command_at(dialed, 500ms, "set 1 a=off")
    since = checkpoint()
    _ = tasks.all(
      () => {
        send_sigterm()
        expect min(pace, 3s) <= time_since(since) < min(pace, 3s) + 1s
      },
      () => {
        wait(pace)
        expect send("meter", "ok 1\n") == ""
      },
    )

    expect since.exit_codes() == [0]
    expect parking_log(since) == []
  })
}

test "at a shutdown, a failed parking stops after the change under way too" with scenarios {
  with_parking(() => {
    since = begin_failed_parking()
    _ = tasks.all(send_sigterm, () => {
      expect not write_bytes("meter", "", 1s).is_closed()
      expect send("meter", "ok 2\n") == ""
    })

    expect since.exit_codes() == [0]
    expect parking_log(since) == []
  })
}

test "a shutdown doesn't wait for parking that hasn't begun, even if it's due" with scenarios {
  (delay, request) = each([(500ms, "reset"), (1h, "reset"), (200ms, "set shutter=open\nhold 9000")])
  with_options("--park-after {delay}", () => {
    since = checkpoint()
    dial_in(shutter_only, "shutter=open")
    _ = post("ann", "{request}\n")
    wait(495ms - time_since(since))
    send_sigterm()
    expect since.exit_codes() == [0]
    expect time_since(since) < 1s
    expect receive("meter") == ""
  })
}
