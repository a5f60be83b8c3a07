// Holding the instrument for a series of readings.
import tasks
import server/scenarios { close, wait }
import ../fixtures { slow_lamp, stuck_table }
import ../main { with_options, with_relay }
import ../peers {
  answer_steadily, dial_in, dial_in_demo, exchange, expect_goodbye, expect_measured, hang_up, post,
  receive, send,
}

test "nobody comes between a dark and a light reading in one hold" with scenarios {
  with_relay(() => {
    dial_in_demo()
    expect send("ann", "hold 3000\n") == "held\n"
    expect send("bob", "set filter=dark shutter=open\nmeasure\n") == "ok\n"
    expect post("ann", "measure\n") == ""
    expect_measured("ann", 1)
    wait(500ms)
    expect send("ann", "set shutter=open\nmeasure\n") == "ok\n"
    expect post("meter", "") == "set 2 shutter=open\n"
    expect post("meter", "ok 2\n") == "measure 3\n"
    expect post("meter", "reading 3 420 lux\n") == ""
    expect post("ann", "") == "reading 420 lux\n"
    expect post("bob", "") == ""
    expect post("meter", "") == ""
    expect send("ann", "release\n") == "ok\n"
    expect post("meter", "") == "set 4 filter=dark\n"
    expect post("meter", "ok 4\n") == "measure 5\n"
    expect send("meter", "reading 5 4.2 lux\n") == ""
    expect receive("bob") == "reading 4.2 lux\n"
  })
}

test "a hold ends when its time is up, and then its series is refused" with scenarios {
  with_relay(() => {
    dial_in_demo()
    expect send("ann", "hold 300\n") == "held\n"
    expect post("bob", "measure\n") == ""
    expect exchange("meter", "", 170ms) == ""
    wait(20ms)
    expect_measured("bob", 1)
    expect send("ann", "measure\nmeasure\nrelease\nmeasure\n")
      == "error not-held\nerror not-held\nok\n"
    expect_measured("ann", 2)
  })
}

test "a hold takes a whole number of milliseconds, up to --max-hold" with scenarios {
  (options, most) = each([("", 60_000), ("--max-hold 2s", 2000)])
  with_options(options, () => {
    dial_in_demo()
    expect send("ann", "hold {most + 1}\nmeasure\nrelease\nmeasure\n")
      == "error hold-too-long\nerror not-held\nok\n"
    expect_measured("ann", 1)
    expect send("ann", "hold {"9".repeat(40)}\n") == "error hold-too-long\n"
    expect send("ann", "hold {most}\nrelease\nhold 001\n") == "held\nok\nheld\n"
    for line in [
      "hold", "hold 0", "hold 00", "hold 1.5", "hold +5", "hold -5", "hold 5s", "hold 5 5",
      "release now",
    ] {
      expect_goodbye("bob", "{line}\nshow\n", "error bad-command\n")
    }
  })
}

test "with --max-hold 0s, every hold is too long" with scenarios {
  with_options("--max-hold 0s", () => {
    dial_in_demo()
    expect send("ann", "hold 1\nmeasure\nrelease\nmeasure\n")
      == "error hold-too-long\nerror not-held\nok\n"
    expect_measured("ann", 1)
  })
}

test "an error doesn't end a hold, but closing the connection does" with scenarios {
  with_relay(() => {
    dial_in_demo()
    expect send("ann", "hold 9000\n") == "held\n"
    expect post("bob", "measure\n") == ""
    expect send("ann", "set filter=infrared\nmeasure\nhold 100\nreset\nmeasure\n") == "ok\n"
    expect receive("meter") == "set 1 filter=infrared\n"
    expect send("meter", "rejected 1 not fitted\n") == "measure 2\n"
    expect receive("ann") == "error rejected filter=infrared not fitted\nerror already-held\nok\n"
    expect send("meter", "reading 2 0 lux\n") == ""
    expect receive("ann") == "reading 0 lux\n"
    expect receive("bob") == ""
    close("ann")
    expect_measured("bob", 3)
  })
}

test "nobody's limit cuts a hold short, but the next hold waits its turn" with scenarios {
  with_options("--max-wait 200ms", () => {
    dial_in_demo()
    expect send("ann", "hold 2000\n") == "held\n"
    expect send("bob", "measure\n") == ""
    expect post("ann", "measure\nrelease\nhold 2000\n") == ""
    expect receive("meter") == "measure 1\n"
    expect send("meter", "reading 1 0 lux\n") == "measure 2\n"
    expect receive("ann") == "reading 0 lux\nok\n"
    expect send("meter", "reading 2 0 lux\n") == ""
    expect receive("bob") == "reading 0 lux\n"
    expect receive("ann") == "held\n"
  })
}

test "a hold doesn't outlast the instrument's connection" with scenarios {
  with_relay(() => {
    dial_in_demo()
    expect send("ann", "hold 9000\n") == "held\n"
    hang_up()
    dial_in_demo()
    expect post("bob", "measure\n") == ""
    expect_measured("bob", 1)
    expect send("ann", "measure\n") == "error not-held\n"
    expect send("ann", "hold 1000\nmeasure\n") == "held\n"
    expect_measured("ann", 2)
  })
}

test "a measurement whose changes don't fit ends the hold, and none of them is made"
    with scenarios {
  with_relay(() => {
    dial_in_demo()
    expect send("ann", "hold {each(900, 1000)}\nset filter=dark\nmeasure\n")
      == "held\nok\nerror not-held\n"
    expect post("bob", "measure\n") == ""
    expect_measured("bob", 1)
    expect send("ann", "reset\nmeasure\n") == "ok\nerror not-held\n"
  })
}

test "a measurement that's under way when the time is up is finished" with scenarios {
  with_relay(() => {
    dial_in_demo()
    expect send("ann", "hold 1010\nset filter=dark\nmeasure\nmeasure\n") == "held\nok\n"
    expect post("bob", "set filter=dark\nmeasure\n") == "ok\n"
    expect receive("meter") == "set 1 filter=dark\n"
    wait(2s)
    expect send("meter", "ok 1\n") == "measure 2\n"
    expect send("meter", "reading 2 for ann\n") == "measure 3\n"
    expect receive("ann") == "reading for ann\nerror not-held\n"
    expect send("meter", "reading 3 for bob\n") == ""
    expect receive("bob") == "reading for bob\n"
  })
}

// Cy holds the instrument while Bob asks for the dark filter, and then Ann for a hold.
fn ask_for_hold_behind_bob(ms: Int) {
  dial_in_demo()
  expect send("cy", "hold 9000\n") == "held\n"
  expect post("bob", "set filter=dark\nmeasure\n") == "ok\n"
  expect post("ann", "hold {ms}\n") == ""
  expect post("cy", "release\n") == "ok\n"
}

test "a short hold passes an older request that's farther" with scenarios {
  with_options("--max-wait 3s", () => {
    ask_for_hold_behind_bob(500)
    expect post("ann", "") == "held\n"
    expect post("meter", "") == ""
    expect receive("meter") == "set 1 filter=dark\n"
  })
}

test "a long hold waits for an older request, and its time counts from its own turn"
    with scenarios {
  with_options("--max-wait 3s", () => {
    ask_for_hold_behind_bob(5000)
    expect post("meter", "") == "set 1 filter=dark\n"
    expect post("meter", "ok 1\n") == "measure 2\n"
    expect send("meter", "reading 2 0 lux\n") == "set 3 filter=clear\n"
    expect receive("bob") == "reading 0 lux\n"
    wait(6s)
    expect receive("ann") == ""
    expect send("meter", "ok 3\n") == ""
    expect receive("ann") == "held\n"
    wait(3.8s)
    expect post("ann", "measure\n") == ""
    expect_measured("ann", 4)
  })
}

test "no pause follows a hold, however it ends" with scenarios {
  (ending, reply) = each([("release\n", "ok\n"), ("", "")])
  with_options("--linger 1m", () => {
    dial_in(slow_lamp, "lamp=off")
    expect send("ann", "measure\nhold 1000\nmeasure\n") == ""
    expect post("bob", "set lamp=on\nmeasure\n") == "ok\n"
    expect receive("meter") == "measure 1\n"
    expect send("meter", "reading 1 5\n") == "measure 2\n"
    expect post("meter", "reading 2 5\n") == ""
    expect post("ann", ending) == "reading 5\nheld\nreading 5\n{reply}"
    expect receive("meter") == "set 3 lamp=on\n"
  })
}

test "a hold can get a measurement's errors, and then its series is refused" with scenarios {
  with_relay(() => {
    expect send("ann", "release\nhold 60001\nhold 5\nmeasure\nrelease\nmeasure\n")
      == "ok\nerror hold-too-long\nerror no-instrument\nerror not-held\nok\nerror no-instrument\n"
    dial_in(stuck_table([slow_lamp]), "x=a y=a lamp=off")
    for (change, reply, problem) in [
      ("x=c", "warning unknown-value x=c", "unknown-value x=c"),
      ("x=b", "warning forbidden x=b y=a", "forbidden x=b y=a"),
      ("y=b", "ok", "unreachable"),
    ] {
      expect send("ann", "release\nset {change}\nhold 5000\nmeasure\n")
        == "ok\n{reply}\nerror {problem}\nerror not-held\n"
    }

    expect send("bob", "set lamp=on\nhold 5000\nmeasure\nhold 5000\nmeasure\n") == "ok\n"
    expect receive("meter") == "set 1 lamp=on\n"
    expect send("meter", "rejected 1\n") == "set 2 lamp=on\n"
    hang_up()
    expect receive("bob")
      == "error rejected lamp=on\nerror not-held\nerror instrument-lost\nerror not-held\n"
  })
}

test "a hold outlasts each error of its holder, and others are only kept from the instrument"
    with scenarios {
  with_relay(() => {
    dial_in(stuck_table([slow_lamp]), "x=a y=a lamp=off")
    expect send("ann", "hold 9000\n") == "held\n"
    expect post("cy", "hold 5\n") == ""
    expect send("ann", "set x=b\nmeasure\nset y=b\nmeasure\nhold 60001\nreset\nmeasure\n") == """
      warning forbidden x=b y=a
      error forbidden x=b y=a
      ok
      error unreachable
      error already-held
      ok

      """
    expect post("bob", "release\nshow\nset x=b\nmeasure\nhold 5\nmeasure\ntable\n") == """
      ok
      setup x=a y=a lamp=off
      warning forbidden x=b y=a
      error forbidden x=b y=a
      error forbidden x=b y=a
      error not-held
      table 5
      {stuck_table([slow_lamp])}

      """
    expect receive("meter") == "measure 1\n"
    expect send("meter", "failed 1 too bright\n") == ""
    expect send("ann", "measure\n") == "error failed too bright\n"
    expect_measured("ann", 2)
    expect receive("cy") == ""
  })
}

test "an earlier holder can't end a later hold, or measure in it" with scenarios {
  with_relay(() => {
    dial_in_demo()
    for script in ["ann", "bob"] { expect send(script, "hold 50\n") == "held\n" }

    expect send("cy", "hold 9000\n") == "held\n"
    expect send("ann", "measure\nrelease\nmeasure\n") == "error not-held\nok\n"
    close("bob")
    expect receive("meter") == ""
    expect post("cy", "measure\n") == ""
    expect_measured("cy", 1)
  })
}

test "a script that's disconnected, or leaves before its turn, holds nothing" with scenarios {
  with_relay(() => {
    dial_in_demo()
    expect send("ann", "hold 9000\n") == "held\n"
    expect post("bob", "hold 9000\n") == ""
    expect post("cy", "measure\n") == ""
    close("bob")
    expect_goodbye("ann", "release now\n", "error bad-command\n")
    expect_measured("cy", 1)
  })
}

test "a script's defaults are settled by a hold or a release too" with scenarios {
  with_relay(() => {
    dial_in("setting units 0 lux watts", "units=lux")
    _ = send("ann", each("hold 5\n", "hold 60001\n", "release\n"))
    hang_up()
    dial_in("setting units 0 watts lux", "units=lux")
    expect send("ann", "show\n") == "setup units=lux\n"
  })
}

test "pings go on through one long hold, or many that change nothing" with scenarios {
  request = each("hold 60000\n", "release\nhold 60000\n")
  with_relay(() => {
    dial_in_demo()
    _ = tasks.all(
      () => {
        for _ in 0..10 {
          _ = send("ann", request)
          wait(4s)
        }
      },
      () => answer_steadily(3),
    )
  })
}

test "a hold's time runs out during a ping too" with scenarios {
  with_relay(() => {
    dial_in_demo()
    expect send("ann", "hold 17000\n") == "held\n"
    expect exchange("meter", "", 16s) == "ping 1\n"
    is_asked_in_time = each(true, false)
    if is_asked_in_time { expect post("ann", "measure\nhold 9000\n") == "" }
    wait(3s)
    if not is_asked_in_time {
      expect post("ann", "measure\nhold 9000\n") == "error not-held\n"
    }

    expect send("meter", "ok 1\n") == ""
    expect receive("ann") == if is_asked_in_time { "error not-held\nheld\n" } else { "held\n" }
  })
}

test "a holder's measurement is lost with the instrument, and the rest are refused" with scenarios {
  with_relay(() => {
    dial_in_demo()
    expect send("ann", "hold 9000\nmeasure\nmeasure\n") == "held\n"
    expect post("bob", "hold 9000\n") == ""
    expect receive("meter") == "measure 1\n"
    hang_up()
    expect receive("ann") == "error instrument-lost\nerror not-held\n"
    expect receive("bob") == "error instrument-lost\n"
  })
}

test "an instrument that has spoken out of turn isn't held" with scenarios {
  with_relay(() => {
    dial_in_demo()
    expect post("ann", "set shutter=open\nhold 9000\n") == "ok\n"
    expect receive("meter") == "set 1 shutter=open\n"
    expect_goodbye("meter", "ok 1\nknob turned\n", "error bad-reply\n")
    expect receive("ann") == "error instrument-lost\n"
  })
}
