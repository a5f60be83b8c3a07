// How an instrument gets its place, and keeps it by answering pings.
import random
import tasks
import server/scenarios { checkpoint, connect_to, wait }
import ../fixtures { light_meter, slow_lamp, stuck_table }
import ../main { with_options, with_relay }
import ../peers {
  answer_steadily, at_rest, dial_in, exchange, expect_goodbye, hang_up, post, receive, send,
}

test "scripts can read the table while the instrument is connected" with scenarios {
  with_relay(() => {
    expect send("ann", "table\n") == "error no-instrument\n"
    dial_in()
    expect send("ann", "table\n") == "table 6\n{light_meter}\n"
    hang_up()
    expect send("ann", "table\n") == "error no-instrument\n"
  })
}

test "an instrument is refused unless its table and its settings make sense" with scenarios {
  with_relay(() => {
    for (lines, reason) in [
      ("forbid range=lo", "unknown-value range=lo"),
      ("ready range=low", "missing-setting filter"),
      ("ready {at_rest} gain=1", "unknown-setting gain"),
      ("ready range=high filter=gap shutter=open units=lux", "forbidden filter=gap shutter=open"),
      ("forbid filter=gap shutter=open\n".repeat(9000), "too-long"),
    ] {
      connect_to("meter", 7001)
      expect_goodbye("meter", "{light_meter}\n{lines}\n", "error {reason}\n")
    }

    expect send("ann", "table\n") == "error no-instrument\n"
  })
}

test "of the instruments that dial in at once, one is taken" with scenarios {
  with_relay(() => {
    for i in 0..3 { connect_to("meter-{i}", 7001) }
    replies = simulate(
      only: [],
      () => tasks.map_index(3, i => send("meter-{i}", "setting gain 0 {i}\nready gain={i}\n")),
    )
    expect replies.sorted() == ["error already-connected\n", "error already-connected\n", "ok\n"]
    expect send("ann", "show\n") == "setup gain={try replies.find("ok\n")}\n"
  })
}

test "an idle instrument keeps its place only while it answers pings" with scenarios {
  with_relay(() => {
    since = checkpoint()
    dial_in()
    expect exchange("meter", "", 16s) == "ping 1\n"
    expect exchange("meter", "ok 1\n", 16s) == "ping 2\n"
    expect exchange("meter", "", 31s) == "error no-reply\n"
    dial_in()
    hang_up()
    expect not since.was_logged("bad-reply")
  })
}

test "a dead instrument loses its place while a script asks for what can't be reached"
    with scenarios {
  with_relay(() => {
    dial_in(stuck_table([slow_lamp]), "x=a y=a lamp=off")
    expect send("ann", "set x=b y=b\n") == "ok\n"
    for _ in 0..5 {
      _ = send("ann", "measure\n")
      wait(10s)
    }

    expect receive("meter") == "ping 1\nerror no-reply\n"
    hang_up()
    dial_in(stuck_table([slow_lamp]), "x=b y=b lamp=off")
  })
}

// The requests get a turn, are found unreachable or are refused, and a long linger puts some off.
test "whatever the scripts do, the instrument gets a command every 15 s" with scenarios {
  var rng = random.new(u64(each(0..8)))
  with_options("--linger {each("100ms", "1m")} --max-wait 1m", () => {
    dial_in(stuck_table([slow_lamp]), "x=a y=a lamp=off")
    _ = tasks.all(
      () => {
        for _ in 0..12 {
          wanted =
            rng.choice(["x=b y=b", "x=b y=b", "x=b", "lamp=on", "lamp=off"]) else panic("none")
          _ = post("script-{rng.below(3)}", "reset\nset {wanted}\nmeasure\n")
          wait(1s * rng.below(14))
        }
      },
      () => answer_steadily(40),
    )
  })
}
