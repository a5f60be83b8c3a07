// These tests run the real main on a simulated network and clock.
import tasks
import server/scenarios { checkpoint, close, connect_to, send_sigterm, wait, write_bytes }
import ./fixtures { light_meter }

const at_rest = "range=high filter=clear shutter=closed units=lux"

fn with_relay(scene: fn()) {
  scenarios.run(
    main,
    settings: ["--scripts", "127.0.0.1:8090", "--instrument", "127.0.0.1:7001"],
    scene,
  )
}

// Sends text on the named connection, which stays open, and returns what arrives within a second.
fn send(connection: Str, text: Str) -> Text {
  write_bytes(connection, text, 1s).bytes().utf8_lossy()
}

// Sends text, and expects the relay to reply and hang up.
fn expect_goodbye(connection: Str, text: Str, goodbye: Str) {
  reply = write_bytes(connection, text, 1s)
  expect reply.bytes().utf8_lossy() == goodbye
  expect reply.is_closed()
  close(connection)
}

fn dial_in(lines: Str = light_meter, position: Str = at_rest) {
  connect_to("meter", 7001)
  expect send("meter", "{lines}\nready {position}\n") == "ok\n"
}

fn hang_up() {
  close("meter")
  wait(100ms)
}

// ## A script's setup

test "each script has its own setup, however long it pauses" with scenarios {
  with_relay(() => {
    dial_in("setting range 0 mid low high\nsetting gain 0 1 10", "range=high gain=10")
    expect send("ann", "set range=low gain=1\n\nset gain=10\r\n") == "ok\nok\n"
    expect send("bob", "set range=high\nshow\n") == "ok\nsetup range=high gain=1\n"
    expect send("bob", "reset\nshow\n") == "ok\nsetup range=mid gain=1\n"
    hang_up()
    wait(3h)
    expect send("ann", "show\n") == "setup range=low gain=10\n"
  })
}

test "nothing is run after a line that can't be followed" with scenarios {
  with_relay(() => {
    for line in ["set", "set range low", "set a=1 a=2", "show me", "SHOW"] {
      expect_goodbye("ann", "{line}\nshow\n", "error bad-command\n")
    }

    expect_goodbye("ann", "set a={"x".repeat(17_000)}\nshow\n", "error too-long\n")
    expect send("ann", "set {List.filled_by(128, i => "s{i}=1").join(" ")}\n")
      == "warning no-instrument\n"
    expect_goodbye("ann", "set another=1\nshow\n", "error too-many-settings\n")
  })
}

test "a setup that the instrument can't take is remembered, with a warning" with scenarios {
  with_relay(() => {
    expect send("ann", "set range=low\n") == "warning no-instrument\n"
    dial_in()
    expect send("ann", "set shutter=open\n")
      == "warning forbidden range=low filter=clear shutter=open\n"
    expect send("ann", "set filter=drak\n") == "warning unknown-value filter=drak\n"
    expect send("ann", "set filter=dark\nshow\n")
      == "ok\nsetup range=low shutter=open filter=dark units=lux\n"
  })
}

test "a setting that a script never named stays put when the defaults change" with scenarios {
  with_relay(() => {
    dial_in("setting range 0 high low\nsetting units 0 lux watts", "range=high units=lux")
    expect send("ann", "set range=low\n") == "ok\n"
    hang_up()
    dial_in("setting range 0 high low\nsetting units 0 watts lux", "range=high units=lux")
    expect send("ann", "show\n") == "setup range=low units=lux\n"
    expect send("bob", "show\n") == "setup range=high units=watts\n"
  })
}

// ## Dialing in

test "scripts can read the table while the instrument is connected" with scenarios {
  with_relay(() => {
    expect send("ann", "table\n") == "error no-instrument\n"
    dial_in()
    expect send("ann", "table\n") == "table 6\n{light_meter}\n"
    hang_up()
    expect send("ann", "table\n") == "error no-instrument\n"
  })
}

test "an instrument is refused unless its table and its settings make sense" with scenarios {
  with_relay(() => {
    for (lines, reason) in [
      ("forbid range=lo", "unknown-value range=lo"),
      ("ready range=low", "missing-setting filter"),
      ("ready {at_rest} gain=1", "unknown-setting gain"),
      ("ready range=high filter=gap shutter=open units=lux", "forbidden filter=gap shutter=open"),
      ("forbid filter=gap shutter=open\n".repeat(9000), "too-long"),
    ] {
      connect_to("meter", 7001)
      expect_goodbye("meter", "{light_meter}\n{lines}\n", "error {reason}\n")
    }

    expect send("ann", "table\n") == "error no-instrument\n"
  })
}

test "of the instruments that dial in at once, one is taken" with scenarios {
  with_relay(() => {
    for i in 0..3 { connect_to("meter-{i}", 7001) }
    replies = simulate(
      only: [],
      () => tasks.map_index(3, i => send("meter-{i}", "setting gain 0 {i}\nready gain={i}\n")),
    )
    expect replies.sorted() == ["error already-connected\n", "error already-connected\n", "ok\n"]
    expect send("ann", "show\n") == "setup gain={try replies.find("ok\n")}\n"
  })
}

// ## Stopping

test "a shutdown doesn't wait for an idle script or instrument" with scenarios {
  with_relay(() => {
    dial_in()
    expect send("ann", "reset\n") == "ok\n"
    since = checkpoint()
    send_sigterm()
    expect since.exit_codes() == [0]
    expect checkpoint().at - since.at < 1000
  })
}
