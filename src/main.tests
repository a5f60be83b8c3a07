// These tests run the real main on a simulated network and clock.
import server/scenarios { checkpoint, close, send_sigterm, wait, write_bytes }

fn with_relay(scene: fn()) {
  scenarios.run(main, settings: ["--scripts", "127.0.0.1:8090"], scene)
}

// Sends text on the named connection, which stays open, and returns what arrives within a second.
fn send(connection: Str, text: Str) -> Text {
  write_bytes(connection, text, 1s).bytes().utf8_lossy()
}

// Sends text, and expects the relay to reply and hang up.
fn expect_goodbye(connection: Str, text: Str, goodbye: Str) {
  reply = write_bytes(connection, text, 1s)
  expect reply.bytes().utf8_lossy() == goodbye
  expect reply.is_closed()
  close(connection)
}

// ## A script's setup

test "each script has its own setup, however long it pauses" with scenarios {
  with_relay(() => {
    expect send("ann", "set range=low gain=1\n\nset gain=10\r\n") == "ok\nok\n"
    expect send("bob", "set range=high\nshow\n") == "ok\nsetup range=high\n"
    expect send("bob", "reset\nshow\n") == "ok\nsetup\n"
    wait(3h)
    expect send("ann", "show\n") == "setup range=low gain=10\n"
  })
}

test "nothing is run after a line that can't be followed" with scenarios {
  with_relay(() => {
    for line in ["set", "set range low", "set a=1 a=2", "show me", "SHOW"] {
      expect_goodbye("ann", "{line}\nshow\n", "error bad-command\n")
    }

    expect_goodbye("ann", "set a={"x".repeat(17_000)}\nshow\n", "error too-long\n")
    expect send("ann", "set {List.filled_by(64, i => "s{i}=1").join(" ")}\n") == "ok\n"
    expect_goodbye("ann", "set another=1\nshow\n", "error too-many-settings\n")
  })
}

test "a shutdown doesn't wait for an idle script" with scenarios {
  with_relay(() => {
    expect send("ann", "reset\n") == "ok\n"
    since = checkpoint()
    send_sigterm()
    expect since.exit_codes() == [0]
    expect checkpoint().at - since.at < 1000
  })
}
