// What's finished and what's dropped at SIGTERM.
import tasks
import server/scenarios { checkpoint, close, send_sigterm, wait, write_bytes }
import ../fixtures { shutter_only, slow_lamp, slow_pair }
import ../main { with_options, with_parking, with_relay }
import ../peers {
  begin_failed_parking, dial_in, exchange, expect_command_at, expect_measured, parking_log, post,
  receive, send, time_since,
}

test "at a shutdown, the turn in progress finishes and the rest are told" with scenarios {
  with_relay(() => {
    dial_in()
    expect post("ann", "measure\n") == ""
    expect post("bob", "measure\n") == ""
    expect receive("meter") == "measure 1\n"
    _ = tasks.all(send_sigterm, () => {
      wait(1s)
      post("meter", "reading 1 5\n")
    })

    expect receive("ann") == "reading 5\n"
    expect receive("bob") == "error instrument-lost\n"
  })
}

test "at a shutdown, scripts are told even if the turn in progress can't finish" with scenarios {
  with_relay(() => {
    dial_in(slow_lamp, "lamp=off")
    expect post("ann", "set lamp=on\nmeasure\n") == "ok\n"
    expect post("bob", "measure\n") == ""
    expect receive("meter") == "set 1 lamp=on\n"
    send_sigterm()
    expect receive("ann") == "error instrument-lost\n"
    expect receive("bob") == "error instrument-lost\n"
  })
}

// The signal comes during a ping, a change or a measurement, and the instrument keeps up its pace.
test "at a shutdown, each measurement gets one answer, whatever the instrument is doing"
    with scenarios {
  replies = ["ok 1\n", "ok 2\n", "ok 3\n", "reading 4 5\n"]
  done = each(0..4)
  pace = each(500ms, 1300ms, 2800ms, 3200ms, 10s)
  with_relay(() => {
    dial_in()
    expect exchange("meter", "", 16s) == "ping 1\n"
    expect post("ann", "set range=low units=watts\nmeasure\n") == "ok\n"
    expect post("bob", "set filter=dark\nmeasure\nmeasure\n") == "ok\n"
    for reply in replies[..done] { _ = send("meter", reply) }

    since = checkpoint()
    _ = tasks.all(send_sigterm, () => {
      for reply in replies[done..] {
        wait(pace)
        if write_bytes("meter", reply, 1ms).is_closed() { break }
      }
    })

    is_finished = done > 0 and pace * (4 - done) < 3s
    expect receive("ann") == if is_finished { "reading 5\n" } else { "error instrument-lost\n" }
    expect receive("bob") == "error instrument-lost\nerror no-instrument\n"
    expect since.exit_codes() == [0]
  })
}

// Ann leaves her replies unread, so that closing her connection resets it. Nobody else is waiting.
test "at a shutdown, a command has its three seconds though its script has left" with scenarios {
  options = each("", "--park-after 1h")
  follows_ping = each(false, true)
  (request, command) = each([
    ("set filter=dark\nmeasure", "set"),
    ("set filter=dark\nhold 5000", "set"),
    ("hold 5000\nset filter=dark\nmeasure", "set"),
    ("reset\nmeasure", "measure"),
  ])
  with_options(options, () => {
    dial_in()
    if follows_ping {
      expect exchange("meter", "", 16s) == "ping 1\n"
      expect send("meter", "ok 1\n") == ""
    }

    _ = write_bytes("ann", "{request}\n", 0s)
    expect receive("meter").starts_with(command)
    close("ann")
    wait(100ms)
    since = checkpoint()
    send_sigterm()
    expect 3s <= time_since(since) < 4s
    expect since.exit_codes() == [0]
  })
}

test "a shutdown doesn't wait for an idle script or instrument" with scenarios {
  with_relay(() => {
    dial_in()
    expect send("ann", "reset\n") == "ok\n"
    since = checkpoint()
    send_sigterm()
    expect since.exit_codes() == [0]
    expect time_since(since) < 1s
  })
}

test "a shutdown doesn't wait for a pause, or begin the turn that was put off" with scenarios {
  with_options("--linger 10s", () => {
    dial_in("setting filter 8000 clear dark", "filter=clear")
    expect post("ann", "measure\n") == ""
    expect_measured("ann", 1)
    expect post("bob", "set filter=dark\nmeasure\n") == "ok\n"
    wait(200ms)
    since = checkpoint()
    send_sigterm()
    expect post("bob", "") == "error instrument-lost\n"
    expect time_since(since) < 1s
    expect since.exit_codes() == [0]
    expect receive("meter") == ""
  })
}

test "a shutdown only waits for a ping while parking is still to come" with scenarios {
  (options, is_awaited) = each([("", false), ("--park-after 1s", false), ("--park-after 1h", true)])
  with_options(options, () => {
    dial_in()
    expect exchange("meter", "", 16s) == "ping 1\n"
    since = checkpoint()
    send_sigterm()
    expect if is_awaited { 3s <= time_since(since) < 4s } else { time_since(since) < 1s }
    expect since.exit_codes() == [0]
  })
}

test "a shutdown doesn't wait for a hold" with scenarios {
  with_relay(() => {
    dial_in()
    expect send("ann", "hold 60000\n") == "held\n"
    expect post("bob", "measure\n") == ""
    since = checkpoint()
    send_sigterm()
    expect since.exit_codes() == [0]
    expect time_since(since) < 1s
    expect receive("bob") == "error instrument-lost\n"
  })
}

test "a shutdown ends a hold after the measurement that's under way" with scenarios {
  (pace, answer) = each([(1s, "reading 5"), (4s, "error instrument-lost")])
  with_relay(() => {
    dial_in()
    expect send("ann", "hold 60000\nmeasure\nmeasure\n") == "held\n"
    expect receive("meter") == "measure 1\n"
    _ = simulate(only: [], () => tasks.all(send_sigterm, () => {
      wait(pace)
      post("meter", "reading 1 5\n")
    }))

    expect receive("ann") == "{answer}\nerror not-held\n"
  })
}

test "no hold begins during a shutdown" with scenarios {
  with_relay(() => {
    dial_in()
    expect post("ann", "set units=watts\nhold 60000\nmeasure\n") == "ok\n"
    expect receive("meter") == "set 1 units=watts\n"
    _ = tasks.all(send_sigterm, () => {
      wait(1s)
      post("meter", "ok 1\n")
    })

    expect receive("ann") == "error instrument-lost\nerror not-held\n"
  })
}

test "at a shutdown, parking's change under way is finished, and the rest are dropped"
    with scenarios {
  pace = each(1ms, 1s, 2800ms, 10s)
  follows_hold = each(false, true)
  with_parking(() => {
    dialed = checkpoint()
    dial_in(slow_pair, "a=on b=on")
    if follows_hold {
      expect post("ann", "set a=on b=on\nhold 300\n") == "ok\nheld\n"
    }

    expect_command_at(dialed, 500ms, "set 1 a=off")
    since = checkpoint()
    _ = tasks.all(
      () => {
        send_sigterm()
        expect min(pace, 3s) <= time_since(since) < min(pace, 3s) + 1s
      },
      () => {
        wait(pace)
        expect send("meter", "ok 1\n") == ""
      },
    )

    expect since.exit_codes() == [0]
    expect parking_log(since) == []
  })
}

test "at a shutdown, a failed parking stops after the change under way too" with scenarios {
  with_parking(() => {
    since = begin_failed_parking()
    _ = tasks.all(send_sigterm, () => {
      expect not write_bytes("meter", "", 1s).is_closed()
      expect send("meter", "ok 2\n") == ""
    })

    expect since.exit_codes() == [0]
    expect parking_log(since) == []
  })
}

test "a shutdown doesn't wait for parking that hasn't begun, even if it's due" with scenarios {
  (delay, request) = each([(500ms, "reset"), (1h, "reset"), (200ms, "set shutter=open\nhold 9000")])
  with_options("--park-after {delay}", () => {
    since = checkpoint()
    dial_in(shutter_only, "shutter=open")
    _ = post("ann", "{request}\n")
    wait(495ms - time_since(since))
    send_sigterm()
    expect since.exit_codes() == [0]
    expect time_since(since) < 1s
    expect receive("meter") == ""
  })
}
