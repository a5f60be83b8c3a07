// Replies that are unclear, out of turn or late.
import server/scenarios { wait }
import ../fixtures { slow_lamp }
import ../main { with_options, with_relay }
import ../peers { dial_in, exchange, expect_goodbye, post, receive, send }

test "after an unclear reply, the instrument has to say again how it's set" with scenarios {
  with_relay(() => {
    for reply in ["ok 2", "ok", "ok 1 but", "reading 1 5", "done 1"] {
      dial_in()
      expect post("ann", "set units=watts\nmeasure\n") == "ok\n"
      expect post("bob", "measure\n") == ""
      expect receive("meter") == "set 1 units=watts\n"
      expect_goodbye("meter", "{reply}\n", "error bad-reply\n")
      expect receive("ann") == "error instrument-lost\n"
      expect receive("bob") == "error instrument-lost\n"
    }

    dial_in()
    expect_goodbye("meter", "ok 1\n", "error bad-reply\n")
  })
}

test "only a clear reply with the right number answers a measurement or a ping" with scenarios {
  with_relay(() => {
    for reply in ["ok 1", "reading 1", "reading 2 5", "reading 01 5", "failed 2", "rejected 1"] {
      dial_in()
      expect post("ann", "measure\n") == ""
      expect receive("meter") == "measure 1\n"
      expect_goodbye("meter", "{reply}\n", "error bad-reply\n")
      expect receive("ann") == "error instrument-lost\n"
    }

    for reply in ["ok 2", "ok 1 but", "rejected 1"] {
      dial_in()
      expect exchange("meter", "", 16s) == "ping 1\n"
      expect_goodbye("meter", "{reply}\n", "error bad-reply\n")
    }
  })
}

test "a repeated ok doesn't confirm the next change" with scenarios {
  with_relay(() => {
    dial_in()
    expect post("ann", "set range=low filter=dark\nmeasure\n") == "ok\n"
    expect receive("meter") == "set 1 range=low\n"
    expect send("meter", "ok 1\n") == "set 2 filter=dark\n"
    expect_goodbye("meter", "ok 1\n", "error bad-reply\n")
    expect receive("ann") == "error instrument-lost\n"
  })
}

test "an ok that came before its command doesn't confirm it" with scenarios {
  with_relay(() => {
    dial_in(position: "range=high filter=clear shutter=open units=lux")
    expect post("ann", "set range=low filter=dark shutter=open\nmeasure\n") == "ok\n"
    expect receive("meter") == "set 1 filter=dark\n"
    expect_goodbye("meter", "ok 1\nok 2\n", "error bad-reply\n")
    expect receive("ann") == "error instrument-lost\n"
  })
}

// The stray text comes along with one of the replies: to a ping, to a change, or to a measurement
// with another turn behind it.
test "once the instrument has spoken out of turn, it's sent no further command" with scenarios {
  talk = [
    ("ping 1\n", "ok 1\n"),
    ("set 2 range=low\n", "ok 2\n"),
    ("set 3 units=watts\n", "ok 3\n"),
    ("measure 4\n", "reading 4 5\n"),
    ("measure 5\n", "reading 5 5\n"),
  ]
  at = each(0..4)
  stray = each(talk[at].1, talk[at + 1].1, "rejected {at + 1}\n", "knob turned\n", "o")
  with_relay(() => {
    dial_in()
    var command = exchange("meter", "", 16s)
    expect post("ann", "set range=low units=watts\nmeasure\n") == "ok\n"
    expect post("bob", "set range=low units=watts\nmeasure\n") == "ok\n"
    for (expected, reply) in talk[..at] {
      expect command == expected
      command = send("meter", reply)
    }

    expect command == talk[at].0
    expect_goodbye("meter", "{talk[at].1}{stray}", "error bad-reply\n")
    expect receive("bob") == "error instrument-lost\n"
  })
}

test "a change gets its own time and the reply timeout, however the reply trickles" with scenarios {
  with_relay(() => {
    dial_in(slow_lamp, "lamp=off")
    expect post("ann", "set lamp=on\nmeasure\n") == "ok\n"
    wait(85s)
    expect send("meter", "o") == "set 1 lamp=on\n"
    expect receive("ann") == ""
    wait(5s)
    expect receive("ann") == "error instrument-lost\n"

    // The change went through after all.
    dial_in(slow_lamp, "lamp=on")
    expect post("ann", "measure\n") == ""
    expect receive("meter") == "measure 1\n"
  })
}

test "each kind of command has until --reply-timeout, and no longer" with scenarios {
  timeout = each(3s, 2m)
  (request, command, change_time) = each([
    ("set lamp=on\nmeasure\n", "set 1 lamp=on\n", 4s),
    ("measure\n", "measure 1\n", 0s),
    ("", "ping 1\n", 0s),
  ])
  with_options("--reply-timeout {timeout}", () => {
    dial_in("setting lamp 4000 off on", "lamp=off")
    _ = post("ann", request)
    expect exchange("meter", "", 16s) == command
    expect exchange("meter", "", change_time + timeout - 500ms) == ""
    expect receive("meter") == "error no-reply\n"
  })
}

// The listeners have timeouts of their own, which mustn't cut in.
test "a long --reply-timeout allows a long measurement, even if its reply pauses" with scenarios {
  with_options("--reply-timeout 5m", () => {
    dial_in()
    expect post("ann", "measure\n") == ""
    expect receive("meter") == "measure 1\n"
    wait(2m)
    expect send("meter", "reading 1 ") == ""
    wait(2m)
    expect send("meter", "5\n") == ""
    expect receive("ann") == "reading 5\n"
  })
}
