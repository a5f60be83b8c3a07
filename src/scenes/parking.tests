// When parking begins, and how it gives way.
import tasks
import server/scenarios { Checkpoint, checkpoint, close, wait }
import ../fixtures { gated_table, shutter_only, slow_lamp, slow_pair, stuck_table }
import ../main { with_options, with_parking, with_relay }
import ../peers {
  dial_in, dial_in_demo, exchange, expect_command_at, expect_goodbye, hang_up, parked, parking_log,
  post, receive, reply_last, send, time_since,
}

// Ann measures with the shutter open. Its change is command `number`. Returns when she was read.
fn measure_in_light(number: Int) -> Checkpoint {
  expect post("ann", "set shutter=open\nmeasure\n") == "ok\n"
  expect post("meter", "") == "set {number} shutter=open\n"
  expect post("meter", "ok {number}\n") == "measure {number + 1}\n"
  read_at = reply_last("reading {number + 1} 420 lux")
  expect post("ann", "") == "reading 420 lux\n"
  read_at
}

test "an idle instrument is parked, and a script's setup outlasts that" with scenarios {
  with_parking(() => {
    since = checkpoint()
    dial_in_demo()
    expect receive("meter") == ""
    expect_command_at(measure_in_light(1), 500ms, "set 3 shutter=closed")
    expect parking_log(since) == []
    expect send("meter", "ok 3\n") == ""
    expect parking_log(since) == [parked]
    expect send("ann", "show\n") == "setup shutter=open range=high filter=clear\n"
    expect post("ann", "measure\n") == ""
    expect post("meter", "") == "set 4 shutter=open\n"
    expect post("meter", "ok 4\n") == "measure 5\n"
    expect_command_at(reply_last("reading 5 420 lux"), 500ms, "set 6 shutter=closed")
    expect receive("ann") == "reading 420 lux\n"
  })
}

test "without --park-after, the instrument stays as it was left" with scenarios {
  with_relay(() => {
    dial_in_demo()
    expect_command_at(measure_in_light(1), 15s, "ping 3")
    expect_command_at(reply_last("ok 3"), 15s, "ping 4")
  })
}

test "parking takes a safe route, and measures nothing" with scenarios {
  with_parking(() => {
    dial_in_demo()
    expect post("ann", "set range=low filter=dark shutter=open\nmeasure\n") == "ok\n"
    for reply in ["", "ok 1\n", "ok 2\n"] { expect post("meter", reply).starts_with("set ") }

    expect post("meter", "ok 3\n") == "measure 4\n"
    read_at = reply_last("reading 4 4.2 lux")
    expect post("ann", "") == "reading 4.2 lux\n"
    close("ann")
    expect_command_at(read_at, 500ms, "set 5 range=high")
    expect send("meter", "ok 5\n") == "set 6 shutter=closed\n"
    expect send("meter", "ok 6\n") == "set 7 filter=clear\n"
    expect_command_at(reply_last("ok 7"), 15s, "ping 8")
  })
}

test "measurements put parking off, and other commands and refusals don't" with scenarios {
  with_parking(() => {
    dial_in_demo()
    forbidden = "forbidden range=low filter=clear shutter=open\n"
    expect post("bob", "set range=low shutter=open\n") == "warning {forbidden}"
    var read_at = measure_in_light(1)
    for number in 3..8 {
      wait(300ms - time_since(read_at))
      expect post("ann", "measure\n") == ""
      expect post("meter", "") == "measure {number}\n"
      read_at = reply_last("reading {number} 420 lux")
      expect post("ann", "") == "reading 420 lux\n"
    }

    for _ in 0..3 {  // Reading the replies takes 100 ms.
      (setup, refusal) = tasks.all(() => post("ann", "show\n"), () => post("bob", "measure\n"))
      expect setup.starts_with("setup shutter=open") and refusal == "error {forbidden}"
    }

    expect_command_at(read_at, 500ms, "set 8 shutter=closed")
  })
}

test "a script's change restarts the count even if it's rejected, and so does a failed measurement"
    with scenarios {
  (request, command, reply) = each([
    ("set shutter=closed\nmeasure", "set 1 shutter=closed", "rejected 1"),
    ("set shutter=open\nmeasure", "measure 1", "failed 1"),
    ("set shutter=ajar\nhold 1", "set 1 shutter=ajar", "ok 1"),
  ])
  with_parking(() => {
    dial_in("{shutter_only} ajar", "shutter=open")
    expect post("ann", "{request}\n") == "ok\n"
    expect post("meter", "") == "{command}\n"
    wait(2s)
    expect_command_at(reply_last(reply), 500ms, "set 2 shutter=closed")
  })
}

test "a reading that's too long restarts the count too" with scenarios {
  with_parking(() => {
    since = checkpoint()
    dial_in(shutter_only, "shutter=open")
    wait(300ms - time_since(since))
    expect post("ann", "set shutter=open\nmeasure\n") == "ok\n"
    expect post("meter", "") == "measure 1\n"
    expect_command_at(reply_last("reading 1 {"7".repeat(300_000)}"), 500ms, "set 2 shutter=closed")
    expect receive("ann") == "error failed too-long\n"
  })
}

test "a ping, a request with no route and a hold that changes nothing don't restart the count"
    with scenarios {
  with_options("--park-after 20s", () => {
    since = checkpoint()
    dial_in(stuck_table([slow_lamp]), "x=a y=a lamp=on")
    expect_command_at(since, 15s, "ping 1")
    expect send("meter", "ok 1\n") == ""
    expect send("ann", "set x=b y=b\nmeasure\n") == "ok\nerror unreachable\n"
    expect send("bob", "set lamp=on\nhold 9000\nrelease\n") == "ok\nheld\nok\n"
    expect_command_at(since, 20s, "set 2 lamp=off")
  })
}

test "a held instrument isn't parked until the hold is over" with scenarios {
  is_released = each(true, false)
  with_parking(() => {
    dial_in(shutter_only, "shutter=open")
    asked = checkpoint()
    expect post("ann", "set shutter=open\nhold 3000\n") == "ok\nheld\n"
    expect exchange("meter", "", 2s) == ""
    if is_released {
      expect post("ann", "release\n") == "ok\n"
      expect post("meter", "") == "set 1 shutter=closed\n"
    } else {
      expect_command_at(asked, 3s, "set 1 shutter=closed")
    }
  })
}

test "a holder's measurement restarts the count, and its release doesn't" with scenarios {
  with_parking(() => {
    dial_in_demo()
    expect post("ann", "hold 9000\n") == "held\n"
    wait(2s)
    read_at = measure_in_light(1)
    expect post("ann", "release\n") == "ok\n"
    expect_command_at(read_at, 500ms, "set 3 shutter=closed")
  })
}

test "an instrument that dials in again gets a new count, and its new table's defaults"
    with scenarios {
  with_parking(() => {
    since = checkpoint()
    dial_in(shutter_only, "shutter=open")
    expect post("ann", "show\n") == "setup shutter=closed\n"
    expect_command_at(since, 500ms, "set 1 shutter=closed")
    hang_up()
    again = checkpoint()
    dial_in("setting shutter 50 shut closed open", "shutter=closed")
    expect_command_at(again, 500ms, "set 1 shutter=shut")
    expect send("meter", "ok 1\n") == ""
    expect parking_log(since) == [parked]
    expect send("ann", "show\n") == "setup shutter=closed\n"
  })
}

// Returns once parking's first change is under way.
fn begin_slow_parking() -> Checkpoint {
  since = checkpoint()
  dial_in(slow_pair, "a=on b=on")
  expect_command_at(since, 500ms, "set 1 a=off")
  since
}

test "parking gives way to a request, whose route starts from there" with scenarios {
  with_parking(() => {
    since = begin_slow_parking()
    expect post("ann", "set a=on b=on\nmeasure\n") == "ok\n"
    expect exchange("meter", "", 800ms) == ""
    expect send("meter", "ok 1\n") == "set 2 a=on\n"
    expect send("meter", "ok 2\n") == "measure 3\n"
    expect_command_at(reply_last("reading 3 5"), 500ms, "set 4 a=off")
    expect send("meter", "ok 4\n") == "set 5 b=off\n"
    expect parking_log(since) == []
    expect send("meter", "ok 5\n") == ""
    expect parking_log(since) == [parked]
    expect receive("ann") == "reading 5\n"
  })
}

test "parking goes on at once after a request that didn't use the instrument" with scenarios {
  with_parking(() => {
    since = begin_slow_parking()
    expect post("ann", "set b=on\nhold 9000\n") == "ok\n"
    expect send("meter", "ok 1\n") == ""
    expect post("ann", "release\n") == "held\nok\n"
    expect post("meter", "") == "set 2 b=off\n"
    expect send("meter", "ok 2\n") == ""
    expect parking_log(since) == [parked]
  })
}

test "parking that ends as a request waits is logged, and the script hears nothing of it"
    with scenarios {
  (reply, next_command, line) = each([
    ("ok 2", "set 3 b=on", parked),
    ("rejected 2 stuck", "measure 3", "couldn't park the instrument: it rejected b=off: stuck"),
  ])
  with_parking(() => {
    since = begin_slow_parking()
    expect send("meter", "ok 1\n") == "set 2 b=off\n"
    expect post("ann", "set b=on\nmeasure\n") == "ok\n"
    expect send("meter", "{reply}\n") == "{next_command}\n"
    expect parking_log(since) == [line]
    expect receive("ann") == ""
  })
}

test "an unclear reply to parking's change loses the instrument, as any other does" with scenarios {
  with_parking(() => {
    since = begin_slow_parking()
    expect post("ann", "measure\n") == ""
    expect_goodbye("meter", each("ok 2\n", "ok 1\nok 2\n"), "error bad-reply\n")
    expect receive("ann") == "error instrument-lost\n"
    expect parking_log(since) == []
  })
}

test "parking goes around a rejected detour, even if it gives way in between" with scenarios {
  gives_way = each(false, true)
  with_parking(() => {
    since = checkpoint()
    dial_in(gated_table("left right"), "x=b y=b gate=open")
    expect receive("meter") == "set 1 gate=left\n"
    if gives_way { expect post("ann", "set x=b y=b\nhold 1\n") == "ok\n" }
    expect send("meter", "rejected 1 jammed\n") == "set 2 gate=right\n"
    expect send("meter", "ok 2\n") == "set 3 x=a\n"
    expect send("meter", "ok 3\n") == "set 4 y=a\n"
    expect send("meter", "ok 4\n") == "set 5 gate=open\n"
    expect send("meter", "ok 5\n") == ""
    expect parking_log(since) == [parked]
  })
}

test "a request doesn't wait for parking's next route" with scenarios {
  with_parking(() => {
    dial_in(gated_table("left right"), "x=b y=b gate=open")
    expect receive("meter") == "set 1 gate=left\n"
    expect post("ann", "set x=b y=b\nmeasure\n") == "ok\n"
    expect send("meter", "rejected 1\n") == "measure 2\n"
  })
}

test "there's no pause for a setup that parking has undone" with scenarios {
  with_options("--park-after 500ms --linger 1m", () => {
    dial_in_demo()
    expect_command_at(measure_in_light(1), 500ms, "set 3 shutter=closed")
    expect post("bob", "set filter=dark\nmeasure\n") == "ok\n"
    expect post("meter", "ok 3\n") == "set 4 filter=dark\n"
  })
}

test "a pause is kept if parking had nothing to change" with scenarios {
  with_options("--park-after 500ms --linger 1m", () => {
    dial_in_demo()
    expect post("ann", "measure\n") == ""
    expect post("meter", "") == "measure 1\n"
    read_at = reply_last("reading 1 0 lux")
    wait(600ms)
    expect post("bob", "set filter=dark\nmeasure\n") == "ok\n"
    expect_command_at(read_at, 1s, "set 2 filter=dark")
  })
}
