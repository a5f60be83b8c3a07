// Parking that can't reach all of the defaults.
import random
import server/scenarios { checkpoint }
import ../fixtures {
  channel_settings, channels_at, gated_table, shutter_only, slow_lamp, slow_pair, stuck_table,
  x_and_y, x_and_y_rules,
}
import ../main { with_parking }
import ../peers {
  begin_failed_parking, dial_in, exchange, expect_command_at, expect_measured, hang_up, parked,
  parking_log, post, receive, reply_last, send,
}
import ../setup { Choice }
import ../worlds { World, numbers_of, random_world, words_of }

// Accepts each change but the `stuck` ones, until the relay falls silent. Returns all that it got.
fn play_changes(stuck: Str) -> Text {
  var changes = List<Text>(), reply = ""
  loop {
    match exchange("meter", reply, 2s).words().list() {
      [] => return changes.join(" ")
      ["set", number, choice] => {
        changes.push(choice)
        reply = if stuck.words().has(choice) {
          "rejected {number} stuck\n"
        } else {
          "ok {number}\n"
        }
      }
      words => panic("not a change: {words}")
    }
  }
}

fn stuck_log(choice: Str) -> List<Text> {
  ["couldn't park the instrument: it rejected {choice}: stuck"]
}

test "a default that's rejected isn't tried again until the instrument has been used"
    with scenarios {
  with_parking(() => {
    since = checkpoint()
    dial_in(shutter_only, "shutter=open")
    expect_command_at(since, 500ms, "set 1 shutter=closed")
    expect exchange("meter", "rejected 1 stuck\n", 2s) == ""
    expect parking_log(since) == stuck_log("shutter=closed")
    expect post("ann", "set shutter=open\nmeasure\n") == "ok\n"
    expect post("meter", "") == "measure 2\n"
    expect_command_at(reply_last("reading 2 5"), 500ms, "set 3 shutter=closed")
    expect_command_at(reply_last("rejected 3 stuck"), 15s, "ping 4")
    expect_command_at(reply_last("ok 4"), 15s, "ping 5")
    expect receive("ann") == "reading 5\n"
  })
}

test "defaults that are all out of reach are logged once, and nothing is sent" with scenarios {
  (rules, why) = each([
    ("forbid a=on b=off\nforbid a=off b=on", "unreachable"),
    ("forbid a=off\nforbid b=off", "forbidden"),
  ])
  with_parking(() => {
    since = checkpoint()
    dial_in("setting a 10 off on\nsetting b 10 off on\n{rules}", "a=on b=on")
    expect exchange("meter", "", 2s) == ""
    expect post("ann", "set a=on b=on\nmeasure\n") == "ok\n"
    expect_measured("ann", 1)
    expect parking_log(since) == ["couldn't park the instrument: its defaults are {why}"]
  })
}

test "parking ends when it runs out of detours, or three are rejected, and then forgets them"
    with scenarios {
  (shut_values, tries) = each([("1", 1), ("1 2 3 4", 3)])
  with_parking(() => {
    since = checkpoint()
    dial_in(gated_table(shut_values), "x=b y=b gate=open")
    var command = receive("meter")
    for n in 1..=tries {
      expect command == "set {n} gate={n}\n"
      command = send("meter", "rejected {n} jammed\n")
    }

    expect command == ""
    expect parking_log(since) == ["couldn't park the instrument: it rejected gate={tries}: jammed"]
    expect post("ann", "set x=b y=b\nmeasure\n") == "ok\n"
    expect_measured("ann", tries + 1)
    expect receive("meter") == "set {tries + 2} gate=1\n"
  })
}

test "a stuck filter doesn't keep parking from closing the shutter" with scenarios {
  with_parking(() => {
    since = checkpoint()
    dial_in("setting filter 10 clear dark\n{shutter_only}", "filter=dark shutter=open")
    expect play_changes("filter=clear") == "filter=clear shutter=closed"
    expect parking_log(since) == stuck_log("filter=clear")
  })
}

test "defaults that can't be reached don't keep parking from closing the shutter" with scenarios {
  (rules, changes, why) = each([
    ("forbid a=on b=off\nforbid a=off b=on", "shutter=closed", "unreachable"),
    ("forbid a=off\nforbid b=off", "shutter=closed", "forbidden"),
    ("forbid a=off b=off", "a=off shutter=closed", "forbidden"),
  ])
  with_parking(() => {
    since = checkpoint()
    dial_in("{slow_pair}\n{shutter_only}\n{rules}", "a=on b=on shutter=open")
    expect play_changes("") == changes
    expect parking_log(since) == ["couldn't park the instrument: its defaults are {why}"]
  })
}

// x and y may only differ while the shutter is open.
const shuttered_pair =
  "{x_and_y(10)}\nsetting shutter 10 closed open\n{x_and_y_rules("shutter=closed")}"

test "parking that fails closes a shutter that it opened, unless the way back is rejected"
    with scenarios {
  (stuck, changes, logged) = each([
    ("x=a", "shutter=open x=a shutter=closed", "x=a"),
    ("y=a", "shutter=open x=a y=a x=b shutter=closed", "y=a"),
    ("y=a x=b", "shutter=open x=a y=a x=b", "y=a"),
  ])
  with_parking(() => {
    since = checkpoint()
    dial_in(shuttered_pair, "x=b y=b shutter=closed")
    expect play_changes(stuck) == changes
    expect parking_log(since) == stuck_log(logged)
  })
}

test "parking that has failed gives way to a request too" with scenarios {
  with_parking(() => {
    since = begin_failed_parking()
    expect post("ann", "set filter=dark a=on b=on\nmeasure\n") == "ok\n"
    expect exchange("meter", "", 800ms) == ""
    expect send("meter", "ok 2\n") == "set 3 a=on\n"
    expect send("meter", "ok 3\n") == "measure 4\n"
    expect post("meter", "reading 4 5\n") == ""
    expect post("ann", "") == "reading 5\n"
    expect parking_log(since) == []

    // That restarted the count, so the filter is tried again.
    expect play_changes("filter=clear") == "filter=clear a=off b=off"
    expect parking_log(since) == stuck_log("filter=clear")
  })
}

test "parking that has failed goes on from where it was, after a hold that changed nothing"
    with scenarios {
  with_parking(() => {
    since = begin_failed_parking()
    expect post("ann", "set filter=dark b=on\nhold 9000\n") == "ok\n"
    expect post("meter", "ok 2\n") == ""
    expect post("ann", "") == "held\n"
    expect receive("meter") == ""
    expect parking_log(since) == []
    expect post("ann", "release\n") == "ok\n"
    expect post("meter", "") == "set 3 b=off\n"
    expect exchange("meter", "ok 3\n", 2s) == ""
    expect parking_log(since) == stuck_log("filter=clear")
  })
}

test "a way back that's rejected for one setting doesn't keep another from its own" with scenarios {
  lines = "{shuttered_pair}\nsetting gate 1 closed open\n{x_and_y_rules("gate=closed")}"
  with_parking(() => {
    since = checkpoint()
    dial_in(lines, "x=b y=b shutter=closed gate=closed")
    (stuck, other) = each([("gate", "shutter"), ("shutter", "gate")])
    expect play_changes("y=a {stuck}=closed").contains("{other}=closed")
    expect parking_log(since) == stuck_log("y=a")
  })
}

// The rule that ties the channels to x and y is never in the way, but makes the search give up.
test "defaults that are too hard to find don't keep parking from closing the shutter"
    with scenarios {
  set_time_limit(120s)
  all_on = channels_at(20, "on")
  lines = """
    {channel_settings(20, 1)}
    {stuck_table([slow_lamp])}
    forbid x=a y=b {all_on}
    {shutter_only}
    """
  with_parking(() => {
    since = checkpoint()
    dial_in(lines, "{all_on} x=b y=b lamp=off shutter=open")
    expect play_changes("") == "{channels_at(20, "off")} shutter=closed"
    expect parking_log(since)
      == ["couldn't park the instrument: a route to its defaults is too hard to find"]
  })
}

// Plays an instrument that rejects changes at random, until the relay falls silent. Now and then
// parking has to give way, to a hold that changes nothing. Returns where the instrument ended up,
// and what it rejected.
fn play_parking(world: World, start: [Int], edit rng: random.Rng) -> (List<Int>, List<(Int, Int)>) {
  var position = copy start, rejected = List<(Int, Int)>(), reply = ""
  loop {
    line = exchange("meter", reply, 1s)
    if line == "" { return (position, rejected) }
    ["set", number, word] = line.words().list() else panic("not a change: {line}")
    (setting, value) = word.cut('=')
    step = Choice { setting, value: value else panic("not a choice") }
    expect not rejected.has(numbers_of(step))
    (next, _) = world.walk(position, [step])
    if rng.below(4) == 0 {
      rejected.push(numbers_of(step))
      reply = "rejected {number}\n"
    } else {
      position = next
      reply = "ok {number}\n"
    }

    if rng.below(4) == 0 {
      _ = post("ann", "reset\nset {words_of(position)}\nhold 1\nrelease\n")
    }
  }
}

// Most small tables need no detour, so most of those are passed over.
fn draw_parking(edit rng: random.Rng) -> (World, List<Int>) {
  loop {
    world = random_world(edit rng)
    start = world.sizes.map(size => rng.below(size))
    if not world.allows(start) or start.all(value => value == 0) { continue }
    direct = List.filled_by(start.size, i => if start[i] == 0 { 0 } else { world.times[i] }).sum()
    needs_detour = (world.least_times(start).get(start.map(_ => 0)) else 0) > direct
    if needs_detour or rng.below(100) == 0 { return (world, start) }
  }
}

test "however parking fails, it leaves nothing that it could put right" with scenarios {
  set_time_limit(120s)
  var rng = random.new(u64(each(0..4))), stranded = 0, failures = 0
  with_parking(() => {
    for _ in 0..100 {
      (world, start) = draw_parking(edit rng)
      since = checkpoint()
      dial_in(world.lines(), words_of(start))
      (end, rejected) = play_parking(world, start, edit rng)
      for i, value in end {
        if value == 0 { continue }
        var at_default = copy end
        at_default[i] = 0
        expect rejected.has((i, 0)) or not world.allows(at_default)
        if value == start[i] { continue }

        // Every way back for it needs a rejected change, or would leave another setting astray.
        stranded += 1
        for other, _ in world.least_times(end, rejected) {
          expect any j in 0..end.size {
            other[j] != 0 and other[j] != start[j] and (j == i or other[j] != end[j])
          }
        }
      }

      is_parked = end.all(value => value == 0)
      expect parking_log(since).map(line => line == parked) == [is_parked]
      if not is_parked { failures += 1 }
      hang_up()
    }
  })

  expect stranded > 0 and 20 < failures < 90
}
