// What a request does when the instrument rejects a detour on its route.
import server/scenarios { wait }
import ../fixtures { gated_table, x_and_y, x_and_y_rules }
import ../main { with_options, with_relay }
import ../peers { dial_in, post, receive, send }

test "a rejected detour is replaced by another" with scenarios {
  with_relay(() => {
    dial_in(gated_table("left right"), "x=a y=a gate=open")
    expect post("ann", "set x=b y=b\nmeasure\n") == "ok\n"
    expect receive("meter") == "set 1 gate=left\n"
    expect send("meter", "rejected 1\n") == "set 2 gate=right\n"
    expect send("meter", "ok 2\n") == "set 3 x=b\n"
    expect send("meter", "ok 3\n") == "set 4 y=b\n"
    expect send("meter", "ok 4\n") == "set 5 gate=open\n"
    expect send("meter", "ok 5\n") == "measure 6\n"
  })
}

test "another route starts from where the instrument got to" with scenarios {
  with_relay(() => {
    dial_in("setting units 1 lux watts\n{gated_table("left right")}", "units=lux x=a y=a gate=open")
    expect post("ann", "set units=watts x=b y=b\nmeasure\n") == "ok\n"
    expect receive("meter") == "set 1 units=watts\n"
    expect send("meter", "ok 1\n") == "set 2 gate=left\n"
    expect send("meter", "rejected 2\n") == "set 3 gate=right\n"
  })
}

test "a turn ends when it runs out of detours, or three have been rejected" with scenarios {
  (shut_values, tries) = each([("1", 1), ("1 2 3 4", 3)])
  with_relay(() => {
    dial_in(gated_table(shut_values), "x=a y=a gate=open")
    expect post("ann", "set x=b y=b\nmeasure\n") == "ok\n"
    var command = receive("meter")
    for n in 1..=tries {
      expect command == "set {n} gate={n}\n"
      command = send("meter", "rejected {n}\n")
    }

    expect command == ""
    expect receive("ann") == "error rejected gate={tries}\n"
  })
}

// x and y change quickly by way of the gate. The other way is by the lamp.
fn dial_in_with_lamp(lamp_time: Duration) {
  dial_in(
    """
      {x_and_y()}
      setting z 900 a b
      setting gate 1 open shut
      setting lamp {lamp_time.ms()} on off
      {x_and_y_rules("gate=open lamp=on")}
      """,
    "x=a y=a z=a gate=open lamp=on",
  )
}

// Bob asks before Cy, whose setup is closer by way of the gate.
fn pass_bob_by_the_gate(lamp_time: Duration, request: Str = "measure") {
  dial_in_with_lamp(lamp_time)
  expect post("ann", "measure\n") == ""
  expect post("bob", "set z=b\nmeasure\n") == "ok\n"
  expect post("cy", "set x=b y=b\n{request}\n") == "ok\n"
  expect receive("meter") == "measure 1\n"
  expect send("meter", "reading 1 5\n") == "set 2 gate=shut\n"
}

test "a turn that passed someone takes another route only if that's within their limit"
    with scenarios {
  (lamp_time, next_command, answer) = each([
    (1h, "set 3 z=b\n", "error rejected gate=shut\n"),
    (5s, "set 3 z=b\n", "error rejected gate=shut\n"),
    (4s, "set 3 lamp=off\n", ""),
  ])
  with_relay(() => {
    pass_bob_by_the_gate(lamp_time)
    expect send("meter", "rejected 2\n") == next_command
    expect receive("cy") == answer
  })
}

test "a turn that passed nobody takes another route, however long" with scenarios {
  with_relay(() => {
    pass_bob_by_the_gate(1h)
    expect post("cy", "measure\n") == ""
    wait(10s)
    expect send("meter", "rejected 2\n") == "set 3 z=b\n"
    expect post("ann", "set z=b\nmeasure\n") == "reading 5\nok\n"
    wait(10s)
    expect send("meter", "rejected 3\n") == "set 4 gate=shut\n"
    expect send("meter", "rejected 4\n") == "set 5 lamp=off\n"
  })
}

test "a hold that passed someone takes another route only if all of it is within their limit"
    with scenarios {
  (ms, next_command, answer) = each([
    (1000, "set 3 lamp=off\n", ""),
    (2000, "set 3 z=b\n", "error rejected gate=shut\nerror not-held\n"),
  ])
  with_relay(() => {
    pass_bob_by_the_gate(4s, "hold {ms}\nmeasure")
    expect send("meter", "rejected 2\n") == next_command
    expect receive("cy") == answer
  })
}

// Bob is past his limit, which has no say in this.
test "a holder takes another route only if it fits, and holds on either way" with scenarios {
  (lamp_time, next_command, answers) =
    each([(4s, "set 2 lamp=off\n", ""), (4.9s, "measure 2\n", "error rejected gate=shut\nok\n")])
  with_options("--max-wait 0s", () => {
    dial_in_with_lamp(lamp_time)
    expect send("ann", "hold 10000\n") == "held\n"
    expect post("bob", "set z=b\nmeasure\n") == "ok\n"
    expect post("ann", "set x=b y=b\nmeasure\nreset\nmeasure\n") == "ok\n"
    expect receive("meter") == "set 1 gate=shut\n"
    expect send("meter", "rejected 1\n") == next_command
    expect receive("ann") == answers
  })
}
