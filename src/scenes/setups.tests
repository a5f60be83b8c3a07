// Each script's own setup, and how it fares when the instrument comes back with another table.
import server/scenarios { wait, write_bytes }
import ../main { with_relay }
import ../peers { dial_in, expect_goodbye, hang_up, post, receive, send }

test "each script has its own setup, however long it pauses" with scenarios {
  with_relay(() => {
    dial_in("setting range 0 mid low high\nsetting gain 0 1 10", "range=high gain=10")
    expect send("ann", "set range=low gain=1\n\nset gain=10\r\n") == "ok\nok\n"
    expect send("bob", "set range=high\nshow\n") == "ok\nsetup range=high gain=1\n"
    expect send("bob", "reset\nshow\n") == "ok\nsetup range=mid gain=1\n"
    hang_up()
    wait(3h)
    expect send("ann", "show\n") == "setup range=low gain=10\n"
  })
}

test "nothing is run after a line that can't be followed" with scenarios {
  with_relay(() => {
    for line in ["set", "set range low", "set a=1 a=2", "show me", "SHOW"] {
      expect_goodbye("ann", "{line}\nshow\n", "error bad-command\n")
    }

    expect_goodbye("ann", "set a={"x".repeat(17_000)}\nshow\n", "error too-long\n")
    expect send("ann", "set {List.filled_by(128, i => "s{i}=1").join(" ")}\n")
      == "warning no-instrument\n"
    expect_goodbye("ann", "set another=1\nshow\n", "error too-many-settings\n")
  })
}

test "a setup that the instrument can't take is remembered, with a warning" with scenarios {
  with_relay(() => {
    expect send("ann", "set range=low\n") == "warning no-instrument\n"
    dial_in()
    expect send("ann", "set shutter=open\n")
      == "warning forbidden range=low filter=clear shutter=open\n"
    expect send("ann", "set filter=drak\n") == "warning unknown-value filter=drak\n"
    expect send("ann", "set filter=dark\nshow\n")
      == "ok\nsetup range=low shutter=open filter=dark units=lux\n"
  })
}

test "a setting that a script never named stays put when the defaults change" with scenarios {
  with_relay(() => {
    dial_in("setting range 0 high low\nsetting units 0 lux watts", "range=high units=lux")
    expect send("ann", "set range=low\n") == "ok\n"
    hang_up()
    dial_in("setting range 0 high low\nsetting units 0 watts lux", "range=high units=lux")
    expect send("ann", "show\n") == "setup range=low units=lux\n"
    expect send("bob", "show\n") == "setup range=high units=watts\n"
  })
}

test "a script that has only read the table keeps the defaults that it read" with scenarios {
  with_relay(() => {
    dial_in("setting units 0 lux watts", "units=lux")
    expect send("ann", "table\n") == "table 1\nsetting units 0 lux watts\n"
    hang_up()
    dial_in("setting units 0 watts lux", "units=lux")
    expect post("ann", "measure\n") == ""
    expect receive("meter") == "measure 1\n"
  })
}

// ## Coming back with another table

const first_table = "setting range 0 high low\nsetting units 0 lux watts"

// Ann asks for the low range and takes the default units, and then the instrument hangs up.
fn meet_first_table() {
  dial_in(first_table, "range=high units=lux")
  expect send("ann", "set range=low\n") == "ok\n"
  hang_up()
}

test "a setup that the new table can't take isn't measured until its script mends it"
    with scenarios {
  (lines, position, problem, mend) = each([
    ("setting units 0 lux watts", "units=lux", "unknown-setting range", "reset"),
    ("setting range 0 high low", "range=high", "unknown-setting units", "reset"),
    (
      "setting range 0 high\nsetting units 0 lux watts",
      "range=high units=lux",
      "unknown-value range=low",
      "set range=high",
    ),
    (
      "setting range 0 high low\nsetting units 0 watts",
      "range=low units=watts",
      "unknown-value units=lux",
      "set units=watts",
    ),
    (
      "setting range 0 high low\nsetting units 0 lux watts\nforbid range=low units=lux",
      "range=low units=watts",
      "forbidden range=low units=lux",
      "set units=watts",
    ),
  ])
  with_relay(() => {
    meet_first_table()
    dial_in(lines, position)
    expect send("ann", "measure\nshow\n") == "error {problem}\nsetup range=low units=lux\n"
    expect receive("meter") == ""
    expect post("ann", "{mend}\nmeasure\n") == "ok\n"
    expect receive("meter") == "measure 1\n"
    expect send("meter", "reading 1 5\n") == ""
    expect receive("ann") == "reading 5\n"
  })
}

test "a setup is measured again once a table that allows it is back" with scenarios {
  with_relay(() => {
    meet_first_table()
    dial_in("setting units 0 watts", "units=watts")
    expect send("ann", "measure\n") == "error unknown-setting range\n"
    hang_up()
    dial_in(first_table, "range=high units=watts")
    expect post("ann", "measure\n") == ""
    expect receive("meter") == "set 1 range=low\n"
    expect send("meter", "ok 1\n") == "set 2 units=lux\n"
    expect send("meter", "ok 2\n") == "measure 3\n"
  })
}

test "an added setting goes to its default, by the new table's rules" with scenarios {
  with_relay(() => {
    meet_first_table()
    dial_in(
      "{first_table}\nsetting gain 0 1 10\nforbid range=low gain=10",
      "range=high units=lux gain=10",
    )
    expect post("ann", "measure\n") == ""
    expect receive("meter") == "set 1 gain=1\n"
    expect send("meter", "ok 1\n") == "set 2 range=low\n"
    expect send("meter", "ok 2\n") == "measure 3\n"
  })
}

// The network holds one copy of the long table. The second holds up the `measure` behind it.
test "a setting that's added while a script is slow to read gets its default too" with scenarios {
  with_relay(() => {
    long_table = "setting nm 0 {List.filled_by(9000, i => "{i}").join(" ")}"
    dial_in(long_table, "nm=0")
    _ = write_bytes("ann", "table\nmeasure\ntable\nmeasure\n", 0s)
    expect receive("meter") == "measure 1\n"
    expect send("meter", "reading 1 5\n") == ""
    hang_up()
    dial_in("setting nm 0 0\nsetting gain 0 1 10", "nm=0 gain=10")
    expect receive("ann").replace(long_table, "…") == "table 1\n…\nreading 5\ntable 1\n…\n"
    expect receive("meter") == "set 1 gain=1\n"
  })
}
