// What a measurement sends to the instrument, and who gets its answer.
import server/scenarios { close }
import ../fixtures { channel_settings, channels_at, stuck_table }
import ../main { with_relay }
import ../peers { dial_in, expect_measured, post, receive, send }

test "each script's settings are restored in a safe order before its measurement" with scenarios {
  with_relay(() => {
    dial_in(position: "range=high filter=clear shutter=open units=lux")
    expect post("ann", "set range=low filter=dark shutter=open\nmeasure\n") == "ok\n"
    expect post("bob", "set shutter=open\nmeasure\n") == "ok\n"
    expect receive("meter") == "set 1 filter=dark\n"
    expect send("meter", "ok 1\n") == "set 2 range=low\n"
    expect send("meter", "ok 2\n") == "measure 3\n"
    expect send("meter", "reading 3 0.02 lux\n") == "set 4 range=high\n"
    expect send("meter", "ok 4\n") == "set 5 filter=clear\n"
    expect send("meter", "ok 5\n") == "measure 6\n"
    expect send("meter", "failed 6 too bright\n") == ""
    expect receive("ann") == "reading 0.02 lux\n"
    expect receive("bob") == "error failed too bright\n"
  })
}

test "nothing is measured for a script whose last request can't be met" with scenarios {
  with_relay(() => {
    expect send("ann", "measure\n") == "error no-instrument\n"
    dial_in(stuck_table(), "x=a y=a")
    expect send("ann", "set x=c\nmeasure\n")
      == "warning unknown-value x=c\nerror unknown-value x=c\n"
    expect send("ann", "set x=b\nmeasure\n")
      == "warning forbidden x=b y=a\nerror forbidden x=b y=a\n"
    expect send("ann", "set y=b\nmeasure\n") == "ok\nerror unreachable\n"
    expect receive("meter") == ""
  })
}

// The rule that ties the channels to x and y is never in the way, but makes the search give up.
test "a route that's too hard to find refuses a measurement or a hold, and nothing is sent"
    with scenarios {
  set_time_limit(120s)
  all_on = channels_at(20, "on")
  lines = "{stuck_table([channel_settings(20, 10)], ms: 10)}\nforbid x=a y=b {all_on}"
  with_relay(() => {
    dial_in(lines, "x=a y=a {channels_at(20, "off")}")
    expect send("ann", "set x=b y=b {all_on}\n") == "ok\n"
    expect send("ann", "measure\n") == "error too-hard\n"
    expect send("ann", "hold 1000\n") == "error too-hard\n"
    expect send("ann", "measure\n") == "error not-held\n"
    expect send("ann", "release\nreset\nmeasure\n") == "ok\nok\n"
    expect_measured("ann", 1)
  })
}

test "a rejected change is sent again next time, and an accepted one isn't" with scenarios {
  with_relay(() => {
    dial_in()
    expect post("ann", "set range=low filter=dark\nmeasure\nmeasure\n") == "ok\n"
    expect receive("meter") == "set 1 range=low\n"
    expect send("meter", "ok 1\n") == "set 2 filter=dark\n"
    expect send("meter", "rejected 2 wheel stuck\n") == "set 3 filter=dark\n"
    expect receive("ann") == "error rejected filter=dark wheel stuck\n"
    expect send("meter", "ok 3\n") == "measure 4\n"
  })
}

test "the reading of a script that left goes to nobody else" with scenarios {
  with_relay(() => {
    dial_in()
    expect post("ann", "measure\n") == ""
    close("ann")
    expect post("bob", "measure\n") == ""
    expect receive("meter") == "measure 1\n"
    expect send("meter", "reading 1 for ann\n") == "measure 2\n"
    expect post("meter", "reading 2 for bob\n") == ""
    expect receive("bob") == "reading for bob\n"
  })
}
