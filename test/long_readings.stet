// Runs the built relay on readings that are too large for a simulation. The instrument's connection
// may use 256 MiB, so the relay couldn't keep the longest of them.
import tasks
import ./relay { Peer }

const longest_text = 256 << 10
const script_count = 300

fn expect_line(edit peer: Peer, expected: Str) {
  line = peer.receive()
  if line != expected {
    panic("expected {expected.first_bytes(40)}, and got {line.first_bytes(40)}")
  }
}

fn dial_in() -> Peer {
  var instrument = relay.connect_instrument()
  instrument.send("setting mode 1 lux\nready mode=lux")
  expect_line(edit instrument, "ok")
  instrument
}

// Returns once the relay has taken up the measurement.
fn ask() -> Peer {
  var script = relay.connect_script()
  script.send("reset\nmeasure")
  expect_line(edit script, "ok")
  script
}

// No script reads until every one has been served.
fn pass_on_longest_readings() {
  var instrument = dial_in(), scripts = List.filled_by(script_count, _ => ask())
  for number in 1..=script_count {
    expect_line(edit instrument, "measure {number}")
    instrument.send("reading {number} {"{number}".pad_end(longest_text, '.')}")
  }

  for i, edit script in scripts {
    expect_line(edit script, "reading {"{i + 1}".pad_end(longest_text, '.')}")
  }
}

fn skip_huge_reading() {
  var instrument = dial_in(), ann = ask(), bob = ask()
  expect_line(edit instrument, "measure 1")
  instrument.connection.send("reading 1 ")
  megabyte = "7".repeat(1_000_000)
  for _ in 0..400 { instrument.connection.send(megabyte) }

  instrument.send("")
  expect_line(edit instrument, "measure 2")
  instrument.send("reading 2 420 lux")
  expect_line(edit ann, "error failed too-long")
  expect_line(edit bob, "reading 420 lux")
}

// The line comes so fast that the relay may never have to wait for it.
fn hang_up_on_endless_reading() {
  var instrument = dial_in(), ann = ask(), bob = ask()
  expect_line(edit instrument, "measure 1")
  instrument.connection.send("reading 1 ")
  megabyte = "7".repeat(1_000_000)
  began = Clock.monotonic()
  loop {
    instrument.connection.send(megabyte) catch _ { break }
    if Clock.monotonic() - began > 20s { panic("the relay didn't hang up") }
  }

  expect_line(edit ann, "error instrument-lost")
  expect_line(edit bob, "error instrument-lost")
}

fn main() {
  relay.with_relay(0s, pass_on_longest_readings)
  relay.with_relay(0s, skip_huge_reading)
  relay.with_options(["--reply-timeout", "1s"], hang_up_on_endless_reading)
}
