// Runs the built relay on readings that are too large for a simulation. The instrument's connection
// may use 256 MiB, so the relay couldn't keep the longest of them.
import tasks
import ./relay { ask, dial_in }

const longest_text = 256 << 10
const script_count = 300
const lux_table = "setting mode 1 lux"

// No script reads until every one has been served.
fn pass_on_longest_readings() {
  var instrument = dial_in(lux_table, "mode=lux")
  var scripts = List.filled_by(script_count, _ => ask("reset"))
  for number in 1..=script_count {
    instrument.expect_line("measure {number}")
    instrument.send("reading {number} {"{number}".pad_end(longest_text, '.')}")
  }

  for i, edit script in scripts {
    script.expect_line("reading {"{i + 1}".pad_end(longest_text, '.')}")
  }
}

fn skip_huge_reading() {
  var instrument = dial_in(lux_table, "mode=lux")
  var ann = ask("reset"), bob = ask("reset")
  instrument.expect_line("measure 1")
  instrument.connection.send("reading 1 ")
  megabyte = "7".repeat(1_000_000)
  for _ in 0..400 { instrument.connection.send(megabyte) }

  instrument.send("")
  instrument.expect_line("measure 2")
  instrument.send("reading 2 420 lux")
  ann.expect_line("error failed too-long")
  bob.expect_line("reading 420 lux")
}

// The line comes so fast that the relay may never have to wait for it.
fn hang_up_on_endless_reading() {
  var instrument = dial_in(lux_table, "mode=lux")
  var ann = ask("reset"), bob = ask("reset")
  instrument.expect_line("measure 1")
  instrument.connection.send("reading 1 ")
  megabyte = "7".repeat(1_000_000)
  began = Clock.monotonic()
  loop {
    instrument.connection.send(megabyte) catch _ { break }
    if Clock.monotonic() - began > 20s { panic("the relay didn't hang up") }
  }

  ann.expect_line("error instrument-lost")
  bob.expect_line("error instrument-lost")
}

fn main() {
  relay.with_options("--max-wait 0s", pass_on_longest_readings)
  relay.with_options("--max-wait 0s", skip_huge_reading)
  relay.with_options("--reply-timeout 1s", hang_up_on_endless_reading)
}
