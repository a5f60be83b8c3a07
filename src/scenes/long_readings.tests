// Replies that are long, or too long.
import random
import server/scenarios { checkpoint, write_bytes }
import ../main { with_options, with_relay }
import ../peers { dial_in, dial_in_demo, exchange, expect_goodbye, post, receive, send }

const longest_text = 262_144

// Ann's measurement is under way as command 2, and Bob's is in line.
fn begin_spectrum() {
  dial_in("setting mode 10 lux spectrum", "mode=lux")
  expect post("ann", "set mode=spectrum\nmeasure\n") == "ok\n"
  expect post("bob", "measure\n") == ""
  expect receive("meter") == "set 1 mode=spectrum\n"
  expect send("meter", "ok 1\n") == "measure 2\n"
}

// The instrument sends `rest` of its reply to Ann, and then Bob has to get his own reading.
fn finish_spectrum(rest: Str) {
  expect send("meter", rest) == "set 3 mode=lux\n"
  expect send("meter", "ok 3\n") == "measure 4\n"
  expect send("meter", "reading 4 420 lux\n") == ""
  expect receive("bob") == "reading 420 lux\n"
}

test "a reading of up to 256 KiB is passed on whole" with scenarios {
  text = "7".repeat(each(17_000, longest_text))
  with_relay(() => {
    begin_spectrum()
    finish_spectrum("reading 2 {text}\n")
    expect receive("ann") == "reading {text}\n"
  })
}

test "a longer reading costs only its own measurement" with scenarios {
  text = "7".repeat(each(longest_text + 1, 4 * longest_text))
  with_relay(() => {
    since = checkpoint()
    begin_spectrum()
    finish_spectrum("reading 2 {text}\n")
    expect receive("ann") == "error failed too-long\n"
    expect since.log_lines().count(line => line.contains("too-long")) == 1
  })
}

test "blanks around a text are dropped, and only count once the line is past 257 KiB"
    with scenarios {
  sevens = "7".repeat(longest_text)
  with_relay(() => {
    dial_in()
    for (reply, number, answer) in [
      ("reading 1 {" ".repeat(100)}{sevens}{" ".repeat(100)}", 1, "reading {sevens}"),
      ("reading 2 {" ".repeat(2000)}{sevens}{" ".repeat(2000)}", 2, "error failed too-long"),
      ("failed 3", 3, "error failed"),
    ] {
      expect post("ann", "measure\n") == ""
      expect receive("meter") == "measure {number}\n"
      expect send("meter", "{reply}\n") == ""
      expect receive("ann") == "{answer}\n"
    }
  })
}

test "any other line that's too long still loses the instrument" with scenarios {
  (request, command, start, size, goodbye) = each([
    ("measure", "measure 1", "reading 2 ", 2 * longest_text, "bad-reply"),
    ("measure", "measure 1", "reading 1", 2 * longest_text, "bad-reply"),
    ("measure", "measure 1", "rejected 1 ", longest_text + 1, "bad-reply"),
    ("set units=watts\nmeasure", "set 1 units=watts", "rejected 1 ", 17_000, "too-long"),
  ])
  with_relay(() => {
    dial_in()
    _ = post("ann", "{request}\n")
    expect receive("meter") == "{command}\n"
    expect_goodbye("meter", "{start}{"7".repeat(size)}\n", "error {goodbye}\n")
    expect receive("ann") == "error instrument-lost\n"
  })
}

test "a hold outlasts a reading that's too long" with scenarios {
  with_relay(() => {
    dial_in_demo()
    expect send("ann", "hold 9000\nmeasure\nmeasure\n") == "held\n"
    expect post("bob", "measure\n") == ""
    expect receive("meter") == "measure 1\n"
    expect send("meter", "reading 1 {"7".repeat(longest_text + 1)}\n") == "measure 2\n"
    expect send("meter", "reading 2 5\n") == ""
    expect receive("ann") == "error failed too-long\nreading 5\n"
    expect receive("bob") == ""
  })
}

test "a long reading has to end within the reply timeout, however steadily it comes"
    with scenarios {
  with_options("--reply-timeout 1s", () => {
    since = checkpoint()
    begin_spectrum()
    piece = "7".repeat(longest_text)
    expect write_bytes("meter", "reading 2 {piece}", 0s).bytes() == []
    for _ in 0..4 { expect exchange("meter", piece, 200ms) == "" }

    expect write_bytes("meter", piece, 200ms).is_closed()
    expect since.was_logged("hanging up on the instrument: no-reply")
    expect receive("ann") == "error instrument-lost\n"
    expect receive("bob") == "error instrument-lost\n"
  })
}

// Ann's text is full of what could pass for the next reply, and comes in pieces of any size. The
// command's number grows to three digits.
test "however long another script's reply is, I get my own reading and none of theirs"
    with scenarios {
  set_time_limit(120s)
  var rng = random.new(1)
  with_relay(() => {
    dial_in()
    for number in 1..120 by 2 {
      (word, answer) = if rng.below(2) == 0 {
        ("reading", "reading")
      } else {
        ("failed", "error failed")
      }

      size = match rng.below(3) {
        0 => 1 + rng.below(2 * longest_text)
        1 => longest_text - 1 + rng.below(3)
        else => longest_text - 100 + rng.below(200)
      }

      var text = "{"reading {number + 1} µ ".repeat(size / 10).first_bytes(size - 1)}"
      text.add("7".repeat(size - text.size))
      line = "{word} {number} {text}{if rng.below(2) == 0 { "\n" } else { "\r\n" }}"
      expect post("ann", "measure\n") == ""
      expect post("bob", "measure\n") == ""
      expect post("meter", "") == "measure {number}\n"
      cut = if rng.below(2) == 0 { rng.below(line.size) } else { line.size - 1 }
      expect write_bytes("meter", line.bytes[..cut], 10ms).bytes() == []
      expect write_bytes("meter", line.bytes[cut..], 10ms).bytes() == "measure {number + 1}\n"
      expect post("meter", "reading {number + 1} for bob\n") == ""
      expect receive("bob") == "reading for bob\n"
      expect receive("ann")
        == if size <= longest_text { "{answer} {text}\n" } else { "error failed too-long\n" }
    }
  })
}
