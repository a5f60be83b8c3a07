// Plays the scripts and the instrument in a scene. The instrument dials port 7001.
import server/scenarios {
  Checkpoint, checkpoint, close, connect_to, wait, write_bytes, write_bytes_until,
}
import ./fixtures { light_meter, slow_pair }

// ## On any connection

// Sends text on the named connection, which stays open, and returns what arrives within a second.
pub fn send(connection: Str, text: Str) -> Text {
  write_bytes(connection, text, 1s).bytes().utf8_lossy()
}

pub fn receive(connection: Str) -> Text { send(connection, "") }

// Sends text, and doesn't stay for a reply that's slow to come.
pub fn post(connection: Str, text: Str) -> Text {
  write_bytes(connection, text, 10ms).bytes().utf8_lossy()
}

// Sends text, and returns the next line, or "" if none comes in time.
pub fn exchange(connection: Str, text: Str, timeout: Duration) -> Text {
  write_bytes_until(connection, text, timeout, reply => reply.bytes().ends_with("\n"))
    .bytes()
    .utf8_lossy()
}

// Sends text, and expects the relay to reply and hang up.
pub fn expect_goodbye(connection: Str, text: Str, goodbye: Str) {
  reply = write_bytes(connection, text, 1s)
  expect reply.bytes().utf8_lossy() == goodbye
  expect reply.is_closed()
  close(connection)
}

// ## As the instrument

pub const at_rest = "range=high filter=clear shutter=closed units=lux"

// The relay takes the table at once, so a checkpoint just before this is when it dialed in.
pub fn dial_in(lines: Str = light_meter, position: Str = at_rest) {
  connect_to("meter", 7001)
  expect post("meter", "{lines}\nready {position}\n") == "ok\n"
}

// Dials in with the table of demo/meter.py.
pub fn dial_in_demo() {
  dial_in(
    """
      setting range 200 high low
      setting filter 1000 clear dark infrared
      setting shutter 50 closed open
      forbid range=low filter=clear shutter=open
      """,
    "range=high filter=clear shutter=closed",
  )
}

pub fn hang_up() {
  close("meter")
  wait(100ms)
}

// Expects the next command to be measurement `number`, and `script` to be given its reading.
pub fn expect_measured(script: Str, number: Int, reading: Str = "0 lux") {
  expect post("meter", "") == "measure {number}\n"
  expect post("meter", "reading {number} {reading}\n") == ""
  expect post(script, "") == "reading {reading}\n"
}

// Answers so many commands, and expects each to come within the 15 s between pings.
pub fn answer_steadily(command_count: Int) {
  var reply = ""
  for _ in 0..command_count {
    reply = match exchange("meter", reply, 15.5s).words().list() {
      ["measure", number] => "reading {number} 5\n"
      ["set" | "ping", number, ..] => "ok {number}\n"
      else => panic("no command came")
    }
  }
}

// ## Timing

pub fn time_since(since: Checkpoint) -> Duration { Duration.from_ms(checkpoint().at - since.at) }

// Expects the instrument's next command to come `delay` after `since`, to within 10 ms.
pub fn expect_command_at(since: Checkpoint, delay: Duration, command: Str) {
  early = delay - 10ms - time_since(since)
  expect early > 0s
  expect exchange("meter", "", early) == ""
  expect exchange("meter", "", 20ms) == "{command}\n"
}

// Sends the instrument's reply, expects no command to follow at once, and returns when it was sent.
pub fn reply_last(reply: Str) -> Checkpoint {
  sent = checkpoint()
  expect post("meter", "{reply}\n") == ""
  sent
}

// ## Parking

pub const parked = "parked the instrument at its defaults"

pub fn parking_log(since: Checkpoint) -> List<Text> {
  since.log_lines().filter(line => line.contains("park"))
}

// With --park-after 500ms, parking finds the filter stuck, and then its a=off is under way.
// Returns when the instrument dialed in.
pub fn begin_failed_parking() -> Checkpoint {
  since = checkpoint()
  dial_in("setting filter 10 clear dark\n{slow_pair}", "filter=dark a=on b=on")
  expect_command_at(since, 500ms, "set 1 filter=clear")
  expect post("meter", "rejected 1 stuck\n") == "set 2 a=off\n"
  since
}
