// Plays the scripts and the instrument in a scene. The instrument dials port 7001.
import server/scenarios { close, connect_to, wait, write_bytes }
import ./fixtures { light_meter }

pub const at_rest = "range=high filter=clear shutter=closed units=lux"

// Sends text on the named connection, which stays open, and returns what arrives within a second.
pub fn send(connection: Str, text: Str) -> Text {
  write_bytes(connection, text, 1s).bytes().utf8_lossy()
}

// Sends text, and expects the relay to reply and hang up.
pub fn expect_goodbye(connection: Str, text: Str, goodbye: Str) {
  reply = write_bytes(connection, text, 1s)
  expect reply.bytes().utf8_lossy() == goodbye
  expect reply.is_closed()
  close(connection)
}

pub fn receive(connection: Str) -> Text { send(connection, "") }

// Sends text, and doesn't stay for a reply that's slow to come.
pub fn post(connection: Str, text: Str) -> Text {
  write_bytes(connection, text, 10ms).bytes().utf8_lossy()
}

pub fn dial_in(lines: Str = light_meter, position: Str = at_rest) {
  connect_to("meter", 7001)
  expect send("meter", "{lines}\nready {position}\n") == "ok\n"
}

pub fn hang_up() {
  close("meter")
  wait(100ms)
}
