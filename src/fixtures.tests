// Tables and setups for the other tests.
import ./catalog { Catalog }
import ./setup { Setup }

// The sensitive range burns out if light reaches it unfiltered, and the filter wheel is clear for a
// moment as it passes `gap`.
pub const light_meter = """
  setting range 200 high low
  setting filter 1000 clear dark gap
  setting shutter 50 closed open
  setting units 10 lux watts
  forbid range=low filter=clear shutter=open
  forbid filter=gap shutter=open
  """

pub const slow_lamp = "setting lamp 60000 off on"
pub const shutter_only = "setting shutter 50 closed open"
pub const slow_pair = "setting a 1000 off on\nsetting b 1000 off on"

// ## Tables in which x and y have to pass each other

pub fn x_and_y(ms: Int = 1) -> Text { "setting x {ms} a b\nsetting y {ms} a b" }

// Forbids x and y to differ while the other settings are as in `blocking`, or else at any time. One
// of them has to go first, so neither can change meanwhile.
pub fn x_and_y_rules(blocking: Str = "") -> Text {
  others = if blocking.is_empty() { "" } else { " {blocking}" }
  "forbid x=a y=b{others}\nforbid x=b y=a{others}"
}

// x and y can't change, since either step would be forbidden.
pub fn stuck_table(other_settings: [Str] = [], ms: Int = 1) -> Text {
  "{x_and_y(ms)}\n{other_settings.map(line => "{line}\n").join("")}{x_and_y_rules()}"
}

// x and y only change while the gate is at one of `shut_values`, and not open.
pub fn gated_table(shut_values: Str, gate_ms: Int = 1) -> Text {
  "{x_and_y()}\nsetting gate {gate_ms} open {shut_values}\n{x_and_y_rules("gate=open")}"
}

// ## Channels, which make a table large

pub fn channel_names(count: Size) -> List<Text> { List.filled_by(count, i => "ch{i}") }

pub fn channel_settings(count: Size, ms: Int) -> Text {
  channel_names(count).map(name => "setting {name} {ms} off on").join("\n")
}

pub fn channels_at(count: Size, value: Str) -> Text {
  channel_names(count).map(name => "{name}={value}").join(" ")
}

// ## Reading them

pub fn catalog_of(text: Str) -> Catalog {
  var built = Catalog()
  for line in text.lines() {
    built.add_line(line) catch e { panic("not a table: {e.reason}") }
  }

  built
}

pub fn setup_of(text: Str) -> Setup { setup.parse(text.words().list()) else panic("not a setup") }
