// Setups, and how they're written on the wire.

pub const max_settings = 64
const max_word_size = 64

// One value of one setting, written `range=low`.
pub data Choice { setting: Text, value: Text }

// The value of each setting, by the setting's name.
pub type Setup = Map<Text, Text>

pub fn update(edit wanted: Setup, changes: Setup) {
  claim every setting: Text {
    wanted.get(setting) == (changes.get(setting) else (old wanted).get(setting))
  }

  for setting, value in changes { wanted[setting] = value }
}

// Whether `text` has nothing that would end a name, a word or a line on the wire.
pub spec fn is_plain(text: [u8]) -> Bool {
  every byte in text { byte > ' ' and byte != '=' }
}

// Whether this can be the name of a setting or of a value.
pub fn is_word(text: Str) -> Bool {
  claim if result { is_plain(text) }

  1 <= text.size <= max_word_size and text.bytes.all(byte => byte is '!'..='~' and byte != '=')
}

// Reads words such as `range=low`. Returns none if one is malformed, or a setting is named twice.
pub fn parse(words: [Str]) -> Setup? {
  var setup = Setup()
  for word in words {
    (setting, rest) = word.cut('=')
    value = try rest
    if not is_word(setting) or not is_word(value) or setup.has(setting) { return none }
    setup[setting] = value
  }

  setup
}

// Writes `label`, and then each setting in the form that `parse` reads.
pub fn format(label: Str, setup: Setup) -> Text {
  var text = "{label}"
  for setting, value in setup { text.add(" {setting}={value}") }

  text
}

expect parse(["range=low", "gain=10"]).map(setup => format("now", setup)) == "now range=low gain=10"
expect parse([each("range", "=low", "range=", "a=b=c", "a=b\r", "a=µ")]) is none
expect parse(["range=low", "range=high"]) is none
expect is_word("x".repeat(64)) and not is_word("x".repeat(65))
