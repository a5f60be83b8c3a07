// An instrument's table: its settings, how long each takes to change, and the combinations that it
// forbids.
import ./setup { Choice, Setup, is_plain, is_word, max_settings }

type ChangeMs = Int where 0 <= it <= 24 * 3_600_000

pub data Setting { change_time: Duration, values: List<Text> }
  where change_time >= 0s and values.size > 0

pub fn Setting.default_value(self) -> Str { @values[0] }

pub type Catalog {
  pub readonly settings: Map<Text, Setting> = Map(),
  // Each of these names some of the settings, and forbids every setup that has all of its values.
  pub readonly forbidden: List<Setup> = [],
}
  // No name or value can pass for another, or for a second command.
  claim every name, setting in @settings {
    is_plain(name) and every value in setting.values { is_plain(value) }
  }

pub fn Catalog.new() -> Catalog { Catalog {} }

// Why the instrument can't be put in a setup.
pub type Problem =
  | unknown_setting(Text)
  | unknown_value(Choice)
  | missing_setting(Text)
  | forbidden(Setup)

pub fn Problem.describe(self) -> Text {
  match self {
    :unknown_setting(setting) => "unknown-setting {setting}"
    :unknown_value(choice) => "unknown-value {choice.setting}={choice.value}"
    :missing_setting(setting) => "missing-setting {setting}"
    :forbidden(combination) => setup.format("forbidden", combination)
  }
}

// ## Judging a setup

// Whether `whole` has each of the values in `part`.
pub spec fn includes(whole: Setup, part: Setup) -> Bool {
  every setting, value in part { whole.get(setting) == value }
}

pub spec fn Catalog.is_safe(self, candidate: Setup) -> Bool {
  every combination in @forbidden { not includes(candidate, combination) }
}

// Returns a forbidden combination that `candidate` has, if there is one.
pub fn Catalog.conflict(self, candidate: Setup) -> read Setup? {
  from self
  claim (result is none) == @is_safe(candidate)

  @forbidden.first_where(
    combination => combination.all((setting, value) => candidate.get(setting) == value)
  )
}

// Returns none if `candidate` gives each setting one of its values, and isn't forbidden.
pub fn Catalog.problem(self, candidate: Setup) -> Problem? {
  claim if result is none { @is_safe(candidate) }

  if @unknown_in(candidate) is some(problem) { return problem }
  for setting, _ in @settings {
    if not candidate.has(setting) { return :missing_setting(setting) }
  }

  :forbidden(try @conflict(candidate))
}

fn Catalog.unknown_in(self, part: Setup) -> Problem? {
  for setting, value in part {
    known = @settings.get(setting) else return :unknown_setting(setting)
    if not known.values.has(value) { return :unknown_value(Choice { setting, value }) }
  }

  none
}

// Gives its default to each setting that `wanted` doesn't have yet.
pub fn Catalog.fill_defaults(self, edit wanted: Setup) {
  claim includes(wanted, old wanted)
  claim every name, _ in @settings { wanted.has(name) }
  claim every name: Text {
    wanted.get(name) == (old wanted).get(name)
      or (@settings.get(name) is some(setting) and wanted.get(name) == setting.values[0])
  }

  for name, setting in @settings {
    if not wanted.has(name) { wanted[name] = setting.default_value() }
  }
}

// ## The table on the wire

// `reason` is for whoever is writing the instrument's side.
pub data BadTable { reason: Text }

// Adds a `setting NAME MILLISECONDS VALUE…` or a `forbid NAME=VALUE…` line.
pub fn Catalog.add_line(edit self, line: Str) fails BadTable {
  words = line.words().list()
  match words {
    ["setting", name, ms, _, ..] => @add_setting(name, ms, words[3..])
    ["forbid", _, ..] => {
      combination = setup.parse(words[1..]) else fail BadTable { reason: "bad-line" }

      // A misspelled rule would protect nothing.
      if @unknown_in(combination) is some(problem) { fail BadTable { reason: problem.describe() } }
      @forbidden.push(combination)
    }
    else => fail BadTable { reason: "bad-line" }
  }
}

fn Catalog.add_setting(edit self, name: Str, ms: Str, words: [Str]) fails BadTable {
  require words.size > 0

  if not is_word(name) or not words.all(is_word) { fail BadTable { reason: "bad-line" } }
  if @settings.has(name) { fail BadTable { reason: "repeated-setting {name}" } }
  if @settings.size >= max_settings { fail BadTable { reason: "too-many-settings" } }
  values = words.map(word => "{word}")
  if Set.of(values).size < values.size { fail BadTable { reason: "repeated-value {name}" } }
  change_time = parse_change_time(ms) else fail BadTable { reason: "bad-change-time {name}" }
  @settings[name] = Setting { change_time, values }
}

fn parse_change_time(ms: Str) -> Duration? {
  Duration.from_ms(try ChangeMs.of(try ms.parse_digits(10)))
}

// Returns the lines that `add_line` would build this table from.
pub fn Catalog.lines(self) -> List<Text> {
  settings = @settings.map(
    (name, setting) => "setting {name} {setting.change_time.ms()} {setting.values.join(" ")}"
  )

  settings + @forbidden.map(combination => setup.format("forbid", combination))
}
