// Works out a safe sequence of changes from one setup to another.
import ./catalog { Catalog }
import ./search { Dial, NoRoute, Puzzle, Stop }
import ./setup { Choice, Setup }

// `time` is what the table says that the steps take.
pub data Route { steps: List<Choice>, time: Duration } where time >= 0s

// Both setups have to be ones that the table has no problem with.
pub fn plan(rules: Catalog, from: Setup, to: Setup) -> Route fails NoRoute {
  var route = Route { steps: [], time: 0s }
  for step in plan_settings(rules, rules.settings.keys(), from, to) {
    route.time += rules.settings[step.setting].change_time
    route.steps.push(step)
  }

  route
}

// No route is quicker than changing each setting that differs once.
pub fn least_time(rules: Catalog, from: Setup, to: Setup) -> Duration {
  var time = 0s
  for name, setting in rules.settings {
    if from[name] != to[name] { time += setting.change_time }
  }

  time
}

fn plan_settings(rules: Catalog, names: [Text], from: Setup, to: Setup) -> List<Choice>
    fails NoRoute {
  // Values are numbered as they're met, so a setting's map also leads from a number to its value.
  var numbers = names.map(_ => Numbers())
  forbidden = rules.forbidden.map(combination => combination.map((setting, value) => {
    dial = names.find(setting) else panic("a rule only names settings of the table")
    Stop { dial, value: number_of(edit numbers[dial], value) }
  }))

  var dials = List<Dial>()
  for i, name in names {
    setting = rules.settings[name]
    dials.push(Dial {
      change_time: setting.change_time,
      start: number_of(edit numbers[i], from[name]),
      goal: number_of(edit numbers[i], to[name]),
      stops: setting.values.map(value => number_of(edit numbers[i], value)),
    })
  }

  Puzzle { dials, forbidden }.solve()
    .map(turn => Choice { setting: names[turn.dial], value: numbers[turn.dial].key_at(turn.value) })
}

type Numbers = Map<Text, u32>

fn number_of(edit numbers: Numbers, value: Str) -> u32 {
  next = u32(numbers.size)
  numbers.get_or_insert(value, next)
}
