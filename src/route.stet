// Works out a safe sequence of changes from one setup to another.
import ./catalog { Catalog }
import ./search { Dial, NoRoute, Puzzle, Term }
import ./setup { Choice, Setup }

// `time` is what the table says that the steps take.
pub data Route { steps: List<Choice>, time: Duration } where time >= 0s

// For each setting, the values that it may end at.
pub type Goals = Map<Text, List<Text>>

// Both setups have to be ones that the table has no problem with. The route makes no change that's
// in `avoid`.
pub fn plan(rules: Catalog, from: Setup, to: Setup, avoid: [Choice] = []) -> Route fails NoRoute {
  plan_to_any(rules, from, Map.of_pairs(to.map((name, value) => (name, [value]))), avoid)
}

pub fn plan_to_any(rules: Catalog, from: Setup, to: Goals, avoid: [Choice]) -> Route fails NoRoute {
  var steps = List<Choice>(), time = 0s
  for names in linked_groups(rules) {
    if names.any(name => not to[name].has(from[name])) {
      steps.append(plan_group(rules, names, from, to, avoid))
    }
  }

  for step in steps { time += rules.settings[step.setting].change_time }

  Route { steps, time }
}

// No route is quicker than changing each setting that differs once.
pub fn least_time(rules: Catalog, from: Setup, to: Setup) -> Duration {
  var time = 0s
  for name, setting in rules.settings {
    if from[name] != to[name] { time += setting.change_time }
  }

  time
}

// Splits the settings so that no rule spans two groups. Each group can then be searched by itself,
// which adds up their sizes where one search would multiply them.
fn linked_groups(rules: Catalog) -> List<List<Text>> {
  var groups: List<List<Text>> = rules.settings.map((name, _) => [name])
  for combination in rules.forbidden {
    is_named = groups.map(names => names.any(name => combination.has(name)))
    first = is_named.find(true) else panic("a rule names a setting of the table")
    for i in reverse first + 1..groups.size {
      if is_named[i] {
        merged = groups.remove(i)
        groups[first].append(merged)
      }
    }
  }

  groups
}

fn plan_group(
  rules: Catalog,
  names: [Text],
  from: Setup,
  to: Goals,
  avoid: [Choice],
) -> List<Choice> fails NoRoute {
  // Values are numbered as they're met, so a setting's map also leads from a number to its value.
  var numbers = names.map(_ => Numbers()), forbidden = List<List<Term>>()
  for combination in rules.forbidden {
    if not names.has(combination.key_at(0)) { continue }
    forbidden.push(combination.map((setting, value) => {
      dial = names.find(setting) else panic("a rule stays within one group")
      Term { dial, value: number_of(edit numbers[dial], value) }
    }))
  }

  var dials = List<Dial>()
  for i, name in names {
    setting = rules.settings[name]
    values = setting.values.filter(value => not avoid.has(Choice { setting: name, value }))
    destinations = useful_destinations(values, to[name], numbers[i])
    dials.push(Dial {
      change_time: setting.change_time,
      start: number_of(edit numbers[i], from[name]),
      goals: to[name].map(value => number_of(edit numbers[i], value)),
      destinations: destinations.map(value => number_of(edit numbers[i], value)),
    })
  }

  Puzzle { dials, forbidden }.best_route_found()
    .map(move => Choice { setting: names[move.dial], value: numbers[move.dial].key_at(move.value) })
}

// A value that no rule names is as good a place to wait as any other, so one of those is enough.
fn useful_destinations(values: [Text], goals: [Text], named_by_rules: Numbers) -> List<Text> {
  ends = values.filter(value => goals.has(value))
  if ends.first_where(value => not named_by_rules.has(value)) is some(end) { return [end] }
  harmless = values.first_where(value => not named_by_rules.has(value)) else return copy values
  ends + [harmless]
}

type Numbers = Map<Text, u32>

fn number_of(edit numbers: Numbers, value: Str) -> u32 {
  next = u32(numbers.size)
  numbers.get_or_insert(value, next)
}
