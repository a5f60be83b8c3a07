// Small random tables, and a plain model of the routes in them.
import random
import ./setup { Choice }

// A table in numbers. A position is one value for each setting, and -1 in a rule matches any.
pub data World { sizes: List<Int>, times: List<Int>, rules: List<List<Int>> }

pub fn random_world(edit rng: random.Rng) -> World {
  sizes = List.filled_by(2 + rng.below(3), _ => 2 + rng.below(3))
  least_named = 1 + rng.below(2)
  rules = List.filled_by(rng.below(24), _ => sizes.map(size => if rng.below(3) == 0 {
    -1
  } else {
    rng.below(size)
  }))

  World {
    sizes,
    times: sizes.map(_ => rng.below(4) * rng.below(4)),
    rules: rules.filter(rule => rule.count(value => value >= 0) >= least_named),
  }
}

pub fn words_of(values: [Int]) -> Text {
  List.filled_by(values.size, i => if values[i] < 0 { "" } else { "s{i}={values[i]}" }).join(" ")
}

pub fn World.lines(self) -> Text {
  settings = List.filled_by(
    @sizes.size,
    i => "setting s{i} {@times[i]} {List.filled_by(@sizes[i], value => "{value}").join(" ")}",
  )

  (settings + @rules.map(rule => "forbid {words_of(rule)}")).join("\n")
}

pub fn World.allows(self, position: [Int]) -> Bool {
  not @rules.any(rule => every i in 0..rule.size { rule[i] < 0 or rule[i] == position[i] })
}

// The least time to each position that can be reached, found by improving until nothing improves.
// No step sets one of the `barred` values, each a setting and a value.
pub fn World.least_times(self, start: [Int], barred: [(Int, Int)] = []) -> Map<List<Int>, Int> {
  var least = Map.of_pairs([(copy start, 0)])
  loop {
    before = copy least
    for position, time in before {
      for i, size in @sizes {
        for value in 0..size {
          var next = copy position
          next[i] = value
          is_better = time + @times[i] < (least.get(next) else Int.max_value())
          if is_better and @allows(next) and not barred.has((i, value)) {
            least[next] = time + @times[i]
          }
        }
      }
    }

    if least == before { return least }
  }
}

pub fn numbers_of(step: Choice) -> (Int, Int) {
  setting = step.setting[1..].to_int() else panic("not a setting")
  (setting, step.value.to_int() else panic("not a value"))
}

// Takes the steps, expecting each to be allowed, and returns where they end and how long they took.
pub fn World.walk(self, start: [Int], steps: [Choice]) -> (List<Int>, Int) {
  var position = copy start, time = 0
  for step in steps {
    (i, value) = numbers_of(step)
    expect value < @sizes[i] and value != position[i]
    position[i] = value
    time += @times[i]
    expect @allows(position)
  }

  (position, time)
}
