import random
import ./fixtures {
  catalog_of, channel_names, channel_settings, channels_at, gated_table, light_meter, setup_of,
  stuck_table, x_and_y, x_and_y_rules,
}
import ./worlds { World, numbers_of, random_world, words_of }

fn steps_between(lines: Str, from: Str, to: Str) -> Text {
  rules = catalog_of(lines)
  var start = setup_of(from), goal = setup_of(to)
  rules.fill_defaults(edit start)
  rules.fill_defaults(edit goal)
  route = plan(rules, start, goal) catch e { return e.name }
  "{route.steps.map(step => "{step.setting}={step.value}").join(" ")} in {route.time.ms()}"
}

expect steps_between(light_meter, "range=low", "range=low") == " in 0"

test "the filter goes in before the range is lowered, and comes out after it's raised" {
  bright = "shutter=open"
  dim = "shutter=open range=low filter=dark"
  expect steps_between(light_meter, bright, dim) == "filter=dark range=low in 1200"
  expect steps_between(light_meter, dim, bright) == "range=high filter=clear in 1200"
}

test "a setting that's already right is moved out of the way, and put back" {
  lines = """
    setting lamp 500 a b
    setting detector 300 a b
    setting shutter 50 open closed
    forbid lamp=a detector=b shutter=open
    forbid lamp=b detector=a shutter=open
    """
  expect steps_between(lines, "", "lamp=b detector=b")
    == "shutter=closed lamp=b detector=b shutter=open in 900"
}

test "two allowed setups may have no route between them" {
  expect steps_between(stuck_table(), "", "x=b y=b") == "unreachable"
}

// ## Large tables

// A table with a slow gate, in which `count` settings more have a and b to choose.
fn gated(count: Size, shut_values: Str) -> Text {
  gated_table(shut_values, 1000) + List.filled_by(count, i => "\nsetting s{i} 1 a b").join("")
}

// Ties the first `count` of the other settings to the gate, by a rule that's never in the way.
fn tied(count: Size) -> Text {
  "forbid gate=open s0=a {List.filled_by(count - 1, i => "s{i + 1}=b").join(" ")} x=a y=b"
}

fn all_at_b(count: Size) -> Text { "x=b y=b {List.filled_by(count, i => "s{i}=b").join(" ")}" }

test "settings that no rule ties together don't slow each other's search" {
  expect steps_between(gated(61, "shut"), "", all_at_b(61)).ends_with(" in 2063")
  expect steps_between(gated(61, ""), "", all_at_b(61)) == "unreachable"
}

test "with too many orders to compare, a route is still found, or the search says it gave up" {
  set_time_limit(120s)
  expect steps_between("{gated(61, "shut")}\n{tied(61)}", "", all_at_b(61)).ends_with(" in 2063")
  expect steps_between("{gated(61, "")}\n{tied(61)}", "", all_at_b(61)) == "too_hard"
}

// x and y only differ while the lamp is off or the shutter is closed, and the channels are tied to
// both. There are too many orders of those to compare.
test "with many channels, the detour is still through the quicker setting" {
  set_time_limit(120s)
  count = each(14, 60)
  (lamp_ms, shutter_ms, spared) = each([(600_000, 50, "lamp"), (50, 600_000, "shutter")])
  pair = ["setting lamp {lamp_ms} on off", "setting shutter {shutter_ms} open closed"]
  lines = """
    {each(pair.join("\n"), pair.reversed().join("\n"))}
    {x_and_y(10)}
    {channel_settings(count, 10)}
    {x_and_y_rules("lamp=on shutter=open")}
    {channel_names(count).map(name => "forbid lamp=off shutter=closed {name}=on").join("\n")}
    """
  steps = steps_between(lines, "", "x=b y=b {channels_at(count, "on")}")
  expect not steps.contains(spared) and steps.ends_with(" in {120 + 10 * count}")
}

// x and y differ while the lamp is off, or while all three shutters are closed.
test "a longer detour through quicker settings is taken, but only if it's quicker in all" {
  set_time_limit(120s)
  rule = each("lamp=off s1=closed", "s1=closed")
  (lamp_ms, detour_ms) = each([(600_000, 300), (140, 280)])
  var lines = "setting lamp {lamp_ms} on off\n{x_and_y()}"
  for shutter in ["s1", "s2", "s3"] {
    lines.add("\nsetting {shutter} 50 open closed")
    lines.add("\n{x_and_y_rules("lamp=on {shutter}=open")}")
  }

  for name in channel_names(58) {
    lines.add("\nsetting {name} 1 off on\nforbid {rule} {name}=on")
  }

  expect steps_between(lines, "", "x=b y=b {channels_at(58, "on")}")
    .ends_with(" in {60 + detour_ms}")
}

// Rules name both values of each channel, and each takes a time of its own, so many looks give up.
test "a slow detour is still taken if no look finds a quicker one" {
  set_time_limit(120s)
  var lines = gated(0, "shut")
  for i in 0..61 { lines.add("\nsetting s{i} {i + 2} a b") }

  lines.add("\nforbid x=a y=b gate=open {all_at_b(61).trim_prefix("x=b y=b ")}")
  lines.add("\nforbid x=a y=b gate=open {List.filled_by(61, i => "s{i}=a").join(" ")}")
  expect steps_between(lines, "", all_at_b(61)).ends_with(" in 3954")
}

test "a setting may have thousands of values" {
  wavelengths = List.filled_by(5000, i => "{i}").join(" ")
  lines = "setting nm 5 {wavelengths}\nsetting lamp 9 a b\nforbid nm=0 lamp=b\nforbid nm=1 lamp=a"
  expect steps_between(lines, "", "nm=1 lamp=b") == "nm=2 lamp=b nm=1 in 19"
}

// Each filter passes one band of wavelengths, which overlaps the next. So every wavelength is in
// some rule, and the filter can only change in an overlap.
test "a route is found across the bands of a monochromator" {
  var lines = "setting nm 50 {List.filled_by(901, i => "{200 + i}").join(" ")}"
  lines.add("\nsetting filter 500 0 1 2 3")
  for filter, (low, high) in [(200, 400), (390, 700), (690, 900), (890, 1100)] {
    for nm in 200..=1100 {
      if nm < low or nm > high { lines.add("\nforbid nm={nm} filter={filter}") }
    }
  }

  expect steps_between(lines, "", "nm=1100 filter=3")
    == "nm=390 filter=1 nm=690 filter=2 nm=890 filter=3 nm=1100 in 1700"
}

// ## Against a plain model

// The worlds are small and crowded with rules, so that many routes need a detour or don't exist.
test "a route is found whenever there is one, and it's safe and the quickest" {
  var rng = random.new(1), detours = 0, dead_ends = 0
  for _ in 0..10_000 {
    world = random_world(edit rng)
    start = world.sizes.map(size => rng.below(size))
    if not world.allows(start) { continue }

    rules = catalog_of(world.lines())
    least = world.least_times(start)
    for _ in 0..10 {
      goal = world.sizes.map(size => rng.below(size))
      if not world.allows(goal) { continue }
      route = plan(rules, setup_of(words_of(start)), setup_of(words_of(goal))) catch e {
        expect e is :unreachable and not least.has(goal)
        dead_ends += 1
        continue
      }

      expect world.walk(start, route.steps) == (goal, least[goal])
      expect route.time.ms() == least[goal]
      if Set.of(route.steps.map(step => step.setting)).size < route.steps.size { detours += 1 }
    }
  }

  expect detours > 100 and dead_ends > 100
}

// As in a turn, the instrument takes a route as far as one of its detours, and rejects that.
test "after a detour is rejected, the route is the quickest that doesn't use it" {
  var rng = random.new(2), other_ways = 0, third_ways = 0, dead_ends = 0
  for _ in 0..10_000 {
    world = random_world(edit rng)
    var position = world.sizes.map(size => rng.below(size))
    if not world.allows(position) { continue }

    rules = catalog_of(world.lines())
    for _ in 0..20 {
      goal = world.sizes.map(size => rng.below(size))
      if not world.allows(goal) { continue }
      wanted = setup_of(words_of(goal))
      var route = plan(rules, setup_of(words_of(position)), wanted) catch _ { continue }
      var avoid = List<Choice>()
      loop {
        detours = route.steps.filter(step => wanted[step.setting] != step.value)
        rejected = rng.choice(detours) else break
        position = world.walk(position, route.steps[..try route.steps.find(rejected)]).0
        avoid.push(rejected)

        least = world.least_times(position, avoid.map(numbers_of))
        route = plan(rules, setup_of(words_of(position)), wanted, avoid) catch e {
          expect e is :unreachable and not least.has(goal)
          dead_ends += 1
          break
        }

        expect world.walk(position, route.steps) == (goal, least[goal])
        expect route.time.ms() == least[goal]
        expect not route.steps.any(step => avoid.has(step))
        if avoid.size == 1 { other_ways += 1 } else { third_ways += 1 }
      }
    }
  }

  expect other_ways > 100 and third_ways > 100 and dead_ends > 100
}

test "with several values to end at, the route is the quickest to any of them" {
  var rng = random.new(4), detours = 0, dead_ends = 0
  for _ in 0..10_000 {
    world = random_world(edit rng)
    start = world.sizes.map(size => rng.below(size))
    if not world.allows(start) { continue }

    ends = world.sizes.map(size => [rng.below(size), rng.below(size)])
    goals = Map.of_pairs(List.filled_by(ends.size, i => ("s{i}", ends[i].map(end => "{end}"))))
    barred = rng.below(world.sizes[0])
    avoid: List<Choice> = if barred == start[0] {
      []
    } else {
      [Choice { setting: "s0", value: "{barred}" }]
    }

    least = world.least_times(start, avoid.map(numbers_of))
      .filter((end, _) => every i in 0..end.size { ends[i].has(end[i]) })
      .values()
      .min()
    route = plan_to_any(
      catalog_of(world.lines()),
      setup_of(words_of(start)),
      goals,
      avoid,
    ) catch e {
      expect e is :unreachable and least is none
      dead_ends += 1
      continue
    }

    (end, time) = world.walk(start, route.steps)
    expect time == least and every i in 0..end.size { ends[i].has(end[i]) }
    expect not route.steps.any(step => avoid.has(step))
    if route.steps.any(step => not goals[step.setting].has(step.value)) { detours += 1 }
  }

  expect detours > 10 and dead_ends > 100
}

// The same world, with `copies` values of one setting in the place of each. The first copy of a
// value keeps its number.
fn World.widened(self, setting: Int, copies: Size) -> World {
  var wide = World { ..self, rules: [] }
  wide.sizes[setting] *= copies
  for rule in @rules {
    for nth in 0..(if rule[setting] < 0 { 1 } else { copies }) {
      var twin = copy rule
      twin[setting] += nth * @sizes[setting]
      wide.rules.push(twin)
    }
  }

  wide
}

// A route that needs no detour is found at once anyway, so those are left out.
test "values that the rules treat alike make a route no harder to find, and no slower" {
  set_time_limit(120s)
  var rng = random.new(3), detours = 0, dead_ends = 0
  while detours < 30 or dead_ends < 30 {
    world = random_world(edit rng)
    start = world.sizes.map(size => rng.below(size))
    goal = world.sizes.map(size => rng.below(size))
    if not world.allows(start) or not world.allows(goal) { continue }

    (from, to) = (setup_of(words_of(start)), setup_of(words_of(goal)))
    least = world.least_times(start).get(goal)
    if least == least_time(catalog_of(world.lines()), from, to).ms() { continue }

    wide = world.widened(rng.below(world.sizes.size), 300)
    route = plan(catalog_of(wide.lines()), from, to) catch e {
      expect e is :unreachable and least is none
      dead_ends += 1
      continue
    }

    expect wide.walk(start, route.steps) == (goal, try least)
    detours += 1
  }
}

// The same world, with `count` quick settings more. They're tied to it by rules that add nothing.
fn World.with_channels(self, count: Size) -> World {
  World {
    sizes: @sizes + List.filled(count, 2),
    times: @times + List.filled(count, 1),
    rules: @rules.flat_map(rule => [rule + List.filled(count, -1), rule + List.filled(count, 1)]),
  }
}

// Every change that would be a detour through a setting that takes `time` or longer.
fn World.detours_from(self, time: Int, goal: [Int]) -> List<(Int, Int)> {
  var detours = List<(Int, Int)>()
  for i, size in @sizes {
    for value in 0..size {
      if @times[i] >= time and value != goal[i] { detours.push((i, value)) }
    }
  }

  detours
}

// The times are so far apart that a detour through a slower setting is never worth it. Each world
// needs some detour, and has a route that leaves its slowest setting out of that.
test "with too many orders to compare, no detour is through a slower setting than it has to be" {
  set_time_limit(120s)
  var rng = random.new(5), tried = 0
  while tried < 25 {
    var world = random_world(edit rng)
    world.times = copy [100, 10_000, 1_000_000, 80_000_000][..world.sizes.size]
    rng.shuffle(edit world.times)
    start = world.sizes.map(size => rng.below(size))
    goal = world.sizes.map(size => rng.below(size))
    if not world.allows(start) or not world.allows(goal) { continue }

    // Detours through these settings can all be done without.
    needless =
      world.times.filter(time => world.least_times(start, world.detours_from(time, goal)).has(goal))
    if needless.is_empty() or needless.size == world.times.size { continue }

    big = world.with_channels(16)
    is_on = rng.below(2)
    (from, to) = (start + List.filled(16, is_on), goal + List.filled(16, 1 - is_on))
    route = plan(catalog_of(big.lines()), setup_of(words_of(from)), setup_of(words_of(to)))
    expect big.walk(from, route.steps).0 == to
    too_slow = world.detours_from(try needless.min(), goal)
    expect not route.steps.any(step => too_slow.has(numbers_of(step)))
    tried += 1
  }
}
