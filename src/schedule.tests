import ./fixtures { catalog_of, setup_of }

// `detector` and `mode` are quick to change, but the slow lamp has to be off while they differ.
const lines = """
  setting lamp 4000 on off
  setting detector 10 a b
  setting mode 10 a b
  setting range 200 high low
  setting units 0 lux watts
  forbid lamp=on detector=a mode=b
  forbid lamp=on detector=b mode=a
  """

// Each request is a setup and how long it has waited, with a limit of 10 s. Some may be holds,
// which are given by their place in line.
fn next_of(requests: [(Text, Duration)], holds: [(Int, Duration)] = []) -> Int {
  rules = catalog_of(lines)
  now = Clock.monotonic()
  var position = Setup(), line = List<Request>()
  rules.fill_defaults(edit position)
  for ticket, (text, waited) in requests {
    var wanted = setup_of(text)
    rules.fill_defaults(edit wanted)
    line.push(Request { ticket, wanted: Frozen.of(wanted), asked_at: now - waited })
  }

  for (index, length) in holds { line[index].purpose = :hold(length) }

  choose(line, closest(rules, position, line, time_left(line, now, 10s)), now, 10s)
}

test "the closest setup goes first, and on a tie the oldest" {
  expect next_of([("lamp=off", 3s), ("range=low", 2s), ("", 1s)]) == 2
  expect next_of([("lamp=off", 3s), ("range=low", 2s), ("range=low", 1s)]) == 1
  expect next_of([("units=watts", 3s), ("", 3s)]) == 0
}

test "a setup isn't close if the way to it is long" {
  expect next_of([("detector=b mode=b", 2s), ("range=low", 1s)]) == 1
}

test "the closest setup is found wherever it is in a long line" {
  place = each(0..20)
  expect next_of(List.filled_by(20, i => (if i == place { "range=low" } else { "lamp=off" }, 1s)))
    == place
}

test "only the eight setups that look closest are compared" {
  looks_close = ("detector=b mode=b", 2s)
  expect next_of(List.filled(7, looks_close) + [("range=low", 1s)]) == 7
  expect next_of(List.filled(8, looks_close) + [("range=low", 1s)]) == 0
}

test "an overdue setup goes first, though it isn't among the eight" {
  expect next_of([("lamp=off", 9s)] + List.filled(20, ("", 1s))) == 1
  expect next_of([("lamp=off", 10s)] + List.filled(20, ("", 1s))) == 0
}

test "nobody is passed by a turn whose changes would run up to their limit" {
  expect next_of([("lamp=off", 9799ms), ("range=low", 0s)]) == 1
  expect next_of([("lamp=off", 9800ms), ("range=low", 0s)]) == 0
  expect next_of([("lamp=off", 9999ms), ("", 0s)]) == 1
  expect next_of([("lamp=off", 10s), ("", 0s)]) == 0
  expect next_of([("lamp=off", 1000h), ("range=low", 1000h), ("", 0s)]) == 0
}

test "a hold is as close as its setup, but only passes if all of it would be over in time" {
  line: List<(Text, Duration)> = [("lamp=off", 3s), ("range=low", 0s)]
  expect next_of(line, [(1, 6799ms)]) == 1
  expect next_of(line, [(1, 6800ms)]) == 0
  expect next_of(line, [(1, forever)]) == 0
  expect next_of([("lamp=off", 3s), ("range=low", 2s), ("", 1s)], [(2, 6s)]) == 2
  expect next_of([("", 3s), ("range=low", 0s)], [(0, 1h)]) == 0
}

test "holds that are too long to pass don't keep a close setup from passing" {
  count = each(1, 20)
  line: List<(Text, Duration)> = [("lamp=off", 1s)]
  holds = List.filled_by(count, i => (i + 1, 1m))
  expect next_of(line + List.filled(count, ("", 1s)) + [("range=low", 0s)], holds) == count + 1
}

test "a hold's detours count against it" {
  looks_close = ("detector=b mode=b", 0s)  // It takes 8020 ms.
  line: List<(Text, Duration)> = [("lamp=off detector=b mode=b range=low", 1s)]
  expect next_of(line + List.filled(8, looks_close), List.filled_by(8, i => (i + 1, 1s))) == 0
  expect next_of(line + [looks_close, ("range=low", 0s)], [(1, 1s)]) == 2
}

// One request is in line, and ticket 1 has just been served. The linger is 100 ms.
fn pause_for(
  change_time: Duration,
  waited: Duration = 0s,
  idle: Duration = 0s,
  follows: Ticket? = none,
) -> Duration {
  now = Clock.monotonic()
  request = Request { ticket: 2, wanted: Frozen.of(Setup()), asked_at: now - waited, follows }
  plan = Plan { index: 0, route: Route { steps: [], time: change_time } }
  pause([request], plan, LastTurn { ticket: 1, ended_at: now - idle }, now, 100ms, 10s)
}

test "the relay pauses only while that may save time, and nobody is at their limit" {
  expect pause_for(1s) == 100ms
  expect pause_for(1s, idle: 30ms) == 70ms
  expect pause_for(1s, idle: 1h) == 0s
  expect pause_for(20ms) == 20ms
  expect pause_for(0s) == 0s
  expect pause_for(1s, waited: 9960ms) == 40ms
  expect pause_for(1s, waited: 11s) == 0s
  expect pause_for(1s, follows: 1) == 0s
}
