// Finds the quickest way to turn some dials, one at a time, past forbidden combinations. It's an A*
// search over their positions. It knows settings and values only by number (route.stet).

// A turn takes `change_time`, whichever of its `stops` the dial goes to. It may end at any of its
// `goals`.
pub data Dial { change_time: Duration, start: u32, goals: List<u32>, stops: List<u32> }

// One dial at one value.
pub data Stop is Ordered { dial: Size, value: u32 }

pub data Puzzle { dials: List<Dial>, forbidden: List<List<Stop>> }

// With `too_hard` the search gave up, and there may be a route after all.
pub type NoRoute = unreachable | too_hard

// Some tables need more steps than could ever be searched, so the work is limited. Its unit is one
// look at one dial, and the whole of it takes about a tenth of a second.
const max_work = 20_000_000
const work_to_store_a_position = 100

// Time comes first. Counting turns too keeps a dial that takes no time from being turned for
// nothing.
data Cost is Ordered { time: Duration = 0s, turns: Int = 0 }

fn Cost.plus(self, other: Cost) -> Cost {
  Cost { time: @time + other.time, turns: @turns + other.turns }
}

// The cheapest way that's known to a position: the position before it, by its index, and the turn.
data Visit { cost: Cost, came_by: (Int, Stop)? }

// A position to explore. Among equally good ones, the nearest to the goal comes first.
data Lead is Ordered { rank: Cost, turns_left: Int, index: Int, cost: Cost }

// Returns the turns to make, in order. The dials have to start in a position that's allowed.
pub fn Puzzle.solve(self) -> List<Stop> fails NoRoute {
  smaller = @without_twins()
  smaller.search(:quickest) catch :too_hard { smaller.search_for_quick_detours() }
}

// Finds any route, and then looks for others whose detours keep to quicker and quicker dials. A
// look that gives up halves the work that's allowed for the next, or 64 of them could take seconds.
fn Puzzle.search_for_quick_detours(self) -> List<Stop> fails NoRoute {
  var latest = @search(:first_found), work_allowed = max_work
  var best = copy latest
  for time in reverse Set.of(@dials.map(dial => dial.change_time)).keys().sorted() {
    if not latest.any(turn => @dials[turn.dial].is_slow_detour(turn.value, time)) { continue }
    latest = @without_slow_detours(time).look(work_allowed) catch why {
      if why is :unreachable { break }
      work_allowed /= 2
      continue
    }

    if @cost_of(latest) < @cost_of(best) { best = latest }
  }

  best
}

fn Dial.is_slow_detour(self, value: u32, slow: Duration) -> Bool {
  @change_time >= slow and not @goals.has(value)
}

fn Puzzle.without_slow_detours(self, slow: Duration) -> Puzzle {
  dials = @dials.map(dial => Dial {
    ..dial,
    stops: dial.stops.filter(value => not dial.is_slow_detour(value, slow)),
  })

  @narrowed_to(dials)
}

// Finds any route. A value that no rule names is never in the way, so a dial can go to such a goal
// before all the others, or wait at such a start until after them. Dozens of those then don't have
// to be tried in every order. That needs a single position to end at, which is allowed.
fn Puzzle.look(self, work_allowed: Int) -> List<Stop> fails NoRoute {
  if @dials.any(dial => dial.goals.size > 1) { return @search(:first_found, work_allowed) }

  named = Set.of(@forbidden.flat_map(combination => combination))
  var dials = copy @dials, first = List<Stop>(), last = List<Stop>()
  for i, edit dial in dials {
    (start, goal) = (Stop { dial: i, value: dial.start }, Stop { dial: i, value: dial.goals[0] })
    if not named.has(goal) {
      if start != goal { first.push(goal) }
      dial = Dial { ..dial, start: goal.value, stops: [] }
    } else if not named.has(start) {
      last.push(goal)
      dial = Dial { ..dial, goals: [start.value], stops: [] }
    }
  }

  first + @narrowed_to(dials).search(:first_found, work_allowed) + last
}

fn Puzzle.cost_of(self, turns: [Stop]) -> Cost {
  var cost = Cost {}
  for turn in turns {
    cost = cost.plus(Cost { time: @dials[turn.dial].change_time, turns: 1 })
  }

  cost
}

// Two values of a dial are twins if they're forbidden beside the same stops of the other dials, as
// the wavelengths in one band are. A route could use either, so only a goal or else the first is
// kept, and the rules about the others go with them.
fn Puzzle.without_twins(self) -> Puzzle {
  var forbidden_beside = Map<Stop, List<List<Stop>>>()
  for combination in @forbidden {
    stops = combination.sorted()
    for stop in stops {
      forbidden_beside.get_or_insert(stop, []).push(stops.filter(other => other != stop))
    }
  }

  var dials = copy @dials
  for i, edit dial in dials {
    var seen = Set<List<List<Stop>>>()
    dial.stops.sort_by(value => not dial.goals.has(value))
    dial.stops.retain(value => {
      var beside = forbidden_beside.swap_remove(Stop { dial: i, value }) else []
      beside.sort()
      seen.add(beside)
    })
  }

  @narrowed_to(dials)
}

// The same puzzle with dials that have fewer stops, and without the rules that can no longer apply.
fn Puzzle.narrowed_to(self, take dials: List<Dial>) -> Puzzle {
  var kept = Set<Stop>()
  for i, dial in dials {
    for value in dial.stops + [dial.start] { kept.add(Stop { dial: i, value }) }
  }

  forbidden = @forbidden.filter(combination => combination.all(stop => kept.has(stop)))
  Puzzle { dials, forbidden }
}

// To be sure of the quickest route, a search may have to try every order of the turns. One that
// will take any route heads straight for the goal.
type Aim = quickest | first_found

fn Puzzle.search(self, aim: Aim, work_allowed: Int = max_work) -> List<Stop> fails NoRoute {
  start = @dials.map(dial => dial.start)
  work_per_position = @dials.size + @forbidden.sum(combination => combination.size)
  var visits = Map<List<u32>, Visit>(), leads = Heap<Lead>(), work = 0
  visits[start] = Visit { cost: Cost {}, came_by: none }
  leads.push(@lead(aim, start, 0, Cost {}), (a, b) => a < b)

  while leads.pop((a, b) => a < b) is some(lead) {
    if lead.cost != visits.value_at(lead.index).cost { continue }  // A cheaper way has been found.
    if lead.turns_left == 0 { return turns_to(visits, lead.index) }

    position = copy visits.key_at(lead.index)
    work += work_per_position
    for turn in @allowed_turns(position) {
      work += @dials.size + work_to_store_a_position
      if work > work_allowed { fail NoRoute.too_hard }

      var next = copy position
      next[turn.dial] = turn.value
      cost = lead.cost.plus(Cost { time: @dials[turn.dial].change_time, turns: 1 })
      if visits.get(next) is some(known) and known.cost <= cost { continue }

      visit = Visit { cost, came_by: (lead.index, turn) }
      index = visits.position_or_insert(next, visit)
      visits.value_at(index) = visit
      leads.push(@lead(aim, next, index, cost), (a, b) => a < b)
    }
  }

  fail NoRoute.unreachable
}

// Each dial that isn't at a goal needs at least one more turn.
fn Puzzle.lead(self, aim: Aim, position: [u32], index: Int, cost: Cost) -> Lead {
  var left = Cost {}
  for i, dial in @dials {
    if not dial.goals.has(position[i]) {
      left = left.plus(Cost { time: dial.change_time, turns: 1 })
    }
  }

  rank = match aim {
    :quickest => cost.plus(left)
    :first_found => Cost {}
  }

  Lead { rank, turns_left: left.turns, index, cost }
}

// A turn is blocked if it's all that some forbidden combination lacks.
fn Puzzle.allowed_turns(self, position: [u32]) -> List<Stop> {
  var blocked = Set<Stop>()
  for combination in @forbidden {
    if combination.count(stop => position[stop.dial] != stop.value) == 1 {
      for stop in combination { blocked.add(stop) }
    }
  }

  var turns = List<Stop>()
  for i, dial in @dials {
    for value in dial.stops {
      turn = Stop { dial: i, value }
      if value != position[i] and not blocked.has(turn) { turns.push(turn) }
    }
  }

  turns
}

fn turns_to(visits: Map<List<u32>, Visit>, end: Int) -> List<Stop> {
  var turns = List<Stop>(), index = end
  while visits.value_at(index).came_by is some((previous, turn)) {
    turns.push(turn)
    index = previous
  }

  turns.reversed()
}
