// Finds a way to move some dials, one at a time, past forbidden combinations. It knows settings and
// values only by number (route.stet).
//
// `best_route_found` takes the quickest route, unless there are too many to compare. Then it
// settles for `route_with_quick_detours`, which tries `any_route_with_shortcuts` with fewer and
// fewer detours allowed. They all search the dials' positions with `explore`.

// A move takes `change_time`, whichever of its `destinations` the dial goes to. It may end at any
// of its `goals`.
pub data Dial { change_time: Duration, start: u32, goals: List<u32>, destinations: List<u32> }

// One part of a forbidden combination, which is met while this dial is at this value.
pub data Term is Ordered { dial: Size, value: u32 }

// One step of a route, which takes this dial to this value.
pub data Move { dial: Size, value: u32 }

pub data Puzzle { dials: List<Dial>, forbidden: List<List<Term>> }

// With `too_hard` the search gave up, and there may be a route after all.
pub type NoRoute = unreachable | too_hard

// Some tables need more steps than could ever be searched, so the work is limited. Its unit is one
// look at one dial, and the whole of it takes about a tenth of a second.
const max_work = 20_000_000
const work_to_store_a_position = 100

// Time comes first. Counting moves too keeps a dial that takes no time from being moved for
// nothing.
data Cost is Ordered { time: Duration = 0s, moves: Int = 0 }

fn Cost.plus(self, other: Cost) -> Cost {
  Cost { time: @time + other.time, moves: @moves + other.moves }
}

// The cheapest way that's known to a position: the position before it, by its index, and the move.
data Visit { cost: Cost, came_by: (Int, Move)? }

// A position to explore. Among equally good ones, the nearest to the goal comes first.
data Lead is Ordered { rank: Cost, moves_left: Int, index: Int, cost: Cost }

// Returns the moves to make, in order. The dials have to start in a position that's allowed.
pub fn Puzzle.best_route_found(self) -> List<Move> fails NoRoute {
  smaller = @without_twins()
  smaller.explore(:quickest_route) catch :too_hard { smaller.route_with_quick_detours() }
}

// Finds any route, and then looks for others whose detours keep to quicker and quicker dials. A
// look that gives up halves the work that's allowed for the next, or 64 of them could take seconds.
fn Puzzle.route_with_quick_detours(self) -> List<Move> fails NoRoute {
  var latest = @explore(:any_route), work_allowed = max_work
  var best = copy latest
  for time in reverse Set.of(@dials.map(dial => dial.change_time)).keys().sorted() {
    if not latest.any(move => @dials[move.dial].is_slow_detour(move.value, time)) { continue }
    latest = @without_slow_detours(time).any_route_with_shortcuts(work_allowed) catch why {
      if why is :unreachable { break }
      work_allowed /= 2
      continue
    }

    if @cost_of(latest) < @cost_of(best) { best = latest }
  }

  best
}

fn Dial.is_slow_detour(self, value: u32, slow: Duration) -> Bool {
  @change_time >= slow and not @goals.has(value)
}

fn Puzzle.without_slow_detours(self, slow: Duration) -> Puzzle {
  dials = @dials.map(dial => Dial {
    ..dial,
    destinations: dial.destinations.filter(value => not dial.is_slow_detour(value, slow)),
  })

  @narrowed_to(dials)
}

// A value that no rule names is never in the way, so a dial can go to such a goal before all the
// others, or wait at such a start until after them. Dozens of those then don't have to be tried in
// every order. These shortcuts need a single position to end at, which is allowed.
fn Puzzle.any_route_with_shortcuts(self, work_allowed: Int) -> List<Move> fails NoRoute {
  if @dials.any(dial => dial.goals.size > 1) { return @explore(:any_route, work_allowed) }

  named = Set.of(@forbidden.flat_map(combination => combination))
  var dials = copy @dials, first = List<Move>(), last = List<Move>()
  for i, edit dial in dials {
    (start, goal) = (dial.start, dial.goals[0])
    if not named.has(Term { dial: i, value: goal }) {
      if start != goal { first.push(Move { dial: i, value: goal }) }
      dial = Dial { ..dial, start: goal, destinations: [] }
    } else if not named.has(Term { dial: i, value: start }) {
      last.push(Move { dial: i, value: goal })
      dial = Dial { ..dial, goals: [start], destinations: [] }
    }
  }

  first + @narrowed_to(dials).explore(:any_route, work_allowed) + last
}

fn Puzzle.cost_of(self, moves: [Move]) -> Cost {
  var cost = Cost {}
  for move in moves {
    cost = cost.plus(Cost { time: @dials[move.dial].change_time, moves: 1 })
  }

  cost
}

// Two values of a dial are twins if they're forbidden beside the same values of the other dials, as
// the wavelengths in one band are. A route could use either, so only a goal or else the first is
// kept, and the rules about the others go with them.
fn Puzzle.without_twins(self) -> Puzzle {
  var forbidden_beside = Map<Term, List<List<Term>>>()
  for combination in @forbidden {
    terms = combination.sorted()
    for term in terms {
      forbidden_beside.get_or_insert(term, []).push(terms.filter(other => other != term))
    }
  }

  var dials = copy @dials
  for i, edit dial in dials {
    var seen = Set<List<List<Term>>>()
    dial.destinations.sort_by(value => not dial.goals.has(value))
    dial.destinations.retain(value => {
      var beside = forbidden_beside.swap_remove(Term { dial: i, value }) else []
      beside.sort()
      seen.add(beside)
    })
  }

  @narrowed_to(dials)
}

// The same puzzle with dials that have fewer destinations, and without the rules that can no longer
// apply.
fn Puzzle.narrowed_to(self, take dials: List<Dial>) -> Puzzle {
  var kept = Set<Term>()
  for i, dial in dials {
    for value in dial.destinations + [dial.start] { kept.add(Term { dial: i, value }) }
  }

  forbidden = @forbidden.filter(combination => combination.all(term => kept.has(term)))
  Puzzle { dials, forbidden }
}

// To be sure of the quickest route, a search may have to try every order of the moves. One that
// will take any route heads straight for the goal.
type Aim = quickest_route | any_route

// For the quickest route, this is an A* search.
fn Puzzle.explore(self, aim: Aim, work_allowed: Int = max_work) -> List<Move> fails NoRoute {
  start = @dials.map(dial => dial.start)
  work_per_position = @dials.size + @forbidden.sum(combination => combination.size)
  var visits = Map<List<u32>, Visit>(), leads = Heap<Lead>(), work = 0
  visits[start] = Visit { cost: Cost {}, came_by: none }
  leads.push(@lead(aim, start, 0, Cost {}), (a, b) => a < b)

  while leads.pop((a, b) => a < b) is some(lead) {
    if lead.cost != visits.value_at(lead.index).cost { continue }  // A cheaper way has been found.
    if lead.moves_left == 0 { return moves_to(visits, lead.index) }

    position = copy visits.key_at(lead.index)
    work += work_per_position
    for move in @allowed_moves(position) {
      work += @dials.size + work_to_store_a_position
      if work > work_allowed { fail NoRoute.too_hard }

      var next = copy position
      next[move.dial] = move.value
      cost = lead.cost.plus(Cost { time: @dials[move.dial].change_time, moves: 1 })
      if visits.get(next) is some(known) and known.cost <= cost { continue }

      visit = Visit { cost, came_by: (lead.index, move) }
      index = visits.position_or_insert(next, visit)
      visits.value_at(index) = visit
      leads.push(@lead(aim, next, index, cost), (a, b) => a < b)
    }
  }

  fail NoRoute.unreachable
}

// Each dial that isn't at a goal needs at least one more move.
fn Puzzle.lead(self, aim: Aim, position: [u32], index: Int, cost: Cost) -> Lead {
  var left = Cost {}
  for i, dial in @dials {
    if not dial.goals.has(position[i]) {
      left = left.plus(Cost { time: dial.change_time, moves: 1 })
    }
  }

  rank = match aim {
    :quickest_route => cost.plus(left)
    :any_route => Cost {}
  }

  Lead { rank, moves_left: left.moves, index, cost }
}

// A move is blocked if it's all that some forbidden combination lacks.
fn Puzzle.allowed_moves(self, position: [u32]) -> List<Move> {
  var blocked = Set<Term>()
  for combination in @forbidden {
    if combination.count(term => position[term.dial] != term.value) == 1 {
      for term in combination { blocked.add(term) }
    }
  }

  var moves = List<Move>()
  for i, dial in @dials {
    for value in dial.destinations {
      if value != position[i] and not blocked.has(Term { dial: i, value }) {
        moves.push(Move { dial: i, value })
      }
    }
  }

  moves
}

fn moves_to(visits: Map<List<u32>, Visit>, end: Int) -> List<Move> {
  var moves = List<Move>(), index = end
  while visits.value_at(index).came_by is some((previous, move)) {
    moves.push(move)
    index = previous
  }

  moves.reversed()
}
