// Decides whose turn is next. Every `line` here has the oldest request first.
import ./bench { Hold, Request, Ticket }
import ./catalog { Catalog }
import ./route { Route }
import ./search { NoRoute }
import ./setup { Setup }

// A search can be slow, and the instrument is idle meanwhile, so only this many are made for a
// turn.
const max_routes_compared = 8

// The request at `index` in the line can't be served.
pub data Unroutable { index: Int, why: NoRoute }

// The request at `index` in the line, and the way to its setup.
pub data Plan { index: Int, route: Route }

pub fn plan_for(rules: Catalog, position: Setup, line: [Request], index: Int) -> Plan
    fails Unroutable {
  claim if succeeds { result.index == index }

  found = route.plan(rules, position, line[index].wanted) catch why {
    fail Unroutable { index, why }
  }

  Plan { index, route: found }
}

// Returns how long it is until someone has waited for `max_wait`, or 0s if someone already has.
pub fn time_left(line: [Request], now: MonotonicTime, max_wait: Duration) -> Duration {
  claim if result > 0s {
    every request in line { now - request.asked_at + result <= max_wait }
  }

  var time = max_wait
  for request in line { time = min(time, max_wait - (now - request.asked_at)) }

  max(time, 0s)
}

// Returns the plan that takes the least time, and on a tie the oldest request's. It leaves out
// holds that can't pass the oldest request, which has `time_left` until its limit.
pub fn closest(rules: Catalog, position: Setup, line: [Request], time_left: Duration) -> Plan
    fails Unroutable {
  require line.size > 0

  estimates = List
    .filled_by(line.size, index => (route.least_time(rules, position, line[index].wanted), index))
    .filter(((least_time, index)) => not must_wait(line, index, least_time, time_left))
    .sorted()
  var best: Plan? = none
  for (least_time, index) in estimates.first_items(max_routes_compared) {
    if not is_closer(least_time, index, best) { break }
    other = plan_for(rules, position, line, index)
    if must_wait(line, index, other.route.time, time_left) { continue }
    if is_closer(other.route.time, index, best) { best = other }
  }

  best else plan_for(rules, position, line, 0)
}

fn is_closer(time: Duration, index: Int, best: Plan?) -> Bool {
  best.map(plan => (time, index) < (plan.route.time, plan.index)) else true
}

// If the closest measurement can't pass the oldest request, then nothing can. But a hold may be too
// long to pass where a farther request isn't.
fn must_wait(line: [Request], index: Int, change_time: Duration, time_left: Duration) -> Bool {
  index > 0 and line[index].purpose is :hold(length) and change_time + length >= time_left
}

// Returns the index of the request to serve. That's the favorite, if its changes and any hold would
// be over before anyone that it passes has waited for `max_wait`. Otherwise it's the oldest.
pub fn choose(line: [Request], favorite: Plan, now: MonotonicTime, max_wait: Duration) -> Int {
  require 0 <= favorite.index < line.size

  // Nobody who has waited for the limit is passed over.
  claim every passed in line[..result] { now - passed.asked_at < max_wait }
  claim result == favorite.index or result == 0
  claim (result == favorite.index) == every passed in line[..favorite.index] {
    is_over_in_time(line[favorite.index], favorite.route, now - passed.asked_at, max_wait)
  }

  passed = line[..favorite.index]
  if may_pass(passed, line[favorite.index], favorite.route, now, max_wait) {
    favorite.index
  } else {
    0
  }
}

// Whether a turn's changes, and all of its hold if it is one, would be over before a request that
// has `waited` so long reaches the limit.
pub spec fn is_over_in_time(
  turn: Request,
  way: Route,
  waited: Duration,
  max_wait: Duration,
) -> Bool {
  waited + way.time < max_wait
    and if turn.purpose is :hold(length) { waited + way.time + length < max_wait }
}

// Whether a turn by `way` would be over before any of `passed` has waited for `max_wait`.
pub fn may_pass(
  passed: [Request],
  turn: Request,
  way: Route,
  now: MonotonicTime,
  max_wait: Duration,
) -> Bool {
  claim result
    == every request in passed { is_over_in_time(turn, way, now - request.asked_at, max_wait) }

  passed.all(request => now - request.asked_at + way.time + turn.hold_time() < max_wait)
}

// Whether the changes of `way` would be over before the time of `hold` is up.
pub fn fits(way: Route, hold: Hold, now: MonotonicTime) -> Bool { way.time < hold.ends_at - now }

pub data LastTurn { ticket: Ticket, ended_at: MonotonicTime }

// Returns how long to put off a plan, in case the script that was just served measures again. It
// can't ask until it has its reading, so without this pause two scripts would only ever alternate.
// The pause is no longer than the changes that it might save.
pub fn pause(
  line: [Request],
  plan: Plan,
  last: LastTurn,
  now: MonotonicTime,
  linger: Duration,
  max_wait: Duration,
) -> Duration {
  // The instrument is never left idle past anyone's limit.
  claim if result > 0s {
    every request in line { now - request.asked_at + result <= max_wait }
  }

  if line.any(request => request.follows == last.ticket) { return 0s }
  time = min(linger, plan.route.time) - (now - last.ended_at)
  max(min(time, time_left(line, now, max_wait)), 0s)
}
