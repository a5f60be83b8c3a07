// Gives the requests their turns at the instrument.
part parking

import cores
import shared_state
import tasks
import server/listener { Connection, EndReason }
import ./bench { Answer, Bench, Hold, Request, Shared, Ticket, work_changed }
import ./fallback
import ./link { Broken, Link, check_silence }
import ./meter { Meter, Outcome }
import ./route { Route }
import ./schedule { LastTurn, Plan, Unroutable }
import ./search { NoRoute }
import ./setup { Choice, Setup }
import ./trail { Trail }

const max_routes_per_turn = 3

// An instrument that lost power leaves a dead connection, which would keep it from dialing in
// again.
const ping_interval = 15s

pub data Timing {
  max_wait: Duration,  // After this long in line, a request is never passed over.
  linger: Duration,    // How long the script that was just served has to ask again.
  reply_timeout: Duration,
  park_after: Duration?,  // With none, the instrument is never parked.
}

spec fn is_awaited_at_shutdown() -> Bool {
  after Connection.mark_idle returned _ { Link.ping returned _ }
}

// Returns at a shutdown, and fails when the instrument is lost.
pub fn serve(edit connection: Connection, edit meter: Meter, timing: Timing) {
  // Every line goes through one Link, so no two commands have the same number.
  claim Link.new.calls.size <= 1
  claim never uses Connection.send except [Link.change, Link.measure, Link.ping]

  // After a change with no clear reply, the record may be wrong, so nothing more is sent.
  claim before Connection.send { Link.change never failed }

  // A shutdown may cut off a connection that's marked idle, until its next reply. So nothing but a
  // ping is ever sent while it's marked.
  claim before Link.change { is_awaited_at_shutdown() }
  claim before Link.measure { is_awaited_at_shutdown() }

  // However busy the line is, each look at it is followed by a look at the connection.
  claim before Bench.line {
    after Bench.line returned _ { Connection.wait_for_input_or called }
  }

  // Once a request has waited for the limit, no later one is given a turn.
  claim never uses Meter.measure_in except [take_turn, measure_for_holder]
  claim before take_turn(request: served) {
    last Bench.line returned requests
      and last schedule.choose(now: now) returned _
      and every waiting in requests {
        if now - waiting.asked_at >= timing.max_wait { served.ticket <= waiting.ticket }
      }
  }

  // A turn knows of every earlier request that it passes, and of their limit.
  claim before take_turn(request: served, passed: passed, max_wait: limit) {
    limit == timing.max_wait and last Bench.line returned requests and every waiting in requests {
      waiting.ticket >= served.ticket or any known in passed { identical(known, waiting) }
    }
  }

  // That goes by the clock after every search, unless the turn is the oldest request's anyway.
  claim before take_turn(request: served) {
    (last Bench.line returned requests
        and every waiting in requests { served.ticket <= waiting.ticket })
      or after run_search returned _ { schedule.choose called }
  }

  claim before schedule.choose(now: now) {
    last Clock.monotonic returned time
      and time == now
      and after run_search returned _ { Clock.monotonic called }
  }

  // During a hold, the instrument is only changed and read for measurements in that hold, and
  // those are taken at no other time.
  claim never uses Meter.set_up except [take_turn, measure_for_holder]
  claim before take_turn(request: served) {
    last Bench.line(state) returned _
      and state.hold is none
      and served.purpose is not :measure_in(_)
  }

  claim before measure_for_holder(request: served, hold: current) {
    last Bench.line(state) returned requests
      and state.hold == current
      and served.purpose == :measure_in(current.ticket)
      and any waiting in requests { identical(waiting, served) }
  }

  // A hold only begins when its own turn has set the instrument up.
  claim before Bench.begin_hold(_, ticket) {
    last take_turn(request: served) returned :ready and served.ticket == ticket
  }

  // Unless it's held, the instrument is never left idle past anyone's limit.
  claim before await_request(timeout: timeout) {
    last Bench.line returned requests and every waiting in requests {
      last Clock.monotonic returned now and now - waiting.asked_at + timeout <= timing.max_wait
    }
  }

  // Parking is only taken up while nobody is waiting or holding. So once it has given way, it
  // doesn't go on until the line is empty.
  claim before park {
    last Bench.line(state) returned requests and requests.is_empty() and state.hold is none
  }

  // It needs the option, and all of that time since the last use that's on record.
  claim before park(meter: parked) {
    timing.park_after is some(delay)
      and last Clock.monotonic returned now
      and now - parked.used_at >= delay
  }

  // A turn is for a request in line, and its outcome goes to that ticket before the next turn.
  claim before take_turn(request: served) {
    last Bench.line returned requests and any waiting in requests { identical(waiting, served) }
  }

  claim before Bench.line {
    after carry_out returned _ { Bench.answer called }
  }

  claim before Bench.answer(ticket: ticket, answer: given) {
    if given is :served(outcome) {
      last carry_out(request: served) returned taken
        and served.ticket == ticket
        and taken == outcome
    }
  }

  var link = Link(timing.reply_timeout), last_turn: LastTurn? = none
  var parking = Parking(timing.park_after, meter.used_at)
  while not listener.is_draining() {
    invariant after carry_out returned _ { Bench.answer called }
    invariant after Bench.line returned _ { Connection.wait_for_input_or called }
    invariant is_awaited_at_shutdown()
    invariant Link.change never failed  // A search doesn't always find this by itself.
    invariant parking.delay == timing.park_after

    parking.restart_if_used(meter.used_at)
    if is_stopping() { return connection.mark_idle() }

    until_ping = ping_interval - (Clock.monotonic() - link.idle_since)
    if until_ping <= 0s {
      if not parking.is_pending() { connection.mark_idle() }  // A shutdown needn't wait for this.
      link.ping(edit connection)
      continue
    }

    (line, newest, hold) =
      shared_state.read(Shared, state => (state.line(), state.last_ticket, state.hold))
    if hold is some(current) {
      if line.first_where(waiting => waiting.purpose is :measure_in(_)) is some(request) {
        measure_for_holder(edit meter, edit link, edit connection, request, current)
      } else {
        await_holder(edit connection, newest, current, until_ping)
      }

      continue
    }

    if line.is_empty() {
      until_parking = parking.time_left(Clock.monotonic())
      if until_parking > 0s {
        await_request(edit connection, newest, min(until_parking, until_ping))
        continue
      }

      progress = park(edit meter, edit link, edit connection, edit parking)
      parking.note_progress(progress)
      if parking.trail.has_moved { last_turn = none }  // There's no setup left to pause for.
      continue
    }

    plan = next_plan(meter, line, timing.max_wait) catch Unroutable { index, why } {
      check_silence(edit connection)
      answer(line[index].ticket, :no_route(why))
      continue
    }

    pause = last_turn.map(
      last => schedule.pause(line, plan, last, Clock.monotonic(), timing.linger, timing.max_wait)
    ) else 0s
    if pause > 0s {
      await_request(edit connection, newest, min(pause, until_ping))
      continue
    }

    request = line[plan.index]
    prove every at in plan.index..line.size { request.ticket <= line[at].ticket }
    outcome = take_turn(
      edit meter,
      edit link,
      edit connection,
      plan.route,
      request,
      line[..plan.index],
      timing.max_wait,
    )
    if outcome is :ready { begin_hold(edit connection, request.ticket) }
    answer(request.ticket, :served(outcome))
    last_turn = if request.purpose is :hold(_) {
      none  // No pause follows a hold.
    } else {
      LastTurn { ticket: request.ticket, ended_at: Clock.monotonic() }
    }
  }
}

fn is_stopping() -> Bool { shared_state.read(Shared, state => state.is_stopping) }

fn begin_hold(edit connection: Connection, ticket: Ticket) {
  check_silence(edit connection)  // If nothing had to change, a hang-up hasn't been noticed yet.
  if is_stopping() { fail EndReason.draining }
  shared_state.change(Shared, (state, _) => state.begin_hold(ticket, Clock.monotonic()))
}

fn end_hold(hold: Hold) {
  shared_state.change(Shared, (state, tx) => state.end_hold(edit tx, hold.ticket))
}

// Waits as `await_request` does, but only while the hold lasts, and ends it if its time is up.
fn await_holder(edit connection: Connection, newest: Ticket, hold: Hold, timeout: Duration) {
  claim before end_hold { last Clock.monotonic returned now and now >= hold.ends_at }

  time_left = max(hold.ends_at - Clock.monotonic(), 0s)
  await_work(edit connection, newest, hold, min(time_left, timeout))
  if Clock.monotonic() >= hold.ends_at { end_hold(hold) }
}

// If the measurement doesn't fit, it ends the hold, and that answers it.
fn measure_for_holder(
  edit meter: Meter,
  edit link: Link,
  edit connection: Connection,
  request: Request,
  hold: Hold,
) {
  claim if succeeds { Link.change never failed }
  claim if succeeds {
    after carry_out returned _ { Bench.answer called }
  }

  // It's only begun if, by the clock after the search, its changes would be over within the hold.
  claim before carry_out(first_route: way, request: served, limit: limit) {
    identical(served, request)
      and limit is :within(same)
      and same == hold
      and last Clock.monotonic returned now
      and way.time < hold.ends_at - now
      and after run_search returned _ { Clock.monotonic called }
  }

  check_silence(edit connection)
  if Clock.monotonic() >= hold.ends_at { return end_hold(hold) }
  way = run_search(
    () => route.plan(meter.catalog, meter.position, request.wanted)
  ) catch NoRoute(why) {
    return answer(request.ticket, :no_route(why))
  }

  if not schedule.fits(way, hold, Clock.monotonic()) { return end_hold(hold) }
  outcome = carry_out(edit meter, edit link, edit connection, way, request, :within(hold))
  answer(request.ticket, :served(outcome))
}

fn take_turn(
  edit meter: Meter,
  edit link: Link,
  edit connection: Connection,
  first_route: Route,
  request: Request,
  passed: [Request],
  max_wait: Duration,
) -> Outcome {
  claim before carry_out(request: served, limit: limit) {
    identical(served, request)
      and limit is :passing(known, known_wait)
      and identical(known, passed)
      and known_wait == max_wait
  }

  carry_out(
    edit meter,
    edit link,
    edit connection,
    first_route,
    request,
    :passing(passed, max_wait),
  )
}

// What leaves a request only so much time: the older ones that it passes, or the hold that it's in.
type Limit = passing([Request], max_wait: Duration) | within(Hold)

spec fn is_first_or_in_time(steps: [Choice], request: Request, limit: Limit) -> Bool {
  Meter.set_up never returned _
    or (last run_search<Route> returned other
      and other.steps == steps
      and last Clock.monotonic returned now
      and match limit {
        :passing(passed, max_wait) => every waiting in passed {
          schedule.is_over_in_time(request, other, now - waiting.asked_at, max_wait)
        }
        :within(hold) => other.time < hold.ends_at - now
      })
}

// If the instrument rejects a value that was only a detour, there may be another way around.
fn carry_out(
  edit meter: Meter,
  edit link: Link,
  edit connection: Connection,
  first_route: Route,
  request: Request,
  limit: Limit,
) -> Outcome {
  claim if succeeds { Link.change never failed }

  // A measurement is the one that was just taken, in this request's setup.
  claim if succeeds and result is :measured(taken) {
    last Meter.measure(used) returned reply and reply == taken and used.position == request.wanted
  }

  // A hold's own turn measures nothing, and leaves the instrument in its setup.
  claim if request.purpose is :hold(_) { Link.measure never called }
  claim if succeeds and result is :ready {
    request.purpose is :hold(_) and meter.position == request.wanted
  }

  // Another route is only taken if it would be over within the limit of everyone who was passed,
  // or within the hold.
  claim before Meter.set_up(steps: taken) { is_first_or_in_time(taken, request, limit) }

  wanted = request.wanted
  var steps = copy first_route.steps, avoid = List<Choice>()
  loop {
    invariant is_first_or_in_time(steps, request, limit)
    invariant Link.change never failed

    outcome = match request.purpose {
      :hold(_) => meter.set_up(edit link, edit connection, steps, wanted)
      :measure | :measure_in(_) => meter.measure_in(edit link, edit connection, steps, wanted)
    }

    :rejected(step, _) = outcome else return outcome
    avoid.push(step)
    if not may_go_around(step, wanted, avoid) { return outcome }

    other = run_search(
      () => route.plan(meter.catalog, meter.position, wanted, avoid)
    ) catch NoRoute(_) {
      return outcome
    }

    is_in_time = match limit {
      :passing(passed, max_wait) =>
        schedule.may_pass(passed, request, other, Clock.monotonic(), max_wait)
      :within(hold) => schedule.fits(other, hold, Clock.monotonic())
    }

    if not is_in_time { return outcome }
    steps = other.steps
  }
}

// Whether to look for another route, once `rejected` has been added to `avoid`.
fn may_go_around(rejected: Choice, wanted: Setup, avoid: [Choice]) -> Bool {
  wanted[rejected.setting] != rejected.value and avoid.size < max_routes_per_turn
}

// Waits for a request that's later than `newest`, for up to `timeout`.
fn await_request(edit connection: Connection, newest: Ticket, timeout: Duration) {
  await_work(edit connection, newest, none, timeout)
}

// The connection isn't marked idle for this wait, since the mark would last through the next
// command. The wait ends at a shutdown instead.
fn await_work(edit connection: Connection, newest: Ticket, hold: Hold?, timeout: Duration) {
  event = connection.wait_for_input_or(
    work_changed,
    timeout,
    () => shared_state.read(Shared, state => state.has_changed_since(newest, hold)),
  )

  if event is :input { fail Broken.bad_reply }  // The instrument only speaks when it's spoken to.
}

// A search can be long, so the clock is read after it.
fn next_plan(meter: Meter, line: [Request], max_wait: Duration) -> Plan {
  claim if succeeds {
    last schedule.choose(now: now) returned chosen
      and result.index == chosen
      and every passed in line[..chosen] { now - passed.asked_at < max_wait }
  }

  // Routes are never compared past anyone's limit.
  claim never uses schedule.closest except [find_closest]
  claim before find_closest(time_limit: time_limit) {
    if time_limit > 0s {
      last Clock.monotonic returned now
        and every waiting in line { now - waiting.asked_at + time_limit <= max_wait }
    }
  }

  favorite = find_closest(meter, line, schedule.time_left(line, Clock.monotonic(), max_wait))
    else run_search(() => schedule.plan_for(meter.catalog, meter.position, line, 0))
  index = schedule.choose(line, favorite, Clock.monotonic(), max_wait)
  if index == favorite.index { return favorite }
  found = run_search(() => schedule.plan_for(meter.catalog, meter.position, line, index))
  Plan { index, route: found.route }
}

// Returns none if the time runs out. So once a request is overdue, no time is spent on any but the
// oldest, not even to refuse it.
fn find_closest(meter: Meter, line: [Request], time_limit: Duration) -> Plan? {
  if time_limit <= 0s { return none }
  tasks.limit_waits(
    time_limit,
    () => run_search(() => schedule.closest(meter.catalog, meter.position, line, time_limit)),
  ) catch EndReason.draining {
    return none
  }
}

// The search runs beside the scripts' tasks, so that it doesn't hold them up. It fails with
// `:draining` if it's cut short.
fn run_search<R: Copy + Owned, E: Copy>(find: pure fn() -> R fails E allowing tasks.Pauses) -> R
    fails E | EndReason {
  cores.compute(find) else fail EndReason.draining
}

fn answer(ticket: Ticket, reply: Answer) {
  shared_state.change(Shared, (state, tx) => state.answer(edit tx, ticket, reply))
}
