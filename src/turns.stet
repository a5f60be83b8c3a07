// Decides what the instrument does next. In each round of `serve`, it's pinged, or else it works
// for its holder (holder.stet), for the requests in line (line.stet) or on parking (parking.stet).
part holder, line, parking

import cores
import shared_state
import tasks
import server/listener { Connection, EndReason }
import ./bench { Answer, Bench, Hold, Request, Shared, Ticket, work_changed }
import ./fallback
import ./link { Broken, Link, check_silence }
import ./meter { Meter, Outcome }
import ./route { Route }
import ./schedule { LastTurn, Plan, Unroutable }
import ./search { NoRoute }
import ./setup { Choice, Setup }
import ./trail { Trail }

const max_routes_per_turn = 3

// An instrument that lost power leaves a dead connection, which would keep it from dialing in
// again.
const ping_interval = 15s

pub data Timing {
  max_wait: Duration,  // After this long in line, a request is never passed over.
  linger: Duration,    // How long the script that was just served has to ask again.
  reply_timeout: Duration,
  park_after: Duration?,  // With none, the instrument is never parked.
}

// What one round saw on the bench, and how long it may wait.
data Round { line: List<Request>, newest: Ticket, hold: Hold?, until_ping: Duration }

spec fn is_awaited_at_shutdown() -> Bool {
  after Connection.mark_idle returned _ { Link.ping returned _ }
}

spec fn is_just_read(round: Round) -> Bool {
  last Bench.line(state) returned requests
    and identical(round.line, requests)
    and round.hold == state.hold
}

// Returns at a shutdown, and fails when the instrument is lost.
pub fn serve(edit connection: Connection, edit meter: Meter, timing: Timing) {
  // ## The connection

  // Every line goes through one Link, so no two commands have the same number.
  claim Link.new.calls.size <= 1
  claim never uses Connection.send except [Link.change, Link.measure, Link.ping]

  // After a change with no clear reply, the record may be wrong, so nothing more is sent.
  claim before Connection.send { Link.change never failed }

  // A shutdown may cut off a connection that's marked idle, until its next reply. So nothing but a
  // ping is ever sent while it's marked.
  claim before Link.change { is_awaited_at_shutdown() }
  claim before Link.measure { is_awaited_at_shutdown() }

  // However busy the line is, each look at it is followed by a look at the connection.
  claim before Bench.line {
    after Bench.line returned _ { Connection.wait_for_input_or called }
  }

  // ## Which job is done

  // Only a job waits for work, since it knows for how long that may be.
  claim never uses await_work except [serve_holder, serve_line, park_when_due]

  // During a hold, the instrument only works for its holder, and it does that at no other time.
  claim before serve_holder(round: seen, hold: current) {
    is_just_read(seen) and seen.hold == current
  }

  claim before serve_line(round: seen, timing: given) {
    is_just_read(seen) and seen.hold is none and given == timing
  }

  // Parking is only taken up while nobody is waiting or holding. So once it has given way, it
  // doesn't go on until the line is empty. Its delay is the option's.
  claim before park_when_due(round: seen, parking: given) {
    is_just_read(seen)
      and seen.line.is_empty()
      and seen.hold is none
      and given.delay == timing.park_after
  }

  // ## Who gets the answer

  // An outcome goes to the ticket that it's for, before the next round.
  claim before Bench.line {
    after carry_out returned _ { Bench.answer called }
  }

  claim before Bench.answer(ticket: ticket, answer: given) {
    if given is :served(outcome) {
      last carry_out(request: served) returned taken
        and served.ticket == ticket
        and taken == outcome
    }
  }

  var link = Link(timing.reply_timeout), last_turn: LastTurn? = none
  var parking = Parking(timing.park_after, meter.used_at)
  while not listener.is_draining() {
    invariant after carry_out returned _ { Bench.answer called }
    invariant after Bench.line returned _ { Connection.wait_for_input_or called }
    invariant is_awaited_at_shutdown()
    invariant Link.change never failed  // A search doesn't always find this by itself.
    invariant parking.delay == timing.park_after

    parking.restart_if_used(meter.used_at)
    if is_stopping() { return connection.mark_idle() }

    until_ping = ping_interval - (Clock.monotonic() - link.idle_since)
    if until_ping <= 0s {
      ping(edit link, edit connection, parking)
      continue
    }

    round = read_round(until_ping)
    if round.hold is some(hold) {
      serve_holder(edit meter, edit link, edit connection, round, hold)
    } else if round.line.is_empty() {
      park_when_due(edit meter, edit link, edit connection, round, edit parking)
      if parking.trail.has_moved { last_turn = none }  // There's no setup left to pause for.
    } else {
      serve_line(edit meter, edit link, edit connection, round, edit last_turn, timing)
    }
  }
}

// A shutdown needn't wait for a ping, but it does while parking is still to come. That dates from
// when only parking's changes were kept clear of the idle mark. They don't depend on it, since the
// ping's reply clears the mark, but it's now a rule in NOTES.md.
fn ping(edit link: Link, edit connection: Connection, parking: Parking) {
  if not parking.is_pending() { connection.mark_idle() }
  link.ping(edit connection)
}

fn read_round(until_ping: Duration) -> Round {
  shared_state.read(Shared, state => Round {
    line: state.line(),
    newest: state.last_ticket,
    hold: state.hold,
    until_ping,
  })
}

fn is_stopping() -> Bool { shared_state.read(Shared, state => state.is_stopping) }

// ## Carrying out a request

// What leaves a request only so much time: the older ones that it passes, or the hold that it's in.
type Limit = passing([Request], max_wait: Duration) | within(Hold)

spec fn is_first_or_in_time(steps: [Choice], request: Request, limit: Limit) -> Bool {
  Meter.set_up never returned _
    or (last run_search<Route> returned other
      and other.steps == steps
      and last Clock.monotonic returned now
      and match limit {
        :passing(passed, max_wait) => every waiting in passed {
          schedule.is_over_in_time(request, other, now - waiting.asked_at, max_wait)
        }
        :within(hold) => other.time < hold.ends_at - now
      })
}

// If the instrument rejects a value that was only a detour, there may be another way around.
fn carry_out(
  edit meter: Meter,
  edit link: Link,
  edit connection: Connection,
  first_route: Route,
  request: Request,
  limit: Limit,
) -> Outcome {
  claim if succeeds { Link.change never failed }

  // A measurement is the one that was just taken, in this request's setup.
  claim if succeeds and result is :measured(taken) {
    last Meter.measure(used) returned reply and reply == taken and used.position == request.wanted
  }

  // A hold's own turn measures nothing, and leaves the instrument in its setup.
  claim if request.purpose is :hold(_) { Link.measure never called }
  claim if succeeds and result is :ready {
    request.purpose is :hold(_) and meter.position == request.wanted
  }

  // Another route is only taken if it would be over within the limit of everyone who was passed,
  // or within the hold.
  claim before Meter.set_up(steps: taken) { is_first_or_in_time(taken, request, limit) }

  wanted = request.wanted
  var steps = copy first_route.steps, avoid = List<Choice>()
  loop {
    invariant is_first_or_in_time(steps, request, limit)
    invariant Link.change never failed

    outcome = match request.purpose {
      :hold(_) => meter.set_up(edit link, edit connection, steps, wanted)
      :measure | :measure_in(_) => meter.measure_in(edit link, edit connection, steps, wanted)
    }

    :rejected(step, _) = outcome else return outcome
    avoid.push(step)
    if not may_go_around(step, wanted, avoid) { return outcome }

    other = run_search(
      () => route.plan(meter.catalog, meter.position, wanted, avoid)
    ) catch NoRoute(_) {
      return outcome
    }

    is_in_time = match limit {
      :passing(passed, max_wait) =>
        schedule.may_pass(passed, request, other, Clock.monotonic(), max_wait)
      :within(hold) => schedule.fits(other, hold, Clock.monotonic())
    }

    if not is_in_time { return outcome }
    steps = other.steps
  }
}

// Whether to look for another route, once `rejected` has been added to `avoid`.
fn may_go_around(rejected: Choice, wanted: Setup, avoid: [Choice]) -> Bool {
  wanted[rejected.setting] != rejected.value and avoid.size < max_routes_per_turn
}

// ## For every job

// Waits until the bench has changed since `round` saw it, for up to `timeout`, and not past the
// next ping. The connection isn't marked idle for this wait, since the mark would last through the
// next command. The wait ends at a shutdown instead.
fn await_work(edit connection: Connection, round: Round, timeout: Duration) {
  claim before Connection.wait_for_input_or(timeout: waited) { waited <= timeout }

  event = connection.wait_for_input_or(
    work_changed,
    min(timeout, round.until_ping),
    () => shared_state.read(Shared, state => state.has_changed_since(round.newest, round.hold)),
  )

  if event is :input { fail Broken.bad_reply }  // The instrument only speaks when it's spoken to.
}

// The search runs beside the scripts' tasks, so that it doesn't hold them up. It fails with
// `:draining` if it's cut short.
fn run_search<R: Copy + Owned, E: Copy>(find: pure fn() -> R fails E allowing tasks.Pauses) -> R
    fails E | EndReason {
  cores.compute(find) else fail EndReason.draining
}

fn answer(ticket: Ticket, reply: Answer) {
  shared_state.change(Shared, (state, tx) => state.answer(edit tx, ticket, reply))
}
