// Gives the requests their turns at the instrument.
import cores
import shared_state
import server/listener { Connection, EndReason }
import ./bench { Answer, Request, Shared, Ticket, request_added }
import ./link { Broken, Link }
import ./meter { Meter, Outcome }
import ./route { Route }
import ./schedule { LastTurn, Plan, Unroutable }
import ./search { NoRoute }
import ./setup { Choice, Setup }

const max_routes_per_turn = 3

// An instrument that lost power leaves a dead connection, which would keep it from dialing in
// again.
const ping_interval = 15s

pub data Timing {
  max_wait: Duration,  // After this long in line, a request is never passed over.
  linger: Duration,    // How long the script that was just served has to ask again.
  reply_timeout: Duration,
}

// Returns at a shutdown, and fails when the instrument is lost.
pub fn serve(edit connection: Connection, edit meter: Meter, timing: Timing) {
  // Every line goes through one Link, so no two commands have the same number.
  claim Link.new.calls.size <= 1
  claim never uses Connection.send except [Link.change, Link.measure, Link.ping]

  var link = Link(timing.reply_timeout), last_turn: LastTurn? = none
  while not listener.is_draining() {
    (line, newest) = shared_state.read(Shared, state => (state.line(), state.last_ticket))
    if line.is_empty() {
      if not await_request(edit connection, newest, ping_interval) { link.ping(edit connection) }
      continue
    }

    plan = next_plan(meter, line, timing.max_wait) catch Unroutable { index, why } {
      answer(line[index].ticket, :no_route(why))
      continue
    }

    pause = last_turn.map(
      last => schedule.pause(line, plan, last, Clock.monotonic(), timing.linger, timing.max_wait)
    ) else 0s
    if pause > 0s {
      _ = await_request(edit connection, newest, pause)
      continue
    }

    request = line[plan.index]
    outcome = take_turn(edit meter, edit link, edit connection, plan.route, request.wanted)
    answer(request.ticket, :served(outcome))
    last_turn = LastTurn { ticket: request.ticket, ended_at: Clock.monotonic() }
  }
}

// If the instrument rejects a value that was only a detour, there may be another way around.
fn take_turn(
  edit meter: Meter,
  edit link: Link,
  edit connection: Connection,
  first_route: Route,
  wanted: Setup,
) -> Outcome {
  var steps = copy first_route.steps, avoid = List<Choice>()
  loop {
    outcome = meter.measure_in(edit link, edit connection, steps, wanted)
    :rejected(step, _) = outcome else return outcome
    avoid.push(step)
    if wanted[step.setting] == step.value or avoid.size == max_routes_per_turn { return outcome }

    other = cores.compute(
      () => route.plan(meter.catalog, meter.position, wanted, avoid)
    ) catch NoRoute(_) {
      return outcome
    }

    steps = (other else fail EndReason.draining).steps
  }
}

// Waits for a request that's later than `newest`. Returns false if none comes in time.
fn await_request(edit connection: Connection, newest: Ticket, timeout: Duration) -> Bool {
  connection.mark_idle()
  event = connection.wait_for_input_or(
    request_added,
    timeout,
    () => shared_state.read(Shared, state => state.last_ticket > newest),
  )

  match event {
    :condition_met => true
    :timed_out => false
    :input => fail Broken.bad_reply  // The instrument only speaks when it's spoken to.
  }
}

// A search can be long, so it runs beside the scripts' tasks, and the clock is read after it.
fn next_plan(meter: Meter, line: [Request], max_wait: Duration) -> Plan {
  contenders = schedule.contenders(line, Clock.monotonic(), max_wait)
  favorite = cores.compute(() => schedule.closest(meter.catalog, meter.position, contenders))
    else fail EndReason.draining
  index = schedule.choose(line, favorite, Clock.monotonic(), max_wait)
  if index == favorite.index { return favorite }
  cores.compute(() => schedule.plan_for(meter.catalog, meter.position, line, index))
    else fail EndReason.draining
}

fn answer(ticket: Ticket, reply: Answer) {
  shared_state.change(Shared, (state, tx) => state.answer(edit tx, ticket, reply))
}
