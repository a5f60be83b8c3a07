// Gives the requests their turns at the instrument.
import cores
import shared_state
import server/listener { Connection, EndReason }
import ./bench { Answer, Request, Shared, Ticket, request_added }
import ./link { Broken, Link }
import ./meter { Meter }
import ./schedule { Plan, Unroutable }

pub data Timing {
  max_wait: Duration,  // After this long in line, a request is never passed over.
  reply_timeout: Duration,
}

// Returns at a shutdown, and fails when the instrument is lost.
pub fn serve(edit connection: Connection, edit meter: Meter, timing: Timing) {
  var link = Link(timing.reply_timeout)
  while not listener.is_draining() {
    await_request(edit connection)
    line = shared_state.read(Shared, state => state.line())
    if line.is_empty() { continue }
    plan = next_plan(meter, line, timing.max_wait) catch Unroutable { index, why } {
      answer(line[index].ticket, :no_route(why))
      continue
    }

    request = line[plan.index]
    outcome = meter.take_turn(edit link, edit connection, plan.route.steps, request.wanted)
    answer(request.ticket, :served(outcome))
  }
}

fn await_request(edit connection: Connection) {
  connection.mark_idle()
  event = connection.wait_for_input_or(
    request_added,
    forever,
    () => shared_state.read(Shared, state => state.has_requests()),
  )

  // The instrument only speaks when it's spoken to.
  if event is :input { fail Broken.bad_reply }
}

// A search can be long, so it runs beside the scripts' tasks, and the clock is read after it.
fn next_plan(meter: Meter, line: [Request], max_wait: Duration) -> Plan {
  favorite = cores.compute(() => schedule.closest(meter.catalog, meter.position, line))
    else fail EndReason.draining
  index = schedule.choose(line, favorite, Clock.monotonic(), max_wait)
  if index == favorite.index { return favorite }
  cores.compute(() => schedule.plan_for(meter.catalog, meter.position, line, index))
    else fail EndReason.draining
}

fn answer(ticket: Ticket, reply: Answer) {
  shared_state.change(Shared, (state, tx) => state.answer(edit tx, ticket, reply))
}
