// Gives the requests their turns at the instrument.
import cores
import shared_state
import server/listener { Connection, EndReason }
import ./bench { Answer, Request, Shared, Ticket, request_added }
import ./link { Broken, Link }
import ./meter { Meter }
import ./route { Route }
import ./search { NoRoute }

// Returns at a shutdown, and fails when the instrument is lost.
pub fn serve(edit connection: Connection, edit link: Link, edit meter: Meter) {
  while not listener.is_draining() {
    await_request(edit connection)
    line = shared_state.read(Shared, state => state.line())
    request = line.first() else continue
    path = plan(meter, request) catch NoRoute(why) {
      answer(request.ticket, :no_route(why))
      continue
    }

    outcome = meter.take_turn(edit link, edit connection, path.steps, request.wanted)
    answer(request.ticket, :served(outcome))
  }
}

fn await_request(edit connection: Connection) {
  connection.mark_idle()
  event = connection.wait_for_input_or(
    request_added,
    forever,
    () => shared_state.read(Shared, state => state.has_requests()),
  )

  // The instrument only speaks when it's spoken to.
  if event is :input { fail Broken.bad_reply }
}

// A search can be long, so it runs beside the scripts' tasks.
fn plan(meter: Meter, request: Request) -> Route {
  cores.compute(() => route.plan(meter.catalog, meter.position, request.wanted))
    else fail EndReason.draining
}

fn answer(ticket: Ticket, reply: Answer) {
  shared_state.change(Shared, (state, tx) => state.answer(edit tx, ticket, reply))
}
