// Begins and ends a hold, and takes its holder's measurements.
part of turns

// Takes the holder's measurement if it has asked for one, and otherwise waits.
fn serve_holder(
  edit meter: Meter,
  edit link: Link,
  edit connection: Connection,
  round: Round,
  hold: Hold,
) {
  proved require every waiting in round.line {
    if waiting.purpose is :measure_in(own) { own == hold.ticket }
  }

  // The instrument is only changed and read for a measurement that's in line, and in this hold.
  claim never uses carry_out except [measure_for_holder]
  claim before measure_for_holder(request: served, hold: current) {
    current == hold
      and served.purpose == :measure_in(hold.ticket)
      and any waiting in round.line { identical(waiting, served) }
  }

  if round.line.first_where(waiting => waiting.purpose is :measure_in(_)) is some(request) {
    measure_for_holder(edit meter, edit link, edit connection, request, hold)
  } else {
    await_holder(edit connection, round, hold)
  }
}

// Waits for work only while the hold lasts, and ends it if its time is up.
fn await_holder(edit connection: Connection, round: Round, hold: Hold) {
  claim before end_hold { last Clock.monotonic returned now and now >= hold.ends_at }

  await_work(edit connection, round, max(hold.ends_at - Clock.monotonic(), 0s))
  if Clock.monotonic() >= hold.ends_at { end_hold(hold) }
}

// If the measurement doesn't fit, it ends the hold, and that answers it.
fn measure_for_holder(
  edit meter: Meter,
  edit link: Link,
  edit connection: Connection,
  request: Request,
  hold: Hold,
) {
  claim if succeeds { Link.change never failed }
  claim if succeeds {
    after carry_out returned _ { Bench.answer called }
  }

  // It's only begun if, by the clock after the search, its changes would be over within the hold.
  claim before carry_out(first_route: way, request: served, limit: limit) {
    identical(served, request)
      and limit is :within(same)
      and same == hold
      and last Clock.monotonic returned now
      and way.time < hold.ends_at - now
      and after run_search returned _ { Clock.monotonic called }
  }

  check_silence(edit connection)
  if Clock.monotonic() >= hold.ends_at { return end_hold(hold) }
  way = run_search(
    () => route.plan(meter.catalog, meter.position, request.wanted)
  ) catch NoRoute(why) {
    return answer(request.ticket, :no_route(why))
  }

  if not schedule.fits(way, hold, Clock.monotonic()) { return end_hold(hold) }
  outcome = carry_out(edit meter, edit link, edit connection, way, request, :within(hold))
  answer(request.ticket, :served(outcome))
}

fn begin_hold(edit connection: Connection, ticket: Ticket) {
  check_silence(edit connection)  // If nothing had to change, a hang-up hasn't been noticed yet.
  if is_stopping() { fail EndReason.draining }
  shared_state.change(Shared, (state, _) => state.begin_hold(ticket, Clock.monotonic()))
}

fn end_hold(hold: Hold) {
  shared_state.change(Shared, (state, tx) => state.end_hold(edit tx, hold.ticket))
}
