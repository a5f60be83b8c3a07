// Gives the requests in line their turns, while nobody holds the instrument.
part of turns

// Gives one request its turn, or tells it that it has no route, or pauses for the script that was
// served last.
fn serve_line(
  edit meter: Meter,
  edit link: Link,
  edit connection: Connection,
  round: Round,
  edit last_turn: LastTurn?,
  timing: Timing,
) {
  proved require bench.is_in_order(round.line)
  proved require every waiting in round.line { waiting.purpose is not :measure_in(_) }

  // A turn is for a request in line, and never for a holder's measurement.
  claim before carry_out(request: served) {
    served.purpose is not :measure_in(_)
      and any waiting in round.line { identical(waiting, served) }
  }

  // Once a request has waited for the limit, no later one is given a turn.
  claim before carry_out(request: served) {
    last schedule.choose(now: now) returned _ and every waiting in round.line {
      if now - waiting.asked_at >= timing.max_wait { served.ticket <= waiting.ticket }
    }
  }

  // That goes by the clock after every search, unless the turn is the oldest request's anyway.
  claim before carry_out(request: served) {
    (every waiting in round.line { served.ticket <= waiting.ticket })
      or after run_search returned _ { schedule.choose called }
  }

  claim before schedule.choose(now: now) {
    last Clock.monotonic returned time
      and time == now
      and after run_search returned _ { Clock.monotonic called }
  }

  // A turn knows of every earlier request that it passes, and of their limit.
  claim before carry_out(request: served, limit: limit) {
    limit is :passing(passed, max_wait)
      and max_wait == timing.max_wait
      and every waiting in round.line {
        waiting.ticket >= served.ticket or any known in passed { identical(known, waiting) }
      }
  }

  // The instrument is never left idle past anyone's limit.
  claim before await_work(timeout: timeout) {
    last Clock.monotonic returned now
      and every waiting in round.line { now - waiting.asked_at + timeout <= timing.max_wait }
  }

  // A hold only begins when its own turn has set the instrument up.
  claim before Bench.begin_hold(_, ticket) {
    last carry_out(request: served) returned :ready and served.ticket == ticket
  }

  line = round.line
  plan = next_plan(meter, line, timing.max_wait) catch Unroutable { index, why } {
    check_silence(edit connection)
    return answer(line[index].ticket, :no_route(why))
  }

  pause = last_turn.map(
    last => schedule.pause(line, plan, last, Clock.monotonic(), timing.linger, timing.max_wait)
  ) else 0s
  if pause > 0s { return await_work(edit connection, round, pause) }

  request = line[plan.index]
  prove every at in plan.index..line.size { request.ticket <= line[at].ticket }
  limit = Limit.passing(line[..plan.index], timing.max_wait)
  outcome = carry_out(edit meter, edit link, edit connection, plan.route, request, limit)
  if outcome is :ready { begin_hold(edit connection, request.ticket) }
  answer(request.ticket, :served(outcome))
  last_turn = if request.purpose is :hold(_) {
    none  // No pause follows a hold.
  } else {
    LastTurn { ticket: request.ticket, ended_at: Clock.monotonic() }
  }
}

// A search can be long, so the clock is read after it.
fn next_plan(meter: Meter, line: [Request], max_wait: Duration) -> Plan {
  claim if succeeds {
    last schedule.choose(now: now) returned chosen
      and result.index == chosen
      and every passed in line[..chosen] { now - passed.asked_at < max_wait }
  }

  // Routes are never compared past anyone's limit.
  claim never uses schedule.closest except [find_closest]
  claim before find_closest(time_limit: time_limit) {
    if time_limit > 0s {
      last Clock.monotonic returned now
        and every waiting in line { now - waiting.asked_at + time_limit <= max_wait }
    }
  }

  favorite = find_closest(meter, line, schedule.time_left(line, Clock.monotonic(), max_wait))
    else run_search(() => schedule.plan_for(meter.catalog, meter.position, line, 0))
  index = schedule.choose(line, favorite, Clock.monotonic(), max_wait)
  if index == favorite.index { return favorite }
  found = run_search(() => schedule.plan_for(meter.catalog, meter.position, line, index))
  Plan { index, route: found.route }
}

// Returns none if the time runs out. So once a request is overdue, no time is spent on any but the
// oldest, not even to refuse it.
fn find_closest(meter: Meter, line: [Request], time_limit: Duration) -> Plan? {
  if time_limit <= 0s { return none }
  tasks.limit_waits(
    time_limit,
    () => run_search(() => schedule.closest(meter.catalog, meter.position, line, time_limit)),
  ) catch EndReason.draining {
    return none
  }
}
