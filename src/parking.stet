// Brings an idle instrument back to the defaults in its table.
part of turns

// The parking that follows one use of the instrument. The next use starts another.
data Parking {
  since: MonotonicTime,
  delay: Duration?,          // It's none once this is done or given up, and without --park-after.
  avoid: List<Choice> = [],  // The detours that were rejected.
  last_rejection: LogLine? = none,
}

fn Parking.is_pending(self) -> Bool { @delay is not none }

// How long it is until parking is due.
fn Parking.time_left(self, now: MonotonicTime) -> Duration {
  (@delay else return forever) - (now - @since)
}

fn Parking.give_up(edit self, why: LogLine) {
  @delay = none
  Log.line("couldn't park the instrument: {why}")
}

// Tries one route. If that gives way, or a detour on it is rejected, the parking is still due.
fn park(edit meter: Meter, edit link: Link, edit connection: Connection, edit parking: Parking) {
  // Each change comes after a look of its own, later than the search, that found the bench idle.
  claim before Link.change {
    last Bench.is_idle returned true
      and (after Link.change returned _ { Bench.is_idle called })
      and after find_way returned _ { Bench.is_idle called }
  }

  // It measures nothing, and leaves the line, the answers and the hold alone.
  claim never uses Link.measure
  claim never uses shared_state.change

  // It neither restarts the count nor alters its length.
  claim meter.used_at == old meter.used_at
  claim parking.delay is none or parking.delay == old parking.delay

  // No change follows one that was rejected, or had no clear reply.
  claim before Link.change { Link.change never returned :rejected(_) }
  claim if succeeds { Link.change never failed }

  check_silence(edit connection)
  var defaults = Setup()
  meter.catalog.fill_defaults(edit defaults)
  if meter.position == defaults {
    parking.delay = none
    return
  }

  if meter.catalog.conflict(defaults) is not none {
    return parking.give_up("its defaults are forbidden")
  }

  found = find_way(meter, defaults, parking.avoid) catch why {
    return parking.give_up(parking.last_rejection else match why {
      :unreachable => "its defaults are unreachable"
      :too_hard => "a route to its defaults is too hard to find"
    })
  }

  way = found else return
  for step in way.steps {
    if not is_idle() { return }
    if meter.change(edit link, edit connection, step) is :rejected(reason) {
      rejection: LogLine = "it rejected {step.setting}={step.value}: {reason}"
      parking.avoid.push(step)
      parking.last_rejection = rejection
      if not may_go_around(step, defaults, parking.avoid) { parking.give_up(rejection) }
      return
    }
  }

  if meter.position != defaults { panic("the route doesn't end at the defaults") }
  parking.delay = none
  Log.line("parked the instrument at its defaults")
}

// A search can be long, so it gives way too, and then this returns none.
fn find_way(meter: Meter, defaults: Setup, avoid: [Choice]) -> Route? fails NoRoute {
  tasks.cancel_when(
    () => cores.compute(() => route.plan(meter.catalog, meter.position, defaults, avoid)),
    () => { _ = work_changed.wait_until(forever, () => not is_idle()) },
  )
}

fn is_idle() -> Bool { shared_state.read(Shared, state => state.is_idle()) }
