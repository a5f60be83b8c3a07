// Brings an idle instrument back to the defaults in its table.
part of turns

// The parking that follows one use of the instrument. The next use starts another.
data Parking {
  since: MonotonicTime,
  is_over: Bool = false,  // It has been done, or given up.
}

// How long it is until parking is due.
fn Parking.time_left(self, park_after: Duration?, now: MonotonicTime) -> Duration {
  if @is_over { return forever }
  (park_after else return forever) - (now - @since)
}

fn Parking.give_up(edit self, why: LogLine) {
  @is_over = true
  Log.line("couldn't park the instrument: {why}")
}

fn park(edit meter: Meter, edit link: Link, edit connection: Connection, edit parking: Parking) {
  check_silence(edit connection)
  var defaults = Setup()
  meter.catalog.fill_defaults(edit defaults)
  if meter.position == defaults {
    parking.is_over = true
    return
  }

  if meter.catalog.conflict(defaults) is not none {
    return parking.give_up("its defaults are forbidden")
  }

  way = run_search(() => route.plan(meter.catalog, meter.position, defaults)) catch NoRoute(why) {
    return parking.give_up(match why {
      :unreachable => "its defaults are unreachable"
      :too_hard => "a route to its defaults is too hard to find"
    })
  }

  for step in way.steps {
    if meter.change(edit link, edit connection, step) is :rejected(reason) {
      return parking.give_up("it rejected {step.setting}={step.value}: {reason}")
    }
  }

  if meter.position != defaults { panic("the route doesn't end at the defaults") }
  parking.is_over = true
  Log.line("parked the instrument at its defaults")
}
