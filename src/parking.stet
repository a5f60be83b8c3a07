// Brings an idle instrument back to the defaults in its table.
part of turns

// The parking that follows one use of the instrument. The next use starts another.
data Parking {
  since: MonotonicTime,
  delay: Duration?,  // It's none once this is over, and without --park-after.
  trail: Trail = Trail(),
  last_rejection: LogLine? = none,
  failure: LogLine? = none,  // Why it has given up on reaching all of the defaults.
}

fn Parking.is_pending(self) -> Bool { @delay is not none }

// How long it is until parking is due.
fn Parking.time_left(self, now: MonotonicTime) -> Duration {
  (@delay else return forever) - (now - @since)
}

fn Parking.note_rejected(edit self, step: Choice, reason: Str, defaults: Setup) {
  @trail.note_rejected(step)
  @last_rejection = "it rejected {step.setting}={step.value}: {reason}"
  if @failure is none and not may_go_around(step, defaults, @trail.rejected) {
    @failure = @last_rejection
  }
}

fn Parking.end(edit self, outcome: LogLine) {
  @delay = none
  Log.line(outcome)
}

// Tries one route. If that gives way, or leaves more to be done, the parking is still due.
fn park(edit meter: Meter, edit link: Link, edit connection: Connection, edit parking: Parking) {
  // Each change comes after a look of its own, later than the search, that found the bench idle.
  claim before Link.change {
    last Bench.is_idle returned true
      and (after Link.change returned _ { Bench.is_idle called })
      and after find_way returned _ { Bench.is_idle called }
  }

  // It measures nothing, and leaves the line, the answers and the hold alone.
  claim never uses Link.measure
  claim never uses shared_state.change

  // It neither restarts the count nor alters its length.
  claim meter.used_at == old meter.used_at
  claim parking.delay is none or parking.delay == old parking.delay

  // No change follows one that was rejected, or had no clear reply.
  claim before Link.change { Link.change never returned :rejected(_) }
  claim if succeeds { Link.change never failed }

  check_silence(edit connection)
  var defaults = Setup()
  meter.catalog.fill_defaults(edit defaults)
  if meter.position == defaults {
    parking.delay = none
    return
  }

  steps = next_steps(meter, defaults, edit parking) else return
  for step in steps {
    if not is_idle() { return }
    previous_value = meter.position[step.setting]
    if meter.change(edit link, edit connection, step) is :rejected(reason) {
      parking.note_rejected(step, reason, defaults)
      if parking.failure is none { return }
      break
    }

    parking.trail.note_accepted(step, previous_value)
  }

  if meter.position == defaults { return parking.end("parked the instrument at its defaults") }
  why = parking.failure else panic("the route doesn't end at the defaults")
  if steps.is_empty() or fallback.is_finished(meter.catalog, meter.position, parking.trail) {
    parking.end("couldn't park the instrument: {why}")
  }
}

// Returns a route to the defaults, or once those are given up, what can still be done. Returns none
// if it gave way.
fn next_steps(meter: Meter, defaults: Setup, edit parking: Parking) -> List<Choice>? {
  if parking.failure is none and meter.catalog.conflict(defaults) is not none {
    parking.failure = "its defaults are forbidden"
  }

  if parking.failure is not none { return fall_back(meter, parking.trail) }
  avoid = parking.trail.rejected
  find_way(() => route.plan(meter.catalog, meter.position, defaults, avoid).steps) catch why {
    parking.failure = parking.last_rejection else match why {
      :unreachable => "its defaults are unreachable"
      :too_hard => "a route to its defaults is too hard to find"
    }

    fall_back(meter, parking.trail)
  }
}

fn fall_back(meter: Meter, trail: Trail) -> List<Choice>? {
  find_way(() => fallback.next_steps(meter.catalog, meter.position, trail))
}

// A search can be long, so it gives way too, and then this returns none.
fn find_way<E: Copy>(find: pure fn() -> List<Choice> fails E allowing tasks.Pauses) -> List<Choice>?
    fails E {
  tasks.cancel_when(
    () => cores.compute(find),
    () => { _ = work_changed.wait_until(forever, () => not is_idle()) },
  )
}

fn is_idle() -> Bool { shared_state.read(Shared, state => state.is_idle()) }
