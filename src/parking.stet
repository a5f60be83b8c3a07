// Brings an idle instrument back to the defaults in its table.
part of turns

// The parking that follows one use of the instrument. The next use starts another.
data Parking {
  delay: Duration?,      // This is --park-after. With none, parking never comes due.
  since: MonotonicTime,  // When that use was.
  stage: Stage = :to_defaults,
  trail: Trail = Trail(),
  last_rejection: LogLine? = none,
}

// Parking falls back once it has given up on reaching all of the defaults. It never returns to an
// earlier stage.
type Stage = to_defaults | falling_back(why: LogLine) | over

// What came of one route. Only `still_due` leaves parking to go on: it gave way, or has more to do.
type Progress = still_due | not_needed | parked | failed(why: LogLine)

fn Parking.new(delay: Duration?, since: MonotonicTime) -> Parking { Parking { delay, since } }

fn Parking.restart_if_used(edit self, used_at: MonotonicTime) {
  if used_at != @since { self = Parking(@delay, used_at) }
}

fn Parking.is_pending(self) -> Bool { @delay is not none and @stage is not :over }

// How long it is until parking is due.
fn Parking.time_left(self, now: MonotonicTime) -> Duration {
  if @stage is :over { return forever }
  (@delay else return forever) - (now - @since)
}

fn Parking.note_rejected(edit self, step: Choice, reason: Str, defaults: Setup) {
  rejection: LogLine = "it rejected {step.setting}={step.value}: {reason}"
  @trail.note_rejected(step)
  if @stage is :to_defaults and not may_go_around(step, defaults, @trail.rejected) {
    @stage = :falling_back(rejection)
  }

  @last_rejection = rejection
}

// If a rejection closed the way, that's the reason to give.
fn Parking.note_no_route(edit self, why: NoRoute) {
  @stage = :falling_back(@last_rejection else match why {
    :unreachable => "its defaults are unreachable"
    :too_hard => "a route to its defaults is too hard to find"
  })
}

fn Parking.note_progress(edit self, progress: Progress) {
  match progress {
    :still_due => return
    :not_needed => {}
    :parked => Log.line("parked the instrument at its defaults")
    :failed(why) => Log.line("couldn't park the instrument: {why}")
  }

  @stage = :over
}

// Takes parking further if it's due, and otherwise waits until it is.
fn park_when_due(
  edit meter: Meter,
  edit link: Link,
  edit connection: Connection,
  round: Round,
  edit parking: Parking,
) {
  proved require parking.since == meter.used_at

  // It needs the option, and all of that time since the last use that's on record.
  claim before park(meter: parked) {
    (old parking).delay is some(delay)
      and last Clock.monotonic returned now
      and now - parked.used_at >= delay
  }

  // It measures nothing, and leaves the line, the answers and the hold alone.
  claim never uses Link.measure
  claim never uses shared_state.change

  time_left = parking.time_left(Clock.monotonic())
  if time_left > 0s { return await_work(edit connection, round, time_left) }
  progress = park(edit meter, edit link, edit connection, edit parking)
  parking.note_progress(progress)
}

// Tries one route, and gives way before each change if the bench isn't idle.
fn park(
  edit meter: Meter,
  edit link: Link,
  edit connection: Connection,
  edit parking: Parking,
) -> Progress {
  // Each change comes after a look of its own, later than the search, that found the bench idle.
  claim before Link.change {
    last Bench.is_idle returned true
      and (after Link.change returned _ { Bench.is_idle called })
      and after find_way returned _ { Bench.is_idle called }
  }

  // It neither restarts the count nor alters its length.
  claim meter.used_at == old meter.used_at
  claim parking.delay == old parking.delay

  // No change follows one that was rejected, or had no clear reply.
  claim before Link.change { Link.change never returned :rejected(_) }
  claim if succeeds { Link.change never failed }

  check_silence(edit connection)
  var defaults = Setup()
  meter.catalog.fill_defaults(edit defaults)
  if meter.position == defaults { return :not_needed }

  steps = plan_parking(meter, defaults, edit parking) else return :still_due
  for step in steps {
    if not is_idle() { return :still_due }
    previous_value = meter.position[step.setting]
    if meter.change(edit link, edit connection, step) is :rejected(reason) {
      parking.note_rejected(step, reason, defaults)
      if parking.stage is :to_defaults { return :still_due }  // There may be another way around.
      break
    }

    parking.trail.note_accepted(step, previous_value)
  }

  if meter.position == defaults { return :parked }
  :falling_back(why) = parking.stage else panic("the route doesn't end at the defaults")
  if steps.is_empty() or fallback.is_finished(meter.catalog, meter.position, parking.trail) {
    :failed(why)
  } else {
    :still_due
  }
}

// Returns a route to the defaults, or once those are given up, what can still be done. Returns none
// if it gave way.
fn plan_parking(meter: Meter, defaults: Setup, edit parking: Parking) -> List<Choice>? {
  if parking.stage is :to_defaults and meter.catalog.conflict(defaults) is not none {
    parking.stage = :falling_back("its defaults are forbidden")
  }

  if parking.stage is :to_defaults {
    avoid = parking.trail.rejected
    {
      return find_way(() => route.plan(meter.catalog, meter.position, defaults, avoid).steps)
    } catch why {
      parking.note_no_route(why)
    }
  }

  trail = parking.trail
  find_way(() => fallback.next_steps(meter.catalog, meter.position, trail))
}

// A search can be long, so it gives way too, and then this returns none.
fn find_way<E: Copy>(find: pure fn() -> List<Choice> fails E allowing tasks.Pauses) -> List<Choice>?
    fails E {
  tasks.cancel_when(
    () => cores.compute(find),
    () => { _ = work_changed.wait_until(forever, () => not is_idle()) },
  )
}

fn is_idle() -> Bool { shared_state.read(Shared, state => state.is_idle()) }
