// What the relay knows of the instrument's settings. Every change and every measurement goes
// through here, and is checked first, so the route that's passed in needn't be trusted.
import server/listener { Connection }
import ./catalog { Catalog }
import ./link { Link, Measurement, Verdict }
import ./setup { Choice, Setup }

// It's unique, since a change that went through a copy would be missing from the record.
pub unique type Meter {
  pub readonly catalog: Frozen<Catalog>,
  pub readonly position: Setup,  // The settings that it dialed in with, and each confirmed change.
  pub readonly used_at: MonotonicTime,  // When it dialed in, or last answered for a script.
}
  claim @catalog.is_safe(@position)

  // Nothing but an accepted change ever alters the record.
  claim every method {
    identical(@position, old @position) or Link.change returned :accepted
  }

pub fn Meter.new(take catalog: Frozen<Catalog>, take position: Setup) -> Meter {
  proved require catalog.is_safe(position)

  Meter { catalog, position, used_at: Clock.monotonic() }
}

// With `ready`, the instrument is in the setup that was wanted, and nothing was measured.
pub type Outcome = measured(Measurement) | ready | rejected(Choice, reason: Text)

// Makes a script's changes, until the instrument rejects one of them.
pub fn Meter.set_up(
  edit self,
  edit link: Link,
  edit connection: Connection,
  steps: [Choice],
  wanted: Setup,
) -> Outcome {
  claim if succeeds {
    result is :rejected(_, _) or (result is :ready and @position == wanted)
  }

  claim if succeeds and Link.change returned :rejected(_) { result is :rejected(_, _) }
  claim if succeeds { Link.change never failed }
  claim never uses Link.measure

  for step in steps {
    verdict = @change(edit link, edit connection, step)
    @used_at = link.idle_since
    if verdict is :rejected(reason) { return :rejected(step, reason) }
  }

  if @position != wanted { panic("the route doesn't end at the setup that's wanted") }
  :ready
}

// Makes the changes and then measures, unless the instrument rejects one of them.
pub fn Meter.measure_in(
  edit self,
  edit link: Link,
  edit connection: Connection,
  steps: [Choice],
  wanted: Setup,
) -> Outcome {
  // A measurement that's returned is the one that was just taken, and none follows a rejection.
  claim if succeeds and result is :measured(taken) {
    @position == wanted and last Link.measure returned reply and reply == taken
  }

  claim if Link.change returned :rejected(_) { Link.measure never called }
  claim if succeeds { result is not :ready and Link.change never failed }

  outcome = @set_up(edit link, edit connection, steps, wanted)
  if outcome is not :ready { return outcome }
  measurement = @measure(edit link, edit connection, wanted)
  @used_at = link.idle_since
  :measured(measurement)
}

spec fn value_after(position: Setup, step: Choice, setting: Text) -> Text? {
  if setting == step.setting { step.value } else { position.get(setting) }
}

// By itself, as in parking, a change doesn't count as a use.
pub fn Meter.change(
  edit self,
  edit link: Link,
  edit connection: Connection,
  step: Choice,
) -> Verdict {
  // The one change that's sent leads to no forbidden combination.
  claim Link.change.calls.size <= 1
  claim before Link.change(choice: sent) {
    sent == step and every combination in (old @catalog).forbidden {
      any setting, value in combination { value_after(old @position, sent, setting) != value }
    }
  }

  // It's to a value in the table. No rule could cover any other.
  claim before Link.change(choice: sent) {
    (old @catalog).settings.get(sent.setting) is some(setting) and setting.values.has(sent.value)
  }

  // It's remembered exactly when the instrument accepts it.
  claim if Link.change returned :accepted {
    every setting: Text {
      @position.get(setting) == value_after(old @position, step, setting)
    }
  } else {
    identical(@position, old @position)
  }

  claim if succeeds { last Link.change returned reply and reply == result }
  claim identical(@catalog, old @catalog)

  known = @catalog.settings.get(step.setting) else panic("the route has an unknown setting")
  if not known.values.has(step.value) { panic("the route has an unknown value") }

  var next = copy @position
  next[step.setting] = step.value
  if @catalog.conflict(next) is not none { panic("the route has a forbidden step") }

  verdict = link.change(edit connection, step, known.change_time)
  if verdict is :accepted { @position = next }
  verdict
}

fn Meter.measure(self, edit link: Link, edit connection: Connection, wanted: Setup) -> Measurement {
  proved require @position == wanted
  claim before Link.measure { @position == wanted }
  claim if succeeds { last Link.measure returned reply and reply == result }

  link.measure(edit connection)
}
