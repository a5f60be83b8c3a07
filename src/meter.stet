// What the relay knows of the instrument's settings. Every change and every measurement goes
// through here, and is checked first, so the route that's passed in needn't be trusted.
import server/listener { Connection }
import ./catalog { Catalog }
import ./link { Link, Measurement, Verdict }
import ./setup { Choice, Setup }

pub type Meter {
  pub readonly catalog: Frozen<Catalog>,
  pub readonly position: Setup,  // The settings that it dialed in with, and each confirmed change.
}
  claim @catalog.is_safe(@position)

pub fn Meter.new(take catalog: Frozen<Catalog>, take position: Setup) -> Meter {
  proved require catalog.is_safe(position)

  Meter { catalog, position }
}

pub type Outcome = measured(Measurement) | rejected(Choice, reason: Text)

// Makes the changes and then measures, unless the instrument rejects one of them.
pub fn Meter.measure_in(
  edit self,
  edit link: Link,
  edit connection: Connection,
  steps: [Choice],
  wanted: Setup,
) -> Outcome {
  for step in steps {
    if @change(edit link, edit connection, step) is :rejected(reason) {
      return :rejected(step, reason)
    }
  }

  :measured(@measure(edit link, edit connection, wanted))
}

fn Meter.change(edit self, edit link: Link, edit connection: Connection, step: Choice) -> Verdict {
  var next = copy @position
  next[step.setting] = step.value
  if @catalog.conflict(next) is not none { panic("the route has a forbidden step") }

  verdict = link.change(edit connection, step, @catalog.settings[step.setting].change_time)
  if verdict is :accepted { @position = next }
  verdict
}

fn Meter.measure(self, edit link: Link, edit connection: Connection, wanted: Setup) -> Measurement {
  if @position != wanted { panic("the route doesn't end at the setup that's wanted") }
  link.measure(edit connection)
}
