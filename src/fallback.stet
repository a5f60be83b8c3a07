// What parking can still do when it can't reach all of the defaults.
import ./catalog { Catalog }
import ./route { Goals }
import ./setup { Choice, Setup }
import ./trail { Trail }

// Returns the next changes to make. The list is empty if there's nothing more to be done. Detours
// are undone first, since a setting that's put at its default could block their way back.
pub fn next_steps(rules: Catalog, position: Setup, trail: Trail) -> List<Choice> {
  homes = home_values(rules, position, trail)
  for stray in strays(position, homes) {
    // Any other stray may stay as it is, or one that's stuck would keep this one out too.
    var goals = copy homes
    for name, value in position {
      if name != stray { goals[name].push_unique(value) }
    }

    if way_back(rules, position, goals, trail) is some(steps) { return steps }
  }

  var at = copy position, steps = List<Choice>()
  while step_to_a_default(rules, at, trail) is some(step) {
    at[step.setting] = step.value
    steps.push(step)
  }

  steps
}

// Whether it's plain, without a search, that there's nothing more to be done.
pub fn is_finished(rules: Catalog, position: Setup, trail: Trail) -> Bool {
  strays(position, home_values(rules, position, trail)).is_empty()
    and step_to_a_default(rules, position, trail) is none
}

// Each setting should end at its default, or as this parking found it.
fn home_values(rules: Catalog, position: Setup, trail: Trail) -> Goals {
  var homes = Goals()
  for name, setting in rules.settings {
    found = trail.undo.first_where(step => step.setting == name)?.value else position[name]
    homes[name] = [setting.default_value(), found]
  }

  homes
}

// The settings that are at none of their goals.
fn strays(position: Setup, goals: Goals) -> List<Text> {
  position.filter((name, value) => not goals[name].has(value)).keys()
}

fn way_back(rules: Catalog, position: Setup, goals: Goals, trail: Trail) -> List<Choice>? {
  way = route.plan_to_any(rules, position, goals, trail.rejected) catch why {
    return match why {
      :unreachable => none
      :too_hard => retrace(rules, position, goals, trail)
    }
  }

  way.steps
}

// This needs no search, and only fails if one of its changes has been rejected.
fn retrace(rules: Catalog, position: Setup, goals: Goals, trail: Trail) -> List<Choice>? {
  var at = copy position, steps = List<Choice>()
  for step in reverse trail.undo {
    if not can_take(rules, at, step, trail) { continue }
    at[step.setting] = step.value
    steps.push(step)
    if strays(at, goals).is_empty() { return steps }
  }

  none
}

fn step_to_a_default(rules: Catalog, position: Setup, trail: Trail) -> Choice? {
  for name, setting in rules.settings {
    step = Choice { setting: name, value: setting.default_value() }
    if can_take(rules, position, step, trail) { return step }
  }

  none
}

fn can_take(rules: Catalog, position: Setup, step: Choice, trail: Trail) -> Bool {
  if position[step.setting] == step.value or trail.rejected.has(step) { return false }
  var next = copy position
  next[step.setting] = step.value
  rules.conflict(next) is none
}
