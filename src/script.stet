// Serves one script's connection. The script's setup belongs to this task, so no other script can
// change it.
import shared_state
import tasks
import server/listener { Connection }
import ./bench { Answer, Bench, HoldLength, Purpose, Refusal, Shared, Ticket, answered }
import ./catalog { Catalog }
import ./setup { Setup, max_settings }

const max_line_size = 16 << 10           // This is enough to name every setting at once.
const max_remembered = 2 * max_settings  // This leaves room for misspelled names.

pub const options: listener.Options = listener.Options {
  // A script may pause for hours, and still expects its settings to be there.
  idle_timeout: forever,
  read_timeout: 60s,
  memory_per_connection: 64 << 10,
  shutdown_timeout: 5s,
  limits: tasks.Limits { cpu: :per_slice(10s), memory: 8 << 20 },
}

// What's remembered of one script, for as long as it's connected.
type Script {
  wanted: Setup = Setup(),
  series: Series = :released,
  last_ticket: Ticket? = none,  // This is how the turns know that the same script has asked again.
}

// What came of the script's last `hold`, unless it has sent `release` since. A hold that was
// granted may have ended, which only the Bench knows.
type Series = released | refused | granted(Place)

type Command = set(Setup) | reset | show | show_table | measure | hold(HoldLength) | release

fn parse_command(line: [u8]) -> Command? {
  words = (try line.utf8()).words().list()
  match words {
    ["set", _, ..] => :set(try setup.parse(words[1..]))
    ["reset"] => :reset
    ["show"] => :show
    ["table"] => :show_table
    ["measure"] => :measure
    ["hold", ms] => :hold(try parse_length(ms))
    ["release"] => :release
    else => none
  }
}

// A number that's too large to store is still a length, and is refused as too long.
fn parse_length(text: Str) -> HoldLength? {
  HoldLength.of(Duration.from_ms(try text.parse_size_clamped()))
}

// ## The connection

// The value in the latest `set` that named this setting, unless a `reset` has come since.
spec fn last_asked(commands: [CallOf<parse_command>], setting: Text) -> Text? {
  latest = commands.last() else return none
  match latest.result {
    some(some(:reset)) => none
    some(some(:set(changes))) if changes.has(setting) => changes.get(setting)
    else => last_asked(commands[..commands.size - 1], setting)
  }
}

spec fn is_as_asked(wanted: Setup) -> Bool {
  every setting: Text {
    if last_asked(parse_command.calls, setting) is some(value) { wanted.get(setting) == value }
  }
}

spec fn is_a_default(setting: Text, value: Text) -> Bool {
  any current_catalog returned some(met) {
    met.settings.get(setting) is some(known) and known.values[0] == value
  }
}

spec fn has_only_own_values(wanted: Setup) -> Bool {
  every setting: Text {
    if wanted.get(setting) is some(value) {
      last_asked(parse_command.calls, setting) == value or is_a_default(setting, value)
    }
  }
}

spec fn has_every_setting_met(wanted: Setup) -> Bool {
  every current_catalog returned found {
    if found is some(met) {
      every name, _ in met.settings { wanted.has(name) }
    }
  }
}

spec fn was_changed(setting: Text) -> Bool {
  any parse_command returned some(command) {
    command is :reset or (command is :set(changes) and changes.has(setting))
  }
}

spec fn has_stayed_put(wanted: Setup) -> Bool {
  after Bench.submit(wanted: earlier) returned _ {
    every setting: Text {
      if earlier.has(setting) {
        wanted.get(setting) == earlier.get(setting) or was_changed(setting)
      }
    }
  }
}

// Whether there has been a `hold`, with no `release` since.
spec fn is_in_series(commands: [CallOf<parse_command>]) -> Bool {
  latest = commands.last() else return false
  match latest.result {
    some(some(:hold(_))) => true
    some(some(:release)) => false
    else => is_in_series(commands[..commands.size - 1])
  }
}

spec fn is_own_hold(ticket: Ticket) -> Bool {
  any Bench.submit(purpose: asked) returned own { asked is :hold(_) and own == ticket }
}

pub fn handle_connection(edit connection: Connection, max_hold: Duration) {
  // A request has each value that this script last asked for.
  claim before Bench.submit(wanted: requested) { is_as_asked(requested) }

  // Its other values are defaults, so none comes from another script or from before a `reset`.
  claim before Bench.submit(wanted: requested) { has_only_own_values(requested) }

  // From one request to the next, a setting only changes by this script's own command.
  claim before Bench.submit(wanted: requested) { has_stayed_put(requested) }

  // Between a `hold` and a `release`, a measurement is only asked for in this script's own hold.
  // A hold is for as long as the script said, and within the most that's allowed.
  claim before Bench.submit(purpose: purpose) {
    match purpose {
      :measure => not is_in_series(parse_command.calls)
      :measure_in(ticket) => is_in_series(parse_command.calls) and is_own_hold(ticket)
      :hold(length) =>
        length <= max_hold and last parse_command returned some(:hold(asked)) and asked == length
    }
  }

  // Nothing is read after a line that can't be followed.
  claim before Connection.read_line { parse_command never returned none }

  // Each command gets one reply before the next is read, and a measurement's is its own answer.
  claim before Connection.read_line { Connection.send.calls.size == parse_command.calls.size }
  claim before Connection.send(_, bytes) {
    if last parse_command returned some(:measure) {
      last Script.measure returned text and bytes == "{text}\n"
    }
  }

  claim before Connection.send(_, bytes) {
    if last parse_command returned some(:hold(_)) {
      last Script.hold returned text and bytes == "{text}\n"
    }
  }

  var script = Script {}
  loop {
    invariant is_as_asked(script.wanted)
    invariant has_only_own_values(script.wanted)
    invariant has_stayed_put(script.wanted)
    invariant (script.series is not :released) == is_in_series(parse_command.calls)
    invariant if script.series is :granted(held) { is_own_hold(held.ticket) }
    invariant Connection.send.calls.size == parse_command.calls.size

    connection.mark_idle()
    line = connection.read_line(max_line_size)
    if line.trim().is_empty() { continue }

    // A line that can't be followed closes the connection. It may have been meant to change a
    // setting, and a measurement that was sent behind it would then be taken under the wrong one.
    command = parse_command(line) else return connection.send("error bad-command\n")
    reply = script.respond(edit connection, command, max_hold)
      else return connection.send("error too-many-settings\n")
    connection.send("{reply}\n")
  }
}

// ## One command

// The value that a command leaves a setting with, before any default is filled in.
spec fn value_after(command: Command, wanted: Setup, setting: Text) -> Text? {
  match command {
    :reset => none
    :set(changes) => changes.get(setting) else wanted.get(setting)
    :show | :show_table | :measure | :hold(_) | :release => wanted.get(setting)
  }
}

// Returns the reply, or none if the script has named too many settings.
fn Script.respond(
  edit self,
  edit connection: Connection,
  command: Command,
  max_hold: Duration,
) -> Text? {
  claim if succeeds {
    every setting: Text {
      if value_after(command, old @wanted, setting) is some(value) {
        @wanted.get(setting) == value
      } else if @wanted.get(setting) is some(value) {
        is_a_default(setting, value)
      }
    }
  }

  // A command that meets a table settles each of its settings, so no later table's default can.
  claim if succeeds { has_every_setting_met(@wanted) }

  claim if succeeds {
    every Bench.submit(wanted: requested) returned _ { identical(requested, @wanted) }
  }

  claim if succeeds {
    match command {
      :hold(_) => @series is not :released
      :release => @series is :released
      else => (@series is :released) == (old @series is :released)
    }
  }

  match command {
    :set(changes) => {
      setup.update(edit @wanted, changes)
      if @wanted.size > max_remembered { return none }
    }
    :reset => @wanted = Setup()
    :release => @series = :released
    :measure | :hold(_) => connection.flush()  // The table may change during this wait.
    :show | :show_table => {}
  }

  // Every command meets the table. Its defaults are copied into the script's setup, so that they
  // stay put even if the instrument comes back with different ones.
  current = current_catalog()
  if current is some(met) { met.fill_defaults(edit @wanted) }

  match command {
    :set(_) | :reset => acknowledge(current, @wanted)
    :release => "ok"
    :measure => @measure(edit connection)
    :hold(length) => @hold(edit connection, length, max_hold)
    :show => setup.format("setup", @wanted)
    :show_table => describe_table(current)
  }
}

// Returns none if there's no instrument.
fn current_catalog() -> Frozen<Catalog>? { shared_state.read(Shared, state => state.catalog) }

fn acknowledge(current: Frozen<Catalog>?, wanted: Setup) -> Text {
  rules = current else return "warning no-instrument"
  if rules.problem(wanted) is some(problem) { "warning {problem.describe()}" } else { "ok" }
}

fn describe_table(current: Frozen<Catalog>?) -> Text {
  lines = (current else return "error no-instrument").lines()
  var text = "table {lines.size}"
  for line in lines { text.add("\n{line}") }

  text
}

// ## Measuring and holding

// However the connection ends, this is dropped. That takes the request out of the line, or ends the
// hold that it was given.
unique type Place { ticket: Ticket } cleanup leave(ticket)

fn leave(ticket: Ticket) {
  shared_state.change(Shared, (state, tx) => {
    state.end_hold(edit tx, ticket)
    state.forget(ticket)
  })
}

fn Script.measure(edit self, edit connection: Connection) -> Text {
  // A script looks at no ticket but its own, and clears it once it's answered.
  claim before Bench.answer_for(_, ticket) { is_own(ticket) }
  claim if succeeds {
    not describe called or last Bench.forget(_, cleared) returned _ and is_own(cleared)
  }

  // It's told the answer that was found there.
  claim before describe(answer) {
    last Bench.answer_for returned some(found) and found == answer
  }

  claim if succeeds {
    (last describe returned text and text == result)
      or ((old @series is :refused or Bench.submit failed _) and result.starts_with("error "))
  }

  purpose: Purpose = match @series {
    :released => :measure
    :refused => return describe_refusal(:not_held)
    :granted(held) => :measure_in(held.ticket)
  }

  place = @join_line(purpose) catch refusal { return describe_refusal(refusal) }

  describe(await_answer(edit connection, place))
}

fn Script.hold(
  edit self,
  edit connection: Connection,
  length: HoldLength,
  max_hold: Duration,
) -> Text {
  claim before Bench.answer_for(_, ticket) { is_own(ticket) }

  // It's only told `held` if that's the answer that was found there.
  claim if succeeds and result == "held" { last Bench.answer_for returned some(:served(:ready)) }

  if @series is :granted(held) and is_holding(held) { return "error already-held" }
  @series = :refused
  if length > max_hold { return "error hold-too-long" }
  place = @join_line(:hold(length)) catch refusal { return describe_refusal(refusal) }

  answer = await_answer(edit connection, place)
  if answer is :served(:ready) { @series = :granted(place) }
  describe(answer)
}

fn is_holding(place: Place) -> Bool {
  shared_state.read(Shared, state => state.is_held_by(place.ticket, Clock.monotonic()))
}

spec fn is_own(ticket: Ticket) -> Bool { last Bench.submit returned own and own == ticket }

fn Script.join_line(edit self, purpose: Purpose) -> Place {
  claim before Bench.submit(wanted: requested, now: asked_at) {
    identical(requested, old @wanted) and last Clock.monotonic returned time and time == asked_at
  }

  ticket = shared_state.change(
    Shared,
    (state, tx) => state.submit(edit tx, @wanted, purpose, @last_ticket, Clock.monotonic()),
  )
  @last_ticket = ticket
  Place { ticket }
}

fn await_answer(edit connection: Connection, place: Place) -> Answer {
  ticket = place.ticket
  loop {
    if find_answer(ticket) is some(answer) { return answer }

    // A script that has closed its sending side may still be reading, so it keeps its place.
    _ = connection.wait_for(answered.derive(ticket), forever, () => find_answer(ticket) is not none)
  }
}

fn find_answer(ticket: Ticket) -> Answer? {
  shared_state.read(Shared, state => state.answer_for(ticket))
}

fn describe(answer: Answer) -> Text {
  claim if answer is :served(:measured(:reading(text))) {
    result == "reading {text}"
  } else if answer is :served(:ready) {
    result == "held"
  } else {
    result.starts_with("error ")
  }

  match answer {
    :served(:measured(:reading(text))) => "reading {text}"
    :served(:measured(:failed(reason))) => "error failed {reason}".trim_end()
    :served(:measured(:too_long)) => "error failed too-long"
    :served(:ready) => "held"
    :served(:rejected(step, reason)) => {
      "error rejected {step.setting}={step.value} {reason}".trim_end()
    }
    :no_route(:unreachable) => "error unreachable"
    :no_route(:too_hard) => "error too-hard"
    :instrument_lost => "error instrument-lost"
    :not_held => "error not-held"
  }
}

fn describe_refusal(refusal: Refusal) -> Text {
  match refusal {
    :not_held => "error not-held"
    :no_instrument => "error no-instrument"
    :unfit(problem) => "error {problem.describe()}"
  }
}
