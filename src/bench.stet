// What the scripts' tasks and the instrument's task share: the table, the line of requests and the
// hold.
import shared_state { SharedState, Table, Tx, Visitor }
import tasks
import ./catalog { Catalog, Problem }
import ./meter { Outcome }
import ./search { NoRoute }
import ./setup { Setup }

pub shared port Shared = SharedState<Bench>

pub const work_changed = tasks.Notify.new()  // For a new request, and the end of a hold.
pub const answered = tasks.Notify.new()      // Derive from it with a ticket.

// Tickets count up, and are never used again, so an answer can't reach the wrong script.
pub type Ticket = Int

pub type HoldLength = Duration where it > 0s

// A hold is known by the ticket of the request for it. A measurement in one is part of its turn.
pub type Purpose = measure | hold(HoldLength) | measure_in(hold: Ticket)

pub data Request {
  ticket: Ticket,
  wanted: Frozen<Setup>,
  asked_at: MonotonicTime,
  purpose: Purpose = :measure,
  follows: Ticket? = none,  // The same script's previous request.
}

// How long this keeps the instrument once it's set up, as far as that's known beforehand.
pub fn Request.hold_time(self) -> Duration {
  match @purpose {
    :hold(length) => length
    :measure | :measure_in(_) => 0s
  }
}

pub type Answer = served(Outcome) | no_route(NoRoute) | instrument_lost | not_held

pub data Hold { ticket: Ticket, ends_at: MonotonicTime }

// A script has at most one request or answer here, besides its hold's, so the listener's slots
// limit the tables.
pub type Bench {
  pub readonly catalog: Frozen<Catalog>? = none,  // The table of the instrument that's connected.
  pub readonly last_ticket: Ticket = 0,
  pub readonly hold: Hold? = none,  // It stays here until it's ended, even if its time is up.
  pub readonly is_stopping: Bool = false,  // The listeners only start to drain a little later.
  waiting: Table<Ticket, Request> = Table(),  // A request stays here during its turn.
  answers: Table<Ticket, Answer> = Table(),
}
  // A ticket that's in use has been given out, and has either its own request or an answer.
  claim every ticket: Ticket {
    if @waiting.get(ticket) is some(request) {
      request.ticket == ticket and ticket <= @last_ticket and not @answers.has(ticket)
    }
  }

  claim every ticket: Ticket {
    if @answers.has(ticket) { ticket <= @last_ticket }
  }

  // A measurement in a hold is only in line while that hold lasts.
  claim every ticket: Ticket {
    if @waiting.get(ticket) is some(request) and request.purpose is :measure_in(own) {
      @hold?.ticket == own
    }
  }

  // A hold is never altered or replaced.
  claim every method { @hold is none or old @hold is none or @hold == old @hold }

  // A request never changes, and once it has left the line, its ticket never comes back.
  claim every method {
    @last_ticket >= old @last_ticket and every ticket: Ticket {
      if @waiting.has(ticket) and ticket <= old @last_ticket {
        identical(@waiting.get(ticket), (old @waiting).get(ticket))
      }
    }
  }

  // Only a request in line can get an answer. So none is replaced, and no ticket gets a second.
  claim every method {
    every ticket: Ticket {
      if @answers.has(ticket) and not (old @waiting).has(ticket) {
        identical(@answers.get(ticket), (old @answers).get(ticket))
      }
    }
  }

// Whether `ticket` has the same request and the same answer in both.
spec fn is_same_at(now: Bench, was: Bench, ticket: Ticket) -> Bool {
  identical(now.waiting.get(ticket), was.waiting.get(ticket))
    and identical(now.answers.get(ticket), was.answers.get(ticket))
}

spec fn others_are_same(now: Bench, was: Bench, changed: Ticket) -> Bool {
  every other: Ticket { other == changed or is_same_at(now, was, other) }
}

fn Bench.visit_tables(edit self, edit visitor: Visitor) {
  @waiting.visit(edit visitor)
  @answers.visit(edit visitor)
}

pub fn new() -> SharedState<Bench> { shared_state.new(Bench {}, Bench.visit_tables) }

// ## For the instrument

// Returns false if there's already an instrument.
pub fn Bench.attach(edit self, take offered: Frozen<Catalog>) -> Bool {
  if @catalog is not none { return false }
  @catalog = offered
  true
}

// No request or hold outlasts the table that it was checked against.
pub fn Bench.detach(edit self, edit tx: Tx) {
  claim @catalog is none and @hold is none
  claim every ticket: Ticket {
    if (old @waiting).has(ticket) {
      @answer_for(ticket) == :instrument_lost
    } else {
      @answer_for(ticket) == (old self).answer_for(ticket)
    }
  }

  @catalog = none
  tickets = tickets_in(@waiting)
  for done, ticket in tickets {
    invariant every other: Ticket {
      if tickets[..done].has(other) {
        @answers.get(other) is some(:instrument_lost)
      } else {
        is_same_at(self, old self, other)
      }
    }

    @answer(edit tx, ticket, :instrument_lost)
  }

  @hold = none
}

pub spec fn is_in_order(line: [Request]) -> Bool {
  every later in 0..line.size {
    every earlier in 0..later { line[earlier].ticket <= line[later].ticket }
  }
}

// The requests that have no answer yet, the oldest first.
pub fn Bench.line(self) -> List<Request> {
  claim is_in_order(result)
  claim every request in result {
    if request.purpose is :measure_in(own) { @hold?.ticket == own }
  }

  claim every request in result { identical(@waiting.get(request.ticket), some(request)) }
  claim every ticket: Ticket {
    if @waiting.has(ticket) {
      any request in result { request.ticket == ticket }
    }
  }

  tickets_in(@waiting).sorted().map(ticket => copy @waiting.at(ticket))
}

fn tickets_in(waiting: Table<Ticket, Request>) -> List<Ticket> {
  claim every ticket in result { waiting.has(ticket) }
  claim every ticket: Ticket {
    if waiting.has(ticket) { result.has(ticket) }
  }

  waiting.keys()
}

// Does nothing if the script has left.
pub fn Bench.answer(edit self, edit tx: Tx, ticket: Ticket, take answer: Answer) {
  claim if (old @waiting).has(ticket) { @answer_for(ticket) == old answer }
  claim others_are_same(self, old self, ticket) and @hold == old @hold

  if not @waiting.has(ticket) { return }
  @waiting.remove(ticket)
  @answers.put(ticket, answer)
  tx.wake_all(answered.derive(ticket))
}

// Whether there's a request that's later than `newest`, `hold` is over before its time, or the
// relay is stopping.
pub fn Bench.has_changed_since(self, newest: Ticket, hold: Hold?) -> Bool {
  @last_ticket > newest or (hold is not none and @hold != hold) or @is_stopping
}

// Whether nobody is waiting or holding, and the relay isn't stopping.
pub fn Bench.is_idle(self) -> Bool {
  claim if result {
    @hold is none and not @is_stopping and every ticket: Ticket { not @waiting.has(ticket) }
  }

  tickets_in(@waiting).is_empty() and @hold is none and not @is_stopping
}

// ## Holds

// Does nothing if the script has left.
pub fn Bench.begin_hold(edit self, ticket: Ticket, now: MonotonicTime) {
  require @hold is none

  // It lasts from now, for as long as was asked.
  claim if (old @waiting).get(ticket) is some(request) and request.purpose is :hold(length) {
    @hold == Hold { ticket, ends_at: now + length }
  } else {
    @hold is none
  }

  if @waiting.get(ticket)?.purpose is some(:hold(length)) {
    @hold = Hold { ticket, ends_at: now + length }
  }
}

pub fn Bench.is_held_by(self, ticket: Ticket, now: MonotonicTime) -> Bool {
  not @is_stopping and @hold is some(current) and current.ticket == ticket and now < current.ends_at
}

// No hold is good after this, though a measurement that's under way can still be finished.
pub fn Bench.stop(edit self, edit tx: Tx) {
  @is_stopping = true
  tx.wake_all(work_changed)
}

spec fn is_settled_at(now: Bench, was: Bench, ticket: Ticket) -> Bool {
  if was.waiting.get(ticket) is some(request) and request.purpose is :measure_in(_) {
    now.answers.get(ticket) is some(:not_held)
  } else {
    is_same_at(now, was, ticket)
  }
}

// Does nothing unless `ticket` is that of the present hold.
pub fn Bench.end_hold(edit self, edit tx: Tx, ticket: Ticket) {
  claim if (old @hold)?.ticket == ticket { @hold is none } else { identical(self, old self) }

  // A measurement in it is refused, and every other request and answer stays as it was.
  claim if (old @hold)?.ticket == ticket {
    every other: Ticket { is_settled_at(self, old self, other) }
  }

  if @hold?.ticket != ticket { return }
  tickets = tickets_in(@waiting)
  for done, other in tickets {
    invariant every any_ticket: Ticket {
      if tickets[..done].has(any_ticket) {
        is_settled_at(self, old self, any_ticket)
      } else {
        is_same_at(self, old self, any_ticket)
      }
    }

    if @waiting.get(other)?.purpose is some(:measure_in(_)) { @answer(edit tx, other, :not_held) }
  }

  @hold = none
  tx.wake_all(work_changed)
}

// ## For the scripts

pub type Refusal = not_held | no_instrument | unfit(Problem)

pub fn Bench.submit(
  edit self,
  edit tx: Tx,
  wanted: Setup,
  purpose: Purpose,
  follows: Ticket?,
  now: MonotonicTime,
) -> Ticket fails Refusal {
  spec is_hold_over = purpose is :measure_in(own)
    and (old @is_stopping
      or not (old @hold is some(held) and held.ticket == own and now < held.ends_at))
  claim if is_hold_over { fails :not_held }
  claim succeeds
    == (not is_hold_over and old @catalog is some(rules) and rules.problem(wanted) is none)

  // The request holds this setup and this time, and its ticket is later than any before it.
  claim if succeeds {
    result > old @last_ticket
      and others_are_same(self, old self, result)
      and @waiting.get(result) is some(request)
      and request.wanted == wanted
      and request.purpose == purpose
      and request.asked_at == now
  } else {
    identical(self, old self)
  }

  if purpose is :measure_in(hold) and not @is_held_by(hold, now) { fail Refusal.not_held }
  current = @catalog else fail Refusal.no_instrument
  if current.problem(wanted) is some(problem) { fail Refusal.unfit(problem) }

  @last_ticket += 1
  @waiting.put(@last_ticket, Request {
    ticket: @last_ticket,
    wanted: Frozen.of(wanted),
    asked_at: now,
    purpose,
    follows,
  })

  tx.wake_all(work_changed)
  @last_ticket
}

pub fn Bench.answer_for(self, ticket: Ticket) -> Answer? { @answers.get(ticket) }

pub fn Bench.forget(edit self, ticket: Ticket) {
  claim not @waiting.has(ticket) and not @answers.has(ticket)
  claim others_are_same(self, old self, ticket)

  @waiting.remove(ticket)
  @answers.remove(ticket)
}
