// What the scripts' tasks and the instrument's task share: the table, and the line of requests.
import shared_state { SharedState, Table, Tx, Visitor }
import tasks
import ./catalog { Catalog, Problem }
import ./meter { Outcome }
import ./search { NoRoute }
import ./setup { Setup }

pub shared port Shared = SharedState<Bench>

pub const request_added = tasks.Notify.new()
pub const answered = tasks.Notify.new()  // Derive from it with a ticket.

// Tickets count up, and are never used again, so an answer can't reach the wrong script.
pub type Ticket = Int

pub data Request {
  ticket: Ticket,
  wanted: Frozen<Setup>,
  asked_at: MonotonicTime,
  follows: Ticket? = none,  // The same script's previous request.
}

pub type Answer = served(Outcome) | no_route(NoRoute) | instrument_lost

// A script has at most one request or answer here, so the listener's slots limit the tables.
pub type Bench {
  pub readonly catalog: Frozen<Catalog>? = none,  // The table of the instrument that's connected.
  pub readonly last_ticket: Ticket = 0,
  waiting: Table<Ticket, Request> = Table(),  // A request stays here during its turn.
  answers: Table<Ticket, Answer> = Table(),
}

fn Bench.visit_tables(edit self, edit visitor: Visitor) {
  @waiting.visit(edit visitor)
  @answers.visit(edit visitor)
}

pub fn new() -> SharedState<Bench> { shared_state.new(Bench {}, Bench.visit_tables) }

// ## For the instrument

// Returns false if there's already an instrument.
pub fn Bench.attach(edit self, take offered: Frozen<Catalog>) -> Bool {
  if @catalog is not none { return false }
  @catalog = offered
  true
}

// No request outlasts the table that it was checked against.
pub fn Bench.detach(edit self, edit tx: Tx) {
  @catalog = none
  for ticket in @waiting.keys() { @answer(edit tx, ticket, :instrument_lost) }
}

// The requests that have no answer yet, the oldest first.
pub fn Bench.line(self) -> List<Request> {
  @waiting.keys().sorted().map(ticket => copy @waiting.at(ticket))
}

// Does nothing if the script has left.
pub fn Bench.answer(edit self, edit tx: Tx, ticket: Ticket, take answer: Answer) {
  if not @waiting.has(ticket) { return }
  @waiting.remove(ticket)
  @answers.put(ticket, answer)
  tx.wake_all(answered.derive(ticket))
}

// ## For the scripts

pub type Refusal = no_instrument | unfit(Problem)

pub fn Bench.submit(
  edit self,
  edit tx: Tx,
  wanted: Setup,
  follows: Ticket?,
  now: MonotonicTime,
) -> Ticket fails Refusal {
  current = @catalog else fail Refusal.no_instrument
  if current.problem(wanted) is some(problem) { fail Refusal.unfit(problem) }

  @last_ticket += 1
  @waiting.put(@last_ticket, Request {
    ticket: @last_ticket,
    wanted: Frozen.of(wanted),
    asked_at: now,
    follows,
  })

  tx.wake_all(request_added)
  @last_ticket
}

pub fn Bench.answer_for(self, ticket: Ticket) -> Answer? { @answers.get(ticket) }

pub fn Bench.forget(edit self, ticket: Ticket) {
  @waiting.remove(ticket)
  @answers.remove(ticket)
}
