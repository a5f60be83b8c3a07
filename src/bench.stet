// What the scripts' tasks and the instrument's task share.
import shared_state { SharedState }
import ./catalog { Catalog }

pub shared port Shared = SharedState<Bench>

pub type Bench {
  pub readonly catalog: Frozen<Catalog>? = none,  // The table of the instrument that's connected.
}

pub fn new() -> SharedState<Bench> { shared_state.new(Bench {}) }

// Returns false if there's already an instrument.
pub fn Bench.attach(edit self, take offered: Frozen<Catalog>) -> Bool {
  if @catalog is not none { return false }
  @catalog = offered
  true
}

pub fn Bench.detach(edit self) { @catalog = none }
