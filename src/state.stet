// What's saved on disk.
import server/saved_state
import server/store
import ./tour { Tour, is_on_route, leaves_nobody_behind, rides_safely }

// The tour is saved whole, since its rules span all of it and its size is limited.
pub type State { pub tour: Tour = Tour() }

pub State is store.Tables

pub const database = saved_state.Database<State>.new()

pub State is saved_state.Stored {
  // Tour's claims are about its methods. These are proved of every change that's saved, even one
  // that replaces the whole tour, and they cost nothing as the server runs.
  fn rules(before: State, after: State, edit _tx: saved_state.Tx) {
    proved require leaves_nobody_behind(before.tour, after.tour)
    proved require if rides_safely(before.tour) { rides_safely(after.tour) }
    proved require if is_on_route(before.tour) { is_on_route(after.tour) }
  }
}

pub proof fn new_state_keeps_the_rules() {
  claim rides_safely(State {}.tour) and is_on_route(State {}.tour)
}
