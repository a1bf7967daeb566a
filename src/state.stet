// What's saved on disk.
import server/saved_state
import server/store
import ./tour { Tour }

// The tour is saved whole, since its rules span all of it and its size is limited.
pub type State { pub tour: Tour = Tour() }

pub State is store.Tables

pub const database = saved_state.Database<State>.new()

pub State is saved_state.Stored {
  // The rules are claims on Tour and its methods, so none is left to check here.
  fn rules(_before: State, _after: State, edit _tx: saved_state.Tx) {}
}
