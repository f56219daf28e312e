// All that the relay saves.
import server/saved_state
import server/store
import ./lines { Lines }

pub type State { pub lines: Lines = Lines.new() }
pub State is store.Tables

pub const database = saved_state.Database<State>.new()

pub fn State.new() -> State { State {} }

pub State is saved_state.Stored {
  fn rules(_before: State, _after: State, edit _tx: saved_state.Tx) {}
}
