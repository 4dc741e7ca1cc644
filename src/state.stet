// The stored data, and the rules that every change to it has to keep.
import json { Json }
import server/saved_state { Tx }
import server/store
import ./fields { Code, Words }

pub data Market is Json { name: Words }

pub type State { pub markets: store.Table<Code, Market> = store.Table() }
pub State is store.Tables

pub const database = saved_state.Database<State>.new()

pub State is saved_state.Stored {
  keeps_members = true

  fn rules(_before: State, after: State, edit _tx: Tx) {
    // A new table won't compile until it's listed here.
    State { markets: _ } = after
  }
}
