// The stored data, and the rules that every change to it has to pass.

import server/saved_state { Tx }
import server/store
import ./access { Duty }
import ./catalog { Records }

pub type State { pub records: Records = store.Table() }
pub State is store.Tables

pub const database = saved_state.Database<State>.new()

pub State is saved_state.Stored {
  // A change that breaks a rule saves nothing and gets 500. That's for the day that a route has a
  // bug, so the routes still refuse bad requests themselves.
  fn rules(before: State, after: State, edit tx: Tx) {
    // A new table won't compile until it's listed here.
    State { records } = after

    is_catalog_same = records.all_changes(before.records, (_, _, _) => false)
    tx.guard_rule(
      "only an archivist changes the catalog",
      is_catalog_same or Duty.archivist.is_in(tx.role),
    )
  }
}
