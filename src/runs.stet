// Runs, which propose many disposals at once. Each of those is one of the run's items.

import error
import time
import server/saved_state { Tx }
import server/store
import ./catalog { RecordId, Title }
import ./disposals
import ./history { Stamp }
import ./state { State }
import ./survey

pub type RunId = Text

// A run is never edited, so its counts are as at the proposal. Its items are the disposals that
// name it.
pub data Run { name: Title, within: RecordId, proposed: Stamp, record_count: Int, left_out: Int }

pub type Runs = store.Table<RunId, Run>

pub fn find(state: State, id: Str) -> Run {
  state.runs.get(id) else fail error.not_found("There's no such run.")
}

pub fn propose(edit state: State, edit tx: Tx, name: Title, within: Str) -> RunId {
  lineage = catalog.find_kept(state, within).lineage
  survey.Choice { items, record_count, left_out } = survey.choose(state, lineage, time.date(tx.now))
  if items.is_empty() {
    fail error.conflict(
      "Nothing on or inside the record can be proposed now.",
      code: "nothing_to_propose",
    )
  }

  id = tx.new_id()
  state.runs.insert(id, Run { name, within, proposed: history.stamp(tx), record_count, left_out })
  history.add(edit state, tx, :run_proposed(history.RunProposed { run: id, name, within }))
  for record in items { _ = disposals.propose(edit state, edit tx, record, run: id) }
  id
}
