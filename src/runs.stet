// Runs, which propose, sign and destroy many disposals at once. Each of those is one of the run's
// items.

import error
import json { Json }
import time
import server/saved_state { Tx }
import server/store
import ./catalog { RecordId, Title }
import ./disposals
import ./history { Reason, Stamp }
import ./state { State }
import ./survey

pub type RunId = Text

// A run is never edited, so its counts are as at the proposal. Its items are the disposals that
// name it.
pub data Run { name: Title, within: RecordId, proposed: Stamp, record_count: Int, left_out: Int }

pub type Runs = store.Table<RunId, Run>

pub fn find(state: State, id: Str) -> Run {
  state.runs.get(id) else fail error.not_found("There's no such run.")
}

pub fn propose(edit state: State, edit tx: Tx, name: Title, within: Str) -> RunId {
  lineage = catalog.find_kept(state, within).lineage
  survey.Choice { items, record_count, left_out } = survey.choose(state, lineage, time.date(tx.now))
  if items.is_empty() {
    fail error.conflict(
      "Nothing on or inside the record can be proposed now.",
      code: "nothing_to_propose",
    )
  }

  id = tx.new_id()
  state.runs.insert(id, Run { name, within, proposed: history.stamp(tx), record_count, left_out })
  history.add(edit state, tx, :run_proposed(history.RunProposed { run: id, name, within }))
  for record in items { _ = disposals.propose(edit state, edit tx, record, run: id) }
  id
}

// What became of a run's open items. Those that were skipped are counted by their refusals.
pub data Tally is Json { done: Int = 0, skipped: Map<Text, Int> = Map() }

pub fn approve(edit state: State, tx: Tx, id: Str) -> Tally {
  for_open_items(edit state, id, (draft, item) => disposals.approve(edit draft, tx, item))
}

pub fn reject(edit state: State, tx: Tx, id: Str, reason: Reason) -> Tally {
  for_open_items(edit state, id, (draft, item) => disposals.reject(edit draft, tx, item, reason))
}

pub fn withdraw(edit state: State, tx: Tx, id: Str, reason: Reason) -> Tally {
  for_open_items(edit state, id, (draft, item) => disposals.withdraw(edit draft, tx, item, reason))
}

pub fn destroy(edit state: State, tx: Tx, id: Str) -> Tally {
  for_open_items(edit state, id, (draft, item) => disposals.destroy(edit draft, tx, item))
}

// Catching a refusal undoes nothing, so `act` has to refuse before it edits.
fn for_open_items(edit state: State, id: Str, act: fn(edit State, Str) fails error.Error) -> Tally {
  _ = find(state, id)
  var tally = Tally {}, first_refusal: error.Error? = none
  for item in state.disposals.all_with_key(it => it.run, id).keys() {
    act(edit state, item) catch refusal {
      tally.skipped.increment(refusal.client_code())
      if first_refusal is none { first_refusal = refusal }
      continue
    }

    tally.done += 1
  }

  if tally.done == 0 {
    fail first_refusal else error.conflict("None of the run's items is open.", code: "closed")
  }

  tally
}
