// Runs, which propose, sign and destroy many disposals at once. Each of those is one of the run's
// items.

import error
import json { Json }
import time
import server/saved_state { Tx }
import server/store
import ./access { Roster }
import ./catalog { RecordId, Title }
import ./disposals { DisposalId, Step }
import ./history { Stamp }
import ./history_checks
import ./specs/advanced { is_advanced }
import ./specs/integrity { is_valid }
import ./specs/proposed { are_items_added, are_items_told }
import ./state { State }
import ./survey

pub type RunId = Text

// A run is never edited, so its counts are as at the proposal. Its items are the disposals that
// name it.
pub data Run { name: Title, within: RecordId, proposed: Stamp, record_count: Int, left_out: Int }

pub type Runs = store.Table<RunId, Run>

pub fn find(state: State, id: Str) -> Run {
  state.runs.get(id) else fail error.not_found("There's no such run.")
}

pub fn propose(edit state: State, edit tx: Tx, name: Title, within: Str) -> RunId {
  lineage = catalog.find_kept(state, within).lineage
  survey.Choice { items, record_count, left_out } = survey.choose(state, lineage, time.date(tx.now))
  if items.is_empty() {
    fail error.conflict(
      "Nothing on or inside the record can be proposed now.",
      code: "nothing_to_propose",
    )
  }

  id = tx.new_id()
  state.runs.insert(id, Run { name, within, proposed: history.stamp(tx), record_count, left_out })
  history.add(edit state, tx, :run_proposed(history.RunProposed { run: id, name, within }))
  propose_items(edit state, edit tx, id, items, top: lineage[0])
  id
}

// `top` is the top-level record that they're all within, whose open disposals are limited.
fn propose_items(edit state: State, edit tx: Tx, run: Str, records: [RecordId], top: Str) {
  spec stamp = history.stamp(old tx)
  claim history.stamp(tx) == stamp
  claim if succeeds { are_items_added(old state, state, stamp, run, top) }
  claim if succeeds { are_items_told(old state, state, stamp) }
  claim if succeeds { history_checks.records_disposals(old state, state) }
  claim if succeeds and is_valid(old state) { is_valid(state) }

  for record in records {
    invariant are_items_added(old state, state, stamp, run, top)
    invariant are_items_told(old state, state, stamp)
    invariant history_checks.records_disposals(old state, state)

    if catalog.find(state, record).lineage[0] != top {
      panic("a run is within one top-level record")
    }

    _ = disposals.propose(edit state, edit tx, record, run)
  }
}

// What became of a run's open items. Those that were skipped are counted by their refusals.
pub data Tally is Json { done: Int = 0, skipped: Map<Text, Int> = Map() }

// Takes the step on each open item that accepts it.
pub fn advance(edit state: State, tx: Tx, id: Str, step: Step, roster: Roster) -> Tally {
  claim if succeeds { is_advanced(old state, state, history.stamp(tx), roster) }
  claim if succeeds { state.history.size() > (old state).history.size() }

  _ = find(state, id)
  items = state.disposals.all_with_key(it => it.run, id).keys()
  var tally = Tally {}, first_refusal: error.Error? = none
  for at, item in items {
    invariant is_advanced(old state, state, history.stamp(tx), roster)
    invariant every later in at..items.size {
      identical(state.disposals.row(items[later]), (old state).disposals.row(items[later]))
    }

    spec earlier = state
    disposals.advance(edit state, tx, item, step, roster) catch refusal {
      tally.skipped.increment(refusal.client_code())
      if first_refusal is none { first_refusal = refusal }
      continue
    }

    proof advanced.steps_add_up(old state, earlier, state, history.stamp(tx), roster)
    tally.done += 1
  }

  if tally.done == 0 {
    fail first_refusal else error.conflict("None of the run's items is open.", code: "closed")
  }

  tally
}
