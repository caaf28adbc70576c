// Tests the saved data once, as the server starts. Most proofs suppose that the state was valid
// before a change, and nothing else shows that of rows that an older release saved.

import error
import ./catalog { Lineage, RecordId, Records }
import ./disposals { DisposalId }
import ./history { History }
import ./holds { HoldId }
import ./safeguards { is_kept_at }
import ./specs/integrity { is_in_place, is_tree, is_valid, place_of, proposed_place }
import ./state { State }

pub fn refuse_if_invalid(state: State) {
  claim if succeeds { is_valid(state) }

  if not (records_nest(state) and holds_fit(state) and disposals_fit(state)) {
    fail error.other("the saved records, holds and disposals disagree about what's where")
  }

  if not has_no_gaps(state.history) { fail error.other("the saved history has a gap") }
}

fn has_no_gaps(history: History) -> Bool {
  claim if result { integrity.is_numbered(history) }

  for number in 1..history.size() + 1 {
    if not history.has(number) { return false }
  }

  for row in history.all() {
    if not (1 <= row.key() <= history.size()) { return false }
  }

  true
}

fn records_nest(state: State) -> Bool {
  claim if result { is_tree(state.records) } by { integrity.parents_make_a_tree(state.records) }

  for row in state.records.all() {
    record = row.value()
    if record.destroyed_by is not none { continue }
    if catalog.id_of(record.lineage) != row.key() { return false }
    if record.lineage.size > 1
        and not is_kept_at(state, copy record.lineage[..record.lineage.size - 1]) {
      return false
    }
  }

  true
}

fn holds_fit(state: State) -> Bool {
  claim if result { integrity.holds_are_in_place(state.holds, state.records) }

  for row in state.holds.all() {
    hold = row.value()
    if hold.lifted is none and not is_kept_at(state, hold.lineage) { return false }
  }

  true
}

fn disposals_fit(state: State) -> Bool {
  claim if result {
    integrity.disposals_are_in_place(state.disposals, state.records)
  }

  claim if result { integrity.disposals_are_apart(state.disposals) }

  for row in state.disposals.all() {
    disposal = row.value()
    if disposal.ending is not none { continue }
    if not is_kept_at(state, disposal.lineage) { return false }
    if disposals.overlapping(state, disposal.lineage).any(other => other != row.key()) {
      return false
    }
  }

  true
}
