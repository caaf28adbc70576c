// What proposing a run's items does, for the proofs of `State.rules`.

import ../catalog
import ../disposals { DisposalId }
import ../history { Stamp }
import ../history_checks
import ../state { State }
import ./integrity { is_valid }

// Each disposal that differs is a new item of the run, and agrees with the catalog.
pub spec fn are_items_added(before: State, after: State, stamp: Stamp, run: Str, top: Str) -> Bool {
  every id: DisposalId {
    identical(after.disposals.row(id), before.disposals.row(id))
      or (before.disposals.row(id) is none
        and after.disposals.row(id) is some(item)
        and item.proposed == stamp
        and item.approvals.is_empty()
        and item.ending is none
        and item.run == run
        and item.lineage[0] == top
        and after.disposals.count_by(it => it.within, top) <= catalog.max_batch
        and item.record_count
          == before.records.count_by(it => it.within, catalog.id_of(item.lineage)))
  }
}

// Each entry that differs is new, and says that one of those was proposed.
pub spec fn are_items_told(before: State, after: State, stamp: Stamp) -> Bool {
  after.history.size() >= before.history.size() and every number: Int {
    identical(after.history.row(number), before.history.row(number))
      or (before.history.row(number) is none
        and after.history.row(number) is some(entry)
        and entry.stamp == stamp
        and entry.action is :disposal_proposed(_)
        and (not is_valid(before) or history_checks.is_true(entry.action, before, after)))
  }
}
