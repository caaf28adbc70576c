// Legal holds, and which records they freeze.

import error
import server/saved_state { Tx }
import server/store
import ./catalog { Lineage, RecordId }
import ./history { Reason, Stamp }
import ./specs/integrity
import ./state { State }

pub type HoldId = Text

// `lineage` is the held record's. It stays right while the hold is in force, since a hold stops
// that record and its containers from moving.
pub data Hold { lineage: Lineage, reason: Reason, placed: Stamp, lifted: Stamp? = none }

// These find only the holds that are in force.
pub data HoldIndexes { on: store.Index<RecordId>, within: store.Index<RecordId> }

pub HoldIndexes is store.Indexes<HoldId, Hold> {
  fn add_keys(edit self, _id: HoldId, hold: Hold) {
    claim every id: RecordId {
      @on.has(id)
        == (old @on.has(id) or (hold.lifted is none and id == catalog.id_of(hold.lineage)))
    }

    claim every id: RecordId {
      @within.has(id)
        == (old @within.has(id)
          or (hold.lifted is none and (id == catalog.archive or hold.lineage.has(id))))
    }

    if hold.lifted is not none { return }
    @on.add(catalog.id_of(hold.lineage))
    @within.add(catalog.archive)
    for id in hold.lineage { @within.add(id) }
  }
}

pub type Holds = store.Table<HoldId, Hold, store.InMemory, HoldIndexes>

pub fn find(state: State, id: Str) -> Hold {
  state.holds.get(id) else fail error.not_found("There's no such hold.")
}

// Whether there's a hold on the record, on anything containing it or on anything inside it.
pub fn is_held(state: State, lineage: Lineage) -> Bool {
  claim every id: HoldId {
    if state.holds.row(id) is some(hold) and hold.lifted is none {
      if lineage.has(hold.lineage[hold.lineage.size - 1])
          or hold.lineage.has(lineage[lineage.size - 1]) {
        result
      }
    }
  }

  state.holds.count_by(it => it.within, catalog.id_of(lineage)) > 0
    or lineage.any(id => state.holds.count_by(it => it.on, id) > 0)
}

pub fn refuse_if_held(state: State, lineage: Lineage) {
  claim if succeeds {
    not is_held(state, lineage) and integrity.is_clear(state.holds, lineage)
  }

  if is_held(state, lineage) {
    fail error.conflict("There's a legal hold on, above or within the record.", code: "held")
  }
}

pub fn place(edit state: State, edit tx: Tx, record: Str, reason: Reason) -> HoldId {
  lineage = catalog.find_kept(state, record).lineage
  id = tx.new_id()
  state.holds.insert(id, Hold { lineage, reason, placed: history.stamp(tx) })
  history.add(edit state, tx, :hold_placed(history.HoldNote { hold: id, record, reason }))
  id
}

pub fn lift(edit state: State, tx: Tx, id: Str, reason: Reason) {
  hold = find(state, id)
  if hold.lifted is not none {
    fail error.conflict("It's been lifted already.", code: "lifted")
  }

  state.holds.put(id, Hold { ..hold, lifted: history.stamp(tx) })
  record = catalog.id_of(hold.lineage)
  history.add(edit state, tx, :hold_lifted(history.HoldNote { hold: id, record, reason }))
}
