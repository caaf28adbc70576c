// What it means for the stored lineages, and the history's numbers, to be right. The other proofs
// all go by those, so `State.rules` proves that every change keeps them right.

part proofs/tree

import ../catalog { Lineage, RecordId, Records }
import ../disposals { DisposalId, Disposals }
import ../history { History }
import ../holds { HoldId, Holds }
import ../state { State }

pub spec fn is_valid(state: State) -> Bool {
  is_tree(state.records)
    and holds_are_in_place(state.holds, state.records)
    and disposals_are_in_place(state.disposals, state.records)
    and disposals_are_apart(state.disposals)
    and is_numbered(state.history)
}

pub proof fn new_state_is_valid() { claim is_valid(State {}) }

// ## Records

// The lineage of a record that hasn't been destroyed.
pub spec fn place_of(records: Records, id: RecordId) -> Lineage? {
  record = try records.contents().get(id)
  if record.destroyed_by is none { some(record.lineage) } else { none }
}

// Whether `id` is `outer` or is inside it, and hasn't been destroyed.
pub spec fn is_within(records: Records, id: RecordId, outer: RecordId) -> Bool {
  place_of(records, id) is some(lineage) and lineage.has(outer)
}

pub spec fn is_tree(records: Records) -> Bool {
  opaque
  every id: RecordId { is_in_place(records, id) }
}

// A lineage ends with its own record, and is a path from the top level down to it.
pub spec fn is_in_place(records: Records, id: RecordId) -> Bool {
  if place_of(records, id) is some(lineage) {
    lineage[lineage.size - 1] == id and is_path(records, lineage)
  } else {
    true
  }
}

// Each of these records exists, hasn't been destroyed, and has just those before it as containers.
pub spec fn is_path(records: Records, lineage: [RecordId]) -> Bool {
  every level in 0..lineage.size {
    place_of(records, lineage[level]) is some(outer) and outer == lineage[..level + 1]
  }
}

// ## Holds and disposals

// Whether there's a record with just this lineage, which hasn't been destroyed.
pub spec fn is_place(records: Records, lineage: Lineage) -> Bool {
  place_of(records, lineage[lineage.size - 1]) == some(lineage)
}

// Whether two records are the same, or one is inside the other.
pub spec fn overlap(a: Lineage, b: Lineage) -> Bool { a.has(b[b.size - 1]) or b.has(a[a.size - 1]) }

// Each hold in force has the lineage that its record has now.
pub spec fn holds_are_in_place(holds: Holds, records: Records) -> Bool {
  every id: HoldId {
    if holds.row(id) is some(hold) and hold.lifted is none { is_place(records, hold.lineage) }
  }
}

// Whether no hold in force is on, above or within this place.
pub spec fn is_clear(holds: Holds, place: Lineage) -> Bool {
  every id: HoldId {
    if holds.row(id) is some(hold) and hold.lifted is none { not overlap(hold.lineage, place) }
  }
}

// The lineage that a disposal has, if it's open.
pub spec fn proposed_place(disposals: Disposals, id: DisposalId) -> Lineage? {
  disposal = try disposals.contents().get(id)
  if disposal.ending is none { some(disposal.lineage) } else { none }
}

// Each open disposal has the lineage that its outermost record has now.
pub spec fn disposals_are_in_place(disposals: Disposals, records: Records) -> Bool {
  every id: DisposalId {
    if proposed_place(disposals, id) is some(lineage) { is_place(records, lineage) }
  }
}

// No record is in two open disposals.
pub spec fn disposals_are_apart(disposals: Disposals) -> Bool {
  every one: DisposalId {
    every other: DisposalId {
      if one != other
          and proposed_place(disposals, one) is some(a)
          and proposed_place(disposals, other) is some(b) {
        not overlap(a, b)
      }
    }
  }
}

// ## The history

// Its entries are numbered from 1 with no gaps, so a new one comes after all the others.
pub spec fn is_numbered(history: History) -> Bool {
  every number: Int {
    (history.row(number) is not none) == (1 <= number <= history.size())
  }
}
