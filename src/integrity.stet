// What it means for the stored lineages to be right. The proofs about holds, periods and approvals
// all go by those, so `State.rules` proves that every change keeps them right.

part proofs/tree

import ./catalog { Lineage, RecordId, Records }
import ./state { State }

pub spec fn is_valid(state: State) -> Bool { is_tree(state.records) }

pub proof fn new_state_is_valid() { claim is_valid(State {}) }

// The lineage of a record that hasn't been destroyed.
pub spec fn place_of(records: Records, id: RecordId) -> Lineage? {
  record = try records.contents().get(id)
  if record.destroyed_by is none { some(record.lineage) } else { none }
}

// Whether `id` is `outer` or is inside it, and hasn't been destroyed.
pub spec fn is_within(records: Records, id: RecordId, outer: RecordId) -> Bool {
  place_of(records, id) is some(lineage) and lineage.has(outer)
}

pub spec fn is_tree(records: Records) -> Bool {
  opaque
  every id: RecordId { is_in_place(records, id) }
}

// A lineage ends with its own record, and is a path from the top level down to it.
pub spec fn is_in_place(records: Records, id: RecordId) -> Bool {
  if place_of(records, id) is some(lineage) {
    lineage[lineage.size - 1] == id and is_path(records, lineage)
  } else {
    true
  }
}

// Each of these records exists, hasn't been destroyed, and has just those before it as containers.
pub spec fn is_path(records: Records, lineage: [RecordId]) -> Bool {
  every level in 0..lineage.size {
    place_of(records, lineage[level]) is some(outer) and outer == lineage[..level + 1]
  }
}
