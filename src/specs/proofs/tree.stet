// Why filing, destroying and moving each leave the catalog a tree, and why a saved one is.

part of integrity

pub proof fn adding_keeps_tree(
  before: Records,
  after: Records,
  new: RecordId,
  containers: [RecordId],
) {
  require is_tree(before), is_path(before, containers)
  require place_of(before, new) is none
  require place_of(after, new) is some(lineage) and lineage == containers + [new]
  require every id: RecordId { id == new or place_of(after, id) == place_of(before, id) }
  claim is_tree(after)
}

// A container goes only with all of its contents, so what's left still has all of its containers.
pub proof fn destroying_keeps_tree(before: Records, after: Records, outer: RecordId) {
  require is_tree(before)
  require every id: RecordId {
    place_of(after, id) == if is_within(before, id, outer) { none } else { place_of(before, id) }
  }

  claim is_tree(after)
}

// `moved` and what's inside it have `containers` in place of the outermost `depth` of their own.
pub spec fn is_move(
  before: Records,
  after: Records,
  moved: RecordId,
  depth: Int,
  containers: [RecordId],
) -> Bool {
  every id: RecordId {
    if place_of(before, id) is some(was) and was.has(moved) {
      0 <= depth <= was.size
        and place_of(after, id) is some(now)
        and now == containers + was[depth..]
    } else {
      place_of(after, id) == place_of(before, id)
    }
  }
}

// The new containers are outside what moves, so their own lineages stay as they were.
pub proof fn moving_keeps_tree(
  before: Records,
  after: Records,
  moved: RecordId,
  depth: Int,
  containers: [RecordId],
) {
  require is_tree(before), is_path(before, containers), not containers.has(moved)
  require place_of(before, moved) is some(from) and depth == from.size - 1
  require is_move(before, after, moved, depth, containers)
  claim is_tree(after)
}

// No hold and no other open disposal is within what goes, so none is left without its record.
pub proof fn destroying_keeps_valid(
  before: State,
  after: State,
  disposal: DisposalId,
  lineage: Lineage,
) {
  spec outer = lineage[lineage.size - 1]

  require is_valid(before), proposed_place(before.disposals, disposal) == some(lineage)
  require every id: RecordId {
    place_of(after.records, id)
      == if is_within(before.records, id, outer) { none } else { place_of(before.records, id) }
  }

  require identical(after.holds, before.holds), is_numbered(after.history)
  require is_clear(before.holds, lineage)
  require every id: DisposalId {
    proposed_place(after.disposals, id)
      == if id == disposal { none } else { proposed_place(before.disposals, id) }
  }

  claim is_valid(after)

  destroying_keeps_tree(before.records, after.records, outer)
}

// Each record's lineage is its parent's, and then itself.
pub spec fn extends_parent(records: Records, id: RecordId) -> Bool {
  lineage = place_of(records, id) else return true
  lineage[lineage.size - 1] == id
    and (lineage.size == 1
      or (place_of(records, lineage[lineage.size - 2]) is some(parent)
        and parent == lineage[..lineage.size - 1]))
}

// The server tests each record against its parent as it starts, and that's enough.
pub proof fn parents_make_a_tree(records: Records) {
  require every id: RecordId { extends_parent(records, id) }
  claim is_tree(records)

  prove every id: RecordId { is_in_place(records, id) } by { parents_make_a_path(records, id) }
}

proof fn parents_make_a_path(records: Records, id: RecordId) {
  require every other: RecordId { extends_parent(records, other) }
  claim is_in_place(records, id)
  decreases place_of(records, id)?.size else 0

  if place_of(records, id) is some(lineage) and lineage.size > 1 {
    parents_make_a_path(records, lineage[lineage.size - 2])
  }
}
