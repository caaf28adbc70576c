// Why filing, destroying and moving each leave the catalog a tree.

part of integrity

pub proof fn place_is_path(records: Records, id: RecordId) {
  require is_tree(records)
  claim is_in_place(records, id)
}

pub proof fn adding_keeps_tree(
  before: Records,
  after: Records,
  new: RecordId,
  containers: [RecordId],
) {
  require is_tree(before), is_path(before, containers)
  require place_of(before, new) is none
  require place_of(after, new) is some(lineage) and lineage == containers + [new]
  require every id: RecordId { id == new or place_of(after, id) == place_of(before, id) }
  claim is_tree(after)

  prove is_path(after, containers)
  prove is_path(after, containers + [new])
  prove every id: RecordId { is_in_place(after, id) } by { place_is_path(before, id) }
}

pub proof fn destroying_keeps_tree(before: Records, after: Records, outer: RecordId) {
  require is_tree(before)
  require every id: RecordId {
    place_of(after, id) == if is_within(before, id, outer) { none } else { place_of(before, id) }
  }

  claim is_tree(after)

  prove every id: RecordId { is_in_place(after, id) } by {
    place_is_path(before, id)
    if place_of(after, id) is some(lineage) {
      prove every level in 0..lineage.size { not is_within(before, lineage[level], outer) }
    }
  }
}

// `moved` and what's inside it have `containers` in place of the outermost `depth` of their own.
pub spec fn is_move(
  before: Records,
  after: Records,
  moved: RecordId,
  depth: Int,
  containers: [RecordId],
) -> Bool {
  every id: RecordId {
    if place_of(before, id) is some(was) and was.has(moved) {
      0 <= depth <= was.size
        and place_of(after, id) is some(now)
        and now == containers + was[depth..]
    } else {
      place_of(after, id) == place_of(before, id)
    }
  }
}

pub proof fn moving_keeps_tree(
  before: Records,
  after: Records,
  moved: RecordId,
  depth: Int,
  containers: [RecordId],
) {
  require is_tree(before), is_path(before, containers), not containers.has(moved)
  require place_of(before, moved) is some(from) and depth == from.size - 1
  require is_move(before, after, moved, depth, containers)
  claim is_tree(after)

  unmoved_path(before, after, moved, depth, containers, containers)
  prove every id: RecordId { is_in_place(after, id) } by {
    place_is_path(before, id)
    if place_of(before, id) is some(was) {
      if was.has(moved) {
        moved_path(before, after, moved, depth, containers, was)
      } else {
        unmoved_path(before, after, moved, depth, containers, was)
      }
    }
  }
}

proof fn unmoved_path(
  before: Records,
  after: Records,
  moved: RecordId,
  depth: Int,
  containers: [RecordId],
  path: [RecordId],
) {
  require is_move(before, after, moved, depth, containers),
    is_path(before, path),
    not path.has(moved)
  claim is_path(after, path)

  prove every level in 0..path.size { not is_within(before, path[level], moved) }
}

proof fn moved_path(
  before: Records,
  after: Records,
  moved: RecordId,
  depth: Int,
  containers: [RecordId],
  path: [RecordId],
) {
  require is_move(before, after, moved, depth, containers), is_path(before, path), path.has(moved)
  require place_of(before, moved) is some(from) and depth == from.size - 1
  require is_path(after, containers)
  claim 0 <= depth < path.size and is_path(after, containers + path[depth..])

  prove 0 <= depth < path.size and path[depth] == moved

  spec new = containers + path[depth..]
  prove every level in 0..new.size {
    place_of(after, new[level]) is some(outer) and outer == new[..level + 1]
  } by {
    if level >= containers.size {
      spec at = level - containers.size + depth
      prove new[level] == path[at]
      prove place_of(before, path[at]) is some(was)
        and was == path[..at + 1]
        and was[depth] == moved
      prove new[..level + 1] == containers + path[..at + 1][depth..]
    } else {
      prove new[level] == containers[level]
      prove new[..level + 1] == containers[..level + 1]
    }
  }
}

pub proof fn destroying_keeps_valid(
  before: State,
  after: State,
  disposal: DisposalId,
  lineage: Lineage,
) {
  spec outer = lineage[lineage.size - 1]

  require is_valid(before), proposed_place(before.disposals, disposal) == some(lineage)
  require every id: RecordId {
    place_of(after.records, id)
      == if is_within(before.records, id, outer) { none } else { place_of(before.records, id) }
  }

  require identical(after.holds, before.holds)
  require is_clear(before.holds, lineage)
  require every id: DisposalId {
    proposed_place(after.disposals, id)
      == if id == disposal { none } else { proposed_place(before.disposals, id) }
  }

  claim is_valid(after)

  destroying_keeps_tree(before.records, after.records, outer)
}
