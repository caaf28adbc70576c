// Why an action on one record disturbs only the disposals that it ends.

part of signed

// None of these open disposals is on, above or within the record.
pub spec fn is_unproposed(disposals: Disposals, records: Records, record: RecordId) -> Bool {
  every id: DisposalId {
    if proposed_place(disposals, id) is some(proposed)
        and place_of(records, record) is some(place) {
      not overlap(proposed, place)
    }
  }
}

// The record is within `outer`, or isn't in the catalog at all.
pub spec fn is_nowhere_else(records: Records, id: RecordId, outer: RecordId) -> Bool {
  place_of(records, id) is none or is_within(records, id, outer)
}

pub proof fn others_stand(before: State, after: State, changed: RecordId) {
  require is_valid(before), is_valid(after)
  require every id: RecordId {
    place_of(after.records, id) == place_of(before.records, id)
      or (is_nowhere_else(before.records, id, changed)
        and is_nowhere_else(after.records, id, changed))
  }

  require every id: RecordId { id == changed or has_same_terms(before, after, id) }
  require every id: DisposalId {
    if proposed_place(after.disposals, id) is some(place) {
      proposed_place(before.disposals, id) == some(place)
    }
  }

  require identical(before, after)
    or (is_unproposed(after.disposals, before.records, changed)
      and is_unproposed(after.disposals, after.records, changed))
  claim open_disposals_stand(before, after)

  prove every id: DisposalId {
    if proposed_place(after.disposals, id) is some(place) {
      is_undisturbed(before, after, place[place.size - 1])
    }
  } by {
    if not identical(before, after) and proposed_place(after.disposals, id) is some(proposed) {
      share_nothing(before.records, proposed, changed)
      share_nothing(after.records, proposed, changed)
    }
  }
}

// Two records have contents in common only if one of them is within the other.
proof fn share_nothing(records: Records, place: Lineage, other: RecordId) {
  require is_tree(records), is_place(records, place)
  require if place_of(records, other) is some(others) { not overlap(place, others) }
  claim every id: RecordId {
    not (is_within(records, id, place[place.size - 1]) and is_within(records, id, other))
  }
}
