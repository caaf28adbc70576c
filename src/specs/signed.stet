// What it means that what's destroyed is what the approvers signed for. `State.rules` proves each
// of these of every change. Together they take a disposal's records from its proposal to its end.

part proofs/signed

import ../catalog { Lineage, RecordId, Records }
import ../disposals { DisposalId, Disposals }
import ../retention { Trigger }
import ../state { State }
import ./integrity { is_place, is_tree, is_valid, is_within, overlap, place_of, proposed_place }

// The change disturbs no disposal that it leaves open.
pub spec fn open_disposals_stand(before: State, after: State) -> Bool {
  every id: DisposalId {
    if proposed_place(after.disposals, id) is some(place) {
      is_undisturbed(before, after, place[place.size - 1])
    }
  }
}

// The same records are within `outer`, in the same places, and under the same titles, rules and
// events.
pub spec fn is_undisturbed(before: State, after: State, outer: RecordId) -> Bool {
  every id: RecordId {
    if is_within(before.records, id, outer) or is_within(after.records, id, outer) {
      place_of(before.records, id) is some(place)
        and place_of(after.records, id) == some(place)
        and every container in place { has_same_terms(before, after, container) }
    }
  }
}

// The record's title, and its own rule and events, are unchanged.
pub spec fn has_same_terms(before: State, after: State, id: RecordId) -> Bool {
  after.records.row(id)?.title == before.records.row(id)?.title
    and after.own_rules.contents().get(id) == before.own_rules.contents().get(id)
    and every trigger: Trigger {
      after.events.contents().get((id, trigger)) == before.events.contents().get((id, trigger))
    }
}

// A record is destroyed under a disposal just if it's within that disposal as it's carried out.
pub spec fn destroys_what_was_signed(before: State, after: State) -> Bool {
  every disposal: DisposalId {
    every id: RecordId {
      spec is_destroyed = place_of(before.records, id) is not none
        and after.records.row(id)?.destroyed_by == some(disposal)
      is_destroyed
        == (proposed_place(before.disposals, disposal) is some(place)
          and after.disposals.row(disposal)?.ending?.outcome == some(:destroyed)
          and is_within(before.records, id, place[place.size - 1]))
    }
  }
}
