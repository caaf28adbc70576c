// What it means to take disposals a step further, whether one or many. `State.rules` sees only the
// start and the end of a request on a run, and its proofs go by this.

part proofs/advanced

import time
import ../access { Roster, person_key }
import ../catalog { RecordId }
import ../disposals { Disposal, DisposalId }
import ../history { Action, Stamp }
import ../history_checks { is_recorded, is_true }
import ../holds
import ../schedule
import ../state { State }
import ./integrity { is_valid, proposed_place }
import ./signed

pub spec fn is_advanced(before: State, after: State, stamp: Stamp, roster: Roster) -> Bool {
  leaves_other_tables(before, after)
    and disposals_advance(before, after, stamp, roster)
    and records_are_destroyed_fairly(before, after, stamp)
    and entries_tell_steps(before, after, stamp)
    and steps_are_recorded(before, after)
    and keeps_what_was_signed(before, after)
}

pub spec fn leaves_other_tables(before: State, after: State) -> Bool {
  identical(after.retention_rules, before.retention_rules)
    and identical(after.own_rules, before.own_rules)
    and identical(after.events, before.events)
    and identical(after.holds, before.holds)
    and identical(after.runs, before.runs)
}

// Each disposal that changes was open, and either gains an approval or ends.
pub spec fn disposals_advance(before: State, after: State, stamp: Stamp, roster: Roster) -> Bool {
  every id: DisposalId {
    identical(after.disposals.row(id), before.disposals.row(id))
      or (before.disposals.row(id) is some(was)
        and was.ending is none
        and after.disposals.row(id) is some(now)
        and is_one_step(was, now, stamp, roster))
  }
}

spec fn is_one_step(was: Disposal, now: Disposal, stamp: Stamp, roster: Roster) -> Bool {
  now.lineage == was.lineage
    and now.record_count == was.record_count
    and now.proposed == was.proposed
    and now.run == was.run
    and if now.ending is some(ending) {
      ending.stamp == stamp
        and now.approvals == was.approvals
        and (ending.outcome != :destroyed
          or (are_signers_listed(was, roster) and is_signed_by_two_others(was)))
    } else {
      now.approvals == was.approvals + [stamp] and are_signers_listed(was, roster)
    }
}

spec fn are_signers_listed(disposal: Disposal, roster: Roster) -> Bool {
  roster.has(disposal.proposed.by)
    and every approval in disposal.approvals { roster.has(approval.by) }
}

pub spec fn is_signed_by_two_others(disposal: Disposal) -> Bool {
  any first in disposal.approvals {
    any second in disposal.approvals {
      person_key(first.by) != person_key(second.by)
        and person_key(first.by) != person_key(disposal.proposed.by)
        and person_key(second.by) != person_key(disposal.proposed.by)
    }
  }
}

// Each record that changes was due and free, and is destroyed as its disposal is carried out.
pub spec fn records_are_destroyed_fairly(before: State, after: State, stamp: Stamp) -> Bool {
  every id: RecordId {
    identical(after.records.row(id), before.records.row(id))
      or (before.records.row(id) is some(was)
        and was.destroyed_by is none
        and after.records.row(id) is some(now)
        and now.title == was.title
        and now.lineage == was.lineage
        and now.destroyed_by is some(disposal)
        and proposed_place(before.disposals, disposal) is some(place)
        and was.lineage.has(place[place.size - 1])
        and after.disposals.row(disposal)?.ending?.outcome == some(:destroyed)
        and schedule.is_due(before, was.lineage, time.date(stamp.at))
        and not holds.is_held(before, was.lineage))
  }
}

pub spec fn entries_tell_steps(before: State, after: State, stamp: Stamp) -> Bool {
  every number: Int {
    identical(after.history.row(number), before.history.row(number))
      or (before.history.row(number) is none
        and after.history.row(number) is some(entry)
        and entry.stamp == stamp
        and is_step(entry.action)
        and is_true(entry.action, before, after))
  }
}

spec fn is_step(action: Action) -> Bool {
  action is :disposal_approved(_)
    | :disposal_rejected(_)
    | :disposal_withdrawn(_)
    | :disposal_carried_out(_)
    | :record_destroyed(_)
}

pub spec fn steps_are_recorded(before: State, after: State) -> Bool {
  after.history.size() >= before.history.size()
    and history_checks.records_disposals(before, after)
    and every id: RecordId {
      identical(after.records.row(id), before.records.row(id))
        or is_recorded(before.history, after.history, :record(id))
    }
}

pub spec fn keeps_what_was_signed(before: State, after: State) -> Bool {
  not is_valid(before)
    or (is_valid(after)
      and signed.open_disposals_stand(before, after)
      and signed.destroys_what_was_signed(before, after))
}
