// The tests behind `State.rules`. Each compares the State before a change with the one after it,
// and reads only around the rows that changed.

import time
import ./access { Duty, Roster, person_key }
import ./catalog { Lineage, Record }
import ./disposals { Disposal }
import ./history { RecordRetitled, Stamp }
import ./holds { Hold }
import ./schedule
import ./state { State }

// ## Duties

// Whether someone with this role could have changed every table that differs, apart from the
// history.
pub fn is_within_role(before: State, after: State, role: Int) -> Bool {
  // A new table won't compile until it's listed here.
  State {
    records: _,
    retention_rules: _,
    own_rules: _,
    events: _,
    holds: _,
    disposals: _,
    runs: _,
    history: _,
  } = after

  is_archivist = Duty.archivist.is_in(role)
  after.records.all_changes(before.records, (_, _, _) => is_archivist)
    and after.retention_rules.all_changes(before.retention_rules, (_, _, _) => is_archivist)
    and after.own_rules.all_changes(before.own_rules, (_, _, _) => is_archivist)
    and after.events.all_changes(before.events, (_, _, _) => is_archivist)
    and after.runs.all_changes(before.runs, (_, _, _) => is_archivist)
    and after.holds.all_changes(before.holds, (_, _, _) => Duty.legal.is_in(role))
    and after.disposals.all_changes(
      before.disposals,
      (_, was, now) => duty_for(was, now).is_in(role),
    )
}

fn duty_for(was: Disposal?, now: Disposal?) -> Duty {
  is_signed = was is some(open) and now is some(next) and next.approvals != open.approvals
  if is_signed or now?.ending?.outcome == :rejected { :approver } else { :archivist }
}

// ## The history

pub fn history_only_grows(before: State, after: State, stamp: Stamp) -> Bool {
  after.history.all_changes(before.history, (_, was, now) => was is none and now?.stamp == stamp)
}

// ## The catalog

pub fn records_stay(before: State, after: State) -> Bool {
  after.records.all_changes(before.records, (_, was, now) => {
    now is not none and was?.destroyed_by is none
  })
}

// Any other action would need an entry of its own, so a change that corrects a title does no more
// than void disposals.
pub fn titles_change_alone(before: State, after: State) -> Bool {
  first = before.history.size() + 1
  after.records.all_changes(before.records, (record, was, now) => {
    from = was?.title else return true
    to = now?.title else return true
    from == to
      or (not before.history.has(first)
        and after.history.get(first) is some(entry)
        and entry.action == :record_retitled(RecordRetitled { record, from, to })
        and after.history.all_changes(before.history, (number, _, added) => {
          number == first or added?.action is some(:disposal_voided(_))
        }))
  })
}

pub fn destroyed_keep_their_terms(before: State, after: State) -> Bool {
  after.own_rules.all_changes(before.own_rules, (id, _, _) => not is_destroyed(after, id))
    and after.events.all_changes(before.events, ((id, _), _, _) => not is_destroyed(after, id))
}

fn is_destroyed(state: State, id: Str) -> Bool { state.records.get(id)?.destroyed_by is not none }

// Whatever asks what's above or within a record relies on this.
pub fn lineages_agree(before: State, after: State) -> Bool {
  after.records.all_changes(before.records, (id, was, now) => {
    record = now else return true
    was?.lineage == record.lineage
      or (follows_parent(after, id, record) and children_follow(after, id))
  })
}

fn follows_parent(state: State, id: Str, record: Record) -> Bool {
  parent_id = record.parent() else return record.lineage == [id]
  state.records.get(parent_id) is some(parent)
    and parent.destroyed_by is none
    and record.lineage == parent.lineage + [id]
}

fn children_follow(state: State, id: Str) -> Bool {
  children = state.records.all_with_key(it => it.parent, id)
  children.all(child => follows_parent(state, child.key(), child.value()))
}

// Whether the catalog has a record with just this lineage, which hasn't been destroyed.
pub fn is_kept_at(state: State, lineage: Lineage) -> Bool {
  state.records.get(catalog.id_of(lineage)) is some(record)
    and record.destroyed_by is none
    and record.lineage == lineage
}

pub fn retention_rules_stay(before: State, after: State) -> Bool {
  after.retention_rules.all_old_rows(before.retention_rules, _ => false)
}

// An older release saved earlier dates, and those may stay.
pub fn new_events_are_from_1000(before: State, after: State) -> Bool {
  after.events.all_new_values(before.events, date => date, date => date.year >= 1000)
}

// ## Holds

pub fn holds_are_only_lifted(before: State, after: State, stamp: Stamp) -> Bool {
  after.holds.all_changes(before.holds, (_, was, now) => {
    hold = now else return false
    match was {
      none => hold.placed == stamp and hold.lifted is none
      some(placed) => placed.lifted is none and hold == Hold { ..placed, lifted: stamp }
    }
  })
}

pub fn holds_match_catalog(before: State, after: State) -> Bool {
  after.holds.all_new_values(
    before.holds,
    hold => hold.lineage,
    lineage => is_kept_at(after, lineage),
  )
}

pub fn held_records_stay_put(before: State, after: State) -> Bool {
  after.records.all_changes(before.records, (_, was, now) => {
    record = was else return true
    now?.parent() == record.parent() or not holds.is_held(before, record.lineage)
  })
}

// ## Disposals

pub fn disposals_go_in_order(before: State, after: State, stamp: Stamp) -> Bool {
  after.disposals.all_changes(before.disposals, (_, was, now) => {
    disposal = now else return false
    open = was
      else return disposal.proposed == stamp
        and disposal.approvals.is_empty()
        and disposal.ending is none

    open.ending is none
      and (disposal == Disposal { ..open, approvals: open.approvals + [stamp] }
        or (disposal.ending?.stamp == stamp
          and disposal == Disposal { ..open, ending: disposal.ending }))
  })
}

// A name that has left the tokens file may be in it again as another, or have been a thief's.
pub fn signers_are_listed(before: State, after: State, roster: Roster) -> Bool {
  after.disposals.all_changes(before.disposals, (_, was, now) => {
    open = was else return true
    if now?.approvals == open.approvals and now?.ending?.outcome != :destroyed { return true }
    roster.has(open.proposed.by) and open.approvals.all(approval => roster.has(approval.by))
  })
}

// `records_stay_as_proposed` finds open disposals by their lineages, and approvers go by the count.
pub fn proposals_match_catalog(before: State, after: State) -> Bool {
  after.disposals.all_changes(before.disposals, (_, was, now) => {
    if was is not none { return true }
    disposal = now else return true
    is_kept_at(after, disposal.lineage)
      and disposal.record_count
        == after.records.count_by(it => it.within, catalog.id_of(disposal.lineage))
  })
}

pub fn proposals_are_apart(before: State, after: State) -> Bool {
  after.disposals.all_new_values(
    before.disposals,
    disposal => disposal.lineage,
    lineage => count_open_around(after, lineage) == 1,
  )
}

// A disposal's lineage never changes, so only a new one can add to what's within a record.
pub fn proposals_can_be_voided(before: State, after: State) -> Bool {
  after.disposals.all_new_values(
    before.disposals,
    disposal => disposal.lineage,
    lineage => after.disposals.count_by(it => it.within, lineage[0]) <= catalog.max_batch,
  )
}

pub fn records_stay_as_proposed(before: State, after: State) -> Bool {
  // What's inside a moved record keeps its parent, and is covered by the test of that record.
  same_records = after.records.all_changes(before.records, (_, was, now) => {
    record = now else return true
    if was is some(earlier) {
      if earlier.parent() == record.parent() and earlier.title == record.title { return true }
      if is_proposed(after, earlier) { return false }
    }

    not is_proposed(after, record)
  })

  same_rules = after.own_rules.all_changes(before.own_rules, (id, _, _) => {
    after.records.get(id) is some(record) and not is_proposed(after, record)
  })

  same_events = after.events.all_changes(before.events, ((id, _), _, _) => {
    after.records.get(id) is some(record) and not is_proposed(after, record)
  })

  same_records and same_rules and same_events
}

fn is_proposed(state: State, record: Record) -> Bool {
  count_open_around(state, record.lineage) > 0
}

// The number of open disposals on, above or within a record.
fn count_open_around(state: State, lineage: Lineage) -> Int {
  state.disposals.count_by(it => it.within, catalog.id_of(lineage))
    + lineage[..lineage.size - 1].sum(id => state.disposals.count_by(it => it.on, id))
}

pub fn voids_only_disturbed(before: State, after: State) -> Bool {
  places = disturbed_places(before, after)
  after.disposals.all_changes(before.disposals, (_, _, now) => {
    disposal = now else return true
    disposal.ending?.outcome != :voided
      or places.any(place => catalog.overlap(place, disposal.lineage))
  })
}

// Where the change files or moves a record, takes one from, or edits a title, a rule or an event.
fn disturbed_places(before: State, after: State) -> List<Lineage> {
  var ids = List<Text>()
  _ = after.records.all_changes(before.records, (id, was, now) => {
    if was is none or was?.parent() != now?.parent() or was?.title != now?.title { ids.push(id) }
    true
  })

  _ = after.own_rules.all_changes(before.own_rules, (id, _, _) => {
    ids.push(id)
    true
  })

  _ = after.events.all_changes(before.events, ((id, _), _, _) => {
    ids.push(id)
    true
  })

  ids.filter_map(id => before.records.get(id)?.lineage)
    + ids.filter_map(id => after.records.get(id)?.lineage)
}

// ## Runs

pub fn runs_stay_as_proposed(before: State, after: State, stamp: Stamp) -> Bool {
  after.runs.all_changes(before.runs, (_, was, now) => was is none and now?.proposed == stamp)
}

pub fn nothing_joins_a_run(before: State, after: State) -> Bool {
  after.disposals.all_changes(before.disposals, (_, was, now) => {
    run = now?.run else return true
    was?.run == run or (after.runs.has(run) and not before.runs.has(run))
  })
}

// ## Destruction

// Whether each record that the change destroys passes `test`, along with its disposal's id.
inline fn all_destroyed(before: State, after: State, test: fn(Record, Str) -> Bool) -> Bool {
  after.records.all_changes(before.records, (_, _, now) => {
    record = now else return true
    test(record, record.destroyed_by else return true)
  })
}

// The tests below go by a record as it is afterward, so it mustn't be moved on its way out.
pub fn destroys_in_place(before: State, after: State) -> Bool {
  after.records.all_changes(before.records, (_, was, now) => {
    record = now else return true
    record.destroyed_by is none or was == Record { ..record, destroyed_by: none }
  })
}

pub fn destroys_only_due(before: State, after: State, now: Moment) -> Bool {
  today = time.date(now)
  all_destroyed(before, after, (record, _) => schedule.is_due(before, record.lineage, today))
}

pub fn destroys_only_approved(before: State, after: State) -> Bool {
  all_destroyed(before, after, (record, id) => {
    before.disposals.get(id) is some(disposal)
      and disposal.ending is none
      and record.lineage.has(catalog.id_of(disposal.lineage))
      and has_two_other_approvers(disposal)
  })
}

fn has_two_other_approvers(disposal: Disposal) -> Bool {
  proposer = person_key(disposal.proposed.by)
  disposal.approvals.any(first => disposal.approvals.any(second => {
    (one, other) = (person_key(first.by), person_key(second.by))
    one != other and one != proposer and other != proposer
  }))
}

pub fn destroys_nothing_held(before: State, after: State) -> Bool {
  all_destroyed(before, after, (record, _) => not holds.is_held(before, record.lineage))
}

pub fn destroys_contents_too(before: State, after: State) -> Bool {
  all_destroyed(before, after, (record, _) => {
    after.records.count_by(it => it.within, catalog.id_of(record.lineage)) == 0
  })
}

pub fn destruction_ends_its_disposal(before: State, after: State) -> Bool {
  all_destroyed(before, after, (_, id) => after.disposals.get(id)?.ending?.outcome == :destroyed)
}

// This looks at the outermost record, and `destroys_contents_too` at the rest.
pub fn ending_destroys_its_record(before: State, after: State) -> Bool {
  after.disposals.all_changes(before.disposals, (id, _, now) => {
    disposal = now else return true
    disposal.ending?.outcome != :destroyed
      or after.records.get(catalog.id_of(disposal.lineage))?.destroyed_by == id
  })
}
