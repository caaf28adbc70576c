// The stored data, and the rules that every change to it has to pass.

import time
import server/saved_state { Tx }
import server/store
import ./access { Duty }
import ./catalog { Record, Records }
import ./disposals { Disposal, Disposals }
import ./history { History }
import ./holds { Hold, Holds }
import ./retention { OwnRules, Rules }
import ./schedule { Events }

pub type State {
  pub records: Records = store.Table(),
  pub retention_rules: Rules = store.Table(),
  pub own_rules: OwnRules = store.Table(),
  pub events: Events = store.Table(),
  pub holds: Holds = store.Table(),
  pub disposals: Disposals = store.Table(),
  pub history: History = store.Table(),
}

pub State is store.Tables

pub const database = saved_state.Database<State>.new()

pub State is saved_state.Stored {
  // A change that breaks a rule saves nothing and gets 500. That's for the day that a route has a
  // bug, so the routes still refuse bad requests themselves.
  fn rules(before: State, after: State, edit tx: Tx) {
    check_duties(before, after, edit tx)
    check_history(before, after, edit tx)
    check_catalog(before, after, edit tx)
    check_retention(before, after, edit tx)
    check_holds(before, after, edit tx)
    check_disposals(before, after, edit tx)
    check_proposed_records(before, after, edit tx)
    check_destruction(before, after, edit tx)
  }
}

// Whether someone with this role could have changed every table that differs, apart from the
// history.
fn is_within_role(before: State, after: State, role: Int) -> Bool {
  // A new table won't compile until it's listed here.
  State {
    records: _,
    retention_rules: _,
    own_rules: _,
    events: _,
    holds: _,
    disposals: _,
    history: _,
  } = after

  is_archivist = Duty.archivist.is_in(role)
  after.records.all_changes(before.records, (_, _, _) => is_archivist)
    and after.retention_rules.all_changes(before.retention_rules, (_, _, _) => is_archivist)
    and after.own_rules.all_changes(before.own_rules, (_, _, _) => is_archivist)
    and after.events.all_changes(before.events, (_, _, _) => is_archivist)
    and after.holds.all_changes(before.holds, (_, _, _) => Duty.legal.is_in(role))
    and after.disposals.all_changes(
      before.disposals,
      (_, was, now) => duty_for(was, now).is_in(role),
    )
}

fn duty_for(was: Disposal?, now: Disposal?) -> Duty {
  is_signed = was is some(open) and now is some(next) and next.approvals != open.approvals
  if is_signed or now?.ending?.outcome == :rejected { :approver } else { :archivist }
}

fn check_duties(before: State, after: State, edit tx: Tx) {
  tx.guard_rule(
    "a change is made by someone who has the duty",
    is_within_role(before, after, tx.role),
  )
}

fn check_history(before: State, after: State, edit tx: Tx) {
  only_grows = after.history.all_changes(before.history, (_, was, entry) => {
    was is none and entry?.stamp == history.stamp(tx)
  })

  tx.guard_rule("the history only gains entries, in the caller's name", only_grows)

  // Only a change that edits nothing needs no duty.
  is_recorded =
    after.history.size() > before.history.size() or is_within_role(before, after, role: 0)
  tx.guard_rule("every action is in the history", is_recorded)
}

fn check_catalog(before: State, after: State, edit tx: Tx) {
  none_removed = after.records.all_changes(before.records, (_, was, now) => {
    now is not none and was?.destroyed_by is none
  })

  tx.guard_rule("a record never leaves the catalog, or changes once it's destroyed", none_removed)

  // Whatever asks what's above or within a record relies on this.
  lineages_agree = after.records.all_changes(before.records, (id, was, now) => {
    record = now else return true
    was?.lineage == record.lineage
      or (follows_parent(after, id, record) and children_follow(after, id))
  })

  tx.guard_rule("a record's lineage is its parent's, and then itself", lineages_agree)
}

fn follows_parent(state: State, id: Str, record: Record) -> Bool {
  parent_id = record.parent() else return record.lineage == [id]
  state.records.get(parent_id) is some(parent)
    and parent.destroyed_by is none
    and record.lineage == parent.lineage + [id]
}

fn children_follow(state: State, id: Str) -> Bool {
  children = state.records.all_with_key(it => it.parent, id)
  children.all(child => follows_parent(state, child.key(), child.value()))
}

fn check_retention(before: State, after: State, edit tx: Tx) {
  are_fixed = after.retention_rules.all_old_rows(before.retention_rules, _ => false)
  tx.guard_rule("a retention rule is never edited or removed", are_fixed)
}

fn check_holds(before: State, after: State, edit tx: Tx) {
  only_lifted = after.holds.all_changes(before.holds, (_, was, now) => {
    hold = now else return false
    match was {
      none => after.records.get(catalog.id_of(hold.lineage))?.lineage == hold.lineage
      some(placed) => placed.lifted is none and hold == Hold { ..placed, lifted: history.stamp(tx) }
    }
  })

  tx.guard_rule("a hold is placed on a record where it is, and then only lifted", only_lifted)

  stays_put = after.records.all_changes(before.records, (_, was, now) => {
    record = was else return true
    now?.parent() == record.parent() or not holds.is_held(before, record.lineage)
  })

  tx.guard_rule("a held record doesn't move", stays_put)
}

fn check_disposals(before: State, after: State, edit tx: Tx) {
  stamp = history.stamp(tx)
  is_in_order = after.disposals.all_changes(before.disposals, (_, was, now) => {
    disposal = now else return false
    open = was
      else return disposal.proposed == stamp
        and disposal.approvals.is_empty()
        and disposal.ending is none

    open.ending is none
      and (disposal == Disposal { ..open, approvals: open.approvals + [stamp] }
        or disposal == Disposal { ..open, ending: disposal.ending })
  })

  tx.guard_rule("a disposal only gains the caller's own approval, or ends once", is_in_order)
}

fn check_proposed_records(before: State, after: State, edit tx: Tx) {
  // What's inside a moved record keeps its parent, and is covered by the test of that record.
  same_records = after.records.all_changes(before.records, (_, was, now) => {
    record = now else return true
    if was is some(earlier) {
      if earlier.parent() == record.parent() { return true }
      if is_proposed(after, earlier) { return false }
    }

    not is_proposed(after, record)
  })

  same_rules = after.own_rules.all_changes(before.own_rules, (id, _, _) => {
    after.records.get(id) is some(record) and not is_proposed(after, record)
  })

  same_events = after.events.all_changes(before.events, ((id, _), _, _) => {
    after.records.get(id) is some(record) and not is_proposed(after, record)
  })

  tx.guard_rule(
    "an open disposal's records keep their places, rules and events",
    same_records and same_rules and same_events,
  )
}

// Whether there's an open disposal on, above or within the record.
fn is_proposed(state: State, record: Record) -> Bool {
  state.disposals.count_by(it => it.within, catalog.id_of(record.lineage)) > 0
    or record.lineage.any(id => state.disposals.count_by(it => it.on, id) > 0)
}

// Whether each record that the change destroys passes `test`, along with its disposal's id.
inline fn all_destroyed(before: State, after: State, test: fn(Record, Str) -> Bool) -> Bool {
  after.records.all_changes(before.records, (_, _, now) => {
    record = now else return true
    test(record, record.destroyed_by else return true)
  })
}

fn check_destruction(before: State, after: State, edit tx: Tx) {
  today = time.date(tx.now)
  are_due =
    all_destroyed(before, after, (record, _) => schedule.is_due(before, record.lineage, today))
  tx.guard_rule("nothing is destroyed before it's due", are_due)

  are_approved = all_destroyed(before, after, (record, id) => {
    before.disposals.get(id) is some(disposal)
      and disposal.ending is none
      and record.lineage.has(catalog.id_of(disposal.lineage))
      and has_two_other_approvers(disposal)
  })

  tx.guard_rule("nothing is destroyed without two other people's approval", are_approved)

  are_free = all_destroyed(before, after, (record, _) => not holds.is_held(before, record.lineage))
  tx.guard_rule("nothing is destroyed under a hold", are_free)

  are_empty = all_destroyed(before, after, (record, _) => {
    after.records.count_by(it => it.within, catalog.id_of(record.lineage)) == 0
  })

  tx.guard_rule("what's inside a destroyed record is destroyed too", are_empty)
}

fn has_two_other_approvers(disposal: Disposal) -> Bool {
  [first, second, ..] = disposal.approvals else return false
  proposer = disposal.proposed.by
  first.by != second.by and first.by != proposer and second.by != proposer
}
