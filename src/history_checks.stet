// The tests behind the rules that the history says just what a change did. Each entry has to be
// true of one row, and each row that changed has to have one.

import ./catalog { Record, RecordId }
import ./disposals { Disposal, DisposalId, Outcome }
import ./history { Action, DisposalNote, History, RecordDestroyed }
import ./holds { HoldId }
import ./retention { RuleId, Trigger }
import ./runs { RunId }
import ./schedule
import ./state { State }

// ## Each entry is true

// What `entries_are_true` tests, in a form that a claim can use.
pub spec fn tells_truth(before: State, after: State) -> Bool {
  opaque
  every number: Int {
    identical(after.history.row(number), before.history.row(number))
      or (after.history.row(number) is some(entry) and is_true(entry.action, before, after))
  }
}

pub fn entries_are_true(before: State, after: State) -> Bool {
  claim if tells_truth(before, after) { result }

  after.history.all_changes(before.history, (_, _, now) => {
    entry = now else return true
    is_true(entry.action, before, after)
  })
}

// Only the history has the reason why a hold was lifted or a disposal ended, so that isn't tested.
pub fn is_true(action: Action, before: State, after: State) -> Bool {
  match action {
    :record_added(added) => not before.records.has(added.record)
      and after.records.get(added.record) is some(now)
      and now.title == added.title
      and now.parent() == added.parent
    :record_moved(moved) => before.records.get(moved.record) is some(was)
      and after.records.get(moved.record) is some(now)
      and differs_only_in_place(was, now)
      and was.parent() == moved.from
      and now.parent() == moved.to
      and moved.from != moved.to
    :record_retitled(retitled) => before.records.get(retitled.record) is some(was)
      and after.records.get(retitled.record) is some(now)
      and now == Record { ..was, title: now.title }
      and was.title == retitled.from
      and now.title == retitled.to
      and retitled.from != retitled.to
    :record_destroyed(destroyed) => before.records.get(destroyed.record) is some(was)
      and was.destroyed_by is none
      and after.records.get(destroyed.record) == Record { ..was, destroyed_by: destroyed.disposal }
      and gives_grounds(destroyed, before, was)
      and before.disposals.get(destroyed.disposal)?.run == destroyed.run
    :rule_added(added) => not before.retention_rules.has(added.rule)
      and after.retention_rules.get(added.rule) == added.terms
    :rule_set(set) =>
      before.own_rules.get(set.record) != set.rule and after.own_rules.get(set.record) == set.rule
    :event_entered(event) => Trigger.of(event.trigger) is some(trigger)
      and before.events.get((event.record, trigger)) != event.date
      and after.events.get((event.record, trigger)) == event.date
    :event_retracted(event) => Trigger.of(event.trigger) is some(trigger)
      and before.events.get((event.record, trigger)) == event.date
      and not after.events.has((event.record, trigger))
    :hold_placed(note) => not before.holds.has(note.hold)
      and after.holds.get(note.hold) is some(now)
      and catalog.id_of(now.lineage) == note.record
      and now.reason == note.reason
    :hold_lifted(note) => before.holds.get(note.hold) is some(was)
      and was.lifted is none
      and catalog.id_of(was.lineage) == note.record
      and after.holds.get(note.hold)?.lifted is not none
    :disposal_proposed(note) => not before.disposals.has(note.disposal)
      and after.disposals.get(note.disposal) is some(now)
      and describes(note, now)
    :disposal_approved(note) => before.disposals.get(note.disposal) is some(was)
      and describes(note, was)
      and after.disposals.get(note.disposal) is some(now)
      and now.approvals.size > was.approvals.size
    :disposal_rejected(note) => ends_as(:rejected, note, before, after)
    :disposal_withdrawn(note) => ends_as(:withdrawn, note, before, after)
    :disposal_voided(note) => ends_as(:voided, note, before, after)
    :disposal_carried_out(note) => ends_as(:destroyed, note, before, after)
    :run_proposed(proposed) => not before.runs.has(proposed.run)
      and after.runs.get(proposed.run) is some(now)
      and now.name == proposed.name
      and now.within == proposed.within
  }
}

fn differs_only_in_place(was: Record, now: Record) -> Bool {
  now == Record { ..was, lineage: now.lineage }
}

// Whether the entry names the rule that governed the record, and the day that its period ran from.
pub fn gives_grounds(destroyed: RecordDestroyed, state: State, record: Record) -> Bool {
  retention.governing(state, record.lineage) is some(governing)
    and governing.id == destroyed.rule
    and schedule.triggered_on(state, record.lineage, governing) == destroyed.triggered_on
}

fn describes(note: DisposalNote, disposal: Disposal) -> Bool {
  catalog.id_of(disposal.lineage) == note.record and disposal.run == note.run
}

fn ends_as(outcome: Outcome, note: DisposalNote, before: State, after: State) -> Bool {
  before.disposals.get(note.disposal) is some(was)
    and was.ending is none
    and describes(note, was)
    and after.disposals.get(note.disposal)?.ending?.outcome == outcome
}

// ## Each change has its entry

// A row in any table but the history.
pub type Row =
  | record(RecordId)
  | rule(RuleId)
  | own_rule(RecordId)
  | event(RecordId, Text)
  | hold(HoldId)
  | disposal(DisposalId)
  | run(RunId)

// The row that `is_true` compares an entry with.
pub fn row_of(action: Action) -> Row {
  match action {
    :record_added(added) => :record(added.record)
    :record_moved(moved) => :record(moved.record)
    :record_retitled(retitled) => :record(retitled.record)
    :record_destroyed(destroyed) => :record(destroyed.record)
    :rule_added(added) => :rule(added.rule)
    :rule_set(set) => :own_rule(set.record)
    :event_entered(event) | :event_retracted(event) => :event(event.record, event.trigger)
    :hold_placed(note) | :hold_lifted(note) => :hold(note.hold)
    :disposal_proposed(note)
      | :disposal_approved(note)
      | :disposal_rejected(note)
      | :disposal_withdrawn(note)
      | :disposal_voided(note)
      | :disposal_carried_out(note) => :disposal(note.disposal)
    :run_proposed(proposed) => :run(proposed.run)
  }
}

// Whether an entry that `after` has gained is about this row.
pub spec fn is_recorded(before: History, after: History, row: Row) -> Bool {
  any number in before.size() + 1..after.size() + 1 {
    after.row(number) is some(entry) and row_of(entry.action) == row
  }
}

// Whether each disposal that differs has an entry.
pub spec fn records_disposals(before: State, after: State) -> Bool {
  every id: DisposalId {
    identical(after.disposals.row(id), before.disposals.row(id))
      or is_recorded(before.history, after.history, :disposal(id))
  }
}

// The rows that the change's entries are about.
pub fn recorded_rows(before: State, after: State) -> Set<Row> {
  claim every row: Row {
    if is_recorded(before.history, after.history, row) { result.has(row) }
  }

  var rows = Set<Row>()
  for number in before.history.size() + 1..after.history.size() + 1 {
    if after.history.get(number) is some(entry) { rows.add(row_of(entry.action)) }
  }

  rows
}

pub fn changes_are_recorded(before: State, after: State, recorded: Set<Row>) -> Bool {
  after.records.all_changes(
    before.records,
    (id, was, now) => recorded.has(:record(id)) or is_carried_along(was, now),
  ) and all_other_changes(before, after, row => recorded.has(row))
}

// This is the least that a change owes the history. Unlike `changes_are_recorded`, it excuses no
// record for being carried along, and its proof doesn't suppose a valid state.
pub fn has_entry_or_no_edit(before: State, after: State) -> Bool {
  after.history.size() > before.history.size()
    or (after.records.all_changes(before.records, (_, _, _) => false)
      and all_other_changes(before, after, _ => false))
}

// Whether each row that differs passes `test`, in every table but the records and the history.
inline fn all_other_changes(before: State, after: State, test: fn(Row) -> Bool) -> Bool {
  // A new table won't compile until it's listed here.
  State {
    records: _,
    retention_rules,
    own_rules,
    events,
    holds: _,
    disposals: _,
    runs: _,
    history: _,
  } = after

  retention_rules.all_changes(before.retention_rules, (id, _, _) => test(:rule(id)))
    and own_rules.all_changes(before.own_rules, (id, _, _) => test(:own_rule(id)))
    and events.all_changes(before.events, ((id, trigger), _, _) => test(:event(id, trigger)))
    and after.holds.all_changes(before.holds, (id, _, _) => test(:hold(id)))
    and after.disposals.all_changes(before.disposals, (id, _, _) => test(:disposal(id)))
    and after.runs.all_changes(before.runs, (id, _, _) => test(:run(id)))
}

// What's inside a moved record has no entry of its own.
pub fn is_carried_along(was: Record?, now: Record?) -> Bool {
  was is some(earlier)
    and now is some(later)
    and earlier.parent() == later.parent()
    and differs_only_in_place(earlier, later)
}
