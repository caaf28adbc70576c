// Trigger events, and when they make a record due.

import error
import time { Date }
import server/saved_state { Tx }
import server/store
import ./catalog { Lineage, RecordId }
import ./disposals
import ./history
import ./retention { Governing, Rule, Trigger }
import ./specs/integrity { is_valid }
import ./specs/signed
import ./state { State }

// The day on which each kind of event happened to a record.
pub type Events = store.Table<(RecordId, Trigger), Date>

// An earlier date was never filled in, as 0001-01-01, or lost its century, as 0025-06-30.
const earliest_year = 1000

// Enters an event, or corrects its date.
pub fn enter_event(edit state: State, tx: Tx, record: Str, trigger: Trigger, date: Date) {
  claim if succeeds and is_valid(old state) { is_valid(state) }
  claim if succeeds and is_valid(old state) { signed.open_disposals_stand(old state, state) } by {
    signed.others_stand(old state, state, record)
  }

  lineage = catalog.find_kept(state, record).lineage
  if date.year < earliest_year {
    fail error.bad_request("An event can't be dated before the year {earliest_year}.")
  }

  if date > time.date(tx.now) {
    fail error.bad_request(
      "An event can't be entered before it has happened.",
      code: "future_event",
    )
  }

  if state.events.get((record, trigger)) == date { return }
  state.events.put((record, trigger), date)
  history.add(edit state, tx, :event_entered(history.Event { record, trigger, date }))
  disposals.void_around(edit state, tx, lineage)
}

pub fn retract_event(edit state: State, tx: Tx, record: Str, trigger: Trigger) {
  claim if succeeds and is_valid(old state) { is_valid(state) }
  claim if succeeds and is_valid(old state) { signed.open_disposals_stand(old state, state) } by {
    signed.others_stand(old state, state, record)
  }

  lineage = catalog.find_kept(state, record).lineage
  date = state.events.get((record, trigger)) else fail error.not_found("There's no such event.")
  state.events.remove((record, trigger))
  history.add(edit state, tx, :event_retracted(history.Event { record, trigger, date }))
  disposals.void_around(edit state, tx, lineage)
}

// The day that a record's period runs from, or none if its trigger hasn't happened. An event above
// the record that has the rule doesn't count, since it may be about some other contract or case.
pub fn triggered_on(state: State, lineage: Lineage, governing: Governing) -> Date? {
  lineage[governing.level..].filter_map(id => state.events.get((id, governing.rule.trigger))).max()
}

// Whether the record's own period has run. What's inside it may still have to be kept.
pub fn is_due(state: State, lineage: Lineage, today: Date) -> Bool {
  claim result == any level in 0..lineage.size {
    state.own_rules.row(lineage[level]) is some(id)
      and (every inner in level + 1..lineage.size { state.own_rules.row(lineage[inner]) is none })
      and state.retention_rules.row(id) is some(rule)
      and has_run_for_all(state, lineage[level..], rule, today)
  }

  governing = retention.governing(state, lineage) else return false
  start = triggered_on(state, lineage, governing) else return false
  governing.rule.period.has_run(start, today)
}

// The rule's trigger has happened to one of these records, and its period has run from every time
// that it did.
spec fn has_run_for_all(state: State, records: [RecordId], rule: Rule, today: Date) -> Bool {
  (any id in records { state.events.row((id, rule.trigger)) is not none }) and every id in records {
    if state.events.row((id, rule.trigger)) is some(date) { rule.period.has_run(date, today) }
  }
}
