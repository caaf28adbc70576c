// Retention rules, and which one governs a record.

import error
import json { Json }
import server/saved_state { Tx }
import server/store
import ./catalog { Lineage, RecordId, Title }
import ./disposals
import ./history
import ./history_checks
import ./period { Period }
import ./specs/integrity { is_valid }
import ./specs/signed
import ./state { State }

pub type RuleId = Text

// The kind of event that starts a period, such as contract_ended. Rules and events meet by this
// name, so it has only one spelling.
pub type Trigger = Text
  where 1 <= it.size <= 64 and it.bytes.all(byte => byte is 'a'..='z' | '0'..='9' | '_'),
    "must have 1 to 64 lower-case letters, digits and underscores"

// A rule is never edited, so its id always means the same terms.
pub data Rule is Json { name: Title, trigger: Trigger, period: Period }

pub type Rules = store.Table<RuleId, Rule>

// The records that have a rule of their own.
pub type OwnRules = store.Table<RecordId, RuleId>

pub fn find_rule(state: State, id: Str) -> Rule {
  state.retention_rules.get(id) else fail error.not_found("There's no such rule.")
}

pub fn add_rule(edit state: State, edit tx: Tx, rule: Rule) -> RuleId {
  id = tx.new_id()
  state.retention_rules.insert(id, rule)
  history.add(edit state, tx, :rule_added(history.RuleAdded { rule: id, terms: rule }))
  id
}

// With no rule, the record goes back to inheriting one.
pub fn set_rule(edit state: State, tx: Tx, record: Str, rule: RuleId?) {
  claim if succeeds and is_valid(old state) { is_valid(state) }
  claim if succeeds and is_valid(old state) { signed.open_disposals_stand(old state, state) } by {
    signed.others_stand(old state, state, record)
  }

  claim if succeeds { history_checks.records_disposals(old state, state) }
  claim if succeeds {
    identical(state, old state)
      or history_checks.is_recorded((old state).history, state.history, :own_rule(record))
  }

  lineage = catalog.find_kept(state, record).lineage
  if state.own_rules.get(record) == rule { return }

  if rule is some(id) {
    _ = find_rule(state, id)
    state.own_rules.put(record, id)
  } else {
    state.own_rules.remove(record)
  }

  history.add(edit state, tx, :rule_set(history.RuleSet { record, rule }))
  disposals.void_around(edit state, tx, lineage)
}

// The rule that governs a record, and the position in its lineage of the record that has it.
pub data Governing { level: Size, id: RuleId, rule: Rule }

pub fn governing(state: State, lineage: Lineage) -> Governing? {
  level = try lineage.find_last_where(id => state.own_rules.has(id))
  id = state.own_rules.get(lineage[level]) else panic("it has just been found")
  rule = state.retention_rules.get(id) else panic("a rule that's in use exists")
  Governing { level, id, rule }
}
