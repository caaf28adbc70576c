// The permanent history: who did what, and when.

import json { Json }
import time { Date }
import server/saved_state { Tx }
import server/store
import ./catalog { RecordId }
import ./disposals { DisposalId }
import ./holds { HoldId }
import ./retention { Rule, RuleId }
import ./runs { RunId }
import ./state { State }

pub type Reason = Text where not it.is_blank() and it.size <= 2_000, "must have 1 to 2,000 bytes"

// Who did something, and when.
pub data Stamp is Json { by: Text, at: Moment }

pub fn stamp(tx: Tx) -> Stamp {
  // The code and the rules both call this, so only this claim would notice a mistake in it.
  claim result.by == tx.user_id and result.at == tx.now

  Stamp { by: tx.user_id, at: tx.now }
}

pub type Action =
  | record_added(RecordAdded)
  | record_moved(RecordMoved)
  | rule_added(RuleAdded)
  | rule_set(RuleSet)
  | event_entered(Event)
  | event_retracted(Event)
  | hold_placed(HoldNote)
  | hold_lifted(HoldNote)
  | disposal_proposed(DisposalNote)
  | disposal_approved(DisposalNote)
  | disposal_rejected(DisposalNote)
  | disposal_withdrawn(DisposalNote)
  | disposal_voided(DisposalNote)
  | disposal_carried_out(DisposalNote)
  | record_destroyed(RecordDestroyed)
  | run_proposed(RunProposed)
  | record_retitled(RecordRetitled)

pub Action is Json { tag = :member("action") }

pub data RecordAdded { record: RecordId, title: Text, parent: RecordId? }
pub data RecordMoved { record: RecordId, from: RecordId?, to: RecordId? }
pub data RecordRetitled { record: RecordId, from: Text, to: Text }
pub data RuleAdded { rule: RuleId, terms: Rule }
pub data RuleSet { record: RecordId, rule: RuleId? }
pub data Event { record: RecordId, trigger: Text, date: Date }
pub data HoldNote { hold: HoldId, record: RecordId, reason: Text }

pub data DisposalNote {
  disposal: DisposalId,
  record: RecordId,
  reason: Text? = none,
  run: RunId? = none,
}

pub data RecordDestroyed {
  record: RecordId,
  disposal: DisposalId,
  rule: RuleId,
  triggered_on: Date,
  run: RunId? = none,
}

pub data RunProposed { run: RunId, name: Text, within: RecordId }

// The ids that an entry can be found by.
fn Action.subjects(self) -> List<Text> {
  match self {
    :record_added(added) => [added.record] + listed(added.parent)
    :record_moved(moved) => [moved.record] + listed(moved.from) + listed(moved.to)
    :record_retitled(retitled) => [retitled.record]
    :rule_added(added) => [added.rule]
    :rule_set(set) => [set.record] + listed(set.rule)
    :event_entered(event) | :event_retracted(event) => [event.record]
    :hold_placed(note) | :hold_lifted(note) => [note.hold, note.record]
    :disposal_proposed(note)
      | :disposal_approved(note)
      | :disposal_rejected(note)
      | :disposal_withdrawn(note)
      | :disposal_voided(note)
      | :disposal_carried_out(note) => [note.disposal, note.record] + listed(note.run)
    :record_destroyed(destroyed) =>
      [destroyed.record, destroyed.disposal, destroyed.rule] + listed(destroyed.run)
    :run_proposed(proposed) => [proposed.run, proposed.within]
  }
}

fn listed(id: Text?) -> List<Text> { [id else return []] }

pub data Entry { stamp: Stamp, action: Action }

// `retitled` finds just the corrections of a record's title.
pub data EntryIndexes { about: store.Index<Text>, retitled: store.Index<RecordId> }

pub EntryIndexes is store.Indexes<Int, Entry> {
  fn add_keys(edit self, _number: Int, entry: Entry) {
    claim every id: RecordId {
      @retitled.has(id)
        == (old @retitled.has(id) or (entry.action is :record_retitled(it) and it.record == id))
    }

    for id in entry.action.subjects() { @about.add(id) }
    if entry.action is :record_retitled(retitled) { @retitled.add(retitled.record) }
  }
}

// Entries are numbered from 1 with no gaps, so a reader can tell that they have them all.
pub type History = store.Table<Int, Entry, store.InMemory, EntryIndexes>

pub fn add(edit state: State, tx: Tx, take action: Action) {
  state.history.insert(state.history.size() + 1, Entry { stamp: stamp(tx), action })
}

pub fn add_all(edit state: State, tx: Tx, actions: [Action]) {
  spec first = (old state).history.size() + 1
  claim state.history.size() == (old state).history.size() + actions.size
  claim every number: Int {
    if first <= number < first + actions.size {
      (old state).history.row(number) is none
        and state.history.row(number) == Entry { stamp: stamp(tx), action: actions[number - first] }
    } else {
      identical(state.history.row(number), (old state).history.row(number))
    }
  }

  for action in actions { add(edit state, tx, action) }
}
