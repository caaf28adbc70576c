// These break the rules about the history on purpose, and try every kind of action with each duty.

import settings
import time
import ./access { Duty, Roster }
import ./history {
  Event, HoldNote, RecordAdded, RecordMoved, RecordRetitled, RuleAdded, RuleSet, RunProposed,
}
import ./state { Shelf, as_ann, broken_by, lacks_duty, next_tx, shelf, signed_shelf, take_step }

with settings.Given = settings.give(Roster(["ann", "bo", "cy", "max", "Işık"]))

// ## Actions, and ways to tell them wrong

// Every kind of action that a route can take.
type Act =
  | add
  | move
  | retitle
  | add_rule
  | set_rule
  | enter
  | retract
  | place
  | lift
  | propose
  | propose_run
  | approve
  | reject
  | withdraw
  | destroy

// Returns the State before an action that the rules accept, the one after it, and the duty that it
// takes. The move voids two disposals, and the destruction covers two records.
fn Act.taken(self) -> (State, State, Duty) {
  (Shelf { state, box, folder, rule }, id) =
    signed_shelf(if self == :destroy { ["bo", "cy"] } else { [] })
  var before = state
  other = as_ann(edit before, (draft, tx) => catalog.add(edit draft, edit tx, "Other", none))
  day = time.Date { year: 1950, month: 1, day: 1 }
  as_ann(edit before, (draft, tx) => retention.set_rule(edit draft, tx, other, rule))
  as_ann(edit before, (draft, tx) => schedule.enter_event(edit draft, tx, other, "closed", day))
  if self == :move {
    _ = as_ann(edit before, (draft, tx) => disposals.propose(edit draft, edit tx, other))
  }

  loose = as_ann(edit before, (draft, tx) => catalog.add(edit draft, edit tx, "Loose", none))
  hold = as_ann(edit before, (draft, tx) => holds.place(edit draft, edit tx, loose, "Suit"))

  var after = copy before, tx = next_tx(before, "max", 0)
  match self {
    :add => { _ = catalog.add(edit after, edit tx, "Letter", folder) }
    :move => catalog.move(edit after, tx, box, other)
    :retitle => catalog.retitle(edit after, tx, box, "Crate")
    :add_rule => {
      _ = retention.add_rule(edit after, edit tx, retention.find_rule(before, rule))
    }
    :set_rule => retention.set_rule(edit after, tx, folder, rule)
    :enter => schedule.enter_event(edit after, tx, folder, "closed", day)
    :retract => schedule.retract_event(edit after, tx, box, "closed")
    :place => { _ = holds.place(edit after, edit tx, box, "Suit") }
    :lift => holds.lift(edit after, tx, hold, "Settled")
    :propose => { _ = disposals.propose(edit after, edit tx, other) }
    :propose_run => { _ = runs.propose(edit after, edit tx, "Spring", other) }
    :approve => take_step(edit after, tx, id, :approve)
    :reject => take_step(edit after, tx, id, :reject("No"))
    :withdraw => take_step(edit after, tx, id, :withdraw("Oops"))
    :destroy => take_step(edit after, tx, id, :destroy)
  }

  (
    before,
    after,
    match self {
      :place | :lift => :legal
      :approve | :reject => :approver
      else => :archivist
    },
  )
}

// What the history has gained since `before`.
fn State.actions_since(self, before: State) -> List<Action> {
  @history.all().after(before.history.size()).values().map(entry => entry.action)
}

// The rule that's broken if this change has these entries in place of its own.
fn broken_by_telling(before: State, after: State, duty: Duty, actions: [Action]) -> Text? {
  broken_by(before, duty, (draft, tx) => {
    draft = copy after
    draft.history = copy before.history
    for action in actions { history.add(edit draft, tx, action) }
  })
}

// Each way to get one field of an entry wrong, and each other kind of entry with the same fields.
fn misstatements(action: Action) -> List<Action> {
  date = time.Date { year: 1900, month: 1, day: 1 }
  wrong: List<Action> = match action {
    :record_added(it) => [
      :record_added(RecordAdded { ..it, record: "x" }),
      :record_added(RecordAdded { ..it, title: "x" }),
      :record_added(RecordAdded { ..it, parent: none }),
      :record_moved(RecordMoved { record: it.record, from: none, to: it.parent }),
    ]
    :record_moved(it) => [
      :record_moved(RecordMoved { ..it, record: "x" }),
      :record_moved(RecordMoved { ..it, from: "x" }),
      :record_moved(RecordMoved { ..it, to: "x" }),
      :record_added(RecordAdded { record: it.record, title: "Box", parent: it.to }),
    ]
    :record_retitled(it) => [
      :record_retitled(RecordRetitled { ..it, record: "x" }),
      :record_retitled(RecordRetitled { ..it, from: "x" }),
      :record_retitled(RecordRetitled { ..it, to: "x" }),
      :record_added(RecordAdded { record: it.record, title: it.to, parent: none }),
    ]
    :record_destroyed(it) => [
      :record_destroyed(RecordDestroyed { ..it, record: "x" }),
      :record_destroyed(RecordDestroyed { ..it, disposal: "x" }),
      :record_destroyed(RecordDestroyed { ..it, rule: "x" }),
      :record_destroyed(RecordDestroyed { ..it, run: "x" }),
      :record_destroyed(RecordDestroyed { ..it, triggered_on: date }),
    ]
    :run_proposed(it) => [
      :run_proposed(RunProposed { ..it, run: "x" }),
      :run_proposed(RunProposed { ..it, name: "x" }),
      :run_proposed(RunProposed { ..it, within: "x" }),
    ]
    :rule_added(it) => [
      :rule_added(RuleAdded { ..it, rule: "x" }),
      :rule_added(RuleAdded { ..it, terms: retention.Rule { ..it.terms, trigger: "x" } }),
    ]
    :rule_set(it) => [
      :rule_set(RuleSet { ..it, record: "x" }),
      :rule_set(RuleSet { ..it, rule: none }),
    ]
    :event_entered(it) | :event_retracted(it) => [
      it,
      Event { ..it, record: "x" },
      Event { ..it, trigger: "x" },
      Event { ..it, date },
    ].flat_map(event => [Action.event_entered(event), :event_retracted(event)])
    :hold_placed(it) | :hold_lifted(it) => [
      it,
      HoldNote { ..it, record: "x" },
      HoldNote { ..it, hold: "x" },
    ].flat_map(note => [Action.hold_placed(note), :hold_lifted(note)])
    :disposal_proposed(it)
      | :disposal_approved(it)
      | :disposal_rejected(it)
      | :disposal_withdrawn(it)
      | :disposal_voided(it)
      | :disposal_carried_out(it) => [
        it,
        DisposalNote { ..it, record: "x" },
        DisposalNote { ..it, disposal: "x" },
        DisposalNote { ..it, run: "x" },
        DisposalNote { ..it, run: none },
      ].flat_map(note => [
        Action.disposal_proposed(note),
        :disposal_approved(note),
        :disposal_rejected(note),
        :disposal_withdrawn(note),
        :disposal_voided(note),
        :disposal_carried_out(note),
      ])
  }

  wrong.filter(other => other != action)
}

// ## The tests

test "each action takes its own duty, and no other will do" {
  (before, after, needed) = each(Act.all).taken()
  for duty in Duty.all {
    expect broken_by_telling(before, after, duty, after.actions_since(before))
      == if duty == needed { none } else { some(lacks_duty) }
  }
}

test "the history can't be rewritten, forged or skipped" {
  var before = State {}
  _ = as_ann(edit before, (state, tx) => catalog.add(edit state, edit tx, "Box", none))
  entry = before.history.get(1) else panic("adding a record adds an entry")

  only_grows = "the history only gains entries, in the caller's name"
  expect broken_by(before, :archivist, (state, _) => state.history.remove(1)) == only_grows
  expect broken_by(before, :archivist, (state, _) => state.history.put(2, entry)) == only_grows
  expect broken_by(before, :archivist, (state, tx) => {
    state.history.put(1, history.Entry { ..entry, stamp: history.stamp(tx) })
  }) == only_grows

  expect broken_by(before, :archivist, (state, tx) => {
    _ = catalog.add(edit state, edit tx, "Box", none)
    state.history.remove(2)
  }) == "every action is in the history"
}

test "the history can't have a correction that wasn't made" {
  Shelf { state: before, box, .. } = shelf()
  (from, to) = each(("Box", "Crate"), ("Crate", "Box"), ("Box", "Box"))
  expect broken_by(before, :archivist, (state, tx) => {
    history.add(edit state, tx, :record_retitled(RecordRetitled { record: box, from, to }))
  }) == "each entry in the history says what its change did"
}

test "no entry of an action can be left out or repeated" {
  (before, after, duty) = each(Act.all).taken()
  actions = after.actions_since(before)
  expect broken_by_telling(before, after, duty, actions) is none

  for at, action in actions {
    expect broken_by_telling(before, after, duty, actions[..at] + actions[at + 1..])
      == if actions.size == 1 {
        "every action is in the history"
      } else {
        "each row that changes has its own entry in the history"
      }

    expect broken_by_telling(before, after, duty, actions + [action])
      == "the history has no gaps, and says nothing twice"
  }
}

test "no entry can be of the wrong kind, or about the wrong thing" {
  (before, after, duty) = each(Act.all).taken()
  actions = after.actions_since(before)
  for at, action in actions {
    for wrong in misstatements(action) {
      expect broken_by_telling(before, after, duty, actions[..at] + [wrong] + actions[at + 1..])
        == "each entry in the history says what its change did"
    }
  }
}

test "a title can't change without its entry, or along with anything else" {
  Shelf { state: before, box, folder, .. } = shelf()
  expect broken_by(before, :archivist, (state, tx) => {
    _ = catalog.add(edit state, edit tx, "Other", none)
    _ = state.records.update(box, record => { record.title = "Crate" })
  }) == "each row that changes has its own entry in the history"

  expect broken_by(before, :archivist, (state, tx) => {
    schedule.retract_event(edit state, tx, box, "closed")
    catalog.retitle(edit state, tx, box, "Crate")
  }) == "a title changes by itself, and the history has the old and the new"

  expect broken_by(before, :archivist, (state, tx) => {
    catalog.retitle(edit state, tx, box, "Crate")
    state.events.remove((box, "closed"))
  }) == "each row that changes has its own entry in the history"

  expect broken_by(before, :archivist, (state, tx) => {
    catalog.retitle(edit state, tx, folder, "File")
    _ = state.records.update(folder, record => { record.lineage = [folder] })
  }) == "each entry in the history says what its change did"
}
