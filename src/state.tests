// These break each rule in `State.rules` on purpose. The routes never do, so nothing else would
// notice if a rule were weakened or removed.

import settings
import time
import ./access { Duty, Roster }
import ./catalog { Record }
import ./disposals { Disposal }
import ./history {
  Action, DisposalNote, Event, HoldNote, RecordAdded, RecordDestroyed, RecordMoved, RecordRetitled,
  RuleAdded, RuleSet, RunProposed,
}
import ./holds { Hold }
import ./period

with settings.Given = settings.give(Roster(["ann", "bo", "cy", "max", "Işık"]))

// Fake changes at one instant would make the same ids, so each is a second after the last.
fn State.next_tx(self, who: Str, role: Int) -> Tx {
  saved_state.fake_tx(who, Moment.epoch() + 1s * @history.size(), role)
}

// Returns the name of the rule that this edit breaks, if someone with this duty makes it.
fn broken_by(before: State, duty: Duty, make_edit: fn(edit State, edit Tx)) -> Text? {
  var after = copy before, tx = before.next_tx("max", duty.flag)
  make_edit(edit after, edit tx)
  saved_state.run_rules(before, after, edit tx)
  copy Str((try tx.broken_rule).text())
}

// Makes a change in Ann's name, without testing the rules.
fn State.as_ann<T>(edit self, make_edit: fn(edit State, edit Tx) -> T) -> T {
  var tx = @next_tx("ann", 0)
  make_edit(edit self, edit tx)
}

fn take_step(edit state: State, tx: Tx, disposal: Str, step: disposals.Step) {
  disposals.advance(edit state, tx, disposal, step, access.roster())
}

const lacks_duty = "a change is made by someone who has the duty"

test "only an archivist changes the catalog" {
  duty = each(Duty.all)
  broken =
    broken_by(State {}, duty, (state, tx) => { _ = catalog.add(edit state, edit tx, "Box", none) })
  expect broken == if duty == :archivist { none } else { lacks_duty }
}

test "the history can't be rewritten, forged or skipped" {
  var before = State {}
  _ = before.as_ann((state, tx) => catalog.add(edit state, edit tx, "Box", none))
  entry = before.history.get(1) else panic("adding a record adds an entry")

  only_grows = "the history only gains entries, in the caller's name"
  expect broken_by(before, :archivist, (state, _) => state.history.remove(1)) == only_grows
  expect broken_by(before, :archivist, (state, _) => state.history.put(2, entry)) == only_grows
  expect broken_by(before, :archivist, (state, tx) => {
    state.history.put(1, history.Entry { ..entry, stamp: history.stamp(tx) })
  }) == only_grows

  expect broken_by(before, :archivist, (state, tx) => {
    _ = catalog.add(edit state, edit tx, "Box", none)
    state.history.remove(2)
  }) == "every action is in the history"
}

// A box with a folder in it, both of which are due.
data Shelf { state: State, box: Text, folder: Text, rule: Text }

fn shelf() -> Shelf {
  var state = State {}
  box = state.as_ann((draft, tx) => catalog.add(edit draft, edit tx, "Box", none))
  folder = state.as_ann((draft, tx) => catalog.add(edit draft, edit tx, "Folder", box))
  terms = retention.Rule { name: "Year", trigger: "closed", period: period.Period { years: 1 } }
  rule = state.as_ann((draft, tx) => retention.add_rule(edit draft, edit tx, terms))
  state.as_ann((draft, tx) => retention.set_rule(edit draft, tx, box, rule))
  closed = time.Date { year: 1960, month: 1, day: 1 }
  state.as_ann((draft, tx) => schedule.enter_event(edit draft, tx, box, "closed", closed))
  Shelf { state, box, folder, rule }
}

// Like `broken_by`, but adds an entry to the history, so that another rule is the first to object.
fn broken_by_recorded(before: State, duty: Duty, make_edit: fn(edit State)) -> Text? {
  broken_by(before, duty, (state, tx) => {
    make_edit(edit state)
    history.add(edit state, tx, :record_added(RecordAdded {
      record: "x",
      title: "x",
      parent: none,
    }))
  })
}

test "a record can't vanish, or disagree with its parent about where it is" {
  Shelf { state: before, box, folder, .. } = shelf()
  expect broken_by_recorded(before, :archivist, state => state.records.remove(folder))
    == "a record never leaves the catalog, or changes once it's destroyed"

  wrong: List<catalog.Lineage> = [["other"], ["nowhere", "new"], [folder, "new"]]
  for lineage in wrong {
    expect broken_by_recorded(before, :archivist, state => state.records.put("new", Record {
      title: "New",
      lineage,
    })) == "a record's lineage is its parent's, and then itself"
  }

  // The box is moved, and its folder is left behind.
  expect broken_by_recorded(before, :archivist, state => {
    state.records.put("new", Record { title: "New", lineage: ["new"] })
    _ = state.records.update(box, record => { record.lineage = ["new", box] })
  }) == "a record's lineage is its parent's, and then itself"
}

test "a title can't change without its entry, or along with anything else" {
  Shelf { state: before, box, folder, .. } = shelf()
  expect broken_by(before, :archivist, (state, tx) => {
    _ = catalog.add(edit state, edit tx, "Other", none)
    _ = state.records.update(box, record => { record.title = "Crate" })
  }) == "each row that changes has its own entry in the history"

  expect broken_by(before, :archivist, (state, tx) => {
    schedule.retract_event(edit state, tx, box, "closed")
    catalog.retitle(edit state, tx, box, "Crate")
  }) == "a title changes by itself, and the history has the old and the new"

  expect broken_by(before, :archivist, (state, tx) => {
    catalog.retitle(edit state, tx, box, "Crate")
    state.events.remove((box, "closed"))
  }) == "each row that changes has its own entry in the history"

  expect broken_by(before, :archivist, (state, tx) => {
    catalog.retitle(edit state, tx, folder, "File")
    _ = state.records.update(folder, record => { record.lineage = [folder] })
  }) == "each entry in the history says what its change did"
}

test "the history can't have a correction that wasn't made" {
  Shelf { state: before, box, .. } = shelf()
  (from, to) = each(("Box", "Crate"), ("Crate", "Box"), ("Box", "Box"))
  expect broken_by(before, :archivist, (state, tx) => {
    history.add(edit state, tx, :record_retitled(RecordRetitled { record: box, from, to }))
  }) == "each entry in the history says what its change did"
}

test "a retention rule can't be shortened" {
  Shelf { state: before, rule, .. } = shelf()
  expect broken_by_recorded(before, :archivist, state => {
    _ = state.retention_rules.update(rule, terms => { terms.period.years = 0 })
  }) == "a retention rule is never edited or removed"
}

test "no event is given a date before the year 1000, but one that has it still counts" {
  Shelf { state, box, folder, .. } = shelf()
  var before = state
  early = time.Date { year: 999, month: 12, day: 30 }
  before.events.put((box, "closed"), early)
  expect schedule.is_due(before, [box], time.Date { year: 1000, month: 12, day: 31 })

  for record in [box, folder] {
    expect broken_by_recorded(before, :archivist, draft => {
      draft.events.put((record, "closed"), time.Date { ..early, day: 31 })
    }) == "no new event is dated before the year 1000"
  }

  corrected = time.Date { year: 1000, month: 1, day: 1 }
  expect broken_by(before, :archivist, (draft, tx) => {
    schedule.enter_event(edit draft, tx, box, "closed", corrected)
  }) is none

  expect broken_by(before, :archivist, (draft, tx) => {
    schedule.retract_event(edit draft, tx, box, "closed")
  }) is none
}

test "only legal staff place a hold" {
  Shelf { state: before, box, .. } = shelf()
  duty = each(Duty.all)
  broken =
    broken_by(before, duty, (state, tx) => { _ = holds.place(edit state, edit tx, box, "Suit") })
  expect broken == if duty == :legal { none } else { lacks_duty }
}

const only_lifted = "a hold is placed and then only lifted, each in the caller's name"

// The stamp of the change that `broken_by` makes, as if this person had made it.
fn State.stamp_of(self, who: Str) -> history.Stamp { history.stamp(@next_tx(who, 0)) }

test "a hold can't be placed or lifted in someone else's name" {
  Shelf { state, box, .. } = shelf()
  var before = state
  id = before.as_ann((draft, tx) => holds.place(edit draft, edit tx, box, "Suit"))
  (hold, own, other) = (holds.find(before, id), before.stamp_of("max"), before.stamp_of("lee"))

  for (key, forged) in [
    ("new", Hold { ..hold, placed: other }),
    ("new", Hold { ..hold, placed: own, lifted: other }),
    (id[..], Hold { ..hold, lifted: other }),
  ] {
    expect broken_by_recorded(before, :legal, draft => draft.holds.put(key, forged)) == only_lifted
  }
}

test "a hold can't be erased, redirected or left behind" {
  Shelf { state, box, folder, .. } = shelf()
  var before = state
  id = before.as_ann((draft, tx) => holds.place(edit draft, edit tx, box, "Suit"))

  misplaced = Hold { ..holds.find(before, id), lineage: [folder] }
  expect broken_by_recorded(before, :legal, draft => draft.holds.remove(id)) == only_lifted
  expect broken_by_recorded(before, :legal, draft => draft.holds.put(id, misplaced)) == only_lifted
  expect broken_by_recorded(before, :legal, draft => draft.holds.put("new", Hold {
    ..misplaced,
    placed: before.stamp_of("max"),
  })) == "a hold is placed on a record where it is"

  expect broken_by_recorded(before, :archivist, draft => {
    _ = draft.records.update(folder, record => { record.lineage = [folder] })
  }) == "a held record doesn't move"
}

const out_of_order = "a disposal only gains an approval or ends once, in the caller's name"

test "a disposal can't be erased, redirected or reopened" {
  Shelf { state, box, folder, .. } = shelf()
  var before = state
  id = before.as_ann((draft, tx) => disposals.propose(edit draft, edit tx, folder))
  open = disposals.find(before, id)

  expect broken_by_recorded(before, :archivist, draft => draft.disposals.remove(id)) == out_of_order
  expect broken_by_recorded(before, :archivist, draft => draft.disposals.put("forged", open))
    == out_of_order
  expect broken_by_recorded(before, :archivist, draft => draft.disposals.put(id, Disposal {
    ..open,
    lineage: [box],
  })) == out_of_order

  before.as_ann((draft, tx) => take_step(edit draft, tx, id, :withdraw("Too soon")))
  expect broken_by_recorded(before, :archivist, draft => draft.disposals.put(id, open))
    == out_of_order
}

test "a disposal can't be ended in someone else's name" {
  Shelf { state, box, .. } = shelf()
  var before = state
  id = before.as_ann((draft, tx) => disposals.propose(edit draft, edit tx, box))

  ending = disposals.Ending { outcome: each(disposals.Outcome.all), stamp: before.stamp_of("bo") }
  duty: Duty = if ending.outcome == :rejected { :approver } else { :archivist }
  expect broken_by_recorded(before, duty, draft => {
    _ = draft.disposals.update(id, disposal => { disposal.ending = ending })
  }) == out_of_order
}

fn broken_by_proposing(before: State, lineage: catalog.Lineage, record_count: Int) -> Text? {
  new = Disposal { lineage, record_count, proposed: before.stamp_of("max") }
  broken_by_recorded(before, :archivist, draft => draft.disposals.put("new", new))
}

test "a new disposal can't misstate what it covers, or cover what another does" {
  Shelf { state, box, folder, .. } = shelf()
  disagrees = "a new disposal's lineage and count agree with the catalog"
  expect broken_by_proposing(state, [folder], 1) == disagrees
  expect broken_by_proposing(state, ["nowhere"], 0) == disagrees
  for count in [1, 3] { expect broken_by_proposing(state, [box], count) == disagrees }

  var before = copy state
  _ = before.as_ann((draft, tx) => disposals.propose(edit draft, edit tx, each(box, folder)))
  expect broken_by_proposing(before, [box], 2) == "a new disposal overlaps no other"
  expect broken_by_proposing(before, [box, folder], 1) == "a new disposal overlaps no other"
}

test "a record can't have more open disposals within it than a change can void" {
  Shelf { state, box, folder, .. } = shelf()
  var before = state
  for n in 1..catalog.max_batch {
    lineage: catalog.Lineage = [box, "{n}"]
    before.records.put("{n}", Record { title: "Papers", lineage })
    before.disposals.put("{n}", Disposal {
      lineage,
      record_count: 1,
      proposed: before.stamp_of("ann"),
    })
  }

  expect broken_by(before, :archivist, (draft, tx) => {
    _ = disposals.propose(edit draft, edit tx, folder)
  }) is none

  letter = before.as_ann((draft, tx) => catalog.add(edit draft, edit tx, "Letter", box))
  _ = before.as_ann((draft, tx) => disposals.propose(edit draft, edit tx, letter))
  expect broken_by_proposing(before, [box, folder], 1)
    == "a record has no more open disposals than one change can void"
}

test "a run can't be forged, edited or joined" {
  Shelf { state, box, folder, .. } = shelf()
  var before = state
  letter = before.as_ann((draft, tx) => catalog.add(edit draft, edit tx, "Letter", box))
  id = before.as_ann((draft, tx) => runs.propose(edit draft, edit tx, "Spring", folder))
  run = runs.find(before, id)

  stays = "a run is proposed in the caller's name, and never changes"
  edited = runs.Run { ..run, proposed: before.stamp_of("max") }
  expect broken_by_recorded(before, :archivist, draft => draft.runs.put("forged", run)) == stays
  expect broken_by_recorded(before, :archivist, draft => draft.runs.put(id, edited)) == stays
  expect broken_by_recorded(before, :archivist, draft => draft.runs.remove(id)) == stays

  for joined in [id[..], "a later run"] {
    expect broken_by(before, :archivist, (draft, tx) => {
      _ = disposals.propose(edit draft, edit tx, letter, run: joined)
    }) == "nothing joins a run once it's proposed"
  }

  alone = before.as_ann((draft, tx) => disposals.propose(edit draft, edit tx, letter))
  expect broken_by_recorded(before, :archivist, draft => {
    _ = draft.disposals.update(alone, disposal => { disposal.run = id })
  }) == out_of_order
}

test "only an approver signs, and only in their own name" {
  Shelf { state, box, .. } = shelf()
  var before = state
  id = before.as_ann((draft, tx) => disposals.propose(edit draft, edit tx, box))

  duty = each(Duty.all)
  expected = if duty == :approver { none } else { some(lacks_duty) }
  expect broken_by(before, duty, (draft, tx) => take_step(edit draft, tx, id, :approve)) == expected
  expect broken_by(before, duty, (draft, tx) => take_step(edit draft, tx, id, :reject("No")))
    == expected

  forged = history.Stamp { by: "bo", at: Moment.epoch() }
  expect broken_by_recorded(before, :approver, draft => {
    _ = draft.disposals.update(id, disposal => disposal.approvals.push(forged))
  }) == out_of_order
}

test "what an open disposal covers can't change" {
  Shelf { state, box, folder, .. } = shelf()
  var before = state
  _ = before.as_ann((draft, tx) => disposals.propose(edit draft, edit tx, each(box, folder)))

  change = each("file", "move", "box's title", "folder's title", "rule", "event")
  broken = broken_by_recorded(before, :archivist, draft => match change {
    "file" => draft.records.put("new", Record { title: "New", lineage: [box, folder, "new"] })
    "move" => draft.records.put(folder, Record { title: "Folder", lineage: [folder] })
    "box's title" => draft.records.put(box, Record { title: "Crate", lineage: [box] })
    "folder's title" => draft.records.put(folder, Record { title: "File", lineage: [box, folder] })
    "rule" => draft.own_rules.remove(box)
    else => draft.events.remove((box, "closed"))
  })

  expect broken == "an open disposal's records keep their titles, places, rules and events"
}

// A shelf whose box Ann has proposed, and these people have signed for. Returns the disposal's id
// too.
fn signed_shelf(signers: [Str]) -> (Shelf, Text) {
  var made = shelf()
  box = copy made.box
  id = made.state.as_ann((draft, tx) => disposals.propose(edit draft, edit tx, box))
  approvals = signers.map(by => history.Stamp { by, at: Moment.epoch() })
  _ = made.state.disposals.update(id, disposal => { disposal.approvals = approvals })
  (made, id)
}

fn broken_by_destroying(before: State, records: [Str], disposal: Str) -> Text? {
  broken_by_recorded(
    before,
    :archivist,
    draft => for id in records {
      _ = draft.records.update(id, record => { record.destroyed_by = disposal })
    },
  )
}

test "destruction takes two approvers other than the proposer" {
  wrong: List<List<Text>> = [
    [],
    ["bo"],
    ["bo", "bo"],
    ["ann", "bo"],
    ["bo", "ann"],
    ["bo", "Bo"],
    ["Ann", "bo"],
    ["Işık", "IŞIK"],
    ["ann\u{200e}", "bo"],
  ]
  for signers in wrong {
    (made, id) = signed_shelf(signers.map(name => name[..]))
    expect broken_by_destroying(made.state, [made.box, made.folder], id)
      == "nothing is destroyed without two other people's approval"
  }
}

test "an approved disposal can't destroy early, under a hold, in part or twice" {
  (Shelf { state, box, folder, .. }, id) = signed_shelf(["bo", "cy"])
  expect broken_by(state, :archivist, (draft, tx) => take_step(edit draft, tx, id, :destroy))
    is none
  expect broken_by_destroying(state, [box], id)
    == "what's inside a destroyed record is destroyed too"

  var untriggered = copy state, held = copy state, done = copy state
  untriggered.events.remove((box, "closed"))
  expect broken_by_destroying(untriggered, [box, folder], id)
    == "nothing is destroyed before it's due"

  _ = held.as_ann((draft, tx) => holds.place(edit draft, edit tx, box, "Suit"))
  expect broken_by_destroying(held, [folder], id) == "nothing is destroyed under a hold"

  done.as_ann((draft, tx) => take_step(edit draft, tx, id, :destroy))
  expect broken_by_destroying(done, [folder], "other")
    == "a record never leaves the catalog, or changes once it's destroyed"
}

test "a destroyed record's rule and events can't change" {
  (Shelf { state, box, folder, rule }, id) = signed_shelf(["bo", "cy"])
  var before = state
  before.as_ann((draft, tx) => take_step(edit draft, tx, id, :destroy))

  change = each("give", "take away", "enter", "retract")
  broken = broken_by_recorded(before, :archivist, draft => match change {
    "give" => draft.own_rules.put(folder, rule)
    "take away" => draft.own_rules.remove(box)
    "enter" => draft.events.put((box, "closed"), time.Date { year: 1950, month: 1, day: 1 })
    else => draft.events.remove((box, "closed"))
  })

  expect broken == "a destroyed record keeps its own rule and events"
}

test "a disposal that one person signed under two spellings still needs another" {
  (made, id) = signed_shelf(["bo", "Bo"])
  var state = made.state
  expect not disposals.find(state, id).is_approved()

  take_step(edit state, state.next_tx("cy", 0), id, :approve)
  expect broken_by(state, :archivist, (draft, tx) => take_step(edit draft, tx, id, :destroy))
    is none
}

test "a record that isn't due can't be slipped into a disposal as it's carried out" {
  (Shelf { state, box, .. }, id) = signed_shelf(["bo", "cy"])
  var before = state
  stray = before.as_ann((draft, tx) => catalog.add(edit draft, edit tx, "Stray", none))
  expect broken_by(before, :archivist, (draft, tx) => {
    draft.end(id, :destroyed, history.stamp(tx))
    history.add(edit draft, tx, :disposal_carried_out(DisposalNote { disposal: id, record: box }))
    draft.records.put(stray, Record { title: "Stray", lineage: [box, stray], destroyed_by: id })
  }) == "a record is destroyed as it stands"
}

fn State.end(edit self, disposal: Str, outcome: disposals.Outcome, stamp: history.Stamp) {
  _ = @disposals.update(disposal, open => { open.ending = disposals.Ending { outcome, stamp } })
}

test "a disposal can only be withdrawn or rejected while any of its signers is unlisted" {
  (Shelf { state, .. }, id) = signed_shelf(["bo", "cy"])
  listed: List<Text> = ["ann", "bo", "cy", "max"]
  missing = each("ann", "bo", "cy")
  var destroyed = copy state
  take_step(edit destroyed, state.next_tx("max", 0), id, :destroy)

  with settings.Given = settings.give(Roster(listed.filter(name => name != missing))) {
    unlisted = "nothing is approved or destroyed while a signer is unlisted"
    expect broken_by(state, :archivist, (draft, _) => { draft = copy destroyed }) == unlisted
    expect broken_by_recorded(state, :approver, draft => {
      _ = draft.disposals.update(id, disposal => disposal.approvals.push(state.stamp_of("max")))
    }) == unlisted

    expect broken_by(state, :approver, (draft, tx) => take_step(edit draft, tx, id, :reject("No")))
      is none
    expect broken_by(
      state,
      :archivist,
      (draft, tx) => take_step(edit draft, tx, id, :withdraw("Oops")),
    ) is none
  }
}

test "a disposal ends as destroyed just when its records are" {
  (Shelf { state, box, folder, .. }, id) = signed_shelf(["bo", "cy"])
  stamp = state.stamp_of("max")
  not_ended = "destroying a record ends its disposal as destroyed"
  expect broken_by_destroying(state, [box, folder], id) == not_ended
  expect broken_by(state, :archivist, (draft, tx) => {
    take_step(edit draft, tx, id, :destroy)
    draft.end(id, :withdrawn, stamp)
  }) == not_ended

  kept = "a disposal ends as destroyed only if its records are"
  expect broken_by_recorded(state, :archivist, draft => draft.end(id, :destroyed, stamp)) == kept
  expect broken_by(state, :archivist, (draft, tx) => {
    take_step(edit draft, tx, id, :destroy)
    _ = draft.records.update(box, record => { record.destroyed_by = none })
  }) == kept
}

test "a disposal isn't voided by a change somewhere else" {
  (Shelf { state, .. }, id) = signed_shelf([])
  expect broken_by(state, :archivist, (draft, tx) => {
    _ = catalog.add(edit draft, edit tx, "Another box", none)
    draft.end(id, :voided, history.stamp(tx))
  }) == "a disposal is voided only by a change on, above or within it"
}

// Every kind of action that a route can take.
type Act =
  | add
  | move
  | retitle
  | add_rule
  | set_rule
  | enter
  | retract
  | place
  | lift
  | propose
  | propose_run
  | approve
  | reject
  | withdraw
  | destroy

// Returns the State before an action that the rules accept, the one after it, and the duty that it
// takes. The move voids two disposals, and the destruction covers two records.
fn Act.taken(self) -> (State, State, Duty) {
  (Shelf { state, box, folder, rule }, id) =
    signed_shelf(if self == :destroy { ["bo", "cy"] } else { [] })
  var before = state
  other = before.as_ann((draft, tx) => catalog.add(edit draft, edit tx, "Other", none))
  day = time.Date { year: 1950, month: 1, day: 1 }
  before.as_ann((draft, tx) => retention.set_rule(edit draft, tx, other, rule))
  before.as_ann((draft, tx) => schedule.enter_event(edit draft, tx, other, "closed", day))
  if self == :move {
    _ = before.as_ann((draft, tx) => disposals.propose(edit draft, edit tx, other))
  }

  loose = before.as_ann((draft, tx) => catalog.add(edit draft, edit tx, "Loose", none))
  hold = before.as_ann((draft, tx) => holds.place(edit draft, edit tx, loose, "Suit"))

  var after = copy before, tx = before.next_tx("max", 0)
  match self {
    :add => { _ = catalog.add(edit after, edit tx, "Letter", folder) }
    :move => catalog.move(edit after, tx, box, other)
    :retitle => catalog.retitle(edit after, tx, box, "Crate")
    :add_rule => {
      _ = retention.add_rule(edit after, edit tx, retention.find_rule(before, rule))
    }
    :set_rule => retention.set_rule(edit after, tx, folder, rule)
    :enter => schedule.enter_event(edit after, tx, folder, "closed", day)
    :retract => schedule.retract_event(edit after, tx, box, "closed")
    :place => { _ = holds.place(edit after, edit tx, box, "Suit") }
    :lift => holds.lift(edit after, tx, hold, "Settled")
    :propose => { _ = disposals.propose(edit after, edit tx, other) }
    :propose_run => { _ = runs.propose(edit after, edit tx, "Spring", other) }
    :approve => take_step(edit after, tx, id, :approve)
    :reject => take_step(edit after, tx, id, :reject("No"))
    :withdraw => take_step(edit after, tx, id, :withdraw("Oops"))
    :destroy => take_step(edit after, tx, id, :destroy)
  }

  (
    before,
    after,
    match self {
      :place | :lift => :legal
      :approve | :reject => :approver
      else => :archivist
    },
  )
}

// What the history has gained since `before`.
fn State.actions_since(self, before: State) -> List<Action> {
  @history.all().after(before.history.size()).values().map(entry => entry.action)
}

// The rule that's broken if this change has these entries in place of its own.
fn broken_by_telling(before: State, after: State, duty: Duty, actions: [Action]) -> Text? {
  broken_by(before, duty, (draft, tx) => {
    draft = copy after
    draft.history = copy before.history
    for action in actions { history.add(edit draft, tx, action) }
  })
}

test "each action takes its own duty, and no other will do" {
  (before, after, needed) = each(Act.all).taken()
  for duty in Duty.all {
    expect broken_by_telling(before, after, duty, after.actions_since(before))
      == if duty == needed { none } else { some(lacks_duty) }
  }
}

test "no entry of an action can be left out or repeated" {
  (before, after, duty) = each(Act.all).taken()
  actions = after.actions_since(before)
  expect broken_by_telling(before, after, duty, actions) is none

  for at, action in actions {
    expect broken_by_telling(before, after, duty, actions[..at] + actions[at + 1..])
      == if actions.size == 1 {
        "every action is in the history"
      } else {
        "each row that changes has its own entry in the history"
      }

    expect broken_by_telling(before, after, duty, actions + [action])
      == "the history has no gaps, and says nothing twice"
  }
}

// Each way to get one field of an entry wrong, and each other kind of entry with the same fields.
fn misstatements(action: Action) -> List<Action> {
  date = time.Date { year: 1900, month: 1, day: 1 }
  wrong: List<Action> = match action {
    :record_added(it) => [
      :record_added(RecordAdded { ..it, record: "x" }),
      :record_added(RecordAdded { ..it, title: "x" }),
      :record_added(RecordAdded { ..it, parent: none }),
      :record_moved(RecordMoved { record: it.record, from: none, to: it.parent }),
    ]
    :record_moved(it) => [
      :record_moved(RecordMoved { ..it, record: "x" }),
      :record_moved(RecordMoved { ..it, from: "x" }),
      :record_moved(RecordMoved { ..it, to: "x" }),
      :record_added(RecordAdded { record: it.record, title: "Box", parent: it.to }),
    ]
    :record_retitled(it) => [
      :record_retitled(RecordRetitled { ..it, record: "x" }),
      :record_retitled(RecordRetitled { ..it, from: "x" }),
      :record_retitled(RecordRetitled { ..it, to: "x" }),
      :record_added(RecordAdded { record: it.record, title: it.to, parent: none }),
    ]
    :record_destroyed(it) => [
      :record_destroyed(RecordDestroyed { ..it, record: "x" }),
      :record_destroyed(RecordDestroyed { ..it, disposal: "x" }),
      :record_destroyed(RecordDestroyed { ..it, rule: "x" }),
      :record_destroyed(RecordDestroyed { ..it, run: "x" }),
      :record_destroyed(RecordDestroyed { ..it, triggered_on: date }),
    ]
    :run_proposed(it) => [
      :run_proposed(RunProposed { ..it, run: "x" }),
      :run_proposed(RunProposed { ..it, name: "x" }),
      :run_proposed(RunProposed { ..it, within: "x" }),
    ]
    :rule_added(it) => [
      :rule_added(RuleAdded { ..it, rule: "x" }),
      :rule_added(RuleAdded { ..it, terms: retention.Rule { ..it.terms, trigger: "x" } }),
    ]
    :rule_set(it) => [
      :rule_set(RuleSet { ..it, record: "x" }),
      :rule_set(RuleSet { ..it, rule: none }),
    ]
    :event_entered(it) | :event_retracted(it) => [
      it,
      Event { ..it, record: "x" },
      Event { ..it, trigger: "x" },
      Event { ..it, date },
    ].flat_map(event => [Action.event_entered(event), :event_retracted(event)])
    :hold_placed(it) | :hold_lifted(it) => [
      it,
      HoldNote { ..it, record: "x" },
      HoldNote { ..it, hold: "x" },
    ].flat_map(note => [Action.hold_placed(note), :hold_lifted(note)])
    :disposal_proposed(it)
      | :disposal_approved(it)
      | :disposal_rejected(it)
      | :disposal_withdrawn(it)
      | :disposal_voided(it)
      | :disposal_carried_out(it) => [
        it,
        DisposalNote { ..it, record: "x" },
        DisposalNote { ..it, disposal: "x" },
        DisposalNote { ..it, run: "x" },
        DisposalNote { ..it, run: none },
      ].flat_map(note => [
        Action.disposal_proposed(note),
        :disposal_approved(note),
        :disposal_rejected(note),
        :disposal_withdrawn(note),
        :disposal_voided(note),
        :disposal_carried_out(note),
      ])
  }

  wrong.filter(other => other != action)
}

test "no entry can be of the wrong kind, or about the wrong thing" {
  (before, after, duty) = each(Act.all).taken()
  actions = after.actions_since(before)
  for at, action in actions {
    for wrong in misstatements(action) {
      expect broken_by_telling(before, after, duty, actions[..at] + [wrong] + actions[at + 1..])
        == "each entry in the history says what its change did"
    }
  }
}
