// These break the rules about duties, the catalog, holds, disposals and runs on purpose.

import settings
import ./history { DisposalNote }
import ./runs
import ./state {
  Shelf, as_ann, broken_by, broken_by_recorded, lacks_duty, next_tx, shelf, signed_shelf, stamp_of,
  take_step,
}

with settings.Given = settings.give(Roster(["ann", "bo", "cy", "max", "Işık"]))

const only_lifted = "a hold is placed and then only lifted, each in the caller's name"
const out_of_order = "a disposal only gains an approval or ends once, in the caller's name"

fn broken_by_proposing(before: State, lineage: catalog.Lineage, record_count: Int) -> Text? {
  new = Disposal { lineage, record_count, proposed: stamp_of(before, "max") }
  broken_by_recorded(before, :archivist, draft => draft.disposals.put("new", new))
}

fn broken_by_destroying(before: State, records: [Str], disposal: Str) -> Text? {
  broken_by_recorded(
    before,
    :archivist,
    draft => for id in records {
      _ = draft.records.update(id, record => { record.destroyed_by = disposal })
    },
  )
}

fn State.end(edit self, disposal: Str, outcome: disposals.Outcome, stamp: history.Stamp) {
  _ = @disposals.update(disposal, open => { open.ending = disposals.Ending { outcome, stamp } })
}

// ## Duties

test "only an archivist changes the catalog" {
  duty = each(Duty.all)
  broken =
    broken_by(State {}, duty, (state, tx) => { _ = catalog.add(edit state, edit tx, "Box", none) })
  expect broken == if duty == :archivist { none } else { lacks_duty }
}

test "only legal staff place a hold" {
  Shelf { state: before, box, .. } = shelf()
  duty = each(Duty.all)
  broken =
    broken_by(before, duty, (state, tx) => { _ = holds.place(edit state, edit tx, box, "Suit") })
  expect broken == if duty == :legal { none } else { lacks_duty }
}

test "only an approver signs, and only in their own name" {
  Shelf { state, box, .. } = shelf()
  var before = state
  id = as_ann(edit before, (draft, tx) => disposals.propose(edit draft, edit tx, box))

  duty = each(Duty.all)
  expected = if duty == :approver { none } else { some(lacks_duty) }
  expect broken_by(before, duty, (draft, tx) => take_step(edit draft, tx, id, :approve)) == expected
  expect broken_by(before, duty, (draft, tx) => take_step(edit draft, tx, id, :reject("No")))
    == expected

  forged = history.Stamp { by: "bo", at: Moment.epoch() }
  expect broken_by_recorded(before, :approver, draft => {
    _ = draft.disposals.update(id, disposal => disposal.approvals.push(forged))
  }) == out_of_order
}

// ## The catalog

test "a record can't vanish, or disagree with its parent about where it is" {
  Shelf { state: before, box, folder, .. } = shelf()
  expect broken_by_recorded(before, :archivist, state => state.records.remove(folder))
    == "a record never leaves the catalog, or changes once it's destroyed"

  wrong: List<catalog.Lineage> = [["other"], ["nowhere", "new"], [folder, "new"]]
  for lineage in wrong {
    expect broken_by_recorded(before, :archivist, state => state.records.put("new", Record {
      title: "New",
      lineage,
    })) == "a record's lineage is its parent's, and then itself"
  }

  // The box is moved, and its folder is left behind.
  expect broken_by_recorded(before, :archivist, state => {
    state.records.put("new", Record { title: "New", lineage: ["new"] })
    _ = state.records.update(box, record => { record.lineage = ["new", box] })
  }) == "a record's lineage is its parent's, and then itself"
}

test "a retention rule can't be shortened" {
  Shelf { state: before, rule, .. } = shelf()
  expect broken_by_recorded(before, :archivist, state => {
    _ = state.retention_rules.update(rule, terms => { terms.period.years = 0 })
  }) == "a retention rule is never edited or removed"
}

test "no event is given a date before the year 1000, but one that has it still counts" {
  Shelf { state, box, folder, .. } = shelf()
  var before = state
  early = time.Date { year: 999, month: 12, day: 30 }
  before.events.put((box, "closed"), early)
  expect schedule.is_due(before, [box], time.Date { year: 1000, month: 12, day: 31 })

  for record in [box, folder] {
    expect broken_by_recorded(before, :archivist, draft => {
      draft.events.put((record, "closed"), time.Date { ..early, day: 31 })
    }) == "no new event is dated before the year 1000"
  }

  corrected = time.Date { year: 1000, month: 1, day: 1 }
  expect broken_by(before, :archivist, (draft, tx) => {
    schedule.enter_event(edit draft, tx, box, "closed", corrected)
  }) is none

  expect broken_by(before, :archivist, (draft, tx) => {
    schedule.retract_event(edit draft, tx, box, "closed")
  }) is none
}

test "a destroyed record's rule and events can't change" {
  (Shelf { state, box, folder, rule }, id) = signed_shelf(["bo", "cy"])
  var before = state
  as_ann(edit before, (draft, tx) => take_step(edit draft, tx, id, :destroy))

  change = each("give", "take away", "enter", "retract")
  broken = broken_by_recorded(before, :archivist, draft => match change {
    "give" => draft.own_rules.put(folder, rule)
    "take away" => draft.own_rules.remove(box)
    "enter" => draft.events.put((box, "closed"), time.Date { year: 1950, month: 1, day: 1 })
    else => draft.events.remove((box, "closed"))
  })

  expect broken == "a destroyed record keeps its own rule and events"
}

// ## Holds

test "a hold can't be placed or lifted in someone else's name" {
  Shelf { state, box, .. } = shelf()
  var before = state
  id = as_ann(edit before, (draft, tx) => holds.place(edit draft, edit tx, box, "Suit"))
  (hold, own, other) = (holds.find(before, id), stamp_of(before, "max"), stamp_of(before, "lee"))

  for (key, forged) in [
    ("new", Hold { ..hold, placed: other }),
    ("new", Hold { ..hold, placed: own, lifted: other }),
    (id[..], Hold { ..hold, lifted: other }),
  ] {
    expect broken_by_recorded(before, :legal, draft => draft.holds.put(key, forged)) == only_lifted
  }
}

test "a hold can't be erased, redirected or left behind" {
  Shelf { state, box, folder, .. } = shelf()
  var before = state
  id = as_ann(edit before, (draft, tx) => holds.place(edit draft, edit tx, box, "Suit"))

  misplaced = Hold { ..holds.find(before, id), lineage: [folder] }
  expect broken_by_recorded(before, :legal, draft => draft.holds.remove(id)) == only_lifted
  expect broken_by_recorded(before, :legal, draft => draft.holds.put(id, misplaced)) == only_lifted
  expect broken_by_recorded(before, :legal, draft => draft.holds.put("new", Hold {
    ..misplaced,
    placed: stamp_of(before, "max"),
  })) == "a hold is placed on a record where it is"

  expect broken_by_recorded(before, :archivist, draft => {
    _ = draft.records.update(folder, record => { record.lineage = [folder] })
  }) == "a held record doesn't move"
}

// ## Disposals

test "a disposal can't be erased, redirected or reopened" {
  Shelf { state, box, folder, .. } = shelf()
  var before = state
  id = as_ann(edit before, (draft, tx) => disposals.propose(edit draft, edit tx, folder))
  open = disposals.find(before, id)

  expect broken_by_recorded(before, :archivist, draft => draft.disposals.remove(id)) == out_of_order
  expect broken_by_recorded(before, :archivist, draft => draft.disposals.put("forged", open))
    == out_of_order
  expect broken_by_recorded(before, :archivist, draft => draft.disposals.put(id, Disposal {
    ..open,
    lineage: [box],
  })) == out_of_order

  as_ann(edit before, (draft, tx) => take_step(edit draft, tx, id, :withdraw("Too soon")))
  expect broken_by_recorded(before, :archivist, draft => draft.disposals.put(id, open))
    == out_of_order
}

test "a disposal can't be ended in someone else's name" {
  Shelf { state, box, .. } = shelf()
  var before = state
  id = as_ann(edit before, (draft, tx) => disposals.propose(edit draft, edit tx, box))

  ending = disposals.Ending { outcome: each(disposals.Outcome.all), stamp: stamp_of(before, "bo") }
  duty: Duty = if ending.outcome == :rejected { :approver } else { :archivist }
  expect broken_by_recorded(before, duty, draft => {
    _ = draft.disposals.update(id, disposal => { disposal.ending = ending })
  }) == out_of_order
}

test "a new disposal can't misstate what it covers, or cover what another does" {
  Shelf { state, box, folder, .. } = shelf()
  disagrees = "a new disposal's lineage and count agree with the catalog"
  expect broken_by_proposing(state, [folder], 1) == disagrees
  expect broken_by_proposing(state, ["nowhere"], 0) == disagrees
  for count in [1, 3] { expect broken_by_proposing(state, [box], count) == disagrees }

  var before = copy state
  _ = as_ann(edit before, (draft, tx) => disposals.propose(edit draft, edit tx, each(box, folder)))
  expect broken_by_proposing(before, [box], 2) == "a new disposal overlaps no other"
  expect broken_by_proposing(before, [box, folder], 1) == "a new disposal overlaps no other"
}

test "a record can't have more open disposals within it than a change can void" {
  Shelf { state, box, folder, .. } = shelf()
  var before = state
  for n in 1..catalog.max_batch {
    lineage: catalog.Lineage = [box, "{n}"]
    before.records.put("{n}", Record { title: "Papers", lineage })
    before.disposals.put("{n}", Disposal {
      lineage,
      record_count: 1,
      proposed: stamp_of(before, "ann"),
    })
  }

  expect broken_by(before, :archivist, (draft, tx) => {
    _ = disposals.propose(edit draft, edit tx, folder)
  }) is none

  letter = as_ann(edit before, (draft, tx) => catalog.add(edit draft, edit tx, "Letter", box))
  _ = as_ann(edit before, (draft, tx) => disposals.propose(edit draft, edit tx, letter))
  expect broken_by_proposing(before, [box, folder], 1)
    == "a record has no more open disposals than one change can void"
}

test "what an open disposal covers can't change" {
  Shelf { state, box, folder, .. } = shelf()
  var before = state
  _ = as_ann(edit before, (draft, tx) => disposals.propose(edit draft, edit tx, each(box, folder)))

  change = each("file", "move", "box's title", "folder's title", "rule", "event")
  broken = broken_by_recorded(before, :archivist, draft => match change {
    "file" => draft.records.put("new", Record { title: "New", lineage: [box, folder, "new"] })
    "move" => draft.records.put(folder, Record { title: "Folder", lineage: [folder] })
    "box's title" => draft.records.put(box, Record { title: "Crate", lineage: [box] })
    "folder's title" => draft.records.put(folder, Record { title: "File", lineage: [box, folder] })
    "rule" => draft.own_rules.remove(box)
    else => draft.events.remove((box, "closed"))
  })

  expect broken == "an open disposal's records keep their titles, places, rules and events"
}

test "a disposal can only be withdrawn or rejected while any of its signers is unlisted" {
  (Shelf { state, .. }, id) = signed_shelf(["bo", "cy"])
  listed: List<Text> = ["ann", "bo", "cy", "max"]
  missing = each("ann", "bo", "cy")
  var destroyed = copy state
  take_step(edit destroyed, next_tx(state, "max", 0), id, :destroy)

  with settings.Given = settings.give(Roster(listed.filter(name => name != missing))) {
    unlisted = "nothing is approved or destroyed while a signer is unlisted"
    expect broken_by(state, :archivist, (draft, _) => { draft = copy destroyed }) == unlisted
    expect broken_by_recorded(state, :approver, draft => {
      _ = draft.disposals.update(id, disposal => disposal.approvals.push(stamp_of(state, "max")))
    }) == unlisted

    expect broken_by(state, :approver, (draft, tx) => take_step(edit draft, tx, id, :reject("No")))
      is none
    expect broken_by(
      state,
      :archivist,
      (draft, tx) => take_step(edit draft, tx, id, :withdraw("Oops")),
    ) is none
  }
}

test "a disposal isn't voided by a change somewhere else" {
  (Shelf { state, .. }, id) = signed_shelf([])
  expect broken_by(state, :archivist, (draft, tx) => {
    _ = catalog.add(edit draft, edit tx, "Another box", none)
    draft.end(id, :voided, history.stamp(tx))
  }) == "a disposal is voided only by a change on, above or within it"
}

// ## Runs

test "a run can't be forged, edited or joined" {
  Shelf { state, box, folder, .. } = shelf()
  var before = state
  letter = as_ann(edit before, (draft, tx) => catalog.add(edit draft, edit tx, "Letter", box))
  id = as_ann(edit before, (draft, tx) => runs.propose(edit draft, edit tx, "Spring", folder))
  run = runs.find(before, id)

  stays = "a run is proposed in the caller's name, and never changes"
  edited = runs.Run { ..run, proposed: stamp_of(before, "max") }
  expect broken_by_recorded(before, :archivist, draft => draft.runs.put("forged", run)) == stays
  expect broken_by_recorded(before, :archivist, draft => draft.runs.put(id, edited)) == stays
  expect broken_by_recorded(before, :archivist, draft => draft.runs.remove(id)) == stays

  for joined in [id[..], "a later run"] {
    expect broken_by(before, :archivist, (draft, tx) => {
      _ = disposals.propose(edit draft, edit tx, letter, run: joined)
    }) == "nothing joins a run once it's proposed"
  }

  alone = as_ann(edit before, (draft, tx) => disposals.propose(edit draft, edit tx, letter))
  expect broken_by_recorded(before, :archivist, draft => {
    _ = draft.disposals.update(alone, disposal => { disposal.run = id })
  }) == out_of_order
}

// ## Destruction

test "destruction takes two approvers other than the proposer" {
  wrong: List<List<Text>> = [
    [],
    ["bo"],
    ["bo", "bo"],
    ["ann", "bo"],
    ["bo", "ann"],
    ["bo", "Bo"],
    ["Ann", "bo"],
    ["Işık", "IŞIK"],
    ["ann\u{200e}", "bo"],
  ]
  for signers in wrong {
    (made, id) = signed_shelf(signers.map(name => name[..]))
    expect broken_by_destroying(made.state, [made.box, made.folder], id)
      == "nothing is destroyed without two other people's approval"
  }
}

test "a disposal that one person signed under two spellings still needs another" {
  (made, id) = signed_shelf(["bo", "Bo"])
  var state = made.state
  expect not disposals.find(state, id).is_approved()

  take_step(edit state, next_tx(state, "cy", 0), id, :approve)
  expect broken_by(state, :archivist, (draft, tx) => take_step(edit draft, tx, id, :destroy))
    is none
}

test "an approved disposal can't destroy early, under a hold, in part or twice" {
  (Shelf { state, box, folder, .. }, id) = signed_shelf(["bo", "cy"])
  expect broken_by(state, :archivist, (draft, tx) => take_step(edit draft, tx, id, :destroy))
    is none
  expect broken_by_destroying(state, [box], id)
    == "what's inside a destroyed record is destroyed too"

  var untriggered = copy state, held = copy state, done = copy state
  untriggered.events.remove((box, "closed"))
  expect broken_by_destroying(untriggered, [box, folder], id)
    == "nothing is destroyed before it's due"

  _ = as_ann(edit held, (draft, tx) => holds.place(edit draft, edit tx, box, "Suit"))
  expect broken_by_destroying(held, [folder], id) == "nothing is destroyed under a hold"

  as_ann(edit done, (draft, tx) => take_step(edit draft, tx, id, :destroy))
  expect broken_by_destroying(done, [folder], "other")
    == "a record never leaves the catalog, or changes once it's destroyed"
}

test "a record that isn't due can't be slipped into a disposal as it's carried out" {
  (Shelf { state, box, .. }, id) = signed_shelf(["bo", "cy"])
  var before = state
  stray = as_ann(edit before, (draft, tx) => catalog.add(edit draft, edit tx, "Stray", none))
  expect broken_by(before, :archivist, (draft, tx) => {
    draft.end(id, :destroyed, history.stamp(tx))
    history.add(edit draft, tx, :disposal_carried_out(DisposalNote { disposal: id, record: box }))
    draft.records.put(stray, Record { title: "Stray", lineage: [box, stray], destroyed_by: id })
  }) == "a record is destroyed as it stands"
}

test "a disposal ends as destroyed just when its records are" {
  (Shelf { state, box, folder, .. }, id) = signed_shelf(["bo", "cy"])
  stamp = stamp_of(state, "max")
  not_ended = "destroying a record ends its disposal as destroyed"
  expect broken_by_destroying(state, [box, folder], id) == not_ended
  expect broken_by(state, :archivist, (draft, tx) => {
    take_step(edit draft, tx, id, :destroy)
    draft.end(id, :withdrawn, stamp)
  }) == not_ended

  kept = "a disposal ends as destroyed only if its records are"
  expect broken_by_recorded(state, :archivist, draft => draft.end(id, :destroyed, stamp)) == kept
  expect broken_by(state, :archivist, (draft, tx) => {
    take_step(edit draft, tx, id, :destroy)
    _ = draft.records.update(box, record => { record.destroyed_by = none })
  }) == kept
}
