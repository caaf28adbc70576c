// For the tests that break each rule in `State.rules` on purpose, which are in safeguards.tests and
// history_checks.tests. The routes never do, so nothing else would notice if a rule were weakened.

import time
import ./access { Duty }
import ./history { RecordAdded }
import ./period

// ## Making a State

// Fake changes at one instant would make the same ids, so each is a second after the last.
pub fn next_tx(state: State, who: Str, role: Int) -> Tx {
  saved_state.fake_tx(who, Moment.epoch() + 1s * state.history.size(), role)
}

// Makes a change in Ann's name, without testing the rules.
pub fn as_ann<T>(edit state: State, make_edit: fn(edit State, edit Tx) -> T) -> T {
  var tx = next_tx(state, "ann", 0)
  make_edit(edit state, edit tx)
}

pub fn take_step(edit state: State, tx: Tx, disposal: Str, step: disposals.Step) {
  disposals.advance(edit state, tx, disposal, step, access.roster())
}

// A box with a folder in it, both of which are due.
pub data Shelf { state: State, box: Text, folder: Text, rule: Text }

pub fn shelf() -> Shelf {
  var state = State {}
  box = as_ann(edit state, (draft, tx) => catalog.add(edit draft, edit tx, "Box", none))
  folder = as_ann(edit state, (draft, tx) => catalog.add(edit draft, edit tx, "Folder", box))
  terms = retention.Rule { name: "Year", trigger: "closed", period: period.Period { years: 1 } }
  rule = as_ann(edit state, (draft, tx) => retention.add_rule(edit draft, edit tx, terms))
  as_ann(edit state, (draft, tx) => retention.set_rule(edit draft, tx, box, rule))
  closed = time.Date { year: 1960, month: 1, day: 1 }
  as_ann(edit state, (draft, tx) => schedule.enter_event(edit draft, tx, box, "closed", closed))
  Shelf { state, box, folder, rule }
}

// A shelf whose box Ann has proposed, and these people have signed for. Returns the disposal's id
// too.
pub fn signed_shelf(signers: [Str]) -> (Shelf, Text) {
  var made = shelf()
  box = copy made.box
  id = as_ann(edit made.state, (draft, tx) => disposals.propose(edit draft, edit tx, box))
  approvals = signers.map(by => history.Stamp { by, at: Moment.epoch() })
  _ = made.state.disposals.update(id, disposal => { disposal.approvals = approvals })
  (made, id)
}

// ## Finding the rule that a change breaks

pub const lacks_duty = "a change is made by someone who has the duty"

// Returns the name of the rule that this edit breaks, if someone with this duty makes it.
pub fn broken_by(before: State, duty: Duty, make_edit: fn(edit State, edit Tx)) -> Text? {
  var after = copy before, tx = next_tx(before, "max", duty.flag)
  make_edit(edit after, edit tx)
  saved_state.run_rules(before, after, edit tx)
  copy Str((try tx.broken_rule).text())
}

// The stamp of the change that `broken_by` makes, as if this person had made it.
pub fn stamp_of(state: State, who: Str) -> history.Stamp { history.stamp(next_tx(state, who, 0)) }

// Like `broken_by`, but adds an entry to the history, so that another rule is the first to object.
pub fn broken_by_recorded(before: State, duty: Duty, make_edit: fn(edit State)) -> Text? {
  broken_by(before, duty, (state, tx) => {
    make_edit(edit state)
    history.add(edit state, tx, :record_added(RecordAdded {
      record: "x",
      title: "x",
      parent: none,
    }))
  })
}
