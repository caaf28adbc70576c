// These break each rule in `State.rules` on purpose. The routes never do, so nothing else would
// notice if a rule were weakened or removed.

// Fake changes at one instant would make the same ids, so each is a second after the last.
fn State.next_tx(self, who: Str, role: Int) -> Tx {
  saved_state.fake_tx(who, Moment.epoch() + 1s * @history.size(), role)
}

// Returns the name of the rule that this edit breaks, if someone with this duty makes it.
fn broken_by(before: State, duty: Duty, make_edit: fn(edit State, edit Tx)) -> Text? {
  var after = copy before, tx = before.next_tx("max", duty.flag)
  make_edit(edit after, edit tx)
  saved_state.run_rules(before, after, edit tx)
  copy Str((try tx.broken_rule).text())
}

// Makes a change in Ann's name, without testing the rules.
fn State.as_ann<T>(edit self, make_edit: fn(edit State, edit Tx) -> T) -> T {
  var tx = @next_tx("ann", 0)
  make_edit(edit self, edit tx)
}

const lacks_duty = "a change is made by someone who has the duty"

test "only an archivist changes the catalog" {
  duty = each(Duty.all)
  broken = broken_by(State {}, duty, (state, tx) => { _ = catalog.add(edit state, edit tx, "Box") })
  expect broken == if duty == :archivist { none } else { lacks_duty }
}

test "the history can't be rewritten, forged or skipped" {
  var before = State {}
  _ = before.as_ann((state, tx) => catalog.add(edit state, edit tx, "Box"))
  entry = before.history.get(1) else panic("adding a record adds an entry")

  only_grows = "the history only gains entries, in the caller's name"
  expect broken_by(before, :archivist, (state, _) => state.history.remove(1)) == only_grows
  expect broken_by(before, :archivist, (state, _) => state.history.put(2, entry)) == only_grows
  expect broken_by(before, :archivist, (state, tx) => {
    state.history.put(1, history.Entry { ..entry, stamp: history.stamp(tx) })
  }) == only_grows

  expect broken_by(before, :archivist, (state, tx) => {
    _ = catalog.add(edit state, edit tx, "Box")
    state.history.remove(2)
  }) == "every action is in the history"
}
