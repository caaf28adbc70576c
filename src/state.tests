// These break each rule in `State.rules` on purpose. The routes never do, so nothing else would
// notice if a rule were weakened or removed.

// Returns the name of the rule that this edit breaks, if someone with this duty makes it.
fn broken_by(before: State, duty: Duty, make_edit: fn(edit State, edit Tx)) -> Text? {
  var after = copy before, tx = saved_state.fake_tx("max", Moment.epoch(), duty.flag)
  make_edit(edit after, edit tx)
  saved_state.run_rules(before, after, edit tx)
  copy Str((try tx.broken_rule).text())
}

test "only an archivist changes the catalog" {
  duty = each(Duty.all)
  broken = broken_by(State {}, duty, (state, tx) => { _ = catalog.add(edit state, edit tx, "Box") })
  expect broken == if duty == :archivist { none } else { "only an archivist changes the catalog" }
}
