import server/saved_state
import ./catalog { Title }

type Pick = Int where 0 <= it < 3

// All of these happen at one instant, so only the entries' numbers tell them apart.
test "every earlier title can be read back" (corrections: List<(Pick, Pick)>) {
  var state = State {}, tx = saved_state.fake_tx("ann", Moment.epoch(), 0)
  var titles: List<Title> = ["Box 0", "Box 1", "Box 2"]
  ids = titles.map(title => catalog.add(edit state, edit tx, title, none))

  var seen = Map.of_pairs([(Int(state.history.size()), titles)])
  for (record, label) in corrections {
    titles[record] = "Box {label}"
    catalog.retitle(edit state, tx, ids[record], titles[record])
    seen[state.history.size()] = titles
  }

  for number, then in seen {
    for at, id in ids { expect title_at(state, id, number) == then[at] }
  }
}
