import ./catalog { Record }
import ./disposals { Disposal, Ending }
import ./history { Stamp }
import ./holds { Hold }

const stamp = Stamp { by: "ann", at: Moment.epoch() }

fn record(lineage: Lineage) -> Record { Record { title: "Papers", lineage } }
fn hold(lineage: Lineage) -> Hold { Hold { lineage, reason: "Suit", placed: stamp } }
fn disposal(lineage: Lineage) -> Disposal { Disposal { lineage, record_count: 1, proposed: stamp } }

// A folder in a box, which is held and proposed.
fn saved() -> State {
  var state = State {}
  state.records.put("box", record(["box"]))
  state.records.put("folder", record(["box", "folder"]))
  state.holds.put("hold", hold(["box", "folder"]))
  state.disposals.put("disposal", disposal(["box", "folder"]))
  state
}

test "what's destroyed, lifted or closed may be out of date" {
  var state = saved()
  state.records.put("gone", Record { ..record(["elsewhere", "gone"]), destroyed_by: "closed" })
  state.holds.put("lifted", Hold { ..hold(["folder"]), lifted: stamp })
  state.disposals.put("closed", Disposal {
    ..disposal(["folder"]),
    ending: Ending { outcome: :voided, stamp },
  })

  expect refuse_if_invalid(state) succeeds
}

type Fault =
  | wrong_id
  | no_parent
  | stale_record
  | destroyed_parent
  | stale_hold
  | stale_disposal
  | overlap

test "data whose lineages disagree is refused" {
  var state = saved()
  match each(Fault.all) {
    :wrong_id => state.records.put("letter", record(["box", "other"]))
    :no_parent => state.records.put("letter", record(["nowhere", "letter"]))
    :stale_record => state.records.put("letter", record(["folder", "letter"]))
    :destroyed_parent => state.records.put("box", Record { ..record(["box"]), destroyed_by: "x" })
    :stale_hold => state.holds.put("hold", hold(["folder"]))
    :stale_disposal => state.disposals.put("disposal", disposal(["folder"]))
    :overlap => state.disposals.put("another", disposal(["box"]))
  }

  expect refuse_if_invalid(state) fails error.Error { .. }
}

test "a history is accepted only if it's numbered from 1 with no gaps" {
  numbers: List<Int> = each([1, 2], [2], [1, 3], [0, 1])
  var state = saved()
  action = history.Action.rule_set(history.RuleSet { record: "box", rule: none })
  for number in numbers { state.history.put(number, history.Entry { stamp, action }) }
  if numbers == [1, 2] {
    expect refuse_if_invalid(state) succeeds
  } else {
    expect refuse_if_invalid(state) fails error.Error { .. }
  }
}
