import json
import runtime
import server/scenarios
import ./scene {
  add_record, approved_disposal, due_shelf, is_destroyed, outcome, person, try_destroy, with_server,
}

with scenarios

fn try_hold(record: Str, reason: Str) -> Text {
  body = json.object().put("record", record).put("reason", reason).finish()
  outcome(person("lee").post("/holds", body))
}

test "a record isn't destroyed when there's no room for its hold" {
  with_server(() => {
    folder = due_shelf().folder
    id = approved_disposal(folder)

    runtime.simulate_memory_shortage(true)
    expect try_hold(folder, "r".repeat(2_000)) == "507 memory"
    expect try_destroy(id) == "507 memory" and not is_destroyed(folder)

    runtime.simulate_memory_shortage(false)
    expect try_destroy(id) == "200"
  })
}
