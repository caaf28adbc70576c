import json
import runtime
import server/scenarios
import ./contracts { Contracts, all_done, try_on_run, try_run }
import ./scene {
  add_record, approved_disposal, due_shelf, is_destroyed, outcome, person, try_destroy, with_server,
}

with scenarios

fn try_hold(record: Str, reason: Str) -> Text {
  body = json.object().put("record", record).put("reason", reason).finish()
  outcome(person("lee").post("/holds", body))
}

test "a record isn't destroyed when there's no room for its hold" {
  with_server(() => {
    folder = due_shelf().folder
    id = approved_disposal(folder)

    runtime.simulate_memory_shortage(true)
    expect try_hold(folder, "r".repeat(2_000)) == "507 memory"
    expect try_destroy(id) == "507 memory" and not is_destroyed(folder)

    runtime.simulate_memory_shortage(false)
    expect try_destroy(id) == "200"
  })
}

test "a run isn't proposed or destroyed while memory is short" {
  with_server(() => {
    made = Contracts()
    run = made.approved_run()
    runtime.simulate_memory_shortage(true)
    expect outcome(try_run(made.id("Contracts"))) == "507 memory"
    expect try_on_run("ann", run, "destroy") == "507 memory"

    runtime.simulate_memory_shortage(false)
    expect try_on_run("ann", run, "destroy") == all_done(4)
  })
}

type Depth = Int where 0 <= it <= 29
type Contents = Int where 0 <= it <= 3
type ReasonSize = Int where 1 <= it <= 2_000

// The store goes by how much a change adds, which depends on all three of these.
test "while memory is short, a hold keeps its record whether or not it's saved" (
  depth: Depth,
  contents: Contents,
  reason_size: ReasonSize,
) {
  set_time_limit(5m)
  with_server(() => {
    var record = due_shelf().collection
    for _ in 0..depth { record = add_record(inside: record) }
    for _ in 0..contents { _ = add_record(inside: record) }
    id = approved_disposal(record)

    runtime.simulate_memory_shortage(true)
    is_saved = try_hold(record, "r".repeat(reason_size)) == "201"
    _ = try_destroy(id)
    expect not is_destroyed(record)

    runtime.simulate_memory_shortage(false)
    expect try_destroy(id) == if is_saved { "409 held" } else { "200" }
  })
}
