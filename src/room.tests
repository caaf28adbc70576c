import json
import runtime
import tasks
import server/scenarios { set_disk_fault, start, wait }
import ./contracts { Contracts, all_done, try_on_run, try_run }
import ./scene {
  add_record, ann, approved_disposal, due_box, due_shelf, is_destroyed, outcome, person,
  try_destroy, with_server,
}

with scenarios

fn try_hold(record: Str, reason: Str) -> Text {
  body = json.object().put("record", record).put("reason", reason).finish()
  outcome(person("lee").post("/holds", body))
}

test "a record isn't destroyed when there's no room for its hold" {
  with_server(() => {
    folder = due_shelf().folder
    id = approved_disposal(folder)

    runtime.simulate_memory_shortage(true)
    expect try_hold(folder, "r".repeat(2_000)) == "507 memory"
    expect try_destroy(id) == "507 memory" and not is_destroyed(folder)

    runtime.simulate_memory_shortage(false)
    start([])
    expect try_destroy(id) == "200"
  })
}

test "a run isn't proposed or destroyed while memory is short" {
  with_server(() => {
    made = Contracts()
    run = made.approved_run()
    runtime.simulate_memory_shortage(true)
    expect outcome(try_run(made.id("Contracts"))) == "507 memory"
    expect try_on_run("ann", run, "destroy") == "507 memory"

    runtime.simulate_memory_shortage(false)
    expect try_on_run("ann", run, "destroy") == all_done(4)
  })
}

type Depth = Int where 0 <= it <= 29
type Contents = Int where 0 <= it <= 3
type ReasonSize = Int where 1 <= it <= 2_000

// The store goes by how much a change adds, which depends on all three of these.
test "while memory is short, a hold keeps its record whether or not it's saved" (
  depth: Depth,
  contents: Contents,
  reason_size: ReasonSize,
) {
  set_time_limit(5m)
  with_server(() => {
    var record = due_shelf().collection
    for _ in 0..depth { record = add_record(inside: record) }
    for _ in 0..contents { _ = add_record(inside: record) }
    id = approved_disposal(record)

    runtime.simulate_memory_shortage(true)
    is_saved = try_hold(record, "r".repeat(reason_size)) == "201"
    _ = try_destroy(id)
    expect not is_destroyed(record)

    runtime.simulate_memory_shortage(false)
    expect try_destroy(id) == if is_saved { "409 held" } else { "507 halted" }
  })
}

type Shortage = full_disk | failing_disk | memory

// There's room again afterward, as there would be at once for a write that needs less.
fn Shortage.during<T>(self, steps: fn() -> T) -> T {
  match self {
    :full_disk => set_disk_fault(:full, optional: true)
    :failing_disk => set_disk_fault(:error, optional: true)
    :memory => runtime.simulate_memory_shortage(true)
  }

  ended = steps()
  set_disk_fault(:ok)
  runtime.simulate_memory_shortage(false)
  wait(1m)
  ended
}

// A due folder, which is the only item of an approved run.
data Doomed { box: Text, folder: Text, run: Text, item: Text }

fn Doomed.new() -> Doomed {
  box = due_box()
  folder = add_record(inside: box)
  run = try_run(folder).text_at("id")
  for who in ["bo", "cy"] { expect try_on_run(who, run, "approve") == all_done(1) }
  Doomed { box, folder, run, item: ann().get("/disposals?within={folder}").text_at("items.0.id") }
}

fn Doomed.expect_halted(self) {
  expect try_destroy(@item) == "507 halted" and try_on_run("ann", @run, "destroy") == "507 halted"
  expect not is_destroyed(@folder)
}

test "whatever keeps a hold from being saved, nothing is destroyed until a restart" {
  shortage = each(Shortage.all)
  with_server(() => {
    (disputed, other) = (Doomed(), Doomed())
    expect shortage.during(() => try_hold(disputed.box, "r".repeat(2_000))).starts_with("5")
    disputed.expect_halted()
    other.expect_halted()
    expect try_hold(disputed.box, "Suit") == "201"

    start([])
    expect try_destroy(disputed.item) == "409 held" and try_destroy(other.item) == "200"
  })
}

test "a hold that's refused for its own fault stops nothing" {
  with_server(() => {
    doomed = Doomed()
    body = json.object().put("record", doomed.folder)
    expect outcome(person("lee").post("/holds", body.finish())) == "400 bad_request"
    expect try_hold("nope", "Suit") == "404 not_found"
    expect outcome(person("bo").post("/holds", body.put("reason", "Suit").finish()))
      == "403 not_allowed"
    expect try_destroy(doomed.item) == "200"
  })
}

test "a destruction that was done is still acknowledged when it's repeated after a refused hold" {
  with_server(() => {
    (client, path) = (ann().with_header("idempotency-key", "once"), "/runs/{Doomed().run}/destroy")
    expect client.post(path, "").body == all_done(1)
    other = add_record()
    expect Shortage.full_disk.during(() => try_hold(other, "Suit")) == "507 full"
    expect client.post(path, "").body == all_done(1)
  })
}
