// Scenes in which a write isn't saved, for want of storage or memory.

import runtime
import server/scenarios { set_disk_fault, start, wait }
import ./contracts { Contracts }
import ./every_write { Doomed, write_routes }
import ./scene {
  add_record, all_done, ann, approved_disposal, due_box, due_shelf, hold_body, is_destroyed, object,
  outcome, person, propose_disposal, try_destroy, try_hold, try_move, try_on_run, try_run,
  with_server,
}

with scenarios

type Shortage = full_disk | failing_disk | memory

// There's room again afterward, as there would be at once for a write that needs less.
fn Shortage.during<T>(self, steps: fn() -> T) -> T {
  match self {
    :full_disk => set_disk_fault(:full, optional: true)
    :failing_disk => set_disk_fault(:error, optional: true)
    :memory => runtime.simulate_memory_shortage(true)
  }

  ended = steps()
  set_disk_fault(:ok)
  runtime.simulate_memory_shortage(false)
  wait(1m)
  ended
}

fn Doomed.expect_halted(self) {
  expect try_destroy(@item) == "507 halted" and try_on_run("ann", @run, "destroy") == "507 halted"
  expect not is_destroyed(@folder)
}

fn Doomed.survives_destruction(self) -> Bool {
  _ = try_destroy(@item)
  not is_destroyed(@folder)
}

// ## Short memory

test "a record isn't destroyed when there's no room for its hold" {
  with_server(() => {
    folder = due_shelf().folder
    id = approved_disposal(folder)

    runtime.simulate_memory_shortage(true)
    expect try_hold(folder, "r".repeat(2_000)) == "507 memory"
    expect try_destroy(id) == "507 memory" and not is_destroyed(folder)

    runtime.simulate_memory_shortage(false)
    start([])
    expect try_destroy(id) == "200"
  })
}

test "a run isn't proposed or destroyed while memory is short" {
  with_server(() => {
    made = Contracts()
    run = made.approved_run()
    runtime.simulate_memory_shortage(true)
    expect outcome(try_run(made.id("Contracts"))) == "507 memory"
    expect try_on_run("ann", run, "destroy") == "507 memory"

    runtime.simulate_memory_shortage(false)
    expect try_on_run("ann", run, "destroy") == all_done(4)
  })
}

type Depth = Int where 0 <= it <= 29
type Contents = Int where 0 <= it <= 3
type ReasonSize = Int where 1 <= it <= 2_000

// The store goes by how much a change adds, which depends on all three of these.
test "while memory is short, a hold keeps its record whether or not it's saved" (
  depth: Depth,
  contents: Contents,
  reason_size: ReasonSize,
) {
  set_time_limit(5m)
  with_server(() => {
    var record = due_shelf().collection
    for _ in 0..depth { record = add_record(inside: record) }
    for _ in 0..contents { _ = add_record(inside: record) }
    id = approved_disposal(record)

    runtime.simulate_memory_shortage(true)
    is_saved = try_hold(record, "r".repeat(reason_size)) == "201"
    _ = try_destroy(id)
    expect not is_destroyed(record)

    runtime.simulate_memory_shortage(false)
    expect try_destroy(id) == if is_saved { "409 held" } else { "507 halted" }
  })
}

// ## The halt

test "whatever keeps a hold from being saved, nothing is destroyed until a restart" {
  shortage = each(Shortage.all)
  with_server(() => {
    (disputed, other) = (Doomed(), Doomed())
    expect shortage.during(() => try_hold(disputed.box, "r".repeat(2_000))).starts_with("5")
    disputed.expect_halted()
    other.expect_halted()
    expect try_hold(disputed.box) == "201"

    start([])
    expect try_destroy(disputed.item) == "409 held" and try_destroy(other.item) == "200"
  })
}

test "a halt refuses every archivist's request to destroy, and stops nothing else" {
  with_server(() => {
    pending = propose_disposal(due_box(closed_on: "2001-01-01"))
    (finished, unrelated) = (approved_disposal(due_box(closed_on: "2001-01-01")), add_record())
    expect try_destroy(finished) == "200"
    expect Shortage.full_disk.during(() => try_hold(unrelated)) == "507 full"

    asked: List<Text> = [pending, finished, "nope"]
    for id in asked { expect try_destroy(id) == "507 halted" }
    expect outcome(person("bo").post("/disposals/{pending}/destroy", "")) == "403 not_allowed"
    later = approved_disposal(due_box(closed_on: "2001-01-01"))
    expect try_destroy(later) == "507 halted"

    start([])
    expect asked.map(id => try_destroy(id)) == ["409 not_approved", "409 closed", "404 not_found"]
    expect try_destroy(later) == "200"
  })
}

test "a hold that's refused for its own fault stops nothing" {
  with_server(() => {
    doomed = Doomed()
    expect outcome(person("lee").post("/holds", object("record", doomed.folder)))
      == "400 bad_request"
    expect try_hold("nope") == "404 not_found"
    expect outcome(person("bo").post("/holds", hold_body(doomed.folder))) == "403 not_allowed"
    expect try_destroy(doomed.item) == "200"
  })
}

test "a destruction that was done is still acknowledged when it's repeated after a refused hold" {
  with_server(() => {
    (client, path) = (ann().with_header("idempotency-key", "once"), "/runs/{Doomed().run}/destroy")
    expect client.post(path, "").body == all_done(1)
    other = add_record()
    expect Shortage.full_disk.during(() => try_hold(other)) == "507 full"
    expect client.post(path, "").body == all_done(1)
  })
}

// This doesn't say which routes can stop a destruction. It finds out, by trying each with room.
test "whatever request there's no room for, a record is kept just if it would have been" {
  set_time_limit(5m)
  shortage = each(Shortage.all)
  with_server(() => {
    for (method, pattern) in write_routes() {
      (with_room, without) = (Doomed(), Doomed())
      expect with_room.request(method, pattern).send().status() is 200 | 201
      is_stopped = with_room.survives_destruction()

      request = without.request(method, pattern)
      _ = shortage.during(() => request.send())
      expect (pattern, without.survives_destruction()) == (pattern, is_stopped)
      start([])
    }
  })
}

test "a correction or an ending that's refused for its own fault stops nothing" {
  with_server(() => {
    doomed = Doomed()
    (events, reason) = ("/records/{doomed.box}/events", object("reason", "Not yet"))
    expect outcome(ann().post(events, `{"trigger":"closed"}`)) == "400 bad_request"
    expect outcome(ann().post(events, `{"trigger":"closed","date":"2999-01-01"}`))
      == "400 future_event"
    expect outcome(ann().post("/runs/nope/withdraw", reason)) == "404 not_found"
    expect outcome(ann().post("/runs/{doomed.run}/reject", reason)) == "403 not_allowed"
    expect try_move(doomed.box, doomed.folder) == "409 cycle"
    expect Shortage.memory.during(() => outcome(ann().post(events, "\{"))) == "400 bad_request"
    expect try_destroy(doomed.item) == "200"
  })
}
