// Each of these runs many times, with the server's tasks in another order or with another fault.

import tasks
import server/scenarios { Reply, wait }
import ./contracts { Contracts }
import ./scene {
  add_record, all_done, ann, approve_run, approved_disposal, column, due_box, due_shelf, hold_body,
  is_destroyed, object, outcome, person, propose_disposal, send_hold, status_of, statuses_of,
  titles, try_approve, try_destroy, try_hold, try_move, try_on_run, try_retitle, try_run,
  with_server,
}

with scenarios

test "when a hold races a destruction, exactly one of them happens" {
  with_server(() => {
    shelf = due_shelf()
    id = approved_disposal(shelf.box)
    ends = simulate(only: [], () => tasks.all(() => try_hold(shelf.folder), () => try_destroy(id)))
    expect ends
      == if is_destroyed(shelf.folder) { ("409 destroyed", "200") } else { ("201", "409 held") }
  })
}

test "a hold that hasn't arrived in full, or isn't from legal staff, delays no destruction" {
  who = each("lee", "bo")
  with_server(() => {
    box = due_box()
    id = approved_disposal(box)
    ends = tasks.all(
      () => outcome(person(who).with_slow_body(4s).post("/holds", hold_body(box))),
      () => {
        wait(1s)
        outcome(ann().with_timeout(1s).post("/disposals/{id}/destroy", ""))
      },
    )
    expect ends == (if who == "lee" { "409 destroyed" } else { "403 not_allowed" }, "200")
  })
}

test "a record that's moved into a box as it's destroyed doesn't go with it" {
  with_server(() => {
    (shelf, stray) = (due_shelf(), add_record())
    id = approved_disposal(shelf.box)
    ends =
      simulate(only: [], () => tasks.all(() => try_move(stray, shelf.box), () => try_destroy(id)))
    expect ends
      == if is_destroyed(shelf.box) { ("409 destroyed", "200") } else { ("200", "409 closed") }
    expect not is_destroyed(stray)
  })
}

test "corrections that arrive together each record the title that they replaced" {
  with_server(() => {
    box = add_record()
    sent = ["Crate", "Carton"]
    ends = simulate(only: [], () => tasks.map_index(2, i => try_retitle(box, sent[i])))
    expect ends == ["200", "200"]

    history = ann().get("/history?about={box}")
    (first, last) = (history.text_at("items.1.to"), history.text_at("items.2.to"))
    expect history.text_at("items.1.from") == "Papers" and history.text_at("items.2.from") == first
    expect first != last and ann().get("/records/{box}").text_at("title") == last
  })
}

test "when a correction races a destruction inside it, the certificate has what was signed" {
  with_server(() => {
    box = due_box()
    id = approved_disposal(add_record(inside: box))
    ends =
      simulate(only: [], () => tasks.all(() => try_retitle(box, "Crate"), () => try_destroy(id)))
    expect (ends, column("/disposals/{id}/certificate", "path"))
      == if status_of(id) == "voided" {
        (("200", "409 closed"), [])
      } else {
        (("200", "200"), [`["Papers"]`])
      }
  })
}

test "approvals that arrive together count once for each person" {
  with_server(() => {
    id = propose_disposal(due_shelf().box)
    signers = ["bo", "bo", "cy", "di"]
    ends = simulate(only: [], () => tasks.map_index(signers.size, i => try_approve(signers[i], id)))
    shown = ann().get("/disposals/{id}")
    expect ends.count(end => end == "200") == 2 and shown.int_at("approvals.size") == 2
    expect shown.text_at("approvals.0.by") != shown.text_at("approvals.1.by")
  })
}

test "of overlapping proposals that arrive together, one is accepted" {
  with_server(() => {
    shelf = due_shelf()
    records = [shelf.collection, shelf.box, shelf.folder]
    ends = simulate(
      only: [],
      () => tasks.map_index(
        3,
        i => ann().post("/disposals", object("record", records[i])).status(),
      ),
    )
    expect ends.sorted() == [201, 409, 409]
  })
}

test "whatever fails, a hold that was acknowledged blocks destruction" {
  with_server(() => {
    shelf = due_shelf()
    id = approved_disposal(shelf.box)
    reply = simulate(() => send_hold(shelf.folder))
    if reply.end is :status(201) { expect try_destroy(id) == "409 held" }
  })
}

test "whatever fails, a destruction and its history are saved whole, and once" {
  with_server(() => {
    shelf = due_shelf()
    id = approved_disposal(shelf.box)
    client = ann().with_header("idempotency-key", "destroy-the-box")
    reply = simulate(() => client.post("/disposals/{id}/destroy", ""))

    // Proposing and approving made three entries. Destroying makes one, and one for each record.
    is_gone = is_destroyed(shelf.box)
    expect is_destroyed(shelf.folder) == is_gone and (is_gone or reply.end is not :status(200))
    expect ann().get("/history?about={id}").int_at("items.size") == if is_gone { 6 } else { 3 }

    expect client.post("/disposals/{id}/destroy", "").status() == 200
    expect ann().get("/history?about={id}").int_at("items.size") == 6
  })
}

test "whatever fails, a correction is saved with its entry or not at all" {
  with_server(() => {
    box = add_record()
    reply = simulate(() => ann().put("/records/{box}/title", object("title", "Crate")))
    is_saved = ann().get("/records/{box}").text_at("title") == "Crate"
    expect is_saved or reply.end is not :status(200)
    expect ann().get("/history?about={box}").int_at("items.size") == if is_saved { 2 } else { 1 }
  })
}

test "of runs that are proposed together, one takes everything" {
  with_server(() => {
    within = Contracts().id("Contracts")
    ends = simulate(only: [], () => tasks.map_index(3, _ => outcome(try_run(within))))
    expect ends.sorted() == ["201", "409 nothing_to_propose", "409 nothing_to_propose"]
  })
}

test "when a hold and an item's own destruction race a run's, each record goes at most once" {
  with_server(() => {
    made = Contracts()
    (run, a) = (made.approved_run(), made.item("A"))
    (hold, alone, whole) = simulate(
      only: [],
      () => tasks.all(
        () => try_hold(made.id("E1")),
        () => try_destroy(a),
        () => try_on_run("ann", run, "destroy"),
      ),
    )

    is_held = not is_destroyed(made.id("E1"))
    done = 2 + (if is_held { 0 } else { 1 }) + (if alone == "200" { 0 } else { 1 })
    expect hold == if is_held { "201" } else { "409 destroyed" }
    expect alone is "200" | "409 closed"
    expect whole
      == if is_held { `{"done":` + "{done}" + `,"skipped":{"held":1}}` } else { all_done(done) }
    expect titles("/runs/{run}/certificate")
      == if is_held {
        ["A", "A1", "A2", "B", "C"]
      } else {
        ["A", "A1", "A2", "B", "C", "Box 3", "E", "E1"]
      }
  })
}

// This one is short, so that it's tried in many more orders.
test "when a hold races the destruction of a run's only item, exactly one of them happens" {
  with_server(() => {
    box = due_box()
    run = try_run(box).text_at("id")
    approve_run(run, item_count: 1)
    ends = simulate(
      only: [],
      () => tasks.all(() => try_hold(box), () => try_on_run("ann", run, "destroy")),
    )
    expect ends.0 == if is_destroyed(box) { "409 destroyed" } else { "201" }
    expect ends.1 == if is_destroyed(box) { all_done(1) } else { "409 held" }
  })
}

test "whatever fails, a run is proposed whole or not at all" {
  set_time_limit(5m)
  with_server(() => {
    within = Contracts().id("Contracts")
    reply = simulate(() => try_run(within))
    runs = column("/runs", "id")
    expect column("/disposals", "id").size == 4 * runs.size
    expect runs.size == 1 or (runs.is_empty() and reply.end is not :status(201))
    for run in runs { expect column("/history?about={run}", "action").size == 5 }
  })
}

// Each request is sent on a run that Bo has approved, and for a destruction, Cy too.
table OnRun | who: Str | status: Str | entries: Int {
  approve   | "cy"     | "approved"  | 4
  reject    | "cy"     | "rejected"  | 4
  withdraw  | "ann"    | "withdrawn" | 4
  destroy   | "ann"    | "destroyed" | 12
}

test "whatever fails, a request on a run is saved whole or not at all" {
  set_time_limit(5m)
  verb = each(OnRun.all)
  with_server(() => {
    run = Contracts().run()
    expect try_on_run("bo", run, "approve") == all_done(4)
    if verb == :destroy { expect try_on_run("cy", run, "approve") == all_done(4) }
    (statuses, entries) = (statuses_of(run), ann().get("/history?about={run}").int_at("items.size"))

    body = if verb is :reject | :withdraw { object("reason", "No") } else { "" }
    reply = simulate(() => person(verb.who).post("/runs/{run}/{verb}", body))
    is_saved = statuses_of(run) == "4 {verb.status}"
    expect is_saved or (statuses_of(run) == statuses and reply.end is not :status(200))
    expect ann().get("/history?about={run}").int_at("items.size")
      == entries + if is_saved { verb.entries } else { 0 }

    gone = if is_saved and verb == :destroy { 8 } else { 0 }
    expect ann().get("/runs/{run}/certificate").int_at("items.size") == gone
    expect ann().get("/schedule").int_at("items.size") == 13 - gone
  })
}
