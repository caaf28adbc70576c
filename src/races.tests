// Each of these runs many times, with the server's tasks in another order or with another fault.

import json
import tasks
import server/scenarios { Reply }
import ./scene {
  add_record, ann, approved_disposal, due_shelf, is_destroyed, object, outcome, person,
  propose_disposal, try_approve, try_destroy, try_move, with_server,
}

with scenarios

fn try_hold(record: Str) -> Reply {
  person("lee").post("/holds", json.object().put("record", record).put("reason", "Suit").finish())
}

test "when a hold races a destruction, exactly one of them happens" {
  with_server(() => {
    shelf = due_shelf()
    id = approved_disposal(shelf.box)
    ends = simulate(
      only: [],
      () => tasks.all(() => outcome(try_hold(shelf.folder)), () => try_destroy(id)),
    )
    expect ends
      == if is_destroyed(shelf.folder) { ("409 destroyed", "200") } else { ("201", "409 held") }
  })
}

test "a record that's moved into a box as it's destroyed doesn't go with it" {
  with_server(() => {
    (shelf, stray) = (due_shelf(), add_record())
    id = approved_disposal(shelf.box)
    ends =
      simulate(only: [], () => tasks.all(() => try_move(stray, shelf.box), () => try_destroy(id)))
    expect ends
      == if is_destroyed(shelf.box) { ("409 destroyed", "200") } else { ("200", "409 closed") }
    expect not is_destroyed(stray)
  })
}

test "approvals that arrive together count once for each person" {
  with_server(() => {
    id = propose_disposal(due_shelf().box)
    signers = ["bo", "bo", "cy", "di"]
    ends = simulate(only: [], () => tasks.map_index(signers.size, i => try_approve(signers[i], id)))
    shown = ann().get("/disposals/{id}")
    expect ends.count(end => end == "200") == 2 and shown.int_at("approvals.size") == 2
    expect shown.text_at("approvals.0.by") != shown.text_at("approvals.1.by")
  })
}

test "of overlapping proposals that arrive together, one is accepted" {
  with_server(() => {
    shelf = due_shelf()
    records = [shelf.collection, shelf.box, shelf.folder]
    ends = simulate(
      only: [],
      () => tasks.map_index(
        3,
        i => ann().post("/disposals", object("record", records[i])).status(),
      ),
    )
    expect ends.sorted() == [201, 409, 409]
  })
}

test "whatever fails, a hold that was acknowledged blocks destruction" {
  with_server(() => {
    shelf = due_shelf()
    id = approved_disposal(shelf.box)
    reply = simulate(() => try_hold(shelf.folder))
    if reply.end is :status(201) { expect try_destroy(id) == "409 held" }
  })
}

test "whatever fails, a destruction and its history are saved whole, and once" {
  with_server(() => {
    shelf = due_shelf()
    id = approved_disposal(shelf.box)
    client = ann().with_header("idempotency-key", "destroy-the-box")
    reply = simulate(() => client.post("/disposals/{id}/destroy", ""))

    // Proposing and approving made three entries. Destroying makes one, and one for each record.
    is_gone = is_destroyed(shelf.box)
    expect is_destroyed(shelf.folder) == is_gone and (is_gone or reply.end is not :status(200))
    expect ann().get("/history?about={id}").int_at("items.size") == if is_gone { 6 } else { 3 }

    expect client.post("/disposals/{id}/destroy", "").status() == 200
    expect ann().get("/history?about={id}").int_at("items.size") == 6
  })
}
