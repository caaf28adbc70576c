import server/scenarios
import ../scene {
  add_record, ann, approved_disposal, column, due_box, hold_body, outcome, person, place_hold,
  try_destroy, try_hold, try_lift, try_move, with_server,
}

with scenarios

fn is_held(record: Str) -> Bool {
  has_flag = ann().get("/records/{record}").json_at("is_held") == "true"
  expect has_flag == (ann().get("/holds?blocking={record}").int_at("items.size") > 0)
  has_flag
}

test "a hold reaches up and down, but not sideways" {
  with_server(() => {
    collection = add_record()
    (box, neighbor) = (add_record(inside: collection), add_record(inside: collection))
    letter = add_record(inside: add_record(inside: box))
    _ = place_hold(box)
    filed_later = add_record(inside: box)

    expect [collection, box, letter, filed_later].all(record => is_held(record))
    expect not is_held(neighbor)
  })
}

test "a record is held until its last hold is lifted" {
  with_server(() => {
    box = add_record()
    (first, second) = (place_hold(box), place_hold(box))
    expect try_lift(first) == "200" and try_lift(first) == "409 lifted" and is_held(box)
    expect try_lift(second) == "200" and not is_held(box)

    expect ann().get("/holds").int_at("items.size") == 0
    expect ann().get("/holds/{first}").text_at("lifted.by") == "lee"
    expect ann().get("/history?about={first}").text_at("items.1.reason") == "Settled"
  })
}

test "nothing can be moved out from under a hold, or away from one inside it" {
  with_server(() => {
    (collection, elsewhere) = (add_record(), add_record())
    box = add_record(inside: collection)
    folder = add_record(inside: box)
    hold = place_hold(box)
    for record in [collection, box, folder] { expect try_move(record, elsewhere) == "409 held" }

    expect try_move(elsewhere, box) == "200" and is_held(elsewhere)
    expect try_lift(hold) == "200" and try_move(folder, collection) == "200"
  })
}

test "a hold that's repeated, or whose reason is refused, adds no hold and halts nothing" {
  with_server(() => {
    (disposal, other) = (approved_disposal(due_box(closed_on: "2001-01-01")), add_record())
    keyed = person("lee").with_header("idempotency-key", "once")
    first = keyed.post("/holds", hold_body(other))
    again = keyed.post("/holds", hold_body(other))
    expect first.status() == 201 and again.status() == 201 and again.body == first.body
    expect outcome(keyed.post("/holds", hold_body(other, "Audit"))) == "409 key_reused"

    for reason in ["   ", "r".repeat(2_001)] { expect try_hold(other, reason) == "400 bad_request" }
    expect try_hold(other, "r".repeat(70_000)) == "413 too_large"
    expect column("/holds", "id") == [first.text_at("id")] and try_destroy(disposal) == "200"
  })
}
