import server/scenarios
import ../scene {
  add_record, add_rule, ann, approved_disposal, column, due_box, give_rule, outcome, try_destroy,
  try_move, with_server,
}

with scenarios

test "records nest, and are listed a level at a time" {
  with_server(() => {
    collection = add_record()
    box = add_record(inside: collection)
    folder = add_record(inside: box)
    expect ann().get("/records/{folder}").text_at("parent") == box
    expect ann().get("/records/{collection}").json_at("parent") == "null"

    for (query, only) in [("", collection), ("?parent={collection}", box)] {
      listed = ann().get("/records{query}")
      expect listed.int_at("items.size") == 1 and listed.text_at("items.0.id") == only
    }
  })
}

test "an unknown record or parent isn't found" {
  with_server(() => {
    expect ann().get("/records/nope").status() == 404
    expect ann().get("/records?parent=nope").status() == 404
    for parent in ["nope", "", "x".repeat(60_000)] {
      body = json.object().put("title", "Box").put("parent", parent).finish()
      expect ann().post("/records", body).status() == 404
    }
  })
}

test "records nest 32 deep and no deeper" {
  with_server(() => {
    var deepest = add_record()
    for _ in 1..32 { deepest = add_record(inside: deepest) }
    body = json.object().put("title", "Slip").put("parent", deepest).finish()
    expect outcome(ann().post("/records", body)) == "409 too_deep"
  })
}

test "a record takes its contents with it, and inherits from its new place" {
  with_server(() => {
    (here, there) = (add_record(), add_record())
    box = add_record(inside: here)
    folder = add_record(inside: box)
    for collection in [here, there] { give_rule(collection, add_rule("closed", `{"years":1}`)) }

    expect try_move(box, there) == "200"
    expect ann().get("/records/{folder}").text_at("rule.set_on") == there
    expect ann().get("/schedule?within={here}").int_at("items.size") == 1
    expect ann().get("/schedule?within={there}").int_at("items.size") == 3

    expect ann().delete("/records/{box}/parent").json_at("parent") == "null"
    expect ann().get("/records/{folder}").json_at("rule") == "null"
  })
}

test "a move can't put a record inside itself, or anything too deep" {
  with_server(() => {
    box = add_record()
    folder = add_record(inside: box)
    expect try_move(box, box) == "409 cycle" and try_move(box, folder) == "409 cycle"

    var chain: List<Text> = [add_record()]
    for level in 0..30 { chain.push(add_record(inside: chain[level])) }
    expect try_move(box, chain[30]) == "409 too_deep"
    expect ann().get("/records/{box}").json_at("parent") == "null"
    expect try_move(box, chain[29]) == "200"
  })
}

test "lists tell a destroyed record from one that's unknown" {
  with_server(() => {
    box = due_box(closed_on: "2001-01-01")
    expect try_destroy(approved_disposal(box)) == "200"

    for query in ["/records?parent=", "/schedule?within=", "/disposals?within="] {
      listed = ann().get(query + box)
      expect listed.status() == 200 and listed.int_at("items.size") == 0
      expect outcome(ann().get("{query}nope")) == "404 not_found"
    }

    expect outcome(ann().get("/holds?blocking={box}")) == "409 destroyed"
    expect outcome(ann().get("/holds?blocking=nope")) == "404 not_found"
    expect column("/records/{box}/events", "date") == ["2001-01-01"]

    history = ann().get("/history?about=nope")
    expect history.status() == 200 and history.int_at("items.size") == 0
  })
}
