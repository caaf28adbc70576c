import server/scenarios
import ../scene { add_record, ann, outcome, with_server }

with scenarios

test "records nest, and are listed a level at a time" {
  with_server(() => {
    collection = add_record()
    box = add_record(inside: collection)
    folder = add_record(inside: box)
    expect ann().get("/records/{folder}").text_at("parent") == box
    expect ann().get("/records/{collection}").json_at("parent") == "null"

    for (query, only) in [("", collection), ("?parent={collection}", box)] {
      listed = ann().get("/records{query}")
      expect listed.int_at("items.size") == 1 and listed.text_at("items.0.id") == only
    }
  })
}

test "an unknown record or parent isn't found" {
  with_server(() => {
    expect ann().get("/records/nope").status() == 404
    expect ann().get("/records?parent=nope").status() == 404
    for parent in ["nope", "", "x".repeat(60_000)] {
      body = json.object().put("title", "Box").put("parent", parent).finish()
      expect ann().post("/records", body).status() == 404
    }
  })
}

test "records nest 32 deep and no deeper" {
  with_server(() => {
    var deepest = add_record()
    for _ in 1..32 { deepest = add_record(inside: deepest) }
    body = json.object().put("title", "Slip").put("parent", deepest).finish()
    expect outcome(ann().post("/records", body)) == "409 too_deep"
  })
}
