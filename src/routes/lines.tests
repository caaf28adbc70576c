import server/scenarios
import ../contracts { Contracts, column, titles }
import ../scene {
  ann, approved_disposal, enter_event, outcome, place_hold, propose_disposal, try_close,
  try_destroy, with_server,
}

with scenarios

// What a line about A1 begins with.
fn start_of_a1(made: Contracts, disposal: Str) -> Text {
  `{"record":"`
    + made.id("A1")
    + `","title":"A1","path":["Contracts","Box 1","A"],`
    + `"disposal":"`
    + disposal
    + `","rule":{"id":"`
    + made.rule
    + `","name":"Keep",`
    + `"trigger":"ended","period":{"years":7,"months":0,"days":0}},`
    + `"triggered_on":"2015-06-30","keep_through":"2022-06-30",`
}

test "a disposal's list has a line for each of its records" {
  with_server(() => {
    var made = Contracts()
    made.add("A3", "A")
    enter_event(made.id("A3"), "ended", "2016-02-29")
    id = propose_disposal(made.id("A"))
    list = "/disposals/{id}/records"
    expect titles(list) == ["A", "A1", "A2", "A3"]
    expect ann().get(list).json_at("items.1") == start_of_a1(made, id) + `"is_held":false}`
    expect ann().get(list).text_at("items.3.keep_through") == "2023-02-28"

    _ = place_hold(made.id("A2"))
    expect column(list, "is_held") == ["true", "false", "true", "false"]
    expect outcome(ann().get("/disposals/{made.id("A")}/records")) == "404 not_found"
  })
}

test "a closed disposal's list is empty" {
  with_server(() => {
    box = Contracts().id("Box 3")
    withdrawn = propose_disposal(box)
    expect try_close("ann", withdrawn, "withdraw") == "200"
    destroyed = approved_disposal(box)
    expect titles("/disposals/{withdrawn}/records").is_empty()
    expect try_destroy(destroyed) == "200" and titles("/disposals/{destroyed}/records").is_empty()
  })
}
