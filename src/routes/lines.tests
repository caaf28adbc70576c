import server/scenarios { start }
import ../history { Stamp }
import ../period { Period }
import ../contracts { Contracts, column, read_all, titles }
import ../scene {
  add_rule, give_rule, ann, approved_disposal, enter_event, outcome, place_hold, propose_disposal,
  try_close, try_destroy, with_server,
}

with scenarios

// What a line about A1 begins with.
fn start_of_a1(made: Contracts, disposal: Str) -> Text {
  `{"record":"`
    + made.id("A1")
    + `","title":"A1","path":["Contracts","Box 1","A"],`
    + `"disposal":"`
    + disposal
    + `","rule":{"id":"`
    + made.rule
    + `","name":"Keep",`
    + `"trigger":"ended","period":{"years":7,"months":0,"days":0}},`
    + `"triggered_on":"2015-06-30","keep_through":"2022-06-30",`
}

test "a disposal's list has a line for each of its records" {
  with_server(() => {
    var made = Contracts()
    made.add("A3", "A")
    enter_event(made.id("A3"), "ended", "2016-02-29")
    id = propose_disposal(made.id("A"))
    list = "/disposals/{id}/records"
    expect titles(list) == ["A", "A1", "A2", "A3"]
    expect ann().get(list).json_at("items.1") == start_of_a1(made, id) + `"is_held":false}`
    expect ann().get(list).text_at("items.3.keep_through") == "2023-02-28"

    _ = place_hold(made.id("A2"))
    expect column(list, "is_held") == ["true", "false", "true", "false"]
    expect outcome(ann().get("/disposals/{made.id("A")}/records")) == "404 not_found"
  })
}

test "a closed disposal's list is empty" {
  with_server(() => {
    box = Contracts().id("Box 3")
    withdrawn = propose_disposal(box)
    expect try_close("ann", withdrawn, "withdraw") == "200"
    destroyed = approved_disposal(box)
    expect titles("/disposals/{withdrawn}/records").is_empty()
    expect try_destroy(destroyed) == "200" and titles("/disposals/{destroyed}/records").is_empty()
  })
}

test "a certificate has each record as it stood at the destruction" {
  with_server(() => {
    made = Contracts()
    id = approved_disposal(made.id("A"))
    certificate = "/disposals/{id}/certificate"
    expect titles(certificate).is_empty()
    expect try_destroy(id) == "200" and titles(certificate) == ["A", "A1", "A2"]

    shown = ann().get("/disposals/{id}")
    expect ann().get(certificate).json_at("items.1")
      == start_of_a1(made, id)
        + `"proposed":`
        + shown.json_at("proposed")
        + `,"approvals":`
        + shown.json_at("approvals")
        + `,"destroyed":`
        + shown.json_at("closed")
        + "}"

    lines = read_all(certificate)
    give_rule(made.id("Box 1"), add_rule("ended", `{"years":10}`))
    expect ann().delete("/records/{made.id("Box 1")}/parent").status() == 200
    start([])
    expect read_all(certificate) == lines

    // The history is found by these ids too.
    for other in [made.id("A"), made.rule] {
      expect outcome(ann().get("/disposals/{other}/certificate")) == "404 not_found"
    }
  })
}

test "what was destroyed before there were certificates has no path" {
  stamp = Stamp { by: "ann", at: Moment.epoch() }
  var state = State {}
  state.records.put("box", Record { title: "Box", lineage: ["box"], destroyed_by: "old" })
  state.retention_rules.put("rule", retention.Rule {
    name: "Keep",
    trigger: "ended",
    period: Period { years: 7 },
  })

  state.disposals.put("old", disposals.Disposal {
    lineage: ["box"],
    record_count: 1,
    proposed: stamp,
    ending: disposals.Ending { outcome: :destroyed, stamp },
  })

  triggered_on = Date { year: 1960, month: 6, day: 30 }
  entry = RecordDestroyed { record: "box", disposal: "old", rule: "rule", triggered_on }
  line = json.encode(certified_line(state, entry))
  expect line.contains(`"path":null`) and line.contains(`"keep_through":"1967-06-30"`)
}
