import server/scenarios { start }
import ../history { Stamp }
import ../period { Period }
import ../contracts { Contracts }
import ../scene {
  add_rule, all_done, ann, approved_disposal, column, enter_event, give_rule, outcome, place_hold,
  propose_disposal, read_all, titles, try_close, try_destroy, try_lift, try_on_run, with_server,
}

with scenarios

// What a line about A1 begins with.
fn start_of_a1(made: Contracts, disposal: Str) -> Text {
  `{"record":"`
    + made.id("A1")
    + `","title":"A1","path":["Contracts","Box 1","A"],`
    + `"disposal":"`
    + disposal
    + `","rule":{"id":"`
    + made.rule
    + `","name":"Keep",`
    + `"trigger":"ended","period":{"years":7,"months":0,"days":0}},`
    + `"triggered_on":"2015-06-30","keep_through":"2022-06-30",`
}

test "a disposal's list has a line for each of its records" {
  with_server(() => {
    var made = Contracts()
    made.add("A3", "A")
    enter_event(made.id("A3"), "ended", "2016-02-29")
    id = propose_disposal(made.id("A"))
    list = "/disposals/{id}/records"
    expect titles(list) == ["A", "A1", "A2", "A3"]
    expect ann().get(list).json_at("items.1") == start_of_a1(made, id) + `"is_held":false}`
    expect ann().get(list).text_at("items.3.keep_through") == "2023-02-28"

    _ = place_hold(made.id("A2"))
    expect column(list, "is_held") == ["true", "false", "true", "false"]
    expect outcome(ann().get("/disposals/{made.id("A")}/records")) == "404 not_found"
  })
}

test "a closed disposal's list is empty" {
  with_server(() => {
    box = Contracts().id("Box 3")
    withdrawn = propose_disposal(box)
    expect try_close("ann", withdrawn, "withdraw") == "200"
    destroyed = approved_disposal(box)
    expect titles("/disposals/{withdrawn}/records").is_empty()
    expect try_destroy(destroyed) == "200" and titles("/disposals/{destroyed}/records").is_empty()
  })
}

test "a certificate has each record as it stood at the destruction" {
  with_server(() => {
    made = Contracts()
    id = approved_disposal(made.id("A"))
    certificate = "/disposals/{id}/certificate"
    expect titles(certificate).is_empty()
    expect try_destroy(id) == "200" and titles(certificate) == ["A", "A1", "A2"]

    shown = ann().get("/disposals/{id}")
    expect ann().get(certificate).json_at("items.1")
      == start_of_a1(made, id)
        + `"proposed":`
        + shown.json_at("proposed")
        + `,"approvals":`
        + shown.json_at("approvals")
        + `,"destroyed":`
        + shown.json_at("closed")
        + "}"

    lines = read_all(certificate)
    give_rule(made.id("Box 1"), add_rule("ended", `{"years":10}`))
    expect ann().delete("/records/{made.id("Box 1")}/parent").status() == 200
    start([])
    expect read_all(certificate) == lines

    // The history is found by these ids too.
    for other in [made.id("A"), made.rule] {
      expect outcome(ann().get("/disposals/{other}/certificate")) == "404 not_found"
    }
  })
}

test "what was destroyed before there were certificates has no path" {
  stamp = Stamp { by: "ann", at: Moment.epoch() }
  var state = State {}
  state.records.put("box", Record { title: "Box", lineage: ["box"], destroyed_by: "old" })
  state.retention_rules.put("rule", retention.Rule {
    name: "Keep",
    trigger: "ended",
    period: Period { years: 7 },
  })

  state.disposals.put("old", disposals.Disposal {
    lineage: ["box"],
    record_count: 1,
    proposed: stamp,
    ending: disposals.Ending { outcome: :destroyed, stamp },
  })

  triggered_on = Date { year: 1960, month: 6, day: 30 }
  entry = RecordDestroyed { record: "box", disposal: "old", rule: "rule", triggered_on }
  line = json.encode(certified_line(state, 1, entry))
  expect line.contains(`"path":null`) and line.contains(`"keep_through":"1967-06-30"`)
}

const whole_run: List<Text> = ["A", "A1", "A2", "B", "C", "Box 3", "E", "E1"]

test "a run's lines go from its list to its certificate, and then never change" {
  with_server(() => {
    made = Contracts()
    run = made.approved_run()
    (list, certificate, a) = ("/runs/{run}/records", "/runs/{run}/certificate", made.item("A"))
    expect titles(list) == whole_run and titles(certificate).is_empty()
    expect ann().get(list).json_at("items.3.path") == `["Contracts","Box 1"]`
    expect ann().get(list).text_at("items.3.keep_through") == "2023-02-28"

    expect try_on_run("ann", run, "destroy") == all_done(4)
    expect titles(list).is_empty() and titles(certificate) == whole_run
    shown = ann().get(certificate)
    expect shown.json_at("items.1").starts_with(start_of_a1(made, a))
    expect ["proposed", "approvals.0", "approvals.1", "destroyed"].map(
      field => shown.text_at("items.1.{field}.by")
    ) == ["ann", "bo", "cy", "ann"]

    lines = read_all(certificate)
    expect ann().delete("/records/{made.id("Box 1")}/parent").status() == 200
    expect ann().delete("/records/{made.id("Box 2")}/events/ended").status() == 200
    give_rule(made.id("Contracts"), add_rule("ended", `{"years":10}`))
    expect read_all(certificate) == lines
    start([])
    expect read_all(certificate) == lines

    for path in ["/runs/{a}/records", "/runs/{a}/certificate", "/disposals/{run}/certificate"] {
      expect outcome(ann().get(path)) == "404 not_found"
    }
  })
}

test "a run lists only what's open, and certifies only what it destroyed" {
  with_server(() => {
    made = Contracts()
    run = made.approved_run()
    expect try_close("cy", made.item("B"), "reject") == "200"
    hold = place_hold(made.id("E1"))
    enter_event(made.id("C"), "ended", "2014-02-01")
    expect titles("/runs/{run}/records") == ["A", "A1", "A2", "Box 3", "E", "E1"]
    expect column("/runs/{run}/records", "is_held")
      == ["false", "false", "false", "true", "true", "true"]

    expect try_destroy(approved_disposal(made.id("B"))) == "200"
    expect try_destroy(made.item("A")) == "200"
    expect try_lift(hold) == "200" and try_on_run("ann", run, "destroy") == all_done(1)
    expect titles("/runs/{run}/certificate") == ["A", "A1", "A2", "Box 3", "E", "E1"]
  })
}

test "a run's list has each line once, whatever the size of its pages" {
  with_server(() => {
    list = "/runs/{Contracts().run()}/records"
    for limit in 1..=9 { expect read_all(list, limit) == read_all(list, limit: 500) }
    for from in ["zzz", "zzz.", "zzz.zzz", ".", "é.é".percent_encode()] {
      expect ann().get("{list}?from={from}").body == ann().get(list).body
    }
  })
}

test "a run's list goes on after the item that a page ended in has closed" {
  with_server(() => {
    made = Contracts()
    list = "/runs/{made.run()}/records"
    next = ann().get("{list}?limit=2").text_at("next")
    expect try_close("bo", made.item("A"), "reject") == "200"
    rest = ann().get("{list}?from={next}")
    expect rest.int_at("items.size") == 5 and rest.text_at("items.0.title") == "B"
  })
}
