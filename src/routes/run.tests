import server/scenarios
import ../contracts { Contracts, column, open_items, statuses_of, try_run }
import ../scene {
  add_record, ann, approved_disposal, object, outcome, person, place_hold, propose_disposal,
  try_approve, try_close, try_destroy, with_server,
}

with scenarios

// The run's `record_count` and `left_out`.
fn counts_of(run: Str) -> (Int, Int) {
  shown = ann().get("/runs/{run}")
  (shown.int_at("record_count"), shown.int_at("left_out"))
}

test "a run takes the outermost records that could be proposed, and only once" {
  with_server(() => {
    made = Contracts()
    reply = try_run(made.id("Contracts"))
    run = reply.text_at("id")
    expect reply.status() == 201 and reply.text_at("proposed.by") == "ann"
    expect reply.text_at("name") == "Spring" and reply.text_at("within") == made.id("Contracts")
    expect reply.json_at("statuses")
      == `{"pending":4,"approved":0,"destroyed":0,"rejected":0,"withdrawn":0,"voided":0}`
    expect open_items(run) == ["A", "B", "C", "Box 3"] and counts_of(run) == (8, 1)
    expect person("rae").get("/runs/{run}").body == reply.body
    expect column("/history?about={run}", "action")
      == ["run_proposed"] + List.filled(4, Text("disposal_proposed"))

    history = ann().get("/history").body
    expect outcome(try_run(made.id("Contracts"))) == "409 nothing_to_propose"
    expect column("/runs", "id") == [run] and ann().get("/history").body == history
  })
}

test "a run leaves out what's held or already proposed" {
  with_server(() => {
    made = Contracts()
    _ = place_hold(made.id("A1"))
    alone = propose_disposal(made.id("B"))
    run = made.run()
    expect open_items(run) == ["A2", "C", "Box 3"] and counts_of(run) == (5, 4)
    expect ann().get("/disposals/{alone}").json_at("run") == "null"
  })
}

test "a run takes nothing outside its record, even if the container could be proposed" {
  with_server(() => {
    made = Contracts()
    run = try_run(made.id("E")).text_at("id")
    expect open_items(run) == ["E"] and counts_of(run) == (2, 0)
    expect outcome(try_run(made.id("E1"))) == "409 nothing_to_propose"
  })
}

test "each item can end by itself" {
  with_server(() => {
    made = Contracts()
    run = made.run()
    (a, b, c) = (made.item("A"), made.item("B"), made.item("C"))
    for who in ["bo", "cy"] { expect try_approve(who, a) == "200" }
    expect statuses_of(run) == "3 pending, 1 approved"
    expect try_destroy(a) == "200" and try_close("di", b, "reject") == "200"
    expect try_close("ann", c, "withdraw") == "200"
    expect statuses_of(run) == "1 pending, 1 destroyed, 1 rejected, 1 withdrawn"
    _ = add_record(inside: made.id("E"))
    expect statuses_of(run) == "1 destroyed, 1 rejected, 1 withdrawn, 1 voided"
    expect counts_of(run) == (8, 1) and column("/history?about={run}", "action").size == 14
  })
}

test "a run takes an archivist, a name and a record that's still kept" {
  with_server(() => {
    made = Contracts()
    within = made.id("Contracts")
    expect outcome(try_run(within, who: "bo")) == "403 not_allowed"
    expect ann().post("/runs", object("name", "Spring")).status() == 400
    for unknown in ["nope", ""] { expect outcome(try_run(unknown)) == "404 not_found" }
    for (path, name) in [("/runs?dry_run=true", "Spring"), ("/runs", " ")] {
      body = json.object().put("name", name).put("within", within).finish()
      expect ann().post(path, body).status() == 400
    }

    expect try_destroy(approved_disposal(made.id("B"))) == "200"
    expect outcome(try_run(made.id("B"))) == "409 destroyed"
    expect column("/runs", "id").is_empty() and ann().get("/runs/nope").status() == 404
  })
}
