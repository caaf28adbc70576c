import server/scenarios
import ../contracts { Contracts }
import ../scene {
  add_record, all_done, ann, approved_disposal, column, enter_event, is_destroyed, object,
  open_items, outcome, person, place_hold, propose_disposal, status_of, statuses_of, titles,
  try_approve, try_close, try_destroy, try_lift, try_on_run, try_run, unlist, with_server,
}

with scenarios

// The run's `record_count` and `left_out`.
fn counts_of(run: Str) -> (Int, Int) {
  shown = ann().get("/runs/{run}")
  (shown.int_at("record_count"), shown.int_at("left_out"))
}

test "a run takes the outermost records that could be proposed, and only once" {
  with_server(() => {
    made = Contracts()
    reply = try_run(made.id("Contracts"))
    run = reply.text_at("id")
    expect reply.status() == 201 and reply.text_at("proposed.by") == "ann"
    expect reply.text_at("name") == "Spring" and reply.text_at("within") == made.id("Contracts")
    expect reply.json_at("statuses")
      == `{"pending":4,"approved":0,"destroyed":0,"rejected":0,"withdrawn":0,"voided":0}`
    expect open_items(run) == ["A", "B", "C", "Box 3"] and counts_of(run) == (8, 1)
    expect person("rae").get("/runs/{run}").body == reply.body
    expect column("/history?about={run}", "action")
      == ["run_proposed"] + List.filled(4, Text("disposal_proposed"))

    history = ann().get("/history").body
    expect outcome(try_run(made.id("Contracts"))) == "409 nothing_to_propose"
    expect column("/runs", "id") == [run] and ann().get("/history").body == history
  })
}

test "a run leaves out what's held or already proposed" {
  with_server(() => {
    made = Contracts()
    _ = place_hold(made.id("A1"))
    alone = propose_disposal(made.id("B"))
    run = made.run()
    expect open_items(run) == ["A2", "C", "Box 3"] and counts_of(run) == (5, 4)
    expect try_on_run("ann", run, "withdraw") == all_done(3) and statuses_of(run) == "3 withdrawn"
    expect status_of(alone) == "pending" and titles("/disposals/{alone}/records") == ["B"]
    expect ann().get("/disposals/{alone}").json_at("run") == "null"
  })
}

test "a run takes nothing outside its record, even if the container could be proposed" {
  with_server(() => {
    made = Contracts()
    run = try_run(made.id("E")).text_at("id")
    expect open_items(run) == ["E"] and counts_of(run) == (2, 0)
    expect outcome(try_run(made.id("E1"))) == "409 nothing_to_propose"
  })
}

test "each item can end by itself" {
  with_server(() => {
    made = Contracts()
    run = made.run()
    (a, b, c) = (made.item("A"), made.item("B"), made.item("C"))
    for who in ["bo", "cy"] { expect try_approve(who, a) == "200" }
    expect statuses_of(run) == "3 pending, 1 approved"
    expect try_destroy(a) == "200" and try_close("di", b, "reject") == "200"
    expect try_close("ann", c, "withdraw") == "200"
    expect statuses_of(run) == "1 pending, 1 destroyed, 1 rejected, 1 withdrawn"
    _ = add_record(inside: made.id("E"))
    expect statuses_of(run) == "1 destroyed, 1 rejected, 1 withdrawn, 1 voided"
    expect counts_of(run) == (8, 1) and column("/history?about={run}", "action").size == 14
  })
}

test "a run takes an archivist, a name and a record that's still kept" {
  with_server(() => {
    made = Contracts()
    within = made.id("Contracts")
    expect outcome(try_run(within, who: "bo")) == "403 not_allowed"
    expect ann().post("/runs", object("name", "Spring")).status() == 400
    for unknown in ["nope", ""] { expect outcome(try_run(unknown)) == "404 not_found" }
    for (path, name) in [("/runs?dry_run=true", "Spring"), ("/runs", " ")] {
      body = json.object().put("name", name).put("within", within).finish()
      expect ann().post(path, body).status() == 400
    }

    expect try_destroy(approved_disposal(made.id("B"))) == "200"
    expect outcome(try_run(made.id("B"))) == "409 destroyed"
    expect column("/runs", "id").is_empty() and ann().get("/runs/nope").status() == 404
  })
}

test "two approvals and a destruction dispose of a whole run" {
  with_server(() => {
    run = Contracts().approved_run()
    expect try_on_run("ann", run, "destroy") == all_done(4) and statuses_of(run) == "4 destroyed"
    expect titles("/schedule") == ["Contracts", "Box 1", "L", "Box 2", "D"]

    actions = column("/history?about={run}", "action")
    expect actions.size == 25
    for (action, count) in [
      ("run_proposed", 1),
      ("disposal_proposed", 4),
      ("disposal_approved", 8),
      ("disposal_carried_out", 4),
      ("record_destroyed", 8),
    ] {
      expect actions.count(found => found == action) == count
    }
  })
}

test "a request on a run passes over its closed items, and skips those that are held" {
  with_server(() => {
    made = Contracts()
    run = made.run()
    expect try_on_run("bo", run, "approve") == all_done(4)
    expect try_close("cy", made.item("B"), "reject") == "200"
    expect try_on_run("cy", run, "approve") == all_done(3)

    hold = place_hold(made.id("E1"))
    enter_event(made.id("C"), "ended", "2014-02-01")
    expect try_on_run("ann", run, "destroy") == `{"done":1,"skipped":{"held":1}}`
    expect statuses_of(run) == "1 approved, 1 destroyed, 1 rejected, 1 voided"
    expect try_on_run("ann", run, "destroy") == "409 held"
    expect try_lift(hold) == "200" and try_on_run("ann", run, "destroy") == all_done(1)
    expect try_on_run("ann", run, "destroy") == "409 closed"
  })
}

test "nothing joins a run" {
  with_server(() => {
    var made = Contracts()
    run = made.approved_run()
    enter_event(made.id("L"), "ended", "2015-01-01")
    made.add("A3", "A")
    again = approved_disposal(made.id("A"))
    expect try_on_run("ann", run, "destroy") == all_done(3)
    expect titles("/schedule?within={made.id("Box 1")}") == ["Box 1", "A", "A1", "A2", "L", "A3"]
    expect try_destroy(again) == "200"
    expect titles("/disposals/{again}/certificate") == ["A", "A1", "A2", "A3"]
    expect titles("/runs/{run}/certificate") == ["B", "C", "Box 3", "E", "E1"]
  })
}

test "each item of a run needs its own two approvers, who are still listed" {
  with_server(() => {
    made = Contracts()
    run = made.run(who: "mo")
    expect try_on_run("mo", run, "approve") == "403 own_proposal"
    expect try_approve("bo", made.item("A")) == "200"
    expect try_on_run("bo", run, "approve") == `{"done":3,"skipped":{"already_signed":1}}`
    expect try_on_run("ann", run, "destroy") == "409 not_approved"
    expect try_approve("di", made.item("B")) == "200"
    expect try_on_run("cy", run, "approve") == `{"done":3,"skipped":{"already_approved":1}}`

    unlist("di")
    expect try_on_run("ann", run, "destroy") == `{"done":3,"skipped":{"signer_unlisted":1}}`
    expect not is_destroyed(made.id("B"))
    expect ann().post("/runs/{run}/destroy", "").text_at("message").ends_with("Missing: di.")
    expect try_on_run("bo", run, "reject") == all_done(1)
    expect statuses_of(run) == "3 destroyed, 1 rejected"
  })
}

test "a dry run neither destroys a run, nor lifts a hold, nor retracts an event" {
  with_server(() => {
    made = Contracts()
    run = made.approved_run()
    dry_run = `{"dry_run":true}`
    for (who, verb) in [("ann", "destroy"), ("di", "approve")] {
      expect outcome(person(who).post("/runs/{run}/{verb}", dry_run)) == "400 unknown_name"
      expect try_on_run(who, "nope", verb) == "404 not_found"
    }

    for (who, verb) in [("ann", "withdraw"), ("di", "reject")] {
      expect person(who).post("/runs/{run}/{verb}", `{}`).status() == 400
    }

    hold = place_hold(made.id("L"))
    lifted = person("lee").post("/holds/{hold}/lift?dry_run=true", object("reason", "Settled"))
    retracted = ann().call("DELETE", "/records/{made.id("A")}/events/ended", dry_run)
    expect lifted.status() == 400 and outcome(retracted) == "400 unknown_name"
    expect column("/holds", "id") == [hold] and statuses_of(run) == "4 approved"
  })
}
