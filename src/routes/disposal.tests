import server/scenarios
import ../scene {
  add_record, add_rule, ann, due_shelf, enter_event, give_rule, object, outcome, person, place_hold,
  propose_disposal, try_approve, try_lift, with_server,
}

with scenarios

fn try_propose(record: Str) -> Text { outcome(ann().post("/disposals", object("record", record))) }

fn try_close(who: Str, disposal: Str, verb: Str) -> Text {
  outcome(person(who).post("/disposals/{disposal}/{verb}", object("reason", "Of lasting value")))
}

fn status_of(disposal: Str) -> Text { ann().get("/disposals/{disposal}").text_at("status") }

test "a proposal covers a record and everything inside it" {
  with_server(() => {
    shelf = due_shelf()
    id = propose_disposal(shelf.box)
    shown = ann().get("/disposals/{id}")
    expect shown.int_at("record_count") == 2 and shown.text_at("proposed.by") == "ann"
    expect ann().get("/disposals?within={shelf.collection}").text_at("items.0.status") == "pending"
  })
}

test "a box can't be proposed while something in it has to be kept" {
  with_server(() => {
    shelf = due_shelf()
    give_rule(shelf.folder, add_rule("died", `{"years":1}`))
    expect try_propose(shelf.collection) == "409 not_due"
    enter_event(shelf.folder, "died", "2026-03-01")
    expect try_propose(shelf.collection) == "409 not_due"
    enter_event(shelf.folder, "died", "2026-02-28")
    expect try_propose(shelf.collection) == "201"
  })
}

test "what's held, or has no rule, can't be proposed" {
  with_server(() => {
    shelf = due_shelf()
    _ = place_hold(shelf.folder)
    expect try_propose(shelf.box) == "409 held"
    expect try_propose(add_record()) == "409 not_due"
  })
}

test "a record is in one open proposal at a time" {
  with_server(() => {
    shelf = due_shelf()
    id = propose_disposal(shelf.box)
    for record in [shelf.collection, shelf.box, shelf.folder] {
      expect try_propose(record) == "409 already_proposed"
    }

    expect try_close("ann", id, "withdraw") == "200" and status_of(id) == "withdrawn"
    expect try_close("ann", id, "withdraw") == "409 closed"
    expect ann().get("/disposals").int_at("items.size") == 0
    expect try_propose(shelf.folder) == "201"
  })
}

test "it takes two different approvers, neither of them the proposer" {
  with_server(() => {
    id = propose_disposal(due_shelf().box, who: "max")
    expect try_approve("max", id) == "403 own_proposal"
    expect try_approve("ann", id) == "403 not_allowed"
    expect try_approve("bo", id) == "200" and try_approve("bo", id) == "409 already_signed"
    expect status_of(id) == "pending"
    expect try_approve("cy", id) == "200" and status_of(id) == "approved"
    expect try_approve("di", id) == "409 already_approved"
  })
}

test "nobody signs for a held record" {
  with_server(() => {
    shelf = due_shelf()
    id = propose_disposal(shelf.box)
    hold = place_hold(shelf.collection)
    expect try_approve("bo", id) == "409 held"
    expect try_lift(hold) == "200" and try_approve("bo", id) == "200"
  })
}

test "any approver can reject a proposal, and the next one starts with no approvals" {
  with_server(() => {
    shelf = due_shelf()
    id = propose_disposal(shelf.box)
    for who in ["bo", "cy"] { expect try_approve(who, id) == "200" }
    expect try_close("di", id, "reject") == "200" and status_of(id) == "rejected"
    expect try_approve("di", id) == "409 closed"
    expect ann().get("/disposals/{propose_disposal(shelf.box)}").int_at("approvals.size") == 0
  })
}
