// What becomes of a disposal when someone who signed it is renamed in the tokens file, or removed.

import server/scenarios
import ./scene {
  ann, approved_disposal, due_box, enter_event, is_destroyed, outcome, person, place_hold,
  propose_disposal, relist, status_of, try_approve, try_close, try_destroy, try_lift, unlist,
  with_server,
}

with scenarios

// Expects the request to be refused for want of a signer, and returns the names in its message.
fn missing_for(who: Str, verb: Str, disposal: Str) -> Text {
  reply = person(who).post("/disposals/{disposal}/{verb}", "")
  expect outcome(reply) == "409 signer_unlisted"
  message = reply.text_at("message")
  (_, names) = message.cut_text(": ")
  (names else "").trim_suffix(".")
}

test "a renamed approver can't sign again, and the box has to be proposed anew" {
  with_server(() => {
    box = due_box()
    id = propose_disposal(box)
    expect try_approve("bo", id) == "200"
    (shown, history) = (ann().get("/disposals/{id}").body, ann().get("/history").body)

    relist("bo", "robert", 2)
    for (who, verb) in [("bo", "approve"), ("cy", "approve"), ("ann", "destroy")] {
      expect missing_for(who, verb, id) == "bo"
    }

    expect status_of(id) == "pending" and ann().get("/disposals/{id}").body == shown
    expect ann().get("/history").body == history

    expect try_close("ann", id, "withdraw") == "200"
    expect try_destroy(approved_disposal(box)) == "200"
  })
}

test "a renamed proposer can't approve their own proposal, and it can still be rejected" {
  with_server(() => {
    id = propose_disposal(due_box(), who: "mo")
    relist("mo", "maureen", 3)
    for who in ["mo", "bo"] { expect missing_for(who, "approve", id) == "mo" }
    expect try_close("bo", id, "reject") == "200"
    expect try_approve("bo", id) == "409 closed" and try_destroy(id) == "409 closed"
  })
}

test "approvals don't count while those who gave them are missing" {
  with_server(() => {
    box = due_box()
    id = approved_disposal(box)
    hold = place_hold(box)

    for who in ["bo", "cy"] { unlist(who) }
    expect missing_for("ann", "destroy", id) == "bo, cy"
    expect missing_for("di", "approve", id) == "bo, cy"
    expect status_of(id) == "approved"

    for who in ["bo", "cy"] { relist(who, who, 2) }
    expect try_destroy(id) == "409 held"
    expect try_lift(hold) == "200" and try_destroy(id) == "200"
  })
}

test "any role, token or spelling counts as listed, and a closed disposal needs nobody" {
  with_server(() => {
    id = approved_disposal(due_box())
    relist("bo", "Bo", 2)
    unlist("cy")
    relist("cy2", "cy", 0)
    expect try_destroy(id) == "200"

    for who in ["bo", "cy2"] { unlist(who) }
    shown = ann().get("/disposals/{id}")
    expect shown.text_at("status") == "destroyed"
    expect shown.text_at("approvals.0.by") == "bo" and shown.text_at("approvals.1.by") == "cy"
  })
}

test "a disposal whose signers are all missing names them as they signed, and can be voided" {
  with_server(() => {
    (first, second) = ("Işık", "é".repeat(127))  // That's as long as a name can be.
    relist("bo", first, 2)
    relist("cy", second, 2)
    box = due_box()
    id = propose_disposal(box, who: "mo")
    for who in ["bo", "cy"] { expect try_approve(who, id) == "200" }

    for who in ["mo", "bo", "cy"] { unlist(who) }
    expect missing_for("ann", "destroy", id) == "mo, {first}, {second}"
    enter_event(box, "closed", "2015-07-01")
    expect status_of(id) == "voided" and not is_destroyed(box)
  })
}

// Mo proposes. In each turn, someone is listed under one of three names, and tries to approve.
type Approver = mo | bo | cy
type Alias = Int where 0 <= it <= 2
type Turns = List<(Approver, Alias)> where 2 <= it.size <= 8

test "however people are renamed, nobody signs a disposal twice" (turns: Turns) {
  set_time_limit(5m)
  with_server(() => {
    id = propose_disposal(due_box(), who: "mo")
    var signed = Set.of([Approver.mo])
    for (who, alias) in turns {
      relist(who.name, who.name + "e".repeat(alias), 3)
      if try_approve(who.name, id) == "200" {
        expect not signed.has(who)
        signed.add(who)
      }
    }

    if try_destroy(id) == "200" { expect signed.size == 3 }
  })
}
