import server/scenarios { day, move_clock }
import ../scene {
  add_record, add_rule, ann, approved_disposal, due_box, due_shelf, enter_event, give_rule,
  is_destroyed, outcome, person, place_hold, propose_disposal, status_of, try_approve, try_close,
  try_destroy, try_hold, try_lift, try_move, try_propose, with_server,
}

with scenarios

test "a proposal covers a record and everything inside it" {
  with_server(() => {
    shelf = due_shelf()
    id = propose_disposal(shelf.box)
    shown = ann().get("/disposals/{id}")
    expect shown.int_at("record_count") == 2 and shown.text_at("proposed.by") == "ann"
    expect ann().get("/disposals?within={shelf.collection}").text_at("items.0.status") == "pending"
  })
}

test "a box can't be proposed while something in it has to be kept" {
  with_server(() => {
    shelf = due_shelf()
    give_rule(shelf.folder, add_rule("died", `{"years":1}`))
    expect try_propose(shelf.collection) == "409 not_due"
    enter_event(shelf.folder, "died", "2026-03-01")
    expect try_propose(shelf.collection) == "409 not_due"
    enter_event(shelf.folder, "died", "2026-02-28")
    expect try_propose(shelf.collection) == "201"
  })
}

test "what's held, or has no rule, can't be proposed" {
  with_server(() => {
    shelf = due_shelf()
    _ = place_hold(shelf.folder)
    expect try_propose(shelf.box) == "409 held"
    expect try_propose(add_record()) == "409 not_due"
  })
}

test "a record is in one open proposal at a time" {
  with_server(() => {
    shelf = due_shelf()
    id = propose_disposal(shelf.box)
    for record in [shelf.collection, shelf.box, shelf.folder] {
      expect try_propose(record) == "409 already_proposed"
    }

    expect try_close("ann", id, "withdraw") == "200" and status_of(id) == "withdrawn"
    expect try_close("ann", id, "withdraw") == "409 closed"
    expect ann().get("/disposals").int_at("items.size") == 0
    expect try_propose(shelf.folder) == "201"
  })
}

test "it takes two different approvers, neither of them the proposer" {
  with_server(() => {
    id = propose_disposal(due_shelf().box, who: "max")
    expect try_approve("max", id) == "403 own_proposal"
    expect try_approve("ann", id) == "403 not_allowed"
    expect try_approve("bo", id) == "200" and try_approve("bo", id) == "409 already_signed"
    expect status_of(id) == "pending"
    expect try_approve("cy", id) == "200" and status_of(id) == "approved"
    expect try_approve("di", id) == "409 already_approved"
  })
}

test "nobody signs for a held record" {
  with_server(() => {
    shelf = due_shelf()
    id = propose_disposal(shelf.box)
    hold = place_hold(shelf.collection)
    expect try_approve("bo", id) == "409 held"
    expect try_lift(hold) == "200" and try_approve("bo", id) == "200"
  })
}

test "any approver can reject a proposal, and the next one starts with no approvals" {
  with_server(() => {
    shelf = due_shelf()
    id = approved_disposal(shelf.box)
    expect try_close("di", id, "reject") == "200" and status_of(id) == "rejected"
    expect try_approve("di", id) == "409 closed"
    expect ann().get("/disposals/{propose_disposal(shelf.box)}").int_at("approvals.size") == 0
  })
}

type Edit = file_into | move_away | move_into | set_rule | correct_event

fn Edit.apply(self, record: Str) {
  match self {
    :file_into => { _ = add_record(inside: record) }
    :move_away => expect try_move(record, add_record()) == "200"
    :move_into => expect try_move(add_record(), record) == "200"
    :set_rule => give_rule(record, add_rule("closed", `{"years":2}`))
    :correct_event => enter_event(record, "closed", "2019-01-01")
  }
}

test "a change to what was signed for voids the proposal, and one beside it doesn't" {
  change = each(Edit.all)
  with_server(() => {
    for target in ["collection", "box", "folder", "neighbor"] {
      shelf = due_shelf()
      neighbor = add_record(inside: shelf.collection)
      id = approved_disposal(shelf.box)

      change.apply(match target {
        "collection" => shelf.collection
        "box" => shelf.box
        "folder" => shelf.folder
        else => neighbor
      })

      is_beside =
        target == "neighbor" or (target == "collection" and change is :file_into | :move_into)
      expect status_of(id) == if is_beside { "approved" } else { "voided" }
      expect ann().get("/history?about={id}").contains("disposal_voided") == not is_beside
      expect try_destroy(id) == if is_beside { "200" } else { "409 closed" }
    }
  })
}

test "a request that changes nothing leaves a proposal open" {
  with_server(() => {
    shelf = due_shelf()
    id = propose_disposal(shelf.box)
    expect try_move(shelf.box, shelf.collection) == "200"
    expect ann().delete("/records/{shelf.box}/rule").status() == 200
    enter_event(shelf.collection, "closed", "2020-01-01")
    expect status_of(id) == "pending"
  })
}

test "the second approval lets a box be destroyed, with what's in it and nothing else" {
  with_server(() => {
    shelf = due_shelf()
    id = propose_disposal(shelf.box)
    for who in ["bo", "cy"] {
      expect try_destroy(id) == "409 not_approved"
      expect try_approve(who, id) == "200"
    }

    expect try_destroy(id) == "200" and status_of(id) == "destroyed"
    expect is_destroyed(shelf.box)
      and is_destroyed(shelf.folder)
      and not is_destroyed(shelf.collection)
    expect ann().get("/schedule").int_at("items.size") == 1
    expect try_destroy(id) == "409 closed"

    story = ann().get("/history?about={shelf.folder}")
    expect story.text_at("items.1.action") == "record_destroyed"
    expect story.text_at("items.1.disposal") == id
      and story.text_at("items.1.triggered_on") == "2020-01-01"
  })
}

test "a hold above, on or within blocks destruction, even after both approvals" {
  with_server(() => {
    shelf = due_shelf()
    neighbor = add_record(inside: shelf.collection)
    id = approved_disposal(shelf.box)
    for record in [shelf.collection, shelf.box, shelf.folder] {
      hold = place_hold(record)
      expect try_destroy(id) == "409 held" and not is_destroyed(shelf.folder)
      expect ann().get("/disposals/{id}").json_at("is_held") == "true"
      expect try_lift(hold) == "200"
    }

    _ = place_hold(neighbor)
    expect try_destroy(id) == "200"
  })
}

test "a proposal that was made while the clock was fast can't be carried out early" {
  with_server(() => {
    shelf = due_shelf()
    enter_event(shelf.folder, "closed", "2027-01-01")
    move_clock(day * 365)
    id = approved_disposal(shelf.box)
    move_clock(day * -365)
    expect try_destroy(id) == "409 not_due"
  })
}

test "a destroyed record refuses every action" {
  with_server(() => {
    shelf = due_shelf()
    box = shelf.box
    enter_event(box, "closed", "2019-01-01")
    expect try_destroy(approved_disposal(box)) == "200"

    for refusal in [
      try_propose(box),
      try_move(box, add_record()),
      try_move(add_record(), box),
      outcome(
        ann().post("/records", json.object().put("title", "Late").put("parent", box).finish())
      ),
      outcome(ann().delete("/records/{box}/rule")),
      outcome(ann().post("/records/{box}/events", `{"trigger":"closed","date":"2020-01-01"}`)),
      outcome(ann().delete("/records/{box}/events/closed")),
      try_hold(box),
    ] {
      expect refusal == "409 destroyed"
    }
  })
}

// `verb` may end with a query.
fn try_saying(who: Str, disposal: Str, verb: Str, body: Str) -> Text {
  outcome(person(who).post("/disposals/{disposal}/{verb}", body))
}

test "a no isn't taken for an approval" {
  with_server(() => {
    id = propose_disposal(due_box())
    expect try_saying("bo", id, "approve", `{"approve":false}`) == "400 unknown_name"
    expect try_saying("bo", id, "approve", "false") == "400 bad_request"
    expect try_saying("bo", id, "approve?approve=false", "") == "400 bad_request"
    expect ann().get("/disposals/{id}").int_at("approvals.size") == 0
    expect try_saying("ann", id, "approve", `{"approve":false}`) == "403 not_allowed"

    expect try_approve("bo", id) == "200" and try_saying("cy", id, "approve", `{}`) == "200"
    expect status_of(id) == "approved"
  })
}

test "a dry run doesn't destroy" {
  with_server(() => {
    box = due_box()
    id = approved_disposal(box)
    expect try_saying("ann", id, "destroy", `{"dry_run":true}`) == "400 unknown_name"
    expect try_saying("ann", id, "destroy?dry_run=true", "") == "400 bad_request"
    expect not is_destroyed(box)
    expect try_destroy(id) == "200"
  })
}

// Something that a request could say beside its verb.
type Extra = field(Text, json.Sample) | item(json.Sample) | junk(Text) | parameter(Text, Text?)
type Extras = List<Extra> where 1 <= it.size <= 20

test "a request to approve or destroy that says anything more changes nothing" (extras: Extras) {
  set_time_limit(5m)
  with_server(() => {
    (pending, approved) = (propose_disposal(due_box()), approved_disposal(due_box()))
    history = ann().get("/history").body
    for (who, id, verb) in [("bo", pending, "approve"), ("ann", approved, "destroy")] {
      for extra in extras {
        match extra {
          :field(name, value) => {
            body = json.object().put(name, value.tree()).finish()
            expect try_saying(who, id, verb, body) == "400 unknown_name"
          }
          :item(value) => {
            body = json.encode([value.tree()])
            expect try_saying(who, id, verb, body) == "400 bad_request"
          }
          :junk(text) => expect try_saying(who, id, verb, "\{}{text}!") == "400 bad_request"
          :parameter(name, value) => {
            query = "p{name.percent_encode()}" + (value.map(it => "={it.percent_encode()}") else "")
            for body in ["", `{}`] {
              expect try_saying(who, id, "{verb}?{query}", body) == "400 bad_request"
            }
          }
        }
      }
    }

    expect ann().get("/history").body == history
  })
}

test "only an empty body or object says nothing, whatever has become of the disposal" {
  (who, verb) = each(("di", "approve"), ("ann", "destroy"))
  with_server(() => {
    id = propose_disposal(due_box())
    expect try_close("ann", id, "withdraw") == "200"
    for (disposal, refusal) in [(id[..], "409 closed"), ("nope", "404 not_found")] {
      for body in ["", `{}`, " \{ }\n"] { expect try_saying(who, disposal, verb, body) == refusal }
      for query in ["?", "?&"] {
        expect try_saying(who, disposal, verb + query, "") == refusal
      }

      for body in [" ", "null", "true", "0", `""`, "[]", `{`, "dry_run=true"] {
        expect try_saying(who, disposal, verb, body) == "400 bad_request"
      }

      for query in ["?dry_run", "?dry_run=", "?=", "?&a", "?%ff"] {
        expect try_saying(who, disposal, verb + query, "") == "400 bad_request"
      }
    }
  })
}
