import json
import server/scenarios { day, move_clock }
import ../scene {
  add_record, add_rule, ann, due_box, enter_event, give_rule, is_due, outcome, propose_disposal,
  status_of, with_server,
}

with scenarios

// Scenes begin on 2027-03-01, at 09:00.
test "a record falls due at the midnight that ends its period" {
  with_server(() => {
    box = add_record()
    give_rule(box, add_rule("closed", `{"years":7}`))
    enter_event(box, "closed", "2020-03-01")
    expect ann().get("/records/{box}").text_at("keep_through") == "2027-03-01"

    move_clock(14h + 59m)
    expect not is_due(box)
    move_clock(1m)
    expect is_due(box)
  })
}

test "without a rule, or without its trigger, a record is never due" {
  with_server(() => {
    (unruled, untriggered) = (add_record(), add_record())
    enter_event(unruled, "closed", "1900-01-01")
    give_rule(untriggered, add_rule("closed", `{"days":0}`))
    enter_event(untriggered, "opened", "1900-01-01")

    move_clock(day * 3650)
    expect not is_due(unruled) and not is_due(untriggered)
  })
}

test "an event reaches down as far as the rule does, and the latest one counts" {
  with_server(() => {
    box = add_record()
    (plain, late, early, own) = (add_record(box), add_record(box), add_record(box), add_record(box))
    rule = add_rule("closed", `{"years":1}`)
    for record in [box, own] { give_rule(record, rule) }
    enter_event(early, "closed", "2000-01-01")
    expect is_due(early) and not is_due(box)

    enter_event(box, "closed", "2020-01-01")
    enter_event(late, "closed", "2027-01-01")
    expect is_due(plain) and not is_due(late) and not is_due(own)
    expect ann().get("/records/{early}").text_at("triggered_on") == "2020-01-01"
  })
}

test "an event can be corrected or retracted, but can't be in the future" {
  with_server(() => {
    box = add_record()
    give_rule(box, add_rule("closed", `{"days":1}`))
    tomorrow = ann().post("/records/{box}/events", `{"trigger":"closed","date":"2027-03-02"}`)
    expect outcome(tomorrow) == "400 future_event"

    enter_event(box, "closed", "2027-03-01")
    enter_event(box, "closed", "2017-03-01")
    expect ann().get("/records/{box}/events").json_at("items")
      == `[{"trigger":"closed","date":"2017-03-01"}]`
    expect is_due(box)

    for status in [200, 404] {
      expect ann().delete("/records/{box}/events/closed").status() == status
    }

    expect not is_due(box)
  })
}

test "an event can't be corrected to a date before the year 1000" {
  with_server(() => {
    box = due_box()
    id = propose_disposal(box)
    for date in ["0001-01-01", "0025-06-30", "0999-12-31"] {
      body = json.object().put("trigger", "closed").put("date", date).finish()
      expect outcome(ann().post("/records/{box}/events", body)) == "400 bad_request"
    }

    expect ann().get("/records/{box}").text_at("keep_through") == "2022-06-30"
    expect status_of(id) == "pending"

    enter_event(box, "closed", "1000-01-01")
    expect ann().get("/records/{box}").text_at("keep_through") == "1007-01-01"
    expect status_of(id) == "voided"
  })
}

test "the schedule lists what's due and what isn't, at any depth" {
  with_server(() => {
    (box, elsewhere) = (add_record(), add_record())
    letter = add_record(inside: add_record(inside: box))
    give_rule(box, add_rule("closed", `{"years":1}`))
    enter_event(letter, "closed", "2020-01-01")

    for (query, count, first) in [
      ("", 4, box),
      ("?due=true", 1, letter),
      ("?due=false&within={box}", 2, box),
      ("?within={elsewhere}", 1, elsewhere),
    ] {
      listed = ann().get("/schedule{query}")
      expect listed.int_at("items.size") == count and listed.text_at("items.0.id") == first
    }
  })
}
