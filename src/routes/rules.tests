import server/scenarios
import ../scene {
  add_record, add_rule, ann, due_box, enter_event, give_rule, object, outcome, send_rule,
  try_propose, with_server,
}

with scenarios

test "a rule is saved as it was entered" {
  with_server(() => {
    id = add_rule("contract_ended", `{"years":7}`)
    expect ann().get("/rules/{id}").json_at("period") == `{"years":7,"months":0,"days":0}`
    expect ann().get("/rules").text_at("items.0.trigger") == "contract_ended"
    expect ann().get("/history?about={id}").int_at("items.0.terms.period.years") == 7
  })
}

test "a rule needs a plain trigger and a period that isn't negative" {
  with_server(() => {
    for body in [
      `{"name":"R","trigger":"Contract Ended","period":{"years":1}}`,
      `{"name":"R","trigger":"","period":{"years":1}}`,
      `{"name":"R","trigger":"closed","period":{"years":1,"days":-1}}`,
      `{"name":"R","trigger":"closed","period":{"yeras":1}}`,
      `{"name":"R","trigger":"closed"}`,
    ] {
      expect ann().post("/rules", body).status() == 400
    }
  })
}

test "the longest period never runs" {
  with_server(() => {
    box = due_box(closed_on: "2001-01-01")
    give_rule(box, add_rule("closed", `{"years":99999}`))
    shown = ann().get("/records/{box}")
    expect shown.text_at("triggered_on") == "2001-01-01" and shown.json_at("keep_through") == "null"
    expect shown.json_at("is_due") == "false" and try_propose(box) == "409 not_due"
  })
}

test "a rule has at most 99,999 years, and a trigger of at most 64 letters" {
  with_server(() => {
    expect send_rule("closed", `{"years":100000}`).status() == 400
    expect send_rule("t".repeat(64), `{"years":7}`).status() == 201
    expect send_rule("t".repeat(65), `{"years":7}`).status() == 400
  })
}

test "a period that was never filled in is refused, but an explicit zero is fine" {
  with_server(() => {
    rules = ann().get("/rules").body
    expect outcome(ann().post("/rules", `{"name":"R","trigger":"closed","period":{}}`))
      == "400 bad_request"
    expect ann().get("/rules").body == rules

    zero = ann().post("/rules", `{"name":"R","trigger":"closed","period":{"days":0}}`)
    expect zero.status() == 201
    box = add_record()
    give_rule(box, zero.text_at("id"))
    enter_event(box, "closed", "2015-06-30")
    expect ann().get("/records/{box}").text_at("keep_through") == "2015-06-30"
  })
}

test "a period is accepted just if it has a number, and nothing that isn't one" {
  ways: List<Text?> = [none, "null", `""`, "0", "7"]  // The first leaves the field out.
  years = each(ways)
  with_server(() => {
    for months in ways {
      for days in ways {
        fields = [("years", years), ("months", months), ("days", days)]
        given = fields.filter_map(((name, value)) => value.map(it => "\"{name}\":{it}"))
        body = `{"name":"R","trigger":"closed","period":{` + given.join(",") + "}}"
        reply = ann().post("/rules", body)

        if given.is_empty() or fields.any(((_, value)) => (value else "0").to_int() is none) {
          expect outcome(reply) == "400 bad_request"
        } else {
          for (name, value) in fields { expect reply.json_at("period.{name}") == (value else "0") }
        }
      }
    }
  })
}

// The rule that governs a record, and the record that it comes from.
fn governing(record: Str) -> (Text, Text) {
  shown = ann().get("/records/{record}")
  (shown.text_at("rule.id"), shown.text_at("rule.set_on"))
}

test "a record inherits the nearest rule above it, unless it has its own" {
  with_server(() => {
    collection = add_record()
    box = add_record(inside: collection)
    folder = add_record(inside: box)
    expect ann().get("/records/{folder}").json_at("rule") == "null"

    rules = List.filled_by(3, _ => add_rule("closed", `{"years":1}`))
    for level, record in [collection, box, folder] {
      give_rule(record, rules[level])
      expect governing(folder) == (rules[level], record)
    }

    expect ann().delete("/records/{folder}/rule").status() == 200
    expect governing(folder) == (rules[1], box)
    expect governing(collection) == (rules[0], collection)
    expect ann().put("/records/{box}/rule", object("rule", "nope")).status() == 404
  })
}
