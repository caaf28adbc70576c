import server/scenarios
import ../scene { add_record, add_rule, ann, give_rule, object, with_server }

with scenarios

test "a rule is saved as it was entered" {
  with_server(() => {
    id = add_rule("contract_ended", `{"years":7}`)
    expect ann().get("/rules/{id}").json_at("period") == `{"years":7,"months":0,"days":0}`
    expect ann().get("/rules").text_at("items.0.trigger") == "contract_ended"
    expect ann().get("/history?about={id}").int_at("items.0.terms.period.years") == 7
  })
}

test "a rule needs a plain trigger and a period that isn't negative" {
  with_server(() => {
    for body in [
      `{"name":"R","trigger":"Contract Ended","period":{"years":1}}`,
      `{"name":"R","trigger":"","period":{"years":1}}`,
      `{"name":"R","trigger":"closed","period":{"years":1,"days":-1}}`,
      `{"name":"R","trigger":"closed","period":{"yeras":1}}`,
      `{"name":"R","trigger":"closed"}`,
    ] {
      expect ann().post("/rules", body).status() == 400
    }
  })
}

// The rule that governs a record, and the record that it comes from.
fn governing(record: Str) -> (Text, Text) {
  shown = ann().get("/records/{record}")
  (shown.text_at("rule.id"), shown.text_at("rule.set_on"))
}

test "a record inherits the nearest rule above it, unless it has its own" {
  with_server(() => {
    collection = add_record()
    box = add_record(inside: collection)
    folder = add_record(inside: box)
    expect ann().get("/records/{folder}").json_at("rule") == "null"

    rules = List.filled_by(3, _ => add_rule("closed", `{"years":1}`))
    for level, record in [collection, box, folder] {
      give_rule(record, rules[level])
      expect governing(folder) == (rules[level], record)
    }

    expect ann().delete("/records/{folder}/rule").status() == 200
    expect governing(folder) == (rules[1], box)
    expect governing(collection) == (rules[0], collection)
    expect ann().put("/records/{box}/rule", object("rule", "nope")).status() == 404
  })
}
