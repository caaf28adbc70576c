// A write refuses whatever it wouldn't read.

import server/scenarios
import ../contracts { Contracts }
import ../scene {
  Shelf, add_record, add_rule, ann, approved_disposal, due_box, due_shelf, hold_body, object,
  outcome, person, place_hold, propose_disposal, with_server,
}

with scenarios

test "every write refuses a query, and is accepted without one" {
  with_server(() => {
    (box, other, rule) = (add_record(), add_record(), add_rule("closed", `{"years":1}`))
    why = object("reason", "Settled")
    writes: List<(Text, Text, Text, Text)> = [
      ("ann", "POST", "/records", object("title", "Box")),
      ("ann", "PUT", "/records/{box}/title", object("title", "Crate")),
      ("ann", "PUT", "/records/{box}/parent", object("parent", other)),
      ("ann", "DELETE", "/records/{box}/parent", ""),
      ("ann", "POST", "/rules", `{"name":"Keep","trigger":"closed","period":{"days":1}}`),
      ("ann", "PUT", "/records/{box}/rule", object("rule", rule)),
      ("ann", "DELETE", "/records/{box}/rule", ""),
      ("ann", "POST", "/records/{box}/events", `{"trigger":"closed","date":"2020-01-01"}`),
      ("ann", "DELETE", "/records/{box}/events/closed", ""),
      ("ann", "POST", "/disposals", object("record", due_box())),
      ("bo", "POST", "/disposals/{propose_disposal(due_box())}/approve", ""),
      ("bo", "POST", "/disposals/{propose_disposal(due_box())}/reject", why),
      ("ann", "POST", "/disposals/{propose_disposal(due_box())}/withdraw", why),
      ("ann", "POST", "/disposals/{approved_disposal(due_box())}/destroy", ""),
      ("ann", "POST", "/runs", `{"name":"Spring","within":"` + due_box() + `"}`),
      ("bo", "POST", "/runs/{Contracts().run()}/approve", ""),
      ("bo", "POST", "/runs/{Contracts().run()}/reject", why),
      ("ann", "POST", "/runs/{Contracts().run()}/withdraw", why),
      ("ann", "POST", "/runs/{Contracts().approved_run()}/destroy", ""),
      ("lee", "POST", "/holds", hold_body(box)),
      ("lee", "POST", "/holds/{place_hold(add_record())}/lift", why),
    ]

    for (who, method, path, body) in writes {
      history = ann().get("/history?limit=500").body
      expect outcome(person("rae").call(method, "{path}?dry_run=true", body)) == "403 not_allowed"
      for query in ["?dry_run=true", "?dry_run", "?="] {
        expect outcome(person(who).call(method, path + query, body)) == "400 bad_request"
      }

      expect ann().get("/history?limit=500").body == history
      expect person(who).call(method, "{path}?", body).status() is 200 | 201
    }
  })
}

test "a DELETE takes only an empty body or object" {
  nothing = each("", `{}`)
  with_server(() => {
    Shelf { collection, box, .. } = due_shelf()
    for path in ["{box}/parent", "{collection}/rule", "{collection}/events/closed"] {
      target = "/records/{path}"
      history = ann().get("/history").body
      expect outcome(ann().call("DELETE", target, `{"dry_run":true}`)) == "400 unknown_name"
      for body in [" ", "null", "false", "[]", "dry_run=true"] {
        expect outcome(ann().call("DELETE", target, body)) == "400 bad_request"
      }

      expect ann().get("/history").body == history
      expect outcome(ann().call("DELETE", target, nothing)) == "200"
      expect ann().get("/history").body != history
    }
  })
}
