// A write refuses whatever it wouldn't read.

import server/scenarios
import ../every_write { Doomed, WriteRequest, write_routes }
import ../scene { Shelf, ann, due_shelf, outcome, read_all, with_server }

with scenarios

test "every write refuses a query, and is accepted without one" {
  with_server(() => {
    for (method, pattern) in write_routes() {
      write = Doomed().request(method, pattern)
      history = read_all("/history", limit: 500)
      expect outcome(WriteRequest { ..write, who: "rae" }.send("?dry_run=true"))
        == "403 not_allowed"
      for query in ["?dry_run=true", "?dry_run", "?="] {
        expect outcome(write.send(query)) == "400 bad_request"
      }

      expect read_all("/history", limit: 500) == history
      expect write.send("?").status() is 200 | 201
    }
  })
}

test "a DELETE takes only an empty body or object" {
  nothing = each("", `{}`)
  with_server(() => {
    Shelf { collection, box, .. } = due_shelf()
    for path in ["{box}/parent", "{collection}/rule", "{collection}/events/closed"] {
      target = "/records/{path}"
      history = ann().get("/history").body
      expect outcome(ann().call("DELETE", target, `{"dry_run":true}`)) == "400 unknown_name"
      for body in [" ", "null", "false", "[]", "dry_run=true"] {
        expect outcome(ann().call("DELETE", target, body)) == "400 bad_request"
      }

      expect ann().get("/history").body == history
      expect outcome(ann().call("DELETE", target, nothing)) == "200"
      expect ann().get("/history").body != history
    }
  })
}
