// One fair request for each route that writes, for the scenes that try them all. Those fail on a
// new route until it has a request here.

import json
import server/scenarios { Reply, served_routes }
import ./scene {
  add_record, add_rule, ann, approve_run, due_box, hold_body, object, person, place_hold,
  propose_disposal, try_run,
}

// The method and the pattern of each.
pub fn write_routes() -> List<(Text, Text)> {
  routes = served_routes().filter(((method, _)) => method != "GET")
  expect not routes.is_empty()
  routes
}

pub data WriteRequest { who: Text, method: Text, path: Text, body: Text }

pub fn WriteRequest.send(self, query: Str = "") -> Reply {
  person(@who).call(@method, @path + query, @body)
}

// A due folder, which is the only item of an approved run.
pub data Doomed { box: Text, folder: Text, run: Text, item: Text }

pub fn Doomed.new() -> Doomed {
  box = due_box()
  folder = add_record(inside: box)
  run = try_run(folder).text_at("id")
  approve_run(run, item_count: 1)
  Doomed { box, folder, run, item: ann().get("/disposals?within={folder}").text_at("items.0.id") }
}

// A request that the route accepts, and that's aimed at the folder if it can be.
pub fn Doomed.request(self, method: Str, pattern: Str) -> WriteRequest {
  (spare, reason) = (due_box(), object("reason", "Not yet"))
  (who, id, body): (Text, Text, Text) = match "{method} {pattern}" {
    "POST /records" =>
      ("ann", "", json.object().put("title", "New").put("parent", @folder).finish())
    "PUT /records/:id/title" => ("ann", @box, object("title", "Crate"))
    "PUT /records/:id/parent" => ("ann", @folder, object("parent", spare))
    "DELETE /records/:id/parent" => ("ann", @folder, "")
    "POST /rules" => ("ann", "", `{"name":"Keep","trigger":"closed","period":{"years":99}}`)
    "PUT /records/:id/rule" => ("ann", @box, object("rule", add_rule("closed", `{"years":99}`)))
    "POST /records/:id/events" => ("ann", @box, `{"trigger":"closed","date":"2026-01-01"}`)
    "DELETE /records/:id/rule" | "DELETE /records/:id/events/:trigger" => ("ann", @box, "")
    "POST /disposals" => ("ann", "", object("record", spare))
    "POST /disposals/:id/approve" => ("bo", propose_disposal(spare), "")
    "POST /disposals/:id/reject" => ("bo", @item, reason)
    "POST /disposals/:id/withdraw" => ("ann", @item, reason)
    "POST /disposals/:id/destroy" => ("ann", @item, "")
    "POST /runs" => ("ann", "", json.object().put("name", "Fall").put("within", spare).finish())
    "POST /runs/:id/approve" => ("bo", try_run(spare).text_at("id"), "")
    "POST /runs/:id/reject" => ("bo", @run, reason)
    "POST /runs/:id/withdraw" => ("ann", @run, reason)
    "POST /runs/:id/destroy" => ("ann", @run, "")
    "POST /holds" => ("lee", "", hold_body(@box))
    "POST /holds/:id/lift" => ("lee", place_hold(spare), reason)
    else => panic("{method} {pattern} needs a request here")
  }

  WriteRequest { who, method, path: pattern.replace(":id", id).replace(":trigger", "closed"), body }
}
