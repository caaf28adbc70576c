// Tests of the whole server. Each group of routes has its own scenes in routes/.

import server/access_test { Customer }
import server/request_search
import server/scenarios
import ./scene {
  add_record, add_rule, all_done, ann, approved_disposal, due_shelf, enter_event, give_rule, object,
  person, place_hold, propose_disposal, try_approve, try_destroy, try_lift, try_move, try_on_run,
  try_retitle, try_run, with_server,
}

with scenarios

// Everyone works on one archive, so the access test only has duties to keep apart.
fn set_up(name: Str) -> Customer {
  (bo, lee, rae) = (person("bo"), person("lee"), person("rae"))
  box = ann().post("/records", object("title", name)).text_at("id")
  give_rule(box, add_rule("closed", `{"years":1}`))
  enter_event(box, "closed", "2020-01-01")
  expect try_move(add_record(), box) == "200"
  expect try_retitle(add_record(), "Letters") == "200"
  expect try_lift(place_hold(box)) == "200"
  _ = place_hold(add_record())
  expect try_approve("cy", propose_disposal(due_shelf().box)) == "200"
  expect try_destroy(approved_disposal(due_shelf().box)) == "200"
  _ = approved_disposal(due_shelf().box)
  for steps in [1, 2, 3] {
    run = try_run(due_shelf().box).text_at("id")
    for (who, verb) in [("cy", "approve"), ("bo", "approve"), ("ann", "destroy")][..steps] {
      expect try_on_run(who, run, verb) == all_done(1)
    }
  }

  signing = "/disposals/:id/approve /disposals/:id/reject /runs/:id/approve /runs/:id/reject"
  Customer {
    people: [ann(), bo, lee, rae],
    refused: [
      (ann(), "POST /holds/* {signing}"),
      (bo, "POST PUT DELETE /* except {signing}"),
      (lee, "POST PUT DELETE /* except /holds/*"),
      (rae, "POST PUT DELETE /*"),
    ],
  }
}

test "each route refuses those who lack its duty" {
  set_time_limit(5m)
  access_test.run(with_server, set_up, [:shared("/*")])
}

test "no sequence of requests breaks a rule" (seed: request_search.Seed) {
  set_time_limit(5m)
  request_search.run(with_server, seed, set_up)
}
