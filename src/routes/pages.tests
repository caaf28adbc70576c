import server/scenarios
import ../scene { add_record, ann, due_box, outcome, propose_disposal, try_run, with_server }

with scenarios

test "a page has 100 items unless it's given a limit" {
  with_server(() => {
    box = add_record()
    for _ in 0..101 { _ = add_record(inside: box) }
    first = ann().get("/records?parent={box}")
    second = ann().get("/records?parent={box}&from={first.text_at("next")}")
    expect first.int_at("items.size") == 100
    expect second.int_at("items.size") == 1 and second.json_at("next") == "null"
  })
}

test "every list takes a limit from 1 to 500" {
  with_server(() => {
    box = due_box()
    (disposal, run) = (propose_disposal(box), try_run(due_box()).text_at("id"))
    lists: List<Text> = [
      "/records",
      "/schedule",
      "/records/{box}/events",
      "/rules",
      "/holds",
      "/disposals",
      "/disposals/{disposal}/records",
      "/disposals/{disposal}/certificate",
      "/runs",
      "/runs/{run}/records",
      "/runs/{run}/certificate",
      "/history",
    ]

    for list in lists {
      outcomes = [0, 1, 500, 501].map(limit => outcome(ann().get("{list}?limit={limit}")))
      expect (list, outcomes) == (list, ["400 bad_request", "200", "200", "400 bad_request"])
    }
  })
}
