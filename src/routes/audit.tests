import server/scenarios { power_loss, start }
import ../scene { ann, person, with_server }

with scenarios

test "the history says who did what and when, and outlasts a power failure" {
  with_server(() => {
    id = ann().post("/records", `{"title":"Box"}`).text_at("id")
    power_loss()
    start([])

    listed = person("rae").get("/history")
    expect listed.int_at("items.size") == 1 and listed.int_at("items.0.number") == 1
    expect listed.text_at("items.0.by") == "ann"
    expect listed.text_at("items.0.at").starts_with("2027-03-01T09:00")
    expect listed.text_at("items.0.action") == "record_added"
    expect listed.text_at("items.0.record") == id
  })
}

test "the history is read in pages, or for one subject" {
  with_server(() => {
    ids = List.filled_by(3, _ => ann().post("/records", `{"title":"Box"}`).text_at("id"))
    first = ann().get("/history?limit=2")
    second = ann().get("/history?limit=2&from={first.text_at("next")}")
    expect first.int_at("items.size") == 2 and second.int_at("items.0.number") == 3
    expect second.json_at("next") == "null"

    about = ann().get("/history?about={ids[1]}")
    expect about.int_at("items.size") == 1 and about.int_at("items.0.number") == 2
  })
}

test "a refused or repeated request adds nothing" {
  with_server(() => {
    expect ann().post("/records", `{"title":" "}`).status() == 400
    for _ in 0..2 {
      expect ann().with_header("idempotency-key", "k").post("/records", `{"title":"Box"}`).status()
        == 201
    }

    expect ann().get("/history").int_at("items.size") == 1
  })
}
