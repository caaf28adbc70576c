// What the scenes share: a server on a simulated machine, its people, and their usual requests.

import json { Json }
import server/scenarios { Reply, TestClient, as_user, read_file, start, write_file }
import ./main

// ## The server and its people

// Ann is an archivist, Bo, Cy and Di are approvers, Mo is both, Lee is in legal, Max has every
// duty, and Rae can only read.
const roles = [
  ("ann", 1),
  ("bo", 2),
  ("cy", 2),
  ("di", 2),
  ("mo", 3),
  ("lee", 4),
  ("max", 7),
  ("rae", 0),
]

pub fn with_server(scene: fn()) {
  lines = roles.map(((name, role)) => "{name} {role} {token_of(name)}\n")
  with_tokens(lines.join(""), autostart: true, scene)
}

pub fn with_tokens(tokens: Str, autostart: Bool, scene: fn()) {
  scenarios.run(
    main.main,
    autostart,
    settings: ["TOKENS=tokens"],
    files: [("tokens", tokens)],
    scene,
  )
}

pub fn token_of(name: Str) -> Text { "a-long-secret-for-{name}" }

// Lists this person's token under a name and a role, and restarts the server.
pub fn relist(who: Str, name: Str, role: Int) {
  replace_listing(who, "{name} {role} {token_of(who)}\n")
}

// Takes this person's token out of the file, and restarts the server.
pub fn unlist(who: Str) { replace_listing(who, "") }

fn replace_listing(who: Str, listing: Str) {
  tokens = read_file("tokens") else panic("the server was started with it")
  others = tokens.lines().filter(line => not line.ends_with(token_of(who)))
  write_file("tokens", others.map(line => "{line}\n").join("") + listing)
  start([])
}

pub fn person(name: Str) -> TestClient {
  as_user(name).with_header("authorization", "Bearer {token_of(name)}")
}

pub fn ann() -> TestClient { person("ann") }

// ## Bodies, replies and lists

// A reply's status, and then its error code if it's a refusal.
pub fn outcome(reply: Reply) -> Text {
  if reply.status() < 400 {
    "{reply.status()}"
  } else {
    "{reply.status()} {reply.text_at("error")}"
  }
}

pub fn object(name: Str, value: Str) -> Text { json.object().put(name, value).finish() }

data Listed is Json { items: List<json.Tree>, next: Text? }

// All of a paged list, as read by someone who has no duty.
pub fn read_all(path: Str, limit: Int = 3) -> List<json.Tree> {
  var items = List<json.Tree>(), from = ""
  loop {
    reply =
      person("rae").get("{path}{if path.has('?') { "&" } else { "?" }}limit={limit}&from={from}")
    page = json.decode<Listed>(reply.body) catch e { panic("{path}: {e}") }
    expect page.items.size <= limit and (page.items.size == limit or page.next is none)
    items += page.items
    from = page.next else return items
  }
}

// One field of each thing in a list.
pub fn column(path: Str, field: Str) -> List<Text> {
  read_all(path).map(
    item => item.at(field).as_text() else json.encode(item.get(field) else panic("no {field}"))
  )
}

pub fn titles(path: Str) -> List<Text> { column(path, "title") }

// ## Records, rules and events

pub fn add_record(inside: Str? = none) -> Text {
  body = json.object().put("title", "Papers").put("parent", inside).finish()
  ann().post("/records", body).text_at("id")
}

pub fn send_rule(trigger: Str, period: Str) -> Reply {
  body = `{"name":"Keep","trigger":"` + trigger + `","period":` + period + "}"
  ann().post("/rules", body)
}

pub fn add_rule(trigger: Str, period: Str) -> Text { send_rule(trigger, period).text_at("id") }

pub fn give_rule(record: Str, rule: Str) {
  expect ann().put("/records/{record}/rule", object("rule", rule)).status() == 200
}

pub fn enter_event(record: Str, trigger: Str, date: Str) {
  body = json.object().put("trigger", trigger).put("date", date).finish()
  expect ann().post("/records/{record}/events", body).status() == 200
}

pub fn is_due(record: Str) -> Bool { ann().get("/records/{record}").json_at("is_due") == "true" }

pub fn try_retitle(record: Str, title: Str) -> Text {
  outcome(ann().put("/records/{record}/title", object("title", title)))
}

pub fn try_move(record: Str, parent: Str) -> Text {
  outcome(ann().put("/records/{record}/parent", object("parent", parent)))
}

// A folder in a box in a collection, all of which are due.
pub data Shelf { collection: Text, box: Text, folder: Text }

pub fn due_shelf() -> Shelf {
  collection = add_record()
  give_rule(collection, add_rule("closed", `{"years":1}`))
  enter_event(collection, "closed", "2020-01-01")
  box = add_record(inside: collection)
  Shelf { collection, box, folder: add_record(inside: box) }
}

// A box with a seven-year rule and an event of its own. It's usually kept through 2022-06-30.
pub fn due_box(closed_on: Str = "2015-06-30") -> Text {
  box = add_record()
  give_rule(box, add_rule("closed", `{"years":7}`))
  enter_event(box, "closed", closed_on)
  box
}

// ## Holds

pub fn hold_body(record: Str, reason: Str = "Suit") -> Text {
  json.object().put("record", record).put("reason", reason).finish()
}

pub fn send_hold(record: Str, reason: Str = "Suit") -> Reply {
  person("lee").post("/holds", hold_body(record, reason))
}

pub fn try_hold(record: Str, reason: Str = "Suit") -> Text { outcome(send_hold(record, reason)) }

pub fn place_hold(record: Str) -> Text { send_hold(record).text_at("id") }

pub fn try_lift(hold: Str) -> Text {
  outcome(person("lee").post("/holds/{hold}/lift", object("reason", "Settled")))
}

// ## Disposals

pub fn try_propose(record: Str) -> Text {
  outcome(ann().post("/disposals", object("record", record)))
}

pub fn propose_disposal(record: Str, who: Str = "ann") -> Text {
  person(who).post("/disposals", object("record", record)).text_at("id")
}

pub fn try_approve(who: Str, disposal: Str) -> Text {
  outcome(person(who).post("/disposals/{disposal}/approve", ""))
}

pub fn approved_disposal(record: Str) -> Text {
  id = propose_disposal(record)
  for who in ["bo", "cy"] { expect try_approve(who, id) == "200" }
  id
}

pub fn try_destroy(disposal: Str) -> Text {
  outcome(ann().post("/disposals/{disposal}/destroy", ""))
}

pub fn try_close(who: Str, disposal: Str, verb: Str) -> Text {
  outcome(person(who).post("/disposals/{disposal}/{verb}", object("reason", "Of lasting value")))
}

pub fn status_of(disposal: Str) -> Text { ann().get("/disposals/{disposal}").text_at("status") }

pub fn is_destroyed(record: Str) -> Bool {
  ann().get("/records/{record}").json_at("destroyed_by") != "null"
}

// ## Runs

pub fn try_run(within: Str, who: Str = "ann") -> Reply {
  person(who).post("/runs", json.object().put("name", "Spring").put("within", within).finish())
}

// The titles of the records that a run's open items are on.
pub fn open_items(run: Str) -> List<Text> {
  items = read_all("/disposals").filter(disposal => disposal.at("run").as_text() == run)
  records = items.filter_map(item => item.at("record").as_text())
  records.map(record => ann().get("/records/{record}").text_at("title"))
}

// A run's statuses that aren't 0, as in "3 pending, 1 approved".
pub fn statuses_of(run: Str) -> Text {
  statuses = json.try_decode<Map<Text, Int>>(ann().get("/runs/{run}").json_at("statuses"))
    else panic("statuses is an object of counts")
  statuses
    .filter_map((name, count) => if count > 0 { some("{count} {name}") } else { none })
    .join(", ")
}

// Returns the reply's body, or else the refusal's status and code.
pub fn try_on_run(who: Str, run: Str, verb: Str) -> Text {
  body = if verb is "reject" | "withdraw" { object("reason", "Of lasting value") } else { "" }
  reply = person(who).post("/runs/{run}/{verb}", body)
  if reply.status() == 200 { reply.body } else { outcome(reply) }
}

// The reply to a request that skipped nothing.
pub fn all_done(count: Int) -> Text { `{"done":` + "{count}" + `,"skipped":{}}` }

// `item_count` is how many items it should have.
pub fn approve_run(run: Str, item_count: Int) {
  for who in ["bo", "cy"] {
    expect try_on_run(who, run, "approve") == all_done(item_count)
  }
}
