// A catalog for the scenes about runs, lists and certificates. Only Contracts has a rule of its
// own, which is for seven years, and the dates are events of its trigger.
//
//     Contracts
//       Box 1
//         A  2015-06-30, holding A1 and A2
//         B  2016-02-29
//         L
//       Box 2  2014-01-31
//         C
//         D  2025-06-30
//       Box 3  2013-12-31
//         E, holding E1

import json { Json }
import server/scenarios { Reply }
import ./scene { add_rule, ann, enter_event, give_rule, object, outcome, person }

// Each record's title, its parent's, and the date of its event.
const layout: List<(Text, Text?, Text?)> = [
  ("Contracts", none, none),
  ("Box 1", "Contracts", none),
  ("A", "Box 1", "2015-06-30"),
  ("A1", "A", none),
  ("A2", "A", none),
  ("B", "Box 1", "2016-02-29"),
  ("L", "Box 1", none),
  ("Box 2", "Contracts", "2014-01-31"),
  ("C", "Box 2", none),
  ("D", "Box 2", "2025-06-30"),
  ("Box 3", "Contracts", "2013-12-31"),
  ("E", "Box 3", none),
  ("E1", "E", none),
]

pub data Contracts { rule: Text, ids: Map<Text, Text> = Map() }

pub fn Contracts.new() -> Contracts {
  var made = Contracts { rule: add_rule("ended", `{"years":7}`) }
  for (title, parent, date) in layout {
    made.add(title, parent)
    if date is some(day) { enter_event(made.id(title), "ended", day) }
  }

  give_rule(made.id("Contracts"), made.rule)
  made
}

pub fn Contracts.id(self, title: Str) -> Text { @ids.get(title) else panic("no record is {title}") }

pub fn Contracts.add(edit self, title: Str, inside: Text?) {
  body = json.object().put("title", title).put("parent", inside.map(parent => @id(parent)))
  @ids[title] = ann().post("/records", body.finish()).text_at("id")
}

data Listed is Json { items: List<json.Tree>, next: Text? }

// All of a paged list, as read by someone who has no duty.
pub fn read_all(path: Str, limit: Int = 3) -> List<json.Tree> {
  var items = List<json.Tree>(), from = ""
  loop {
    reply =
      person("rae").get("{path}{if path.has('?') { "&" } else { "?" }}limit={limit}&from={from}")
    page = json.decode<Listed>(reply.body) catch e { panic("{path}: {e}") }
    expect page.items.size <= limit and (page.items.size == limit or page.next is none)
    items += page.items
    from = page.next else return items
  }
}

// One field of each thing in a list.
pub fn column(path: Str, field: Str) -> List<Text> {
  read_all(path).map(
    item => item.at(field).as_text() else json.encode(item.get(field) else panic("no {field}"))
  )
}

pub fn titles(path: Str) -> List<Text> { column(path, "title") }

pub fn try_run(within: Str, who: Str = "ann") -> Reply {
  person(who).post("/runs", json.object().put("name", "Spring").put("within", within).finish())
}

pub fn Contracts.run(self, who: Str = "ann") -> Text {
  try_run(@id("Contracts"), who).text_at("id")
}

// The titles of the records that a run's open items are on.
pub fn open_items(run: Str) -> List<Text> {
  items = read_all("/disposals").filter(disposal => disposal.at("run").as_text() == run)
  records = items.filter_map(item => item.at("record").as_text())
  records.map(record => ann().get("/records/{record}").text_at("title"))
}

// The id of the open disposal on a record.
pub fn Contracts.item(self, title: Str) -> Text {
  ann().get("/disposals?within={@id(title)}").text_at("items.0.id")
}

// A run's statuses that aren't 0, as in "3 pending, 1 approved".
pub fn statuses_of(run: Str) -> Text {
  statuses = json.try_decode<Map<Text, Int>>(ann().get("/runs/{run}").json_at("statuses"))
    else panic("statuses is an object of counts")
  statuses
    .filter_map((name, count) => if count > 0 { some("{count} {name}") } else { none })
    .join(", ")
}

// Returns the reply's body, or else the refusal's status and code.
pub fn try_on_run(who: Str, run: Str, verb: Str) -> Text {
  body = if verb is "reject" | "withdraw" { object("reason", "Of lasting value") } else { "" }
  reply = person(who).post("/runs/{run}/{verb}", body)
  if reply.status() == 200 { reply.body } else { outcome(reply) }
}

// The reply to a request that skipped nothing.
pub fn all_done(count: Int) -> Text { `{"done":` + "{count}" + `,"skipped":{}}` }

pub fn Contracts.approved_run(self) -> Text {
  run = @run()
  for who in ["bo", "cy"] { expect try_on_run(who, run, "approve") == all_done(4) }
  run
}
