// A catalog for the scenes about runs, lists and certificates. Only Contracts has a rule of its
// own, which is for seven years, and the dates are events of its trigger.
//
//     Contracts
//       Box 1
//         A  2015-06-30, holding A1 and A2
//         B  2016-02-29
//         L
//       Box 2  2014-01-31
//         C
//         D  2025-06-30
//       Box 3  2013-12-31
//         E, holding E1

import json
import ./scene { add_rule, ann, approve_run, enter_event, give_rule, try_run }

// Each record's title, its parent's, and the date of its event.
const layout: List<(Text, Text?, Text?)> = [
  ("Contracts", none, none),
  ("Box 1", "Contracts", none),
  ("A", "Box 1", "2015-06-30"),
  ("A1", "A", none),
  ("A2", "A", none),
  ("B", "Box 1", "2016-02-29"),
  ("L", "Box 1", none),
  ("Box 2", "Contracts", "2014-01-31"),
  ("C", "Box 2", none),
  ("D", "Box 2", "2025-06-30"),
  ("Box 3", "Contracts", "2013-12-31"),
  ("E", "Box 3", none),
  ("E1", "E", none),
]

pub data Contracts { rule: Text, ids: Map<Text, Text> = Map() }

pub fn Contracts.new() -> Contracts {
  var made = Contracts { rule: add_rule("ended", `{"years":7}`) }
  for (title, parent, date) in layout {
    made.add(title, parent)
    if date is some(day) { enter_event(made.id(title), "ended", day) }
  }

  give_rule(made.id("Contracts"), made.rule)
  made
}

pub fn Contracts.id(self, title: Str) -> Text { @ids.get(title) else panic("no record is {title}") }

pub fn Contracts.add(edit self, title: Str, inside: Text?) {
  body = json.object().put("title", title).put("parent", inside.map(parent => @id(parent)))
  @ids[title] = ann().post("/records", body.finish()).text_at("id")
}

pub fn Contracts.run(self, who: Str = "ann") -> Text {
  try_run(@id("Contracts"), who).text_at("id")
}

// The id of the open disposal on a record.
pub fn Contracts.item(self, title: Str) -> Text {
  ann().get("/disposals?within={@id(title)}").text_at("items.0.id")
}

pub fn Contracts.approved_run(self) -> Text {
  run = @run()
  approve_run(run, item_count: 4)
  run
}
