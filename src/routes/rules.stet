// The routes for retention rules, and for giving one to a record.

import format { Flat }
import json { Json }
import server/http { Created, Reply, Request, Response, SignedIn }
import server/verbs { Verbs }
import ../access { Archivist }
import ../catalog { Title }
import ../period { Count, Period }
import ../retention { Rule, RuleId, Trigger }
import ../state { database }
import ../writes
import ./bodies { NoBody }
import ./pages { Page, Paging }
import ./records

pub fn add_routes(edit router: http.Router<Text>) {
  router.read("GET /rules", list)
  router.read("GET /rules/:id", show)
  router.write("POST /rules", add)
  router.write("PUT /records/:id/rule", give)
  router.write("DELETE /records/:id/rule", take_away)
}

pub data RuleView is Json { id: RuleId, terms: Flat<Rule> }

pub fn view(id: Str, rule: Rule) -> RuleView { RuleView { id, terms: Flat(rule) } }

fn list(_: SignedIn<Text>, request: Request, paging: Paging) -> Page<RuleView> {
  database.read(request, state => {
    Page(state.retention_rules.all().page(paging.from, paging.limit, (id, rule) => view(id, rule)))
  })
}

fn show(_: SignedIn<Text>, request: Request, id: Str) -> RuleView {
  database.read(request, state => view(id, retention.find_rule(state, id)))
}

// A period with no number was more likely never filled in than meant as no time at all.
data NewPeriod { years: Count?, months: Count?, days: Count? }
  where @years is not none or @months is not none or @days is not none,
    "must give years, months or days"

NewPeriod is Json { null_is_none = false }

data NewRule is Json { name: Title, trigger: Trigger, period: NewPeriod }

fn add(archivist: Archivist, request: Request, new: NewRule) -> Response {
  NewPeriod { years, months, days } = new.period
  period = Period { years: years else 0, months: months else 0, days: days else 0 }
  rule = Rule { name: new.name, trigger: new.trigger, period }
  writes.write(request, archivist.caller, :neither, (state, tx) => {
    Created(view(retention.add_rule(edit state, edit tx, rule), rule)).respond()
  })
}

data Chosen is Json { rule: RuleId }

fn give(archivist: Archivist, request: Request, id: Str, chosen: Chosen) -> Response {
  writes.write(request, archivist.caller, :stops, (state, tx) => {
    retention.set_rule(edit state, tx, id, chosen.rule)
    http.json_of(200, records.current(state, id, tx.now))
  })
}

fn take_away(archivist: Archivist, request: Request, id: Str, _: NoBody) -> Response {
  writes.write(request, archivist.caller, :stops, (state, tx) => {
    retention.set_rule(edit state, tx, id, none)
    http.json_of(200, records.current(state, id, tx.now))
  })
}
