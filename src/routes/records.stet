// The routes for the catalog.

import format { Flat }
import json { Json }
import server/http { Created, Reply, Request, Response, SignedIn }
import server/verbs { Verbs }
import ../access { Archivist }
import ../catalog { Record, RecordId, Title }
import ../retention { Rule, RuleId }
import ../state { database, State }
import ./pages { Page, PageSize }

pub fn add_routes(edit router: http.Router<Text>) {
  router.read("GET /records", list)
  router.read("GET /records/:id", show)
  router.write("POST /records", add)
}

pub data InheritedRule is Json { id: RuleId, set_on: RecordId, terms: Flat<Rule> }

pub data RecordView { id: RecordId, title: Text, parent: RecordId?, rule: InheritedRule? }
pub RecordView is Json { writes_null = true }

fn view(state: State, id: Str, record: Record) -> RecordView {
  rule = retention.governing(state, record.lineage).map(found => {
    InheritedRule { id: found.id, set_on: record.lineage[found.level], terms: Flat(found.rule) }
  })

  RecordView { id, title: record.title, parent: record.parent(), rule }
}

pub fn current(state: State, id: Str) -> RecordView { view(state, id, catalog.find(state, id)) }

data Level is http.Query { parent: RecordId?, from: Text = "", limit: PageSize = pages.usual_size }

fn list(_: SignedIn<Text>, request: Request, level: Level) -> Page<RecordView> {
  database.read(request, state => {
    if level.parent is some(parent) { _ = catalog.find(state, parent) }
    children = state.records.all_with_key(it => it.parent, level.parent else catalog.top_level)
    Page(children.page(level.from, level.limit, (id, record) => view(state, id, record)))
  })
}

fn show(_: SignedIn<Text>, request: Request, id: Str) -> RecordView {
  database.read(request, state => current(state, id))
}

data NewRecord is Json { title: Title, parent: RecordId? }

fn add(archivist: Archivist, request: Request, new: NewRecord) -> Response {
  database.write(request, archivist.caller, (state, tx) => {
    id = catalog.add(edit state, edit tx, new.title, new.parent)
    Created(current(state, id)).respond()
  })
}
