// The routes for the catalog.

import json { Json }
import server/http { Created, Reply, Request, Response, SignedIn }
import server/verbs { Verbs }
import ../access { Archivist }
import ../catalog { Record, RecordId, Title }
import ../state { database }
import ./pages { Page, PageSize }

pub fn add_routes(edit router: http.Router<Text>) {
  router.read("GET /records", list)
  router.read("GET /records/:id", show)
  router.write("POST /records", add)
}

data RecordView { id: RecordId, title: Text, parent: RecordId? }
RecordView is Json { writes_null = true }

fn view(id: Str, record: Record) -> RecordView {
  RecordView { id, title: record.title, parent: record.parent() }
}

data Level is http.Query { parent: RecordId?, from: Text = "", limit: PageSize = pages.usual_size }

fn list(_: SignedIn<Text>, request: Request, level: Level) -> Page<RecordView> {
  database.read(request, state => {
    if level.parent is some(parent) { _ = catalog.find(state, parent) }
    children = state.records.all_with_key(it => it.parent, level.parent else catalog.top_level)
    Page(children.page(level.from, level.limit, (id, record) => view(id, record)))
  })
}

fn show(_: SignedIn<Text>, request: Request, id: Str) -> RecordView {
  database.read(request, state => view(id, catalog.find(state, id)))
}

data NewRecord is Json { title: Title, parent: RecordId? }

fn add(archivist: Archivist, request: Request, new: NewRecord) -> Response {
  database.write(request, archivist.caller, (state, tx) => {
    id = catalog.add(edit state, edit tx, new.title, new.parent)
    Created(view(id, catalog.find(state, id))).respond()
  })
}
