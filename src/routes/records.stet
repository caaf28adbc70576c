// The routes for the catalog.

import format { Flat }
import json { Json }
import time { Date }
import server/http { Created, Reply, Request, Response, SignedIn }
import server/verbs { Verbs }
import ../access { Archivist }
import ../catalog { Record, RecordId, Title }
import ../disposals { DisposalId }
import ../holds
import ../retention { Rule, RuleId }
import ../schedule
import ../state { database, State }
import ../writes
import ./bodies { NoBody }
import ./pages { Page, Paging }

pub fn add_routes(edit router: http.Router<Text>) {
  router.read("GET /records", list)
  router.read("GET /records/:id", show)
  router.read("GET /schedule", search)
  router.write("POST /records", add)
  router.write("PUT /records/:id/title", retitle)
  router.write("PUT /records/:id/parent", move_inside)
  router.write("DELETE /records/:id/parent", move_to_top)
}

pub data InheritedRule is Json { id: RuleId, set_on: RecordId, terms: Flat<Rule> }

pub data RecordView {
  id: RecordId,
  title: Text,
  parent: RecordId?,
  rule: InheritedRule? = none,
  triggered_on: Date? = none,
  keep_through: Date? = none,
  is_due: Bool = false,
  is_held: Bool = false,
  destroyed_by: DisposalId?,
}

pub RecordView is Json { writes_null = true }

fn view(state: State, id: Str, record: Record, now: Moment) -> RecordView {
  Record { title, destroyed_by, .. } = record
  var shown = RecordView { id, title, parent: record.parent(), destroyed_by }

  // Nothing governs it any longer. The history has the rule and the date that it went under.
  if destroyed_by is not none { return shown }

  shown.is_due = schedule.is_due(state, record.lineage, time.date(now))
  shown.is_held = holds.is_held(state, record.lineage)
  if retention.governing(state, record.lineage) is some(governing) {
    set_on = record.lineage[governing.level]
    shown.rule = InheritedRule { id: governing.id, set_on, terms: Flat(governing.rule) }
    shown.triggered_on = schedule.triggered_on(state, record.lineage, governing)
    if shown.triggered_on is some(start) {
      shown.keep_through = governing.rule.period.last_day(start)
    }
  }

  shown
}

pub fn current(state: State, id: Str, now: Moment) -> RecordView {
  view(state, id, catalog.find(state, id), now)
}

data Level is http.Query { parent: RecordId?, paging: Flat<Paging> }

fn list(_: SignedIn<Text>, request: Request, level: Level) -> Page<RecordView> {
  Paging { from, limit } = level.paging.value
  now = Clock.now()
  database.read(request, state => {
    if level.parent is some(parent) { _ = catalog.find(state, parent) }
    children = state.records.all_with_key(it => it.parent, level.parent else catalog.archive)
    Page(children.page(from, limit, (id, record) => view(state, id, record, now)))
  })
}

data Search is http.Query { within: RecordId?, due: Bool?, paging: Flat<Paging> }

fn search(_: SignedIn<Text>, request: Request, wanted: Search) -> Page<RecordView> {
  Paging { from, limit } = wanted.paging.value
  now = Clock.now()
  database.read(request, state => {
    if wanted.within is some(id) { _ = catalog.find(state, id) }
    found = state.records.all_with_key(it => it.within, wanted.within else catalog.archive)
    Page(found.page(from, limit, (id, record) => {
      if wanted.due is some(due) and due != schedule.is_due(state, record.lineage, time.date(now)) {
        return none
      }

      some(view(state, id, record, now))
    }))
  })
}

fn show(_: SignedIn<Text>, request: Request, id: Str) -> RecordView {
  now = Clock.now()
  database.read(request, state => current(state, id, now))
}

data NewRecord is Json { title: Title, parent: RecordId? }

fn add(archivist: Archivist, request: Request, new: NewRecord) -> Response {
  writes.write(request, archivist.caller, :stops, (state, tx) => {
    id = catalog.add(edit state, edit tx, new.title, new.parent)
    Created(current(state, id, tx.now)).respond()
  })
}

data Correction is Json { title: Title }

fn retitle(archivist: Archivist, request: Request, id: Str, correction: Correction) -> Response {
  writes.write(request, archivist.caller, :stops, (state, tx) => {
    catalog.retitle(edit state, tx, id, correction.title)
    http.json_of(200, current(state, id, tx.now))
  })
}

data Destination is Json { parent: RecordId }

fn move_inside(archivist: Archivist, request: Request, id: Str, to: Destination) -> Response {
  move(archivist, request, id, to.parent)
}

fn move_to_top(archivist: Archivist, request: Request, id: Str, _: NoBody) -> Response {
  move(archivist, request, id, none)
}

fn move(archivist: Archivist, request: Request, id: Str, parent: RecordId?) -> Response {
  writes.write(request, archivist.caller, :stops, (state, tx) => {
    catalog.move(edit state, tx, id, parent)
    http.json_of(200, current(state, id, tx.now))
  })
}
