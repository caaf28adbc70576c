// The routes that list the records of a disposal or a run, one to a line.

import json { Json }
import time { Date }
import server/http { Request, SignedIn }
import server/verbs { Verbs }
import ../catalog { Record, RecordId }
import ../disposals { DisposalId }
import ../history { RecordDestroyed, Stamp }
import ../holds
import ../paths
import ../retention
import ../runs
import ../schedule
import ../specs/past_titles
import ../state { database, State }
import ./pages { Page, Paging }
import ./rules { RuleView }

pub fn add_routes(edit router: http.Router<Text>) {
  router.read("GET /disposals/:id/records", list_disposal)
  router.read("GET /disposals/:id/certificate", list_disposal_certificate)
  router.read("GET /runs/:id/records", list_run)
  router.read("GET /runs/:id/certificate", list_run_certificate)
}

// ## What's still open

data OpenLine {
  record: RecordId,
  title: Text,
  path: List<Text>,
  disposal: DisposalId,
  rule: RuleView,
  triggered_on: Date,
  keep_through: Date?,
  is_held: Bool,
}

OpenLine is Json { writes_null = true }

// A change to the record's rule or events would have voided its disposal.
fn open_line(state: State, disposal: Str, id: Str, record: Record) -> OpenLine {
  governing = retention.governing(state, record.lineage) else panic("a proposed record has a rule")
  triggered_on = schedule.triggered_on(state, record.lineage, governing)
    else panic("a proposed record's trigger has happened")
  OpenLine {
    record: id,
    title: record.title,
    path: record.containers().map(container => Text(catalog.find(state, container).title)),
    disposal,
    rule: rules.view(governing.id, governing.rule),
    triggered_on,
    keep_through: governing.rule.period.last_day(triggered_on),
    is_held: holds.is_held(state, record.lineage),
  }
}

fn open_lines(state: State, id: Str, from: Str, limit: Int) -> Page<OpenLine> {
  disposal = disposals.find(state, id)
  if disposal.ending is not none { return Page { items: [], next: none } }
  covered = state.records.all_with_key(it => it.within, catalog.id_of(disposal.lineage))
  Page(covered.page(from, limit, (key, record) => open_line(state, id, key, record)))
}

fn list_disposal(_: SignedIn<Text>, request: Request, id: Str, paging: Paging) -> Page<OpenLine> {
  database.read(request, state => open_lines(state, id, paging.from, paging.limit))
}

// The lists of a run's open items, one after another. A cursor is an item's id, a dot, and a cursor
// for that item's list. As in every list, any other gets the first page.
fn open_lines_of_run(state: State, id: Str, paging: Paging) -> Page<OpenLine> {
  _ = runs.find(state, id)
  (item, rest) = paging.from.cut('.')
  (first, from) = if rest is some(cursor) and state.disposals.get(item)?.run == id {
    (item, cursor)
  } else {
    ("", "")
  }

  var items = List<OpenLine>()
  for row in state.disposals.all_with_key(it => it.run, id).from(first) {
    key = row.key()
    if items.size == paging.limit { return Page { items, next: "{key}." } }
    part = open_lines(state, key, if key == first { from } else { "" }, paging.limit - items.size)
    items += part.items
    if part.next is some(next) { return Page { items, next: "{key}.{next}" } }
  }

  Page { items, next: none }
}

fn list_run(_: SignedIn<Text>, request: Request, id: Str, paging: Paging) -> Page<OpenLine> {
  database.read(request, state => open_lines_of_run(state, id, paging))
}

// ## What has been destroyed

data CertifiedLine {
  record: RecordId,
  title: Text,
  path: List<Text>?,
  disposal: DisposalId,
  rule: RuleView,
  triggered_on: Date,
  keep_through: Date?,
  proposed: Stamp,
  approvals: List<Stamp>,
  destroyed: Stamp,
}

CertifiedLine is Json { writes_null = true }

// A line mustn't change, so this reads what `State.rules` keeps from changing: the history, a
// closed disposal, a destroyed record, its path and a rule's terms.
fn certified_line(state: State, number: Int, entry: RecordDestroyed) -> CertifiedLine {
  record = catalog.find(state, entry.record)
  rule = retention.find_rule(state, entry.rule)
  disposal = disposals.find(state, entry.disposal)
  ending = disposal.ending else panic("destroying a record ends its disposal")
  CertifiedLine {
    record: entry.record,
    title: record.title,
    path: if ending.certifies_paths { some(paths.path_at(state, record, number)) } else { none },
    disposal: entry.disposal,
    rule: rules.view(entry.rule, rule),
    triggered_on: entry.triggered_on,
    keep_through: rule.period.last_day(entry.triggered_on),
    proposed: disposal.proposed,
    approvals: disposal.approvals,
    destroyed: ending.stamp,
  }
}

// The history has one entry for each destroyed record, and those of a disposal are together.
fn certified_lines(state: State, about: Str, paging: Paging) -> Page<CertifiedLine> {
  entries = state.history.all_with_key(it => it.about, about)
  Page(entries.page(paging.from, paging.limit, (number, entry) => {
    :record_destroyed(destroyed) = entry.action else return none
    some(certified_line(state, number, destroyed))
  }))
}

fn list_disposal_certificate(
  _: SignedIn<Text>,
  request: Request,
  id: Str,
  paging: Paging,
) -> Page<CertifiedLine> {
  database.read(request, state => {
    _ = disposals.find(state, id)
    certified_lines(state, id, paging)
  })
}

fn list_run_certificate(
  _: SignedIn<Text>,
  request: Request,
  id: Str,
  paging: Paging,
) -> Page<CertifiedLine> {
  database.read(request, state => {
    _ = runs.find(state, id)
    certified_lines(state, id, paging)
  })
}
