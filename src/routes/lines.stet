// The routes that list a disposal's records, one to a line.

import json { Json }
import time { Date }
import server/http { Request, SignedIn }
import server/verbs { Verbs }
import ../catalog { Record, RecordId }
import ../disposals { DisposalId }
import ../holds
import ../retention
import ../schedule
import ../state { database, State }
import ./pages { Page, PageSize }
import ./rules { RuleView }

pub fn add_routes(edit router: http.Router<Text>) {
  router.read("GET /disposals/:id/records", list_disposal)
}

data Wanted is http.Query { from: Text = "", limit: PageSize = pages.usual_size }

// The titles of a record's containers, from the outermost inward.
fn path_of(state: State, record: Record) -> List<Text> {
  record.lineage[..record.lineage.size - 1].map(id => Text(catalog.find(state, id).title))
}

// ## What's still open

data OpenLine {
  record: RecordId,
  title: Text,
  path: List<Text>,
  disposal: DisposalId,
  rule: RuleView,
  triggered_on: Date,
  keep_through: Date?,
  is_held: Bool,
}

OpenLine is Json { writes_null = true }

// A change to the record's rule or events would have voided its disposal.
fn open_line(state: State, disposal: Str, id: Str, record: Record) -> OpenLine {
  governing = retention.governing(state, record.lineage) else panic("a proposed record has a rule")
  triggered_on = schedule.triggered_on(state, record.lineage, governing)
    else panic("a proposed record's trigger has happened")
  OpenLine {
    record: id,
    title: record.title,
    path: path_of(state, record),
    disposal,
    rule: rules.view(governing.id, governing.rule),
    triggered_on,
    keep_through: governing.rule.period.last_day(triggered_on),
    is_held: holds.is_held(state, record.lineage),
  }
}

fn open_lines(state: State, id: Str, from: Str, limit: Int) -> Page<OpenLine> {
  disposal = disposals.find(state, id)
  if disposal.ending is not none { return Page { items: [], next: none } }
  covered = state.records.all_with_key(it => it.within, catalog.id_of(disposal.lineage))
  Page(covered.page(from, limit, (key, record) => open_line(state, id, key, record)))
}

fn list_disposal(_: SignedIn<Text>, request: Request, id: Str, wanted: Wanted) -> Page<OpenLine> {
  database.read(request, state => open_lines(state, id, wanted.from, wanted.limit))
}
