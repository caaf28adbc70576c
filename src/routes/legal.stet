// The routes for legal holds.

import format { Flat }
import json { Json }
import server/http { Created, Reply, Request, Response, SignedIn }
import server/verbs { Verbs }
import ../access { Legal }
import ../catalog { RecordId }
import ../history { Reason, Stamp }
import ../holds { Hold, HoldId }
import ../state { database }
import ../writes
import ./bodies { Explanation }
import ./pages { Page, Paging }

pub fn add_routes(edit router: http.Router<Text>) {
  router.read("GET /holds", list)
  router.read("GET /holds/:id", show)
  router.write("POST /holds/:id/lift", lift)

  // A route with its own time limit has its own slots, so no crowd of other requests can keep a
  // hold from taking its place in the queue. It's longer than theirs, so that it outlasts those
  // ahead.
  router.with(http.Options { time_limit: 5m }, group => group.write("POST /holds", place))
}

data HoldView { id: HoldId, record: RecordId, reason: Text, placed: Stamp, lifted: Stamp? }
HoldView is Json { writes_null = true }

fn view(id: Str, hold: Hold) -> HoldView {
  Hold { lineage, reason, placed, lifted } = hold
  HoldView { id, record: catalog.id_of(lineage), reason, placed, lifted }
}

data Wanted is http.Query { blocking: RecordId?, paging: Flat<Paging> }

fn list(_: SignedIn<Text>, request: Request, wanted: Wanted) -> Page<HoldView> {
  Paging { from, limit } = wanted.paging.value
  database.read(request, state => {
    blocked = if wanted.blocking is some(id) { some(catalog.find_kept(state, id)) } else { none }
    in_force = state.holds.all_with_key(it => it.within, catalog.archive)
    Page(in_force.page(from, limit, (id, hold) => {
      if blocked is some(record) and not catalog.overlap(record.lineage, hold.lineage) {
        return none
      }

      some(view(id, hold))
    }))
  })
}

fn show(_: SignedIn<Text>, request: Request, id: Str) -> HoldView {
  database.read(request, state => view(id, holds.find(state, id)))
}

data NewHold is Json { record: RecordId, reason: Reason }

fn place(legal: Legal, request: Request, new: NewHold) -> Response {
  writes.write(request, legal.caller, :stops, (state, tx) => {
    tx.allow_when_full()  // Storage that's nearly full mustn't keep a record from being frozen.
    id = holds.place(edit state, edit tx, new.record, new.reason)
    Created(view(id, holds.find(state, id))).respond()
  })
}

fn lift(legal: Legal, request: Request, id: Str, why: Explanation) -> Response {
  writes.write(request, legal.caller, :neither, (state, tx) => {
    holds.lift(edit state, tx, id, why.reason)
    http.json_of(200, view(id, holds.find(state, id)))
  })
}
