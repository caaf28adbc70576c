// The routes that take a disposal from its proposal to its end.

import format { Flat }
import json { Json }
import server/http { Created, Reply, Request, Response, SignedIn }
import server/verbs { Verbs }
import ../access { Approver, Archivist, Writer }
import ../catalog { RecordId }
import ../disposals { Disposal, DisposalId, Step }
import ../history { Stamp }
import ../holds
import ../runs { RunId }
import ../state { database, State }
import ../writes
import ./bodies { Explanation, NoBody }
import ./pages { Page, Paging }

pub fn add_routes(edit router: http.Router<Text>) {
  router.read("GET /disposals", list)
  router.read("GET /disposals/:id", show)
  router.write("POST /disposals", propose)
  router.write("POST /disposals/:id/approve", approve)
  router.write("POST /disposals/:id/reject", reject)
  router.write("POST /disposals/:id/withdraw", withdraw)
  router.write("POST /disposals/:id/destroy", destroy)
}

data DisposalView {
  id: DisposalId,
  record: RecordId,
  record_count: Int,
  status: Text,
  is_held: Bool,
  proposed: Stamp,
  approvals: List<Stamp>,
  closed: Stamp?,
  run: RunId?,
}

DisposalView is Json { writes_null = true }

fn view(state: State, id: Str, disposal: Disposal) -> DisposalView {
  DisposalView {
    id,
    record: catalog.id_of(disposal.lineage),
    record_count: disposal.record_count,
    status: disposal.status().name,
    is_held: disposal.ending is none and holds.is_held(state, disposal.lineage),
    proposed: disposal.proposed,
    approvals: disposal.approvals,
    closed: disposal.ending?.stamp,
    run: disposal.run,
  }
}

fn current(state: State, id: Str) -> DisposalView { view(state, id, disposals.find(state, id)) }

data Wanted is http.Query { within: RecordId?, paging: Flat<Paging> }

fn list(_: SignedIn<Text>, request: Request, wanted: Wanted) -> Page<DisposalView> {
  Paging { from, limit } = wanted.paging.value
  database.read(request, state => {
    if wanted.within is some(id) { _ = catalog.find(state, id) }
    open = state.disposals.all_with_key(it => it.within, wanted.within else catalog.archive)
    Page(open.page(from, limit, (id, disposal) => view(state, id, disposal)))
  })
}

fn show(_: SignedIn<Text>, request: Request, id: Str) -> DisposalView {
  database.read(request, state => current(state, id))
}

data Proposal is Json { record: RecordId }

fn propose(archivist: Archivist, request: Request, proposal: Proposal) -> Response {
  writes.write(request, archivist.caller, :neither, (state, tx) => {
    id = disposals.propose(edit state, edit tx, proposal.record)
    Created(current(state, id)).respond()
  })
}

fn approve(approver: Approver, request: Request, id: Str, _: NoBody) -> Response {
  advance(approver.caller, request, id, :approve)
}

fn reject(approver: Approver, request: Request, id: Str, why: Explanation) -> Response {
  advance(approver.caller, request, id, :reject(why.reason))
}

fn withdraw(archivist: Archivist, request: Request, id: Str, why: Explanation) -> Response {
  advance(archivist.caller, request, id, :withdraw(why.reason))
}

fn destroy(archivist: Archivist, request: Request, id: Str, _: NoBody) -> Response {
  advance(archivist.caller, request, id, :destroy)
}

fn advance(caller: Writer, request: Request, id: Str, step: Step) -> Response {
  writes.write(request, caller, writes.effect_of(step), (state, tx) => {
    disposals.advance(edit state, tx, id, step, access.roster())
    http.json_of(200, current(state, id))
  })
}
