// The routes that take a disposal from its proposal to its end.

import json { Json }
import server/http { Body, Created, Later, Reply, Request, Response, SignedIn }
import server/verbs { Verbs }
import ../access { Approver, Archivist }
import ../catalog { RecordId }
import ../disposals { Disposal, DisposalId }
import ../history { Reason, Stamp }
import ../holds
import ../runs { RunId }
import ../state { database, State }
import ../writes
import ./bodies { NoFields }
import ./pages { Page, PageSize }

pub fn add_routes(edit router: http.Router<Text>) {
  router.read("GET /disposals", list)
  router.read("GET /disposals/:id", show)
  router.write("POST /disposals", propose)
  router.write("POST /disposals/:id/approve", approve)
  router.write("POST /disposals/:id/reject", reject)
  router.write("POST /disposals/:id/withdraw", withdraw)
  router.write("POST /disposals/:id/destroy", destroy)
}

data DisposalView {
  id: DisposalId,
  record: RecordId,
  record_count: Int,
  status: Text,
  is_held: Bool,
  proposed: Stamp,
  approvals: List<Stamp>,
  closed: Stamp?,
  run: RunId?,
}

DisposalView is Json { writes_null = true }

fn view(state: State, id: Str, disposal: Disposal) -> DisposalView {
  DisposalView {
    id,
    record: catalog.id_of(disposal.lineage),
    record_count: disposal.record_count,
    status: disposal.status().name,
    is_held: disposal.ending is none and holds.is_held(state, disposal.lineage),
    proposed: disposal.proposed,
    approvals: disposal.approvals,
    closed: disposal.ending?.stamp,
    run: disposal.run,
  }
}

fn current(state: State, id: Str) -> DisposalView { view(state, id, disposals.find(state, id)) }

data Wanted is http.Query { within: RecordId?, from: Text = "", limit: PageSize = pages.usual_size }

fn list(_: SignedIn<Text>, request: Request, wanted: Wanted) -> Page<DisposalView> {
  database.read(request, state => {
    if wanted.within is some(id) { _ = catalog.find(state, id) }
    open = state.disposals.all_with_key(it => it.within, wanted.within else catalog.archive)
    Page(open.page(wanted.from, wanted.limit, (id, disposal) => view(state, id, disposal)))
  })
}

fn show(_: SignedIn<Text>, request: Request, id: Str) -> DisposalView {
  database.read(request, state => current(state, id))
}

data Proposal is Json { record: RecordId }

fn propose(archivist: Archivist, request: Request, proposal: Proposal) -> Response {
  writes.write(request, archivist.caller, :neither, (state, tx) => {
    id = disposals.propose(edit state, edit tx, proposal.record)
    Created(current(state, id)).respond()
  })
}

fn approve(
  approver: Approver,
  request: Request,
  id: Str,
  body: Body,
  fields: Later<NoFields>,
) -> Response {
  bodies.refuse_unless_empty(body, fields)
  writes.write(request, approver.caller, :neither, (state, tx) => {
    disposals.approve(edit state, tx, id, access.roster())
    http.json_of(200, current(state, id))
  })
}

pub data Explanation is Json { reason: Reason }

fn reject(approver: Approver, request: Request, id: Str, why: Explanation) -> Response {
  writes.write(request, approver.caller, :stops, (state, tx) => {
    disposals.reject(edit state, tx, id, why.reason)
    http.json_of(200, current(state, id))
  })
}

fn withdraw(archivist: Archivist, request: Request, id: Str, why: Explanation) -> Response {
  writes.write(request, archivist.caller, :stops, (state, tx) => {
    disposals.withdraw(edit state, tx, id, why.reason)
    http.json_of(200, current(state, id))
  })
}

fn destroy(
  archivist: Archivist,
  request: Request,
  id: Str,
  body: Body,
  fields: Later<NoFields>,
) -> Response {
  bodies.refuse_unless_empty(body, fields)
  writes.write(request, archivist.caller, :destroys, (state, tx) => {
    disposals.destroy(edit state, tx, id, access.roster())
    http.json_of(200, current(state, id))
  })
}
