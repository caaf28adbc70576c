// The routes for runs.

import json { Json }
import server/http { Created, Reply, Request, Response, SignedIn }
import server/verbs { Verbs }
import ../access { Approver, Archivist, Writer }
import ../catalog { RecordId, Title }
import ../disposals { Status, Step }
import ../history { Stamp }
import ../runs { Run, RunId }
import ../state { database, State }
import ../writes
import ./bodies { Explanation, NoBody }
import ./pages { Page, Paging }

pub fn add_routes(edit router: http.Router<Text>) {
  router.read("GET /runs", list)
  router.read("GET /runs/:id", show)
  router.write("POST /runs", propose)
  router.write("POST /runs/:id/approve", approve)
  router.write("POST /runs/:id/reject", reject)
  router.write("POST /runs/:id/withdraw", withdraw)
  router.write("POST /runs/:id/destroy", destroy)
}

data RunView is Json {
  id: RunId,
  name: Text,
  within: RecordId,
  proposed: Stamp,
  record_count: Int,
  left_out: Int,
  statuses: Map<Text, Int>,
}

fn view(state: State, id: Str, run: Run) -> RunView {
  Run { name, within, proposed, record_count, left_out } = run
  var statuses = Map<Text, Int>()
  for status in Status.all {
    statuses[status.name] = state.disposals.count_by(it => it.run_and_status, (id, status.name))
  }

  RunView { id, name, within, proposed, record_count, left_out, statuses }
}

fn list(_: SignedIn<Text>, request: Request, paging: Paging) -> Page<RunView> {
  database.read(request, state => {
    Page(state.runs.all().page(paging.from, paging.limit, (id, run) => view(state, id, run)))
  })
}

fn show(_: SignedIn<Text>, request: Request, id: Str) -> RunView {
  database.read(request, state => view(state, id, runs.find(state, id)))
}

data NewRun is Json { name: Title, within: RecordId }

fn propose(archivist: Archivist, request: Request, new: NewRun) -> Response {
  writes.write(request, archivist.caller, :neither, is_long: true, (state, tx) => {
    id = runs.propose(edit state, edit tx, new.name, new.within)
    Created(view(state, id, runs.find(state, id))).respond()
  })
}

fn approve(approver: Approver, request: Request, id: Str, _: NoBody) -> Response {
  advance(approver.caller, request, id, :approve)
}

fn reject(approver: Approver, request: Request, id: Str, why: Explanation) -> Response {
  advance(approver.caller, request, id, :reject(why.reason))
}

fn withdraw(archivist: Archivist, request: Request, id: Str, why: Explanation) -> Response {
  advance(archivist.caller, request, id, :withdraw(why.reason))
}

fn destroy(archivist: Archivist, request: Request, id: Str, _: NoBody) -> Response {
  advance(archivist.caller, request, id, :destroy)
}

fn advance(caller: Writer, request: Request, id: Str, step: Step) -> Response {
  writes.write(request, caller, writes.effect_of(step), is_long: true, (state, tx) => {
    http.json_of(200, runs.advance(edit state, tx, id, step, access.roster()))
  })
}
