// The routes for trigger events.

import json { Json }
import time { Date }
import server/http { Request, Response, SignedIn }
import server/verbs { Verbs }
import ../access { Archivist }
import ../catalog
import ../retention { Trigger }
import ../schedule
import ../state { database }
import ../writes
import ./bodies { NoBody }
import ./pages { Page, Paging }
import ./records

pub fn add_routes(edit router: http.Router<Text>) {
  router.read("GET /records/:id/events", list)
  router.write("POST /records/:id/events", enter)
  router.write("DELETE /records/:id/events/:trigger", retract)
}

data Event is Json { trigger: Trigger, date: Date }

fn list(_: SignedIn<Text>, request: Request, id: Str, paging: Paging) -> Page<Event> {
  database.read(request, state => {
    _ = catalog.find(state, id)
    events = state.events.all().under(id)
    Page(events.page(paging.from, paging.limit, ((_, trigger), date) => Event { trigger, date }))
  })
}

fn enter(archivist: Archivist, request: Request, id: Str, event: Event) -> Response {
  writes.write(request, archivist.caller, :stops, (state, tx) => {
    schedule.enter_event(edit state, tx, id, event.trigger, event.date)
    http.json_of(200, records.current(state, id, tx.now))
  })
}

fn retract(
  archivist: Archivist,
  request: Request,
  id: Str,
  trigger: Trigger,
  _: NoBody,
) -> Response {
  writes.write(request, archivist.caller, :stops, (state, tx) => {
    schedule.retract_event(edit state, tx, id, trigger)
    http.json_of(200, records.current(state, id, tx.now))
  })
}
