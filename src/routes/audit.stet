// The route for reading the history.

import format { Flat }
import json { Json }
import server/http { Request, SignedIn }
import server/verbs { Verbs }
import ../history { Action, Entry, Stamp }
import ../state { database }
import ./pages { Page, Paging }

pub fn add_routes(edit router: http.Router<Text>) { router.read("GET /history", list) }

data EntryView is Json { number: Int, stamp: Flat<Stamp>, action: Flat<Action> }

fn view(number: Int, entry: Entry) -> EntryView {
  EntryView { number, stamp: Flat(entry.stamp), action: Flat(entry.action) }
}

data Wanted is http.Query { about: Text?, paging: Flat<Paging> }

fn list(_: SignedIn<Text>, request: Request, wanted: Wanted) -> Page<EntryView> {
  Paging { from, limit } = wanted.paging.value
  database.read(request, state => Page(match wanted.about {
    some(id) => state.history
      .all_with_key(it => it.about, id)
      .page(from, limit, (number, entry) => view(number, entry))
    none => state.history.all().page(from, limit, (number, entry) => view(number, entry))
  }))
}
