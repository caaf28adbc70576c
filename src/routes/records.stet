// The routes for the catalog.

import json { Json }
import server/http { Created, Reply, Request, Response }
import server/verbs { Verbs }
import ../access { Archivist }
import ../catalog { RecordId, Title }
import ../state { database }

pub fn add_routes(edit router: http.Router<Text>) { router.write("POST /records", add) }

data NewRecord is Json { title: Title }
data RecordView is Json { id: RecordId, title: Text }

fn add(archivist: Archivist, request: Request, new: NewRecord) -> Response {
  database.write(request, archivist.caller, (state, tx) => {
    id = catalog.add(edit state, edit tx, new.title)
    Created(RecordView { id, title: new.title }).respond()
  })
}
