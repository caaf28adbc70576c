// The Retention and Disposal Authority: a catalog that governs when its records may be destroyed.
//
// NOTES.md lists what must always hold. `State.rules`, in state.stet, tests what's saved on every
// change, whichever route made it. It can't see requests, so the routes and access.stet refuse what
// a write mustn't be sent, and writes.stet keeps a destruction from passing a request to stop it.

import cores
import settings
import system
import tasks
import server/auth
import server/config
import server/http
import server/saved_state
import ./access
import ./routes/audit
import ./routes/disposal
import ./routes/events
import ./routes/legal
import ./routes/lines
import ./routes/records
import ./routes/refusals
import ./routes/rules
import ./routes/run
import ./startup
import ./state { database }
import ./writes/arrivals { Roll }
import ./writes/halt { Halt }
import ./writes/queue { Queue }

fn add_routes(edit router: http.Router<Text>) {
  // One change here may move, destroy or void the proposals of thousands of records.
  router.with(http.Options { cpu: 20s }, group => {
    records.add_routes(edit group)
    rules.add_routes(edit group)
    events.add_routes(edit group)
    disposal.add_routes(edit group)
    run.add_routes(edit group)
  })

  legal.add_routes(edit router)
  lines.add_routes(edit router)
  audit.add_routes(edit router)
  router.health("/healthz", () => true)
}

pub fn main() {
  claim before http.serve { startup.refuse_if_invalid returned _ }

  system.private_file_modes()  // so that this machine's other users can't read what it saves
  host = settings.host("HOST") else "127.0.0.1"
  port = settings.port("PORT") else 8080
  tokens = access.read_tokens()
  http_config = http.Config { max_body: 65_536, logged_params: ["id"] }

  // Check the settings first, since opening the data may upgrade it, and that can't be undone.
  http_config.validate(host)
  roster = access.Roster(tokens.names())
  with settings.Given = settings.give(roster), saved_state.Store = database.open() {
    startup.refuse_if_invalid(database.state())
    with Roll = arrivals.RollCalls.new(), Queue = queue.Tickets.new(), Halt = halt.Latch.new() {
      cores.each(
        config.core_count(port),
        core => tasks.cancel_when(
          () => http.serve(
            host,
            port,
            http_config,
            request => auth.by_token(request.bearer(), tokens),
            refusals.reply,
            add_routes,
            store: database.upkeep(),
          ),
          () => arrivals.answer_calls(core),
        ),
      )
    }
  }
}
