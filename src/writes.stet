// Every write goes through here. The store takes those that are waiting in any order, and forgets
// one that it couldn't save. Neither will do for a request that would have stopped a destruction.

import error
import tasks
import server/http { Request, Response }
import server/saved_state { Edit }
import ./access { Writer }
import ./arrivals
import ./room
import ./state { database, State }

// What a write can do to a destruction. One that `stops` is a hold, or can end an open disposal in
// any other way.
pub type Effect = destroys | stops | neither

data Write { effect: Effect, is_long: Bool }

// Other writes go to the store together, so that they can share a sync. It would drop a change that
// took over 10 s if any were waiting there, so they wait for a long one here.
fn must_keep_order(a: Write, b: Write) -> Bool {
  a.is_long or b.is_long or (a.effect, b.effect) is (:destroys, :stops) | (:stops, :destroys)
}

pub fn write(
  request: Request,
  caller: Writer,
  effect: Effect,
  is_long: Bool = false,
  change: Edit<State, Response>,
) -> Response {
  if effect == :destroys { arrivals.wait_for_earlier() }
  own = Write { effect, is_long }
  place = Line.join(own)

  // This comes after joining, so that a correction which it turns away counts as lost.
  if caller.duty == :archivist { room.refuse_if_short() }
  if not moved.wait_until(forever, () => Line.is_clear(place.number, own)) {
    fail error.unavailable("the writes ahead of it didn't finish in time")
  }

  // This is refused inside the change, so that a repeat still gets its first reply.
  is_halted = effect == :destroys and Line.is_halted()
  response = database.write(request, caller.signed_in, (state, tx) => {
    if is_halted { fail halted() }
    change(edit state, edit tx)
  }) catch failure {
    if is_own_fault(failure) { Line.decide(place.number) }
    fail failure
  }

  Line.decide(place.number)
  response
}

// Not every 4xx is. The store gives 413 and 422 to a change that takes too much memory or time.
fn is_own_fault(failure: error.Error) -> Bool { failure.status is 400 | 403 | 404 | 409 | 429 }

fn halted() -> error.Error {
  error.with_client_message(
    error.new(507, "destruction is halted until a restart", code: "halted"),
    "A request that could have stopped a destruction wasn't saved, so nothing is destroyed until the server is restarted.",
  )
}

// ## The line

const moved = tasks.Notify.new()

pub locked port Line = Places { join, is_clear, is_halted, decide, leave }

// `undecided` has the writes that are under way, numbered in the order that they came.
pub type Places {
  joined: Int = 0,
  undecided: Map<Int, Write> = Map(),
  has_lost_a_stop: Bool = false,
}

pub fn Places.new() -> Places { Places {} }

// A request that runs out of memory is ended where it stands, and only its cleanups run.
unique type Place { number: Int } cleanup Line.leave(number)

fn Places.join(edit self, own: Write) -> Place {
  @joined += 1
  @undecided[@joined] = own
  Place { number: @joined }
}

fn Places.is_clear(self, number: Int, own: Write) -> Bool {
  not @undecided.any((at, other) => at < number and must_keep_order(other, own))
}

fn Places.is_halted(self) -> Bool { @has_lost_a_stop }

// The write was saved, or was refused for its own fault.
fn Places.decide(edit self, number: Int) {
  _ = @undecided.swap_remove(number)
  moved.wake_all()
}

// A write that leaves before it's decided is lost.
fn Places.leave(edit self, number: Int) {
  lost = @undecided.swap_remove(number) else return
  if lost.effect == :stops { @halt() }
  moved.wake_all()
}

fn Places.halt(edit self) {
  if not @has_lost_a_stop {
    Log.line(
      "a request that could have stopped a destruction wasn't saved, so destruction is halted until a restart"
    )
  }

  @has_lost_a_stop = true
}
