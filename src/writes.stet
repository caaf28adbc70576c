// Every write goes through here, so that nothing is destroyed past a request that would have
// stopped it. Left to the store, such a request could fail to do that in three ways:
//
// - It could be overtaken. Each core reads its own connections, and the store takes the writes that
//   are waiting in any order. So a destruction lets every core catch up (arrivals.stet), and then
//   waits for what's ahead of it in a queue (queue.stet).
// - It could be crowded out. As memory fills, the store refuses a hold before it refuses a
//   destruction. So archivists are refused sooner than either (room.stet).
// - It could be lost. The store forgets a write that it couldn't save. So losing one that `:stops`
//   halts destruction until a restart (halt.stet).

import server/http { Request, Response }
import server/saved_state { Edit }
import ./access { Writer }
import ./disposals { Step }
import ./state { database, State }
import ./writes/arrivals
import ./writes/halt { Halt }
import ./writes/queue { Queue }
import ./writes/room

// What a write can do to a destruction. One that `stops` is a hold, or can end an open disposal in
// any other way.
pub type Effect = destroys | stops | neither

pub fn effect_of(step: Step) -> Effect {
  match step {
    :approve => :neither
    :reject(_) | :withdraw(_) => :stops
    :destroy => :destroys
  }
}

pub fn write(
  request: Request,
  caller: Writer,
  effect: Effect,
  is_long: Bool = false,
  change: Edit<State, Response>,
) -> Response {
  if effect == :destroys { arrivals.wait_for_earlier() }
  own = queue.Write { effect, is_long }
  pending = Pending { ticket: Queue.join(own), effect }  // It's lost unless it's settled below.

  // This comes after joining, so that a correction which it turns away is lost.
  if caller.duty == :archivist { room.refuse_if_short() }
  queue.wait_for_turn(pending.ticket, own)

  // This is refused inside the change, so that a repeat still gets its first reply.
  is_halted = effect == :destroys and Halt.is_on()
  response = database.write(request, caller.signed_in, (state, tx) => {
    if is_halted { fail halt.refusal() }
    change(edit state, edit tx)
  }) catch failure {
    if is_own_fault(failure.status) { pending.settle() }
    fail failure
  }

  pending.settle()
  response
}

// Whether a request with this refusal was itself at fault, so that more room or time wouldn't have
// saved it.
table is_own_fault(status: Int) -> Bool {
  400  => true   // What it says is wrong, such as an event in the future.
  403  => true   // This caller may not, such as approve their own proposal.
  404  => true   // It names something unknown.
  409  => true   // The archive refuses it, or its idempotency key was used for something else.
  429  => true   // The caller has used up their idempotency keys.
  else => false  // That includes 413 and 422, for a change that took too much memory or time.
}

// ## How a write ends

// A write that's in the queue. If it ends in any way without being settled, it's lost. That has to
// be a cleanup, since a request that runs out of memory is ended where it stands.
unique type Pending { ticket: Int, effect: Effect } cleanup count_as_lost(ticket, effect)

// It was saved, or was refused for its own fault.
fn Pending.settle(take self) {
  Queue.leave(@ticket)
  @cancel_cleanup()
}

fn count_as_lost(ticket: Int, effect: Effect) {
  // The halt comes first, since leaving lets the destructions behind it go ahead.
  if effect == :stops { Halt.turn_on() }
  Queue.leave(ticket)
}
