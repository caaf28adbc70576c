// The writes that are under way, and which of them has to wait for which.

import error
import tasks
import ../writes { Effect }

pub data Write { effect: Effect, is_long: Bool }

// Other writes go to the store together, so that they can share a sync. It would drop a change that
// took over 10 s if any were waiting there, so they wait for a long one here.
fn must_keep_order(a: Write, b: Write) -> Bool {
  a.is_long or b.is_long or (a.effect, b.effect) is (:destroys, :stops) | (:stops, :destroys)
}

const moved = tasks.Notify.new()

pub locked port Queue = Tickets { join, is_turn_of, leave }

// Each write gets a ticket, numbered in the order that they came.
pub type Tickets { issued: Int = 0, under_way: Map<Int, Write> = Map() }

pub fn Tickets.new() -> Tickets { Tickets {} }

fn Tickets.join(edit self, own: Write) -> Int {
  @issued += 1
  @under_way[@issued] = own
  @issued
}

fn Tickets.is_turn_of(self, ticket: Int, own: Write) -> Bool {
  not @under_way.any((earlier, other) => earlier < ticket and must_keep_order(other, own))
}

fn Tickets.leave(edit self, ticket: Int) {
  _ = @under_way.swap_remove(ticket)
  moved.wake_all()
}

pub fn wait_for_turn(ticket: Int, own: Write) {
  if not moved.wait_until(forever, () => Queue.is_turn_of(ticket, own)) {
    fail error.unavailable("the writes ahead of it didn't finish in time")
  }
}
