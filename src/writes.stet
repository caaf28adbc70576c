// Every write goes through here, since the store takes those that are waiting in any order.

import error
import tasks
import server/http { Request, Response, SignedIn }
import server/saved_state { Edit }
import ./arrivals
import ./state { database, State }

// What a write can do to a destruction. `stops` is a hold.
pub type Effect = destroys | stops | neither

fn must_keep_order(a: Effect, b: Effect) -> Bool {
  (a, b) is (:destroys, :stops) | (:stops, :destroys)
}

pub fn write(
  request: Request,
  caller: SignedIn<Text>,
  effect: Effect,
  change: Edit<State, Response>,
) -> Response {
  if effect == :destroys { arrivals.wait_for_earlier() }
  place = Line.join(effect)
  if not moved.wait_until(forever, () => Line.is_clear(place.number, effect)) {
    fail error.unavailable("the writes ahead of it didn't finish in time")
  }

  database.write(request, caller, change)
}

const moved = tasks.Notify.new()

pub locked port Line = Places { join, is_clear, leave }

// The writes that haven't been decided, numbered in the order that they came.
pub type Places { joined: Int = 0, undecided: Map<Int, Effect> = Map() }

pub fn Places.new() -> Places { Places {} }

unique type Place { number: Int } cleanup Line.leave(number)

fn Places.join(edit self, effect: Effect) -> Place {
  @joined += 1
  @undecided[@joined] = effect
  Place { number: @joined }
}

fn Places.is_clear(self, number: Int, effect: Effect) -> Bool {
  not @undecided.any((other, others) => other < number and must_keep_order(others, effect))
}

fn Places.leave(edit self, number: Int) {
  _ = @undecided.swap_remove(number)
  moved.wake_all()
}
