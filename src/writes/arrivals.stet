// Lets a request wait until the server has read those that reached it earlier. Each core reads its
// own connections, so one that's busy or asleep may not yet have seen a request that came first.

import error
import runtime
import tasks

const max_pauses = 50

const called = tasks.Notify.new()
const answered = tasks.Notify.new()

pub locked port Roll = RollCalls { call, last_call, answer, leave, have_all_answered }

// Calls are numbered from 1. `answers` has the last that each core has answered.
pub type RollCalls { calls: Int = 0, answers: Map<Int, Int> = Map() }

pub fn RollCalls.new() -> RollCalls { RollCalls {} }

fn RollCalls.call(edit self) -> Int {
  @calls += 1
  called.wake_all()
  @calls
}

fn RollCalls.last_call(self) -> Int { @calls }

fn RollCalls.answer(edit self, core: Int, call: Int) {
  @answers[core] = call
  answered.wake_all()
}

fn RollCalls.leave(edit self, core: Int) {
  _ = @answers.swap_remove(core)
  answered.wake_all()
}

fn RollCalls.have_all_answered(self, call: Int) -> Bool { @answers.all((_, last) => last >= call) }

pub fn wait_for_earlier() {
  call = Roll.call()
  if not answered.wait_until(forever, () => Roll.have_all_answered(call)) {
    fail error.unavailable("a core didn't catch up with its requests in time")
  }
}

// Each core runs this for as long as it serves.
pub fn answer_calls(core: Int) {
  var call = 0
  Roll.answer(core, call)
  while called.wait_until(forever, () => Roll.last_call() > call) {
    call = Roll.last_call()
    catch_up()
    Roll.answer(core, call)
  }

  Roll.leave(core)
}

// Reading a request takes a core several turns, and more in a crowd. So this waits until the core
// has had nothing to do twice running, but gives up before anyone's traffic could stall a caller.
fn catch_up() {
  var quiet_pauses = 0
  for _ in 0..max_pauses {
    quiet_pauses = if is_quiet_in_pause() { quiet_pauses + 1 } else { 0 }
    if quiet_pauses == 2 { return }
  }
}

fn is_quiet_in_pause() -> Bool {
  before = turns_taken()
  _ = tasks.sleep(1ms)
  turns_taken() - before <= 1  // The sleep itself is one turn.
}

fn turns_taken() -> Int {
  runtime.read(:turns) else panic("a native runtime counts turns")
}
