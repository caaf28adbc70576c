// Whether destruction is halted. That's kept only in memory, so a restart ends it.

import error

pub locked port Halt = Latch { is_on, turn_on }

pub type Latch { is_set: Bool = false }

pub fn Latch.new() -> Latch { Latch {} }

fn Latch.is_on(self) -> Bool { @is_set }

fn Latch.turn_on(edit self) {
  if not @is_set {
    Log.line(
      "a request that could have stopped a destruction wasn't saved, so destruction is halted until a restart"
    )
  }

  @is_set = true
}

pub fn refusal() -> error.Error {
  error.with_client_message(
    error.new(507, "destruction is halted until a restart", code: "halted"),
    "A request that could have stopped a destruction wasn't saved, so nothing is destroyed until the server is restarted.",
  )
}
