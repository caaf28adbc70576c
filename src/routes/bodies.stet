// The bodies that several routes take.

import json { Json }
import server/http
import ../history { Reason }

pub data Explanation is Json { reason: Reason }

// A write that takes no body has this parameter, since the library ignores a body that a handler
// doesn't read. Anything in it may be a "no" or a "not yet", and mustn't be taken for a yes.
pub type NoBody {}

data NoFields is Json {}

pub NoBody is http.Input {
  source = :body

  fn read(request: http.Request, _name: Str) -> NoBody {
    // An input of our own can only read itself by this opt-out. It reads no names, so loses no
    // check.
    sent = request.any_sent()
    if not sent.body().is_empty() { _ = sent.read<NoFields>() }
    NoBody {}
  }
}
