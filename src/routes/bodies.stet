// The bodies that several routes take.

import json { Json }
import server/http { Body, Later }
import ../history { Reason }

pub data Explanation is Json { reason: Reason }

// For the writes that take no body. The library ignores one that a handler doesn't read.
pub data NoFields is Json {}

// Anything in it may be a "no" or a "not yet", and mustn't be taken for a yes.
pub fn refuse_unless_empty(body: Body, fields: Later<NoFields>) {
  if not body.bytes.is_empty() { _ = fields.read() }
}
