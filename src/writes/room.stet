// Keeps some of the server's memory for legal holds.

import error
import runtime

// From 75% of the memory limit, the store refuses most changes that add data, such as a hold. It
// still takes a destruction that drops enough index entries. So archivists have to stop sooner.
const archivists_percent = 70

pub fn refuse_if_short() {
  limit = runtime.read(:memory_limit) else return
  in_use = runtime.read(:memory_long_lived) else panic("a runtime with a limit knows what's in use")
  if in_use > limit / 100 * archivists_percent {
    fail error.new(507, "the memory that's left is kept for legal holds", code: "memory")
  }
}
