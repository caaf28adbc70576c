// Who may do what. Anyone with a token may read, and each change needs a duty.

import error
import settings
import unicode
import url
import server/config
import server/http { Request, SignedIn }
import server/verbs { NoDatabase }

// A token's role is the sum of its duties' flags, so one person can have several.
pub table Duty | flag: Int {
  archivist    | 1
  approver     | 2
  legal        | 4
}

const largest_role = Duty.all.sum(duty => duty.flag)

pub fn Duty.is_in(self, role: Int) -> Bool {
  claim result == (role.floor_div(@flag).floor_mod(2) == 1)

  (role & @flag) != 0
}

// People are told apart by their names in the tokens file. That file can be edited between a
// proposal and its approvals, so Bo has to count as the bo who signed earlier.
pub fn is_same_person(a: Str, b: Str) -> Bool { person_key(a) == person_key(b) }

const dot_above = '\u{307}'

// Every spelling of a name has the same key. `name_key` alone would keep characters that don't
// show, and wouldn't match a Turkish I with its ı, or İ with its i.
pub fn person_key(name: Str) -> Text {
  var shown = Text()
  for c in name.chars {
    if not unicode.is_default_ignorable(c) { shown.push_char(c) }
  }

  var key = Text()
  for c in unicode.nfd(unicode.name_key(shown)).chars {
    if c == dot_above and key.ends_with("i") { continue }
    key.push_char(if c == 'ı' { 'i' } else { c })
  }

  key
}

// Everyone in the tokens file, whatever their role.
pub type Roster { keys: Set<Text> }

pub fn Roster.new(names: [Text]) -> Roster {
  // The code and the rules both go by the roster, so only this claim would notice a mistake in it.
  claim every name: Text {
    result.has(name) == names.any(listed => is_same_person(listed, name))
  }

  Roster { keys: Set.of(names.map(name => person_key(name))) }
}

pub fn Roster.has(self, name: Str) -> Bool { @keys.has(person_key(name)) }

// The roster that the server started with.
pub fn roster() -> Frozen<Roster> { settings.Given<Roster>.get() }

// Reads the file that TOKENS names.
pub fn read_tokens() -> config.Tokens {
  file = settings.path("TOKENS") else fail settings.invalid("TOKENS", "is required")
  tokens = config.tokens_from_file(file)
  names = Set.of(tokens.names())

  // Ann and ann would count as one person, which whoever listed both may not expect.
  if Set.of(names.map(name => person_key(name))).size < names.size {
    fail settings.invalid("TOKENS", "has one name spelled in two ways")
  }

  tokens
}

fn Duty.require_of(self, caller: SignedIn<Text>) {
  // A mistyped role, such as 12, grants nothing.
  if caller.role > largest_role or not @is_in(caller.role) {
    fail error.forbidden("This takes the {self} duty.", code: "not_allowed")
  }
}

// No write reads a query, and one such as ?dry_run=true mustn't be ignored. Every write takes one
// of the callers below, so a new route can't forget this.
fn refuse_if_has_query(request: Request) {
  (_, query) = request.target().cut('?')
  if query is some(text) and not url.parse_query(text).is_empty() {
    fail error.bad_request("This takes no query parameters.")
  }
}

pub data Incoming { request: Request }

// Who a write is made for, and the duty that let them in.
pub type Writer { pub readonly signed_in: SignedIn<Text>, pub readonly duty: Duty }

pub check Archivist { pub readonly caller: Writer }

pub Archivist is verbs.Caller<Text> {
  checks = ["archivist"]

  fn admit(take by: SignedIn<Text>, given: Incoming, edit _tx: NoDatabase) -> Archivist {
    Duty.archivist.require_of(by)
    refuse_if_has_query(given.request)
    Archivist { caller: Writer { signed_in: by, duty: :archivist } }
  }
}

pub check Legal { pub readonly caller: Writer }

pub Legal is verbs.Caller<Text> {
  checks = ["legal"]

  fn admit(take by: SignedIn<Text>, given: Incoming, edit _tx: NoDatabase) -> Legal {
    Duty.legal.require_of(by)
    refuse_if_has_query(given.request)
    Legal { caller: Writer { signed_in: by, duty: :legal } }
  }
}

pub check Approver { pub readonly caller: Writer }

pub Approver is verbs.Caller<Text> {
  checks = ["approver"]

  fn admit(take by: SignedIn<Text>, given: Incoming, edit _tx: NoDatabase) -> Approver {
    Duty.approver.require_of(by)
    refuse_if_has_query(given.request)
    Approver { caller: Writer { signed_in: by, duty: :approver } }
  }
}
