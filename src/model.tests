// A slow, plain archive, written from SPEC.md and NOTES.md. It calls nothing of the server's.
// Records, holds, proposals and runs are known by their positions.

import json { Json }

// The calendar is only ever stepped through, a day or a month at a time.
pub data Day { year: Int, month: Int, day: Int }
pub Day is Ordered

pub fn Day.written(self) -> Text {
  "{@year.zero_pad(4)}-{@month.zero_pad(2)}-{@day.zero_pad(2)}"
}

// No scene steps over the end of February in a year such as 1000 or 2100.
fn days_in(year: Int, month: Int) -> Int {
  if month == 2 {
    return if year % 4 == 0 { 29 } else { 28 }
  }

  if month is 4 | 6 | 9 | 11 { 30 } else { 31 }
}

pub fn Day.plus(self, months: Int = 0, days: Int = 0) -> Day {
  var year = @year, month = @month
  for _ in 0..months {
    if month == 12 { year += 1 }
    month = month % 12 + 1
  }

  day = min(@day, days_in(year, month))
  if days == 0 { return Day { year, month, day } }
  next = if day < days_in(year, month) {
    Day { year, month, day: day + 1 }
  } else {
    Day { year, month, day: 1 }.plus(months: 1)
  }

  next.plus(days: days - 1)
}

pub table Kind | trigger: Str | years: Int | months: Int | days: Int {
  brief        | "closed"     | 0          | 0           | 1
  lengthy      | "closed"     | 0          | 0           | 4
  monthly      | "closed"     | 0          | 1           | 0
  triennial    | "closed"     | 3          | 0           | 0
  mixed        | "closed"     | 2          | 11          | 31
  personal     | "died"       | 0          | 0           | 0
}

pub data Item {
  title: Text,
  parent: Int?,
  rule: Kind? = none,
  events: Map<Text, Day> = Map(),
  destroyed_by: Int? = none,
}

fn Item.is_destroyed(self) -> Bool { @destroyed_by is not none }

pub data Freeze { record: Int, placer: Text, lifter: Text? = none }

// A rule, and the record that it's set on.
pub data Inherited { id: Kind, set_on: Int }

// A record, its parent, its rule and the day that its period runs from.
pub data Fact { record: Int, parent: Int?, rule: Inherited?, start: Day? }

pub type End = rejected | withdrawn | voided | destroyed

pub data Proposal {
  record: Int,
  proposer: Text,
  facts: List<Fact>,  // as they were when it was proposed
  signers: List<Text> = [],
  end: End? = none,
  closer: Text? = none,
  run: Int? = none,
  certificate: List<ShownLine> = [],
}

fn Proposal.is_open(self) -> Bool { @end is none }

fn Proposal.status(self) -> Text {
  @end?.name else if @signers.size == 2 { "approved" } else { "pending" }
}

pub data Run { within: Int, proposer: Text, record_count: Int, left_out: Int }

// Who makes every change to the catalog.
const archivist = "ann"

// What a move or a correction goes from, or to.
pub type Changed = parent(Int) | title(Text)
pub Changed is Json { tag = :untagged }

// An entry in the history. It has the fields of the server's, with a position in place of each id.
pub data Deed is Json {
  action: Text,
  by: Text = archivist,
  record: Int? = none,
  parent: Int? = none,
  from: Changed? = none,
  to: Changed? = none,
  rule: Kind? = none,
  trigger: Text? = none,
  date: Text? = none,
  triggered_on: Text? = none,
  hold: Int? = none,
  disposal: Int? = none,
  reason: Text? = none,
  run: Int? = none,
  within: Int? = none,
}

pub data Model {
  deeds: List<Deed> = Kind.all.map(rule => Deed { action: "rule_added", rule }),
  items: List<Item> = [],
  freezes: List<Freeze> = [],
  proposals: List<Proposal> = [],
  runs: List<Run> = [],
  today: Day = Day { year: 2027, month: 3, day: 1 },
  unlisted: Set<Text> = Set(),  // the names that have left the tokens file
}

// Each person has two names, and is listed under one of them at a time.
pub fn Model.name_of(self, person: Str) -> Text {
  if @unlisted.has(person) { "{person}_smith" } else { copy person }
}

pub fn Model.rename(edit self, person: Str) {
  was = @name_of(person)
  @unlisted.retain(name => not name.starts_with(person))
  @unlisted.add(was)
}

fn Model.lacks_signer(self, proposal: Proposal) -> Bool {
  @unlisted.has(proposal.proposer) or proposal.signers.any(name => @unlisted.has(name))
}

// A record contains itself.
pub fn Model.contains(self, outer: Int, inner: Int) -> Bool {
  outer == inner or (@items[inner].parent is some(parent) and @contains(outer, parent))
}

fn Model.touch(self, a: Int, b: Int) -> Bool { @contains(a, b) or @contains(b, a) }

fn Model.fact(self, record: Int) -> Fact {
  var at: Int? = record, path = List<Item>()
  while at is some(level) {
    path.push(@items[level])
    if @items[level].rule is some(kind) {
      start = path.filter_map(item => item.events.get(kind.trigger)).max()
      return Fact {
        record,
        parent: @items[record].parent,
        rule: Inherited { id: kind, set_on: level },
        start,
      }
    }

    at = @items[level].parent
  }

  Fact { record, parent: @items[record].parent, rule: none, start: none }
}

fn Model.facts(self, outer: Int) -> List<Fact> {
  all = List.filled_by(@items.size, record => @fact(record))
  all.filter(fact => @contains(outer, fact.record) and not @items[fact.record].is_destroyed())
}

fn Model.keep_through(self, record: Int) -> Day? {
  fact = @fact(record)
  kind = (try fact.rule).id
  (try fact.start).plus(kind.years * 12 + kind.months, kind.days)
}

pub fn Model.is_due(self, record: Int) -> Bool {
  @keep_through(record) is some(last) and last < @today
}

pub fn Model.is_held(self, record: Int) -> Bool {
  @freezes.any(freeze => freeze.lifter is none and @touch(freeze.record, record))
}

// Why the record and its contents can't be destroyed today, if they can't.
fn Model.obstacle(self, record: Int) -> Refusal? {
  if @is_held(record) { return :held }
  if @facts(record).all(fact => @is_due(fact.record)) { none } else { :not_due }
}

fn Model.void_around(edit self, record: Int) {
  for i in 0..@proposals.size {
    if @touch(@proposals[i].record, record) { _ = @close(i, :voided, archivist, reason: none) }
  }
}

pub table Refusal    | status: Int {
  bad_request        | 400
  future_event       | 400
  own_proposal       | 403
  not_found          | 404
  destroyed          | 409
  cycle              | 409
  held               | 409
  lifted             | 409
  not_due            | 409
  already_proposed   | 409
  closed             | 409
  signer_unlisted    | 409
  already_signed     | 409
  already_approved   | 409
  not_approved       | 409
  nothing_to_propose | 409
}

// A request is idle if it's allowed, but changes nothing and so isn't in the history.
pub type Verdict = refused(Refusal) | idle | done

pub fn Model.add(edit self, parent: Int?) -> Verdict {
  if parent is some(record) and @items[record].is_destroyed() { return :refused(:destroyed) }
  @deeds.push(Deed { action: "record_added", record: @items.size, parent })
  @items.push(Item { title: title_of(@items.size), parent })
  @void_around(@items.size - 1)
  :done
}

pub fn Model.retitle(edit self, record: Int, title: Str) -> Verdict {
  if @items[record].is_destroyed() { return :refused(:destroyed) }
  if @items[record].title == title { return :idle }
  @deeds.push(Deed {
    action: "record_retitled",
    record,
    from: :title(@items[record].title),
    to: :title(title),
  })

  @items[record].title = title
  @void_around(record)
  :done
}

pub fn Model.move(edit self, record: Int, parent: Int?) -> Verdict {
  if @items[record].is_destroyed() { return :refused(:destroyed) }
  if parent is some(to) and @items[to].is_destroyed() { return :refused(:destroyed) }
  if parent is some(to) and @contains(record, to) { return :refused(:cycle) }
  if @items[record].parent == parent { return :idle }
  if @is_held(record) { return :refused(:held) }
  from = @items[record].parent.map(at => Changed.parent(at))
  @deeds.push(Deed {
    action: "record_moved",
    record,
    from,
    to: parent.map(at => Changed.parent(at)),
  })

  @void_around(record)
  @items[record].parent = parent
  @void_around(record)
  :done
}

pub fn Model.set_rule(edit self, record: Int, rule: Kind?) -> Verdict {
  if @items[record].is_destroyed() { return :refused(:destroyed) }
  if @items[record].rule == rule { return :idle }
  @items[record].rule = rule
  @deeds.push(Deed { action: "rule_set", record, rule })
  @void_around(record)
  :done
}

const earliest_event = Day { year: 1000, month: 1, day: 1 }

pub fn Model.enter(edit self, record: Int, trigger: Str, day: Day) -> Verdict {
  if @items[record].is_destroyed() { return :refused(:destroyed) }
  if day < earliest_event { return :refused(:bad_request) }
  if day > @today { return :refused(:future_event) }
  if @items[record].events.get(trigger) == day { return :idle }
  @items[record].events[trigger] = day
  @deeds.push(Deed { action: "event_entered", record, trigger, date: day.written() })
  @void_around(record)
  :done
}

pub fn Model.retract(edit self, record: Int, trigger: Str) -> Verdict {
  if @items[record].is_destroyed() { return :refused(:destroyed) }
  day = @items[record].events.swap_remove(trigger) else return :refused(:not_found)
  @deeds.push(Deed { action: "event_retracted", record, trigger, date: day.written() })
  @void_around(record)
  :done
}

pub fn Model.hold(edit self, record: Int, placer: Str, reason: Str) -> Verdict {
  if @items[record].is_destroyed() { return :refused(:destroyed) }
  @deeds.push(Deed { action: "hold_placed", by: placer, hold: @freezes.size, record, reason })
  @freezes.push(Freeze { record, placer })
  :done
}

pub fn Model.lift(edit self, hold: Int, lifter: Str, reason: Str) -> Verdict {
  if @freezes[hold].lifter is not none { return :refused(:lifted) }
  @freezes[hold].lifter = lifter
  @deeds.push(Deed {
    action: "hold_lifted",
    by: lifter,
    hold,
    record: @freezes[hold].record,
    reason,
  })

  :done
}

pub fn Model.propose(edit self, record: Int, proposer: Str, run: Int? = none) -> Verdict {
  if @items[record].is_destroyed() { return :refused(:destroyed) }
  if @obstacle(record) is some(refusal) { return :refused(refusal) }
  if @proposals.any(other => other.is_open() and @touch(other.record, record)) {
    return :refused(:already_proposed)
  }

  @deeds.push(Deed {
    action: "disposal_proposed",
    by: proposer,
    disposal: @proposals.size,
    record,
    run,
  })

  @proposals.push(Proposal { record, proposer, facts: @facts(record), run })
  :done
}

pub fn Model.approve(edit self, at: Int, signer: Str) -> Verdict {
  proposal = @proposals[at]
  if not proposal.is_open() { return :refused(:closed) }
  if @lacks_signer(proposal) { return :refused(:signer_unlisted) }
  if signer == proposal.proposer { return :refused(:own_proposal) }
  if proposal.signers.has(signer) { return :refused(:already_signed) }
  if proposal.signers.size == 2 { return :refused(:already_approved) }
  if @is_held(proposal.record) { return :refused(:held) }
  @proposals[at].signers.push(signer)
  @deeds.push(Deed {
    action: "disposal_approved",
    by: signer,
    disposal: at,
    record: proposal.record,
    run: proposal.run,
  })

  :done
}

pub fn Model.close(edit self, at: Int, end: End, closer: Str, reason: Text?) -> Verdict {
  if not @proposals[at].is_open() { return :refused(:closed) }
  @proposals[at].end = end
  @proposals[at].closer = closer
  action = if end == :destroyed { "disposal_carried_out" } else { "disposal_{end}" }
  @deeds.push(Deed {
    action,
    by: closer,
    disposal: at,
    record: @proposals[at].record,
    reason,
    run: @proposals[at].run,
  })

  :done
}

pub fn Model.destroy(edit self, at: Int) -> Verdict {
  proposal = @proposals[at]
  if not proposal.is_open() { return :refused(:closed) }
  if @lacks_signer(proposal) { return :refused(:signer_unlisted) }
  if proposal.signers.size < 2 { return :refused(:not_approved) }
  if @obstacle(proposal.record) is some(refusal) { return :refused(refusal) }

  // This is what voiding is for, so it's tested apart from how that's done.
  expect @facts(proposal.record) == proposal.facts

  @proposals[at].certificate = @open_lines(at).map(line => ShownLine {
    ..line,
    is_held: none,
    proposed: Signature { by: proposal.proposer },
    approvals: proposal.signers.map(by => Signature { by }),
    destroyed: Signature { by: archivist },
  })

  for fact in proposal.facts {
    @items[fact.record].destroyed_by = at
    @deeds.push(Deed {
      action: "record_destroyed",
      record: fact.record,
      disposal: at,
      rule: fact.rule?.id,
      triggered_on: fact.start?.written(),
      run: proposal.run,
    })
  }

  @close(at, :destroyed, archivist, reason: none)
}

// ## Runs
// No scene has enough records to reach a run's limits.

// A record's containers from the outermost inward.
fn Model.containers(self, record: Int) -> List<Int> {
  var found = List<Int>(), at = record
  while @items[at].parent is some(parent) {
    found.insert(0, parent)
    at = parent
  }

  found
}

fn Model.could_propose(self, record: Int) -> Bool {
  var trial = copy self
  trial.propose(record, archivist) == :done
}

pub fn Model.propose_run(edit self, within: Int, proposer: Str) -> Verdict {
  if @items[within].is_destroyed() { return :refused(:destroyed) }
  records = @facts(within).map(fact => fact.record)
  could = records.filter(record => @could_propose(record))
  taken =
    could.filter(record => not could.any(other => other != record and @contains(other, record)))
  if taken.is_empty() { return :refused(:nothing_to_propose) }

  covered = records.filter(record => taken.any(item => @contains(item, record)))
  left_out = records.count(record => @is_due(record) and not covered.has(record))
  run = @runs.size
  @runs.push(Run { within, proposer, record_count: covered.size, left_out })
  @deeds.push(Deed { action: "run_proposed", by: proposer, run, within })
  for record in taken.sorted_by(item => @containers(item) + [item]) {
    _ = @propose(record, proposer, run)
  }

  :done
}

pub fn Model.items_of(self, run: Int) -> List<Int> {
  List.filled_by(@proposals.size, at => at).filter(at => @proposals[at].run == run)
}

pub data Tally is Json { done: Int, skipped: Map<Text, Int> }

// Each open item gets the verdict that it would get by itself, before any other was acted on.
pub fn Model.on_run(edit self, run: Int, act: fn(edit Model, Int) -> Verdict) -> (Verdict, Tally) {
  var accepted = List<Int>(), refusals = List<Refusal>(), skipped = Map<Text, Int>()
  for at in @items_of(run).filter(item => @proposals[item].is_open()) {
    var trial = copy self
    if act(edit trial, at) is :refused(refusal) {
      refusals.push(refusal)
      skipped.increment(refusal.name)
    } else {
      accepted.push(at)
    }
  }

  for at in accepted { expect act(edit self, at) == :done }
  verdict: Verdict = if accepted.is_empty() {
    :refused(refusals.first() else :closed)
  } else {
    :done
  }

  (verdict, Tally { done: accepted.size, skipped })
}

// ## What the server should show
// These have the fields of its replies, with a position in place of each id.

pub data Signature { by: Text }

fn signature(by: Text?) -> Signature? { Signature { by: try by } }

pub data ShownRecord is Json {
  id: Int,
  title: Text,
  parent: Int?,
  rule: Inherited? = none,
  triggered_on: Text? = none,
  keep_through: Text? = none,
  is_due: Bool = false,
  is_held: Bool = false,
  destroyed_by: Int? = none,
}

pub fn Model.shown_record(self, id: Int) -> ShownRecord {
  Item { title, parent, destroyed_by, .. } = @items[id]
  if destroyed_by is not none { return ShownRecord { id, title, parent, destroyed_by } }
  fact = @fact(id)
  ShownRecord {
    id,
    title,
    parent,
    rule: fact.rule,
    triggered_on: fact.start?.written(),
    keep_through: @keep_through(id)?.written(),
    is_due: @is_due(id),
    is_held: @is_held(id),
  }
}

pub data ShownHold is Json { id: Int, record: Int, placed: Signature, lifted: Signature? }

pub fn Model.shown_hold(self, id: Int) -> ShownHold {
  Freeze { record, placer, lifter } = @freezes[id]
  ShownHold { id, record, placed: Signature { by: placer }, lifted: signature(lifter) }
}

pub data ShownDisposal is Json {
  id: Int,
  record: Int,
  record_count: Int,
  status: Text,
  is_held: Bool,
  proposed: Signature,
  approvals: List<Signature>,
  closed: Signature?,
  run: Int?,
}

pub fn Model.shown_disposal(self, id: Int) -> ShownDisposal {
  proposal = @proposals[id]
  ShownDisposal {
    id,
    record: proposal.record,
    record_count: proposal.facts.size,
    status: proposal.status(),
    is_held: proposal.is_open() and @is_held(proposal.record),
    proposed: Signature { by: proposal.proposer },
    approvals: proposal.signers.map(by => Signature { by }),
    closed: signature(proposal.closer),
    run: proposal.run,
  }
}

pub data ShownRun is Json {
  id: Int,
  within: Int,
  proposed: Signature,
  record_count: Int,
  left_out: Int,
  statuses: Map<Text, Int>,
}

pub fn Model.shown_run(self, id: Int) -> ShownRun {
  Run { within, proposer, record_count, left_out } = @runs[id]
  var statuses = Map<Text, Int>()
  for status in ["pending", "approved", "destroyed", "rejected", "withdrawn", "voided"] {
    statuses[status] = @items_of(id).count(at => @proposals[at].status() == status)
  }

  ShownRun { id, within, proposed: Signature { by: proposer }, record_count, left_out, statuses }
}

// The title that a record is entered with.
pub fn title_of(record: Int) -> Text { "Papers {record}" }

pub data NamedRule { id: Kind }

// A line of a list, or of a certificate.
pub data ShownLine is Json {
  record: Int,
  title: Text,
  path: List<Text>,
  disposal: Int,
  rule: NamedRule?,
  triggered_on: Text?,
  keep_through: Text?,
  is_held: Bool?,
  proposed: Signature? = none,
  approvals: List<Signature>? = none,
  destroyed: Signature? = none,
}

pub fn Model.open_lines(self, disposal: Int) -> List<ShownLine> {
  if not @proposals[disposal].is_open() { return [] }
  @proposals[disposal].facts.map(fact => ShownLine {
    record: fact.record,
    title: @items[fact.record].title,
    path: @containers(fact.record).map(container => copy @items[container].title),
    disposal,
    rule: fact.rule.map(rule => NamedRule { id: rule.id }),
    triggered_on: fact.start?.written(),
    keep_through: @keep_through(fact.record)?.written(),
    is_held: @is_held(fact.record),
  })
}
