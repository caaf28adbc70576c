// Takes generated steps on both the server and the plain model, and compares them after each.

import json { Json }
import server/scenarios { Reply, day, move_clock, power_loss, start }
import ./model {
  Day, Deed, Kind, Model, ShownDisposal, ShownHold, ShownLine, ShownRecord, ShownRun, Tally,
  Verdict,
}
import ./scene {
  add_rule, ann, column, object, outcome, person, relist, send_hold, try_run, with_server,
}

// Picks one of whatever there is at the time.
type Pick = Int where 0 <= it < 8
type DaysLater = Int where 0 <= it <= 7

// An event is dated in the week that starts on one of these days. The first three have the end of
// a short month, and periods that run from them end around the scene's first days. The last has the
// earliest date that's allowed.
table Week   | year: Int | month: Int | day: Int {
  this_week  | 2027      | 2          | 23
  last_month | 2027      | 1          | 27
  leap_year  | 2024      | 2          | 26
  year_1000  | 999       | 12         | 28
}

table Signer | role: Int {
  bo         | 2
  cy         | 2
  di         | 2
  max        | 7
}

// What can be asked of a disposal or a run.
type Verb = approve(Signer) | reject | withdraw | destroy

// Sends it to the disposal or the run at this path.
fn Verb.send(self, path: Str) -> Reply {
  match self {
    :approve(signer) => person(signer.name).post("{path}/approve", "")
    :reject => person("di").post("{path}/reject", object("reason", "No"))
    :withdraw => ann().post("{path}/withdraw", object("reason", "Oops"))
    :destroy => ann().post("{path}/destroy", "")
  }
}

fn Verb.decide(self, edit plain: Model, disposal: Int) -> Verdict {
  match self {
    :approve(signer) => plain.approve(disposal, plain.name_of(signer.name))
    :reject => plain.close(disposal, :rejected, plain.name_of("di"), "No")
    :withdraw => plain.close(disposal, :withdrawn, "ann", "Oops")
    :destroy => plain.destroy(disposal)
  }
}

// Each verb on a disposal is a case of its own, so that it's drawn as often as any other step.
type Step =
  | add(Pick?)
  | retitle(Pick, Pick)  // The first record gets the title that the second was entered with.
  | move(Pick, Pick?)
  | set_rule(Pick, Kind?)
  | enter(Pick, Kind, Week, DaysLater)
  | retract(Pick, Kind)
  | hold(Pick)
  | lift(Pick)
  | propose(Pick)
  | approve(Pick, Signer)
  | reject(Pick)
  | withdraw(Pick)
  | destroy(Pick)
  | get_approved(Pick)  // Single steps would seldom get this far.
  | propose_run(Pick)
  | on_run(Pick, Verb)
  | get_run_approved(Pick)
  | rename(Signer)
  | next_day
  | power_failure

// The model, and the server's ids for what's in it.
type Pair {
  model: Model = Model {},
  rules: List<Text>,
  records: List<Text> = [],
  holds: List<Text> = [],
  disposals: List<Text> = [],
  runs: List<Text> = [],
  deeds_compared: Int = 0,
}

fn Pair.start() -> Pair {
  rules = Kind.all.map(kind => {
    period =
      json.object().put("years", kind.years).put("months", kind.months).put("days", kind.days)
    add_rule(kind.trigger, period.finish())
  })

  Pair { rules }
}

// Expects the reply to match the verdict, and returns the id of what was made.
fn agree(verdict: Verdict, reply: Reply) -> List<Text> {
  if verdict is :refused(refusal) {
    expect outcome(reply) == "{refusal.status} {refusal.name}"
  } else {
    expect reply.status() is 200 | 201
  }

  if reply.status() == 201 { [reply.text_at("id")] } else { [] }
}

fn Pair.record(self, pick: Int) -> Int { pick % @records.size }
fn Pair.path(self, pick: Int) -> Text { "/records/{@records[@record(pick)]}" }

// Counts back from the newest, which is the likeliest to be open.
fn Pair.on_disposal(edit self, pick: Int, verb: Verb) {
  if @disposals.is_empty() { return }
  at = @disposals.size - 1 - pick % @disposals.size
  verdict = verb.decide(edit @model, at)
  _ = agree(verdict, verb.send("/disposals/{@disposals[at]}"))
}

fn Pair.on_run(edit self, pick: Int, verb: Verb) {
  if @runs.is_empty() { return }
  at = @runs.size - 1 - pick % @runs.size
  (verdict, tally) = @model.on_run(at, (plain, item) => verb.decide(edit plain, item))
  reply = verb.send("/runs/{@runs[at]}")
  _ = agree(verdict, reply)
  if verdict == :done { expect json.try_decode<Tally>(reply.body) == tally }
}

fn Pair.perform(edit self, step: Step) {
  match step {
    :add(pick) => {
      parent = pick.map(n => @record(n))
      body = json.object()
        .put("title", model.title_of(@records.size))
        .put("parent", parent.map(at => copy @records[at]))
      made = agree(@model.add(parent), ann().post("/records", body.finish()))
      @records += made
    }
    :retitle(pick, like) => {
      title = model.title_of(like)
      reply = ann().put("{@path(pick)}/title", object("title", title))
      _ = agree(@model.retitle(@record(pick), title), reply)
    }
    :move(pick, to) => {
      path = "{@path(pick)}/parent"
      parent = to.map(n => @record(n))
      reply = if parent is some(at) {
        ann().put(path, object("parent", @records[at]))
      } else {
        ann().delete(path)
      }

      _ = agree(@model.move(@record(pick), parent), reply)
    }
    :set_rule(pick, rule) => {
      path = "{@path(pick)}/rule"
      reply = if rule is some(kind) {
        ann().put(path, object("rule", @rules[Int(kind)]))
      } else {
        ann().delete(path)
      }

      _ = agree(@model.set_rule(@record(pick), rule), reply)
    }
    :enter(pick, kind, week, days) => {
      on = Day { year: week.year, month: week.month, day: week.day }.plus(days: days)
      body = json.object().put("trigger", kind.trigger).put("date", on.written()).finish()
      _ = agree(
        @model.enter(@record(pick), kind.trigger, on),
        ann().post("{@path(pick)}/events", body),
      )
    }
    :retract(pick, kind) => {
      reply = ann().delete("{@path(pick)}/events/{kind.trigger}")
      _ = agree(@model.retract(@record(pick), kind.trigger), reply)
    }
    :hold(pick) => {
      reply = send_hold(@records[@record(pick)], "Suit")
      made = agree(@model.hold(@record(pick), "lee", "Suit"), reply)
      @holds += made
    }
    :lift(pick) => if not @holds.is_empty() {
      at = pick % @holds.size
      reply = person("max").post("/holds/{@holds[at]}/lift", object("reason", "Settled"))
      _ = agree(@model.lift(at, @model.name_of("max"), "Settled"), reply)
    }
    :propose(pick) => {
      reply = person("max").post("/disposals", object("record", @records[@record(pick)]))
      made = agree(@model.propose(@record(pick), @model.name_of("max")), reply)
      @disposals += made
    }
    :approve(pick, signer) => @on_disposal(pick, :approve(signer))
    :reject(pick) => @on_disposal(pick, :reject)
    :withdraw(pick) => @on_disposal(pick, :withdraw)
    :destroy(pick) => @on_disposal(pick, :destroy)
    :get_approved(pick) => {
      @perform(:propose(pick))
      for signer in [Signer.bo, :cy] { @perform(:approve(0, signer)) }
    }
    :propose_run(pick) => {
      reply = try_run(@records[@record(pick)], who: "max")
      for run in agree(@model.propose_run(@record(pick), @model.name_of("max")), reply) {
        @runs.push(run)
        @disposals += column("/disposals", "id").filter(id => not @disposals.has(id))
      }
    }
    :on_run(pick, verb) => @on_run(pick, verb)
    :get_run_approved(pick) => {
      @perform(:propose_run(pick))
      for signer in [Signer.bo, :cy] { @perform(:on_run(0, :approve(signer))) }
    }
    :rename(signer) => {
      @model.rename(signer.name)
      relist(signer.name, @model.name_of(signer.name), signer.role)
    }
    :next_day => {
      move_clock(day)
      @model.today = @model.today.plus(days: 1)
    }
    :power_failure => {
      power_loss()
      start([])
    }
  }

  @compare_history()
}

// Reads one of the server's replies, with each id replaced by what the model calls it.
fn Pair.read<T: Json + Owned>(self, path: Str) -> T {
  var body = ann().get(path).body
  for kind in Kind.all { body = body.replace(@rules[Int(kind)], kind.name) }
  for ids in [@records, @holds, @disposals, @runs] {
    for at, id in ids { body = body.replace(json.quote(id), "{at}") }
  }

  json.decode<T>(body) catch e { panic("{path}: {e}") }
}

data Listed<T> { items: List<T> }
Listed<T: Json> is Json

// The entries of one action may come in any order.
fn sorted(deeds: [Deed]) -> List<Text> { deeds.map(deed => json.encode(deed)).sorted() }

data Mark is Json { number: Int, at: Text }

// Expects the history to have gained just what the model's has, numbered in order and dated today.
fn Pair.compare_history(edit self) {
  deeds = @read<Listed<Deed>>("/history?limit=500").items
  expect sorted(deeds[@deeds_compared..]) == sorted(@model.deeds[@deeds_compared..])

  marks = @read<Listed<Mark>>("/history?limit=500").items
  for at in @deeds_compared..marks.size {
    expect marks[at].number == at + 1 and marks[at].at.starts_with(@model.today.written())
  }

  @deeds_compared = deeds.size
}

// Expects each entry to be found by every id that it names, and by no other.
fn Pair.compare_subjects(self) {
  for at, id in @records {
    @expect_about(id, deed => {
      [deed.record, deed.parent, deed.within].has(at) or [deed.from, deed.to].has(:parent(at))
    })
  }

  for kind in Kind.all { @expect_about(@rules[Int(kind)], deed => deed.rule == kind) }
  for at, id in @holds { @expect_about(id, deed => deed.hold == at) }
  for at, id in @disposals { @expect_about(id, deed => deed.disposal == at) }
  for at, id in @runs { @expect_about(id, deed => deed.run == at) }
}

fn Pair.expect_about(self, id: Str, names_it: fn(Deed) -> Bool) {
  found = @read<Listed<Deed>>("/history?about={id}&limit=500").items
  expect sorted(found) == sorted(@model.deeds.filter(deed => names_it(deed)))
}

fn Pair.compare(self) {
  records = List.filled_by(@records.size, at => @model.shown_record(at))
  expect @read<Listed<ShownRecord>>("/schedule").items
    == records.filter(record => record.destroyed_by is none)
  for record in records {
    if record.destroyed_by is not none { expect @read<ShownRecord>(@path(record.id)) == record }
  }

  holds = List.filled_by(@holds.size, at => @model.shown_hold(at))
  expect @read<Listed<ShownHold>>("/holds").items == holds.filter(hold => hold.lifted is none)
  for hold in holds {
    if hold.lifted is not none { expect @read<ShownHold>("/holds/{@holds[hold.id]}") == hold }
  }

  disposals = List.filled_by(@disposals.size, at => @model.shown_disposal(at))
  expect @read<Listed<ShownDisposal>>("/disposals").items
    == disposals.filter(disposal => disposal.closed is none)
  for disposal in disposals {
    if disposal.closed is not none {
      expect @read<ShownDisposal>("/disposals/{@disposals[disposal.id]}") == disposal
    }
  }

  expect @read<Listed<ShownRun>>("/runs").items
    == List.filled_by(@runs.size, at => @model.shown_run(at))
}

fn Pair.compare_lines(self) {
  for at, id in @disposals { @expect_lines("/disposals/{id}", [at]) }
  for at, id in @runs { @expect_lines("/runs/{id}", @model.items_of(at)) }
}

fn Pair.expect_lines(self, path: Str, items: [Int]) {
  expect @read<Listed<ShownLine>>("{path}/records").items
    == items.flat_map(at => @model.open_lines(at))

  // The items may have been destroyed in any order, but each one's lines come together.
  certified = @read<Listed<ShownLine>>("{path}/certificate").items
  var order = certified.map(line => line.disposal)
  order.dedup()
  expect order.sorted() == items.filter(at => @model.proposals[at].end == :destroyed)
  expect certified == order.flat_map(at => @model.proposals[at].certificate)
}

// Generated steps would seldom correct a container of something that's already destroyed.
fn Pair.retitle_all_and_compare(edit self) {
  for pick in 0..min(@records.size, 8) { @perform(:retitle(pick, 7 - pick)) }
  @compare()
  @compare_lines()
}

// Two boxes in a collection that's due, and a folder in the first box.
const opening: List<Step> = [
  :add(none),
  :add(0),
  :add(0),
  :add(1),
  :set_rule(0, :brief),
  :enter(0, :brief, :this_week, 3),
]

test "the server agrees with the model on the day that each period runs" with scenarios {
  (kind, week) = (each(Kind.all), each(Week.all))
  with_server(() => {
    var pair = Pair.start()
    for days in 0..=7 {
      for step in [Step.add(none), :set_rule(days, kind), :enter(days, kind, week, days)] {
        pair.perform(step)
      }
    }

    for _ in 0..6 {
      pair.compare()
      pair.perform(:next_day)
    }
  })
}

type Steps = List<Step> where it.size <= 24

test "the server agrees with a plain model" (first: Pick, steps: Steps) with scenarios {
  set_time_limit(5m)
  with_server(() => {
    var pair = Pair.start()
    for step in opening { pair.perform(step) }
    pair.perform(:get_approved(first))
    for step in steps {
      pair.perform(step)
      pair.compare()
    }

    // Whatever can still be destroyed now is.
    for pick in 0..pair.disposals.size {
      pair.on_disposal(pick, :destroy)
      pair.compare_history()
    }

    pair.compare()
    pair.compare_lines()
    pair.retitle_all_and_compare()
    pair.compare_subjects()
  })
}

// The collection can't go whole, since its last box isn't due. So a run in it has several items.
const opening_for_runs: List<Step> = [
  :add(0),
  :add(0),
  :add(4),
  :add(5),
  :set_rule(5, :personal),
  :set_rule(7, :monthly),
  :enter(7, :monthly, :leap_year, 3),
]

type FewSteps = List<Step> where it.size <= 12

test "runs agree with the plain model" (earlier: FewSteps, later: FewSteps) with scenarios {
  set_time_limit(5m)
  with_server(() => {
    var pair = Pair.start()
    for step in opening + opening_for_runs + earlier { pair.perform(step) }
    signing: List<Step> = [
      :on_run(0, :approve(:cy)),
      :on_run(0, :approve(:di)),
      :on_run(0, :destroy),
    ]
    for step in [Step.propose_run(0), :on_run(0, :approve(:bo))] + later + signing {
      pair.perform(step)
      pair.compare()
      pair.compare_lines()
    }

    pair.retitle_all_and_compare()
    pair.compare_subjects()
  })
}
