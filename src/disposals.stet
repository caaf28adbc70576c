// Proposals to destroy a record and everything inside it.

import error
import time
import server/saved_state { Tx }
import server/store
import ./access { Roster, is_same_person }
import ./catalog { Lineage, RecordId }
import ./history { Action, DisposalNote, Reason, Stamp }
import ./history_checks
import ./holds
import ./retention
import ./runs { RunId }
import ./schedule
import ./specs/advanced { is_advanced }
import ./specs/integrity { is_clear, is_numbered, is_valid, is_within, place_of, proposed_place }
import ./specs/signed
import ./state { State }

pub type DisposalId = Text

pub type Outcome = withdrawn | rejected | voided | destroyed

// `certifies_paths` is false of what was destroyed before there were certificates.
pub data Ending { outcome: Outcome, stamp: Stamp, certifies_paths: Bool = false }

// `lineage` is that of the outermost record that it covers. It's open until it has an ending.
pub data Disposal {
  lineage: Lineage,
  record_count: Int,
  proposed: Stamp,
  approvals: List<Stamp> = [],
  ending: Ending? = none,
  run: RunId? = none,
}

pub fn Disposal.is_approved(self) -> Bool {
  claim if result { advanced.is_signed_by_two_others(self) }

  others = @approvals.filter(approval => not is_same_person(approval.by, @proposed.by))
  others.any(first => others.any(second => not is_same_person(first.by, second.by)))
}

pub type Status = pending | approved | destroyed | rejected | withdrawn | voided

pub fn Disposal.status(self) -> Status {
  match @ending?.outcome {
    none => if @is_approved() { :approved } else { :pending }
    some(:destroyed) => :destroyed
    some(:rejected) => :rejected
    some(:withdrawn) => :withdrawn
    some(:voided) => :voided
  }
}

// What an entry in the history says of the disposal.
fn Disposal.note(self, id: Str, reason: Text? = none) -> DisposalNote {
  DisposalNote { disposal: id, record: catalog.id_of(@lineage), reason, run: @run }
}

// All but the last of these find only the open disposals.
pub data DisposalIndexes {
  on: store.Index<RecordId>,
  within: store.Index<RecordId>,
  run: store.Index<RunId>,
  run_and_status: store.Index<(RunId, Text)>,
}

pub DisposalIndexes is store.Indexes<DisposalId, Disposal> {
  fn add_keys(edit self, _id: DisposalId, disposal: Disposal) {
    claim every id: RecordId {
      @on.has(id)
        == (old @on.has(id) or (disposal.ending is none and id == catalog.id_of(disposal.lineage)))
    }

    claim every id: RecordId {
      @within.has(id)
        == (old @within.has(id)
          or (disposal.ending is none and (id == catalog.archive or disposal.lineage.has(id))))
    }

    if disposal.run is some(run) { @run_and_status.add((run, disposal.status().name)) }
    if disposal.ending is not none { return }
    @on.add(catalog.id_of(disposal.lineage))
    if disposal.run is some(run) { @run.add(run) }
    @within.add(catalog.archive)
    for id in disposal.lineage { @within.add(id) }
  }
}

pub type Disposals = store.Table<DisposalId, Disposal, store.InMemory, DisposalIndexes>

pub fn find(state: State, id: Str) -> Disposal {
  state.disposals.get(id) else fail error.not_found("There's no such disposal.")
}

fn find_open(state: State, id: Str) -> Disposal {
  disposal = find(state, id)
  if disposal.ending is some(ending) {
    fail error.conflict("The disposal is closed: {ending.outcome}.", code: "closed")
  }

  disposal
}

fn refuse_if_signer_unlisted(disposal: Disposal, roster: Roster) {
  signers = [disposal.proposed.by] + disposal.approvals.map(approval => approval.by)
  missing = signers.filter(name => not roster.has(name))
  if not missing.is_empty() {
    fail error.with_sentence(
      error.conflict(code: "signer_unlisted"),
      `Not everyone who proposed or approved it is in the tokens file. Missing: {names}.`,
      [("names", missing.join(", "))],
    )
  }
}

// The open disposals on, above or within a record.
pub fn overlapping(state: State, lineage: Lineage) -> List<DisposalId> {
  claim every id: DisposalId {
    if proposed_place(state.disposals, id) is some(place) and integrity.overlap(place, lineage) {
      result.has(id)
    }
  }

  var found = List<DisposalId>()
  for level in 0..lineage.size - 1 {
    invariant every id: DisposalId {
      if proposed_place(state.disposals, id) is some(place)
          and lineage[..level].has(place[place.size - 1]) {
        found.has(id)
      }
    }

    found += state.disposals.all_with_key(it => it.on, lineage[level]).keys()
  }

  found + state.disposals.all_with_key(it => it.within, catalog.id_of(lineage)).keys()
}

// Returns the records that a disposal of this one covers, or fails if any can't be destroyed now.
fn disposable(state: State, lineage: Lineage, now: Moment) -> List<RecordId> {
  claim if succeeds {
    every id in result {
      state.records.row(id) is some(record)
        and record.lineage.has(catalog.id_of(lineage))
        and schedule.is_due(state, record.lineage, time.date(now))
        and not holds.is_held(state, record.lineage)
    }
  }

  claim if succeeds {
    every id: RecordId {
      result.has(id) == is_within(state.records, id, catalog.id_of(lineage))
    }
  }

  claim if succeeds {
    every id in result {
      place_of(state.records, id) is some(place) and is_clear(state.holds, place)
    }
  }

  claim if succeeds {
    result.size == state.records.count_by(it => it.within, catalog.id_of(lineage))
  }

  covered = catalog.batch(state, catalog.id_of(lineage))
  for id in covered { holds.refuse_if_held(state, catalog.find(state, id).lineage) }

  today = time.date(now)
  for id in covered {
    if not schedule.is_due(state, catalog.find(state, id).lineage, today) {
      fail error.conflict("The record, or something inside it, isn't due.", code: "not_due")
    }
  }

  covered
}

pub fn propose(edit state: State, edit tx: Tx, record: Str, run: RunId? = none) -> DisposalId {
  claim if succeeds and is_valid(old state) { is_valid(state) }
  claim if succeeds and is_valid(old state) {
    state.disposals.row(result) is some(new) and catalog.id_of(new.lineage) == record
  }

  lineage = catalog.find_kept(state, record).lineage
  record_count = disposable(state, lineage, tx.now).size
  if not overlapping(state, lineage).is_empty() {
    fail error.conflict(
      "There's an open disposal on, above or within the record.",
      code: "already_proposed",
    )
  }

  // Correcting a rule or an event on the top-level record has to void them all at once.
  if state.disposals.count_by(it => it.within, lineage[0]) >= catalog.max_batch {
    fail error.conflict(
      "Its top-level record has {catalog.max_batch} open disposals. Finish some of those first.",
      code: "too_many_disposals",
    )
  }

  id = tx.new_id()
  state.disposals.insert(id, Disposal { lineage, record_count, proposed: history.stamp(tx), run })
  history.add(edit state, tx, :disposal_proposed(DisposalNote { disposal: id, record, run }))
  id
}

fn approve(edit state: State, tx: Tx, id: Str, roster: Roster) {
  disposal = find_open(state, id)
  refuse_if_signer_unlisted(disposal, roster)
  if is_same_person(disposal.proposed.by, tx.user_id) {
    fail error.forbidden("You can't approve what you proposed.", code: "own_proposal")
  }

  if disposal.approvals.any(approval => is_same_person(approval.by, tx.user_id)) {
    fail error.conflict("You've approved it already.", code: "already_signed")
  }

  if disposal.is_approved() {
    fail error.conflict("It has both of its approvals.", code: "already_approved")
  }

  holds.refuse_if_held(state, disposal.lineage)

  state.disposals.put(id, Disposal {
    ..disposal,
    approvals: disposal.approvals + [history.stamp(tx)],
  })

  history.add(edit state, tx, :disposal_approved(disposal.note(id)))
}

// Holds and periods are tested again here, since a hold may have come after both approvals.
fn destroy(edit state: State, tx: Tx, id: Str, roster: Roster) {
  claim if fails { identical(state, old state) }
  claim if succeeds { state.history.size() > (old state).history.size() }
  claim every other: DisposalId {
    other == id or identical(state.disposals.row(other), (old state).disposals.row(other))
  }

  claim if succeeds { advanced.leaves_other_tables(old state, state) }
  claim if succeeds {
    advanced.disposals_advance(old state, state, history.stamp(tx), roster)
  }

  claim if succeeds {
    advanced.records_are_destroyed_fairly(old state, state, history.stamp(tx))
  }

  claim if succeeds {
    advanced.entries_tell_steps(old state, state, history.stamp(tx))
  }

  claim if succeeds and is_valid(old state) { is_valid(state) }
  claim if succeeds and is_valid(old state) { signed.open_disposals_stand(old state, state) }
  claim if succeeds and is_valid(old state) { signed.destroys_what_was_signed(old state, state) }
  claim if succeeds { history_checks.records_disposals(old state, state) }
  claim if succeeds {
    every record: RecordId {
      identical(state.records.row(record), (old state).records.row(record))
        or history_checks.is_recorded((old state).history, state.history, :record(record))
    }
  }

  disposal = find_open(state, id)
  refuse_if_signer_unlisted(disposal, roster)
  if not disposal.is_approved() {
    fail error.conflict("It needs two approvals.", code: "not_approved")
  }

  covered = disposable(state, disposal.lineage, tx.now)
  entries = destruction_entries(state, id, disposal.run, covered)

  closed = close(edit state, tx, id, :destroyed)
  history.add(edit state, tx, :disposal_carried_out(closed.note(id)))
  spec first = state.history.size() + 1
  history.add_all(edit state, tx, entries)
  prove state.history.row(first - 1) is some(entry)
    and history_checks.row_of(entry.action) == :disposal(id)
  prove every at in 0..covered.size {
    history_checks.is_recorded((old state).history, state.history, :record(covered[at]))
  } by {
    prove state.history.row(first + at) is some(told)
      and history_checks.row_of(told.action) == :record(covered[at])
  }

  catalog.mark_destroyed(edit state.records, covered, id)
  prove if is_valid(old state) {
    is_valid(state) and signed.open_disposals_stand(old state, state)
  } by {
    prove covered.has(catalog.id_of(disposal.lineage))
    integrity.destroying_keeps_valid(old state, state, id, disposal.lineage)
    signed.others_stand(old state, state, catalog.id_of(disposal.lineage))
  }
}

// The history's entry for each of these records, in the same order.
fn destruction_entries(
  state: State,
  disposal: Str,
  run: RunId?,
  records: [RecordId],
) -> List<Action> {
  claim if succeeds {
    result.size == records.size and every at in 0..records.size {
      result[at] is :record_destroyed(destroyed)
        and destroyed.record == records[at]
        and destroyed.disposal == disposal
        and destroyed.run == run
        and state.records.row(records[at]) is some(record)
        and history_checks.gives_grounds(destroyed, state, record)
    }
  }

  var entries = List<Action>()
  for record in records {
    entries.push(:record_destroyed(destruction_entry(state, disposal, run, record)))
  }

  entries
}

// Why a record could be destroyed. Its containers' rules and events may change afterward.
fn destruction_entry(
  state: State,
  disposal: Str,
  run: RunId?,
  record: Str,
) -> history.RecordDestroyed {
  claim if succeeds {
    result.record == record
      and result.disposal == disposal
      and result.run == run
      and state.records.row(record) is some(found)
      and history_checks.gives_grounds(result, state, found)
  }

  lineage = catalog.find(state, record).lineage
  governing = retention.governing(state, lineage) else panic("a due record has a rule")
  triggered_on = schedule.triggered_on(state, lineage, governing)
    else panic("a due record's trigger has happened")
  history.RecordDestroyed { record, disposal, rule: governing.id, triggered_on, run }
}

fn reject(edit state: State, tx: Tx, id: Str, reason: Reason) {
  closed = close(edit state, tx, id, :rejected)
  history.add(edit state, tx, :disposal_rejected(closed.note(id, reason)))
}

fn withdraw(edit state: State, tx: Tx, id: Str, reason: Reason) {
  closed = close(edit state, tx, id, :withdrawn)
  history.add(edit state, tx, :disposal_withdrawn(closed.note(id, reason)))
}

// A request that takes an open disposal further.
pub type Step = approve | reject(Reason) | withdraw(Reason) | destroy

pub fn advance(edit state: State, tx: Tx, id: Str, step: Step, roster: Roster) {
  // A run goes on after a refusal, and catching one undoes nothing.
  claim if fails { identical(state, old state) }
  claim if succeeds { state.history.size() > (old state).history.size() }
  claim every other: DisposalId {
    other == id or identical(state.disposals.row(other), (old state).disposals.row(other))
  }

  claim if succeeds { is_advanced(old state, state, history.stamp(tx), roster) }
  claim if succeeds { advanced.steps_are_recorded(old state, state) }
  claim if succeeds { history_checks.tells_truth(old state, state) }

  match step {
    :approve => approve(edit state, tx, id, roster)
    :reject(reason) => reject(edit state, tx, id, reason)
    :withdraw(reason) => withdraw(edit state, tx, id, reason)
    :destroy => destroy(edit state, tx, id, roster)
  }
}

// Ends the open disposals on, above or within a record that has changed, since they may no longer
// cover what was proposed and signed for.
pub fn void_around(edit state: State, tx: Tx, changed: Lineage) {
  claim state.history.size() >= (old state).history.size()
  claim if is_numbered((old state).history) { is_numbered(state.history) }
  claim every id: DisposalId {
    identical(state.disposals.row(id), (old state).disposals.row(id))
      or ((old state).disposals.row(id) is some(was)
        and was.ending is none
        and state.disposals.row(id) is some(now)
        and now
          == Disposal { ..was, ending: Ending { outcome: :voided, stamp: history.stamp(tx) } })
  }

  claim every id: DisposalId {
    if proposed_place(state.disposals, id) is some(place) { not integrity.overlap(place, changed) }
  }

  claim every number: Int {
    identical(state.history.row(number), (old state).history.row(number))
      or ((old state).history.row(number) is none
        and state.history.row(number) is some(entry)
        and entry.stamp == history.stamp(tx)
        and entry.action is :disposal_voided(note)
        and proposed_place((old state).disposals, note.disposal) is some(place)
        and place[place.size - 1] == note.record
        and (old state).disposals.row(note.disposal)?.run == note.run
        and state.disposals.row(note.disposal)?.ending?.outcome == some(:voided))
  }

  claim history_checks.records_disposals(old state, state)

  for id in overlapping(state, changed) {
    closed = close(edit state, tx, id, :voided) catch _ {
      panic("the indexes find only open disposals, once each")
    }

    history.add(edit state, tx, :disposal_voided(closed.note(id)))
  }
}

// Returns the disposal as it was.
fn close(edit state: State, tx: Tx, id: Str, outcome: Outcome) -> Disposal {
  disposal = find_open(state, id)
  state.disposals.put(id, Disposal {
    ..disposal,
    ending: Ending { outcome, stamp: history.stamp(tx), certifies_paths: outcome == :destroyed },
  })

  disposal
}
