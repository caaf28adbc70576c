// The archive's records, and how they nest.

import error
import time { Date }
import server/saved_state { Tx }
import server/store
import ./disposals { DisposalId }
import ./history { History }
import ./history_checks
import ./holds
import ./schedule
import ./specs/integrity { is_path, is_tree, is_valid, is_within, place_of }
import ./specs/past_titles
import ./specs/signed
import ./state { State }

pub const max_depth = 32

// The most records that one move, disposal or run covers, and the most open disposals within one
// record, which an edit to it voids. Each of those is a single change, which other writers wait
// for.
pub const max_batch = 10_000

pub type RecordId = Text
pub type Title = Text where not it.is_blank() and it.size <= 500, "must have 1 to 500 bytes"

// A record's containers from the outermost inward, and then the record itself. Each record stores
// all of its own, so that what's above it and what's within it are both found without a search.
pub type Lineage = List<RecordId> where 1 <= it.size <= max_depth

pub fn id_of(lineage: Lineage) -> RecordId {
  claim lineage.last() == result

  lineage[lineage.size - 1]
}

// Whether two records are the same, or one is inside the other.
pub fn overlap(a: Lineage, b: Lineage) -> Bool { a.has(id_of(b)) or b.has(id_of(a)) }

// A destroyed record stays in the catalog, as it was then, but is left out of the indexes.
pub data Record { title: Title, lineage: Lineage, destroyed_by: DisposalId? = none }

pub fn Record.parent(self) -> RecordId? {
  // The code and the rules both call this, so only this claim would notice a mistake in it.
  claim result == @lineage[..@lineage.size - 1].last()

  @lineage.get(@lineage.size - 2)
}

// From the outermost inward.
pub fn Record.containers(self) -> [RecordId] { @lineage[..@lineage.size - 1] }

// In the indexes, this id stands for the whole archive, as if that were the outermost container.
pub const archive = ""

// `within` finds a record itself, and everything inside it at any depth.
pub data RecordIndexes { parent: store.Index<RecordId>, within: store.Index<RecordId> }

pub RecordIndexes is store.Indexes<RecordId, Record> {
  fn add_keys(edit self, _id: RecordId, record: Record) {
    claim every id: RecordId {
      @within.has(id)
        == (old @within.has(id)
          or (record.destroyed_by is none and (id == archive or record.lineage.has(id))))
    }

    if record.destroyed_by is not none { return }
    @parent.add(record.parent() else archive)
    @within.add(archive)
    for id in record.lineage { @within.add(id) }
  }
}

pub type Records = store.Table<RecordId, Record, store.InMemory, RecordIndexes>

pub fn find(state: State, id: Str) -> Record {
  state.records.get(id) else fail error.not_found("There's no such record.")
}

// Like `find`, but for an action, which a destroyed record refuses.
pub fn find_kept(state: State, id: Str) -> Record {
  record = find(state, id)
  if record.destroyed_by is not none {
    fail error.conflict("The record has been destroyed.", code: "destroyed")
  }

  record
}

pub fn add(edit state: State, edit tx: Tx, title: Title, parent: RecordId?) -> RecordId {
  claim if succeeds and is_valid(old state) { is_valid(state) }
  claim if succeeds and is_valid(old state) { signed.open_disposals_stand(old state, state) } by {
    signed.others_stand(old state, state, result)
  }

  id = tx.new_id()
  lineage = to_lineage(containers_under(state, parent) + [id])
  state.records.insert(id, Record { title, lineage })
  prove if is_tree(old state.records) { is_tree(state.records) } by {
    integrity.adding_keeps_tree(old state.records, state.records, id, lineage[..lineage.size - 1])
  }

  history.add(edit state, tx, :record_added(history.RecordAdded { record: id, title, parent }))
  disposals.void_around(edit state, tx, lineage)
  id
}

// Approvers sign a list of titles, so this voids the disposals whose lists have the old one.
pub fn retitle(edit state: State, tx: Tx, id: Str, title: Title) {
  claim succeeds == (place_of((old state).records, id) is not none)
  claim if succeeds { state.records.row(id)?.title == title }
  claim every other: RecordId {
    place_of(state.records, other) == place_of((old state).records, other)
  }

  claim every place: Lineage {
    holds.is_held(state, place) == holds.is_held(old state, place)
  }

  claim every place: Lineage {
    every day: Date {
      schedule.is_due(state, place, day) == schedule.is_due(old state, place, day)
    }
  }

  claim if succeeds and is_valid(old state) { is_valid(state) }
  claim if succeeds and is_valid(old state) { signed.open_disposals_stand(old state, state) } by {
    signed.others_stand(old state, state, id)
  }

  record = find_kept(state, id)
  if record.title == title { return }

  state.records.put(id, Record { ..record, title })
  entry = history.RecordRetitled { record: id, from: record.title, to: title }
  history.add(edit state, tx, :record_retitled(entry))
  disposals.void_around(edit state, tx, record.lineage)
}

// Moves a record, with all that's inside it, into `parent` or else to the top level.
pub fn move(edit state: State, tx: Tx, id: Str, parent: RecordId?) {
  claim if succeeds and is_valid(old state) { is_valid(state) }
  claim if succeeds and is_valid(old state) { signed.open_disposals_stand(old state, state) } by {
    signed.others_stand(old state, state, id)
  }

  claim if succeeds and is_valid(old state) {
    state.records.row(id) is some(now) and now.parent() == parent
  }

  claim if succeeds { history_checks.records_disposals(old state, state) }
  claim if succeeds {
    identical(state, old state)
      or history_checks.is_recorded((old state).history, state.history, :record(id))
  }

  claim if succeeds and is_valid(old state) {
    every other: RecordId {
      other == id
        or identical(state.records.row(other), (old state).records.row(other))
        or history_checks.is_carried_along((old state).records.row(other), state.records.row(other))
    }
  }

  record = find_kept(state, id)
  containers = containers_under(state, parent)
  if containers.has(id) {
    fail error.conflict("A record can't go inside itself.", code: "cycle")
  }

  if record.parent() == parent { return }
  holds.refuse_if_held(state, record.lineage)

  moved = batch(state, id)
  replace_containers(edit state.records, moved, depth: record.lineage.size - 1, containers)
  prove if is_tree(old state.records) { is_tree(state.records) } by {
    integrity.moving_keeps_tree(
      old state.records,
      state.records,
      id,
      record.lineage.size - 1,
      containers,
    )
  }

  entry = history.RecordMoved { record: id, from: record.parent(), to: parent }
  history.add(edit state, tx, :record_moved(entry))
  disposals.void_around(edit state, tx, record.lineage)
  disposals.void_around(edit state, tx, find(state, id).lineage)
  prove state.history.row((old state).history.size() + 1) is some(first)
    and history_checks.row_of(first.action) == :record(id)
}

// Puts `containers` in place of the outermost `depth` of each record's own.
fn replace_containers(edit records: Records, ids: [RecordId], depth: Int, containers: [RecordId]) {
  proved require every i in 0..ids.size {
    every j in 0..i { ids[i] != ids[j] }
  }

  claim if succeeds {
    every id: RecordId {
      if ids.has(id) {
        (old records).row(id) is some(was)
          and was.destroyed_by is none
          and 0 <= depth <= was.lineage.size
          and records.row(id) is some(now)
          and now.destroyed_by is none
          and now.title == was.title
          and now.lineage == containers + was.lineage[depth..]
      } else {
        identical(records.row(id), (old records).row(id))
      }
    }
  }

  for id in ids {
    record = from_batch(records, id)
    lineage = to_lineage(containers + record.lineage[depth..])
    records.put(id, Record { ..record, lineage })
  }
}

pub fn mark_destroyed(edit records: Records, ids: [RecordId], disposal: DisposalId) {
  claim every id: RecordId {
    if ids.has(id) {
      (old records).row(id) is some(was)
        and was.destroyed_by is none
        and records.row(id) == Record { ..was, destroyed_by: disposal }
    } else {
      identical(records.row(id), (old records).row(id))
    }
  }

  for id in ids {
    records.put(id, Record { ..from_batch(records, id), destroyed_by: disposal })
  }
}

// A record and everything inside it, for an action that changes them all.
pub fn batch(state: State, id: Str) -> List<RecordId> {
  require id != archive
  claim if succeeds {
    every found: RecordId { result.has(found) == is_within(state.records, found, id) }
  }

  claim if succeeds {
    every i in 0..result.size {
      every j in 0..i { result[i] != result[j] }
    }
  }

  claim if succeeds { result.size == state.records.count_by(it => it.within, id) }

  if state.records.count_by(it => it.within, id) > max_batch {
    fail error.conflict(
      "That's over {max_batch} records. Take what's inside it in parts.",
      code: "too_many_records",
    )
  }

  state.records.all_with_key(it => it.within, id).keys()
}

fn from_batch(records: Records, id: Str) -> Record {
  record = records.get(id) else panic("a batch's records exist")
  if record.destroyed_by is not none { panic("a batch leaves out what's destroyed") }
  record
}

// The containers that a record has if it's directly inside `parent`.
fn containers_under(state: State, parent: RecordId?) -> List<RecordId> {
  claim if succeeds and is_tree(state.records) {
    is_path(state.records, result) and result.last() == parent
  }

  find_kept(state, parent else return []).lineage
}

fn to_lineage(take ids: List<RecordId>) -> Lineage {
  Lineage.of(ids)
    else fail error.conflict("Records nest at most {max_depth} deep.", code: "too_deep")
}
