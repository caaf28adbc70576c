// Finds what a run should take.

import time { Date }
import ./catalog { Lineage, RecordId, max_batch }
import ./disposals
import ./holds
import ./schedule
import ./state { State }

// `items` has the outermost record of each item.
pub data Choice { items: List<RecordId> = [], record_count: Int = 0, left_out: Int }

// Takes the outermost records that could be proposed by themselves, on or inside `within`, up to
// the first that would pass a limit.
pub fn choose(state: State, within: Lineage, today: Date) -> Choice {
  var survey = Survey {}
  _ = survey.visit(state, within, today)

  room = max_batch - state.disposals.count_by(it => it.within, within[0])
  var choice = Choice { left_out: survey.due_count }
  for id in survey.proposable {
    size = state.records.count_by(it => it.within, id)
    if choice.items.size >= room or choice.record_count + size > max_batch { break }
    choice.items.push(id)
    choice.record_count += size
    choice.left_out -= size
  }

  choice
}

// No run could take more than `max_batch` of the proposable records, so no more are kept.
type Survey { proposable: List<RecordId> = [], due_count: Int = 0 }

// Visits each record once. Returns whether this one is due, with everything inside it.
fn Survey.visit(edit self, state: State, lineage: Lineage, today: Date) -> Bool {
  id = catalog.id_of(lineage)
  found_earlier = @proposable.size
  var is_all_due = schedule.is_due(state, lineage, today)
  if is_all_due { @due_count += 1 }
  for child in state.records.all_with_key(it => it.parent, id) {
    // allow(may-not-terminate): the catalog is a tree, at most `max_depth` deep
    if not @visit(state, child.value().lineage, today) { is_all_due = false }
  }

  if is_all_due and found_earlier < max_batch and is_free(state, lineage) {
    @proposable.truncate(found_earlier)  // It takes the place of what's inside it.
    @proposable.push(id)
  }

  is_all_due
}

// Whether `disposals.propose` would take the record, if it's all due and there's room.
fn is_free(state: State, lineage: Lineage) -> Bool {
  state.records.count_by(it => it.within, catalog.id_of(lineage)) <= max_batch
    and not holds.is_held(state, lineage)
    and disposals.overlapping(state, lineage).is_empty()
}
