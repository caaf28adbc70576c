// Reads a certificate's paths from the history, since a container may still be kept, and have its
// title corrected. specs/past_titles.stet says what these return, and proves that it never changes.

import ./catalog { Record }
import ./history { History }
import ./specs/past_titles
import ./state { State }

// The titles that a record's containers had when the history gained the entry with this number.
pub fn path_at(state: State, record: Record, number: Int) -> List<Text> {
  claim result.size == record.lineage.size - 1 and every level in 0..result.size {
    past_titles.had_title(state, record.lineage[level], number, result[level])
  }

  record.containers().map(container => title_at(state, container, number))
}

// A record's title at that entry is the one that its next correction replaced, if there has been
// one.
fn title_at(state: State, id: Str, number: Int) -> Text {
  claim past_titles.had_title(state, id, number, result)

  next = next_correction(state.history, id, number)
    else return state.records.get(id)?.title else panic("a record never leaves the catalog")
  some(:record_retitled(retitled)) =
    state.history.get(next)?.action else panic("the index has only corrections")
  retitled.from
}

fn next_correction(entries: History, id: Str, number: Int) -> Int? {
  claim if result is some(next) {
    next > number and past_titles.replaced_title(entries, next, id) is not none
  }

  claim every later: Int {
    if later > number and past_titles.replaced_title(entries, later, id) is not none {
      result is some(next) and next <= later
    }
  }

  entries.all_with_key(it => it.retitled, id).after(number).limit(1).keys().first()
}
