// What title a record had at an entry in the history, and what it means that this never changes.
// `State.rules` proves that of every change. A certificate's path is made of such titles.

part proofs/past_titles

import ../catalog { Record, RecordId }
import ../history { History }
import ../paths
import ../state { State }
import ./integrity { is_numbered }

// The title that an entry replaced, if it's a correction of this record.
pub spec fn replaced_title(history: History, number: Int, id: RecordId) -> Text? {
  :record_retitled(retitled) = (try history.row(number)).action else return none
  if retitled.record == id { some(retitled.from) } else { none }
}

// Whether the record had this title when the history gained the entry with this number. It's the
// one that the record's next correction replaced, or else the one that it has now.
pub spec fn had_title(state: State, id: RecordId, number: Int, title: Text) -> Bool {
  (any next: Int {
    next > number
      and replaced_title(state.history, next, id) == some(title)
      and every between in number + 1..next { replaced_title(state.history, between, id) is none }
  })
    or (state.records.row(id)?.title == some(title) and every later: Int {
      later <= number or replaced_title(state.history, later, id) is none
    })
}

// The change leaves every title as it was at each entry that's already in the history.
pub spec fn past_titles_stand(before: State, after: State) -> Bool {
  every id: RecordId { keeps_past_titles(before, after, id) }
}

spec fn keeps_past_titles(before: State, after: State, id: RecordId) -> Bool {
  opaque
  every number: Int {
    every title: Text {
      if number <= before.history.size() and had_title(before, id, number, title) {
        had_title(after, id, number, title)
      }
    }
  }
}

// `past_titles_stand` follows from these two, which are proved route by route.
pub spec fn entries_stay(before: State, after: State) -> Bool {
  every number: Int {
    before.history.row(number) is none
      or identical(after.history.row(number), before.history.row(number))
  }
}

// A title changes only if the change's first entry has the old one, and any correction does that.
pub spec fn old_titles_are_told(before: State, after: State) -> Bool {
  first = before.history.size() + 1
  (every id: RecordId {
    was = before.records.row(id)?.title
    was is none
      or after.records.row(id)?.title == was
      or replaced_title(after.history, first, id) == was
  })
    and every number: Int {
      if before.history.row(number) is none
          and after.history.row(number) is some(entry)
          and entry.action is :record_retitled(retitled) {
        number == first and before.records.row(retitled.record)?.title == some(retitled.from)
      }
    }
}
