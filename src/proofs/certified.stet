// Why no change alters the titles that records had in the past.

part of certified

pub proof fn telling_keeps_past_titles(before: State, after: State) {
  spec is_told = is_numbered(before.history)
    and is_numbered(after.history)
    and entries_stay(before, after)
    and old_titles_are_told(before, after)
  claim if is_told { past_titles_stand(before, after) }

  if is_told {
    prove every id: RecordId { keeps_past_titles(before, after, id) } by {
      prove keeps_corrections(before, after, id)
      prove tells_old_title(before, after, id)
      corrections_keep_past_titles(before, after, id)
    }
  }
}

// The record's corrections stay, and any new one comes after all of the old entries.
spec fn keeps_corrections(before: State, after: State, id: RecordId) -> Bool {
  every number: Int {
    replaced_title(before.history, number, id)
      == if number <= before.history.size() {
        replaced_title(after.history, number, id)
      } else {
        none
      }
  }
}

// The change's first entry has the title that the record had, or else it isn't corrected at all.
spec fn tells_old_title(before: State, after: State, id: RecordId) -> Bool {
  was = before.records.row(id)?.title
  first = before.history.size() + 1
  was is none
    or replaced_title(after.history, first, id) == was
    or (after.records.row(id)?.title == was and every later: Int {
      later < first or replaced_title(after.history, later, id) is none
    })
}

proof fn corrections_keep_past_titles(before: State, after: State, id: RecordId) {
  require keeps_corrections(before, after, id), tells_old_title(before, after, id)
  claim keeps_past_titles(before, after, id)
}

pub proof fn has_same_title(
  before: State,
  after: State,
  id: RecordId,
  number: Int,
  was: Text,
  now: Text,
) {
  require keeps_past_titles(before, after, id), number <= before.history.size()
  require had_title(before, id, number, was), had_title(after, id, number, now)
  claim now == was

  prove had_title(after, id, number, was)
}
