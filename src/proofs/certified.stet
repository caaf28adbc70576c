// Why no change alters the titles that records had in the past.

part of certified

// A correction puts the title that it replaces in the history, after every entry that's there.
pub proof fn telling_keeps_past_titles(before: State, after: State) {
  spec is_told = is_numbered(before.history)
    and is_numbered(after.history)
    and entries_stay(before, after)
    and old_titles_are_told(before, after)
  claim if is_told { past_titles_stand(before, after) }

  if is_told {
    prove every id: RecordId { keeps_past_titles(before, after, id) }
  }
}
