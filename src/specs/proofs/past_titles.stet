// Why no change alters the titles that records had in the past, or a certificate's path.

part of past_titles

// A correction puts the title that it replaces in the history, after every entry that's there.
pub proof fn telling_keeps_past_titles(before: State, after: State) {
  spec is_told = is_numbered(before.history)
    and is_numbered(after.history)
    and entries_stay(before, after)
    and old_titles_are_told(before, after)
  claim if is_told { past_titles_stand(before, after) }

  if is_told {
    prove every id: RecordId { keeps_past_titles(before, after, id) }
  }
}

// `State.rules` proves `past_titles_stand` of every change.
pub proof fn path_never_changes(before: State, after: State, record: Record, number: Int) {
  require past_titles_stand(before, after), number <= before.history.size()
  claim if paths.path_at(before, record, number) returns was
      and paths.path_at(after, record, number) returns now {
    now == was
  }
}
