// Why steps on different disposals add up to one change that keeps the rules.

part of advanced

// No disposal takes a step both from `first` to `middle`, and from `middle` to `last`.
pub spec fn are_apart(first: State, middle: State, last: State) -> Bool {
  every id: DisposalId {
    identical(middle.disposals.row(id), first.disposals.row(id))
      or identical(last.disposals.row(id), middle.disposals.row(id))
  }
}

pub proof fn steps_add_up(first: State, middle: State, last: State, stamp: Stamp, roster: Roster) {
  require is_advanced(first, middle, stamp, roster), is_advanced(middle, last, stamp, roster)
  require are_apart(first, middle, last)
  claim is_advanced(first, last, stamp, roster)

  prove disposals_advance(first, last, stamp, roster)

  // No step edits a rule, an event or a hold, so what's due and free later on was so at first.
  destructions_add_up(first, middle, last, stamp)
  entries_add_up(first, middle, last, stamp, roster)
  recording_adds_up(first, middle, last, stamp)
  signed_adds_up(first, middle, last, stamp, roster)
}

proof fn destructions_add_up(first: State, middle: State, last: State, stamp: Stamp) {
  require leaves_other_tables(first, middle), are_apart(first, middle, last)
  require records_are_destroyed_fairly(first, middle, stamp)
  require records_are_destroyed_fairly(middle, last, stamp)
  claim records_are_destroyed_fairly(first, last, stamp)
}

proof fn entries_add_up(first: State, middle: State, last: State, stamp: Stamp, roster: Roster) {
  require leaves_other_tables(first, middle), are_apart(first, middle, last)
  require disposals_advance(first, middle, stamp, roster)
  require records_are_destroyed_fairly(first, middle, stamp)
  require records_are_destroyed_fairly(middle, last, stamp)
  require entries_tell_steps(first, middle, stamp), entries_tell_steps(middle, last, stamp)
  claim entries_tell_steps(first, last, stamp)
}

proof fn recording_adds_up(first: State, middle: State, last: State, stamp: Stamp) {
  require steps_are_recorded(first, middle), steps_are_recorded(middle, last)
  require entries_tell_steps(middle, last, stamp)
  claim steps_are_recorded(first, last)
}

proof fn signed_adds_up(first: State, middle: State, last: State, stamp: Stamp, roster: Roster) {
  require are_apart(first, middle, last)
  require disposals_advance(first, middle, stamp, roster),
    disposals_advance(middle, last, stamp, roster)
  require records_are_destroyed_fairly(first, middle, stamp)
  require records_are_destroyed_fairly(middle, last, stamp)
  require keeps_what_was_signed(first, middle), keeps_what_was_signed(middle, last)
  claim keeps_what_was_signed(first, last)
}
