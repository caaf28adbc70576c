// The stored data, and the rules that every change to it has to pass.

import server/saved_state { Tx }
import server/store
import ./access
import ./catalog { Records }
import ./disposals { Disposals }
import ./history { History }
import ./history_checks
import ./holds { Holds }
import ./retention { OwnRules, Rules }
import ./runs { Runs }
import ./safeguards
import ./schedule { Events }
import ./specs/integrity { is_valid }
import ./specs/past_titles
import ./specs/signed

pub type State {
  pub records: Records = store.Table(),
  pub retention_rules: Rules = store.Table(),
  pub own_rules: OwnRules = store.Table(),
  pub events: Events = store.Table(),
  pub holds: Holds = store.Table(),
  pub disposals: Disposals = store.Table(),
  pub runs: Runs = store.Table(),
  pub history: History = store.Table(),
}

pub State is store.Tables

pub const database = saved_state.Database<State>.new()

// A change that breaks a rule saves nothing and gets 500, and the log names the first that it
// broke. That's for the day that a route has a bug, so the routes still refuse bad requests
// themselves.
pub State is saved_state.Stored {
  fn rules(before: State, after: State, edit tx: Tx) {
    // These three never run. They prove, in their own terms, what the unproved rules below say
    // about lineages, overlaps, and what a disposal covers and destroys. They come first because a
    // proof can use those before it.
    proved require if starts_valid(before, tx) { is_valid(after) }
    proved require if starts_valid(before, tx) { signed.open_disposals_stand(before, after) }
    proved require if starts_valid(before, tx) { signed.destroys_what_was_signed(before, after) }

    caller_rules(before, after, edit tx)
    catalog_rules(before, after, edit tx)
    hold_rules(before, after, edit tx)
    disposal_rules(before, after, edit tx)
    run_rules(before, after, edit tx)
    destruction_rules(before, after, edit tx)
    entry_rules(before, after, edit tx)
    title_rules(before, after, edit tx)
  }
}

// Each rule below is tested on every change. It's also proved of every route just if it ends with
// `proved require`. Some of those proofs suppose this, which the server tests as it starts and
// `State.rules` proves to stay true. Only tests that break rules on purpose skip the proofs.
spec fn starts_valid(before: State, tx: Tx) -> Bool { is_valid(before) and not tx.skips_proof }

// Who made the change, and that it's on record in their name.
fn caller_rules(before: State, after: State, edit tx: Tx) {
  tx.guard_rule(
    "a change is made by someone who has the duty",
    safeguards.is_within_role(before, after, tx.role),
  )

  only_grows = tx.keeps_rule(
    "the history only gains entries, in the caller's name",
    safeguards.history_only_grows(before, after, history.stamp(tx)),
  )
  proved require only_grows

  has_entry = tx.keeps_rule(
    "every action is in the history",
    history_checks.has_entry_or_no_edit(before, after),
  )
  proved require has_entry
}

fn catalog_rules(before: State, after: State, edit tx: Tx) {
  records_stay = tx.keeps_rule(
    "a record never leaves the catalog, or changes once it's destroyed",
    safeguards.records_stay(before, after),
  )
  proved require records_stay

  terms_stay = tx.keeps_rule(
    "a destroyed record keeps its own rule and events",
    safeguards.destroyed_keep_their_terms(before, after),
  )
  proved require terms_stay

  tx.guard_rule(
    "a record's lineage is its parent's, and then itself",
    safeguards.lineages_agree(before, after),
  )

  rules_stay = tx.keeps_rule(
    "a retention rule is never edited or removed",
    safeguards.retention_rules_stay(before, after),
  )
  proved require rules_stay

  from_1000 = tx.keeps_rule(
    "no new event is dated before the year 1000",
    safeguards.new_events_are_from_1000(before, after),
  )
  proved require from_1000
}

fn hold_rules(before: State, after: State, edit tx: Tx) {
  only_lifted = tx.keeps_rule(
    "a hold is placed and then only lifted, each in the caller's name",
    safeguards.holds_are_only_lifted(before, after, history.stamp(tx)),
  )
  proved require only_lifted

  tx.guard_rule(
    "a hold is placed on a record where it is",
    safeguards.holds_match_catalog(before, after),
  )

  stay_put = safeguards.held_records_stay_put(before, after)
  tx.guard_rule("a held record doesn't move", stay_put)
  proved require if starts_valid(before, tx) { stay_put }
}

fn disposal_rules(before: State, after: State, edit tx: Tx) {
  in_order = tx.keeps_rule(
    "a disposal only gains an approval or ends once, in the caller's name",
    safeguards.disposals_go_in_order(before, after, history.stamp(tx)),
  )
  proved require in_order

  are_listed = tx.keeps_rule(
    "nothing is approved or destroyed while a signer is unlisted",
    safeguards.signers_are_listed(before, after, access.roster()),
  )
  proved require are_listed

  proposals_match = safeguards.proposals_match_catalog(before, after)
  tx.guard_rule("a new disposal's lineage and count agree with the catalog", proposals_match)
  proved require if starts_valid(before, tx) { proposals_match }

  tx.guard_rule("a new disposal overlaps no other", safeguards.proposals_are_apart(before, after))

  can_void = tx.keeps_rule(
    "a record has no more open disposals than one change can void",
    safeguards.proposals_can_be_voided(before, after),
  )
  proved require can_void

  tx.guard_rule(
    "an open disposal's records keep their titles, places, rules and events",
    safeguards.records_stay_as_proposed(before, after),
  )

  tx.guard_rule(
    "a disposal is voided only by a change on, above or within it",
    safeguards.voids_only_disturbed(before, after),
  )
}

fn run_rules(before: State, after: State, edit tx: Tx) {
  runs_stay = tx.keeps_rule(
    "a run is proposed in the caller's name, and never changes",
    safeguards.runs_stay_as_proposed(before, after, history.stamp(tx)),
  )
  proved require runs_stay

  none_join = tx.keeps_rule(
    "nothing joins a run once it's proposed",
    safeguards.nothing_joins_a_run(before, after),
  )
  proved require none_join
}

fn destruction_rules(before: State, after: State, edit tx: Tx) {
  in_place =
    tx.keeps_rule("a record is destroyed as it stands", safeguards.destroys_in_place(before, after))
  proved require in_place

  only_due = tx.keeps_rule(
    "nothing is destroyed before it's due",
    safeguards.destroys_only_due(before, after, tx.now),
  )
  proved require only_due

  only_approved = tx.keeps_rule(
    "nothing is destroyed without two other people's approval",
    safeguards.destroys_only_approved(before, after),
  )
  proved require only_approved

  nothing_held = tx.keeps_rule(
    "nothing is destroyed under a hold",
    safeguards.destroys_nothing_held(before, after),
  )
  proved require nothing_held

  tx.guard_rule(
    "what's inside a destroyed record is destroyed too",
    safeguards.destroys_contents_too(before, after),
  )

  ends_disposal = tx.keeps_rule(
    "destroying a record ends its disposal as destroyed",
    safeguards.destruction_ends_its_disposal(before, after),
  )
  proved require ends_disposal

  tx.guard_rule(
    "a disposal ends as destroyed only if its records are",
    safeguards.ending_destroys_its_record(before, after),
  )
}

// The change's entries in the history say just what it did.
fn entry_rules(before: State, after: State, edit tx: Tx) {
  are_true = history_checks.entries_are_true(before, after)
  tx.guard_rule("each entry in the history says what its change did", are_true)
  proved require if starts_valid(before, tx) { are_true }

  recorded = history_checks.recorded_rows(before, after)
  are_recorded = history_checks.changes_are_recorded(before, after, recorded)
  tx.guard_rule("each row that changes has its own entry in the history", are_recorded)
  proved require if starts_valid(before, tx) { are_recorded }

  tx.guard_rule(
    "the history has no gaps, and says nothing twice",
    recorded.size == after.history.size() - before.history.size(),
  )
}

fn title_rules(before: State, after: State, edit tx: Tx) {
  titles_alone = tx.keeps_rule(
    "a title changes by itself, and the history has the old and the new",
    safeguards.titles_change_alone(before, after),
  )
  proved require titles_alone

  // These never run. The last, which keeps a certificate's paths fixed, follows from the other two.
  proved require tx.skips_proof or past_titles.entries_stay(before, after)
  proved require if starts_valid(before, tx) { past_titles.old_titles_are_told(before, after) }
  proof past_titles.telling_keeps_past_titles(before, after)
  proved require if starts_valid(before, tx) { past_titles.past_titles_stand(before, after) }
}
