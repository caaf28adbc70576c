// The stored data, and the rules that every change to it has to pass.

import server/saved_state { Tx }
import server/store
import ./access
import ./catalog { Records }
import ./certified
import ./disposals { Disposals }
import ./history { History }
import ./history_checks
import ./holds { Holds }
import ./integrity { is_valid }
import ./retention { OwnRules, Rules }
import ./runs { Runs }
import ./safeguards
import ./schedule { Events }
import ./signed

pub type State {
  pub records: Records = store.Table(),
  pub retention_rules: Rules = store.Table(),
  pub own_rules: OwnRules = store.Table(),
  pub events: Events = store.Table(),
  pub holds: Holds = store.Table(),
  pub disposals: Disposals = store.Table(),
  pub runs: Runs = store.Table(),
  pub history: History = store.Table(),
}

pub State is store.Tables

pub const database = saved_state.Database<State>.new()

pub State is saved_state.Stored {
  // A change that breaks a rule saves nothing and gets 500. That's for the day that a route has a
  // bug, so the routes still refuse bad requests themselves.
  fn rules(before: State, after: State, edit tx: Tx) {
    stamp = history.stamp(tx)

    has_duty = safeguards.is_within_role(before, after, tx.role)
    tx.guard_rule("a change is made by someone who has the duty", has_duty)

    only_grows = safeguards.history_only_grows(before, after, stamp)
    kept_only_grows =
      tx.keeps_rule("the history only gains entries, in the caller's name", only_grows)
    proved require kept_only_grows

    is_recorded = safeguards.is_recorded(before, after)
    kept_is_recorded = tx.keeps_rule("every action is in the history", is_recorded)
    proved require kept_is_recorded

    records_stay = safeguards.records_stay(before, after)
    kept_records_stay = tx.keeps_rule(
      "a record never leaves the catalog, or changes once it's destroyed",
      records_stay,
    )
    proved require kept_records_stay

    keep_terms = safeguards.destroyed_keep_their_terms(before, after)
    kept_keep_terms = tx.keeps_rule("a destroyed record keeps its own rule and events", keep_terms)
    proved require kept_keep_terms

    lineages_agree = safeguards.lineages_agree(before, after)
    tx.guard_rule("a record's lineage is its parent's, and then itself", lineages_agree)

    terms_stay = after.retention_rules.all_old_rows(before.retention_rules, _ => false)
    kept_terms_stay = tx.keeps_rule("a retention rule is never edited or removed", terms_stay)
    proved require kept_terms_stay

    from_1000 = safeguards.new_events_are_from_1000(before, after)
    kept_from_1000 = tx.keeps_rule("no new event is dated before the year 1000", from_1000)
    proved require kept_from_1000

    only_lifted = safeguards.holds_are_only_lifted(before, after, stamp)
    kept_only_lifted =
      tx.keeps_rule("a hold is placed and then only lifted, each in the caller's name", only_lifted)
    proved require kept_only_lifted

    holds_match = safeguards.holds_match_catalog(before, after)
    tx.guard_rule("a hold is placed on a record where it is", holds_match)

    stay_put = safeguards.held_records_stay_put(before, after)
    tx.guard_rule("a held record doesn't move", stay_put)

    in_order = safeguards.disposals_go_in_order(before, after, stamp)
    kept_in_order = tx.keeps_rule(
      "a disposal only gains an approval or ends once, in the caller's name",
      in_order,
    )
    proved require kept_in_order

    runs_stay = safeguards.runs_stay_as_proposed(before, after, stamp)
    kept_runs_stay =
      tx.keeps_rule("a run is proposed in the caller's name, and never changes", runs_stay)
    proved require kept_runs_stay

    none_join = safeguards.nothing_joins_a_run(before, after)
    kept_none_join = tx.keeps_rule("nothing joins a run once it's proposed", none_join)
    proved require kept_none_join

    are_listed = safeguards.signers_are_listed(before, after, access.roster())
    kept_are_listed =
      tx.keeps_rule("nothing is approved or destroyed while a signer is unlisted", are_listed)
    proved require kept_are_listed

    proposals_match = safeguards.proposals_match_catalog(before, after)
    tx.guard_rule("a new disposal's lineage and count agree with the catalog", proposals_match)

    tx.guard_rule("a new disposal overlaps no other", safeguards.proposals_are_apart(before, after))

    can_void = safeguards.proposals_can_be_voided(before, after)
    kept_can_void =
      tx.keeps_rule("a record has no more open disposals than one change can void", can_void)
    proved require kept_can_void

    as_proposed = safeguards.records_stay_as_proposed(before, after)
    tx.guard_rule(
      "an open disposal's records keep their titles, places, rules and events",
      as_proposed,
    )

    only_disturbed = safeguards.voids_only_disturbed(before, after)
    tx.guard_rule("a disposal is voided only by a change on, above or within it", only_disturbed)

    in_place = safeguards.destroys_in_place(before, after)
    kept_in_place = tx.keeps_rule("a record is destroyed as it stands", in_place)
    proved require kept_in_place

    only_due = safeguards.destroys_only_due(before, after, tx.now)
    kept_only_due = tx.keeps_rule("nothing is destroyed before it's due", only_due)
    proved require kept_only_due

    only_approved = safeguards.destroys_only_approved(before, after)
    kept_only_approved =
      tx.keeps_rule("nothing is destroyed without two other people's approval", only_approved)
    proved require kept_only_approved

    nothing_held = safeguards.destroys_nothing_held(before, after)
    kept_nothing_held = tx.keeps_rule("nothing is destroyed under a hold", nothing_held)
    proved require kept_nothing_held

    with_contents = safeguards.destroys_contents_too(before, after)
    tx.guard_rule("what's inside a destroyed record is destroyed too", with_contents)

    ends_disposal = safeguards.destruction_ends_its_disposal(before, after)
    kept_ends_disposal =
      tx.keeps_rule("destroying a record ends its disposal as destroyed", ends_disposal)
    proved require kept_ends_disposal

    destroys_record = safeguards.ending_destroys_its_record(before, after)
    tx.guard_rule("a disposal ends as destroyed only if its records are", destroys_record)

    are_true = history_checks.entries_are_true(before, after)
    tx.guard_rule("each entry in the history says what its change did", are_true)

    recorded = history_checks.recorded_rows(before, after)
    are_recorded = history_checks.changes_are_recorded(before, after, recorded)
    tx.guard_rule("each row that changes has its own entry in the history", are_recorded)

    is_counted = recorded.size == after.history.size() - before.history.size()
    tx.guard_rule("the history has no gaps, and says nothing twice", is_counted)

    titles_alone = safeguards.titles_change_alone(before, after)
    kept_titles_alone = tx.keeps_rule(
      "a title changes by itself, and the history has the old and the new",
      titles_alone,
    )
    proved require kept_titles_alone

    // These never run. They're proved of every change from a valid state: the server starts on
    // one, and the first line says that it stays so. Only tests that break rules on purpose skip
    // them.
    if not tx.skips_proof {
      proved require if is_valid(before) { is_valid(after) }
      proved require if is_valid(before) { signed.open_disposals_stand(before, after) }
      proved require if is_valid(before) { signed.destroys_what_was_signed(before, after) }
      proved require if is_valid(before) { stay_put }
      proved require if is_valid(before) { proposals_match }
      proved require if is_valid(before) { are_true }
      proved require if is_valid(before) { are_recorded }

      proved require certified.entries_stay(before, after)
      proved require if is_valid(before) { certified.old_titles_are_told(before, after) }
      proof certified.telling_keeps_past_titles(before, after)
      proved require if is_valid(before) { certified.past_titles_stand(before, after) }
    }
  }
}
