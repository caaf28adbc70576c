# Notes

## What must always hold
1. Nothing is destroyed before its period has run, and a record whose trigger hasn't happened is never due.
2. Nothing is destroyed until two different people have approved, and neither of them is the proposer. Nothing is approved or destroyed while its proposer or one of its approvers is missing from the tokens file, so renaming someone never lets them sign twice.
3. Nothing is destroyed while there's a hold on it, on anything containing it or on anything inside it, however late the hold came. No request to destroy overtakes a hold that arrived before it.
4. Nothing is destroyed while memory is too short for a hold, or just because there was no room to save the request that would have stopped it.
5. What's destroyed is what the approvers signed for: the same records, in the same place, under the same rules and events. While a disposal stays open, no title on, above or within it changes.
6. Every action is in the history, a correction with the old title and the new, and nothing there is ever changed or removed.
7. Only archivists catalog, correct titles, propose and destroy, only approvers sign off, and only legal staff place and lift holds.
8. A certificate lists exactly the records destroyed under it, once each. A line never changes afterwards, so its `path` keeps the titles as they were at the destruction.
9. Nothing joins a run once it's proposed. A request on a run does nothing that would be refused on an item by itself, and is saved whole or not at all, even in a crash.
10. A correction of a title never changes when a record is due, or whether it's held.
11. No new rule lacks a number in its period, and no new event is dated before the year 1000.
12. A write with a query parameter is refused, and changes nothing. So is a `DELETE`, or a request to approve or destroy, with any body but an empty one or `{}`.

## Other rules
### Rules and events
- A folder with no event of its own is due at once if it's filed or moved into a box that's due. A later event above a record's own rule doesn't delay it.
- A period's numbers may be 0. Years and months are added first, and end on the month's last day if it's too short: a year from February 29 is kept through February 28. A period that ends after the year 9999 never runs.
- An event can't be dated after today in UTC, and no mistaken date from the year 1000 on is noticed. A record has one date for each trigger. A trigger's name has only lower-case letters, digits and underscores.

### Disposals and holds
- Moving a record voids the open disposals on, above or within it, and one on or above the place where it goes. So does filing a record inside what's proposed, or changing a title, a rule or an event on, above or within it. Other disposals stand, even in the same run.
- A disposal takes exactly two approvals. Any archivist may withdraw it or carry it out, and anyone in legal may lift any hold.
- While a signer is unlisted, a disposal stays open with its signatures, and can be withdrawn or rejected. `signer_unlisted` names those who are missing. Any role and any token count as listed.
- A held record can't be proposed or approved. Its title can be corrected, its rule can be shortened, and records can be filed or moved into it. Approvals from before a hold count again once it's lifted.
- A request to destroy waits for each hold, correction, ending or request on a run that's ahead of it. A request has arrived once all of it has reached the server, and one whose caller lacks the duty delays nothing. A hold that arrives after a request to destroy has begun is decided after it.
- A destroyed record can be read by its id, with its title, its last parent and its own events. It's left out of lists, and refuses every action.

### Runs and certificates
- A run doesn't look above `within`, so a run within one folder of a box that's wholly due takes that folder.
- A run goes through a container's contents in the order that they were first entered, and finishes each before the next. It stops at the first item that would take it past a limit, even if a later one would fit.
- A run's `left_out` counts each record whose own period has run, even if it's held, already proposed or holds something that isn't due.
- A run within a destroyed record gets 409 `destroyed`. One that takes nothing gets 409 `nothing_to_propose`, even if that's because of the limit on open disposals.
- If a request on a run skips every open item, it gets the first item's refusal. If none is open, it gets 409 `closed`.
- A line has `record`, `title`, `path` (outermost first), `disposal`, `rule`, `triggered_on` and `keep_through`. A certificate's adds `proposed`, `approvals` and `destroyed`, and an open one adds `is_held`.
- A line's `is_held` is its record's, so a line can be free while a hold on another blocks their item.
- An item's lines come together. A certificate is in the order of destruction, so new lines only ever come at its end.

### Refusals and the history
- If several refusals apply, the reply names the first of these: a missing duty, a query on a write, a body that can't be read, short memory, that destruction is halted, that the record is destroyed or the disposal closed, that a signer is unlisted, what's wrong with the request or its approvals, a hold, that it isn't due, that it's already proposed, and last that there are too many open disposals. But a move names a hold before it says that it's too large or too deep.
- The store drops a change that has taken over 10 seconds only if another is waiting for it there. No request does that to one on a run, though the store's own upkeep could.
- Short memory is tested before the record is looked up, so a correction that gets 507 `memory` halts destruction even if it would have got 404 or 409.
- The history has no reads or refused requests. A request that would change nothing, such as moving a record to where it is, succeeds, voids nothing and isn't in the history.
- A correction's entry is `record_retitled`, with the old title in `from` and the new in `to`. A run's own entry is also found by its `within`. An item's entries name its run even if it was acted on by itself.

### People
- People are told apart by their names in the tokens file, apart from case, how an accent is typed and characters that don't show. The Turkish ı counts as i, since I is the capital of both.
- The server won't start if two names in the tokens file count as one person. A role over 7 has no duties.
