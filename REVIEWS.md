# Reviews

## 2027-01-07, at d4a5f3f
### What I tried
All of this was on the built server, with 4 cores.
- 42,000 random requests against a model written from NOTES.md, with kills and restarts, and lists read in small pages. Refusals, due dates, holds, runs, lists and certificates all agreed.
- Odd titles, dates, periods, bodies and queries, the last day of a period, a stranger, and repeated idempotency keys across a restart.
- The deepest runs, a catalog of 300,000 records, kills during a run's destruction, and holds that race with destruction.
- A data file cut short, a second server on the same data, a limit on file size, and memory limits of 48 to 128 MB.

### Bugs
**1. A record is destroyed by a request that arrives after a hold on it, if both wait behind a long write.**
- Input: a run has three items, one due folder each, and bo and cy have approved it. Another collection has 10,001 due folders. Each of these requests goes on a new connection:

  | At | Who | Request |
  |-|-|-|
  | 0 s | ann | `POST /runs` within the other collection, which takes about 0.7 s |
  | 0.10, 0.11 and 0.12 s | lee | `POST /holds`, on each of the three folders |
  | 0.45 s | another archivist | `POST /runs/:id/destroy`, on the approved run |

- Right answer: each hold gets 201, and the destruction gets 409 `held`. All three holds reached the server before anyone asked to destroy. SPEC.md says that a hold blocks destruction "even if the hold arrives after both approvals", and NOTES.md's rule 3 says "however late the hold came".
- What it did: in 7 of 10 tries, two of the holds got 409 `destroyed`, and the destruction got 200 `{"done":2,"skipped":{"held":1}}`. The history has no sign of the holds that lost.
- With two holds, one lost in 4 of 10 tries. It also happens with `POST /disposals/:id/destroy`, where holds sent 2 s ahead lost while a deep run was being destroyed. I never saw it with a single hold waiting, or with `STET_CORES=1`. No hold that got 201 was ever ignored.

**2. A run that's within the limits is thrown away after 10 s, and not 20, if anyone else writes meanwhile.**
- Input: 31 nested containers, with a seven-year rule and an event in 2001 on the outermost, and 10,001 records in the innermost. ann sends `POST /runs` within the outermost. Meanwhile, lee places a hold on an unrelated record, and an archivist asks to destroy that one.
- Right answer: 201. README.md says that such a run takes about 10 s, that "other writes wait meanwhile", and that "a request is stopped after 20 seconds".
- What it did: proposing took 6 to 10 s. In the 6 of 35 tries where it went past 10 s, it got 503 `unavailable`, "it can't be done now", and the log said that "it took more than 10 s and other writers that were waiting went first". Nothing was saved, and later tries worked.

### For the owner to decide
I saw each of these happen. All but the last follow from README.md or NOTES.md.
- **Approvers can sign for one title, and the certificate show another.** After both approvals, ann changed a folder from "New" to "Deeds" and destroyed its box. The disposal's own history doesn't show the correction. This is NOTES.md's open question.
- **One archivist can make any record due.** A contract that ended on 2026-12-01, under a seven-year rule, was due at once when given a rule of 0 days, or the mistyped date 1026-12-01. Both worked while it was held. Only the approvers stand in the way after that.
- **A new folder is due as soon as it's filed in a box that's due,** though nothing has happened to the folder itself.
- **A later event on a box doesn't delay a folder that has its own rule,** even if that's the very same rule as the box's.
- **One person with both duties can lift a colleague's hold and destroy the record at once,** on approvals from before the hold.
- **A renamed approver can sign twice if the old name stays listed.** bo approved, and was then listed as bob, with bo kept at role 0 as README.md advises for a leaver. bob gave the second approval, and the record was destroyed.
- **A data file that's cut short after a crash can lose a hold.** With the last write cut off, the server logged that and started, and the held record could be destroyed. After a clean stop, it refuses to start on such a file.

## 2027-01-07, second review, at a840f37
### What I tried
All of this was on the built server, with 4 cores, and away from what the first review covered. I didn't retry its two bugs.
- Data from three earlier releases, opened by this one and by the older one again, after clean stops and kills.
- A data folder or file that's replaced or removed while in use, a missing file, a linked folder, and a flipped bit at 153 places. No saved change was lost without warning.
- 26 odd tokens files, odd HTTP on a request to destroy, odd ids and cursors, keys that are reused or sent at once, SIGTERM during a run's destruction, and README.md's examples.
- Moving, rejecting and voiding about 10,000 items at the deepest nesting, the largest pages, and 60,000 holds.
- Which requests fail first as storage or memory runs short, with slow clients and wrong tokens meanwhile.

### Bugs
**1. When storage is nearly full, a hold is refused and the record can still be destroyed.**
- Input: start the server under bash's `ulimit -f 2048`. A due folder's disposal has both approvals. lee places holds on another record, each with a reason of 2,000 bytes, until one gets 507. lee then sends such a hold on the folder. After its reply, ann sends `POST /disposals/:id/destroy`.
- Right answer: the hold is saved, or else the destruction is refused too. SPEC.md says that a hold blocks destruction "even if the hold arrives after both approvals". The same thing for memory was mended as a bug, and is now NOTES.md's rule 7.
- What it did: the hold got 507 `full`, and the destruction got 200. The folder was still destroyed after a restart, and the history has no sign of the hold.
- It depends on how many bytes are left. Over the ten limits from 2048 to 2057, it happened 8 times with reasons of 2,000 bytes, 5 times with 500, 4 times with 300, and never with 100. In the other tries, both requests got 507. I couldn't try a disk that was really full.

**2. Below 70% of memory, a mistaken event can't be corrected under a large run, though its records can still be destroyed.**
- Input: `STET_MEMORY=128M`. A box has a seven-year rule, an event on 2001-01-01 and 10,001 folders. ann proposes a run within it, and bo and cy approve. She files 20,000 records with 500-byte titles in another collection. Then she corrects the box's event to 2026-01-01, and another archivist destroys one of the run's items.
- Right answer: the correction gets 200 and voids the items, so the destruction gets 409 `closed`. README.md allows 10,000 open disposals "since correcting its rule or event voids them all at once". If memory is too short for that, it says that archivists get 507 "for every change, destruction included".
- What it did: the correction got 500 `unsure` in each of three tries, and so did retracting the event, withdrawing the run and rejecting it. Filing a record still got 201. The item's destruction got 200, six years before its true period ends.
- It also happened at 256M with 80,000 other records, and at 512M with 130,000 and the folders 32 deep, where the refusal was 507 `over_memory`. The correction worked at 256M with 60,000, and at 512M with 200,000 and no deep nesting.

### For the owner to decide
I saw each of these happen.
- **README.md's commands leave the tokens file readable by every user of the machine,** under the usual umask of 022, and the server doesn't warn. Whoever reads it can propose, give both approvals and destroy. The data itself is private.
- **Nothing about a folder shows that its box is approved for destruction.** The folder's record and history don't say, and `GET /disposals?within=` the folder is empty. Legal staff who check a disputed folder have to look at each container as well.
- **Removing a stolen legal token doesn't bring back the holds that it lifted.** A hold was lifted, its lifter was removed from the tokens file, and the record was then destroyed. README.md's advice on stolen tokens covers only signatures.
- **A repeat of a destruction that succeeded gets 507 once memory is short,** though it has the same `Idempotency-Key`. A caller who lost the first reply could think that the record is still kept.
- **`GET /healthz` says ok while no hold can be saved.** With the data folder replaced or removed, holds got 503, and it still gave 200.
- **A mistyped `DATA` starts an empty archive,** with a new history. `DATA_THERE=1` is the library's guard against that, and README.md doesn't mention it.
