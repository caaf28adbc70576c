# Retention and Disposal Authority

An HTTP service that stores an archive's catalog, and governs when its records may be destroyed. Archivists enter records, rules and events, and propose disposal of what's due. Two approvers sign off, and then an archivist carries it out, unless legal staff have placed a hold. Every action goes into a permanent history. NOTES.md has the choices that were made where SPEC.md is silent.

## Running it
Build it with `stet build`, which writes tmp/main. List the people in a file, each with a name, a role and a secret token, and start it:

```sh
for person in "ann 1" "bo 2" "cy 2" "lee 4"; do
  echo "$person $(od -An -N24 -tx1 /dev/urandom | tr -d ' \n')"
done > tokens
TOKENS=tokens tmp/main &
```

A role is the sum of a person's duties: 1 for an archivist, 2 for an approver and 4 for legal staff. Everyone who's listed can read everything, so 0 suits an auditor. Restart the server after you edit the file. `HOST`, `PORT` and `DATA` default to 127.0.0.1, 8080 and data/. It speaks plain HTTP, so put it behind a TLS proxy, and set `HOSTS` to its names.

Once it's listening, this takes a box from the catalog to its destruction:

```sh
as() { curl -s "127.0.0.1:8080$3" -X "$2" --json "$4" -H "Authorization: Bearer $(grep "^$1 " tokens | cut -d' ' -f3)"; echo; }
id() { cut -d'"' -f4; }

rule=$(as ann POST /rules '{"name":"Contracts","trigger":"contract_ended","period":{"years":7}}' | id)
box=$(as ann POST /records '{"title":"Acme contract"}' | id)
as ann PUT "/records/$box/rule" "{\"rule\":\"$rule\"}"
as ann POST "/records/$box/events" '{"trigger":"contract_ended","date":"2015-06-30"}'

disposal=$(as ann POST /disposals "{\"record\":\"$box\"}" | id)
as bo POST "/disposals/$disposal/approve"
as cy POST "/disposals/$disposal/approve"

hold=$(as lee POST /holds "{\"record\":\"$box\",\"reason\":\"Acme v. Us\"}" | id)
as ann POST "/disposals/$disposal/destroy"  # refused: held
as lee POST "/holds/$hold/lift" '{"reason":"Settled"}'
as ann POST "/disposals/$disposal/destroy"
as ann GET "/history?about=$box"
```

## Disposing of many records in one run
A run proposes each record, on or inside `within`, that could be proposed by itself now and isn't inside another of those. Each becomes an *item*: an ordinary disposal that shows its `run`, and can still be approved, ended or voided by itself.

```sh
run=$(as ann POST /runs "{\"name\":\"Spring\",\"within\":\"$collection\"}" | id)
as bo GET "/runs/$run/records"  # the list to sign
as bo POST "/runs/$run/approve"
as cy POST "/runs/$run/approve"
as ann POST "/runs/$run/destroy"  # {"done":870,"skipped":{"held":2}}
as ann GET "/runs/$run/certificate"
```

- **Proposing** stops before the run would pass 10,000 records, or the limit on open disposals. If it takes nothing, it gets 409 `nothing_to_propose`. A run shows its `record_count`, and `left_out`, the due records that it didn't take, both as at the proposal. Its `statuses` counts its items as they are now.
- **Approving, rejecting, withdrawing or destroying** a run acts on each open item that would accept that by itself. The rest stay open, and `skipped` counts them by their refusal. If all are skipped, the request gets a refusal of theirs, and if none is open, 409 `closed`.
- **The list** of a run or a disposal has a line for each record that's still open, with `record`, `title`, `path` (its containers' titles, outermost first), `disposal`, `rule`, `triggered_on`, `keep_through` and `is_held`. An item's lines come together.
- **The certificate** has a line for each record that was destroyed, with those fields as they stood then, apart from `is_held`. It adds `proposed`, `approvals` and `destroyed`. What was destroyed before there were certificates has `path` null.

Once this release has destroyed something or proposed a run, one from before there were runs won't start on the data.

## Correcting a title
An archivist can correct the title of any record that hasn't been destroyed, even one that's held or proposed. The history gains `record_retitled`, with the old title in `from` and the new in `to`. Approvers sign a list of titles, so a correction voids each open disposal on, above or within the record, approved or not. Other disposals stand, even in the same run, and sending a record its own title voids nothing. A line that's already on a certificate stays as it was.

Earlier releases didn't void on a correction, and what they left open stays open. To see whether such a disposal's titles were corrected after it was approved, look in the history about its records and their containers.

Once a title has been corrected, an earlier release won't start on the data.

## A hold that races a destruction
A hold that the server has received in full is decided before any request to destroy that arrives later, even if both wait behind a long write. So each request to destroy first lets every core read what has already reached it. That takes a few milliseconds. A core that's flooded with requests gets only about a tenth of a second to do so, and a hold that it still hasn't read by then can lose.

## When destruction is halted
If a request that can stop a destruction isn't saved, nothing is destroyed from then until the server is restarted. Those are placing a hold, withdrawing, rejecting, filing or moving a record, and changing a record's title, rule or events, whichever record they're about. Each request to destroy gets 507 `halted`, and the log says when that began. That goes for any failure that isn't the request's own fault: storage that's full or failing, short memory, or a wait that ran out. A request that's refused for its own fault, such as a bad body, an unknown record or a missing duty, halts nothing. Other requests go on as before, so holds that can be saved are still accepted.

To recover:
1. Make room, by freeing storage or raising the memory limit.
2. Find the requests that failed, in the log or by asking those who sent them. The server doesn't keep them.
3. Restart the server, and send those again before anyone asks to destroy. Any restart ends the halt, even one after a crash. To be safe, leave the archivist duty out of the tokens file until the holds are in, and have an approver reject any disposal that a correction was meant to void.

## When people are renamed or leave
An open disposal can be approved or carried out only while its proposer, and everyone who has approved it, is listed in the tokens file. Otherwise both requests get 409 `signer_unlisted`, which names those who are missing. The disposal stays open with its signatures, so it can go on if they're listed again, or be withdrawn or rejected and proposed anew. Any role and any token count as listed, and so does a spelling that differs only in case or in characters that don't show.

- **To keep a leaver's signatures good,** leave their name in the file until those disposals have closed, with role 0 and a new token that you give to nobody.
- **If a token was stolen,** remove the name, and withdraw or reject what was signed with it before you list that name again. A new token alone leaves the thief's signatures good.
- **The server only knows names.** One person who's listed under two names at once counts as two, and a name that's handed to someone else takes its signatures along.

## Routes
| Who | Route | Body or query | What it does |
|-|-|-|-|
| archivist | `POST /records` | `title`, `parent`? | Adds a record |
| archivist | `PUT /records/:id/title` | `title` | Corrects its title |
| archivist | `PUT /records/:id/parent` | `parent` | Moves it, with its contents. `DELETE` moves it to the top level |
| archivist | `POST /rules` | `name`, `trigger`, `period` of `years`, `months` and `days` | Adds a rule |
| archivist | `PUT /records/:id/rule` | `rule` | Gives a record its own rule. `DELETE` has it inherit again |
| archivist | `POST /records/:id/events` | `trigger`, `date` | Enters an event, or corrects its date |
| archivist | `DELETE /records/:id/events/:trigger` | | Retracts an event |
| archivist | `POST /disposals` | `record` | Proposes destroying a record and its contents |
| archivist | `POST /disposals/:id/withdraw` | `reason` | Ends a proposal |
| approver | `POST /disposals/:id/approve` | none | Signs off |
| approver | `POST /disposals/:id/reject` | `reason` | Ends a proposal, even an approved one |
| archivist | `POST /disposals/:id/destroy` | none | Carries it out |
| archivist | `POST /runs` | `name`, `within` | Proposes all that can be, on or inside a record |
| as on a disposal | `POST /runs/:id/approve`, `/reject`, `/withdraw`, `/destroy` | as on a disposal | Acts on the run's open items |
| legal | `POST /holds` | `record`, `reason` | Places a hold |
| legal | `POST /holds/:id/lift` | `reason` | Lifts it |
| any role | `GET /records` | `parent`? | Lists one level |
| any role | `GET /schedule` | `within`?, `due`? | Lists records at any depth. `due=false` finds what keeps a box from being proposed |
| any role | `GET /records/:id/events`, `GET /rules` | | Lists a record's own events, or the rules |
| any role | `GET /holds` | `blocking`? | Lists the holds in force, or those that block a record |
| any role | `GET /disposals` | `within`? | Lists the open disposals |
| any role | `GET /runs` | | Lists all runs |
| any role | `GET /runs/:id/records`, `/disposals/:id/records` | | Lists the records that are still open |
| any role | `GET /runs/:id/certificate`, `/disposals/:id/certificate` | | Lists the records that were destroyed |
| any role | `GET /history` | `about`? | Lists every action, or those that name a record, rule, hold, disposal or run |
| any role | `GET /records/:id`, `/rules/:id`, `/holds/:id`, `/disposals/:id`, `/runs/:id` | | Shows one |
| no token | `GET /healthz` | | Says that it's up |

A period has to give at least one of its three numbers, which may be 0. An event can't be dated before 1000-01-01, but no other mistaken date in the past is noticed.

No write takes a query parameter. Approve, destroy and each `DELETE` take no body, an empty one or `{}`. Anything else gets 400 and changes nothing, so there is no dry run.

A record shows the rule that governs it, `triggered_on`, `keep_through`, `is_due`, `is_held` and `destroyed_by`. A disposal's `status` is pending, approved, destroyed, rejected, withdrawn or voided. A list is `{"items":[…],"next":…}`, and takes `limit` (up to 500) and `from`, which is the last page's `next`. A refusal is `{"error":"held","message":"…"}`. A write that repeats an `Idempotency-Key` header within a day isn't done again. Each person may use 100,000 keys a day, and gets 429 after that.

Records nest up to 32 deep, and one move or disposal covers up to 10,000 of them, which takes up to 2 or 3 seconds. A top-level record can have up to 10,000 open disposals within it, since correcting its title, rule or event voids them all at once.

A request on a run of 10,000 items takes about a second, or about 10 with the deepest nesting and the longest texts. Proposing also looks at every record inside `within`, which took 2.5 seconds for 300,000. Other writes wait meanwhile. A request is stopped after 20 seconds of processor time, so past a million records, propose a part at a time.

A write gets 503, and nothing of it is saved, if it isn't ready to be saved 30 seconds after it arrived, counting its wait for others. A hold has 5 minutes. The store also drops a change that has taken over 10 seconds, with 503, if another is waiting for it. No request makes that happen to one on a run, though the store's own upkeep could. It can happen to a large move, disposal or voiding on a very busy machine.

The data is held in memory as well as on disk, and 300,000 records with their history took 220 MB. Once it takes 70% of the memory limit, archivists get 507 for every change, destruction included, which leaves room for holds. That's tested as a request arrives, so with a small limit, one large run can still take that room. Voiding or ending a large run can also need more than is left. Either can halt destruction, as above. Restart the server with more memory, or with a larger `STET_MEMORY` if you set that.

## What's proved, checked and tested
**Proved for every route,** including those for runs, and checked on every change as well:
- No record is destroyed unless the nearest rule's trigger has been entered and its period has run.
- No record is destroyed except under an open disposal of it or of a container, which two different people have approved, neither of them the proposer.
- No disposal is approved or carried out while its proposer, or anyone who has already approved it, is missing from the names that the server started with.
- No record is destroyed, or given another parent, while there's a hold in force on it, above it or within it.
- While a disposal is open, it covers the same records, in the same places, under the same rules and events, and no title on, above or within it changes.
- A disposal's `record_count` is right when it's proposed. It ends as destroyed only by destroying all of its records, and no others.
- No record is in two open disposals, and a proposal never takes a top-level record past 10,000 of them.
- No event is entered or corrected with a date before the year 1000.
- Records, holds in force and open disposals always agree about what's inside what.
- A hold is placed and lifted, and a disposal is proposed, approved and ended, only in the caller's own name. Neither is otherwise edited or removed.
- A run is proposed in the caller's name, and is never edited or removed. No disposal joins or leaves it afterwards.
- Every change to a record, rule, event, hold, disposal or run has an entry in the history, in the caller's name. That includes each record destroyed and each disposal voided, but what's inside a moved record has no entry of its own.
- Each entry in the history is of the right kind and about the right thing, and an item's entries name its run. No entry is edited or removed, and their numbers have no gaps.
- A title changes only with an entry in the history that has the old title and the new, and that change does nothing else but void disposals.
- The `path` on a certificate's line never changes, whatever is corrected afterwards. It's proved to have each container's title as at the destruction, going by the corrections in the history. That holds for what earlier releases destroyed, too.
- A retention rule is never edited, and a record never leaves the catalog. Once a record is destroyed, its title, its place and its own rule and events never change.

**Proved of the code that corrects a title:** it accepts any record that hasn't been destroyed, and no other, and saves the title that it's given. It changes no record's place, and never changes when any record is due or whether it's held.

**Proved of the code that acts on one item of a run:** if the item refuses, that code changes nothing. That the whole request leaves a skipped item alone, and touches no disposal outside the run, is only tested.

**Where the proofs stop:**
- A hold is in force only once it's saved, so wait for its 201. That no later request to destroy overtakes it meanwhile is only tested.
- The proofs go by the rules and dates that archivists entered. One archivist can make a record due by giving it a shorter rule or an earlier date, so approvers have to check those.
- They take the store, the server's clock and sign-in on trust. A person is a name in the tokens file, so someone who's listed under two names counts as two. That the server starts with just the names in that file, and which spellings count as one name, are only tested.
- They suppose that the saved data agrees about what's inside what, and that its history has no gaps. The server checks both as it starts, and it's proved that other data can't pass.
- They're about what's saved, and not about requests or replies. That a hold goes on the record that was asked for, say, is only tested.
- A line's path, and the rows that its other fields are read from, are proved never to change. That a certificate has one line for each record destroyed, and that the reply is put together rightly from those, is only tested.
- The rule and date in a destroyed record's entry are proved to be those that the server works out. That it works them out right is only tested, as are the reasons in the entries for lifting, rejecting and withdrawing.

**Checked on every change, and not proved.** A change that fails one of these is refused whole:
- The caller has the duty that the change takes. So only approvers sign off, only legal staff place and lift holds, and only archivists change the catalog, propose and destroy.
- A disposal is voided only by a change on, above or within it.
- A change doesn't say anything twice in the history.

**Only tested:**
- That fair requests are accepted, which refusal the others get, and what replies and lists show.
- That a held record can't be proposed or approved.
- That a write refuses a query or a body that it doesn't take, and that a new rule's period has a number.
- That sending a record its own title adds nothing to the history.
- Which records a run takes, what its counts are, and that a request on it accepts just the items that would accept it by themselves.
- What happens in races, crashes and disk faults, and when memory is short. That includes that a hold goes before a later request to destroy, and that destruction is halted when it should be.

Generated steps compare the server's refusals, records, holds, disposals, runs, lists, certificates and history with a plain model's. The scripts in test/ run the built program with the largest move, disposal, run and voiding, with its memory or its storage full, with holds that race destruction, and with a run that takes over 10 seconds. The gate leaves out slow/, where deepest_run.py takes a run to every limit at once, and every_write_waits_for_every_slow_run.py makes each request on a run slow.
