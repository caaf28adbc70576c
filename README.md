# Retention and Disposal Authority

This HTTP service stores an archive's catalog, and governs when its records may be destroyed. Archivists enter records, rules and events, and propose a *disposal* of what's due. Two approvers sign it, neither of them the proposer, and then an archivist carries it out. Legal staff can block that with a *hold* on the record, above it or within it. Every action goes into a permanent history. NOTES.md has the finer rules.

## How a record falls due
Records nest, like folders in boxes in collections. A record follows its own rule, or else the nearest one above it. A rule says how long to keep something after a *trigger*, such as seven years after `contract_ended`.

An *event* gives the date on which a trigger happened to a record. It also counts for what's inside that record, but it stops at a record that has its own rule. The period runs from the latest event that counts, and the record is due from the midnight in UTC that ends the period's last day. A record with no rule, or with no such event, is never due.

A disposal covers a record and everything inside it, so all of that has to be due. If what the approvers sign for changes, whether a title, a place, a rule or an event, the disposal is *voided*, and has to be proposed and approved again.

## A first run
A *run* disposes of many records at once. It takes each record, on or inside `within`, that could be proposed by itself now and isn't inside another of those. Each becomes an *item*, which is an ordinary disposal that can also be approved, ended or voided by itself.

Build the server with `stet build`. Then, from the project's top, start it on an empty archive in a new folder. The `umask` keeps the tokens file from other users of the machine.

```sh
server=$PWD/tmp/main address=127.0.0.1:${PORT:-8080}
cd "$(mktemp -d)"
umask 077
for person in "ann 1" "bo 2" "cy 2" "lee 4"; do
  echo "$person $(od -An -N24 -tx1 /dev/urandom | tr -d ' \n')"
done > tokens
TOKENS=tokens "$server" > server.log 2>&1 &
curl -s --retry 30 --retry-delay 1 --retry-connrefused -o /dev/null "$address/healthz"

send() {  # who, method, path and body
  awk -v who="$1" '$1 == who { print "Authorization: Bearer " $3 }' tokens |
    curl -s -H @- -X "$2" "$address$3" --json "$4"
  echo
}
id_of() { cut -d'"' -f4; }
```

ann is an archivist. She gives a collection a rule, and files three contracts in it, two of which ended long ago.

```sh
rule=$(send ann POST /rules '{"name":"Contracts","trigger":"contract_ended","period":{"years":7}}' | id_of)
collection=$(send ann POST /records '{"title":"Contracts"}' | id_of)
send ann PUT "/records/$collection/rule" "{\"rule\":\"$rule\"}"

file_contract() { send ann POST /records "{\"title\":\"$1\",\"parent\":\"$collection\"}" | id_of; }
acme=$(file_contract Acme) birch=$(file_contract Birch) cedar=$(file_contract Cedar)
send ann POST "/records/$acme/events" '{"trigger":"contract_ended","date":"2015-06-30"}'
send ann POST "/records/$birch/events" '{"trigger":"contract_ended","date":"2016-01-31"}'
```

She proposes a run, which takes Acme and Birch. The approvers bo and cy read its list and sign it. lee, in legal, holds Birch for a while, so it goes later than Acme. The certificate then lists both.

```sh
run=$(send ann POST /runs "{\"name\":\"Spring\",\"within\":\"$collection\"}" | id_of)
send bo GET "/runs/$run/records"
send bo POST "/runs/$run/approve"   # {"done":2,"skipped":{}}
send cy POST "/runs/$run/approve"   # {"done":2,"skipped":{}}

hold=$(send lee POST /holds "{\"record\":\"$birch\",\"reason\":\"Birch v. Us\"}" | id_of)
send ann POST "/runs/$run/destroy"  # {"done":1,"skipped":{"held":1}}
send lee POST "/holds/$hold/lift" '{"reason":"Settled"}'
send ann POST "/runs/$run/destroy"  # {"done":1,"skipped":{}}

send ann GET "/runs/$run/certificate"
kill $!  # This stops the server.
```

## Settings and people
`HOST`, `PORT` and `DATA` default to 127.0.0.1, 8080 and data/. The server speaks plain HTTP, so put it behind a TLS proxy, and set `HOSTS` to its names.

`TOKENS` names a file that gives each person's name, role and secret token. Restart the server after you edit it. A role is the sum of a person's duties: 1 for an archivist, 2 for an approver and 4 for legal staff. Everyone who's listed can read everything, so 0 suits an auditor.

When someone leaves, keep their name in the file until the disposals that they proposed or approved have closed, with role 0 and a token that nobody has. Otherwise those get 409 `signer_unlisted`. The server only knows names, so someone who's listed under two counts as two people, and a name that's handed on takes its signatures along.

## Routes
| Who | Route | Body or query | What it does |
|-|-|-|-|
| archivist | `POST /records` | `title`, `parent`? | Adds a record |
| archivist | `PUT /records/:id/title` | `title` | Corrects its title |
| archivist | `PUT /records/:id/parent` | `parent` | Moves it, with its contents. `DELETE` moves it to the top level |
| archivist | `POST /rules` | `name`, `trigger`, `period` of `years`, `months` and `days` | Adds a rule |
| archivist | `PUT /records/:id/rule` | `rule` | Gives a record its own rule. `DELETE` has it inherit again |
| archivist | `POST /records/:id/events` | `trigger`, `date` | Enters an event, or corrects its date |
| archivist | `DELETE /records/:id/events/:trigger` | | Retracts an event |
| archivist | `POST /disposals` | `record` | Proposes destroying a record and its contents |
| archivist | `POST /disposals/:id/withdraw` | `reason` | Ends a proposal |
| approver | `POST /disposals/:id/approve` | none | Signs off |
| approver | `POST /disposals/:id/reject` | `reason` | Ends a proposal, even an approved one |
| archivist | `POST /disposals/:id/destroy` | none | Carries it out |
| archivist | `POST /runs` | `name`, `within` | Proposes all that can be, on or inside a record |
| as on a disposal | `POST /runs/:id/approve`, `/reject`, `/withdraw`, `/destroy` | as on a disposal | Acts on the run's open items |
| legal | `POST /holds` | `record`, `reason` | Places a hold |
| legal | `POST /holds/:id/lift` | `reason` | Lifts it |
| any role | `GET /records` | `parent`? | Lists one level |
| any role | `GET /schedule` | `within`?, `due`? | Lists records at any depth. `due=false` finds what keeps a box from being proposed |
| any role | `GET /records/:id/events`, `GET /rules` | | Lists a record's own events, or the rules |
| any role | `GET /holds` | `blocking`? | Lists the holds in force, or those that block a record |
| any role | `GET /disposals` | `within`? | Lists the open disposals |
| any role | `GET /runs` | | Lists all runs |
| any role | `GET /runs/:id/records`, `/disposals/:id/records` | | Lists the records that are still open |
| any role | `GET /runs/:id/certificate`, `/disposals/:id/certificate` | | Lists the records that were destroyed |
| any role | `GET /history` | `about`? | Lists every action, or those that name a record, rule, hold, disposal or run |
| any role | `GET /records/:id`, `/rules/:id`, `/holds/:id`, `/disposals/:id`, `/runs/:id` | | Shows one |
| no token | `GET /healthz` | | Says that it's up |

A refusal is `{"error":"held","message":"…"}`. A list is `{"items":[…],"next":…}`, and takes `limit` and `from`, which is the last page's `next`. A write that repeats an `Idempotency-Key` header within a day isn't done again. A write gets 400 for a query, or for a body that it doesn't take, so there is no dry run.

A record shows its rule, `triggered_on`, `keep_through`, `is_due`, `is_held` and `destroyed_by`. A disposal's `status` is pending, approved, destroyed, rejected, withdrawn or voided. A run shows its `record_count` and the due records that it `left_out`, both as at the proposal, and its items' current `statuses`.

Each line of a list to sign or a certificate has a record's title, its `path` of containers' titles, its rule and its dates. A certificate's line adds who proposed, approved and destroyed it, and when.

## Limits
- **Sizes.** A title has at most 500 bytes, a reason 2,000, a trigger 64 and a body 65,536. A period's numbers go up to 99,999. A page has 100 items, or up to 500 if you ask. Each person may use 100,000 idempotency keys a day, and then gets 429.
- **Records** nest up to 32 deep. A move, disposal or run covers up to 10,000, and a top-level record can have up to 10,000 open disposals within it. A run stops before it would pass either limit.
- **Time.** The largest move or disposal takes 2 or 3 seconds. A request on a run of 10,000 items takes about 1, or about 10 at the deepest nesting, and other writes wait for it. Proposing a run looks at everything inside `within`, and a request is stopped after 20 seconds of processor time, so past a million records, propose a part at a time.
- **Waiting.** A write that isn't ready after 30 seconds, or a hold after 5 minutes, gets 503 and isn't saved. On a very busy machine, so can a large change that takes over 10 seconds.
- **Memory.** The data is held in memory as well as on disk, and 300,000 records took 220 MB. A run of 10,000 items could be destroyed with `STET_MEMORY` at 150 MB, and not at 100. At the deepest nesting, with the longest texts, it could at 768 MB, and not at 512. Once the data takes 70% of the limit, archivists get 507 for every change, which leaves room for holds. With a small limit, one large run can still take that room, or be too large to void or end.
- **Races.** A hold is decided before any request to destroy that arrives later. But a core that's flooded gets only about a tenth of a second to read its requests, and a hold that's still unread then can lose.

## Recovery
**If destruction is halted,** each request to destroy gets 507 `halted` until a restart, and the log says when that began. Other requests go on. It's halted when a request that can stop a destruction isn't saved, for any reason but its own fault, such as full storage, short memory or a wait that ran out. Those requests are placing a hold, withdrawing, rejecting, filing or moving a record, and changing a title, a record's rule or an event, whichever record they're about.
1. Make room, by freeing storage or raising the memory limit.
2. Find the requests that failed, in the log or by asking those who sent them. The server doesn't keep them.
3. Restart the server, and send them again before anyone asks to destroy. Any restart ends the halt, even one after a crash. To be safe, leave the archivist duty out of the tokens file until the holds are in, and have an approver reject any disposal that a correction was meant to void.

**If a token was stolen,** remove its name from the tokens file, and withdraw or reject what was signed with it before you list that name again. A new token alone leaves the thief's signatures good. Holds that it lifted don't come back, so find them in the history and place them again before anyone asks to destroy.

**If `DATA` is mistyped,** the server starts an empty archive there. Once yours exists, set `DATA_THERE=1`, so that it refuses to.

## Upgrading from an earlier release
This release opens earlier ones' data. A release from before runs won't start on it again once you've proposed a run or destroyed something, nor will one from before corrections once you've corrected a title.

- What was destroyed before there were certificates has `path` null.
- A saved event that's dated before the year 1000 still counts, and can be corrected or retracted. Entering its date again is refused.
- An earlier release corrected titles without voiding disposals, and what it left open stays open. To see whether their titles changed after an approval, look in the history about their records and containers.

## What's proved, checked and tested
**These are proved for every route,** including those for runs:
- No record is destroyed unless the nearest rule's trigger has been entered and its period has run.
- No record is destroyed except under an open disposal of it or of a container, which two different people have approved, neither of them the proposer.
- No disposal is approved or carried out while its proposer, or an earlier approver, is missing from the names that the server started with.
- No record is destroyed, or given another parent, while a hold is in force on, above or within it.
- An open disposal keeps the same records, in the same places, under the same rules and events, and no title on, above or within it changes. Its `record_count` is right, and it ends as destroyed only by destroying just its records.
- No record is in two open disposals, and no proposal takes a top-level record past 10,000 of them. Records, holds in force and open disposals agree about what's inside what.
- Holds, disposals and runs are made, approved, lifted and ended only in the caller's name, and are never otherwise edited or removed. No disposal joins or leaves a run once that's proposed.
- A rule is never edited, and no new event is dated before the year 1000. A record never leaves the catalog, and once it's destroyed, its title, its place and its own rule and events never change.
- Every change to a record, rule, event, hold, disposal or run has an entry in the history, apart from what's carried inside a moved record. The entry is in the caller's name, of the right kind and about the right thing, and an item's names its run. No entry is edited or removed, and their numbers have no gaps.
- A title changes only with an entry that has the old title and the new, and that change does nothing else but void disposals.
- A certificate's `path` has each container's title as at the destruction, going by the history, and never changes.

It's also proved that the code which corrects a title accepts just the records that haven't been destroyed, saves the title that it's given, and doesn't change where any record is, when it's due or whether it's held. The code which acts on one item of a run is proved to change nothing if the item refuses.

**The proofs take some things on trust:** the store, the clock, sign-in, and the rules and dates that archivists entered. One archivist can make a record due with a shorter rule or an earlier date, so approvers have to check those. A hold is in force only once it's saved, so wait for its 201. The proofs also suppose that the saved data agrees about what's inside what, and that its history has no gaps. The server won't start otherwise, and it's proved that its check lets no such fault through.

**These are checked on every change, and not proved.** A change that fails one is refused whole, and most of the proved rules are checked in this way too.
- The caller has the duty that the change takes.
- A disposal is voided only by a change on, above or within it.
- A change says nothing twice in the history.

**These are only tested,** since the proofs are about what's saved, and not about requests or replies:
- Fair requests are accepted and act on what they name, others get the right refusal, and replies and lists show the right things. That includes refusing a query, an unwanted body or a period with no number, and refusing to propose or approve what's held.
- A certificate has one line for each record destroyed, put together rightly from rows that are proved not to change. The server works out the right rule and date for a destroyed record's entry, which is proved to have what it worked out.
- The history has the right reasons for lifting, rejecting and withdrawing, and gains nothing when a record is sent its own title.
- A run takes the right records, and its counts are right. A request on it acts on just the items that would accept it alone, and touches no other disposal.
- The server starts with just the names in the tokens file, and counts respellings of a name as one.
- The rules hold through races, crashes, disk faults and short memory. That includes that a hold goes before a later request to destroy, and that destruction is halted when it should be.

The tests compare the server with a plain model, and the scripts in test/ and slow/ take the built program to its limits.
