# Storm Repair Material Closeout

After a typhoon, visiting line crews draw a power cooperative's materials in a hurry, and sort out the paperwork days later. This HTTP service, on Postgres, matches what each crew drew against the poles that it rebuilt. Its main job is to *close out* a crew, which means showing where every part went. It also shows what each line still needs.

NOTES.md has the rules that must always hold, and the finer ones that aren't here.

## The trade's words

- A *line* is a power line. Its repair is divided into *jobs*, or work orders, and each job has damaged *poles*.
- A *part* is one kind of material, such as a bolt. An *assembly* is a standard set of parts, and a pole's *plan* lists the assemblies that it needs. A *substitute* is a part that's approved to stand in for another.
- A crew *draws* parts from the warehouse for a job, and a storekeeper records that on an *issue slip*.
- A crew's leader makes a *build report* of the assemblies that the crew *put up* on a pole.
- A *return* hands parts back. A crew often keeps every job's stock in one truck, so it may make a *truck return*, which names no job.
- *New stock* came from the warehouse. Old parts from the damaged line are *salvaged* if they're handed in, or *reused* if they go back up.
- A manager's *write-off* relieves a crew of parts that were lost.
- Each slip or report is an *entry*, and all of a crew's paperwork is its *books*. Paperwork that's wrong is *voided*, so that it stays on record but no longer counts. The rest is *live*.
- A crew is *charged* with a job's surplus, which it drew and hasn't accounted for. A job's deficit is *unexplained*: the parts were put up, but no slip or transfer covers them.
- A *transfer* records that one job *lent* parts and another *borrowed* them. The service *proposes* transfers, and one that an engineer accepts by itself is a *single transfer*.
- A *placing* says which job some of a truck return's new stock came from. Until it has one, that stock is *unplaced*.
- A *settlement* records all of the transfers and placings that a crew needs at once. The service works out a *draft* of it, for an engineer to accept.
- A crew's *statement* shows what it hasn't accounted for. The crew is *cleared* when nothing is left open.

## Running it

Build it with `stet build`, and give it an empty database on Postgres 14 or later. It creates its own tables, and listens on `HOST` and `PORT`, or 127.0.0.1:8080. `ADMIN_TOKEN` signs in the first manager. For a trial, this starts it in the background, on a development database that the installed Postgres keeps:

```sh
stet build
export ADMIN_TOKEN=$(openssl rand -hex 16)
kit/bin/with-database tmp/main 2> server.log &
```

To use a database of your own, run `DATABASE_URL=postgres://closeout@localhost/closeout tmp/main` in place of the last line. Any number of copies can share the database. Stop those of an older build first, since they may not take the same locks.

## An example: closing out a crew

A crew draws ten bolts for job 1. It puts up four on job 1 and two on job 2, and hands back the other four from its truck, along with five old ones. Run this in the same shell, once the server prints `ready 8080`. It needs curl and jq, and the ids in it assume an empty database.

```sh
call() { curl -sS "127.0.0.1:8080$2" -H "Authorization: Bearer $1" ${3:+--json "$3"}; echo; }
account() { call $ADMIN_TOKEN /accounts "$1" | jq -r .token; }

# A manager adds the crew and the accounts.
call $ADMIN_TOKEN /crews '{"name":"Alpha","cooperative":"BOHECO I"}'
ENGINEER=$(account '{"name":"Ely","role":"engineer"}')
KEEPER=$(account '{"name":"Sol","role":"storekeeper"}')
LEADER=$(account '{"name":"Lito","role":"crew_leader","crew_id":1}')

# An engineer lists the damage.
call $ENGINEER /parts '{"code":"BOLT","name":"Machine bolt, 5/8 x 10 in","unit":"pc"}'
call $ENGINEER /assemblies '{"code":"A1","name":"Single-phase tangent","parts":{"BOLT":2}}'
call $ENGINEER /lines '{"name":"Feeder 3"}'
call $ENGINEER /lines/1/jobs '{"number":"WO-1"}'
call $ENGINEER /lines/1/jobs '{"number":"WO-2"}'
call $ENGINEER /jobs/1/poles '{"tag":"P-16","assemblies":{"A1":2}}'
call $ENGINEER /jobs/2/poles '{"tag":"P-17","assemblies":{"A1":1}}'
call $ENGINEER /lines/1/needs | jq '.parts[0].to_draw'
# 6

# The paperwork comes in. The return names no job, so it's a truck return.
call $KEEPER /crews/1/issues '{"slip":"MCT-1","job_id":1,"at":"2026-11-20T07:00:00+08:00","parts":{"BOLT":10}}'
call $LEADER /crews/1/builds '{"pole_id":1,"at":"2026-11-20T10:00:00+08:00","assemblies":{"A1":2}}'
call $LEADER /crews/1/builds '{"pole_id":2,"at":"2026-11-20T15:00:00+08:00","assemblies":{"A1":1}}'
call $KEEPER /crews/1/returns '{"slip":"MRT-1","at":"2026-11-21T09:00:00+08:00","new":{"BOLT":4},"salvaged":{"BOLT":5}}'

# Job 1 has six bolts over, job 2 is two short, and four came back on no job.
call $LEADER /crews/1/statement | jq -c .unaccounted
# [{"part":"BOLT","charged":6,"unexplained":2,"proposed":2,"unplaced":4}]

# The draft transfers two bolts to job 2, and places the truck return on job 1.
DRAFT=$(call $ENGINEER /crews/1/draft-settlement)
echo "$DRAFT" | jq -c '(.transfers[] | {quantity, from_job_id, to_job_id}), .placings[]'
# {"quantity":2,"from_job_id":1,"to_job_id":2}
# {"return_id":4,"job_id":1,"part":"BOLT","quantity":4}

# The engineer accepts it, which clears the crew.
call $ENGINEER /crews/1/settlements "$(echo "$DRAFT" | jq -c '{version}')"
call $LEADER /crews/1/statement | jq .is_cleared
# true
```

## The API

Requests carry a bearer token and JSON. `parts`, `new`, `salvaged` and `reused` map a part's code to a quantity, and `assemblies` maps an assembly's code to a count. `at` is when it happened, in RFC 3339. A member with a `?` may be left out. "The office" is every role but crew leaders.

A list comes as `{items, next}`, with up to 100 items, or a smaller `?limit=`. Pass `next` as `?after=` for the following page. A refusal is `{error, code?, field?}`, with 400 for a bad request and 409 for one that the books don't allow. Send an `Idempotency-Key` header to retry a write safely.

| Write | Who | Body |
|-|-|-|
| `POST /accounts` | manager | `name`, `role` (`manager`, `engineer`, `storekeeper` or `crew_leader`), and a leader's `crew_id`. The reply has the token |
| `POST`, `DELETE /accounts/:id/token` | manager | None. Replaces or revokes the token. The admin's gets 409, since it's a setting |
| `POST /crews` | manager | `name`, `cooperative` |
| `POST /parts` | engineer | `code`, `name`, `unit` |
| `PUT`, `DELETE /parts/:part/substitutes/:substitute` | engineer | None. Approves or withdraws a substitute |
| `POST /assemblies` | engineer | `code`, `name`, `parts` |
| `POST /lines` | engineer | `name` |
| `POST /lines/:id/jobs` | engineer | `number` |
| `POST /jobs/:id/poles` | engineer | `tag`, `assemblies` |
| `PUT /poles/:id/assemblies` | engineer | `assemblies` |
| `POST /crews/:id/issues` | storekeeper | `slip`, `job_id`, `at`, `parts` |
| `POST /crews/:id/returns` | storekeeper | `slip`, `job_id?`, `at`, `new?`, `salvaged?`. With no job, it's a truck return |
| `POST /crews/:id/builds` | its leader, or an engineer | `pole_id`, `at`, `assemblies`, `reused?`, and `substitutions?`, a list of `{part, substitute, quantity}` |
| `POST /crews/:id/write-offs` | manager | `slip`, `job_id`, `at`, `parts`, `reason` |
| `POST /crews/:id/transfers` | engineer | A proposal's `part`, `quantity`, `issue_id` and `build_id` |
| `POST /crews/:id/settlements` | engineer | A draft's `version` |
| `POST /crews/:id/entries/:id/correct-time` | storekeeper | An issue slip's new `at`, and a `reason` |
| `POST /crews/:id/entries/:id/void` | whoever may record that kind of entry | `reason` |
| `POST /crews/:id/transfers/:id/void`, `/crews/:id/settlements/:id/void` | engineer | `reason` |

| Read, with `GET` | Who | Shows |
|-|-|-|
| `/crews/:id/statement` | its leader, or the office | Whether the crew `is_cleared`, each part that's `unaccounted`, its `doubtful_returns`, and the `accounts` of every part on every job |
| `/crews/:id/proposals` | the same | The transfers that would explain its deficits |
| `/crews/:id/entries`, `/crews/:id/entries/:id`, `/crews/:id/transfers` | the same | Its slips, reports and transfers, void ones too. An entry by itself has its lines and its `corrections` |
| `/crews/:id/draft-settlement` | the same | A `version`, the `transfers` and `placings` that would settle it, and what the statement's `unaccounted` and `is_cleared` would then be. Also its `blocking_transfers` |
| `/crews/:id/settlements`, `/crews/:id/settlements/:id` | the same | Its settlements, void ones too. One by itself has its `transfers` and `placings` |
| `/lines/:id/needs` | the office | The poles and assemblies left, and for each part what's `needed`, `with_crews`, `to_draw` and `unexplained` |
| `/parts`, `/assemblies`, `/lines`, `/lines/:id/jobs`, `/jobs/:id/poles` | everyone | The catalog, the plan and what's built |
| `/crews` | everyone | Every crew, or for a leader their own |
| `/accounts` | manager | The accounts |
| `/healthz` | no token needed | That it's up |

### 1. Listing the crews and the damage

Case and extra spaces are ignored when the names of crews, cooperatives and lines, or units, are compared. So "alpha " gets 409 `already_exists` if its cooperative has an "Alpha", as does a second line of one name, and a part in "Pc" can stand in for one in "pc".

### 2. Seeing what to draw

In a line's needs, `with_crews` is what's charged on the line's jobs, less what's proposed for transfer from them, and `to_draw` is the rest of what's `needed`. The needs count live settlements and ignore drafts. So `with_crews` includes unplaced stock, although that's back in the warehouse, and `to_draw` may be too low until it's placed.

Their `unexplained` is what's unexplained on the line's jobs, over all crews, less what's proposed for transfer to them. `to_draw` may be too low by that many too, since they may be parts that another crew is still taken to hold.

### 3. Taking returns and write-offs

A job's return of new stock, or a write-off, can't be for more than the crew is now charged with on that job.

Whatever a return lists as new, beyond what the crew had in hand at the time over all its jobs, is *doubtful*, since it may be salvage. A return that would make more of a part doubtful, on itself or on another return, gets 409 `not_in_hand`.

A truck return is limited only by what was in hand. Its salvage shows in an account with no `job_id`. Its new stock is `unplaced`, and stays charged, until a settlement places it on jobs.

A part's *shortfall* is what its reports and truck returns can't find among the crew's slips (NOTES.md says just how). While the statement shows any of a part unplaced, a write-off that would raise its shortfall gets 409 `already_returned`, with a field such as `parts.BOLT`. Write-offs that are already on record stand.

Any other refusal, of any of a slip's parts, comes before `not_in_hand` or `already_returned`.

### 4. Reading the statement

A crew is cleared when nothing is `charged` or `unexplained` on any of its jobs, nothing is `unplaced`, and none of its returns is doubtful, however old. Nothing is locked then, so late paperwork can reopen it.

A late report, a write-off, a void or a correction is never refused for making a recorded return doubtful. `doubtful_returns` lists such returns as `{entry_id, part, quantity}`, by entry and then part.

### 5. Putting mistakes right

To put right a doubtful return, or any other mistake, correct the issue slip's time, or void whichever paper was wrong and enter it again.

A *correction* changes only an issue slip's time, and the slip is then shown and counted at the new time everywhere, even in a void settlement. Its `corrections` lists each `{from, to, reason, recorded_by, recorded_at}`, oldest first. Any other kind of entry gets 409 `not_an_issue`, a void slip gets 409 `already_void`, and a time that's in the future or unchanged gets 400. An earlier time is otherwise always taken. A later one gets 409 `in_use` just if one of the slip's live transfers would no longer be drawn before its report, or if its job's returns, write-offs and placings would no longer be covered by what it had drawn by then and not lent.

### 6. Settling

An engineer can accept proposals one at a time, but a settlement does it all at once, and also lets a job both lend and borrow. The engineer reads the draft and sends back its `version`. That gets 409 `books_changed` if anything in the crew's books, even a settlement, was recorded, corrected or voided since, or else `nothing_to_settle` if the draft is empty and the crew has no live settlement.

A settlement's transfers are listed among the crew's, with `settlement_id`. A placing is `{return_id, job_id, part, quantity}`, and counts as returned on that job at the return's time.

A single transfer can keep a draft from clearing its crew, by taking a slip that an earlier pole or truck return needs. If a part's shortfall would be lower with all of its live single transfers void, `blocking_transfers` lists all of their ids, even harmless ones, in ascending order. The engineer decides whether to void them and read a new draft.

### 7. After settling

After late paperwork, accept a new draft. It's worked out as if the live settlement were void, and replaces it even if it's empty.

The settlement itself can always be voided. Voiding one of its transfers alone gets 409 `in_use`, as does voiding an entry that it names, or a slip that its placings need.

## What the books take on trust

- A proposal or a draft may lend parts that an unplaced truck return brought back.
- A leader's reports are trusted. A leader may report any pole, and void an engineer's report for their crew.
- A pole that's listed on two jobs counts as two.
- A slip's time may be any past time, and a correction needs no second signature.

## What's proved, and what's tested

### Proved

These hold of the functions that do the sums, for whatever paperwork they're given, whenever they return an answer.

- **Balances.** For each crew, job and part, issued + transferred in = installed + returned + transferred out + written off + charged. What's charged is exactly the new stock that's left over, what's unexplained is exactly the shortfall, and each other figure totals the paperwork of its own kind, except that `installed` leaves out what's unexplained. A line of salvaged or reused parts changes only those two counts.
- **Returns and write-offs.** A job's account allows one exactly when the crew is charged with that many on that job, and the job would never have given up more than it had drawn by then and not lent.
- **Corrections.** Changing an entry's time changes no figure in a job's balance, so neither what it was issued nor what it's charged with. Making a slip earlier never leaves a job's returns and write-offs uncovered. A correction can still change what's proposed or doubtful, and so whether the crew is cleared.
- **Doubtful returns.** None is found for a part exactly when the crew had in hand all of it that it returned as new, in whatever order the paperwork is given. The paperwork is sorted by time, with issues first and returns last at one moment, and going through it finds just the doubtful returns, with their quantities. While none is doubtful, a new return is refused for that part exactly when it would make one so.
- **Single transfers.** One that's proposed or allowed goes from an issue to a later install, of the same part, by the same crew, on another job. It moves no more than the lending job has over, the other job is short, the slip has left to lend, or the report has left to explain. It takes no parts that the lending job's returns and write-offs need, and never leaves that job shorter than it already was at its worst. All of the proposals together keep these limits too. A settlement's transfers have their own rules, below.
- **Proposals.** Each one moves at least one part, and could be accepted in full. A plain match isn't missed: if one job has had 5 over ever since noon, and another is 5 short for poles that it built after noon, then the proposals take at least 5 from the first or bring at least 5 to the second. That they're the best overall is only tested. The proof assumes two things that the database keeps: a slip or a report has one line for each part and kind, and nothing went back before it was drawn.
- **Placings.** Each job gets just what's placed on it from a truck return, as a return at that time, and the rest stays unplaced. Placing never changes whether the crew had in hand all that it returned.
- **Build reports.** Assemblies expand to exactly their parts. Substitutions are allowed exactly when each is among the approvals and they replace no more than the assemblies call for, and they swap one for one. Reused parts are allowed exactly when that many were put up, and come off the new stock.
- **Statements.** A crew is cleared exactly when no job has any part over or short, nothing is unplaced, and it had in hand all that it returned as new. Each part that's over, short or unplaced is listed with its totals, in which one job's surplus never offsets another's deficit. "Over" and "short" go by a job's totals, whatever their times, so a cleared crew may have a pole that was built before its job's parts were drawn.
- **A line's needs.** Each part that's needed is listed once, and `to_draw` is what's needed less what crews are taken to hold, or else zero. A crew is taken to hold what it's charged with on the line's jobs, less what's proposed for transfer from them. Its `unexplained` is what those jobs are short, less what's proposed for transfer to them. Neither is ever negative. Drawing `to_draw` may not finish the line, since charged parts may be lost, back in the warehouse, or on another crew's poles.

The proofs stop at those functions. None is about a route, a SQL statement or the stored rows.

### Checked on every draft

The search for a draft isn't proved. Its answer is checked on every call, and one that failed would get 500 and record nothing. The check is proved to pass only a draft that keeps the rules below. They compare it with the crew's books as if any live settlement were void, so a draft that replaces one can leave more open than before. Read its `unaccounted` before accepting it.

- Each transfer goes from one of the crew's slips to a later report of the same part, on another job. With those that it has already, no slip lends more than it issued, and no report borrows more than it put up.
- Afterward no job has more charged or unexplained, none is shorter at any moment than it was at its worst, and each job's returns, placings and write-offs are covered by what it had drawn by then and not lent.

### Checked by the database

These are checked before each commit, and aren't proved. A write that would break one is rolled back, whichever route made it.

- A slip or a report is entered once, and no more is built than planned.
- A transfer's issue and report are one crew's, on two jobs, and in that order, which a correction can't change while the transfer is live. Live transfers take no more of a part than their slip issued, and bring no more than their report put up.
- A settlement places no more than a truck return lists as new.
- No live transfer or placing names a void entry.
- A crew has at most one live settlement. It can't be voided without its transfers, nor they without it.
- At no moment have a crew's returns, placings, write-offs and transfers from a job come to more than it had drawn for that job. This one and the check on a corrected slip's transfers lock the crew's row, so they hold against writes that overlap at read committed, which the server always uses.
- Recorded paperwork is never edited or deleted, apart from being marked void, or a live issue slip's time being changed. That needs a correction on record from the old time to the new, which is never edited or deleted either.

The database doesn't check that a substitute was approved, or that a return or a transfer is within a job's surplus. A withdrawn approval, a late report or a voided issue can make those false afterward, so each is left to its handler. So are whether a return was in hand, and whether a name is taken in another spelling. Nor does the database stop a line from being added to an old entry or settlement, or to the wrong kind of entry, though no route does either.

### Only tested

- Loading the right rows for the proved functions, and acting on their answers. That includes leaving out what's void, counting the poles and assemblies that are left, adding up over crews, and a reply's `accounts`, `proposed` and `substitutes_with_crews`. src/main.tests compares every statement, proposal and line's needs with a plain model after each step, for two crews, four parts, three jobs and two lines, across substitutes, reused parts, changed plans, truck returns, settlements, corrections, voids and crashes.
- That a draft always passes its check, leaves no more unexplained than the proposals would and no more open than the shortfall, and keeps to the proposals where they do as well. The model judges the drafts of 5,000 random books. Also which transfers are listed as blocking, that once those are void one settlement clears a crew that drew every part before using it and handed back the rest, and that the order of the rows doesn't change a draft.
- That a settlement is recorded as drafted and only while its `version` is current, and whole or not at all when the server or the network fails. Also that accepting a draft which says `is_cleared` leaves the crew cleared.
- Which corrections are refused, that a refused one changes no row, and that one which is taken changes only the slip's time, says who made it and why, and outdates a draft.
- Which returns are refused once one of that part is doubtful, which refusal comes first, and gathering every part's doubtful returns into one ordered list, with one row for a return that's placed on several jobs. The model covers these too, on a crew that keeps running out of stock.
- Which write-offs get `already_returned`. The model covers this too.
- That names and units match across case and spaces, even in a race, and that pairs which were already on record keep working.
- That proposals can all be accepted, in either order, that they never lend a part that its own job had used, and that no transfer that would help is missed. Also that a transfer only goes to a pole that its own job's stock didn't cover, and that no other run of allowed transfers explains more than the proposals.
- Who may see and do what. One test gives a crew two different sets of books, and finds no difference in any reply to another crew's leader. A leader can still see how much of each pole is built, and can tell from the gaps in ids how many entries, transfers and settlements other crews have.
- That a token ends when it's replaced or revoked. A request that had already begun can still be saved for a few seconds afterward.
- That void paperwork is never loaded for a sum, so it can't use up a request's memory.
- That lists come in pages, and the limits on a body, a code and a name.
- Requests that race or are retried, and that a large crew can be settled while other crews' paperwork of every kind is taken.

## Limits and timings

A request's body is at most 64 KiB. A list in one has at most 200 parts, of up to 1,000,000 each, or 200 substitutions, or 50 assemblies, of up to 1,000 each. Quantities are whole numbers of a part's unit. A name has up to 100 characters, and a reason 1,000. Codes, job numbers, pole tags and slip numbers are 1 to 40 capital letters, digits, dashes or dots, and begin with a letter or a digit.

The rest were measured on four cores, with the scripts in test/, two of which need psql.

One crew's books are summed in one request. With 300,000 lines that aren't void, test/long_books.py got an answer from every route, whether a third of them were truck returns, job returns or write-offs. Statements, proposals and lines' needs took under 1 s, and drafts, returns, write-offs, corrections and voids of slips under 2.5 s. At 450,000 lines a line's needs can get 500, for want of CPU time, and at 600,000 drafts do.

A settlement is promised only within these limits. It has to be recorded within a request's 30 s. Otherwise it gets 503, and the crew's list of settlements shows whether it was recorded. A settlement may need a transfer for each part of each pole, and a placing for each part of each truck return. So the limit is about 100,000 transfers, or 3,300 poles of 30 borrowed parts.

| A settlement of | Drafting | Recording | Voiding |
|-|-|-|-|
| 6,800 transfers (test/one_truck.py) | 0.1 s | up to 2 s, even to replace one | 0.7 s |
| 18,000 transfers (test/busy_warehouse.py) | 0.3 s | up to 5.5 s, even to replace one | 2 s |
| 60,000 transfers | 0.4 s | up to 17 s, even to replace one | 6 s |
| 100,000 transfers | 1.4 s | 24 s | 9 s |
| 30,000 placings (test/many_returns.py) | 0.4 s | 3.6 s | |
| 100,000 placings | 1.9 s | 11 s | under 0.2 s |

Other crews' paperwork is taken meanwhile, though it may wait while the database checks the settlement's commit. That took up to 0.8 s at 18,000 transfers, and 2.6 s at 60,000.

After 1,200 returns of 30 parts (108,000 lines), a return, a write-off, a correction or a void of a slip took under 0.5 s. test/typhoon.py runs 800 poles from eight clients at once, and then the largest requests. With `POLES=300`, which makes 9,600 poles, its slowest request took 0.7 s. A slip's corrections aren't paged, and 5,000 with the longest reasons read back in 0.1 s.
