# Reviews

## 2027-01-08, at 8ea0019

Two bugs, both about settling a large crew. I found no wrong sum and no lost data.

### Bugs, worst first

**1. A large crew can't be settled while another crew's paperwork is being entered.**

- Input: on an empty database, add an assembly of 30 parts, one of each. Crew A draws 600 of each on one slip for job 1, and then reports 600 poles of that assembly on job 2. An engineer reads A's draft and sends its `version` to `POST /crews/A/settlements`. Meanwhile a storekeeper enters one issue slip, for one bolt, every two seconds for crew B, on another line's job.
- Right answer: 201 in a few seconds, as it is when nobody else writes (4 to 7 s). A's books didn't change, and NOTES.md's rule 13 says that one settlement clears it. Other crews' paperwork comes in all through a closeout.
- What it did: 503 after 30 s, six times out of six (two of them with a slip every second). Nothing was recorded, and A stayed uncleared. All of B's slips were taken.
- At 300 poles, the size that README.md times, the first settlement was taken. Replacing it got 503 five times out of five, against 3.4 s with nobody else writing. Another crew's build reports, one a second, did the same to a crew of 600 poles on 200 jobs.

**2. A crew with very many truck returns gets no draft.** Few crews would have this many.

- Input: with the same assembly and one job, repeat 1,000 times, a minute apart: draw 2 of each part, report one pole, and make a truck return of 1 of each as new. Then `GET /crews/:id/draft-settlement`.
- Right answer: a draft that clears the crew (rule 13). These books have 90,000 lines, and README.md says that requests run out of time from about 300,000, and that drafts have four times as long.
- What it did: 500, "this needs more CPU time than a request's limit of 1000 ms", four times out of four. The statement still reads. With 750 rounds the draft took 1 s, and accepting it 14 s.

### For the owner to decide

I saw each of these. README.md or NOTES.md allows them, but they could hurt. Quantities are of one part, on one day.

1. **Should parts that came back on a truck return be written off too?** Draw 5 on job 1 at 07:00, and make a truck return of 5 at 10:00. A write-off of 5 at 11:00 is taken, so the same 5 are both in the warehouse and lost. The crew stays open with 5 unplaced, and settling gets `nothing_to_settle`.
2. **Should a slip that's later than a pole clear it?** Put up 4 on job 1 at 07:00, and draw 4 on job 1 at 09:00. The crew is cleared, though those 4 can't be on that pole. This is behind NOTES.md's open question too: draw 4 on job 1 at 07:00 and at 10:00, put up 4 on job 2 at 09:00 and on job 1 at 11:00, settle, and correct the second slip to 12:00. The statement says cleared, while the draft for the same books shows 4 charged and 4 unexplained. Accepting a draft in such a state can reopen the crew.
3. **Should `to_draw` count on parts that no crew holds?** With 5 drawn, 5 back on an unplaced truck return and 5 still needed, it's 0, and nothing in the reply warns of it. It's also 0 when one crew drew 4 and another put them up, though `unexplained` then shows 4.
4. **Should a correction have a limit, or a second signature?** Draw 5 at 07:00, put up 5 at 09:00, and draw 5 at 19:00. A new return of 5 at 10:00 gets `not_in_hand`. The same storekeeper can move the second slip to any earlier time, even the year 0026, and the return is then taken and clears the crew. Only the slip itself shows that it was corrected.
5. **Should an empty draft replace a live settlement?** Draw 4 on job 1 at 07:00, put up 4 on job 2 at 09:00, and settle. Then enter 4 drawn on job 2 at 08:00, and 4 put up on job 1 at 10:00. The draft says `is_cleared`, but accepting it gets `nothing_to_settle`, and the crew stays open. Nothing tells the engineer to void the settlement.

### What I tried that held

- 600 random crews of 60 steps each over HTTP, against a separate model written from NOTES.md: slips, reports, both kinds of return, write-offs, corrections, transfers, settlements and voids, with many ties in time. Statuses, balances, doubtful returns and clearing all agreed, and every draft was answered.
- 150 races of eight writes on one slip: two corrections, a void, a return, a write-off, a transfer and two settlements.
- Strangers and another crew's leader, repeated idempotency keys, and a restart.
- Odd times (leap seconds, fractions of a microsecond, years before 1), odd text, unknown and repeated fields, and bad paging.
- A line that 80 crews worked on, with 24,000 poles of 30 parts in their books. Its needs took under 4 s.

## 2027-01-08, at f1ce88a

A second look at the same code, where the first didn't look. One minor bug, and again no wrong sum and no lost data. The two bugs above are still open.

### Bug

**1. A crew with very many returns on one job can't have a slip corrected or voided, or parts written off.** Few crews would have this many. Unlike bug 2 above, it needs no draft and no truck return.

- Input: with an assembly of 30 parts, one of each, draw 100 of each on one job. Then make 1,200 rounds on that job, a minute between papers: draw 2 of each, report one pole, and return 1 of each as new. I entered the reports last. Draw 1 more of each. Now correct the first slip to an earlier time, write off 1 of each, or void the last slip.
- Right answer: 204, 201 and 204. An earlier time is always allowed, and over 100 of each are charged. These books have 108,000 lines, and README.md says that corrections and write-offs run out of time from about 300,000.
- What it did: 500, "this needs more CPU time than a request's limit of 250 ms", four times out of four for each. The slips were unchanged, and the statement still reads.
- It also happens at 700 rounds (63,000 lines) if they're truck returns. All three requests work until the crew's draft is accepted, and then get 500 every time. They worked at 700 rounds of job returns, and at 4,000 poles with 200 returns.

### For the owner to decide

I saw each of these, and NOTES.md allows them. Quantities are of one part, on one day.

1. **Should a proposal lend parts that had already come back on a truck return?** Draw 5 on job 1 at 07:00, make a truck return of 5 at 08:00, draw 5 on job 3 at 09:00, and put up 5 on job 2 at 10:00. The draft rightly lends job 3's, and clears the crew. But the proposal lends job 1's, which were in the warehouse by then. Once that's accepted, this honest crew has 5 charged and 5 unplaced, and settling gets `nothing_to_settle`. If the line needs 5 more, `to_draw` is 0. Voiding the transfer and settling clears the crew, but nothing says to. Without job 3's slip, the draft too explains the pole with the returned parts.
2. **Should a leader be able to void an engineer's report?** Draw 5, and have an engineer report 5 put up, 3 of them reused, so that 3 are charged. The crew's leader voids that, and reports the pole again with none reused. The crew is cleared with 3 new parts in its truck, and its statement shows no sign of it. Only its entries do.
3. **Should a leader be able to report any pole, with nobody confirming it?** Crews A and B each draw 5 on one job, and B builds its only pole. A's leader reports that pole first, and A is cleared. B's report gets `more_than_planned`, and B stays charged. Neither the refusal nor the list of poles says who reported it, so the office has to search each crew's entries.
4. **Should one line have the same pole tag on two jobs?** List P-17 on both, and draw and report 5 for each, with the same crew and times. Both are taken, the line counts two poles, and the crew is cleared of 10. If it's one pole, that's the same work credited twice (rule 4).

### What I tried that held

- 1,000 random crews over HTTP, each on up to 8 jobs of two lines, with substitutes, reused parts, changed plans, partly accepted proposals and shuffled paperwork. Against a separate model, each draft met both of NOTES.md's bounds, and each line's needs matched in every figure. All 383 crews that fit rule 13 got a draft that clears them, and all 652 settlements left what their drafts had said.
- Two copies of the server on one database, in 400 races: two crews for one pole or one slip number, a report against a change of plan, a transfer against a write-off, and one name in two spellings. A token that was revoked on one copy ended on the other.
- Killing a server, or cutting its database connections, during 19 settlements of 3,000 transfers, and retrying each on the other copy with the same key. Each was recorded once, and whole.
- Starting today's program on a database that 0754767 had filled. Its books read the same, an old doubtful return was flagged, and its slips could be corrected and settled.
- Returns, write-offs and corrections for a crew of 2,500 poles while four other crews' paperwork came in, all in 1.2 s or less. Reading back a void settlement of 60,000 transfers. Paging through codes such as `NULL`, `1E5` and `A..`.
- The largest report, of 50 assemblies with 10,000 different parts, is taken and summed. Settling it gets 503, which I don't count, since no real pole has that many. A first settlement of 3,600 poles of 30 parts (108,000 transfers) is at the time limit: it took 27 s on an empty database, and got 503 on one that held two other large crews.
