# Reviews

## 2027-01-08, at 8ea0019

Two bugs, both about settling a large crew. I found no wrong sum and no lost data.

### Bugs, worst first

**1. A large crew can't be settled while another crew's paperwork is being entered.**

- Input: on an empty database, add an assembly of 30 parts, one of each. Crew A draws 600 of each on one slip for job 1, and then reports 600 poles of that assembly on job 2. An engineer reads A's draft and sends its `version` to `POST /crews/A/settlements`. Meanwhile a storekeeper enters one issue slip, for one bolt, every two seconds for crew B, on another line's job.
- Right answer: 201 in a few seconds, as it is when nobody else writes (4 to 7 s). A's books didn't change, and NOTES.md's rule 13 says that one settlement clears it. Other crews' paperwork comes in all through a closeout.
- What it did: 503 after 30 s, six times out of six (two of them with a slip every second). Nothing was recorded, and A stayed uncleared. All of B's slips were taken.
- At 300 poles, the size that README.md times, the first settlement was taken. Replacing it got 503 five times out of five, against 3.4 s with nobody else writing. Another crew's build reports, one a second, did the same to a crew of 600 poles on 200 jobs.

**2. A crew with very many truck returns gets no draft.** Few crews would have this many.

- Input: with the same assembly and one job, repeat 1,000 times, a minute apart: draw 2 of each part, report one pole, and make a truck return of 1 of each as new. Then `GET /crews/:id/draft-settlement`.
- Right answer: a draft that clears the crew (rule 13). These books have 90,000 lines, and README.md says that requests run out of time from about 300,000, and that drafts have four times as long.
- What it did: 500, "this needs more CPU time than a request's limit of 1000 ms", four times out of four. The statement still reads. With 750 rounds the draft took 1 s, and accepting it 14 s.

### For the owner to decide

I saw each of these. README.md or NOTES.md allows them, but they could hurt. Quantities are of one part, on one day.

1. **Should parts that came back on a truck return be written off too?** Draw 5 on job 1 at 07:00, and make a truck return of 5 at 10:00. A write-off of 5 at 11:00 is taken, so the same 5 are both in the warehouse and lost. The crew stays open with 5 unplaced, and settling gets `nothing_to_settle`.
2. **Should a slip that's later than a pole clear it?** Put up 4 on job 1 at 07:00, and draw 4 on job 1 at 09:00. The crew is cleared, though those 4 can't be on that pole. This is behind NOTES.md's open question too: draw 4 on job 1 at 07:00 and at 10:00, put up 4 on job 2 at 09:00 and on job 1 at 11:00, settle, and correct the second slip to 12:00. The statement says cleared, while the draft for the same books shows 4 charged and 4 unexplained. Accepting a draft in such a state can reopen the crew.
3. **Should `to_draw` count on parts that no crew holds?** With 5 drawn, 5 back on an unplaced truck return and 5 still needed, it's 0, and nothing in the reply warns of it. It's also 0 when one crew drew 4 and another put them up, though `unexplained` then shows 4.
4. **Should a correction have a limit, or a second signature?** Draw 5 at 07:00, put up 5 at 09:00, and draw 5 at 19:00. A new return of 5 at 10:00 gets `not_in_hand`. The same storekeeper can move the second slip to any earlier time, even the year 0026, and the return is then taken and clears the crew. Only the slip itself shows that it was corrected.
5. **Should an empty draft replace a live settlement?** Draw 4 on job 1 at 07:00, put up 4 on job 2 at 09:00, and settle. Then enter 4 drawn on job 2 at 08:00, and 4 put up on job 1 at 10:00. The draft says `is_cleared`, but accepting it gets `nothing_to_settle`, and the crew stays open. Nothing tells the engineer to void the settlement.

### What I tried that held

- 600 random crews of 60 steps each over HTTP, against a separate model written from NOTES.md: slips, reports, both kinds of return, write-offs, corrections, transfers, settlements and voids, with many ties in time. Statuses, balances, doubtful returns and clearing all agreed, and every draft was answered.
- 150 races of eight writes on one slip: two corrections, a void, a return, a write-off, a transfer and two settlements.
- Strangers and another crew's leader, repeated idempotency keys, and a restart.
- Odd times (leap seconds, fractions of a microsecond, years before 1), odd text, unknown and repeated fields, and bad paging.
- A line that 80 crews worked on, with 24,000 poles of 30 parts in their books. Its needs took under 4 s.
