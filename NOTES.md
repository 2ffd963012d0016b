# Notes

## Rules that must always hold

1. Every part issued to a crew is installed, returned, transferred, written off or still charged to that crew, and is counted once.
2. A transfer is proposed or accepted only when the same crew drew that part before using it, and it never moves more than one job has over or the other is short. For a settlement, "over" and "short" apply to it as a whole, so a job may both lend and borrow.
3. Salvaged parts never count as returns of new stock, and never lower what a crew is charged.
4. Nobody is charged or credited twice for the same slip or the same work.
5. A part stands in for another only if an engineer approved that.
6. A crew leader sees only their own crew's books, and can't issue, return, transfer or write off stock.
7. Paperwork is never lost, and only an issue slip's time is ever changed. Any other mistake is voided, and stays on record with who voided it and why.
8. No crew is cleared on a return of new stock that it didn't have in hand at the time, in whatever order the paperwork came in.
9. A return that the other rules allow, and that makes nothing more doubtful, is taken. So a truck return is taken even if its parts are written off for a later time.
10. A build report is never refused for want of stock.
11. A settlement explains a pole only with parts that the same crew drew before it, and counts no part twice.
12. A settlement is recorded whole, as drafted, or not at all, and is voided whole.
13. A crew that drew every part before using it, and handed back the rest on truck returns, needs at most one settlement to be cleared, once its draft's `blocking_transfers` are void, in whatever order its paperwork came in.
14. Every time that a slip has had stays on record, with who corrected it and why.
15. A correction never changes how many parts a job was issued or is charged with.
16. A refused correction changes nothing.
17. One crew's paperwork never keeps another's settlement from being recorded, nor the other way round.
18. If a current draft says `is_cleared`, the crew is cleared already, or accepting that draft clears it.
19. No write-off is taken that raises the shortfall of a part with unplaced stock.

## Other rules

- Any crew may draw for, and build on, any job. A slip is for one job, unless it's a truck return, and is taken or refused whole.
- A slip's number is unique among the cooperative's slips of its kind, so warehouses that share numbers need a prefix. A crew can't report the same pole twice for the same moment.
- `at` can't be in the future. A return or a write-off may be at the same moment as its issue, but not earlier.
- A job's return of new stock, or a write-off, can't be for more than the crew is now charged with on that job.
- A return without a `job_id` is a *truck return*. It counts for what's in hand and doubtful, but no job's account limits it. Its new stock is *unplaced*, and stays charged, until a settlement places it. A placing counts as returned on its job at the return's time.
- A part that's salvaged on truck returns has an account with no `job_id`, listed after the jobs' accounts. New stock alone makes no such account.
- What a crew has *in hand* of a part is counted over all its jobs, from its live paperwork, in the order of `at`. An issue adds to it. New stock that's put up, written off or returned takes from it, but never below zero. Transfers, salvage and reused parts don't change it. At the same moment, issues come first and returns last, in the order entered.
- Whatever a return lists as new beyond what was then in hand is *doubtful*. A return that would raise the crew's doubtful total for any part, on itself or on another return, is refused with `not_in_hand`. Any other refusal, of any of its parts, comes first.
- Reports, write-offs, voids and corrections are never refused for that, so they can make a recorded return doubtful.
- If a build report comes late, it can leave a deficit on a job whose surplus was already returned, written off or transferred. Those stand until someone voids them.
- A crew can't report more than the engineer listed for a pole. The engineer changes the pole's list first.
- A job's own later issue counts against a pole that was already built, since only a transfer needs its parts drawn before they're used. So if a job's report comes in after its parts were lent, and it draws replacements, the transfer stands and isn't flagged.
- A part that's drawn at the very moment of a build wasn't drawn before it, so it can't be transferred to it. Slips that only have a date need a time of day.
- A job's own installs and returns have first claim on its issues, and each takes the latest that it could have come from. Only what's then left is proposed to other jobs, oldest first.
- An engineer may accept part of a proposal, or name another earlier slip of the crew's that still has parts left over in that way.
- A proposal is always for the very part that the report names. If a crew put up a substitute, its report has to say so.
- A crew is cleared when nothing is charged or unexplained on any of its jobs, nothing is unplaced, and none of its returns is doubtful, however old. Nothing is locked then, so late paperwork can reopen it.
- One crew's writes take turns, so its own paperwork waits while its settlement is being recorded.
- A crew has at most one live settlement. A draft is worked out as if that one were void, and accepting voids it with the reason "replaced". All else counts the live one: statements, proposals, single transfers, returns, write-offs and lines' needs.
- A draft's `version` is text, and is good for that crew until anything in its books is recorded, corrected or voided, a settlement too. Any other gets `books_changed`. An empty draft replaces a live settlement like any other, and only a crew with none gets `nothing_to_settle`.
- Each of a draft's transfers goes from a slip to a later report on another job, within what's left of both. Afterward no job has more charged or unexplained, none is shorter at any moment than it was at its worst, and each job's returns and write-offs are covered by what it had drawn by then and not lent.
- A part's *shortfall* is what reports and truck returns can't find in one pool of the crew's slips, once single transfers, and each job's own returns and write-offs (latest slips first), are set aside. They go in order of `at`, with reports first at one moment. A report takes what was drawn before it, and a truck return what was drawn by then.
- For each part, a draft leaves no more unexplained than the proposals would, and no more unexplained and unplaced together than the shortfall. If the proposals, with placings, meet both bounds, they're that part's only transfers, even if others would leave less.
- Where there isn't enough for both, a draft explains poles before it places returns. It never frees a job's slip just to count it against a pole that was built before it was drawn.
- `blocking_transfers` goes only by the shortfall. So a draft may list some although it clears the crew, where a job's later slip counts against its pole.
- An engineer may always void a settlement, which voids its transfers with the same reason. One of them can't be voided alone.
- An entry can't be voided while a transfer or a live settlement's placing names it, nor an issue while a return, a placing or a write-off needs its parts. It's needed if that would no longer be covered by what its job had drawn and not lent. Any other slip or report can be voided, though that may reopen the crew. A void is final, and frees the slip's number.
- A storekeeper may correct a live issue slip's time, either way and any number of times. It's then shown and counted at the new time everywhere, even in a void settlement.
- A correction gets `in_use` just if a live transfer from the slip, single or in a settlement, would no longer be drawn before its report, or if its job's returns, write-offs and placings would no longer be covered by what it had drawn by then and not lent. So an earlier time never gets it.
- A correction may move a slip past its own job's pole, even if that job's earlier parts were lent, and a cleared crew may then stay cleared.
- A correction's refusals come in this order: a malformed body or `reason`, the role, an entry that isn't the crew's, `not_an_issue`, `already_void`, a time that's in the future or unchanged, and `in_use`.
- A substitute goes one for one, in any assembly. It's approved one way, needs the same unit, and can't itself be replaced in the same report. The approval has to stand when the report is entered, and withdrawing it leaves earlier reports alone.
- Salvage that's handed in isn't limited by what was issued. Reused parts aren't matched against it.
- Parts and assemblies can't be changed or deleted. A revised standard gets a new code.
- A pole's tag is unique within its job. Its plan can't go below what's built, and a pole with an empty plan is left out of its line's counts.
- `with_crews` is what's charged on the line's jobs, less what's proposed for transfer from them. It includes lost parts until they're written off, and unplaced stock. Drafts don't count. Substitutes in hand are listed, but don't lower `to_draw`.
- `to_draw` still counts on parts that one crew drew and another put up, since the books can't say whose they were. Beside it, `unexplained` is what's unexplained on the line's jobs, over all crews, less what's proposed for transfer to them.
- Names of crews, cooperatives and lines, and units, are the same if they differ only in the case of letters (Ñ too), in spaces at either end, or in repeated spaces. A second such line, or crew of one cooperative, is refused. Each reads back as it was typed, and such pairs that are already on record stay separate and keep working.
- In those names, a tab or a no-break space counts as a space, and an Ñ is the same whether it's typed as one character or two.
- Engineers accept transfers and settlements, and managers write parts off.
- A manager sees each token that they add or replace, and so may act as anyone.
- Ids count all crews' entries, transfers and settlements, so a leader may tell how much paperwork other crews have.
- Nothing limits one account's paperwork. Revoking its token stops it.
- No role includes another. `ADMIN_TOKEN` is a manager's, and ends only when the setting changes. No other token signs in to its account.
- Codes, job numbers, pole tags and slip numbers are 1 to 40 capital letters, digits, dashes or dots. Quantities are whole numbers of a part's unit.
- A request is at most 64 KiB. A list in one has at most 200 parts, of up to 1,000,000 each, or 200 substitutions, or 50 assemblies, of up to 1,000 each. A name has up to 100 characters, and a reason 1,000.
