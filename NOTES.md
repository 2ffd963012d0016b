# Notes

README.md explains the words used here, and gives the main rules of each step of a closeout.

## Rules that must always hold

1. Every part issued to a crew is installed, returned, transferred, written off or still charged to that crew, and is counted once. Nobody is charged or credited twice for the same slip or the same work.
2. A transfer, single or in a settlement, is proposed or accepted only when the same crew drew that part before using it, and it never moves more than one job has over or the other is short. For a settlement, "over" and "short" apply to it as a whole.
3. Salvaged parts never count as returns of new stock, and never lower what a crew is charged.
4. A part stands in for another only if an engineer approved that.
5. A crew leader sees only their own crew's books, and can't issue, return, transfer or write off stock.
6. Paperwork is never lost. Only an issue slip's time is ever changed, and any other mistake is voided. Each earlier time, and all that's void, stays on record with who changed it and why.
7. A correction never changes how many parts a job was issued or is charged with, and a refused one changes nothing.
8. A build report is never refused for want of stock.
9. A return that the other rules allow, and that makes nothing more doubtful, is taken. So a truck return is taken even if its parts are written off for a later time.
10. No write-off is taken that raises the shortfall of a part with unplaced stock.
11. No crew is cleared on a return of new stock that it didn't have in hand at the time, in whatever order the paperwork came in.
12. A settlement is recorded whole, as drafted, or not at all, and is voided whole. If a current draft says `is_cleared`, the crew is cleared already, or accepting that draft clears it.
13. A crew that drew every part before using it, and handed back the rest on truck returns, needs at most one settlement to be cleared, once its draft's `blocking_transfers` are void, in whatever order its paperwork came in.
14. One crew's paperwork never keeps another's settlement from being recorded, nor the other way round.

## Other rules

### Accounts

- No role includes another. But a manager sees each token that they add or replace, and so may act as anyone.
- `ADMIN_TOKEN` ends only when the setting changes, and no other token signs in to its account.
- Nothing limits one account's paperwork. Revoking its token stops it.

### The catalog and the plan

- When names or units are compared, a tab or a no-break space counts as a space, and an Ñ is the same in either case, and whether it's typed as one character or two. Each reads back as it was typed, and matching pairs that are already on record stay separate.
- Parts and assemblies can't be changed or deleted. A revised standard gets a new code.
- A substitute goes in any assembly. It's approved one way, needs the same unit, and can't itself be replaced in the same report. The approval has to stand when the report is entered, and withdrawing it leaves earlier reports alone.
- A line's needs list the substitutes that crews hold, but those don't lower `to_draw`.
- A pole's tag is unique within its job. Its plan can't go below what's built, and a pole with an empty plan is left out of its line's counts.

### Slips and reports

- Any crew may draw for, and build on, any job. A slip is taken or refused whole.
- A slip's number is unique among the cooperative's slips of its kind, so warehouses that share numbers need a prefix. A crew can't report the same pole twice for the same moment.
- `at` can't be in the future. A return or a write-off may be at the same moment as its issue, but not earlier.
- What a crew has *in hand* of a part is counted from its live paperwork, in the order of `at`. An issue adds to it. New stock that's put up, written off or returned takes from it, but never below zero. Transfers, salvage and reused parts don't change it. Returns of the same moment go in the order entered.
- Salvage that's handed in isn't limited by what was issued. Reused parts aren't matched against it.
- In a statement, the accounts of salvage on truck returns come after the jobs' accounts. New stock alone makes no such account.
- If a build report comes late, it can leave a deficit on a job whose surplus was already returned, written off or transferred. Those stand until someone voids them.

### Voids and corrections

- An entry can't be voided while a transfer or a live settlement's placing names it. Nor can an issue, if a return, a placing or a write-off would no longer be covered by what its job had drawn and not lent. Any other slip or report can be voided, though that may reopen the crew. A void is final, and frees the slip's number.
- A slip's time can be corrected any number of times. It may move past its own job's pole, even if that job's earlier parts were lent, and a cleared crew may then stay cleared.
- A correction's refusals come in this order: a malformed body or `reason`, the role, an entry that isn't the crew's, `not_an_issue`, `already_void`, a time that's in the future or unchanged, and `in_use`.

### Transfers

- A part that's drawn at the very moment of a build wasn't drawn before it, so it can't be transferred to it. Slips that only have a date need a time of day.
- A job's own later issue counts against a pole that was already built. So if a job's report comes in after its parts were lent, and it draws replacements, the transfer stands and isn't flagged.
- A job's own installs and returns have first claim on its issues, and each takes the latest that it could have come from. Only what's then left is proposed to other jobs, oldest first.
- An engineer may accept part of a proposal, or name another earlier slip of the crew's that still has parts left over in that way.
- A proposal is always for the very part that the report names. If a crew put up a substitute, its report has to say so.

### Settlements

- A part's *shortfall* is worked out with no settlement counted, from one pool of the crew's slips. Single transfers, and each job's own returns and write-offs (latest slips first), are set aside. Reports and truck returns then take from the pool in order of `at`, with reports first at one moment. A report takes what was drawn before it, and a truck return what was drawn by then.
- For each part, a draft leaves no more unexplained than the proposals would, and no more unexplained and unplaced together than the shortfall. If the proposals, with placings, meet both bounds, they're that part's only transfers, even if others would leave less.
- Where there isn't enough for both, a draft explains poles before it places returns. It never frees a job's slip just to count it against a pole that was built before it was drawn.
- A draft may list `blocking_transfers` although it clears the crew, where a job's later slip counts against its pole.
- A draft's `version` is text, and is good only for its own crew.
- Statements, proposals, single transfers, returns and write-offs all count the live settlement.
- A settlement that's replaced is voided with the reason "replaced". However it's voided, its transfers get the same reason.
- One crew's writes take turns, so its own paperwork waits while its settlement is being recorded.
