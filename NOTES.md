# Notes

## Open questions for the owner

1. **Does a job's own later issue count against a pole that was already built?** Taken as yes: a crew that borrows parts and then draws replacements for the same job comes out even. The rule that a part is drawn before it's used applies to transfers only, as SPEC.md words it.
2. **Is a part that's drawn at the very moment of the build drawn "before" it?** Taken as no, so no transfer is proposed. Slips that only have a date need a time of day.
3. **May a crew report more than the engineer listed for a pole?** Taken as no, since a crew could then clear its own charges. The engineer changes the pole's list first.
4. **May a crew return more new stock than it's charged with on that job?** Taken as no, since the excess may be salvage. If a report overstated what was built, it's voided first.
5. **Who accepts transfers and writes parts off?** Taken as engineers and managers respectively.
6. **Is a substitute always one for one, in any assembly?** Taken as yes.

## Rules that must always hold

1. Every part issued to a crew is installed, returned, transferred, written off or still charged to that crew, and is counted once.
2. A transfer is proposed or accepted only when the same crew drew that part before using it, and it never moves more than one job has over or the other is short.
3. Salvaged parts never count as returns of new stock, and never lower what a crew is charged.
4. Nobody is charged or credited twice for the same slip or the same work.
5. A part stands in for another only if an engineer approved that.
6. A crew leader sees only their own crew's books, and can't issue, return, transfer or write off stock.
7. Paperwork is never lost or rewritten. A mistake is voided, and stays on record with who voided it and why.
