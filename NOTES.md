# Notes

## Open questions
- **Should ids be hidden from arborists?** Applications, work and evidence are each numbered in
  order across the town, so a gap between two of an arborist's own ids says how many others were
  made meanwhile. It doesn't say whose, on which tree, or what was in them, so it's taken not to
  break rule 5. The alternative is random ids, which every client would notice.

## Rules that must always hold
1. No approval pushes a tree over the cap in any rolling window, counting emergency cuts and
   consents that haven't been carried out, on whichever day those end up being used.
2. Emergency work without timely evidence always shows up as a violation. Late evidence doesn't
   clear it. Accepting a file never adds or clears a violation.
3. No officer ever approves their own application, or accepts evidence of their own work.
4. Reported work always counts against its tree, once, even if it broke the rules. Work that went
   beyond its consent shows up as a violation.
5. Only officers decide, only the administrator sets the cap, and an arborist can't see or act on
   another's applications, reports or evidence, or learn who made them. The only exception is a
   tree's three totals, which count everyone.
6. What was applied for, decisions, reported work, evidence and acceptances are never changed or
   erased. A withdrawal is final, and a revocation only shortens a consent.

## Other rules
- Until the administrator sets one, the cap is 30% in 5 years. A cap of 0 stops all approvals.
- A tree's tag is unique across the town, whatever its case.
- There's one administrator, who has no other role. Someone with no roles is refused everywhere.
- A new token or a change of roles applies to any request whose transaction hasn't begun, even one
  that's partly sent.
- A cut made on 29 February stops counting on 1 March, in a year that has no such day.
- An application over the cap is accepted, and stays pending if its approval fails. Pending
  applications reserve nothing.
- An officer may refuse their own application.
- A consent is used once, however little was cut. Work that takes several days is reported under
  its last day, which can't be in the future or before 1900.
- Work can be reported on an application that's pending, refused, withdrawn or lapsed. It then can't
  be approved.
- Only the arborist who did the work reports it, and nobody can correct a report. The owner will ask
  separately for officers to enter and correct work.
- An officer can reject evidence at any time, even if it was accepted or is of their own work, and
  that's final. If the deadline has passed, it can't be replaced in time.
- An acceptance is refused, in this order, for the officer's own work (403 `own_work`), a rejected
  file (409 `already_rejected`) and an accepted one (409 `already_accepted`). A late file can be
  accepted, and stays late.
- A tree with nothing cut or reserved is never listed as near its cap, however low the cap is.
