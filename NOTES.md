# Notes

## Rules that must always hold
1. No approval pushes a tree over the cap in any rolling window, counting emergency cuts and
   consents that haven't been carried out, on whichever day those end up being used. It goes by
   each piece of work's latest figures, even if it races an entry or a correction.
2. Emergency work without timely evidence always shows up as a violation, whoever sends its files,
   unless it's cancelled. Evidence is timely by the work's latest deadline, and late evidence doesn't
   clear it. Accepting a file never adds or clears a violation.
3. No officer approves or hands over an application that they have held, first or by a handover, or
   enters or corrects its work, even in a race with a handover. Nor do they enter, correct or accept
   evidence of work in their own name. No officer hands an application to themselves, and it's
   never handed to its approver.
4. Each piece of work counts against its tree exactly once, by its latest figures, even if it broke
   the rules. Work that went beyond its consent by those figures shows up as a violation.
5. Only officers decide, only the administrator sets the cap, and an arborist can't see or act on
   another's applications, reports or evidence, or learn who made them. The only exception is a
   tree's three totals, which count everyone. Only officers and the administrator see work by nobody
   known. An application that has been handed on is another's.
6. What was applied for, who first applied, handovers, decisions, work's first report, corrections,
   evidence, who sent it and acceptances are never changed or erased. A withdrawal is final, and a
   revocation only shortens a consent.
7. An application has one applicant at a time, and its work is in that name, even when a handover
   races a report.
8. A handover never changes a tree's totals or a consent's days.
9. No application is approved while the latest correction of any work on its tree is by someone who
   has held it, even in a race with a correction.

## Other rules
- Until the administrator sets one, the cap is 30% in 5 years. A cap of 0 stops all approvals.
- A tree's tag is unique across the town, whatever its case.
- There's one administrator, who has no other role. Someone with no roles is refused everywhere.
- A new token or a change of roles applies to any request whose transaction hasn't begun, even one
  that's partly sent.
- A cut made on 29 February stops counting on 1 March, in a year that has no such day.
- An application over the cap is accepted, and stays pending if its approval fails. Pending
  applications reserve nothing.
- What's been saved stands, even if it would now be refused. Earlier records count for new refusals.
- An officer may refuse their own application.
- An approval is refused, in this order, for `not_pending` (409), `own_application` (403), `over_cap`
  and `own_correction` (409).
- A handover is refused, in this order, for a bad body (400), an unknown application or account (404),
  `own_application` (403), and then with 409 for `not_open`, `not_an_arborist`, `same_arborist` and
  `own_approval`.
- A consent is used once, however little was cut. Work that takes several days is reported under
  its last day, which can't be in the future or before 1900.
- Work can be reported on an application that's pending, refused, withdrawn or lapsed. It then can't
  be approved.
- Ids are numbered in order across the town, though a gap tells an arborist how many records others
  made.
- An entry or a correction is refused, in this order, for a bad body (400), an unknown id (404), the
  officer's own work (403 `own_work`), a completed application (409 `already_reported`, for an entry)
  and its date (400 `future_date` for an entry, and `after_report` for a correction).
- An officer may correct what they entered for another.
- Work that's entered on a tree uses no consent, even if its arborist has one there. It stays
  `no_consent` unless it's cancelled.
- Entered work's `reported_on` is the day that it's entered.
- If a consent had lapsed when its work was first reported, it has for every correction too. That
  includes one whose room had just been given away by a server with a faster clock. Work that was
  saved before there were corrections only has that on record if it was `reported_late`.
- A cancelled emergency keeps a deadline and still takes files, which count if it's brought back.
- Work that has a correction is `corrected`, even if its figures are the same as at first.
- An officer can reject evidence at any time, even of their own work, and that's final. If the
  deadline has passed, it can't be replaced in time.
- A rejection is refused, in this order, for `already_rejected` (409) and `accepted_by_another` (403).
  That goes by the officer's roles when they reject, and not when the file was accepted.
- An officer may accept or reject a file that they sent for another. They may send one for their own
  emergency after losing the arborist role, and it has no `submitted_by`.
- An acceptance is refused, in this order, for the officer's own work (403 `own_work`), a rejected
  file (409 `already_rejected`) and an accepted one (409 `already_accepted`). A late file can be
  accepted, and stays late.
- A tree with nothing cut or reserved is never listed as near its cap, however low the cap is.
