# Notes

## Rules that must always hold
1. No approval pushes a tree over the cap in any rolling window, counting emergency cuts and
   consents that haven't been carried out, on whichever day those end up being used. That holds even
   if it races an entry or a correction.
2. Each piece of work counts against its tree exactly once, by its latest figures, even if it broke
   the rules. Work that went beyond its consent by those figures shows up as a violation.
3. Emergency work without timely evidence always shows up as a violation, unless it's cancelled.
   Evidence is timely by the work's latest deadline, whoever sends it. Late evidence doesn't clear a
   violation, and accepting a file never adds or clears one.
4. An application is an officer's own for good once they have held it, first or by a handover. Work
   is their own if it's in their name or on such an application. Even in a race:
   - No officer approves or hands over their own application, or enters, corrects or accepts
     evidence of their own work.
   - No officer hands an application to themselves, and it's never handed to its approver.
   - No application is approved while the latest correction of any work on its tree is by someone
     who has held it.
5. Only officers decide, only the administrator sets the cap, and an arborist can't see or act on
   another's applications, reports or evidence, or learn who made them. The only exception is a
   tree's three totals, which count everyone. Only officers and the administrator see work by nobody
   known. An application that has been handed on is another's.
6. What was applied for, who first applied, handovers, decisions, work's first report, corrections,
   evidence, who sent it and acceptances are never changed or erased. A withdrawal or a rejection is
   final, and a revocation only shortens a consent.
7. An application has one applicant at a time, and its work is in that name, even when a handover
   races a report. A handover changes nothing else, such as a tree's totals or a consent's days.

## Other rules
### Accounts, trees and the cap
- There's one administrator, who has no other role. Someone with no roles is refused everywhere.
- A new token or a change of roles applies to any request whose transaction hasn't begun, even one
  that's partly sent.
- A tree's tag has 1 to 40 letters, digits, hyphens and slashes. It's unique across the town whatever
  its case, and is shown in capitals. A name, an address or a species has up to 200 characters.
- A cut counts until its anniversary at the end of the span. For 29 February that's 1 March, in a
  year that has no such day.
- A cap of 0 stops all approvals. A tree with nothing cut or reserved is never listed as near its
  cap, however low the cap is.
- What's been saved stands, even if it would now be refused. Earlier records count for new refusals.

### Applications and consents
- An application over the cap is accepted, and stays pending if its approval fails. Pending
  applications reserve nothing.
- An application that has a consent gives its `last_day`. After that day it's `expired` until it
  lapses, unless it was `revoked`. It still takes a report of earlier work and can be withdrawn, but
  it can't be revoked.
- Withdrawing a consent frees its room at once. Revoking it makes today its last day.
- `tree_over_cap` is only given by an `approved` application, and is true while its tree's
  `remaining_percent` is below zero. Using the consent is then still no violation.
- An officer may refuse their own application.
- `own_correction` goes by any work on the tree, whatever its figures or age, and its message gives
  the lowest such work's id. Another officer clears it with a correction, which may repeat the
  figures.
- Only a `pending` or `approved` application can be handed over, even if its tree is over the cap. An
  officer can be handed one by another officer.

### Work and corrections
- A consent is used once, however little was cut. Work that takes several days is reported under
  its last day, which can't be in the future or before 1900.
- Work can be reported on an application that's pending, refused, withdrawn or lapsed. It then can't
  be approved.
- Entered work gives `entered_by` and `entry_reason`, its `reported_on` is the day that it's entered,
  and its arborist sees it as their own. On an application, it's judged as the applicant's report
  would be that day. On a tree, it uses no consent even if its arborist has one there, takes no
  evidence, and stays `no_consent` unless it's cancelled.
- Work by nobody known has no `arborist_id`, and adds up to one entry in `pruned_by` with no id or
  name. Someone who is only an arborist gets just their own entry there.
- Work can be corrected at any time, even if that takes its tree over the cap. From then on it's
  `corrected` and gives `first_report`, even if its figures are the same as at first.
- Corrected work on an application is judged as if its figures had been sent on its `reported_on`,
  and the application stays `completed`. If the consent had lapsed when the work was first reported,
  it has for every correction too. That includes one whose room had just been given away by a server
  with a faster clock. Work that was saved before there were corrections only has that on record if
  it was `reported_late`.
- Cancelled work stays in `GET /work`, but is no violation and isn't in `pruned_by`, until a later
  correction brings it back. A cancelled emergency keeps a deadline and still takes files, which
  count if it comes back.

### Evidence
- Only a file's first bytes are checked. An emergency can have 20 files that aren't rejected, of up
  to 10 MB each.
- A file that isn't from its work's arborist gives `submitted_by`. An officer may send one for their
  own emergency after losing the arborist role.
- A file is `unreviewed` until an officer accepts or rejects it. A late file can be accepted, and
  stays late.
- An officer can reject a file at any time, even after the deadline or for their own work. One that
  had been accepted shows both records. But an officer who has the arborist role at the time can't
  reject one that another officer accepted, unless it's of their own work.
- An officer may correct work that they entered for another, and review a file that they sent for
  another.

### The order of refusals
| Request | Refused, in this order, for |
|-|-|
| An approval | `not_pending` (409), `own_application` (403), and `over_cap` and `own_correction` (409) |
| A handover | A bad body (400), an unknown application or account (404), `own_application` (403), and `not_open`, `not_an_arborist`, `same_arborist` and `own_approval` (409) |
| An entry | A bad body (400), an unknown id (404), `own_work` (403), `already_reported` (409) and `future_date` (400) |
| A correction | A bad body (400), an unknown id (404), `own_work` (403) and `after_report` (400) |
| An acceptance | `own_work` (403), and `already_rejected` and `already_accepted` (409) |
| A rejection | `already_rejected` (409) and `accepted_by_another` (403) |
