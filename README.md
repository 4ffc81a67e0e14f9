# Protected tree consent register

An HTTP service on Postgres. Arborists apply to prune a town's protected trees, officers decide, and
an administrator caps how much of a crown may go in a rolling span of years. It also tracks evidence
for emergency work, and says which trees are near their cap and who pruned them.

## The town's rules
- **Percentages add up.** Two cuts of 20% count as 40%. A cut counts until its anniversary at the end
  of the span.
- **A consent** can be used on the day it's granted and for 365 days after. It reserves its whole
  percentage until the work is reported, or until it lapses 14 days after its last day. Withdrawing
  it frees that at once. Revoking it makes today its last day. An application that has a consent
  gives its `last_day`.
- **A consent survives an emergency, an entry, a correction or a lower cap.** An `approved` application gives
  `tree_over_cap`, which is true while its tree's `remaining_percent` is below zero. Using the
  consent is then still no violation. It's for an officer to judge whether to revoke it.
- **After its last day,** a consent is `expired` until it lapses, unless it was `revoked`. It still
  takes a report of earlier work and can be withdrawn, but it can't be revoked.
- **Officers hand a `pending` or `approved` application to another arborist,** who becomes its
  `applicant_id`. Nothing else about it changes, even if its tree is over the cap. Its work is in the
  new name, whenever it was done. It can't go to the officer who approved it (409 `own_approval`).
  An officer can't hand one to themselves (403 `own_application`), but can be handed it by another.
- **An application that an officer has held is their own for good,** whether they applied for it or
  were handed it. They can't approve it or hand it over (403 `own_application`), or enter or correct
  its work (403 `own_work`).
- **An officer's correction holds up their own applications.** An approval gets 409 `own_correction`
  while the latest correction of any work on the tree, whatever its figures or age, is by someone who
  has held the application. The message gives the lowest such work's id, and the application stays
  pending. Another officer clears it with a correction, which may repeat the figures.
- **Evidence** is a JPEG, PNG or PDF, sent by the end of the 7th day after the emergency work. Only
  the file's first bytes are checked, so it counts unless an officer rejects it. An emergency can
  have 20 files that aren't rejected, of up to 10 MB each. They come from its arborist or from any
  officer, and one that isn't from its arborist gives `submitted_by`.
- **Officers review evidence.** A file is `unreviewed` until one accepts or rejects it. No officer
  can accept a file for their own work. A timely file counts without being accepted, so a slow
  officer puts nobody in violation. An accepted file can still be rejected, and shows both records.
  But an officer who has the arborist role can't reject one that another officer accepted, unless
  it's of their own work (403 `accepted_by_another`).
- **Uploads have no quota.** If someone abuses that, the administrator can take away their role.
- **Reported work always counts,** even if it broke the rules. It's then listed as a violation:
  `no_timely_evidence`, `no_consent`, `over_consent` or `reported_late`.
- **Officers enter work that nobody reported,** but never their own. On an application, it's judged
  as the applicant's report would be that day. On a tree, it's `no_consent`, and takes no evidence.
  It gives `entered_by` and `entry_reason`, and its arborist sees it as their own. Work by nobody
  known has no `arborist_id`, and adds up to one entry in `pruned_by` with no id or name.
- **Officers correct work,** at any time, but never their own, and never to a day after its
  `reported_on`. Everything goes by the latest `percent` and `done_on`, even if that takes the tree
  over its cap. Work on an application is judged as if they'd been sent on its `reported_on`, and
  the application stays `completed`. An emergency's deadline moves with its day. Corrected work gives
  `first_report`, with the figures that were first sent.
- **A correction to 0% cancels work.** It stays in `GET /work`, but is no violation and isn't in
  `pruned_by`, until a later correction brings it back. To put right a wrong tree or person, cancel
  the work and record it again.

NOTES.md has the smaller rules.

## Running it
Build it with `stet build`, which writes tmp/main, or with `stet release` to ship it. It needs
Postgres 14 or later, and creates its own tables. Any number of copies can share a database. Builds
from before entries and corrections won't start on a database that this one has opened. Stop any
that are still running, since they'd show work by its first figures. Builds from after that, but
before officers could send evidence, do start. They answer 500 where the database refuses what they'd
allow, and don't show `submitted_by`.

| Setting | What it is |
|-|-|
| `DATABASE_URL` | The database. If it isn't set, `kit/bin/with-database` starts one for development |
| `ADMIN_TOKEN` | The administrator's token, of at least 16 bytes |
| `TIME_ZONE` | The town's, such as `Europe/London`, which decides when a day ends. The default is UTC |
| `HOST`, `PORT`, `HOSTS` | Where it listens, by default 127.0.0.1:8080, and the names that it answers to |

```sh
export ADMIN_TOKEN=$(openssl rand -hex 16)
kit/bin/with-database tmp/main &
```
Once it's listening:
```sh
call() { curl -s -w '\n' -H "Authorization: Bearer $1" "127.0.0.1:8080$2" "${@:3}"; }
call $ADMIN_TOKEN /accounts --json '{"name": "Ann", "roles": ["arborist"]}'
call $ADMIN_TOKEN /accounts --json '{"name": "Olga", "roles": ["officer", "arborist"]}'
ANN=$(call $ADMIN_TOKEN /accounts/2/token -X POST | cut -d'"' -f4)
OLGA=$(call $ADMIN_TOKEN /accounts/3/token -X POST | cut -d'"' -f4)

call $OLGA /sites --json '{"name": "The green", "address": "High Street"}'
call $OLGA /trees --json '{"site_id": 1, "tag": "T1", "species": "Oak"}'
call $ANN /applications --json '{"tree_id": 1, "percent": 20, "description": "Thin the crown"}'
call $OLGA /applications/1/decision --json '{"outcome": "approved", "reason": "Good practice"}'
call $ANN /emergencies --json '{"tree_id": 1, "percent": 8, "done_on": "'$(date -u +%F)'", "danger": "A split limb"}'
call $OLGA /trees/near-cap
```

## Routes
Each takes `Authorization: Bearer TOKEN`, apart from `GET /healthz`. Arborists see only their own
applications, work, corrections, evidence and violations, and officers and the administrator see
everyone's. A tree's three totals (`cut_percent`, `reserved_percent` and `remaining_percent`) are
open to all of them, and count everyone's consents and work. In `pruned_by`, someone who is only an
arborist gets just their own entry.

| Route | Who | Body or query |
|-|-|-|
| `POST /accounts`, `PUT /accounts/:id/roles` | administrator | `name` (when adding), and `roles` from `arborist` and `officer` |
| `POST /accounts/:id/token` | administrator | A new token ends the last one |
| `GET /accounts` | officer or administrator | |
| `PUT /policy` | administrator | `cap_percent`, `window_years` |
| `POST /sites` | officer | `name`, `address` |
| `POST /trees` | officer | `site_id`, `tag`, `species` |
| `POST /applications` | arborist | `tree_id`, a whole `percent`, `description` |
| `POST /applications/:id/decision` | officer | `outcome` (`approved` or `refused`), `reason` |
| `POST /applications/:id/revocation` | officer | `reason` |
| `POST /applications/:id/handover` | officer | `arborist_id`, `reason` |
| `POST /applications/:id/withdrawal` | its applicant | |
| `POST /applications/:id/work` | its applicant | The `percent` that was cut, `done_on` |
| `POST /emergencies` | arborist | `tree_id`, `percent`, `done_on`, `danger`. The reply's `id` is the work's |
| `POST /work` | officer | `percent`, `done_on`, `reason`, and either `application_id`, or `tree_id` with an `arborist_id` if it's known |
| `POST /work/:id/corrections` | officer | `percent` (0 to 100), `done_on`, `reason` |
| `POST /work/:id/evidence` | its arborist, or an officer | The file's bytes |
| `POST /evidence/:id/acceptance`, `/evidence/:id/rejection` | officer | `reason` |
| `GET /trees/near-cap` | any role | `?within=5` lists those with at most 5% left, fullest first, and who pruned them |
| `GET /trees/:id/standing` | any role | The same, for one tree |
| `GET /applications`, `/applications/:id` | any role | `?tree_id=`, `?status=` (`pending`, `approved`, `refused`, `withdrawn`, `revoked`, `expired`, `lapsed` or `completed`) |
| `GET /applications/:id/handovers` | officer or administrator | Oldest first, each with `from_id`, `to_id`, `officer_id`, `reason` and `handed_on` |
| `GET /work`, `/work/:id` | any role | `?tree_id=`, `?corrected=` (`true` or `false`) |
| `GET /work/:id/corrections` | any role | Oldest first, each with `percent`, `done_on`, `officer_id`, `reason` and `corrected_on` |
| `GET /evidence`, `/evidence/:id/file` | any role | `?work_id=`, `?status=` (`unreviewed`, `accepted` or `rejected`) |
| `GET /trees`, `/trees/:id` | any role | `?site_id=` |
| `GET /violations`, `/sites`, `/sites/:id`, `/policy`, `/me` | any role | |

A list has up to 100 `items`, and a `next` to send as `?after=` if there are more. An error has an
`error` message, and often a `code` such as `over_cap`. To retry a write safely, send it with an
`Idempotency-Key` header, which is remembered for 24 hours. Without one, or after that, an emergency
or an entry on a tree that's sent twice counts twice, until an officer cancels one.

## What's proved, checked and tested
**Where the proofs stop:** none can see into SQL. Each rule below is proved of what a request read
from the database, and of what it asks to save in the same transaction. Reading and saving the right
rows is only tested. That includes finding a tree's whole history, work's latest figures, an
application's status and consent, who has held it, who approved it, who last corrected work, who
accepted a file, the caller's roles, and an emergency's files.

**Proved of every route,** including any that's added later (the claims in src/main.stet):
- A consent is only given for a pending application, for the percentage that it asked, starting today.
- A consent fits the cap when it's given, in every window that ends that day or later. That counts
  all recorded cuts, and each open consent on any day that it could be used. Work or a correction
  that's recorded afterwards, or a change to the cap, can still take the tree over.
- No officer gives consent for an application that they have held, hands it over, or enters or
  corrects its work.
- No consent is given if any work on its tree was last corrected by someone who has held the
  application.
- Only a pending or approved application is handed over. It goes to another arborist, and never to
  the officer who approved it or who's handing it over.
- Work that's reported or entered on an application is marked as a violation exactly when it has no
  consent, is outside the consent's percentage or days, or is recorded after the consent lapsed. If
  a faster clock has dated one of the tree's approvals after today, lapsing goes by that day.
- Corrected work is marked by the same rule, as of the day that it was first judged, unless it's
  cancelled or an emergency.
- No officer enters or corrects work that's in their own name, or accepts evidence for it. Only an
  unreviewed file is accepted.
- A rejected file isn't rejected again. An officer who has the arborist role doesn't reject one that
  another officer accepted, unless it's of their own work.
- A file is saved with its sender's id exactly when that isn't its work's arborist.
- A revocation never lengthens a consent, and leaves no day after today to use it.
- Work is never dated in the future, nor corrected to a day after its `reported_on`. Evidence and
  handovers are dated the day that they're saved.
- An emergency's deadline is the 7th day after the work, or after its corrected day.

The compiler checks that consents, handovers, work, corrections, evidence, acceptances and
rejections are only saved through src/ledger.stet, where these rules apply. It also checks that
accepting a file and handing over an application each call just their own writer there, and that only
src/evidence.stet is given the acceptances to read. Withdrawals, refusals and changes to the cap have
no proved rule.

**Proved of the replies and the arithmetic,** for every call that returns:
- `GET /work`, `/work/:id` and `/violations` never mark cancelled work as a violation. Otherwise they
  mark emergency work as `no_timely_evidence` exactly when its deadline has passed and it has no
  timely file that isn't rejected. Other work shows the mark that was saved.
- The two lists show all the work that their query found, and its `next`. **That every violation is
  found for `GET /violations` is only tested,** by comparing the list with the proved marks for every
  pair of files around a deadline.
- Once evidence is overdue, neither waiting, later files nor rejections clear the violation, unless
  the clock is set back. A correction can.
- The cap check only turns down an application that doesn't fit, unless the clock has been set back.
  That one which fits is then approved is only tested.
- Work that keeps to its consent, as first recorded, takes no more room in any window than the
  consent was reserving. That doesn't carry over to corrections. If a cut is corrected upwards or
  brought back after its room was given to another, the tree can go over its cap with no violation.

**Checked by the database** on each write or commit, whoever sends it (src/database.stet):
- A new consent fits the cap as of its first day, by each piece of work's latest figures, and was
  approved by an account that has never held its application. No work on its tree was last corrected
  by one that has. It never grows, is never deleted, and is never handed to the account that approved
  it.
- An applicant only changes along with a handover's record, which names the last applicant and the
  new one. It can't change once the application has work. A new handover is by an account that has
  never held the application, and doesn't get it.
- Work on an application is saved once, on that application's tree and in its applicant's name, and
  is marked if it broke its consent. Emergency work's deadline is the 7th day after it.
- Work is entered or corrected by an account that isn't its arborist's, and has never held its
  application. An entry on a tree is marked `no_consent`. A correction doesn't date work after its
  report, has an emergency's new deadline, and is marked if it breaks the consent.
- A file is accepted at most once, by an account other than the one that did the work. An arborist's
  account doesn't reject one that another accepted, unless it did the work.
- Applications, who first applied, handovers, decisions, first reports, corrections, evidence,
  acceptances and rejections are never changed or deleted, except that an application can be handed
  over or withdrawn. A withdrawal or a revocation can't be undone.

**Only tested:**
- Standings, the near-cap list and who pruned a tree; an application's status, last day and
  `tree_over_cap`; a file's status; which kind of breach is named; filters and paging; the 365 and
  14 days; the kinds and limits of files; and which day it is in the town.
- That accepting a file never adds or clears a violation, that an officer's file counts like the
  arborist's, and that `GET /evidence` shows its sender.
- The order of refusals, and which work `own_correction` names.
- That a handover leaves a tree's totals and a consent's days as they were, and the list of handovers.
- That work and corrections are saved with the percentage and the day that were sent, that
  `first_report` and the list of corrections show them, and that a revoked consent keeps its room
  for 14 days.
- Who may see and do what, even if their token or roles are taken away while they send a request.
  No reply tells an arborist of another's pending or refused applications, what became of their
  evidence, who pruned a tree, or who had an application before or after them. By watching its totals
  they can still work out that someone was granted or cut a percentage, or that a cut was corrected,
  and ids show how many records others have made. A new applicant reads the description and the
  decision's reason as they were written, even if those name someone.
- That a valid request is accepted, and races and retries. An approval that's under way counts an
  entry or a correction that's saved before it. If a handover races the applicant's report,
  one of them is refused. So is one of an acceptance and a competitor's rejection.
- Decisions, handovers, entries, corrections, statuses, totals, pruners and violations are also
  compared with a plain model, over years of random requests.

**Trusted:** the server's clock, what arborists report, what officers enter and correct (including
that work by nobody known, or in another's name, isn't their own), that each person has one account,
that the administrator doesn't use the tokens that they hand out, and that no tree is registered
under two tags.

## Limits
An officer who's also an arborist can do these things to a competitor. They're allowed, since each
is on record under the officer's id.
- **They can make room with an entry.** Entering 1% on an unused consent for 30% completes it, so
  the officer's own 29% can be approved and the arborist's report is refused. Another officer can
  correct the entry to what was really cut, and revoke the new consent if the tree is then over its
  cap.
- **They can use up an emergency's 20 files,** so that its arborist's own is refused. Another officer
  can reject one to make room, which has to be done by the deadline for the new file to be timely.
- **They can make accepted evidence late,** by correcting the emergency to an earlier day. Another
  officer can correct it back, which clears the violation.
- They can refuse an application, revoke a consent, or reject a file that's unreviewed.
- They can correct work on a tree where they already have a consent, or be handed a consent that
  their correction made room for.

The register has these other limits.
- Cancelling work doesn't give its consent back, so the arborist has to apply again. If the work is
  entered again on the tree, it's `no_consent`.
- Work that's been done should be reported before its application is handed over. Otherwise it goes
  in the new arborist's name.
- A tree can move between the near-cap list's pages while they're read, and be missed.
- An approval that's held up by `own_correction` needs an officer who may correct that work and
  hasn't held the application. If the town has none, the application can't be approved.
