# Protected tree consent register

An HTTP service on Postgres. Arborists apply to prune a town's protected trees, officers decide, and
an administrator caps how much of a crown may go in a rolling span of years. It also tracks evidence
for emergency work, and says which trees are near their cap and who pruned them.

## The town's rules
- **Percentages add up.** Two cuts of 20% count as 40%. A cut counts until its anniversary at the end
  of the span.
- **A consent** can be used on the day it's granted and for 365 days after. It reserves its whole
  percentage until the work is reported, or until it lapses 14 days after its last day. Withdrawing
  it frees that at once. Revoking it makes today its last day. An application that has a consent
  gives its `last_day`.
- **A consent survives an emergency, an entry, a correction or a lower cap.** An `approved` application gives
  `tree_over_cap`, which is true while its tree's `remaining_percent` is below zero. Using the
  consent is then still no violation. It's for an officer to judge whether to revoke it.
- **After its last day,** a consent is `expired` until it lapses, unless it was `revoked`. It still
  takes a report of earlier work and can be withdrawn, but it can't be revoked.
- **Officers hand a `pending` or `approved` application to another arborist,** who becomes its
  `applicant_id`. Nothing else about it changes, even if its tree is over the cap. Its work is in the
  new name, whenever it was done. It can't go to the officer who approved it (409 `own_approval`),
  and an officer who first applied for it still can't approve it (403 `own_application`).
- **Evidence** is a JPEG, PNG or PDF, from the arborist, by the end of the 7th day after the emergency
  work. Only the file's first bytes are checked, so it counts unless an officer rejects it. An
  emergency can have 20 files that aren't rejected, of up to 10 MB each.
- **Officers review evidence.** A file is `unreviewed` until one accepts or rejects it. No officer
  can accept a file for their own work. A timely file counts without being accepted, so a slow
  officer puts nobody in violation. An accepted file can still be rejected, and shows both records.
- **Uploads have no quota.** If someone abuses that, the administrator can take away their role.
- **Reported work always counts,** even if it broke the rules. It's then listed as a violation:
  `no_timely_evidence`, `no_consent`, `over_consent` or `reported_late`.
- **Officers enter work that nobody reported,** but never their own. On an application, it's judged
  as the applicant's report would be that day. On a tree, it's `no_consent`, and takes no evidence.
  It gives `entered_by` and `entry_reason`, and its arborist sees it as their own. Work by nobody
  known has no `arborist_id`, and adds up to one entry in `pruned_by` with no id or name.
- **Officers correct work,** at any time, but never their own, and never to a day after its
  `reported_on`. Everything goes by the latest `percent` and `done_on`, even if that takes the tree
  over its cap. Work on an application is judged as if they'd been sent on its `reported_on`, and
  the application stays `completed`. An emergency's deadline moves with its day. Corrected work gives
  `first_report`, with the figures that were first sent.
- **A correction to 0% cancels work.** It stays in `GET /work`, but is no violation and isn't in
  `pruned_by`, until a later correction brings it back. To put right a wrong tree or person, cancel
  the work and record it again.

NOTES.md has the open questions and the smaller rules.

## Running it
Build it with `stet build`, which writes tmp/main, or with `stet release` to ship it. It needs
Postgres 14 or later, and creates its own tables. Any number of copies can share a database. Builds
from before entries and corrections won't start on a database that this one has opened. Stop any
that are still running, since they'd show work by its first figures.

| Setting | What it is |
|-|-|
| `DATABASE_URL` | The database. If it isn't set, `kit/bin/with-database` starts one for development |
| `ADMIN_TOKEN` | The administrator's token, of at least 16 bytes |
| `TIME_ZONE` | The town's, such as `Europe/London`, which decides when a day ends. The default is UTC |
| `HOST`, `PORT`, `HOSTS` | Where it listens, by default 127.0.0.1:8080, and the names that it answers to |

```sh
export ADMIN_TOKEN=$(openssl rand -hex 16)
kit/bin/with-database tmp/main &
```
Once it's listening:
```sh
call() { curl -s -w '\n' -H "Authorization: Bearer $1" "127.0.0.1:8080$2" "${@:3}"; }
call $ADMIN_TOKEN /accounts --json '{"name": "Ann", "roles": ["arborist"]}'
call $ADMIN_TOKEN /accounts --json '{"name": "Olga", "roles": ["officer", "arborist"]}'
ANN=$(call $ADMIN_TOKEN /accounts/2/token -X POST | cut -d'"' -f4)
OLGA=$(call $ADMIN_TOKEN /accounts/3/token -X POST | cut -d'"' -f4)

call $OLGA /sites --json '{"name": "The green", "address": "High Street"}'
call $OLGA /trees --json '{"site_id": 1, "tag": "T1", "species": "Oak"}'
call $ANN /applications --json '{"tree_id": 1, "percent": 20, "description": "Thin the crown"}'
call $OLGA /applications/1/decision --json '{"outcome": "approved", "reason": "Good practice"}'
call $ANN /emergencies --json '{"tree_id": 1, "percent": 8, "done_on": "'$(date -u +%F)'", "danger": "A split limb"}'
call $OLGA /trees/near-cap
```

## Routes
Each takes `Authorization: Bearer TOKEN`, apart from `GET /healthz`. Arborists see only their own
applications, work, corrections, evidence and violations, and officers and the administrator see
everyone's. A tree's three totals (`cut_percent`, `reserved_percent` and `remaining_percent`) are
open to all of them, and count everyone's consents and work. In `pruned_by`, someone who is only an
arborist gets just their own entry.

| Route | Who | Body or query |
|-|-|-|
| `POST /accounts`, `PUT /accounts/:id/roles` | administrator | `name` (when adding), and `roles` from `arborist` and `officer` |
| `POST /accounts/:id/token` | administrator | A new token ends the last one |
| `GET /accounts` | officer or administrator | |
| `PUT /policy` | administrator | `cap_percent`, `window_years` |
| `POST /sites` | officer | `name`, `address` |
| `POST /trees` | officer | `site_id`, `tag`, `species` |
| `POST /applications` | arborist | `tree_id`, a whole `percent`, `description` |
| `POST /applications/:id/decision` | officer | `outcome` (`approved` or `refused`), `reason` |
| `POST /applications/:id/revocation` | officer | `reason` |
| `POST /applications/:id/handover` | officer | `arborist_id`, `reason` |
| `POST /applications/:id/withdrawal` | its applicant | |
| `POST /applications/:id/work` | its applicant | The `percent` that was cut, `done_on` |
| `POST /emergencies` | arborist | `tree_id`, `percent`, `done_on`, `danger`. The reply's `id` is the work's |
| `POST /work` | officer | `percent`, `done_on`, `reason`, and either `application_id`, or `tree_id` with an `arborist_id` if it's known |
| `POST /work/:id/corrections` | officer | `percent` (0 to 100), `done_on`, `reason` |
| `POST /work/:id/evidence` | its arborist | The file's bytes |
| `POST /evidence/:id/acceptance`, `/evidence/:id/rejection` | officer | `reason` |
| `GET /trees/near-cap` | any role | `?within=5` lists those with at most 5% left, fullest first, and who pruned them |
| `GET /trees/:id/standing` | any role | The same, for one tree |
| `GET /applications`, `/applications/:id` | any role | `?tree_id=`, `?status=` (`pending`, `approved`, `refused`, `withdrawn`, `revoked`, `expired`, `lapsed` or `completed`) |
| `GET /applications/:id/handovers` | officer or administrator | Oldest first, each with `from_id`, `to_id`, `officer_id`, `reason` and `handed_on` |
| `GET /work`, `/work/:id` | any role | `?tree_id=`, `?corrected=` (`true` or `false`) |
| `GET /work/:id/corrections` | any role | Oldest first, each with `percent`, `done_on`, `officer_id`, `reason` and `corrected_on` |
| `GET /evidence`, `/evidence/:id/file` | any role | `?work_id=`, `?status=` (`unreviewed`, `accepted` or `rejected`) |
| `GET /trees`, `/trees/:id` | any role | `?site_id=` |
| `GET /violations`, `/sites`, `/sites/:id`, `/policy`, `/me` | any role | |

A list has up to 100 `items`, and a `next` to send as `?after=` if there are more. An error has an
`error` message, and often a `code` such as `over_cap`. To retry a write safely, send it with an
`Idempotency-Key` header, which is remembered for 24 hours. Without one, or after that, an emergency
or an entry on a tree that's sent twice counts twice, until an officer cancels one.

## What's proved, checked and tested
**Proved of every route,** including any that's added later (the claims in src/main.stet):
- A consent is only saved for a pending application that isn't the officer's own, for what it asked,
  starting today. No window that ends today or later can then go over the cap, counting all cuts, and
  each open consent on any day that it could be used. That's by the tree's history and the policy as
  the same transaction read them, with no consent, work or correction added since.
- A consent is never saved by the officer who first applied, and a handover is never to the officer
  who approved. Finding out who those were is only tested.
- A handover is only saved for a pending or approved application, to an arborist who isn't its
  applicant, as the same transaction read them. It's dated the day that it's saved.
- Work on an application, whether it's reported or entered, is saved as a breach exactly when it's
  outside its consent's percentage or days, is recorded after that lapsed, or has none. It has lapsed
  if it had by today, or by the day of the tree's latest approval.
- An entry or a correction is only saved for work that isn't in the officer's own name, by the
  application or the work as the same transaction read it.
- A correction never dates work after its `reported_on`. It gives an emergency a deadline on the 7th
  day after the corrected day. Other work, unless it's cancelled, is saved as a breach exactly when
  the new figures break its consent as of its first report, or it has none. Finding that consent and
  that day is only tested.
- A revocation never lengthens a consent, and leaves it no day after today.
- Work is never dated in the future. An emergency's deadline is the 7th day after the work, and
  evidence is dated the day that it's saved.
- An acceptance is only saved for a file that the same transaction found to be unreviewed, and for
  someone else's work. Finding that out is only tested.

These are about what's passed to the ten functions in src/ledger.stet. The compiler lets no other
function use the writable consents, handovers, work, corrections, evidence or acceptances that
src/access.stet gives out. It also checks that accepting a file and handing over an application each
call no other writer, and that only src/evidence.stet takes the acceptances to read.

**Proved of the rules and the replies,** for every call that returns:
- `GET /work`, `/work/:id` and `/violations` never mark cancelled work as a violation. Otherwise they
  mark emergency work as `no_timely_evidence` exactly when its deadline has passed and each of its
  files is late or rejected, and other work shows the breach that was saved. The two lists drop no
  row that their query found, nor its `next`.
- Once work is overdue, neither waiting, later files nor rejections clear it, unless the clock is
  set back. A correction can.
- `consents.grant` refuses someone else's application only if it doesn't fit, unless the clock has
  been set back.
- Work that's no breach never puts more in a window than its consent was reserving.

**Where the proofs stop:** none can see into SQL. So it's only tested that a query finds the right
rows, such as a tree's whole history or an emergency's files, and that a statement saves what it's
given. That includes the query that gives each piece of work once, by its latest figures, and the
one that picks the work for `GET /violations`, which is compared with the proved marks for every
pair of files around a deadline.

**Checked by the database** on each write or commit, whoever sends it (src/database.stet):
- A new consent fits the cap as of its first day, by each piece of work's latest figures, and was
  approved by an account other than the applicant's and the first applicant's. It never grows, is
  never deleted, and is never handed to the account that approved it.
- An applicant only changes along with a handover's record, which names the last applicant and the
  new one. It can't change once the application has work.
- Work on an application is saved once, on that application's tree and in its applicant's name, and
  is marked if it broke its consent. Emergency work's deadline is the 7th day after it.
- Work is entered or corrected by an account other than its arborist's. An entry on a tree is marked
  `no_consent`. A correction doesn't date work after its report, has an emergency's new deadline, and is
  marked if it breaks the consent.
- A file is accepted at most once, by an account other than the one that did the work.
- Applications, who first applied, handovers, decisions, first reports, corrections, evidence,
  acceptances and rejections are never changed or deleted, except that an application can be handed
  over or withdrawn. A withdrawal or a revocation can't be undone.

**Only tested:**
- Standings, the near-cap list and who pruned a tree; an application's status, last day and
  `tree_over_cap`; a file's status; which kind of breach is named; filters and paging; the 365 and
  14 days; the kinds and limits of files; and which day it is in the town.
- That accepting a file never adds or clears a violation.
- That a handover leaves a tree's totals and a consent's days as they were, and the list of handovers.
- That work and corrections are saved with the percentage and the day that were sent, that
  `first_report` and the list of corrections show them, and that a revoked consent keeps its room
  for 14 days.
- Who may see and do what, even if their token or roles are taken away while they send a request.
  No reply tells an arborist of another's pending or refused applications, what became of their
  evidence, who pruned a tree, or who had an application before or after them. By watching its totals
  they can still work out that someone was granted or cut a percentage, or that a cut was corrected,
  and ids show how many records others have made. A new applicant reads the description and the
  decision's reason as they were written, even if those name someone.
- That a valid request is accepted, and races and retries. An approval that's under way counts an
  entry or a correction that's saved before it. If a handover races the applicant's report,
  one of them is refused.
- Decisions, handovers, entries, corrections, statuses, totals, pruners and violations are also
  compared with a plain model, over years of random requests.

**Trusted:** the server's clock, what arborists report, what officers enter and correct (including
that work by nobody known, or on an application that they handed on, isn't their own), that each
person has one account, that the administrator doesn't use the tokens that they hand out, and that no
tree is registered under two tags.
