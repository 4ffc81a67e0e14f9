# Protected tree consent register

This is an HTTP service for a town that protects its trees. Arborists apply for consent to prune a
tree, officers decide, and an administrator caps how much of a tree's crown may go in a rolling span
of years. The service also tracks the evidence for emergency work, and says which trees are near
their cap and who pruned them. It keeps its data in Postgres.

## Running it
From the project's top, this builds the server and starts it on a new development database.

```sh
stet build
export ADMIN_TOKEN=$(openssl rand -hex 16)
DATA=$(mktemp -d) kit/bin/with-database tmp/main &
curl -s --retry 30 --retry-delay 1 --retry-connrefused -o /dev/null 127.0.0.1:8080/healthz
```

In the same shell, the administrator adds Ann, an arborist, and Olga, an officer. Olga registers a
tree and approves Ann's application to cut 20% of it. Ann reports the work, and then an emergency.

```sh
call() { curl -s -w '\n' -H "Authorization: Bearer $1" "127.0.0.1:8080$2" "${@:3}"; }
call $ADMIN_TOKEN /accounts --json '{"name": "Ann", "roles": ["arborist"]}'
call $ADMIN_TOKEN /accounts --json '{"name": "Olga", "roles": ["officer"]}'
ANN=$(call $ADMIN_TOKEN /accounts/2/token -X POST | cut -d'"' -f4)
OLGA=$(call $ADMIN_TOKEN /accounts/3/token -X POST | cut -d'"' -f4)
TODAY=$(date -u +%F)

call $OLGA /sites --json '{"name": "The green", "address": "High Street"}'
call $OLGA /trees --json '{"site_id": 1, "tag": "T1", "species": "Oak"}'
call $ANN /applications --json '{"tree_id": 1, "percent": 20, "description": "Thin the crown"}'
call $OLGA /applications/1/decision --json '{"outcome": "approved", "reason": "Good practice"}'
call $ANN /applications/1/work --json '{"percent": 20, "done_on": "'$TODAY'"}'
call $ANN /emergencies --json '{"tree_id": 1, "percent": 8, "done_on": "'$TODAY'", "danger": "A split limb"}'
call $OLGA /trees/near-cap
kill $!
```

The last reply lists the tree with 28% cut by Ann and 2% remaining, and `kill` stops the server.

To run it for a town, build it with `stet release` and give it these settings.

| Setting | What it is |
|-|-|
| `DATABASE_URL` | A database on Postgres 14 or later. The server creates its own tables, and any number of copies can share them |
| `ADMIN_TOKEN` | The administrator's token, of at least 16 bytes |
| `TIME_ZONE` | The town's, such as `Europe/London`, which decides when a day ends. The default is UTC |
| `HOST`, `PORT`, `HOSTS` | Where it listens, by default 127.0.0.1:8080, and the names that it answers to |

Stop any older builds when you upgrade. Those from before corrections would show work by its first
figures, and won't start again. Those from before officers could send evidence do start, but they
answer 500 where the database now refuses, and don't show who sent a file.

## The main rules
- **Percentages add up,** so two cuts of 20% count as 40%. The cap is 30% in 5 years until the
  administrator sets another.
- **A consent** can be used on the day it's granted and for 365 days after. It reserves its whole
  percentage until the work is reported, or until it lapses 14 days after its last day. It still
  stands if its tree later goes over the cap, and an officer judges whether to revoke it.
- **Work always counts,** even if it broke the rules. It's then listed as a violation: `no_consent`,
  `over_consent`, `reported_late` or `no_timely_evidence`.
- **Emergency work** needs a JPEG, PNG or PDF as evidence by the end of the 7th day after it. A file
  counts unless an officer rejects it, so a slow review puts nobody in violation.
- **Officers keep the record true.** They hand applications to other arborists, enter work that
  nobody reported, and correct work's figures. A correction to 0% cancels work. To put right a wrong
  tree or person, they cancel the work and record it again.

NOTES.md has the rules that must always hold, such as what an officer can't do for themselves, and
the smaller ones.

## Routes
Each route takes `Authorization: Bearer TOKEN`, apart from `GET /healthz`. Arborists see only their
own records and each tree's totals. Officers and the administrator see everyone's.

| Route | Who | Body or query |
|-|-|-|
| `POST /accounts`, `PUT /accounts/:id/roles` | administrator | `name` (when adding), and `roles` from `arborist` and `officer` |
| `POST /accounts/:id/token` | administrator | A new token ends the last one |
| `GET /accounts` | officer or administrator | |
| `PUT /policy` | administrator | `cap_percent`, `window_years` |
| `POST /sites` | officer | `name`, `address` |
| `POST /trees` | officer | `site_id`, `tag`, `species` |
| `POST /applications` | arborist | `tree_id`, a whole `percent`, `description` |
| `POST /applications/:id/decision` | officer | `outcome` (`approved` or `refused`), `reason` |
| `POST /applications/:id/revocation` | officer | `reason` |
| `POST /applications/:id/handover` | officer | `arborist_id`, `reason` |
| `POST /applications/:id/withdrawal` | its applicant | |
| `POST /applications/:id/work` | its applicant | The `percent` that was cut, `done_on` |
| `POST /emergencies` | arborist | `tree_id`, `percent`, `done_on`, `danger`. The reply's `id` is the work's |
| `POST /work` | officer | `percent`, `done_on`, `reason`, and either `application_id`, or `tree_id` with an `arborist_id` if it's known |
| `POST /work/:id/corrections` | officer | `percent` (0 to 100), `done_on`, `reason` |
| `POST /work/:id/evidence` | its arborist, or an officer | The file's bytes |
| `POST /evidence/:id/acceptance`, `/evidence/:id/rejection` | officer | `reason` |
| `GET /trees/near-cap` | any role | `?within=5` lists those with at most 5% left, fullest first, and who pruned them |
| `GET /trees/:id/standing` | any role | The same, for one tree |
| `GET /applications`, `/applications/:id` | any role | `?tree_id=`, `?status=` (`pending`, `approved`, `refused`, `withdrawn`, `revoked`, `expired`, `lapsed` or `completed`) |
| `GET /applications/:id/handovers` | officer or administrator | Oldest first, each with `from_id`, `to_id`, `officer_id`, `reason` and `handed_on` |
| `GET /work`, `/work/:id` | any role | `?tree_id=`, `?corrected=` (`true` or `false`) |
| `GET /work/:id/corrections` | any role | Oldest first, each with `percent`, `done_on`, `officer_id`, `reason` and `corrected_on` |
| `GET /evidence`, `/evidence/:id/file` | any role | `?work_id=`, `?status=` (`unreviewed`, `accepted` or `rejected`) |
| `GET /trees`, `/trees/:id` | any role | `?site_id=` |
| `GET /violations`, `/sites`, `/sites/:id`, `/policy`, `/me` | any role | |

A list has up to 100 `items`, and a `next` to send as `?after=` if there are more. An error has an
`error` message, and often a `code` such as `over_cap`. To retry a write safely, send it with an
`Idempotency-Key` header, which is remembered for 24 hours.

## What's proved and what's only tested
`stet prove` proves the claims, and `stet test --scripts` runs the tests.

**No proof can see into SQL.** Each rule below is proved of what a request read from the database,
and of what it asks to save. That it reads and saves the right rows is only tested. That includes
finding a tree's history, work's latest figures and files, an application's status and consent, the
caller's roles, and who held, approved, corrected or accepted something.

**These are proved of every route,** including any that's added later (src/main.stet).
- A consent is for what a pending application asked, and starts today. When it's given, it fits the
  cap in every window that ends that day or later, counting all cuts and open consents. Later work,
  a correction or a change to the cap can still take the tree over.
- No officer gives consent for an application that they have held, hands it over, or enters or
  corrects its work. Nor do they enter, correct or accept evidence of work in their own name.
- No consent is given if any work on its tree was last corrected by someone who has held the
  application.
- Only a pending or approved application is handed over. It goes to another arborist, and never to
  the officer who approved it or who's handing it over.
- Work on an application is marked as a violation exactly when it has no consent, is outside the
  consent's percentage or days, or is recorded after the consent lapsed. If a faster clock has dated
  one of the tree's approvals after today, lapsing goes by that day. A correction is marked by the
  same rule, as of the day that the work was first judged, unless it cancels the work.
- A revocation never lengthens a consent, and leaves no day after today to use it.
- Work is never dated in the future, nor corrected to a day after its report. An emergency's deadline
  is the 7th day after its latest date. Evidence and handovers are dated the day that they're saved.
- A file is saved with its sender's id exactly when that isn't its work's arborist. Only an
  unreviewed file is accepted, and none is rejected twice. An officer who's an arborist doesn't
  reject one that another officer accepted, unless it's of their own work.

The compiler checks that consents, handovers, work, corrections, evidence and its reviews are only
saved through src/ledger.stet, where these rules apply. Withdrawals, refusals and changes to the cap
have no proved rule.

**These are proved of the replies and the arithmetic,** for every call that returns.
- Cancelled work is never shown as a violation. Other emergency work is shown as one exactly when its
  deadline has passed and it has no timely file that isn't rejected. The rest shows the mark that was
  saved, and the lists of work and violations show all that their query found.
- Once evidence is overdue, neither waiting, later files nor rejections clear the violation, unless
  the clock is set back.
- The cap check only turns down an application that doesn't fit, unless the clock has been set back.
- Work that keeps to its consent, as first recorded, takes no more room than the consent was
  reserving. That isn't so of a correction, which can take a tree over its cap with no violation.

**The database checks the main rules again** on each write, whoever sends it. For example, it
refuses a consent that's over the cap, an officer's approval of their own application, a breach
that's left unmarked, and any rewriting of the history. The top of src/database.stet lists them all.

**Everything else is only tested,** and these matter most.
- The tests check that `GET /violations` finds every violation, that accepting a file never adds or
  clears one, and that an officer's file counts like the arborist's.
- They check who may see and do what, and that no reply tells an arborist about another's records.
- They check that a valid request is accepted and saved as it was sent, and try races and retries.
- They check totals, the near-cap list, who pruned a tree, statuses, paging, the order of refusals,
  the 365 and 14 days, the limits on files, and that a handover changes only the applicant.
- They compare the server with a plain model, over years of random requests.

**The service trusts** its clock, what arborists report, and what officers enter and correct,
including whose work it was. It also trusts that each person has one account, that the administrator
doesn't use the tokens that they hand out, and that no tree is registered under two tags.

## Limits
An officer who's also an arborist can do these things to a competitor. They're allowed, since each
is on record under the officer's id.
- **They can make room with an entry.** Entering 1% on an unused consent for 30% completes it, so
  the officer's own 29% can be approved and the arborist's report is refused. Another officer can
  correct the entry to what was really cut, and revoke the new consent if the tree is then over its
  cap.
- **They can use up an emergency's 20 files,** so that its arborist's own is refused. Another officer
  can reject one to make room, which has to be done by the deadline for the new file to be timely.
- **They can make accepted evidence late,** by correcting the emergency to an earlier day. Another
  officer can correct it back, which clears the violation.
- They can refuse an application, revoke a consent, or reject a file that's unreviewed.
- They can correct work on a tree where they already have a consent, or be handed a consent that
  their correction made room for.

The register has these other limits.
- Cancelling work doesn't give its consent back, so the arborist has to apply again. If the work is
  entered again on the tree, it's `no_consent`.
- Work that's been done should be reported before its application is handed over. Otherwise it goes
  in the new arborist's name.
- A tree can move between the near-cap list's pages while they're read, and be missed.
- An approval that's held up by `own_correction` needs an officer who may correct that work and
  hasn't held the application. If the town has none, the application can't be approved.
- An emergency or an entry on a tree that's sent twice without an idempotency key, or after the key's
  24 hours, counts twice until an officer cancels one.
- An arborist can tell from a tree's totals that someone was granted or cut a percentage, and from
  ids, which are in order, how many records others have made. A new applicant reads the description
  and the decision's reason as they were written, even if those name someone.
- Uploads have no quota. If someone abuses that, the administrator can take away their role.
