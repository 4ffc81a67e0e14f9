# Protected tree consent register

An HTTP service on Postgres. Arborists apply to prune a town's protected trees, officers decide, and
an administrator caps how much of a crown may go in a rolling span of years. It also tracks evidence
for emergency work, and says which trees are near their cap and who pruned them.

## The town's rules
- **Percentages add up.** Two cuts of 20% count as 40%. A cut counts until its anniversary at the end
  of the span.
- **A consent** can be used on the day it's granted and for 365 days after. It reserves its whole
  percentage until the work is reported, or until it lapses 14 days after its last day. Withdrawing
  it frees that at once. Revoking it makes today its last day.
- **Evidence** is a JPEG, PNG or PDF, from the arborist, by the end of the 7th day after the emergency
  work. Only the file's first bytes are checked, so it counts unless an officer rejects it. An
  emergency can have 20 files of up to 10 MB each.
- **Reported work always counts,** even if it broke the rules. It's then listed as a violation:
  `no_timely_evidence`, `no_consent`, `over_consent` or `reported_late`.

NOTES.md has the open questions and the smaller rules.

## Running it
Build it with `stet build`, which writes tmp/main, or with `stet release` to ship it. It needs
Postgres 14 or later, and creates its own tables. Any number of copies can share a database.

| Setting | What it is |
|-|-|
| `DATABASE_URL` | The database. If it isn't set, `kit/bin/with-database` starts one for development |
| `ADMIN_TOKEN` | The administrator's token, of at least 16 bytes |
| `TIME_ZONE` | The town's, such as `Europe/London`, which decides when a day ends. The default is UTC |
| `HOST`, `PORT`, `HOSTS` | Where it listens, by default 127.0.0.1:8080, and the names that it answers to |

```sh
export ADMIN_TOKEN=$(openssl rand -hex 16)
kit/bin/with-database tmp/main &
```
Once it's listening:
```sh
call() { curl -s -w '\n' -H "Authorization: Bearer $1" "127.0.0.1:8080$2" "${@:3}"; }
call $ADMIN_TOKEN /accounts --json '{"name": "Ann", "roles": ["arborist"]}'
call $ADMIN_TOKEN /accounts --json '{"name": "Olga", "roles": ["officer", "arborist"]}'
ANN=$(call $ADMIN_TOKEN /accounts/2/token -X POST | cut -d'"' -f4)
OLGA=$(call $ADMIN_TOKEN /accounts/3/token -X POST | cut -d'"' -f4)

call $OLGA /sites --json '{"name": "The green", "address": "High Street"}'
call $OLGA /trees --json '{"site_id": 1, "tag": "T1", "species": "Oak"}'
call $ANN /applications --json '{"tree_id": 1, "percent": 20, "description": "Thin the crown"}'
call $OLGA /applications/1/decision --json '{"outcome": "approved", "reason": "Good practice"}'
call $ANN /emergencies --json '{"tree_id": 1, "percent": 8, "done_on": "'$(date -u +%F)'", "danger": "A split limb"}'
call $OLGA /trees/near-cap
```

## Routes
Each takes `Authorization: Bearer TOKEN`, apart from `GET /healthz`. Arborists see only their own
applications, work, evidence and violations, and officers and the administrator see everyone's.

| Route | Who | Body or query |
|-|-|-|
| `POST /accounts`, `PUT /accounts/:id/roles` | administrator | `name` (when adding), and `roles` from `arborist` and `officer` |
| `POST /accounts/:id/token`, `GET /accounts` | administrator | A new token ends the last one |
| `PUT /policy` | administrator | `cap_percent`, `window_years` |
| `POST /sites` | officer | `name`, `address` |
| `POST /trees` | officer | `site_id`, `tag`, `species` |
| `POST /applications` | arborist | `tree_id`, a whole `percent`, `description` |
| `POST /applications/:id/decision` | officer | `outcome` (`approved` or `refused`), `reason` |
| `POST /applications/:id/revocation` | officer | `reason` |
| `POST /applications/:id/withdrawal` | its applicant | |
| `POST /applications/:id/work` | its applicant | The `percent` that was cut, `done_on` |
| `POST /emergencies` | arborist | `tree_id`, `percent`, `done_on`, `danger`. The reply's `id` is the work's |
| `POST /work/:id/evidence` | its arborist | The file's bytes |
| `POST /evidence/:id/rejection` | officer | `reason` |
| `GET /trees/near-cap` | any role | `?within=5` lists those with at most 5% left, fullest first, and who pruned them |
| `GET /trees/:id/standing` | any role | The same, for one tree |
| `GET /applications`, `/applications/:id` | any role | `?tree_id=`, `?status=` (`pending`, `approved`, `refused`, `withdrawn`, `revoked`, `lapsed` or `completed`) |
| `GET /work`, `/work/:id` | any role | `?tree_id=` |
| `GET /evidence`, `/evidence/:id/file` | any role | `?work_id=` |
| `GET /trees`, `/trees/:id` | any role | `?site_id=` |
| `GET /violations`, `/sites`, `/sites/:id`, `/policy`, `/me` | any role | |

A list has up to 100 `items`, and a `next` to send as `?after=` if there are more. An error has an
`error` message, and often a `code` such as `over_cap`. To retry a write safely, send it with an
`Idempotency-Key` header. Without one, an emergency that's sent twice counts twice.

## What's proved, checked and tested
**Proved,** of the functions in src/cap.stet and src/consents.stet, for every call that
returns, whatever history and dates it's given:
- A consent is only granted if no window that ends today or later can then go over the cap, counting
  all cuts, and each open consent on any day that it could be used.
- A consent is never granted to the officer who is deciding. Anyone else's is granted if it fits,
  unless the clock has been set back.
- Work on an application is flagged exactly when it's outside its consent's percentage or days, is
  reported after that lapsed, or has none. Unflagged work never puts more in a window than was reserved.
- Revoking a consent never lengthens it, and leaves it no day after today.

Reading those histories from the database, and saving the answers, are only tested.

**Checked by the database** at each commit (src/database.stet): a new consent fits the cap, and was
approved by an account other than the applicant's. Emergency work has a deadline. Decisions, work,
evidence and rejections are never changed or deleted, and a consent never grows.

**Only tested:** the list of violations, including that emergency work without timely evidence is on
it; the near-cap list; the lengths of the periods above; who may see and do what; and races and
retries. Totals, decisions and violations are also compared with a plain model, over years of random
requests.

**Trusted:** the server's clock, what arborists report, that each person has one account, and that
no tree is registered under two tags.
