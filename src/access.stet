// Who is calling, and which rows they may reach. A statement takes each table from one of these
// functions, so a handler can only reach what its caller may. One that only reads is named for
// whose rows it gives or who may ask, and not for the first route that needed it.

import error
import json { Json }
import keys
import sql { Row }
import server/auth
import server/db { Tx }
import server/http { SignedIn }
import server/tables
import server/verbs

// ## Signing in

// One person may have several roles, as an officer who also works as an arborist does.
pub type Role = arborist | officer | administrator
pub Role is Json
pub Role is Row

// The first migration adds this account, which is the only administrator.
const administrator_id = 1

// Who signed in, and with which token. The administrator's is a setting, so it has no stored hash.
pub type Bearer { account_id: Int, token_hash: List<u8>? }

// Idempotency keys go by this, so they outlast a change of token.
fn name_of(bearer: Bearer) -> Text { "{bearer.account_id}" }

data Account is Row { id: Int, roles: List<Role>, token_hash: List<u8>? }

// Roles aren't ranks, so the library is given none, and each request reads them in its own
// transaction.
pub fn sign_in(request: http.SignInRequest, admin_token: keys.Key) -> auth.SignIn<Bearer> {
  proof = auth.verify_key("ADMIN_TOKEN", request.bearer(), admin_token) catch e {
    return auth.key_unavailable(e)
  }

  if proof is not none {
    administrator = Bearer { account_id: administrator_id, token_hash: none }
    return auth.by_proof_lookup_with_id(proof, _ => :found(copy administrator, 0), name_of)
  }

  auth.by_hash_with_id(request.bearer(), hash => {
    owner = Accounts.whole().find_by_token<Account>("token_hash", hash) else return :unknown
    :found(Bearer { account_id: owner.id, token_hash: owner.token_hash }, 0)
  }, name_of)
}

// ## Callers
// A handler's first parameter is one of these, and it only runs once `admit` has returned.

// Signing in comes before the request's body and its transaction, so the token is checked again.
fn account_with_role(edit tx: Tx, by: SignedIn<Bearer>, allowed: [Role]) -> Account {
  account =
    tx.find<Account>(Accounts.rows(), by.id.account_id) else panic("accounts are never deleted")
  if account.token_hash != by.id.token_hash {
    fail error.new(401, "That token has been replaced.", code: "token_replaced")
  }

  if not account.roles.any(role => allowed.has(role)) {
    fail error.forbidden("Your roles don't allow that.", code: "wrong_role")
  }

  account
}

// Anyone who has a role. Someone whose roles have all been taken away is refused everywhere.
pub check Member { pub readonly id: Int, roles: List<Role> }

pub Member is verbs.Caller<Bearer> {
  checks = ["any role"]
  fn admit(take by: SignedIn<Bearer>, _given: (), edit tx: Tx) -> Member {
    Account { id, roles, token_hash: _ } = account_with_role(edit tx, by, Role.all)
    Member { id, roles }
  }
}

// Officers and the administrator see everyone's records, and arborists only their own.
fn Member.sees_all(self) -> Bool { @roles.has(:officer) or @roles.has(:administrator) }

pub check Arborist { pub readonly id: Int }

pub Arborist is verbs.Caller<Bearer> {
  checks = ["arborist"]
  fn admit(take by: SignedIn<Bearer>, _given: (), edit tx: Tx) -> Arborist {
    Arborist { id: account_with_role(edit tx, by, [:arborist]).id }
  }
}

pub check Officer { pub readonly id: Int, pub readonly is_arborist: Bool }

pub Officer is verbs.Caller<Bearer> {
  checks = ["officer"]
  fn admit(take by: SignedIn<Bearer>, _given: (), edit tx: Tx) -> Officer {
    account = account_with_role(edit tx, by, [:officer])
    Officer { id: account.id, is_arborist: account.roles.has(:arborist) }
  }
}

pub check Administrator { pub readonly id: Int }

pub Administrator is verbs.Caller<Bearer> {
  checks = ["administrator"]
  fn admit(take by: SignedIn<Bearer>, _given: (), edit tx: Tx) -> Administrator {
    Administrator { id: account_with_role(edit tx, by, [:administrator]).id }
  }
}

// An officer or the administrator.
pub check Official { pub readonly id: Int }

pub Official is verbs.Caller<Bearer> {
  checks = ["officer or administrator"]
  fn admit(take by: SignedIn<Bearer>, _given: (), edit tx: Tx) -> Official {
    Official { id: account_with_role(edit tx, by, [:officer, :administrator]).id }
  }
}

pub fn Officer.as_official(self) -> Official { Official { id: @id } }

// An arborist or an officer, who may send evidence.
pub check Sender { pub readonly id: Int, is_officer: Bool }

pub Sender is verbs.Caller<Bearer> {
  checks = ["arborist or officer"]
  fn admit(take by: SignedIn<Bearer>, _given: (), edit tx: Tx) -> Sender {
    account = account_with_role(edit tx, by, [:arborist, :officer])
    Sender { id: account.id, is_officer: account.roles.has(:officer) }
  }
}

// ## Accounts

pub type Accounts {}
Accounts is tables.Shared { name = "account" }

// This leaves out the administrator's own account, whose token and role no route may change.
pub fn managed_accounts(administrator: Administrator) -> sql.Writable<Accounts, sql.Everyone> {
  Accounts.rows().where("id <> {administrator.id}")
}

// Everyone's, without the hashes of their tokens.
pub data Person is Json, Row { id: Int, name: Text, roles: List<Role> }

pub fn people() -> sql.Rows<Person> { "select id, name, roles from {Accounts.rows()}" }

// ## Sites and trees
// Everyone may read these, and officers add them.

pub type Sites {}
Sites is tables.Shared { name = "site" }

pub type Trees {}
Trees is tables.Shared { name = "tree" }

pub fn sites() -> sql.Rows<Sites> { Sites.rows().read_only() }
pub fn sites_to_add(_: Officer) -> sql.Writable<Sites, sql.Everyone> { Sites.rows() }
pub fn trees() -> sql.Rows<Trees> { Trees.rows().read_only() }
pub fn trees_to_add(_: Officer) -> sql.Writable<Trees, sql.Everyone> { Trees.rows() }

// ## The cap
// Everyone may read it, and the administrator sets it.

pub type Policies {}
Policies is tables.Shared { name = "policy" }

pub fn policies() -> sql.Rows<Policies> { Policies.rows().read_only() }
pub fn policies_to_add(_: Administrator) -> sql.Writable<Policies, sql.Everyone> { Policies.rows() }

// ## Applications

pub type Applications {}

Applications is tables.Shared {
  name = "application"
  fixed = ["tree_id", "percent", "description", "applied_on"]
}

pub fn own_applications(arborist: Arborist) -> sql.Writable<Applications, sql.Everyone> {
  Applications.rows().restrict_to("applicant_id = {arborist.id}")
}

pub fn visible_applications(member: Member) -> sql.Rows<Applications> {
  rows = Applications.rows().read_only()
  if member.sees_all() { rows } else { rows.where("applicant_id = {member.id}") }
}

pub fn withdrawn_applications() -> sql.Rows<Applications> {
  Applications.rows().read_only().where("withdrawn_on is not null")
}

pub fn applications_for_official(_: Official) -> sql.Rows<Applications> {
  Applications.rows().read_only()
}

pub fn applications_to_hand_over(_: Officer) -> sql.Writable<Applications, sql.Everyone> {
  Applications.rows()
}

// ## Handovers
// Officers add these. They name other arborists, so not even the applicant sees them.

pub type Handovers {}
Handovers is tables.Shared { name = "handover" }

pub fn handovers_for_official(_: Official) -> sql.Rows<Handovers> { Handovers.rows().read_only() }
pub fn handovers_to_add(_: Officer) -> sql.Writable<Handovers, sql.Everyone> { Handovers.rows() }

// ## Decisions and consents
// Officers add these. They're shown with their application, to whoever may see that.

pub type Decisions {}
Decisions is tables.Shared { name = "decision" }

pub type Consents {}
Consents is tables.Shared { name = "consent" }

pub fn decisions() -> sql.Rows<Decisions> { Decisions.rows().read_only() }
pub fn decisions_to_add(_: Officer) -> sql.Writable<Decisions, sql.Everyone> { Decisions.rows() }
pub fn consents() -> sql.Rows<Consents> { Consents.rows().read_only() }
pub fn consents_to_change(_: Officer) -> sql.Writable<Consents, sql.Everyone> { Consents.rows() }

// ## Work
// These rows have the first report. figures.stet applies the corrections.

pub type Works {}
Works is tables.Shared { name = "work" }

pub fn work_to_add(arborist: Arborist) -> sql.Writable<Works, sql.Everyone> {
  Works.rows().restrict_to("arborist_id = {arborist.id}")
}

pub fn work_to_enter(officer: Officer) -> sql.Writable<Works, sql.Everyone> {
  Works.rows().restrict_to("entered_by = {officer.id}")
}

pub fn own_work(arborist: Arborist) -> sql.Rows<Works> {
  all_work().where("arborist_id = {arborist.id}")
}

// The work that they may send evidence for.
pub fn work_for_evidence_sender(sender: Sender) -> sql.Rows<Works> {
  if sender.is_officer { all_work() } else { all_work().where("arborist_id = {sender.id}") }
}

pub fn visible_work(member: Member) -> sql.Rows<Works> {
  if member.sees_all() { all_work() } else { all_work().where("arborist_id = {member.id}") }
}

pub fn work_for_officer(_: Officer) -> sql.Rows<Works> { all_work() }
pub fn all_work() -> sql.Rows<Works> { Works.rows().read_only() }

// ## Corrections
// Officers add these. They're seen by whoever may see their work.

pub type Corrections {}
Corrections is tables.Shared { name = "correction" }

pub fn corrections() -> sql.Rows<Corrections> { Corrections.rows().read_only() }

pub fn visible_corrections(member: Member) -> sql.Rows<Corrections> {
  corrections()
    .where("exists (select 1 from {visible_work(member)} where work.id = correction.work_id)")
}

pub fn corrections_to_add(_: Officer) -> sql.Writable<Corrections, sql.Everyone> {
  Corrections.rows()
}

// ## Evidence
// It's seen by whoever may see its work.

pub type Evidence {}
Evidence is tables.Shared { name = "evidence" }

pub type Rejections {}
Rejections is tables.Shared { name = "rejection" }

pub type Acceptances {}
Acceptances is tables.Shared { name = "acceptance" }

pub fn evidence_to_add(sender: Sender) -> sql.Writable<Evidence, sql.Everyone> {
  Evidence.rows().restrict_to(
    "exists (select 1 from {work_for_evidence_sender(sender)} where work.id = evidence.work_id)"
  )
}

pub fn visible_evidence(member: Member) -> sql.Rows<Evidence> {
  all_evidence()
    .where("exists (select 1 from {visible_work(member)} where work.id = evidence.work_id)")
}

pub fn all_evidence() -> sql.Rows<Evidence> { Evidence.rows().read_only() }
pub fn rejections() -> sql.Rows<Rejections> { Rejections.rows().read_only() }
pub fn rejections_to_add(_: Officer) -> sql.Writable<Rejections, sql.Everyone> { Rejections.rows() }
pub fn acceptances() -> sql.Rows<Acceptances> { Acceptances.rows().read_only() }

pub fn acceptances_to_add(_: Officer) -> sql.Writable<Acceptances, sql.Everyone> {
  Acceptances.rows()
}
