// Evidence of the danger that emergency work dealt with. It's a photograph or a document, and
// counts unless an officer rejects it. Accepting it only records that an officer has checked it.
import error
import json { Json }
import sql { Row }
import time { Date }
import server/db { Db, Page, Tx }
import server/http { Created }
import server/row
import server/verbs { Verbs }
import ./access { Evidence, Member, Officer, Sender }
import ./calendar
import ./fields { Paging, Prose }
import ./figures
import ./file_kinds { Kind, kind_of }
import ./impartiality
import ./ledger

const max_file_bytes = 10_000_000
const max_files_for_each_emergency = 20

pub fn add_routes(edit router: http.Router<access.Bearer>) {
  router.with(http.Options { max_body: max_file_bytes }, group => {
    group.change("POST /work/:id/evidence", submit)
  })

  router.query("GET /evidence", list_evidence)
  router.query("GET /evidence/:id/file", download)
  router.change("POST /evidence/:id/acceptance", accept)
  router.change("POST /evidence/:id/rejection", reject)
}

data Submitted is Json { id: Int, is_timely: Bool }

// Late evidence is kept too, for whoever follows up the violation.
fn submit(sender: Sender, edit tx: Tx, id: Int, body: http.Body) -> Created<Submitted> {
  today = calendar.today()
  work = figures.find(edit tx, access.work_for_evidence_sender(sender), id)
  due_on = work.evidence_due_on
    else fail error.conflict("Only emergency work takes evidence.", code: "not_an_emergency")
  kind = kind_of(body.bytes)
    else fail error.new(415, "Evidence has to be a JPEG, PNG or PDF file.", code: "not_evidence")

  count = row.required(tx.one<Int>("""
    select count(*) from {access.all_evidence()}
    where work_id = {id}
      and not exists (select 1 from {access.rejections()} where rejection.evidence_id = evidence.id)
    """))

  if count >= max_files_for_each_emergency {
    fail error.conflict(
      "That work already has {count} files that aren't rejected.",
      code: "too_many_files",
    )
  }

  submitted_by: Int? = if work.arborist_id == some(sender.id) { none } else { sender.id }
  evidence_id = ledger.add_evidence(sender, edit tx, id, today, submitted_by, kind, body.bytes)
  Created(Submitted { id: evidence_id, is_timely: today <= due_on })
}

pub type Status = unreviewed | accepted | rejected
Status is Json
pub Status is Row

// A file that was accepted and then rejected has both records. One from its work's own arborist has
// no `submitted_by`.
data Entry is Json, Row {
  id: Int,
  work_id: Int,
  kind: Kind,
  submitted_on: Date,
  submitted_by: Int?,
  status: Status,
  accepted_by: Int?,
  accepted_on: Date?,
  acceptance_reason: Text?,
  rejected_by: Int?,
  rejected_on: Date?,
  rejection_reason: Text?,
}

fn entries(rows: sql.Rows<Evidence>) -> sql.Rows<Entry> {
  """
    select evidence.id, evidence.work_id, evidence.kind, evidence.submitted_on, evidence.submitted_by,
      case
        when rejection.evidence_id is not null then 'rejected'
        when acceptance.evidence_id is not null then 'accepted'
        else 'unreviewed'
      end as status,
      acceptance.officer_id as accepted_by, acceptance.accepted_on,
      acceptance.reason as acceptance_reason,
      rejection.officer_id as rejected_by, rejection.rejected_on, rejection.reason as rejection_reason
    from {rows}
      left join {access.acceptances()} on acceptance.evidence_id = evidence.id
      left join {access.rejections()} on rejection.evidence_id = evidence.id
    """
}

data Filter is http.Query { work_id: Int? = none, status: Status? = none }

fn list_evidence(member: Member, edit tx: Tx, filter: Filter, paging: Paging) -> Page<Entry> {
  var rows = entries(access.visible_evidence(member))
  if filter.work_id is some(work_id) { rows = rows.where("work_id = {work_id}") }
  if filter.status is some(status) { rows = rows.where("status = {status}") }
  tx.page<Entry>(rows, "id", paging.page())
}

data File is Row { id: Int, kind: Kind, content: List<u8> }

fn download(member: Member, edit tx: Tx, id: Int) -> http.Response {
  file = error.found(tx.find<File>(access.visible_evidence(member), id))
  http.user_file_download(file.kind.media_type, "evidence-{id}.{file.kind.name}", file.content)
}

pub data Review { arborist_id: Int?, status: Status, accepted_by: Int? }
pub Review is Row

// Returns whose work a file is for, and how far its review has got. Fails with 404 if there's none.
pub fn find_review(_: Officer, edit tx: Tx, id: Int) -> Review {
  error.found(tx.one<Review>("""
    select work.arborist_id, entry.status, entry.accepted_by
    from {entries(access.all_evidence())} entry join {access.all_work()} on work.id = entry.work_id
    where entry.id = {id}
    """))
}

fn already_rejected() -> error.Error {
  error.conflict("That evidence has been rejected.", code: "already_rejected")
}

data Acceptance is Json { reason: Prose }

fn accept(officer: Officer, edit tx: Tx, id: Int, acceptance: Acceptance) {
  // It saves nothing that a violation depends on.
  claim never uses Db.write except [ledger.add_acceptance]

  review = find_review(officer, edit tx, id)
  impartiality.check_may_accept(officer, review.arborist_id)
  match review.status {
    :rejected => fail already_rejected()
    :accepted => fail error.conflict("That evidence has been accepted.", code: "already_accepted")
    :unreviewed => ledger.add_acceptance(officer, edit tx, id, calendar.today(), acceptance.reason)
  }
}

data Rejection is Json { reason: Prose }

// A rejection can only add a violation. An officer who's also an arborist could use that against a
// competitor, so they can't overrule another officer's acceptance. They gain nothing by rejecting
// their own evidence, so that's always allowed.
fn reject(officer: Officer, edit tx: Tx, id: Int, rejection: Rejection) {
  review = find_review(officer, edit tx, id)
  if review.status == :rejected { fail already_rejected() }

  is_competitor = officer.is_arborist and review.arborist_id != some(officer.id)
  if is_competitor and review.accepted_by is some(accepter_id) and accepter_id != officer.id {
    fail error.forbidden(
      "An arborist can't reject evidence that another officer has accepted.",
      code: "accepted_by_another",
    )
  }

  ledger.add_rejection(officer, edit tx, id, calendar.today(), rejection.reason)
}
