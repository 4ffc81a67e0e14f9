// The only statements that write consents, handovers, work, corrections, evidence and its reviews.
// They save what they're given, and the claims in main.stet say what a route has to read and check
// before it calls one.
import sql
import time { Date }
import server/db { Tx }
import server/row
import ./access { Arborist, Officer, Sender, Works }
import ./applications { Application }
import ./cap { Consent, Cut }
import ./consents { Breach, Verdict }
import ./figures { Revision }
import ./file_kinds { Kind }

pub fn add_consent(officer: Officer, edit tx: Tx, application: Application, consent: Consent) {
  tx.execute("""
    insert into {access.consents_to_change(officer)}
      (application_id, tree_id, percent, first_day, last_day, report_by)
    values ({application.id}, {application.tree_id}, {consent.percent}, {consent.first_day},
      {consent.last_day}, {consent.report_by})
    """)
}

pub fn revoke_consent(
  officer: Officer,
  edit tx: Tx,
  application_id: Int,
  shortened: Consent,
  revoked_on: Date,
  reason: Str,
) {
  tx.must_change("""
    update {access.consents_to_change(officer)}
    set last_day = {shortened.last_day}, report_by = {shortened.report_by},
      revoked_by = {officer.id}, revoked_on = {revoked_on}, revocation_reason = {reason}
    where application_id = {application_id}
    """)
}

// No route reads `first_applicant_id`, but the database's rules refuse a handover without it. They
// run at the commit, when `applicant_id` has changed, and check the first `from_id` against it.
pub fn add_handover(
  officer: Officer,
  edit tx: Tx,
  application: Application,
  to_id: Int,
  handed_on: Date,
  reason: Str,
) {
  tx.must_change("""
    update {access.applications_to_hand_over(officer)}
    set applicant_id = {to_id}, first_applicant_id = coalesce(first_applicant_id, applicant_id)
    where id = {application.id}
    """)

  tx.execute("""
    insert into {access.handovers_to_add(officer)}
      (application_id, from_id, to_id, officer_id, reason, handed_on)
    values ({application.id}, {application.applicant_id}, {to_id}, {officer.id}, {reason}, {handed_on})
    """)
}

// Work is recorded in four ways, which each fill in some of these columns and return the new id.
data NewWork {
  tree_id: Int,
  arborist_id: Int?,
  cut: Cut,
  reported_on: Date,
  application_id: Int? = none,
  breach: Breach? = none,
  judged_on: Date? = none,
  danger: Str? = none,
  evidence_due_on: Date? = none,
  entered_by: Int? = none,
  entry_reason: Str? = none,
}

fn insert_work(edit tx: Tx, rows: sql.Writable<Works, sql.Everyone>, new: NewWork) -> Int {
  row.required(tx.execute_one<Int>("""
    insert into {rows}
      (tree_id, arborist_id, percent, done_on, reported_on, application_id, breach, judged_on,
        danger, evidence_due_on, entered_by, entry_reason)
    values ({new.tree_id}, {new.arborist_id}, {new.cut.percent}, {new.cut.done_on},
      {new.reported_on}, {new.application_id}, {new.breach}, {new.judged_on}, {new.danger},
      {new.evidence_due_on}, {new.entered_by}, {new.entry_reason})
    returning id
    """))
}

pub fn add_report(
  arborist: Arborist,
  edit tx: Tx,
  application: Application,
  cut: Cut,
  reported_on: Date,
  verdict: Verdict,
) -> Int {
  insert_work(edit tx, access.work_to_add(arborist), NewWork {
    tree_id: application.tree_id,
    arborist_id: arborist.id,
    cut,
    reported_on,
    application_id: application.id,
    breach: verdict.breach,
    judged_on: verdict.judged_on,
  })
}

pub fn add_emergency(
  arborist: Arborist,
  edit tx: Tx,
  tree_id: Int,
  cut: Cut,
  reported_on: Date,
  due_on: Date,
  danger: Str,
) -> Int {
  insert_work(edit tx, access.work_to_add(arborist), NewWork {
    tree_id,
    arborist_id: arborist.id,
    cut,
    reported_on,
    danger,
    evidence_due_on: due_on,
  })
}

pub fn enter_on_application(
  officer: Officer,
  edit tx: Tx,
  application: Application,
  cut: Cut,
  reported_on: Date,
  verdict: Verdict,
  reason: Str,
) -> Int {
  insert_work(edit tx, access.work_to_enter(officer), NewWork {
    tree_id: application.tree_id,
    arborist_id: application.applicant_id,
    cut,
    reported_on,
    application_id: application.id,
    breach: verdict.breach,
    judged_on: verdict.judged_on,
    entered_by: officer.id,
    entry_reason: reason,
  })
}

pub fn enter_on_tree(
  officer: Officer,
  edit tx: Tx,
  tree_id: Int,
  arborist_id: Int?,
  cut: Cut,
  reported_on: Date,
  reason: Str,
) -> Int {
  insert_work(edit tx, access.work_to_enter(officer), NewWork {
    tree_id,
    arborist_id,
    cut,
    reported_on,
    breach: :no_consent,
    entered_by: officer.id,
    entry_reason: reason,
  })
}

// Returns the file's id.
pub fn add_evidence(
  sender: Sender,
  edit tx: Tx,
  work_id: Int,
  submitted_on: Date,
  submitted_by: Int?,
  kind: Kind,
  content: [u8],
) -> Int {
  row.required(tx.execute_one<Int>("""
    insert into {access.evidence_to_add(sender)} (work_id, kind, content, submitted_on, submitted_by)
    values ({work_id}, {kind}, {content}, {submitted_on}, {submitted_by}) returning id
    """))
}

pub fn add_correction(
  officer: Officer,
  edit tx: Tx,
  work_id: Int,
  revision: Revision,
  corrected_on: Date,
  reason: Str,
) {
  tx.execute("""
    insert into {access.corrections_to_add(officer)}
      (work_id, percent, done_on, breach, evidence_due_on, officer_id, reason, corrected_on)
    values ({work_id}, {revision.percent}, {revision.done_on}, {revision.breach},
      {revision.evidence_due_on}, {officer.id}, {reason}, {corrected_on})
    """)
}

pub fn add_acceptance(
  officer: Officer,
  edit tx: Tx,
  evidence_id: Int,
  accepted_on: Date,
  reason: Str,
) {
  tx.execute("""
    insert into {access.acceptances_to_add(officer)} (evidence_id, officer_id, reason, accepted_on)
    values ({evidence_id}, {officer.id}, {reason}, {accepted_on})
    """)
}

pub fn add_rejection(
  officer: Officer,
  edit tx: Tx,
  evidence_id: Int,
  rejected_on: Date,
  reason: Str,
) {
  tx.execute("""
    insert into {access.rejections_to_add(officer)} (evidence_id, officer_id, reason, rejected_on)
    values ({evidence_id}, {officer.id}, {reason}, {rejected_on})
    """)
}
