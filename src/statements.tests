// Plain SQL that database.tests and rewrites.tests send straight to a scene's database.
import sql
import server/db
import server/test_db
import ./helpers { dee_id, olga_id }

// Sends the statements as one transaction. Returns "saved", or else the whole name of the rule or
// constraint that refused them. Any other failure is a mistake in a statement, and fails the test.
pub fn outcome_of(statements: [sql.Statement]) -> Text {
  with db.Pool = db.new_pool(), db.Db = test_db.of_scene() {
    db.transaction(tx => {
      for statement in statements { tx.execute(statement) }
    }) catch e {
      message = e.operator_message()
      expect message.contains("violates") or message.contains("broke the rule")
      (_, name) = message.cut_last(' ')
      return (name else panic("it has several words")).trim_suffix(")")
    }

    "saved"
  }
}

// The statements are about tree 1, and Dee's first two applications.
pub const approved_id = 1
pub const pending_id = 2

pub fn decision(officer_id: Int, outcome: Str) -> sql.Statement {
  "insert into decision values ({pending_id}, {officer_id}, {outcome}, 'Why', '2027-03-01')"
}

pub fn consent() -> sql.Statement {
  "insert into consent values ({pending_id}, 1, 10, '2027-03-01', '2027-04-01', '2027-04-15')"
}

// By default, this keeps to Dee's consent, and is reported on the last day that it can be.
pub fn work(
  tree_id: Int = 1,
  arborist_id: Int = dee_id,
  application_id: Int = approved_id,
  percent: Int = 20,
  done_on: Str = "2027-03-01",
  reported_on: Str = "2028-03-14",
  breach: Str? = none,
) -> sql.Statement {
  """
    insert into work (tree_id, arborist_id, application_id, percent, done_on, reported_on, breach)
    values ({tree_id}, {arborist_id}, {application_id}, {percent}, {done_on}::text::date,
      {reported_on}::text::date, {breach})
    """
}

// The work was done on 26 February, and reported three days later.
pub fn emergency_due_on(due_on: Str) -> sql.Statement {
  """
    insert into work (tree_id, arborist_id, percent, done_on, reported_on, danger, evidence_due_on)
    values (1, {dee_id}, 5, '2027-02-26', '2027-03-01', 'A split', {due_on}::text::date)
    """
}

// By default, Olga enters work on the tree by nobody known.
pub fn entry(
  arborist_id: Int? = none,
  application_id: Int? = none,
  breach: Str? = "no_consent",
  entered_by: Int? = olga_id,
  reason: Str? = "Seen",
) -> sql.Statement {
  """
    insert into work (tree_id, arborist_id, application_id, percent, done_on, reported_on, breach,
      entered_by, entry_reason)
    values (1, {arborist_id}, {application_id}, 5, '2027-03-01', '2027-03-01', {breach},
      {entered_by}, {reason})
    """
}

pub fn correction(
  percent: Int = 20,
  done_on: Str = "2027-03-01",
  breach: Str? = none,
  due_on: Str? = none,
  officer_id: Int = olga_id,
  work_id: Int = 1,
) -> sql.Statement {
  """
    insert into correction
      (work_id, percent, done_on, breach, evidence_due_on, officer_id, reason, corrected_on)
    values ({work_id}, {percent}, {done_on}::text::date, {breach}, {due_on}::text::date,
      {officer_id}, 'A slip', '2028-03-14')
    """
}

pub fn handover(
  from_id: Int,
  to_id: Int,
  application_id: Int = approved_id,
  by: Int = olga_id,
) -> sql.Statement {
  """
    insert into handover (application_id, from_id, to_id, officer_id, reason, handed_on)
    values ({application_id}, {from_id}, {to_id}, {by}, 'Ill', '2027-03-01')
    """
}

pub fn applicant(
  account_id: Int,
  first_id: Int? = dee_id,
  application_id: Int = approved_id,
) -> sql.Statement {
  """
    update application set applicant_id = {account_id}, first_applicant_id = {first_id}
    where id = {application_id}
    """
}
