// The database refuses these writes by itself, whichever route or program sends them.
import keys
import sql
import server/scenarios
import server/test_db
import ./helpers {
  Town, accept_as, add_arborist, add_arborist_officer, add_officer, admin, admin_id, ann_id,
  applied, bo_id, consented, created_id, dee_id, emergency, enter_on_tree, id_of, listed_ids,
  olga_id, register_tree, reject_as, report, revoke_as, set_cap, submit_as, totals_of, with_town,
  withdraw_as,
}

with scenarios
with Keys, keys.KeyChecks = helpers.fake_keys()

// Sends the statements as one transaction. Returns "saved", or else the whole name of the rule or
// constraint that refused them. Any other failure is a mistake in a statement, and fails the test.
fn outcome_of(statements: [sql.Statement]) -> Text {
  with db.Pool = db.new_pool(), db.Db = test_db.of_scene() {
    db.transaction(tx => {
      for statement in statements { tx.execute(statement) }
    }) catch e {
      message = e.operator_message()
      expect message.contains("violates") or message.contains("broke the rule")
      (_, name) = message.cut_last(' ')
      return (name else panic("it has several words")).trim_suffix(")")
    }

    "saved"
  }
}

fn decision(officer_id: Int, outcome: Str) -> sql.Statement {
  "insert into decision values ({pending_id}, {officer_id}, {outcome}, 'Why', '2027-03-01')"
}

fn consent() -> sql.Statement {
  "insert into consent values ({pending_id}, 1, 10, '2027-03-01', '2027-04-01', '2027-04-15')"
}

// By default, this keeps to Dee's consent, and is reported on the last day that it can be.
fn work(
  tree_id: Int = 1,
  arborist_id: Int = dee_id,
  application_id: Int = approved_id,
  percent: Int = 20,
  done_on: Str = "2027-03-01",
  reported_on: Str = "2028-03-14",
  breach: Str? = none,
) -> sql.Statement {
  """
    insert into work (tree_id, arborist_id, application_id, percent, done_on, reported_on, breach)
    values ({tree_id}, {arborist_id}, {application_id}, {percent}, {done_on}::text::date,
      {reported_on}::text::date, {breach})
    """
}

// Dee has these two applications. The first has a consent for 20%, and the second asks for 10%.
const approved_id = 1
const pending_id = 2

fn with_register(scene: fn()) {
  with_town((Town { olga, dee, tree, .. }) => {
    expect consented(dee, olga, tree, 20) == approved_id and applied(dee, tree, 10) == pending_id
    scene()
  })
}

test "the database refuses a consent that no other officer approved" {
  with_register(() => {
    expect outcome_of([consent()]) == "consent_has_decision"
    expect outcome_of([decision(olga_id, "refused"), consent()]) == "consent_means_approval"
    expect outcome_of([decision(dee_id, "approved"), consent()]) == "no_self_approval"
    expect outcome_of([decision(olga_id, "approved"), consent()]) == "saved"
  })
}

test "the database refuses to change or erase a decision" {
  with_register(() => {
    expect outcome_of(["update decision set reason = 'Other'"]) == "decision_is_final"
    expect outcome_of(["delete from consent", "delete from decision"]) == "decision_is_kept"
  })
}

test "the database refuses to change or erase work" {
  with_register(() => {
    expect outcome_of([
      "insert into work values (1, 1, {dee_id}, {approved_id}, 20, '2027-03-01', '2027-03-01')",
    ]) == "saved"
    expect outcome_of(["update work set percent = 1"]) == "work_is_final"
    expect outcome_of(["delete from work"]) == "work_is_kept"
  })
}

test "the database refuses to lengthen a consent or bring one back" {
  with_register(() => {
    expect outcome_of(["update consent set report_by = '2030-01-01'"]) == "consent_only_shrinks"
    expect outcome_of(["update application set withdrawn_on = '2027-03-01'"]) == "saved"
    expect outcome_of(["update application set withdrawn_on = null"]) == "withdrawal_is_final"
  })
}

test "the database refuses a consent that's over the cap" {
  with_register(() => {
    set_cap(29, 5)
    expect outcome_of([decision(olga_id, "approved"), consent()]) == "consent_fits_cap_as_corrected"

    // The same goes once the first consent has been carried out.
    expect outcome_of([work(done_on: "2022-03-02", breach: "no_consent")]) == "saved"
    expect outcome_of([decision(olga_id, "approved"), consent()]) == "consent_fits_cap_as_corrected"

    set_cap(29, 4)
    expect outcome_of([decision(olga_id, "approved"), consent()]) == "saved"
  })
}

test "the database refuses emergency work that has no deadline" {
  with_register(() => {
    expect outcome_of([
      "insert into work values (1, 1, {dee_id}, null, 20, '2027-03-01', '2027-03-01', null, 'A split')",
    ]) == "emergency_has_deadline"
  })
}

// The work was done on 26 February, and reported three days later.
fn emergency_due_on(due_on: Str) -> sql.Statement {
  """
    insert into work (tree_id, arborist_id, percent, done_on, reported_on, danger, evidence_due_on)
    values (1, {dee_id}, 5, '2027-02-26', '2027-03-01', 'A split', {due_on}::text::date)
    """
}

test "the database refuses any deadline but the 7th day after the work" {
  with_register(() => {
    for due_on in ["2027-03-04", "2027-03-06", "2027-03-08", "infinity"] {
      expect outcome_of([emergency_due_on(due_on)]) == "evidence_due_in_7_days"
    }

    expect outcome_of([emergency_due_on("2027-03-05")]) == "saved"
  })
}

test "the database refuses to backdate evidence, or to undo its rejection" {
  with_register(() => {
    expect outcome_of([
      "insert into work values (1, 1, {dee_id}, null, 5, '2027-03-01', '2027-03-01', null, 'A split', '2027-03-08')",
      "insert into evidence values (1, 1, 'pdf', '%PDF-', '2027-03-09')",
      "insert into rejection values (1, {olga_id}, 'Blank', '2027-03-09')",
    ]) == "saved"
    expect outcome_of(["update evidence set submitted_on = '2027-03-08'"]) == "evidence_is_final"
    expect outcome_of(["update rejection set reason = 'Fine'"]) == "rejection_is_final"
    expect outcome_of(["delete from rejection"]) == "rejection_is_kept"
    expect outcome_of(["delete from rejection", "delete from evidence"]) == "evidence_is_kept"
  })
}

test "the database refuses an officer's acceptance of their own evidence, and keeps any other" {
  with_register(() => {
    expect outcome_of([
      emergency_due_on("2027-03-05"),
      "insert into evidence values (7, 1, 'pdf', '%PDF-', '2027-03-01')",
    ]) == "saved"
    expect outcome_of(["insert into acceptance values (7, {dee_id}, 'Fine', '2027-03-01')"])
      == "no_self_acceptance"
    expect outcome_of(["insert into acceptance values (7, {olga_id}, 'Fine', '2027-03-01')"])
      == "saved"
    expect outcome_of(["update acceptance set officer_id = {dee_id}"]) == "acceptance_is_final"
    expect outcome_of(["delete from acceptance"]) == "acceptance_is_kept"
  })
}

test "the database refuses a competitor's rejection of what another officer accepted" {
  with_register(() => {
    eve_id = id_of(add_arborist_officer("eve"))
    expect outcome_of([
      emergency_due_on("2027-03-05"),
      "insert into evidence select id, 1, 'pdf', '%PDF-', '2027-03-01' from generate_series(1, 4) id",
      """
        insert into acceptance
        values (1, {olga_id}, 'Fine', '2027-03-01'), (2, {eve_id}, 'Fine', '2027-03-01'),
          (3, {eve_id}, 'Fine', '2027-03-01')
        """,
    ]) == "saved"
    expect outcome_of(["insert into rejection values (1, {eve_id}, 'Blank', '2027-03-09')"])
      == "no_overruling_by_competitor"
    for (file, officer_id) in [(1, dee_id), (2, olga_id), (3, eve_id), (4, eve_id)] {
      expect outcome_of([
        "insert into rejection values ({file}, {officer_id}, 'Blank', '2027-03-09')",
      ]) == "saved"
    }
  })
}

test "the database refuses work that's put down to another tree or person" {
  with_register(() => {
    other_tree = register_tree(add_officer("otto"), "T2")
    expect outcome_of([work(tree_id: other_tree)]) == "work_matches_application"
    expect outcome_of([work(arborist_id: olga_id)]) == "work_matches_application"
    expect outcome_of([work()]) == "saved"
    expect outcome_of([work()]) == "work_application_id_key"
  })
}

test "the database refuses to leave a breach unmarked" {
  with_register(() => {
    for statement in [
      work(percent: 21),
      work(done_on: "2027-02-28"),
      work(done_on: "2028-03-01"),
      work(reported_on: "2028-03-15"),
      work(application_id: pending_id, percent: 10),
    ] {
      expect outcome_of([statement]) == "breach_is_marked"
    }

    expect outcome_of(["update application set withdrawn_on = '2027-03-01'", work()])
      == "breach_is_marked"
    expect outcome_of([work(done_on: "2028-02-29")]) == "saved"
    expect outcome_of([work(application_id: pending_id, percent: 100, breach: "no_consent")])
      == "saved"
  })
}

// By default, Olga enters work on the tree by nobody known.
fn entry(
  arborist_id: Int? = none,
  application_id: Int? = none,
  breach: Str? = "no_consent",
  entered_by: Int? = olga_id,
  reason: Str? = "Seen",
) -> sql.Statement {
  """
    insert into work (tree_id, arborist_id, application_id, percent, done_on, reported_on, breach,
      entered_by, entry_reason)
    values (1, {arborist_id}, {application_id}, 5, '2027-03-01', '2027-03-01', {breach},
      {entered_by}, {reason})
    """
}

test "the database refuses an entry that's the officer's own, unmarked or unexplained" {
  with_register(() => {
    for (statement, rule) in [
      (entry(arborist_id: olga_id), "no_self_entry"),
      (
        entry(arborist_id: dee_id, application_id: approved_id, entered_by: dee_id),
        "no_self_entry",
      ),
      (entry(application_id: approved_id), "only_tree_entry_is_nameless"),
      (entry(breach: none), "tree_entry_is_marked"),
      (entry(reason: none), "entry_has_reason"),
      (entry(entered_by: none, reason: none), "emergency_has_deadline"),
    ] {
      expect outcome_of([statement]) == rule
    }

    expect outcome_of([
      entry(),
      entry(arborist_id: dee_id, application_id: approved_id, breach: none),
    ]) == "saved"
  })
}

fn correction(
  percent: Int = 20,
  done_on: Str = "2027-03-01",
  breach: Str? = none,
  due_on: Str? = none,
  officer_id: Int = olga_id,
  work_id: Int = 1,
) -> sql.Statement {
  """
    insert into correction
      (work_id, percent, done_on, breach, evidence_due_on, officer_id, reason, corrected_on)
    values ({work_id}, {percent}, {done_on}::text::date, {breach}, {due_on}::text::date,
      {officer_id}, 'A slip', '2028-03-14')
    """
}

test "the database refuses an officer's correction of their own work, and keeps any other" {
  with_register(() => {
    expect outcome_of([work(), entry()]) == "saved"
    expect outcome_of([correction(officer_id: dee_id)]) == "no_self_correction"
    expect outcome_of([correction(), correction(percent: 0, work_id: 2)]) == "saved"
    expect outcome_of(["update correction set percent = 1"]) == "correction_is_final"
    expect outcome_of(["delete from correction"]) == "correction_is_kept"
  })
}

test "the database refuses a correction that's after its report, or hides a violation" {
  with_register(() => {
    expect outcome_of([work(), entry(), emergency_due_on("2027-03-05")]) == "saved"
    for (statement, rule) in [
      (correction(done_on: "2028-03-15", breach: "no_consent"), "correction_fits_report"),
      (correction(due_on: "2027-03-08"), "correction_fits_report"),
      (correction(percent: 0, work_id: 3), "correction_fits_report"),
      (correction(due_on: "2027-03-09", work_id: 3), "correction_due_in_7_days"),
      (correction(percent: 21), "corrected_breach_is_marked"),
      (correction(done_on: "2027-02-28"), "corrected_breach_is_marked"),
      (correction(done_on: "2028-03-01"), "corrected_breach_is_marked"),
      (correction(work_id: 2), "corrected_breach_is_marked"),
    ] {
      expect outcome_of([statement]) == rule
    }

    expect outcome_of([correction(due_on: "2027-03-08", work_id: 3)]) == "saved"
  })
}

test "the database and the totals count work once, by its latest correction" {
  // Work 1 is first reported as 20% today, and the consent that's asked for is 10%.
  (figures, cut) = each(
    ([(1, "2027-03-01"), (21, "2027-03-01")], 21),
    ([(0, "2027-03-01"), (21, "2022-03-02")], 21),
    ([(21, "2027-03-01"), (20, "2027-03-01")], 20),
    ([(21, "2027-03-01"), (21, "2022-03-01")], 0),
    ([(21, "2027-03-01"), (0, "2027-03-01")], 0),
  )

  with_register(() => {
    expect outcome_of([work()]) == "saved"
    for (percent, done_on) in figures {
      expect outcome_of([correction(percent, done_on, breach: "no_consent")]) == "saved"
    }

    expect totals_of(admin(), 1) == (cut, 0, 30 - cut)
    expect outcome_of([decision(olga_id, "approved"), consent()])
      == if cut > 20 { "consent_fits_cap_as_corrected" } else { "saved" }
  })
}

test "the database refuses to replace a consent, or to change what it's for" {
  with_register(() => {
    expect outcome_of([
      "delete from consent",
      "insert into consent values ({approved_id}, 1, 20, '2027-03-01', '2037-03-01', '2037-03-15')",
    ]) == "consent_is_kept"
    expect outcome_of([
      """
        with grown as (update application set percent = 90 where id = {approved_id})
        update consent set percent = 90
        """,
    ]) == "application_is_fixed_but_for_handover"

    _ = register_tree(add_officer("otto"), "T2")
    expect outcome_of(["update application set tree_id = 2 where id = {pending_id}"])
      == "application_is_fixed_but_for_handover"
    expect outcome_of([applicant(olga_id, application_id: pending_id)])
      == "application_is_fixed_but_for_handover"
    expect outcome_of(["update application set applicant_id = {olga_id} where id = {pending_id}"])
      == "first_applicant_is_kept"
  })
}

test "the database refuses to undo a revocation" {
  with_register(() => {
    expect revoke_as(add_officer("otto"), approved_id).status() == 204
    expect outcome_of(["update consent set revoked_on = null"]) == "revocation_is_final"
  })
}

test "the database refuses to undo a withdrawal by replacing the application" {
  with_register(() => {
    expect outcome_of([
      "update application set withdrawn_on = '2027-03-01' where id = {approved_id}",
    ]) == "saved"
    expect outcome_of([
      """
        with gone as (delete from application where id = {approved_id} returning *)
        insert into application
        select id, tree_id, applicant_id, percent, description, applied_on from gone
        """,
    ]) == "application_is_kept"
  })
}

test "the database refuses to grow a consent by giving its id to a larger application" {
  with_register(() => {
    expect outcome_of([
      "insert into application values (3, 1, {dee_id}, 90, 'Top it', '2027-03-01')",
      """
        with moved as (update application set id = 99 where id = {approved_id} returning id),
          swapped as (update application set id = {approved_id} where id = 3 and exists (select from moved))
        update consent set percent = 90
        """,
    ]) == "application_is_as_sent"
  })
}

fn handover(
  from_id: Int,
  to_id: Int,
  application_id: Int = approved_id,
  by: Int = olga_id,
) -> sql.Statement {
  """
    insert into handover (application_id, from_id, to_id, officer_id, reason, handed_on)
    values ({application_id}, {from_id}, {to_id}, {by}, 'Ill', '2027-03-01')
    """
}

fn applicant(
  account_id: Int,
  first_id: Int? = dee_id,
  application_id: Int = approved_id,
) -> sql.Statement {
  """
    update application set applicant_id = {account_id}, first_applicant_id = {first_id}
    where id = {application_id}
    """
}

test "the database only changes an applicant along with a true record of the handover" {
  with_register(() => {
    expect outcome_of([applicant(bo_id)]) == "application_is_fixed_but_for_handover"
    expect outcome_of([handover(dee_id, bo_id)]) == "handover_links_applicants"
    expect outcome_of([handover(bo_id, dee_id)]) == "handover_links_applicants"
    expect outcome_of([handover(dee_id, dee_id)]) == "handover_is_to_another"
    expect outcome_of([handover(ann_id, bo_id), applicant(bo_id)]) == "handover_links_applicants"
    expect outcome_of([handover(ann_id, bo_id), applicant(bo_id, first_id: ann_id)])
      == "first_applicant_is_kept"
    expect outcome_of([applicant(dee_id, first_id: ann_id)]) == "first_applicant_is_kept"
    expect outcome_of([handover(dee_id, bo_id), applicant(bo_id)]) == "saved"

    expect outcome_of([handover(dee_id, ann_id), applicant(ann_id)]) == "handover_links_applicants"
    expect outcome_of([handover(bo_id, ann_id), applicant(ann_id, first_id: bo_id)])
      == "first_applicant_is_kept"
    expect outcome_of([handover(bo_id, ann_id), applicant(ann_id)]) == "saved"
    expect outcome_of([applicant(bo_id)]) == "application_is_fixed_but_for_handover"
    expect outcome_of(["update handover set reason = 'Other'"]) == "handover_is_final"
    expect outcome_of(["delete from handover"]) == "handover_is_kept"
  })
}

test "the database refuses a handover to the approver, or one that parts work from its applicant" {
  with_register(() => {
    expect outcome_of([handover(dee_id, olga_id, by: bo_id), applicant(olga_id)])
      == "no_self_approval"
    expect outcome_of([handover(dee_id, bo_id), applicant(bo_id)]) == "saved"
    expect outcome_of([work(arborist_id: dee_id)]) == "work_matches_application"
    expect outcome_of([work(arborist_id: bo_id)]) == "saved"
    expect outcome_of([handover(bo_id, dee_id), applicant(dee_id)]) == "work_matches_application"
  })
}

test "the database refuses an officer's handover to themselves" {
  with_register(() => {
    expect outcome_of([handover(dee_id, bo_id, by: bo_id), applicant(bo_id)])
      == "no_handover_to_self"
  })
}

test "the database refuses an approval by the officer who first applied" {
  with_register(() => {
    expect outcome_of([
      handover(dee_id, bo_id, application_id: pending_id),
      applicant(bo_id, application_id: pending_id),
    ]) == "saved"
    expect outcome_of([decision(dee_id, "approved"), consent()]) == "no_approval_by_holder"
    expect outcome_of([decision(olga_id, "approved"), consent()]) == "saved"
  })
}

test "the database refuses an approval, a handover, an entry or a correction by an earlier holder" {
  with_register(() => {
    expect outcome_of([handover(dee_id, bo_id, by: dee_id), applicant(bo_id)])
      == "no_handover_by_holder"
    for (from_id, to_id) in [(dee_id, bo_id), (bo_id, ann_id)] {
      expect outcome_of([
        handover(from_id, to_id, pending_id),
        applicant(to_id, application_id: pending_id),
      ]) == "saved"
    }

    expect outcome_of([decision(bo_id, "approved"), consent()]) == "no_approval_by_holder"
    for by in [dee_id, bo_id] {
      expect outcome_of([
        handover(ann_id, admin_id, pending_id, by),
        applicant(admin_id, application_id: pending_id),
      ]) == "no_handover_by_holder"
      expect outcome_of([entry(arborist_id: ann_id, application_id: pending_id, entered_by: by)])
        == "no_entry_by_holder"
    }

    expect outcome_of([entry(arborist_id: ann_id, application_id: pending_id)]) == "saved"
    work_id = listed_ids(admin().get("/work"))[0]
    for by in [dee_id, bo_id] {
      expect outcome_of([correction(percent: 0, officer_id: by, work_id: work_id)])
        == "no_correction_by_holder"
    }

    expect outcome_of([correction(percent: 0, work_id: work_id)]) == "saved"
  })
}

test "the database refuses a consent while its tree's work was last corrected by one of its holders" {
  with_register(() => {
    approval = [decision(olga_id, "approved"), consent()]
    expect outcome_of([entry(), correction(percent: 0, officer_id: dee_id)]) == "saved"
    expect outcome_of(approval) == "no_consent_on_own_correction"
    for (from_id, to_id) in [(dee_id, bo_id), (bo_id, ann_id)] {
      expect outcome_of([
        handover(from_id, to_id, pending_id),
        applicant(to_id, application_id: pending_id),
      ]) == "saved"
    }

    for by in [dee_id, bo_id, ann_id] {
      expect outcome_of([correction(percent: 0, officer_id: by)]) == "saved"
      expect outcome_of(approval) == "no_consent_on_own_correction"
    }

    expect outcome_of([correction(percent: 0)]) == "saved" and outcome_of(approval) == "saved"
  })
}

// ## Nothing on record can be rewritten

// The other tables hold the register's history, including any that's added later. The last of these
// is the server library's, for idempotency keys.
const changeable_tables: List<Text> = ["account", "site", "tree", "policy", "acted_once"]

data Column { table: Text, name: Text, kind: Text }

// The library's other tables start with st_.
fn history_columns() -> List<Column> {
  test_db.rows("""
    select table_name, column_name, data_type from information_schema.columns
    where table_schema = 'public' and not starts_with(table_name, 'st_')
    order by table_name, ordinal_position
    """)
    .map(cells => cells.map(cell => cell else panic("none of those is null")))
    .map(cells => Column { table: cells[0], name: cells[1], kind: cells[2] })
    .filter(column => not changeable_tables.has(column.table))
}

// Returns every row of the table, as XML.
fn contents(table: Str) -> Text {
  query = "select * from {table} order by 1"
  test_db.rows("select query_to_xml({query}, true, false, '')::text")[0][0]
    else panic("that isn't null")
}

// Returns statements that erase a table's `nth` row, or that raise or clear one of its values,
// either in place or by replacing the row. None fills in a null, as a withdrawal or revocation
// does.
fn rewrites(column: Column, nth: Int) -> List<Text> {
  Column { table, name, kind } = column
  is_nth =
    "ctid = (select ctid from (select *, ctid from {table} order by 1) t offset {nth} limit 1)"
  erase = "delete from {table} where {is_nth}"
  raised = if kind is "text" | "bytea" { "{name} || 'x'" } else { "{name} + 1" }
  [copy erase] + [raised, "null"].flat_map(value => [
    "update {table} set {name} = {value} where {is_nth}",
    """
      with gone as ({erase} returning *)
      insert into {table} select (jsonb_populate_record(null::{table},
        to_jsonb(gone) || jsonb_build_object('{name}', {value}))).*
      from gone
      """,
  ])
}

// Its names come from the database's catalog, so it's sent as a value for the database to run.
fn outcome_of_text(statement: Str) -> Text {
  outcome_of([
    "select set_config('test.statement', {statement}, true)",
    "do $$ begin execute current_setting('test.statement'); end $$",
  ])
}

// Dee has applications that are approved, pending, withdrawn, revoked and carried out, and an
// emergency whose file was accepted and then rejected, with another from Olga. Both pieces of work
// are corrected, and a third is by nobody known. Her first application was handed to Bo and back.
// No row refers to her last one, nor has the next id.
fn with_full_register(scene: fn()) {
  with_town((Town { olga, dee, tree, .. }) => {
    ids = List.filled_by(4, _ => consented(dee, olga, tree, 5))
    expect withdraw_as(dee, ids[1]).status() == 204 and revoke_as(olga, ids[2]).status() == 204
    _ = created_id(report(dee, ids[3], 6, "2027-03-01"))
    urgent = created_id(emergency(dee, tree, 5, "2027-03-01"))
    file = created_id(submit_as(dee, urgent))
    _ = created_id(submit_as(olga, urgent))
    expect accept_as(olga, file).status() == 204 and reject_as(olga, file).status() == 204
    expect outcome_of([
      correction(percent: 5),
      correction(breach: "over_consent"),
      correction(due_on: "2027-03-08", work_id: 2),
    ]) == "saved"
    _ = created_id(enter_on_tree(olga, tree, 1, "2027-03-01"))
    _ = applied(dee, tree, 5)

    // Cy has the id after Dee's, so that it takes a rule, and not a foreign key, to refuse raising
    // hers.
    _ = add_arborist("cy")
    expect outcome_of([handover(dee_id, bo_id), applicant(bo_id)]) == "saved"
    expect outcome_of([handover(bo_id, dee_id), applicant(dee_id)]) == "saved"
    scene()
  })
}

test "no statement erases a row of the history, or raises or clears one of its values" {
  set_time_limit(120s)
  with_full_register(() => {
    for column in history_columns() {
      before = contents(column.table)
      expect before.contains("<row>")
      for nth in 0..before.count("<row>") {
        for statement in rewrites(column, nth) {
          _ = outcome_of_text(statement)
          expect (statement, contents(column.table)) == (statement, before)
        }
      }
    }
  })
}
