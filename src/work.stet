// Arborists report the work that they've done. A report is recorded even if the work broke the
// rules, since the crown is gone either way and has to count against the cap.
import error
import json { Json }
import sql { Row }
import time { Date }
import server/db { Page, Tx }
import server/http { Created }
import server/row
import server/verbs { Verbs }
import ./access { Arborist, Member }
import ./applications
import ./calendar
import ./cap { Cut, Percent }
import ./consents
import ./fields { Paging, Prose }
import ./history
import ./trees
import ./violations { Report, Violation }

pub fn add_routes(edit router: http.Router<Text>) {
  router.change("POST /applications/:id/work", report_work)
  router.change("POST /emergencies", report_emergency)
  router.query("GET /work", list_work)
  router.query("GET /work/:id", show_work)
}

// A year such as 0027 is a typing mistake, which would put the cut outside every window.
type WorkDay = Date where it.year >= 1900, "must be in 1900 or later"

fn check_not_future(done_on: Date, today: Date) {
  error.check(done_on <= today, "Work can't be reported before it's done.", code: "future_date")
}

data NewWork is Json { percent: Percent, done_on: WorkDay }

fn report_work(arborist: Arborist, edit tx: Tx, id: Int, new: NewWork) -> Created<Reported> {
  today = calendar.today()
  application = applications.find(edit tx, access.own_applications(arborist).read_only(), id, today)
  if application.status == :completed {
    fail error.conflict("That application's work has been reported.", code: "already_reported")
  }

  check_not_future(new.done_on, today)

  // An approval made just after midnight, or by a faster clock, may have taken this consent for
  // lapsed and given its room away. So it's judged as of that day.
  as_of = match history.last_approval_day(edit tx, application.tree_id) {
    some(day) if day > today => day
    else => today
  }

  cut = Cut { percent: new.percent, done_on: new.done_on }
  breach = consents.breach(history.unused_consent(edit tx, id), cut, as_of)
  work_id = row.required(tx.execute_one<Int>("""
    insert into {access.own_work(arborist)}
      (tree_id, arborist_id, application_id, percent, done_on, reported_on, breach)
    values ({application.tree_id}, {arborist.id}, {id}, {cut.percent}, {cut.done_on}, {today},
      {breach})
    returning id
    """))

  receipt(arborist, edit tx, work_id, today)
}

const days_for_evidence = 7

data NewEmergency is Json { tree_id: Int, percent: Percent, done_on: WorkDay, danger: Prose }

// The deadline runs from the work, so that a late report can't put it off.
fn report_emergency(arborist: Arborist, edit tx: Tx, new: NewEmergency) -> Created<Reported> {
  today = calendar.today()
  trees.check_exists(edit tx, new.tree_id)
  check_not_future(new.done_on, today)

  due_on = calendar.days_after(new.done_on, days_for_evidence)
  work_id = row.required(tx.execute_one<Int>("""
    insert into {access.own_work(arborist)}
      (tree_id, arborist_id, percent, done_on, reported_on, danger, evidence_due_on)
    values ({new.tree_id}, {arborist.id}, {new.percent}, {new.done_on}, {today}, {new.danger},
      {due_on})
    returning id
    """))

  receipt(arborist, edit tx, work_id, today)
}

data Reported is Json, Row { id: Int, evidence_due_on: Date?, violation: Violation? }

fn receipt(arborist: Arborist, edit tx: Tx, work_id: Int, today: Date) -> Created<Reported> {
  own = violations.reports(access.own_work(arborist).read_only(), today)
  Created(row.required(tx.find<Reported>(own, work_id)))
}

data Filter is http.Query { tree_id: Int? = none }

fn list_work(member: Member, edit tx: Tx, filter: Filter, paging: Paging) -> Page<Report> {
  var rows = violations.reports(access.visible_work(member), calendar.today())
  if filter.tree_id is some(tree_id) { rows = rows.where("tree_id = {tree_id}") }
  tx.page<Report>(rows, "id", paging.page())
}

fn show_work(member: Member, edit tx: Tx, id: Int) -> Report {
  rows = violations.reports(access.visible_work(member), calendar.today())
  error.found(tx.find<Report>(rows, id))
}
