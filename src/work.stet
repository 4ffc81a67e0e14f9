// Arborists report the work that they've done. A report is recorded even if the work broke the
// rules, since the crown is gone either way and has to count against the cap.
import error
import json { Json }
import sql { Row }
import time { Date }
import server/db { Page, Tx }
import server/http { Created }
import server/row
import server/verbs { Verbs }
import ./access { Arborist, Member }
import ./applications
import ./calendar
import ./cap { Cut, Percent }
import ./consents { Breach }
import ./fields { Paging }
import ./history

pub fn add_routes(edit router: http.Router<Text>) {
  router.change("POST /applications/:id/work", report_work)
  router.query("GET /work", list_work)
  router.query("GET /work/:id", show_work)
}

// A year such as 0027 is a typing mistake, which would put the cut outside every window.
type WorkDay = Date where it.year >= 1900, "must be in 1900 or later"

fn check_not_future(done_on: Date, today: Date) {
  error.check(done_on <= today, "Work can't be reported before it's done.", code: "future_date")
}

data NewWork is Json { percent: Percent, done_on: WorkDay }
data Reported is Json, Row { id: Int, breach: Breach? }

fn report_work(arborist: Arborist, edit tx: Tx, id: Int, new: NewWork) -> Created<Reported> {
  today = calendar.today()
  application = applications.find(edit tx, access.own_applications(arborist).read_only(), id, today)
  if application.status == :completed {
    fail error.conflict("That application's work has been reported.", code: "already_reported")
  }

  check_not_future(new.done_on, today)

  // An approval made just after midnight, or by a faster clock, may have taken this consent for
  // lapsed and given its room away. So it's judged as of that day.
  as_of = match history.last_approval_day(edit tx, application.tree_id) {
    some(day) if day > today => day
    else => today
  }

  cut = Cut { percent: new.percent, done_on: new.done_on }
  breach = consents.breach(history.unused_consent(edit tx, id), cut, as_of)
  Created(row.required(tx.execute_one<Reported>("""
    insert into {access.own_work(arborist)}
      (tree_id, arborist_id, application_id, percent, done_on, reported_on, breach)
    values ({application.tree_id}, {arborist.id}, {id}, {cut.percent}, {cut.done_on}, {today},
      {breach})
    returning id, breach
    """)))
}

data Report is Json, Row {
  id: Int,
  tree_id: Int,
  arborist_id: Int,
  application_id: Int,
  percent: Percent,
  done_on: Date,
  reported_on: Date,
  breach: Breach?,
}

data Filter is http.Query { tree_id: Int? = none }

fn list_work(member: Member, edit tx: Tx, filter: Filter, paging: Paging) -> Page<Report> {
  var rows = access.visible_work(member)
  if filter.tree_id is some(tree_id) { rows = rows.where("tree_id = {tree_id}") }
  tx.page<Report>(rows, "id", paging.page())
}

fn show_work(member: Member, edit tx: Tx, id: Int) -> Report {
  error.found(tx.find<Report>(access.visible_work(member), id))
}
