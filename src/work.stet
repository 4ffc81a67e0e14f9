// Arborists report the work that they've done. A report is recorded even if the work broke the
// rules, since the crown is gone either way and has to count against the cap.
import error
import json { Json }
import time { Date }
import server/db { Page, Tx }
import server/http { Created }
import server/verbs { Verbs }
import ./access { Arborist, Member }
import ./applications
import ./calendar
import ./cap { Cut, Percent }
import ./consents
import ./emergencies
import ./fields { Paging, Prose }
import ./history
import ./ledger
import ./trees
import ./violations { Report, Violation, is_true_page, is_true_report }

pub fn add_routes(edit router: http.Router<access.Bearer>) {
  router.change("POST /applications/:id/work", report_work)
  router.change("POST /emergencies", report_emergency)
  router.query("GET /work", list_work)
  router.query("GET /work/:id", show_work)
}

// A year such as 0027 is a typing mistake, which would put the cut outside every window.
type WorkDay = Date where it.year >= 1900, "must be in 1900 or later"

fn check_not_future(done_on: Date, today: Date) {
  error.check(done_on <= today, "Work can't be reported before it's done.", code: "future_date")
}

data NewWork is Json { percent: Percent, done_on: WorkDay }

fn report_work(arborist: Arborist, edit tx: Tx, id: Int, new: NewWork) -> Created<Reported> {
  today = calendar.today()
  application = applications.find(edit tx, access.own_applications(arborist).read_only(), id, today)
  if application.status == :completed {
    fail error.conflict("That application's work has been reported.", code: "already_reported")
  }

  check_not_future(new.done_on, today)

  // An approval made just after midnight, or by a faster clock, may have taken this consent for
  // lapsed and given its room away. So it's judged as of that day.
  as_of = match history.last_approval_day(edit tx, application.tree_id) {
    some(day) if day > today => day
    else => today
  }

  cut = Cut { percent: new.percent, done_on: new.done_on }
  breach = consents.breach(history.unused_consent(edit tx, application.id), cut, as_of)
  work_id = ledger.add_work(arborist, edit tx, application, cut, today, breach)
  receipt(arborist, edit tx, work_id, today)
}

data NewEmergency is Json { tree_id: Int, percent: Percent, done_on: WorkDay, danger: Prose }

fn report_emergency(arborist: Arborist, edit tx: Tx, new: NewEmergency) -> Created<Reported> {
  today = calendar.today()
  trees.check_exists(edit tx, new.tree_id)
  check_not_future(new.done_on, today)

  cut = Cut { percent: new.percent, done_on: new.done_on }
  due_on = emergencies.deadline(cut.done_on)
  work_id = ledger.add_emergency(arborist, edit tx, new.tree_id, cut, today, due_on, new.danger)
  receipt(arborist, edit tx, work_id, today)
}

data Reported is Json { id: Int, evidence_due_on: Date?, violation: Violation? }

fn receipt(arborist: Arborist, edit tx: Tx, work_id: Int, today: Date) -> Created<Reported> {
  case = violations.read_one(edit tx, access.own_work(arborist), work_id)
  violation = case.report(today).violation
  Created(Reported { id: work_id, evidence_due_on: case.job.evidence_due_on, violation })
}

data Filter is http.Query { tree_id: Int? = none }

fn list_work(member: Member, edit tx: Tx, filter: Filter, paging: Paging) -> Page<Report> {
  claim if succeeds {
    last calendar.today returned today
      and last violations.read_page returned found
      and is_true_page(result, found, today)
  }

  var rows = access.visible_work(member)
  if filter.tree_id is some(tree_id) { rows = rows.where("tree_id = {tree_id}") }
  violations.reports(violations.read_page(edit tx, rows, paging), calendar.today())
}

fn show_work(member: Member, edit tx: Tx, id: Int) -> Report {
  claim if succeeds {
    last calendar.today returned today
      and last violations.read_one(_, _, asked) returned case
      and asked == id
      and is_true_report(result, case, today)
  }

  violations.read_one(edit tx, access.visible_work(member), id).report(calendar.today())
}
