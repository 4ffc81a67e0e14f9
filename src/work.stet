// Arborists report the work that they've done, and officers enter what nobody reported. It's
// recorded even if it broke the rules, since the crown is gone and has to count against the cap.
import error
import json { Json }
import sql
import time { Date }
import server/db { Page, Tx }
import server/http { Created }
import server/verbs { Verbs }
import ./access { Arborist, Member, Officer, Work }
import ./accounts
import ./applications { Application }
import ./calendar
import ./cap { Cut, Percent }
import ./consents { Verdict }
import ./emergencies
import ./fields { Paging, Prose }
import ./figures
import ./history
import ./impartiality
import ./ledger
import ./trees
import ./violations { Report, Violation, is_true_page, is_true_report }

pub fn add_routes(edit router: http.Router<access.Bearer>) {
  router.change("POST /applications/:id/work", report_work)
  router.change("POST /emergencies", report_emergency)
  router.change("POST /work", enter_work)
  router.query("GET /work", list_work)
  router.query("GET /work/:id", show_work)
}

// A year such as 0027 is a typing mistake, which would put the cut outside every window.
pub type WorkDay = Date where it.year >= 1900, "must be in 1900 or later"

fn check_not_future(done_on: Date, today: Date) {
  error.check(done_on <= today, "Work can't be reported before it's done.", code: "future_date")
}

data NewWork is Json { percent: Percent, done_on: WorkDay }

fn report_work(arborist: Arborist, edit tx: Tx, id: Int, new: NewWork) -> Created<Reported> {
  today = calendar.today()
  application = applications.find(edit tx, access.own_applications(arborist).read_only(), id, today)
  cut = Cut { percent: new.percent, done_on: new.done_on }
  verdict = judge(edit tx, application, cut, today)
  work_id = ledger.add_work(arborist, edit tx, application, cut, today, verdict)
  receipt(edit tx, access.own_work(arborist), work_id, today)
}

// Fails if the application can't take this work.
fn judge(edit tx: Tx, application: Application, cut: Cut, today: Date) -> Verdict {
  if application.status == :completed {
    fail error.conflict("That application's work has been reported.", code: "already_reported")
  }

  check_not_future(cut.done_on, today)

  // An approval made just after midnight, or by a faster clock, may have taken this consent for
  // lapsed and given its room away. So it's judged as of that day.
  as_of = match history.last_approval_day(edit tx, application.tree_id) {
    some(day) if day > today => day
    else => today
  }

  breach = consents.breach(history.unused_consent(edit tx, application.id), cut, as_of)
  Verdict { breach, judged_on: as_of }
}

data NewEmergency is Json { tree_id: Int, percent: Percent, done_on: WorkDay, danger: Prose }

fn report_emergency(arborist: Arborist, edit tx: Tx, new: NewEmergency) -> Created<Reported> {
  today = calendar.today()
  trees.check_exists(edit tx, new.tree_id)
  check_not_future(new.done_on, today)

  cut = Cut { percent: new.percent, done_on: new.done_on }
  due_on = emergencies.deadline(cut.done_on)
  work_id = ledger.add_emergency(arborist, edit tx, new.tree_id, cut, today, due_on, new.danger)
  receipt(edit tx, access.own_work(arborist), work_id, today)
}

data NewEntry is Json {
  application_id: Int?,
  tree_id: Int?,
  arborist_id: Int?,
  percent: Percent,
  done_on: WorkDay,
  reason: Prose,
}

fn enter_work(officer: Officer, edit tx: Tx, new: NewEntry) -> Created<Reported> {
  today = calendar.today()
  cut = Cut { percent: new.percent, done_on: new.done_on }
  work_id = match (new.application_id, new.tree_id, new.arborist_id) {
    (some(id), none, none) => {
      application = applications.find(edit tx, access.applications_to_decide(officer), id, today)
      impartiality.check_may_enter_or_correct(
        officer,
        edit tx,
        application.applicant_id,
        application.id,
      )
      verdict = judge(edit tx, application, cut, today)
      ledger.enter_on_application(officer, edit tx, application, cut, today, verdict, new.reason)
    }
    (none, some(tree_id), arborist_id) => {
      trees.check_exists(edit tx, tree_id)
      if arborist_id is some(id) { _ = accounts.find(edit tx, id) }
      impartiality.check_may_enter_or_correct(officer, edit tx, arborist_id, application_id: none)
      check_not_future(cut.done_on, today)
      ledger.enter_on_tree(officer, edit tx, tree_id, arborist_id, cut, today, new.reason)
    }
    else => fail error.bad_request(
      "Send either an application_id, or a tree_id with or without an arborist_id."
    )
  }

  receipt(edit tx, access.work_to_oversee(officer), work_id, today)
}

data Reported is Json { id: Int, evidence_due_on: Date?, violation: Violation? }

fn receipt(edit tx: Tx, rows: sql.Rows<Work>, work_id: Int, today: Date) -> Created<Reported> {
  case = violations.read_one(edit tx, figures.latest(rows), work_id)
  violation = case.report(today).violation
  Created(Reported { id: work_id, evidence_due_on: case.job.evidence_due_on, violation })
}

data Filter is http.Query { tree_id: Int? = none, corrected: Bool? = none }

fn list_work(member: Member, edit tx: Tx, filter: Filter, paging: Paging) -> Page<Report> {
  claim if succeeds {
    last calendar.today returned today
      and last violations.read_page returned found
      and is_true_page(result, found, today)
  }

  var rows = figures.latest(access.visible_work(member))
  if filter.tree_id is some(tree_id) { rows = rows.where("tree_id = {tree_id}") }
  if filter.corrected is some(wanted) { rows = rows.where("is_corrected = {wanted}") }
  violations.reports(violations.read_page(edit tx, rows, paging), calendar.today())
}

fn show_work(member: Member, edit tx: Tx, id: Int) -> Report {
  claim if succeeds {
    last calendar.today returned today
      and last violations.read_one(_, _, asked) returned case
      and asked == id
      and is_true_report(result, case, today)
  }

  rows = figures.latest(access.visible_work(member))
  violations.read_one(edit tx, rows, id).report(calendar.today())
}
