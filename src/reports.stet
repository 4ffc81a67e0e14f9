// Arborists report the work that they've done on an application. It's recorded even if it broke the
// rules, since the crown is gone and has to count against the cap.
import error
import json { Json }
import time { Date }
import server/db { Tx }
import server/http { Created }
import server/verbs { Verbs }
import ./access { Arborist }
import ./applications { Application }
import ./calendar
import ./cap { Cut, Percent }
import ./consents { Verdict }
import ./fields { WorkDay }
import ./history
import ./ledger
import ./work { Receipt }

pub fn add_routes(edit router: http.Router<access.Bearer>) {
  router.change("POST /applications/:id/work", report_work)
}

data NewReport is Json { percent: Percent, done_on: WorkDay }

fn report_work(arborist: Arborist, edit tx: Tx, id: Int, new: NewReport) -> Created<Receipt> {
  today = calendar.today()
  application = applications.find(edit tx, access.own_applications(arborist).read_only(), id, today)
  cut = Cut { percent: new.percent, done_on: new.done_on }
  verdict = judge(edit tx, application, cut, today)
  work_id = ledger.add_report(arborist, edit tx, application, cut, today, verdict)
  work.receipt(edit tx, access.own_work(arborist), work_id, today)
}

// Fails if the application can't take this work.
pub fn judge(edit tx: Tx, application: Application, cut: Cut, today: Date) -> Verdict {
  if application.status == :completed {
    fail error.conflict("That application's work has been reported.", code: "already_reported")
  }

  check_not_future(cut.done_on, today)

  // An approval made just after midnight, or by a faster clock, may have taken this consent for
  // lapsed and given its room away. So it's judged as of that day.
  as_of = match history.last_approval_day(edit tx, application.tree_id) {
    some(day) if day > today => day
    else => today
  }

  breach = consents.breach(history.unused_consent(edit tx, application.id), cut, as_of)
  Verdict { breach, judged_on: as_of }
}

pub fn check_not_future(done_on: Date, today: Date) {
  error.check(done_on <= today, "Work can't be reported before it's done.", code: "future_date")
}
