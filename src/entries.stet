// Officers enter work that nobody reported, on an application or on a tree.
import error
import json { Json }
import server/db { Tx }
import server/http { Created }
import server/verbs { Verbs }
import ./access { Officer }
import ./accounts
import ./applications
import ./calendar
import ./cap { Cut, Percent }
import ./fields { Prose, WorkDay }
import ./impartiality
import ./ledger
import ./reports
import ./trees
import ./work { Receipt }

pub fn add_routes(edit router: http.Router<access.Bearer>) {
  router.change("POST /work", enter_work)
}

data NewEntry is Json {
  application_id: Int?,
  tree_id: Int?,
  arborist_id: Int?,
  percent: Percent,
  done_on: WorkDay,
  reason: Prose,
}

fn enter_work(officer: Officer, edit tx: Tx, new: NewEntry) -> Created<Receipt> {
  today = calendar.today()
  cut = Cut { percent: new.percent, done_on: new.done_on }
  work_id = match (new.application_id, new.tree_id, new.arborist_id) {
    (some(id), none, none) => {
      application = applications.find_any(officer.as_official(), edit tx, id, today)
      impartiality.check_may_enter_or_correct(
        officer,
        edit tx,
        application.applicant_id,
        application.id,
      )
      verdict = reports.judge(edit tx, application, cut, today)
      ledger.enter_on_application(officer, edit tx, application, cut, today, verdict, new.reason)
    }
    (none, some(tree_id), arborist_id) => {
      trees.check_exists(edit tx, tree_id)
      if arborist_id is some(id) { _ = accounts.find(edit tx, id) }
      impartiality.check_may_enter_or_correct(officer, edit tx, arborist_id, application_id: none)
      reports.check_not_future(cut.done_on, today)
      ledger.enter_on_tree(officer, edit tx, tree_id, arborist_id, cut, today, new.reason)
    }
    else => fail error.bad_request(
      "Send either an application_id, or a tree_id with or without an arborist_id."
    )
  }

  work.receipt(edit tx, access.work_for_officer(officer), work_id, today)
}
