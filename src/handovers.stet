// Officers hand an open application to another arborist. Only its applicant changes.
import error
import json { Json }
import server/db { Db, Tx }
import server/http
import server/verbs { Verbs }
import ./access { Officer }
import ./accounts
import ./applications
import ./calendar
import ./fields { Prose }
import ./history
import ./ledger

pub fn add_routes(edit router: http.Router<access.Bearer>) {
  router.change("POST /applications/:id/handover", hand_over)
}

data NewHandover is Json { arborist_id: Int, reason: Prose }

fn hand_over(officer: Officer, edit tx: Tx, id: Int, new: NewHandover) {
  // It saves no decision, consent or work.
  claim never uses Db.write except [ledger.add_handover]

  today = calendar.today()
  application = applications.find(edit tx, access.applications_to_decide(officer), id, today)
  recipient = accounts.find(edit tx, new.arborist_id)
  if application.status is not :pending | :approved {
    fail error.conflict("That application is {application.status}.", code: "not_open")
  }

  if not recipient.roles.has(:arborist) {
    fail error.conflict("That account isn't an arborist's.", code: "not_an_arborist")
  }

  if new.arborist_id == application.applicant_id {
    fail error.conflict("That arborist already has the application.", code: "same_arborist")
  }

  // They'd have approved their own application.
  if history.approver(edit tx, id) == some(new.arborist_id) {
    fail error.conflict("It can't go to the officer who approved it.", code: "own_approval")
  }

  ledger.add_handover(officer, edit tx, application, new.arborist_id, today, new.reason)
}
