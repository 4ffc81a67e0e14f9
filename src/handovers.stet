// Officers hand an open application to another arborist. Only its applicant changes.
import error
import json { Json }
import sql { Row }
import time { Date }
import server/db { Db, Page, Tx }
import server/http
import server/verbs { Verbs }
import ./access { Officer, Official }
import ./accounts
import ./applications
import ./calendar
import ./fields { Numbered, Paging, Prose, without_ids }
import ./impartiality
import ./ledger

pub fn add_routes(edit router: http.Router<access.Bearer>) {
  router.change("POST /applications/:id/handover", hand_over)
  router.query("GET /applications/:id/handovers", list_handovers)
}

data NewHandover is Json { arborist_id: Int, reason: Prose }

fn hand_over(officer: Officer, edit tx: Tx, id: Int, new: NewHandover) {
  // It saves no decision, consent or work.
  claim never uses Db.write except [ledger.add_handover]

  today = calendar.today()
  application = applications.find_any(officer.as_official(), edit tx, id, today)
  recipient = accounts.find(edit tx, new.arborist_id)
  impartiality.check_may_hand_over(officer, edit tx, application, new.arborist_id)
  if application.status is not :pending | :approved {
    fail error.conflict("That application is {application.status}.", code: "not_open")
  }

  if not recipient.roles.has(:arborist) {
    fail error.conflict("That account isn't an arborist's.", code: "not_an_arborist")
  }

  if new.arborist_id == application.applicant_id {
    fail error.conflict("That arborist already has the application.", code: "same_arborist")
  }

  impartiality.check_may_receive(edit tx, application.id, new.arborist_id)
  ledger.add_handover(officer, edit tx, application, new.arborist_id, today, new.reason)
}

data Handover is Json, Row {
  from_id: Int,
  to_id: Int,
  officer_id: Int,
  reason: Text,
  handed_on: Date,
}

fn list_handovers(official: Official, edit tx: Tx, id: Int, paging: Paging) -> Page<Handover> {
  _ = applications.find_any(official, edit tx, id, calendar.today())
  rows = access.handovers_for_official(official).where("application_id = {id}")
  without_ids(tx.page<Numbered<Handover>>(rows, "id", paging.page()))
}
