// Officers approve or refuse applications, and may revoke a consent that hasn't been used.
import error
import json { Json }
import time { Date }
import server/db { Tx }
import server/http
import server/verbs { Verbs }
import ./access { Officer }
import ./applications { Application, Outcome }
import ./calendar
import ./consents
import ./fields { Prose }
import ./history
import ./impartiality
import ./ledger
import ./policy

pub fn add_routes(edit router: http.Router<access.Bearer>) {
  router.change("POST /applications/:id/decision", decide)
  router.change("POST /applications/:id/revocation", revoke)
}

data NewDecision is Json { outcome: Outcome, reason: Prose }

// Transactions are serializable, so the history that's read here is still whole at the commit.
fn decide(officer: Officer, edit tx: Tx, id: Int, new: NewDecision) {
  today = calendar.today()
  application = applications.find_any(officer.as_official(), edit tx, id, today)
  if application.status != :pending {
    fail error.conflict("That application is {application.status}.", code: "not_pending")
  }

  tx.execute("""
    insert into {access.decisions_to_add(officer)}
      (application_id, officer_id, outcome, reason, decided_on)
    values ({id}, {officer.id}, {new.outcome}, {new.reason}, {today})
    """)

  if new.outcome == :approved { grant_consent(officer, edit tx, application, today) }
}

fn grant_consent(officer: Officer, edit tx: Tx, application: Application, today: Date) {
  holders = impartiality.holders_of(officer, edit tx, application.id)
  impartiality.check_may_approve(officer, application, holders)

  so_far = history.of_tree(edit tx, application.tree_id)
  in_force = policy.in_force(edit tx)
  consent = consents.grant(application.percent, so_far, in_force, today) catch over_cap {
    fail error.conflict(
      "That would take the tree over its cap, which has room for {max(over_cap.room, 0)}% more.",
      code: "over_cap",
    )
  }

  impartiality.check_no_holder_corrected(officer, edit tx, application.tree_id, holders)
  ledger.add_consent(officer, edit tx, application, consent)
}

data Revocation is Json { reason: Prose }

fn revoke(officer: Officer, edit tx: Tx, id: Int, revocation: Revocation) {
  today = calendar.today()
  status = applications.find_any(officer.as_official(), edit tx, id, today).status
  if status != :approved {
    fail error.conflict("That application is {status}.", code: "not_approved")
  }

  consent = history.unused_consent(edit tx, id) else panic("an approved application has a consent")
  shortened = consents.revoke(consent, today)
  ledger.revoke_consent(officer, edit tx, id, shortened, today, revocation.reason)
}
