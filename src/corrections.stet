// Officers correct work's figures, or cancel it with 0%. The first report and each correction stay.
import error
import json { Json }
import sql { Row }
import time { Date }
import server/db { Page, Tx }
import server/http
import server/verbs { Verbs }
import ./access { Member, Officer }
import ./calendar
import ./cap { Cut, Percent }
import ./consents
import ./deadlines
import ./fields { Numbered, Paging, Prose, WorkDay, without_ids }
import ./figures { PercentOrZero, Revision }
import ./history
import ./impartiality
import ./ledger

pub fn add_routes(edit router: http.Router<access.Bearer>) {
  router.change("POST /work/:id/corrections", correct)
  router.query("GET /work/:id/corrections", list_corrections)
}

data NewCorrection is Json { percent: PercentOrZero, done_on: WorkDay, reason: Prose }

fn correct(officer: Officer, edit tx: Tx, id: Int, new: NewCorrection) {
  work = figures.find(edit tx, access.work_for_officer(officer), id)
  impartiality.check_may_enter_or_correct(officer, edit tx, work.arborist_id, work.application_id)
  error.check(
    new.done_on <= work.reported_on,
    "Work can't have been done after it was reported.",
    code: "after_report",
  )

  var revision = Revision {
    percent: new.percent,
    done_on: new.done_on,
    breach: none,
    evidence_due_on: none,
  }

  if work.evidence_due_on is not none {
    revision.evidence_due_on = deadlines.for_work_on(new.done_on)
  } else if Percent.of(new.percent) is some(percent) {
    cut = Cut { percent, done_on: new.done_on }
    as_of = max(work.reported_on, history.judged_on(edit tx, id))
    revision.breach = consents.breach(history.used_consent(edit tx, id), cut, as_of)
  }

  ledger.add_correction(officer, edit tx, id, revision, calendar.today(), new.reason)
}

data Correction is Json, Row {
  percent: PercentOrZero,
  done_on: Date,
  officer_id: Int,
  reason: Text,
  corrected_on: Date,
}

fn list_corrections(member: Member, edit tx: Tx, id: Int, paging: Paging) -> Page<Correction> {
  work = figures.find(edit tx, access.visible_work(member), id)
  rows = access.visible_corrections(member).where("work_id = {work.id}")
  without_ids(tx.page<Numbered<Correction>>(rows, "id", paging.page()))
}
