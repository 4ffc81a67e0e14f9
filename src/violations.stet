// Which reported work broke the rules. It's worked out on each read, so a missed deadline shows
// with no job to run.
import json { Json }
import sql { Row }
import time { Date }
import server/db { Page, Tx }
import server/http
import server/verbs { Verbs }
import ./access { Member, Work }
import ./calendar
import ./cap { Percent }
import ./fields { Paging }

pub fn add_routes(edit router: http.Router<Text>) {
  router.query("GET /violations", list_violations)
}

// The first three are a `consents.Breach`, which is settled when the work is reported.
pub type Violation = no_consent | over_consent | reported_late | no_timely_evidence
pub Violation is Json
pub Violation is Row

// Emergency work has a `danger` and an `evidence_due_on`, and other work has an `application_id`.
pub data Report {
  id: Int,
  tree_id: Int,
  arborist_id: Int,
  percent: Percent,
  done_on: Date,
  reported_on: Date,
  application_id: Int?,
  danger: Text?,
  evidence_due_on: Date?,
  violation: Violation?,
}

pub Report is Json
pub Report is Row

pub fn reports(rows: sql.Rows<Work>, today: Date) -> sql.Rows<Report> {
  """
    select work.*,
      case
        when work.evidence_due_on < {today} and not exists (
          select 1 from {access.all_evidence()}
          where evidence.work_id = work.id
            and evidence.submitted_on <= work.evidence_due_on
            and not exists (
              select 1 from {access.rejections()} where rejection.evidence_id = evidence.id))
          then 'no_timely_evidence'
        else work.breach
      end as violation
    from {rows}
    """
}

fn list_violations(member: Member, edit tx: Tx, paging: Paging) -> Page<Report> {
  rows = reports(access.visible_work(member), calendar.today())
  tx.page<Report>(rows.where("violation is not null"), "id", paging.page())
}
