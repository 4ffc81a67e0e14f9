// Which reported work broke the rules. It's worked out on each read, so a missed deadline shows
// with no job to run.
import error
import format
import json { Json }
import sql { Row }
import time { Date }
import server/db { Page, Tx }
import server/http
import server/verbs { Verbs }
import ./access { Member }
import ./calendar
import ./cap { Cut }
import ./consents { Breach }
import ./deadlines { File, lacks_timely_evidence }
import ./fields { Paging }
import ./figures { Job, Latest }

pub fn add_routes(edit router: http.Router<access.Bearer>) {
  router.query("GET /violations", list_violations)
}

// The first three are a `Breach`, which is settled when the work is reported or corrected.
pub type Violation = no_consent | over_consent | reported_late | no_timely_evidence
pub Violation is Json

// A job as it's shown, and all that it's judged on.
pub data Case {
  job: Job,
  first_report: json.AsText<Cut>?,
  breach: Breach?,
  files: json.AsText<List<File>>,
}

pub Case is Row

fn cases(rows: sql.Rows<Latest>) -> sql.Rows<Case> {
  """
    select work.*, (
      select coalesce(jsonb_agg(jsonb_build_object(
        'submitted_on', evidence.submitted_on,
        'is_rejected', rejection.evidence_id is not null)), '[]')
      from {access.all_evidence()}
        left join {access.rejections()} on rejection.evidence_id = evidence.id
      where evidence.work_id = work.id) as files
    from {rows} work
    """
}

pub fn read_page(edit tx: Tx, rows: sql.Rows<Latest>, paging: Paging) -> Page<Case> {
  tx.page<Case>(cases(rows), "id", paging.page())
}

// Fails with 404 if it isn't among `rows`.
pub fn read_one(edit tx: Tx, rows: sql.Rows<Latest>, id: Int) -> Case {
  error.found(tx.find<Case>(cases(rows), id))
}

pub data Report { job: format.Flat<Job>, first_report: Cut?, violation: Violation? }
pub Report is Json

pub fn Case.report(self, today: Date) -> Report {
  claim is_true_report(result, self, today)

  is_overdue =
    @job.evidence_due_on is some(due_on) and deadlines.is_overdue(due_on, @files.value, today)
  violation: Violation? = match @breach {
    _ if @job.percent == 0 => none
    _ if is_overdue => :no_timely_evidence
    some(:no_consent) => :no_consent
    some(:over_consent) => :over_consent
    some(:reported_late) => :reported_late
    none => none
  }

  Report { job: format.Flat(@job), first_report: @first_report?.value, violation }
}

pub fn reports(found: Page<Case>, today: Date) -> Page<Report> {
  Page { items: found.items.map(case => case.report(today)), next: found.next }
}

// This repeats `Case.report`, so that the database can skip the work that broke no rule. No proof
// can see into it, so the tests compare the two.
fn in_violation(rows: sql.Rows<Latest>, today: Date) -> sql.Rows<Latest> {
  """
    select work.* from {rows} work
    where work.percent > 0 and (work.breach is not null or (work.evidence_due_on < {today} and not exists (
      select 1 from {access.all_evidence()}
      where evidence.work_id = work.id
        and evidence.submitted_on <= work.evidence_due_on
        and not exists (select 1 from {access.rejections()} where rejection.evidence_id = evidence.id))))
    """
}

fn list_violations(member: Member, edit tx: Tx, paging: Paging) -> Page<Report> {
  claim if succeeds {
    last calendar.today returned day
      and last read_page returned found
      and is_true_page(result, found, day)
  }

  today = calendar.today()
  rows = in_violation(figures.latest(access.visible_work(member)), today)
  reports(read_page(edit tx, rows, paging), today)
}

// ## What the claims mean by a true report

// Cancelled work is never marked. Other work is marked for its evidence exactly when that's
// missing, and otherwise for any breach.
pub spec fn is_true_report(report: Report, case: Case, today: Date) -> Bool {
  is_unevidenced = case.job.evidence_due_on is some(due_on)
    and lacks_timely_evidence(due_on, case.files.value, today)
  report.job.value == case.job
    and report.first_report == case.first_report?.value
    and match report.violation {
      _ if case.job.percent == 0 => report.violation is none
      some(:no_timely_evidence) => is_unevidenced
      some(:no_consent) => not is_unevidenced and case.breach is some(:no_consent)
      some(:over_consent) => not is_unevidenced and case.breach is some(:over_consent)
      some(:reported_late) => not is_unevidenced and case.breach is some(:reported_late)
      none => not is_unevidenced and case.breach is none
    }
}

// No row that was found is left out, and nor is the way to the next page.
pub spec fn is_true_page(page: Page<Report>, found: Page<Case>, today: Date) -> Bool {
  page.next == found.next
    and page.items.size == found.items.size
    and every i in 0..found.items.size { is_true_report(page.items[i], found.items[i], today) }
}
