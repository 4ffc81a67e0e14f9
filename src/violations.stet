// Which reported work broke the rules. It's worked out on each read, so a missed deadline shows
// with no job to run.
import error
import format
import json { Json }
import sql { Row }
import time { Date }
import server/db { Page, Tx }
import server/http
import server/verbs { Verbs }
import ./access { Member }
import ./calendar
import ./cap { Cut }
import ./consents { Breach }
import ./deadlines { File, lacks_timely_evidence }
import ./fields { Paging }
import ./figures { Work, WorkRow }

pub fn add_routes(edit router: http.Router<access.Bearer>) {
  router.query("GET /violations", list_violations)
}

// The first three are a `Breach`, which is settled when the work is reported or corrected.
pub type Violation = no_consent | over_consent | reported_late | no_timely_evidence
pub Violation is Json

// A piece of work, and all that it's judged on.
pub data WorkWithFiles {
  work: Work,
  first_report: json.AsText<Cut>?,
  breach: Breach?,
  files: json.AsText<List<File>>,
}

pub WorkWithFiles is Row

fn with_files(rows: sql.Rows<WorkRow>) -> sql.Rows<WorkWithFiles> {
  """
    select work.*, (
      select coalesce(jsonb_agg(jsonb_build_object(
        'submitted_on', evidence.submitted_on,
        'is_rejected', rejection.evidence_id is not null)), '[]')
      from {access.all_evidence()}
        left join {access.rejections()} on rejection.evidence_id = evidence.id
      where evidence.work_id = work.id) as files
    from {rows} work
    """
}

pub fn read_page(edit tx: Tx, rows: sql.Rows<WorkRow>, paging: Paging) -> Page<WorkWithFiles> {
  tx.page<WorkWithFiles>(with_files(rows), "id", paging.page())
}

// Fails with 404 if it isn't among `rows`.
pub fn read_one(edit tx: Tx, rows: sql.Rows<WorkRow>, id: Int) -> WorkWithFiles {
  error.found(tx.find<WorkWithFiles>(with_files(rows), id))
}

// A piece of work as a reply gives it.
pub data ShownWork { work: format.Flat<Work>, first_report: Cut?, violation: Violation? }
pub ShownWork is Json

pub fn WorkWithFiles.show(self, today: Date) -> ShownWork {
  claim is_truly_shown(result, self, today)

  is_overdue =
    @work.evidence_due_on is some(due_on) and deadlines.is_overdue(due_on, @files.value, today)
  violation: Violation? = match @breach {
    _ if @work.percent == 0 => none
    _ if is_overdue => :no_timely_evidence
    some(:no_consent) => :no_consent
    some(:over_consent) => :over_consent
    some(:reported_late) => :reported_late
    none => none
  }

  ShownWork { work: format.Flat(@work), first_report: @first_report?.value, violation }
}

pub fn show_page(found: Page<WorkWithFiles>, today: Date) -> Page<ShownWork> {
  Page { items: found.items.map(one => one.show(today)), next: found.next }
}

// This repeats `WorkWithFiles.show`, so that the database can skip the work that broke no rule. No
// proof can see into it, so the tests compare the two.
fn in_violation(rows: sql.Rows<WorkRow>, today: Date) -> sql.Rows<WorkRow> {
  """
    select work.* from {rows} work
    where work.percent > 0 and (work.breach is not null or (work.evidence_due_on < {today} and not exists (
      select 1 from {access.all_evidence()}
      where evidence.work_id = work.id
        and evidence.submitted_on <= work.evidence_due_on
        and not exists (select 1 from {access.rejections()} where rejection.evidence_id = evidence.id))))
    """
}

fn list_violations(member: Member, edit tx: Tx, paging: Paging) -> Page<ShownWork> {
  claim if succeeds {
    last calendar.today returned day
      and last read_page returned found
      and is_true_page(result, found, day)
  }

  today = calendar.today()
  rows = in_violation(figures.latest(access.visible_work(member)), today)
  show_page(read_page(edit tx, rows, paging), today)
}

// ## What the claims mean by showing work truly

// Cancelled work is never marked. Other work is marked for its evidence exactly when that's
// missing, and otherwise for any breach.
pub spec fn is_truly_shown(shown: ShownWork, found: WorkWithFiles, today: Date) -> Bool {
  is_unevidenced = found.work.evidence_due_on is some(due_on)
    and lacks_timely_evidence(due_on, found.files.value, today)
  shown.work.value == found.work
    and shown.first_report == found.first_report?.value
    and match shown.violation {
      _ if found.work.percent == 0 => shown.violation is none
      some(:no_timely_evidence) => is_unevidenced
      some(:no_consent) => not is_unevidenced and found.breach is some(:no_consent)
      some(:over_consent) => not is_unevidenced and found.breach is some(:over_consent)
      some(:reported_late) => not is_unevidenced and found.breach is some(:reported_late)
      none => not is_unevidenced and found.breach is none
    }
}

// No row that was found is left out, and nor is the way to the next page.
pub spec fn is_true_page(page: Page<ShownWork>, found: Page<WorkWithFiles>, today: Date) -> Bool {
  page.next == found.next
    and page.items.size == found.items.size
    and every i in 0..found.items.size { is_truly_shown(page.items[i], found.items[i], today) }
}
