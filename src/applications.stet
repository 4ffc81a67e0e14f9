// Arborists apply for consent to prune a tree.
import error
import format
import json { Json }
import sql { Row }
import time { Date }
import server/db { Page, Tx }
import server/http { Created }
import server/row
import server/verbs { Verbs }
import ./access { Applications, Arborist, Member, Official }
import ./calendar
import ./cap { Percent }
import ./fields { Added, Paging, Prose }
import ./totals
import ./trees

pub fn add_routes(edit router: http.Router<access.Bearer>) {
  router.change("POST /applications", apply)
  router.query("GET /applications", list_applications)
  router.query("GET /applications/:id", show_application)
  router.change("POST /applications/:id/withdrawal", withdraw)
}

data NewApplication is Json { tree_id: Int, percent: Percent, description: Prose }

// The cap isn't looked at yet, since there may be room by the time that an officer decides.
fn apply(arborist: Arborist, edit tx: Tx, new: NewApplication) -> Created<Added> {
  trees.check_exists(edit tx, new.tree_id)
  Created(row.required(tx.execute_one<Added>("""
    insert into {access.own_applications(arborist)}
      (tree_id, applicant_id, percent, description, applied_on)
    values ({new.tree_id}, {arborist.id}, {new.percent}, {new.description}, {calendar.today()})
    returning id
    """)))
}

pub type Status = pending | approved | refused | withdrawn | revoked | expired | lapsed | completed
pub Status is Json
pub Status is Row

pub data Application {
  id: Int,
  tree_id: Int,
  applicant_id: Int,
  percent: Percent,
  description: Text,
  applied_on: Date,
  status: Status,
  last_day: Date?,
  work_id: Int?,
}

pub Application is Json
pub Application is Row

// A status isn't stored, so a consent expires and lapses on time with no job to run.
fn with_status(rows: sql.Rows<Applications>, today: Date) -> sql.Rows<Application> {
  """
    select application.*, consent.last_day, work.id as work_id,
      case
        when work.id is not null then 'completed'
        when application.withdrawn_on is not null then 'withdrawn'
        when decision.outcome is null then 'pending'
        when decision.outcome = 'refused' then 'refused'
        when consent.revoked_on is not null then 'revoked'
        when consent.report_by < {today} then 'lapsed'
        when consent.last_day < {today} then 'expired'
        else 'approved'
      end as status
    from {rows}
      left join {access.decisions()} on decision.application_id = application.id
      left join {access.consents()} on consent.application_id = application.id
      left join {access.all_work()} on work.application_id = application.id
    """
}

// Fails with 404 if it isn't among `rows`.
pub fn find(edit tx: Tx, rows: sql.Rows<Applications>, id: Int, today: Date) -> Application {
  error.found(tx.find<Application>(with_status(rows, today), id))
}

// The same, whoever's it is.
pub fn find_any(official: Official, edit tx: Tx, id: Int, today: Date) -> Application {
  find(edit tx, access.applications_for_official(official), id, today)
}

// Only an approved application has `tree_over_cap`. It's a warning, and the consent still stands.
data Entry is Json { application: format.Flat<Application>, tree_over_cap: Bool? }

fn with_warnings(edit tx: Tx, found: [Application], today: Date) -> List<Entry> {
  tree_ids = found.filter(one => one.status == :approved).map(one => one.tree_id)
  over_cap = totals.over_cap(edit tx, tree_ids, today)
  found.map(one => Entry {
    application: format.Flat(one),
    tree_over_cap: if one.status == :approved { over_cap.has(one.tree_id) } else { none },
  })
}

data Filter is http.Query { tree_id: Int? = none, status: Status? = none }

fn list_applications(member: Member, edit tx: Tx, filter: Filter, paging: Paging) -> Page<Entry> {
  today = calendar.today()
  var rows = with_status(access.visible_applications(member), today)
  if filter.tree_id is some(tree_id) { rows = rows.where("tree_id = {tree_id}") }
  if filter.status is some(status) { rows = rows.where("status = {status}") }
  page = tx.page<Application>(rows, "id", paging.page())
  Page { items: with_warnings(edit tx, page.items, today), next: page.next }
}

pub type Outcome = approved | refused
pub Outcome is Json
pub Outcome is Row

data Decision is Json, Row { officer_id: Int, outcome: Outcome, reason: Text, decided_on: Date }

data Terms is Json, Row {
  first_day: Date,
  last_day: Date,
  report_by: Date,
  revoked_by: Int?,
  revoked_on: Date?,
  revocation_reason: Text?,
}

data Details is Json { entry: format.Flat<Entry>, decision: Decision?, consent: Terms? }

fn show_application(member: Member, edit tx: Tx, id: Int) -> Details {
  today = calendar.today()
  application = find(edit tx, access.visible_applications(member), id, today)
  Details {
    entry: format.Flat(with_warnings(edit tx, [application], today)[0]),
    decision: tx.one<Decision>("select * from {access.decisions()} where application_id = {id}"),
    consent: tx.one<Terms>("select * from {access.consents()} where application_id = {id}"),
  }
}

// The applicant says that no work was done, so a consent's room is free at once.
fn withdraw(arborist: Arborist, edit tx: Tx, id: Int) {
  (own, today) = (access.own_applications(arborist), calendar.today())
  status = find(edit tx, own.read_only(), id, today).status
  if status is not :pending | :approved | :revoked | :expired {
    fail error.conflict("That application is {status}.", code: "already_closed")
  }

  tx.must_change("update {own} set withdrawn_on = {today} where id = {id}")
}
