// Reads what counts against a tree's cap, and how it came about, whichever arborists it belongs to.
import sql
import time { Date }
import server/db { Tx }
import server/row
import ./access { Consents }
import ./cap { Consent, Cut, History }
import ./figures

// Those that haven't been withdrawn or carried out, including any that have lapsed.
pub fn unused_consents() -> sql.Rows<Consents> {
  access.consents().where("""
    not exists (select 1 from {access.all_work()} where work.application_id = consent.application_id)
      and not exists (
        select 1 from {access.withdrawn_applications()} where application.id = consent.application_id)
    """)
}

pub fn of_tree(edit tx: Tx, tree_id: Int) -> History {
  cuts = figures.cuts(access.all_work())
  History {
    cuts: tx.all<Cut>("select percent, done_on from {cuts} work where tree_id = {tree_id}"),
    unused: tx.all<Consent>("select * from {unused_consents()} where tree_id = {tree_id}"),
  }
}

pub fn unused_consent(edit tx: Tx, application_id: Int) -> Consent? {
  tx.one<Consent>("select * from {unused_consents()} where application_id = {application_id}")
}

// Returns the consent that the work was reported against, unless it had been withdrawn. Nothing
// changes a consent once its application is completed.
pub fn used_consent(edit tx: Tx, work_id: Int) -> Consent? {
  tx.one<Consent>("""
    select consent.* from {access.all_work()}
      join {access.consents()} on consent.application_id = work.application_id
    where work.id = {work_id} and not exists (
      select 1 from {access.withdrawn_applications()} where application.id = consent.application_id)
    """)
}

// Returns the day as of which the work's first report was judged, which is after its `reported_on`
// if a faster clock had approved something on its tree. Older rows only say if the report was late.
pub fn judged_on(edit tx: Tx, work_id: Int) -> Date {
  row.required(tx.one<Date>("""
    select coalesce(
      work.judged_on, case when work.breach = 'reported_late' then consent.report_by + 1 end,
      work.reported_on)
    from {access.all_work()}
      left join {access.consents()} on consent.application_id = work.application_id
    where work.id = {work_id}
    """))
}

pub fn last_approval_day(edit tx: Tx, tree_id: Int) -> Date? {
  tx.one<Date>("""
    select first_day from {access.consents()} where tree_id = {tree_id}
    order by first_day desc limit 1
    """)
}
