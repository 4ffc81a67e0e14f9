// Work as it now stands. Its row keeps the first report, and the latest correction, if there is
// one, replaces that row's figures and what follows from them.
import error
import json { Json }
import sql { Row }
import time { Date }
import server/db { Tx }
import ./access { Works }
import ./cap { Cut }
import ./consents { Breach }

// Work of 0% has been cancelled.
pub type PercentOrZero = Int where 0 <= it <= 100

// Emergency work has a `danger` and an `evidence_due_on`. Other work has an `application_id`,
// unless an officer entered it on a tree, and only then may its arborist be unknown.
pub data Work {
  id: Int,
  tree_id: Int,
  arborist_id: Int?,
  percent: PercentOrZero,
  done_on: Date,
  reported_on: Date,
  application_id: Int?,
  danger: Text?,
  evidence_due_on: Date?,
  entered_by: Int?,
  entry_reason: Text?,
}

pub Work is Json
pub Work is Row

// A correction's figures, and what follows from them.
pub data Revision { percent: PercentOrZero, done_on: Date, breach: Breach?, evidence_due_on: Date? }

// The columns that `latest` gives. Only corrected work has a `first_report`, and a `corrected_by`
// from its latest correction.
pub data WorkRow {
  work: Work,
  breach: Breach?,
  is_corrected: Bool,
  corrected_by: Int?,
  first_report: json.AsText<Cut>?,
}

pub WorkRow is Row

// Returns one row for each of `rows`. With this join the database can look up one tree's
// corrections by index, and can also read the whole town's in one pass.
pub fn latest(rows: sql.Rows<Works>) -> sql.Rows<WorkRow> {
  """
    select work.id, work.tree_id, work.arborist_id, work.reported_on, work.application_id,
      work.danger, work.entered_by, work.entry_reason,
      coalesce(correction.percent, work.percent) as percent,
      coalesce(correction.done_on, work.done_on) as done_on,
      coalesce(correction.evidence_due_on, work.evidence_due_on) as evidence_due_on,
      case when correction.id is null then work.breach else correction.breach end as breach,
      correction.id is not null as is_corrected, correction.officer_id as corrected_by,
      case when correction.id is not null
        then jsonb_build_object('percent', work.percent, 'done_on', work.done_on) end as first_report
    from {rows}
      left join {access.corrections()} on correction.work_id = work.id
        and not exists (
          select 1 from {access.corrections()} later
          where later.work_id = correction.work_id and later.id > correction.id)
    """
}

// The same, without the work that has been cancelled.
pub fn cuts(rows: sql.Rows<Works>) -> sql.Rows<WorkRow> { latest(rows).where("percent > 0") }

// Fails with 404 if it isn't among `rows`.
pub fn find(edit tx: Tx, rows: sql.Rows<Works>, id: Int) -> Work {
  error.found(tx.find<Work>(latest(rows), id))
}
