// Each tree's three totals, which count everyone and are open to all. The database adds these up,
// so that it can sort and page all of a town's trees. Approvals don't rely on them.
import json { Json }
import sql { Row }
import time { Date }
import server/db { Tx }
import ./access { Works }
import ./cap { Policy }
import ./figures { WorkRow }
import ./history
import ./policy

// `remaining_percent` is negative if an emergency, a breach, a correction or a lower cap has taken
// the tree over.
pub data Totals {
  id: Int,
  site_id: Int,
  tag: Text,
  species: Text,
  cut_percent: Int,
  reserved_percent: Int,
  remaining_percent: Int,
}

pub Totals is Json
pub Totals is Row

pub fn in_window(work: sql.Rows<Works>, in_force: Policy, today: Date) -> sql.Rows<WorkRow> {
  figures.cuts(work)
    .where("done_on > {today}::date - make_interval(years => {in_force.window_years}::int)")
}

pub fn of_trees(in_force: Policy, today: Date) -> sql.Rows<Totals> {
  """
    select tree.*,
      coalesce(cut.percent, 0) as cut_percent,
      coalesce(reserved.percent, 0) as reserved_percent,
      {in_force.cap_percent} - coalesce(cut.percent, 0) - coalesce(reserved.percent, 0)
        as remaining_percent
    from {access.trees()}
      left join (
        select tree_id, sum(percent) as percent from {in_window(access.all_work(), in_force, today)} work
        group by tree_id) cut on cut.tree_id = tree.id
      left join (
        select tree_id, sum(percent) as percent from {history.unused_consents()}
        where report_by >= {today} group by tree_id) reserved on reserved.tree_id = tree.id
    """
}

// Returns those of the trees whose `remaining_percent` is below zero. It asks for each by its id,
// so that the database doesn't add up the whole town's work.
pub fn over_cap(edit tx: Tx, tree_ids: [Int], today: Date) -> List<Int> {
  if tree_ids.is_empty() { return [] }

  rows = of_trees(policy.in_force(edit tx), today)
  tx.all<Int>("""
    select asked.id from unnest({tree_ids}::bigint[]) asked (id)
    where (select remaining_percent from {rows} totals where totals.id = asked.id) < 0
    """)
}
