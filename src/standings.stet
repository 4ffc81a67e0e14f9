// How near each tree is to its cap, and who has pruned it. The database adds these up, so that it
// can sort and page all of a town's trees. Approvals don't rely on them.
import error
import format
import json { Json }
import sql { Row }
import time { Date }
import server/db { Page, Tx }
import server/http
import server/verbs { Verbs }
import ./access { Member, Work }
import ./calendar
import ./cap { CapPercent, Policy }
import ./fields { Paging }
import ./history
import ./policy

pub fn add_routes(edit router: http.Router<access.Bearer>) {
  router.query("GET /trees/near-cap", list_near_cap)
  router.query("GET /trees/:id/standing", show_standing)
}

// `remaining_percent` is negative if an emergency, a breach or a lower cap has taken the tree over.
data Totals is Json, Row {
  id: Int,
  site_id: Int,
  tag: Text,
  species: Text,
  cut_percent: Int,
  reserved_percent: Int,
  remaining_percent: Int,
}

fn work_in_window(in_force: Policy, today: Date) -> sql.Rows<Work> {
  access.all_work()
    .where("done_on > {today}::date - make_interval(years => {in_force.window_years}::int)")
}

fn totals(in_force: Policy, today: Date) -> sql.Rows<Totals> {
  """
    select tree.*,
      coalesce(cut.percent, 0) as cut_percent,
      coalesce(reserved.percent, 0) as reserved_percent,
      {in_force.cap_percent} - coalesce(cut.percent, 0) - coalesce(reserved.percent, 0)
        as remaining_percent
    from {access.trees()}
      left join (
        select tree_id, sum(percent) as percent from {work_in_window(in_force, today)}
        group by tree_id) cut on cut.tree_id = tree.id
      left join (
        select tree_id, sum(percent) as percent from {history.unused_consents()}
        where report_by >= {today} group by tree_id) reserved on reserved.tree_id = tree.id
    """
}

// All that one arborist has cut from a tree in the window.
data Pruner is Json, Row { arborist_id: Int, name: Text, percent: Int, last_done_on: Date }
data TreePruner is Row { tree_id: Int, pruner: Pruner }
data Standing is Json { totals: format.Flat<Totals>, pruned_by: List<Pruner> }

fn with_pruners(edit tx: Tx, trees: [Totals], work: sql.Rows<Work>) -> List<Standing> {
  rows = tx.all<TreePruner>("""
    select work.tree_id, work.arborist_id, person.name,
      sum(work.percent) as percent, max(work.done_on) as last_done_on
    from {work} join {access.people()} person on person.id = work.arborist_id
    where work.tree_id = any({trees.map(tree => tree.id)})
    group by work.tree_id, work.arborist_id, person.name
    order by percent desc, work.arborist_id
    """)

  var pruners = Map<Int, List<Pruner>>()
  for row in rows { pruners.get_or_insert(row.tree_id, []).push(row.pruner) }
  trees.map(tree => Standing { totals: format.Flat(tree), pruned_by: pruners.get(tree.id) else [] })
}

data Nearness is http.Query { within: CapPercent = 5 }

// The fullest come first. A tree with nothing against it is left out, however low the cap is.
fn list_near_cap(_: Member, edit tx: Tx, near: Nearness, paging: Paging) -> Page<Standing> {
  (in_force, today) = (policy.in_force(edit tx), calendar.today())
  rows = totals(in_force, today)
    .where("remaining_percent <= {near.within} and cut_percent + reserved_percent > 0")
  page = tx.page<Totals>(rows, "remaining_percent, id", paging.page())
  Page {
    items: with_pruners(edit tx, page.items, work_in_window(in_force, today)),
    next: page.next,
  }
}

fn show_standing(_: Member, edit tx: Tx, id: Int) -> Standing {
  (in_force, today) = (policy.in_force(edit tx), calendar.today())
  tree = error.found(tx.find<Totals>(totals(in_force, today), id))
  with_pruners(edit tx, [tree], work_in_window(in_force, today))[0]
}
