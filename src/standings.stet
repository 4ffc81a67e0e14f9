// How near each tree is to its cap, and who has pruned it. An arborist sees only their own cuts.
import error
import format
import json { Json }
import sql { Row }
import time { Date }
import server/db { Page, Tx }
import server/http
import server/verbs { Verbs }
import ./access { Member }
import ./calendar
import ./cap { CapPercent, Policy }
import ./fields { Paging }
import ./policy
import ./totals { Totals }

pub fn add_routes(edit router: http.Router<access.Bearer>) {
  router.query("GET /trees/near-cap", list_near_cap)
  router.query("GET /trees/:id/standing", show_standing)
}

// All that one arborist has cut from a tree in the window. Work by nobody known adds up to one
// more.
data Pruner is Json, Row { arborist_id: Int?, name: Text?, percent: Int, last_done_on: Date }
data TreePruner is Row { tree_id: Int, pruner: Pruner }
data Standing is Json { totals: format.Flat<Totals>, pruned_by: List<Pruner> }

fn with_pruners(
  member: Member,
  edit tx: Tx,
  trees: [Totals],
  in_force: Policy,
  today: Date,
) -> List<Standing> {
  work = totals.in_window(access.visible_work(member), in_force, today)
  rows = tx.all<TreePruner>("""
    select work.tree_id, work.arborist_id, person.name,
      sum(work.percent) as percent, max(work.done_on) as last_done_on
    from {work} work left join {access.people()} person on person.id = work.arborist_id
    where work.tree_id = any({trees.map(tree => tree.id)})
    group by work.tree_id, work.arborist_id, person.name
    order by percent desc, work.arborist_id nulls last
    """)

  var pruners = Map<Int, List<Pruner>>()
  for row in rows { pruners.get_or_insert(row.tree_id, []).push(row.pruner) }
  trees.map(tree => Standing { totals: format.Flat(tree), pruned_by: pruners.get(tree.id) else [] })
}

data Nearness is http.Query { within: CapPercent = 5 }

// The fullest come first. A tree with nothing against it is left out, however low the cap is.
fn list_near_cap(member: Member, edit tx: Tx, near: Nearness, paging: Paging) -> Page<Standing> {
  (in_force, today) = (policy.in_force(edit tx), calendar.today())
  rows = totals.of_trees(in_force, today)
    .where("remaining_percent <= {near.within} and cut_percent + reserved_percent > 0")
  page = tx.page<Totals>(rows, "remaining_percent, id", paging.page())
  Page { items: with_pruners(member, edit tx, page.items, in_force, today), next: page.next }
}

fn show_standing(member: Member, edit tx: Tx, id: Int) -> Standing {
  (in_force, today) = (policy.in_force(edit tx), calendar.today())
  tree = error.found(tx.find<Totals>(totals.of_trees(in_force, today), id))
  with_pruners(member, edit tx, [tree], in_force, today)[0]
}
