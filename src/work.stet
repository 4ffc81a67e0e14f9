// Shows work, however it was recorded. reports.stet, emergencies.stet and entries.stet record it.
import json { Json }
import sql
import time { Date }
import server/db { Page, Tx }
import server/http { Created }
import server/verbs { Verbs }
import ./access { Member, Works }
import ./calendar
import ./fields { Paging }
import ./figures
import ./violations { ShownWork, Violation, is_true_page, is_truly_shown }

pub fn add_routes(edit router: http.Router<access.Bearer>) {
  router.query("GET /work", list_work)
  router.query("GET /work/:id", show_work)
}

data Filter is http.Query { tree_id: Int? = none, corrected: Bool? = none }

fn list_work(member: Member, edit tx: Tx, filter: Filter, paging: Paging) -> Page<ShownWork> {
  claim if succeeds {
    last calendar.today returned today
      and last violations.read_page returned found
      and is_true_page(result, found, today)
  }

  var rows = figures.latest(access.visible_work(member))
  if filter.tree_id is some(tree_id) { rows = rows.where("tree_id = {tree_id}") }
  if filter.corrected is some(wanted) { rows = rows.where("is_corrected = {wanted}") }
  violations.show_page(violations.read_page(edit tx, rows, paging), calendar.today())
}

fn show_work(member: Member, edit tx: Tx, id: Int) -> ShownWork {
  claim if succeeds {
    last calendar.today returned today
      and last violations.read_one(_, _, asked) returned found
      and asked == id
      and is_truly_shown(result, found, today)
  }

  rows = figures.latest(access.visible_work(member))
  violations.read_one(edit tx, rows, id).show(calendar.today())
}

// The reply to a request that records work.
pub data Receipt { id: Int, evidence_due_on: Date?, violation: Violation? }
pub Receipt is Json

pub fn receipt(edit tx: Tx, rows: sql.Rows<Works>, work_id: Int, today: Date) -> Created<Receipt> {
  found = violations.read_one(edit tx, figures.latest(rows), work_id)
  violation = found.show(today).violation
  Created(Receipt { id: work_id, evidence_due_on: found.work.evidence_due_on, violation })
}
