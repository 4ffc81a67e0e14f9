// Arborists report work that couldn't wait for a consent. It's never refused for the cap, and needs
// evidence by its deadline.
import json { Json }
import server/db { Tx }
import server/http { Created }
import server/verbs { Verbs }
import ./access { Arborist }
import ./calendar
import ./cap { Cut, Percent }
import ./deadlines
import ./fields { Prose, WorkDay }
import ./ledger
import ./reports
import ./trees
import ./work { Receipt }

pub fn add_routes(edit router: http.Router<access.Bearer>) {
  router.change("POST /emergencies", report_emergency)
}

data NewEmergency is Json { tree_id: Int, percent: Percent, done_on: WorkDay, danger: Prose }

fn report_emergency(arborist: Arborist, edit tx: Tx, new: NewEmergency) -> Created<Receipt> {
  today = calendar.today()
  trees.check_exists(edit tx, new.tree_id)
  reports.check_not_future(new.done_on, today)

  cut = Cut { percent: new.percent, done_on: new.done_on }
  due_on = deadlines.for_work_on(cut.done_on)
  work_id = ledger.add_emergency(arborist, edit tx, new.tree_id, cut, today, due_on, new.danger)
  work.receipt(edit tx, access.own_work(arborist), work_id, today)
}
