// Arborists apply for consent to prune a tree.
import error
import json { Json }
import sql { Row }
import time { Date }
import server/db { Page, Tx }
import server/http { Created }
import server/row
import server/verbs { Verbs }
import ./access { Arborist, Member }
import ./calendar
import ./cap { Percent }
import ./fields { Added, Paging, Prose }
import ./trees

pub fn add_routes(edit router: http.Router<Text>) {
  router.change("POST /applications", apply)
  router.query("GET /applications", list_applications)
  router.query("GET /applications/:id", show_application)
}

data NewApplication is Json { tree_id: Int, percent: Percent, description: Prose }

// The cap isn't looked at yet, since there may be room by the time that an officer decides.
fn apply(arborist: Arborist, edit tx: Tx, new: NewApplication) -> Created<Added> {
  trees.check_exists(edit tx, new.tree_id)
  Created(row.required(tx.execute_one<Added>("""
    insert into {access.own_applications(arborist)}
      (tree_id, applicant_id, percent, description, applied_on)
    values ({new.tree_id}, {arborist.id}, {new.percent}, {new.description}, {calendar.today()})
    returning id
    """)))
}

data Application is Json, Row {
  id: Int,
  tree_id: Int,
  applicant_id: Int,
  percent: Percent,
  description: Text,
  applied_on: Date,
}

data Filter is http.Query { tree_id: Int? = none }

fn list_applications(
  member: Member,
  edit tx: Tx,
  filter: Filter,
  paging: Paging,
) -> Page<Application> {
  var rows = access.visible_applications(member)
  if filter.tree_id is some(tree_id) { rows = rows.where("tree_id = {tree_id}") }
  tx.page<Application>(rows, "id", paging.page())
}

fn show_application(member: Member, edit tx: Tx, id: Int) -> Application {
  error.found(tx.find<Application>(access.visible_applications(member), id))
}
