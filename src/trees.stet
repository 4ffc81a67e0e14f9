// The protected trees.
import error
import json { Json }
import sql { Row }
import server/db { Page, Tx }
import server/http { Created }
import server/verbs { Verbs }
import ./access { Member, Officer }
import ./fields { Added, Name, Paging }
import ./sites

pub fn add_routes(edit router: http.Router<access.Bearer>) {
  router.change("POST /trees", add_tree)
  router.query("GET /trees", list_trees)
  router.query("GET /trees/:id", show_tree)
}

// The town's own number for a tree. A tree that was registered twice would have two caps, so a tag
// is unique, and is stored in capitals.
type Tag = Text
  where 1 <= it.size <= 40 and it.bytes.all(is_tag_byte),
    "must have 1 to 40 letters, digits, hyphens and slashes"

fn is_tag_byte(byte: u8) -> Bool { byte.is_letter() or byte.is_digit() or byte is '-' | '/' }

data NewTree is Json { site_id: Int, tag: Tag, species: Name }
data Tree is Json, Row { id: Int, site_id: Int, tag: Text, species: Text }

fn add_tree(officer: Officer, edit tx: Tx, new: NewTree) -> Created<Added> {
  sites.check_exists(edit tx, new.site_id)
  added = tx.execute_one<Added>("""
    insert into {access.trees_to_add(officer)} (site_id, tag, species)
    values ({new.site_id}, {new.tag.upper_ascii()}, {new.species})
    on conflict (tag) do nothing returning id
    """)
    else fail error.conflict("Another tree has that tag.", code: "tag_taken")

  Created(added)
}

data Filter is http.Query { site_id: Int? = none }

fn list_trees(_: Member, edit tx: Tx, filter: Filter, paging: Paging) -> Page<Tree> {
  var rows = access.trees()
  if filter.site_id is some(site_id) { rows = rows.where("site_id = {site_id}") }
  tx.page<Tree>(rows, "id", paging.page())
}

fn show_tree(_: Member, edit tx: Tx, id: Int) -> Tree {
  error.found(tx.find<Tree>(access.trees(), id))
}

// Fails with 404 unless there's such a tree.
pub fn check_exists(edit tx: Tx, id: Int) {
  if tx.one<Int>("select id from {access.trees()} where id = {id}") is none {
    fail error.not_found("There's no such tree.")
  }
}
