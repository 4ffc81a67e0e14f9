// The places where protected trees stand.
import error
import json { Json }
import sql { Row }
import server/db { Page, Tx }
import server/http { Created }
import server/row
import server/verbs { Verbs }
import ./access { Member, Officer }
import ./fields { Added, Name, Paging }

pub fn add_routes(edit router: http.Router<access.Bearer>) {
  router.change("POST /sites", add_site)
  router.query("GET /sites", list_sites)
  router.query("GET /sites/:id", show_site)
}

data NewSite is Json { name: Name, address: Name }
data Site is Json, Row { id: Int, name: Text, address: Text }

fn add_site(officer: Officer, edit tx: Tx, new: NewSite) -> Created<Added> {
  Created(row.required(tx.execute_one<Added>("""
    insert into {access.sites_to_add(officer)} (name, address) values ({new.name}, {new.address})
    returning id
    """)))
}

fn list_sites(_: Member, edit tx: Tx, paging: Paging) -> Page<Site> {
  tx.page<Site>(access.sites(), "id", paging.page())
}

fn show_site(_: Member, edit tx: Tx, id: Int) -> Site {
  error.found(tx.find<Site>(access.sites(), id))
}

// Fails with 404 unless there's such a site.
pub fn check_exists(edit tx: Tx, id: Int) {
  if tx.find<Site>(access.sites(), id) is none { fail error.not_found("There's no such site.") }
}
