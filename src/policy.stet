// The administrator sets the cap, which applies to every tree from then on.
import server/db { Tx }
import server/http
import server/row
import server/verbs { Verbs }
import ./access { Administrator, Member }
import ./cap { Policy }

pub fn add_routes(edit router: http.Router<access.Bearer>) {
  router.query("GET /policy", show_policy)
  router.change("PUT /policy", set_policy)
}

// The first migration adds a policy, so there's always one.
pub fn in_force(edit tx: Tx) -> Policy {
  row.required(
    tx.one<Policy>(
      "select cap_percent, window_years from {access.policies()} order by id desc limit 1"
    )
  )
}

fn show_policy(_: Member, edit tx: Tx) -> Policy { in_force(edit tx) }

fn set_policy(administrator: Administrator, edit tx: Tx, new: Policy) -> Policy {
  tx.insert(access.policies_to_add(administrator), new)
  new
}
