// The administrator adds accounts.
import json { Json }
import server/db { Tx }
import server/http { Created }
import server/row
import server/verbs { Verbs }
import ./access { Administrator, Role }
import ./fields { Added, Name }

pub fn add_routes(edit router: http.Router<Text>) { router.change("POST /accounts", add_account) }

type Roles = List<Role> where not it.has(:administrator), "may only have arborist and officer"

// Returns the roles in a fixed order, without repeats.
fn normalize(roles: [Role]) -> List<Role> { Role.all.filter(role => roles.has(role)) }

data NewAccount is Json { name: Name, roles: Roles }

fn add_account(administrator: Administrator, edit tx: Tx, new: NewAccount) -> Created<Added> {
  Created(row.required(tx.execute_one<Added>("""
    insert into {access.managed_accounts(administrator)} (name, roles)
    values ({new.name}, {normalize(new.roles)}::text[]) returning id
    """)))
}
