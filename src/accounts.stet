// The administrator adds accounts, sets their roles and hands out their tokens.
import error
import json { Json }
import server/auth
import server/db { Page, Tx }
import server/http { Created }
import server/row
import server/verbs { Verbs }
import ./access { Administrator, Member, Official, Person, Role }
import ./fields { Added, Name, Paging }

pub fn add_routes(edit router: http.Router<access.Bearer>) {
  router.change("POST /accounts", add_account)
  router.query("GET /accounts", list_accounts)
  router.change("PUT /accounts/:id/roles", set_roles)
  router.query("GET /me", show_caller)

  // A token is never stored, so a retry can't be sent the same one. It gets a new one.
  router.change("POST /accounts/:id/token", replace_token, key: :ignored)
}

type Roles = List<Role> where not it.has(:administrator), "may only have arborist and officer"

// Returns the roles in a fixed order, without repeats.
fn normalize(roles: [Role]) -> List<Role> { Role.all.filter(role => roles.has(role)) }

data NewAccount is Json { name: Name, roles: Roles }

fn add_account(administrator: Administrator, edit tx: Tx, new: NewAccount) -> Created<Added> {
  Created(row.required(tx.execute_one<Added>("""
    insert into {access.managed_accounts(administrator)} (name, roles)
    values ({new.name}, {normalize(new.roles)}::text[]) returning id
    """)))
}

// Officers look up an arborist's id here, to enter work in their name.
fn list_accounts(_: Official, edit tx: Tx, paging: Paging) -> Page<Person> {
  tx.page<Person>(access.people(), "id", paging.page())
}

data NewRoles is Json { roles: Roles }

fn set_roles(administrator: Administrator, edit tx: Tx, id: Int, new: NewRoles) {
  tx.must_change("""
    update {access.managed_accounts(administrator)} set roles = {normalize(new.roles)}::text[]
    where id = {id}
    """)
}

// The account's last token stops working.
fn replace_token(administrator: Administrator, edit tx: Tx, id: Int) -> http.Response {
  token = auth.new_token()
  tx.must_change(
    "update {access.managed_accounts(administrator)} set token_hash = {token.hash} where id = {id}"
  )
  http.json_with_token(201, "token", token)
}

fn show_caller(member: Member, edit tx: Tx) -> Person {
  row.required(tx.find<Person>(access.people(), member.id))
}

// Fails with 404 unless there's such an account.
pub fn find(edit tx: Tx, id: Int) -> Person {
  tx.find<Person>(access.people(), id) else fail error.not_found("There's no such account.")
}
