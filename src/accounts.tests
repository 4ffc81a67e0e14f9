import keys
import tasks
import server/scenarios { anonymous, wait }
import server/test_db
import ./helpers {
  add_arborist, add_officer, admin, applied, approve, created_id, id_of, register_tree,
  set_roles_of, status_of, with_server, with_token,
}

with scenarios
with Keys, keys.KeyChecks = helpers.fake_keys()

test "the administrator adds accounts, but never another administrator" {
  with_server(() => {
    body = `{"name":"Ann","roles":["officer","arborist","officer"]}`
    expect anonymous().post("/accounts", body).status() == 401
    expect with_token("guesser", "not the right token").post("/accounts", body).status() == 401
    expect created_id(admin().post("/accounts", body)) == 2
    expect test_db.rows("select roles from account where id = 2")[0][0] == `{arborist,officer}`

    expect admin().post("/accounts", `{"name":"Bo","roles":["administrator"]}`).status() == 400
    expect admin().post("/accounts", `{"name":" ","roles":[]}`).status() == 400
    expect admin().post("/accounts", `{"name":"a\u0000","roles":[]}`).text_at("field") == "name"
  })
}

test "only the administrator hands out tokens, and a new token ends the last one" {
  with_server(() => {
    olga = add_officer("olga")
    expect olga.get("/me").body == `{"id":2,"name":"olga","roles":["officer"]}`
    expect olga.post("/accounts/2/token", "").status() == 403
    expect admin().get("/accounts").int_at("items.size") == 2

    expect admin().post("/accounts/2/token", "").status() == 201
    expect olga.get("/me").status() == 401
  })
}

test "officers read the accounts, and arborists don't" {
  with_server(() => {
    (olga, ann) = (add_officer("olga"), add_arborist("ann"))
    expect olga.get("/accounts").json_at("items.2") == `{"id":3,"name":"ann","roles":["arborist"]}`
    expect olga.get("/accounts").body == admin().get("/accounts").body
    expect ann.get("/accounts").status() == 403
    expect ann.get("/accounts").text_at("code") == "wrong_role"

    set_roles_of(id_of(olga), [])
    expect olga.get("/accounts").status() == 403
  })
}

test "a token that has been replaced can't finish an approval that it began" {
  with_server(() => {
    (olga, ann) = (add_officer("olga"), add_arborist("ann"))
    id = applied(ann, register_tree(olga), 20)
    (approval, replacement) = tasks.all(
      () => approve(olga.with_slow_body(1s), id),
      () => {
        wait(200ms)
        admin().post("/accounts/2/token", "")
      },
    )

    expect replacement.status() == 201
    expect (approval.status(), status_of(id)) == (401, "pending")
  })
}

test "someone who has lost all their roles is refused" {
  with_server(() => {
    ann = add_arborist("ann")
    expect ann.put("/accounts/2/roles", `{"roles":["officer"]}`).status() == 403
    set_roles_of(id_of(ann), [])
    expect ann.get("/me").status() == 403
  })
}

test "the administrator's own account can't be changed" {
  with_server(() => {
    expect admin().put("/accounts/1/roles", `{"roles":["officer"]}`).status() == 404
    expect admin().post("/accounts/1/token", "").status() == 404
    expect admin().get("/me").json_at("roles") == `["administrator"]`
  })
}

test "a change of roles reaches one account, and never makes another administrator" {
  with_server(() => {
    people = ["ann", "bo", "cy"].map(name => add_arborist(name))
    expect admin().put("/accounts/3/roles", `{"roles":["administrator"]}`).status() == 400
    set_roles_of(id_of(people[1]), ["officer"])
    expect people.map(person => person.get("/me").json_at("roles"))
      == [`["arborist"]`, `["officer"]`, `["arborist"]`]
  })
}
