import keys
import server/scenarios { anonymous }
import server/test_db
import ./helpers { admin, created_id, with_server, with_token }

with scenarios
with Keys, keys.KeyChecks = helpers.fake_keys()

test "the administrator adds accounts, but never another administrator" {
  with_server(() => {
    body = `{"name":"Ann","roles":["officer","arborist","officer"]}`
    expect anonymous().post("/accounts", body).status() == 401
    expect with_token("guesser", "not the right token").post("/accounts", body).status() == 401
    expect created_id(admin().post("/accounts", body)) == 2
    expect test_db.rows("select roles from account where id = 2")[0][0] == `{arborist,officer}`

    expect admin().post("/accounts", `{"name":"Bo","roles":["administrator"]}`).status() == 400
    expect admin().post("/accounts", `{"name":" ","roles":[]}`).status() == 400
  })
}
