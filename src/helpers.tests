// Steps that the scenes share. A scene runs the real server beside an empty database, on a
// simulated network and clock that starts on 2027-03-01.
import json
import keys { FakeKeys }
import server/db { Schema }
import server/scenarios { Reply, TestClient, as_user }
import server/test_db
import ./database
import ./main

const admin_token: Str = "the admin's token for tests"

// The test database accepts any client, so its password is empty.
pub fn fake_keys() -> FakeKeys {
  FakeKeys.with_keys([("DATABASE_URL", "".bytes), ("ADMIN_TOKEN", admin_token.bytes)])
}

pub fn with_server(scene: fn()) { test_db.run(main.main, database.Migrations.steps, scene) }

pub fn with_token(name: Str, token: Str) -> TestClient {
  as_user(name).with_header("authorization", "Bearer {token}")
}

pub fn admin() -> TestClient { with_token("admin", admin_token) }

pub fn created_id(reply: Reply) -> Int {
  expect reply.status() == 201
  reply.int_at("id")
}

pub fn sign_in_as(name: Str, account_id: Int) -> TestClient {
  with_token(name, admin().post("/accounts/{account_id}/token", "").text_at("token"))
}

pub fn add_person(name: Str, roles: List<Text>) -> TestClient {
  body = json.object().put("name", name).put("roles", roles).finish()
  sign_in_as(name, created_id(admin().post("/accounts", body)))
}

pub fn add_arborist(name: Str) -> TestClient { add_person(name, ["arborist"]) }
pub fn add_officer(name: Str) -> TestClient { add_person(name, ["officer"]) }
pub fn add_arborist_officer(name: Str) -> TestClient { add_person(name, ["arborist", "officer"]) }

pub fn set_roles_of(account_id: Int, roles: List<Text>) {
  body = json.object().put("roles", roles).finish()
  expect admin().put("/accounts/{account_id}/roles", body).status() == 204
}

// Registers a tree on a site of its own, and returns the tree's id.
pub fn register_tree(officer: TestClient, tag: Str = "T1") -> Int {
  site_id = created_id(officer.post("/sites", `{"name":"The green","address":"High Street"}`))
  body = json.object().put("site_id", site_id).put("tag", tag).put("species", "Oak").finish()
  created_id(officer.post("/trees", body))
}

// Olga is an officer, Ann and Bo are arborists, and Dee is both. Nothing has been done to the tree.
pub data Town { olga: TestClient, ann: TestClient, bo: TestClient, dee: TestClient, tree: Int }

pub const admin_id = 1
pub const olga_id = 2
pub const ann_id = 3
pub const bo_id = 4
pub const dee_id = 5

pub fn with_town(scene: fn(Town)) {
  with_server(() => {
    (olga, ann, bo) = (add_officer("olga"), add_arborist("ann"), add_arborist("bo"))
    dee = add_arborist_officer("dee")
    expect [admin(), olga, ann, bo, dee].map(id_of) == [admin_id, olga_id, ann_id, bo_id, dee_id]
    scene(Town { olga, ann, bo, dee, tree: register_tree(olga) })
  })
}

pub fn set_cap(percent: Int, years: Int) {
  body = json.object().put("cap_percent", percent).put("window_years", years).finish()
  expect admin().put("/policy", body).status() == 200
}

// Returns the new application's id.
pub fn applied(arborist: TestClient, tree_id: Int, percent: Int) -> Int {
  body = json.object().put("tree_id", tree_id).put("percent", percent).put("description", "Thin it")
  created_id(arborist.post("/applications", body.finish()))
}

pub fn approve(officer: TestClient, id: Int) -> Reply {
  officer.post("/applications/{id}/decision", `{"outcome":"approved","reason":"Good practice"}`)
}

pub fn refuse(officer: TestClient, id: Int) -> Reply {
  officer.post("/applications/{id}/decision", `{"outcome":"refused","reason":"Not needed"}`)
}

pub fn status_of(id: Int) -> Text { admin().get("/applications/{id}").text_at("status") }

// Returns the id of a new application, which has been approved.
pub fn consented(arborist: TestClient, officer: TestClient, tree_id: Int, percent: Int) -> Int {
  id = applied(arborist, tree_id, percent)
  expect approve(officer, id).status() == 204
  id
}

pub fn report(arborist: TestClient, id: Int, percent: Int, done_on: Str) -> Reply {
  body = json.object().put("percent", percent).put("done_on", done_on).finish()
  arborist.post("/applications/{id}/work", body)
}

pub fn withdraw_as(arborist: TestClient, id: Int) -> Reply {
  arborist.post("/applications/{id}/withdrawal", "")
}

pub fn revoke_as(officer: TestClient, id: Int) -> Reply {
  officer.post("/applications/{id}/revocation", `{"reason":"Storm damage since"}`)
}

pub fn hand_over_as(officer: TestClient, id: Int, arborist_id: Int) -> Reply {
  body = json.object().put("arborist_id", arborist_id).put("reason", "Off sick").finish()
  officer.post("/applications/{id}/handover", body)
}

pub fn emergency(arborist: TestClient, tree_id: Int, percent: Int, done_on: Str) -> Reply {
  body = json.object().put("tree_id", tree_id).put("percent", percent).put("done_on", done_on)
  arborist.post("/emergencies", body.put("danger", "A split limb over the road").finish())
}

fn with_figures(percent: Int, done_on: Str) -> json.Writer {
  json.object().put("percent", percent).put("done_on", done_on).put("reason", "Seen on a visit")
}

pub fn enter_on_application(officer: TestClient, id: Int, percent: Int, done_on: Str) -> Reply {
  officer.post("/work", with_figures(percent, done_on).put("application_id", id).finish())
}

pub fn enter_on_tree(
  officer: TestClient,
  tree_id: Int,
  percent: Int,
  done_on: Str,
  by: Int? = none,
) -> Reply {
  var body = with_figures(percent, done_on).put("tree_id", tree_id)
  if by is some(arborist_id) { body = body.put("arborist_id", arborist_id) }
  officer.post("/work", body.finish())
}

pub fn correct_as(officer: TestClient, work_id: Int, percent: Int, done_on: Str) -> Reply {
  officer.post("/work/{work_id}/corrections", with_figures(percent, done_on).finish())
}

pub fn id_of(person: TestClient) -> Int { person.get("/me").int_at("id") }

pub fn refusal(reply: Reply) -> (Int, Text) { (reply.status(), reply.text_at("code")) }

// Returns what's cut, reserved and remaining.
pub fn totals_of(client: TestClient, tree_id: Int) -> (Int, Int, Int) {
  shown = client.get("/trees/{tree_id}/standing")
  (shown.int_at("cut_percent"), shown.int_at("reserved_percent"), shown.int_at("remaining_percent"))
}

pub fn violation_of(work_id: Int) -> Text? {
  reply = admin().get("/work/{work_id}")
  expect reply.status() == 200
  violation = json.parse(reply.body).at("violation").opt_text()

  // The list is picked in another way, and has to agree.
  expect violating_work(admin()).has(work_id) == (violation is not none)
  violation
}

// Returns the ids on the first page of a list.
pub fn listed_ids(reply: Reply) -> List<Int> {
  List.filled_by(Size(reply.int_at("items.size")), i => reply.int_at("items.{i}.id"))
}

// Returns what to send as `after`, or none on a list's last page.
pub fn next_page(reply: Reply) -> Text? { json.parse(reply.body).at("next").opt_text() }

pub fn violating_work(client: TestClient) -> List<Int> { listed_ids(client.get("/violations")) }

pub fn submit_as(arborist: TestClient, work_id: Int) -> Reply {
  arborist.call_with_bytes("POST", "/work/{work_id}/evidence", "%PDF-1.7 A survey of the split")
}

pub fn accept_as(officer: TestClient, evidence_id: Int) -> Reply {
  officer.post("/evidence/{evidence_id}/acceptance", `{"reason":"The split is plain"}`)
}

pub fn reject_as(officer: TestClient, evidence_id: Int) -> Reply {
  officer.post("/evidence/{evidence_id}/rejection", `{"reason":"That's another tree"}`)
}
