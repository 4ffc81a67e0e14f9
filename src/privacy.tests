// Each of these runs twice, with a difference that's private to Ann, and fails if another arborist
// or a stranger can tell the two apart by any route, even from a count or a refusal. Ids are handed
// out in order and a tree's totals are open to all, so they can tell that something happened.
import keys
import server/scenarios { Reply, TestClient, anonymous }
import server/two_worlds
import ./helpers {
  accept_as, add_arborist, add_officer, applied, consented, correct_as, created_id, emergency,
  hand_over_as, id_of, refuse, register_tree, reject_as, report, submit_as, with_server,
}

with scenarios
with Keys, keys.KeyChecks = helpers.fake_keys()

// Returns Olga, Ann and Bo. Bo has an application, an emergency and a file of his own, on tree 1.
fn set_up() -> (TestClient, TestClient, TestClient) {
  (olga, ann, bo) = (add_officer("olga"), add_arborist("ann"), add_arborist("bo"))
  tree = register_tree(olga)
  _ = applied(bo, tree, 5)
  _ = created_id(submit_as(bo, created_id(emergency(bo, tree, 5, "2027-02-01"))))
  (olga, ann, bo)
}

test "nobody else can tell what Ann applied for, or that it was refused" {
  set_time_limit(5m)
  two_worlds.run(with_server, worlds => {
    (olga, ann, bo) = set_up()
    _ = worlds.secretly_either(
      owner: ann,
      outsiders: [bo, anonymous()],
      () => ann.post("/applications", `{"tree_id":1,"percent":7,"description":"Lift the crown"}`),
      () => refuse(olga, applied(ann, 1, 60)),
    )
    worlds.also_get(["/applications?status=refused", "/applications?limit=1"])
  })
}

test "nobody else can tell whether Ann's work kept to its consent" {
  set_time_limit(5m)
  two_worlds.run(with_server, worlds => {
    (olga, ann, bo) = set_up()
    _ = worlds.secretly_either(
      owner: ann,
      outsiders: [bo, anonymous()],
      () => report(ann, consented(ann, olga, 1, 10), 10, "2027-03-01"),
      () => report(ann, consented(ann, olga, 1, 5), 10, "2027-03-01"),
    )
    worlds.also_get(["/violations?limit=1", "/work?limit=1"])
  })
}

test "nobody else can tell what Ann's evidence is, or that it was rejected" {
  set_time_limit(5m)
  two_worlds.run(with_server, worlds => {
    (olga, ann, bo) = set_up()
    id = created_id(emergency(ann, 1, 10, "2027-03-01"))
    _ = worlds.secretly_either(
      owner: ann,
      outsiders: [bo, anonymous()],
      () => ann.call_with_bytes("POST", "/work/{id}/evidence", "%PDF-1.7 A rotten trunk"),
      () => reject_as(olga, created_id(submit_as(ann, id))),
    )
    worlds.also_get(["/evidence?limit=1", "/evidence?work_id={id}"])
  })
}

test "nobody else can tell whether Ann's evidence was accepted" {
  set_time_limit(5m)
  two_worlds.run(with_server, worlds => {
    (olga, ann, bo) = set_up()
    id = created_id(emergency(ann, 1, 10, "2027-03-01"))
    file = created_id(submit_as(ann, id))
    _ = worlds.secretly(owner: ann, outsiders: [bo, anonymous()], () => accept_as(olga, file))
    worlds.also_get(["/evidence?status=accepted", "/evidence?work_id={id}&status=unreviewed"])
  })
}

test "nobody else can tell who pruned a tree, or when" {
  set_time_limit(5m)
  two_worlds.run(with_server, worlds => {
    (_, ann, bo) = set_up()
    cy = add_arborist("cy")
    _ = worlds.secretly_either(
      owner: ann,
      outsiders: [bo, anonymous()],
      () => emergency(ann, 1, 22, "2027-03-01"),
      () => emergency(cy, 1, 22, "2026-01-01"),
    )
    worlds.also_get(["/trees/near-cap", "/trees/1/standing"])
  })
}

test "nobody else can tell that Ann's work was corrected" {
  set_time_limit(5m)
  two_worlds.run(with_server, worlds => {
    (olga, ann, bo) = set_up()
    id = created_id(emergency(ann, 1, 10, "2027-03-01"))
    _ = worlds.secretly(
      owner: ann,
      outsiders: [bo, anonymous()],
      () => correct_as(olga, id, 10, "2026-01-01"),
    )
    worlds.also_get(["/work?corrected=true", "/work?corrected=false", "/work/{id}/corrections"])
  })
}

// Bo's application 1 goes to the other arborist, and a new one of theirs goes to Bo.
fn swap_with(olga: TestClient, bo: TestClient, other: TestClient) -> Reply {
  expect hand_over_as(olga, 1, id_of(other)).status() == 204
  hand_over_as(olga, applied(other, 1, 7), id_of(bo))
}

test "an arborist can't tell who had their application before, or who has it after" {
  set_time_limit(5m)
  two_worlds.run(with_server, worlds => {
    (olga, ann, bo) = set_up()
    cy = add_arborist("cy")
    _ = worlds.secretly_either(
      owner: ann,
      outsiders: [bo, anonymous()],
      () => swap_with(olga, bo, ann),
      () => swap_with(olga, bo, cy),
    )
    worlds.also_get(["/applications/1", "/applications/2", "/applications/2/handovers"])
  })
}
