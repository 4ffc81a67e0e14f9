import keys
import server/scenarios { move_clock, start, kill }
import ./helpers { add_arborist, add_officer, admin, applied, register_tree, with_server }

with scenarios
with Keys, keys.KeyChecks = helpers.fake_keys()

test "an arborist sees only their own applications, and officers see them all" {
  with_server(() => {
    (olga, ann, bo) = (add_officer("olga"), add_arborist("ann"), add_arborist("bo"))
    tree = register_tree(olga)
    id = applied(ann, tree, 20)
    _ = applied(ann, register_tree(olga, "T2"), 100)

    expect ann.get("/applications/{id}").int_at("percent") == 20
    expect bo.get("/applications/{id}").status() == 404
    expect bo.get("/applications").int_at("items.size") == 0
    expect admin().get("/applications").int_at("items.size") == 2
    expect olga.get("/applications?tree_id={tree}").int_at("items.size") == 1
  })
}

test "an application needs an arborist, a registered tree and a whole percentage" {
  with_server(() => {
    (olga, ann) = (add_officer("olga"), add_arborist("ann"))
    _ = register_tree(olga)
    expect olga.post("/applications", `{"tree_id":1,"percent":5,"description":"x"}`).status() == 403
    expect ann.post("/applications", `{"tree_id":2,"percent":5,"description":"x"}`).status() == 404
    for percent in ["0", "-5", "101", "2.5"] {
      body = `{"tree_id":1,"percent":N,"description":"x"}`.replace("N", percent)
      expect ann.post("/applications", body).status() == 400
    }
  })
}

test "the day is the town's" {
  with_server(() => {
    ann = add_arborist("ann")
    tree = register_tree(add_officer("olga"))
    move_clock(3h)  // It's now noon in UTC.
    expect ann.get("/applications/{applied(ann, tree, 5)}").text_at("applied_on") == "2027-03-01"

    kill()
    start(["TIME_ZONE=Pacific/Auckland"])
    expect ann.get("/applications/{applied(ann, tree, 5)}").text_at("applied_on") == "2027-03-02"
  })
}
