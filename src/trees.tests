import keys
import server/scenarios
import ./helpers {
  Town, add_arborist, add_officer, created_id, register_tree, with_server, with_town,
}

with scenarios
with Keys, keys.KeyChecks = helpers.fake_keys()

test "officers register sites and trees, and everyone can look them up" {
  with_server(() => {
    (olga, ann) = (add_officer("olga"), add_arborist("ann"))
    _ = register_tree(olga, "T1")
    second = register_tree(olga, "tpo-7/2")

    expect ann.get("/trees/{second}").text_at("tag") == "TPO-7/2"
    expect ann.get("/trees").int_at("items.size") == 2
    expect ann.get("/trees?site_id=2").int_at("items.0.id") == second
    expect ann.get("/sites").int_at("items.size") == 2
    expect ann.get("/sites/1").text_at("address") == "High Street"
    expect ann.get("/trees/3").status() == 404

    expect ann.post("/sites", `{"name":"Park","address":"Mill Lane"}`).status() == 403
    expect ann.post("/trees", `{"site_id":1,"tag":"T3","species":"Ash"}`).status() == 403
    expect olga.post("/trees", `{"site_id":9,"tag":"T3","species":"Ash"}`).status() == 404
  })
}

test "a tag can't be registered twice, even on another site or in another spelling" {
  with_server(() => {
    olga = add_officer("olga")
    _ = (register_tree(olga, "T1"), register_tree(olga, "T2"))
    twin = olga.post("/trees", `{"site_id":2,"tag":"t1","species":"Oak"}`)
    expect twin.status() == 409 and twin.text_at("code") == "tag_taken"
    expect olga.post("/trees", `{"site_id":1,"tag":"T1 ","species":"Oak"}`).status() == 400
  })
}

fn tree_body(tag: Str, species: Str) -> Text {
  json.object().put("site_id", 1).put("tag", tag).put("species", species).finish()
}

test "a tag has 1 to 40 letters, and a species up to 200 characters" {
  with_town((Town { olga, .. }) => {
    _ = register_tree(olga, "T2")
    id = created_id(olga.post("/trees", tree_body("a".repeat(40), "é".repeat(200))))
    shown = olga.get("/trees/{id}")
    expect shown.text_at("tag") == "A".repeat(40) and shown.text_at("species") == "é".repeat(200)

    for (body, field) in [
      (tree_body("a".repeat(41), "Oak"), "tag"),
      (tree_body("", "Oak"), "tag"),
      (tree_body("T3", "é".repeat(201)), "species"),
    ] {
      reply = olga.post("/trees", body)
      expect (reply.status(), reply.text_at("field")) == (400, field)
    }
  })
}
