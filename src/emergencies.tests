import keys
import server/scenarios
import ./helpers {
  add_arborist, add_officer, applied, approve, consented, created_id, emergency, register_tree,
  with_server,
}

with scenarios
with Keys, keys.KeyChecks = helpers.fake_keys()

test "emergency work is never refused for the cap, and counts against it" {
  with_server(() => {
    (olga, ann) = (add_officer("olga"), add_arborist("ann"))
    tree = register_tree(olga)
    _ = created_id(emergency(ann, tree, 25, "2027-02-28"))
    expect approve(olga, applied(ann, tree, 6)).text_at("code") == "over_cap"
    _ = consented(ann, olga, tree, 5)
    _ = created_id(emergency(ann, tree, 100, "2027-03-01"))

    expect emergency(olga, tree, 5, "2027-03-01").status() == 403
    expect emergency(ann, 99, 5, "2027-03-01").status() == 404
    expect emergency(ann, tree, 5, "0027-03-01").status() == 400
  })
}
