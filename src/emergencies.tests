import keys
import server/scenarios
import ./helpers {
  add_arborist, add_officer, admin, applied, approve, consented, created_id, emergency,
  register_tree, with_server, with_token,
}

with scenarios
with Keys, keys.KeyChecks = helpers.fake_keys()

test "emergency work is never refused for the cap, and counts against it" {
  with_server(() => {
    (olga, ann) = (add_officer("olga"), add_arborist("ann"))
    tree = register_tree(olga)
    _ = created_id(emergency(ann, tree, 25, "2027-02-28"))
    expect approve(olga, applied(ann, tree, 6)).text_at("code") == "over_cap"
    _ = consented(ann, olga, tree, 5)
    _ = created_id(emergency(ann, tree, 100, "2027-03-01"))

    expect emergency(olga, tree, 5, "2027-03-01").status() == 403
    expect emergency(ann, 99, 5, "2027-03-01").status() == 404
    expect emergency(ann, tree, 5, "0027-03-01").status() == 400
  })
}

// This runs many times, and loses a different reply inside `simulate` each time.
test "a retry doesn't count an emergency twice, even if a reply is lost" {
  with_server(() => {
    tree = register_tree(add_officer("olga"))
    ann = add_arborist("ann").with_header("idempotency-key", "storm")
    _ = simulate(only: [:lost_reply], () => emergency(ann, tree, 10, "2027-03-01"))
    expect emergency(ann, tree, 10, "2027-03-01").status() == 201
    expect ann.get("/work").int_at("items.size") == 1
  })
}

test "a retry doesn't count an emergency twice after its arborist gets a new token" {
  with_server(() => {
    tree = register_tree(add_officer("olga"))
    ann = add_arborist("ann").with_header("idempotency-key", "storm")
    id = created_id(emergency(ann, tree, 10, "2027-03-01"))

    token = admin().post("/accounts/3/token", "").text_at("token")
    again = with_token("ann", token).with_header("idempotency-key", "storm")
    expect created_id(emergency(again, tree, 10, "2027-03-01")) == id
  })
}
