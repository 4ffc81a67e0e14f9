import keys
import server/scenarios { day, move_clock }
import ./helpers {
  add_arborist, add_officer, consented, created_id, emergency, listed_ids, register_tree, report,
  set_cap, with_server,
}

with scenarios
with Keys, keys.KeyChecks = helpers.fake_keys()

test "a tree's standing has its totals, and who pruned it in the window" {
  with_server(() => {
    (olga, ann, bo) = (add_officer("olga"), add_arborist("ann"), add_arborist("bo"))
    tree = register_tree(olga)
    _ = created_id(report(ann, consented(ann, olga, tree, 10), 8, "2027-03-01"))
    _ = created_id(emergency(ann, tree, 3, "2026-01-10"))
    _ = created_id(emergency(bo, tree, 12, "2022-03-02"))
    _ = consented(bo, olga, tree, 4)

    shown = bo.get("/trees/{tree}/standing")
    expect shown.int_at("cut_percent") == 23 and shown.int_at("reserved_percent") == 4
    expect shown.int_at("remaining_percent") == 3 and shown.text_at("pruned_by.0.name") == "bo"
    expect shown.json_at("pruned_by.1")
      == `{"arborist_id":3,"name":"ann","percent":11,"last_done_on":"2027-03-01"}`
    expect olga.get("/trees/near-cap").json_at("items.0") == shown.body

    move_clock(day)
    expect bo.get("/trees/{tree}/standing").int_at("pruned_by.size") == 1
    expect olga.get("/trees/near-cap").int_at("items.size") == 0
    expect olga.get("/trees/99/standing").status() == 404
  })
}

test "trees that are near or over their cap are listed, fullest first" {
  with_server(() => {
    (olga, ann) = (add_officer("olga"), add_arborist("ann"))
    for percent in [24, 25, 40, 25] {
      count = olga.get("/trees").int_at("items.size")
      _ = created_id(emergency(ann, register_tree(olga, "T{count}"), percent, "2027-03-01"))
    }

    _ = register_tree(olga, "untouched")
    expect listed_ids(olga.get("/trees/near-cap")) == [3, 2, 4]
    expect olga.get("/trees/near-cap").int_at("items.0.remaining_percent") == -10
    expect listed_ids(olga.get("/trees/near-cap?within=100")) == [3, 2, 4, 1]

    next = olga.get("/trees/near-cap?limit=2").text_at("next")
    expect listed_ids(olga.get("/trees/near-cap?after={next}")) == [4]

    set_cap(45, 5)
    expect listed_ids(olga.get("/trees/near-cap")) == [3]
  })
}
