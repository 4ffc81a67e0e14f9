import keys
import server/scenarios { day, move_clock }
import ./helpers {
  add_arborist, add_officer, applied, approve, consented, created_id, emergency, register_tree,
  report, violating_work, with_server,
}

with scenarios
with Keys, keys.KeyChecks = helpers.fake_keys()

test "emergency work becomes a violation on the day after its deadline" {
  with_server(() => {
    (olga, ann, bo) = (add_officer("olga"), add_arborist("ann"), add_arborist("bo"))
    reply = emergency(ann, register_tree(olga), 10, "2027-03-01")
    expect reply.body == `{"id":1,"evidence_due_on":"2027-03-08"}`

    move_clock(day * 7 + 14h + 59m)
    expect violating_work(olga).is_empty()
    move_clock(1m)
    expect violating_work(olga) == [1] and violating_work(ann) == [1]
    expect violating_work(bo).is_empty()
    expect ann.get("/work/1").text_at("violation") == "no_timely_evidence"
  })
}

test "reporting an emergency late doesn't put off its deadline" {
  with_server(() => {
    (olga, ann) = (add_officer("olga"), add_arborist("ann"))
    tree = register_tree(olga)
    expect emergency(ann, tree, 10, "2027-02-21").text_at("violation") == "no_timely_evidence"
    expect emergency(ann, tree, 10, "2027-03-02").text_at("code") == "future_date"
    expect violating_work(olga) == [1]
  })
}

test "work that went beyond its consent is a violation" {
  with_server(() => {
    (olga, ann) = (add_officer("olga"), add_arborist("ann"))
    tree = register_tree(olga)
    _ = created_id(report(ann, consented(ann, olga, tree, 10), 10, "2027-03-01"))
    over = created_id(report(ann, consented(ann, olga, tree, 10), 11, "2027-03-01"))
    expect violating_work(olga) == [over]
  })
}
