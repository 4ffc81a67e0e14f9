import keys
import server/scenarios { day, move_clock }
import ./helpers {
  add_arborist, add_officer, applied, approve, consented, created_id, refuse, register_tree, report,
  status_of, with_server,
}

with scenarios
with Keys, keys.KeyChecks = helpers.fake_keys()

test "only the applicant reports the work, once, and not ahead of time" {
  with_server(() => {
    (olga, ann, bo) = (add_officer("olga"), add_arborist("ann"), add_arborist("bo"))
    id = consented(ann, olga, register_tree(olga), 20)
    expect report(bo, id, 20, "2027-03-01").status() == 404
    expect report(ann, id, 20, "2027-03-02").text_at("code") == "future_date"
    expect report(ann, id, 20, "0027-03-01").status() == 400

    expect report(ann, id, 20, "2027-03-01").body == `{"id":1}`
    expect status_of(id) == "completed"
    expect report(ann, id, 1, "2027-03-01").text_at("code") == "already_reported"

    expect olga.get("/work/1").int_at("application_id") == id
    expect bo.get("/work/1").status() == 404 and bo.get("/work").int_at("items.size") == 0
  })
}

test "what was cut counts in place of its consent, from the day of the work" {
  with_server(() => {
    (olga, ann) = (add_officer("olga"), add_arborist("ann"))
    tree = register_tree(olga)
    id = consented(ann, olga, tree, 30)
    move_clock(day * 10)
    _ = created_id(report(ann, id, 18, "2027-03-05"))
    (small, whole) = (applied(ann, tree, 13), applied(ann, tree, 30))
    expect approve(olga, small).body.contains("room for 12% more")

    move_clock(day * 1820)  // It's now 2032-03-04.
    expect approve(olga, whole).status() == 409
    move_clock(day)
    expect approve(olga, whole).status() == 204
  })
}

test "work that breaks the rules is recorded, and counts" {
  with_server(() => {
    (olga, ann) = (add_officer("olga"), add_arborist("ann"))
    tree = register_tree(olga)
    (pending, refused) = (applied(ann, tree, 5), applied(ann, tree, 5))
    expect refuse(olga, refused).status() == 204
    expect report(ann, consented(ann, olga, tree, 10), 11, "2027-03-01").text_at("violation")
      == "over_consent"
    expect report(ann, refused, 5, "2027-03-01").text_at("violation") == "no_consent"
    expect report(ann, pending, 5, "2027-03-01").text_at("violation") == "no_consent"

    expect approve(olga, pending).text_at("code") == "not_pending"
    expect approve(olga, applied(ann, tree, 10)).body.contains("room for 9% more")
  })
}

test "a consent whose room was given away stays lapsed if the clock goes back" {
  with_server(() => {
    (olga, ann) = (add_officer("olga"), add_arborist("ann"))
    tree = register_tree(olga)
    first = consented(ann, olga, tree, 30)
    move_clock(day * 380)
    _ = consented(ann, olga, tree, 30)
    move_clock(-day)
    expect report(ann, first, 30, "2028-02-29").text_at("violation") == "reported_late"
  })
}

test "an approval on another tree doesn't make a consent lapse if the clock goes back" {
  with_server(() => {
    (olga, ann) = (add_officer("olga"), add_arborist("ann"))
    trees = List.filled_by(3, i => register_tree(olga, "T{i}"))
    id = consented(ann, olga, trees[1], 30)
    move_clock(day * 380)
    _ = (consented(ann, olga, trees[0], 30), consented(ann, olga, trees[2], 30))
    move_clock(-day)
    expect report(ann, id, 30, "2028-02-29").body == `{"id":1}`
  })
}
