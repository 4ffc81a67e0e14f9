import keys
import server/scenarios { day, move_clock }
import ./helpers {
  Town, add_arborist, add_officer, add_person, admin, applied, approve, consented, correct_as,
  created_id, dee_id, emergency, enter_on_application, enter_on_tree, id_of, listed_ids, refusal,
  refuse, register_tree, report, revoke_as, set_roles_of, status_of, submit_as, totals_of,
  violating_work, violation_of, with_server, with_town, withdraw_as,
}

with scenarios
with Keys, keys.KeyChecks = helpers.fake_keys()

test "work that's entered on a tree counts, and only its arborist sees it" {
  with_server(() => {
    (olga, ann, bo) = (add_officer("olga"), add_arborist("ann"), add_arborist("bo"))
    tree = register_tree(olga)
    for at, reply in [
      enter_on_tree(olga, tree, 4, "2027-02-10"),
      enter_on_tree(olga, tree, 6, "2027-02-20"),
      enter_on_tree(olga, tree, 10, "2027-02-25", by: id_of(bo)),
    ] {
      expect reply.status() == 201
        and reply.body == `{"id":` + "{at + 1}" + `,"violation":"no_consent"}`
      expect ann.get("/work/{at + 1}").status() == 404
    }

    _ = created_id(emergency(ann, tree, 6, "2027-03-01"))
    for person in [olga, ann, bo, admin()] { expect totals_of(person, tree) == (26, 0, 4) }

    pruners = olga.get("/trees/{tree}/standing").json_at("pruned_by")
    bos = `{"arborist_id":4,"name":"bo","percent":10,"last_done_on":"2027-02-25"}`
    expect pruners
      == "[{bos},"
        + `{"percent":10,"last_done_on":"2027-02-20"},`
        + `{"arborist_id":3,"name":"ann","percent":6,"last_done_on":"2027-03-01"}]`
    expect admin().get("/trees/near-cap").json_at("items.0.pruned_by") == pruners
    expect bo.get("/trees/{tree}/standing").json_at("pruned_by") == "[{bos}]"

    expect violating_work(bo) == [3] and listed_ids(bo.get("/work")) == [3]
    expect bo.get("/violations").int_at("items.0.entered_by") == id_of(olga)
    expect refusal(submit_as(bo, 3)) == (409, "not_an_emergency")
    expect bo.get("/work/1").status() == 404 and violating_work(admin()) == [1, 2, 3]
    expect olga.get("/work/1").body
      == `{"id":1,"tree_id":1,"percent":4,"done_on":"2027-02-10","reported_on":"2027-03-01",`
        + `"entered_by":2,"entry_reason":"Seen on a visit","violation":"no_consent"}`

    expect refusal(approve(olga, applied(ann, tree, 5))) == (409, "over_cap")
    expect approve(olga, applied(ann, tree, 4)).status() == 204
  })
}

test "an entry completes the application of someone who has lost their role" {
  with_server(() => {
    (olga, bo) = (add_officer("olga"), add_arborist("bo"))
    tree = register_tree(olga)
    id = consented(bo, olga, tree, 15)
    set_roles_of(id_of(bo), [])
    expect olga.get("/accounts").json_at("items.2") == `{"id":3,"name":"bo","roles":[]}`

    move_clock(day * 9)
    work = created_id(enter_on_application(olga, id, 12, "2027-03-05"))
    expect olga.get("/work/{work}").body
      == `{"id":1,"tree_id":1,"arborist_id":3,"percent":12,"done_on":"2027-03-05",`
        + `"reported_on":"2027-03-10","application_id":1,"entered_by":2,`
        + `"entry_reason":"Seen on a visit"}`
    expect status_of(id) == "completed" and totals_of(olga, tree) == (12, 0, 18)
    expect refusal(enter_on_application(olga, id, 12, "2027-03-05")) == (409, "already_reported")
  })
}

test "an entry on an application is judged, or refused, as a report would be" {
  with_server(() => {
    (olga, ann) = (add_officer("olga"), add_arborist("ann"))
    tree = register_tree(olga)
    ids = List.filled_by(5, _ => consented(ann, olga, tree, 5))
    (pending, refused) = (applied(ann, tree, 5), applied(ann, tree, 5))
    expect withdraw_as(ann, ids[0]).status() == 204 and revoke_as(olga, ids[1]).status() == 204
    expect refuse(olga, refused).status() == 204
    expect refusal(enter_on_application(olga, ids[2], 5, "2027-03-02")) == (400, "future_date")

    move_clock(day * 379)
    expect violation_of(created_id(enter_on_application(olga, ids[2], 5, "2028-02-29"))) is none
    move_clock(day)
    for (id, percent, violation) in [
      (pending, 5, "no_consent"),
      (refused, 5, "no_consent"),
      (ids[0], 5, "no_consent"),
      (ids[1], 5, "reported_late"),
      (ids[3], 5, "reported_late"),
      (ids[4], 6, "over_consent"),
    ] {
      expect enter_on_application(olga, id, percent, "2027-03-01").text_at("violation") == violation
      expect refusal(report(ann, id, 5, "2027-03-01")) == (409, "already_reported")
    }
  })
}

test "an entry on a tree may name any account, and uses none of their consents" {
  with_server(() => {
    (olga, ann) = (add_officer("olga"), add_arborist("ann"))
    tree = register_tree(olga)
    id = consented(ann, olga, tree, 10)
    _ = (add_officer("otto"), add_person("nell", []))
    for by in [1, 3, 4, 5] {
      expect enter_on_tree(olga, tree, 10, "2027-03-01", by).text_at("violation") == "no_consent"
    }

    expect status_of(id) == "approved" and totals_of(olga, tree) == (40, 10, -20)
  })
}

test "an entry needs a report's figures, a reason, and an application or a tree" {
  with_server(() => {
    (olga, ann) = (add_officer("olga"), add_arborist("ann"))
    tree = register_tree(olga)
    id = applied(ann, tree, 5)
    for fields in [
      `"reason":"Seen"`,
      `"reason":"Seen","arborist_id":3`,
      `"reason":"Seen","application_id":1,"tree_id":1`,
      `"reason":"Seen","application_id":1,"arborist_id":3`,
      `"reason":"Seen","application_id":1,"tree_id":1,"arborist_id":3`,
      `"reason":" ","tree_id":1`,
      `"tree_id":1`,
    ] {
      expect olga.post("/work", `{"percent":5,"done_on":"2027-03-01",` + fields + "}").status()
        == 400
    }

    for (percent, done_on) in [(0, "2027-03-01"), (101, "2027-03-01"), (5, "1899-12-31")] {
      expect enter_on_tree(olga, tree, percent, done_on).status() == 400
      expect enter_on_application(olga, id, percent, done_on).status() == 400
    }

    expect refusal(enter_on_tree(olga, tree, 5, "2027-03-02")) == (400, "future_date")
    expect enter_on_tree(olga, 99, 5, "2027-03-01").status() == 404
    expect enter_on_tree(olga, tree, 5, "2027-03-01", by: 99).status() == 404
    expect enter_on_application(olga, 99, 5, "2027-03-01").status() == 404
    expect listed_ids(olga.get("/work")).is_empty()
  })
}

test "only officers enter work, and never their own" {
  with_town((Town { olga, ann, dee, tree, .. }) => {
    (done, unused) = (consented(dee, olga, tree, 10), consented(dee, olga, tree, 10))
    _ = created_id(report(dee, done, 10, "2027-03-01"))
    for person in [ann, admin()] {
      expect refusal(enter_on_tree(person, tree, 5, "2027-03-01")) == (403, "wrong_role")
    }

    // It doesn't help to give up being an arborist.
    for is_arborist in [true, false] {
      if not is_arborist { set_roles_of(dee_id, ["officer"]) }
      expect refusal(enter_on_application(dee, done, 5, "2027-03-01")) == (403, "own_work")
      expect refusal(enter_on_application(dee, unused, 5, "2027-03-01")) == (403, "own_work")
      expect refusal(enter_on_tree(dee, tree, 5, "2027-03-01", by: dee_id)) == (403, "own_work")
    }

    expect totals_of(olga, tree) == (10, 10, 10)
  })
}

test "an officer can make room with an entry, and another can correct it" {
  with_town((Town { olga, ann, dee, tree, .. }) => {
    _ = register_tree(olga, "T2")
    (anns, dees) = (consented(ann, olga, tree, 30), applied(dee, tree, 29))
    expect refusal(approve(olga, dees)) == (409, "over_cap")

    work = created_id(enter_on_application(dee, anns, 1, "2027-03-01"))
    expect approve(olga, dees).status() == 204 and totals_of(olga, tree) == (1, 29, 0)
    expect refusal(report(ann, anns, 30, "2027-03-01")) == (409, "already_reported")
    expect ann.get("/work/{work}").int_at("entered_by") == dee_id

    expect correct_as(olga, work, 30, "2027-03-01").status() == 204
    expect totals_of(olga, tree) == (30, 29, -29)
    expect dee.get("/applications/{dees}").json_at("tree_over_cap") == "true"
  })
}
