import keys
import tasks
import server/scenarios { day, move_clock }
import ./helpers {
  add_arborist, add_officer, applied, approve, consented, created_id, refuse, register_tree, report,
  revoke_as, status_of, violating_work, with_server, withdraw_as,
}

with scenarios
with Keys, keys.KeyChecks = helpers.fake_keys()

test "only the applicant reports the work, once, and not ahead of time" {
  with_server(() => {
    (olga, ann, bo) = (add_officer("olga"), add_arborist("ann"), add_arborist("bo"))
    id = consented(ann, olga, register_tree(olga), 20)
    expect report(bo, id, 20, "2027-03-01").status() == 404
    expect report(ann, id, 20, "2027-03-02").text_at("code") == "future_date"
    expect report(ann, id, 20, "0027-03-01").status() == 400

    expect report(ann, id, 20, "2027-03-01").body == `{"id":1}`
    expect status_of(id) == "completed"
    expect report(ann, id, 1, "2027-03-01").text_at("code") == "already_reported"

    expect olga.get("/work/1").int_at("application_id") == id
    expect bo.get("/work/1").status() == 404 and bo.get("/work").int_at("items.size") == 0
  })
}

test "what was cut counts in place of its consent, from the day of the work" {
  with_server(() => {
    (olga, ann) = (add_officer("olga"), add_arborist("ann"))
    tree = register_tree(olga)
    id = consented(ann, olga, tree, 30)
    move_clock(day * 10)
    _ = created_id(report(ann, id, 18, "2027-03-05"))
    (small, whole) = (applied(ann, tree, 13), applied(ann, tree, 30))
    expect approve(olga, small).body.contains("room for 12% more")

    move_clock(day * 1820)  // It's now 2032-03-04.
    expect approve(olga, whole).status() == 409
    move_clock(day)
    expect approve(olga, whole).status() == 204
  })
}

test "work that breaks the rules is recorded, and counts" {
  with_server(() => {
    (olga, ann) = (add_officer("olga"), add_arborist("ann"))
    tree = register_tree(olga)
    (pending, refused) = (applied(ann, tree, 5), applied(ann, tree, 5))
    expect refuse(olga, refused).status() == 204
    expect report(ann, consented(ann, olga, tree, 10), 11, "2027-03-01").text_at("violation")
      == "over_consent"
    expect report(ann, refused, 5, "2027-03-01").text_at("violation") == "no_consent"
    expect report(ann, pending, 5, "2027-03-01").text_at("violation") == "no_consent"

    expect approve(olga, pending).text_at("code") == "not_pending"
    expect approve(olga, applied(ann, tree, 10)).body.contains("room for 9% more")
  })
}

test "a consent whose room was given away stays lapsed if the clock goes back" {
  with_server(() => {
    (olga, ann) = (add_officer("olga"), add_arborist("ann"))
    tree = register_tree(olga)
    first = consented(ann, olga, tree, 30)
    move_clock(day * 380)
    _ = consented(ann, olga, tree, 30)
    move_clock(-day)
    expect report(ann, first, 30, "2028-02-29").text_at("violation") == "reported_late"
  })
}

test "an approval on another tree doesn't make a consent lapse if the clock goes back" {
  with_server(() => {
    (olga, ann) = (add_officer("olga"), add_arborist("ann"))
    trees = List.filled_by(3, i => register_tree(olga, "T{i}"))
    id = consented(ann, olga, trees[1], 30)
    move_clock(day * 380)
    _ = (consented(ann, olga, trees[0], 30), consented(ann, olga, trees[2], 30))
    move_clock(-day)
    expect report(ann, id, 30, "2028-02-29").body == `{"id":1}`
  })
}

test "work that's reported while its application is approved is counted once" {
  with_server(() => {
    (olga, ann) = (add_officer("olga"), add_arborist("ann"))
    tree = register_tree(olga)
    id = applied(ann, tree, 20)
    (approval, reported) = simulate(
      only: [],
      () => tasks.all(() => approve(olga, id), () => report(ann, id, 20, "2027-03-01")),
    )

    expect reported.status() == 201
    expect (approval.status(), violating_work(olga).size) is (204, 0) | (409, 1)
    expect approve(olga, applied(ann, tree, 11)).body.contains("room for 10% more")
  })
}

test "room that's freed and used at the same time isn't given out twice unmarked" {
  with_server(() => {
    (olga, ann, bo) = (add_officer("olga"), add_arborist("ann"), add_arborist("bo"))
    tree = register_tree(olga)
    (first, second) = (consented(ann, olga, tree, 30), applied(bo, tree, 30))
    statuses = simulate(only: [], () => tasks.map_index(3, i => match i {
      0 => withdraw_as(ann, first).status()
      1 => approve(olga, second).status()
      else => report(ann, first, 30, "2027-03-01").status()
    }))

    // Bo only gets the room if Ann withdrew first, and then her work had no consent.
    expect (statuses[0], statuses[1], violating_work(olga).size) is (409, 409, 0)
      | (204, 204 | 409, 1)
    expect statuses[2] == 201
    expect olga.get("/trees/{tree}/standing").int_at("cut_percent") == 30
  })
}

test "work that's reported twice while its consent is revoked counts once, and is no violation" {
  with_server(() => {
    (olga, ann) = (add_officer("olga"), add_arborist("ann"))
    tree = register_tree(olga)
    id = consented(ann, olga, tree, 20)
    statuses = simulate(only: [], () => tasks.map_index(3, i => {
      if i == 0 { revoke_as(olga, id).status() } else { report(ann, id, 20, "2027-03-01").status() }
    }))

    was_revoked = olga.get("/applications/{id}").contains("revoked_on")
    expect statuses[0] == if was_revoked { 204 } else { 409 }
    expect statuses[1..].sorted() == [201, 409] and violating_work(olga).is_empty()
    expect olga.get("/trees/{tree}/standing").int_at("remaining_percent") == 10
  })
}
