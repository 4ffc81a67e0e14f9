import keys
import server/scenarios { Reply, day, move_clock }
import ./helpers {
  Town, add_arborist, add_arborist_officer, add_officer, admin, applied, approve, bo_id, consented,
  correct_as, created_id, dee_id, emergency, enter_on_tree, hand_over_as, id_of, refusal, refuse,
  register_tree, report, revoke_as, set_cap, set_roles_of, status_of, totals_of, violation_of,
  with_server, with_town, withdraw_as,
}

with scenarios
with Keys, keys.KeyChecks = helpers.fake_keys()

test "an officer decides an application once" {
  with_server(() => {
    (olga, ann) = (add_officer("olga"), add_arborist("ann"))
    tree = register_tree(olga)
    (first, second) = (applied(ann, tree, 20), applied(ann, tree, 5))
    expect approve(ann, first).status() == 403 and approve(admin(), first).status() == 403
    expect approve(olga, 99).status() == 404

    expect approve(olga, first).status() == 204
    shown = ann.get("/applications/{first}")
    expect shown.text_at("status") == "approved" and shown.int_at("decision.officer_id") == 2
    expect shown.text_at("consent.last_day") == "2028-02-29"
    expect shown.text_at("consent.report_by") == "2028-03-14"
    expect olga.get("/applications?status=pending").int_at("items.0.id") == second

    expect refuse(olga, second).status() == 204 and status_of(second) == "refused"
    expect approve(olga, second).text_at("code") == "not_pending"
    expect refuse(olga, first).text_at("code") == "not_pending"
  })
}

test "an officer who is also an arborist can't approve their own application" {
  with_town((Town { olga, dee, tree, .. }) => {
    id = applied(dee, tree, 10)
    expect approve(dee, id).status() == 403

    // Nor does it help to give up being an arborist.
    set_roles_of(dee_id, ["officer"])
    expect approve(dee, id).text_at("code") == "own_application"
    expect status_of(id) == "pending"
    expect approve(olga, id).status() == 204
  })
}

test "unused consents count against the cap that's in force, until they lapse" {
  with_server(() => {
    (olga, ann, bo) = (add_officer("olga"), add_arborist("ann"), add_arborist("bo"))
    tree = register_tree(olga)
    (first, second, third) = (applied(ann, tree, 20), applied(bo, tree, 11), applied(bo, tree, 20))
    expect approve(olga, first).status() == 204
    expect approve(olga, second).text_at("code") == "over_cap"
    expect approve(olga, applied(bo, register_tree(olga, "T2"), 30)).status() == 204

    set_cap(31, 5)
    expect approve(olga, second).status() == 204

    move_clock(day * 379)
    expect status_of(first) == "expired" and approve(olga, third).status() == 409
    move_clock(day)
    expect status_of(first) == "lapsed" and approve(olga, third).status() == 204
  })
}

test "withdrawing an application frees its room at once, and ends its consent" {
  with_server(() => {
    (olga, ann, bo) = (add_officer("olga"), add_arborist("ann"), add_arborist("bo"))
    tree = register_tree(olga)
    (first, second) = (consented(ann, olga, tree, 30), applied(ann, tree, 5))
    expect withdraw_as(bo, first).status() == 404
    expect withdraw_as(ann, first).status() == 204 and status_of(first) == "withdrawn"
    expect withdraw_as(ann, first).text_at("code") == "already_closed"
    expect withdraw_as(ann, second).status() == 204
    expect approve(olga, second).text_at("code") == "not_pending"

    _ = consented(bo, olga, tree, 30)
    expect report(ann, first, 30, "2027-03-01").text_at("violation") == "no_consent"
  })
}

test "a revoked consent keeps its room until earlier work could have been reported" {
  with_server(() => {
    (olga, ann) = (add_officer("olga"), add_arborist("ann"))
    tree = register_tree(olga)
    ids = List.filled_by(3, _ => consented(ann, olga, tree, 10))
    expect revoke_as(ann, ids[0]).status() == 403
    for id in ids {
      expect revoke_as(olga, id).status() == 204 and status_of(id) == "revoked"
    }

    expect revoke_as(olga, ids[0]).text_at("code") == "not_approved"

    move_clock(day * 14)
    expect report(ann, ids[0], 10, "2027-03-01").body == `{"id":1}`
    expect report(ann, ids[1], 10, "2027-03-02").text_at("violation") == "no_consent"
    next = applied(ann, tree, 10)
    expect approve(olga, next).text_at("code") == "over_cap"
    move_clock(day)
    expect approve(olga, next).status() == 204
  })
}

test "an application shows its own decision and revocation, with who made each, when and why" {
  with_server(() => {
    (olga, otto, ann) = (add_officer("olga"), add_officer("otto"), add_arborist("ann"))
    tree = register_tree(olga)
    (before, id) = (consented(ann, otto, tree, 5), applied(ann, tree, 10))
    after = consented(ann, otto, tree, 5)
    move_clock(day)
    expect approve(olga, id).status() == 204
    move_clock(day)
    expect revoke_as(otto, id).status() == 204

    shown = ann.get("/applications/{id}")
    expect shown.json_at("decision")
      == `{"officer_id":2,"outcome":"approved","reason":"Good practice","decided_on":"2027-03-02"}`
    expect shown.json_at("consent")
      == `{"first_day":"2027-03-02","last_day":"2027-03-03","report_by":"2027-03-17",`
        + `"revoked_by":3,"revoked_on":"2027-03-03","revocation_reason":"Storm damage since"}`
    expect status_of(before) == "approved" and status_of(after) == "approved"
  })
}

test "a revoked consent can be withdrawn, and a lapsed one can't" {
  with_server(() => {
    (olga, ann) = (add_officer("olga"), add_arborist("ann"))
    tree = register_tree(olga)
    (revoked, lapsing) = (consented(ann, olga, tree, 20), consented(ann, olga, tree, 10))
    expect revoke_as(olga, revoked).status() == 204 and withdraw_as(ann, revoked).status() == 204
    expect olga.get("/trees/{tree}/standing").int_at("reserved_percent") == 10
    move_clock(day * 380)
    expect withdraw_as(ann, lapsing).text_at("code") == "already_closed"
  })
}

// ## An officer's own corrections

fn expect_own_correction(reply: Reply, work_id: Int) {
  expect refusal(reply) == (409, "own_correction")
  expect reply.text_at("error").words().filter_map(word => word.to_int()) == [work_id]
}

test "an officer can't make room for their own application by cancelling work" {
  with_town((Town { olga, ann, dee, tree, .. }) => {
    work = created_id(report(ann, consented(ann, olga, tree, 30), 30, "2027-03-01"))
    id = applied(dee, tree, 30)
    expect refusal(approve(olga, id)) == (409, "over_cap")

    expect correct_as(dee, work, 0, "2027-03-01").status() == 204
    expect_own_correction(approve(olga, id), work)
    expect status_of(id) == "pending" and totals_of(olga, tree) == (0, 0, 30)

    expect correct_as(olga, work, 0, "2027-03-01").status() == 204
    expect approve(olga, id).status() == 204 and totals_of(olga, tree) == (0, 30, 0)
  })
}

test "an officer's correction holds up just the applications on its tree that they have held" {
  with_town((Town { olga, ann, bo, dee, tree }) => {
    other_tree = register_tree(olga, "T2")
    work = created_id(emergency(ann, tree, 30, "2027-03-01"))
    expect correct_as(dee, work, 30, "2017-03-01").status() == 204
    id = applied(dee, tree, 10)
    expect_own_correction(approve(olga, id), work)
    expect hand_over_as(olga, id, bo_id).status() == 204
    expect_own_correction(approve(olga, id), work)

    expect approve(olga, applied(bo, tree, 10)).status() == 204
    expect refusal(approve(olga, applied(dee, tree, 25))) == (409, "over_cap")
    expect approve(olga, applied(dee, other_tree, 25)).status() == 204
  })
}

test "each of a holder's corrections has to be followed by another officer's, lowest id first" {
  with_town((Town { olga, ann, dee, tree, .. }) => {
    eve = add_arborist_officer("eve")
    ids = List.filled_by(3, _ => created_id(enter_on_tree(olga, tree, 1, "2027-03-01")))
    for (officer, work) in [(dee, ids[2]), (eve, ids[1]), (olga, ids[0])] {
      expect correct_as(officer, work, 2, "2027-03-01").status() == 204
    }

    (id, unwanted) = (applied(ann, tree, 5), applied(dee, tree, 5))
    for to in [dee, eve, ann] { expect hand_over_as(olga, id, id_of(to)).status() == 204 }
    expect refusal(approve(dee, id)) == (403, "own_application")
    expect refuse(olga, unwanted).status() == 204

    // One holder can't clear another's, and it doesn't wear off.
    expect correct_as(dee, ids[1], 2, "2027-03-01").status() == 204
    move_clock(day * 4000)
    for work in ids[1..] {
      expect_own_correction(approve(olga, id), work)
      expect correct_as(olga, work, 2, "2027-03-01").status() == 204
    }

    expect approve(olga, id).status() == 204
  })
}

test "an officer can already have a consent, or be handed one, where their correction made room" {
  with_town((Town { olga, ann, bo, dee, tree }) => {
    _ = register_tree(olga, "T2")
    _ = consented(dee, olga, tree, 10)
    work = created_id(emergency(ann, tree, 20, "2027-03-01"))
    id = applied(bo, tree, 20)
    expect refusal(approve(olga, id)) == (409, "over_cap")

    expect correct_as(dee, work, 0, "2027-03-01").status() == 204
    expect approve(olga, id).status() == 204 and hand_over_as(olga, id, dee_id).status() == 204
    expect totals_of(olga, tree) == (0, 30, 0)
    expect violation_of(created_id(report(dee, id, 20, "2027-03-01"))) is none
  })
}
