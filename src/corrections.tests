import keys
import server/scenarios { day, move_clock }
import ./helpers {
  Town, accept_as, add_arborist, add_officer, admin, applied, approve, consented, correct_as,
  created_id, dee_id, emergency, enter_on_application, enter_on_tree, listed_ids, next_page,
  refusal, register_tree, reject_as, report, revoke_as, set_roles_of, status_of, submit_as,
  totals_of, violating_work, violation_of, with_server, with_town, withdraw_as,
}

with scenarios
with Keys, keys.KeyChecks = helpers.fake_keys()

test "a slip of 50 for 5 is put right, and a later correction may take the tree over" {
  with_town((Town { olga, ann, bo, dee, tree }) => {
    id = created_id(report(ann, consented(ann, olga, tree, 5), 50, "2027-03-01"))
    expect violation_of(id) == "over_consent" and totals_of(ann, tree) == (50, 0, -20)

    move_clock(day * 458)  // It's now 2028-06-01, and the consent would have lapsed.
    expect correct_as(olga, id, 5, "2027-03-01").status() == 204
    expect violation_of(id) is none and totals_of(ann, tree) == (5, 0, 25)
    first_report = `{"percent":50,"done_on":"2027-03-01"}`
    expect ann.get("/work/{id}").json_at("first_report") == first_report
    expect listed_ids(olga.get("/trees/near-cap")).is_empty()

    bos = consented(bo, olga, tree, 25)
    expect correct_as(dee, id, 8, "2027-03-01").status() == 204
    expect violation_of(id) == "over_consent" and totals_of(ann, tree) == (8, 25, -3)
    expect status_of(bos) == "approved"
    expect bo.get("/applications/{bos}").json_at("tree_over_cap") == "true"
    for list in ["/work", "/violations"] {
      expect ann.get(list).json_at("items.0.first_report") == first_report
    }

    expect ann.get("/work/{id}/corrections").json_at("items")
      == `[{"percent":5,"done_on":"2027-03-01","officer_id":2,"reason":"Seen on a visit",`
        + `"corrected_on":"2028-06-01"},{"percent":8,"done_on":"2027-03-01","officer_id":5,`
        + `"reason":"Seen on a visit","corrected_on":"2028-06-01"}]`
    expect bo.get("/work/{id}/corrections").status() == 404

    // The later approval doesn't make Ann's report late.
    expect correct_as(olga, id, 5, "2027-03-01").status() == 204 and violation_of(id) is none
  })
}

test "work that was misdated counts once it's corrected, but can't be dated after its report" {
  with_server(() => {
    (olga, ann, bo) = (add_officer("olga"), add_arborist("ann"), add_arborist("bo"))
    tree = register_tree(olga)
    id = created_id(report(ann, consented(ann, olga, tree, 30), 30, "2017-03-01"))
    expect violation_of(id) == "no_consent" and totals_of(ann, tree) == (0, 0, 30)

    move_clock(day)
    expect refusal(correct_as(olga, id, 30, "2027-03-02")) == (400, "after_report")
    expect correct_as(olga, id, 30, "2027-03-01").status() == 204
    expect violation_of(id) is none and totals_of(ann, tree) == (30, 0, 0)
    expect refusal(approve(olga, applied(bo, tree, 1))) == (409, "over_cap")
  })
}

test "an emergency's files are judged against its latest deadline" {
  with_server(() => {
    (olga, ann) = (add_officer("olga"), add_arborist("ann"))
    id = created_id(emergency(ann, register_tree(olga), 10, "2027-03-01"))
    move_clock(day * 5)
    file = created_id(submit_as(ann, id))
    move_clock(day * 3)
    expect violation_of(id) is none

    expect correct_as(olga, id, 10, "2027-02-26").status() == 204
    expect ann.get("/work/{id}").text_at("evidence_due_on") == "2027-03-05"
    expect violation_of(id) == "no_timely_evidence"
    expect correct_as(olga, id, 10, "2027-02-27").status() == 204
    expect ann.get("/work/{id}").text_at("evidence_due_on") == "2027-03-06"
    expect violation_of(id) is none
    expect reject_as(olga, file).status() == 204 and violation_of(id) == "no_timely_evidence"
  })
}

test "a new file is timely by the latest deadline, even while its work is cancelled" {
  with_server(() => {
    (olga, ann) = (add_officer("olga"), add_arborist("ann"))
    id = created_id(emergency(ann, register_tree(olga), 10, "2027-01-01"))
    expect submit_as(ann, id).json_at("is_timely") == "false"
    expect correct_as(olga, id, 0, "2027-02-22").status() == 204
    expect submit_as(ann, id).json_at("is_timely") == "true"
    expect correct_as(olga, id, 10, "2027-02-21").status() == 204
    expect submit_as(ann, id).json_at("is_timely") == "false"
  })
}

test "cancelled work counts for nothing until it's brought back" {
  with_server(() => {
    (olga, ann, bo) = (add_officer("olga"), add_arborist("ann"), add_arborist("bo"))
    tree = register_tree(olga)
    anns = created_id(emergency(ann, tree, 3, "2027-03-01"))
    _ = created_id(submit_as(ann, anns))
    bos = created_id(emergency(bo, tree, 100, "2027-03-01"))
    move_clock(day * 8)
    expect violating_work(olga) == [bos]

    expect correct_as(olga, bos, 0, "2027-03-01").status() == 204
    expect totals_of(olga, tree) == (3, 0, 27) and violation_of(bos) is none
    expect olga.get("/trees/{tree}/standing").json_at("pruned_by")
      == `[{"arborist_id":3,"name":"ann","percent":3,"last_done_on":"2027-03-01"}]`
    expect violating_work(olga).is_empty() and listed_ids(olga.get("/work")) == [anns, bos]
    corrected = olga.get("/work?corrected=true")
    expect listed_ids(corrected) == [bos] and corrected.int_at("items.0.percent") == 0
    expect listed_ids(olga.get("/work?corrected=false")) == [anns]

    expect correct_as(olga, bos, 10, "2027-03-01").status() == 204
    expect totals_of(olga, tree) == (13, 0, 17) and violation_of(bos) == "no_timely_evidence"
  })
}

test "cancelling work leaves its application completed, and reserves nothing" {
  with_server(() => {
    (olga, ann, bo) = (add_officer("olga"), add_arborist("ann"), add_arborist("bo"))
    tree = register_tree(olga)
    id = consented(ann, olga, tree, 30)
    expect correct_as(olga, created_id(report(ann, id, 30, "2027-03-01")), 0, "2027-03-01").status()
      == 204
    expect status_of(id) == "completed" and totals_of(ann, tree) == (0, 0, 30)
    expect refusal(report(ann, id, 30, "2027-03-01")) == (409, "already_reported")
    expect approve(olga, applied(bo, tree, 30)).status() == 204
  })
}

test "an entry on a tree has no consent by any figures, and a cancelled one has no last day" {
  with_server(() => {
    olga = add_officer("olga")
    tree = register_tree(olga)
    _ = created_id(enter_on_tree(olga, tree, 4, "2027-02-10"))
    id = created_id(enter_on_tree(olga, tree, 6, "2027-02-20"))
    expect correct_as(olga, id, 0, "2027-02-20").status() == 204 and violation_of(id) is none
    expect olga.get("/trees/{tree}/standing").json_at("pruned_by")
      == `[{"percent":4,"last_done_on":"2027-02-10"}]`

    expect correct_as(olga, id, 1, "2027-03-01").status() == 204
    expect violation_of(id) == "no_consent"
    expect olga.get("/trees/{tree}/standing").json_at("pruned_by")
      == `[{"percent":5,"last_done_on":"2027-03-01"}]`
  })
}

test "corrected work is judged as those figures would have been on the day of its report" {
  (percent, done_on) =
    each((5, "2027-03-01"), (6, "2027-03-01"), (5, "2027-03-02"), (6, "2027-02-28"))
  reported_after = each(1, 14, 15, 379, 380)
  with_server(() => {
    (olga, ann) = (add_officer("olga"), add_arborist("ann"))
    tree = register_tree(olga)

    // Each pair is in one state: approved, revoked, withdrawn or pending.
    pairs = List.filled_by(4, state => List.filled_by(2, _ => {
      id = if state < 3 { consented(ann, olga, tree, 5) } else { applied(ann, tree, 5) }
      if state == 1 { expect revoke_as(olga, id).status() == 204 }
      if state == 2 { expect withdraw_as(ann, id).status() == 204 }
      id
    }))

    move_clock(day * reported_after)
    work_ids = pairs.map(
      pair => (
        created_id(report(ann, pair[0], percent, done_on)),
        created_id(report(ann, pair[1], 50, "2017-03-01")),
      )
    )

    move_clock(day * 4000)
    for (right, wrong) in work_ids {
      expect correct_as(olga, wrong, percent, done_on).status() == 204
      expect violation_of(wrong) == violation_of(right)
    }
  })
}

test "only officers correct work, never their own, and with figures and a reason" {
  with_town((Town { olga, ann, dee, tree, .. }) => {
    id = created_id(report(dee, consented(dee, olga, tree, 10), 10, "2027-03-01"))
    for person in [ann, admin()] {
      expect refusal(correct_as(person, id, 5, "2027-03-01")) == (403, "wrong_role")
    }

    expect correct_as(olga, id, 101, "2027-03-01").status() == 400
    expect correct_as(olga, id, -1, "2027-03-01").status() == 400
    expect correct_as(olga, id, 5, "1899-12-31").status() == 400
    expect olga.post("/work/{id}/corrections", `{"percent":5,"done_on":"2027-03-01"}`).status()
      == 400
    expect correct_as(olga, 99, 5, "2027-03-01").status() == 404

    // Work is hers whoever recorded it, and whatever her roles are now.
    others = [
      created_id(emergency(dee, tree, 1, "2017-03-01")),
      created_id(enter_on_tree(olga, tree, 1, "2017-03-01", by: dee_id)),
      created_id(enter_on_application(olga, applied(dee, tree, 1), 1, "2017-03-01")),
    ]

    for is_arborist in [true, false] {
      if not is_arborist { set_roles_of(dee_id, ["officer"]) }
      for own in [id] + others[..] {
        expect refusal(correct_as(dee, own, 5, "2027-03-01")) == (403, "own_work")
        expect refusal(correct_as(dee, own, 5, "2027-03-02")) == (403, "own_work")
      }
    }

    expect totals_of(olga, tree) == (10, 0, 20)
    expect olga.get("/work/{id}/corrections").json_at("items") == "[]"
    expect not olga.get("/work").contains("first_report")
  })
}

test "a work's corrections are paged, oldest first, for whoever can see it" {
  with_server(() => {
    (olga, ann) = (add_officer("olga"), add_arborist("ann"))
    tree = register_tree(olga)
    ids = List.filled_by(3, _ => created_id(emergency(ann, tree, 9, "2027-03-01")))
    for percent in [3, 1, 2] {
      for id in ids {
        expect correct_as(olga, id, id * 10 + percent, "2027-02-01").status() == 204
      }
    }

    for person in [ann, olga, admin()] {
      first = person.get("/work/2/corrections?limit=2")
      expect first.int_at("items.size") == 2
      expect (first.int_at("items.0.percent"), first.int_at("items.1.percent")) == (23, 21)
      rest = person.get("/work/2/corrections?after={first.text_at("next")}")
      expect rest.int_at("items.size") == 1 and rest.int_at("items.0.percent") == 22
      expect next_page(rest) is none and listed_ids(person.get("/work")) == ids
    }

    expect ann.get("/work/2").json_at("first_report") == `{"percent":9,"done_on":"2027-03-01"}`
    nobodys = created_id(enter_on_tree(olga, tree, 4, "2027-02-10"))
    expect admin().get("/work/{nobodys}/corrections").status() == 200
    expect ann.get("/work/{nobodys}/corrections").status() == 404
    expect olga.get("/work/99/corrections").status() == 404
  })
}

test "a consent whose room was given away stays lapsed for a correction" {
  (percent, done_on) = each((30, "2028-02-29"), (31, "2028-02-29"), (30, "2017-03-01"))
  is_entered = each(false, true)
  with_server(() => {
    (olga, ann) = (add_officer("olga"), add_arborist("ann"))
    tree = register_tree(olga)
    first = consented(ann, olga, tree, 30)
    move_clock(day * 380)
    _ = consented(ann, olga, tree, 30)
    move_clock(-day)
    id = created_id(
      if is_entered {
        enter_on_application(olga, first, percent, done_on)
      } else {
        report(ann, first, percent, done_on)
      }
    )

    expect correct_as(olga, id, 30, "2028-02-29").status() == 204
    expect violation_of(id) == "reported_late"
  })
}

test "an officer's correction can make accepted evidence late, and another can correct it back" {
  with_town((Town { olga, bo, dee, tree, .. }) => {
    _ = register_tree(olga, "T2")
    id = created_id(emergency(bo, tree, 10, "2027-03-01"))
    expect accept_as(olga, created_id(submit_as(bo, id))).status() == 204

    expect correct_as(dee, id, 10, "2027-02-21").status() == 204
    expect bo.get("/work/{id}").text_at("evidence_due_on") == "2027-02-28"
    expect violation_of(id) == "no_timely_evidence"
    expect bo.get("/evidence").text_at("items.0.status") == "accepted"

    expect correct_as(olga, id, 10, "2027-03-01").status() == 204 and violation_of(id) is none
  })
}
