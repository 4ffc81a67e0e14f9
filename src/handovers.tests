import json
import keys
import server/scenarios { Reply, day, move_clock }
import ./helpers {
  Town, admin, admin_id, ann_id, applied, approve, bo_id, consented, correct_as, created_id, dee_id,
  emergency, enter_on_application, hand_over_as, listed_ids, next_page, olga_id, refusal, refuse,
  register_tree, report, revoke_as, set_roles_of, status_of, totals_of, violation_of, with_town,
  withdraw_as,
}

with scenarios
with Keys, keys.KeyChecks = helpers.fake_keys()

fn applicant_of(id: Int) -> Int { admin().get("/applications/{id}").int_at("applicant_id") }

// Returns who each handover on the page was from and to.
fn links(page: Reply) -> List<(Int, Int)> {
  json.parse(page.body)
    .at("items")
    .items()
    .map(one => (one.at("from_id").int(), one.at("to_id").int()))
}

fn links_of(id: Int) -> List<(Int, Int)> { links(admin().get("/applications/{id}/handovers")) }

test "a consent passes on as it was, even from someone who has lost their role" {
  with_town((Town { olga, ann, bo, tree, .. }) => {
    id = consented(ann, olga, tree, 30)
    before = ann.get("/applications/{id}").body
    set_roles_of(ann_id, [])
    move_clock(day * 92)  // to 2027-06-01
    expect hand_over_as(olga, id, bo_id).status() == 204

    shown = bo.get("/applications/{id}")
    expect shown.body == before.replace(`"applicant_id":3`, `"applicant_id":4`)
    expect shown.text_at("status") == "approved" and shown.int_at("applicant_id") == bo_id
    expect shown.text_at("applied_on") == "2027-03-01" and shown.text_at("last_day") == "2028-02-29"
    expect totals_of(bo, tree) == (0, 30, 0)

    expect violation_of(created_id(report(bo, id, 30, "2027-05-31"))) is none
    expect totals_of(bo, tree) == (30, 0, 0)
    expect olga.get("/trees/{tree}/standing").json_at("pruned_by")
      == `[{"arborist_id":4,"name":"bo","percent":30,"last_done_on":"2027-05-31"}]`
  })
}

test "a pending application becomes someone else's to the arborist before" {
  with_town((Town { olga, ann, bo, tree, .. }) => {
    id = applied(ann, tree, 10)
    expect hand_over_as(olga, id, bo_id).status() == 204
    expect status_of(id) == "pending" and totals_of(olga, tree) == (0, 0, 30)

    expect ann.get("/applications/{id}").status() == 404 and withdraw_as(ann, id).status() == 404
    expect report(ann, id, 10, "2027-03-01").status() == 404
    expect listed_ids(ann.get("/applications")).is_empty()
    expect listed_ids(bo.get("/applications")) == [id]

    expect approve(olga, id).status() == 204 and totals_of(olga, tree) == (0, 10, 20)
    expect withdraw_as(bo, id).status() == 204 and totals_of(olga, tree) == (0, 0, 30)
  })
}

test "an application can be handed on again, and back, and each handover is listed" {
  with_town((Town { olga, ann, bo, tree, .. }) => {
    id = consented(ann, olga, tree, 10)
    expect hand_over_as(olga, id, bo_id).status() == 204
    for to_id in [dee_id, ann_id] {
      move_clock(day)
      expect hand_over_as(olga, id, to_id).status() == 204
    }

    for official in [olga, admin()] {
      expect official.get("/applications/{id}/handovers").json_at("items")
        == `[{"from_id":3,"to_id":4,"officer_id":2,"reason":"Off sick","handed_on":"2027-03-01"},`
          + `{"from_id":4,"to_id":5,"officer_id":2,"reason":"Off sick","handed_on":"2027-03-02"},`
          + `{"from_id":5,"to_id":3,"officer_id":2,"reason":"Off sick","handed_on":"2027-03-03"}]`
    }

    expect refusal(ann.get("/applications/{id}/handovers")) == (403, "wrong_role")
    expect bo.get("/applications/{id}").status() == 404
    work = created_id(report(ann, id, 11, "2027-03-03"))
    expect violation_of(work) == "over_consent"
    expect ann.get("/work/{work}").int_at("arborist_id") == ann_id
  })
}

test "a consent passes on over the cap, and work that's entered on it is the new arborist's" {
  with_town((Town { olga, ann, bo, tree, .. }) => {
    id = consented(ann, olga, tree, 20)
    urgent = created_id(emergency(ann, tree, 15, "2027-03-01"))
    expect totals_of(olga, tree) == (15, 20, -5)
    expect hand_over_as(olga, id, bo_id).status() == 204 and totals_of(olga, tree) == (15, 20, -5)
    expect bo.get("/applications/{id}").json_at("tree_over_cap") == "true"
    expect ann.get("/work/{urgent}").int_at("arborist_id") == ann_id
    expect bo.get("/work/{urgent}").status() == 404

    work = created_id(enter_on_application(olga, id, 20, "2027-03-01"))
    expect violation_of(work) is none and bo.get("/work/{work}").int_at("arborist_id") == bo_id
    expect correct_as(olga, work, 21, "2027-03-01").status() == 204
    expect violation_of(work) == "over_consent"
    expect bo.get("/work/{work}").int_at("arborist_id") == bo_id
    expect ann.get("/work/{work}").status() == 404
    expect refusal(hand_over_as(olga, id, ann_id)) == (409, "not_open")
  })
}

test "only a pending or approved application can be handed over" {
  with_town((Town { olga, ann, tree, .. }) => {
    ids = List.filled_by(4, _ => applied(ann, tree, 5))
    expect refuse(olga, ids[0]).status() == 204 and withdraw_as(ann, ids[1]).status() == 204
    expect approve(olga, ids[2]).status() == 204 and approve(olga, ids[3]).status() == 204
    expect revoke_as(olga, ids[2]).status() == 204

    // The status is looked at after the account is found, and before the other 409s.
    for id in ids[..3] {
      expect hand_over_as(olga, id, 999).status() == 404
      expect refusal(hand_over_as(olga, id, olga_id)) == (403, "own_application")
      for to_id in [bo_id, admin_id, ann_id] {
        expect refusal(hand_over_as(olga, id, to_id)) == (409, "not_open")
      }
    }

    move_clock(day * 365)  // to 2028-02-29
    expect hand_over_as(olga, ids[3], bo_id).status() == 204
    for (days, status) in [(1, "expired"), (14, "lapsed")] {
      move_clock(day * days)
      expect status_of(ids[3]) == status
      expect refusal(hand_over_as(olga, ids[3], ann_id)) == (409, "not_open")
    }

    expect ids.map(applicant_of) == [ann_id, ann_id, ann_id, bo_id]
  })
}

test "a handover that's refused changes nothing" {
  with_town((Town { olga, ann, bo, tree, .. }) => {
    id = applied(ann, tree, 10)
    for person in [ann, bo, admin()] {
      expect refusal(hand_over_as(person, id, bo_id)) == (403, "wrong_role")
    }

    for body in [`{"arborist_id":4}`, `{"arborist_id":999,"reason":" "}`, `{"reason":"Ill"}`] {
      expect olga.post("/applications/{id}/handover", body).status() == 400
      expect olga.post("/applications/999/handover", body).status() == 400
    }

    expect hand_over_as(olga, id, 999).status() == 404
    expect hand_over_as(olga, 999, bo_id).status() == 404
    expect refusal(hand_over_as(olga, id, admin_id)) == (409, "not_an_arborist")
    expect refusal(hand_over_as(olga, id, ann_id)) == (409, "same_arborist")
    set_roles_of(ann_id, [])
    expect refusal(hand_over_as(olga, id, ann_id)) == (409, "not_an_arborist")
    expect applicant_of(id) == ann_id and links_of(id).is_empty()
  })
}

test "the list of handovers is paged, and has only that application's" {
  with_town((Town { olga, ann, dee, tree, .. }) => {
    ids = List.filled_by(3, _ => applied(ann, tree, 5))
    for id in ids { expect hand_over_as(olga, id, bo_id).status() == 204 }
    for to_id in [dee_id, ann_id] { expect hand_over_as(olga, ids[1], to_id).status() == 204 }

    path = "/applications/{ids[1]}/handovers?limit=2"
    first = dee.get(path)
    rest = dee.get("{path}&after={first.text_at("next")}")
    expect links(first) == [(ann_id, bo_id), (bo_id, dee_id)]
    expect links(rest) == [(dee_id, ann_id)] and next_page(rest) is none
    expect olga.get("/applications/999/handovers").status() == 404
    expect refusal(ann.get("/applications/999/handovers")) == (403, "wrong_role")
  })
}

// ## An officer's own application

test "an application can't be handed to the officer who approved it" {
  with_town((Town { olga, ann, dee, tree, .. }) => {
    id = consented(ann, dee, tree, 10)
    for holder_id in [bo_id, ann_id] {
      expect refusal(hand_over_as(dee, id, dee_id)) == (403, "own_application")
      expect refusal(hand_over_as(olga, id, dee_id)) == (409, "own_approval")
      expect hand_over_as(dee, id, holder_id).status() == 204
    }
  })
}

test "an officer who's handed an application can't approve it or enter its work" {
  with_town((Town { olga, ann, dee, tree, .. }) => {
    (pending, approved) = (applied(ann, tree, 10), consented(ann, olga, tree, 10))
    for id in [pending, approved] { expect hand_over_as(olga, id, dee_id).status() == 204 }
    expect refusal(approve(dee, pending)) == (403, "own_application")
    expect refusal(enter_on_application(dee, approved, 10, "2027-03-01")) == (403, "own_work")
    expect violation_of(created_id(report(dee, approved, 10, "2027-03-01"))) is none
  })
}

test "an officer can't approve what they applied for once it's been handed on" {
  with_town((Town { olga, dee, tree, .. }) => {
    (id, unwanted) = (applied(dee, tree, 10), applied(dee, tree, 10))
    for to_id in [bo_id, ann_id] {
      expect hand_over_as(olga, id, to_id).status() == 204
      expect refusal(approve(dee, id)) == (403, "own_application") and status_of(id) == "pending"
    }

    // She can have it back once another officer has approved it, and can always refuse her own.
    expect approve(olga, id).status() == 204 and hand_over_as(olga, id, dee_id).status() == 204
    expect hand_over_as(olga, unwanted, bo_id).status() == 204
    expect refuse(dee, unwanted).status() == 204
  })
}

test "an officer can't put their own cut in another's name" {
  with_town((Town { olga, dee, tree, .. }) => {
    id = consented(dee, olga, tree, 10)
    expect refusal(hand_over_as(dee, id, bo_id)) == (403, "own_application")
    expect links_of(id).is_empty()

    expect hand_over_as(olga, id, bo_id).status() == 204
    expect refusal(enter_on_application(dee, id, 50, "2027-03-01")) == (403, "own_work")
    work = created_id(enter_on_application(olga, id, 50, "2027-03-01"))
    expect violation_of(work) == "over_consent"
    expect olga.get("/work/{work}").int_at("arborist_id") == bo_id
    expect refusal(correct_as(dee, work, 0, "2027-03-01")) == (403, "own_work")
    expect totals_of(olga, tree) == (50, 0, -20)

    expect refusal(hand_over_as(dee, id, ann_id)) == (403, "own_application")
    expect refusal(hand_over_as(olga, id, ann_id)) == (409, "not_open")
  })
}

test "an application stays an officer's own if they only held it between two handovers" {
  with_town((Town { olga, ann, bo, dee, tree }) => {
    id = applied(ann, tree, 10)
    for to_id in [dee_id, bo_id] { expect hand_over_as(olga, id, to_id).status() == 204 }
    expect refusal(approve(dee, id)) == (403, "own_application")
    expect refusal(hand_over_as(dee, id, ann_id)) == (403, "own_application")
    expect status_of(id) == "pending" and applicant_of(id) == bo_id

    expect approve(olga, id).status() == 204
    work = created_id(report(bo, id, 10, "2027-03-01"))
    expect refusal(correct_as(dee, work, 5, "2027-03-01")) == (403, "own_work")
    expect correct_as(olga, work, 5, "2027-03-01").status() == 204
    expect totals_of(olga, tree) == (5, 0, 25)
  })
}

test "an application that an officer has held is their own whatever their roles, and no other is" {
  with_town((Town { olga, ann, bo, dee, tree }) => {
    ids = [ann, dee, ann].map(by => applied(by, tree, 5))
    for id in ids { expect hand_over_as(olga, id, bo_id).status() == 204 }
    set_roles_of(dee_id, ["officer"])

    // In a handover, that comes after the 404s and before the 409s.
    held = ids[1]
    expect hand_over_as(dee, held, 999).status() == 404
    for to_id in [ann_id, bo_id, olga_id] {
      expect refusal(hand_over_as(dee, held, to_id)) == (403, "own_application")
    }

    expect refusal(approve(dee, held)) == (403, "own_application")
    work = created_id(report(bo, held, 5, "2027-03-01"))
    expect refusal(enter_on_application(dee, held, 5, "2027-03-02")) == (403, "own_work")
    expect refusal(correct_as(dee, work, 5, "2027-03-02")) == (403, "own_work")

    for id in [ids[0], ids[2]] {
      expect hand_over_as(dee, id, ann_id).status() == 204 and approve(dee, id).status() == 204
      entered = created_id(enter_on_application(dee, id, 5, "2027-03-01"))
      expect correct_as(dee, entered, 4, "2027-03-01").status() == 204
    }
  })
}

test "an officer can't take a competitor's consent, though another officer can hand it to them" {
  with_town((Town { olga, ann, dee, tree, .. }) => {
    id = consented(ann, olga, tree, 30)
    for (officer, own_id) in [(dee, dee_id), (olga, olga_id)] {
      expect refusal(hand_over_as(officer, id, own_id)) == (403, "own_application")
      expect hand_over_as(officer, 999, own_id).status() == 404
    }

    expect applicant_of(id) == ann_id and links_of(id).is_empty()
    expect hand_over_as(olga, id, dee_id).status() == 204
    expect violation_of(created_id(report(dee, id, 30, "2027-03-01"))) is none

    approved_by_dee = consented(ann, dee, register_tree(olga, "T2"), 10)
    expect refusal(hand_over_as(dee, approved_by_dee, dee_id)) == (403, "own_application")
    expect refusal(hand_over_as(olga, approved_by_dee, dee_id)) == (409, "own_approval")
  })
}
