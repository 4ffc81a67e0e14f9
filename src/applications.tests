import json
import keys
import time { Date }
import server/scenarios { TestClient, day, move_clock, start, kill }
import ./helpers {
  add_arborist, add_officer, admin, applied, approve, consented, created_id, emergency, listed_ids,
  refuse, register_tree, report, revoke_as, set_cap, status_of, with_server, withdraw_as,
}

with scenarios
with Keys, keys.KeyChecks = helpers.fake_keys()

test "an arborist sees only their own applications, and officers see them all" {
  with_server(() => {
    (olga, ann, bo) = (add_officer("olga"), add_arborist("ann"), add_arborist("bo"))
    tree = register_tree(olga)
    id = applied(ann, tree, 20)
    _ = applied(ann, register_tree(olga, "T2"), 100)

    expect ann.get("/applications/{id}").int_at("percent") == 20
    expect bo.get("/applications/{id}").status() == 404
    expect bo.get("/applications").int_at("items.size") == 0
    expect admin().get("/applications").int_at("items.size") == 2
    expect olga.get("/applications?tree_id={tree}").int_at("items.size") == 1
  })
}

test "an application needs an arborist, a registered tree and a whole percentage" {
  with_server(() => {
    (olga, ann) = (add_officer("olga"), add_arborist("ann"))
    _ = register_tree(olga)
    expect olga.post("/applications", `{"tree_id":1,"percent":5,"description":"x"}`).status() == 403
    expect ann.post("/applications", `{"tree_id":2,"percent":5,"description":"x"}`).status() == 404
    for percent in ["0", "-5", "101", "2.5"] {
      body = `{"tree_id":1,"percent":N,"description":"x"}`.replace("N", percent)
      expect ann.post("/applications", body).status() == 400
    }
  })
}

test "the day is the town's" {
  with_server(() => {
    ann = add_arborist("ann")
    tree = register_tree(add_officer("olga"))
    move_clock(3h)  // It's now noon in UTC.
    expect ann.get("/applications/{applied(ann, tree, 5)}").text_at("applied_on") == "2027-03-01"

    kill()
    start(["TIME_ZONE=Pacific/Auckland"])
    expect ann.get("/applications/{applied(ann, tree, 5)}").text_at("applied_on") == "2027-03-02"
  })
}

test "a consent is expired from the day after its last day until it lapses" {
  with_server(() => {
    (olga, ann) = (add_officer("olga"), add_arborist("ann"))
    tree = register_tree(olga)
    id = consented(ann, olga, tree, 20)

    // These are 2028-02-29, 2028-03-01, 2028-03-14 and 2028-03-15.
    for (days, status, reserved) in [
      (365, "approved", 20),
      (1, "expired", 20),
      (13, "expired", 20),
      (1, "lapsed", 0),
    ] {
      move_clock(day * days)
      expect status_of(id) == status
      expect ann.get("/trees/{tree}/standing").int_at("reserved_percent") == reserved
      for asked in ["approved", "expired", "lapsed"] {
        expect listed_ids(ann.get("/applications?status={asked}")).has(id) == (asked == status)
      }
    }
  })
}

test "an application gives its last day once it has a consent" {
  with_server(() => {
    (olga, ann) = (add_officer("olga"), add_arborist("ann"))
    id = applied(ann, register_tree(olga), 20)
    expect not ann.get("/applications").contains("last_day")
    expect approve(olga, id).status() == 204
    move_clock(day * 365)
    expect ann.get("/applications").text_at("items.0.last_day") == "2028-02-29"
    expect ann.get("/applications/{id}").text_at("last_day") == "2028-02-29"
  })
}

test "an expired consent takes earlier work and can be withdrawn, but can't be revoked" {
  with_server(() => {
    (olga, ann, bo) = (add_officer("olga"), add_arborist("ann"), add_arborist("bo"))
    tree = register_tree(olga)
    (hers, his) = (consented(ann, olga, tree, 10), consented(bo, olga, tree, 15))
    move_clock(day * 370)  // It's now 2028-03-05.

    refusal = revoke_as(olga, hers)
    expect refusal.status() == 409 and refusal.text_at("code") == "not_approved"
    expect report(ann, hers, 10, "2028-02-29").body == `{"id":1}`
    expect withdraw_as(bo, his).status() == 204

    shown = olga.get("/trees/{tree}/standing")
    expect shown.int_at("cut_percent") == 10 and shown.int_at("reserved_percent") == 0
    expect shown.int_at("remaining_percent") == 20
  })
}

// Each day has a consent that's left alone, and one that's revoked on day 362 unless it's been
// used.
test "what an application shows agrees with whether pruning that day is a violation" {
  days = [0, 1, 180] + List.filled_by(24, i => 360 + i) + [4000]
  with_server(() => {
    (olga, ann) = (add_officer("olga"), add_arborist("ann"))
    tree = register_tree(olga)
    set_cap(100, 5)
    pairs = days.map(_ => [consented(ann, olga, tree, 1), consented(ann, olga, tree, 1)])

    var today = Date { year: 2027, month: 3, day: 1 }, elapsed = 0
    for at, age in days {
      move_clock(day * (age - elapsed))
      today = today.plus_days(age - elapsed) else panic("that's in range")
      elapsed = age
      if age == 362 {
        for pair in pairs[at..] { expect revoke_as(olga, pair[1]).status() == 204 }
      }

      for id in pairs[at] {
        (alone, listed) = (ann.get("/applications/{id}"), ann.get("/applications"))
        status = alone.text_at("status")
        expect listed.text_at("items.{id - 1}.status") == status

        is_allowed = not report(ann, id, 1, "{today}").contains("violation")
        was_revoked = id == pairs[at][1] and age >= 362
        expect (age, status == "approved") == (age, is_allowed and not was_revoked)
        expect (status == "revoked") == was_revoked

        last_day = alone.text_at("last_day")
        expect listed.text_at("items.{id - 1}.last_day") == last_day
        expect is_allowed == ("{today}" <= last_day)
      }
    }
  })
}

// Returns an application's `tree_over_cap`, which has to be the same alone and in the list.
fn warning(client: TestClient, id: Int) -> Bool? {
  (alone, listed) = (client.get("/applications/{id}"), client.get("/applications"))
  at = listed_ids(listed).find(id) else panic("it's in the list")
  shown = json.parse(alone.body).at("tree_over_cap").opt_bool()
  expect json.parse(listed.body).at("items").item(at).at("tree_over_cap").opt_bool() == shown
  expect alone.contains("tree_over_cap") == (shown is not none)
  shown
}

test "a consent warns while its tree is over the cap, and using it is no violation" {
  with_server(() => {
    (olga, ann, bo) = (add_officer("olga"), add_arborist("ann"), add_arborist("bo"))
    (tree, other_tree) = (register_tree(olga), register_tree(olga, "T2"))
    (other, id) = (consented(ann, olga, other_tree, 30), consented(ann, olga, tree, 30))
    expect warning(ann, id) == false

    _ = created_id(emergency(bo, tree, 25, "2027-03-01"))
    expect warning(ann, id) == true and warning(olga, id) == true and warning(ann, other) == false
    set_cap(55, 5)
    expect warning(ann, id) == false
    set_cap(54, 5)
    expect warning(ann, id) == true

    expect report(ann, id, 30, "2027-03-01").body == `{"id":2}`
    expect status_of(id) == "completed" and warning(ann, id) is none
  })
}

test "only an approved application has the warning, which ends when a cut stops counting" {
  with_server(() => {
    (olga, ann) = (add_officer("olga"), add_arborist("ann"))
    tree = register_tree(olga)
    ids = List.filled_by(3, _ => consented(ann, olga, tree, 5))
    (pending, refused) = (applied(ann, tree, 5), applied(ann, tree, 5))
    expect revoke_as(olga, ids[1]).status() == 204 and withdraw_as(ann, ids[2]).status() == 204
    expect refuse(olga, refused).status() == 204
    _ = created_id(emergency(ann, tree, 40, "2022-03-02"))
    expect warning(ann, ids[0]) == true
    for id in [ids[1], ids[2], pending, refused] { expect warning(ann, id) is none }

    move_clock(day)
    expect warning(ann, ids[0]) == false
    for (days, status) in [(365, "expired"), (14, "lapsed")] {
      move_clock(day * days)
      expect status_of(ids[0]) == status and warning(ann, ids[0]) is none
    }
  })
}
