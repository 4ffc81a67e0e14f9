import keys
import time { Date }
import server/scenarios { day, move_clock }
import ./helpers {
  Town, add_arborist, add_officer, admin, applied, approve, consented, created_id, emergency,
  listed_ids, refusal, register_tree, report, set_cap, with_server, with_town,
}

with scenarios
with Keys, keys.KeyChecks = helpers.fake_keys()

test "a tree's standing has its totals, and who pruned it in the window" {
  with_server(() => {
    (olga, ann, bo) = (add_officer("olga"), add_arborist("ann"), add_arborist("bo"))
    tree = register_tree(olga)
    _ = created_id(report(ann, consented(ann, olga, tree, 10), 8, "2027-03-01"))
    _ = created_id(emergency(ann, tree, 3, "2026-01-10"))
    _ = created_id(emergency(bo, tree, 12, "2022-03-02"))
    _ = consented(bo, olga, tree, 4)

    shown = olga.get("/trees/{tree}/standing")
    expect shown.int_at("cut_percent") == 23 and shown.int_at("reserved_percent") == 4
    expect shown.int_at("remaining_percent") == 3 and shown.text_at("pruned_by.0.name") == "bo"
    expect shown.json_at("pruned_by.1")
      == `{"arborist_id":3,"name":"ann","percent":11,"last_done_on":"2027-03-01"}`
    expect olga.get("/trees/near-cap").json_at("items.0") == shown.body

    move_clock(day)
    expect olga.get("/trees/{tree}/standing").int_at("pruned_by.size") == 1
    expect ann.get("/trees/{tree}/standing").int_at("pruned_by.0.percent") == 11
    expect bo.get("/trees/{tree}/standing").json_at("pruned_by") == "[]"
    expect olga.get("/trees/near-cap").int_at("items.size") == 0
    expect olga.get("/trees/99/standing").status() == 404
  })
}

test "everyone sees a tree's totals, and an arborist sees no pruner but themselves" {
  with_town((Town { olga, ann, bo, dee, tree }) => {
    cy = add_arborist("cy")
    _ = created_id(emergency(ann, tree, 10, "2027-03-01"))
    _ = created_id(emergency(bo, tree, 16, "2027-03-01"))

    for (person, names) in [
      (ann, "ann"),
      (bo, "bo"),
      (cy, ""),
      (olga, "bo ann"),
      (dee, "bo ann"),
      (admin(), "bo ann"),
    ] {
      shown = person.get("/trees/{tree}/standing")
      expect shown.int_at("cut_percent") == 26 and shown.int_at("remaining_percent") == 4
      pruners = json.parse(shown.body)
      expect pruners.at("pruned_by").items().map(one => one.at("name").text()).join(" ") == names
      expect person.get("/trees/near-cap").json_at("items.0") == shown.body
    }
  })
}

test "trees that are near or over their cap are listed, fullest first" {
  with_server(() => {
    (olga, ann) = (add_officer("olga"), add_arborist("ann"))
    for percent in [24, 25, 40, 25] {
      count = olga.get("/trees").int_at("items.size")
      _ = created_id(emergency(ann, register_tree(olga, "T{count}"), percent, "2027-03-01"))
    }

    _ = register_tree(olga, "untouched")
    expect listed_ids(olga.get("/trees/near-cap")) == [3, 2, 4]
    expect olga.get("/trees/near-cap").int_at("items.0.remaining_percent") == -10
    expect listed_ids(olga.get("/trees/near-cap?within=100")) == [3, 2, 4, 1]

    next = olga.get("/trees/near-cap?limit=2").text_at("next")
    expect listed_ids(olga.get("/trees/near-cap?after={next}")) == [4]

    set_cap(45, 5)
    expect listed_ids(olga.get("/trees/near-cap")) == [3]
  })
}

test "whoever broke the rules is among those who pruned the tree" {
  with_server(() => {
    olga = add_officer("olga")
    people = ["ann", "bo", "cy", "di"].map(name => add_arborist(name))
    tree = register_tree(olga)
    (small, lapsing) = (consented(people[0], olga, tree, 1), consented(people[1], olga, tree, 8))
    move_clock(day * 380)

    violations = [
      report(people[2], applied(people[2], tree, 7), 7, "2028-03-01"),
      emergency(people[3], tree, 6, "2028-03-02"),
      report(people[0], small, 9, "2027-06-01"),
      report(people[1], lapsing, 8, "2027-07-01"),
    ].map(reply => reply.text_at("violation"))
    expect violations == ["no_consent", "no_timely_evidence", "over_consent", "reported_late"]

    shown = olga.get("/trees/{tree}/standing")
    expect shown.int_at("cut_percent") == 30 and shown.int_at("pruned_by.size") == 4
    for at, (name, percent) in [("ann", 9), ("bo", 8), ("cy", 7), ("di", 6)] {
      expect shown.text_at("pruned_by.{at}.name") == name
      expect shown.int_at("pruned_by.{at}.percent") == percent
    }

    expect olga.get("/trees/near-cap").json_at("items.0") == shown.body
  })
}

fn day_number(text: Str) -> Int {
  (Date.parse(text) else panic("that's not a date")).day_number()
}

// The window is worked out three times: for standings, for approvals, and in the database's rule.
test "standings and approvals stop counting a cut on the same day, around 29 February" {
  (done_on, years, last_day_counted) = each(
    ("2028-02-29", 1, "2029-02-28"),
    ("2028-02-29", 4, "2032-02-28"),
    ("2028-02-28", 1, "2029-02-27"),
    ("2028-03-01", 1, "2029-02-28"),
    ("2027-02-28", 1, "2028-02-27"),
    ("2027-03-01", 1, "2028-02-29"),
    ("2000-02-29", 100, "2100-02-28"),
  )

  with_server(() => {
    (olga, ann) = (add_officer("olga"), add_arborist("ann"))
    tree = register_tree(olga)
    set_cap(30, years)
    move_clock(day * (day_number(last_day_counted) - day_number("2027-03-01")))
    _ = created_id(emergency(ann, tree, 30, done_on))
    id = applied(ann, tree, 30)

    shown = olga.get("/trees/{tree}/standing")
    expect shown.int_at("remaining_percent") == 0 and shown.int_at("pruned_by.0.percent") == 30
    expect listed_ids(olga.get("/trees/near-cap")) == [tree]
    expect approve(olga, id).text_at("code") == "over_cap"

    move_clock(day)
    shown_after = olga.get("/trees/{tree}/standing")
    expect shown_after.int_at("remaining_percent") == 30
      and shown_after.json_at("pruned_by") == "[]"
    expect listed_ids(olga.get("/trees/near-cap")).is_empty()
    expect approve(olga, id).status() == 204
  })
}

test "a consent keeps a tree near its cap until the day that it lapses" {
  with_server(() => {
    (olga, ann) = (add_officer("olga"), add_arborist("ann"))
    tree = register_tree(olga)
    _ = consented(ann, olga, tree, 25)
    move_clock(day * 379)
    expect olga.get("/trees/near-cap").int_at("items.0.reserved_percent") == 25
    expect olga.get("/trees/near-cap").json_at("items.0.pruned_by") == "[]"
    move_clock(day)
    expect listed_ids(olga.get("/trees/near-cap")).is_empty()
  })
}

test "each tree on a page has all of its own pruners, with the day that they last worked" {
  with_server(() => {
    olga = add_officer("olga")
    trees = List.filled_by(2, i => register_tree(olga, "T{i}"))
    for i in 0..12 {
      arborist = add_arborist("a{i}")
      _ = created_id(emergency(arborist, trees[i % 2], 3, "2026-06-01"))
      _ = created_id(emergency(arborist, trees[i % 2], 2, "2025-06-01"))
    }

    listed = olga.get("/trees/near-cap")
    for i in 0..12 {
      pruner = "items.{i % 2}.pruned_by.{i / 2}"
      expect listed.text_at("{pruner}.name") == "a{i}" and listed.int_at("{pruner}.percent") == 5
      expect listed.text_at("{pruner}.last_done_on") == "2026-06-01"
    }
  })
}

test "a cap of 0 stops approvals, and a tree is only near it once it's been cut" {
  with_town((Town { olga, ann, tree, .. }) => {
    _ = register_tree(olga, "T2")
    set_cap(0, 5)
    expect refusal(approve(olga, applied(ann, tree, 1))) == (409, "over_cap")
    expect listed_ids(olga.get("/trees/near-cap")).is_empty()

    _ = created_id(emergency(ann, tree, 1, "2027-03-01"))
    listed = olga.get("/trees/near-cap")
    expect listed_ids(listed) == [tree] and listed.int_at("items.0.remaining_percent") == -1
  })
}
