import keys
import server/scenarios { day, move_clock }
import ./helpers {
  accept_as, add_arborist, add_officer, applied, consented, created_id, emergency, register_tree,
  reject_as, report, submit_as, violating_work, with_server,
}

with scenarios
with Keys, keys.KeyChecks = helpers.fake_keys()

test "emergency work becomes a violation on the day after its deadline" {
  with_server(() => {
    (olga, ann, bo) = (add_officer("olga"), add_arborist("ann"), add_arborist("bo"))
    reply = emergency(ann, register_tree(olga), 10, "2027-03-01")
    expect reply.body == `{"id":1,"evidence_due_on":"2027-03-08"}`

    move_clock(day * 7 + 14h + 59m)
    expect violating_work(olga).is_empty()
    move_clock(1m)
    expect violating_work(olga) == [1] and violating_work(ann) == [1]
    expect violating_work(bo).is_empty()
    expect ann.get("/work/1").text_at("violation") == "no_timely_evidence"
  })
}

test "reporting an emergency late doesn't put off its deadline" {
  with_server(() => {
    (olga, ann) = (add_officer("olga"), add_arborist("ann"))
    tree = register_tree(olga)
    expect emergency(ann, tree, 10, "2027-02-21").text_at("violation") == "no_timely_evidence"
    expect emergency(ann, tree, 10, "2027-03-02").text_at("code") == "future_date"
    expect violating_work(olga) == [1]
  })
}

test "work that went beyond its consent is a violation" {
  with_server(() => {
    (olga, ann) = (add_officer("olga"), add_arborist("ann"))
    tree = register_tree(olga)
    _ = created_id(report(ann, consented(ann, olga, tree, 10), 10, "2027-03-01"))
    over = created_id(report(ann, consented(ann, olga, tree, 10), 11, "2027-03-01"))
    expect violating_work(olga) == [over]
  })
}

data Upload { day: Int, is_rejected: Bool }

// The list picks its rows in SQL, and each is then judged by `WorkWithFiles.show`. This tries both
// on every pair of files from around the deadline, with a day of 99 for a file that's never sent.
test "the list has exactly the work that's shown with a violation" {
  var uploads: List<Upload> = [Upload { day: 99, is_rejected: false }]
  for sent in [0, 7, 8] {
    for is_rejected in [false, true] { uploads.push(Upload { day: sent, is_rejected }) }
  }

  pairs = uploads.flat_map(first => uploads.map(second => [first, second]))
  with_server(() => {
    (olga, ann) = (add_officer("olga"), add_arborist("ann"))
    tree = register_tree(olga)
    ids = pairs.map(_ => created_id(emergency(ann, tree, 1, "2027-03-01")))

    var elapsed = 0
    for today in [0, 7, 8, 9, 40_000] {
      move_clock(day * (today - elapsed))
      elapsed = today

      var expected = List<Int>()
      for at, pair in pairs {
        for upload in pair.filter(upload => upload.day == today) {
          file = created_id(submit_as(ann, ids[at]))
          if upload.is_rejected { expect reject_as(olga, file).status() == 204 }
        }

        if today > 7 and pair.all(upload => upload.day > 7 or upload.is_rejected) {
          expected.push(ids[at])
        }
      }

      all = json.decode<Page<ShownWork>>(olga.get("/work").body).items
      marked = all.filter(one => one.violation is not none)
      expect marked.map(one => one.work.value.id) == expected
      expect olga.get("/violations").json_at("items") == json.encode(marked)
    }
  })
}

test "accepting a file never adds or clears a violation" {
  (sent, accepted) = each((0, 0), (0, 8), (7, 7), (7, 8), (8, 8), (8, 4000))
  with_server(() => {
    (olga, ann) = (add_officer("olga"), add_arborist("ann"))
    tree = register_tree(olga)
    ids = List.filled_by(2, _ => created_id(emergency(ann, tree, 1, "2027-03-01")))
    move_clock(day * sent)
    files = ids.map(id => created_id(submit_as(ann, id)))
    move_clock(day * (accepted - sent))

    before = (olga.get("/work").body, olga.get("/violations").body)
    expect accept_as(olga, files[0]).status() == 204
    expect (olga.get("/work").body, olga.get("/violations").body) == before

    // Later too, it's judged like the work whose file nobody opened.
    move_clock(day * 30)
    expect violating_work(olga) == if sent > 7 { copy ids } else { [] }
  })
}

test "work is shown with all that was sent, and its violation" {
  with_server(() => {
    (olga, ann) = (add_officer("olga"), add_arborist("ann"))
    tree = register_tree(olga)
    _ = created_id(emergency(ann, tree, 10, "2027-02-21"))
    _ = created_id(report(ann, consented(ann, olga, tree, 5), 4, "2027-03-01"))
    expect ann.get("/work/1").body
      == `{"id":1,"tree_id":1,"arborist_id":3,"percent":10,"done_on":"2027-02-21",`
        + `"reported_on":"2027-03-01","danger":"A split limb over the road",`
        + `"evidence_due_on":"2027-02-28","violation":"no_timely_evidence"}`
    expect ann.get("/work/2").body
      == `{"id":2,"tree_id":1,"arborist_id":3,"percent":4,"done_on":"2027-03-01",`
        + `"reported_on":"2027-03-01","application_id":1}`
  })
}

test "each kind of breach is listed, and stays so" {
  with_server(() => {
    (olga, ann) = (add_officer("olga"), add_arborist("ann"))
    tree = register_tree(olga)
    (small, lapsing) = (consented(ann, olga, tree, 5), consented(ann, olga, tree, 5))
    _ = created_id(report(ann, applied(ann, tree, 5), 5, "2027-03-01"))
    _ = created_id(report(ann, small, 6, "2027-03-01"))
    move_clock(day * 380)
    _ = created_id(report(ann, lapsing, 5, "2027-03-01"))

    move_clock(day * 40_000)
    listed = olga.get("/violations")
    for at, kind in ["no_consent", "over_consent", "reported_late"] {
      expect listed.text_at("items.{at}.violation") == kind
    }

    expect listed.text_at("items.2.reported_on") == "2028-03-15"
  })
}
