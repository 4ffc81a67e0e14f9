import keys
import random
import server/scenarios { TestClient, day, move_clock }
import ./helpers {
  Town, accept_as, add_arborist, add_arborist_officer, add_officer, add_person, admin, ann_id,
  consented, created_id, dee_id, emergency, enter_on_tree, id_of, listed_ids, olga_id, refusal,
  register_tree, reject_as, report, set_roles_of, submit_as, violating_work, with_server, with_town,
}

with scenarios
with Keys, keys.KeyChecks = helpers.fake_keys()

test "evidence on the last day counts, and later evidence doesn't clear the violation" {
  with_server(() => {
    (olga, ann) = (add_officer("olga"), add_arborist("ann"))
    tree = register_tree(olga)
    ids = List.filled_by(2, _ => created_id(emergency(ann, tree, 10, "2027-03-01")))

    move_clock(day * 7 + 14h + 59m)
    expect submit_as(ann, ids[0]).body == `{"id":1,"is_timely":true}`
    move_clock(1m)
    expect submit_as(ann, ids[1]).body == `{"id":2,"is_timely":false}`
    expect violating_work(olga) == [ids[1]]
  })
}

test "rejected evidence doesn't count, even if it's rejected after the deadline" {
  with_server(() => {
    (olga, ann) = (add_officer("olga"), add_arborist("ann"))
    id = created_id(emergency(ann, register_tree(olga), 10, "2027-03-01"))
    (first, second) = (created_id(submit_as(ann, id)), created_id(submit_as(ann, id)))
    expect reject_as(ann, first).status() == 403 and reject_as(olga, 99).status() == 404
    expect reject_as(olga, first).status() == 204
    expect reject_as(olga, first).text_at("code") == "already_rejected"

    move_clock(day * 30)
    expect violating_work(olga).is_empty()
    expect reject_as(olga, second).status() == 204
    expect violating_work(olga) == [id]
    expect ann.get("/evidence?work_id={id}").text_at("items.1.rejected_on") == "2027-03-31"
    expect ann.get("/evidence").json_at("items.0")
      == `{"id":1,"work_id":1,"kind":"pdf","submitted_on":"2027-03-01","status":"rejected",`
        + `"rejected_by":2,"rejected_on":"2027-03-01","rejection_reason":"That's another tree"}`
  })
}

test "evidence is a picture or a PDF, for emergency work, and not from another arborist" {
  with_server(() => {
    (olga, ann, bo) = (add_officer("olga"), add_arborist("ann"), add_arborist("bo"))
    tree = register_tree(olga)
    id = created_id(emergency(ann, tree, 10, "2027-03-01"))
    planned = created_id(report(ann, consented(ann, olga, tree, 5), 5, "2027-03-01"))
    expect submit_as(bo, id).status() == 404
    expect submit_as(ann, planned).text_at("code") == "not_an_emergency"
    for text in ["", "It looked dangerous"] {
      expect ann.post("/work/{id}/evidence", text, :text).status() == 415
    }

    picture: List<u8> = [0x89, 'P', 'N', 'G', '\r', '\n', 0x1a, '\n', 0, 0xff]
    file = created_id(ann.call_with_bytes("POST", "/work/{id}/evidence", picture))
    shown = olga.get("/evidence/{file}/file")
    expect shown.bytes() == picture and shown.header("content-type") == "image/png"
    expect bo.get("/evidence/{file}/file").status() == 404
    expect bo.get("/evidence").int_at("items.size") == 0

    for _ in 0..19 { _ = created_id(submit_as(ann, id)) }
    expect submit_as(ann, id).text_at("code") == "too_many_files"
  })
}

test "each emergency has its own limit of 20 files" {
  with_server(() => {
    (olga, ann) = (add_officer("olga"), add_arborist("ann"))
    tree = register_tree(olga)
    ids = List.filled_by(3, _ => created_id(emergency(ann, tree, 5, "2027-03-01")))

    // The middle one fills up first, so that it could crowd out an earlier or a later one.
    for id in [ids[1], ids[0], ids[2]] {
      for _ in 0..20 { _ = created_id(submit_as(ann, id)) }
      expect submit_as(ann, id).text_at("code") == "too_many_files"
    }
  })
}

test "evidence for one emergency doesn't clear another, whoever's it is" {
  with_server(() => {
    (olga, ann, bo) = (add_officer("olga"), add_arborist("ann"), add_arborist("bo"))
    tree = register_tree(olga)
    ids = [bo, ann, ann, ann].map(by => created_id(emergency(by, tree, 5, "2027-03-01")))
    _ = created_id(submit_as(ann, ids[2]))
    move_clock(day * 8)
    expect violating_work(olga) == [ids[0], ids[1], ids[3]]
  })
}

test "an upload that starts before the deadline and ends after it is late" {
  with_server(() => {
    (olga, ann) = (add_officer("olga"), add_arborist("ann"))
    id = created_id(emergency(ann, register_tree(olga), 10, "2027-03-01"))
    move_clock(day * 7 + 14h + 59m + 50s)
    expect submit_as(ann.with_slow_body(20s), id).body == `{"id":1,"is_timely":false}`
    expect violating_work(olga) == [id]
  })
}

test "rejected files leave room for a sound one before the deadline" {
  with_server(() => {
    (olga, ann) = (add_officer("olga"), add_arborist("ann"))
    id = created_id(emergency(ann, register_tree(olga), 10, "2027-03-01"))
    var files = List.filled_by(20, _ => created_id(submit_as(ann, id)))
    expect submit_as(ann, id).text_at("code") == "too_many_files"

    expect reject_as(olga, files[0]).status() == 204
    files.push(created_id(submit_as(ann, id)))
    expect submit_as(ann, id).status() == 409

    for file in files[1..] { expect reject_as(olga, file).status() == 204 }
    move_clock(day * 7)
    sound = submit_as(ann, id)
    expect sound.status() == 201 and sound.text_at("is_timely") == "true"
    move_clock(day)
    expect violating_work(olga).is_empty()
    expect ann.get("/evidence?work_id={id}").int_at("items.size") == 22
  })
}

// Two emergencies take uploads and rejections in a random order, on both sides of their deadline.
test "a file is refused exactly when its emergency has 20 that aren't rejected" {
  var rng = random.new(each(1, 2, 3))
  with_server(() => {
    (olga, ann) = (add_officer("olga"), add_arborist("ann"))
    tree = register_tree(olga)
    ids = List.filled_by(2, _ => created_id(emergency(ann, tree, 5, "2027-03-01")))

    var standing = ids.map(_ => List<Int>()), refusals = 0
    for step in 0..200 {
      if step % 20 == 19 { move_clock(day) }
      at = rng.below(2)
      edit files = standing[at]
      if not files.is_empty() and rng.below(4) == 0 {
        expect reject_as(olga, files.remove(rng.below(files.size))).status() == 204
      } else if files.size < 20 {
        files.push(created_id(submit_as(ann, ids[at])))
      } else {
        expect submit_as(ann, ids[at]).text_at("code") == "too_many_files"
        refusals += 1
      }
    }

    // The run has to have reached the limit.
    expect refusals >= 10
  })
}

// ## Acceptance

test "another officer accepts a file once, unless it's been rejected" {
  with_town((Town { olga, ann, dee, tree, .. }) => {
    id = created_id(emergency(dee, tree, 10, "2027-03-01"))
    (first, second) = (created_id(submit_as(dee, id)), created_id(submit_as(dee, id)))
    expect listed_ids(olga.get("/evidence?status=unreviewed")) == [first, second]

    expect refusal(accept_as(ann, first)) == (403, "wrong_role")
    expect refusal(accept_as(dee, first)) == (403, "own_work")
    expect accept_as(olga, 99).status() == 404
    expect accept_as(olga, first).status() == 204
    expect refusal(accept_as(olga, first)) == (409, "already_accepted")
    for (status, file) in [("unreviewed", second), ("accepted", first)] {
      expect listed_ids(olga.get("/evidence?status={status}")) == [file]
      expect listed_ids(ann.get("/evidence?status={status}")).is_empty()
    }

    // Where several refusals apply, it's the officer's own work first, and then the rejection.
    expect refusal(accept_as(dee, first)) == (403, "own_work")
    for file in [second, first] {
      expect reject_as(olga, file).status() == 204
      expect refusal(accept_as(olga, file)) == (409, "already_rejected")
      expect refusal(accept_as(dee, file)) == (403, "own_work")
    }
  })
}

test "giving up being an arborist doesn't let an officer accept their own evidence" {
  with_town((Town { dee, tree, .. }) => {
    id = created_id(emergency(dee, tree, 10, "2027-03-01"))
    file = created_id(submit_as(dee, id))
    set_roles_of(dee_id, ["officer"])
    expect refusal(accept_as(dee, file)) == (403, "own_work")
  })
}

test "an accepted file can still be rejected, and a late one that's accepted clears nothing" {
  with_server(() => {
    (olga, ann) = (add_officer("olga"), add_arborist("ann"))
    otto = add_officer("otto")
    id = created_id(emergency(ann, register_tree(olga), 10, "2027-03-01"))
    timely = created_id(submit_as(ann, id))
    move_clock(day)
    expect accept_as(olga, timely).status() == 204
    move_clock(day * 7)
    expect accept_as(olga, created_id(submit_as(ann, id))).status() == 204
    expect violating_work(olga).is_empty()

    expect reject_as(otto, timely).status() == 204
    expect ann.get("/evidence").json_at("items.0")
      == `{"id":1,"work_id":1,"kind":"pdf","submitted_on":"2027-03-01","status":"rejected",`
        + `"accepted_by":2,"accepted_on":"2027-03-02","acceptance_reason":"The split is plain",`
        + `"rejected_by":4,"rejected_on":"2027-03-09","rejection_reason":"That's another tree"}`
    expect ann.get("/work/{id}").text_at("violation") == "no_timely_evidence"
    expect violating_work(olga) == [id]
  })
}

// ## Rejecting what another officer accepted

test "an officer who's an arborist can't undo a competitor's accepted evidence" {
  with_town((Town { olga, bo, dee, tree, .. }) => {
    bos = created_id(emergency(bo, tree, 10, "2027-03-01"))
    files = List.filled_by(3, _ => created_id(submit_as(bo, bos)))
    expect accept_as(olga, files[0]).status() == 204 and accept_as(dee, files[1]).status() == 204
    dees = created_id(emergency(dee, tree, 5, "2027-03-01"))
    own_file = created_id(submit_as(dee, dees))
    expect accept_as(olga, own_file).status() == 204

    move_clock(day * 8)
    expect refusal(reject_as(dee, files[0])) == (403, "accepted_by_another")
    expect bo.get("/evidence").text_at("items.0.status") == "accepted"
    for file in [files[1], files[2], own_file] { expect reject_as(dee, file).status() == 204 }
    expect violating_work(olga) == [dees]

    expect reject_as(olga, files[0]).status() == 204 and violating_work(olga) == [bos, dees]
    expect refusal(reject_as(dee, files[0])) == (409, "already_rejected")
  })
}

test "only a competitor is refused a rejection, by their roles now, and only of another's acceptance" {
  is_arborist = each(false, true)
  with_town((Town { olga, bo, dee, tree, .. }) => {
    eve = add_arborist_officer("eve")

    // Each has whose work it's for, who accepts it, and whether an arborist may then reject it.
    cases: List<(TestClient, TestClient?, Bool)> = [
      (bo, none, true),
      (bo, dee, true),
      (bo, olga, false),
      (bo, eve, false),
      (eve, olga, false),
      (dee, none, true),
      (dee, eve, true),
    ]

    for (arborist, accepter, may_reject) in cases {
      set_roles_of(dee_id, ["arborist", "officer"])
      file = created_id(submit_as(arborist, created_id(emergency(arborist, tree, 1, "2027-03-01"))))
      if accepter is some(officer) { expect accept_as(officer, file).status() == 204 }
      if not is_arborist { set_roles_of(dee_id, ["officer"]) }

      if is_arborist and not may_reject {
        expect refusal(reject_as(dee, file)) == (403, "accepted_by_another")
        expect listed_ids(olga.get("/evidence?status=accepted")).has(file)
      } else {
        expect reject_as(dee, file).status() == 204
        expect listed_ids(olga.get("/evidence?status=rejected")).has(file)
      }
    }
  })
}

// ## Files that officers send

fn senders_listed_for(person: TestClient) -> List<Int?> {
  json.parse(person.get("/evidence").body)
    .at("items")
    .items()
    .map(one => one.at("submitted_by").opt_int())
}

test "an officer sends the evidence of an arborist who has lost their role" {
  with_town((Town { olga, ann, bo, dee, tree }) => {
    ids = List.filled_by(2, _ => created_id(emergency(ann, tree, 5, "2027-03-01")))
    set_roles_of(ann_id, [])

    move_clock(day * 7)
    for person in [ann, admin()] {
      expect refusal(submit_as(person, ids[0])) == (403, "wrong_role")
    }

    expect submit_as(bo, ids[0]).status() == 404
    timely = submit_as(olga, ids[0])
    expect timely.status() == 201 and timely.body == `{"id":1,"is_timely":true}`

    move_clock(day)
    late = submit_as(dee, ids[1])
    expect late.status() == 201 and late.body == `{"id":2,"is_timely":false}`
    expect violating_work(olga) == [ids[1]]

    set_roles_of(ann_id, ["arborist"])
    _ = created_id(submit_as(ann, ids[0]))
    expect senders_listed_for(ann) == [some(olga_id), some(dee_id), none]
    expect not ann.get("/evidence").json_at("items.2").contains("submitted_by")
  })
}

// Each person tries to send the only file for an emergency of Ann's, on its last day or the next.
test "whatever an arborist's roles become, a timely file from them or any officer is evidence" {
  held: List<List<Text>> = [[], ["arborist"], ["officer"], ["arborist", "officer"]]
  (anns_roles, is_timely) = (held[each(0..4)], each(true, false))
  with_town((Town { olga, ann, tree, .. }) => {
    var senders = held.map(roles => (add_person("person {roles.join(" ")}", roles), copy roles))
    senders += [(admin(), ["administrator"]), (copy ann, copy anns_roles)]
    ids = senders.map(_ => created_id(emergency(ann, tree, 1, "2027-03-01")))
    set_roles_of(ann_id, anns_roles)
    move_clock(day * if is_timely { 7 } else { 8 })

    var unevidenced = List<Int>(), shown = List<Int?>()
    for at, (sender, roles) in senders {
      is_ann = sender.name == "ann"
      may_send = roles.has("officer") or (is_ann and roles.has("arborist"))
      reply = submit_as(sender, ids[at])
      expect reply.status()
        == if may_send { 201 } else if roles.has("arborist") { 404 } else { 403 }
      if may_send {
        expect reply.json_at("is_timely") == "{is_timely}"
        shown.push(if is_ann { none } else { id_of(sender) })
      }

      if not (may_send and is_timely) { unevidenced.push(ids[at]) }
    }

    move_clock(day)
    expect violating_work(olga) == unevidenced and senders_listed_for(olga) == shown
  })
}

test "an officer's file has the same kinds and limit, and can be reviewed like any other" {
  with_server(() => {
    (olga, ann) = (add_officer("olga"), add_arborist("ann"))
    tree = register_tree(olga)
    id = created_id(emergency(ann, tree, 5, "2027-03-01"))
    nobodys = created_id(enter_on_tree(olga, tree, 5, "2027-03-01"))
    expect submit_as(olga, 99).status() == 404
    expect refusal(submit_as(olga, nobodys)) == (409, "not_an_emergency")
    expect olga.post("/work/{id}/evidence", "It looked dangerous", :text).status() == 415

    senders = [olga, ann]
    files = List.filled_by(20, i => created_id(submit_as(senders[i % 2], id)))
    expect refusal(submit_as(olga, id)) == (409, "too_many_files")

    expect ann.get("/evidence/{files[0]}/file").status() == 200
    expect accept_as(olga, files[0]).status() == 204 and reject_as(olga, files[0]).status() == 204
    set_roles_of(id_of(olga), [])
    expect senders_listed_for(ann)[..2] == [some(2), none]
  })
}

test "an officer can use up an emergency's files, and another can make room" {
  with_town((Town { olga, bo, dee, tree, .. }) => {
    _ = register_tree(olga, "T2")
    id = created_id(emergency(bo, tree, 10, "2027-03-01"))
    files = List.filled_by(20, _ => created_id(submit_as(dee, id)))
    expect refusal(submit_as(bo, id)) == (409, "too_many_files")

    expect reject_as(olga, files[0]).status() == 204
    own = submit_as(bo, id)
    expect own.status() == 201 and own.json_at("is_timely") == "true"
  })
}
