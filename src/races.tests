// Requests that are sent at the same time, or sent again. A request that races the loss of its
// caller's token or roles is in accounts.tests or roles.tests.
import json
import keys
import sql
import tasks
import server/db
import server/scenarios { Reply, TestClient, wait }
import server/test_db
import ./helpers {
  Town, accept_as, add_arborist, add_officer, admin, ann_id, applied, approve, bo_id, consented,
  correct_as, created_id, dee_id, emergency, enter_on_application, enter_on_tree, hand_over_as,
  listed_ids, refusal, refuse, register_tree, reject_as, report, revoke_as, status_of, submit_as,
  totals_of, violating_work, with_server, with_token, with_town, withdraw_as,
}

with scenarios
with Keys, keys.KeyChecks = helpers.fake_keys()

// Until this returns, a request can read all that it needs, but can't write to the locked table.
fn hold_up(lock: sql.Statement, time: Duration) {
  with db.Pool = db.new_pool(), db.Db = test_db.of_scene() {
    db.transaction(tx => {
      tx.execute(lock)
      until = Clock.monotonic() + time
      while Clock.monotonic() < until { _ = tx.one<Int>("select 1") }  // A transaction can't sleep.
    })
  }
}

// `held` begins, and is held up by the lock until `passing` has been saved. Each statement takes
// some of the test's time, so the lock has to outlast all of those that `passing` sends.
fn overtake<T: Owned>(lock: sql.Statement, held: fn() -> Reply, passing: fn() -> T) -> (Reply, T) {
  (_, reply, passed) = tasks.all(
    () => hold_up(lock, 300ms),
    () => {
      wait(20ms)
      held()
    },
    () => {
      wait(40ms)
      passing()
    },
  )

  (reply, passed)
}

// ## Decisions and reports

test "officers who approve at the same time can't share out more than the cap" {
  with_server(() => {
    (officers, ann) = ([add_officer("olga"), add_officer("otto")], add_arborist("ann"))
    tree = register_tree(officers[0])
    ids = List.filled_by(4, _ => applied(ann, tree, 12))
    statuses =
      simulate(only: [], () => tasks.map_index(4, i => approve(officers[i % 2], ids[i]).status()))
    expect statuses.sorted() == [204, 204, 409, 409]
  })
}

test "an application that's approved and refused at the same time gets one decision" {
  with_server(() => {
    (olga, otto, ann) = (add_officer("olga"), add_officer("otto"), add_arborist("ann"))
    tree = register_tree(olga)
    id = applied(ann, tree, 20)
    (approval, refusal) =
      simulate(only: [], () => tasks.all(() => approve(olga, id), () => refuse(otto, id)))
    reserved = olga.get("/trees/{tree}/standing").int_at("reserved_percent")
    expect (approval.status(), refusal.status(), reserved) is (204, 409, 20) | (409, 204, 0)
  })
}

test "work that's reported while its application is approved is counted once" {
  with_server(() => {
    (olga, ann) = (add_officer("olga"), add_arborist("ann"))
    tree = register_tree(olga)
    id = applied(ann, tree, 20)
    (approval, reported) = simulate(
      only: [],
      () => tasks.all(() => approve(olga, id), () => report(ann, id, 20, "2027-03-01")),
    )

    expect reported.status() == 201
    expect (approval.status(), violating_work(olga).size) is (204, 0) | (409, 1)
    expect approve(olga, applied(ann, tree, 11)).body.contains("room for 10% more")
  })
}

test "room that's freed and used at the same time isn't given out twice unmarked" {
  with_server(() => {
    (olga, ann, bo) = (add_officer("olga"), add_arborist("ann"), add_arborist("bo"))
    tree = register_tree(olga)
    (first, second) = (consented(ann, olga, tree, 30), applied(bo, tree, 30))
    statuses = simulate(only: [], () => tasks.map_index(3, i => match i {
      0 => withdraw_as(ann, first).status()
      1 => approve(olga, second).status()
      else => report(ann, first, 30, "2027-03-01").status()
    }))

    // Bo only gets the room if Ann withdrew first, and then her work had no consent.
    expect (statuses[0], statuses[1], violating_work(olga).size) is (409, 409, 0)
      | (204, 204 | 409, 1)
    expect statuses[2] == 201
    expect olga.get("/trees/{tree}/standing").int_at("cut_percent") == 30
  })
}

test "work that's reported twice while its consent is revoked counts once, and is no violation" {
  with_server(() => {
    (olga, ann) = (add_officer("olga"), add_arborist("ann"))
    tree = register_tree(olga)
    id = consented(ann, olga, tree, 20)
    statuses = simulate(only: [], () => tasks.map_index(3, i => {
      if i == 0 { revoke_as(olga, id).status() } else { report(ann, id, 20, "2027-03-01").status() }
    }))

    was_revoked = olga.get("/applications/{id}").contains("revoked_on")
    expect statuses[0] == if was_revoked { 204 } else { 409 }
    expect statuses[1..].sorted() == [201, 409] and violating_work(olga).is_empty()
    expect olga.get("/trees/{tree}/standing").int_at("remaining_percent") == 10
  })
}

// ## Entries and corrections

test "work that's reported and entered at the same time counts once" {
  with_server(() => {
    (officers, ann) = ([add_officer("olga"), add_officer("otto")], add_arborist("ann"))
    tree = register_tree(officers[0])
    id = consented(ann, officers[0], tree, 20)
    statuses = simulate(only: [], () => tasks.map_index(3, i => match i {
      2 => report(ann, id, 12, "2027-03-01").status()
      else => enter_on_application(officers[i], id, 10 + i, "2027-03-01").status()
    }))

    expect statuses.sorted() == [201, 409, 409]
    cut = 10 + (statuses.find(201) else panic("one was saved"))
    expect totals_of(ann, tree) == (cut, 0, 30 - cut)
  })
}

type Way = on_tree | on_application | larger | redated

// Tree 1 has 5% cut and an old cut of 10%. Ann's applications 1, for 20%, and 2 are pending.
fn with_tree(scene: fn(TestClient, TestClient)) {
  with_server(() => {
    (olga, otto, ann) = (add_officer("olga"), add_officer("otto"), add_arborist("ann"))
    tree = register_tree(olga)
    _ = (applied(ann, tree, 20), applied(ann, tree, 10))
    _ = created_id(emergency(ann, tree, 5, "2027-03-01"))
    _ = created_id(emergency(ann, tree, 10, "2017-03-01"))
    scene(olga, otto)
  })
}

// Each way adds 10% to that tree, which leaves no room for application 1.
fn add_ten(officer: TestClient, way: Way) {
  match way {
    :on_tree => expect enter_on_tree(officer, 1, 10, "2027-03-01").status() == 201
    :on_application => expect enter_on_application(officer, 2, 10, "2027-03-01").status() == 201
    :larger => expect correct_as(officer, 1, 15, "2027-03-01").status() == 204
    :redated => expect correct_as(officer, 2, 10, "2027-03-01").status() == 204
  }
}

test "an approval that's under way counts an entry or a correction that's saved before it" {
  way = each(Way.all)
  with_tree((olga, otto) => {
    (approval, _) = overtake(
      "lock table decision in share mode",
      () => approve(olga, 1),
      () => add_ten(otto, way),
    )

    expect (approval.status(), totals_of(olga, 1)) == (409, (15, 0, 15))
    expect approval.text_at("code") == "over_cap" and status_of(1) == "pending"
  })
}

test "an entry or a correction that races an approval counts once" {
  way = each(Way.all)
  with_tree((olga, otto) => {
    (approval, _) =
      simulate(only: [], () => tasks.all(() => approve(olga, 1), () => add_ten(otto, way)))
    expect (approval.status(), totals_of(olga, 1)) is (409, (15, 0, 15)) | (204, (15, 20, -5))
  })
}

test "corrections that are sent together are all kept, and the last one listed counts" {
  with_tree((olga, otto) => {
    officers = [olga, otto, olga]
    statuses = simulate(
      only: [],
      () => tasks.map_index(3, i => correct_as(officers[i], 1, i, "2027-03-01").status()),
    )

    listed = olga.get("/work/1/corrections")
    percents =
      List.filled_by(Size(listed.int_at("items.size")), i => listed.int_at("items.{i}.percent"))
    expect statuses == [204, 204, 204] and percents.sorted() == [0, 1, 2]
    expect totals_of(olga, 1).0 == percents[2]
  })
}

// ## Handovers

// Ann has these two applications. The first has a consent for 10%, and the second asks for 5%.
const approved_id = 1
const pending_id = 2

fn with_applications(scene: fn(Town)) {
  with_town(town => {
    expect consented(town.ann, town.olga, town.tree, 10) == approved_id
    expect applied(town.ann, town.tree, 5) == pending_id
    scene(town)
  })
}

// Returns the approved application's applicant, and whose name its work is in.
fn names() -> (Int, Int) {
  shown = admin().get("/applications/{approved_id}")
  work = admin().get("/work/{shown.int_at("work_id")}")
  (shown.int_at("applicant_id"), work.int_at("arborist_id"))
}

fn count_handovers(id: Int) -> Int {
  admin().get("/applications/{id}/handovers").int_at("items.size")
}

test "a report that's overtaken by a handover is refused, and an entry goes in the new name" {
  is_entry = each(false, true)
  with_applications((Town { olga, ann, tree, .. }) => {
    (work, handover) = overtake(
      "lock table work in share mode",
      () => if is_entry {
        enter_on_application(olga, approved_id, 10, "2027-03-01")
      } else {
        report(ann, approved_id, 10, "2027-03-01")
      },
      () => hand_over_as(olga, approved_id, dee_id),
    )

    expect handover.status() == 204
    if is_entry {
      expect work.status() == 201 and names() == (dee_id, dee_id)
    } else {
      expect work.status() == 404 and totals_of(olga, tree) == (0, 10, 20)
    }
  })
}

test "a handover that's overtaken by a report is refused" {
  with_applications((Town { olga, ann, .. }) => {
    (handover, work) = overtake(
      "lock table application in share mode",
      () => hand_over_as(olga, approved_id, dee_id),
      () => report(ann, approved_id, 10, "2027-03-01"),
    )

    expect work.status() == 201 and refusal(handover) == (409, "not_open")
    expect names() == (ann_id, ann_id) and count_handovers(approved_id) == 0
  })
}

test "an officer can't both approve an application and be handed it, whichever is overtaken" {
  is_approval_held = each(false, true)
  with_applications((Town { olga, dee, .. }) => {
    if is_approval_held {
      (approval, handover) = overtake(
        "lock table decision in share mode",
        () => approve(dee, pending_id),
        () => hand_over_as(olga, pending_id, dee_id),
      )

      expect handover.status() == 204 and refusal(approval) == (403, "own_application")
    } else {
      (handover, approval) = overtake(
        "lock table application in share mode",
        () => hand_over_as(olga, pending_id, dee_id),
        () => approve(dee, pending_id),
      )

      expect approval.status() == 204 and refusal(handover) == (409, "own_approval")
    }
  })
}

test "an officer who's overtaken by handovers to them and back can't go on as if it weren't theirs" {
  is_entry = each(false, true)
  with_applications((Town { olga, dee, .. }) => {
    (reply, statuses) = overtake(
      "lock table decision, work in share mode",
      () => if is_entry {
        enter_on_application(dee, pending_id, 5, "2027-03-01")
      } else {
        approve(dee, pending_id)
      },
      () => [dee_id, ann_id].map(to_id => hand_over_as(olga, pending_id, to_id).status()),
    )

    expect statuses == [204, 204]
      and status_of(pending_id) == "pending"
      and count_handovers(pending_id) == 2
    expect refusal(reply) == (403, if is_entry { "own_work" } else { "own_application" })
  })
}

test "an officer can't hand over an application that's handed to them at the same time" {
  with_applications((Town { olga, dee, .. }) => {
    (by_dee, to_dee) = simulate(
      only: [],
      () => tasks.all(
        () => hand_over_as(dee, approved_id, bo_id),
        () => hand_over_as(olga, approved_id, dee_id),
      ),
    )

    // Hers is only saved if it came first.
    expect to_dee.status() == 204
      and admin().get("/applications/{approved_id}").int_at("applicant_id") == dee_id
    expect (by_dee.status(), count_handovers(approved_id)) is (204, 2) | (403, 1)
  })
}

test "of a handover and a report or a withdrawal that are sent together, only one is saved" {
  is_report = each(false, true)
  with_applications((Town { olga, ann, .. }) => {
    (handover, closing) = simulate(
      only: [],
      () => tasks.all(
        () => hand_over_as(olga, approved_id, dee_id),
        () => if is_report {
          report(ann, approved_id, 10, "2027-03-01")
        } else {
          withdraw_as(ann, approved_id)
        },
      ),
    )

    if handover.status() == 204 {
      expect closing.status() == 404
        and status_of(approved_id) == "approved"
        and count_handovers(approved_id) == 1
    } else {
      expect refusal(handover) == (409, "not_open") and count_handovers(approved_id) == 0
      expect status_of(approved_id) == if is_report { "completed" } else { "withdrawn" }
    }
  })
}

// ## An officer's own corrections

test "an approval is refused if it's overtaken by a holder's correction, or a handover to its maker" {
  is_correction_last = each(false, true)
  with_applications((Town { olga, ann, dee, tree, .. }) => {
    work = created_id(emergency(ann, tree, 5, "2027-03-01"))
    first = if is_correction_last {
      hand_over_as(olga, pending_id, dee_id)
    } else {
      correct_as(dee, work, 4, "2027-03-01")
    }

    (approval, last) = overtake(
      "lock table decision in share mode",
      () => approve(olga, pending_id),
      () => if is_correction_last {
        correct_as(dee, work, 4, "2027-03-01")
      } else {
        hand_over_as(olga, pending_id, dee_id)
      },
    )

    expect first.status() == 204 and last.status() == 204
    expect refusal(approval) == (409, "own_correction")
    expect status_of(pending_id) == "pending" and totals_of(olga, tree) == (4, 10, 16)
  })
}

test "an approval never gets the room that its applicant's correction makes at the same time" {
  with_applications((Town { olga, ann, dee, tree, .. }) => {
    work = created_id(emergency(ann, tree, 20, "2027-03-01"))
    id = applied(dee, tree, 20)
    (approval, correction) = simulate(
      only: [],
      () => tasks.all(() => approve(olga, id), () => correct_as(dee, work, 0, "2027-03-01")),
    )

    expect correction.status() == 204
      and refusal(approval) is (409, "over_cap") | (409, "own_correction")
    expect totals_of(olga, tree) == (0, 10, 20)
  })
}

// ## Evidence

test "files that are sent at the same time can't go over the limit" {
  with_server(() => {
    (olga, ann) = (add_officer("olga"), add_arborist("ann"))
    id = created_id(emergency(ann, register_tree(olga), 5, "2027-03-01"))
    for _ in 0..18 { _ = created_id(submit_as(ann, id)) }
    statuses = simulate(only: [], () => tasks.map_index(3, _ => submit_as(ann, id).status()))
    expect statuses.sorted() == [201, 201, 409]
    expect ann.get("/evidence").int_at("items.size") == 20
  })
}

test "an officer's file and the arborist's can't both take the last place" {
  with_town((Town { olga, ann, tree, .. }) => {
    id = created_id(emergency(ann, tree, 5, "2027-03-01"))
    senders = [olga, ann]
    for i in 0..19 { _ = created_id(submit_as(senders[i % 2], id)) }
    statuses = simulate(only: [], () => tasks.map_index(2, i => submit_as(senders[i], id).status()))
    expect statuses.sorted() == [201, 409]
    expect refusal(submit_as(olga, id)) == (409, "too_many_files")
  })
}

test "a rejection makes room for one file, even among uploads at the same time" {
  with_server(() => {
    (olga, ann) = (add_officer("olga"), add_arborist("ann"))
    id = created_id(emergency(ann, register_tree(olga), 5, "2027-03-01"))
    files = List.filled_by(20, _ => created_id(submit_as(ann, id)))
    statuses = simulate(only: [], () => tasks.map_index(3, i => {
      if i == 0 { reject_as(olga, files[0]).status() } else { submit_as(ann, id).status() }
    }))

    // If both uploads came before the rejection, this one gets the room.
    expect (statuses + [submit_as(ann, id).status()]).sorted() == [201, 204, 409, 409]
  })
}

test "a file that's accepted twice and rejected at the same time has at most one acceptance" {
  with_server(() => {
    (officers, ann) = ([add_officer("olga"), add_officer("otto")], add_arborist("ann"))
    id = created_id(emergency(ann, register_tree(officers[0]), 10, "2027-03-01"))
    file = created_id(submit_as(ann, id))
    statuses = simulate(only: [], () => tasks.map_index(3, i => {
      if i < 2 {
        accept_as(officers[i], file).status()
      } else {
        reject_as(officers[0], file).status()
      }
    }))

    entry = json.parse(ann.get("/evidence").body)
    accepted_by = entry.at("items").item(0).at("accepted_by").opt_int()
    expect (statuses[0], statuses[1], accepted_by) is (204, 409, some(2))
      | (409, 204, some(3))
      | (409, 409, none)
    expect statuses[2] == 204 and listed_ids(ann.get("/evidence?status=rejected")) == [file]
  })
}

test "a file that's rejected twice at the same time is rejected once" {
  with_server(() => {
    (officers, ann) = ([add_officer("olga"), add_officer("otto")], add_arborist("ann"))
    id = created_id(emergency(ann, register_tree(officers[0]), 10, "2027-03-01"))
    file = created_id(submit_as(ann, id))
    statuses =
      simulate(only: [], () => tasks.map_index(2, i => reject_as(officers[i], file).status()))
    expect (statuses[0], statuses[1], ann.get("/evidence").int_at("items.0.rejected_by")) is (
      204,
      409,
      2,
    ) | (409, 204, 3)
  })
}

test "of an acceptance and a competitor's rejection, the one that's overtaken is refused" {
  is_rejection_held = each(false, true)
  with_applications((Town { olga, ann, dee, tree, .. }) => {
    file = created_id(submit_as(ann, created_id(emergency(ann, tree, 5, "2027-03-01"))))
    if is_rejection_held {
      (rejection, acceptance) = overtake(
        "lock table rejection in share mode",
        () => reject_as(dee, file),
        () => accept_as(olga, file),
      )

      expect acceptance.status() == 204 and refusal(rejection) == (403, "accepted_by_another")
    } else {
      (acceptance, rejection) = overtake(
        "lock table acceptance in share mode",
        () => accept_as(olga, file),
        () => reject_as(dee, file),
      )

      expect rejection.status() == 204 and refusal(acceptance) == (409, "already_rejected")
    }
  })
}

// ## Retries

// This runs many times, and loses a different reply inside `simulate` each time.
test "a retry doesn't count an emergency twice, even if a reply is lost" {
  with_server(() => {
    tree = register_tree(add_officer("olga"))
    ann = add_arborist("ann").with_header("idempotency-key", "storm")
    _ = simulate(only: [:lost_reply], () => emergency(ann, tree, 10, "2027-03-01"))
    expect emergency(ann, tree, 10, "2027-03-01").status() == 201
    expect ann.get("/work").int_at("items.size") == 1
  })
}

test "a retry doesn't count an emergency twice after its arborist gets a new token" {
  with_server(() => {
    tree = register_tree(add_officer("olga"))
    ann = add_arborist("ann").with_header("idempotency-key", "storm")
    id = created_id(emergency(ann, tree, 10, "2027-03-01"))

    token = admin().post("/accounts/3/token", "").text_at("token")
    again = with_token("ann", token).with_header("idempotency-key", "storm")
    expect created_id(emergency(again, tree, 10, "2027-03-01")) == id
  })
}

test "a retry doesn't repeat an entry, or undo a later correction" {
  with_tree((olga, otto) => {
    entering = olga.with_header("idempotency-key", "entry")
    _ = simulate(only: [:lost_reply], () => enter_on_tree(entering, 1, 10, "2027-03-01"))
    expect enter_on_tree(entering, 1, 10, "2027-03-01").status() == 201

    correcting = olga.with_header("idempotency-key", "correction")
    for (officer, percent) in [(correcting, 6), (otto, 7), (correcting, 6)] {
      expect correct_as(officer, 1, percent, "2027-03-01").status() == 204
    }

    expect totals_of(olga, 1) == (17, 0, 13)
  })
}

test "a retry doesn't repeat a handover, or undo a later one" {
  with_applications((Town { olga, ann, .. }) => {
    handing = olga.with_header("idempotency-key", "handover")
    _ = simulate(only: [:lost_reply], () => hand_over_as(handing, approved_id, dee_id))
    for (officer, to_id) in [(handing, dee_id), (olga, ann_id), (handing, dee_id)] {
      expect hand_over_as(officer, approved_id, to_id).status() == 204
    }

    expect ann.get("/applications/{approved_id}").status() == 200
      and count_handovers(approved_id) == 2
  })
}
