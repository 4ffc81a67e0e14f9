// Entries and corrections race approvals, and each other.
import keys
import tasks
import server/db
import server/scenarios { TestClient, wait }
import server/test_db
import ./helpers {
  add_arborist, add_officer, applied, approve, correct_as, created_id, emergency,
  enter_on_application, enter_on_tree, register_tree, status_of, totals_of, with_server,
}

with scenarios
with Keys, keys.KeyChecks = helpers.fake_keys()

type Way = on_tree | on_application | larger | redated

// Tree 1 has 5% cut and an old cut of 10%. Ann's applications 1, for 20%, and 2 are pending.
fn with_tree(scene: fn(TestClient, TestClient)) {
  with_server(() => {
    (olga, otto, ann) = (add_officer("olga"), add_officer("otto"), add_arborist("ann"))
    tree = register_tree(olga)
    _ = (applied(ann, tree, 20), applied(ann, tree, 10))
    _ = created_id(emergency(ann, tree, 5, "2027-03-01"))
    _ = created_id(emergency(ann, tree, 10, "2017-03-01"))
    scene(olga, otto)
  })
}

// Each way adds 10% to that tree, which leaves no room for application 1.
fn add_ten(officer: TestClient, way: Way) {
  match way {
    :on_tree => expect enter_on_tree(officer, 1, 10, "2027-03-01").status() == 201
    :on_application => expect enter_on_application(officer, 2, 10, "2027-03-01").status() == 201
    :larger => expect correct_as(officer, 1, 15, "2027-03-01").status() == 204
    :redated => expect correct_as(officer, 2, 10, "2027-03-01").status() == 204
  }
}

// Until this returns, an approval can read all that it needs, but can't save its decision.
fn hold_up_decisions(time: Duration) {
  with db.Pool = db.new_pool(), db.Db = test_db.of_scene() {
    db.transaction(tx => {
      tx.execute("lock table decision in share mode")
      until = Clock.monotonic() + time
      while Clock.monotonic() < until { _ = tx.one<Int>("select 1") }  // A transaction can't sleep.
    })
  }
}

test "an approval that's under way counts an entry or a correction that's saved before it" {
  way = each(Way.all)
  with_tree((olga, otto) => {
    (_, approval, _) = tasks.all(
      () => hold_up_decisions(100ms),
      () => {
        wait(20ms)
        approve(olga, 1)
      },
      () => {
        wait(40ms)
        add_ten(otto, way)
      },
    )

    expect (approval.status(), totals_of(olga, 1)) == (409, (15, 0, 15))
    expect approval.text_at("code") == "over_cap" and status_of(1) == "pending"
  })
}

test "an entry or a correction that races an approval counts once" {
  way = each(Way.all)
  with_tree((olga, otto) => {
    (approval, _) =
      simulate(only: [], () => tasks.all(() => approve(olga, 1), () => add_ten(otto, way)))
    expect (approval.status(), totals_of(olga, 1)) is (409, (15, 0, 15)) | (204, (15, 20, -5))
  })
}

test "corrections that are sent together are all kept, and the last one listed counts" {
  with_tree((olga, otto) => {
    officers = [olga, otto, olga]
    statuses = simulate(
      only: [],
      () => tasks.map_index(3, i => correct_as(officers[i], 1, i, "2027-03-01").status()),
    )

    listed = olga.get("/work/1/corrections")
    percents =
      List.filled_by(Size(listed.int_at("items.size")), i => listed.int_at("items.{i}.percent"))
    expect statuses == [204, 204, 204] and percents.sorted() == [0, 1, 2]
    expect totals_of(olga, 1).0 == percents[2]
  })
}

test "a retry doesn't repeat an entry, or undo a later correction" {
  with_tree((olga, otto) => {
    entering = olga.with_header("idempotency-key", "entry")
    _ = simulate(only: [:lost_reply], () => enter_on_tree(entering, 1, 10, "2027-03-01"))
    expect enter_on_tree(entering, 1, 10, "2027-03-01").status() == 201

    correcting = olga.with_header("idempotency-key", "correction")
    for (officer, percent) in [(correcting, 6), (otto, 7), (correcting, 6)] {
      expect correct_as(officer, 1, percent, "2027-03-01").status() == 204
    }

    expect totals_of(olga, 1) == (17, 0, 13)
  })
}
