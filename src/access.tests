// These find each route by themselves, including any that's added later.
import keys
import server/access_test { Customer }
import server/request_search
import server/scenarios
import ./helpers {
  accept_as, add_arborist, add_officer, admin, applied, consented, correct_as, created_id,
  emergency, enter_on_application, enter_on_tree, hand_over_as, id_of, register_tree, reject_as,
  report, submit_as, with_server,
}

with scenarios
with Keys, keys.KeyChecks = helpers.fake_keys()

fn set_up_arborist(name: Str) -> Customer {
  (arborist, officer) = (add_arborist(name), add_officer("officer"))
  tree = register_tree(officer, name)
  reported = created_id(report(arborist, consented(arborist, officer, tree, 10), 11, "2027-03-01"))
  _ = (consented(arborist, officer, tree, 10), applied(arborist, tree, 5))
  handed = applied(add_arborist("colleague"), tree, 5)
  expect hand_over_as(officer, handed, id_of(arborist)).status() == 204
  work = created_id(emergency(arborist, tree, 4, "2027-02-01"))
  _ = reject_as(officer, created_id(submit_as(arborist, work)))
  _ = accept_as(officer, created_id(submit_as(arborist, work)))
  _ = created_id(submit_as(arborist, work))
  _ = created_id(enter_on_application(officer, applied(arborist, tree, 1), 1, "2027-03-01"))
  _ = created_id(enter_on_tree(officer, tree, 1, "2027-02-01", by: id_of(arborist)))
  expect correct_as(officer, reported, 0, "2027-03-01").status() == 204
  expect correct_as(officer, work, 3, "2027-02-02").status() == 204

  Customer {
    people: [arborist],
    staff: [officer, admin()],
    staff_only: [
      "/accounts/*",
      "PUT /policy",
      "POST /sites",
      "POST /trees",
      "POST /applications/:id/decision",
      "POST /applications/:id/revocation",
      "POST /applications/:id/handover",
      "GET /applications/:id/handovers",
      "POST /work",
      "POST /work/:id/corrections",
      "POST /evidence/:id/acceptance",
      "POST /evidence/:id/rejection",
    ],
  }
}

test "each route keeps arborists apart" {
  set_time_limit(5m)
  access_test.run(with_server, set_up_arborist, [
    :shared("GET /sites/*"),
    :shared("GET /trees/*"),
    :shared("GET /policy"),
    :shared_input("POST /applications", "tree_id"),
    :shared_input("POST /emergencies", "tree_id"),
  ])
}

test "no sequence of requests breaks one of the database's rules or gets a 500" (
  seed: request_search.Seed,
) {
  set_time_limit(5m)
  request_search.run(with_server, seed, set_up_arborist)
}
