// Every list reaches all of its rows, and a filter picks out only those that match.
import keys
import server/scenarios { TestClient }
import ./helpers {
  accept_as, add_arborist, add_officer, admin, applied, consented, correct_as, created_id,
  emergency, listed_ids, next_page, refuse, register_tree, reject_as, submit_as, with_server,
}

with scenarios
with Keys, keys.KeyChecks = helpers.fake_keys()

// Follows `next` to the end of the list, and returns the ids on each page.
fn pages(client: TestClient, path: Str, limit: Int) -> List<List<Int>> {
  var found = List<List<Int>>(), after = ""
  loop {
    reply = client.get("{path}?limit={limit}&after={after}")
    found.push(listed_ids(reply))
    after = next_page(reply) else return found
  }
}

// There are three sites, trees, applications, overdue emergencies and files. Those with the same id
// belong together, so a filter on 2 has a row to leave out on either side.
fn with_three_of_each(scene: fn(TestClient)) {
  with_server(() => {
    (olga, ann) = (add_officer("olga"), add_arborist("ann"))
    trees = List.filled_by(3, i => register_tree(olga, "T{i}"))
    _ = (applied(ann, trees[0], 1), consented(ann, olga, trees[1], 1))
    expect refuse(olga, applied(ann, trees[2], 1)).status() == 204
    for i, tree in trees {
      _ = created_id(submit_as(ann, created_id(emergency(ann, tree, 40 - i, "2027-01-01"))))
    }

    expect accept_as(olga, 2).status() == 204 and reject_as(olga, 3).status() == 204
    expect correct_as(olga, 2, 39, "2027-01-01").status() == 204
    scene(ann)
  })
}

test "every list leads on to its last row" {
  with_three_of_each(ann => {
    expect pages(admin(), "/accounts", 2) == [[1, 2], [3]]
    for path in [
      "/sites", "/trees", "/trees/near-cap", "/applications", "/work", "/evidence", "/violations",
    ] {
      expect pages(admin(), path, 2) == [[1, 2], [3]]
      expect pages(ann, path, 1) == [[1], [2], [3]]
    }
  })
}

test "a filter leaves out the rows on both sides of its match" {
  with_three_of_each(ann => {
    for path in [
      "/trees?site_id=2", "/applications?tree_id=2", "/applications?status=approved",
      "/work?tree_id=2", "/evidence?work_id=2", "/evidence?status=accepted",
      "/evidence?work_id=2&status=accepted", "/work?corrected=true",
      "/work?tree_id=2&corrected=true",
    ] {
      expect listed_ids(admin().get(path)) == [2] and listed_ids(ann.get(path)) == [2]
    }

    expect listed_ids(ann.get("/applications?status=pending")) == [1]
    expect listed_ids(ann.get("/applications?status=refused")) == [3]
    expect listed_ids(ann.get("/applications?tree_id=2&status=pending")).is_empty()
    expect listed_ids(ann.get("/work?corrected=false")) == [1, 3]
    expect listed_ids(ann.get("/work?tree_id=3&corrected=false")) == [3]
    expect listed_ids(ann.get("/work?tree_id=3&corrected=true")).is_empty()
    expect listed_ids(ann.get("/work?tree_id=2&corrected=false")).is_empty()
    expect ann.get("/work?corrected=perhaps").status() == 400
    expect listed_ids(ann.get("/evidence?status=unreviewed")) == [1]
    expect listed_ids(ann.get("/evidence?status=rejected")) == [3]
    expect listed_ids(ann.get("/evidence?work_id=2&status=rejected")).is_empty()
  })
}

test "violations after the hundredth show up, past work that broke no rule" {
  with_server(() => {
    (olga, ann) = (add_officer("olga"), add_arborist("ann"))
    tree = register_tree(olga)
    first_page = List.filled_by(100, _ => created_id(emergency(ann, tree, 1, "2027-01-01")))
    _ = created_id(emergency(ann, tree, 1, "2027-03-01"))
    last = created_id(emergency(ann, tree, 1, "2027-01-01"))

    reply = olga.get("/violations")
    expect listed_ids(reply) == first_page
    rest = olga.get("/violations?after={reply.text_at("next")}")
    expect listed_ids(rest) == [last] and next_page(rest) is none
  })
}
