// Who may do what, for each kind of person.
import keys
import tasks
import server/scenarios { TestClient, wait }
import ./helpers {
  Town, accept_as, add_person, admin, applied, correct_as, created_id, dee_id, emergency,
  enter_on_tree, listed_ids, register_tree, report, set_roles_of, submit_as, with_server, with_town,
  withdraw_as,
}

with scenarios
with Keys, keys.KeyChecks = helpers.fake_keys()

// Each route that writes, with the roles that may use it.
const writes: List<(Text, Text, List<Text>)> = [
  ("POST", "/accounts", ["administrator"]),
  ("PUT", "/accounts/99/roles", ["administrator"]),
  ("POST", "/accounts/99/token", ["administrator"]),
  ("PUT", "/policy", ["administrator"]),
  ("POST", "/sites", ["officer"]),
  ("POST", "/trees", ["officer"]),
  ("POST", "/applications/99/decision", ["officer"]),
  ("POST", "/applications/99/revocation", ["officer"]),
  ("POST", "/applications/99/handover", ["officer"]),
  ("POST", "/work", ["officer"]),
  ("POST", "/work/99/corrections", ["officer"]),
  ("POST", "/evidence/99/acceptance", ["officer"]),
  ("POST", "/evidence/99/rejection", ["officer"]),
  ("POST", "/applications", ["arborist"]),
  ("POST", "/applications/99/withdrawal", ["arborist"]),
  ("POST", "/applications/99/work", ["arborist"]),
  ("POST", "/emergencies", ["arborist"]),
  ("POST", "/work/99/evidence", ["arborist", "officer"]),
]

test "each route that writes refuses all but its own roles" {
  with_server(() => {
    held: List<List<Text>> = [[], ["arborist"], ["officer"], ["arborist", "officer"]]
    var people = held.map(roles => (add_person("person {roles.join(" ")}", roles), copy roles))
    people.push((admin(), ["administrator"]))
    for (person, roles) in people {
      for (method, path, allowed) in writes {
        // Whoever is let in is then told that the body is wrong, or that there's no such record.
        status = person.call(method, path, "\{}").status()
        expect if roles.any(role => allowed.has(role)) {
          status is 400 | 404
        } else {
          status == 403
        }
      }
    }
  })
}

test "no route writes for someone who lost their token or their roles while sending the request" {
  (how, what, body, refusal) =
    each(("POST", "token", "", 401), ("PUT", "roles", `{"roles":[]}`, 403))

  with_server(() => {
    // No route can take away the administrator's access.
    for (method, path, allowed) in writes.filter(
      ((_, _, roles)) => not roles.has("administrator")
    ) {
      person = add_person("{method} {path}", allowed)
      id = person.get("/me").int_at("id")
      (late, removal) = tasks.all(
        () => person.with_slow_body(1s).call(method, path, "\{}"),
        () => {
          wait(200ms)
          admin().call(how, "/accounts/{id}/{what}", body)
        },
      )

      expect removal.status() is 201 | 204
      expect (path, late.status()) == (path, refusal)
    }
  })
}

// Adds an application, an overdue emergency and a file, and returns the id that they share.
fn add_records(arborist: TestClient, tree: Int) -> Int {
  id = applied(arborist, tree, 5)
  expect created_id(emergency(arborist, tree, 5, "2027-01-01")) == id
  expect created_id(submit_as(arborist, id)) == id
  id
}

test "an arborist reaches no earlier or later account's records, and an officer can't close them" {
  with_town((Town { ann, bo, dee, tree, .. }) => {
    people = [ann, bo, dee]
    ids = people.map(person => add_records(person, tree))
    for at, person in people {
      seen = if person.name == "dee" { copy ids } else { [ids[at]] }
      for list in ["/applications", "/work", "/violations", "/evidence"] {
        expect listed_ids(person.get(list)) == seen
      }

      for id in ids {
        for path in ["/applications/{id}", "/work/{id}", "/evidence/{id}/file"] {
          expect person.get(path).status() == if seen.has(id) { 200 } else { 404 }
        }

        if id == ids[at] { continue }
        expect withdraw_as(person, id).status() == 404
        expect submit_as(person, id).status() == if person.name == "dee" { 201 } else { 404 }
        expect report(person, id, 5, "2027-03-01").status() == 404
      }
    }
  })
}

test "someone who's no longer an officer can't see what they did as one" {
  with_town((Town { olga, ann, dee, tree, .. }) => {
    _ = register_tree(olga, "T2")
    urgent = created_id(emergency(ann, tree, 5, "2027-03-01"))
    entered = created_id(enter_on_tree(dee, tree, 5, "2027-03-01"))
    file = created_id(submit_as(dee, urgent))
    expect accept_as(dee, file).status() == 204
    expect correct_as(dee, urgent, 4, "2027-03-01").status() == 204
    set_roles_of(dee_id, ["arborist"])

    for list in ["/work", "/violations", "/evidence"] {
      expect listed_ids(dee.get(list)).is_empty()
    }

    for path in ["/work/{entered}", "/evidence/{file}/file", "/work/{urgent}/corrections"] {
      expect dee.get(path).status() == 404
    }

    expect submit_as(dee, urgent).status() == 404
    standing = dee.get("/trees/{tree}/standing")
    expect standing.int_at("cut_percent") == 9 and standing.json_at("pruned_by") == "[]"
  })
}
