// Each of these fills a database that has only run the earlier steps, and starts the server on it.
import keys
import sql
import server/scenarios
import server/test_db
import ./database { acceptance_steps, correction_steps, first_steps, handover_steps }
import ./helpers {
  accept_as, add_arborist, add_officer, applied, approve, correct_as, created_id, hand_over_as,
  id_of, refusal, report, sign_in_as, totals_of, violating_work, violation_of,
}
import ./main

with scenarios
with Keys, keys.KeyChecks = helpers.fake_keys()

test "files that were saved before there were acceptances are unreviewed or rejected" {
  rows: Sql = """
    insert into account (name, roles) values ('Dee', array['arborist', 'officer']);
    insert into site (name, address) values ('The green', 'High Street');
    insert into tree (site_id, tag, species) values (1, 'T1', 'Oak');
    insert into work values (1, 1, 2, null, 5, '2027-02-01', '2027-02-01', null, 'A split', '2027-02-08');
    insert into evidence values (1, 1, 'pdf', '%PDF-', '2027-02-01'), (2, 1, 'pdf', '%PDF-', '2027-02-01');
    insert into rejection values (2, 2, 'Blank', '2027-02-02')
    """

  test_db.run(main.main, first_steps, inserts: [rows], () => {
    olga = add_officer("olga")
    listed = olga.get("/evidence")
    expect listed.text_at("items.0.status") == "unreviewed"
    expect listed.text_at("items.1.status") == "rejected" and not listed.contains("submitted_by")
    expect violating_work(olga).is_empty() and accept_as(olga, 1).status() == 204
  })
}

test "work that was saved before there were corrections stays as it is, and can be corrected" {
  // Work 2 was reported on its consent's last day for that, after a faster clock took it for
  // lapsed.
  rows: Sql = """
    insert into account (name, roles) values ('Dee', array['arborist']);
    insert into site (name, address) values ('The green', 'High Street');
    insert into tree (site_id, tag, species) values (1, 'T1', 'Oak');
    insert into application values (1, 1, 2, 5, 'Thin', '2025-01-01'), (2, 1, 2, 5, 'Thin', '2025-01-01');
    with decided as (insert into decision select id, 1, 'approved', 'Fine', '2025-01-01' from application)
    insert into consent select id, 1, 5, '2025-01-01', '2026-01-01', '2026-01-15' from application;
    insert into work values
      (1, 1, 2, 1, 50, '2026-01-01', '2026-01-15', 'over_consent', null, null),
      (2, 1, 2, 2, 5, '2026-01-01', '2026-01-15', 'reported_late', null, null),
      (3, 1, 2, null, 5, '2027-02-01', '2027-02-25', null, 'A split', '2027-02-08')
    """

  steps = first_steps + acceptance_steps
  test_db.run(main.main, steps, inserts: [rows], () => {
    olga = add_officer("olga")
    expect totals_of(olga, 1) == (60, 0, -30) and violating_work(olga) == [1, 2, 3]
    expect olga.get("/work/1").body
      == `{"id":1,"tree_id":1,"arborist_id":2,"percent":50,"done_on":"2026-01-01",`
        + `"reported_on":"2026-01-15","application_id":1,"violation":"over_consent"}`

    for (id, done_on) in [(1, "2026-01-01"), (2, "2026-01-01"), (3, "2027-02-25")] {
      expect correct_as(olga, id, 4, done_on).status() == 204
    }

    expect totals_of(olga, 1) == (12, 0, 18) and violating_work(olga) == [2]
  })
}

test "applications that were saved before there were handovers can be handed over" {
  rows: Sql = """
    insert into account (name, roles) values ('Ann', array['arborist']);
    insert into site (name, address) values ('The green', 'High Street');
    insert into tree (site_id, tag, species) values (1, 'T1', 'Oak');
    insert into application values (1, 1, 2, 5, 'Thin', '2027-01-01'), (2, 1, 2, 5, 'Thin', '2027-01-01');
    with decided as (insert into decision values (1, 1, 'approved', 'Fine', '2027-01-01'))
    insert into consent values (1, 1, 5, '2027-01-01', '2028-01-01', '2028-01-15')
    """

  steps = first_steps + acceptance_steps + correction_steps
  test_db.run(main.main, steps, inserts: [rows], () => {
    (olga, bo) = (add_officer("olga"), add_arborist("bo"))
    for id in [1, 2] {
      expect hand_over_as(olga, id, id_of(bo)).status() == 204
      expect olga.get("/applications/{id}/handovers").int_at("items.0.from_id") == 2
    }

    expect approve(olga, 2).status() == 204 and totals_of(bo, 1) == (0, 10, 20)
    expect violation_of(created_id(report(bo, 1, 5, "2027-02-01"))) is none
  })
}

test "what an officer did for themselves before it was refused stands, and counts against them" {
  // Dee handed Ann's application to herself and then to Bo, approved it, and corrected Ann's work
  // on the second tree. In these rows Ann is account 2, Bo is 3 and Dee is 4.
  rows: Sql = """
    insert into account (name, roles)
    values ('Ann', array['arborist']), ('Bo', array['arborist']), ('Dee', array['arborist', 'officer']);
    insert into site (name, address) values ('The green', 'High Street');
    insert into tree (site_id, tag, species) values (1, 'T1', 'Oak'), (1, 'T2', 'Oak');
    insert into application values (default, 1, 2, 10, 'Thin', '2027-03-01');
    with handed as (insert into handover values (default, 1, 2, 4, 4, 'Ill', '2027-03-01'))
    update application set applicant_id = 4, first_applicant_id = 2
    """
  later: Sql = """
    with handed as (insert into handover values (default, 1, 4, 3, 4, 'Ill', '2027-03-01'))
    update application set applicant_id = 3;
    with decided as (insert into decision values (1, 4, 'approved', 'Fine', '2027-03-01'))
    insert into consent values (1, 1, 10, '2027-03-01', '2028-02-29', '2028-03-14');
    insert into work values (default, 2, 2, null, 5, '2027-03-01', '2027-03-01', null, 'A split', '2027-03-08');
    insert into correction values (default, 1, 4, '2027-03-01', null, '2027-03-08', 4, 'A slip', '2027-03-01')
    """

  steps = first_steps + acceptance_steps + correction_steps + handover_steps
  test_db.run(main.main, steps, inserts: [rows, later], () => {
    (olga, bo, dee) = (add_officer("olga"), sign_in_as("bo", 3), sign_in_as("dee", 4))
    shown = bo.get("/applications/1")
    expect shown.text_at("status") == "approved" and shown.int_at("applicant_id") == 3
    work_id = created_id(report(bo, 1, 10, "2027-03-01"))
    expect violation_of(work_id) is none
    expect refusal(correct_as(dee, work_id, 5, "2027-03-01")) == (403, "own_work")
    expect refusal(approve(olga, applied(dee, 2, 10))) == (409, "own_correction")
  })
}
