// The database refuses these writes by itself, whichever route or program sends them.
import keys
import server/scenarios
import ./helpers {
  Town, add_arborist_officer, add_officer, admin, admin_id, ann_id, applied, bo_id, consented,
  dee_id, id_of, listed_ids, olga_id, register_tree, revoke_as, set_cap, totals_of, with_town,
}
import ./statements {
  applicant, approved_id, consent, correction, decision, emergency_due_on, entry, handover,
  outcome_of, pending_id, work,
}

with scenarios
with Keys, keys.KeyChecks = helpers.fake_keys()

// Dee's approved application is for 20%, and her pending one for 10%.
fn with_register(scene: fn()) {
  with_town((Town { olga, dee, tree, .. }) => {
    expect consented(dee, olga, tree, 20) == approved_id and applied(dee, tree, 10) == pending_id
    scene()
  })
}

test "the database refuses a consent that no other officer approved" {
  with_register(() => {
    expect outcome_of([consent()]) == "consent_has_decision"
    expect outcome_of([decision(olga_id, "refused"), consent()]) == "consent_means_approval"
    expect outcome_of([decision(dee_id, "approved"), consent()]) == "no_self_approval"
    expect outcome_of([decision(olga_id, "approved"), consent()]) == "saved"
  })
}

test "the database refuses to change or erase a decision" {
  with_register(() => {
    expect outcome_of(["update decision set reason = 'Other'"]) == "decision_is_final"
    expect outcome_of(["delete from consent", "delete from decision"]) == "decision_is_kept"
  })
}

test "the database refuses to change or erase work" {
  with_register(() => {
    expect outcome_of([
      "insert into work values (1, 1, {dee_id}, {approved_id}, 20, '2027-03-01', '2027-03-01')",
    ]) == "saved"
    expect outcome_of(["update work set percent = 1"]) == "work_is_final"
    expect outcome_of(["delete from work"]) == "work_is_kept"
  })
}

test "the database refuses to lengthen a consent or bring one back" {
  with_register(() => {
    expect outcome_of(["update consent set report_by = '2030-01-01'"]) == "consent_only_shrinks"
    expect outcome_of(["update application set withdrawn_on = '2027-03-01'"]) == "saved"
    expect outcome_of(["update application set withdrawn_on = null"]) == "withdrawal_is_final"
  })
}

test "the database refuses a consent that's over the cap" {
  with_register(() => {
    set_cap(29, 5)
    expect outcome_of([decision(olga_id, "approved"), consent()]) == "consent_fits_cap_as_corrected"

    // The same goes once the first consent has been carried out.
    expect outcome_of([work(done_on: "2022-03-02", breach: "no_consent")]) == "saved"
    expect outcome_of([decision(olga_id, "approved"), consent()]) == "consent_fits_cap_as_corrected"

    set_cap(29, 4)
    expect outcome_of([decision(olga_id, "approved"), consent()]) == "saved"
  })
}

test "the database refuses emergency work that has no deadline" {
  with_register(() => {
    expect outcome_of([
      "insert into work values (1, 1, {dee_id}, null, 20, '2027-03-01', '2027-03-01', null, 'A split')",
    ]) == "emergency_has_deadline"
  })
}

test "the database refuses any deadline but the 7th day after the work" {
  with_register(() => {
    for due_on in ["2027-03-04", "2027-03-06", "2027-03-08", "infinity"] {
      expect outcome_of([emergency_due_on(due_on)]) == "evidence_due_in_7_days"
    }

    expect outcome_of([emergency_due_on("2027-03-05")]) == "saved"
  })
}

test "the database refuses to backdate evidence, or to undo its rejection" {
  with_register(() => {
    expect outcome_of([
      "insert into work values (1, 1, {dee_id}, null, 5, '2027-03-01', '2027-03-01', null, 'A split', '2027-03-08')",
      "insert into evidence values (1, 1, 'pdf', '%PDF-', '2027-03-09')",
      "insert into rejection values (1, {olga_id}, 'Blank', '2027-03-09')",
    ]) == "saved"
    expect outcome_of(["update evidence set submitted_on = '2027-03-08'"]) == "evidence_is_final"
    expect outcome_of(["update rejection set reason = 'Fine'"]) == "rejection_is_final"
    expect outcome_of(["delete from rejection"]) == "rejection_is_kept"
    expect outcome_of(["delete from rejection", "delete from evidence"]) == "evidence_is_kept"
  })
}

test "the database refuses an officer's acceptance of their own evidence, and keeps any other" {
  with_register(() => {
    expect outcome_of([
      emergency_due_on("2027-03-05"),
      "insert into evidence values (7, 1, 'pdf', '%PDF-', '2027-03-01')",
    ]) == "saved"
    expect outcome_of(["insert into acceptance values (7, {dee_id}, 'Fine', '2027-03-01')"])
      == "no_self_acceptance"
    expect outcome_of(["insert into acceptance values (7, {olga_id}, 'Fine', '2027-03-01')"])
      == "saved"
    expect outcome_of(["update acceptance set officer_id = {dee_id}"]) == "acceptance_is_final"
    expect outcome_of(["delete from acceptance"]) == "acceptance_is_kept"
  })
}

test "the database refuses a competitor's rejection of what another officer accepted" {
  with_register(() => {
    eve_id = id_of(add_arborist_officer("eve"))
    expect outcome_of([
      emergency_due_on("2027-03-05"),
      "insert into evidence select id, 1, 'pdf', '%PDF-', '2027-03-01' from generate_series(1, 4) id",
      """
        insert into acceptance
        values (1, {olga_id}, 'Fine', '2027-03-01'), (2, {eve_id}, 'Fine', '2027-03-01'),
          (3, {eve_id}, 'Fine', '2027-03-01')
        """,
    ]) == "saved"
    expect outcome_of(["insert into rejection values (1, {eve_id}, 'Blank', '2027-03-09')"])
      == "no_overruling_by_competitor"
    for (file, officer_id) in [(1, dee_id), (2, olga_id), (3, eve_id), (4, eve_id)] {
      expect outcome_of([
        "insert into rejection values ({file}, {officer_id}, 'Blank', '2027-03-09')",
      ]) == "saved"
    }
  })
}

test "the database refuses work that's put down to another tree or person" {
  with_register(() => {
    other_tree = register_tree(add_officer("otto"), "T2")
    expect outcome_of([work(tree_id: other_tree)]) == "work_matches_application"
    expect outcome_of([work(arborist_id: olga_id)]) == "work_matches_application"
    expect outcome_of([work()]) == "saved"
    expect outcome_of([work()]) == "work_application_id_key"
  })
}

test "the database refuses to leave a breach unmarked" {
  with_register(() => {
    for statement in [
      work(percent: 21),
      work(done_on: "2027-02-28"),
      work(done_on: "2028-03-01"),
      work(reported_on: "2028-03-15"),
      work(application_id: pending_id, percent: 10),
    ] {
      expect outcome_of([statement]) == "breach_is_marked"
    }

    expect outcome_of(["update application set withdrawn_on = '2027-03-01'", work()])
      == "breach_is_marked"
    expect outcome_of([work(done_on: "2028-02-29")]) == "saved"
    expect outcome_of([work(application_id: pending_id, percent: 100, breach: "no_consent")])
      == "saved"
  })
}

test "the database refuses an entry that's the officer's own, unmarked or unexplained" {
  with_register(() => {
    for (statement, rule) in [
      (entry(arborist_id: olga_id), "no_self_entry"),
      (
        entry(arborist_id: dee_id, application_id: approved_id, entered_by: dee_id),
        "no_self_entry",
      ),
      (entry(application_id: approved_id), "only_tree_entry_is_nameless"),
      (entry(breach: none), "tree_entry_is_marked"),
      (entry(reason: none), "entry_has_reason"),
      (entry(entered_by: none, reason: none), "emergency_has_deadline"),
    ] {
      expect outcome_of([statement]) == rule
    }

    expect outcome_of([
      entry(),
      entry(arborist_id: dee_id, application_id: approved_id, breach: none),
    ]) == "saved"
  })
}

test "the database refuses an officer's correction of their own work, and keeps any other" {
  with_register(() => {
    expect outcome_of([work(), entry()]) == "saved"
    expect outcome_of([correction(officer_id: dee_id)]) == "no_self_correction"
    expect outcome_of([correction(), correction(percent: 0, work_id: 2)]) == "saved"
    expect outcome_of(["update correction set percent = 1"]) == "correction_is_final"
    expect outcome_of(["delete from correction"]) == "correction_is_kept"
  })
}

test "the database refuses a correction that's after its report, or hides a violation" {
  with_register(() => {
    expect outcome_of([work(), entry(), emergency_due_on("2027-03-05")]) == "saved"
    for (statement, rule) in [
      (correction(done_on: "2028-03-15", breach: "no_consent"), "correction_fits_report"),
      (correction(due_on: "2027-03-08"), "correction_fits_report"),
      (correction(percent: 0, work_id: 3), "correction_fits_report"),
      (correction(due_on: "2027-03-09", work_id: 3), "correction_due_in_7_days"),
      (correction(percent: 21), "corrected_breach_is_marked"),
      (correction(done_on: "2027-02-28"), "corrected_breach_is_marked"),
      (correction(done_on: "2028-03-01"), "corrected_breach_is_marked"),
      (correction(work_id: 2), "corrected_breach_is_marked"),
    ] {
      expect outcome_of([statement]) == rule
    }

    expect outcome_of([correction(due_on: "2027-03-08", work_id: 3)]) == "saved"
  })
}

test "the database and the totals count work once, by its latest correction" {
  // Work 1 is first reported as 20% today, and the consent that's asked for is 10%.
  (figures, cut) = each(
    ([(1, "2027-03-01"), (21, "2027-03-01")], 21),
    ([(0, "2027-03-01"), (21, "2022-03-02")], 21),
    ([(21, "2027-03-01"), (20, "2027-03-01")], 20),
    ([(21, "2027-03-01"), (21, "2022-03-01")], 0),
    ([(21, "2027-03-01"), (0, "2027-03-01")], 0),
  )

  with_register(() => {
    expect outcome_of([work()]) == "saved"
    for (percent, done_on) in figures {
      expect outcome_of([correction(percent, done_on, breach: "no_consent")]) == "saved"
    }

    expect totals_of(admin(), 1) == (cut, 0, 30 - cut)
    expect outcome_of([decision(olga_id, "approved"), consent()])
      == if cut > 20 { "consent_fits_cap_as_corrected" } else { "saved" }
  })
}

test "the database refuses to replace a consent, or to change what it's for" {
  with_register(() => {
    expect outcome_of([
      "delete from consent",
      "insert into consent values ({approved_id}, 1, 20, '2027-03-01', '2037-03-01', '2037-03-15')",
    ]) == "consent_is_kept"
    expect outcome_of([
      """
        with grown as (update application set percent = 90 where id = {approved_id})
        update consent set percent = 90
        """,
    ]) == "application_is_fixed_but_for_handover"

    _ = register_tree(add_officer("otto"), "T2")
    expect outcome_of(["update application set tree_id = 2 where id = {pending_id}"])
      == "application_is_fixed_but_for_handover"
    expect outcome_of([applicant(olga_id, application_id: pending_id)])
      == "application_is_fixed_but_for_handover"
    expect outcome_of(["update application set applicant_id = {olga_id} where id = {pending_id}"])
      == "first_applicant_is_kept"
  })
}

test "the database refuses to undo a revocation" {
  with_register(() => {
    expect revoke_as(add_officer("otto"), approved_id).status() == 204
    expect outcome_of(["update consent set revoked_on = null"]) == "revocation_is_final"
  })
}

test "the database refuses to undo a withdrawal by replacing the application" {
  with_register(() => {
    expect outcome_of([
      "update application set withdrawn_on = '2027-03-01' where id = {approved_id}",
    ]) == "saved"
    expect outcome_of([
      """
        with gone as (delete from application where id = {approved_id} returning *)
        insert into application
        select id, tree_id, applicant_id, percent, description, applied_on from gone
        """,
    ]) == "application_is_kept"
  })
}

test "the database refuses to grow a consent by giving its id to a larger application" {
  with_register(() => {
    expect outcome_of([
      "insert into application values (3, 1, {dee_id}, 90, 'Top it', '2027-03-01')",
      """
        with moved as (update application set id = 99 where id = {approved_id} returning id),
          swapped as (update application set id = {approved_id} where id = 3 and exists (select from moved))
        update consent set percent = 90
        """,
    ]) == "application_is_as_sent"
  })
}

test "the database only changes an applicant along with a true record of the handover" {
  with_register(() => {
    expect outcome_of([applicant(bo_id)]) == "application_is_fixed_but_for_handover"
    expect outcome_of([handover(dee_id, bo_id)]) == "handover_links_applicants"
    expect outcome_of([handover(bo_id, dee_id)]) == "handover_links_applicants"
    expect outcome_of([handover(dee_id, dee_id)]) == "handover_is_to_another"
    expect outcome_of([handover(ann_id, bo_id), applicant(bo_id)]) == "handover_links_applicants"
    expect outcome_of([handover(ann_id, bo_id), applicant(bo_id, first_id: ann_id)])
      == "first_applicant_is_kept"
    expect outcome_of([applicant(dee_id, first_id: ann_id)]) == "first_applicant_is_kept"
    expect outcome_of([handover(dee_id, bo_id), applicant(bo_id)]) == "saved"

    expect outcome_of([handover(dee_id, ann_id), applicant(ann_id)]) == "handover_links_applicants"
    expect outcome_of([handover(bo_id, ann_id), applicant(ann_id, first_id: bo_id)])
      == "first_applicant_is_kept"
    expect outcome_of([handover(bo_id, ann_id), applicant(ann_id)]) == "saved"
    expect outcome_of([applicant(bo_id)]) == "application_is_fixed_but_for_handover"
    expect outcome_of(["update handover set reason = 'Other'"]) == "handover_is_final"
    expect outcome_of(["delete from handover"]) == "handover_is_kept"
  })
}

test "the database refuses a handover to the approver, or one that parts work from its applicant" {
  with_register(() => {
    expect outcome_of([handover(dee_id, olga_id, by: bo_id), applicant(olga_id)])
      == "no_self_approval"
    expect outcome_of([handover(dee_id, bo_id), applicant(bo_id)]) == "saved"
    expect outcome_of([work(arborist_id: dee_id)]) == "work_matches_application"
    expect outcome_of([work(arborist_id: bo_id)]) == "saved"
    expect outcome_of([handover(bo_id, dee_id), applicant(dee_id)]) == "work_matches_application"
  })
}

test "the database refuses an officer's handover to themselves" {
  with_register(() => {
    expect outcome_of([handover(dee_id, bo_id, by: bo_id), applicant(bo_id)])
      == "no_handover_to_self"
  })
}

test "the database refuses an approval by the officer who first applied" {
  with_register(() => {
    expect outcome_of([
      handover(dee_id, bo_id, application_id: pending_id),
      applicant(bo_id, application_id: pending_id),
    ]) == "saved"
    expect outcome_of([decision(dee_id, "approved"), consent()]) == "no_approval_by_holder"
    expect outcome_of([decision(olga_id, "approved"), consent()]) == "saved"
  })
}

test "the database refuses an approval, a handover, an entry or a correction by an earlier holder" {
  with_register(() => {
    expect outcome_of([handover(dee_id, bo_id, by: dee_id), applicant(bo_id)])
      == "no_handover_by_holder"
    for (from_id, to_id) in [(dee_id, bo_id), (bo_id, ann_id)] {
      expect outcome_of([
        handover(from_id, to_id, pending_id),
        applicant(to_id, application_id: pending_id),
      ]) == "saved"
    }

    expect outcome_of([decision(bo_id, "approved"), consent()]) == "no_approval_by_holder"
    for by in [dee_id, bo_id] {
      expect outcome_of([
        handover(ann_id, admin_id, pending_id, by),
        applicant(admin_id, application_id: pending_id),
      ]) == "no_handover_by_holder"
      expect outcome_of([entry(arborist_id: ann_id, application_id: pending_id, entered_by: by)])
        == "no_entry_by_holder"
    }

    expect outcome_of([entry(arborist_id: ann_id, application_id: pending_id)]) == "saved"
    work_id = listed_ids(admin().get("/work"))[0]
    for by in [dee_id, bo_id] {
      expect outcome_of([correction(percent: 0, officer_id: by, work_id: work_id)])
        == "no_correction_by_holder"
    }

    expect outcome_of([correction(percent: 0, work_id: work_id)]) == "saved"
  })
}

test "the database refuses a consent while its tree's work was last corrected by one of its holders" {
  with_register(() => {
    approval = [decision(olga_id, "approved"), consent()]
    expect outcome_of([entry(), correction(percent: 0, officer_id: dee_id)]) == "saved"
    expect outcome_of(approval) == "no_consent_on_own_correction"
    for (from_id, to_id) in [(dee_id, bo_id), (bo_id, ann_id)] {
      expect outcome_of([
        handover(from_id, to_id, pending_id),
        applicant(to_id, application_id: pending_id),
      ]) == "saved"
    }

    for by in [dee_id, bo_id, ann_id] {
      expect outcome_of([correction(percent: 0, officer_id: by)]) == "saved"
      expect outcome_of(approval) == "no_consent_on_own_correction"
    }

    expect outcome_of([correction(percent: 0)]) == "saved" and outcome_of(approval) == "saved"
  })
}
