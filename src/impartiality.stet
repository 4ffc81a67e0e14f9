// What is an officer's own, and what they therefore can't do. An application is their own for good
// once they have held it, and work is if it's in their name or on such an application.
import error
import sql { Row }
import server/db { Tx }
import ./access { Officer }
import ./applications { Application }
import ./figures

// `holders` has the name on the record too, if it's an application's. That's tested again here so
// that the proofs about it needn't trust the query.
fn is_own(officer: Officer, in_name_of: Int?, holders: [Int]) -> Bool {
  in_name_of == some(officer.id) or holders.has(officer.id)
}

// ## Refusals

pub fn check_may_approve(officer: Officer, application: Application, holders: [Int]) {
  claim if officer.id == application.applicant_id { fails }

  if is_own(officer, application.applicant_id, holders) {
    fail error.forbidden("You can't approve your own application.", code: "own_application")
  }
}

// The room for the application may only be there because of such a correction.
pub fn check_no_holder_corrected(officer: Officer, edit tx: Tx, tree_id: Int, holders: [Int]) {
  corrected = corrected_work(officer, edit tx, tree_id)
  if corrected.first_where(one => holders.has(one.officer_id)) is some(own) {
    fail error.conflict(
      "Work {own.work_id} was last corrected by someone who has held this application.",
      code: "own_correction",
    )
  }
}

pub fn check_may_hand_over(officer: Officer, edit tx: Tx, application: Application, to_id: Int) {
  if is_own(officer, application.applicant_id, holders_of(officer, edit tx, application.id)) {
    fail error.forbidden("You can't hand over your own application.", code: "own_application")
  }

  if to_id == officer.id {
    fail error.forbidden("You can't hand an application to yourself.", code: "own_application")
  }
}

// If it went to its approver, they'd have approved their own application.
pub fn check_may_receive(edit tx: Tx, application_id: Int, to_id: Int) {
  if approver(edit tx, application_id) == some(to_id) {
    fail error.conflict("It can't go to the officer who approved it.", code: "own_approval")
  }
}

pub fn check_may_enter_or_correct(
  officer: Officer,
  edit tx: Tx,
  arborist_id: Int?,
  application_id: Int?,
) {
  holders = if application_id is some(id) { holders_of(officer, edit tx, id) } else { [] }
  if is_own(officer, arborist_id, holders) {
    fail error.forbidden("You can't enter or correct your own work.", code: "own_work")
  }
}

// Only an emergency has evidence, and it has no application.
pub fn check_may_accept(officer: Officer, arborist_id: Int?) {
  if is_own(officer, arborist_id, holders: []) {
    fail error.forbidden("You can't accept evidence of your own work.", code: "own_work")
  }
}

// ## Who did what

// Returns everyone who has held the application, including its applicant. This isn't part of an
// Application, since an applicant mustn't learn it.
pub fn holders_of(officer: Officer, edit tx: Tx, application_id: Int) -> List<Int> {
  official = officer.as_official()
  tx.all<Int>("""
    select applicant_id from {access.applications_for_official(official)} where id = {application_id}
    union
    select from_id from {access.handovers_for_official(official)} where application_id = {application_id}
    """)
}

fn approver(edit tx: Tx, application_id: Int) -> Int? {
  tx.one<Int>("""
    select officer_id from {access.decisions()}
    where application_id = {application_id} and outcome = 'approved'
    """)
}

pub data Corrected { work_id: Int, officer_id: Int }
pub Corrected is Row

// Returns who last corrected each piece of the tree's work, in the order of its ids. That includes
// work that's cancelled or has aged out.
fn corrected_work(officer: Officer, edit tx: Tx, tree_id: Int) -> List<Corrected> {
  tx.all<Corrected>("""
    select id as work_id, corrected_by as officer_id
    from {figures.latest(access.work_for_officer(officer))} work
    where tree_id = {tree_id} and corrected_by is not null order by id
    """)
}
