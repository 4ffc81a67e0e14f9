// A town's register of consents to prune protected trees. Any number of copies can share the
// database. database.stet has the tables, and access.stet says who may do what. NOTES.md lists the
// rules that must always hold, and README.md says what keeps each.

import cores
import keys
import settings
import system
import time { Date }
import server/config
import server/db { Db }
import server/http
import ./access
import ./accounts
import ./applications { Application }
import ./calendar
import ./cap { Consent, Cut, most_in_window, place }
import ./consents { Verdict, keeps_to }
import ./corrections
import ./database
import ./decisions
import ./emergencies
import ./entries
import ./evidence
import ./figures { Revision, Work }
import ./handovers
import ./history
import ./impartiality
import ./ledger
import ./policy
import ./reports
import ./sites
import ./standings
import ./trees
import ./violations
import ./work

// The claims in this file hold for every route, including any that's added later. Each of the
// ledger's writers has one `inside db.change`, which looks back over the transaction. It says which
// reads the write has to follow, and what has to be true of their answers.

// ## Who may write

// Nothing else writes to the database. Of these, only the ledger can write consents, handovers,
// work, corrections, evidence or its reviews (package.stet), so add a new writer here only if it
// leaves those alone.
claim never uses Db.write except [
  accounts.add_account,
  accounts.set_roles,
  accounts.replace_token,
  sites.add_site,
  trees.add_tree,
  policy.set_policy,
  applications.apply,
  applications.withdraw,
  decisions.decide,
  ledger.add_consent,
  ledger.revoke_consent,
  ledger.add_handover,
  ledger.add_report,
  ledger.add_emergency,
  ledger.enter_on_application,
  ledger.enter_on_tree,
  ledger.add_correction,
  ledger.add_evidence,
  ledger.add_acceptance,
  ledger.add_rejection,
]

// That lets off all that those functions call, so a new writer in the ledger could hide behind one.
// These keep each table to the writers that the claims below are about.
claim never uses access.consents_to_change except [ledger.add_consent, ledger.revoke_consent]
claim never uses access.applications_to_hand_over except [ledger.add_handover]
claim never uses access.handovers_to_add except [ledger.add_handover]
claim never uses access.work_to_add except [ledger.add_report, ledger.add_emergency]
claim never uses access.work_to_enter except [ledger.enter_on_application, ledger.enter_on_tree]
claim never uses access.corrections_to_add except [ledger.add_correction]
claim never uses access.evidence_to_add except [ledger.add_evidence]
claim never uses access.acceptances_to_add except [ledger.add_acceptance]
claim never uses access.rejections_to_add except [ledger.add_rejection]

// ## An officer's own application

// An application that an officer has held is their own for good.
spec fn has_never_held(officer_id: Int, application_id: Int) -> Bool {
  last impartiality.holders_of(_, _, asked) returned holders
    and asked == application_id
    and not holders.has(officer_id)
}

// ## Consents

claim before ledger.add_consent(officer, _, application, consent) inside db.change {
  is_what_was_asked(application, consent)
    and application.applicant_id != officer.id
    and has_never_held(officer.id, application.id)
    and fits_cap_from_today(application.tree_id, consent)
    and rests_on_no_holders_correction(application)
}

// The application is pending, and the consent is for its percentage.
spec fn is_what_was_asked(application: Application, consent: Consent) -> Bool {
  last applications.find returned found
    and found == application
    and found.status == :pending
    and consent.percent == found.percent
}

// It starts today, and no window from then on can go over the cap, given that tree's history and
// the policy in force.
spec fn fits_cap_from_today(tree_id: Int, consent: Consent) -> Bool {
  last history.of_tree(_, asked) returned so_far
    and asked == tree_id
    and last policy.in_force returned in_force
    and last calendar.today returned today
    and consent.first_day == today
    and every end: Date {
      if place(end) >= place(today) {
        most_in_window(so_far, in_force.window_years, end, today) + consent.percent
          <= in_force.cap_percent
      }
    }
}

// No work on the application's tree was last corrected by someone who has held it.
spec fn rests_on_no_holders_correction(application: Application) -> Bool {
  last impartiality.corrected_work(_, _, tree_id) returned corrected
    and tree_id == application.tree_id
    and last impartiality.holders_of(_, _, asked) returned holders
    and asked == application.id
    and every one in corrected { not holders.has(one.officer_id) }
}

// Nothing has been added to the tree's history since it was read, so a route that approves several
// applications at once can't give the same room to two of them. This stands apart because it looks
// back over one approval, and not the whole transaction.
claim before ledger.add_consent(_, _, _, _) inside decisions.grant_consent {
  history.of_tree called
    and impartiality.corrected_work called
    and not ledger.add_consent called
    and not ledger.add_report called
    and not ledger.add_emergency called
    and not ledger.enter_on_application called
    and not ledger.enter_on_tree called
    and not ledger.add_correction called
}

// A revocation only shortens the consent that's stored, and leaves it no day after today.
claim before ledger.revoke_consent(_, _, id, shortened, _, _) inside db.change {
  last history.unused_consent(_, asked) returned some(stored)
    and asked == id
    and last calendar.today returned today
    and shortened.last_day <= stored.last_day
    and shortened.last_day <= today
    and shortened.report_by <= stored.report_by
}

// ## Handovers

// A handover is dated today. The officer who makes it has never held the application, and doesn't
// get it.
claim before ledger.add_handover(officer, _, application, to_id, handed_on, _) inside db.change {
  is_open_to(application, to_id)
    and was_not_approved_by(application.id, to_id)
    and has_never_held(officer.id, application.id)
    and to_id != officer.id
    and last calendar.today returned today
    and handed_on == today
}

// The application is pending or approved, and the account is another arborist's.
spec fn is_open_to(application: Application, to_id: Int) -> Bool {
  last applications.find returned found
    and found == application
    and found.status is :pending | :approved
    and found.applicant_id != to_id
    and last accounts.find(_, asked) returned recipient
    and asked == to_id
    and recipient.roles.has(:arborist)
}

// No officer comes to hold a consent that they gave.
spec fn was_not_approved_by(application_id: Int, account_id: Int) -> Bool {
  last impartiality.approver(_, asked) returned approver
    and asked == application_id
    and approver != some(account_id)
}

// ## Reports, entries and emergencies

// Work on an application is saved without a breach exactly when it kept to the stored consent, both
// as of today and as of the tree's latest approval, which may have given a lapsed consent's room
// away. The later of those days is saved with it.
spec fn is_judged_today(
  application: Application,
  cut: Cut,
  reported_on: Date,
  verdict: Verdict,
) -> Bool {
  last applications.find returned found
    and found == application
    and last history.unused_consent(_, id) returned consent
    and id == application.id
    and last history.last_approval_day(_, tree_id) returned approved_on
    and tree_id == application.tree_id
    and last calendar.today returned today
    and reported_on == today
    and cut.done_on <= today
    and verdict.judged_on == max(today, approved_on else today)
    and (verdict.breach is none)
      == (keeps_to(consent, cut, today) and keeps_to(consent, cut, approved_on else today))
}

claim before ledger.add_report(_, _, application, cut, reported_on, verdict) inside db.change {
  is_judged_today(application, cut, reported_on, verdict)
}

// An officer's entry is judged like a report, and is never of their own work.
claim before ledger.enter_on_application(
  officer, _, application, cut, reported_on, verdict, _,
) inside db.change {
  is_judged_today(application, cut, reported_on, verdict)
    and application.applicant_id != officer.id
    and has_never_held(officer.id, application.id)
}

claim before ledger.enter_on_tree(
  officer, _, _, arborist_id, cut, reported_on, _,
) inside db.change {
  last calendar.today returned today
    and reported_on == today
    and cut.done_on <= today
    and arborist_id != some(officer.id)
}

// An emergency's evidence is due 7 days after the work, which can't be dated in the future.
claim before ledger.add_emergency(_, _, _, cut, reported_on, due_on, _) inside db.change {
  last calendar.today returned today
    and reported_on == today
    and cut.done_on <= today
    and due_on.day_number() == cut.done_on.day_number() + 7
}

// ## Corrections

// A correction is dated today, is of someone else's work, and never dates that after its report.
claim before ledger.add_correction(
  officer, _, work_id, revision, corrected_on, _,
) inside db.change {
  last figures.find(_, _, asked) returned found
    and asked == work_id
    and found.arborist_id != some(officer.id)
    and (if found.application_id is some(id) { has_never_held(officer.id, id) })
    and revision.done_on <= found.reported_on
    and has_new_deadline(found, revision)
    and is_judged_as_at_first(work_id, found, revision)
    and last calendar.today returned today
    and corrected_on == today
}

// An emergency, and nothing else, gets a deadline, which is 7 days after the corrected day.
spec fn has_new_deadline(found: Work, revision: Revision) -> Bool {
  match revision.evidence_due_on {
    some(due_on) =>
      found.evidence_due_on is not none and due_on.day_number() == revision.done_on.day_number() + 7
    none => found.evidence_due_on is none
  }
}

// An emergency or cancelled work is no breach. Other work is saved without one exactly when its new
// figures kept to its consent, as of the day that its first report was judged.
spec fn is_judged_as_at_first(work_id: Int, found: Work, revision: Revision) -> Bool {
  if found.evidence_due_on is not none or revision.percent == 0 {
    revision.breach is none
  } else {
    last history.used_consent(_, asked) returned consent
      and asked == work_id
      and last history.judged_on(_, judged) returned judged_on
      and judged == work_id
      and (revision.breach is none) == keeps_to(
        consent,
        Cut { percent: revision.percent, done_on: revision.done_on },
        max(found.reported_on, judged_on),
      )
  }
}

// ## Evidence and its reviews

// A file is never backdated, and names its sender exactly when that isn't the work's arborist.
claim before ledger.add_evidence(
  sender, _, work_id, submitted_on, submitted_by, _, _,
) inside db.change {
  last calendar.today returned today
    and submitted_on == today
    and last figures.find(_, _, asked) returned found
    and asked == work_id
    and match submitted_by {
      some(id) => id == sender.id and found.arborist_id != some(id)
      none => found.arborist_id == some(sender.id)
    }
}

// An acceptance is of a file that nobody had reviewed, and that isn't for the officer's own work.
claim before ledger.add_acceptance(officer, _, evidence_id, _, _) inside db.change {
  last evidence.find_review(_, _, asked) returned review
    and asked == evidence_id
    and review.arborist_id != some(officer.id)
    and review.status == :unreviewed
}

// A file is rejected once. An officer who's an arborist only overrules another's acceptance if the
// work is their own.
claim before ledger.add_rejection(officer, _, evidence_id, _, _) inside db.change {
  last evidence.find_review(_, _, asked) returned review
    and asked == evidence_id
    and review.status != :rejected
    and if officer.is_arborist and review.arborist_id != some(officer.id) {
      review.accepted_by is none or review.accepted_by == some(officer.id)
    }
}

// ## The server

fn add_routes(edit router: http.Router<access.Bearer>) {
  accounts.add_routes(edit router)
  sites.add_routes(edit router)
  trees.add_routes(edit router)
  policy.add_routes(edit router)
  applications.add_routes(edit router)
  decisions.add_routes(edit router)
  handovers.add_routes(edit router)
  reports.add_routes(edit router)
  emergencies.add_routes(edit router)
  entries.add_routes(edit router)
  work.add_routes(edit router)
  corrections.add_routes(edit router)
  violations.add_routes(edit router)
  evidence.add_routes(edit router)
  standings.add_routes(edit router)
  router.health("/healthz", () => true)
}

// HOSTS lists the names that the server answers to, and DATABASE_URL names the database.
fn main() {
  system.private_file_modes()  // so that this machine's other users can't read what it saves
  host = settings.host("HOST") else "127.0.0.1"
  port = settings.port("PORT") else 8080
  admin_token = Keys.get("ADMIN_TOKEN") else fail config.invalid("ADMIN_TOKEN", "it isn't set")
  if not keys.has_min_size(admin_token, 16) {
    fail config.invalid("ADMIN_TOKEN", "it's under 16 bytes, so it could be guessed")
  }

  town_zone = calendar.zone_from_settings()
  http_config = http.Config { max_body: 65_536 }

  // Check the settings first, since a migration can't be undone.
  http_config.validate(host)

  // Transactions behave as if they ran one at a time, across all copies of the server. So what a
  // handler has checked is still true when it commits.
  var opened = db.open_from_settings(db.all_serializable())
  opened.migrate<database.Migrations>()

  // Up to four cores serve requests. They share what's created above, and the database's
  // connections. Each has its own copy of anything that's created inside this call.
  cores.each(config.core_count(port), _ => {
    with Db = opened, settings.Given = settings.give(town_zone) {
      http.serve(
        host,
        port,
        http_config,
        request => access.sign_in(request, admin_token),
        http.json_errors,
        add_routes,
      )
    }
  })
}
