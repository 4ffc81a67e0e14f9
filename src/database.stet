// The tables, and the rules that the database itself keeps, whoever writes to it. Every statement
// in the program is checked against them. The steps below are in the order that they ran, so this
// list says what they add up to. Keep it true when you add one.
//
// ## What holds today
// Each line names the rules or constraints that keep it. Most keys and simple checks are left out.
//
// Accounts, sites, trees and policies have no rules. The latest policy is in force.
//
// An application only changes by being withdrawn or handed over.
// - It stays as it was sent: application_is_kept, application_is_as_sent and
//   application_is_fixed_but_for_handover.
// - Who first applied never changes: first_applicant_is_kept.
// - Once it's withdrawn, nothing changes it: withdrawal_is_final.
//
// A handover never changes: handover_is_final and handover_is_kept.
// - It leads from the last applicant to the new one: handover_links_applicants and
//   handover_is_to_another.
// - Its officer has never held the application, and doesn't get it: no_handover_by_holder and
//   no_handover_to_self.
//
// A decision never changes: decision_is_final and decision_is_kept.
// - It has a consent exactly when it's an approval: consent_means_approval and
//   consent_has_decision.
// - Its approver hadn't held the application, and never does: no_approval_by_holder and
//   no_self_approval.
//
// A consent never grows: consent_only_shrinks, consent_is_kept and revocation_is_final.
// - It fits the cap as of its first day, by work's latest figures: consent_fits_cap_as_corrected.
// - When it's given, no work on its tree was last corrected by one of the application's holders:
//   no_consent_on_own_correction.
//
// A row of work has the first report, and never changes: work_is_final and work_is_kept.
// - On an application, it's saved once, on that tree and in the applicant's name, so the applicant
//   can't change afterwards: work_application_id_key and work_matches_application.
// - It's marked if it broke its consent: breach_is_marked.
// - An emergency has a danger, and a deadline on the 7th day: emergency_has_deadline and
//   evidence_due_in_7_days.
// - An entry has a reason, and isn't its officer's own: entry_has_reason, no_self_entry and
//   no_entry_by_holder.
// - An entry on a tree is `no_consent`, and only that may be by nobody known: tree_entry_is_marked
//   and only_tree_entry_is_nameless.
//
// A correction never changes: correction_is_final and correction_is_kept.
// - It isn't of its officer's own work: no_self_correction and no_correction_by_holder.
// - It doesn't date work after its report, and gives an emergency its new deadline:
//   correction_fits_report and correction_due_in_7_days.
// - It's marked if it breaks the consent: corrected_breach_is_marked.
//
// Evidence and its reviews never change: evidence_is_final, evidence_is_kept, acceptance_is_final,
// acceptance_is_kept, rejection_is_final and rejection_is_kept.
// - A file is accepted at most once, and not by whoever did the work: no_self_acceptance.
// - An arborist doesn't reject one that another officer accepted, unless they did the work:
//   no_overruling_by_competitor.
import server/db
import server/db_rules
import server/idempotency_sql

pub type Migrations {}

// At startup the server runs any of these that it hasn't run before. To change a table, add a step
// at the end, and never edit one that has run. The lists have names so that upgrades.tests can
// start from an older database.
pub Migrations is db.Schema {
  steps = first_steps + acceptance_steps + correction_steps + handover_steps + officer_steps
}

// ## The first tables

pub const first_steps: List<db.Step> = [
  // Another app has another id, so neither starts on the other's database.
  db.app_id("8631b05f461e7c3a"),
  idempotency_sql.create_table,
  db.step(
    "create_account",
    """
      create table account (
        id bigserial primary key,
        name text not null,
        roles text[] not null,
        token_hash bytea unique);
      insert into account (name, roles) values ('Administrator', array['administrator'])
      """,
  ),
  db.step(
    "create_site_and_tree",
    """
      create table site (
        id bigserial primary key,
        name text not null,
        address text not null);
      create table tree (
        id bigserial primary key,
        site_id bigint not null references site,
        tag text not null unique,
        species text not null);
      create index tree_by_site on tree (site_id, id)
      """,
  ),
  // The latest row is in force. The earlier ones stay, to show what applied to past decisions.
  db.step(
    "create_policy",
    """
      create table policy (
        id bigserial primary key,
        cap_percent integer not null check (cap_percent between 0 and 100),
        window_years integer not null check (window_years between 1 and 100),
        set_at timestamptz not null default now());
      insert into policy (cap_percent, window_years) values (30, 5)
      """,
  ),
  db.step(
    "create_application",
    """
      create table application (
        id bigserial primary key,
        tree_id bigint not null references tree,
        applicant_id bigint not null references account,
        percent integer not null check (percent between 1 and 100),
        description text not null,
        applied_on date not null);
      create index application_by_tree on application (tree_id, id);
      create index application_by_applicant on application (applicant_id, id)
      """,
  ),
  db.step(
    "create_decision_and_consent",
    """
      create table decision (
        application_id bigint primary key references application,
        officer_id bigint not null references account,
        outcome text not null check (outcome in ('approved', 'refused')),
        reason text not null,
        decided_on date not null);
      alter table application add unique (id, tree_id, percent);
      create table consent (
        application_id bigint primary key constraint consent_has_decision references decision,
        tree_id bigint not null,
        percent integer not null,
        first_day date not null,
        last_day date not null,
        report_by date not null check (report_by >= last_day),
        foreign key (application_id, tree_id, percent)
          references application (id, tree_id, percent));
      create index consent_by_tree on consent (tree_id)
      """,
  ),
  db_rules.always(
    "consent_means_approval",
    "decision",
    """
      (outcome = 'approved')
        = exists (select 1 from consent where consent.application_id = decision.application_id)
      """,
  ),
  // This covers the present applicant, so it also refuses a handover to the approver.
  db_rules.always(
    "no_self_approval",
    "decision",
    """
      outcome = 'refused' or officer_id <>
        (select applicant_id from application where application.id = decision.application_id)
      """,
  ),
  db_rules.on_update("decision_is_final", "decision", "false"),
  db_rules.on_delete("decision_is_kept", "decision", "false"),
  db.step(
    "create_work",
    """
      create table work (
        id bigserial primary key,
        tree_id bigint not null references tree,
        arborist_id bigint not null references account,
        application_id bigint not null unique references application,
        percent integer not null check (percent between 1 and 100),
        done_on date not null,
        reported_on date not null check (reported_on >= done_on),
        breach text check (breach in ('no_consent', 'over_consent', 'reported_late')));
      create index work_by_tree on work (tree_id, done_on);
      create index work_by_arborist on work (arborist_id, id)
      """,
  ),
  db_rules.on_update("work_is_final", "work", "false"),
  db_rules.on_delete("work_is_kept", "work", "false"),
  db.step(
    "add_withdrawal_and_revocation",
    """
      alter table application add withdrawn_on date;
      alter table consent
        add revoked_by bigint references account,
        add revoked_on date,
        add revocation_reason text
      """,
  ),
  // Undoing a withdrawal, or lengthening a consent, would take back room that may have been given
  // to another.
  db_rules.on_update("withdrawal_is_final", "application", "old.withdrawn_on is null"),
  db_rules.on_update(
    "consent_only_shrinks",
    "consent",
    """
      new.application_id = old.application_id and new.first_day = old.first_day
        and new.last_day <= old.last_day and new.report_by <= old.report_by
      """,
  ),
  dropped_consent_fits_cap,
  // add_entered_work replaces this constraint with another of the same name.
  db.step(
    "add_emergency_work",
    """
      alter table work
        alter application_id drop not null,
        add danger text,
        add evidence_due_on date,
        add constraint emergency_has_deadline check (
          (application_id is null) = (evidence_due_on is not null)
            and (application_id is null) = (danger is not null))
      """,
  ),
  db.step(
    "create_evidence",
    """
      create table evidence (
        id bigserial primary key,
        work_id bigint not null references work,
        kind text not null check (kind in ('jpeg', 'png', 'pdf')),
        content bytea not null,
        submitted_on date not null);
      create index evidence_by_work on evidence (work_id, id);
      create table rejection (
        evidence_id bigint primary key references evidence,
        officer_id bigint not null references account,
        reason text not null,
        rejected_on date not null)
      """,
  ),
  db_rules.on_update("evidence_is_final", "evidence", "false"),
  db_rules.on_delete("evidence_is_kept", "evidence", "false"),
  db_rules.on_update("rejection_is_final", "rejection", "false"),
  db_rules.on_delete("rejection_is_kept", "rejection", "false"),
  // A deadline that's put off would keep its work off the list of violations.
  db.step(
    "add_deadline_check",
    """
      alter table work add constraint evidence_due_in_7_days
        check (evidence_due_on = done_on + 7) not valid
      """,
  ).ignorable(),
  db.step("validate_deadline_check", "alter table work validate constraint evidence_due_in_7_days")
    .ignorable(),
  // Work on an application counts against that application's tree, and under its applicant's
  // name.
  db.step(
    "index_application_parties",
    """
      create unique index concurrently if not exists application_parties
        on application (id, tree_id, applicant_id)
      """,
  ),
  db.step(
    "add_work_matches_application",
    """
      alter table work add constraint work_matches_application
        foreign key (application_id, tree_id, arborist_id)
        references application (id, tree_id, applicant_id) not valid
      """,
  ).ignorable(),
  db.step(
    "validate_work_matches_application",
    "alter table work validate constraint work_matches_application",
  ).ignorable(),
  // Any work may be recorded. This only refuses to leave a breach unmarked.
  db_rules.on_insert(
    "breach_is_marked",
    "work",
    """
      new.application_id is null or new.breach is not null or exists (
        select 1 from consent join application on application.id = consent.application_id
        where consent.application_id = new.application_id
          and application.withdrawn_on is null
          and new.percent <= consent.percent
          and new.done_on between consent.first_day and consent.last_day
          and new.reported_on <= consent.report_by)
      """,
  ).ignorable(),
  // Without this, a consent could grow by being replaced.
  db_rules.on_delete("consent_is_kept", "consent", "false").ignorable(),
  dropped_application_is_fixed,
  db_rules.on_update("revocation_is_final", "consent", "old.revoked_on is null").ignorable(),
  // A consent's percentage and its withdrawal are both held by its application's row. A foreign
  // key doesn't mind if one statement puts another row under that id, so these two refuse it.
  db_rules.on_delete("application_is_kept", "application", "false").ignorable(),
  db_rules.on_update(
    "application_is_as_sent",
    "application",
    """
      new.id = old.id and new.description = old.description and new.applied_on = old.applied_on
      """,
  ).ignorable(),
]

// ## Acceptances

pub const acceptance_steps: List<db.Step> = [
  db.step(
    "create_acceptance",
    """
      create table acceptance (
        evidence_id bigint primary key references evidence,
        officer_id bigint not null references account,
        reason text not null,
        accepted_on date not null)
      """,
  ).ignorable(),
  // Evidence and work never change, so this only has to be checked once.
  db_rules.on_insert(
    "no_self_acceptance",
    "acceptance",
    """
      new.officer_id <> (
        select work.arborist_id from evidence join work on work.id = evidence.work_id
        where evidence.id = new.evidence_id)
      """,
  ).ignorable(),
  db_rules.on_update("acceptance_is_final", "acceptance", "false").ignorable(),
  db_rules.on_delete("acceptance_is_kept", "acceptance", "false").ignorable(),
  // An older build would show arborists who else pruned a tree, so it must not start.
  db.step("hide_other_pruners", "select 1 as hide_other_pruners").block_rollback(),
]

// ## Entries and corrections

pub const correction_steps: List<db.Step> = [
  // An older build can't read work by nobody known, so it must not start.
  db.step(
    "add_entered_work",
    """
      alter table work
        alter arborist_id drop not null,
        add entered_by bigint,
        add entry_reason text,
        add constraint work_entered_by_account
          foreign key (entered_by) references account not valid,
        drop constraint emergency_has_deadline,
        add constraint emergency_has_deadline check (
          (danger is null) = (evidence_due_on is null)
            and (danger is not null) = (application_id is null and entered_by is null)) not valid,
        add constraint entry_has_reason check (
          (entered_by is null) = (entry_reason is null)) not valid,
        add constraint no_self_entry check (entered_by <> arborist_id) not valid,
        add constraint only_tree_entry_is_nameless check (
          arborist_id is not null or (application_id is null and danger is null)) not valid,
        add constraint tree_entry_is_marked check (
          application_id is not null or danger is not null
            or breach is not distinct from 'no_consent') not valid
      """,
  ).block_rollback(),
  db.step(
    "validate_entered_work",
    """
      alter table work
        validate constraint work_entered_by_account,
        validate constraint emergency_has_deadline,
        validate constraint entry_has_reason,
        validate constraint no_self_entry,
        validate constraint only_tree_entry_is_nameless,
        validate constraint tree_entry_is_marked
      """,
  ).ignorable(),
  // A work's row stays as it was first sent, and its correction with the highest id is in force.
  // An older build would count the first figures, so it must not start.
  db.step(
    "create_correction",
    """
      create table correction (
        id bigserial primary key,
        work_id bigint not null references work,
        percent integer not null check (percent between 0 and 100),
        done_on date not null,
        breach text check (breach in ('no_consent', 'over_consent', 'reported_late')),
        evidence_due_on date constraint correction_due_in_7_days
          check (evidence_due_on = done_on + 7),
        officer_id bigint not null references account,
        reason text not null,
        corrected_on date not null);
      create index correction_by_work on correction (work_id, id)
      """,
  ).block_rollback(),
  db_rules.on_update("correction_is_final", "correction", "false").ignorable(),
  db_rules.on_delete("correction_is_kept", "correction", "false").ignorable(),
  db_rules.on_insert(
    "no_self_correction",
    "correction",
    "not exists (select 1 from work where work.id = new.work_id and work.arborist_id = new.officer_id)",
  ).ignorable(),
  db_rules.on_insert(
    "correction_fits_report",
    "correction",
    """
      exists (
        select 1 from work where work.id = new.work_id
          and new.done_on <= work.reported_on
          and (new.evidence_due_on is null) = (work.evidence_due_on is null))
      """,
  ).ignorable(),
  db_rules.on_insert(
    "corrected_breach_is_marked",
    "correction",
    """
      new.percent = 0 or new.evidence_due_on is not null or new.breach is not null or exists (
        select 1 from work
          join consent on consent.application_id = work.application_id
          join application on application.id = work.application_id
        where work.id = new.work_id
          and application.withdrawn_on is null
          and new.percent <= consent.percent
          and new.done_on between consent.first_day and consent.last_day
          and work.reported_on <= consent.report_by)
      """,
  ).ignorable(),
  // This repeats cap.stet on purpose. The proof there only covers the history that it's given,
  // and this reads the rows themselves. It isn't an `always` rule, since an emergency or a lower
  // cap may take a tree over.
  db_rules.on_insert(
    "consent_fits_cap_as_corrected",
    "consent",
    """
      (select coalesce(sum(coalesce(correction.percent, work.percent)), 0)
        from work left join correction on correction.work_id = work.id
        where work.tree_id = new.tree_id
          and not exists (
            select 1 from correction later where later.work_id = work.id and later.id > correction.id)
          and coalesce(correction.done_on, work.done_on) > new.first_day - make_interval(years =>
            (select window_years from policy order by id desc limit 1)))
      + (select coalesce(sum(other.percent), 0) from consent other
          join application on application.id = other.application_id
        where other.tree_id = new.tree_id
          and other.report_by >= new.first_day
          and application.withdrawn_on is null
          and not exists (select 1 from work where work.application_id = other.application_id))
      <= (select cap_percent from policy order by id desc limit 1)
      """,
  ).ignorable(),
  db_rules.drop("consent_fits_cap").ignorable(),
  // The day as of which work on an application was judged. It's null for work that's older.
  db.step("add_judged_on", "alter table work add judged_on date").ignorable(),
]

// ## Handovers

pub const handover_steps: List<db.Step> = [
  // A handover changes `applicant_id`, so all that goes by the applicant follows it. The first
  // one fills in `first_applicant_id`, which is null until then, for handover_links_applicants.
  db.step("add_first_applicant", "alter table application add first_applicant_id bigint")
    .ignorable(),
  db.step(
    "create_handover",
    """
      create table handover (
        id bigserial primary key,
        application_id bigint not null references application,
        from_id bigint not null references account,
        to_id bigint not null references account,
        officer_id bigint not null references account,
        reason text not null,
        handed_on date not null,
        constraint handover_is_to_another check (to_id <> from_id));
      create index handover_by_application on handover (application_id, id)
      """,
  ).ignorable(),
  db_rules.on_update("handover_is_final", "handover", "false").ignorable(),
  db_rules.on_delete("handover_is_kept", "handover", "false").ignorable(),
  // Each handover leads from the last applicant to the present one.
  db_rules.on_insert(
    "handover_links_applicants",
    "handover",
    """
      exists (
        select 1 from application where application.id = new.application_id
          and application.applicant_id = new.to_id
          and new.from_id = coalesce(
            (select other.to_id from handover other
              where other.application_id = new.application_id and other.id <> new.id
              order by other.id desc limit 1),
            application.first_applicant_id))
      """,
  ).ignorable(),
  db_rules.on_update(
    "first_applicant_is_kept",
    "application",
    """
      new.first_applicant_id is not distinct from
        coalesce(old.first_applicant_id, nullif(old.applicant_id, new.applicant_id))
      """,
  ).ignorable(),
  // Without this, a consent could grow along with its application.
  db_rules.on_update(
    "application_is_fixed_but_for_handover",
    "application",
    """
      new.tree_id = old.tree_id and new.percent = old.percent
        and (new.applicant_id = old.applicant_id or new.applicant_id = (
          select to_id from handover where handover.application_id = new.id
          order by handover.id desc limit 1))
      """,
  ).ignorable(),
  db_rules.drop("application_is_fixed").ignorable(),
  dropped_no_approval_by_first_applicant,
]

// ## What officers can and can't do

pub const officer_steps: List<db.Step> = [
  // Each earlier holder of an application is a handover's `from_id`, and the no_self rules cover
  // the present one. These aren't `always` rules, since what was saved before them stands.
  db_rules.on_insert(
    "no_approval_by_holder",
    "decision",
    """
      new.outcome = 'refused' or not exists (
        select 1 from handover where handover.application_id = new.application_id
          and handover.from_id = new.officer_id)
      """,
  ).ignorable(),
  db_rules.drop("no_approval_by_first_applicant").ignorable(),
  // The subquery sees the new row too.
  db_rules.on_insert(
    "no_handover_by_holder",
    "handover",
    """
      not exists (
        select 1 from handover other where other.application_id = new.application_id
          and other.from_id = new.officer_id)
      """,
  ).ignorable(),
  db_rules.on_insert(
    "no_entry_by_holder",
    "work",
    """
      not exists (
        select 1 from handover where handover.application_id = new.application_id
          and handover.from_id = new.entered_by)
      """,
  ).ignorable(),
  db_rules.on_insert(
    "no_correction_by_holder",
    "correction",
    """
      not exists (
        select 1 from work join handover on handover.application_id = work.application_id
        where work.id = new.work_id and handover.from_id = new.officer_id)
      """,
  ).ignorable(),
  // This is checked at the commit, so it also sees a correction that has overtaken the approval.
  db_rules.on_insert(
    "no_consent_on_own_correction",
    "consent",
    """
      not exists (
        select 1 from work join correction on correction.work_id = work.id
        where work.tree_id = new.tree_id
          and not exists (
            select 1 from correction later where later.work_id = work.id and later.id > correction.id)
          and (exists (
              select 1 from application where application.id = new.application_id
                and application.applicant_id = correction.officer_id)
            or exists (
              select 1 from handover where handover.application_id = new.application_id
                and handover.from_id = correction.officer_id)))
      """,
  ).ignorable(),
  db_rules.on_insert("no_handover_to_self", "handover", "new.to_id <> new.officer_id").ignorable(),
  // This goes by the officer's roles when the file is rejected.
  db_rules.on_insert(
    "no_overruling_by_competitor",
    "rejection",
    """
      not exists (
        select 1 from account where account.id = new.officer_id and 'arborist' = any(account.roles))
      or not exists (
        select 1 from acceptance
          join evidence on evidence.id = acceptance.evidence_id
          join work on work.id = evidence.work_id
        where acceptance.evidence_id = new.evidence_id
          and acceptance.officer_id <> new.officer_id and work.arborist_id <> new.officer_id)
      """,
  ).ignorable(),
  // It's null for a file from the work's own arborist, as all the older ones are.
  db.step("add_submitted_by", "alter table evidence add submitted_by bigint references account")
    .ignorable(),
]

// ## Rules that no longer hold
// A later step drops each of these. They're only here because their steps have run.

// It went by first figures. consent_fits_cap_as_corrected has taken its place.
const dropped_consent_fits_cap = db_rules.on_insert(
  "consent_fits_cap",
  "consent",
  """
    (select coalesce(sum(percent), 0) from work
      where work.tree_id = new.tree_id
        and work.done_on > new.first_day - make_interval(years =>
          (select window_years from policy order by id desc limit 1)))
    + (select coalesce(sum(other.percent), 0) from consent other
        join application on application.id = other.application_id
      where other.tree_id = new.tree_id
        and other.report_by >= new.first_day
        and application.withdrawn_on is null
        and not exists (select 1 from work where work.application_id = other.application_id))
    <= (select cap_percent from policy order by id desc limit 1)
    """,
)

// It let nothing change the applicant. application_is_fixed_but_for_handover has taken its place.
const dropped_application_is_fixed = db_rules.on_update(
  "application_is_fixed",
  "application",
  """
    new.tree_id = old.tree_id and new.applicant_id = old.applicant_id
      and new.percent = old.percent
    """,
).ignorable()

// It missed later holders. no_approval_by_holder has taken its place.
const dropped_no_approval_by_first_applicant = db_rules.on_insert(
  "no_approval_by_first_applicant",
  "decision",
  """
    new.outcome = 'refused' or not exists (
      select 1 from application where application.id = new.application_id
        and application.first_applicant_id = new.officer_id)
    """,
).ignorable()
