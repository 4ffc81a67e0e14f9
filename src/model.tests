// Runs random requests over years against both the server and a plain model, which is written from
// the rules as a user would read them and calls none of the server's code.
import json
import keys
import random { Rng }
import time { Date }
import server/scenarios { TestClient, day, move_clock }
import ./helpers {
  Town, accept_as, applied, approve, correct_as, created_id, emergency, enter_on_application,
  enter_on_tree, hand_over_as, id_of, listed_ids, refuse, register_tree, reject_as, report,
  revoke_as, set_cap, submit_as, violating_work, with_town, withdraw_as,
}

with scenarios
with Keys, keys.KeyChecks = helpers.fake_keys()

// Days are counted from 1970. A record's id is one more than its position, as the server's are.
type State = pending | approved | refused | revoked | withdrawn | completed

// `earlier` lists those who had it before `by`, in order.
data Application {
  tree: Int,
  by: Int,
  percent: Int,
  state: State,
  first: Int = 0,
  last: Int = 0,
  approver: Int? = none,
  earlier: List<Int> = [],
}

// `application` is as it stood when the work was reported, and a correction sets the last two.
data Job {
  tree: Int,
  by: Int?,
  percent: Int,
  day: Int,
  reported: Int,
  is_emergency: Bool = false,
  application: Application? = none,
  first: (Int, Int)? = none,
  corrector: Int? = none,
}

data File { job: Int, day: Int, is_rejected: Bool, sender: Int, accepter: Int? = none }

type Model {
  people: List<TestClient>,  // an arborist, one who is also an officer, and an officer
  today: Int,
  cap: Int = 30,
  years: Int = 5,
  applications: List<Application> = [],
  jobs: List<Job> = [],
  files: List<File> = [],
  has_met_own_correction: Bool = false,
}

fn date(number: Int) -> Date { Date.from_day_number(time.DayNumber(number)) }

fn Model.is_open(self, application: Application) -> Bool {
  application.state is :approved | :revoked and @today <= application.last + 14
}

fn Model.status(self, application: Application) -> Text {
  if application.state != :approved or @today <= application.last { return application.state.name }
  if @is_open(application) { "expired" } else { "lapsed" }
}

fn Application.was_held_by(self, person: Int) -> Bool { @by == person or @earlier.has(person) }

fn File.status(self) -> Text {
  if @is_rejected { "rejected" } else if @accepter is not none { "accepted" } else { "unreviewed" }
}

fn Job.breach(self) -> Text? {
  if @is_emergency or @percent == 0 { return none }
  one = @application else return "no_consent"
  has_consent = one.state is :approved | :revoked and one.first <= @day <= one.last
  if not has_consent { return "no_consent" }
  if @percent > one.percent { return "over_consent" }
  if @reported > one.last + 14 { "reported_late" } else { none }
}

fn Model.jobs_in_window(self, tree: Int) -> List<Job> {
  years_ago = date(@today).plus_months(-12 * @years) else panic("that's in range")
  @jobs.filter(job => job.tree == tree and date(job.day) > years_ago)
}

fn Model.total(self, tree: Int) -> Int {
  @jobs_in_window(tree).sum(job => job.percent)
    + @applications.filter(one => one.tree == tree and @is_open(one)).sum(one => one.percent)
}

fn Model.warning(self, application: Application) -> Bool? {
  if @status(application) == "approved" { @total(application.tree) > @cap } else { none }
}

// Returns each arborist's name and share, largest first. The first person sees only their own. Work
// by nobody known has no name, and comes last in a tie.
fn Model.pruners(self, tree: Int, seen_by: Int) -> List<(Text?, Int)> {
  jobs = @jobs_in_window(tree).filter(job => seen_by > 0 or job.by == 0)
  pruners: List<Int?> = [0, 1, none]
  pruners
    .map(
      by => (
        by.map(at => copy @people[at].name),
        jobs.filter(job => job.by == by).sum(job => job.percent),
      )
    )
    .filter(((_, percent)) => percent > 0)
    .sorted_by(((_, percent)) => -percent)
}

fn Model.near_cap(self) -> List<Int> {
  [1, 2].filter(tree => @total(tree) >= @cap - 5).sorted_by(tree => -@total(tree))
}

// Returns the id and the violation of each job that has one.
fn Model.violations(self) -> List<(Int, Text)> {
  var found = List<(Int, Text)>()
  for at, job in @jobs {
    has_evidence =
      @files.any(file => file.job == at and file.day <= job.day + 7 and not file.is_rejected)
    if job.is_emergency and job.percent > 0 and @today > job.day + 7 and not has_evidence {
      found.push((at + 1, "no_timely_evidence"))
    }

    if job.breach() is some(breach) { found.push((at + 1, breach)) }
  }

  found
}

// Returns the position of one of the last few records, since older ones are mostly closed.
fn recent(edit rng: Rng, size: Int) -> Int { size - 1 - rng.below(min(size, 3)) }
fn pick(edit rng: Rng, choices: [Int]) -> Int { choices[rng.below(choices.size)] }

fn Model.apply(edit self, edit rng: Rng) {
  (tree, by, percent) = (1 + rng.below(2), rng.below(2), pick(edit rng, [1, 5, 10, 20]))
  expect applied(@people[by], tree, percent) == @applications.size + 1
  @applications.push(Application { tree, by, percent, state: :pending })
}

fn Model.decide(edit self, edit rng: Rng) {
  (at, officer) = (@likely(edit rng, :pending), 1 + rng.below(2))
  one = @applications[at]
  corrected = @jobs.find_where(
    job => job.tree == one.tree and job.corrector is some(by) and one.was_held_by(by)
  )
  reply = approve(@people[officer], at + 1)
  if one.state != :pending {
    expect reply.text_at("code") == "not_pending"
  } else if one.was_held_by(officer) {
    expect reply.text_at("code") == "own_application"
  } else if @total(one.tree) + one.percent > @cap {
    expect reply.text_at("code") == "over_cap"
  } else if corrected is some(job_at) {
    expect reply.text_at("code") == "own_correction"
    expect reply.text_at("error").words().filter_map(word => word.to_int()) == [job_at + 1]
    @has_met_own_correction = true
  } else {
    expect reply.status() == 204
    @applications[at] = Application {
      ..one,
      state: :approved,
      first: @today,
      last: @today + 365,
      approver: officer,
    }
  }
}

fn Model.turn_down(edit self, edit rng: Rng) {
  (at, officer) = (recent(edit rng, @applications.size), 1 + rng.below(2))
  is_pending = @applications[at].state == :pending
  expect refuse(@people[officer], at + 1).status() == if is_pending { 204 } else { 409 }
  if is_pending { @applications[at].state = :refused }
}

// Mostly returns the latest application that's in this state, so that requests often succeed.
fn Model.likely(self, edit rng: Rng, state: State) -> Int {
  latest = @applications.find_last_where(one => one.state == state)
  if latest is some(at) and rng.below(4) > 0 { at } else { recent(edit rng, @applications.size) }
}

fn Model.carry_out(edit self, edit rng: Rng) {
  at = @likely(edit rng, :approved)
  one = @applications[at]
  percent = max(1, one.percent + pick(edit rng, [-2, 0, 0, 1]))
  done = @today - pick(edit rng, [0, 0, 0, 0, 1, 14, 15])

  // Half of the time, an officer enters it.
  officer = rng.below(4)
  reply = if officer is 1 | 2 {
    enter_on_application(@people[officer], at + 1, percent, "{date(done)}")
  } else {
    report(@people[one.by], at + 1, percent, "{date(done)}")
  }

  is_own = officer == 1 and one.was_held_by(officer)
  expect reply.status() == if is_own { 403 } else if one.state == :completed { 409 } else { 201 }
  if is_own or one.state == :completed { return }

  @jobs.push(Job {
    tree: one.tree,
    by: one.by,
    percent,
    day: done,
    reported: @today,
    application: one,
  })

  @applications[at].state = :completed
}

fn Model.cancel(edit self, edit rng: Rng) {
  at = recent(edit rng, @applications.size)
  one = @applications[at]
  is_live = one.state == :approved and @is_open(one)
  if rng.below(2) == 0 {
    may_revoke = @status(one) == "approved"
    expect revoke_as(@people[2], at + 1).status() == if may_revoke { 204 } else { 409 }
    if may_revoke {
      @applications[at] = Application { ..one, state: :revoked, last: min(one.last, @today) }
    }
  } else {
    may_withdraw = is_live or one.state is :pending | :revoked
    expect withdraw_as(@people[one.by], at + 1).status() == if may_withdraw { 204 } else { 409 }
    if may_withdraw { @applications[at].state = :withdrawn }
  }
}

fn Model.hand_over(edit self, edit rng: Rng) {
  at = @likely(edit rng, if rng.below(2) == 0 { :pending } else { :approved })
  (one, officer) = (@applications[at], 1 + rng.below(2))
  to = pick(edit rng, [1 - one.by, 1 - one.by, 1 - one.by, one.by, 2])
  reply = hand_over_as(@people[officer], at + 1, id_of(@people[to]))
  if one.was_held_by(officer) or to == officer {
    expect reply.text_at("code") == "own_application"
  } else if @status(one) is not "pending" | "approved" {
    expect reply.text_at("code") == "not_open"
  } else if to == 2 {
    expect reply.text_at("code") == "not_an_arborist"
  } else if to == one.by {
    expect reply.text_at("code") == "same_arborist"
  } else if one.approver == to {
    expect reply.text_at("code") == "own_approval"
  } else {
    expect reply.status() == 204
    @applications[at] = Application { ..one, by: to, earlier: one.earlier + [one.by] }
  }

  expect items(@people[officer], "/applications/{at + 1}/handovers")
      .map(item => item.at("from_id").int())
    == @applications[at].earlier.map(by => id_of(@people[by]))
}

fn Model.cut_in_emergency(edit self, edit rng: Rng) {
  (tree, by, percent) = (1 + rng.below(2), rng.below(2), pick(edit rng, [1, 5, 10]))
  done = @today - pick(edit rng, [0, 0, 6, 7, 8, 364])
  expect created_id(emergency(@people[by], tree, percent, "{date(done)}")) == @jobs.size + 1
  @jobs.push(Job { tree, by, percent, day: done, reported: @today, is_emergency: true })
}

fn Model.enter(edit self, edit rng: Rng) {
  (tree, officer, percent) = (1 + rng.below(2), 1 + rng.below(2), pick(edit rng, [1, 5]))
  by: Int? = if rng.below(3) > 0 { rng.below(2) } else { none }
  done = @today - pick(edit rng, [0, 8, 364])
  arborist_id = by.map(at => id_of(@people[at]))
  reply = enter_on_tree(@people[officer], tree, percent, "{date(done)}", arborist_id)
  expect reply.status() == if by == officer { 403 } else { 201 }
  if by != officer {
    @jobs.push(Job { tree, by, percent, day: done, reported: @today })
  }
}

fn Model.correct(edit self, edit rng: Rng) {
  at = if rng.below(3) > 0 { recent(edit rng, @jobs.size) } else { rng.below(@jobs.size) }
  (job, officer) = (@jobs[at], 1 + rng.below(2))
  asked = job.application?.percent else 5
  percent = pick(edit rng, [0, 1, asked, asked + 1])
  done = job.reported - pick(edit rng, [-1, 0, 0, 0, 7, 8, 15, 365])
  reply = correct_as(@people[officer], at + 1, percent, "{date(done)}")
  if job.by == officer or (job.application is some(one) and one.was_held_by(officer)) {
    expect reply.text_at("code") == "own_work"
  } else if done > job.reported {
    expect reply.text_at("code") == "after_report"
  } else {
    expect reply.status() == 204
    @jobs[at] = Job {
      ..job,
      percent,
      day: done,
      first: job.first else (job.percent, job.day),
      corrector: officer,
    }
  }
}

fn Model.send_evidence(edit self, edit rng: Rng) {
  at = recent(edit rng, @jobs.size)
  (job, sender) = (@jobs[at], rng.below(3))
  reply = submit_as(@people[sender], at + 1)
  if sender == 0 and job.by != sender {
    expect reply.status() == 404
  } else if not job.is_emergency {
    expect reply.text_at("code") == "not_an_emergency"
  } else {
    expect reply.status() == 201
    @files.push(File { job: at, day: @today, is_rejected: false, sender })
  }
}

fn Model.reject_evidence(edit self, edit rng: Rng) {
  (at, officer) = (recent(edit rng, @files.size), 1 + rng.below(2))
  file = @files[at]
  reply = reject_as(@people[officer], at + 1)
  if file.is_rejected {
    expect reply.text_at("code") == "already_rejected"
  } else if officer == 1 and file.accepter == 2 and @jobs[file.job].by != officer {
    expect reply.text_at("code") == "accepted_by_another"
  } else {
    expect reply.status() == 204
    @files[at].is_rejected = true
  }
}

fn Model.accept_evidence(edit self, edit rng: Rng) {
  (at, officer) = (recent(edit rng, @files.size), 1 + rng.below(2))
  file = @files[at]
  reply = accept_as(@people[officer], at + 1)
  if @jobs[file.job].by == officer {
    expect reply.text_at("code") == "own_work"
  } else if file.is_rejected {
    expect reply.text_at("code") == "already_rejected"
  } else if file.accepter is not none {
    expect reply.text_at("code") == "already_accepted"
  } else {
    expect reply.status() == 204
    @files[at].accepter = officer
  }
}

fn Model.step(edit self, edit rng: Rng) {
  match rng.below(30) {
    0..=4 if not @applications.is_empty() => @decide(edit rng)
    5..=6 if not @applications.is_empty() => @carry_out(edit rng)
    7 if not @applications.is_empty() => @cancel(edit rng)
    8 => @cut_in_emergency(edit rng)
    9..=10 if not @jobs.is_empty() => @send_evidence(edit rng)
    11 if not @files.is_empty() => @reject_evidence(edit rng)
    12 => {
      @cap = pick(edit rng, [20, 30, 40])
      @years = pick(edit rng, [1, 1, 2])
      set_cap(@cap, @years)
    }
    13..=15 => {
      days = pick(edit rng, [1, 1, 7, 14, 365, 379])
      @today += days
      move_clock(day * days)
    }
    16 if not @applications.is_empty() => @turn_down(edit rng)
    17..=18 if not @files.is_empty() => @accept_evidence(edit rng)
    19 => @enter(edit rng)
    20..=22 if not @jobs.is_empty() => @correct(edit rng)
    23..=25 if not @applications.is_empty() => @hand_over(edit rng)
    else => @apply(edit rng)
  }
}

fn items(client: TestClient, path: Str) -> List<json.Tree> {
  json.parse(client.get(path).body).at("items").decode<List<json.Tree>>()
}

fn Model.compare(self) {
  olga = @people[2]
  shown = items(olga, "/applications")
  expect shown.map(item => item.at("status").text()) == @applications.map(one => @status(one))
  expect shown.map(item => item.at("last_day").opt_text())
    == @applications.map(one => if one.first > 0 { some("{date(one.last)}") } else { none })
  expect shown.map(item => item.at("tree_over_cap").opt_bool())
    == @applications.map(one => @warning(one))
  expect listed_ids(@people[0].get("/applications"))
    == shown.map(item => item.at("id").int()).filter(id => @applications[id - 1].by == 0)

  files = items(olga, "/evidence")
  expect files.map(item => (item.at("status").text(), item.at("accepted_by").opt_int() is not none))
    == @files.map(file => (file.status(), file.accepter is not none))
  expect files.map(item => item.at("submitted_by").opt_int() is none)
    == @files.map(file => @jobs[file.job].by == file.sender)

  work = items(olga, "/work")
  expect work.map(item => (item.at("percent").int(), item.at("done_on").text()))
    == @jobs.map(job => (job.percent, "{date(job.day)}"))
  expect work.map(item => item.at("first_report").at("percent").opt_int())
    == @jobs.map(job => job.first.map(first => first.0))
  expect work.map(item => item.at("first_report").at("done_on").opt_text())
    == @jobs.map(job => job.first.map(first => "{date(first.1)}"))

  listed =
    items(olga, "/violations").map(item => (item.at("id").int(), item.at("violation").text()))
  expect listed == @violations()
  expect violating_work(@people[0])
    == @violations().map(((id, _)) => id).filter(id => @jobs[id - 1].by == 0)

  expect listed_ids(olga.get("/trees/near-cap")) == @near_cap()
  for (tree, viewer) in [(1, 0), (1, 2), (2, 0), (2, 2)] {
    standing = json.parse(@people[viewer].get("/trees/{tree}/standing").body)
    expect standing.at("remaining_percent").int() == @cap - @total(tree)
    expect standing.at("pruned_by")
        .items()
        .map(one => (one.at("name").opt_text(), one.at("percent").int()))
      == @pruners(tree, seen_by: viewer)
  }
}

fn Model.has_reached_both_sides(self) -> Bool {
  @applications.count(one => one.first > 0) >= 5
    and @has_met_own_correction
    and 0 < @violations().size < @jobs.size
    and @jobs.any(job => not job.is_emergency and job.percent > 0 and job.breach() is none)
    and @jobs.any(job => job.first is not none and job.percent > 0)
    and @jobs.any(job => job.percent == 0)
    and @jobs.any(job => job.by is none)
    and @files.any(file => file.accepter is not none)
    and @jobs.any(job => job.application is some(one) and not one.earlier.is_empty())
}

test "the server agrees with a plain model" {
  set_time_limit(5m)
  var rng = random.new(each(1, 2, 3, 4))
  with_town((Town { olga, ann, dee, .. }) => {
    _ = register_tree(olga, "T2")
    var model = Model {
      people: [ann, dee, olga],
      today: Date { year: 2027, month: 3, day: 1 }.day_number(),
    }

    // A run goes on until it has reached both sides of the rules, so that's not left to its seed.
    for step in 0..500 {
      if step >= 270 and model.has_reached_both_sides() { break }
      model.step(edit rng)
      model.compare()
    }

    expect model.has_reached_both_sides()
  })
}
