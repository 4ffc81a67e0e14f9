// Runs random requests over years against both the server and a plain model, which is written from
// the rules as a user would read them and calls none of the server's code.
import keys
import random { Rng }
import time { Date }
import server/scenarios { TestClient, day, move_clock }
import ./helpers {
  add_arborist, add_officer, add_person, applied, approve, created_id, emergency, register_tree,
  reject_as, report, revoke_as, set_cap, submit_as, violating_work, with_server, withdraw_as,
}

with scenarios
with Keys, keys.KeyChecks = helpers.fake_keys()

// Days are counted from 1970. A record's id is one more than its position, as the server's are.
type State = pending | approved | revoked | withdrawn | completed
data Application { tree: Int, by: Int, percent: Int, state: State, first: Int = 0, last: Int = 0 }
data Job { tree: Int, by: Int, percent: Int, day: Int, is_emergency: Bool, is_breach: Bool }
data File { job: Int, day: Int, is_rejected: Bool }

type Model {
  people: List<TestClient>,  // an arborist, one who is also an officer, and an officer
  today: Int,
  cap: Int = 30,
  years: Int = 5,
  applications: List<Application> = [],
  jobs: List<Job> = [],
  files: List<File> = [],
}

fn date(number: Int) -> Date { Date.from_day_number(time.DayNumber(number)) }

fn Model.is_open(self, application: Application) -> Bool {
  application.state is :approved | :revoked and @today <= application.last + 14
}

fn Model.total(self, tree: Int) -> Int {
  years_ago = date(@today).plus_months(-12 * @years) else panic("that's in range")
  @jobs.filter(job => job.tree == tree and date(job.day) > years_ago).sum(job => job.percent)
    + @applications.filter(one => one.tree == tree and @is_open(one)).sum(one => one.percent)
}

fn Model.violations(self) -> List<Int> {
  var ids = List<Int>()
  for at, job in @jobs {
    has_evidence =
      @files.any(file => file.job == at and file.day <= job.day + 7 and not file.is_rejected)
    is_overdue = job.is_emergency and @today > job.day + 7 and not has_evidence
    if job.is_breach or is_overdue { ids.push(at + 1) }
  }

  ids
}

// Returns the position of one of the last few records, since older ones are mostly closed.
fn recent(edit rng: Rng, size: Int) -> Int { size - 1 - rng.below(min(size, 3)) }
fn pick(edit rng: Rng, choices: [Int]) -> Int { choices[rng.below(choices.size)] }

fn Model.apply(edit self, edit rng: Rng) {
  (tree, by, percent) = (1 + rng.below(2), rng.below(2), pick(edit rng, [1, 5, 10, 20]))
  expect applied(@people[by], tree, percent) == @applications.size + 1
  @applications.push(Application { tree, by, percent, state: :pending })
}

fn Model.decide(edit self, edit rng: Rng) {
  (at, officer) = (@likely(edit rng, :pending), 1 + rng.below(2))
  one = @applications[at]
  reply = approve(@people[officer], at + 1)
  if one.state != :pending {
    expect reply.text_at("code") == "not_pending"
  } else if one.by == officer {
    expect reply.text_at("code") == "own_application"
  } else if @total(one.tree) + one.percent > @cap {
    expect reply.text_at("code") == "over_cap"
  } else {
    expect reply.status() == 204
    @applications[at] = Application { ..one, state: :approved, first: @today, last: @today + 365 }
  }
}

// Mostly returns the latest application that's in this state, so that requests often succeed.
fn Model.likely(self, edit rng: Rng, state: State) -> Int {
  latest = @applications.find_last_where(one => one.state == state)
  if latest is some(at) and rng.below(4) > 0 { at } else { recent(edit rng, @applications.size) }
}

fn Model.carry_out(edit self, edit rng: Rng) {
  at = @likely(edit rng, :approved)
  one = @applications[at]
  percent = max(1, one.percent + pick(edit rng, [-2, 0, 0, 1]))
  done = @today - pick(edit rng, [0, 0, 0, 0, 1, 14, 15])
  reply = report(@people[one.by], at + 1, percent, "{date(done)}")
  expect reply.status() == if one.state == :completed { 409 } else { 201 }
  if one.state == :completed { return }

  is_breach = not (@is_open(one) and one.first <= done <= one.last and percent <= one.percent)
  @jobs.push(Job { tree: one.tree, by: one.by, percent, day: done, is_emergency: false, is_breach })
  @applications[at].state = :completed
}

fn Model.cancel(edit self, edit rng: Rng) {
  at = recent(edit rng, @applications.size)
  one = @applications[at]
  is_live = one.state == :approved and @is_open(one)
  if rng.below(2) == 0 {
    expect revoke_as(@people[2], at + 1).status() == if is_live { 204 } else { 409 }
    if is_live {
      @applications[at] = Application { ..one, state: :revoked, last: min(one.last, @today) }
    }
  } else {
    may_withdraw = is_live or one.state is :pending | :revoked
    expect withdraw_as(@people[one.by], at + 1).status() == if may_withdraw { 204 } else { 409 }
    if may_withdraw { @applications[at].state = :withdrawn }
  }
}

fn Model.cut_in_emergency(edit self, edit rng: Rng) {
  (tree, by, percent) = (1 + rng.below(2), rng.below(2), pick(edit rng, [1, 5, 10]))
  done = @today - pick(edit rng, [0, 0, 6, 7, 8, 364])
  expect created_id(emergency(@people[by], tree, percent, "{date(done)}")) == @jobs.size + 1
  @jobs.push(Job { tree, by, percent, day: done, is_emergency: true, is_breach: false })
}

fn Model.send_evidence(edit self, edit rng: Rng) {
  at = recent(edit rng, @jobs.size)
  job = @jobs[at]
  expect submit_as(@people[job.by], at + 1).status() == if job.is_emergency { 201 } else { 409 }
  if job.is_emergency {
    @files.push(File { job: at, day: @today, is_rejected: false })
  }
}

fn Model.reject_evidence(edit self, edit rng: Rng) {
  at = recent(edit rng, @files.size)
  expect reject_as(@people[2], at + 1).status() == if @files[at].is_rejected { 409 } else { 204 }
  @files[at].is_rejected = true
}

fn Model.step(edit self, edit rng: Rng) {
  match rng.below(20) {
    0..=4 if not @applications.is_empty() => @decide(edit rng)
    5..=6 if not @applications.is_empty() => @carry_out(edit rng)
    7 if not @applications.is_empty() => @cancel(edit rng)
    8 => @cut_in_emergency(edit rng)
    9..=10 if not @jobs.is_empty() => @send_evidence(edit rng)
    11 if not @files.is_empty() => @reject_evidence(edit rng)
    12 => {
      @cap = pick(edit rng, [20, 30, 40])
      @years = pick(edit rng, [1, 1, 2])
      set_cap(@cap, @years)
    }
    13..=15 => {
      days = pick(edit rng, [1, 1, 7, 14, 365, 379])
      @today += days
      move_clock(day * days)
    }
    else => @apply(edit rng)
  }
}

test "the server agrees with a plain model" {
  set_time_limit(5m)
  var rng = random.new(each(1, 2, 3, 4))
  with_server(() => {
    olga = add_officer("olga")
    _ = (register_tree(olga, "T1"), register_tree(olga, "T2"))
    var model = Model {
      people: [add_arborist("ann"), add_person("dee", ["arborist", "officer"]), olga],
      today: Date { year: 2027, month: 3, day: 1 }.day_number(),
    }

    for _ in 0..200 {
      model.step(edit rng)
      expect violating_work(olga) == model.violations()
      for tree in 1..=2 {
        remaining = olga.get("/trees/{tree}/standing").int_at("remaining_percent")
        expect remaining == model.cap - model.total(tree)
      }
    }

    // The run has to have reached both sides of the rules.
    expect model.applications.count(one => one.first > 0) >= 5
    expect 0 < model.violations().size < model.jobs.size
    expect model.jobs.any(job => not job.is_emergency and not job.is_breach)
  })
}
