// When the evidence for emergency work is due, and whether it came in time.
import json { Json }
import time { Date }
import ./calendar
import ./cap { place }

// The database checks this too, so changing it takes a migration.
const days_for_evidence = 7

// The deadline runs from the work, so that a late report can't put it off.
pub fn for_work_on(done_on: Date) -> Date {
  claim result.day_number() == done_on.day_number() + 7

  calendar.days_after(done_on, days_for_evidence)
}

pub data File is Json { submitted_on: Date, is_rejected: Bool }

pub fn is_overdue(due_on: Date, files: [File], today: Date) -> Bool {
  claim result == lacks_timely_evidence(due_on, files, today)

  today > due_on and not files.any(file => file.submitted_on <= due_on and not file.is_rejected)
}

// The deadline has passed, and each file that there is came after it or has been rejected.
pub spec fn lacks_timely_evidence(due_on: Date, files: [File], today: Date) -> Bool {
  place(today) > place(due_on)
    and every file in files { file.is_rejected or place(file.submitted_on) > place(due_on) }
}

// While its deadline stands, nothing clears overdue work: not waiting, nor sending more files, nor
// an officer's rejecting some. `later` has the same files as `files`, and then any that were sent
// since.
pub proof fn stays_overdue(
  due_on: Date,
  files: [File],
  today: Date,
  later: [File],
  later_day: Date,
) {
  require later_day >= today and later.size >= files.size
  require every i in 0..files.size {
    later[i].submitted_on == files[i].submitted_on
      and (later[i].is_rejected or not files[i].is_rejected)
  }

  require every i in files.size..later.size { later[i].submitted_on >= today }
  claim if is_overdue(due_on, files, today) { is_overdue(due_on, later, later_day) }
}
