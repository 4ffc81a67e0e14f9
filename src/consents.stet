// When a consent may be granted.
import time { Date }
import ./calendar
import ./cap { Consent, History, Percent, Policy, has_nothing_after, most_in_window, place }

const days_to_use = 365
const days_to_report = 14

pub data Request { applicant_id: Int, percent: Percent }
pub type Objection = own_application | over_cap(room: Int)

pub fn grant(
  officer_id: Int,
  request: Request,
  history: History,
  policy: Policy,
  today: Date,
) -> Consent {
  claim if officer_id == request.applicant_id { fails }

  // It's for what was asked, and starts today.
  claim if succeeds {
    result.percent == request.percent and result.first_day == today
  }

  // With this work in it, no window from today on can go over the cap.
  claim every end: Date {
    if succeeds and place(end) >= place(today) {
      most_in_window(history, policy.window_years, end, today) + result.percent
        <= policy.cap_percent
    }
  }

  // Anyone else's application is only refused if it could take today's window over the cap.
  claim if fails and officer_id != request.applicant_id and has_nothing_after(history, today) {
    most_in_window(history, policy.window_years, today, today) + request.percent
      > policy.cap_percent
  }

  if officer_id == request.applicant_id { fail Objection.own_application }

  room = history.room(policy, today)
  if request.percent > room { fail Objection.over_cap(room) }

  last_day = calendar.days_after(today, days_to_use)
  report_by = calendar.days_after(last_day, days_to_report)
  Consent { percent: request.percent, first_day: today, last_day, report_by }
}
