// When a consent may be granted, and whether work kept to it.
import sql { Row }
import time { Date }
import ./calendar
import ./cap {
  Consent, Cut, History, Percent, Policy, consent_in_window, cut_in_window, has_nothing_after,
  most_in_window, place,
}

const days_to_use = 365
const days_to_report = 14

pub data OverCap { room: Int }

pub fn grant(percent: Percent, history: History, policy: Policy, today: Date) -> Consent {
  // It's for what was asked, and starts today.
  claim if succeeds { result.percent == percent and result.first_day == today }

  // With this work in it, no window from today on can go over the cap.
  claim every end: Date {
    if succeeds and place(end) >= place(today) {
      most_in_window(history, policy.window_years, end, today) + result.percent
        <= policy.cap_percent
    }
  }

  // It's only refused if it could take today's window over the cap.
  claim if fails and has_nothing_after(history, today) {
    most_in_window(history, policy.window_years, today, today) + percent > policy.cap_percent
  }

  room = history.room(policy, today)
  if percent > room { fail OverCap { room } }

  last_day = calendar.days_after(today, days_to_use)
  report_by = calendar.days_after(last_day, days_to_report)
  Consent { percent, first_day: today, last_day, report_by }
}

// The consent ends today. Work may have been done and not yet reported, so it keeps its room for
// the usual time to report.
pub fn revoke(consent: Consent, today: Date) -> Consent {
  claim result.percent == consent.percent and result.first_day == consent.first_day
  claim result.last_day <= today and result.last_day <= consent.last_day
  claim result.report_by <= consent.report_by

  report_by = calendar.days_after(today, days_to_report)
  Consent {
    ..consent,
    last_day: min(consent.last_day, today),
    report_by: min(consent.report_by, report_by),
  }
}

pub type Breach = no_consent | over_consent | reported_late
pub Breach is Row

// How work on an application was judged, and as of which day.
pub data Verdict { breach: Breach?, judged_on: Date }

// Returns none if the work kept to its consent. If it broke several terms, this is the worst.
pub fn breach(consent: Consent?, cut: Cut, today: Date) -> Breach? {
  claim (result is none) == keeps_to(consent, cut, today)

  // Work that isn't flagged never puts more in any window than its consent was still reserving.
  claim every years: Int {
    every end: Date {
      if result is none and consent is some(terms) {
        cut_in_window(cut, years, end) <= consent_in_window(terms, years, end, today)
      }
    }
  }

  terms = consent else return :no_consent
  if cut.done_on < terms.first_day or cut.done_on > terms.last_day { return :no_consent }
  if cut.percent > terms.percent { return :over_consent }
  if terms.has_lapsed(today) { return :reported_late }
  none
}

pub spec fn keeps_to(consent: Consent?, cut: Cut, today: Date) -> Bool {
  consent is some(terms)
    and cut.percent <= terms.percent
    and place(terms.first_day) <= place(cut.done_on) <= place(terms.last_day)
    and place(today) <= place(terms.report_by)
}
