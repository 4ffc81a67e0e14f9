// The cap on how much of a tree's crown may be removed over a rolling span of years. Percentages
// add up, so two cuts of 20% count as 40%.
import json { Json }
import sql { Row }
import time { Date }

pub type Percent = Int where 1 <= it <= 100
pub type CapPercent = Int where 0 <= it <= 100
pub type Years = Int where 1 <= it <= 100

pub data Policy { cap_percent: CapPercent, window_years: Years }
pub Policy is Json
pub Policy is Row

// Work that has been done, with a consent or in an emergency.
pub data Cut { percent: Percent, done_on: Date }
pub Cut is Json
pub Cut is Row

// Leave to remove `percent` on any day from `first_day` to `last_day`. It lapses after `report_by`,
// which leaves time to report work that was done on the last day.
pub data Consent { percent: Percent, first_day: Date, last_day: Date, report_by: Date }
pub Consent is Row

pub fn Consent.has_lapsed(self, today: Date) -> Bool { today > @report_by }

// All that has been cut from one tree, and its consents that haven't been carried out.
pub data History { cuts: List<Cut>, unused: List<Consent> }

// A cut counts until its anniversary. In a year with no 29 February, that day's is 1 March.
fn has_aged_out(day: Date, years: Years, today: Date) -> Bool {
  (day.year + years, day.month, day.day) <= (today.year, today.month, today.day)
}

// Returns how much more may be approved today, which is negative if the tree is over its cap.
// Only the window that ends today needs to be added up. Earlier ones can't hold new work, and later
// ones only lose cuts.
pub fn History.room(self, policy: Policy, today: Date) -> Int {
  // No window from today on can hold so much that there's less room than this.
  claim every end: Date {
    if place(end) >= place(today) {
      most_in_window(self, policy.window_years, end, today) + result <= policy.cap_percent
    }
  }

  // No room is held back. The window that ends today can be as full as this says.
  claim if has_nothing_after(self, today) {
    most_in_window(self, policy.window_years, today, today) + result == policy.cap_percent
  }

  years = policy.window_years
  cut = @cuts.sum(cut => if has_aged_out(cut.done_on, years, today) { 0 } else { cut.percent })
  reserved = @unused.sum(consent => {
    is_over = consent.has_lapsed(today) or has_aged_out(consent.last_day, years, today)
    if is_over { 0 } else { consent.percent }
  })

  policy.cap_percent - cut - reserved
}

// ## What the claims mean by a window
// These share nothing with the code above.

// The date as a number such as 20270301, so that a year is 10,000.
pub spec fn place(day: Date) -> Int { day.year * 10_000 + day.month * 100 + day.day }

// Whether the days from `first` to `last` reach into the window of `years` whose last day is `end`.
spec fn touches_window(first: Date, last: Date, years: Int, end: Date) -> Bool {
  place(first) <= place(end) and place(last) > place(end) - years * 10_000
}

pub spec fn cut_in_window(cut: Cut, years: Int, end: Date) -> Int {
  if touches_window(cut.done_on, cut.done_on, years, end) { cut.percent } else { 0 }
}

// A consent that's still open today counts in each window that has a day on which it could be used.
pub spec fn consent_in_window(consent: Consent, years: Int, end: Date, today: Date) -> Int {
  is_open = place(today) <= place(consent.report_by)
  could_be_used = touches_window(consent.first_day, consent.last_day, years, end)
  if is_open and could_be_used { consent.percent } else { 0 }
}

// The most that a window can come to hold, if nothing more is approved and no rule is broken.
pub spec fn most_in_window(history: History, years: Int, end: Date, today: Date) -> Int {
  history.cuts.sum(cut => cut_in_window(cut, years, end))
    + history.unused.sum(consent => consent_in_window(consent, years, end, today))
}

// This is only false if the clock has been set back.
pub spec fn has_nothing_after(history: History, today: Date) -> Bool {
  (every cut in history.cuts { place(cut.done_on) <= place(today) })
    and (every consent in history.unused { place(consent.first_day) <= place(today) })
}
