fn day(text: Str) -> Date { Date.parse(text) else panic("that's not a date") }

fn breach_of(percent: Percent, done_on: Str, reported_on: Str) -> Breach? {
  policy = Policy { cap_percent: 30, window_years: 5 }
  consent = grant(20, History { cuts: [], unused: [] }, policy, day("2027-03-01")) catch _ {
    panic("an untouched tree has room")
  }

  breach(consent, Cut { percent, done_on: day(done_on) }, day(reported_on))
}

test "a consent can be used for 365 days, and reported for 14 more" {
  expect breach_of(20, "2027-02-28", "2027-03-01") == :no_consent
  expect breach_of(20, "2027-03-01", "2027-03-01") is none
  expect breach_of(20, "2028-02-29", "2028-03-14") is none
  expect breach_of(20, "2028-02-29", "2028-03-15") == :reported_late
  expect breach_of(20, "2028-03-01", "2028-03-01") == :no_consent
  expect breach_of(21, "2027-06-01", "2027-06-01") == :over_consent
}
