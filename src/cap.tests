fn day(text: Str) -> Date { Date.parse(text) else panic("that's not a date") }

fn room_on(today: Str, history: History, years: Years = 5) -> Int {
  history.room(Policy { cap_percent: 30, window_years: years }, day(today))
}

fn cuts(list: [(Percent, Str)]) -> History {
  History { cuts: list.map(((percent, on)) => Cut { percent, done_on: day(on) }), unused: [] }
}

test "cuts add up in any order, and may be over the cap" {
  expect room_on("2027-03-01", cuts([])) == 30
  expect room_on("2027-03-01", cuts([(20, "2027-03-01"), (5, "2023-01-01"), (20, "2025-06-01")]))
    == -15
}

test "a cut counts until its anniversary" {
  expect room_on("2032-02-29", cuts([(20, "2027-03-01")])) == 10
  expect room_on("2032-03-01", cuts([(20, "2027-03-01")])) == 30
  expect room_on("2029-02-28", cuts([(20, "2028-02-29")]), years: 1) == 10
  expect room_on("2029-03-01", cuts([(20, "2028-02-29")]), years: 1) == 30
}

test "a cut still counts if the clock is set back past it" {
  expect room_on("2027-03-01", cuts([(20, "9999-12-31")]), years: 100) == 10
}

test "an unused consent counts until it lapses" {
  consent = Consent {
    percent: 25,
    first_day: day("2027-03-01"),
    last_day: day("2028-02-29"),
    report_by: day("2028-03-14"),
  }

  history = History { cuts: [], unused: [consent] }
  expect room_on("2027-03-01", history) == 5
  expect room_on("2028-03-14", history, years: 1) == 5
  expect room_on("2028-03-15", history) == 30
}
