pub fn on(date: Str) -> Date { Date.parse(date) else panic("not a date") }
pub fn at(clock: Str) -> TimeOfDay { TimeOfDay.parse(clock) else panic("not a time") }

fn berlin_length(date: Str, start: Str, end: Str) -> Int {
  Calendar("Europe/Berlin").span(on(date), at(start), at(end)).length()
}

test "a span that ends earlier on the clock runs past midnight" {
  expect berlin_length("2027-03-01", "02:10", "02:40") == 30
  expect berlin_length("2027-03-01", "23:45", "00:20") == 35
}

test "a span has its true length when the clocks change" {
  expect berlin_length("2027-03-28", "01:50", "03:10") == 20
  expect berlin_length("2027-10-31", "01:50", "03:10") == 140
  expect berlin_length("2027-10-31", "02:50", "02:10") == 20
}

test "a time that the clocks skip doesn't move a span's end to another day" {
  expect berlin_length("2027-03-28", "02:00", "03:00") == 60
  expect berlin_length("2027-03-28", "02:30", "03:15") == 45
  expect berlin_length("2027-03-28", "03:00", "02:30") == 23 * 60 + 30
}

test "any date and times make a span" (date: Date, from: u16, to: u16) {
  (start, end) = (at("00:00").plus(1m * from), at("00:00").plus(1m * to))
  expect Calendar("America/New_York").span(date, start, end).length() <= 25 * 60
}
