import ./samples { at, on }

fn berlin_length(date: Str, start: Str, end: Str) -> Int {
  Calendar("Europe/Berlin").span(on(date), at(start), at(end)).length()
}

test "a span that ends earlier on the clock runs past midnight" {
  expect berlin_length("2027-03-01", "02:10", "02:40") == 30
  expect berlin_length("2027-03-01", "23:45", "00:20") == 35
}

test "a span has its true length when the clocks change" {
  expect berlin_length("2027-03-28", "01:50", "03:10") == 20
  expect berlin_length("2027-10-31", "01:50", "03:10") == 140
  expect berlin_length("2027-10-31", "02:50", "02:10") == 20
}

test "a time that the clocks skip doesn't move a span's end to another day" {
  expect berlin_length("2027-03-28", "02:00", "03:00") == 60
  expect berlin_length("2027-03-28", "02:30", "03:15") == 45
  expect berlin_length("2027-03-28", "03:00", "02:30") == 23 * 60 + 30
}

test "any date and times make a span" (date: Date, from: u16, to: u16) {
  (start, end) = (at("00:00").plus(1m * from), at("00:00").plus(1m * to))
  expect Calendar("America/New_York").span(date, start, end).length() <= 25 * 60
}

// How many minutes into a Berlin shift from 22:00 to 22:00 a part starts and ends.
fn berlin_part(date: Str, from: Str, until: Str) -> (Int, Int)? {
  berlin = Calendar("Europe/Berlin")
  shift = berlin.span(on(date), at("22:00"), at("22:00"))
  part = try berlin.part_of(shift, at(from), at(until))
  (part.start - shift.start, part.end - shift.start)
}

test "a part runs from the first time that the clocks show in its shift, to the next" {
  expect berlin_part("2027-03-01", "22:00", "22:00") == (0, 1_440)
  expect berlin_part("2027-03-01", "21:59", "22:00") == (1_439, 1_440)
  expect berlin_part("2027-03-01", "22:01", "22:01") is none

  // The clocks show 02:00 to 03:00 twice.
  expect berlin_part("2027-10-30", "02:10", "02:40") == (250, 280)
  expect berlin_part("2027-10-30", "02:40", "02:10") == (280, 310)
  expect berlin_part("2027-10-30", "02:10", "02:10") == (250, 310)

  // They skip that hour.
  expect berlin_part("2027-03-27", "01:50", "03:10") == (230, 250)
  expect berlin_part("2027-03-27", "02:30", "04:00") is none
  expect berlin_part("2027-03-27", "01:00", "02:30") is none
}
