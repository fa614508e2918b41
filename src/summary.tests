import ./samples { at, on }

const monday = on("2027-03-01")

// A time from 22:00 on is on Sunday evening, and any other is on Monday.
fn span_of(start: Str, end: Str) -> Span {
  Nights(Policy {}).calendar
    .span(if start >= "22:00" { on("2027-02-28") } else { monday }, at(start), at(end))
}

fn summary_at(now: Str, times: [(Str, Str)]) -> Summary {
  work = times.map(((start, end)) => span_of(start, end))
  summarize(Policy {}, Nights(Policy {}).day(monday), work, span_of(now, now).start)
}

test "a night with exactly enough quiet owes no rest, and one a minute short does" {
  enough = summary_at("09:00", [("22:30", "00:00")])
  expect enough.verdict is :long_enough and enough.rest is none
  expect enough.longest_quiet == span_of("00:00", "08:00")

  short = summary_at("09:00", [("22:30", "00:01")])
  expect short.verdict is :too_short and short.rest == span_of("00:01", "08:01")
}

test "work after a quiet night changes nothing" {
  summary = summary_at("12:00", [("08:00", "09:00")])
  expect summary.verdict is :undisturbed and summary.rest is none and summary.minutes_worked == 0
}

test "a night that's under way only counts the quiet so far" {
  summary = summary_at("02:00", [("23:00", "23:30")])
  expect summary.longest_quiet == span_of("23:30", "02:00")
  expect summary.rest == span_of("23:30", "07:30")
}

test "only work during the rest counts as starting it over" {
  restarted = summary_at("13:00", [("03:00", "03:10"), ("10:00", "10:20")])
  expect restarted.has_restarted and restarted.rest == span_of("10:20", "18:20")
  expect (restarted.interruption_count, restarted.minutes_worked) == (1, 10)

  afterward = summary_at("13:00", [("03:00", "03:10"), ("12:00", "12:20")])
  expect not afterward.has_restarted and afterward.rest == span_of("03:10", "11:10")
}

test "a second alert during a long incident doesn't count as starting the rest over" {
  expect not summary_at("09:00", [("05:00", "08:50"), ("08:15", "08:30")]).has_restarted
}
