import ../share/spans { minute_of }
import ./samples { at, on, to_policy }
import ./slow_model { Place, Rule, night_starts }

fn latest_night(policy: Policy, date: Str, clock: Str) -> Text {
  nights = Nights(policy)
  "{nights.latest(nights.calendar.minute_at(on(date), at(clock)))}"
}

test "a night belongs to the morning that ends it, from the minute that it begins" {
  policy = Policy { zone: each("UTC", "America/Los_Angeles", "Pacific/Auckland") }
  expect latest_night(policy, "2027-03-01", "03:00") == "2027-03-01"
  expect latest_night(policy, "2027-03-01", "21:59") == "2027-03-01"
  expect latest_night(policy, "2027-03-01", "22:00") == "2027-03-02"
}

test "a night may begin after midnight" {
  policy = Policy { night_starts: at("01:00"), night_ends: at("09:00") }
  expect latest_night(policy, "2027-03-01", "00:59") == "2027-02-28"
  expect latest_night(policy, "2027-03-01", "01:00") == "2027-03-01"
}

test "a night is an hour shorter or longer when the clocks change" {
  nights = Nights(Policy { zone: "Europe/Berlin" })
  expect nights.before(on("2027-03-27")).length() == 600
  expect nights.before(on("2027-03-28")).length() == 540
  expect nights.before(on("2027-10-31")).length() == 660
}

test "a night that the clocks would make too short for the rest begins earlier" {
  policy = Policy { zone: "Europe/Berlin", rest_hours: 9.5 }
  nights = Nights(policy)
  expect nights.calendar.span_text(nights.before(on("2027-03-28"))) == "Sat, Mar 27, 21:30 to 08:00"
  expect latest_night(policy, "2027-03-27", "21:29") == "2027-03-27"
  expect latest_night(policy, "2027-03-27", "21:30") == "2027-03-28"
}

test "the rest has to fit in the night, and the zone has to exist" {
  expect Policy { rest_hours: 7.5 }.rest_minutes() == 450
  expect Policy { rest_hours: 10 }.problem() is none
  expect Policy { rest_hours: 10.1 }.problem()?.field == "rest_hours"
  expect Policy { night_starts: at("08:00") }.problem()?.field == "rest_hours"
  expect Policy { zone: "Mars/Olympus" }.problem()?.field == "zone"
}

test "each night begins when the model says, whatever hour the clocks change in" {
  place = each(Place.all)
  for half_hours in 0..48 {
    for (night_length, needed) in [(600, 480), (480, 480), (60, 60), (1_410, 960)] {
      rule = Rule { night_starts: half_hours * 30, night_length, needed }
      nights = Nights(to_policy(place, rule))
      for start in night_starts(place, rule) {
        expect nights.before(nights.latest(start)).start == start
        expect nights.latest(start - 1) == days_after(nights.latest(start), -1)
      }
    }
  }
}

// `rest.resting_until` looks back two nights, which is proved to be enough if this holds.
test "in every zone, nights begin further apart than the longest rest, until 2040" {
  set_time_limit(120s)
  (from, to) = each(("16:00", "08:00"), ("02:30", "18:30"))
  for name in tzdata.names() {
    policy = Policy { rest_hours: 16, night_starts: at(from), night_ends: at(to), zone: name }
    (nights, clocks) = (Nights(policy), tzdata.load(name) else never)
    var moment = time.parse("2027-01-01T00:00:00Z") else never
    while clocks.next_change(moment) is some(change) and time.date(change).year < 2040 {
      starts = List.filled_by(4, i => {
        nights.before(days_after(nights.latest(minute_of(change)), i - 1)).start
      })

      expect [0, 1, 2].all(i => starts[i + 1] - starts[i] >= policy.rest_minutes())
      moment = change
    }
  }
}
