// The rest rule that a manager sets, and the nights that follow from it.
import calls { CallError }
import json { Json }
import time { Date, TimeOfDay }
import tzdata
import ../share/dates { days_after }
import ../share/spans { Minute, Span, minutes_in_day, minutes_in_hour }
import ../share/zone_rules { ZoneRules }
import ./calendar { Calendar, on_clock }

pub type RestHours = Decimal(1) where 1 <= it <= 16, "Enter from 1 to 16 hours."

pub data Policy {
  rest_hours: RestHours = 8,
  night_starts: TimeOfDay = TimeOfDay { hour: 22, minute: 0, second: 0, ms: 0 },
  night_ends: TimeOfDay = TimeOfDay { hour: 8, minute: 0, second: 0, ms: 0 },
  zone: Text = "UTC",
}

// Everyone may read all of it, and a manager may set all of it.
pub Policy is Json

pub fn Policy.rest_minutes(self) -> Int {
  claim 60 <= result <= 16 * 60 and result == @rest_hours.units * 6  // The units are tenths.

  @rest_hours.units * minutes_in_hour / 10
}

// Returns what's wrong with the policy, or none if it can be saved.
pub fn Policy.problem(self) -> CallError? {
  if tzdata.load(@zone) is none {
    return calls.invalid("Choose a time zone from the list, such as Europe/Berlin.", field: "zone")
  }

  night_length = (on_clock(@night_ends) - on_clock(@night_starts)).floor_mod(minutes_in_day)
  if night_length < @rest_minutes() {
    return calls.invalid(
      "That much rest doesn't fit in the night. Lower the hours, or make the night longer.",
      field: "rest_hours",
    )
  }

  none
}

// A policy with its time zone loaded. A night is known by the date of the morning that ends it.
pub type Nights { pub readonly policy: Policy, pub readonly calendar: Calendar }

pub fn Nights.new(policy: Policy) -> Nights { Nights { policy, calendar: Calendar(policy.zone) } }

pub fn Nights.before(self, morning: Date) -> Span {
  claim result.end - result.start >= @policy.rest_minutes()

  Policy { night_starts, night_ends, .. } = @policy
  evening = if night_starts > night_ends { days_after(morning, -1) } else { morning }
  (start, end) =
    (@calendar.minute_at(evening, night_starts), @calendar.minute_at(morning, night_ends))

  // If the clocks go forward and leave too little room for the rest, the night begins earlier.
  Span { start: min(start, end - @policy.rest_minutes()), end }
}

// A night and the day after it. `whole` runs from the start of this night to the start of the next.
pub data Day { morning: Date, night: Span, whole: Span }

pub fn Nights.day(self, morning: Date) -> Day {
  night = @before(morning)
  next_night = @before(days_after(morning, 1))
  Day { morning, night, whole: Span { start: night.start, end: max(night.end, next_night.start) } }
}

// The morning of the last night that has begun.
pub fn Nights.latest(self, now: Minute) -> Date {
  claim @before(result).start <= now < @before(days_after(result, 1)).start

  var morning = @calendar.date_of(now)
  while @before(morning).start > now {
    morning = morning.plus_days(-1) else panic("the server's clock is before the year 0")
  }

  while @before(days_after(morning, 1)).start <= now {
    invariant @before(morning).start <= now

    morning = morning.plus_days(1) else panic("the server's clock is past the year 9999")
  }

  morning
}

// The page goes by this, and not by its device's clock or time zone.
pub data TeamClock { zone: Text, rules: ZoneRules, now: Minute, today: Date, latest_morning: Date }

pub fn Nights.clock(self, now: Minute) -> TeamClock {
  file = tzdata.tzif(@policy.zone) else panic("a zone's name is checked before it's saved")
  rules = ZoneRules.read(file) else panic("the built-in zones are valid")
  TeamClock {
    zone: @policy.zone,
    rules,
    now,
    today: @calendar.date_of(now),
    latest_morning: @latest(now),
  }
}
