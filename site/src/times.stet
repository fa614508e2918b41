// Writes times as the reader does, but always in the team's time zone.
import locale
import time { Date, TimeOfDay }
import ../../share/dates { days_after }
import ../../share/spans { Minute, Span }
import ../../src/policy { TeamClock }

pub fn time_text(clock: TeamClock, minute: Minute) -> Text {
  locale.time(clock_time(clock, minute))
}

pub fn span_text(clock: TeamClock, span: Span) -> Text {
  "{time_text(clock, span.start)} – {time_text(clock, span.end)}"
}

// The time, after its weekday if that isn't today.
pub fn when_text(clock: TeamClock, minute: Minute) -> Text {
  date = date_of(clock, minute)
  if date == clock.today { return time_text(clock, minute) }
  "{locale.weekday_name(date.weekday(), short: true)} {time_text(clock, minute)}"
}

pub fn date_of(clock: TeamClock, minute: Minute) -> Date { clock.rules.at(minute).date }

pub fn clock_time(clock: TeamClock, minute: Minute) -> TimeOfDay { clock.rules.at(minute).time }

// The day on which something that has begun most likely began. Someone who types 23:30 over
// breakfast means yesterday. But a time in the next hour comes from a clock that's a little off,
// and it's better refused than logged a day early.
pub fn likely_date(clock: TeamClock, start: TimeOfDay) -> Date {
  latest = date_of(clock, clock.now).at(clock_time(clock, clock.now)) + 1h
  days_after(time.date(latest), if start > time.time_of_day(latest) { -1 } else { 0 })
}

pub fn day_text(date: Date) -> Text {
  "{locale.weekday_name(date.weekday(), short: true)}, {locale.date(date, :month_and_day)}"
}

pub fn night_text(clock: TeamClock, morning: Date, night: Span) -> Text {
  if night.has(clock.now) { return "Tonight" }
  if morning == clock.latest_morning { "Last night" } else { "Night before {day_text(morning)}" }
}
