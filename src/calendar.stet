// Converts between instants and what the team's clocks show.
import time { Date, TimeOfDay }
import tzdata
import zone { LocalTime, Zone }
import ../share/dates { days_after }
import ../share/spans { Minute, Span, minute_of, minutes_in_day, minutes_in_hour, moment_of }

// A time that's typed for an interruption, a shift or a part. Two that differ are different
// minutes.
pub type ClockTime = TimeOfDay where it.second == 0 and it.ms == 0, "Leave out the seconds."

pub type Calendar { zone: Zone }

pub fn Calendar.new(zone_name: Str) -> Calendar {
  Calendar { zone: tzdata.load(zone_name) else panic("a zone's name is checked before it's saved") }
}

pub fn Calendar.date_of(self, minute: Minute) -> Date { @zone.to_local(moment_of(minute)).date }

pub fn Calendar.time_of(self, minute: Minute) -> ClockTime {
  TimeOfDay { ..@zone.to_local(moment_of(minute)).time, second: 0, ms: 0 }
}

pub fn Calendar.day_text(self, minute: Minute) -> Text {
  @zone.format("%a, %b %-d", moment_of(minute))
}

pub fn Calendar.minute_text(self, minute: Minute) -> Text {
  "{@zone.format("%R", moment_of(minute))} on {@day_text(minute)}"
}

pub fn Calendar.span_text(self, span: Span) -> Text {
  (start, end) = (moment_of(span.start), moment_of(span.end))
  "{@day_text(span.start)}, {@zone.format("%R", start)} to {@zone.format("%R", end)}"
}

// So many whole days, from the start of `first`.
pub fn Calendar.days(self, first: Date, count: Int) -> Span {
  start = minute_of(@zone.start_of_day(first))
  Span { start, end: max(start + 1, minute_of(@zone.start_of_day(days_after(first, count)))) }
}

// If the clocks show this time twice, it's the first, unless the second is what it `was` before an
// edit. If they skip it, it's as if they hadn't changed yet.
pub fn Calendar.minute_at(self, date: Date, clock: TimeOfDay, was: Minute? = none) -> Minute {
  kept_or_first(@minutes_at(date, clock), was) else panic("every time has a reading")
}

// The span from `start` on this date until the clocks next show `end`. In an edit, a start or an
// end that still reads the same stays where it was. Nobody plans to stop when an hour is repeated,
// so a span that `is_planned` goes on to the next day.
pub fn Calendar.span(
  self,
  date: Date,
  start: ClockTime,
  end: ClockTime,
  was_start: Minute? = none,
  was_end: Minute? = none,
  is_planned: Bool = false,
) -> Span {
  first = @minute_at(date, start, was: was_start)
  by_clock = on_clock(end) - on_clock(start)
  same_day = @minutes_at(date, end)

  // A time that has passed only comes again that day if the clocks go back.
  repeated = same_day[1..].filter(minute => not is_planned or minute == was_end)
  endings = if by_clock > 0 { same_day } else { repeated + @minutes_at(days_after(date, 1), end) }

  // None fits if a skipped start has moved past the end, or at the end of the year 9999.
  usual_length = if by_clock > 0 { by_clock } else { by_clock + minutes_in_day }
  Span {
    start: first,
    end: kept_or_first(endings.filter(minute => minute > first), was_end)
      else (first + usual_length),
  }
}

// From the first time in `whole` that the clocks show `from`, until they next show `until`. It's
// none if that doesn't fit.
pub fn Calendar.part_of(self, whole: Span, from: ClockTime, until: ClockTime) -> Span? {
  start = try @first_showing(from, whole.start, whole.end - 1)
  Span { start, end: try @first_showing(until, start + 1, whole.end) }
}

fn Calendar.first_showing(self, clock: ClockTime, earliest: Minute, latest: Minute) -> Minute? {
  claim if result is some(minute) { earliest <= minute <= latest }

  for minute in earliest..=latest {
    if @time_of(minute) == clock { return minute }
  }

  none
}

fn kept_or_first(readings: [Minute], was: Minute?) -> Minute? {
  if was is some(minute) and readings.has(minute) { minute } else { readings.first() }
}

// The minutes since midnight that a clock shows.
pub fn on_clock(clock: TimeOfDay) -> Int { clock.hour * minutes_in_hour + clock.minute }

fn Calendar.minutes_at(self, date: Date, clock: TimeOfDay) -> List<Minute> {
  match @zone.to_moment(LocalTime { date, time: clock }) {
    :unique(moment) | :skipped(_, moment) => [minute_of(moment)]
    :ambiguous(first, second) => [minute_of(first), minute_of(second)]
  }
}
