// Stretches of time, in whole minutes.

// An instant, counted in minutes since the start of 1970 in UTC. It's only another name for Int,
// which tells an instant from a length of time.
pub type Minute = Int

pub const minutes_in_hour = 60
pub const minutes_in_day = 24 * minutes_in_hour

// A span includes its start and not its end, so two that touch don't overlap.
pub data Span { start: Minute, end: Minute } where start < end

pub fn Span.length(self) -> Int { @end - @start }
pub fn Span.has(self, minute: Minute) -> Bool { @start <= minute < @end }
pub fn Span.overlaps(self, other: Span) -> Bool { @start < other.end and other.start < @end }

pub fn minute_of(moment: Moment) -> Minute { moment.seconds().floor_div(60) }
pub fn moment_of(minute: Minute) -> Moment { Moment.from_seconds(minute * 60) }
