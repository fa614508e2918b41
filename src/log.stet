// Reading an engineer's log of interruptions, and adding to it.
import calls
import time { Date, TimeOfDay }
import server/backend { Now, Tx, User }
import server/private_rows { Private }
import ../share/spans { Minute, Span, minute_of, minutes_in_day }
import ./access
import ./calendar { Calendar, days_after }
import ./policy { Day, Nights, TeamClock }
import ./rest { earliest_start }
import ./state { Interruption, Note, State }
import ./summary { Summary, summarize }

// An interruption as it's typed. `date` is the day that it started.
pub data Details { date: Date, start: TimeOfDay, end: TimeOfDay, note: Note = "" }

// `span` is none while it's still going.
pub data Entry { key id: Text, start: Minute, span: Span?, note: Text }

pub data LoggedNight { day: Day, summary: Summary, entries: List<Entry> }

// Seven nights, from the one before `until` backward.
pub data Week { clock: TeamClock, name: Text, is_own: Bool, until: Date, nights: List<LoggedNight> }

export query week(user: User, db: State, now: Now, engineer_id: Text, until: Date?) -> Week {
  access.check_may_read_log(user, engineer_id)
  name = db.names.get(engineer_id) else fail calls.not_found("There's no such engineer.")
  nights = Nights(db.policy)
  clock = nights.clock(minute_of(now))
  last = min(until else clock.latest_morning, clock.latest_morning)
  days = List.filled_by(7, back => nights.day(days_after(last, -back)))
  saved = access.log(db, user, engineer_id, earliest_start(days[6].night))
  work = saved.map(((_, interruption)) => interruption.span(clock.now))
  logged = days.map(day => LoggedNight {
    day,
    summary: summarize(db.policy, day, work, clock.now),
    entries: entries_in(day, saved, clock.now),
  })

  Week { clock, name, is_own: engineer_id == user.id, until: last, nights: logged }
}

// One that runs into a night is listed under that night, and not under the day before.
fn entries_in(day: Day, saved: [(Text, Interruption)], now: Minute) -> List<Entry> {
  saved
    .filter(((_, interruption)) => day.whole.has(interruption.span(now).end - 1))
    .map(((id, interruption)) => to_entry(id, interruption))
}

fn to_entry(id: Str, saved: Interruption) -> Entry {
  Entry {
    id,
    start: saved.start,
    span: saved.end.map(end => Span { start: saved.start, end }),
    note: saved.note,
  }
}

export mutation add(user: User, edit db: State, edit tx: Tx, details: Details) {
  access.check_keeps_log(user)
  interruption = to_interruption(details, Calendar(db.policy.zone))
  check_times(interruption, minute_of(tx.now))
  db.logs.insert(tx.new_id(), Private(user.id, interruption))
}

fn to_interruption(details: Details, calendar: Calendar) -> Interruption {
  if details.start == details.end {
    fail calls.invalid("It has to end at least a minute after it starts.", field: "end")
  }

  span = calendar.span(details.date, details.start, details.end)
  Interruption { start: span.start, end: span.end, note: details.note }
}

// The minute that's under way counts as having happened.
fn check_times(interruption: Interruption, now: Minute) {
  if interruption.start > now {
    fail calls.invalid("That hasn't happened yet. Check the day and the time.", field: "start")
  }

  if interruption.end is some(end) and end > now + 1 {
    fail calls.invalid("That end is still in the future.", field: "end")
  }

  if interruption.start < now - 366 * minutes_in_day {
    fail calls.invalid("That's more than a year ago. Check the date.", field: "date")
  }
}
