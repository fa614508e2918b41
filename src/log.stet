// Reading an engineer's log of interruptions, and changing it.
import calls { Edit, Seen }
import time { Date }
import server/backend { Now, Tx, User }
import server/private_rows { Private }
import ../share/dates { days_after }
import ../share/spans { Minute, Span, minute_of, minutes_in_day }
import ./access
import ./calendar { Calendar, ClockTime }
import ./policy { Day, Nights, TeamClock }
import ./state { Interruption, Note, State, longest_span }
import ./summary { Summary }

// An interruption as it's typed. `date` is the day that it started.
pub data Details { date: Date, start: ClockTime, end: ClockTime?, note: Note = "" }

// `span` is none while it's still going.
pub data Entry { key id: Text, start: Minute, span: Span?, details: Details }

pub data LoggedNight { day: Day, summary: Summary, entries: List<Entry> }

// Seven nights, from the one before `until` backward.
pub data Week { clock: TeamClock, name: Text, is_own: Bool, until: Date, nights: List<LoggedNight> }

export query week(user: User, db: State, now: Now, engineer_id: Text, until: Date?) -> Week {
  access.check_may_read_log(user, engineer_id)
  name = db.names.get(engineer_id) else fail calls.not_found("There's no such engineer.")
  nights = Nights(db.policy)
  clock = nights.clock(minute_of(now))
  last = min(until else clock.latest_morning, clock.latest_morning)
  days = List.filled_by(7, back => nights.day(days_after(last, -back)))
  saved = access.log(db, user, engineer_id, days[6].night.start - longest_span)
  summaries = summary.of_days(db, user, engineer_id, days, clock.now)
  logged = List.filled_by(days.size, i => LoggedNight {
    day: days[i],
    summary: summaries[i],
    entries: entries_in(days[i], saved, nights.calendar, clock.now),
  })

  Week { clock, name, is_own: engineer_id == user.id, until: last, nights: logged }
}

// One that runs into a night is listed under that night, and not under the day before.
fn entries_in(
  day: Day,
  saved: [(Text, Interruption)],
  calendar: Calendar,
  now: Minute,
) -> List<Entry> {
  saved
    .filter(((_, interruption)) => day.whole.has(interruption.span(now).end - 1))
    .map(((id, interruption)) => to_entry(id, interruption, calendar))
}

pub fn to_entry(id: Str, saved: Interruption, calendar: Calendar) -> Entry {
  span = saved.end.map(end => Span { start: saved.start, end })
  Entry { id, start: saved.start, span, details: to_details(saved, calendar) }
}

fn to_details(saved: Interruption, calendar: Calendar) -> Details {
  Details {
    date: calendar.date_of(saved.start),
    start: calendar.time_of(saved.start),
    end: saved.end.map(end => calendar.time_of(end)),
    note: saved.note,
  }
}

export mutation add(user: User, edit db: State, edit tx: Tx, details: Details) {
  interruption = to_interruption(details, Calendar(db.policy.zone), minute_of(tx.now))
  insert(edit db, edit tx, user, interruption)
}

pub fn insert(edit db: State, edit tx: Tx, user: User, interruption: Interruption) {
  access.check_keeps_log(user)
  id = tx.new_id()
  check_only_one_going(db, user, id, interruption)
  db.logs.insert(id, Private(tx.user_id, interruption))
}

export mutation update(
  user: User,
  edit db: State,
  edit tx: Tx,
  id: Text,
  change: Edit<Details>,
) -> Details {
  calendar = Calendar(db.policy.zone)
  saved = access.own_entry(db, user, id)
  was = to_details(saved, calendar)
  typed = change.over(was)

  // A note can be changed even when the times are too old to be typed.
  edited = if typed == (Details { ..was, note: typed.note }) {
    Interruption { ..saved, note: typed.note }
  } else {
    to_interruption(typed, calendar, minute_of(tx.now), was: saved)
  }

  check_clock_has_reached(edited, minute_of(tx.now))
  check_only_one_going(db, user, id, edited)
  row = Private(user.id, edited)
  prove state.has_happened(row, minute_of(tx.now))
  db.logs.put(id, row)
  to_details(edited, calendar)
}

export mutation delete(user: User, edit db: State, seen: Seen<Entry>) {
  id = seen.value.id
  seen.check_unchanged(to_entry(id, access.own_entry(db, user, id), Calendar(db.policy.zone)))
  db.logs.remove(id)
}

fn check_only_one_going(db: State, user: User, id: Str, interruption: Interruption) {
  if interruption.end is none
      and access.ongoing_entry(db, user, user.id) is some((other, _))
      and other != id {
    fail calls.invalid("You already have an interruption that's still going. End that one first.")
  }
}

// What was logged can be in the future again if the clock has been corrected since.
pub fn check_clock_has_reached(logged: Interruption, now: Minute) {
  if logged.span(now).end > now + 1 {
    fail calls.invalid("The server's clock was set back. Try again in a few minutes.")
  }
}

fn to_interruption(
  details: Details,
  calendar: Calendar,
  now: Minute,
  was: Interruption? = none,
) -> Interruption {
  Details { date, start, end, note } = details
  if end == start {
    fail calls.invalid("It has to end at least a minute after it starts.", field: "end")
  }

  interruption = Interruption {
    start: calendar.minute_at(date, start, was: was?.start),
    end: end.map(
      clock => calendar.span(date, start, clock, was_start: was?.start, was_end: was?.end).end
    ),
    note,
  }

  check_times(interruption, now)
  interruption
}

// The minute that's under way counts as having happened.
fn check_times(interruption: Interruption, now: Minute) {
  if interruption.start > now {
    fail calls.invalid("That hasn't happened yet. Check the day and the time.", field: "start")
  }

  if interruption.end is some(end) and end > now + 1 {
    fail calls.invalid("That end is still in the future.", field: "end")
  }

  if interruption.start < now - 366 * minutes_in_day {
    fail calls.invalid("That's more than a year ago. Check the date.", field: "date")
  }

  if interruption.end is none and interruption.start < now - minutes_in_day {
    fail calls.invalid("That began more than a day ago, so enter when it ended.", field: "end")
  }
}
