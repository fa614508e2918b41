// The shifts as everyone on the team sees them.
import time { Date, TimeOfDay }
import server/backend { Now, User }
import ../share/spans { Minute, Span, minute_of, minutes_in_day }
import ./account
import ./bookings
import ./calendar { Calendar, days_after }
import ./policy { Nights, TeamClock }
import ./state { Shift, ShiftTitle, State }
import ./team { Engineer }

// A shift as it's typed. If `end` is no later than `start`, it's on the next day.
pub data ShiftDetails {
  title: ShiftTitle,
  engineer_id: Text,
  date: Date,
  start: TimeOfDay,
  end: TimeOfDay,
}

pub data Named { id: Text, name: Text }

// A shift as a manager saw it when they decided something about it.
pub data ShownShift { id: Text, title: Text, span: Span, engineer: Named, cover: Named? }

// These are about whoever is to work the shift, which is the cover if it has one.
pub type Status = staffed | resting(until: Minute) | left | over

pub data ListedShift { shift: ShownShift, details: ShiftDetails, status: Status }

pub data RotaDay { key date: Date, shifts: List<ListedShift> }
pub data Rota { clock: TeamClock, monday: Date, days: List<RotaDay>, engineers: List<Engineer> }

export query week(_: User, db: State, now: Now, day: Date?) -> Rota {
  nights = Nights(db.policy)
  clock = nights.clock(minute_of(now))
  monday = (day else clock.today).monday()
  shifts = list(db, nights.calendar.days(monday, 7), clock.now)
  days = monday.through(days_after(monday, 6)).map(date => {
    RotaDay { date, shifts: shifts.filter(listed => listed.details.date == date) }
  })

  Rota { clock, monday, days, engineers: team.engineers(db, clock.now) }
}

// The shifts that overlap a span, earliest first.
pub fn list(db: State, span: Span, now: Minute) -> List<ListedShift> {
  calendar = Calendar(db.policy.zone)
  bookings.during(db.shifts, span).map(((id, shift)) => ListedShift {
    shift: shown(db, id, shift),
    details: to_details(shift, calendar),
    status: status(shift.span, team.engineer(db, shift.worker_id(), now), now),
  })
}

// The shifts that are under way, or start in the next seven days.
pub fn coming_week(db: State, now: Minute) -> List<ListedShift> {
  list(db, Span { start: now, end: now + 7 * minutes_in_day }, now)
}

fn status(shift: Span, worker: Engineer, now: Minute) -> Status {
  // A shift never looks fine while the person who is to work it should be asleep, or has gone.
  claim if result is :staffed {
    worker.standing is not :left and every minute in max(shift.start, now)..shift.end {
      (worker.resting_until else minute) <= minute
    }
  }

  claim (result is :over) == (shift.end <= now)

  if shift.end <= now { return :over }
  if worker.standing is :left { return :left }
  if worker.resting_until is some(back) and bookings.is_resting_during(shift, back, now) {
    return :resting(back)
  }

  :staffed
}

pub fn shown(db: State, id: Str, shift: Shift) -> ShownShift {
  cover = shift.cover_id.map(cover_id => named(db, cover_id))
  ShownShift {
    id,
    title: shift.title,
    span: shift.span,
    engineer: named(db, shift.engineer_id),
    cover,
  }
}

fn named(db: State, id: Str) -> Named { Named { id, name: account.name_of(db, id) } }

pub fn to_details(shift: Shift, calendar: Calendar) -> ShiftDetails {
  ShiftDetails {
    title: shift.title,
    engineer_id: shift.engineer_id,
    date: calendar.date_of(shift.span.start),
    start: calendar.time_of(shift.span.start),
    end: calendar.time_of(shift.span.end),
  }
}
