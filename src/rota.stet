// The shifts as everyone on the team sees them.
import time { Date }
import server/backend { Now, User }
import ../share/spans { Minute, Span, minute_of, minutes_in_day }
import ./account
import ./bookings { share_a_minute }
import ./calendar { Calendar, ClockTime, days_after }
import ./parts { Part }
import ./policy { Nights, TeamClock }
import ./rest
import ./state { Shift, ShiftTitle, State }
import ./team { Engineer, Standing }

// A shift as it's typed. If `end` is no later than `start`, it's on the next day.
pub data ShiftDetails {
  title: ShiftTitle,
  engineer_id: Text,
  date: Date,
  start: ClockTime,
  end: ClockTime,
}

pub data Named { id: Text, name: Text }
pub data ShownPart { worker: Named, span: Span }

// A shift as a manager saw it when they decided something about it.
pub data ShownShift { id: Text, title: Text, span: Span, engineer: Named, parts: List<ShownPart> }

// These are about whoever is the first that can't work their turn.
pub type Status = staffed | resting(until: Minute) | left | over

pub data ListedShift { shift: ShownShift, details: ShiftDetails, status: Status }

pub data RotaDay { key date: Date, shifts: List<ListedShift> }
pub data Rota { clock: TeamClock, monday: Date, days: List<RotaDay>, engineers: List<Engineer> }

export query week(_: User, db: State, now: Now, day: Date?) -> Rota {
  nights = Nights(db.policy)
  clock = nights.clock(minute_of(now))
  monday = (day else clock.today).monday()
  shifts = list(db, nights.calendar.days(monday, 7), clock.now)
  days = monday.through(days_after(monday, 6)).map(date => {
    RotaDay { date, shifts: shifts.filter(listed => listed.details.date == date) }
  })

  Rota { clock, monday, days, engineers: team.engineers(db, clock.now) }
}

// The shifts that overlap a span, earliest first.
pub fn list(db: State, span: Span, now: Minute) -> List<ListedShift> {
  claim every listed in result {
    is_true_to(db, listed, now) and share_a_minute(listed.shift.span, span)
  }

  claim every id: Text {
    if db.shifts.row(id) is some(shift) and share_a_minute(shift.span, span) {
      any listed in result { listed.shift.id == id }
    }
  }

  calendar = Calendar(db.policy.zone)
  bookings.during(db.shifts, span).map(((id, shift)) => ListedShift {
    shift: shown(db, id, shift),
    details: to_details(shift, calendar),
    status: shift.turns()
        .map(turn => status(turn.span, team.engineer(db, turn.worker_id, now), now))
        .min_by(it => (it is :over, it is :staffed))
      else panic("someone works every shift"),
  })
}

// The shifts that are under way, or start in the next seven days.
pub fn coming_week(db: State, now: Minute) -> List<ListedShift> {
  list(db, Span { start: now, end: now + 7 * minutes_in_day }, now)
}

// Whether someone is on the team, and is out of their rest for every minute that's left of a shift.
spec fn can_work(shift: Span, standing: Standing, back: Minute?, now: Minute) -> Bool {
  standing is not :left
    and every minute in max(shift.start, now)..shift.end { (back else minute) <= minute }
}

pub spec fn needs_cover(db: State, shift: Shift, now: Minute) -> Bool {
  any turn in shift.turns() {
    back = rest.resting_until(db.policy, db.logs, turn.worker_id, now)
    now < turn.span.end
      and not can_work(turn.span, db.standings.row(turn.worker_id) else :left, back, now)
  }
}

// Whether this is a saved shift, with its own times and people, and is marked if it needs cover.
pub spec fn is_true_to(db: State, listed: ListedShift, now: Minute) -> Bool {
  db.shifts.row(listed.shift.id) is some(shift)
    and listed.shift.span == shift.span
    and listed.shift.engineer.id == shift.engineer_id
    and are_shown(listed.shift.parts, shift.parts)
    and (listed.status is :resting(_) | :left) == needs_cover(db, shift, now)
    and (listed.status is :over) == (shift.span.end <= now)
}

spec fn are_shown(listed: [ShownPart], saved: [Part]) -> Bool {
  listed.size == saved.size and every i in 0..saved.size {
    listed[i].worker.id == saved[i].worker_id and listed[i].span == saved[i].span
  }
}

fn status(shift: Span, worker: Engineer, now: Minute) -> Status {
  // A shift never looks fine while the person who is to work it should be asleep, or has gone. And
  // it always does otherwise, so that nobody is called in for nothing.
  claim (result is :staffed)
    == (now < shift.end and can_work(shift, worker.standing, worker.resting_until, now))

  claim (result is :over) == (shift.end <= now)
  claim (result is :left) == (now < shift.end and worker.standing is :left)
  claim if result is :resting(back) { worker.resting_until == back }

  if shift.end <= now { return :over }
  if worker.standing is :left { return :left }
  if worker.resting_until is some(back) and bookings.is_resting_during(shift, back, now) {
    return :resting(back)
  }

  :staffed
}

pub fn shown(db: State, id: Str, shift: Shift) -> ShownShift {
  ShownShift {
    id,
    title: shift.title,
    span: shift.span,
    engineer: named(db, shift.engineer_id),
    parts: shown_parts(db, shift.parts),
  }
}

fn shown_parts(db: State, saved: [Part]) -> List<ShownPart> {
  saved.map(part => ShownPart { worker: named(db, part.worker_id), span: part.span })
}

fn named(db: State, id: Str) -> Named { Named { id, name: account.name_of(db, id) } }

pub fn to_details(shift: Shift, calendar: Calendar) -> ShiftDetails {
  ShiftDetails {
    title: shift.title,
    engineer_id: shift.engineer_id,
    date: calendar.date_of(shift.span.start),
    start: calendar.time_of(shift.span.start),
    end: calendar.time_of(shift.span.end),
  }
}
