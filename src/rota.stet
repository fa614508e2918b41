// The shifts as everyone on the team sees them.
import time { Date }
import server/backend { Now, User }
import ../share/spans { Minute, Span, minute_of, minutes_in_day }
import ./account
import ./bookings { share_a_minute }
import ./calendar { Calendar, ClockTime, days_after }
import ./policy { Nights, TeamClock }
import ./rest
import ./runs { Run }
import ./state { Shift, ShiftTitle, State }
import ./team { Engineer }
import ./workers { works }

// A shift as it's typed. If `end` is no later than `start`, it's on the next day.
pub data ShiftDetails {
  title: ShiftTitle,
  engineer_id: Text,
  date: Date,
  start: ClockTime,
  end: ClockTime,
}

pub data Named { id: Text, name: Text }
pub data ShownPart { worker: Named, span: Span }

// A shift as a manager saw it when they decided something about it.
pub data ShownShift { id: Text, title: Text, span: Span, engineer: Named, parts: List<ShownPart> }

// A run of a shift's minutes, from now on, that the one person who is to work them can't.
pub data Gap { worker: Named, span: Span, reason: Absence }

pub type Absence = resting(until: Minute) | left
pub type Status = staffed | needs_cover | over

pub data ListedShift {
  shift: ShownShift,
  details: ShiftDetails,
  status: Status,
  stints: List<ShownPart>,  // What earlier engineers worked.
  // The parts and the stints, with the engineer's own minutes between them.
  turns: List<ShownPart>,
  gaps: List<Gap>,
}

pub data RotaDay { key date: Date, shifts: List<ListedShift> }
pub data Rota { clock: TeamClock, monday: Date, days: List<RotaDay>, engineers: List<Engineer> }

export query week(_: User, db: State, now: Now, day: Date?) -> Rota {
  nights = Nights(db.policy)
  clock = nights.clock(minute_of(now))
  monday = (day else clock.today).monday()
  shifts = list(db, nights.calendar.days(monday, 7), clock.now)
  days = monday.through(days_after(monday, 6)).map(date => {
    RotaDay { date, shifts: shifts.filter(listed => listed.details.date == date) }
  })

  Rota { clock, monday, days, engineers: team.engineers(db, clock.now) }
}

// The shifts that overlap a span, earliest first.
pub fn list(db: State, span: Span, now: Minute) -> List<ListedShift> {
  claim every listed in result {
    is_true_to(db, listed, now) and share_a_minute(listed.shift.span, span)
  }

  claim every id: Text {
    if db.shifts.row(id) is some(shift) and share_a_minute(shift.span, span) {
      any listed in result { listed.shift.id == id }
    }
  }

  calendar = Calendar(db.policy.zone)
  bookings.during(db.shifts, span).map(((id, shift)) => to_listed(db, calendar, id, shift, now))
}

fn to_listed(db: State, calendar: Calendar, id: Str, shift: Shift, now: Minute) -> ListedShift {
  proved require db.shifts.row(id) == shift
  claim is_true_to(db, result, now) and result.shift.id == id

  found = gaps(db, shift, now)
  prove if found.first() is some(gap) { is_missed(db, shift, gap.worker.id, gap.span.start, now) }
  prove needs_cover(db, shift, now) == not found.is_empty()
  ListedShift {
    shift: shown(db, id, shift),
    details: to_details(shift, calendar),
    status: status(is_over: shift.span.end <= now, has_gap: not found.is_empty()),
    stints: shown_parts(db, shift.stints),
    turns: shown_parts(db, workers.turns(shift)),
    gaps: found,
  }
}

table status(is_over: Bool, has_gap: Bool) -> Status {
  true  | _     => :over
  false | true  => :needs_cover
  false | false => :staffed
}

// The shifts that are under way, or start in the next seven days.
pub fn coming_week(db: State, now: Minute) -> List<ListedShift> {
  list(db, Span { start: now, end: now + 7 * minutes_in_day }, now)
}

// Why someone can't work a minute that's still to come, or none if they can.
spec fn absence(db: State, id: Str, minute: Int, now: Minute) -> Absence? {
  if (db.standings.row(id) else :left) is :left { return :left }
  back = try rest.resting_until(db.policy, db.logs, id, now)
  if minute < back { :resting(back) } else { none }
}

// Whether this is a remaining minute of the shift that's this person's, and that they can't work.
spec fn is_missed(db: State, shift: Shift, id: Str, minute: Int, now: Minute) -> Bool {
  now <= minute and works(shift, id, minute) and absence(db, id, minute, now) is not none
}

pub spec fn needs_cover(db: State, shift: Shift, now: Minute) -> Bool {
  any id: Text, minute: Int { is_missed(db, shift, id, minute, now) }
}

// A shift never looks fine while the person who is to work it should be asleep, or has gone. And it
// always does otherwise, so that nobody is called in for nothing.
spec fn are_gaps_of(found: [Gap], db: State, shift: Shift, now: Minute) -> Bool {
  are_true = every gap in found {
    every minute in gap.span.start..gap.span.end {
      is_missed(db, shift, gap.worker.id, minute, now)
        and absence(db, gap.worker.id, minute, now) == gap.reason
    }
  }

  are_all = every id: Text, minute: Int {
    if is_missed(db, shift, id, minute, now) {
      any gap in found { gap.span.start <= minute < gap.span.end }
    }
  }

  are_true and are_all
}

// Whether this is a saved shift, with its own times, people and gaps, and the status that fits.
pub spec fn is_true_to(db: State, listed: ListedShift, now: Minute) -> Bool {
  db.shifts.row(listed.shift.id) is some(shift)
    and listed.shift.span == shift.span
    and listed.shift.engineer.id == shift.engineer_id
    and are_shown(listed.shift.parts, shift.parts)
    and are_shown(listed.stints, shift.stints)
    and are_shown(listed.turns, workers.turns(shift))
    and are_gaps_of(listed.gaps, db, shift, now)
    and (listed.status is :needs_cover) == needs_cover(db, shift, now)
    and (listed.status is :over) == (shift.span.end <= now)
}

spec fn are_shown(listed: [ShownPart], saved: [Run]) -> Bool {
  listed.size == saved.size and every i in 0..saved.size {
    listed[i].worker.id == saved[i].worker_id and listed[i].span == saved[i].span
  }
}

// Earliest first.
fn gaps(db: State, shift: Shift, now: Minute) -> List<Gap> {
  claim are_gaps_of(result, db, shift, now)

  workers.turns(shift).filter_map(turn => gap_in(db, turn, now))
}

fn gap_in(db: State, turn: Run, now: Minute) -> Gap? {
  (start, end) = (max(turn.span.start, now), turn.span.end)
  if start >= end { return none }
  worker = named(db, turn.worker_id)
  if team.standing(db, turn.worker_id) is :left {
    return Gap { worker, span: Span { start, end }, reason: :left }
  }

  back = try rest.resting_until(db.policy, db.logs, turn.worker_id, now)
  if back <= start { return none }
  Gap { worker, span: Span { start, end: min(end, back) }, reason: :resting(back) }
}

pub fn shown(db: State, id: Str, shift: Shift) -> ShownShift {
  ShownShift {
    id,
    title: shift.title,
    span: shift.span,
    engineer: named(db, shift.engineer_id),
    parts: shown_parts(db, shift.parts),
  }
}

fn shown_parts(db: State, saved: [Run]) -> List<ShownPart> {
  claim are_shown(result, saved)

  saved.map(part => ShownPart { worker: named(db, part.worker_id), span: part.span })
}

fn named(db: State, id: Str) -> Named { Named { id, name: account.name_of(db, id) } }

pub fn to_details(shift: Shift, calendar: Calendar) -> ShiftDetails {
  ShiftDetails {
    title: shift.title,
    engineer_id: shift.engineer_id,
    date: calendar.date_of(shift.span.start),
    start: calendar.time_of(shift.span.start),
    end: calendar.time_of(shift.span.end),
  }
}
