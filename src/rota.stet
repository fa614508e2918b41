// The shifts as everyone on the team sees them.
import time { Date }
import server/backend { Now, User }
import ../share/dates { days_after }
import ../share/spans { Minute, Span, minute_of, minutes_in_day }
import ./account
import ./bookings { share_a_minute }
import ./calendar { Calendar, ClockTime }
import ./policy { Nights, TeamClock }
import ./rest
import ./runs { Run }
import ./state { Shift, ShiftTitle, State }
import ./team { Engineer }
import ./workers { Turn, TurnKind, works }

// A shift as it's typed. If `end` is no later than `start`, it's on the next day.
pub data ShiftDetails {
  title: ShiftTitle,
  engineer_id: Text,
  date: Date,
  start: ClockTime,
  end: ClockTime,
}

pub data Named { id: Text, name: Text }
pub data ShownPart { worker: Named, span: Span }

// A shift as a manager saw it when they decided something about it.
pub data ShownShift { id: Text, title: Text, span: Span, engineer: Named, parts: List<ShownPart> }

// The minutes of a turn, from now on, that its worker can't work.
pub data Gap { span: Span, reason: Absence }

pub data ShownTurn { kind: TurnKind, worker: Named, span: Span, gap: Gap? }

pub type Absence = resting(until: Minute) | left
pub type Status = staffed | needs_cover | over

// `turns` says who works each minute, earliest first. `shift` has the parts too, since it's sent
// back with a decision, which is refused if they've changed.
pub data ListedShift {
  shift: ShownShift,
  details: ShiftDetails,
  status: Status,
  turns: List<ShownTurn>,
}

pub data RotaDay { key date: Date, shifts: List<ListedShift> }
pub data Rota { clock: TeamClock, monday: Date, days: List<RotaDay>, engineers: List<Engineer> }

export query week(_: User, db: State, now: Now, day: Date?) -> Rota {
  nights = Nights(db.policy)
  clock = nights.clock(minute_of(now))
  monday = (day else clock.today).monday()
  shifts = list(db, nights.calendar.days(monday, 7), clock.now)
  days = monday.through(days_after(monday, 6)).map(date => {
    RotaDay { date, shifts: shifts.filter(listed => listed.details.date == date) }
  })

  Rota { clock, monday, days, engineers: team.engineers(db, clock.now) }
}

// The shifts that overlap a span, earliest first.
pub fn list(db: State, span: Span, now: Minute) -> List<ListedShift> {
  claim every listed in result {
    is_true_to(db, listed, now) and share_a_minute(listed.shift.span, span)
  }

  claim every id: Text {
    if db.shifts.row(id) is some(shift) and share_a_minute(shift.span, span) {
      any listed in result { listed.shift.id == id }
    }
  }

  calendar = Calendar(db.policy.zone)
  bookings.during(db.shifts, span).map(((id, shift)) => to_listed(db, calendar, id, shift, now))
}

fn to_listed(db: State, calendar: Calendar, id: Str, shift: Shift, now: Minute) -> ListedShift {
  proved require db.shifts.row(id) == shift
  claim is_true_to(db, result, now) and result.shift.id == id

  turns = shown_turns(db, shift, now)
  has_gap = turns.any(turn => turn.gap is not none)
  prove every turn in turns {
    if turn.gap is some(gap) { is_missed(db, shift, turn.worker.id, gap.span.start, now) }
  }

  prove needs_cover(db, shift, now) == has_gap
  ListedShift {
    shift: shown(db, id, shift),
    details: to_details(shift, calendar),
    status: status(is_over: shift.span.end <= now, has_gap: has_gap),
    turns,
  }
}

table status(is_over: Bool, has_gap: Bool) -> Status {
  true  | _     => :over
  false | true  => :needs_cover
  false | false => :staffed
}

// The shifts that are under way, or start in the next seven days.
pub fn coming_week(db: State, now: Minute) -> List<ListedShift> {
  list(db, Span { start: now, end: now + 7 * minutes_in_day }, now)
}

// Why someone can't work a minute that's still to come, or none if they can.
spec fn absence(db: State, id: Str, minute: Int, now: Minute) -> Absence? {
  if (db.standings.row(id) else :left) is :left { return :left }
  back = try rest.resting_until(db.policy, db.logs, id, now)
  if minute < back { :resting(back) } else { none }
}

// Whether this is a remaining minute of the shift that's this person's, and that they can't work.
spec fn is_missed(db: State, shift: Shift, id: Str, minute: Int, now: Minute) -> Bool {
  now <= minute and works(shift, id, minute) and absence(db, id, minute, now) is not none
}

pub spec fn needs_cover(db: State, shift: Shift, now: Minute) -> Bool {
  any id: Text, minute: Int { is_missed(db, shift, id, minute, now) }
}

// A shift never looks fine while the person who is to work it should be asleep, or has gone. And it
// always does otherwise, so that nobody is called in for nothing.
spec fn have_true_gaps(turns: [ShownTurn], db: State, shift: Shift, now: Minute) -> Bool {
  are_true = every turn in turns {
    if turn.gap is some(gap) {
      turn.span.start <= gap.span.start
        and gap.span.end <= turn.span.end
        and every minute in gap.span.start..gap.span.end {
          is_missed(db, shift, turn.worker.id, minute, now)
            and absence(db, turn.worker.id, minute, now) == gap.reason
        }
    }
  }

  are_all = every id: Text, minute: Int {
    if is_missed(db, shift, id, minute, now) {
      any turn in turns {
        turn.gap is some(gap) and gap.span.start <= minute < gap.span.end
      }
    }
  }

  are_true and are_all
}

// Whether this is a saved shift, with its own times, people and gaps, and the status that fits.
pub spec fn is_true_to(db: State, listed: ListedShift, now: Minute) -> Bool {
  db.shifts.row(listed.shift.id) is some(shift)
    and listed.shift.span == shift.span
    and listed.shift.engineer.id == shift.engineer_id
    and are_shown_parts(listed.shift.parts, shift.parts)
    and are_shown_turns(listed.turns, workers.turns(shift))
    and have_true_gaps(listed.turns, db, shift, now)
    and (listed.status is :needs_cover) == needs_cover(db, shift, now)
    and (listed.status is :over) == (shift.span.end <= now)
}

spec fn are_shown_parts(listed: [ShownPart], parts: [Run]) -> Bool {
  listed.size == parts.size and every i in 0..parts.size {
    listed[i].worker.id == parts[i].worker_id and listed[i].span == parts[i].span
  }
}

spec fn are_shown_turns(listed: [ShownTurn], turns: [Turn]) -> Bool {
  listed.size == turns.size and every i in 0..turns.size {
    listed[i].kind == turns[i].kind
      and listed[i].worker.id == turns[i].worker_id
      and listed[i].span == turns[i].span
  }
}

fn shown_turns(db: State, shift: Shift, now: Minute) -> List<ShownTurn> {
  claim are_shown_turns(result, workers.turns(shift))
  claim have_true_gaps(result, db, shift, now)

  workers.turns(shift).map(turn => ShownTurn {
    kind: turn.kind,
    worker: named(db, turn.worker_id),
    span: turn.span,
    gap: gap_in(db, turn, now),
  })
}

fn gap_in(db: State, turn: Turn, now: Minute) -> Gap? {
  (start, end) = (max(turn.span.start, now), turn.span.end)
  if start >= end { return none }
  if team.standing(db, turn.worker_id) is :left {
    return Gap { span: Span { start, end }, reason: :left }
  }

  back = try rest.resting_until(db.policy, db.logs, turn.worker_id, now)
  if back <= start { return none }
  Gap { span: Span { start, end: min(end, back) }, reason: :resting(back) }
}

pub fn shown(db: State, id: Str, shift: Shift) -> ShownShift {
  claim are_shown_parts(result.parts, shift.parts)

  ShownShift {
    id,
    title: shift.title,
    span: shift.span,
    engineer: named(db, shift.engineer_id),
    parts: shift.parts.map(part => ShownPart {
      worker: named(db, part.worker_id),
      span: part.span,
    }),
  }
}

fn named(db: State, id: Str) -> Named { Named { id, name: account.name_of(db, id) } }

pub fn to_details(shift: Shift, calendar: Calendar) -> ShiftDetails {
  ShiftDetails {
    title: shift.title,
    engineer_id: shift.engineer_id,
    date: calendar.date_of(shift.span.start),
    start: calendar.time_of(shift.span.start),
    end: calendar.time_of(shift.span.end),
  }
}
