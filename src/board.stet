// One night for the whole team, and the shifts of the day after it.
import time { Date }
import server/backend { Now, User }
import ../share/spans { Minute, Span, minute_of }
import ./access
import ./policy { Day, Nights, TeamClock }
import ./rest
import ./roles { Role }
import ./rota { ListedShift }
import ./state { State }
import ./summary { Summary }
import ./team { Engineer }

// `summary` is none for a teammate, whose log the user may not read.
pub data BoardRow { engineer: Engineer, summary: Summary?, is_on_incident: Bool }

pub data Board {
  clock: TeamClock,
  rest_minutes: Int,
  day: Day,
  rows: List<BoardRow>,
  shifts: List<ListedShift>,     // These overlap `day.whole`, or the date of its morning.
  uncovered: List<ListedShift>,  // These are in the coming week, whichever night is shown.
}

// With no morning, or one that's still to come, it shows the last night that has begun.
export query show(user: User, db: State, now: Now, morning: Date?) -> Board {
  // Every shift of the next seven days that needs cover is listed as needing it, and no other is.
  claim succeeds and every id: Text {
    if db.shifts.row(id) is some(shift)
        and shift.span.start < minute_of(now) + 7 * 24 * 60
        and rota.needs_cover(db, shift, minute_of(now)) {
      any listed in result.uncovered { listed.shift.id == id }
    }
  }

  claim succeeds and every listed in result.uncovered {
    rota.is_true_to(db, listed, minute_of(now))
      and listed.shift.span.start < minute_of(now) + 7 * 24 * 60
      and listed.status is :needs_cover
  }

  // A night is shown as its log has it, and only to its engineer and the managers.
  claim succeeds
    and every row in result.rows { is_true_row(row, db, user, result.day.night, minute_of(now)) }

  // It opens on the night that `summary.shown_rest_is_enforced` calls the latest.
  claim succeeds
    and if morning is none {
      result.day.night == Nights(db.policy).before(Nights(db.policy).latest(minute_of(now)))
    }

  nights = Nights(db.policy)
  clock = nights.clock(minute_of(now))
  day = nights.day(min(morning else clock.latest_morning, clock.latest_morning))
  date = nights.calendar.days(day.morning, 1)
  shown = Span { start: min(day.whole.start, date.start), end: max(day.whole.end, date.end) }
  Board {
    clock,
    rest_minutes: db.policy.rest_minutes(),
    day,
    rows: rows(db, user, day, clock.now),
    shifts: rota.list(db, shown, clock.now),
    uncovered: rota.coming_week(db, clock.now).filter(listed => listed.status is :needs_cover),
  }
}

spec fn is_true_row(row: BoardRow, db: State, user: User, night: Span, now: Minute) -> Bool {
  id = row.engineer.id
  row.engineer.resting_until == rest.resting_until(db.policy, db.logs, id, now)
    and if id == user.id or user.role >= Role.manager.rank() {
      row.summary is some(shown) and summary.is_true_of(shown, db, id, night, now)
    } else {
      row.summary is none and not row.is_on_incident
    }
}

fn rows(db: State, user: User, day: Day, now: Minute) -> List<BoardRow> {
  claim every row in result { is_true_row(row, db, user, day.night, now) }

  team.engineers(db, now).map(engineer => to_row(db, user, engineer, day, now))
}

fn to_row(db: State, user: User, engineer: Engineer, day: Day, now: Minute) -> BoardRow {
  proved require engineer.resting_until == rest.resting_until(db.policy, db.logs, engineer.id, now)
  claim is_true_row(result, db, user, day.night, now)

  if not access.may_read_log(user, engineer.id) {
    return BoardRow { engineer, summary: none, is_on_incident: false }
  }

  BoardRow {
    engineer,
    summary: summary.of_days(db, user, engineer.id, [day], now)[0],
    is_on_incident: access.ongoing_entry(db, user, engineer.id) is not none,
  }
}
