// One night for the whole team, and the shifts of the day after it.
import time { Date }
import server/backend { Now, User }
import ../share/spans { Minute, minute_of }
import ./access
import ./policy { Day, Nights, TeamClock }
import ./rota { ListedShift }
import ./state { State }
import ./summary { Summary }
import ./team { Engineer }

// `summary` is none for a teammate, whose log the user may not read.
pub data BoardRow { engineer: Engineer, summary: Summary?, is_on_incident: Bool }

pub data Board {
  clock: TeamClock,
  rest_minutes: Int,
  day: Day,
  rows: List<BoardRow>,
  shifts: List<ListedShift>,
  uncovered: List<ListedShift>,  // These are in the coming week, whichever night is shown.
}

// With no morning, or one that's still to come, it shows the last night that has begun.
export query show(user: User, db: State, now: Now, morning: Date?) -> Board {
  // Every shift of the next seven days that needs cover is listed as needing it, and no other is.
  claim succeeds and every id: Text {
    if db.shifts.row(id) is some(shift)
        and shift.span.start < minute_of(now) + 7 * 24 * 60
        and rota.needs_cover(db, shift, minute_of(now)) {
      any listed in result.uncovered { listed.shift.id == id }
    }
  }

  claim succeeds and every listed in result.uncovered {
    rota.is_true_to(db, listed, minute_of(now)) and listed.status is :resting(_) | :left
  }

  nights = Nights(db.policy)
  clock = nights.clock(minute_of(now))
  day = nights.day(min(morning else clock.latest_morning, clock.latest_morning))
  Board {
    clock,
    rest_minutes: db.policy.rest_minutes(),
    day,
    rows: team.engineers(db, clock.now).map(engineer => to_row(db, user, engineer, day, clock.now)),
    shifts: rota.list(db, day.whole, clock.now),
    uncovered: rota.coming_week(db, clock.now)
      .filter(listed => listed.status is :resting(_) | :left),
  }
}

fn to_row(db: State, user: User, engineer: Engineer, day: Day, now: Minute) -> BoardRow {
  if not access.may_read_log(user, engineer.id) {
    return BoardRow { engineer, summary: none, is_on_incident: false }
  }

  work = access.work(db, user, engineer.id, day.night, now)
  BoardRow {
    engineer,
    summary: summary.summarize(db.policy, day, work, now),
    is_on_incident: access.ongoing_entry(db, user, engineer.id) is not none,
  }
}
