// How the last four weeks of nights were shared out.
import fields
import time { Date }
import server/backend { Now, Staff, User }
import ../share/dates { days_after }
import ../share/spans { Minute, minute_of }
import ./bookings
import ./policy { Day, Nights }
import ./state { State }
import ./summary { Verdict }
import ./team { Engineer }

const night_count = 28

pub data NightVerdict { key morning: Date, verdict: Verdict }

pub data Load {
  id: Text,
  name: Text,
  nights: List<NightVerdict>,  // oldest first
  short_nights: Int,
  interruption_count: Int,
  minutes_worked: Int,
  recent_covers: Int,
}

pub Load is fields.Fields

export query loads(staff: Staff, db: State, now: Now) -> List<Load> {
  (nights, minute) = (Nights(db.policy), minute_of(now))
  first = days_after(nights.latest(minute), 1 - night_count)
  days = List.filled_by(night_count, i => nights.day(days_after(first, i)))
  team.engineers(db, minute).map(engineer => load(db, User.of_staff(staff), engineer, days, minute))
}

fn load(db: State, user: User, engineer: Engineer, days: [Day], now: Minute) -> Load {
  summaries = summary.of_days(db, user, engineer.id, days, now)
  Load {
    id: engineer.id,
    name: engineer.name,
    nights: List.filled_by(days.size, i => NightVerdict {
      morning: days[i].morning,
      verdict: summaries[i].verdict,
    }),
    short_nights: summaries.count(night => night.verdict is :too_short),
    interruption_count: summaries.sum(night => night.interruption_count),
    minutes_worked: summaries.sum(night => night.minutes_worked),
    recent_covers: bookings.recent_covers(db.shifts, engineer.id, now),
  }
}
