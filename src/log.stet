// An engineer's own log of interruptions.
import calls
import time { Date, TimeOfDay }
import server/backend { Now, Tx, User }
import server/private_rows { Private }
import ../share/spans { Minute, minute_of, minutes_in_day }
import ./access
import ./calendar { Calendar }
import ./state { Interruption, Note, State }

// An interruption as it's typed. `date` is the day that it started.
pub data Details { date: Date, start: TimeOfDay, end: TimeOfDay, note: Note = "" }

pub data Entry { key id: Text, start: Minute, end: Minute?, note: Text }

export query recent(user: User, db: State, now: Now) -> List<Entry> {
  since = minute_of(now) - 7 * minutes_in_day
  access.log(db, user, user.id, since).map(((id, saved)) => {
    Entry { id, start: saved.start, end: saved.end, note: saved.note }
  })
}

export mutation add(user: User, edit db: State, edit tx: Tx, details: Details) {
  interruption = to_interruption(details, Calendar(db.policy.zone))
  check_times(interruption, minute_of(tx.now))
  db.logs.insert(tx.new_id(), Private(user.id, interruption))
}

fn to_interruption(details: Details, calendar: Calendar) -> Interruption {
  if details.start == details.end {
    fail calls.invalid("It has to end at least a minute after it starts.", field: "end")
  }

  span = calendar.span(details.date, details.start, details.end)
  Interruption { start: span.start, end: span.end, note: details.note }
}

// The minute that's under way counts as having happened.
fn check_times(interruption: Interruption, now: Minute) {
  if interruption.start > now {
    fail calls.invalid("That hasn't happened yet. Check the day and the time.", field: "start")
  }

  if interruption.end is some(end) and end > now + 1 {
    fail calls.invalid("That end is still in the future.", field: "end")
  }

  if interruption.start < now - 366 * minutes_in_day {
    fail calls.invalid("That's more than a year ago. Check the date.", field: "date")
  }
}
