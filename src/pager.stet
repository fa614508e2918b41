// An engineer's own status, and starting and ending an interruption with one tap each.
import calls
import server/backend { Now, Tx, User }
import server/private_rows { Private }
import ../share/spans { Minute, Span, minute_of, minutes_in_day }
import ./access
import ./calendar { Calendar }
import ./log { Entry }
import ./rest
import ./rota { ListedShift, ShownShift }
import ./state { Interruption, State }

// `span` is that of the engineer's first turn in the shift that isn't over.
pub data NextShift { listed: ListedShift, span: Span }

pub data OwnStatus {
  ongoing: Entry?,
  resting_until: Minute?,
  next_shift: NextShift?,
  covered_shift: ShownShift?,  // One of theirs before that, which colleagues cover to its end.
}

export query status(user: User, db: State, now: Now) -> OwnStatus {
  ongoing = access.ongoing_entry(db, user, user.id)
  week = rota.coming_week(db, minute_of(now))
  turns = week.filter_map(listed => next_turn(listed, user.id, minute_of(now)))
  next_shift: read NextShift? = turns.min_by(next => next.span.start)

  OwnStatus {
    ongoing: ongoing.map(((id, saved)) => log.to_entry(id, saved, Calendar(db.policy.zone))),
    resting_until: rest.resting_until(db.policy, db.logs, user.id, minute_of(now)),
    next_shift,
    covered_shift: week.first_where(listed => {
      listed.shift.engineer.id == user.id
        and not (next_shift is some(next) and next.span.start < listed.shift.span.end)
    })?.shift,
  }
}

fn next_turn(listed: ListedShift, engineer_id: Str, now: Minute) -> NextShift? {
  turn = try listed.turns.first_where(it => it.worker.id == engineer_id and it.span.end > now)
  NextShift { listed, span: turn.span }
}

export mutation begin(user: User, edit db: State, edit tx: Tx) {
  log.insert(edit db, edit tx, user, Interruption { start: minute_of(tx.now), end: none, note: "" })
}

export mutation finish(user: User, edit db: State, edit tx: Tx, id: Text) {
  (saved, now) = (access.own_entry(db, user, id), minute_of(tx.now))
  if saved.end is not none { fail calls.invalid("That interruption has already ended.") }
  log.check_clock_has_reached(saved, now)
  if now - saved.start > minutes_in_day {
    fail calls.invalid("That began more than a day ago, so enter the time that it ended.")
  }

  db.logs.put(id, Private(user.id, Interruption { ..saved, end: saved.span(now).end }))
}
