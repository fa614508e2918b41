// An engineer's own status, and starting and ending an interruption with one tap each.
import calls
import server/backend { Now, Tx, User }
import server/private_rows { Private }
import ../share/spans { Minute, minute_of, minutes_in_day }
import ./access
import ./calendar { Calendar }
import ./log { Entry }
import ./rest
import ./rota { ListedShift }
import ./state { Interruption, State }

pub data OwnStatus { ongoing: Entry?, resting_until: Minute?, next_shift: ListedShift? }

export query status(user: User, db: State, now: Now) -> OwnStatus {
  ongoing = access.ongoing_entry(db, user, user.id)
  OwnStatus {
    ongoing: ongoing.map(((id, saved)) => log.to_entry(id, saved, Calendar(db.policy.zone))),
    resting_until: rest.resting_until(db.policy, db.logs, user.id, minute_of(now)),
    next_shift: rota.coming_week(db, minute_of(now)).first_where(listed => {
      listed.shift.engineer.id == user.id
        or listed.shift.parts.any(part => part.worker.id == user.id)
    }),
  }
}

export mutation begin(user: User, edit db: State, edit tx: Tx) {
  log.insert(edit db, edit tx, user, Interruption { start: minute_of(tx.now), end: none, note: "" })
}

export mutation finish(user: User, edit db: State, edit tx: Tx, id: Text) {
  (saved, now) = (access.own_entry(db, user, id), minute_of(tx.now))
  if saved.end is not none { fail calls.invalid("That interruption has already ended.") }
  log.check_clock_has_reached(saved, now)
  if now - saved.start > minutes_in_day {
    fail calls.invalid("That began more than a day ago, so enter the time that it ended.")
  }

  db.logs.put(id, Private(user.id, Interruption { ..saved, end: saved.span(now).end }))
}
