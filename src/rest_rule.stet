// Reading and changing the rest rule.
import calls { Edit }
import text_search
import tzdata
import server/backend { Now, Staff, Tx, User }
import ../share/spans { Minute, Span, minute_of }
import ./account
import ./bookings
import ./calendar { Calendar }
import ./policy { Policy }
import ./rest
import ./rota { ShiftDetails }
import ./state { State }

export query current(_: User, db: State) -> Policy { db.policy }

// How many shifts that aren't over would read differently in a new zone, and the earliest of them.
pub data MovedShifts { count: Int, was: ShiftDetails, becomes: ShiftDetails }

// What a manager has to confirm before this rule is saved, if anything. One that can't be saved is
// refused here too, so that they aren't asked for nothing.
// allow(mass-assignment): it's only compared with the saved rule.
export query to_confirm(_: Staff, db: State, now: Now, change: Edit<Policy>) -> MovedShifts? {
  changed = change.over(db.policy)
  check_can_apply(db, changed, minute_of(now))
  moved_shifts(db, changed.zone, minute_of(now))
}

// allow(mass-assignment): a manager may set every field of the policy.
export mutation update(
  _: Staff,
  edit db: State,
  edit tx: Tx,
  change: Edit<Policy>,
  confirmed: MovedShifts? = none,
) -> Policy {
  (changed, now) = (change.over(db.policy), minute_of(tx.now))
  check_can_apply(db, changed, now)
  if moved_shifts(db, changed.zone, now) is some(moved) and moved != confirmed {
    fail calls.invalid("The shifts have changed. Save again to see how this zone would move them.")
  }

  db.policy = changed
  changed
}

fn check_can_apply(db: State, changed: Policy, now: Minute) {
  if changed.problem() is some(problem) { fail problem }

  // Naming the last to return tells the manager when to try again.
  if rest.cut_short(db.policy, changed, db.logs, now).max_by(it => it.1) is some((id, back)) {
    (name, until) = (account.name_of(db, id), Calendar(db.policy.zone).minute_text(back))
    fail calls.invalid(
      "{name} is resting until {until} ({db.policy.zone}), and this change would cut that short."
    )
  }
}

fn moved_shifts(db: State, zone: Str, now: Minute) -> MovedShifts? {
  if zone == db.policy.zone { return none }
  (current, chosen) = (Calendar(db.policy.zone), Calendar(zone))
  moved = bookings.during(db.shifts, Span { start: now, end: Int.max_value() })
    .map(((_, shift)) => (rota.to_details(shift, current), rota.to_details(shift, chosen)))
    .filter(((was, becomes)) => was != becomes)

  (was, becomes) = try moved.first()
  MovedShifts { count: moved.size, was, becomes }
}

export query zones_matching(_: Staff, typed: Text) -> List<Text> {
  var names = tzdata.names().filter(name => {
    text_search.contains(name.replace("_", " "), typed.replace("_", " "))
  })

  names.truncate(8)
  names
}
