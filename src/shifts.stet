// How a manager enters, changes and deletes shifts.
import calls { Edit, Seen }
import time { Date }
import server/backend { Staff, Tx }
import ../share/spans { Minute, Span, minute_of }
import ./account
import ./bookings
import ./calendar { Calendar, days_after }
import ./cover_mail { tell_cover }
import ./obstacles { may_gain }
import ./rest
import ./rota { ShiftDetails, ShownShift }
import ./runs { Run, gives }
import ./state { Shift, State }
import ./team
import ./workers { keeps_the_past, worker_at, works }

pub type Repeat = once | to_friday | for_seven_days | for_four_weeks

fn dates(first: Date, repeat: Repeat) -> List<Date> {
  (count, step) = match repeat {
    :once => (1, 1)
    :to_friday => ((5 - first.weekday()).floor_mod(7) + 1, 1)
    :for_seven_days => (7, 1)
    :for_four_weeks => (4, 7)
  }

  List.filled_by(count, i => days_after(first, i * step))
}

// Adds every repeat, or else none. The engineer may be resting, and the shift then needs cover.
export mutation add(
  _: Staff,
  edit db: State,
  edit tx: Tx,
  details: ShiftDetails,
  repeat: Repeat = :once,
) {
  check_is_on_team(db, details.engineer_id)
  calendar = Calendar(db.policy.zone)
  for date in dates(details.date, repeat) {
    // Each repeat so far is clear of every other shift, including the later repeats.
    invariant every added_id: Text {
      db.shifts.row(added_id) == (old db.shifts).row(added_id)
        or (db.shifts.row(added_id) is some(added)
          and added.parts.is_empty()
          and bookings.is_free(db.shifts, added_id, added.engineer_id, added.span))
    }

    id = tx.new_id()
    shift = to_shift(ShiftDetails { ..details, date }, calendar)
    check_can_book(db, tx, id, shift)
    db.shifts.insert(id, shift)
  }
}

export mutation update(
  _: Staff,
  edit db: State,
  edit tx: Tx,
  id: Text,
  change: Edit<ShiftDetails>,
) -> ShiftDetails {
  calendar = Calendar(db.policy.zone)
  saved = find(db, id)
  was = rota.to_details(saved, calendar)
  typed = change.over(was)

  // A new title books nobody, so there's nothing to check.
  if typed == (ShiftDetails { ..was, title: typed.title }) {
    db.shifts.put(id, Shift { ..saved, title: typed.title })
    return typed
  }

  bare = to_shift(typed, calendar, was: saved.span)
  is_handover = bare.engineer_id != saved.engineer_id
  if is_handover { check_is_on_team(db, bare.engineer_id) }
  check_can_book(db, tx, id, bare)
  if is_handover { check_can_take_over(db, tx, bare) }
  now = minute_of(tx.now)
  moved = Shift {
    ..bare,
    parts: parts_after_edit(db, id, saved, bare, now),
    stints: stints_after_edit(saved, bare, now),
  }

  proof edit_keeps_the_past(db, id, saved, moved, now)
  tell_cover(db, edit tx, id, saved, moved.parts)

  // Queuing the mail hasn't changed the time, or what was checked above.
  prove now == minute_of(tx.now)
  prove db.shifts.row(id)?.engineer_id == saved.engineer_id
  prove moved.engineer_id == saved.engineer_id
    or not bookings.is_resting_during(
      moved.span,
      rest.resting_until(db.policy, db.logs, moved.engineer_id, now),
      now,
    )
  prove every part in moved.parts { part.is_within(saved.parts) or may_gain(db, id, part, now) }
  db.shifts.put(id, moved)
  proof bookings.new_parts_stay_apart(old db.shifts, db.shifts, id, saved, moved)
  rota.to_details(moved, calendar)
}

// Whether someone covers a minute of a shift after an edit.
spec fn covers_after_edit(
  db: State,
  id: Str,
  saved: Shift,
  edited: Shift,
  now: Minute,
  person_id: Str,
  minute: Int,
) -> Bool {
  if not (edited.span.start <= minute < edited.span.end) { return false }
  if edited.engineer_id != saved.engineer_id {
    return gives(saved.parts, person_id, minute)
      and minute < now
      and person_id != edited.engineer_id
  }

  old_end = saved.span.end
  if minute < old_end { return gives(saved.parts, person_id, minute) }
  now < old_end and edited.span.start < old_end and any part in saved.parts {
    part.worker_id == person_id
      and part.span.end == old_end
      and rest.resting_until(db.policy, db.logs, person_id, now) is none
      and not rest.is_unknown(db.logs, person_id, now)
      and bookings.is_free(db.shifts, id, person_id, Span {
        start: max(part.span.start, edited.span.start),
        end: edited.span.end,
      })
  }
}

// The cover that a shift has once it's given the engineer and the times of `edited`.
fn parts_after_edit(db: State, id: Str, saved: Shift, edited: Shift, now: Minute) -> List<Run> {
  proved require edited.parts.is_empty()
  claim every person_id: Text, minute: Int {
    gives(result, person_id, minute)
      == covers_after_edit(db, id, saved, edited, now, person_id, minute)
  }

  claim every part in result { part.is_within(saved.parts) or may_gain(db, id, part, now) }
  claim edited.engineer_id != saved.engineer_id or runs.are_kept(saved.parts, edited.span, result)

  var kept = runs.inside(saved.parts, edited.span)
  if edited.engineer_id != saved.engineer_id {
    return runs.before(kept, now).filter(part => part.worker_id != edited.engineer_id)
  }

  last = copy kept.last() else return kept
  runs_late = now < saved.span.end < edited.span.end
  if not runs_late or last.span.end != saved.span.end { return kept }

  prove any part in saved.parts {
    part.worker_id == last.worker_id
      and part.span.end == saved.span.end
      and max(part.span.start, edited.span.start) == last.span.start
  }

  longer = Run { ..last, span: Span { ..last.span, end: edited.span.end } }
  if may_run_on(db, id, edited, longer, now) { kept[kept.size - 1] = longer }
  kept
}

// Whether these are a shift's stints after an edit. With a new engineer, they have only minutes
// that others have worked, and all of those that weren't covered.
spec fn are_stints_after_edit(stints: [Run], saved: Shift, edited: Shift, now: Minute) -> Bool {
  every id: Text, minute: Int {
    if edited.engineer_id == saved.engineer_id {
      gives(stints, id, minute) == (edited.span.has(minute) and gives(saved.stints, id, minute))
    } else {
      is_still_theirs = minute < now
        and edited.span.has(minute)
        and id != edited.engineer_id
        and works(saved, id, minute)
      if gives(stints, id, minute) {
        is_still_theirs
      } else {
        not is_still_theirs or gives(saved.parts, id, minute)
      }
    }
  }
}

// A new engineer takes over from now, so what has passed and wasn't covered becomes stints.
fn stints_after_edit(saved: Shift, edited: Shift, now: Minute) -> List<Run> {
  claim are_stints_after_edit(result, saved, edited, now)

  if edited.engineer_id == saved.engineer_id { return runs.inside(saved.stints, edited.span) }
  uncovered = workers.turns(saved)
    .filter(turn => turn.worker_id != edited.engineer_id and turn.kind is not :part)
    .map(turn => Run { worker_id: turn.worker_id, span: turn.span })

  runs.before(runs.inside(uncovered, edited.span), now)
}

// The parts and the stints that an edit leaves give each past minute the worker that it had.
proof fn edit_keeps_the_past(db: State, id: Str, saved: Shift, moved: Shift, now: Minute) {
  require every person_id: Text, minute: Int {
    gives(moved.parts, person_id, minute)
      == covers_after_edit(db, id, saved, moved, now, person_id, minute)
  }

  require are_stints_after_edit(moved.stints, saved, moved, now)
  claim keeps_the_past(saved, moved, now)

  if moved.engineer_id == saved.engineer_id {
    workers.same_cover_keeps_the_past(saved, moved, now)
  } else {
    prove every person_id: Text, minute: Int {
      if minute < now and saved.span.has(minute) and moved.span.has(minute) {
        (gives(moved.parts, person_id, minute) or gives(moved.stints, person_id, minute))
          == (person_id != moved.engineer_id and works(saved, person_id, minute))
      }
    }

    prove every minute: Minute {
      if minute < now and saved.span.has(minute) and moved.span.has(minute) {
        works(saved, worker_at(saved, minute), minute)
          and works(moved, worker_at(saved, minute), minute)
          and worker_at(moved, minute) == worker_at(saved, minute)
      }
    }
  }
}

// A part that runs on gains minutes, so it meets the same obstacles as a new one, apart from its
// colleague's standing. A leaver is let through on purpose. The extra minutes then show as a gap
// with the rest of their part, and don't fall to the engineer unnoticed.
fn may_run_on(db: State, id: Str, edited: Shift, longer: Run, now: Minute) -> Bool {
  proved require edited.parts.is_empty() and longer.worker_id != edited.engineer_id
  claim result == may_gain(db, id, longer, now)

  colleague = team.engineer(db, longer.worker_id, now)
  obstacles.find(db, id, edited, colleague, longer.span, now) is none | some(:invited | :left)
}

export mutation delete(_: Staff, edit db: State, edit tx: Tx, seen: Seen<ShownShift>) {
  saved = find_as_seen(db, seen)
  if saved.span.end > minute_of(tx.now) { tell_cover(db, edit tx, seen.value.id, saved, []) }
  db.shifts.remove(seen.value.id)
}

fn find(db: State, id: Str) -> Shift {
  db.shifts.get(id) else fail calls.not_found("That shift has been deleted.")
}

pub fn find_as_seen(db: State, seen: Seen<ShownShift>) -> Shift {
  saved = find(db, seen.value.id)
  seen.check_unchanged(rota.shown(db, seen.value.id, saved))
  saved
}

fn to_shift(details: ShiftDetails, calendar: Calendar, was: Span? = none) -> Shift {
  ShiftDetails { title, engineer_id, date, start, end } = details
  span = calendar.span(date, start, end, was_start: was?.start, was_end: was?.end, is_planned: true)
  Shift { title, engineer_id, span }
}

// Someone who has left keeps the shifts that they have, but can't be chosen for another.
fn check_is_on_team(db: State, engineer_id: Str) {
  if team.standing(db, engineer_id) is :left {
    fail calls.invalid("Choose an engineer who is on the team.", field: "engineer_id")
  }
}

fn check_can_book(db: State, tx: Tx, id: Str, shift: Shift) {
  if shift.span.end <= minute_of(tx.now) {
    fail calls.invalid("That shift would already be over.", field: "date")
  }

  if bookings.clash(db.shifts, id, shift.engineer_id, shift.span) is some(other) {
    name = account.name_of(db, shift.engineer_id)
    day = Calendar(db.policy.zone).day_text(other.start)
    fail calls.invalid("{name} is already booked for {other.title} at that time on {day}.")
  }
}

// Otherwise a manager could make a resting engineer the cover by editing the shift.
fn check_can_take_over(db: State, tx: Tx, shift: Shift) {
  now = minute_of(tx.now)
  back = rest.resting_until(db.policy, db.logs, shift.engineer_id, now)
  name = account.name_of(db, shift.engineer_id)
  if bookings.is_resting_during(shift.span, back, now) {
    fail calls.invalid("{name} is in protected rest during this shift.", field: "engineer_id")
  }

  if rest.is_unknown(db.logs, shift.engineer_id, now) {
    fail calls.invalid(obstacles.refusal(:unended_interruption, name, now), field: "engineer_id")
  }
}
