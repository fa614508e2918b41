// How a manager enters, changes and deletes shifts. shift_edits.stet says what an edit does to
// the cover.
import calls { Edit, Seen }
import time { Date }
import server/backend { Staff, Tx }
import ../share/dates { days_after }
import ../share/spans { Span, minute_of }
import ./account
import ./bookings
import ./calendar { Calendar }
import ./cover_mail { tell_cover }
import ./obstacles
import ./rest
import ./rota { ShiftDetails, ShownShift }
import ./shift_edits
import ./state { Shift, State }
import ./team

pub type Repeat = once | to_friday | for_seven_days | for_four_weeks

fn dates(first: Date, repeat: Repeat) -> List<Date> {
  (count, step) = match repeat {
    :once => (1, 1)
    :to_friday => ((5 - first.weekday()).floor_mod(7) + 1, 1)
    :for_seven_days => (7, 1)
    :for_four_weeks => (4, 7)
  }

  List.filled_by(count, i => days_after(first, i * step))
}

// Adds every repeat, or else none. The engineer may be resting, and the shift then needs cover.
export mutation add(
  _: Staff,
  edit db: State,
  edit tx: Tx,
  details: ShiftDetails,
  repeat: Repeat = :once,
) {
  check_is_on_team(db, details.engineer_id)
  calendar = Calendar(db.policy.zone)
  for date in dates(details.date, repeat) {
    // Each repeat so far is new, and is clear of every other shift, including the later repeats.
    invariant every added_id: Text {
      db.shifts.row(added_id) == (old db.shifts).row(added_id)
        or (db.shifts.row(added_id) is some(added)
          and (old db.shifts).row(added_id) is none
          and added.parts.is_empty()
          and bookings.is_free(db.shifts, added_id, added.engineer_id, added.span))
    }

    id = tx.new_id()
    shift = to_shift(ShiftDetails { ..details, date }, calendar)
    check_can_book(db, tx, id, shift)
    db.shifts.insert(id, shift)
  }
}

export mutation update(
  _: Staff,
  edit db: State,
  edit tx: Tx,
  id: Text,
  change: Edit<ShiftDetails>,
) -> ShiftDetails {
  calendar = Calendar(db.policy.zone)
  saved = find(db, id)
  was = rota.to_details(saved, calendar)
  typed = change.over(was)

  // A new title books nobody, so there's nothing to check.
  if typed == (ShiftDetails { ..was, title: typed.title }) {
    db.shifts.put(id, Shift { ..saved, title: typed.title })
    return typed
  }

  edited = to_shift(typed, calendar, was: saved.span)
  is_handover = edited.engineer_id != saved.engineer_id
  if is_handover { check_is_on_team(db, edited.engineer_id) }
  check_can_book(db, tx, id, edited)
  if is_handover { check_can_take_over(db, tx, edited) }

  moved = shift_edits.carry_over(db, id, saved, edited, minute_of(tx.now))
  save_change(edit db, edit tx, id, saved, moved)
  rota.to_details(moved, calendar)
}

// Saves a shift in place of what it `was`, and mails the colleagues whose cover that changes.
pub fn save_change(edit db: State, edit tx: Tx, id: Str, was: Shift, shift: Shift) {
  proved require db.shifts.row(id) == was
  proved require (shift.engineer_id == was.engineer_id and shift.span == was.span)
    or bookings.is_free(db.shifts, id, shift.engineer_id, shift.span)
  proved require every part in shift.parts {
    part.is_within(was.parts) or bookings.is_free(db.shifts, id, part.worker_id, part.span)
  }

  claim not bookings.makes_double_booking(db.shifts, id, was, shift)
  claim if bookings.are_apart(old db.shifts) { bookings.are_apart(db.shifts) }

  tell_cover(db, edit tx, id, was, shift.parts)
  db.shifts.put(id, shift)
  proof bookings.new_parts_stay_apart(old db.shifts, db.shifts, id, was, shift)
}

export mutation delete(_: Staff, edit db: State, edit tx: Tx, seen: Seen<ShownShift>) {
  saved = find_as_seen(db, seen)
  if saved.span.end > minute_of(tx.now) { tell_cover(db, edit tx, seen.value.id, saved, []) }
  db.shifts.remove(seen.value.id)
}

fn find(db: State, id: Str) -> Shift {
  db.shifts.get(id) else fail calls.not_found("That shift has been deleted.")
}

pub fn find_as_seen(db: State, seen: Seen<ShownShift>) -> Shift {
  saved = find(db, seen.value.id)
  seen.check_unchanged(rota.shown(db, seen.value.id, saved))
  saved
}

fn to_shift(details: ShiftDetails, calendar: Calendar, was: Span? = none) -> Shift {
  ShiftDetails { title, engineer_id, date, start, end } = details
  span = calendar.span(date, start, end, was_start: was?.start, was_end: was?.end, is_planned: true)
  Shift { title, engineer_id, span }
}

// Someone who has left keeps the shifts that they have, but can't be chosen for another.
fn check_is_on_team(db: State, engineer_id: Str) {
  if team.standing(db, engineer_id) is :left {
    fail calls.invalid("Choose an engineer who is on the team.", field: "engineer_id")
  }
}

fn check_can_book(db: State, tx: Tx, id: Str, shift: Shift) {
  if shift.span.end <= minute_of(tx.now) {
    fail calls.invalid("That shift would already be over.", field: "date")
  }

  if bookings.clash(db.shifts, id, shift.engineer_id, shift.span) is some(other) {
    name = account.name_of(db, shift.engineer_id)
    day = Calendar(db.policy.zone).day_text(other.start)
    fail calls.invalid("{name} is already booked for {other.title} at that time on {day}.")
  }
}

// Otherwise a manager could make a resting engineer the cover by editing the shift.
fn check_can_take_over(db: State, tx: Tx, shift: Shift) {
  now = minute_of(tx.now)
  back = rest.resting_until(db.policy, db.logs, shift.engineer_id, now)
  name = account.name_of(db, shift.engineer_id)
  if bookings.is_resting_during(shift.span, back, now) {
    fail calls.invalid("{name} is in protected rest during this shift.", field: "engineer_id")
  }

  if rest.is_unknown(db.logs, shift.engineer_id, now) {
    fail calls.invalid(obstacles.refusal(:unended_interruption, name, now), field: "engineer_id")
  }
}
