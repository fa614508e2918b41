// How a manager gives part of a shift to a colleague, and takes it back. obstacles.stet says who
// may be given it, and picker.stet who is offered first.
import calls { Seen }
import server/backend { Now, Staff, Tx, User }
import ../share/spans { Minute, Span, minute_of }
import ./bookings
import ./calendar { Calendar, ClockTime }
import ./obstacles
import ./picker { Candidate }
import ./rota { ShownShift }
import ./runs { Run, gives }
import ./shifts
import ./state { Shift, State }
import ./team
import ./workers

// A part as it's typed, and what that comes to in its shift.
pub data PartTimes { from: ClockTime, until: ClockTime }
pub type Reading = part(Span) | refused(Text)

fn read_times(db: State, shift: Shift, times: PartTimes, now: Minute) -> Reading {
  claim if result is :part(span) {
    max(shift.span.start, now) <= span.start and span.end <= shift.span.end
  }

  if shift.span.end <= now { return :refused("That shift is already over.") }
  typed = Calendar(db.policy.zone).part_of(shift.span, times.from, times.until)
    else return :refused("Those times don't fit in the shift.")
  if typed.end <= now { return :refused("That part would already be over.") }
  :part(Span { ..typed, start: max(typed.start, now) })
}

// There are no candidates if the times are refused.
pub data Offer { reading: Reading, candidates: List<Candidate> = [] }

// Who could cover a shift at these times, best choice first.
export query offer(staff: Staff, db: State, now: Now, shift_id: Text, times: PartTimes?) -> Offer {
  claim succeeds and picker.are_in_fair_order(db, result.candidates, minute_of(now))
  claim succeeds
    and every candidate in result.candidates { picker.is_true_to(db, candidate, minute_of(now)) }

  shift = db.shifts.get(shift_id)
    else return Offer { reading: :refused("That shift has been deleted.") }
  typed = times
    else return Offer { reading: :refused("Enter From and Until, and leave out the seconds.") }
  reading = read_times(db, shift, typed, minute_of(now))
  :part(span) = reading else return Offer { reading }
  candidates = picker.ranked(db, User.of_staff(staff), shift_id, shift, span, minute_of(now))
  Offer { reading, candidates }
}

// The colleague's rest is worked out here, from their log as it is now, whatever the screen showed.
export mutation assign(
  _: Staff,
  edit db: State,
  edit tx: Tx,
  seen: Seen<ShownShift>,
  cover_id: Text,
  times: PartTimes,
) {
  (id, now) = (seen.value.id, minute_of(tx.now))
  shift = shifts.find_as_seen(db, seen)
  span = match read_times(db, shift, times, now) {
    :part(found) => found
    :refused(why) => fail calls.invalid(why)
  }

  colleague = team.engineer(db, cover_id, now)
  if obstacles.find(db, id, shift, colleague, span, now) is some(obstacle) {
    fail calls.invalid(obstacles.refusal(obstacle, colleague.name, now))
  }

  part = Run { worker_id: cover_id, span }
  set_parts(edit db, edit tx, id, shift, runs.adding(shift.parts, part))
}

// Gives what's left of the part that begins at `start` back to the shift's engineer. If they're
// still resting, it needs cover again.
export mutation remove(
  _: Staff,
  edit db: State,
  edit tx: Tx,
  seen: Seen<ShownShift>,
  start: Minute,
) {
  (id, now) = (seen.value.id, minute_of(tx.now))
  shift = shifts.find_as_seen(db, seen)
  part = shift.parts.first_where(it => it.span.start == start)
    else fail calls.not_found("That shift has no such part.")
  if part.span.end <= now { fail calls.invalid("That part is already over.") }

  left = runs.without(shift.parts, Span { ..part.span, start: max(start, now) })
  set_parts(edit db, edit tx, id, shift, left)
}

fn set_parts(edit db: State, edit tx: Tx, id: Str, shift: Shift, new: List<Run>) {
  proved require db.shifts.row(id) == shift
  proved require every part in new {
    part.is_within(shift.parts) or bookings.is_free(db.shifts, id, part.worker_id, part.span)
  }

  // A minute that has passed stays with whoever worked it.
  proved require every person_id: Text, minute: Int {
    if minute < minute_of(tx.now) {
      gives(new, person_id, minute) == gives(shift.parts, person_id, minute)
    }
  }

  changed = Shift { ..shift, parts: new }
  proof workers.same_cover_keeps_the_past(shift, changed, minute_of(tx.now))
  shifts.save_change(edit db, edit tx, id, shift, changed)
}
