// Finds shifts by when they are, and by who is booked for them.
import ../share/spans { Minute, Span, minutes_in_day }
import ./quiet { in_order, is_working }
import ./runs { Run, gives }
import ./state { Shift, Shifts, longest_span }
import ./workers { works }

pub spec fn share_a_minute(one: Span, other: Span) -> Bool {
  max(one.start, other.start) < min(one.end, other.end)
}

// The shifts that overlap a span, with their ids, earliest first.
pub fn during(shifts: Shifts, span: Span) -> List<(Text, Shift)> {
  claim every (id, shift) in result { shifts.row(id) == shift and share_a_minute(shift.span, span) }

  claim every id: Text {
    if shifts.row(id) is some(shift) and share_a_minute(shift.span, span) {
      result.has((id, shift))
    }
  }

  nearby = shifts.all_by(it => it.start).from(span.start - longest_span).before(span.end).to_list()
  nearby.filter(((_, shift)) => shift.span.overlaps(span))
}

pub spec fn is_on_shift(shifts: Shifts, person_id: Str, minute: Int) -> Bool {
  any id: Text {
    shifts.row(id) is some(shift) and works(shift, person_id, minute)
  }
}

// The times of the turns that this person works during a span, earliest first.
pub fn worked_by(shifts: Shifts, person_id: Str, span: Span) -> List<Span> {
  claim are_worked_by(result, shifts, person_id, span)

  found = during(shifts, span)
  times = found.flat_map(((_, shift)) => turns_of(shift, person_id, span))
  prove every minute in span.start..span.end {
    is_working(times, minute)
      == any (_, shift) in found { is_working(turns_of(shift, person_id, span), minute) }
  }

  prove are_worked_by(times, shifts, person_id, span)
  in_order(times)
}

fn turns_of(shift: Shift, person_id: Str, span: Span) -> List<Span> {
  claim every time in result { share_a_minute(time, span) }
  claim every minute in span.start..span.end {
    is_working(result, minute) == works(shift, person_id, minute)
  }

  workers.turns(shift).filter_map(turn => {
    if turn.worker_id == person_id and turn.span.overlaps(span) { turn.span } else { none }
  })
}

// Whether each of these overlaps the span, and together they have just the person's minutes of it.
pub spec fn are_worked_by(times: [Span], shifts: Shifts, person_id: Str, span: Span) -> Bool {
  (every time in times { share_a_minute(time, span) }) and every minute in span.start..span.end {
    is_working(times, minute) == is_on_shift(shifts, person_id, minute)
  }
}

// `start` is when the person's part begins, or the shift if it's their own.
pub data Booking { title: Text, start: Minute }

// This person's earliest booking during the span, for a shift other than `id`. An engineer stays
// booked for all of a shift that's covered, so that the cover can always be removed.
pub fn clash(shifts: Shifts, id: Str, person_id: Str, span: Span) -> Booking? {
  claim (result is none) == is_free(shifts, id, person_id, span)
  claim if result is some(first) and first.start > span.start {
    is_free(shifts, id, person_id, Span { ..span, end: first.start })
  }

  found = during(shifts, span).filter_map(((other_id, other)) => {
    if other_id == id { return none }
    Booking { title: other.title, start: try booked_from(other, person_id, span) }
  })

  found.min_by(booking => booking.start)
}

fn booked_from(shift: Shift, person_id: Str, span: Span) -> Minute? {
  if shift.engineer_id == person_id { return shift.span.start }
  shift.parts.first_where(it => it.worker_id == person_id and it.span.overlaps(span))?.span.start
}

// Whether no shift other than `id` has this person as its engineer or its cover during the span.
pub spec fn is_free(shifts: Shifts, id: Str, person_id: Str, span: Span) -> Bool {
  every other_id: Text {
    if other_id != id and shifts.row(other_id) is some(other) and share_a_minute(other.span, span) {
      other.engineer_id != person_id and every part in other.parts {
        part.worker_id != person_id or not share_a_minute(part.span, span)
      }
    }
  }
}

// Whether nobody at all is booked twice.
pub spec fn are_apart(shifts: Shifts) -> Bool {
  every id: Text {
    if shifts.row(id) is some(shift) { is_clear(shifts, id, shift) }
  }
}

spec fn is_clear(shifts: Shifts, id: Str, shift: Shift) -> Bool {
  is_free(shifts, id, shift.engineer_id, shift.span)
    and every part in shift.parts { is_free(shifts, id, part.worker_id, part.span) }
}

// Nobody comes to be booked twice if each of a shift's parts was its colleague's already, or
// they're free for it, and likewise its engineer.
pub proof fn new_parts_stay_apart(
  before: Shifts,
  after: Shifts,
  id: Str,
  was: Shift,
  shift: Shift,
) {
  require before.row(id) == was and after.row(id) == shift
  require every other: Text { other == id or after.row(other) == before.row(other) }
  require (shift.engineer_id == was.engineer_id and shift.span == was.span)
    or is_free(before, id, shift.engineer_id, shift.span)
  require every part in shift.parts {
    part.is_within(was.parts) or is_free(before, id, part.worker_id, part.span)
  }

  claim if are_apart(before) { are_apart(after) }

  if are_apart(before) {
    prove is_clear(before, id, was)
    prove is_clear(before, id, shift)
    prove is_clear(after, id, shift)
  }
}

pub fn has_no_double_booking(shifts: Shifts) -> Bool {
  claim if result { are_apart(shifts) }

  rows = shifts.all().to_list()
  for done, (id, shift) in rows {
    invariant every i in 0..done { is_clear(shifts, rows[i].0, rows[i].1) }

    if makes_double_booking(shifts, id, none, shift) { return false }
  }

  true
}

// Whether a shift that's new, or was `was`, now books someone who has another at that time.
pub fn makes_double_booking(shifts: Shifts, id: Str, was: Shift?, shift: Shift) -> Bool {
  claim if was is none { result == not is_clear(shifts, id, shift) }

  has_moved = was?.span != shift.span
  if (has_moved or was?.engineer_id != shift.engineer_id)
      and clash(shifts, id, shift.engineer_id, shift.span) is not none {
    return true
  }

  shift.parts.any(part => {
    not had_already(was, part) and clash(shifts, id, part.worker_id, part.span) is not none
  })
}

// Whether a part's colleague covered every minute of it before the shift was changed.
pub fn had_already(was: Shift?, part: Run) -> Bool {
  claim if result {
    was is some(earlier) and every minute in part.span.start..part.span.end {
      gives(earlier.parts, part.worker_id, minute)
    }
  }

  was is some(earlier) and part.is_within(earlier.parts)
}

// How many shifts someone has been given any part of, from four weeks ago on.
pub fn recent_covers(shifts: Shifts, engineer_id: Str, now: Minute) -> Int {
  recent = shifts.all_by(it => it.start).from(now - 28 * minutes_in_day).values()
  recent.count(shift => shift.parts.any(part => part.worker_id == engineer_id))
}

// Whether someone who may return at `back` is resting during any of the shift that's still to come.
pub fn is_resting_during(shift: Span, back: Minute?, now: Minute) -> Bool {
  claim result == any minute in shift.start..shift.end {
    now <= minute and back is some(time) and minute < time
  }

  first_left = max(shift.start, now)
  first_left < shift.end and back is some(time) and first_left < time
}
