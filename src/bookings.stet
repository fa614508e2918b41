// Finds shifts by when they are, and by who is booked for them.
import ../share/spans { Minute, Span, minutes_in_day }
import ./quiet { is_working }
import ./state { Shift, Shifts, longest_span }

pub spec fn share_a_minute(one: Span, other: Span) -> Bool {
  max(one.start, other.start) < min(one.end, other.end)
}

// The shifts that overlap a span, with their ids, earliest first.
pub fn during(shifts: Shifts, span: Span) -> List<(Text, Shift)> {
  claim every (id, shift) in result { shifts.row(id) == shift and share_a_minute(shift.span, span) }

  claim every id: Text {
    if shifts.row(id) is some(shift) and share_a_minute(shift.span, span) {
      result.has((id, shift))
    }
  }

  nearby = shifts.all_by(it => it.start).from(span.start - longest_span).before(span.end).to_list()
  nearby.filter(((_, shift)) => shift.span.overlaps(span))
}

// A shift is worked by its cover if it has one, and otherwise by its engineer.
pub spec fn is_on_shift(shifts: Shifts, person_id: Str, minute: Int) -> Bool {
  any id: Text {
    shifts.row(id) is some(shift)
      and (shift.cover_id else shift.engineer_id) == person_id
      and shift.span.start <= minute < shift.span.end
  }
}

// The times of the shifts that this person works during a span, earliest first.
pub fn worked_by(shifts: Shifts, person_id: Str, span: Span) -> List<Span> {
  claim are_worked_by(result, shifts, person_id, span)

  during(shifts, span).filter_map(((_, shift)) => {
    if shift.worker_id() == person_id { shift.span } else { none }
  })
}

// Whether each of these overlaps the span, and together they have just the person's minutes of it.
pub spec fn are_worked_by(times: [Span], shifts: Shifts, person_id: Str, span: Span) -> Bool {
  (every time in times { share_a_minute(time, span) }) and every minute in span.start..span.end {
    is_working(times, minute) == is_on_shift(shifts, person_id, minute)
  }
}

// A shift other than `id` that this person is booked for during the span. An engineer stays booked
// for a shift that's covered, so that the cover can always be removed.
pub fn clash(shifts: Shifts, id: Str, person_id: Str, span: Span) -> Shift? {
  claim (result is none) == is_free(shifts, id, person_id, span)

  for (other_id, other) in during(shifts, span) {
    if other_id != id and (other.engineer_id == person_id or other.cover_id == person_id) {
      return other
    }
  }

  none
}

// Whether no shift other than `id` has this person as its engineer or its cover during the span.
pub spec fn is_free(shifts: Shifts, id: Str, person_id: Str, span: Span) -> Bool {
  every other_id: Text {
    if other_id != id and shifts.row(other_id) is some(other) and share_a_minute(other.span, span) {
      other.engineer_id != person_id and other.cover_id != person_id
    }
  }
}

// Whether nobody at all is booked twice.
pub spec fn are_apart(shifts: Shifts) -> Bool {
  every id: Text {
    if shifts.row(id) is some(shift) { is_clear(shifts, id, shift) }
  }
}

spec fn is_clear(shifts: Shifts, id: Str, shift: Shift) -> Bool {
  is_free(shifts, id, shift.engineer_id, shift.span)
    and if shift.cover_id is some(cover_id) { is_free(shifts, id, cover_id, shift.span) }
}

pub fn has_no_double_booking(shifts: Shifts) -> Bool {
  claim if result { are_apart(shifts) }

  for (id, shift) in shifts.all().to_list() {
    if makes_double_booking(shifts, id, none, shift) { return false }
  }

  true
}

// Whether a shift that's new, or was `was`, now books someone who has another at that time.
pub fn makes_double_booking(shifts: Shifts, id: Str, was: Shift?, shift: Shift) -> Bool {
  claim if was is none { result == not is_clear(shifts, id, shift) }

  has_moved = was?.span != shift.span
  if (has_moved or was?.engineer_id != shift.engineer_id)
      and clash(shifts, id, shift.engineer_id, shift.span) is not none {
    return true
  }

  cover_id = shift.cover_id else return false
  (has_moved or was?.cover_id != cover_id) and clash(shifts, id, cover_id, shift.span) is not none
}

// How many shifts someone has been given to cover, from four weeks ago on.
pub fn recent_covers(shifts: Shifts, engineer_id: Str, now: Minute) -> Int {
  recent = shifts.all_by(it => it.start).from(now - 28 * minutes_in_day).values()
  recent.count(shift => shift.cover_id == engineer_id)
}

// Whether someone who may return at `back` is resting during any of the shift that's still to come.
pub fn is_resting_during(shift: Span, back: Minute?, now: Minute) -> Bool {
  claim result == any minute in shift.start..shift.end {
    now <= minute and back is some(time) and minute < time
  }

  first_left = max(shift.start, now)
  first_left < shift.end and back is some(time) and first_left < time
}
