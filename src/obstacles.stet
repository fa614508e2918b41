// Whether a colleague may be given cover, and what the manager is told if they may not.
import ../share/spans { Minute, Span }
import ../share/wording { length_text }
import ./bookings { Booking }
import ./rest
import ./runs { Run }
import ./state { Shift, State }
import ./team { Engineer }

// Why someone can't cover a part.
pub type Obstacle =
  | resting(until: Minute)
  | unended_interruption
  | own_shift
  | booked(title: Text)
  | free_until(Booking)  // Nothing else is in the way, so a shorter part would do.
  | invited
  | left

// Whether the rules on rest and double booking let this part's colleague gain its minutes.
pub spec fn may_gain(db: State, shift_id: Str, part: Run, now: Minute) -> Bool {
  rest.resting_until(db.policy, db.logs, part.worker_id, now) is none
    and not rest.is_unknown(db.logs, part.worker_id, now)
    and bookings.is_free(db.shifts, shift_id, part.worker_id, part.span)
}

// The first thing that stops a colleague from covering this span of a shift, if anything does.
pub fn find(
  db: State,
  shift_id: Str,
  shift: Shift,
  colleague: Engineer,
  span: Span,
  now: Minute,
) -> Obstacle? {
  proved require colleague.resting_until
    == rest.resting_until(db.policy, db.logs, colleague.id, now)

  // The rules would all hold if everyone were refused, so these claim exactly who is accepted.
  spec is_allowed = colleague.id != shift.engineer_id
    and may_gain(db, shift_id, runs.joined(shift.parts, Run { worker_id: colleague.id, span }), now)
  claim (result is none) == (is_allowed and colleague.standing is :active)
  claim (result is none | some(:invited | :left)) == is_allowed

  if colleague.id == shift.engineer_id { return :own_shift }
  if colleague.resting_until is some(back) { return :resting(back) }
  if rest.is_unknown(db.logs, colleague.id, now) { return :unended_interruption }

  // It would be saved as one part with any of theirs that it touches.
  part = runs.joined(shift.parts, Run { worker_id: colleague.id, span })
  if bookings.clash(db.shifts, shift_id, colleague.id, part.span) is some(other) {
    is_free_at_first = other.start > span.start and colleague.standing is :active
    return if is_free_at_first { :free_until(other) } else { :booked(other.title) }
  }

  match colleague.standing {
    :active => none
    :invited => :invited
    :left => :left
  }
}

pub fn refusal(reason: Obstacle, name: Str, now: Minute) -> Text {
  match reason {
    :resting(back) =>
      "{name} is in protected rest for another {length_text(back - now)}. Choose someone else."
    :unended_interruption => "{name} has an interruption that was never ended, so their rest isn't known. Ask them to end or delete it."
    :own_shift => "It's {name}'s own shift. To give it back to them, remove its cover."
    :booked(title) => "{name} is already booked for {title} at that time."
    :free_until(other) =>
      "{name} is already booked for {other.title} at that time. They're free for a shorter part."
    :invited => "{name} hasn't accepted their invitation, so their rest isn't known."
    :left => "That person is no longer an engineer on the team."
  }
}
