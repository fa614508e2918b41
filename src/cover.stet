// Choosing a rested colleague to take part of a shift.
import calls { Seen }
import server/backend { Now, Staff, Tx, User }
import ../share/spans { Minute, Span, minute_of }
import ../share/wording { length_text }
import ./access
import ./bookings { Booking }
import ./calendar { Calendar, ClockTime }
import ./cover_mail { tell_cover }
import ./log_facts { was_off }
import ./policy { Nights }
import ./quiet { minutes_worked }
import ./rest
import ./rota { ShownShift }
import ./runs { Run, gives }
import ./shifts
import ./state { Shift, State }
import ./team { Engineer }
import ./workers

// A part as it's typed, and what that comes to in its shift.
pub data PartTimes { from: ClockTime, until: ClockTime }
pub type Reading = part(Span) | refused(Text)

fn read_times(db: State, shift: Shift, times: PartTimes, now: Minute) -> Reading {
  claim if result is :part(span) {
    max(shift.span.start, now) <= span.start and span.end <= shift.span.end
  }

  if shift.span.end <= now { return :refused("That shift is already over.") }
  typed = Calendar(db.policy.zone).part_of(shift.span, times.from, times.until)
    else return :refused("Those times don't fit in the shift.")
  if typed.end <= now { return :refused("That part would already be over.") }
  :part(Span { ..typed, start: max(typed.start, now) })
}

// Why someone can't cover a part.
pub type Obstacle =
  | resting(until: Minute)
  | unended_interruption
  | own_shift
  | booked(title: Text)
  | free_until(Booking)  // Nothing else is in the way, so a shorter part would do.
  | invited
  | left

fn obstacle(
  shift: Shift,
  from: Minute,
  engineer: Engineer,
  is_rest_unknown: Bool,
  clash: Booking?,
) -> Obstacle? {
  // The rules would all hold if everyone were refused, so this claims exactly who is accepted.
  claim (result is none)
    == (engineer.resting_until is none
      and not is_rest_unknown
      and engineer.standing is :active
      and engineer.id != shift.engineer_id
      and clash is none)

  if engineer.id == shift.engineer_id { return :own_shift }
  if engineer.resting_until is some(back) { return :resting(back) }
  if is_rest_unknown { return :unended_interruption }
  if clash is some(other) {
    is_free_at_first = other.start > from and engineer.standing is :active
    return if is_free_at_first { :free_until(other) } else { :booked(other.title) }
  }

  match engineer.standing {
    :active => none
    :invited => :invited
    :left => :left
  }
}

pub data Candidate {
  key id: Text,
  name: Text,
  obstacle: Obstacle?,
  minutes_up: Int,  // Last night, on an interruption or on a shift.
  night_shifts: List<Span>,
  is_on_incident: Bool,
  recent_covers: Int,
}

// There are no candidates if the times are refused.
pub data Offer { reading: Reading, candidates: List<Candidate> = [] }

// The colleagues of the shift's engineer, with the best choice first. That's someone who is
// free, then who was up the least, then who has covered the least.
export query offer(staff: Staff, db: State, now: Now, shift_id: Text, times: PartTimes?) -> Offer {
  // Nobody comes before a free colleague who was up for less, unless that one is on an incident.
  claim succeeds and every i in 0..result.candidates.size {
    every j in i..result.candidates.size {
      (earlier, later) = (result.candidates[i], result.candidates[j])
      if later.obstacle is none and not later.is_on_incident {
        time_up(db, earlier.id, minute_of(now)) <= time_up(db, later.id, minute_of(now))
      }
    }
  }

  claim succeeds
    and every candidate in result.candidates { is_true_to(db, candidate, minute_of(now)) }

  shift = db.shifts.get(shift_id)
    else return Offer { reading: :refused("That shift has been deleted.") }
  typed = times
    else return Offer { reading: :refused("Enter From and Until, and leave out the seconds.") }
  reading = read_times(db, shift, typed, minute_of(now))
  :part(span) = reading else return Offer { reading }
  colleagues = team.engineers(db, minute_of(now)).filter(it => it.id != shift.engineer_id)

  found = colleagues.map(engineer => {
    clash = bookings.clash(db.shifts, shift_id, engineer.id, span)
    is_rest_unknown = rest.is_unknown(db.logs, engineer.id, minute_of(now))
    to_candidate(
      db,
      User.of_staff(staff),
      engineer,
      obstacle(shift, span.start, engineer, is_rest_unknown, clash),
      minute_of(now),
    )
  })

  candidates = found.sorted_by(
    it => (it.obstacle is not none, it.is_on_incident, it.minutes_up, it.recent_covers)
  )
  Offer { reading, candidates }
}

// Whether a candidate has their true time up, and the times of just their own shifts in that night.
spec fn is_true_to(db: State, candidate: Candidate, now: Minute) -> Bool {
  night = Nights(db.policy).before(Nights(db.policy).latest(now))
  candidate.minutes_up == time_up(db, candidate.id, now)
    and bookings.are_worked_by(candidate.night_shifts, db.shifts, candidate.id, night)
}

// How many minutes of the last night that has begun are in someone's log, or in a shift of theirs.
spec fn time_up(db: State, id: Str, now: Minute) -> Int {
  night = Nights(db.policy).before(Nights(db.policy).latest(now))
  range_list(night.start, night.end).count(minute => {
    not was_off(db.logs, id, now, minute, minute + 1) or bookings.is_on_shift(db.shifts, id, minute)
  })
}

fn to_candidate(
  db: State,
  user: User,
  engineer: Engineer,
  obstacle: Obstacle?,
  now: Minute,
) -> Candidate {
  require access.may_read_log(user, engineer.id)
  claim is_true_to(db, result, now)

  nights = Nights(db.policy)
  night = nights.before(nights.latest(now))
  logged = access.work(db, user, engineer.id, night.start, now)
  night_shifts = bookings.worked_by(db.shifts, engineer.id, night)
  Candidate {
    id: engineer.id,
    name: engineer.name,
    obstacle,
    minutes_up: minutes_worked(logged + night_shifts, night),
    night_shifts,
    is_on_incident: access.ongoing_entry(db, user, engineer.id) is not none,
    recent_covers: bookings.recent_covers(db.shifts, engineer.id, now),
  }
}

// The colleague's rest is worked out here, from their log as it is now, whatever the screen showed.
export mutation assign(
  _: Staff,
  edit db: State,
  edit tx: Tx,
  seen: Seen<ShownShift>,
  cover_id: Text,
  times: PartTimes,
) {
  (id, now) = (seen.value.id, minute_of(tx.now))
  shift = shifts.find_as_seen(db, seen)
  span = match read_times(db, shift, times, now) {
    :part(found) => found
    :refused(why) => fail calls.invalid(why)
  }

  colleague = team.engineer(db, cover_id, now)
  part = Run { worker_id: cover_id, span }
  clash = bookings.clash(db.shifts, id, cover_id, runs.joined(shift.parts, part).span)
  is_rest_unknown = rest.is_unknown(db.logs, cover_id, now)
  if obstacle(shift, span.start, colleague, is_rest_unknown, clash) is some(reason) {
    fail calls.invalid(refusal(reason, colleague.name, now))
  }

  set_parts(edit db, edit tx, id, shift, runs.adding(shift.parts, part))
}

// Gives what's left of the part that begins at `start` back to the shift's engineer. If they're
// still resting, it needs cover again.
export mutation remove(
  _: Staff,
  edit db: State,
  edit tx: Tx,
  seen: Seen<ShownShift>,
  start: Minute,
) {
  (id, now) = (seen.value.id, minute_of(tx.now))
  shift = shifts.find_as_seen(db, seen)
  part = shift.parts.first_where(it => it.span.start == start)
    else fail calls.not_found("That shift has no such part.")
  if part.span.end <= now { fail calls.invalid("That part is already over.") }

  left = runs.without(shift.parts, Span { ..part.span, start: max(start, now) })
  set_parts(edit db, edit tx, id, shift, left)
}

fn set_parts(edit db: State, edit tx: Tx, id: Str, shift: Shift, new: List<Run>) {
  proved require db.shifts.row(id) == shift
  proved require every part in new {
    part.is_within(shift.parts) or bookings.is_free(db.shifts, id, part.worker_id, part.span)
  }

  // A minute that has passed stays with whoever worked it.
  proved require every person_id: Text, minute: Int {
    if minute < minute_of(tx.now) {
      gives(new, person_id, minute) == gives(shift.parts, person_id, minute)
    }
  }

  claim if bookings.are_apart(old db.shifts) { bookings.are_apart(db.shifts) }

  changed = Shift { ..shift, parts: new }
  spec saved = changed
  proof workers.same_cover_keeps_the_past(shift, saved, minute_of(tx.now))
  tell_cover(db, edit tx, id, shift, new)
  db.shifts.put(id, changed)
  proof bookings.new_parts_stay_apart(old db.shifts, db.shifts, id, shift, saved)
}

fn refusal(reason: Obstacle, name: Str, now: Minute) -> Text {
  match reason {
    :resting(back) =>
      "{name} is in protected rest for another {length_text(back - now)}. Choose someone else."
    :unended_interruption => shifts.never_ended_text(name)
    :own_shift => "It's {name}'s own shift. To give it back to them, remove its cover."
    :booked(title) => "{name} is already booked for {title} at that time."
    :free_until(other) =>
      "{name} is already booked for {other.title} at that time. They're free for a shorter part."
    :invited => "{name} hasn't accepted their invitation, so their rest isn't known."
    :left => "That person is no longer an engineer on the team."
  }
}
