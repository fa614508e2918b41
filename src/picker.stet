// The order in which the picker offers colleagues as cover, and what it says of each.
import server/backend { User }
import ../share/spans { Minute, Span }
import ./access
import ./bookings
import ./log_facts { was_off }
import ./obstacles { Obstacle }
import ./policy { Nights }
import ./quiet { minutes_worked }
import ./state { Shift, State }
import ./team { Engineer }

pub data Candidate {
  key id: Text,
  name: Text,
  obstacle: Obstacle?,
  minutes_up: Int,  // Last night, on an interruption or on a shift.
  night_shifts: List<Span>,
  is_on_incident: Bool,
  recent_covers: Int,
}

// The colleagues of the shift's engineer, with the best choice for this span first. That's someone
// who is free, then who isn't on an incident, who was up the least, and who has covered the least.
pub fn ranked(
  db: State,
  manager: User,
  shift_id: Str,
  shift: Shift,
  span: Span,
  now: Minute,
) -> List<Candidate> {
  claim are_in_fair_order(db, result, now)
  claim every candidate in result { is_true_to(db, candidate, now) }

  colleagues = team.engineers(db, now).filter(it => it.id != shift.engineer_id)
  found = colleagues.map(colleague => {
    obstacle = obstacles.find(db, shift_id, shift, colleague, span, now)
    to_candidate(db, manager, colleague, obstacle, now)
  })

  found.sorted_by(
    it => (it.obstacle is not none, it.is_on_incident, it.minutes_up, it.recent_covers)
  )
}

fn to_candidate(
  db: State,
  user: User,
  engineer: Engineer,
  obstacle: Obstacle?,
  now: Minute,
) -> Candidate {
  require access.may_read_log(user, engineer.id)
  claim is_true_to(db, result, now)

  nights = Nights(db.policy)
  night = nights.before(nights.latest(now))
  logged = access.work(db, user, engineer.id, night.start, now)
  night_shifts = bookings.worked_by(db.shifts, engineer.id, night)
  Candidate {
    id: engineer.id,
    name: engineer.name,
    obstacle,
    minutes_up: minutes_worked(logged + night_shifts, night),
    night_shifts,
    is_on_incident: access.ongoing_entry(db, user, engineer.id) is not none,
    recent_covers: bookings.recent_covers(db.shifts, engineer.id, now),
  }
}

// Nobody comes before a free colleague who was up for less, unless that one is on an incident.
pub spec fn are_in_fair_order(db: State, candidates: [Candidate], now: Minute) -> Bool {
  every i in 0..candidates.size {
    every j in i..candidates.size {
      (earlier, later) = (candidates[i], candidates[j])
      if later.obstacle is none and not later.is_on_incident {
        time_up(db, earlier.id, now) <= time_up(db, later.id, now)
      }
    }
  }
}

// Whether a candidate has their true time up, and the times of just their own shifts in that night.
pub spec fn is_true_to(db: State, candidate: Candidate, now: Minute) -> Bool {
  night = Nights(db.policy).before(Nights(db.policy).latest(now))
  candidate.minutes_up == time_up(db, candidate.id, now)
    and bookings.are_worked_by(candidate.night_shifts, db.shifts, candidate.id, night)
}

// How many minutes of the last night that has begun are in someone's log, or in a shift of theirs.
spec fn time_up(db: State, id: Str, now: Minute) -> Int {
  night = Nights(db.policy).before(Nights(db.policy).latest(now))
  range_list(night.start, night.end).count(minute => {
    not was_off(db.logs, id, now, minute, minute + 1) or bookings.is_on_shift(db.shifts, id, minute)
  })
}
