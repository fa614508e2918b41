// What new times or a new engineer do to a shift's parts and stints.
import ../share/spans { Minute, Span }
import ./bookings
import ./obstacles { may_gain }
import ./rest
import ./runs { Run, gives, is_taken }
import ./state { Shift, State }
import ./team
import ./workers { keeps_the_past, worker_at, works }

// `edited` is the shift as it was typed. This gives it what's left of the `saved` parts and stints.
pub fn carry_over(db: State, id: Str, saved: Shift, edited: Shift, now: Minute) -> Shift {
  proved require edited.parts.is_empty()
  claim result.engineer_id == edited.engineer_id and result.span == edited.span
  claim keeps_the_past(saved, result, now)
  claim every part in result.parts { part.is_within(saved.parts) or may_gain(db, id, part, now) }
  claim result.engineer_id != saved.engineer_id
    or runs.are_kept(saved.parts, result.span, result.parts)

  moved = Shift {
    ..edited,
    parts: parts_after_edit(db, id, saved, edited, now),
    stints: stints_after_edit(saved, edited, now),
  }

  proof edit_keeps_the_past(db, id, saved, moved, now)
  moved
}

// The cover that a shift has once it's given the engineer and the times of `edited`.
fn parts_after_edit(db: State, id: Str, saved: Shift, edited: Shift, now: Minute) -> List<Run> {
  proved require edited.parts.is_empty()
  claim every person_id: Text, minute: Int {
    gives(result, person_id, minute)
      == covers_after_edit(db, id, saved, edited, now, person_id, minute)
  }

  claim every part in result { part.is_within(saved.parts) or may_gain(db, id, part, now) }
  claim edited.engineer_id != saved.engineer_id or runs.are_kept(saved.parts, edited.span, result)

  var kept = runs.inside(saved.parts, edited.span)
  if edited.engineer_id != saved.engineer_id {
    return runs.before(kept, now).filter(part => part.worker_id != edited.engineer_id)
  }

  last = copy kept.last() else return kept
  runs_late = now < saved.span.end < edited.span.end
  if not runs_late or last.span.end != saved.span.end { return kept }

  prove any part in saved.parts {
    part.worker_id == last.worker_id
      and part.span.end == saved.span.end
      and max(part.span.start, edited.span.start) == last.span.start
  }

  longer = Run { ..last, span: Span { ..last.span, end: edited.span.end } }
  if may_run_on(db, id, edited, longer, now) { kept[kept.size - 1] = longer }
  kept
}

// A part that runs on gains minutes, so it meets the same obstacles as a new one, apart from its
// colleague's standing. A leaver is let through on purpose. The extra minutes then show as a gap
// with the rest of their part, and don't fall to the engineer unnoticed.
fn may_run_on(db: State, id: Str, edited: Shift, longer: Run, now: Minute) -> Bool {
  proved require edited.parts.is_empty() and longer.worker_id != edited.engineer_id
  claim result == may_gain(db, id, longer, now)

  colleague = team.engineer(db, longer.worker_id, now)
  obstacles.find(db, id, edited, colleague, longer.span, now) is none | some(:invited | :left)
}

// A new engineer takes over from now, so what has passed and wasn't covered becomes stints.
fn stints_after_edit(saved: Shift, edited: Shift, now: Minute) -> List<Run> {
  claim are_stints_after_edit(result, saved, edited, now)

  if edited.engineer_id == saved.engineer_id { return runs.inside(saved.stints, edited.span) }
  uncovered = workers.turns(saved)
    .filter(turn => turn.worker_id != edited.engineer_id and turn.kind is not :part)
    .map(turn => Run { worker_id: turn.worker_id, span: turn.span })

  prove every id: Text, minute: Int {
    gives(uncovered, id, minute)
      == (id != edited.engineer_id
        and works(saved, id, minute)
        and not is_taken(saved.parts, minute))
  }

  runs.before(runs.inside(uncovered, edited.span), now)
}

// ## What the claims mean, and their proof

// Whether someone covers a minute of a shift after an edit.
spec fn covers_after_edit(
  db: State,
  id: Str,
  saved: Shift,
  edited: Shift,
  now: Minute,
  person_id: Str,
  minute: Int,
) -> Bool {
  if not (edited.span.start <= minute < edited.span.end) { return false }
  if edited.engineer_id != saved.engineer_id {
    return gives(saved.parts, person_id, minute)
      and minute < now
      and person_id != edited.engineer_id
  }

  old_end = saved.span.end
  if minute < old_end { return gives(saved.parts, person_id, minute) }
  now < old_end and edited.span.start < old_end and any part in saved.parts {
    part.worker_id == person_id
      and part.span.end == old_end
      and rest.resting_until(db.policy, db.logs, person_id, now) is none
      and not rest.is_unknown(db.logs, person_id, now)
      and bookings.is_free(db.shifts, id, person_id, Span {
        start: max(part.span.start, edited.span.start),
        end: edited.span.end,
      })
  }
}

// Whether these are a shift's stints after an edit. With a new engineer, they have only minutes
// that others have worked, and all of those that weren't covered.
spec fn are_stints_after_edit(stints: [Run], saved: Shift, edited: Shift, now: Minute) -> Bool {
  every id: Text, minute: Int {
    if edited.engineer_id == saved.engineer_id {
      gives(stints, id, minute) == (edited.span.has(minute) and gives(saved.stints, id, minute))
    } else {
      is_still_theirs = minute < now
        and edited.span.has(minute)
        and id != edited.engineer_id
        and works(saved, id, minute)
      if gives(stints, id, minute) {
        is_still_theirs
      } else {
        not is_still_theirs or gives(saved.parts, id, minute)
      }
    }
  }
}

// The parts and the stints that an edit leaves give each past minute the worker that it had.
proof fn edit_keeps_the_past(db: State, id: Str, saved: Shift, moved: Shift, now: Minute) {
  require every person_id: Text, minute: Int {
    gives(moved.parts, person_id, minute)
      == covers_after_edit(db, id, saved, moved, now, person_id, minute)
  }

  require are_stints_after_edit(moved.stints, saved, moved, now)
  claim keeps_the_past(saved, moved, now)

  if moved.engineer_id == saved.engineer_id {
    workers.same_cover_keeps_the_past(saved, moved, now)
  } else {
    prove every person_id: Text, minute: Int {
      if minute < now and saved.span.has(minute) and moved.span.has(minute) {
        (gives(moved.parts, person_id, minute) or gives(moved.stints, person_id, minute))
          == (person_id != moved.engineer_id and works(saved, person_id, minute))
      }
    }

    prove every minute: Minute {
      if minute < now and saved.span.has(minute) and moved.span.has(minute) {
        works(saved, worker_at(saved, minute), minute)
          and works(moved, worker_at(saved, minute), minute)
          and worker_at(moved, minute) == worker_at(saved, minute)
      }
    }
  }
}
