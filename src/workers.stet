// Who works each minute of a shift.
import ../share/spans { Minute }
import ./runs { Run, falls_to, filled, follow_each_other, gives, inside, is_taken }
import ./state { Shift }

// A minute is worked by the person whose part it's in, or else whose stint, or else the engineer.
pub spec fn works(shift: Shift, person_id: Str, minute: Int) -> Bool {
  if is_taken(shift.parts, minute) { return gives(shift.parts, person_id, minute) }
  falls_to(shift.stints, shift.span, shift.engineer_id, person_id, minute)
}

pub fn worker_at(shift: Shift, minute: Minute) -> Str {
  require shift.span.has(minute)
  claim every id: Text { works(shift, id, minute) == (id == result) }

  if shift.parts.first_where(it => it.span.has(minute)) is some(part) { return part.worker_id }
  shift.stints.first_where(it => it.span.has(minute))?.worker_id else shift.engineer_id
}

// Whether each minute that has passed, and is in both shifts, has the same worker in both.
pub fn keeps_the_past(was: Shift, shift: Shift, now: Minute) -> Bool {
  claim result == every id: Text, minute: Int {
    if minute < now and was.span.has(minute) and shift.span.has(minute) {
      works(shift, id, minute) == works(was, id, minute)
    }
  }

  for minute in max(was.span.start, shift.span.start)..min(min(was.span.end, shift.span.end), now) {
    worker_id = worker_at(was, minute)
    prove works(was, worker_id, minute)
    if worker_at(shift, minute) != worker_id { return false }
  }

  true
}

// With the same engineer, it's enough that the past of its parts and stints is as it was.
pub proof fn same_cover_keeps_the_past(was: Shift, shift: Shift, now: Minute) {
  require shift.engineer_id == was.engineer_id
  require every id: Text, minute: Int {
    if minute < now and was.span.has(minute) and shift.span.has(minute) {
      gives(shift.parts, id, minute) == gives(was.parts, id, minute)
        and gives(shift.stints, id, minute) == gives(was.stints, id, minute)
    }
  }

  claim keeps_the_past(was, shift, now)

  prove every minute: Int {
    if minute < now and was.span.has(minute) and shift.span.has(minute) {
      is_taken(shift.parts, minute) == is_taken(was.parts, minute)
        and is_taken(shift.stints, minute) == is_taken(was.stints, minute)
    }
  }
}

// Who works each run of its minutes, in order. Each is a part, a stint or the engineer's own.
pub fn turns(shift: Shift) -> List<Run> {
  claim every id: Text, minute: Int { gives(result, id, minute) == works(shift, id, minute) }
  claim follow_each_other(result)

  outline = filled(shift.parts, shift.span, shift.engineer_id)
  var found = List<Run>()
  for done, run in outline {
    invariant follow_each_other(found)
    invariant every turn in found { done > 0 and turn.span.end <= outline[done - 1].span.end }
    invariant every id: Text, minute: Int {
      gives(found, id, minute)
        == (done > 0 and minute < outline[done - 1].span.end and works(shift, id, minute))
    }

    prove every minute: Int {
      if run.span.has(minute) { gives(outline, run.worker_id, minute) }
    }

    prove every id: Text, minute: Int {
      if works(shift, id, minute) and minute < run.span.start {
        done > 0 and minute < outline[done - 1].span.end
      }
    } by {
      prove if works(shift, id, minute) {
        any other: Text { gives(outline, other, minute) }
      }
    }

    found.append(turns_in(shift, run))
  }

  found
}

// A run that isn't covered is shared between the stints and the engineer.
fn turns_in(shift: Shift, run: Run) -> List<Run> {
  proved require every minute: Int {
    if run.span.has(minute) {
      falls_to(shift.parts, shift.span, shift.engineer_id, run.worker_id, minute)
    }
  }

  claim follow_each_other(result)
  claim every turn in result {
    run.span.start <= turn.span.start and turn.span.end <= run.span.end
  }

  claim every id: Text, minute: Int {
    gives(result, id, minute) == (run.span.has(minute) and works(shift, id, minute))
  }

  if run.worker_id != shift.engineer_id { return [run] }
  stints = inside(shift.stints, run.span)
  prove every id: Text, minute: Int {
    if run.span.has(minute) {
      works(shift, id, minute) == falls_to(shift.stints, shift.span, shift.engineer_id, id, minute)
    }
  }

  prove every id: Text, minute: Int {
    if run.span.has(minute) {
      falls_to(stints, run.span, shift.engineer_id, id, minute)
        == falls_to(shift.stints, shift.span, shift.engineer_id, id, minute)
    }
  }

  filled(stints, run.span, shift.engineer_id)
}

// Every minute of a shift is in just one of its turns.
pub proof fn each_minute_has_one_worker(shift: Shift, minute: Minute) {
  require shift.span.has(minute)

  spec all = turns(shift)
  claim any turn in all { turn.span.has(minute) }
  claim every i in 0..all.size {
    every j in 0..all.size {
      if all[i].span.has(minute) and all[j].span.has(minute) { i == j }
    }
  }

  prove gives(all, worker_at(shift, minute), minute)
}
