// Who works each minute of a shift. A shift saves just its parts and its stints, and `turns` works
// out the whole of it from those.
import ../share/spans { Minute, Span }
import ./runs { Run, falls_to, filled, gives, inside, is_taken }
import ./state { Shift }

// A minute is worked by the person whose part it's in, or else whose stint, or else the engineer.
pub spec fn works(shift: Shift, person_id: Str, minute: Int) -> Bool {
  if is_taken(shift.parts, minute) { return gives(shift.parts, person_id, minute) }
  falls_to(shift.stints, shift.span, shift.engineer_id, person_id, minute)
}

pub fn worker_at(shift: Shift, minute: Minute) -> Str {
  require shift.span.has(minute)
  claim every id: Text { works(shift, id, minute) == (id == result) }

  if shift.parts.first_where(it => it.span.has(minute)) is some(part) { return part.worker_id }
  shift.stints.first_where(it => it.span.has(minute))?.worker_id else shift.engineer_id
}

// Whether each minute that has passed, and is in both shifts, has the same worker in both.
pub fn keeps_the_past(was: Shift, shift: Shift, now: Minute) -> Bool {
  claim result == every id: Text, minute: Int {
    if minute < now and was.span.has(minute) and shift.span.has(minute) {
      works(shift, id, minute) == works(was, id, minute)
    }
  }

  for minute in max(was.span.start, shift.span.start)..min(min(was.span.end, shift.span.end), now) {
    worker_id = worker_at(was, minute)
    prove works(was, worker_id, minute)
    if worker_at(shift, minute) != worker_id { return false }
  }

  true
}

// With the same engineer, it's enough that the past of its parts and stints is as it was.
pub proof fn same_cover_keeps_the_past(was: Shift, shift: Shift, now: Minute) {
  require shift.engineer_id == was.engineer_id
  require every id: Text, minute: Int {
    if minute < now and was.span.has(minute) and shift.span.has(minute) {
      gives(shift.parts, id, minute) == gives(was.parts, id, minute)
        and gives(shift.stints, id, minute) == gives(was.stints, id, minute)
    }
  }

  claim keeps_the_past(was, shift, now)

  prove every minute: Int {
    if minute < now and was.span.has(minute) and shift.span.has(minute) {
      is_taken(shift.parts, minute) == is_taken(was.parts, minute)
        and is_taken(shift.stints, minute) == is_taken(was.stints, minute)
    }
  }
}

// Unbroken minutes that one person works for one reason. So someone's stint and their part are two
// turns, even where they touch.
pub data Turn { kind: TurnKind, worker_id: Text, span: Span }

pub type TurnKind =
  | part   // A colleague covers it.
  | stint  // An earlier engineer worked it, before a handover.
  | own    // It's left to the shift's engineer.

spec fn kind_at(shift: Shift, minute: Int) -> TurnKind {
  if is_taken(shift.parts, minute) { return :part }
  if is_taken(shift.stints, minute) { :stint } else { :own }
}

// Whether these have just the minutes of `whole`, in order, each with its true worker and kind.
spec fn are_turns_of(found: [Turn], shift: Shift, whole: Span) -> Bool {
  are_true = every turn in found {
    whole.start <= turn.span.start
      and turn.span.end <= whole.end
      and every minute in turn.span.start..turn.span.end {
        works(shift, turn.worker_id, minute) and kind_at(shift, minute) == turn.kind
      }
  }

  are_all = every minute in whole.start..whole.end {
    any turn in found { turn.span.start <= minute < turn.span.end }
  }

  are_ordered = every i in 0..found.size {
    every j in i + 1..found.size { found[i].span.end <= found[j].span.start }
  }

  are_true and are_all and are_ordered
}

// All of a shift, earliest first.
pub fn turns(shift: Shift) -> List<Turn> {
  claim are_turns_of(result, shift, shift.span)

  outline = filled(shift.parts, shift.span, shift.engineer_id)
  proof runs.fills_exactly(outline, shift.parts, shift.span, shift.engineer_id)
  var found = List<Turn>()
  for done, run in outline {
    invariant if done == 0 {
      found.is_empty()
    } else {
      are_turns_of(found, shift, Span { ..shift.span, end: outline[done - 1].span.end })
    }

    found.append(turns_in(shift, run))
  }

  found
}

// `run` is a part, or else a stretch between parts, which the stints and the engineer share.
fn turns_in(shift: Shift, run: Run) -> List<Turn> {
  proved require every minute: Int {
    if run.span.has(minute) {
      falls_to(shift.parts, shift.span, shift.engineer_id, run.worker_id, minute)
    }
  }

  claim are_turns_of(result, shift, run.span)

  if run.worker_id != shift.engineer_id {
    return [Turn { kind: :part, worker_id: run.worker_id, span: run.span }]
  }

  stints = inside(shift.stints, run.span)
  pieces = filled(stints, run.span, shift.engineer_id)
  proof runs.fills_exactly(pieces, stints, run.span, shift.engineer_id)

  pieces.map(piece => Turn {
    kind: if piece.worker_id == shift.engineer_id { :own } else { :stint },
    worker_id: piece.worker_id,
    span: piece.span,
  })
}

// Every minute of a shift is in just one of its turns.
pub proof fn each_minute_has_one_worker(shift: Shift, minute: Minute) {
  require shift.span.has(minute)

  spec all = turns(shift)
  claim any turn in all { turn.span.has(minute) }
  claim every i in 0..all.size {
    every j in 0..all.size {
      if all[i].span.has(minute) and all[j].span.has(minute) { i == j }
    }
  }
}
