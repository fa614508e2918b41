// Divides a shift's minutes among the people who work them.
import ../share/spans { Minute, Span }

// A run of minutes that one person works.
pub data Part { worker_id: Text, span: Span }

// Whether one of the parts gives this minute to this person.
pub spec fn gives(parts: [Part], person_id: Str, minute: Int) -> Bool {
  any part in parts {
    part.worker_id == person_id and part.span.start <= minute < part.span.end
  }
}

// Whether they give this minute to anyone.
pub spec fn is_taken(parts: [Part], minute: Int) -> Bool {
  claim result == any id: Text { gives(parts, id, minute) }

  prove every part in parts {
    if part.span.start <= minute < part.span.end { gives(parts, part.worker_id, minute) }
  }

  any part in parts { part.span.start <= minute < part.span.end }
}

// A minute of `whole` falls to the person whose part it's in, and otherwise to the owner.
pub spec fn falls_to(
  parts: [Part],
  whole: Span,
  owner_id: Str,
  person_id: Str,
  minute: Int,
) -> Bool {
  whole.start <= minute < whole.end
    and if is_taken(parts, minute) {
      gives(parts, person_id, minute)
    } else {
      person_id == owner_id
    }
}

// Whether each part is over before the next begins.
pub spec fn follow_each_other(parts: [Part]) -> Bool {
  every i in 0..parts.size {
    every j in i + 1..parts.size { parts[i].span.end <= parts[j].span.start }
  }
}

// Whether they follow each other, and one person's parts don't even touch.
pub fn are_in_order(parts: [Part]) -> Bool {
  claim result == every i in 0..parts.size {
    every j in i + 1..parts.size { parts[i].is_before(parts[j]) }
  }

  for next in 1..parts.size {
    invariant every i in 0..next {
      every j in i + 1..next { parts[i].is_before(parts[j]) }
    }

    if not parts[next - 1].is_before(parts[next]) { return false }
  }

  true
}

fn Part.is_before(self, later: Part) -> Bool {
  @span.end < later.span.start or (@span.end == later.span.start and @worker_id != later.worker_id)
}

// Whether one of `others` gives all of this part's minutes to the same person.
pub fn Part.is_within(self, others: [Part]) -> Bool {
  others.any(other => {
    other.span.start <= @span.start
      and @span.end <= other.span.end
      and other.worker_id == @worker_id
  })
}

// The new part takes its minutes from the others, and is joined to its worker's that touch it.
pub fn adding(parts: [Part], new: Part) -> List<Part> {
  require are_in_order(parts)
  claim are_in_order(result)
  claim every id: Text, minute: Int {
    gives(result, id, minute)
      == if new.span.has(minute) { id == new.worker_id } else { gives(parts, id, minute) }
  }

  claim every part in result { part == joined(parts, new) or part.is_within(parts) }

  whole = joined(parts, new)
  before(parts, whole.span.start) + [whole] + since(parts, whole.span.end)
}

pub fn joined(parts: [Part], new: Part) -> Part {
  start = run_at(parts, new.worker_id, new.span.start)?.start else new.span.start
  end = run_at(parts, new.worker_id, new.span.end)?.end else new.span.end
  Part { ..new, span: Span { start, end } }
}

// The times of a part of this person's that reaches an instant, if only with its end.
fn run_at(parts: [Part], person_id: Str, instant: Minute) -> Span? {
  parts.first_where(
    it => it.worker_id == person_id and it.span.start <= instant <= it.span.end
  )?.span
}

pub fn without(parts: [Part], span: Span) -> List<Part> {
  require are_in_order(parts)
  claim are_in_order(result)
  claim every id: Text, minute: Int {
    gives(result, id, minute) == (gives(parts, id, minute) and not span.has(minute))
  }

  claim every part in result { part.is_within(parts) }

  before(parts, span.start) + since(parts, span.end)
}

// What's left of the parts when they're cut down to a span.
pub fn inside(parts: [Part], span: Span) -> List<Part> {
  require are_in_order(parts)
  claim are_in_order(result)
  claim every id: Text, minute: Int {
    gives(result, id, minute) == (gives(parts, id, minute) and span.has(minute))
  }

  claim every part in result { part.is_within(parts) }

  // Filtering first saves copying all the earlier parts.
  since(before(parts.filter(part => part.span.overlaps(span)), span.end), span.start)
}

// Whether each minute of `span` that the parts give to someone is still theirs in `later`.
pub fn are_kept(parts: [Part], span: Span, later: [Part]) -> Bool {
  require are_in_order(parts)
  claim if result {
    every id: Text, minute: Int {
      if span.has(minute) and gives(parts, id, minute) { gives(later, id, minute) }
    }
  }

  inside(parts, span).all(part => part.is_within(later))
}

pub fn before(parts: [Part], end: Minute) -> List<Part> {
  parts
    .filter(part => part.span.start < end)
    .map(part => Part { ..part, span: Span { ..part.span, end: min(part.span.end, end) } })
}

fn since(parts: [Part], start: Minute) -> List<Part> {
  parts
    .filter(part => part.span.end > start)
    .map(part => Part { ..part, span: Span { ..part.span, start: max(part.span.start, start) } })
}

// The parts, and one for `owner_id` in each stretch of `whole` that they leave.
pub fn filled(parts: [Part], whole: Span, owner_id: Str) -> List<Part> {
  require are_in_order(parts) and fit(parts, whole, owner_id)
  claim are_in_order(result)
  claim every id: Text, minute: Int {
    gives(result, id, minute) == falls_to(parts, whole, owner_id, id, minute)
  }

  var found = List<Part>(), start = whole.start
  for done, part in parts {
    invariant start == if done == 0 { whole.start } else { parts[done - 1].span.end }
    invariant are_in_order(found) and found.last() == parts[..done].last()
    invariant every id: Text, minute: Int {
      gives(found, id, minute) == (minute < start and falls_to(parts, whole, owner_id, id, minute))
    }

    if start < part.span.start {
      found.push(Part { worker_id: owner_id, span: Span { start, end: part.span.start } })
    }

    found.push(part)
    start = part.span.end
  }

  if start < whole.end {
    found.push(Part { worker_id: owner_id, span: Span { ..whole, start } })
  }

  found
}

// Whether every part is inside `whole`, and is someone's other than its owner's.
pub fn fit(parts: [Part], whole: Span, owner_id: Str) -> Bool {
  parts.all(part => {
    part.worker_id != owner_id and whole.start <= part.span.start and part.span.end <= whole.end
  })
}
