// Lists of runs, in which a shift saves its parts and its stints. Nothing here tells those apart.
import ../share/spans { Minute, Span }

// Unbroken minutes that one person works.
pub data Run { worker_id: Text, span: Span }

// Whether one of the runs gives this minute to this person.
pub spec fn gives(runs: [Run], person_id: Str, minute: Int) -> Bool {
  any run in runs {
    run.worker_id == person_id and run.span.start <= minute < run.span.end
  }
}

// Whether they give this minute to anyone.
pub spec fn is_taken(runs: [Run], minute: Int) -> Bool {
  claim result == any id: Text { gives(runs, id, minute) }

  prove every run in runs {
    if run.span.start <= minute < run.span.end { gives(runs, run.worker_id, minute) }
  }

  any run in runs { run.span.start <= minute < run.span.end }
}

// A minute of `whole` falls to the person whose run it's in, and otherwise to the engineer.
pub spec fn falls_to(
  runs: [Run],
  whole: Span,
  engineer_id: Str,
  person_id: Str,
  minute: Int,
) -> Bool {
  whole.start <= minute < whole.end
    and if is_taken(runs, minute) {
      gives(runs, person_id, minute)
    } else {
      person_id == engineer_id
    }
}

// Whether each is over before the next begins, and one person's runs don't even touch.
pub fn are_in_order(runs: [Run]) -> Bool {
  claim result == every i in 0..runs.size {
    every j in i + 1..runs.size { runs[i].is_before(runs[j]) }
  }

  for next in 1..runs.size {
    invariant every i in 0..next {
      every j in i + 1..next { runs[i].is_before(runs[j]) }
    }

    if not runs[next - 1].is_before(runs[next]) { return false }
  }

  true
}

fn Run.is_before(self, later: Run) -> Bool {
  @span.end < later.span.start or (@span.end == later.span.start and @worker_id != later.worker_id)
}

// Whether one of `others` gives all of this run's minutes to the same person.
pub fn Run.is_within(self, others: [Run]) -> Bool {
  others.any(other => {
    other.span.start <= @span.start
      and @span.end <= other.span.end
      and other.worker_id == @worker_id
  })
}

// The new run takes its minutes from the others, and is joined to its worker's that touch it.
pub fn adding(runs: [Run], new: Run) -> List<Run> {
  require are_in_order(runs)
  claim are_in_order(result)
  claim every id: Text, minute: Int {
    gives(result, id, minute)
      == if new.span.has(minute) { id == new.worker_id } else { gives(runs, id, minute) }
  }

  claim every run in result { run == joined(runs, new) or run.is_within(runs) }

  whole = joined(runs, new)
  before(runs, whole.span.start) + [whole] + since(runs, whole.span.end)
}

pub fn joined(runs: [Run], new: Run) -> Run {
  start = times_touching(runs, new.worker_id, new.span.start)?.start else new.span.start
  end = times_touching(runs, new.worker_id, new.span.end)?.end else new.span.end
  Run { ..new, span: Span { start, end } }
}

// The times of a run of this person's that reaches an instant, if only with its end.
fn times_touching(runs: [Run], person_id: Str, instant: Minute) -> Span? {
  runs.first_where(
    it => it.worker_id == person_id and it.span.start <= instant <= it.span.end
  )?.span
}

pub fn without(runs: [Run], span: Span) -> List<Run> {
  require are_in_order(runs)
  claim are_in_order(result)
  claim every id: Text, minute: Int {
    gives(result, id, minute) == (gives(runs, id, minute) and not span.has(minute))
  }

  claim every run in result { run.is_within(runs) }

  before(runs, span.start) + since(runs, span.end)
}

// What's left of the runs when they're cut down to a span.
pub fn inside(runs: [Run], span: Span) -> List<Run> {
  require are_in_order(runs)
  claim are_in_order(result)
  claim every id: Text, minute: Int {
    gives(result, id, minute) == (gives(runs, id, minute) and span.has(minute))
  }

  claim every run in result { run.is_within(runs) }

  // Filtering first saves copying all the earlier runs.
  since(before(runs.filter(run => run.span.overlaps(span)), span.end), span.start)
}

// Whether each minute of `span` that the runs give to someone is still theirs in `later`.
pub fn are_kept(runs: [Run], span: Span, later: [Run]) -> Bool {
  require are_in_order(runs)
  claim if result {
    every id: Text, minute: Int {
      if span.has(minute) and gives(runs, id, minute) { gives(later, id, minute) }
    }
  }

  inside(runs, span).all(run => run.is_within(later))
}

pub fn before(runs: [Run], end: Minute) -> List<Run> {
  runs
    .filter(run => run.span.start < end)
    .map(run => Run { ..run, span: Span { ..run.span, end: min(run.span.end, end) } })
}

fn since(runs: [Run], start: Minute) -> List<Run> {
  runs
    .filter(run => run.span.end > start)
    .map(run => Run { ..run, span: Span { ..run.span, start: max(run.span.start, start) } })
}

// The runs, and one for `engineer_id` in each stretch of `whole` that they leave.
pub fn filled(runs: [Run], whole: Span, engineer_id: Str) -> List<Run> {
  require are_in_order(runs) and fit(runs, whole, engineer_id)
  claim are_in_order(result)
  claim every id: Text, minute: Int {
    gives(result, id, minute) == falls_to(runs, whole, engineer_id, id, minute)
  }

  var found = List<Run>(), start = whole.start
  for done, run in runs {
    invariant start == if done == 0 { whole.start } else { runs[done - 1].span.end }
    invariant are_in_order(found) and found.last() == runs[..done].last()
    invariant every id: Text, minute: Int {
      gives(found, id, minute)
        == (minute < start and falls_to(runs, whole, engineer_id, id, minute))
    }

    if start < run.span.start {
      found.push(Run { worker_id: engineer_id, span: Span { start, end: run.span.start } })
    }

    found.push(run)
    start = run.span.end
  }

  if start < whole.end {
    found.push(Run { worker_id: engineer_id, span: Span { ..whole, start } })
  }

  found
}

// So what `filled` returns has all of `whole` and no more, and each run's minutes are its worker's.
pub proof fn fills_exactly(found: [Run], runs: [Run], whole: Span, engineer_id: Str) {
  require every id: Text, minute: Int {
    gives(found, id, minute) == falls_to(runs, whole, engineer_id, id, minute)
  }

  claim every minute in whole.start..whole.end { is_taken(found, minute) }
  claim every run in found {
    whole.start <= run.span.start
      and run.span.end <= whole.end
      and every minute in run.span.start..run.span.end {
        falls_to(runs, whole, engineer_id, run.worker_id, minute)
      }
  }

  prove every run in found {
    gives(found, run.worker_id, run.span.start)
      and gives(found, run.worker_id, run.span.end - 1)
      and every minute in run.span.start..run.span.end { gives(found, run.worker_id, minute) }
  }

  prove every minute in whole.start..whole.end {
    is_taken(runs, minute) or gives(found, engineer_id, minute)
  }
}

// Whether every run is inside `whole`, and is someone's other than its engineer's.
pub fn fit(runs: [Run], whole: Span, engineer_id: Str) -> Bool {
  runs.all(run => {
    run.worker_id != engineer_id and whole.start <= run.span.start and run.span.end <= whole.end
  })
}
