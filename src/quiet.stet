// Finds the quiet between pieces of work. The work may come in any order, and may overlap.
import ../share/spans { Minute, Span }

pub spec fn is_quiet(work: [Span], start: Int, end: Int) -> Bool {
  every piece in work { piece.end <= start or end <= piece.start }
}

pub spec fn is_working(work: [Span], minute: Int) -> Bool {
  any piece in work { piece.start <= minute < piece.end }
}

pub fn in_order(work: [Span]) -> List<Span> {
  claim every piece in work { result.has(piece) }
  claim every piece in result { work.has(piece) }
  claim every i in 0..result.size {
    every j in i..result.size { result[i].start <= result[j].start }
  }

  work.sorted_by(piece => piece.start)
}

// The first stretch of `length` minutes, from `earliest` on, that no work breaks.
pub fn first_stretch(work: [Span], earliest: Minute, length: Int) -> Span {
  require length > 0
  claim result.start >= earliest and result.end == result.start + length
  claim is_quiet(work, result.start, result.end)
  claim every sooner in earliest..result.start { not is_quiet(work, sooner, sooner + length) }

  var start = earliest
  pieces = in_order(work)
  for done, piece in pieces {
    invariant every i in 0..done { pieces[i].end <= start }

    // The pieces are in order, so once one leaves enough room, the rest do too.
    if piece.start >= start + length { break }
    start = max(start, piece.end)
  }

  Span { start, end: start + length }
}

// The longest part of the night that no work breaks, or none if work fills it.
pub fn longest_stretch(work: [Span], night: Span) -> Span? {
  claim if result is some(found) {
    night.start <= found.start and found.end <= night.end and is_quiet(work, found.start, found.end)
  }

  claim every start in night.start..night.end {
    every end in start + 1..=night.end {
      if is_quiet(work, start, end) { end - start <= length_of(result) }
    }
  }

  var longest: Span? = none, quiet_from = night.start
  pieces = in_order(work)
  for done, piece in pieces {
    invariant every i in 0..done { pieces[i].end <= quiet_from }

    // No quiet stretch that starts before `quiet_from` is longer than the one that's kept.
    invariant every start in night.start..quiet_from {
      every end in start + 1..=night.end {
        if is_quiet(work, start, end) { end - start <= length_of(longest) }
      }
    }

    longest = longer(longest, quiet_from, min(piece.start, night.end))
    quiet_from = max(quiet_from, piece.end)
  }

  longer(longest, quiet_from, night.end)
}

fn longer(longest: Span?, start: Minute, end: Minute) -> Span? {
  if end - start > length_of(longest) { Span { start, end } } else { longest }
}

pub fn length_of(stretch: Span?) -> Int {
  claim if stretch is some(span) { result == span.end - span.start } else { result == 0 }

  stretch?.length() else 0
}

// How many of the night's minutes have work in them.
pub fn minutes_worked(work: [Span], night: Span) -> Int {
  claim result == range_list(night.start, night.end).count(minute => is_working(work, minute))

  var count = 0
  for minute in night.start..night.end {
    if work.any(piece => piece.start <= minute < piece.end) { count += 1 }
  }

  count
}
