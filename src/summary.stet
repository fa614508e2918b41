// What one night was like for one engineer.
import ../share/spans { Minute, Span }
import ./policy { Day, Policy }
import ./quiet { is_quiet, is_working, length_of, longest_stretch, minutes_worked }
import ./rest { is_settled, protected_rest }

pub type Verdict = undisturbed | long_enough | too_short

pub data Summary {
  verdict: Verdict,
  interruption_count: Int,
  minutes_worked: Int,
  longest_quiet: Span?,  // While the night is under way, it's the longest so far.
  rest: Span?,           // It's none if no rest was owed, or if that was over within the night.
  has_restarted: Bool,   // Whether work after the night has started the rest over.
  work: List<Span>,      // All the work from the start of this night to the start of the next.
}

// `work` has to include everything that can reach into the night, and everything since.
pub fn summarize(policy: Policy, day: Day, work: [Span], now: Minute) -> Summary {
  require policy.rest_minutes() <= day.night.length()
  spec needed = policy.rest_minutes()
  claim is_consistent(result, day.night, needed, now)
  claim (result.verdict is :undisturbed) == is_quiet(work, day.night.start, day.night.end)
  claim result.minutes_worked
    == range_list(day.night.start, day.night.end).count(minute => is_working(work, minute))

  claim if result.longest_quiet is some(found) { is_quiet(work, found.start, found.end) }
  claim every start in day.night.start..day.night.end {
    every end in start + 1..=min(now, day.night.end) {
      if is_quiet(work, start, end) { end - start <= length_of(result.longest_quiet) }
    }
  }

  claim if result.rest is some(rest) {
    is_quiet(work, rest.start, rest.end) and not is_settled(work, day.night, needed, rest.end - 1)
  } else {
    is_settled(work, day.night, needed, now)
  }

  night = day.night
  so_far = Span { start: night.start, end: now.clamp(night.start + 1, night.end) }
  overnight = work.filter(piece => piece.overlaps(night))
  longest_quiet = longest_stretch(overnight, so_far)
  var rest = protected_rest(work, night, policy.rest_minutes())

  // The night's first full stretch is one that the longest has to match, if it ends in the night.
  spec first = rest?.start else night.start
  prove if first + needed <= so_far.end {
    is_quiet(overnight, first, first + needed) and length_of(longest_quiet) >= needed
  }

  // And if the longest is a full stretch, the first is no later.
  prove if longest_quiet is some(found) and found.end - found.start >= needed {
    is_quiet(work, found.start, found.start + needed) and first <= found.start
  }

  if rest is some(owed) and owed.end <= so_far.end { rest = none }

  Summary {
    verdict: verdict(owes_rest: rest is not none, was_woken: not overnight.is_empty()),
    interruption_count: overnight.size,
    minutes_worked: minutes_worked(overnight, night),
    longest_quiet,
    rest,
    has_restarted: rest is some(owed) and work.any(piece => night.end <= piece.start < owed.start),
    work: work.filter(piece => piece.overlaps(day.whole)),
  }
}

// Whether a summary's verdict, its longest quiet stretch and its rest all tell the same story.
spec fn is_consistent(summary: Summary, night: Span, needed: Int, now: Minute) -> Bool {
  is_too_short = summary.verdict is :too_short
  is_too_short == (summary.rest is not none)
    and (now < night.end or is_too_short == (length_of(summary.longest_quiet) < needed))
    and if summary.rest is some(rest) {
      night.start < rest.start and rest.end == rest.start + needed
    }
    and if summary.longest_quiet is some(found) {
      night.start <= found.start and found.end <= night.end
    }
}

table verdict(owes_rest: Bool, was_woken: Bool) -> Verdict {
  true  | _     => :too_short
  false | true  => :long_enough
  false | false => :undisturbed
}
