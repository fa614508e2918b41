// What one night was like for one engineer.
import ../share/spans { Minute, Span }
import ./policy { Day, Policy }
import ./quiet { longest_stretch, minutes_worked }
import ./rest { protected_rest }

pub type Verdict = undisturbed | long_enough | too_short

pub data Summary {
  verdict: Verdict,
  interruption_count: Int,
  minutes_worked: Int,
  longest_quiet: Span?,  // While the night is under way, it's the longest so far.
  rest: Span?,           // It's none if no rest was owed, or if that was over within the night.
  has_restarted: Bool,   // Whether work after the night has started the rest over.
  work: List<Span>,      // All the work from the start of this night to the start of the next.
}

// `work` has to include everything that can reach into the night, and everything since.
pub fn summarize(policy: Policy, day: Day, work: [Span], now: Minute) -> Summary {
  night = day.night
  so_far = Span { start: night.start, end: now.clamp(night.start + 1, night.end) }
  overnight = work.filter(piece => piece.overlaps(night))
  var rest = protected_rest(work, night, policy.rest_minutes())
  if rest is some(owed) and owed.end <= so_far.end { rest = none }

  Summary {
    verdict: verdict(owes_rest: rest is not none, was_woken: not overnight.is_empty()),
    interruption_count: overnight.size,
    minutes_worked: minutes_worked(overnight, night),
    longest_quiet: longest_stretch(overnight, so_far),
    rest,
    has_restarted: rest is some(owed) and work.any(piece => night.end <= piece.start < owed.start),
    work: work.filter(piece => piece.overlaps(day.whole)),
  }
}

table verdict(owes_rest: Bool, was_woken: Bool) -> Verdict {
  true  | _     => :too_short
  false | true  => :long_enough
  false | false => :undisturbed
}
