// Works out who is owed protected rest, and when they may return.
import server/private_rows
import ../share/spans { Minute, Span }
import ./calendar { days_after }
import ./policy { Nights, Policy }
import ./quiet { first_stretch, is_quiet, length_of, longest_stretch }
import ./state { Logs, longest_span }

// The rest that makes up for a broken night, which is the first `needed` minutes that no work
// breaks. It's none if the night began with those.
pub fn protected_rest(work: [Span], night: Span, needed: Int) -> Span? {
  require needed > 0
  claim (result is none) == is_quiet(work, night.start, night.start + needed)

  stretch = first_stretch(work, night.start, needed)
  if stretch.start == night.start { none } else { stretch }
}

// When someone may return, or none if they aren't resting now.
pub fn return_time(work: [Span], nights: [Span], needed: Int, now: Minute) -> Minute? {
  require needed > 0
  claim (result is none) == every night in nights { is_settled(work, night, needed, now) }

  // Nobody is called back before they've had all of their rest in one piece.
  claim if result is some(back) { back > now and is_quiet(work, back - needed, back) }
  claim if result is some(back) {
    every night in nights { is_settled(work, night, needed, back) }
  }

  // Nobody is kept away for a minute longer than that takes.
  claim if result is some(back) {
    any night in nights { not is_settled(work, night, needed, back - 1) }
  }

  var back = now
  for night in nights {
    if protected_rest(work, night, needed) is some(rest) { back = max(back, rest.end) }
  }

  if back > now { back } else { none }
}

// Whether no rest is owed for this night at `time`. Either nothing has broken into the start of the
// night, or an unbroken rest has been completed since.
spec fn is_settled(work: [Span], night: Span, needed: Int, time: Int) -> Bool {
  is_quiet(work, night.start, night.start + needed)
    or any start in night.start..=time - needed { is_quiet(work, start, start + needed) }
}

// `more` is the same work and an extra piece, which begins before the rest is over.
pub proof fn work_starts_rest_over(
  work: [Span],
  more: [Span],
  extra: Span,
  night: Span,
  needed: Int,
  rest: Span,
  again: Span?,
) {
  require needed > 0 and more.has(extra) and every piece in work { more.has(piece) }
  require protected_rest(work, night, needed) == rest and extra.start < rest.end
  require protected_rest(more, night, needed) == again
  claim again is some(new_rest) and new_rest.end >= extra.end + needed

  // What's quiet with more work was quiet before, so the rest can't move earlier.
  start = again?.start else night.start
  prove is_quiet(work, start, start + needed)
}

// Rest runs past the end of the night exactly when its longest quiet stretch was too short.
pub proof fn longest_stretch_decides(work: [Span], night: Span, needed: Int) {
  require 0 < needed <= night.end - night.start
  claim (length_of(longest_stretch(work, night)) < needed)
    == (protected_rest(work, night, needed) is some(rest) and rest.end > night.end)
}

// When an engineer may return, or none if they aren't resting now. It's all that their teammates
// learn from their log.
pub fn resting_until(policy: Policy, logs: Logs, engineer_id: Str, now: Minute) -> Minute? {
  nights = Nights(policy)
  morning = nights.latest(now)

  // Rest is shorter than a day. So if it's still owed for an older night, then work has kept it
  // from starting until one of these two, and that night owes the same rest.
  recent = [nights.before(days_after(morning, -1)), nights.before(morning)]
  work = logged_work(logs, engineer_id, earliest_start(recent[0]), now)
  return_time(work, recent, policy.rest_minutes(), now)
}

// No interruption that starts before this can reach into the night.
pub fn earliest_start(night: Span) -> Minute { night.start - longest_span }

fn logged_work(logs: Logs, engineer_id: Str, since: Minute, now: Minute) -> List<Span> {
  reader = private_rows.read_as(engineer_id)
  rows = logs.all_by(it => it.start).from((engineer_id, since)).through(engineer_id).values()
  rows.filter_map(row => row.read(reader)?.span(now))
}
