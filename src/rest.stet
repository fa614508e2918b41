// Works out who is owed protected rest, and when they may return.
import server/private_rows
import ../share/dates { days_after }
import ../share/spans { Minute, Span, minutes_in_day }
import ./log_facts { is_rested, is_work_since, quiet_in_both, was_off }
import ./policy { Nights, Policy }
import ./quiet { first_stretch, is_quiet, length_of, longest_stretch }
import ./state { Logs, longest_span }

// The rest that makes up for a broken night, which is the first `needed` minutes that no work
// breaks. It's none if the night began with those.
pub fn protected_rest(work: [Span], night: Span, needed: Int) -> Span? {
  require needed > 0
  claim (result is none) == is_quiet(work, night.start, night.start + needed)
  claim if result is some(rest) {
    rest.start > night.start
      and rest.end == rest.start + needed
      and is_quiet(work, rest.start, rest.end)
      and every sooner in night.start..rest.start { not is_quiet(work, sooner, sooner + needed) }
  }

  stretch = first_stretch(work, night.start, needed)
  if stretch.start == night.start { none } else { stretch }
}

// When someone may return, or none if they aren't resting now.
pub fn return_time(work: [Span], nights: [Span], needed: Int, now: Minute) -> Minute? {
  require needed > 0
  claim (result is none) == every night in nights { is_settled(work, night, needed, now) }

  // Nobody is called back before they've had all of their rest in one piece.
  claim if result is some(back) { back > now and is_quiet(work, back - needed, back) }
  claim if result is some(back) {
    every night in nights { is_settled(work, night, needed, back) }
  }

  // Nobody is kept away for a minute longer than that takes.
  claim if result is some(back) {
    any night in nights { not is_settled(work, night, needed, back - 1) }
  }

  var back = now
  for night in nights {
    if protected_rest(work, night, needed) is some(rest) { back = max(back, rest.end) }
  }

  if back > now { back } else { none }
}

// Whether no rest is owed for this night at `time`. Either nothing has broken into the start of the
// night, or an unbroken rest has been completed since.
pub spec fn is_settled(work: [Span], night: Span, needed: Int, time: Int) -> Bool {
  is_quiet(work, night.start, night.start + needed)
    or any start in night.start..=time - needed { is_quiet(work, start, start + needed) }
}

// `more` is the same work and an extra piece, which begins before the rest is over.
pub proof fn work_starts_rest_over(
  work: [Span],
  more: [Span],
  extra: Span,
  night: Span,
  needed: Int,
  rest: Span,
  again: Span?,
) {
  require needed > 0 and more.has(extra) and every piece in work { more.has(piece) }
  require protected_rest(work, night, needed) == rest and extra.start < rest.end
  require protected_rest(more, night, needed) == again
  claim again is some(new_rest) and new_rest.end >= extra.end + needed

  // What's quiet with more work was quiet before, so the rest can't move earlier.
  start = again?.start else night.start
  prove is_quiet(work, start, start + needed)
}

// Rest runs past the end of the night exactly when its longest quiet stretch was too short.
pub proof fn longest_stretch_decides(work: [Span], night: Span, needed: Int) {
  require 0 < needed <= night.end - night.start
  claim (length_of(longest_stretch(work, night)) < needed)
    == (protected_rest(work, night, needed) is some(rest) and rest.end > night.end)
}

// When an engineer may return, or none if they aren't resting now. It's all that their teammates
// learn from their log.
pub fn resting_until(policy: Policy, logs: Logs, engineer_id: Str, now: Minute) -> Minute? {
  claim is_return_time(result, policy, logs, engineer_id, now)

  nights = Nights(policy)
  morning = nights.latest(now)

  // Two nights are enough: see `older_nights_owe_nothing`.
  recent = [nights.before(days_after(morning, -1)), nights.before(morning)]
  since = min(recent[0].start, recent[1].start)
  work = logged_work(logs, engineer_id, since, now)
  needed = policy.rest_minutes()
  back = return_time(work, recent, needed, now)
  proof settled_in_both(work, logs, engineer_id, now, since, recent[0], needed, back else now)
  proof settled_in_both(work, logs, engineer_id, now, since, recent[1], needed, back else now)
  proof settled_in_both(work, logs, engineer_id, now, since, recent[0], needed, (back else now) - 1)
  proof settled_in_both(work, logs, engineer_id, now, since, recent[1], needed, (back else now) - 1)
  back
}

// Whether `back` is the first minute at which an engineer's whole log leaves no rest owed for the
// latest night or the one before. It has to be none if that's so already.
pub spec fn is_return_time(
  back: Minute?,
  policy: Policy,
  logs: Logs,
  engineer_id: Str,
  now: Minute,
) -> Bool {
  time = back else return owes_nothing(policy, logs, engineer_id, now, now)
  time > now
    and owes_nothing(policy, logs, engineer_id, now, time)
    and not owes_nothing(policy, logs, engineer_id, now, time - 1)
}

spec fn owes_nothing(policy: Policy, logs: Logs, engineer_id: Str, now: Minute, time: Int) -> Bool {
  (nights, needed) = (Nights(policy), policy.rest_minutes())
  (latest, previous) =
    (nights.before(nights.latest(now)), nights.before(days_after(nights.latest(now), -1)))
  is_rested(logs, engineer_id, now, latest.start, needed, time)
    and is_rested(logs, engineer_id, now, previous.start, needed, time)
}

// Whether an engineer has an interruption that has stopped counting, but was never ended. They may
// have forgotten it, or may still be working. Their teammates aren't told.
pub fn is_unknown(logs: Logs, engineer_id: Str, now: Minute) -> Bool {
  claim result == log_facts.has_unended(logs, engineer_id, now)

  reader = private_rows.read_as(engineer_id)
  logs.all_with_key(it => it.ongoing, engineer_id).values().any(row => {
    now - (row.read(reader) else panic("the row is theirs")).start > minutes_in_day
  })
}

// Everyone who is resting, and would be called back sooner under the `changed` rule, with their
// return time. It goes by the logs, since someone who has left the rota can be brought back.
pub fn cut_short(policy: Policy, changed: Policy, logs: Logs, now: Minute) -> List<(Text, Minute)> {
  claim every id: Text {
    if resting_until(policy, logs, id, now) is some(back)
        and (resting_until(changed, logs, id, now) else now) < back {
      result.has((id, back))
    }
  }

  claim every (id, back) in result {
    resting_until(policy, logs, id, now) == back
      and (resting_until(changed, logs, id, now) else now) < back
  }

  // Someone who has logged nothing isn't resting.
  owners = log_owners(logs)
  prove every id: Text {
    owners.has(id) or resting_until(policy, logs, id, now) is none
  }

  owners.filter_map(id => {
    back = try resting_until(policy, logs, id, now)
    if (resting_until(changed, logs, id, now) else now) < back { (id, back) } else { none }
  })
}

fn log_owners(logs: Logs) -> List<Text> {
  claim every id: Text {
    if logs.row(id) is some(row) { result.has(row.owner) }
  }

  Set.of(logs.all().values().map(row => row.owner)).into_list()
}

// Rest is shorter than a day. So whoever owes none for the night before the latest has had a full
// rest since, which makes up for every night before that too.
pub proof fn older_nights_owe_nothing(
  policy: Policy,
  logs: Logs,
  engineer_id: Str,
  now: Minute,
  back: Minute?,
  began: Minute,
) {
  spec previous = Nights(policy).before(days_after(Nights(policy).latest(now), -1))

  require is_return_time(back, policy, logs, engineer_id, now)
  require began <= previous.start <= now - policy.rest_minutes()

  claim is_rested(logs, engineer_id, now, began, policy.rest_minutes(), back else now)
}

// A night is settled by the work that was read just when it is by the whole log.
pub proof fn settled_in_both(
  work: [Span],
  logs: Logs,
  engineer_id: Str,
  now: Minute,
  since: Minute,
  night: Span,
  needed: Int,
  time: Int,
) {
  require is_work_since(work, logs, engineer_id, now, since) and night.start >= since
  claim is_settled(work, night, needed, time)
    == is_rested(logs, engineer_id, now, night.start, needed, time)

  quiet_in_both(work, logs, engineer_id, now, since, night.start, night.start + needed)
  prove every start in night.start..=time - needed {
    is_quiet(work, start, start + needed) == was_off(logs, engineer_id, now, start, start + needed)
  } by {
    quiet_in_both(work, logs, engineer_id, now, since, start, start + needed)
  }
}

fn logged_work(logs: Logs, engineer_id: Str, since: Minute, now: Minute) -> List<Span> {
  claim is_work_since(result, logs, engineer_id, now, since)

  reader = private_rows.read_as(engineer_id)
  rows = state.log_rows(logs, engineer_id, since - longest_span)
  work = rows.map(((_, row)) => (row.read(reader) else panic("the row is theirs")).span(now))
  proof log_facts.rows_give_work(work, rows, logs, engineer_id, now, since)
  work
}
