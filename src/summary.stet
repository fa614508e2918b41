// What one night was like for one engineer.
import server/backend { User }
import ../share/dates { days_after }
import ../share/spans { Minute, Span }
import ./access
import ./log_facts { is_rested, is_work_since, quiet_in_both, was_off }
import ./policy { Day, Nights, Policy }
import ./quiet { is_quiet, is_working, length_of, longest_stretch, minutes_worked }
import ./rest { is_return_time, is_settled, protected_rest, settled_in_both }
import ./state { State }

pub type Verdict = undisturbed | long_enough | too_short

pub data Summary {
  verdict: Verdict,
  interruption_count: Int,
  minutes_worked: Int,
  longest_quiet: Span?,  // While the night is under way, it's the longest so far.
  rest: Span?,           // It's none if no rest was owed, or if that was over within the night.
  has_restarted: Bool,   // Whether work after the night has started the rest over.
  work: List<Span>,      // All the work from the start of this night to the start of the next.
}

// How each of these nights went for an engineer. Every screen gets its summaries from here.
pub fn of_days(db: State, user: User, engineer_id: Str, days: [Day], now: Minute) -> List<Summary> {
  require access.may_read_log(user, engineer_id)
  claim result.size == days.size
  claim every i in 0..days.size { is_true_of(result[i], db, engineer_id, days[i].night, now) }

  since = days.map(day => day.night.start).min() else return []
  work = access.work(db, user, engineer_id, since, now)
  days.map(day => of_work(db, engineer_id, work, since, day, now))
}

// This carries what `summarize` claims about a list of work over to the log that it came from.
fn of_work(
  db: State,
  engineer_id: Str,
  work: [Span],
  since: Minute,
  day: Day,
  now: Minute,
) -> Summary {
  proved require is_work_since(work, db.logs, engineer_id, now, since) and since <= day.night.start
  claim is_true_of(result, db, engineer_id, day.night, now)

  summary = summarize(db.policy, day, work, now)
  spec needed = db.policy.rest_minutes()
  spec time = summary.rest?.end else now
  proof settled_in_both(work, db.logs, engineer_id, now, since, day.night, needed, now)
  proof settled_in_both(work, db.logs, engineer_id, now, since, day.night, needed, time - 1)
  prove every start: Int, end: Int {
    if start >= since {
      is_quiet(work, start, end) == was_off(db.logs, engineer_id, now, start, end)
    }
  } by {
    quiet_in_both(work, db.logs, engineer_id, now, since, start, end)
  }

  summary
}

// Whether a summary's verdict, longest quiet stretch, rest and time up are what the whole log says.
pub spec fn is_true_of(
  summary: Summary,
  db: State,
  engineer_id: Str,
  night: Span,
  now: Minute,
) -> Bool {
  needed = db.policy.rest_minutes()
  has_true_verdict = is_consistent(summary, night, needed, now)
    and (summary.verdict is :undisturbed)
      == was_off(db.logs, engineer_id, now, night.start, night.end)

  was_quiet = if summary.longest_quiet is some(found) {
    was_off(db.logs, engineer_id, now, found.start, found.end)
  }

  is_longest = every start in night.start..night.end {
    every end in start + 1..=min(now, night.end) {
      if was_off(db.logs, engineer_id, now, start, end) {
        end - start <= length_of(summary.longest_quiet)
      }
    }
  }

  has_true_rest = if summary.rest is some(rest) {
    was_off(db.logs, engineer_id, now, rest.start, rest.end)
      and not is_rested(db.logs, engineer_id, now, night.start, needed, rest.end - 1)
  } else {
    is_rested(db.logs, engineer_id, now, night.start, needed, now)
  }

  counts_each_minute_once = summary.minutes_worked == range_list(night.start, night.end)
    .count(minute => not was_off(db.logs, engineer_id, now, minute, minute + 1))

  has_true_verdict and was_quiet and is_longest and has_true_rest and counts_each_minute_once
}

// The return time that's enforced is the end of the rest that's shown for the latest night or the
// one before, whichever is later. If neither is still to come, there's none.
pub proof fn shown_rest_is_enforced(
  db: State,
  engineer_id: Str,
  now: Minute,
  latest: Summary,
  previous: Summary,
  back: Minute?,
) {
  spec nights = Nights(db.policy)

  require is_true_of(latest, db, engineer_id, nights.before(nights.latest(now)), now)
  require is_true_of(
    previous,
    db,
    engineer_id,
    nights.before(days_after(nights.latest(now), -1)),
    now,
  )
  require is_return_time(back, db.policy, db.logs, engineer_id, now)

  spec shown = max(latest.rest?.end else now, previous.rest?.end else now)
  claim back == if shown > now { some(shown) } else { none }
}

// `work` has to include everything that can reach into the night, and everything since.
fn summarize(policy: Policy, day: Day, work: [Span], now: Minute) -> Summary {
  require policy.rest_minutes() <= day.night.length()
  spec needed = policy.rest_minutes()
  claim is_consistent(result, day.night, needed, now)
  claim (result.verdict is :undisturbed) == is_quiet(work, day.night.start, day.night.end)
  claim result.minutes_worked
    == range_list(day.night.start, day.night.end).count(minute => is_working(work, minute))

  claim if result.longest_quiet is some(found) { is_quiet(work, found.start, found.end) }
  claim every start in day.night.start..day.night.end {
    every end in start + 1..=min(now, day.night.end) {
      if is_quiet(work, start, end) { end - start <= length_of(result.longest_quiet) }
    }
  }

  claim if result.rest is some(rest) {
    is_quiet(work, rest.start, rest.end) and not is_settled(work, day.night, needed, rest.end - 1)
  } else {
    is_settled(work, day.night, needed, now)
  }

  // A rest is started over when work follows quiet, however that work is split into incidents.
  claim result.has_restarted
    == (result.rest is some(rest) and any minute in day.night.end..rest.start {
      is_working(work, minute) and not is_working(work, minute - 1)
    })

  night = day.night
  so_far = Span { start: night.start, end: now.clamp(night.start + 1, night.end) }
  overnight = work.filter(piece => piece.overlaps(night))
  longest_quiet = longest_stretch(overnight, so_far)
  var rest = protected_rest(work, night, policy.rest_minutes())

  // The night's first full stretch is one that the longest has to match, if it ends in the night.
  spec first = rest?.start else night.start
  prove if first + needed <= so_far.end {
    is_quiet(overnight, first, first + needed) and length_of(longest_quiet) >= needed
  }

  // And if the longest is a full stretch, the first is no later.
  prove if longest_quiet is some(found) and found.end - found.start >= needed {
    is_quiet(work, found.start, found.start + needed) and first <= found.start
  }

  if rest is some(owed) and owed.end <= so_far.end { rest = none }

  Summary {
    verdict: verdict(owes_rest: rest is not none, was_woken: not overnight.is_empty()),
    interruption_count: overnight.size,
    minutes_worked: minutes_worked(overnight, night),
    longest_quiet,
    rest,
    has_restarted: rest is some(owed)
      and work.any(piece => night.end <= piece.start < owed.start and follows_quiet(piece, work)),
    work: work.filter(piece => piece.overlaps(day.whole)),
  }
}

fn follows_quiet(piece: Span, work: [Span]) -> Bool {
  not work.any(other => other.has(piece.start - 1))
}

// Whether a summary's verdict, its longest quiet stretch and its rest all tell the same story.
spec fn is_consistent(summary: Summary, night: Span, needed: Int, now: Minute) -> Bool {
  is_too_short = summary.verdict is :too_short
  is_too_short == (summary.rest is not none)
    and (now < night.end or is_too_short == (length_of(summary.longest_quiet) < needed))
    and if summary.rest is some(rest) {
      night.start < rest.start and rest.end == rest.start + needed
    }
    and if summary.longest_quiet is some(found) {
      night.start <= found.start and found.end <= night.end
    }
}

table verdict(owes_rest: Bool, was_woken: Bool) -> Verdict {
  true  | _     => :too_short
  false | true  => :long_enough
  false | false => :undisturbed
}
