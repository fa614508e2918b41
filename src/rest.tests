import random
import server/private_rows { Private }
import server/store
import ../share/spans { minutes_in_day }
import ./calendar { Calendar }
import ./samples { at, on, to_policy }
import ./slow_model { Incident, Place, Rule, change_of, night_starts, slow_return_time }
import ./state { Interruption, State }

// Monday at midnight. The night that's under way began two hours ago.
const monday: Minute = on("2027-03-01").day_number() * minutes_in_day

fn on_monday(clock: Str) -> Minute { monday + at(clock).ms_since_midnight() / 60_000 }

fn span_of(start: Str, end: Str) -> Span { Span { start: on_monday(start), end: on_monday(end) } }

fn back_at(work: [Span], now: Minute, policy: Policy = Policy {}) -> Minute? {
  back_after(work.map(piece => Incident { start: piece.start, end: piece.end }), now, policy)
}

fn back_after(incidents: [Incident], now: Minute, policy: Policy) -> Minute? {
  var db = State {}
  for i, incident in incidents {
    db.logs.put("{i}", Private("ann", Interruption {
      start: incident.start,
      end: incident.end,
      note: "",
    }))
  }

  // Neither of the logs that sort next to Ann's may count toward her rest.
  for other in ["amy", "anna"] {
    db.logs.put(other, Private(other, Interruption { start: now - 5, end: now, note: "" }))
  }

  resting_until(policy, db.logs, "ann", now)
}

test "after a broken night, rest runs from the last interruption, and ends on the minute" {
  work = [span_of("00:30", "00:40"), span_of("03:00", "03:10")]
  expect back_at(work, on_monday(each("03:10", "09:00", "11:09"))) == on_monday("11:10")
  expect back_at(work, on_monday("11:10")) is none
}

test "a page after a full night's rest earns no more, but one a minute sooner does" {
  expect back_at([span_of("06:00", "07:30")], on_monday("07:30")) is none
  expect back_at([span_of("05:59", "06:00")], on_monday("07:30")) == on_monday("14:00")
}

test "someone who is paged early is protected until their rest is complete" {
  work = [Span { start: monday - 60, end: monday - 30 }]
  expect back_at(work, on_monday("06:00")) == on_monday("07:30")
  expect back_at(work, on_monday("08:00")) is none
}

test "a rest that's started over can run into the next night" {
  work = [span_of("03:00", "03:10"), span_of("11:00", "11:05"), span_of("18:00", "18:20")]
  expect back_at(work, on_monday("23:00")) == on_monday("02:20") + minutes_in_day
}

test "a night that loses an hour to the clocks doesn't cut the rest short" {
  policy = Policy { zone: "Europe/Berlin", night_starts: at("23:00"), night_ends: at("07:00") }
  berlin = Calendar(policy.zone)
  (saturday, sunday) = (on("2027-03-27"), on("2027-03-28"))
  morning = berlin.minute_at(sunday, at("07:00"))

  // It's only seven hours from 23:00 to 07:00.
  until_eleven = berlin.span(saturday, at("21:00"), at("23:00"))
  expect back_at([until_eleven], morning, policy) == berlin.minute_at(sunday, at("08:00"))
  expect back_at([berlin.span(saturday, at("21:00"), at("22:00"))], morning, policy) is none
}

test "an interruption that's still going counts until now, for a day at most" {
  ongoing = Interruption { start: monday, end: none, note: "" }
  expect ongoing.span(monday) == Span { start: monday, end: monday + 1 }
  expect ongoing.span(monday + 45) == Span { start: monday, end: monday + 45 }
  expect ongoing.span(monday + 5_000).length() == minutes_in_day
}

// Lives through every minute from Sunday evening on, keeping count of the quiet ones.
fn slow_back_at(work: [Span], now: Minute, needed: Int) -> Minute? {
  var minute = monday - 120
  var is_owed = false
  var quiet_run = 0
  var since_night_began = 0
  var has_slept = false
  while minute < now or is_owed {
    if since_night_began == minutes_in_day { since_night_began = 0 }
    if since_night_began == 0 { has_slept = false }
    if work.any(piece => piece.start <= minute < piece.end) {
      quiet_run = 0
      if not has_slept { is_owed = true }
    } else {
      quiet_run += 1
    }

    minute += 1
    since_night_began += 1
    if quiet_run >= needed { is_owed = false }
    if min(quiet_run, since_night_began) >= needed { has_slept = true }
  }

  if minute > now { minute } else { none }
}

type Gap = Int where 0 <= it <= 700
type Step { gap: Gap, length: Int where 1 <= it <= 300 }

test "the return time matches a minute-by-minute model, over many nights" (
  steps: List<Step>,
  pause: Gap,
) {
  var work = List<Span>(), last_end = monday - 120
  for step in steps[..min(steps.size, 16)] {
    work.push(Span { start: last_end + step.gap, end: last_end + step.gap + step.length })
    last_end += step.gap + step.length
  }

  policy = each(Policy {}, Policy { rest_hours: 5.5 })
  now = last_end + pause
  expect back_at(work, now, policy) == slow_back_at(work, now, policy.rest_minutes())
}

// ## Any rule, in any time zone

// Most times are on the half hour and the rest are a minute off it, so that they often just touch.
fn draw_minutes(edit rng: random.Rng, most: Int) -> Int {
  max(1, rng.below(most / 30 + 1) * 30 + [0, 0, 0, 1, -1][rng.below(5)])
}

// Half of the nights have no room to spare.
fn draw_rule(edit rng: random.Rng) -> Rule {
  needed = 60 + rng.below(31) * 30
  spare = rng.below(2) * rng.below((minutes_in_day - needed) / 30) * 30
  Rule { night_starts: rng.below(48) * 30, night_length: needed + spare, needed }
}

// These overlap, come in any order and last up to 25 hours. One may still be going.
fn draw_incidents(edit rng: random.Rng, now: Minute) -> List<Incident> {
  var incidents = List<Incident>()
  for i in 0..rng.below(14) {
    start = now + 1 - draw_minutes(edit rng, [600, 1_500, 3_600][rng.below(3)])
    end = min(now + 1, start + draw_minutes(edit rng, [30, 30, 240, 1_500][rng.below(4)]))
    incidents.push(Incident { start, end: if i == 0 and rng.below(3) == 0 { none } else { end } })
  }

  incidents
}

test "the return time matches the model for any rule and log, while the clocks change" (seed: u64) {
  set_time_limit(120s)
  var rng = random.new(seed)
  for place in Place.all {
    rule = draw_rule(edit rng)
    (policy, nights) = (to_policy(place, rule), night_starts(place, rule))
    expect policy.problem() is none

    // The time is often a night's first minute, or the one before it.
    now = if rng.below(4) == 0 {
      nights[4 + rng.below(2)] - rng.below(2)
    } else {
      change_of(place) - 720 + draw_minutes(edit rng, 3_000)
    }

    incidents = draw_incidents(edit rng, now)
    expect back_after(incidents, now, policy)
      == slow_return_time(incidents, nights, rule.needed, now)
  }
}

test "rest isn't known once an interruption with no end is more than a day old" {
  var logs: Logs = store.Table()
  logs.insert("1", Private("di", Interruption { start: monday, end: none, note: "" }))
  expect not is_unknown(logs, "di", monday + 24 * 60)
  expect is_unknown(logs, "di", monday + 24 * 60 + 1)
  expect not is_unknown(logs, "ann", monday + 24 * 60 + 1)
}
