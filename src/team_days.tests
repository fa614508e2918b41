// Plays a few random days of a team against the real server, and compares each answer with the slow
// model. The request search only notices a broken rule, and this also notices a wrong refusal.
import calls { Seen }
import random
import server/scenarios { checkpoint, kill, start, wait }
import ../share/spans { Minute, Span, minute_of }
import ./board
import ./calendar { Calendar }
import ./cover
import ./log { Details }
import ./main { play }
import ./pager
import ./people
import ./rota { ShiftDetails }
import ./samples { shift_for }
import ./scenes { Person, change_shift, email_of, invited, signed_in, this_week }
import ./shifts
import ./slow_model { Incident, Rule, night_starts, slow_return_time }

data Member { person: Person, name: Text, incidents: List<Incident> = [], has_left: Bool = false }

// `owner` and `workers` are positions in the team. There's a worker for each minute, and
// `covered` has the minutes that are worked as cover.
data Slot { id: Text, span: Span, owner: Int, workers: List<Int>, covered: Set<Minute> = Set() }

// Each longest run of minutes that have one worker and pass a test.
fn Slot.runs(self, is_wanted: fn(Int, Minute) -> Bool) -> List<(Int, Span)> {
  var found = List<(Int, Span)>()
  for i, who in @workers {
    minute = @span.start + i
    if not is_wanted(who, minute) { continue }
    if i > 0 and @workers[i - 1] == who and is_wanted(who, minute - 1) {
      found[found.size - 1].1.end += 1
    } else {
      found.push((who, Span { start: minute, end: minute + 1 }))
    }
  }

  found
}

fn Slot.parts(self) -> List<(Int, Span)> { @runs((_, minute) => @covered.has(minute)) }

fn Slot.give(edit self, who: Int, span: Span) {
  for minute in max(span.start, this_minute())..span.end {
    @workers[minute - @span.start] = who
    if who == @owner { _ = @covered.swap_remove(minute) } else { _ = @covered.add(minute) }
  }
}

// A mail gives its reader all that they still have to work of the shift, and says if it's theirs.
fn Slot.check_mail(self, reader: Int, mail: Str) {
  theirs = @runs((who, minute) => who == reader and (who == @owner or @covered.has(minute)))
  to_work = theirs.filter(it => it.1.end > this_minute())
  if to_work.is_empty() {
    expect mail.starts_with("You're no longer covering") and not mail.contains("You're covering")
  } else {
    times = to_work.map(it => Calendar("UTC").span_text(it.1)).join(" and ")
    expect mail.contains("on {times} (UTC).")
    expect mail.contains("is now yours") == (reader == @owner)
  }
}

type World { manager: Person, team: List<Member>, slots: List<Slot> }

fn this_minute() -> Minute { minute_of(Clock.now()) }

// Each day Ann's shift overlaps Bo's, and Cy's begins as his ends.
fn World.new() -> World {
  manager = signed_in("admin")
  var team = List<Member>()
  for (name, from, to) in [
    ("Ann", "10:00", "14:00"), ("Bo", "13:00", "17:00"), ("Cy", "17:00", "23:00"),
  ] {
    person = invited(name)
    manager.send(Server.shifts.add(shift_for(person.id, from, to), :for_seven_days))
    team.push(Member { person, name })
  }

  slots = this_week(manager).map(listed => {
    (id, span) = (listed.shift.id, listed.shift.span)
    owner = team.find_where(member => member.person.id == listed.shift.engineer.id) else never
    Slot { id, span, owner, workers: List.filled(span.length(), owner) }
  })

  World { manager, team, slots }
}

fn World.back(self, who: Int) -> Minute? {
  nights = night_starts(:utc, Rule { night_starts: 22 * 60, night_length: 600, needed: 480 })
  slow_return_time(@team[who].incidents, nights, 480, this_minute())
}

fn World.log_late(edit self, who: Int, minutes_ago: Int, length: Int) {
  (utc, began) = (Calendar("UTC"), this_minute() - minutes_ago)
  ended = min(began + length, this_minute())
  typed = Details { date: utc.date_of(began), start: utc.time_of(began), end: utc.time_of(ended) }
  @team[who].person.send(Server.log.add(typed))
  @team[who].incidents.push(Incident { start: began, end: ended })
}

// Begins an incident, or ends the one that's going.
fn World.tap(edit self, who: Int) {
  edit member = @team[who]
  going = member.incidents.find_where(incident => incident.end is none) else {
    member.person.send(Server.pager.begin())
    member.incidents.push(Incident { start: this_minute(), end: none })
    return
  }

  began = member.incidents[going].start
  if this_minute() - began > 24 * 60 { return }
  entry = member.person.send(Server.pager.status()).ongoing else panic("it's still going")
  member.person.send(Server.pager.finish(entry.id))
  member.incidents[going].end = max(began + 1, this_minute())
}

// Disables someone, or brings them back.
fn World.leave_or_return(edit self, who: Int) {
  edit member = @team[who]
  member.has_left = not member.has_left
  @manager.send(Server.people.set_disabled(member.person.id, member.has_left))
  if not member.has_left { member.person = signed_in(member.name) }
}

// Whether a shift other than `slot` has them in any minute from `from` until `until`.
fn World.is_booked(self, who: Int, slot: Slot, from: Minute, until: Minute) -> Bool {
  @slots.any(other => {
    booked = other.runs((worker, minute) => {
      from <= minute < until
        and (other.owner == who or (worker == who and other.covered.has(minute)))
    })

    other.id != slot.id and not booked.is_empty()
  })
}

fn World.has_unended(self, who: Int) -> Bool {
  @team[who].incidents.any(incident => {
    incident.end is none and this_minute() - incident.start > 24 * 60
  })
}

fn World.may_gain(self, who: Int, slot: Slot, from: Minute, until: Minute) -> Bool {
  @back(who) is none and not @has_unended(who) and not @is_booked(who, slot, from, until)
}

fn World.assign(edit self, position: Int, who: Int, span: Span) {
  slot = copy @slots[position]
  may_cover = @may_gain(who, slot, max(span.start, this_minute()), span.end)
    and who != slot.owner
    and not @team[who].has_left
    and this_minute() < span.end
    and slot.span.start <= span.start
    and span.end <= slot.span.end
  utc = Calendar("UTC")
  times = cover.PartTimes { from: utc.time_of(span.start), until: utc.time_of(span.end) }
  call =
    Server.cover.assign(Seen.of(this_week(@manager)[position].shift), @team[who].person.id, times)
  if may_cover {
    @manager.send(call)
    @slots[position].give(who, span)
  } else {
    expect @manager.send(call) fails e and e.kind is :invalid
  }
}

// Removes the first or the last part of the latest shift that has any.
fn World.remove(edit self, is_first: Bool) {
  position = @slots.find_last_where(slot => not slot.parts().is_empty()) else return
  (owner, parts) = (@slots[position].owner, @slots[position].parts())
  span = parts[if is_first { 0 } else { parts.size - 1 }].1
  call = Server.cover.remove(Seen.of(this_week(@manager)[position].shift), span.start)
  if this_minute() < span.end {
    @manager.send(call)
    @slots[position].give(owner, span)
  } else {
    expect @manager.send(call) fails e and e.kind is :invalid
  }
}

// Who works a minute of a shift once it has this owner and these times.
fn World.worker_after_edit(self, was: Slot, owner: Int, span: Span, minute: Minute) -> Int {
  if was.span.has(minute) {
    worker = was.workers[minute - was.span.start]
    return if owner == was.owner or minute < this_minute() { worker } else { owner }
  }

  (last, old_end) = (was.workers[was.workers.size - 1], was.span.end)
  runs_on = owner == was.owner
    and minute >= old_end
    and this_minute() < old_end
    and span.has(old_end - 1)
    and @may_gain(last, was, old_end, span.end)
  if runs_on { last } else { owner }
}

fn World.change(edit self, position: Int, owner: Int, span: Span) {
  (was, utc, listed) = (copy @slots[position], Calendar("UTC"), copy this_week(@manager)[position])
  if (owner, span) == (was.owner, was.span) { return }
  typed = ShiftDetails {
    ..listed.details,
    engineer_id: @team[owner].person.id,
    date: utc.date_of(span.start),
    start: utc.time_of(span.start),
    end: utc.time_of(span.end),
  }

  is_resting = @back(owner) is some(back) and span.start < back
  if span.end <= this_minute()
      or @is_booked(owner, was, span.start, span.end)
      or (owner != was.owner and (is_resting or @has_unended(owner) or @team[owner].has_left)) {
    expect change_shift(@manager, listed, typed) fails e and e.kind is :invalid
    return
  }

  wait(10s)
  since = checkpoint()
  change_shift(@manager, listed, typed)
  wait(10s)
  workers = List.filled_by(span.length(), i => @worker_after_edit(was, owner, span, span.start + i))
  var edited = Slot { id: was.id, span, owner, workers }
  for i, worker in workers {
    minute = span.start + i
    if worker != owner and (was.covered.has(minute) or not was.span.has(minute)) {
      _ = edited.covered.add(minute)
    }
  }

  for who, member in @team {
    is_same = was.parts().filter(it => it.0 == who) == edited.parts().filter(it => it.0 == who)
    mail = since.outgoing_calls("MAIL {email_of(member.name)}")
    expect mail.size == if is_same or member.has_left { 0 } else { 1 }
    for sent in mail { edited.check_mail(who, sent.body) }
  }

  @slots[position] = edited
  @slots.sort_by(slot => (slot.span.start, slot.id[..]))
}

// A shift with each end moved by up to an hour and a half, or else moved to just after itself.
fn random_times(edit rng: random.Rng, shift: Span) -> Span {
  if rng.below(8) == 0 { return Span { start: shift.end, end: shift.end + 60 } }
  from = shift.start + 30 * (rng.below(7) - 3)
  Span { start: from, end: max(from + 30, shift.end + 30 * (rng.below(7) - 3)) }
}

// All of a shift, or some half hours that may reach just outside it.
fn random_part(edit rng: random.Rng, shift: Span) -> Span {
  if rng.below(4) == 0 { return shift }
  from = shift.start + 30 * (rng.below(shift.length() / 30 + 1) - 1)
  Span { start: from, end: from + 30 * (1 + rng.below(3)) }
}

fn World.check_board(self) {
  (shown, backs) = (@manager.send(Server.board.show(none)), [@back(0), @back(1), @back(2)])
  present = [0, 1, 2].filter(who => not @team[who].has_left)
  expect shown.rows.map(row => row.engineer.resting_until) == present.map(who => backs[who])

  var uncovered = List<Text>()
  for position, listed in this_week(@manager) {
    slot = @slots[position]
    gaps = slot.runs((who, minute) => {
      this_minute() <= minute
        and (@team[who].has_left or (backs[who] is some(back) and minute < back))
    })

    if not gaps.is_empty() { uncovered.push(slot.id) }
    expect listed.turns.filter_map(turn => turn.gap.map(gap => (turn.worker.id, gap.span)))
      == gaps.map(((who, span)) => (@team[who].person.id, span))
    expect listed.shift.parts.map(part => (part.worker.id, part.span))
      == slot.parts().map(((who, span)) => (@team[who].person.id, span))
    expect listed.turns.flat_map(turn => List.filled(turn.span.length(), turn.worker.id))
      == slot.workers.map(who => @team[who].person.id)
    for turn in listed.turns {
      is_covered = slot.covered.has(turn.span.start)
      expect (turn.kind is :part) == is_covered
      expect (turn.kind is :own) == (turn.worker.id == @team[slot.owner].person.id)
    }
  }

  expect shown.uncovered.map(listed => listed.shift.id) == uncovered
  for who in present {
    expect @team[who].person.send(Server.pager.status()).resting_until == backs[who]
  }
}

test "cover is assigned, refused, kept and asked for just as the model says" (seed: u64)
    with scenarios {
  set_time_limit(5m)
  play(() => {
    var rng = random.new(seed), world = World()
    for step in 0..38 {
      // This leaves time for an incident to be forgotten.
      if step == 25 { wait(1h * rng.below(48)) }
      who = rng.below(3)
      coming = world.slots.find_where(slot => slot.span.end > this_minute()) else never
      match rng.below(17) {
        0..=2 if world.team[who].has_left => world.leave_or_return(who)
        0 | 1 => world.log_late(who, 1 + rng.below(900), 1 + rng.below(90))
        2 => world.tap(who)
        3..=6 => {
          // Everyone is tried in turn, so that parts meet.
          position = max(0, coming - 1 + rng.below(5))
          for turn in 0..3 {
            span = random_part(edit rng, world.slots[position].span)
            world.assign(position, (who + turn) % 3, span)
          }
        }
        7 | 8 => wait(1m * rng.below(300))
        9 => world.remove(rng.below(2) == 0)
        10..=12 => {
          covered = world.slots.find_where(
            it => it.span.end > this_minute() - 60 and not it.parts().is_empty()
          )
          position = covered else coming
          slot = copy world.slots[position]
          span = if rng.below(5) == 0 { slot.span } else { random_times(edit rng, slot.span) }
          world.change(position, if rng.below(3) == 0 { who } else { slot.owner }, span)
        }
        13 | 14 => {
          // The next shift is handed on twice while it's under way.
          span = copy world.slots[coming].span
          wait(1m * max(0, span.start - this_minute()))
          for turn in 0..2 {
            wait(1m * rng.below(40))
            world.change(coming, (who + turn) % 3, span)
          }
        }
        15 => world.leave_or_return(who)
        else => {
          kill()
          start([])
        }
      }

      // Each step starts a new minute, so that the server and the model agree on which it is.
      wait(Duration.from_ms(60_500 - Clock.now().ms() % 60_000))
      world.check_board()
    }
  })
}
