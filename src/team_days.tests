// Plays a few random days of a team against the real server, and compares each answer with the slow
// model. The request search only notices a broken rule, and this also notices a wrong refusal.
import calls { Seen }
import random
import server/scenarios { TestClient, kill, start, wait }
import ../share/spans { Minute, Span, minute_of }
import ./account { signed_in }
import ./calendar { Calendar }
import ./log { Details }
import ./main { play }
import ./people { invited }
import ./shifts { shift_for, this_week }
import ./slow_model { Incident, Rule, night_starts, slow_return_time }
import ./pager
import ./cover
import ./board

data Member { client: TestClient, id: Text, incidents: List<Incident> = [] }

// `owner` and `cover` are positions in the team.
data Slot { id: Text, span: Span, owner: Int, cover: Int? = none }

type World { manager: TestClient, team: List<Member>, slots: List<Slot> }

fn this_minute() -> Minute { minute_of(Clock.now()) }

// Each day Ann's shift overlaps Bo's, and Cy's begins as his ends.
fn World.new() -> World {
  manager = signed_in("admin")
  var team = List<Member>()
  for (name, from, to) in [
    ("Ann", "10:00", "14:00"), ("Bo", "13:00", "17:00"), ("Cy", "17:00", "23:00"),
  ] {
    (client, id) = invited(name)
    manager.send(Server.shifts.add(shift_for(id, from, to), :for_seven_days))
    team.push(Member { client, id })
  }

  slots = this_week(manager).map(listed => Slot {
    id: listed.shift.id,
    span: listed.shift.span,
    owner: team.find_where(member => member.id == listed.shift.engineer.id) else never,
  })

  World { manager, team, slots }
}

fn World.back(self, who: Int) -> Minute? {
  nights = night_starts(:utc, Rule { night_starts: 22 * 60, night_length: 600, needed: 480 })
  slow_return_time(@team[who].incidents, nights, 480, this_minute())
}

fn World.log_late(edit self, who: Int, minutes_ago: Int, length: Int) {
  (utc, began) = (Calendar("UTC"), this_minute() - minutes_ago)
  ended = min(began + length, this_minute())
  typed = Details { date: utc.date_of(began), start: utc.time_of(began), end: utc.time_of(ended) }
  @team[who].client.send(Server.log.add(typed))
  @team[who].incidents.push(Incident { start: began, end: ended })
}

// Begins an incident, or ends the one that's going.
fn World.tap(edit self, who: Int) {
  edit member = @team[who]
  going = member.incidents.find_where(incident => incident.end is none) else {
    member.client.send(Server.pager.begin())
    member.incidents.push(Incident { start: this_minute(), end: none })
    return
  }

  began = member.incidents[going].start
  if this_minute() - began > 24 * 60 { return }
  entry = member.client.send(Server.pager.status()).ongoing else panic("it's still going")
  member.client.send(Server.pager.finish(entry.id))
  member.incidents[going].end = max(began + 1, this_minute())
}

fn World.assign(edit self, position: Int, who: Int) {
  slot = copy @slots[position]
  is_booked = @slots.any(other => {
    other.id != slot.id
      and (other.owner == who or other.cover == who)
      and max(other.span.start, slot.span.start) < min(other.span.end, slot.span.end)
  })

  has_unended = @team[who].incidents.any(incident => {
    incident.end is none and this_minute() - incident.start > 24 * 60
  })

  may_cover = @back(who) is none
    and not has_unended
    and not is_booked
    and who != slot.owner
    and this_minute() < slot.span.end
  call = cover.assigning(@manager, @team[who].id, position: position)
  if may_cover {
    @manager.send(call)
    @slots[position].cover = who
  } else {
    expect @manager.send(call) fails e and e.kind is :invalid
  }
}

fn World.check_board(self) {
  (shown, backs) = (@manager.send(Server.board.show(none)), [@back(0), @back(1), @back(2)])
  expect shown.rows.map(row => row.engineer.resting_until) == backs

  uncovered = @slots.filter(slot => {
    backs[slot.cover else slot.owner] is some(back)
      and max(slot.span.start, this_minute()) < min(slot.span.end, back)
  })

  expect shown.uncovered.map(listed => listed.shift.id) == uncovered.map(slot => slot.id)
  for who, member in @team {
    expect member.client.send(Server.pager.status()).resting_until == backs[who]
  }
}

test "cover is assigned, refused and asked for just as the model says" (seed: u64) with scenarios {
  set_time_limit(5m)
  play(() => {
    var rng = random.new(seed), world = World()
    for step in 0..30 {
      // This leaves time for an incident to be forgotten.
      if step == 20 { wait(1h * rng.below(48)) }
      who = rng.below(3)
      coming = world.slots.find_where(slot => slot.span.end > this_minute()) else never
      match rng.below(10) {
        0 | 1 => world.log_late(who, 1 + rng.below(900), 1 + rng.below(90))
        2 => world.tap(who)
        3..=6 => world.assign(max(0, coming - 1 + rng.below(5)), who)
        7 | 8 => wait(1m * rng.below(300))
        else => {
          kill()
          start([])
        }
      }

      // Each step starts a new minute, so that the server and the model agree on which it is.
      wait(Duration.from_ms(60_500 - Clock.now().ms() % 60_000))
      world.check_board()
    }
  })
}
