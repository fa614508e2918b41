import random
import tasks
import test_tabs { BrowserTab, css, role }
import server/scenarios { wait }
import ../share/spans { Span }
import ./log { Details }
import ./main { play }
import ./pager
import ./people
import ./rota
import ./samples { at, on, paged, shift_for, to_policy }
import ./scenes { Person, invited, set_policy, signed_in }
import ./shifts
import ./slow_model { Incident, Rule, change_of, night_starts, slow_return_time }

test "a manager sets the rest rule, and is told if it can't work" with scenarios, test_tabs {
  play(() => {
    manager = signed_in("admin")
    tab = manager.open_tab("/rest-rule")
    tab.type("Hours of unbroken rest", "11")
    tab.click("Save the rule")
    expect tab.has_text(css("form"), "That much rest doesn't fit in the night.")

    tab.type("Night starts", "20:00")
    tab.type("Time zone", "new york")
    tab.click(role(:option, "America/New_York"))
    tab.click("Save the rule")
    saved = manager.send(Server.rest_rule.current())
    expect (saved.rest_minutes(), saved.night_starts.hour) == (660, 20)
    expect saved.zone == "America/New_York"
  })
}

test "an engineer can't change the rule, nor can a manager who has missed a change" with scenarios {
  play(() => {
    manager = signed_in("admin")
    shorter = Server.rest_rule.update(Edit.of(Policy {}, Policy { rest_hours: 4 }))
    expect invited("ann").send(shorter) fails e and e.kind is :forbidden
    set_policy(manager, Policy { rest_hours: 9 })
    expect manager.send(shorter) fails _
    expect manager.send(Server.rest_rule.current()).rest_minutes() == 540
  })
}

test "a change that would cut a rest short is refused, and one that lengthens it applies at once"
    with scenarios, test_tabs {
  play(() => {
    (manager, bo) = (signed_in("admin"), invited("Bo"))
    bo.send(Server.log.add(paged("04:00", "04:30")))
    for cutting in [
      Policy { rest_hours: 3 },
      Policy { rest_hours: 7.5 },
      Policy { night_starts: at("18:00") },
      Policy { zone: "Asia/Tokyo" },
    ] {
      expect set_policy(manager, cutting) fails e
        and e.message.starts_with("Bo is resting until 12:30 on Mon, Mar 1 (UTC),")
      expect manager.send(Server.rest_rule.current()) == Policy {}
    }

    set_policy(manager, Policy { rest_hours: 9 })
    expect bo.open_tab("/").is_visible("Rest until 1:30 PM")
    expect set_policy(manager, Policy {}) fails e and e.message.contains("until 13:30")
  })
}

test "a form that's older than a page can't cut its rest, up to the last minute"
    with scenarios, test_tabs {
  play(() => {
    (manager, bo) = (signed_in("admin"), invited("Bo"))
    tab = manager.open_tab("/rest-rule")
    tab.type("Hours of unbroken rest", "3")
    bo.send(Server.log.add(paged("04:00", "04:30")))
    for pause in [3h + 29m, 1m] {
      tab.click("Save the rule")
      expect tab.has_text(css("form"), "Bo is resting until 12:30")
      expect manager.send(Server.rest_rule.current()) == Policy {}
      wait(pause)
    }

    tab.click("Save the rule")
    expect manager.send(Server.rest_rule.current()) == Policy { rest_hours: 3 }
  })
}

test "the refusal names the last to return, even if they've been taken off the rota"
    with scenarios {
  play(() => {
    (manager, ann, bo, cy) = (signed_in("admin"), invited("Ann"), invited("Bo"), invited("Cy"))
    ann.send(Server.log.add(paged("03:00", "03:10")))
    bo.send(Server.log.add(paged("04:00", "04:30")))
    cy.send(Server.log.add(paged("02:00", "02:10")))
    manager.send(
      each(Server.people.set_disabled(bo.id, true), Server.people.set_role(bo.id, :manager))
    )

    expect set_policy(manager, Policy { rest_hours: 3 }) fails e
      and e.message.starts_with("Bo is resting until 12:30")
  })
}

test "when a page and a shorter rule race, a rest that was shown isn't cut" with scenarios {
  play(() => {
    (manager, bo) = (signed_in("admin"), invited("Bo"))
    shorter = Server.rest_rule.update(Edit.of(Policy {}, Policy { rest_hours: 3 }))
    simulate(only: [], () => {
      outcomes = tasks.map_index(2, i => {
        if i == 0 { return manager.client.post_call(shorter).status() == 200 }
        bo.send(Server.log.add(paged("04:00", "04:30")))
        bo.send(Server.pager.status()).resting_until is not none
      })

      (is_saved, was_told_to_rest) = (outcomes[0], outcomes[1])
      expect is_saved != was_told_to_rest
    })
  })
}

test "a change is refused just when the model says that it would cut a rest short" (seed: u64)
    with scenarios {
  set_time_limit(5m)
  play(() => {
    (manager, bo, utc) = (signed_in("admin"), invited("Bo"), Calendar("UTC"))
    var rng = random.new(seed), incidents = List<Incident>()
    var rule = Rule { night_starts: 22 * 60, night_length: 600, needed: 480 }
    for _ in 0..12 {
      wait(Duration.from_ms(60_500 - Clock.now().ms() % 60_000) + 1m * rng.below(300))
      now = minute_of(Clock.now())
      if rng.below(2) == 0 {
        start = now - 20 - rng.below(600)
        end = start + 1 + rng.below(20)
        typed = Details {
          date: utc.date_of(start),
          start: utc.time_of(start),
          end: utc.time_of(end),
        }

        bo.send(Server.log.add(typed))
        incidents.push(Incident { start, end })
      }

      needed = 60 * (6 + rng.below(4))
      changed = Rule {
        night_starts: 60 * rng.below(24),
        night_length: needed + rng.below(180),
        needed,
      }

      back = slow_back(incidents, rule, now)
      if (slow_back(incidents, changed, now) else now) < (back else now) {
        expect set_policy(manager, to_policy(:utc, changed)) fails e and e.kind is :invalid
      } else {
        set_policy(manager, to_policy(:utc, changed))
        rule = changed
      }

      expect bo.send(Server.pager.status()).resting_until == slow_back(incidents, rule, now)
    }
  })
}

fn slow_back(incidents: [Incident], rule: Rule, now: Minute) -> Minute? {
  slow_return_time(incidents, night_starts(:utc, rule), rule.needed, now)
}

// ## Changing the time zone

// Ann has shifts from 10:00 to 14:00 on Monday and Tuesday. Returns the manager.
fn with_two_shifts() -> Person {
  (manager, ann) = (signed_in("admin"), invited("Ann"))
  for date in ["2027-03-01", "2027-03-02"] {
    manager.send(Server.shifts.add(shift_for(ann.id, "10:00", "14:00", date: date)))
  }

  manager
}

fn save_zone(manager: Person, zone: Str) -> BrowserTab {
  tab = manager.open_tab("/rest-rule")
  tab.type("Time zone", zone)
  tab.click(role(:option, zone))
  tab.click("Save the rule")
  tab
}

fn saved_zone(manager: Person) -> Text { manager.send(Server.rest_rule.current()).zone }

test "a zone that moves the shifts' clock times is only saved once that's confirmed"
    with scenarios, test_tabs {
  play(() => {
    manager = with_two_shifts()
    tab = save_zone(manager, "America/Los_Angeles")
    expect tab.has_text(css("dialog"), "This changes the times of 2 shifts")
    expect tab.has_text(css("dialog"), "goes from 10:00 AM to 2:00 AM on Monday, Mar 1.")
    tab.click("Cancel")
    expect saved_zone(manager) == "UTC" and not tab.is_visible("The rest rule is saved.")

    tab.click("Save the rule")
    tab.click("Change the time zone")
    tab.click("Shifts")
    expect tab.texts(css(".shift")) == List.filled(2, Text("Support desk 2:00 AM – 6:00 AM Ann"))
  })
}

test "a zone that leaves the shifts' clock times alone is saved with no question"
    with scenarios, test_tabs {
  play(() => {
    manager = with_two_shifts()
    tab = save_zone(manager, "Europe/London")
    expect tab.count(css("dialog")) == 0 and saved_zone(manager) == "Europe/London"
  })
}

test "the question gives both days if the day changes, and the end if only that moves"
    with scenarios, test_tabs {
  play(() => {
    (manager, ann) = (signed_in("admin"), invited("Ann"))
    manager.send(Server.shifts.add(shift_for(ann.id, "22:00", "08:00", date: "2027-03-27")))
    (zone, said) = each(
      ("Asia/Tokyo", "from 10:00 PM on Saturday, Mar 27 to 7:00 AM on Sunday, Mar 28."),
      (
        "Europe/London",
        "at 10:00 PM on Saturday, Mar 27, but its end goes from 8:00 AM to 9:00 AM.",
      ),
    )

    tab = save_zone(manager, zone)
    expect tab.texts(css("dialog h2")) == ["This changes the times of 1 shift"]
    expect tab.has_text(css("dialog"), said)
  })
}

test "a confirmation doesn't hold if a shift is added or someone is paged while it's asked"
    with scenarios, test_tabs {
  play(() => {
    (manager, bo) = (with_two_shifts(), invited("Bo"))
    tab = save_zone(manager, "Asia/Tokyo")
    manager.send(Server.shifts.add(shift_for(bo.id, "15:00", "16:00")))
    tab.click("Change the time zone")
    expect tab.has_text(css("form"), "The shifts have changed.") and saved_zone(manager) == "UTC"

    tab.click("Save the rule")
    expect tab.has_text(css("dialog"), "3 shifts")
    bo.send(Server.log.add(paged("04:00", "04:30")))
    tab.click("Change the time zone")
    expect tab.has_text(css("form"), "Bo is resting until 12:30") and saved_zone(manager) == "UTC"

    // There's no question about a change that would be refused.
    tab.click("Save the rule")
    expect tab.count(css("dialog")) == 0 and tab.has_text(css("form"), "Bo is resting until 12:30")
  })
}

// Zones with their minutes ahead of UTC, before and after Europe's clocks go forward. Each pair
// shows the same time of day for some of the year.
const zone_pairs: List<List<(Text, Int, Int)>> = [
  [("UTC", 0, 0), ("Europe/London", 0, 60)],
  [("Europe/Berlin", 60, 120), ("Africa/Lagos", 60, 60)],
  [("Europe/Berlin", 60, 120), ("Europe/Paris", 60, 120)],
  [("Pacific/Honolulu", -600, -600), ("Pacific/Kiritimati", 840, 840)],
]

test "a new zone needs confirming just when a shift that isn't over would read differently" (
  seed: u64,
) with scenarios {
  set_time_limit(5m)
  play(() => {
    (manager, ann, pair) = (signed_in("admin"), invited("Ann"), each(zone_pairs))
    (was, chosen) = (pair[0], pair[1])
    set_policy(manager, Policy { zone: was.0 })
    var rng = random.new(seed), spans = List<Span>()
    for date in ["2027-03-02", "2027-03-27", "2027-03-29"] {
      if rng.below(3) == 0 { continue }
      (start, end) = ("{rng.below(24).zero_pad(2)}:00", "{rng.below(24).zero_pad(2)}:00")
      manager.send(Server.shifts.add(shift_for(ann.id, start, end, date: date)))
      week = manager.send(Server.rota.week(on(date)))
      spans.extend(week.days.flat_map(day => day.shifts).map(listed => listed.shift.span))
    }

    wait(1h * rng.below(72))
    moved = spans.filter(span => {
      span.end > minute_of(Clock.now()) and [span.start, span.end].any(minute => {
        if minute < change_of(:berlin_spring) { was.1 != chosen.1 } else { was.2 != chosen.2 }
      })
    })

    change = Edit.of(Policy { zone: was.0 }, Policy { zone: chosen.0 })
    if moved.is_empty() {
      _ = manager.send(Server.rest_rule.update(change))
    } else {
      expect manager.send(Server.rest_rule.update(change)) fails e and e.kind is :invalid
    }

    expect saved_zone(manager) == if moved.is_empty() { chosen.0 } else { was.0 }
    earliest = moved.first() else return
    asked = manager.send(Server.rest_rule.to_confirm(change)) else never
    expect asked.count == moved.size
    expect asked.was.date == Calendar(was.0).date_of(earliest.start)
    _ = manager.send(Server.rest_rule.update(change, asked))
    expect saved_zone(manager) == chosen.0
  })
}
