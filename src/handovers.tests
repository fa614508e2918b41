// What a new engineer does to the minutes of a shift that have passed. A scene starts on Monday
// 2027-03-01, just after 09:00 UTC, and `monday` sets up the team.
import test_tabs { css, role }
import server/scenarios { wait }
import ./log
import ./main { play }
import ./people
import ./samples { paged, shift_for }
import ./scenes { Person, Team, gaps, give, mail_from_edit, monday, offered_for, parts, this_week }
import ./shifts
import ./trends

// Cy also has a shift on Monday from 22:00 to 08:00, and Ann one on Tuesday from 10:00 to 14:00.
fn with_night_shift() -> Team {
  team = monday()
  team.manager.send(Server.shifts.add(shift_for(team.cy.id, "22:00", "08:00")))
  team.manager.send(Server.shifts.add(shift_for(team.ann.id, "10:00", "14:00", date: "2027-03-02")))
  team
}

// Returns the mail that follows.
fn hand_night_to(manager: Person, engineer: Person) -> List<Text> {
  mail_from_edit(manager, engineer, "22:00", "08:00", position: 2)
}

// Who the picker offers for Ann's shift on Tuesday, with their time up.
fn offered(manager: Person) -> List<Text> {
  offered_for(manager, 3).map(it => "{it.name} {it.minutes_up}")
}

fn recent_covers(manager: Person) -> Int {
  manager.send(Server.trends.loads()).sum(it => it.recent_covers)
}

test "a handover leaves the night's hours with whoever worked them" with scenarios {
  play(() => {
    Team { manager, bo, .. } = with_night_shift()
    wait(22h + 30m)
    expect hand_night_to(manager, bo).is_empty()
    expect offered(manager) == ["Di 0", "Bo 30", "Cy 570"] and recent_covers(manager) == 0
  })
}

test "hours that were covered stay with the colleague, through a handover to them and back"
    with scenarios {
  play(() => {
    Team { manager, bo, cy, .. } = with_night_shift()
    give(manager, bo, "22:00", "07:00", position: 2)
    wait(22h + 30m)
    expect hand_night_to(manager, bo)
      == ["Bo: Support desk is now yours, on Tue, Mar 2, 07:30 to 08:00 (UTC)."]
    expect offered(manager) == ["Di 0", "Cy 30", "Bo 570"]
    expect hand_night_to(manager, cy).is_empty()
    expect offered(manager) == ["Di 0", "Cy 60", "Bo 540"]
  })
}

test "a resting engineer's shift can be handed on, and what has passed of it stays theirs"
    with scenarios, test_tabs {
  play(() => {
    Team { manager, cy, .. } = monday()
    wait(90m)
    expect mail_from_edit(manager, cy, "10:00", "14:00").is_empty()
    expect this_week(manager)[0].status is :staffed and recent_covers(manager) == 0
    expect manager.open_tab("/shifts").texts(css(".shift"))[0]
      == "Support desk 10:00 AM – 2:00 PM Cy Ann had it 10:00 AM – 10:30 AM"
  })
}

test "each of several engineers keeps their minutes that are still in the shift" with scenarios {
  play(() => {
    Team { manager, bo, cy, di, .. } = with_night_shift()
    wait(15h)
    _ = hand_night_to(manager, bo)
    wait(3h)
    _ = hand_night_to(manager, di)
    expect offered(manager) == ["Cy 120", "Bo 180", "Di 300"]

    expect mail_from_edit(manager, di, "23:00", "08:00", position: 2).is_empty()
    expect offered(manager) == ["Cy 60", "Bo 180", "Di 300"]
    wait(59m)  // Waiting for mail has taken a minute.
    expect mail_from_edit(manager, cy, "01:00", "08:00", date: "2027-03-02", position: 2).is_empty()
    expect offered(manager) == ["Di 60", "Bo 120", "Cy 240"]
  })
}

test "an earlier engineer isn't booked for what they worked, and may cover what's left"
    with scenarios {
  play(() => {
    Team { manager, bo, cy, .. } = with_night_shift()
    wait(22h + 30m)
    _ = hand_night_to(manager, bo)
    manager.send(Server.shifts.add(shift_for(cy.id, "07:00", "07:40", date: "2027-03-02")))
    give(manager, cy, "07:40", "08:00", position: 2)
    expect parts(manager) == ["Cy 07:40-08:00"] and recent_covers(manager) == 1

    // Bo is still booked for all of it.
    expect manager.send(
      Server.shifts.add(shift_for(bo.id, "07:00", "07:40", date: "2027-03-02"))
    ) fails e and e.message.starts_with("Bo is already booked")
  })
}

test "the board shows whose the minutes were, even once they've left" with scenarios, test_tabs {
  play(() => {
    Team { manager, ann, bo, cy, .. } = monday()
    give(manager, bo, "10:30", "11:00")
    wait(150m)
    _ = mail_from_edit(manager, cy, "10:00", "14:00")
    tab = manager.open_tab("/")
    expect tab.texts(css("[aria-label=Ann] .shift-lane .bar.staffed")).size == 2
    for label in [
      "10:00 AM – 10:30 AM was Ann's",
      "10:30 AM – 11:00 AM is covered by Bo",
      "11:00 AM – 11:30 AM was Ann's",
      "11:30 AM – 2:00 PM",
    ] {
      tip = tab.attribute(role(:img, "Support desk {label}"), "data-tip") else ""
      expect tab.count(css("[aria-label=Cy] [data-tip=\"{tip}\"]")) == 1
    }

    manager.send(Server.people.set_disabled(ann.id, true))
    expect gaps(manager).is_empty()
    cy.send(Server.log.add(paged("04:00", "04:30")))
    wait(3s)
    expect tab.texts(css(".runs p")) == [
      "Ann had it 10:00 AM – 10:30 AM",
      "Bo covered 10:30 AM – 11:00 AM",
      "Ann had it 11:00 AM – 11:30 AM",
      "11:30 AM – 12:30 PM · Cy is resting until 12:30 PM",
    ]
  })
}
