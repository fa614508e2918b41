// What a new engineer does to a shift's cover, and to its minutes that have passed.
import test_tabs { css, role }
import server/scenarios { checkpoint, move_clock, wait }
import ./log
import ./main { play }
import ./people
import ./samples { paged, shift_for }
import ./scenes {
  Person, Team, all_mail, anns_shift, gaps, give, mail_from_edit, monday, monday_with_night_shift,
  no_longer, offered_for, parts, this_week,
}
import ./shifts
import ./trends

// Returns the mail that follows.
fn hand_night_to(manager: Person, engineer: Person) -> List<Text> {
  mail_from_edit(manager, engineer, "22:00", "08:00", position: 2)
}

// Who the picker offers for Ann's shift on Tuesday, with their time up.
fn offered(manager: Person) -> List<Text> {
  offered_for(manager, 3).map(it => "{it.name} {it.minutes_up}")
}

fn recent_covers(manager: Person) -> Int {
  manager.send(Server.trends.loads()).sum(it => it.recent_covers)
}

// ## The cover

const now_yours = "Support desk is now yours, on Mon, Mar 1,"

test "a colleague who is made the engineer is told that the shift is theirs" with scenarios {
  play(() => {
    Team { manager, bo, cy, .. } = monday()
    give(manager, bo, "10:00", "11:10")
    (engineer, news) =
      each<(Person, Text)>((bo, "{now_yours} 10:00 to 14:00 (UTC)."), (cy, no_longer))
    expect mail_from_edit(manager, engineer, "10:00", "14:00") == ["Bo: {news}"]
  })
}

test "if it has been moved as well, they're told which cover it replaces" with scenarios {
  play(() => {
    Team { manager, bo, .. } = monday()
    give(manager, bo, "10:00", "11:10")
    expect mail_from_edit(manager, bo, "14:00", "18:00")
      == ["Bo: {now_yours} 14:00 to 18:00 (UTC).\nIt replaces your cover of {anns_shift}"]
  })
}

test "a new engineer ends the cover that's to come, and what was covered stays" with scenarios {
  play(() => {
    Team { manager, bo, cy, .. } = monday()
    give(manager, bo, "10:00", "11:10")
    wait(90m)
    (engineer, left, news) = each<(Person, List<Text>, Text)>(
      (cy, ["Bo 10:00-10:30"], no_longer),
      (copy bo, [], "{now_yours} 10:00 to 14:00 (UTC)."),
    )
    expect mail_from_edit(manager, engineer, "10:00", "14:00") == ["Bo: {news}"]
    expect parts(manager) == left and this_week(manager)[0].status is :staffed
  })
}

test "with a new engineer and new times, only covered minutes that are still in the shift stay"
    with scenarios {
  play(() => {
    Team { manager, bo, cy, di, .. } = monday()
    give(manager, bo, "10:00", "14:00")
    give(manager, di, "10:30", "11:00")
    wait(3h)
    expect mail_from_edit(manager, cy, "10:15", "15:00") == ["Bo: {no_longer}"]
    expect parts(manager) == ["Bo 10:15-10:30", "Di 10:30-11:00", "Bo 11:00-12:00"]
  })
}

// ## The minutes that have passed

test "a handover leaves the night's hours with whoever worked them" with scenarios {
  play(() => {
    Team { manager, bo, .. } = monday_with_night_shift()
    wait(22h + 30m)
    expect hand_night_to(manager, bo).is_empty()
    expect offered(manager) == ["Di 0", "Bo 30", "Cy 570"] and recent_covers(manager) == 0
  })
}

test "hours that were covered stay with the colleague, through a handover to them and back"
    with scenarios {
  play(() => {
    Team { manager, bo, cy, .. } = monday_with_night_shift()
    give(manager, bo, "22:00", "07:00", position: 2)
    wait(22h + 30m)
    expect hand_night_to(manager, bo)
      == ["Bo: Night is now yours, on Tue, Mar 2, 07:30 to 08:00 (UTC)."]
    expect offered(manager) == ["Di 0", "Cy 30", "Bo 570"]
    expect hand_night_to(manager, cy).is_empty()
    expect offered(manager) == ["Di 0", "Cy 60", "Bo 540"]
  })
}

test "a resting engineer's shift can be handed on, and what has passed of it stays theirs"
    with scenarios, test_tabs {
  play(() => {
    Team { manager, cy, .. } = monday()
    wait(90m)
    expect mail_from_edit(manager, cy, "10:00", "14:00").is_empty()
    expect this_week(manager)[0].status is :staffed and recent_covers(manager) == 0
    expect manager.open_tab("/shifts").texts(css(".shift"))[0]
      == "Support desk 10:00 AM – 2:00 PM Cy Ann had it 10:00 AM – 10:30 AM"
  })
}

test "each of several engineers keeps their minutes that are still in the shift" with scenarios {
  play(() => {
    Team { manager, bo, cy, di, .. } = monday_with_night_shift()
    wait(15h)
    _ = hand_night_to(manager, bo)
    wait(3h)
    _ = hand_night_to(manager, di)
    expect offered(manager) == ["Cy 120", "Bo 180", "Di 300"]

    expect mail_from_edit(manager, di, "23:00", "08:00", position: 2).is_empty()
    expect offered(manager) == ["Cy 60", "Bo 180", "Di 300"]
    wait(59m)  // Waiting for mail has taken a minute.
    expect mail_from_edit(manager, cy, "01:00", "08:00", date: "2027-03-02", position: 2).is_empty()
    expect offered(manager) == ["Di 60", "Bo 120", "Cy 240"]
  })
}

test "an earlier engineer isn't booked for what they worked, and may cover what's left"
    with scenarios {
  play(() => {
    Team { manager, bo, cy, .. } = monday_with_night_shift()
    wait(22h + 30m)
    _ = hand_night_to(manager, bo)
    manager.send(Server.shifts.add(shift_for(cy.id, "07:00", "07:40", date: "2027-03-02")))
    give(manager, cy, "07:40", "08:00", position: 2)
    expect parts(manager) == ["Cy 07:40-08:00"] and recent_covers(manager) == 1

    // Bo is still booked for all of it.
    expect manager.send(
      Server.shifts.add(shift_for(bo.id, "07:00", "07:40", date: "2027-03-02"))
    ) fails e and e.message.starts_with("Bo is already booked")
  })
}

test "the board shows whose the minutes were, even once they've left" with scenarios, test_tabs {
  play(() => {
    Team { manager, ann, bo, cy, .. } = monday()
    give(manager, bo, "10:30", "11:00")
    wait(150m)
    _ = mail_from_edit(manager, cy, "10:00", "14:00")
    tab = manager.open_tab("/")
    expect tab.texts(css("[aria-label=Ann] .shift-lane .bar.staffed")).size == 2
    for label in [
      "10:00 AM – 10:30 AM was Ann's",
      "10:30 AM – 11:00 AM is covered by Bo",
      "11:00 AM – 11:30 AM was Ann's",
      "11:30 AM – 2:00 PM",
    ] {
      tip = tab.attribute(role(:img, "Support desk {label}"), "data-tip") else ""
      expect tab.count(css("[aria-label=Cy] [data-tip=\"{tip}\"]")) == 1
    }

    manager.send(Server.people.set_disabled(ann.id, true))
    expect gaps(manager).is_empty()
    cy.send(Server.log.add(paged("04:00", "04:30")))
    wait(3s)
    expect tab.texts(css(".runs p")) == [
      "Ann had it 10:00 AM – 10:30 AM",
      "Bo covered 10:30 AM – 11:00 AM",
      "Ann had it 11:00 AM – 11:30 AM",
      "11:30 AM – 12:30 PM · Cy is resting until 12:30 PM",
    ]
  })
}

test "a stint and a part of one person's stay apart, even where they touch"
    with scenarios, test_tabs {
  play(() => {
    Team { manager, bo, cy, .. } = monday_with_night_shift()
    wait(22h + 30m)
    since = checkpoint()
    _ = hand_night_to(manager, bo)
    give(manager, cy, "07:30", "08:00", position: 2)
    expect manager.open_tab("/shifts").texts(css(".stint, .part"))
      == ["Cy had it 10:00 PM – 7:30 AM", "Cy covering 7:30 AM – 8:00 AM"]
    expect all_mail(since)
      == ["Cy: You're covering Night for Bo on Tue, Mar 2, 07:30 to 08:00 (UTC)."]
    expect cy.open_tab("/").texts(css(".next-shift"))
      == ["Next shift: Night, 7:30 AM. You're covering for Bo."]
    expect offered_for(manager, 3).map(it => (it.name, it.minutes_up, it.recent_covers))
      == [("Bo", 0, 0), ("Di", 0, 0), ("Cy", 600, 1)]
  })
}

test "covered minutes become the new engineer's own, and are a stint if they hand the shift on"
    with scenarios, test_tabs {
  play(() => {
    Team { manager, bo, cy, .. } = monday()
    give(manager, bo, "10:00", "11:10")
    wait(90m)
    _ = mail_from_edit(manager, bo, "10:00", "14:00")
    wait(30m)
    expect mail_from_edit(manager, cy, "10:00", "14:00").is_empty()
    expect manager.open_tab("/shifts").texts(css(".stint, .part"))
      == ["Bo had it 10:00 AM – 11:00 AM"]
    expect recent_covers(manager) == 0
  })
}

test "if the clock is set back and cover takes some of a stint, each minute is still shown once"
    with scenarios, test_tabs {
  play(() => {
    Team { manager, bo, cy, .. } = monday()
    wait(90m)
    _ = mail_from_edit(manager, cy, "10:00", "14:00")
    move_clock(-2m)
    give(manager, bo, "10:28", "11:00")
    expect manager.open_tab("/shifts").texts(css(".stint, .part"))
      == ["Ann had it 10:00 AM – 10:28 AM", "Bo covering 10:28 AM – 11:00 AM"]
  })
}
