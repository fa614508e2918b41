// Covering parts of a shift.
import tasks
import test_tabs { BrowserTab, css, role }
import server/scenarios { checkpoint, wait }
import ./log
import ./main { play }
import ./samples { paged, shift_for }
import ./scenes {
  Team, all_mail, choose_from_menu, gaps, give, giving, invited, monday, monday_with_night_shift,
  open_picker, parts, pending, removing, this_week,
}
import ./shifts
import ./trends

fn picked_times(tab: BrowserTab) -> Text { "{tab.value("From")}-{tab.value("Until")}" }

test "the picker opens on the gap, and whoever takes it is booked only for that"
    with scenarios, test_tabs {
  play(() => {
    Team { manager, di, .. } = monday()
    expect gaps(manager) == ["10:00-11:10 Ann rests until 11:10"]
    tab = open_picker(manager)
    expect picked_times(tab) == "10:00-11:10"
    expect tab.is_visible("That's 1 h 10 min of cover, from 10:00 AM.")
    tab.click(role(:radio, "Di"))
    tab.click("Assign")
    expect tab.texts(css(".shift"))[0]
      == "Support desk 10:00 AM – 2:00 PM Ann Di covering 10:00 AM – 11:10 AM"
    expect this_week(manager)[0].status is :staffed

    expect manager.send(Server.shifts.add(shift_for(di.id, "11:09", "12:00"))) fails e
      and e.message.starts_with("Di is already booked for Support desk")
    manager.send(Server.shifts.add(shift_for(di.id, "11:10", "12:00")))
  })
}

test "a rest that starts over opens a new gap, which two colleagues can share"
    with scenarios, test_tabs {
  play(() => {
    Team { manager, ann, di, .. } = monday()
    give(manager, di, "10:00", "11:10")
    wait(30m)
    ann.send(Server.log.add(paged("09:10", "09:20")))
    expect gaps(manager) == ["11:10-14:00 Ann rests until 17:20"]

    tab = open_picker(manager)
    expect tab.texts(css(".who"))
      == ["Bo Undisturbed night", "Cy Undisturbed night", "Di Free until 1:00 PM"]
    expect tab.is_disabled(role(:radio, "Di"))
    expect give(manager, di, "11:10", "13:01") fails e
      and e.message.starts_with("Di is already booked for Release")

    tab.type("Until", "13:00")
    expect tab.texts(css(".who"))[2] == "Di Undisturbed night · 1 recent cover"
    tab.click(role(:radio, "Di"))
    tab.click("Assign")
    expect parts(manager) == ["Di 10:00-13:00"]
    expect gaps(manager) == ["13:00-14:00 Ann rests until 17:20"]

    tab.click("Assign cover for Ann's Support desk on Mon, Mar 1")
    expect picked_times(tab) == "13:00-14:00"
    expect tab.texts(css(".who"))[2] == "Di Booked for Release"
    tab.click(role(:radio, "Bo"))
    tab.click("Assign")
    expect this_week(manager)[0].status is :staffed
  })
}

test "a new part splits an earlier one, and each piece can have a gap" with scenarios, test_tabs {
  play(() => {
    Team { manager, bo, cy, .. } = monday()
    give(manager, bo, "10:00", "14:00")
    give(manager, cy, "11:00", "12:00")
    expect parts(manager) == ["Bo 10:00-11:00", "Cy 11:00-12:00", "Bo 12:00-14:00"]
    expect manager.send(Server.trends.loads()).map(it => it.recent_covers) == [0, 1, 1, 0]

    bo.send(Server.log.add(paged("04:00", "04:30")))
    (board, week) = (manager.open_tab("/"), manager.open_tab("/shifts"))
    expect board.texts(css(".stats dd"))[0] == "1"
    expect board.texts(css(".runs p")) == [
      "Bo covering 10:00 AM – 11:00 AM",
      "10:00 AM – 11:00 AM · Bo is resting until 12:30 PM",
      "Cy covering 11:00 AM – 12:00 PM",
      "Bo covering 12:00 PM – 2:00 PM",
      "12:00 PM – 12:30 PM · Bo is resting until 12:30 PM",
    ]
    expect week.texts(css(".part")) == board.texts(css(".part"))
    expect week.texts(css(".gap")) == [
      "Needs cover 10:00 AM – 11:00 AM Bo is resting until 12:30 PM",
      "Needs cover 12:00 PM – 12:30 PM Bo is resting until 12:30 PM",
    ]
  })
}

test "a part is refused if its colleague is resting, it doesn't fit, or the screen is old"
    with scenarios {
  play(() => {
    Team { manager, bo, cy, di, .. } = monday()
    for_bo = [giving(manager, bo, "10:00", "11:10"), giving(manager, bo, "13:00", "14:00")]
    bo.send(Server.log.add(paged("04:00", "04:30")))
    for call in for_bo {
      expect manager.send(call) fails e and e.message.starts_with("Bo is in protected rest")
    }

    for (from, until) in [
      ("09:30", "11:00"), ("13:00", "14:01"), ("11:00", "11:00"), ("12:00", "11:00"),
      ("14:00", "14:00"),
    ] {
      expect give(manager, cy, from, until) fails e
        and e.message == "Those times don't fit in the shift."
    }

    from_old_screen = giving(manager, cy, "10:00", "11:10")
    give(invited("Mo", :manager), di, "10:00", "10:30")
    expect manager.send(from_old_screen) fails e and e.code == "changed_elsewhere"
    expect parts(manager) == ["Di 10:00-10:30"]
  })
}

test "minutes that have passed stay with whoever worked them" with scenarios, test_tabs {
  play(() => {
    Team { manager, bo, di, .. } = monday()
    give(manager, di, "10:00", "11:10")
    wait(90m)
    since = checkpoint()
    manager.send(removing(manager))
    expect parts(manager) == ["Di 10:00-10:30"]
    expect gaps(manager) == ["10:30-11:10 Ann rests until 11:10"]
    expect all_mail(since)
      == ["Di: You're no longer covering Support desk for Ann on Mon, Mar 1, 10:00 to 14:00 (UTC)."]

    wait(10m)
    expect give(manager, bo, "10:00", "10:40") fails e
      and e.message == "That part would already be over."
    give(manager, bo, "10:00", "11:10")
    expect manager.send(removing(manager)) fails e and e.message == "That part is already over."

    tab = manager.open_tab("/shifts")
    expect tab.texts(css(".part"))
      == ["Di covered 10:00 AM – 10:30 AM", "Bo covering 10:40 AM – 11:10 AM"]
    tab.click("Options for Ann's Support desk on Mon, Mar 1")
    expect tab.texts(css("[role=menuitem]"))
      == ["Change cover", "Remove Bo, 10:40 AM – 11:10 AM", "Edit", "Delete"]
    tab.click(role(:menuitem, "Edit"))
    expect tab.has_text(
      css("dialog"),
      "If you change the engineer, Bo will no longer cover it, but",
    )
  })
}

test "a part is removed alone, even from someone who is resting, but not from an old screen"
    with scenarios {
  play(() => {
    Team { manager, bo, cy, .. } = monday()
    give(manager, bo, "10:00", "14:00")
    from_old_screen = removing(manager)
    bo.send(Server.log.add(paged("04:00", "04:30")))
    give(manager, cy, "11:00", "12:00")
    expect manager.send(from_old_screen) fails e and e.code == "changed_elsewhere"

    wait(each(0m, 1h))  // In its first minute, none of it has been worked.
    manager.send(removing(manager))
    expect manager.send(removing(manager)) fails e and e.kind is :not_found
    expect parts(manager) == ["Cy 11:00-12:00", "Bo 12:00-14:00"]
  })
}

test "a time with seconds is refused" with scenarios {
  play(() => {
    Team { manager, cy, .. } = monday()
    call = manager.client.new_call(giving(manager, cy, "10:00", "11:10"))
    time = each("10:00", "11:10")
    expect manager.client.post("/_calls/cover/assign", call.body.replace("{time}:00", "{time}:30"))
        .status()
      == 400
    expect manager.client.post("/_calls/cover/assign", call.body).status() == 200
  })
}

test "the picker says what's wrong with its times, and one tap runs to the shift's end"
    with scenarios, test_tabs {
  play(() => {
    Team { manager, di, .. } = monday()
    tab = open_picker(manager)
    for (until, problem) in [
      ("14:01", "Those times don't fit in the shift."),
      ("", "Enter From and Until, and leave out the seconds."),
    ] {
      tab.type("Until", until)
      expect tab.is_visible(problem) and tab.is_disabled("Assign") and tab.count(css(".who")) == 0
    }

    tab.type("Until", "11:00")
    tab.click(role(:radio, "Cy"))
    tab.click("To the shift's end")
    expect picked_times(tab) == "10:00-14:00"

    // The dialog hides the card, so the first press after another manager's change is stopped.
    give(invited("Mo", :manager), di, "10:00", "10:30")
    wait(3s)
    tab.click("Assign")
    expect parts(manager) == ["Di 10:00-10:30"]
    tab.type("From", "10:30")
    wait(3s)
    tab.click("Assign")
    expect parts(manager) == ["Di 10:00-10:30", "Cy 10:30-14:00"]
  })
}

test "someone is free until their first booking, if nothing else is in the way"
    with scenarios, test_tabs {
  play(() => {
    Team { manager, bo, cy, di, .. } = monday()
    for (id, start, end) in [
      (pending(manager, "Ed"), "10:10", "12:00"),
      (copy bo.id, "10:20", "10:30"),
      (copy cy.id, "10:40", "11:00"),
    ] {
      manager.send(Server.shifts.add(shift_for(id, start, end, title: "Triage")))
    }

    // Bo's part is in the shift that starts first, but his own shift comes before it.
    give(manager, bo, "11:00", "11:30", position: 1)
    give(manager, di, "10:30", "10:45", position: 1)
    cy.send(Server.log.add(paged("04:00", "04:30")))
    tab = open_picker(manager)
    expect tab.texts(css(".who")) == [
      "Ed Booked for Triage",
      "Bo Free until 10:20 AM",
      "Di Free until 10:30 AM",
      "Cy Resting until 12:30 PM",
    ]

    // From has now passed.
    wait(90m + 5s)
    expect tab.texts(css(".who"))[1..3] == ["Bo Free until 11:00 AM", "Di Booked for Triage"]
  })
}

test "each minute of a night shift is time up for whoever works it" with scenarios, test_tabs {
  play(() => {
    Team { manager, bo, di, .. } = monday_with_night_shift()
    give(manager, bo, "23:00", "01:00", position: 2)
    give(manager, di, "01:00", "01:30", position: 2)
    wait(24h)

    tab = manager.open_tab("/shifts")
    choose_from_menu(tab, "Ann's Support desk on Tue, Mar 2", "Assign cover")
    expect picked_times(tab) == "10:00-14:00"
    expect tab.texts(css(".who")) == [
      "Di On shift from 1:00 AM to 1:30 AM · up for 30 min · 1 recent cover",
      "Bo On shift from 11:00 PM to 1:00 AM · up for 2 h · 1 recent cover",
      "Cy On shift from 10:00 PM to 11:00 PM and 1:30 AM to 8:00 AM · up for 7 h 30 min",
    ]

    tab.click("Cancel")
    wait(61m + 5s)
    choose_from_menu(tab, "Ann's Support desk on Tue, Mar 2", "Assign cover")
    expect picked_times(tab) == "10:01-14:00"
  })
}

test "of two parts that are assigned at once, both are saved only if they can't collide"
    with scenarios {
  play(() => {
    Team { manager, bo, cy, .. } = monday()
    (rival, saved) = each(
      (giving(manager, cy, "10:00", "11:00"), 1),
      (giving(manager, bo, "13:29", "15:00", position: 1), 1),
      (giving(manager, bo, "13:30", "15:00", position: 1), 2),
    )
    attempts = [giving(manager, bo, "12:00", "13:30"), rival]
    simulate(only: [], () => {
      replies = tasks.map_index(2, i => manager.client.post_call(attempts[i]))
      expect replies.count(reply => reply.status() == 200) == saved
      expect parts(manager).size == saved
    })
  })
}
