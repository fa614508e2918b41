import calls { Edit }
import tasks
import test_tabs { css, role }
import server/scenarios { kill, start, wait }
import ./board
import ./log
import ./main { play }
import ./pager
import ./samples { at, paged, shift_for }
import ./scenes {
  Team, change_shift, choose_from_menu, entries, gaps, give, giving, invited, monday,
  monday_with_night_shift, offered_for, open_picker, parts, pending, removing, signed_in, this_week,
}

test "a resting engineer is refused, from a screen that's older than their page" with scenarios {
  play(() => {
    Team { manager, bo, .. } = monday()
    from_old_screen = giving(manager, bo, "10:00", "14:00")
    bo.send(Server.log.add(paged("04:00", "04:30")))
    kill()
    start([])
    expect manager.send(from_old_screen) fails e
      and e.message == "Bo is in protected rest for another 3 h 30 min. Choose someone else."
    wait(3h + 29m)
    expect manager.send(from_old_screen) fails e and e.message.contains("another 1 min")
    wait(1m)
    manager.send(from_old_screen)
    expect parts(manager) == ["Bo 12:30-14:00"]
  })
}

test "a covered shift needs cover again if the cover turns out to be resting" with scenarios {
  play(() => {
    Team { manager, bo, .. } = monday()
    give(manager, bo, "10:00", "14:00")
    expect this_week(manager)[0].status is :staffed
    bo.send(Server.log.add(paged("04:00", "04:30")))
    expect gaps(manager) == ["10:00-12:30 Bo rests until 12:30"]
  })
}

test "when a page and an assignment race, the shift never looks covered" with scenarios {
  play(() => {
    // The team is as small as it can be, since a shorter scene is tried in more orders.
    (manager, ann, bo) = (signed_in("admin"), invited("Ann"), invited("Bo"))
    manager.send(Server.shifts.add(shift_for(ann.id, "10:00", "14:00")))
    ann.send(Server.log.add(paged("03:00", "03:10")))
    assignment = giving(manager, bo, "10:00", "14:00")
    simulate(only: [], () => {
      statuses = tasks.map_index(2, i => {
        if i == 0 {
          manager.client.post_call(assignment).status()
        } else {
          bo.client.post_call(Server.log.add(paged("04:00", "04:30"))).status()
        }
      })

      expect statuses[1] == 200
      expect gaps(manager)
        == if statuses[0] == 200 {
          ["10:00-12:30 Bo rests until 12:30"]
        } else {
          ["10:00-11:10 Ann rests until 11:10"]
        }
    })
  })
}

test "of two managers who act at once, only one gets the same colleague or the same shift"
    with scenarios {
  play(() => {
    Team { manager, bo, cy, .. } = monday()
    other = invited("Mo", :manager)
    rival_call =
      each(giving(other, cy, "10:00", "14:00"), giving(other, bo, "13:00", "17:00", position: 1))
    attempts = [(copy manager, giving(manager, bo, "10:00", "14:00")), (other, rival_call)]
    simulate(only: [], () => {
      replies = tasks.map_index(2, i => attempts[i].0.client.post_call(attempts[i].1))
      expect replies.count(reply => reply.status() == 200) == 1
      expect parts(manager).size == 1
    })
  })
}

test "everyone else who can't cover is refused, with the reason" with scenarios {
  play(() => {
    Team { manager, ann, bo, .. } = monday()
    manager.send(Server.shifts.add(shift_for(bo.id, "13:59", "15:00", title: "Release")))
    refusals = [
      (ann.id, "It's Ann's own shift."),
      (copy bo.id, "Bo is already booked for Release at that time."),
      (pending(manager, "Ed"), "Ed hasn't accepted their invitation"),
      (invited("Mo", :manager).id, "That person is no longer an engineer"),
      ("nobody", "That person is no longer an engineer"),
    ]

    seen = Seen.of(this_week(manager)[0].shift)
    times = PartTimes { from: at("10:00"), until: at("14:00") }
    for (id, reason) in refusals {
      expect manager.send(Server.cover.assign(seen, id, times)) fails e
        and e.message.starts_with(reason)
    }

    expect bo.send(giving(manager, bo, "10:00", "14:00")) fails e and e.kind is :forbidden
    wait(5h)
    expect give(manager, bo, "10:00", "14:00") fails e
      and e.message == "That shift is already over."
  })
}

test "cover lasts through a new title, and ends when it's removed or the shift is moved away"
    with scenarios {
  play(() => {
    Team { manager, ann, bo, .. } = monday()
    give(manager, bo, "10:00", "14:00")
    change_shift(manager, this_week(manager)[0], shift_for(ann.id, "10:00", "14:00", title: "Desk"))
    expect parts(manager) == ["Bo 10:00-14:00"]

    removal = removing(manager)
    expect bo.send(removal) fails e and e.kind is :forbidden
    is_removed = each(true, false)
    if is_removed {
      manager.send(removal)
    } else {
      change_shift(manager, this_week(manager)[0], shift_for(ann.id, "09:00", "10:00"))
    }

    expect parts(manager).is_empty()
    times = if is_removed { "10:00-11:10" } else { "09:00-10:00" }
    expect gaps(manager) == ["{times} Ann rests until 11:10"]
  })
}

test "an assignment can be sent again after the server crashes or its disk fails" with scenarios {
  play(() => {
    Team { manager, bo, .. } = monday()
    (same_call, assignment) =
      (manager.client.with_header("idempotency-key", "k1"), giving(manager, bo, "10:00", "14:00"))
    _ = simulate(() => same_call.post_call(assignment))
    same_call.send(assignment)
    expect parts(manager) == ["Bo 10:00-14:00"]
  })
}

test "an unended interruption is said before a clash, and leaves shifts and cover as they are"
    with scenarios {
  play(() => {
    (manager, ann, di) = (signed_in("admin"), invited("Ann"), invited("Di"))
    for (id, start, end) in [
      (copy ann.id, "19:00", "20:00"),
      (copy di.id, "20:00", "22:00"),
      (copy ann.id, "21:00", "23:00"),
    ] {
      manager.send(Server.shifts.add(shift_for(id, start, end, date: "2027-03-02")))
    }

    give(manager, di, "19:00", "20:00")
    di.send(Server.pager.begin())
    wait(33h)
    expect give(manager, di, "21:00", "23:00", position: 2) fails e
      and e.message.contains("never ended")

    renamed = shift_for(ann.id, "19:00", "20:00", date: "2027-03-02", title: "Desk")
    change_shift(manager, this_week(manager)[0], renamed)
    expect parts(manager) == ["Di 19:00-20:00"]
    expect this_week(manager).all(listed => listed.status is :staffed)
  })
}

// ## Through the page

test "a manager sees who is best rested, assigns them, and later removes them"
    with scenarios, test_tabs {
  play(() => {
    Team { manager, bo, cy, di, .. } = monday()
    (_, flo) = (invited("Ed"), invited("Flo"))
    bo.send(Server.log.add(paged("06:30", "07:15")))
    cy.send(Server.log.add(paged("01:00", "01:30")))
    manager.send(Server.shifts.add(shift_for(flo.id, "10:00", "15:00", title: "Release")))
    manager.send(Server.shifts.add(shift_for(flo.id, "10:00", "11:00", date: "2027-03-02")))
    give(manager, di, "10:00", "11:00", position: 3)

    tab = open_picker(manager)
    expect tab.texts(css(".who")) == [
      "Ed Undisturbed night",
      "Di Undisturbed night · 1 recent cover",
      "Bo Rested, but up for 45 min",
      "Flo Booked for Release",
      "Cy Resting until 9:30 AM",
    ]
    expect tab.is_disabled(role(:radio, "Cy")) and tab.is_disabled(role(:radio, "Flo"))

    tab.click("To the shift's end")
    tab.click(role(:radio, "Ed"))
    tab.click("Assign")
    expect tab.texts(css(".shift"))[0] == "Support desk 10:00 AM – 2:00 PM Ed covering for Ann"

    choose_from_menu(tab, "Ann's Support desk on Mon, Mar 1", "Remove Ed, 10:00 AM – 2:00 PM")
    expect tab.texts(css(".gap"))
      == ["Needs cover 10:00 AM – 11:10 AM Ann is resting until 11:10 AM"]
  })
}

test "a click that a page overtakes is refused, and the dialog says why" with scenarios, test_tabs {
  play(() => {
    Team { manager, bo, cy, di, .. } = monday()
    for other in [cy, di] { other.send(Server.log.add(paged("04:00", "04:30"))) }
    tab = open_picker(manager)
    tab.click(role(:radio, "Bo"))
    tab.set_network(:late_request(2s))
    tab.click("Assign")
    bo.send(Server.log.add(paged("04:00", "04:30")))
    wait(5s)
    expect tab.has_text(css("dialog"), "Bo is in protected rest for another 3 h 30 min.")
    expect tab.has_text(css("dialog"), "No rested colleague is free")
    expect parts(manager).is_empty()
  })
}

test "someone whose interruption was never ended can't be cover until they end or delete it"
    with scenarios, test_tabs {
  play(() => {
    (manager, ann, di) = (signed_in("admin"), invited("Ann"), invited("Di"))
    manager.send(Server.shifts.add(shift_for(ann.id, "19:00", "21:00", date: "2027-03-02")))
    from_monday = giving(manager, di, "19:00", "21:00")
    di.send(Server.pager.begin())

    wait(31h + 59m)
    ann.send(Server.log.add(paged("03:00", "11:30", date: "2027-03-02")))
    tab = open_picker(manager, "Ann's Support desk on Tue, Mar 2")
    expect tab.texts(css(".who")) == ["Di Resting until 5:00 PM"]
    expect manager.send(from_monday) fails e
      and e.message.starts_with("Di is in protected rest for another 1 min.")

    wait(1h + 1m)
    expect tab.texts(css(".who"))
      == ["Di Has an interruption that was never ended, so their rest isn't known"]
    expect tab.is_disabled(role(:radio, "Di"))
    expect manager.send(from_monday) fails e
      and e.message.starts_with(
        "Di has an interruption that was never ended, so their rest isn't known."
      )

    entry = copy entries(di)[0]
    if each(true, false) {
      _ = di.send(Server.log.update(entry.id, Edit.of(entry.details, paged("09:00", "09:30"))))
    } else {
      di.send(Server.log.delete(Seen.of(entry)))
    }

    wait(3s)
    tab.click(role(:radio, "Di"))
    tab.click("Assign")
    expect parts(manager) == ["Di 19:00-19:30"]
  })
}

test "a night shift counts as time up, for whoever worked it" with scenarios, test_tabs {
  play(() => {
    Team { manager, ann, bo, di, .. } = monday_with_night_shift()
    manager.send(Server.shifts.add(shift_for(invited("Ed").id, "18:00", "23:00")))
    is_cy_covered = each(false, true)
    if is_cy_covered { give(manager, di, "22:00", "08:00", position: 3) }
    wait(24h)
    ann.send(Server.log.add(paged("03:00", "03:10", date: "2027-03-02")))
    bo.send(Server.log.add(paged("07:00", "07:05", date: "2027-03-02")))

    tab = open_picker(manager, "Ann's Support desk on Tue, Mar 2")
    all_night = "On shift from 10:00 PM to 8:00 AM · up for 10 h"
    expect tab.texts(css(".who")) == [
      if is_cy_covered { "Cy Undisturbed night" } else { "Di Undisturbed night" },
      "Bo Rested, but up for 5 min",
      "Ed On shift from 6:00 PM to 11:00 PM · up for 1 h",
      if is_cy_covered { "Di {all_night} · 1 recent cover" } else { "Cy {all_night}" },
    ]

    tab.click(role(:radio, "Cy"))
    tab.click("Assign")
    expect parts(manager).last() == "Cy 10:00-11:10"
    expect manager.send(Server.board.show(none)).rows
        .map(row => row.summary?.minutes_worked else -1)
      == [10, 5, 0, 0, 0]
  })
}

test "the night's shifts are given in every case, and a minute that a page shares counts once"
    with scenarios, test_tabs {
  play(() => {
    (manager, ann, bo) = (signed_in("admin"), invited("Ann"), invited("Bo"))
    (cy, di, ed) = (invited("Cy"), invited("Di"), invited("Ed"))
    for (id, start, end, date) in [
      (copy ed.id, "20:00", "22:00", "2027-03-01"),
      (copy bo.id, "21:00", "22:30", "2027-03-01"),
      (bo.id, "07:00", "07:30", "2027-03-02"),
      (cy.id, "02:00", "04:00", "2027-03-02"),
      (ed.id, "08:00", "09:00", "2027-03-02"),
      (ann.id, "09:30", "14:00", "2027-03-02"),
    ] {
      manager.send(Server.shifts.add(shift_for(id, start, end, date: date)))
    }

    // While the night is under way, its shifts count in full.
    wait(14h)
    offered = offered_for(manager, 5)
    expect offered.map(it => (it.name, it.minutes_up))
      == [("Di", 0), ("Ed", 0), ("Bo", 60), ("Cy", 120)]

    wait(10h)
    ann.send(Server.log.add(paged("03:00", "03:10", date: "2027-03-02")))
    bo.send(Server.log.add(paged("07:20", "07:40", date: "2027-03-02")))
    cy.send(Server.log.add(paged("03:00", "03:30", date: "2027-03-02")))
    di.send(Server.pager.begin())
    wait(10m)
    tab = open_picker(manager, "Ann's Support desk on Tue, Mar 2")
    expect tab.texts(css(".who")) == [
      "Ed Undisturbed night",
      "Bo On shift from 9:00 PM to 10:30 PM and 7:00 AM to 7:30 AM · up for 1 h 10 min",
      "Di On an incident now",
      "Cy Resting until 11:30 AM · On shift from 2:00 AM to 4:00 AM · up for 2 h",
    ]

    tab.click(role(:radio, "Di"))
    tab.click("Assign")
    expect parts(manager) == ["Di 09:30-11:10"]
  })
}

test "an interruption that was never ended can be given a note, and still bars them from cover"
    with scenarios, test_tabs {
  play(() => {
    Team { manager, ann, di, .. } = monday()
    di.open_tab("/").click("I've been paged")
    manager.send(Server.shifts.add(shift_for(ann.id, "19:00", "21:00", date: "2027-03-02")))
    wait(33h)
    log_tab = di.open_tab("/log/{di.id}")
    log_tab.click("Edit Since Mon 9:00 AM")
    log_tab.type("What happened (optional)", "Disk full")
    log_tab.click("Save")
    expect log_tab.texts(css(".entries li > div")) == ["Since Mon 9:00 AM Still going · Disk full"]

    tab = manager.open_tab("/shifts")
    choose_from_menu(tab, "Ann's Support desk on Tue, Mar 2", "Assign cover")
    expect tab.texts(css(".who")).last()
      == "Di Has an interruption that was never ended, so their rest isn't known"
    expect tab.is_disabled(role(:radio, "Di"))
    expect give(manager, di, "19:00", "21:00", position: 2) fails e
      and e.message.starts_with("Di has an interruption that was never ended")
  })
}

test "someone who hasn't accepted their invitation is listed last, and can't be chosen"
    with scenarios, test_tabs {
  play(() => {
    Team { manager, .. } = monday()
    _ = pending(manager, "Ed")
    expect manager.open_tab("/").texts(css("[aria-label=Ed] .status")) == ["Invited"]
    tab = open_picker(manager)
    expect tab.texts(css(".who")).last() == "Ed Hasn't accepted their invitation"
    expect tab.is_disabled(role(:radio, "Ed"))
  })
}
