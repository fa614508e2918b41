// What new times do to a shift's cover. handovers.tests has what a new engineer does to it.
import calls { Edit }
import tasks
import test_tabs { css }
import server/scenarios { wait }
import ./log
import ./main { play }
import ./pager
import ./people
import ./samples { paged, shift_for, times_text }
import ./scenes {
  Team, covering_ann, gaps, give, mail_from_edit, monday, monday_with_night_shift, no_longer,
  offered_for, open_edit_form, parts, this_week,
}
import ./shifts
import ./trends

test "a later end leaves a part that didn't reach the old one as it was" with scenarios {
  play(() => {
    Team { manager, ann, di, .. } = monday()
    give(manager, di, "10:00", "11:10")
    expect mail_from_edit(manager, ann, "10:00", "15:00").is_empty()
    expect parts(manager) == ["Di 10:00-11:10"] and this_week(manager)[0].status is :staffed
    expect ann.send(Server.pager.status()).next_shift.map(next => times_text(next.span))
      == "11:10-15:00"
  })
}

test "a part that ran to the old end follows the new one" with scenarios {
  play(() => {
    Team { manager, ann, bo, .. } = monday()
    give(manager, bo, "10:00", "14:00")
    for end in ["15:00", "12:00"] {
      expect mail_from_edit(manager, ann, "10:00", end)
        == ["Bo: {covering_ann} 10:00 to {end} (UTC)."]
      expect parts(manager) == ["Bo 10:00-{end}"]
    }
  })
}

test "an earlier start is the engineer's to work" with scenarios {
  play(() => {
    Team { manager, ann, bo, .. } = monday()
    give(manager, bo, "10:00", "14:00")
    expect mail_from_edit(manager, ann, "09:30", "14:00").is_empty()
    expect parts(manager) == ["Bo 10:00-14:00"]
    expect gaps(manager) == ["09:30-10:00 Ann rests until 11:10"]
  })
}

test "each part keeps just its minutes that are still in the shift" with scenarios {
  play(() => {
    Team { manager, ann, bo, cy, di } = monday()
    give(manager, bo, "10:00", "10:30")
    give(manager, cy, "10:30", "11:10")
    give(manager, di, "12:00", "13:00")
    expect mail_from_edit(manager, ann, "10:45", "12:00")
      == ["Bo: {no_longer}", "Cy: {covering_ann} 10:45 to 11:10 (UTC).", "Di: {no_longer}"]
    expect parts(manager) == ["Cy 10:45-11:10"] and this_week(manager)[0].status is :staffed
  })
}

test "a shift that's moved clear of its old time has no cover" with scenarios {
  play(() => {
    Team { manager, ann, bo, .. } = monday()
    give(manager, bo, "10:00", "14:00")
    (date, start, end) = each(("2027-03-02", "10:00", "14:00"), ("2027-03-01", "14:00", "18:00"))
    expect mail_from_edit(manager, ann, start, end, date: date) == ["Bo: {no_longer}"]
    expect parts(manager).is_empty()
  })
}

test "a night's cover still counts after its shift runs late" with scenarios {
  play(() => {
    Team { manager, bo, cy, .. } = monday_with_night_shift()
    give(manager, bo, "22:00", "07:00", position: 2)
    wait(22h + 30m)
    expect mail_from_edit(manager, cy, "22:00", "09:00", position: 2).is_empty()
    expect parts(manager) == ["Bo 22:00-07:00"]
    expect manager.send(Server.trends.loads()).map(it => it.recent_covers) == [0, 1, 0, 0]
    expect offered_for(manager, 3).map(it => (it.name, it.minutes_up))
      == [("Di", 0), ("Cy", 60), ("Bo", 540)]
  })
}

test "a colleague who is resting keeps their minutes too" with scenarios {
  play(() => {
    Team { manager, ann, bo, .. } = monday()
    give(manager, bo, "10:00", "14:00")
    bo.send(Server.log.add(paged("04:00", "04:30")))
    expect mail_from_edit(manager, ann, "11:00", "13:00")
      == ["Bo: {covering_ann} 11:00 to 13:00 (UTC)."]
    expect parts(manager) == ["Bo 11:00-13:00"]
    expect gaps(manager) == ["11:00-12:30 Bo rests until 12:30"]
  })
}

test "an edit that brings back a shift that was over mails whoever loses minutes" with scenarios {
  play(() => {
    Team { manager, ann, bo, .. } = monday()
    give(manager, bo, "10:00", "14:00")
    wait(5h)
    expect mail_from_edit(manager, ann, "14:00", "18:00") == ["Bo: {no_longer}"]
  })
}

test "a part runs on if its last minute is still to come, and is still in the shift"
    with scenarios {
  play(() => {
    Team { manager, ann, bo, .. } = monday()
    give(manager, bo, "10:00", "14:00")
    (delay, start, left, is_mailed) = each(
      (4h + 59m, "10:00", "Bo 10:00-15:00", true),
      (5h, "10:00", "Bo 10:00-14:00", false),
      (0m, "13:59", "Bo 13:59-15:00", true),
    )
    wait(delay)
    expect mail_from_edit(manager, ann, start, "15:00").size == if is_mailed { 1 } else { 0 }
    expect parts(manager) == [left]
  })
}

test "a part doesn't run on for someone who is resting, even if they'll be back by then"
    with scenarios {
  play(() => {
    Team { manager, ann, bo, .. } = monday()
    give(manager, bo, "10:00", "14:00")
    bo.send(Server.log.add(paged("04:00", "04:30")))
    expect mail_from_edit(manager, ann, "10:00", "15:00").is_empty()
    expect parts(manager) == ["Bo 10:00-14:00"]
    expect times_text(this_week(manager)[0].shift.span) == "10:00-15:00"
  })
}

test "a part doesn't run on for someone whose rest isn't known" with scenarios {
  play(() => {
    Team { manager, ann, bo, .. } = monday()
    manager.send(Server.shifts.add(shift_for(ann.id, "19:00", "21:00", date: "2027-03-02")))
    give(manager, bo, "19:00", "21:00", position: 2)
    bo.send(Server.pager.begin())
    wait(33h)
    expect mail_from_edit(manager, ann, "19:00", "22:00", date: "2027-03-02", position: 2)
      .is_empty()
    expect parts(manager) == ["Bo 19:00-21:00"]
  })
}

test "a part doesn't run on into its colleague's next booking" with scenarios {
  play(() => {
    Team { manager, ann, di, .. } = monday()
    _ = mail_from_edit(manager, ann, "10:00", "12:00")
    give(manager, di, "10:00", "12:00")
    (end, left) = each(("13:00", "Di 10:00-13:00"), ("13:01", "Di 10:00-12:00"))
    _ = mail_from_edit(manager, ann, "10:00", end)
    expect parts(manager) == [left]
  })
}

test "a part runs on for someone who has left, and all of it needs cover" with scenarios {
  play(() => {
    Team { manager, ann, bo, .. } = monday()
    give(manager, bo, "10:00", "14:00")
    manager.send(Server.people.set_disabled(bo.id, true))
    expect mail_from_edit(manager, ann, "10:00", "15:00").is_empty()
    expect gaps(manager) == ["10:00-15:00 Bo has left"]
  })
}

test "when a later end races with a new shift for its cover, only one gets them" with scenarios {
  play(() => {
    Team { manager, ann, bo, .. } = monday()
    give(manager, bo, "10:00", "14:00")
    listed = copy this_week(manager)[0]
    later = Edit.of(listed.details, shift_for(ann.id, "10:00", "15:00"))
    simulate(only: [], () => {
      statuses = tasks.map_index(2, i => {
        if i == 0 {
          manager.client.post_call(Server.shifts.update(listed.shift.id, later)).status()
        } else {
          manager.client.post_call(Server.shifts.add(shift_for(bo.id, "14:00", "16:00"))).status()
        }
      })

      expect statuses[0] == 200
      expect parts(manager)
        == [if statuses[1] == 200 { "Bo 10:00-14:00" } else { "Bo 10:00-15:00" }]
    })
  })
}

// ## Through the page

test "the edit form says what will become of the cover" with scenarios, test_tabs {
  play(() => {
    Team { manager, bo, di, .. } = monday()
    give(manager, di, "10:00", "11:10")
    tab = open_edit_form(manager, "Ann's Support desk on Mon, Mar 1")
    times = "If you change the day or the times but not the engineer,"
    keep = "will keep only the minutes that are still in the shift."
    stay = "covered minutes that are still in the shift stay with whoever covered them."
    expect tab.texts(css("dialog .alert"))
      == ["{times} Di {keep}", "If you change the engineer, Di will no longer cover it."]

    wait(2h + 10m + 5s)
    expect tab.texts(css("dialog .alert"))
      == ["{times} Di {keep}", "If you change the engineer, {stay}"]

    give(manager, bo, "12:00", "14:00")
    wait(5s)
    expect tab.texts(css("dialog .alert")) == [
      "{times} Di and Bo {keep} If any of the last part is kept, it runs on to a later end, so long as Bo is known to be rested and free.",
      "If you change the engineer, Bo will no longer cover it, but {stay}",
    ]

    tab.type("End", "15:00")
    tab.click("Save")
    expect tab.texts(css(".part"))
      == ["Di covered 10:00 AM – 11:10 AM", "Bo covering 12:00 PM – 3:00 PM"]
  })
}

test "the board and the week list parts and gaps together, earliest first"
    with scenarios, test_tabs {
  play(() => {
    Team { manager, ann, bo, .. } = monday()
    give(manager, bo, "10:00", "14:00")
    _ = mail_from_edit(manager, ann, "09:30", "14:00")
    (board, week) = (manager.open_tab("/"), manager.open_tab("/shifts"))
    expect board.texts(css(".runs p"))
      == ["9:30 AM – 10:00 AM · Ann is resting until 11:10 AM", "Bo covering 10:00 AM – 2:00 PM"]
    expect week.texts(css(".gap, .part")) == [
      "Needs cover 9:30 AM – 10:00 AM Ann is resting until 11:10 AM",
      "Bo covering 10:00 AM – 2:00 PM",
    ]

    // Bo's part doesn't run on while he's resting, so Ann has a gap on each side of it.
    ann.send(Server.log.add(paged("08:00", "08:30")))
    bo.send(Server.log.add(paged("04:00", "04:30")))
    _ = mail_from_edit(manager, ann, "09:30", "15:00")
    expect board.texts(css(".runs p")) == [
      "9:30 AM – 10:00 AM · Ann is resting until 4:30 PM",
      "Bo covering 10:00 AM – 2:00 PM",
      "10:00 AM – 12:30 PM · Bo is resting until 12:30 PM",
      "2:00 PM – 3:00 PM · Ann is resting until 4:30 PM",
    ]
    expect week.texts(css(".gap, .part")) == [
      "Needs cover 9:30 AM – 10:00 AM Ann is resting until 4:30 PM",
      "Bo covering 10:00 AM – 2:00 PM",
      "Needs cover 10:00 AM – 12:30 PM Bo is resting until 12:30 PM",
      "Needs cover 2:00 PM – 3:00 PM Ann is resting until 4:30 PM",
    ]
  })
}
