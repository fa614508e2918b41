import test_tabs { BrowserTab, css, open_blank_tab, role }
import server/scenarios { wait }
import ./log
import ./main { play }
import ./people
import ./policy { Policy }
import ./samples { at, on, paged, shift_for }
import ./scenes { Team, give, invited, monday, set_policy, sign_in_by_form, signed_in }
import ./shifts

fn totals(tab: BrowserTab) -> List<Text> { tab.texts(css(".stats dd")) }
fn statuses(tab: BrowserTab) -> List<Text> { tab.texts(css(".team-night .status")) }

test "a new manager is shown how to begin" with scenarios, test_tabs {
  play(() => {
    expect signed_in("admin").open_tab("/").is_visible("Invite your engineers")
  })
}

test "the manager's board follows the logs, and cover is assigned from it"
    with scenarios, test_tabs {
  play(() => {
    Team { manager, ann, bo, .. } = monday()
    tab = manager.open_tab("/")
    expect totals(tab) == ["1", "1 of 4", "1", "10 min"]

    ann.send(Server.log.add(paged("03:05", "03:30")))
    bo.send(Server.log.add(paged("07:45", "08:15")))
    wait(3s)
    expect totals(tab) == ["1", "1 of 4", "3", "45 min"]
    expect statuses(tab) == ["Resting until 11:30 AM", "Available", "Available", "Available"]
    expect tab.texts(css(".figures")) == [
      "Longest quiet 5 h Up for 30 min in 2 interruptions",
      "Longest quiet 9 h 45 min Up for 15 min in 1 interruption",
      "Longest quiet 10 h",
      "Longest quiet 10 h",
    ]

    // The shift begins 12 hours into the 24. Its gap takes 1.5 of them, and the rest of it 2.5.
    expect tab.attribute(css("[aria-label=Ann] .bar.uncovered"), "style")
      == "left: 50%; width: 6.25%;"
    expect tab.attribute(css("[aria-label=Ann] .bar.staffed"), "style")
      == "left: 56.25%; width: 10.4167%;"
    expect tab.is_visible(role(:img, "Longest quiet 10:00 PM – 3:00 AM, 5 h"))

    tab.click("Assign cover for Ann's Support desk on Mon, Mar 1")
    tab.click("To the shift's end")
    tab.click(role(:radio, "Bo"))
    tab.click("Assign")
    expect tab.is_visible("Cover is assigned. They'll get an email.") and totals(tab)[0] == "0"
    expect tab.texts(css(".shift"))
      == ["Support desk 10:00 AM – 2:00 PM Bo covering for Ann", "Release 1:00 PM – 5:00 PM Di"]
    expect tab.count(css("[aria-label=Bo] .bar.staffed")) == 1
    expect tab.count(css("[aria-label=Ann] .bar.handed-over")) == 1
  })
}

test "the timeline draws each part on its colleague's row" with scenarios, test_tabs {
  play(() => {
    Team { manager, bo, di, .. } = monday()
    give(manager, di, "10:00", "10:30")
    give(manager, bo, "12:00", "13:00")
    wait(100m)
    tab = manager.open_tab("/")
    for (name, kind, label) in [
      ("Ann", "handed-over", "10:00 AM – 10:30 AM is covered by Di"),
      ("Ann", "staffed", "10:30 AM – 10:40 AM"),
      ("Ann", "uncovered", "10:40 AM – 11:10 AM needs cover"),
      ("Ann", "staffed", "11:10 AM – 12:00 PM"),
      ("Ann", "handed-over", "12:00 PM – 1:00 PM is covered by Bo"),
      ("Ann", "staffed", "1:00 PM – 2:00 PM"),
      ("Bo", "staffed", "12:00 PM – 1:00 PM"),
      ("Di", "staffed", "10:00 AM – 10:30 AM"),
    ] {
      mark = role(:img, "Support desk {label}")
      tip = tab.attribute(mark, "data-tip") else ""
      expect tab.count(css("[aria-label={name}] .{kind}[data-tip='{tip}']")) == 1
    }

    expect tab.count(css(".shift-lane .bar")) == 9   // Di also has Release.
    expect tab.texts(css(".now ~ .rest")).size == 1  // The label is drawn over the line for now.
  })
}

test "a board that's left open sees a rest end, and the next night begin"
    with scenarios, test_tabs {
  play(() => {
    tab = monday().manager.open_tab("/")
    wait(2h + 9m)
    expect statuses(tab)[0] == "Resting until 11:10 AM"
    wait(90s)
    expect statuses(tab)[0] == "Available" and totals(tab)[..2] == ["0", "0 of 4"]

    wait(11h)
    expect tab.texts(css("h1")) == ["Tonight"] and totals(tab)[2] == "0"
    tab.click("Previous night")
    expect tab.texts(css("h1")) == ["Night before Mon, Mar 1"]
    expect tab.texts(css(".team-night .badge"))
      == ["Too little rest", "Undisturbed", "Undisturbed", "Undisturbed"]
  })
}

test "a teammate sees until when someone rests, and nothing else of their night"
    with scenarios, test_tabs {
  play(() => {
    tab = monday().bo.open_tab("/")
    expect statuses(tab) == ["Available", "Resting until 11:10 AM", "Available", "Available"]
    expect tab.texts(css(".figures")) == ["Longest quiet 10 h"] and tab.count(css(".bar.work")) == 0
    expect tab.count(css(".uncovered-row")) == 1 and tab.count(css(".uncovered-row button")) == 0
  })
}

test "times are the team's, wherever the reader is" with scenarios, test_tabs {
  play(() => {
    (manager, ann) = (signed_in("admin"), invited("Ann"))
    set_policy(manager, Policy { zone: "Europe/Berlin", rest_hours: 7.5 })
    manager.send(Server.shifts.add(shift_for(ann.id, "10:00", "14:00")))
    ann.send(Server.log.add(paged("03:00", "03:10")))

    tab = open_blank_tab()
    tab.set_time_zone("America/Los_Angeles")
    tab.visit("/")
    sign_in_by_form(tab, "admin", "a-password")
    expect tab.texts(css(".uncovered-row")) == [
      "Support desk Mon, Mar 1 · 10:00 AM – 2:00 PM 10:00 AM – 10:40 AM · Ann is resting until 10:40 AM Assign cover",
    ]
    expect tab.texts(css(".axis span"))[0] == "12:00 AM"
    expect tab.attribute(css(".axis span:first-child"), "style") == "left: 8.33333%;"
  })
}

test "an incident that began before the night is counted from when the night began"
    with scenarios, test_tabs {
  play(() => {
    invited("Ann").send(Server.log.add(paged("19:00", "02:00", date: "2027-02-28")))
    tab = signed_in("admin").open_tab("/")
    expect statuses(tab) == ["Resting until 10:00 AM"] and totals(tab)[3] == "4 h"

    // A manager can read the log, where it's listed under that night, but is offered no changes.
    tab.click(role(:link, "Ann"))
    expect tab.texts(css("article:first-child .entries li")) == ["7:00 PM – 2:00 AM 7 h"]
    expect tab.count(css("main button")) == 0
  })
}

test "the board lists the coming shifts of someone who has left" with scenarios, test_tabs {
  play(() => {
    Team { manager, bo, .. } = monday()
    manager.send(
      Server.shifts.add(shift_for(bo.id, "10:00", "12:00", date: "2027-03-04"), :for_four_weeks)
    )
    manager.send(Server.people.set_disabled(bo.id, true))
    tab = manager.open_tab("/")
    expect totals(tab)[..2] == ["2", "1 of 3"]
    expect tab.texts(css(".uncovered-row"))[1]
      == "Support desk Thu, Mar 4 · 10:00 AM – 12:00 PM 10:00 AM – 12:00 PM · Bo is no longer on the rota Assign cover"
  })
}

test "a shift still needs cover on the board when the last engineer has left"
    with scenarios, test_tabs {
  play(() => {
    (manager, ann) = (signed_in("admin"), invited("Ann"))
    manager.send(Server.shifts.add(shift_for(ann.id, "10:00", "14:00")))
    manager.send(Server.people.set_disabled(ann.id, true))
    expect manager.open_tab("/").texts(css(".uncovered-row")) == [
      "Support desk Mon, Mar 1 · 10:00 AM – 2:00 PM 10:00 AM – 2:00 PM · Ann is no longer on the rota Assign cover",
    ]
  })
}

test "yesterday evening's shift isn't shown as today's, and tonight's isn't left out"
    with scenarios, test_tabs {
  play(() => {
    (manager, ann, bo) = (signed_in("admin"), invited("Ann"), invited("Bo"))
    manager.send(Server.shifts.add(shift_for(ann.id, "18:00", "23:00", title: "Evening")))
    manager.send(
      Server.shifts.add(shift_for(bo.id, "22:00", "23:30", date: "2027-03-02", title: "Release"))
    )
    wait(24h)
    expect manager.open_tab("/").texts(css(".group")) == [
      "Shifts on Tue, Mar 2 Release 10:00 PM – 11:30 PM Bo",
      "Shifts that run into the night Evening Mon, Mar 1 · 6:00 PM – 11:00 PM Ann",
    ]
  })
}

test "the board shows a day's shifts as the week does, whatever their hours and whoever has left"
    with scenarios, test_tabs {
  play(() => {
    (manager, ann, bo) = (signed_in("admin"), invited("Ann"), invited("Bo"))
    (from, to) = each(("22:00", "08:00"), ("01:00", "09:00"), ("16:00", "00:00"))
    set_policy(manager, Policy { night_starts: at(from), night_ends: at(to) })
    for date in ["2027-03-02", "2027-03-03", "2027-03-04"] {
      for (id, start, end) in [
        (ann.id, "00:00", "00:30"), (ann.id, "00:30", "16:00"), (ann.id, "16:00", "22:00"),
        (ann.id, "22:00", "23:59"), (bo.id, "23:59", "23:59"),
      ] {
        manager.send(
          Server.shifts.add(shift_for(id, start, end, date: date, title: "{date} {start}"))
        )
      }
    }

    wait(48h)
    for id in [ann.id, bo.id][..each(0, 1, 2)] {
      manager.send(Server.people.set_disabled(id, true))
    }

    (board, week) = (manager.open_tab("/"), manager.open_tab("/shifts"))
    expect board.texts(css(".uncovered-row b")) == week.texts(css(".needs-cover > b"))
    if board.is_visible("Set up your team") { return }
    expect board.texts(css(".day-shifts .shift > b"))
      == week.texts(css(".today .shift:not(.needs-cover) > b"))
  })
}

test "any night's board lists what needs cover, from now until seven days ahead" with scenarios {
  play(() => {
    Team { manager, bo, .. } = monday()
    for (title, start, end, date) in [
      ("Since yesterday", "09:30", "09:30", "2027-02-28"),
      ("Last minute", "08:59", "09:00", "2027-03-08"),
      ("Too far ahead", "09:00", "10:00", "2027-03-08"),
    ] {
      manager.send(Server.shifts.add(shift_for(bo.id, start, end, date: date, title: title)))
    }

    manager.send(Server.people.set_disabled(bo.id, true))
    shown = manager.send(Server.board.show(each(none, some(on("2027-02-10")))))
    expect shown.uncovered.map(listed => listed.shift.title)
      == ["Since yesterday", "Support desk", "Last minute"]
  })
}

test "no date upsets a screen, even at the ends of the calendar" with scenarios {
  play(() => {
    Team { manager, ann, .. } = monday()
    wait(2h + 10m)  // Another zone would cut Ann's rest short.
    set_policy(manager, Policy { zone: each("UTC", "Pacific/Apia", "America/Juneau") })
    for date in ["0000-01-01", "1867-10-18", "2011-12-30", "2011-12-31", "9999-12-31"] {
      expect manager.send(Server.board.show(on(date))).day.morning <= on("2027-03-02")
      expect manager.send(Server.log.week(ann.id, on(date))).nights.size == 7
      expect not manager.send(Server.rota.week(on(date))).days.is_empty()
      adding = Server.shifts.add(shift_for(ann.id, "23:00", "22:00", date: date), :for_seven_days)
      expect manager.send(adding) fails e and e.kind is :invalid
    }
  })
}
