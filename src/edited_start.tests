// Which day an edit form gives a start that's been corrected.
import test_tabs { BrowserTab, css, role }
import server/scenarios { checkpoint, wait }
import ../share/spans { Minute, minute_of }
import ./calendar { Calendar }
import ./log
import ./main { play }
import ./samples { clock_text, paged, shift_for }
import ./scenes {
  Team, all_mail, change_shift, entries, give, monday, open_edit_form, parts, this_week,
}
import ./shifts

fn moves(tab: BrowserTab) -> List<Text> { tab.texts(css("dialog [role=status] .alert")) }

test "correcting a start across midnight keeps the rest that it earned" with scenarios, test_tabs {
  play(() => {
    Team { manager, ann, bo, .. } = monday()
    manager.send(Server.shifts.add(shift_for(ann.id, "09:00", "14:00", date: "2027-03-02")))
    wait(23h)
    bo.send(Server.log.add(paged("23:55", "03:00")))
    tab = bo.open_tab("/log/{bo.id}")
    tab.click("Edit 11:55 PM – 3:00 AM")
    tab.type("Start", "00:05")
    expect tab.value("Day it started") == "2027-03-02"
    expect moves(tab) == ["The start has crossed midnight, so the day is now Tue, Mar 2."]
    tab.click("Save")
    expect bo.open_tab("/").is_visible("Rest until 11:00 AM")
    expect give(manager, bo, "09:00", "14:00", position: 2) fails e
      and e.message.starts_with("Bo is in protected rest")

    tab.click("Edit 12:05 AM – 3:00 AM")
    tab.type("Start", "23:55")
    tab.click("Save")
    expect entries(bo).map(entry => entry.details) == [paged("23:55", "03:00")]

    tab.click("Edit 11:55 PM – 3:00 AM")
    tab.type("Start", "00:05")
    tab.type("Day it started", "2027-03-01")
    expect moves(tab).is_empty()
    tab.click("Save")
    expect entries(bo).map(entry => entry.details) == [paged("00:05", "03:00")]
  })
}

test "a shift that's edited to start at midnight keeps its night and its cover"
    with scenarios, test_tabs {
  play(() => {
    Team { manager, bo, cy, di, .. } = monday()
    manager.send(Server.shifts.add(shift_for(cy.id, "23:00", "08:00", date: "2027-03-02")))
    give(manager, bo, "23:00", "08:00", position: 2)
    wait(10s)
    (since, tab) = (checkpoint(), open_edit_form(manager, "Cy's Support desk on Tue, Mar 2"))
    for (start, day) in [
      ("05:00", "2027-03-03"), ("05:01", "2027-03-02"), ("00:00", "2027-03-03"),
    ] {
      tab.type("Start", start)
      expect tab.value("Day") == day
    }

    expect moves(tab) == ["The start has crossed midnight, so the day is now Wed, Mar 3."]
    tab.click("Save")
    expect this_week(manager)[2].details == shift_for(cy.id, "00:00", "08:00", date: "2027-03-03")
    expect parts(manager) == ["Bo 00:00-08:00"]
    expect all_mail(since)
      == ["Bo: You're covering Support desk for Cy on Wed, Mar 3, 00:00 to 08:00 (UTC)."]

    release = open_edit_form(manager, "Di's Release on Mon, Mar 1")
    release.type("Start", "22:00")
    release.type("End", "06:00")
    release.click("Save")
    expect this_week(manager)[1].details == shift_for(di.id, "22:00", "06:00", title: "Release")
  })
}

test "the day goes back if someone else's start is taken instead" with scenarios, test_tabs {
  play(() => {
    Team { manager, cy, .. } = monday()
    manager.send(Server.shifts.add(shift_for(cy.id, "23:00", "08:00")))
    tab = open_edit_form(manager, "Cy's Support desk on Mon, Mar 1")
    tab.type("Start", "00:05")
    change_shift(manager, this_week(manager)[2], shift_for(cy.id, "22:50", "08:00"))
    wait(3s)
    tab.click("Save")
    tab.click("Use theirs")
    expect tab.value("Day") == "2027-03-01" and moves(tab).is_empty()
    tab.click("Save")
    expect this_week(manager)[2].details == shift_for(cy.id, "22:50", "08:00")
  })
}

// Opens one of the edit forms on something with this start, and also gives the label of its day.
fn open_form(team: Team, is_shift: Bool, start: Minute) -> (BrowserTab, Text) {
  (date, from, until) = (day_of(start), clock_text(start), clock_text(start + 60))
  if is_shift {
    team.manager.send(Server.shifts.add(shift_for(team.cy.id, from, until, date: date)))
    name = "Cy's Support desk on {Calendar("UTC").day_text(start)}"
    return (open_edit_form(team.manager, name), "Day")
  }

  team.bo.send(Server.log.add(paged(from, until, date: date)))
  tab = team.bo.open_tab("/log/{team.bo.id}")
  tab.click(css("[data-tip=Edit]"))
  (tab, "Day it started")
}

fn day_of(minute: Minute) -> Text { "{Calendar("UTC").date_of(minute)}" }

test "a start that's corrected by up to six hours moves by just that, and no other changes its day"
    with scenarios, test_tabs {
  set_time_limit(5m)
  play(() => {
    (team, is_shift) = (monday(), each(true, false))
    midnight = minute_of(Clock.now()) / 1440 * 1440 + if is_shift { 3 * 1440 } else { -1440 }
    saved = midnight + each(-361, -360, -125, -1, 0, 47, 359, 360, 720)
    (tab, day_field) = open_form(team, is_shift, saved)
    for change in [-361, -359, -1, 1, 359, 361] + List.filled_by(24, hour => 60 * (hour - 12)) {
      tab.type("Start", clock_text(saved + change))
      day = day_of(if change.abs() <= 360 { saved + change } else { saved })
      expect tab.value(day_field) == day
      expect moves(tab).size == if day == day_of(saved) { 0 } else { 1 }
    }

    for days in [-1, 0, 1] {
      chosen = day_of(saved + 1440 * days)
      tab.type(day_field, chosen)
      for change in [-360, 360, 0] {
        tab.type("Start", clock_text(saved + change))
        expect tab.value(day_field) == chosen and moves(tab).is_empty()
      }
    }
  })
}
