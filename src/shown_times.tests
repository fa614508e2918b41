// The page shows the times that the server enforces, whatever the browser knows of the team's zone.
import calls { Seen }
import test_tabs { css, role }
import tzdata
import server/scenarios { checkpoint, wait }
import ./log
import ./main { play }
import ./policy { Policy }
import ./rota
import ./samples { on, paged, shift_for }
import ./scenes { all_mail, covering_ann, invited, set_policy, signed_in }
import ./shifts

test "in Havana, the card, the log, the picker and the mail agree with what was typed"
    with scenarios, test_tabs {
  play(() => {
    (manager, ann, bo) = (signed_in("admin"), invited("Ann"), invited("Bo"))
    set_policy(manager, Policy { zone: "America/Havana" })
    manager.send(Server.shifts.add(shift_for(ann.id, "06:00", "14:00")))
    ann.send(Server.log.add(paged("00:10", "00:30")))
    expect ann.open_tab("/").texts(css(".own-status h2")) == ["Rest until 8:30 AM"]
    expect ann.open_tab("/log/{ann.id}").texts(css(".entries b")) == ["12:10 AM – 12:30 AM"]

    (since, tab) = (checkpoint(), manager.open_tab("/shifts"))
    expect tab.texts(css(".shift > small")) == ["6:00 AM – 2:00 PM"]
    tab.click("Assign cover for Ann's Support desk on Mon, Mar 1")
    expect (tab.value("From"), tab.value("Until")) == ("06:00", "08:30")
    tab.click(role(:radio, "Bo"))
    tab.click("Assign")
    expect bo.open_tab("/").texts(css(".next-shift"))
      == ["Next shift: Support desk, 6:00 AM. You're covering for Ann until 8:30 AM."]
    expect all_mail(since) == ["Bo: {covering_ann} 06:00 to 08:30 (America/Havana)."]
  })
}

test "just after midnight in Havana, the timeline and a new entry's day are the team's"
    with scenarios, test_tabs {
  play(() => {
    (manager, ann) = (signed_in("admin"), invited("Ann"))
    set_policy(manager, Policy { zone: "America/Havana" })
    wait(19h + 20m)  // It's 00:20 on Tuesday there.
    ann.send(Server.log.add(paged("00:05", "00:15", date: "2027-03-02")))
    tab = ann.open_tab("/")
    expect tab.texts(css("hgroup p"))[0].starts_with("10:00 PM – 8:00 AM, America/Havana")
    expect tab.count(role(:img, "Interrupted 12:05 AM – 12:15 AM")) == 1
    expect tab.count(role(:img, "Protected rest until 8:15 AM")) == 1

    // Midnight is 2 hours into the 24.
    expect tab.texts(css(".axis span"))[0] == "12:00 AM"
    expect tab.attribute(css(".axis span:first-child"), "style") == "left: 8.33333%;"

    tab.click("Log an earlier interruption")
    for (start, day) in [("01:20", "2027-03-02"), ("01:21", "2027-03-01")] {
      tab.type("Start", start)
      expect tab.value("Day it started") == day
    }
  })
}

// A browser lacks the newest zones, and has old rules for those that have changed.
test "in every zone, a shift is shown as it was typed, in winter and in summer"
    with scenarios, test_tabs {
  set_time_limit(10m)
  play(() => {
    (manager, ann) = (signed_in("admin"), invited("Ann"))
    date = each("2027-03-03", "2027-07-07")
    tab = manager.open_tab("/shifts?week={date}")
    for zone in tzdata.names() {
      set_policy(manager, Policy { zone })
      manager.send(Server.shifts.add(shift_for(ann.id, "00:10", "23:50", date: date)))
      wait(3s)
      expect (zone, tab.texts(css(".shift > small"))) == (zone, ["12:10 AM – 11:50 PM"])
      added = copy manager.send(Server.rota.week(on(date))).days[2].shifts[0].shift
      manager.send(Server.shifts.delete(Seen.of(added)))
    }
  })
}
