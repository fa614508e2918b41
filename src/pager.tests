import calls { Edit }
import test_tabs { BrowserTab, css }
import server/scenarios { move_clock, wait }
import ./log { Details }
import ./main { play }
import ./policy { Policy }
import ./samples { paged, shift_for }
import ./scenes { Person, Team, entries, give, invited, monday, offered_for, set_policy, signed_in }
import ./shifts

fn headline(tab: BrowserTab) -> Text { tab.texts(css(".own-status .words"))[0] }

test "two taps log a page, and work during rest starts it over" with scenarios, test_tabs {
  play(() => {
    Team { manager, ann, .. } = monday()
    tab = ann.open_tab("/")
    expect headline(tab).starts_with("Rest until 11:10 AM That's another 2 h 10 min.")

    tab.click("I've been paged")
    expect headline(tab) == "Up since 9:00 AM Your protected rest begins when you're done."
    expect manager.open_tab("/").is_visible("On an incident")
    wait(25m)
    tab.click("I'm done")
    expect headline(tab).starts_with("Rest until 5:25 PM That's another 8 h.")
    expect tab.is_visible("Rest started over")
  })
}

test "someone who forgot to tap can enter when it ended" with scenarios, test_tabs {
  play(() => {
    tab = invited("Ann").open_tab("/")
    wait(17h)
    tab.click("I've been paged")
    wait(26h)
    tab.click("I'm done")
    expect tab.has_text(css("body"), "That began more than a day ago")
    tab.click("It ended earlier")
    tab.type("End", "02:15")
    tab.click("Save")
    expect headline(tab).starts_with("You're clear to work")
  })
}

test "someone who is paged just before the night isn't told that it can't earn rest"
    with scenarios, test_tabs {
  play(() => {
    ann = invited("Ann")
    wait(12h + 50m)
    tab = ann.open_tab("/")
    tab.click("I've been paged")
    expect headline(tab)
      == "Up since 9:50 PM You've had your rest. You'll be owed more if this runs into the next night."
  })
}

test "someone who has been up for over a day is told how to log all of it"
    with scenarios, test_tabs {
  play(() => {
    ann = invited("Ann")
    wait(18h)
    ann.send(Server.pager.begin())
    wait(26h)
    tab = ann.open_tab("/")
    expect headline(tab).contains("Only its first 24 hours count.")
    tab.click("It ended earlier")
    expect tab.has_text(css("dialog"), "If it lasted a day or more, log it in parts.")

    tab.type("End", "02:00")
    tab.click("Save")
    ann.send(Server.log.add(paged("02:00", "04:45", date: "2027-03-03")))
    wait(3s)
    expect headline(tab).starts_with("Rest until 12:45 PM")
  })
}

test "whenever an incident began, and however long ago, its card agrees with the return time"
    with scenarios, test_tabs {
  play(() => {
    ann = invited("Ann")
    wait(each(0h, 12h + 50m, 18h, 21h))
    ann.send(Server.pager.begin())
    began = minute_of(Clock.now())
    for minutes in [1, 20, 10 * 60, 24 * 60, 24 * 60 + 1, 33 * 60] {
      wait(1m * (began + minutes - minute_of(Clock.now())))
      (tab, back) = (ann.open_tab("/"), ann.send(Server.pager.status()).resting_until)
      said = headline(tab)
      expect said.contains("rest begins when you're done") == (back == began + minutes + 8 * 60)
      expect said.contains("You've had your rest") == (back is none and minutes <= 24 * 60)
      expect said.contains("Only its first 24 hours count") == (minutes > 24 * 60)
      tab.close()
    }
  })
}

test "someone who is still on a night's incident can't be cover, however long ago it began"
    with scenarios {
  play(() => {
    Team { manager, bo, .. } = monday()
    bo.send(Server.log.add(Details { ..paged("23:00", "23:01", date: "2027-02-28"), end: none }))

    expect give(manager, bo, "10:00", "14:00") fails e and e.message.contains("another 8 h.")
  })
}

test "a tap from a second device, or from someone else, changes nothing" with scenarios {
  play(() => {
    ann = invited("Ann")
    ann.send(Server.pager.begin())
    expect ann.send(Server.pager.begin()) fails e and e.message.starts_with("You already have")
    finishing = Server.pager.finish(entries(ann)[0].id)
    expect signed_in("admin").send(finishing) fails e and e.kind is :not_found
    ann.send(finishing)
    wait(5m)
    expect ann.send(finishing) fails e and e.message == "That interruption has already ended."
    expect entries(ann).map(entry => entry.span?.length()) == [some(1)]
  })
}

test "both engineers see what has become of the shift" with scenarios, test_tabs {
  play(() => {
    Team { manager, ann, bo, .. } = monday()
    (anns, bos, line) = (ann.open_tab("/"), bo.open_tab("/"), css(".next-shift"))
    expect anns.texts(line)
      == ["Next shift: Support desk, 10:00 AM. Your manager can see that it needs cover."]
    expect bos.count(line) == 0

    give(manager, bo, "10:00", "14:00")
    wait(3s)
    expect anns.texts(line) == ["Support desk, 10:00 AM. Bo is covering it for you."]
    expect bos.texts(line) == ["Next shift: Support desk, 10:00 AM. You're covering for Ann."]
  })
}

fn shift_lines(who: Person) -> List<Text> {
  tab = who.open_tab("/")
  lines = tab.texts(css(".next-shift"))
  tab.close()
  lines
}

test "the next shift is when each person starts or takes over" with scenarios, test_tabs {
  play(() => {
    Team { manager, ann, di, .. } = monday()
    give(manager, di, "10:00", "11:10")
    dis = "Next shift: Support desk, 10:00 AM. You're covering for Ann until 11:10 AM."
    expect shift_lines(di) == [dis]
    expect shift_lines(ann)
      == ["Next shift: Support desk, 11:10 AM. Di is covering part of it for you."]

    // The gap is Ann's, so Di mustn't think that she's been let off.
    wait(90m)
    ann.send(Server.log.add(paged("09:10", "09:20")))
    expect shift_lines(di) == [dis]
    expect shift_lines(ann)
      == ["Next shift: Support desk, 11:10 AM. Your manager can see that it needs cover."]
    wait(40m)
    expect shift_lines(di) == ["Next shift: Release, 1:00 PM."]
  })
}

test "the next shift isn't one that only starts sooner, or that others cover"
    with scenarios, test_tabs {
  play(() => {
    Team { manager, bo, cy, di, .. } = monday()
    give(manager, bo, "13:30", "14:00")
    give(manager, bo, "13:00", "13:30", position: 1)
    expect shift_lines(bo)
      == ["Next shift: Release, 1:00 PM. You're covering for Di until 1:30 PM."]

    give(manager, cy, "13:30", "17:00", position: 1)
    manager.send(Server.shifts.add(shift_for(di.id, "17:00", "18:00")))
    expect shift_lines(di) == [
      "Next shift: Support desk, 5:00 PM.",
      "Release, 1:00 PM. Bo and Cy are covering it for you.",
    ]
  })
}

test "someone who is rested but on an incident can cover, and is offered last" with scenarios {
  play(() => {
    Team { manager, bo, .. } = monday()
    bo.send(Server.pager.begin())
    offered = offered_for(manager, 0).filter(it => it.obstacle is none)
    expect offered.map(it => (it.name, it.is_on_incident)) == [("Cy", false), ("Bo", true)]
    give(manager, bo, "10:00", "14:00")
  })
}

test "adding a note doesn't move a page from the hour that the clocks repeat" with scenarios {
  play(() => {
    set_policy(signed_in("admin"), Policy { zone: "Australia/Sydney" })
    _ = invited("Ann")
    wait(24h * 33 + 7h + 10m)  // On April 4, Sydney's clocks now show 02:10 for the second time.
    ann = signed_in("Ann")
    ann.send(Server.pager.begin())
    ann.send(Server.pager.finish(entries(ann)[0].id))

    tapped = copy entries(ann)[0]
    expect (tapped.details.start.hour, tapped.details.start.minute) == (2, 10)
    noted = Details { ..tapped.details, note: "Disk full" }
    _ = ann.send(Server.log.update(tapped.id, Edit.of(tapped.details, noted)))
    expect entries(ann)[0].span == tapped.span
  })
}

test "entering the end of a page from the hour that the clocks repeat doesn't cut its rest short"
    with scenarios, test_tabs {
  play(() => {
    set_policy(signed_in("admin"), Policy { zone: "Australia/Sydney" })
    _ = invited("Ann")
    wait(24h * 33 + 7h + 10m)  // On April 4, Sydney's clocks now show 02:10 for the second time.
    tab = signed_in("Ann").open_tab("/")
    tab.click("I've been paged")
    wait(40m)
    tab.click("It ended earlier")
    tab.type("End", "02:30")
    tab.click("Save")
    expect headline(tab).starts_with("Rest until 10:30 AM")
  })
}

test "while the server's clock is behind a page, ending it or adding a note is refused"
    with scenarios {
  play(() => {
    ann = invited("Ann")
    ann.send(Server.pager.begin())
    tapped = copy entries(ann)[0]
    noting = Edit.of(tapped.details, Details { ..tapped.details, note: "Disk full" })
    move_clock(-2m)
    expect ann.send(Server.pager.finish(tapped.id)) fails e
      and e.message.starts_with("The server's clock was set back.")
    expect ann.send(Server.log.update(tapped.id, noting)) fails e
      and e.message.starts_with("The server's clock was set back.")

    wait(2m)
    _ = ann.send(Server.log.update(tapped.id, noting))
    ann.send(Server.pager.finish(tapped.id))
  })
}
