// A scene starts on Monday 2027-03-01, just after 09:00 UTC.
import test_tabs { css, role }
import server/scenarios { TestClient, wait }
import ./account { joined, signed_in }
import ./calendar { at }
import ./log { paged }
import ./main { play }

pub fn set_policy(manager: TestClient, policy: Policy) {
  _ = manager.send(
    Server.rest_rule.update(Edit.of(manager.send(Server.rest_rule.current()), policy))
  )
}

test "a manager sets the rest rule, and is told if it can't work" with scenarios, test_tabs {
  play(() => {
    manager = signed_in("admin")
    tab = manager.open_tab("/rest-rule")
    tab.type("Hours of unbroken rest", "11")
    tab.click("Save the rule")
    expect tab.has_text(css("form"), "That much rest doesn't fit in the night.")

    tab.type("Night starts", "20:00")
    tab.type("Time zone", "new york")
    tab.click(role(:option, "America/New_York"))
    tab.click("Save the rule")
    saved = manager.send(Server.rest_rule.current())
    expect (saved.rest_minutes(), saved.night_starts.hour) == (660, 20)
    expect saved.zone == "America/New_York"
  })
}

test "an engineer can't change the rule, nor can a manager who has missed a change" with scenarios {
  play(() => {
    manager = signed_in("admin")
    shorter = Server.rest_rule.update(Edit.of(Policy {}, Policy { rest_hours: 4 }))
    expect joined("ann").send(shorter) fails e and e.kind is :forbidden
    set_policy(manager, Policy { rest_hours: 9 })
    expect manager.send(shorter) fails _
    expect manager.send(Server.rest_rule.current()).rest_minutes() == 540
  })
}

test "a change that would cut a rest short is refused, and one that lengthens it applies at once"
    with scenarios, test_tabs {
  play(() => {
    (manager, bo) = (signed_in("admin"), joined("Bo"))
    bo.send(Server.log.add(paged("04:00", "04:30")))
    for cutting in [
      Policy { rest_hours: 3 },
      Policy { rest_hours: 7.5 },
      Policy { night_starts: at("18:00") },
      Policy { zone: "Asia/Tokyo" },
    ] {
      expect set_policy(manager, cutting) fails e
        and e.message.starts_with("Bo is resting until 12:30 on Mon, Mar 1,")
      expect manager.send(Server.rest_rule.current()) == Policy {}
    }

    set_policy(manager, Policy { rest_hours: 9 })
    expect bo.open_tab("/").is_visible("Rest until 1:30 PM")
    expect set_policy(manager, Policy {}) fails e and e.message.contains("until 13:30")
  })
}

test "a form that's older than a page can't cut its rest, up to the last minute"
    with scenarios, test_tabs {
  play(() => {
    (manager, bo) = (signed_in("admin"), joined("Bo"))
    tab = manager.open_tab("/rest-rule")
    tab.type("Hours of unbroken rest", "3")
    bo.send(Server.log.add(paged("04:00", "04:30")))
    for pause in [3h + 29m, 1m] {
      tab.click("Save the rule")
      expect tab.has_text(css("form"), "Bo is resting until 12:30")
      expect manager.send(Server.rest_rule.current()) == Policy {}
      wait(pause)
    }

    tab.click("Save the rule")
    expect manager.send(Server.rest_rule.current()) == Policy { rest_hours: 3 }
  })
}
