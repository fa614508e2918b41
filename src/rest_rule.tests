import test_tabs { css, role }
import server/scenarios { TestClient }
import ./account { joined, signed_in }
import ./main { play }

pub fn set_policy(manager: TestClient, policy: Policy) {
  _ = manager.send(
    Server.rest_rule.update(Edit.of(manager.send(Server.rest_rule.current()), policy))
  )
}

test "a manager sets the rest rule, and is told if it can't work" with scenarios, test_tabs {
  play(() => {
    manager = signed_in("admin")
    tab = manager.open_tab("/rest-rule")
    tab.type("Hours of unbroken rest", "11")
    tab.click("Save the rule")
    expect tab.has_text(css("form"), "That much rest doesn't fit in the night.")

    tab.type("Night starts", "20:00")
    tab.type("Time zone", "new york")
    tab.click(role(:option, "America/New_York"))
    tab.click("Save the rule")
    saved = manager.send(Server.rest_rule.current())
    expect (saved.rest_minutes(), saved.night_starts.hour) == (660, 20)
    expect saved.zone == "America/New_York"
  })
}

test "an engineer can't change the rule, nor can a manager who has missed a change" with scenarios {
  play(() => {
    manager = signed_in("admin")
    shorter = Server.rest_rule.update(Edit.of(Policy {}, Policy { rest_hours: 4 }))
    expect joined("ann").send(shorter) fails e and e.kind is :forbidden
    set_policy(manager, Policy { rest_hours: 9 })
    expect manager.send(shorter) fails _
    expect manager.send(Server.rest_rule.current()).rest_minutes() == 540
  })
}
