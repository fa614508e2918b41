// The shifts and the cover of people who have left.
import test_tabs { css }
import server/scenarios { checkpoint, wait }
import ./main { play }
import ./people
import ./samples { shift_for }
import ./scenes {
  Team, all_mail, change_shift, choose_from_menu, gaps, give, invited, monday, open_edit_form,
  parts, pending, signed_in, this_week,
}
import ./shifts

test "a leaver's shift keeps its cover through a new name and new times" with scenarios, test_tabs {
  play(() => {
    Team { manager, ann, bo, .. } = monday()
    give(manager, bo, "10:00", "14:00")
    manager.send(Server.people.set_disabled(ann.id, true))
    wait(10s)
    (since, tab) = (checkpoint(), open_edit_form(manager, "Ann's Support desk on Mon, Mar 1"))
    expect tab.value("Engineer") == ann.id
    expect tab.texts(css("dialog option")) == ["Choose…", "Ann (has left)", "Bo", "Cy", "Di"]
    tab.type("Shift name", "Desk")
    tab.click("Save")
    expect parts(manager) == ["Bo 10:00-14:00"] and all_mail(since).is_empty()

    for (field, time) in [("End", "15:00"), ("Start", "09:30")] {
      form = open_edit_form(manager, "Ann's Desk on Mon, Mar 1")
      form.type(field, time)
      form.click("Save")
      expect parts(manager) == ["Bo 10:00-15:00"]
    }

    expect gaps(manager) == ["09:30-10:00 Ann has left"]
  })
}

test "a leaver can't be chosen for a new shift, or for anyone else's" with scenarios, test_tabs {
  play(() => {
    Team { manager, ann, .. } = monday()
    manager.send(Server.people.set_disabled(ann.id, true))
    (hers, refusal) =
      (shift_for(ann.id, "14:00", "17:00"), "Choose an engineer who is on the team.")
    expect change_shift(manager, this_week(manager)[1], hers) fails e and e.message == refusal
    expect manager.send(Server.shifts.add(hers)) fails e and e.message == refusal

    tab = open_edit_form(manager, "Di's Release on Mon, Mar 1")
    expect tab.texts(css("dialog option")) == ["Choose…", "Bo", "Cy", "Di"]
    tab.click("Cancel")
    tab.click("Add a shift")
    expect tab.texts(css("dialog option"))[..4] == ["Choose…", "Bo", "Cy", "Di"]
  })
}

test "an open form keeps its engineer as they leave, and can come back to them"
    with scenarios, test_tabs {
  play(() => {
    Team { manager, ann, cy, .. } = monday()
    tab = open_edit_form(manager, "Ann's Support desk on Mon, Mar 1")
    manager.send(Server.people.set_disabled(ann.id, true))
    wait(3s)
    expect tab.value("Engineer") == ann.id
    for id in [cy.id, copy ann.id] { tab.type("Engineer", id) }
    tab.type("End", "15:00")
    tab.click("Save")
    expect gaps(manager) == ["10:00-15:00 Ann has left"]
  })
}

test "whatever has become of its engineer, a shift can be edited from either screen and stay theirs"
    with scenarios, test_tabs {
  play(() => {
    (manager, fate) = (signed_in("admin"), each("invited", "withdrawn", "disabled", "promoted"))
    id = if fate is "invited" | "withdrawn" { pending(manager, "Ann") } else { invited("Ann").id }
    manager.send(Server.shifts.add(shift_for(id, "10:00", "14:00")))
    match fate {
      "withdrawn" => manager.send(Server.people.withdraw(id))
      "disabled" => manager.send(Server.people.set_disabled(id, true))
      "promoted" => manager.send(Server.people.set_role(id, :manager))
      else => {}
    }

    tab = manager.open_tab(each("/", "/shifts"))
    choose_from_menu(tab, "Ann's Support desk on Mon, Mar 1", "Edit")
    expect tab.texts(css("dialog option"))[1..]
      == [if fate == "invited" { "Ann" } else { "Ann (has left)" }]
    tab.type("Day", "2027-03-02")
    tab.type("End", "15:00")
    tab.click("Save")
    expect this_week(manager).map(it => it.details)
      == [shift_for(id, "10:00", "15:00", date: "2027-03-02")]
    expect gaps(manager).is_empty() == (fate == "invited")
  })
}

test "a colleague who is enabled again has their part as it was, and isn't mailed" with scenarios {
  play(() => {
    Team { manager, bo, .. } = monday()
    give(manager, bo, "10:00", "14:00")
    wait(10s)
    manager.send(Server.people.set_disabled(bo.id, true))
    expect gaps(manager) == ["10:00-14:00 Bo has left"]

    since = checkpoint()
    manager.send(Server.people.set_disabled(bo.id, false))
    expect this_week(manager)[0].status is :staffed and parts(manager) == ["Bo 10:00-14:00"]
    expect all_mail(since).is_empty()
  })
}
