import test_tabs
import server/scenarios { anonymous, checkpoint }
import ./main { play }
import ./people
import ./reset
import ./roles { Role }
import ./rota
import ./samples { shift_for }
import ./scenes { invited, mailed_code, pending, signed_in, this_week }
import ./shifts

test "an admin invites a manager, demotes them, and disables them" with scenarios, test_tabs {
  play(() => {
    (office, since) = (signed_in("admin").open_tab("/"), checkpoint())
    office.click("People")
    office.click("Invite someone")
    office.type("Their name", "ann")
    office.type("Their email", "ann@example.com")
    office.type("Their role", "manager")
    office.click("Invite")
    anonymous().send(Server.reset.set_password(mailed_code("ann", since), "a-password"))

    ann = signed_in("ann")
    expect ann.send(Server.people.list()).size == 2
    office.click("Options for ann@example.com")
    office.click("Make engineer")
    expect ann.send(Server.people.list()) fails e and e.kind is :forbidden
    office.click("Options for ann@example.com")
    office.click("Disable")
    expect ann.send(Server.people.list()) fails e and e.kind is :signed_out
    expect office.texts(test_tabs.css("tbody tr:has(.status)"))
      == ["Admin admin@example.com Admin Active", "ann ann@example.com Engineer Disabled"]
  })
}

test "a manager can't give a role, or change their equals or an admin" with scenarios {
  play(() => {
    (ann, _) = (invited("ann", :manager), invited("bo", :manager))
    inviting = Server.people.invite("cy", "cy@example.com", :manager)
    expect ann.send(inviting) fails e and e.kind is :forbidden
    for person in ann.send(Server.people.list()) {
      expect ann.send(Server.people.set_disabled(person.id, true)) fails e and e.kind is :forbidden
    }
  })
}

test "an admin can disable another, even the first, but not themselves" with scenarios {
  play(() => {
    (ann, first) = (invited("ann", :admin), signed_in("admin"))
    ann.send(Server.people.set_disabled(first.id, true))
    expect first.send(Server.people.list()) fails e and e.kind is :signed_out
    expect ann.send(Server.people.set_disabled(ann.id, true)) fails e and e.kind is :forbidden
  })
}

test "withdrawing an invitation ends its link, and its shifts need cover"
    with scenarios, test_tabs {
  play(() => {
    (admin, since) = (signed_in("admin"), checkpoint())
    ann_id = pending(admin, "ann")
    code = mailed_code("ann", since)
    admin.send(Server.shifts.add(shift_for(ann_id, "10:00", "12:00")))
    expect this_week(admin)[0].status is :staffed

    office = admin.open_tab("/people")
    office.click("Options for ann@example.com")
    office.click("Withdraw the invitation")
    expect admin.send(Server.people.list()).map(person => person.name) == ["Admin"]
    expect anonymous().send(Server.reset.set_password(code, "a-password")) fails e
      and e.code == "bad-link"

    // Her address is free again, but the new account doesn't take over the shift.
    expect invited("ann").id != ann_id
    office.visit("/")
    expect office.texts(test_tabs.css(".uncovered-row")) == [
      "Support desk Mon, Mar 1 · 10:00 AM – 12:00 PM 10:00 AM – 12:00 PM · ann is no longer on the rota Assign cover",
    ]
  })
}

test "an invitation can't be withdrawn once it's accepted, or by someone who doesn't outrank it"
    with scenarios {
  play(() => {
    (admin, manager, ann) = (signed_in("admin"), invited("mo", :manager), invited("ann"))
    (bo_id, cy_id) = (pending(manager, "bo"), pending(admin, "cy", each(Role.manager, Role.admin)))
    everyone = admin.send(Server.people.list())
    expect manager.send(Server.people.withdraw(ann.id)) fails e and e.kind is :invalid
    expect manager.send(Server.people.withdraw(cy_id)) fails e and e.kind is :forbidden
    expect pending(manager, "cy") fails e and e.kind is :forbidden
    expect ann.send(Server.people.withdraw(bo_id)) fails e and e.kind is :forbidden
    expect admin.send(Server.people.list()) == everyone

    manager.send(Server.people.withdraw(bo_id))
    expect admin.send(Server.rota.week(none)).engineers.map(engineer => engineer.name) == ["ann"]
  })
}
