// What a new engineer does to the minutes of a shift that have passed. A scene starts on Monday
// 2027-03-01, just after 09:00 UTC, and `monday` sets up the team.
import test_tabs { css }
import server/scenarios { TestClient, wait }
import ./cover { offered_for }
import ./edited_cover { mail_from_edit }
import ./main { play }
import ./part_cover { Person, Team, give, monday }
import ./shifts { shift_for, this_week }
import ./trends

// Cy also has a shift on Monday from 22:00 to 08:00, and Ann one on Tuesday from 10:00 to 14:00.
fn with_night_shift() -> Team {
  team = monday()
  team.manager.send(Server.shifts.add(shift_for(team.cy.id, "22:00", "08:00")))
  team.manager.send(Server.shifts.add(shift_for(team.ann.id, "10:00", "14:00", date: "2027-03-02")))
  team
}

// Returns the mail that follows.
fn hand_night_to(manager: TestClient, engineer: Person) -> List<Text> {
  mail_from_edit(manager, engineer, "22:00", "08:00", position: 2)
}

// Who the picker offers for Ann's shift on Tuesday, with their time up.
fn offered(manager: TestClient) -> List<Text> {
  offered_for(manager, 3).map(it => "{it.name} {it.minutes_up}")
}

fn recent_covers(manager: TestClient) -> Int {
  manager.send(Server.trends.loads()).sum(it => it.recent_covers)
}

test "a handover leaves the night's hours with whoever worked them" with scenarios {
  play(() => {
    Team { manager, bo, .. } = with_night_shift()
    wait(22h + 30m)
    expect hand_night_to(manager, bo).is_empty()
    expect offered(manager) == ["Di 0", "Bo 30", "Cy 570"] and recent_covers(manager) == 0
  })
}

test "hours that were covered stay with the colleague, through a handover to them and back"
    with scenarios {
  play(() => {
    Team { manager, bo, cy, .. } = with_night_shift()
    give(manager, bo, "22:00", "07:00", position: 2)
    wait(22h + 30m)
    expect hand_night_to(manager, bo)
      == ["Bo: Support desk is now yours, on Tue, Mar 2, 07:30 to 08:00 (UTC)."]
    expect offered(manager) == ["Di 0", "Cy 30", "Bo 570"]
    expect hand_night_to(manager, cy).is_empty()
    expect offered(manager) == ["Di 0", "Cy 60", "Bo 540"]
  })
}

test "a resting engineer's shift can be handed on, and what has passed of it stays theirs"
    with scenarios, test_tabs {
  play(() => {
    Team { manager, cy, .. } = monday()
    wait(90m)
    expect mail_from_edit(manager, cy, "10:00", "14:00").is_empty()
    expect this_week(manager)[0].status is :staffed and recent_covers(manager) == 0
    expect manager.open_tab("/shifts").texts(css(".shift"))[0]
      == "Support desk 10:00 AM – 2:00 PM Cy Ann had it 10:00 AM – 10:30 AM"
  })
}
