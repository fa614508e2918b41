// The page shows the times that the server enforces, whatever the browser knows of the team's zone.
// A scene starts on Monday 2027-03-01, just after 09:00 UTC.
import test_tabs { css, role }
import server/scenarios { checkpoint }
import ./account { signed_in }
import ./cover_mail { all_mail, covering_ann }
import ./log { paged }
import ./main { play }
import ./people { invited }
import ./policy { Policy }
import ./rest_rule { set_policy }
import ./shifts { shift_for }

test "in Havana, the card, the log, the picker and the mail agree with what was typed"
    with scenarios, test_tabs {
  play(() => {
    (manager, (ann, ann_id), (bo, _)) = (signed_in("admin"), invited("Ann"), invited("Bo"))
    set_policy(manager, Policy { zone: "America/Havana" })
    manager.send(Server.shifts.add(shift_for(ann_id, "06:00", "14:00")))
    ann.send(Server.log.add(paged("00:10", "00:30")))
    expect ann.open_tab("/").texts(css(".own-status h2")) == ["Rest until 8:30 AM"]
    expect ann.open_tab("/log/{ann_id}").texts(css(".entries b")) == ["12:10 AM – 12:30 AM"]

    (since, tab) = (checkpoint(), manager.open_tab("/shifts"))
    expect tab.texts(css(".shift > small")) == ["6:00 AM – 2:00 PM"]
    tab.click("Assign cover for Ann's Support desk on Mon, Mar 1")
    expect (tab.value("From"), tab.value("Until")) == ("06:00", "08:30")
    tab.click(role(:radio, "Bo"))
    tab.click("Assign")
    expect bo.open_tab("/").texts(css(".next-shift"))
      == ["Next shift: Support desk, 6:00 AM. You're covering for Ann until 8:30 AM."]
    expect all_mail(since) == ["Bo: {covering_ann} 06:00 to 08:30 (America/Havana)."]
  })
}
