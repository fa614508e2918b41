// A scene starts on Monday 2027-03-01, just after 09:00 UTC, so the first of the 28 nights ends on
// February 2.
import test_tabs { css, role }
import server/scenarios
import ./log
import ./main { play }
import ./samples { paged }
import ./scenes { Team, give, monday }

test "trends add up 28 nights, with the worst hit first" with scenarios, test_tabs {
  play(() => {
    Team { manager, ann, bo, .. } = monday()
    ann.send(Server.log.add(paged("22:00", "23:30", date: "2027-02-20")))
    for date in ["2027-02-01", "2027-02-02", "2027-02-10"] {
      bo.send(Server.log.add(paged("03:00", "03:20", date: date)))
    }

    bo.send(Server.log.add(paged("03:10", "03:25", date: "2027-02-10")))
    give(manager, bo, "10:00", "14:00")

    tab = manager.open_tab("/")
    tab.click("Trends")
    expect tab.texts(css("tbody tr:has(td a)"))
      == ["Bo 2 3 45 min 1", "Ann 1 2 1 h 40 min 0", "Cy 0 0 0 min 0", "Di 0 0 0 min 0"]
    expect tab.count(css(".strip .too_short")) == 3 and tab.count(css(".strip .square")) == 4 * 28
    expect tab.is_visible(role(:img, "Sun, Feb 21: Enough rest"))
    expect ann.send(Server.trends.loads()) fails e and e.kind is :forbidden
  })
}
