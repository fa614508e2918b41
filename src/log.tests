// A scene starts on Monday 2027-03-01, just after 09:00 UTC.
import test_tabs { css }
import server/scenarios { TestClient, anonymous, kill, start }
import ./account { joined, signed_in }
import ./calendar { at, on }
import ./main { play }

pub fn paged(from: Str, to: Str, date: Str = "2027-03-01", note: Note = "") -> Details {
  Details { date: on(date), start: at(from), end: at(to), note }
}

pub fn id_of(person: TestClient) -> Text { person.send(Server.account.me()).id }

pub fn entries(engineer: TestClient) -> List<Entry> {
  engineer.send(Server.log.week(id_of(engineer), none)).nights.flat_map(night => night.entries)
}

test "an interruption is logged once, even if it's sent again after a restart" with scenarios {
  play(() => {
    ann = joined("ann")
    same_call = ann.with_header("idempotency-key", "k1")
    same_call.send(Server.log.add(paged("02:00", "02:30")))
    kill()
    start([])
    same_call.send(Server.log.add(paged("02:00", "02:30")))
    expect entries(ann).size == 1
  })
}

test "times that can't be right are refused, with the reason" with scenarios {
  play(() => {
    ann = joined("ann")
    mistakes = [
      (paged("23:00", "23:30"), "That hasn't happened yet."),
      (paged("08:30", "09:30"), "That end is still in the future."),
      (paged("03:30", "03:00"), "That end is still in the future."),
      (paged("03:00", "03:00"), "It has to end at least a minute after it starts."),
      (paged("03:00", "03:30", date: "0027-03-01"), "That's more than a year ago."),
      (paged("23:00", "01:00", date: "9999-12-31"), "That hasn't happened yet."),
    ]

    for (details, reason) in mistakes {
      expect ann.send(Server.log.add(details)) fails e and e.message.starts_with(reason)
    }

    expect entries(ann).is_empty()
  })
}

test "a log is read by its engineer and a manager, and by nobody else" with scenarios {
  play(() => {
    (ann, manager) = (joined("ann"), signed_in("admin"))
    ann.send(Server.log.add(paged("02:00", "02:30")))
    reading = Server.log.week(id_of(ann), none)
    expect manager.send(reading).nights[0].entries == entries(ann)
    expect joined("bo").send(reading) fails e and e.kind is :not_found
    expect anonymous().send(reading) fails e and e.kind is :signed_out
    expect manager.send(Server.log.add(paged("02:00", "02:30"))) fails e and e.kind is :forbidden
  })
}

test "the log shows each night's figures, drawing and entries" with scenarios, test_tabs {
  play(() => {
    ann = joined("ann")
    ann.send(Server.log.add(paged("03:40", "04:00")))
    ann.send(Server.log.add(paged("00:30", "01:00", note: "Disk full")))
    ann.send(Server.log.add(paged("00:45", "01:15")))
    ann.send(Server.log.add(paged("21:30", "22:20", date: "2027-02-27")))
    ann.send(Server.log.add(paged("02:00", "02:05", date: "2027-02-22")))
    tab = ann.open_tab("/")
    tab.click("My log")
    expect tab.texts(css("article header"))[..3] == [
      "Last night Too little rest Longest quiet 4 h Up for 1 h 5 min in 3 interruptions",
      "Night before Sun, Feb 28 Enough rest Longest quiet 9 h 40 min Up for 20 min in 1 interruption",
      "Night before Sat, Feb 27 Undisturbed Longest quiet 10 h",
    ]
    expect tab.texts(css(".entries li > div")) == [
      "12:30 AM – 1:00 AM 30 min · Disk full",
      "12:45 AM – 1:15 AM 30 min",
      "3:40 AM – 4:00 AM 20 min",
      "9:30 PM – 10:20 PM 50 min",
    ]

    // The rest begins 6 hours into the 24, and takes 8 of them.
    expect tab.texts(css(".bar.rest")) == ["Rest until 12:00 PM"]
    expect tab.attribute(css(".bar.rest"), "style") == "left: 25%; width: 33.3333%;"

    tab.click("Earlier nights")
    expect tab.texts(css(".entries li > div")) == ["2:00 AM – 2:05 AM 5 min"]
  })
}
