import test_tabs { css }
import server/scenarios { anonymous, kill, start, wait }
import ./calendar { Calendar }
import ./main { play }
import ./samples { on, paged }
import ./scenes { entries, invited, signed_in }

test "an interruption is logged once, even if it's sent again after a restart" with scenarios {
  play(() => {
    ann = invited("ann")
    same_call = ann.client.with_header("idempotency-key", "k1")
    same_call.send(Server.log.add(paged("02:00", "02:30")))
    kill()
    start([])
    same_call.send(Server.log.add(paged("02:00", "02:30")))
    expect entries(ann).size == 1
  })
}

test "times that can't be right are refused, with the reason" with scenarios {
  play(() => {
    ann = invited("ann")
    mistakes = [
      (paged("23:00", "23:30"), "That hasn't happened yet."),
      (paged("08:30", "09:30"), "That end is still in the future."),
      (paged("03:30", "03:00"), "That end is still in the future."),
      (paged("03:00", "03:00"), "It has to end at least a minute after it starts."),
      (paged("03:00", "03:30", date: "0027-03-01"), "That's more than a year ago."),
      (
        Details { ..paged("08:00", "08:30", date: "2027-02-28"), end: none },
        "That began more than a day ago",
      ),
      (paged("23:00", "01:00", date: "9999-12-31"), "That hasn't happened yet."),
    ]

    for (details, reason) in mistakes {
      expect ann.send(Server.log.add(details)) fails e and e.message.starts_with(reason)
    }

    expect entries(ann).is_empty()
  })
}

test "half a minute's work isn't saved as a whole day's" with scenarios {
  play(() => {
    ann = invited("ann")
    sent = `{"details": {"date": "2027-02-28", "start": "03:00:10", "end": "03:00:40"}}`
    expect ann.client.post("/_calls/log/add", sent).status() == 400
    expect entries(ann).is_empty()
  })
}

test "a log is read by its engineer and a manager, and by nobody else" with scenarios {
  play(() => {
    (ann, manager) = (invited("ann"), signed_in("admin"))
    ann.send(Server.log.add(paged("02:00", "02:30")))
    reading = Server.log.week(ann.id, none)
    expect manager.send(reading).nights[0].entries == entries(ann)
    expect invited("bo").send(reading) fails e and e.kind is :not_found
    expect anonymous().send(reading) fails e and e.kind is :signed_out
    expect manager.send(Server.log.add(paged("02:00", "02:30"))) fails e and e.kind is :forbidden
  })
}

test "the log shows each night's figures, drawing and entries" with scenarios, test_tabs {
  play(() => {
    ann = invited("ann")
    ann.send(Server.log.add(paged("03:40", "04:00")))
    ann.send(Server.log.add(paged("00:30", "01:00", note: "Disk full")))
    ann.send(Server.log.add(paged("00:45", "01:15")))
    ann.send(Server.log.add(paged("21:30", "22:20", date: "2027-02-27")))
    ann.send(Server.log.add(paged("02:00", "02:05", date: "2027-02-22")))
    tab = ann.open_tab("/")
    tab.click("My log")
    expect tab.texts(css("article header"))[..3] == [
      "Last night Too little rest Longest quiet 4 h Up for 1 h 5 min in 3 interruptions",
      "Night before Sun, Feb 28 Enough rest Longest quiet 9 h 40 min Up for 20 min in 1 interruption",
      "Night before Sat, Feb 27 Undisturbed Longest quiet 10 h",
    ]
    expect tab.texts(css(".entries li > div")) == [
      "12:30 AM – 1:00 AM 30 min · Disk full",
      "12:45 AM – 1:15 AM 30 min",
      "3:40 AM – 4:00 AM 20 min",
      "9:30 PM – 10:20 PM 50 min",
    ]

    // The rest begins 6 hours into the 24, and takes 8 of them.
    expect tab.texts(css(".bar.rest")) == ["Rest until 12:00 PM"]
    expect tab.attribute(css(".bar.rest"), "style") == "left: 25%; width: 33.3333%;"

    tab.resize(390, 800)
    expect tab.is_visible("Protected rest 4:00 AM – 12:00 PM")
    expect not tab.overflows_horizontally(css("html"))

    tab.click("Earlier nights")
    expect tab.texts(css(".entries li > div")) == ["2:00 AM – 2:05 AM 5 min"]
  })
}

test "nobody else can edit or delete an entry, not even a manager who can read it" with scenarios {
  play(() => {
    ann = invited("ann")
    ann.send(Server.log.add(paged("02:00", "02:30")))
    entry = copy entries(ann)[0]
    for other in [invited("bo"), signed_in("admin")] {
      editing = Server.log.update(entry.id, Edit.of(entry.details, paged("02:00", "02:01")))
      expect other.send(editing) fails e and e.message == "That interruption isn't in your log."
      expect other.send(Server.log.delete(Seen.of(entry))) fails e and e.kind is :not_found
    }

    expect entries(ann) == [entry]
  })
}

test "an entry that was changed on another device isn't overwritten or deleted" with scenarios {
  play(() => {
    ann = invited("ann")
    ann.send(Server.log.add(paged("02:00", "02:30")))
    seen = copy entries(ann)[0]
    _ = ann.send(Server.log.update(seen.id, Edit.of(seen.details, paged("02:00", "04:00"))))
    expect ann.send(
      Server.log.update(seen.id, Edit.of(seen.details, paged("02:00", "02:10")))
    ) fails _
    expect ann.send(Server.log.delete(Seen.of(seen))) fails e and e.code == "changed_elsewhere"
    expect entries(ann).map(entry => entry.details) == [paged("02:00", "04:00")]
  })
}

test "an engineer logs last night's page, corrects it and deletes it" with scenarios, test_tabs {
  play(() => {
    ann = invited("ann")
    tab = ann.open_tab("/log/{ann.id}")
    tab.click("Log an interruption")
    tab.type("Start", "23:45")
    expect tab.value("Day it started") == "2027-02-28"
    tab.type("End", "23:45")
    tab.click("Log it")
    expect tab.is_visible("It has to end at least a minute after it starts.")
    tab.type("End", "00:20")
    tab.set_network(:lost_reply(1))
    tab.click("Log it")
    wait(10s)
    expect tab.texts(css(".entries li > div")) == ["11:45 PM – 12:20 AM 35 min"]
    expect tab.texts(css(".bar.rest")) == ["Rest until 8:20 AM"]

    tab.click("Edit 11:45 PM – 12:20 AM")
    tab.type("End", "23:55")
    tab.click("Save")
    expect tab.texts(css(".badge"))[0] == "Enough rest"

    tab.click("Delete 11:45 PM – 11:55 PM")
    tab.click(css("dialog button", text: "Delete"))
    expect tab.texts(css(".badge"))[0] == "Undisturbed"
  })
}

test "a page that's typed a minute early isn't logged on the night before"
    with scenarios, test_tabs {
  play(() => {
    ann = invited("ann")
    wait(17h + 2m)
    tab = ann.open_tab("/log/{ann.id}")
    tab.click("Log an interruption")
    tab.type("Start", "02:03")
    tab.click("Log it")
    expect tab.is_visible("That hasn't happened yet. Check the day and the time.")

    wait(1m)
    tab.click("Log it")
    expect entries(ann).map(entry => entry.details.date) == [on("2027-03-02")]
  })
}

// A watch can be ahead, the page's clock behind, and the clocks can have just gone back an hour.
test "the form gives a start its day, from 22 hours ago until an hour ahead"
    with scenarios, test_tabs {
  play(() => {
    (ann, utc) = (invited("ann"), Calendar("UTC"))
    wait(each(0m, 14h + 30m, 14h + 59m, 15h, 17h))
    (tab, now) = (ann.open_tab("/log/{ann.id}"), minute_of(Clock.now()))
    tab.click("Log an interruption")
    for ahead in [-22 * 60, -600, -61, -1, 0, 1, 2, 30, 60] {
      meant = utc.time_of(now + ahead)
      tab.type("Start", "{meant.hour.zero_pad(2)}:{meant.minute.zero_pad(2)}")
      expect tab.value("Day it started") == "{utc.date_of(now + ahead)}"
    }
  })
}
