// A scene starts on Monday 2027-03-01, just after 09:00 UTC.
import server/scenarios { TestClient, anonymous, kill, start }
import ./account { joined }
import ./calendar { at, on }
import ./main { play }

pub fn paged(from: Str, to: Str, date: Str = "2027-03-01", note: Note = "") -> Details {
  Details { date: on(date), start: at(from), end: at(to), note }
}

fn entries(engineer: TestClient) -> List<Entry> { engineer.send(Server.log.recent()) }

test "an interruption is logged once, even if it's sent again after a restart" with scenarios {
  play(() => {
    ann = joined("ann")
    same_call = ann.with_header("idempotency-key", "k1")
    same_call.send(Server.log.add(paged("02:00", "02:30")))
    kill()
    start([])
    same_call.send(Server.log.add(paged("02:00", "02:30")))
    expect entries(ann).size == 1
    expect entries(joined("bo")).is_empty()
    expect anonymous().send(Server.log.recent()) fails e and e.kind is :signed_out
  })
}

test "times that can't be right are refused, with the reason" with scenarios {
  play(() => {
    ann = joined("ann")
    mistakes = [
      (paged("23:00", "23:30"), "That hasn't happened yet."),
      (paged("08:30", "09:30"), "That end is still in the future."),
      (paged("03:30", "03:00"), "That end is still in the future."),
      (paged("03:00", "03:00"), "It has to end at least a minute after it starts."),
      (paged("03:00", "03:30", date: "0027-03-01"), "That's more than a year ago."),
      (paged("23:00", "01:00", date: "9999-12-31"), "That hasn't happened yet."),
    ]

    for (details, reason) in mistakes {
      expect ann.send(Server.log.add(details)) fails e and e.message.starts_with(reason)
    }

    expect entries(ann).is_empty()
  })
}
