import calls { Seen }
import random
import server/scenarios { Checkpoint, checkpoint, set_peer, wait }
import ./main { play }
import ./people
import ./rota { ShiftDetails }
import ./samples { clock_text, shift_for }
import ./scenes {
  Team, all_mail, anns_shift, change_shift, covering_ann, email_of, gaps, give, monday,
  monday_with_night_shift, no_longer, offered_for, parts, removing, this_week,
}
import ./shifts

test "a notice is saved as earlier releases saved it, so mail that they queued still opens" {
  first = `{"engineer_id":"bo","shift_id":"1","description":"Desk"}`
  later = first.replace("}", `,"terms":{"owner_id":"ann","start":600,"end":660}}`)
  notice = Notice { reader_id: "bo", shift_id: "1", description: "Desk" }
  with_times = Notice { ..notice, was: EarlierShift { engineer_id: "ann", start: 600, end: 660 } }
  expect json.decode_saved<Notice>(first) == notice
  expect json.decode_saved<Notice>(later) == with_times and json.encode(with_times) == later
}

test "the cover is mailed when they get a shift, and however they lose it" with scenarios {
  play(() => {
    Team { manager, ann, bo, cy, .. } = monday()
    before_assigning = checkpoint()
    give(manager, bo, "10:00", "14:00")
    expect all_mail(before_assigning) == ["Bo: You're covering {anns_shift}"]

    (listed, before_losing) = (copy this_week(manager)[0], checkpoint())
    how = each("replaced", "removed", "moved", "deleted")
    match how {
      "replaced" => give(manager, cy, "10:00", "14:00")
      "removed" => manager.send(removing(manager))
      "moved" => change_shift(manager, listed, shift_for(ann.id, "14:00", "16:00"))
      else => manager.send(Server.shifts.delete(Seen.of(listed.shift)))
    }

    to_cy: List<Text> = if how == "replaced" { ["Cy: You're covering {anns_shift}"] } else { [] }
    expect all_mail(before_losing) == ["Bo: {no_longer}"] + to_cy
  })
}

test "mail that was held up doesn't say that someone covers a shift at its old time"
    with scenarios {
  play(() => {
    Team { manager, ann, bo, .. } = monday()
    give(manager, bo, "10:00", "14:00")
    wait(10s)

    since = checkpoint()
    set_peer("smtp", :down)
    change_shift(manager, this_week(manager)[0], shift_for(ann.id, "14:00", "18:00"))
    give(manager, bo, "14:00", "18:00", position: 1)
    set_peer("smtp", :ok)
    wait(15m)
    expect since.outgoing_calls("MAIL bo@").map(sent => Text(sent.body.lines()[0])).sorted()
      == ["You're covering Support desk for Ann on Mon, Mar 1, 14:00 to 18:00 (UTC).", no_longer]
  })
}

test "each colleague whose cover changes gets one mail, with all of their times" with scenarios {
  play(() => {
    Team { manager, bo, cy, di, .. } = monday()
    at_first = checkpoint()
    give(manager, di, "10:00", "11:10")
    give(manager, di, "10:30", "11:00")
    expect all_mail(at_first) == ["Di: {covering_ann} 10:00 to 11:10 (UTC)."]

    give(manager, bo, "10:00", "14:00")
    wait(10s)
    before_split = checkpoint()
    give(manager, cy, "11:00", "12:00")
    expect all_mail(before_split) == [
      "Bo: {covering_ann} 10:00 to 11:00 and Mon, Mar 1, 12:00 to 14:00 (UTC).",
      "Cy: {covering_ann} 11:00 to 12:00 (UTC).",
    ]

    before_swap = checkpoint()
    give(manager, di, "11:00", "12:00")
    expect all_mail(before_swap) == ["Cy: {no_longer}", "Di: {covering_ann} 11:00 to 12:00 (UTC)."]
  })
}

test "a new title keeps every part and mails nobody" with scenarios {
  play(() => {
    Team { manager, ann, bo, cy, .. } = monday()
    give(manager, bo, "10:00", "10:30")
    give(manager, cy, "10:30", "11:10")
    wait(10s)
    since = checkpoint()
    change_shift(manager, this_week(manager)[0], shift_for(ann.id, "10:00", "14:00", title: "Desk"))
    expect parts(manager) == ["Bo 10:00-10:30", "Cy 10:30-11:10"] and all_mail(since).is_empty()

    manager.send(Server.people.set_disabled(cy.id, true))
    expect gaps(manager) == ["10:30-11:10 Cy has left"]

    // Someone who is disabled isn't mailed.
    change_shift(manager, this_week(manager)[0], shift_for(ann.id, "11:10", "15:00", title: "Desk"))
    expect parts(manager).is_empty() and gaps(manager).is_empty()
    expect all_mail(since)
      == ["Bo: You're no longer covering Desk for Ann on Mon, Mar 1, 10:00 to 14:00 (UTC)."]
  })
}

test "held-up mail about a shift's old time also gives the part that was assigned again"
    with scenarios {
  play(() => {
    Team { manager, ann, bo, .. } = monday()
    give(manager, bo, "10:00", "11:10")
    wait(10s)
    since = checkpoint()
    set_peer("smtp", :down)
    change_shift(manager, this_week(manager)[0], shift_for(ann.id, "14:00", "18:00"))
    give(manager, bo, "14:00", "15:10", position: 1)
    set_peer("smtp", :ok)
    wait(15m)
    expect all_mail(since).sorted() == [
      "Bo: {covering_ann} 14:00 to 15:10 (UTC).",
      "Bo: {no_longer}\n{covering_ann} 14:00 to 15:10 (UTC).",
    ]
  })
}

test "held-up mail doesn't speak of a loss to someone who kept their part through an edit"
    with scenarios {
  play(() => {
    Team { manager, ann, bo, .. } = monday()
    since = checkpoint()
    set_peer("smtp", :down)
    give(manager, bo, "10:00", "11:10")
    change_shift(manager, this_week(manager)[0], shift_for(ann.id, "10:00", "15:00"))
    set_peer("smtp", :ok)
    wait(15m)
    expect all_mail(since) == ["Bo: {covering_ann} 10:00 to 11:10 (UTC)."]
  })
}

test "held-up mail to a shift's new engineer gives the times that they work by then"
    with scenarios {
  play(() => {
    Team { manager, bo, cy, .. } = monday()
    give(manager, bo, "10:00", "11:10")
    wait(10s)
    since = checkpoint()
    set_peer("smtp", :down)
    change_shift(manager, this_week(manager)[0], shift_for(bo.id, "10:00", "14:00"))
    (until, times) = each(
      ("12:00", "12:00 to 14:00 (UTC)."),
      ("14:00", "10:00 to 14:00 (UTC), but colleagues cover the rest of it."),
    )
    give(manager, cy, "10:00", until)
    set_peer("smtp", :ok)
    wait(15m)
    expect all_mail(since) == [
      "Bo: Support desk is now yours, on Mon, Mar 1, {times}",
      "Cy: You're covering Support desk for Bo on Mon, Mar 1, 10:00 to {until} (UTC).",
    ]
  })
}

test "nobody is mailed when a shift that's over is deleted" with scenarios {
  play(() => {
    Team { manager, bo, .. } = monday()
    give(manager, bo, "10:00", "14:00")
    wait(5h)
    since = checkpoint()
    manager.send(Server.shifts.delete(Seen.of(this_week(manager)[0].shift)))
    expect all_mail(since).is_empty()
  })
}

test "deleting a shift that's under way mails its cover, and forgets what they worked of it"
    with scenarios {
  play(() => {
    Team { manager, bo, .. } = monday_with_night_shift()
    give(manager, bo, "22:00", "08:00", position: 2)
    wait(22h + 30m)
    expect offered_for(manager, 3).map(it => (it.name, it.minutes_up))
      == [("Cy", 0), ("Di", 0), ("Bo", 600)]

    since = checkpoint()
    manager.send(Server.shifts.delete(Seen.of(this_week(manager)[2].shift)))
    expect all_mail(since)
      == ["Bo: You're no longer covering Night for Cy on Mon, Mar 1, 22:00 to 08:00 (UTC)."]
    expect offered_for(manager, 2).map(it => (it.name, it.minutes_up, it.recent_covers))
      == [("Bo", 0, 0), ("Cy", 0, 0), ("Di", 0, 0)]
  })
}

// Whose shifts someone thinks that they cover, and when, from reading their mail in order. A mail
// replaces what they knew of that person's shift on that day.
fn believed_covers(since: Checkpoint, name: Str) -> List<Text> {
  var believed = List<Text>()
  for sent in since.outgoing_calls("MAIL {email_of(name)}") {
    (news, rest) = sent.body.lines()[0].cut_text(" for ")
    booking = Text(rest else panic("it says whose shift it is"))
    believed.retain(other => other.cut_last(',').0 != booking.cut_last(',').0)
    if news.starts_with("You're covering") { believed.push(booking) }
  }

  believed
}

test "whatever is changed while mail is held up, it ends up telling everyone the truth" (seed: u64)
    with scenarios {
  set_time_limit(5m)
  play(() => {
    Team { manager, ann, bo, cy, di } = monday()
    change_shift(manager, this_week(manager)[0], shift_for(ann.id, "18:00", "20:00"))
    since = checkpoint()
    var rng = random.new(seed)
    for step in 0..24 {
      listed = copy this_week(manager)[1]
      until = clock_text(listed.shift.span.end)
      match rng.below(9) {
        0..=2 => give(manager, [bo, bo, cy][rng.below(3)], "18:00", until, position: 1)
        3 => if not listed.shift.parts.is_empty() { manager.send(removing(manager, position: 1)) }
        4 => change_shift(manager, listed, ShiftDetails { ..listed.details, title: "Desk {step}" })
        5 | 6 => {
          (owner_id, end) = ([ann.id, di.id][rng.below(2)], ["20:00", "21:00"][rng.below(2)])
          date = ["2027-03-01", "2027-03-01", "2027-03-02"][rng.below(3)]
          change_shift(manager, listed, shift_for(owner_id, "18:00", end, date: date))
        }
        else => set_peer("smtp", if rng.below(3) == 0 { :ok } else { :down })
      }

      wait(5s)
    }

    set_peer("smtp", :ok)
    wait(30m)
    shift = copy this_week(manager)[1].shift
    for name in ["Bo", "Cy"] {
      expect believed_covers(since, name)
        == shift.parts
          .filter(part => part.worker.name == name)
          .map(part => "{shift.engineer.name} on {Calendar("UTC").span_text(part.span)} (UTC).")
    }
  })
}
