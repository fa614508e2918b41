import calls { Seen }
import server/scenarios { Checkpoint, checkpoint, last_as_reply, set_peer, wait }
import ./cover { Morning, assigning, broken_night }
import ./main { play }
import ./people { invited }
import ./shifts { change_shift, shift_for, this_week }

const anns_shift = "Support desk for Ann on Mon, Mar 1, 10:00 to 14:00 (UTC)."

fn mail_to_bo(since: Checkpoint) -> Text {
  wait(10s)
  sent = since.outgoing_calls("MAIL bo@example.com")
  expect sent.size == 1
  Text(last_as_reply(sent).body.lines()[0])
}

test "the cover is mailed when they get a shift, and however they lose it" with scenarios {
  play(() => {
    Morning { manager, ann_id, bo_id, .. } = broken_night()
    (cy_id, before_assigning) = (invited("Cy").1, checkpoint())
    manager.send(assigning(manager, bo_id))
    expect mail_to_bo(before_assigning) == "You're covering {anns_shift}"

    (listed, before_losing) = (copy this_week(manager)[0], checkpoint())
    match each("replaced", "removed", "moved", "deleted") {
      "replaced" => manager.send(assigning(manager, cy_id))
      "removed" => manager.send(Server.cover.remove(Seen.of(listed.shift)))
      "moved" => change_shift(manager, listed, shift_for(ann_id, "12:00", "14:00"))
      else => manager.send(Server.shifts.delete(Seen.of(listed.shift)))
    }

    expect mail_to_bo(before_losing) == "You're no longer covering {anns_shift}"
  })
}

test "mail that was held up doesn't say that someone covers a shift at its old time"
    with scenarios {
  play(() => {
    Morning { manager, ann_id, bo_id, .. } = broken_night()
    manager.send(assigning(manager, bo_id))
    wait(10s)

    since = checkpoint()
    set_peer("smtp", :down)
    change_shift(manager, this_week(manager)[0], shift_for(ann_id, "11:00", "15:00"))
    manager.send(assigning(manager, bo_id))
    set_peer("smtp", :ok)
    wait(15m)
    expect since.outgoing_calls("MAIL bo@").map(sent => Text(sent.body.lines()[0])).sorted() == [
      "You're covering Support desk for Ann on Mon, Mar 1, 11:00 to 15:00 (UTC).",
      "You're no longer covering {anns_shift}",
    ]
  })
}
