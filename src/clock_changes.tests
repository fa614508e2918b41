// What's saved when times are typed around a change of the clocks.
import calls { Edit }
import server/scenarios { wait }
import ../share/spans { Span }
import ./calendar { Calendar }
import ./log { Details }
import ./main { play }
import ./pager
import ./policy { Policy }
import ./rota { ListedShift, ShiftDetails }
import ./scenes { Person, change_shift, entries, invited, set_policy, signed_in }
import ./shifts
import ./slow_model { Place, change_of }

fn logged_span(engineer: Person, id: Str) -> Span {
  entries(engineer).first_where(entry => entry.id == id)?.span else panic("it has ended")
}

test "retyping one end of an interruption never moves the other" with scenarios {
  play(() => {
    set_policy(signed_in("admin"), Policy { zone: "Australia/Sydney" })
    _ = invited("Ann")

    // Ann taps in and out from 01:40 on April 4 until 03:05, and lives through 02:00 twice.
    wait(24h * 33 + 5h + 40m)
    ann = signed_in("Ann")
    for _ in 0..5 {
      ann.send(Server.pager.begin())
      wait(25m)
      ann.send(Server.pager.finish(ann.send(Server.pager.status()).ongoing?.id else never))
      wait(5m)
    }

    is_start_retyped = each(true, false)
    expect entries(ann).size == 5
    for entry in entries(ann) {
      (was, tapped) = (entry.details, logged_span(ann, entry.id))
      typed = if is_start_retyped {
        Details { ..was, start: was.start.plus(-1m) }
      } else {
        Details { ..was, end: was.end?.plus(1m) }
      }

      expect ann.send(Server.log.update(entry.id, Edit.of(was, typed))) == typed
      saved = logged_span(ann, entry.id)
      expect if is_start_retyped { saved.end == tapped.end } else { saved.start == tapped.start }
    }
  })
}

// The shifts of the week in which the clocks change, and of the next.
fn shifts_around(manager: Person, place: Place) -> List<ListedShift> {
  [0, 7 * 1440].flat_map(later => {
    day = Calendar(place.zone).date_of(change_of(place) + later)
    manager.send(Server.rota.week(day)).days.flat_map(it => it.shifts)
  })
}

test "handing a shift to someone else never moves it" with scenarios {
  play(() => {
    (manager, ann, bo) = (signed_in("admin"), invited("Ann"), invited("Bo"))
    (place, utc) = (each(Place.berlin_spring, Place.berlin_fall, Place.nuuk_fall), Calendar("UTC"))

    // They're entered before the zone is set, so that some fall in a repeated hour's second pass.
    for i in 0..6 {
      start = change_of(place) - 100 + i * 40
      manager.send(Server.shifts.add(ShiftDetails {
        title: "Desk",
        engineer_id: ann.id,
        date: utc.date_of(start),
        start: utc.time_of(start),
        end: utc.time_of(start + 40),
      }))
    }

    set_policy(manager, Policy { zone: place.zone })
    entered = shifts_around(manager, place)
    expect entered.size == 6
    for listed in entered {
      change_shift(manager, listed, ShiftDetails { ..listed.details, engineer_id: bo.id })
    }

    expect shifts_around(manager, place).map(it => it.shift.span)
      == entered.map(it => it.shift.span)
  })
}
