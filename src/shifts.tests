import test_tabs { css }
import server/scenarios { wait }
import ./log
import ./main { play }
import ./pager
import ./people
import ./policy { Policy }
import ./rota
import ./samples { at, on, paged, shift_for }
import ./scenes {
  Team, change_shift, choose_from_menu, entries, gaps, invited, monday, set_policy, signed_in,
  this_week,
}
import ./slow_model { Place, change_of }

test "each way of repeating gives the dates that it says" {
  thursday = on("2027-03-04")
  expect dates(thursday, :once) == [thursday]
  expect dates(thursday, :to_friday).map(date => date.day) == [4, 5]
  expect dates(on("2027-03-07"), :to_friday).map(date => date.day) == [7, 8, 9, 10, 11, 12]
  expect dates(thursday, :for_seven_days).map(date => date.day) == [4, 5, 6, 7, 8, 9, 10]
  expect dates(thursday, :for_four_weeks).map(date => date.day) == [4, 11, 18, 25]
}

test "from any day, repeating up to Friday has every day until the first Friday" {
  first = days_after(on("2027-12-20"), each(0..14))
  found = dates(first, :to_friday)
  expect found == first.through(found[found.size - 1])
  expect found.find_where(date => date.weekday() == 5) == found.size - 1
}

test "a shift needs cover just while its engineer's rest reaches into it" with scenarios {
  play(() => {
    (manager, ann) = (signed_in("admin"), invited("ann"))
    manager.send(Server.shifts.add(shift_for(ann.id, "09:00", "11:10")))
    manager.send(Server.shifts.add(shift_for(ann.id, "11:10", "17:00")))
    ann.send(Server.log.add(paged("03:00", "03:10")))
    expect this_week(ann).map(it => it.status) == [:needs_cover, :staffed]
    expect gaps(ann) == ["09:00-11:10 ann rests until 11:10"]

    ann.send(Server.log.add(paged("08:30", "08:40")))
    expect this_week(ann).map(it => it.status) == [:needs_cover, :needs_cover]
    expect gaps(ann) == ["09:00-11:10 ann rests until 16:40", "11:10-16:40 ann rests until 16:40"]
    wait(7h + 39m)
    expect gaps(ann) == ["16:39-16:40 ann rests until 16:40"]
    wait(1m)
    expect this_week(ann).map(it => it.status) == [:over, :staffed]
  })
}

test "the shifts of someone who has left need cover, and they get no more" with scenarios {
  play(() => {
    (manager, ann) = (signed_in("admin"), invited("ann"))
    manager.send(Server.shifts.add(shift_for(ann.id, "10:00", "12:00")))
    manager.send(
      each(Server.people.set_disabled(ann.id, true), Server.people.set_role(ann.id, :manager))
    )
    expect gaps(manager) == ["10:00-12:00 ann has left"]
    expect manager.send(Server.shifts.add(shift_for(ann.id, "13:00", "14:00"))) fails e
      and e.message == "Choose an engineer who is on the team."
  })
}

test "a shift that's over or clashes is refused, along with its repeats" with scenarios {
  play(() => {
    (manager, ann) = (signed_in("admin"), invited("ann"))
    expect manager.send(Server.shifts.add(shift_for(ann.id, "07:00", "09:00"))) fails e
      and e.message == "That shift would already be over."

    manager.send(
      Server.shifts.add(shift_for(ann.id, "20:00", "10:01", date: "2027-03-03", title: "Release"))
    )
    expect manager.send(Server.shifts.add(shift_for(ann.id, "10:00", "12:00"), :to_friday)) fails e
      and e.message == "ann is already booked for Release at that time on Wed, Mar 3."
    expect this_week(manager).size == 1
  })
}

test "a shift lasts what its times say, give or take a change of the clocks" {
  place = each(Place.all)
  (calendar, change) = (Calendar(place.zone), (place.after - place.before).abs())
  for days in -1..=1 {
    date = days_after(calendar.date_of(change_of(place)), days)
    for from in 0..48 {
      for halves in 1..=48 {
        start = at("00:00").plus(30m * from)
        typed = ShiftDetails {
          title: "Desk",
          engineer_id: "ann",
          date,
          start,
          end: start.plus(30m * halves),
        }

        expect (to_shift(typed, calendar).span.length() - 30 * halves).abs() <= change
      }
    }
  }
}

test "a day-long shift isn't cut to an hour when the clocks go back" with scenarios {
  play(() => {
    (manager, ann) = (signed_in("admin"), invited("ann"))
    set_policy(manager, Policy { zone: "Europe/London" })
    manager.send(Server.shifts.add(shift_for(ann.id, "01:00", "01:00", date: "2027-10-31")))
    sunday = copy manager.send(Server.rota.week(on("2027-10-31"))).days[6]
    expect sunday.shifts.map(listed => listed.shift.span.length()) == [25 * 60]
  })
}

test "editing a shift can't hand it to an engineer who is resting" with scenarios {
  play(() => {
    (manager, ann, bo) = (signed_in("admin"), invited("ann"), invited("bo"))
    manager.send(Server.shifts.add(shift_for(ann.id, "10:00", "12:00")))
    bo.send(Server.log.add(paged("03:00", "03:10")))
    listed = copy this_week(manager)[0]
    expect change_shift(manager, listed, shift_for(bo.id, "10:00", "12:00")) fails e
      and e.message == "bo is in protected rest during this shift."
    change_shift(manager, listed, shift_for(bo.id, "11:10", "12:00"))

    expect manager.send(Server.shifts.delete(Seen.of(listed.shift))) fails e
      and e.code == "changed_elsewhere"
  })
}

test "editing a shift can't hand it to someone whose interruption was never ended" with scenarios {
  play(() => {
    (manager, ann, di) = (signed_in("admin"), invited("Ann"), invited("Di"))
    di.send(Server.pager.begin())
    manager.send(Server.shifts.add(shift_for(ann.id, "19:00", "21:00", date: "2027-03-02")))
    wait(33h)
    (listed, dis) =
      (copy this_week(manager)[0], shift_for(di.id, "19:00", "21:00", date: "2027-03-02"))
    expect change_shift(manager, listed, dis) fails e
      and e.message.starts_with("Di has an interruption that was never ended")

    entry = copy entries(di)[0]
    _ = di.send(Server.log.update(entry.id, Edit.of(entry.details, paged("09:00", "09:30"))))
    change_shift(manager, listed, dis)
    expect this_week(manager)[0].shift.engineer.name == "Di"
  })
}

test "an engineer can't add, edit or delete a shift, even their own" with scenarios {
  play(() => {
    ann = invited("ann")
    signed_in("admin").send(Server.shifts.add(shift_for(ann.id, "10:00", "12:00")))
    (listed, later) = (copy this_week(ann)[0], shift_for(ann.id, "13:00", "14:00"))
    expect ann.send(Server.shifts.add(later)) fails e and e.kind is :forbidden
    expect change_shift(ann, listed, later) fails e and e.kind is :forbidden
    expect ann.send(Server.shifts.delete(Seen.of(listed.shift))) fails e and e.kind is :forbidden
  })
}

test "a manager fills the week, edits a shift and deletes one" with scenarios, test_tabs {
  play(() => {
    (ann, tab) = (invited("Ann"), signed_in("admin").open_tab("/shifts"))
    tab.click("Add a shift on Thu, Mar 4")
    tab.type("Shift name", "Desk")
    tab.type("Engineer", ann.id)
    tab.type("Repeat", "for_seven_days")
    tab.click("Add shift")
    expect tab.count(css(".shift")) == 4

    choose_from_menu(tab, "Ann's Desk on Fri, Mar 5", "Edit")
    tab.type("End", "17:30")
    tab.click("Save")
    choose_from_menu(tab, "Ann's Desk on Sat, Mar 6", "Delete")
    tab.click(css("dialog button", text: "Delete"))

    anns_tab = ann.open_tab("/shifts")
    expect anns_tab.texts(css(".week section"))[2..6] == [
      "Wed, Mar 3 No shifts",
      "Thu, Mar 4 Desk 9:00 AM – 1:00 PM Ann",
      "Fri, Mar 5 Desk 9:00 AM – 5:30 PM Ann",
      "Sat, Mar 6 No shifts",
    ]
    expect anns_tab.count(css("main button")) == 0
    anns_tab.click("Next week")
    expect anns_tab.count(css(".shift")) == 3
  })
}

test "a shift that ends when it starts lasts 24 hours, and is listed under its first day"
    with scenarios, test_tabs {
  play(() => {
    Team { manager, bo, .. } = monday()
    tab = manager.open_tab("/shifts")
    tab.click("Add a shift on Thu, Mar 4")
    expect (tab.value("Start"), tab.value("End")) == ("09:00", "13:00")
    for (end, is_next_day) in [("09:01", false), ("09:00", true)] {
      tab.type("End", end)
      expect tab.is_visible("It ends on the next day.") == is_next_day
    }

    tab.type("Shift name", "Desk")
    tab.type("Engineer", bo.id)
    tab.click("Add shift")
    expect this_week(manager)[2].shift.span.length() == 24 * 60
    expect tab.texts(css(".week section"))[3..5]
      == ["Thu, Mar 4 Desk 9:00 AM – 9:00 AM Bo Add", "Fri, Mar 5 Add"]
  })
}
