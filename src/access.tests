import calls { Edit }
import server/access_test { Customer }
import server/request_search
import server/scenarios { anonymous, checkpoint }
import server/two_worlds
import ./log { Details }
import ./main { play }
import ./pager
import ./people
import ./policy { Policy }
import ./reset
import ./samples { paged, shift_for }
import ./scenes {
  Person, Team, change_shift, entries, give, invited, mailed_code, monday, pending, removing,
  set_policy, signed_in, this_week,
}
import ./shifts
import ./state { Note }

// This fails if an engineer can see or change what's another's, or use what's only for managers. It
// finds each export by itself.
test "each route keeps users apart" with scenarios {
  set_time_limit(5m)
  access_test.run(play, set_up_users, [
    :shared("/_calls/reset/*"),
    :shared_reply("/_calls/board/show"),
    :shared_reply("/_calls/rota/week"),
    :shared_reply("/_calls/rest_rule/current"),
  ])
}

// The board and the rota are shared, so the test above lets them send anything. This plays a scene
// twice, with two different nights that earn the same rest, and fails if any route then sends an
// outsider something different.
test "a teammate learns nothing from a log but the return time" with scenarios {
  set_time_limit(5m)
  two_worlds.run(play, worlds => {
    Team { ann, bo, .. } = monday()
    anns_entry = copy entries(ann)[0]
    _ = worlds.secretly_either(
      owner: ann.client,
      outsiders: [bo.client, anonymous()],
      () => ann.client.post_call(Server.log.add(paged("00:10", "02:50", note: "Disk full"))),
      () => ann.client.post_call(Server.log.add(paged("01:00", "01:05", note: "False alarm"))),
    )

    editing = Server.log.update(anns_entry.id, Edit.of(anns_entry.details, paged("03:00", "03:11")))
    expect bo.send(editing) fails e and e.kind is :not_found
  })
}

test "a teammate can't tell that someone who has had their rest is on an incident" with scenarios {
  set_time_limit(5m)
  two_worlds.run(play, worlds => {
    Team { ann, bo, .. } = monday()
    _ = worlds.secretly(
      owner: bo.client,
      outsiders: [ann.client, anonymous()],
      () => bo.client.post_call(Server.pager.begin()),
    )

    change_own_log(ann)
  })
}

// two_worlds can't make up an edit, or the end of a page, by itself.
fn change_own_log(engineer: Person) {
  engineer.send(Server.log.add(paged("01:00", "01:10")))
  entry = copy entries(engineer)[0]
  _ = engineer.send(Server.log.update(entry.id, Edit.of(entry.details, paged("01:00", "01:20"))))
  engineer.send(Server.pager.begin())
  engineer.send(Server.pager.finish(engineer.send(Server.pager.status()).ongoing?.id else never))
}

test "only a manager can tell what a member's email address is" with scenarios {
  set_time_limit(5m)
  two_worlds.run(play, worlds => {
    (admin, bo) = (signed_in("admin"), invited("bo"))

    // two_worlds can't make up a shift that has parts.
    admin.send(Server.shifts.add(shift_for(invited("cy").id, "10:00", "12:00")))
    give(admin, bo, "10:00", "12:00")
    _ = worlds.secretly_either(
      owner: admin.client,
      outsiders: [bo.client, anonymous()],
      () => admin.client.post_call(Server.people.invite("Ann", "ann@example.com", :engineer)),
      () => admin.client.post_call(Server.people.invite("Ann", "amy@example.com", :engineer)),
    )

    change_own_log(bo)
  })
}

test "no request breaks a rule, or makes the server fail" (seed: request_search.Seed)
    with scenarios {
  set_time_limit(10m)
  request_search.run(play, seed, set_up_search)
}

// List what a lower role may use after `except`, so that a route that's added later is refused too.
const only_for_admins = """
  /_calls/people/* except /_calls/people/list /_calls/people/invite /_calls/people/withdraw
  /_calls/people/set_disabled
  """

// This is called for each of two users, on one server. If the test can't make an export work, it
// prints a line to add here, and a release waits for that.
fn set_up_users(name: Str) -> Customer {
  (user, signed_out, admin) = (invited(name), invited("old-{name}"), signed_in("admin"))
  expect signed_out.client.post("/_calls/sign_out", "").status() == 204
  (clerk, leaver) = (invited("clerk-{name}", :manager), invited("left-{name}", :manager))
  user.send(Server.log.add(paged("02:00", "02:30", note: "{name}'s disk")))
  (entry, longer) = (copy entries(user)[0], paged("02:00", "02:40", note: "{name}'s pager"))
  _ = user.send(Server.log.update(entry.id, Edit.of(entry.details, longer)))
  user.send(Server.pager.begin())
  admin.send(Server.shifts.add(shift_for(user.id, "10:00", "12:00"), :to_friday))
  own_shift = this_week(admin).find_where(listed => listed.shift.engineer.name == name) else never
  give(admin, invited("cover-{name}"), "10:00", "12:00", position: own_shift)

  // The user is resting, so the hours can only go up. Each zone moves the shifts.
  for zone in ["Atlantic/Azores", "UTC"] { set_policy(admin, Policy { rest_hours: 8.5, zone }) }
  Customer {
    people: [user.client],
    staff: [admin.client, clerk.client],  // They may see every user's data.
    staff_only: [
      "/_calls/people/*", "/_calls/shifts/*", "/_calls/trends/*", "/_calls/cover/*",
      "/_calls/rest_rule/to_confirm", "/_calls/rest_rule/update",
      "/_calls/rest_rule/zones_matching",
    ],
    refused: [(signed_out.client, "/_calls/account/me"), (clerk.client, only_for_admins)],
    leavers: [(leaver.client, admin.client.new_call(Server.people.set_disabled(leaver.id, true)))],
  }
}

// The search replays these calls with other people and values, so they have to leave it something
// to do: shifts with no cover, a colleague who is rested, and one who was cover and is now resting.
// Each edit is undone, since a replay of it has to find what it began from.
fn set_up_search(name: Str) -> Customer {
  (customer, admin) = (set_up_users(name), signed_in("admin"))
  (owner, rested, tired) =
    (invited("owner-{name}"), invited("rested-{name}"), invited("tired-{name}"))
  admin.send(Server.shifts.add(shift_for(owner.id, "10:00", "12:00"), :for_four_weeks))
  position = this_week(admin).find_where(listed => listed.shift.engineer.id == owner.id) else never
  for colleague in [rested, copy tired] {
    give(admin, colleague, "10:00", "12:00", position: position)
    admin.send(removing(admin, position: position))
  }

  for id in [tired.id, owner.id] {
    change_shift(admin, this_week(admin)[position], shift_for(id, "10:00", "12:00"))
  }

  tired.send(Server.log.add(paged("03:00", "03:10")))
  for end in ["03:20", "03:10"] {
    entry = copy entries(tired)[0]
    _ = tired.send(Server.log.update(entry.id, Edit.of(entry.details, paged("03:00", end))))
  }

  leave_unused_link(admin, tired, name)
  Customer { ..customer, people: customer.people + [tired.client] }
}

// The search can't read mail, and only replays a code that it can find in a reply. So `holder` puts
// a link's code in a note, uses it from there, and then replaces it with one that still works.
fn leave_unused_link(admin: Person, holder: Person, name: Str) {
  since = checkpoint()
  for invitee in ["late-{name}", "pending-{name}"] { _ = pending(admin, invitee) }
  set_note(holder, mailed_code("late-{name}", since))
  holder.send(Server.reset.set_password(entries(holder)[0].details.note, "a-password"))
  set_note(holder, mailed_code("pending-{name}", since))
}

fn set_note(engineer: Person, note: Note) {
  entry = copy entries(engineer)[0]
  noted = Details { ..entry.details, note }
  _ = engineer.send(Server.log.update(entry.id, Edit.of(entry.details, noted)))
}
