// The helpers that scenes share. A scene plays the real page against the real server, and starts
// on Monday 2027-03-01, just after 09:00 UTC. A helper that only one file needs stays in that file.
import calls { Edit, ExportCall, Seen }
import test_tabs { BrowserTab, role }
import server/scenarios {
  Checkpoint, TestClient, anonymous, as_user, becomes_true, checkpoint, last_as_reply, wait,
}
import ./account
import ./cover { PartTimes }
import ./log { Entry }
import ./people
import ./picker { Candidate }
import ./policy { Policy }
import ./reset
import ./rest_rule
import ./roles { Role }
import ./rota { ListedShift, ShiftDetails }
import ./samples { at, clock_text, paged, shift_for, times_text }
import ./shifts

// ## People

// Someone who is signed in.
pub data Person { client: TestClient, id: Text }

pub fn Person.send<T: Owned>(self, call: ExportCall<T>) -> T { @client.send(call) }
pub fn Person.open_tab(self, address: Str) -> BrowserTab { @client.open_tab(address) }

// "Ann Lee" is ann@example.com.
pub fn email_of(name: Str) -> Text { "{name.cut(' ').0.lower_ascii()}@example.com" }

// The settings in `play` add an admin, who is `signed_in("admin")`.
pub fn signed_in(name: Str) -> Person {
  client = new_session(name)
  Person { client, id: client.send(Server.account.me()).id }
}

fn new_session(name: Str) -> TestClient {
  signing_in = Server.account.sign_in(email_of(name), "a-password")
  as_user(email_of(name)).with_login(anonymous().post_call(signing_in))
}

// Someone whom the admin has invited, and who has accepted.
pub fn invited(name: Str, role: Role = :engineer) -> Person {
  since = checkpoint()
  id = invite(new_session("admin"), name, role)
  anonymous().send(Server.reset.set_password(mailed_code(name, since), "a-password"))
  Person { client: new_session(name), id }
}

// Invites someone who doesn't accept, and returns their account's id.
pub fn pending(staff: Person, name: Str, role: Role = :engineer) -> Text {
  invite(staff.client, name, role)
}

fn invite(staff: TestClient, name: Str, role: Role) -> Text {
  staff.send(Server.people.invite(name, email_of(name), role))
  everyone = staff.send(Server.people.list())
  copy (everyone.first_where(it => it.email == email_of(name)) else panic("not listed")).id
}

pub fn sign_in_by_form(tab: BrowserTab, name: Str, password: Str) {
  tab.type("Email", email_of(name))
  tab.type("Password", password)
  tab.click("Sign in")
}

// ## The team

pub data Team { manager: Person, ann: Person, bo: Person, cy: Person, di: Person }

// Ann was paged from 03:00 to 03:10, so she's resting until 11:10, and her Support desk from 10:00
// to 14:00 needs cover. Di has Release from 13:00 to 17:00. Bo, Cy and Di have logged nothing.
pub fn monday() -> Team {
  manager = signed_in("admin")
  (ann, bo, cy, di) = (invited("Ann"), invited("Bo"), invited("Cy"), invited("Di"))
  manager.send(Server.shifts.add(shift_for(ann.id, "10:00", "14:00")))
  manager.send(Server.shifts.add(shift_for(di.id, "13:00", "17:00", title: "Release")))
  ann.send(Server.log.add(paged("03:00", "03:10")))
  Team { manager, ann, bo, cy, di }
}

// Cy also has Night on Monday from 22:00 to 08:00, and Ann has Support desk on Tuesday from 10:00
// to 14:00. Those are at positions 2 and 3.
pub fn monday_with_night_shift() -> Team {
  team = monday()
  team.manager.send(Server.shifts.add(shift_for(team.cy.id, "22:00", "08:00", title: "Night")))
  team.manager.send(Server.shifts.add(shift_for(team.ann.id, "10:00", "14:00", date: "2027-03-02")))
  team
}

// ## Logs and the rest rule

pub fn entries(engineer: Person) -> List<Entry> {
  engineer.send(Server.log.week(engineer.id, none)).nights.flat_map(night => night.entries)
}

// This confirms whatever it's asked.
pub fn set_policy(manager: Person, policy: Policy) {
  change = Edit.of(manager.send(Server.rest_rule.current()), policy)
  moved = manager.send(Server.rest_rule.to_confirm(change)) catch _ { none }
  _ = manager.send(Server.rest_rule.update(change, moved))
}

// ## Shifts

// Earliest first. Other helpers find a shift by its `position` in this list.
pub fn this_week(person: Person) -> List<ListedShift> {
  person.send(Server.rota.week(none)).days.flat_map(day => day.shifts)
}

// The gaps in all of this week's shifts.
pub fn gaps(person: Person) -> List<Text> {
  this_week(person).flat_map(listed => listed.turns).filter_map(turn => {
    gap = try turn.gap
    match gap.reason {
      :resting(back) => "{times_text(gap.span)} {turn.worker.name} rests until {clock_text(back)}"
      :left => "{times_text(gap.span)} {turn.worker.name} has left"
    }
  })
}

pub fn change_shift(manager: Person, listed: ListedShift, details: ShiftDetails) {
  _ = manager.send(Server.shifts.update(listed.shift.id, Edit.of(listed.details, details)))
}

// ## Cover

// The call that a screen which is opened now would send.
pub fn giving(
  manager: Person,
  who: Person,
  from: Str,
  until: Str,
  position: Int = 0,
) -> ExportCall<()> {
  times = PartTimes { from: at(from), until: at(until) }
  Server.cover.assign(Seen.of(this_week(manager)[position].shift), who.id, times)
}

pub fn give(manager: Person, who: Person, from: Str, until: Str, position: Int = 0) {
  manager.send(giving(manager, who, from, until, position: position))
}

// The call that a screen which is opened now would send, to remove the part that a shift begins
// with.
pub fn removing(manager: Person, position: Int = 0) -> ExportCall<()> {
  shift = copy this_week(manager)[position].shift
  Server.cover.remove(Seen.of(shift), shift.span.start)
}

// Who the picker lists for all of a shift.
pub fn offered_for(manager: Person, position: Int) -> List<Candidate> {
  listed = copy this_week(manager)[position]
  times = PartTimes { from: listed.details.start, until: listed.details.end }
  manager.send(Server.cover.offer(listed.shift.id, times)).candidates
}

// The parts of all of this week's shifts.
pub fn parts(manager: Person) -> List<Text> {
  this_week(manager)
    .flat_map(listed => listed.shift.parts)
    .map(part => "{part.worker.name} {times_text(part.span)}")
}

// ## Mail

// Returns the code in the newest mail to them, which starts with a link that ends in it.
pub fn mailed_code(name: Str, since: Checkpoint) -> Text {
  to_them: Text = "MAIL {email_of(name)}"
  expect becomes_true(20s, () => not since.outgoing_calls(to_them).is_empty())
  line = copy last_as_reply(since.outgoing_calls(to_them)).body.lines()[0]
  Text(line.cut('#').1 else line)
}

// Each mail since then, as its reader's name and what it says.
pub fn all_mail(since: Checkpoint) -> List<Text> {
  wait(10s)
  ["Ann", "Bo", "Cy", "Di"].flat_map(name => {
    since.outgoing_calls("MAIL {email_of(name)}")
      .map(sent => "{name}: {sent.body.cut_text("\n\n").0}")
  })
}

// Gives one of this week's shifts this engineer and these times, and returns the mail that follows.
pub fn mail_from_edit(
  manager: Person,
  engineer: Person,
  start: Str,
  end: Str,
  date: Str = "2027-03-01",
  position: Int = 0,
) -> List<Text> {
  wait(10s)
  (since, listed) = (checkpoint(), copy this_week(manager)[position])
  details = shift_for(engineer.id, start, end, date: date, title: listed.details.title)
  change_shift(manager, listed, details)
  all_mail(since)
}

// What mail says of the shift that Ann has on `monday`.
pub const anns_shift = "Support desk for Ann on Mon, Mar 1, 10:00 to 14:00 (UTC)."
pub const covering_ann = "You're covering Support desk for Ann on Mon, Mar 1,"
pub const no_longer = "You're no longer covering {anns_shift}"

// ## The page

// A shift is known by its label, such as "Ann's Support desk on Mon, Mar 1".
pub fn choose_from_menu(tab: BrowserTab, shift: Str, item: Str) {
  tab.click("Options for {shift}")
  tab.click(role(:menuitem, item))
}

// Opens the week in a new tab, and then this shift's edit form.
pub fn open_edit_form(manager: Person, shift: Str) -> BrowserTab {
  tab = manager.open_tab("/shifts")
  choose_from_menu(tab, shift, "Edit")
  tab
}

// Opens the week in a new tab, and then the picker for a shift that needs cover.
pub fn open_picker(manager: Person, shift: Str = "Ann's Support desk on Mon, Mar 1") -> BrowserTab {
  tab = manager.open_tab("/shifts")
  tab.click("Assign cover for {shift}")
  tab
}
