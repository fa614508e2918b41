// These tests break each rule in `State.rules` on purpose. The mutations never do, so nothing else
// would notice if a rule were weakened or removed.
import ./samples { run_of }

fn entry_of(owner: Str) -> Private<Interruption> {
  Private(owner, Interruption { start: 120, end: 150, note: "" })
}

fn shift_of(engineer_id: Str, start: Minute, cover_id: Text? = none) -> Shift {
  span = Span { start, end: start + 60 }
  whole: List<Run> = if cover_id is some(worker_id) { [Run { worker_id, span }] } else { [] }
  Shift { title: "Desk", engineer_id, span, parts: whole }
}

// Ann has logged an interruption until 02:30, Bo has a shift at 10:00, and Di has one at 20:00 that
// Ed covers.
fn usual_state() -> State {
  var usual = State {}
  usual.logs.insert("1", entry_of("ann"))
  usual.shifts.insert("1", shift_of("bo", 600))
  usual.shifts.insert("evening", shift_of("di", 1_200, cover_id: "ed"))
  usual
}

// A State with no more than one entry and one shift, each under the id "1".
fn state_with(entry: Private<Interruption>? = none, shift: Shift? = none) -> State {
  var made = State {}
  if entry is some(row) { made.logs.insert("1", row) }
  if shift is some(row) { made.shifts.insert("1", row) }
  made
}

// Returns whether the rules let `user_id` make this edit at 09:00, which is minute 540.
fn is_allowed(
  user_id: Str,
  role: Int = 0,
  before: State = usual_state(),
  make_edit: fn(edit State),
) -> Bool {
  var after = copy before, tx = saved_state.fake_tx(user_id, Moment.epoch() + 9h, role)
  make_edit(edit after)
  saved_state.run_rules(before, after, edit tx)
  tx.broken_rule is none
}

// Returns whether they let a manager save this shift.
fn may_save(id: Str, shift: Shift, before: State = usual_state(), role: Role = :manager) -> Bool {
  is_allowed("mo", role.rank(), before, current => current.shifts.put(id, shift))
}

// ## People

test "only a manager can set someone else's name" {
  expect is_allowed("ann", current => current.names.put("ann", "Ann"))
  expect not is_allowed("bo", current => current.names.put("ann", "Ann"))
  expect is_allowed("bo", Role.manager.rank(), current => current.names.put("ann", "Ann"))
}

test "someone's standing follows their account" {
  expect is_allowed("mo", Role.admin.rank(), current => current.standings.put("nobody", :left))
  expect not is_allowed(
    "mo",
    Role.admin.rank(),
    current => current.standings.put("nobody", :active),
  )
}

// ## Logs

test "engineers change only their own logs" {
  expect is_allowed("ann", current => current.logs.put("2", entry_of("ann")))
  expect is_allowed("ann", current => current.logs.remove("1"))

  rank = each(Role.all).rank()
  expect not is_allowed("bo", rank, current => current.logs.put("2", entry_of("ann")))
  expect not is_allowed("bo", rank, current => current.logs.put("1", entry_of("bo")))
  expect not is_allowed("bo", rank, current => current.logs.remove("1"))
}

test "nobody logs work that hasn't happened" {
  (start, end, has_begun) = each<(Minute, Minute?, Bool)>(
    (500, some(541), true),
    (540, none, true),
    (500, some(542), false),
    (541, none, false),
  )
  entry = Private("ann", Interruption { start, end, note: "" })
  expect is_allowed("ann", current => current.logs.put(each("1", "2"), entry)) == has_begun
}

// ## The rest rule

test "only a manager can change the rest rule, and only to one that can be met" {
  manager = Role.manager.rank()
  expect is_allowed("mo", manager, current => { current.policy.rest_hours = 9 })
  expect not is_allowed("ann", current => { current.policy.rest_hours = 9 })
  expect not is_allowed("mo", manager, current => { current.policy.rest_hours = 11 })
}

test "a change to the rest rule cuts nobody's rest short" {
  manager = each(Role.manager, Role.admin).rank()
  expect not is_allowed("mo", manager, current => { current.policy.rest_hours = each(3, 7.9) })
  expect not is_allowed("mo", manager, current => { current.policy.night_starts.hour = 18 })
  expect not is_allowed("mo", manager, current => { current.policy.zone = "Asia/Tokyo" })

  // Ann's night then has seven quiet hours before her page, so her rest is as it was.
  expect is_allowed("mo", manager, current => { current.policy.night_starts.hour = 19 })
}

// ## Shifts

test "only a manager can change shifts" {
  expect is_allowed("mo", Role.manager.rank(), current => current.shifts.remove("1"))
  expect not is_allowed("bo", current => current.shifts.remove("1"))
  expect not is_allowed("bo", current => current.shifts.put(each("1", "2"), shift_of("bo", 900)))
}

test "a minute that has passed stays with whoever worked it" {
  // It's minute 540, and Cy has covered the first 10 minutes of Bo's shift.
  shift = Shift { ..shift_of("bo", 510), parts: [run_of("cy", 510, 520)] }
  (changed, is_kept) = each(
    (Shift { ..shift, parts: shift.parts + [run_of("di", 540, 550)] }, true),
    (Shift { ..shift, parts: shift.parts + [run_of("di", 539, 550)] }, false),
    (Shift { ..shift, parts: [run_of("cy", 511, 520)] }, false),
    (Shift { ..shift, engineer_id: "di" }, false),
    (shift_of("di", 539), false),
    (shift_of("di", 540), true),
  )
  before = state_with(shift: shift)
  expect may_save("1", changed, before) == is_kept
}

// ## Shifts: their cover

test "a resting engineer is never assigned as cover" {
  role = each(Role.manager, Role.admin)
  expect may_save("1", shift_of("bo", 600, cover_id: "cy"), role: role)
  expect not may_save(each("1", "2"), shift_of("cy", 600, cover_id: "ann"), role: role)
}

test "nobody whose rest isn't known is assigned as cover" {
  (age, end, is_known) = each<(Int, Minute?, Bool)>(
    (33 * 60, some(-1_000), true),
    (33 * 60, none, false),
    (400 * 24 * 60, none, false),
  )
  before = state_with(Private("di", Interruption { start: 540 - age, end, note: "" }))
  expect may_save("1", shift_of("bo", 600, cover_id: "di"), before) == is_known
}

test "someone who is resting, or whose rest isn't known, can lose minutes but not gain one" {
  (left, is_kept) = each<(List<Run>, Bool)>(
    ([run_of("ann", 610, 620), run_of("cy", 620, 630), run_of("ann", 630, 650)], true),
    ([run_of("ann", 609, 650)], false),
    ([run_of("ann", 610, 651)], false),
    ([run_of("ann", 610, 620), run_of("ann", 655, 660)], false),
  )
  unended = Private("ann", Interruption { start: 540 - 33 * 60, end: none, note: "" })
  shift = Shift { ..shift_of("bo", 600), parts: [run_of("ann", 610, 650), run_of("cy", 650, 660)] }

  before = state_with(each(entry_of("ann"), unended), shift)
  expect may_save("1", Shift { ..shift, parts: left }, before) == is_kept
}

test "new times take no cover that's still in the shift" {
  // Ed covers all of Di's shift, from 1,200 to 1,260.
  (engineer_id, left, is_kept) = each<(Str, List<Run>, Bool)>(
    ("di", [run_of("ed", 1_230, 1_260)], true),
    ("di", [run_of("ed", 1_230, 1_290)], true),
    ("di", [run_of("ed", 1_231, 1_290)], false),
    ("di", [run_of("ed", 1_230, 1_259)], false),
    ("di", [run_of("cy", 1_230, 1_260)], false),
    ("di", [], false),
    ("cy", [], true),
  )
  moved = Shift { ..shift_of(engineer_id, 1_230), parts: left }
  expect may_save("evening", moved) == is_kept
}

// ## Shifts: handovers

test "a shift isn't handed to someone who is resting during it" {
  role = each(Role.manager, Role.admin)

  // Ann may return at 10:30, which is minute 630.
  expect not may_save("1", shift_of("ann", each(481, 600, 629)), role: role)
  expect may_save("1", shift_of("ann", each(480, 630)), role: role)
  expect may_save("1", shift_of("cy", 600), role: role)

  // A new shift may be hers, and then needs cover.
  expect may_save("2", shift_of("ann", 600), role: role)
}

test "a shift isn't handed to someone whose rest isn't known" {
  (id, end, is_kept) =
    each<(Str, Minute?, Bool)>(("1", none, false), ("1", some(-1_000), true), ("new", none, true))
  entry = Private("di", Interruption { start: 540 - 33 * 60, end, note: "" })
  before = state_with(entry, shift_of("bo", 600))
  expect may_save(id, shift_of("di", 600), before) == is_kept
}

// ## Double booking

test "nobody is booked for two shifts at once" {
  expect may_save("2", shift_of("bo", each(540, 660)))
  expect not may_save("2", shift_of("bo", each(541, 659)))
  expect not may_save("2", shift_of("cy", 600, cover_id: "bo"))
}

test "no edit to a shift books someone twice" {
  (id, edited) = each(
    ("1", shift_of("di", 1_200)),
    ("1", shift_of("ed", 1_259)),
    ("1", shift_of("bo", 1_141, cover_id: "ed")),
    ("evening", shift_of("bo", 600, cover_id: "ed")),
    ("evening", shift_of("di", 600, cover_id: "bo")),
  )

  expect not may_save(id, edited)
  expect may_save("1", shift_of(each("di", "ed"), each(1_140, 1_260)))
}

test "a colleague is booked only for their parts, and an engineer for all of their shift" {
  // Bo's own shift is from 600 to 660.
  (start, part, is_kept) = each(
    (570, run_of("bo", 570, 600), true),
    (570, run_of("bo", 570, 601), false),
    (630, run_of("bo", 660, 690), true),
    (630, run_of("bo", 659, 690), false),
  )
  shift = Shift { ..shift_of("cy", start), parts: [part] }
  expect may_save("2", shift) == is_kept
  expect not may_save("2", shift_of("di", 1_200))
}

// ## Older data

test "cover that an earlier release saved becomes one part, as long as its shift" {
  saved = ShiftV1 { title: "Desk", engineer_id: "bo", span: Span { start: 600, end: 660 } }
  expect Shift.upgrade(saved) == shift_of("bo", 600)
  expect Shift.upgrade(ShiftV1 { ..saved, cover_id: "cy" })
    == Shift { ..shift_of("bo", 600), parts: [run_of("cy", 600, 660)] }
}
