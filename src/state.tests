// These tests break each rule in `State.rules` on purpose. The mutations never do, so nothing else
// would notice if a rule were weakened or removed.
import ./samples { part_of }

fn entry_of(owner: Str) -> Private<Interruption> {
  Private(owner, Interruption { start: 120, end: 150, note: "" })
}

fn shift_of(engineer_id: Str, start: Minute, cover_id: Text? = none) -> Shift {
  span = Span { start, end: start + 60 }
  whole: List<Part> = if cover_id is some(worker_id) { [Part { worker_id, span }] } else { [] }
  Shift { title: "Desk", engineer_id, span, parts: whole }
}

// Returns whether the rules let `user_id` make this edit, starting from a State in which Ann has
// logged an interruption until 02:30, Bo has a shift at 10:00, and Di has one at 20:00 that Ed
// covers. The time is 09:00.
fn is_allowed(user_id: Str, role: Int = 0, make_edit: fn(edit State)) -> Bool {
  var before = State {}
  before.logs.insert("1", entry_of("ann"))
  before.shifts.insert("1", shift_of("bo", 600))
  before.shifts.insert("evening", shift_of("di", 1_200, cover_id: "ed"))
  var after = copy before, tx = saved_state.fake_tx(user_id, Moment.epoch() + 9h, role)
  make_edit(edit after)
  saved_state.run_rules(before, after, edit tx)
  tx.broken_rule is none
}

test "only a manager can set someone else's name" {
  expect is_allowed("ann", current => current.names.put("ann", "Ann"))
  expect not is_allowed("bo", current => current.names.put("ann", "Ann"))
  expect is_allowed("bo", Role.manager.rank(), current => current.names.put("ann", "Ann"))
}

test "someone's standing follows their account" {
  expect is_allowed("mo", Role.admin.rank(), current => current.standings.put("nobody", :left))
  expect not is_allowed(
    "mo",
    Role.admin.rank(),
    current => current.standings.put("nobody", :active),
  )
}

test "engineers change only their own logs" {
  expect is_allowed("ann", current => current.logs.put("2", entry_of("ann")))
  expect is_allowed("ann", current => current.logs.remove("1"))

  rank = each(Role.all).rank()
  expect not is_allowed("bo", rank, current => current.logs.put("2", entry_of("ann")))
  expect not is_allowed("bo", rank, current => current.logs.put("1", entry_of("bo")))
  expect not is_allowed("bo", rank, current => current.logs.remove("1"))
}

test "nobody logs work that hasn't happened" {
  (start, end, has_begun) = each<(Minute, Minute?, Bool)>(
    (500, some(541), true),
    (540, none, true),
    (500, some(542), false),
    (541, none, false),
  )
  entry = Private("ann", Interruption { start, end, note: "" })
  expect is_allowed("ann", current => current.logs.put(each("1", "2"), entry)) == has_begun
}

test "only a manager can change the rest rule, and only to one that can be met" {
  manager = Role.manager.rank()
  expect is_allowed("mo", manager, current => { current.policy.rest_hours = 9 })
  expect not is_allowed("ann", current => { current.policy.rest_hours = 9 })
  expect not is_allowed("mo", manager, current => { current.policy.rest_hours = 11 })
}

test "a change to the rest rule cuts nobody's rest short" {
  manager = each(Role.manager, Role.admin).rank()
  expect not is_allowed("mo", manager, current => { current.policy.rest_hours = each(3, 7.9) })
  expect not is_allowed("mo", manager, current => { current.policy.night_starts.hour = 18 })
  expect not is_allowed("mo", manager, current => { current.policy.zone = "Asia/Tokyo" })

  // Ann's night then has seven quiet hours before her page, so her rest is as it was.
  expect is_allowed("mo", manager, current => { current.policy.night_starts.hour = 19 })
}

test "only a manager can change shifts" {
  expect is_allowed("mo", Role.manager.rank(), current => current.shifts.remove("1"))
  expect not is_allowed("bo", current => current.shifts.remove("1"))
  expect not is_allowed("bo", current => current.shifts.put(each("1", "2"), shift_of("bo", 900)))
}

test "nobody is booked for two shifts at once" {
  manager = Role.manager.rank()
  expect is_allowed(
    "mo",
    manager,
    current => current.shifts.put("2", shift_of("bo", each(540, 660))),
  )
  expect not is_allowed(
    "mo",
    manager,
    current => current.shifts.put("2", shift_of("bo", each(541, 659))),
  )
  expect not is_allowed(
    "mo",
    manager,
    current => current.shifts.put("2", shift_of("cy", 600, cover_id: "bo")),
  )
}

test "no edit to a shift books someone twice" {
  (id, edited) = each(
    ("1", shift_of("di", 1_200)),
    ("1", shift_of("ed", 1_259)),
    ("1", shift_of("bo", 1_141, cover_id: "ed")),
    ("evening", shift_of("bo", 600, cover_id: "ed")),
    ("evening", shift_of("di", 600, cover_id: "bo")),
  )

  expect not is_allowed("mo", Role.manager.rank(), current => current.shifts.put(id, edited))
  expect is_allowed(
    "mo",
    Role.manager.rank(),
    current => current.shifts.put("1", shift_of(each("di", "ed"), each(1_140, 1_260))),
  )
}

test "a colleague is booked only for their parts, and an engineer for all of their shift" {
  // Bo's own shift is from 600 to 660.
  (start, part, is_kept) = each(
    (570, part_of("bo", 570, 600), true),
    (570, part_of("bo", 570, 601), false),
    (630, part_of("bo", 660, 690), true),
    (630, part_of("bo", 659, 690), false),
  )
  (manager, shift) = (Role.manager.rank(), Shift { ..shift_of("cy", start), parts: [part] })
  expect is_allowed("mo", manager, current => current.shifts.put("2", shift)) == is_kept
  expect not is_allowed("mo", manager, current => current.shifts.put("2", shift_of("di", 1_200)))
}

test "someone who is resting, or whose rest isn't known, can lose minutes but not gain one" {
  (left, is_kept) = each<(List<Part>, Bool)>(
    ([part_of("ann", 610, 620), part_of("cy", 620, 630), part_of("ann", 630, 650)], true),
    ([part_of("ann", 609, 650)], false),
    ([part_of("ann", 610, 651)], false),
    ([part_of("ann", 610, 620), part_of("ann", 655, 660)], false),
  )
  unended = Private("ann", Interruption { start: 540 - 33 * 60, end: none, note: "" })
  var before = State {}, tx = saved_state.fake_tx("mo", Moment.epoch() + 9h, Role.manager.rank())
  before.logs.insert("1", each(entry_of("ann"), unended))
  shift = Shift {
    ..shift_of("bo", 600),
    parts: [part_of("ann", 610, 650), part_of("cy", 650, 660)],
  }

  before.shifts.insert("1", shift)
  var after = copy before
  after.shifts.put("1", Shift { ..shift, parts: left })
  saved_state.run_rules(before, after, edit tx)
  expect (tx.broken_rule is none) == is_kept
}

test "new times take no cover that's still in the shift" {
  // Ed covers all of Di's shift, from 1,200 to 1,260.
  (engineer_id, left, is_kept) = each<(Str, List<Part>, Bool)>(
    ("di", [part_of("ed", 1_230, 1_260)], true),
    ("di", [part_of("ed", 1_230, 1_290)], true),
    ("di", [part_of("ed", 1_231, 1_290)], false),
    ("di", [part_of("ed", 1_230, 1_259)], false),
    ("di", [part_of("cy", 1_230, 1_260)], false),
    ("di", [], false),
    ("cy", [], true),
  )
  moved = Shift { ..shift_of(engineer_id, 1_230), parts: left }
  expect is_allowed("mo", Role.manager.rank(), current => current.shifts.put("evening", moved))
    == is_kept
}

test "a minute that has passed stays with whoever worked it" {
  // It's minute 540, and Cy has covered the first 10 minutes of Bo's shift.
  shift = Shift { ..shift_of("bo", 510), parts: [part_of("cy", 510, 520)] }
  (changed, is_kept) = each(
    (Shift { ..shift, parts: shift.parts + [part_of("di", 540, 550)] }, true),
    (Shift { ..shift, parts: shift.parts + [part_of("di", 539, 550)] }, false),
    (Shift { ..shift, parts: [part_of("cy", 511, 520)] }, false),
    (Shift { ..shift, engineer_id: "di" }, false),
    (shift_of("di", 539), false),
    (shift_of("di", 540), true),
  )
  var before = State {}, tx = saved_state.fake_tx("mo", Moment.epoch() + 9h, Role.manager.rank())
  before.shifts.insert("1", shift)
  var after = copy before
  after.shifts.put("1", changed)
  saved_state.run_rules(before, after, edit tx)
  expect (tx.broken_rule is none) == is_kept
}

test "a resting engineer is never assigned as cover" {
  manager = each(Role.manager, Role.admin).rank()
  expect is_allowed(
    "mo",
    manager,
    current => current.shifts.put("1", shift_of("bo", 600, cover_id: "cy")),
  )
  expect not is_allowed(
    "mo",
    manager,
    current => current.shifts.put(each("1", "2"), shift_of("cy", 600, cover_id: "ann")),
  )
}

test "nobody whose rest isn't known is assigned as cover" {
  (age, end, is_known) = each<(Int, Minute?, Bool)>(
    (33 * 60, some(-1_000), true),
    (33 * 60, none, false),
    (400 * 24 * 60, none, false),
  )
  var before = State {}, tx = saved_state.fake_tx("mo", Moment.epoch() + 9h, Role.manager.rank())
  before.logs.insert("1", Private("di", Interruption { start: 540 - age, end, note: "" }))
  var after = copy before
  after.shifts.insert("1", shift_of("bo", 600, cover_id: "di"))
  saved_state.run_rules(before, after, edit tx)
  expect (tx.broken_rule is none) == is_known
}

test "a shift isn't handed to someone who is resting during it" {
  manager = each(Role.manager, Role.admin).rank()

  // Ann may return at 10:30, which is minute 630.
  expect not is_allowed(
    "mo",
    manager,
    current => current.shifts.put("1", shift_of("ann", each(481, 600, 629))),
  )
  expect is_allowed(
    "mo",
    manager,
    current => current.shifts.put("1", shift_of("ann", each(480, 630))),
  )
  expect is_allowed("mo", manager, current => current.shifts.put("1", shift_of("cy", 600)))

  // A new shift may be hers, and then needs cover.
  expect is_allowed("mo", manager, current => current.shifts.put("2", shift_of("ann", 600)))
}

test "a shift isn't handed to someone whose rest isn't known" {
  (id, end, is_kept) =
    each<(Str, Minute?, Bool)>(("1", none, false), ("1", some(-1_000), true), ("new", none, true))
  var before = State {}, tx = saved_state.fake_tx("mo", Moment.epoch() + 9h, Role.manager.rank())
  before.logs.insert("1", Private("di", Interruption { start: 540 - 33 * 60, end, note: "" }))
  before.shifts.insert("1", shift_of("bo", 600))
  var after = copy before
  after.shifts.put(id, shift_of("di", 600))
  saved_state.run_rules(before, after, edit tx)
  expect (tx.broken_rule is none) == is_kept
}

test "cover that an earlier release saved becomes one part, as long as its shift" {
  saved = ShiftV1 { title: "Desk", engineer_id: "bo", span: Span { start: 600, end: 660 } }
  expect Shift.upgrade(saved) == shift_of("bo", 600)
  expect Shift.upgrade(ShiftV1 { ..saved, cover_id: "cy" })
    == Shift { ..shift_of("bo", 600), parts: [part_of("cy", 600, 660)] }
}
