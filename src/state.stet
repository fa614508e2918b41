// What the server saves, and the list of rules that every change has to follow. rules.stet says
// exactly what each of them asks.
import server/members
import server/private_rows { Private }
import server/saved_state
import server/store
import ../share/spans { Minute, Span, minute_of, minutes_in_day }
import ./bookings
import ./log_facts
import ./policy { Policy }
import ./roles { Role }
import ./rules
import ./runs { Run, are_in_order, fit }
import ./team { Standing }

// A form shows the message that follows each `where`.
pub type UserName = Text
  where not it.is_blank() and it.char_count() <= 100, "Enter a name of up to 100 characters."

pub type Note = Text where it.char_count() <= 200, "Keep the note to 200 characters."

// No interruption or shift is this long, so a search by start time can stop that far back.
pub const longest_span = 2 * minutes_in_day

// It has no end while the engineer is still working on it.
pub data Interruption { start: Minute, end: Minute?, note: Note }
  where end is none or start < (end else start) <= start + longest_span

// One that's still going counts until now. In case it has been forgotten, that stops after a day.
pub fn Interruption.span(self, now: Minute) -> Span {
  Span { start: @start, end: @end else now.clamp(@start + 1, @start + minutes_in_day) }
}

pub data InterruptionIndexes { start: store.Index<(Text, Minute)>, ongoing: store.Index<Text> }

pub InterruptionIndexes is store.Indexes<Text, Private<Interruption>> {
  fn add_keys(edit self, _id: Text, row: Private<Interruption>) {
    claim @start.has((row.owner, entry_in(row).start))
    claim every id: Text {
      @ongoing.has(id)
        == ((old @ongoing).has(id) or (id == row.owner and entry_in(row).end is none))
    }

    @start.add((row.owner, row.read_for_index(@start).start))
    if row.read_for_index(@ongoing).end is none { @ongoing.add_unique(row.owner) }
  }
}

// Every engineer's interruptions, by id. They tell when someone was awake, so they're private.
pub type Logs = store.Table<Text, Private<Interruption>, store.InMemory, InterruptionIndexes>

// The rows of an engineer's log that start at `since` or later, with their ids, oldest first.
pub fn log_rows(
  logs: Logs,
  engineer_id: Str,
  since: Minute,
) -> List<(Text, Private<Interruption>)> {
  claim log_facts.are_rows_since(result, logs, engineer_id, since)

  rows = logs.all_by(it => it.start).from((engineer_id, since)).through(engineer_id).to_list()

  // Each of those rows is in the index, under a key that the walk covers.
  prove every id: Text {
    if logs.row(id) is some(row) and row.owner == engineer_id and entry_in(row).start >= since {
      logs.rows_with(it => it.start, (engineer_id, entry_in(row).start)).has(id)
        and any i in 0..rows.size { rows[i].0 == id }
    }
  }

  rows
}

pub type ShiftTitle = Text
  where not it.is_blank() and it.char_count() <= 60, "Name the shift, in up to 60 characters."

// A shift stays its engineer's while colleagues cover `parts` of it. Its `stints` are the minutes
// that earlier engineers had worked when they handed it on. Those aren't cover, and book nobody.
pub data Shift {
  title: ShiftTitle,
  engineer_id: Text,
  span: Span,
  parts: List<Run> = [],
  stints: List<Run> = [],
}
  where are_in_order(parts)
    and fit(parts, span, engineer_id)
    and span.end <= span.start + longest_span
    and are_in_order(stints)
    and fit(stints, span, engineer_id)

pub Shift is store.Row {
  version = 2

  fn upgrade(take saved: ShiftV1) -> Shift {
    var whole = List<Run>()
    if saved.cover_id is some(worker_id) { whole.push(Run { worker_id, span: saved.span }) }
    Shift { title: saved.title, engineer_id: saved.engineer_id, span: saved.span, parts: whole }
  }
}

// A shift as it was saved when cover had to take all of it.
data ShiftV1 { title: ShiftTitle, engineer_id: Text, span: Span, cover_id: Text? = none }
  where cover_id != engineer_id and span.end <= span.start + longest_span

pub ShiftV1 is store.Row

pub data ShiftIndexes { start: store.Index<Minute> }

pub ShiftIndexes is store.Indexes<Text, Shift> {
  fn add_keys(edit self, _id: Text, shift: Shift) { @start.add(shift.span.start) }
}

pub type Shifts = store.Table<Text, Shift, store.InMemory, ShiftIndexes>  // by id

pub type State {
  // By user id. Show these to others, and not email addresses.
  pub names: store.Table<Text, UserName> = store.Table(),
  pub standings: store.Table<Text, Standing> = store.Table(),  // by user id
  pub logs: Logs = store.Table(),
  pub shifts: Shifts = store.Table(),
  pub policy: Policy = Policy {},
}

pub State is store.Tables

pub const database = saved_state.Database<State>.new()

// Users sign in with an email address that they've shown is theirs. Their session is in a cookie.
pub const store_options: saved_state.Options = saved_state.Options {
  members: members.Options {
    token_transport: :cookie,
    names: :confirmed_emails,
    top_role: Role.admin.rank(),  // So that an admin who leaves can be removed by another.
  },
}

pub State is saved_state.Stored {
  keeps_members = true
  keeps_jobs = true
  staff_role = Role.manager.rank()  // The lowest rank for an export that takes `Staff`.

  // This runs after every change. If a rule is broken, nothing is saved. One that has a
  // `proved require` is also proved for every route, and that line only works in this function.
  fn rules(before: State, after: State, edit tx: saved_state.Tx) {
    // A new table won't compile until it's listed here, so that it isn't left with no rules.
    State { names: _, standings: _, logs: _, shifts: _, policy: _ } = after
    now = minute_of(tx.now)

    // ## People
    own_names = rules.own_names(before, after, tx)
    tx.guard_rule("only a manager can set someone else's name", own_names)

    true_standings = rules.true_standings(before, after, tx)
    tx.guard_rule("someone's standing follows their account", true_standings)

    // ## Logs
    own_logs = rules.own_logs(before, after, tx)
    kept_own_logs = tx.keeps_rule("engineers change only their own logs", own_logs)
    proved require kept_own_logs

    no_future_work = rules.no_future_work(before, after, now)
    kept_no_future_work = tx.keeps_rule("nobody logs work that hasn't happened", no_future_work)
    proved require kept_no_future_work

    // ## The rest rule
    managed_policy = rules.managed_policy(before, after, tx)
    kept_managed_policy = tx.keeps_rule("only a manager can change the rest rule", managed_policy)
    proved require kept_managed_policy

    possible_policy = rules.possible_policy(before, after)
    tx.guard_rule("the rest rule can be met", possible_policy)

    whole_rests = rules.whole_rests(before, after, now)
    kept_whole_rests =
      tx.keeps_rule("a change to the rest rule cuts nobody's rest short", whole_rests)
    proved require kept_whole_rests

    // ## Shifts
    managed_shifts = rules.managed_shifts(before, after, tx)
    kept_managed_shifts = tx.keeps_rule("only a manager can change shifts", managed_shifts)
    proved require kept_managed_shifts

    past_workers = rules.past_workers(before, after, now)
    kept_past_workers =
      tx.keeps_rule("a minute that has passed stays with whoever worked it", past_workers)
    proved require kept_past_workers

    // ## Shifts: their cover
    rested_cover = rules.rested_cover(before, after, now)
    kept_rested_cover = tx.keeps_rule("a resting engineer is never assigned as cover", rested_cover)
    proved require kept_rested_cover

    known_cover = rules.known_cover(before, after, now)
    kept_known_cover =
      tx.keeps_rule("nobody whose rest isn't known is assigned as cover", known_cover)
    proved require kept_known_cover

    lasting_cover = rules.lasting_cover(before, after)
    kept_lasting_cover =
      tx.keeps_rule("new times take no cover that's still in the shift", lasting_cover)
    proved require kept_lasting_cover

    // ## Shifts: handovers
    rested_handovers = rules.rested_handovers(before, after, now)
    kept_rested_handovers =
      tx.keeps_rule("a shift isn't handed to someone who is resting during it", rested_handovers)
    proved require kept_rested_handovers

    known_handovers = rules.known_handovers(before, after, now)
    kept_known_handovers =
      tx.keeps_rule("a shift isn't handed to someone whose rest isn't known", known_handovers)
    proved require kept_known_handovers
  }

  // This runs after every change too, and on all the rows when a new release starts.
  fn invariants(before: State, after: State, edit checks: saved_state.Checks) {
    single_bookings = after.shifts.all_changes(before.shifts, (id, was, changed) => {
      not (changed is some(shift) and bookings.makes_double_booking(after.shifts, id, was, shift))
    })

    kept_single_bookings =
      checks.keeps_rule("nobody is booked for two shifts at once", single_bookings)
    proved require kept_single_bookings

    // A start goes from no rows to all of them.
    is_start = before.shifts.size() == 0
    starts_apart = not is_start or bookings.has_no_double_booking(after.shifts)
    prove if is_start and starts_apart { bookings.are_apart(after.shifts) }
    checks.guard_rule("no saved shift books someone twice", starts_apart)
    prove if checks.have_passed() { starts_apart }
    proved require if bookings.are_apart(before.shifts) and checks.have_passed() {
      bookings.are_apart(after.shifts)
    }
  }
}

pub proof fn new_shifts_are_apart() { claim bookings.are_apart(State {}.shifts) }

// This lets a claim look inside a row. Code can't call it.
pub spec fn entry_in(row: Private<Interruption>) -> Interruption {
  row.read(private_rows.read_as(row.owner)) else Interruption { start: 0, end: none, note: "" }
}

// The minute that's under way counts as having happened.
pub fn has_happened(row: Private<Interruption>, now: Minute) -> Bool {
  claim result == (entry_in(row).start <= now and (entry_in(row).end else now) <= now + 1)

  row.read(private_rows.read_as(row.owner)) is some(entry) and entry.span(now).end <= now + 1
}
