// What each rule in `State.rules` asks of a change, in the order that they're listed there.
import server/saved_state { Tx }
import ../share/spans { Minute }
import ./bookings
import ./rest
import ./roles { Role }
import ./runs
import ./state { Shift, State, has_happened }
import ./team
import ./workers

// ## People

pub fn own_names(before: State, after: State, tx: Tx) -> Bool {
  is_by_manager(tx) or after.names.all_changes(before.names, (id, _, _) => id == tx.user_id)
}

pub fn true_standings(before: State, after: State, tx: Tx) -> Bool {
  after.standings.all_changes(before.standings, (id, _, standing) => {
    standing == team.account_standing(tx.members, id)
  })
}

// ## Logs

pub fn own_logs(before: State, after: State, tx: Tx) -> Bool {
  after.logs.all_old_rows(before.logs, row => row.owner == tx.user_id)
    and after.logs.all_new_values(before.logs, row => row.owner, owner => owner == tx.user_id)
}

pub fn no_future_work(before: State, after: State, now: Minute) -> Bool {
  after.logs.all_new_values(before.logs, row => row, row => has_happened(row, now))
}

// ## The rest rule

pub fn managed_policy(before: State, after: State, tx: Tx) -> Bool {
  is_by_manager(tx) or after.policy == before.policy
}

pub fn possible_policy(before: State, after: State) -> Bool {
  after.policy == before.policy or after.policy.problem() is none
}

pub fn whole_rests(before: State, after: State, now: Minute) -> Bool {
  after.policy == before.policy
    or rest.cut_short(before.policy, after.policy, after.logs, now).is_empty()
}

// ## Shifts

pub fn managed_shifts(before: State, after: State, tx: Tx) -> Bool {
  is_by_manager(tx) or after.shifts.all_changes(before.shifts, (_, _, _) => false)
}

pub fn past_workers(before: State, after: State, now: Minute) -> Bool {
  all_edits(before, after, (was, shift) => workers.keeps_the_past(was, shift, now))
}

// ## Shifts: their cover

pub fn rested_cover(before: State, after: State, now: Minute) -> Bool {
  all_who_gain_cover(before, after, id => {
    rest.resting_until(after.policy, after.logs, id, now) is none
  })
}

pub fn known_cover(before: State, after: State, now: Minute) -> Bool {
  all_who_gain_cover(before, after, id => not rest.is_unknown(after.logs, id, now))
}

pub fn lasting_cover(before: State, after: State) -> Bool {
  all_edits(before, after, (was, shift) => {
    shift.span == was.span
      or shift.engineer_id != was.engineer_id
      or runs.are_kept(was.parts, shift.span, shift.parts)
  })
}

// ## Shifts: handovers

// Otherwise a manager could make a resting engineer the cover by editing the shift.
pub fn rested_handovers(before: State, after: State, now: Minute) -> Bool {
  all_handovers(before, after, shift => {
    back = rest.resting_until(after.policy, after.logs, shift.engineer_id, now)
    not bookings.is_resting_during(shift.span, back, now)
  })
}

pub fn known_handovers(before: State, after: State, now: Minute) -> Bool {
  all_handovers(before, after, shift => not rest.is_unknown(after.logs, shift.engineer_id, now))
}

// ## What several rules share

fn is_by_manager(tx: Tx) -> Bool { tx.role >= Role.manager.rank() }

// Whether everyone passes who has a minute of cover that they didn't have before.
fn all_who_gain_cover(before: State, after: State, passes: fn(Str) -> Bool) -> Bool {
  after.shifts.all_changes(before.shifts, (_, was, changed) => {
    shift = changed else return true
    shift.parts.all(part => bookings.had_already(was, part) or passes(part.worker_id))
  })
}

// Whether every edited shift passes, given as it was and as it is. New and deleted ones are left
// out.
fn all_edits(before: State, after: State, passes: fn(Shift, Shift) -> Bool) -> Bool {
  after.shifts.all_changes(before.shifts, (_, old_shift, new_shift) => {
    (some(was), some(shift)) = (old_shift, new_shift) else return true
    passes(was, shift)
  })
}

// Whether every shift that has a new engineer passes.
fn all_handovers(before: State, after: State, passes: fn(Shift) -> Bool) -> Bool {
  all_edits(before, after, (was, shift) => shift.engineer_id == was.engineer_id or passes(shift))
}
