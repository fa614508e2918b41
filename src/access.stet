// Who may read and change a log. Queries and mutations get its entries from these functions. What's
// only for managers isn't decided here: its export takes `Staff`, and people.stet checks ranks.
import calls
import server/backend { User }
import server/private_rows { Private }
import ../share/spans { Minute, Span }
import ./log_facts { is_work_since, rows_give_work }
import ./roles { Role }
import ./state { Interruption, State, longest_span }

pub fn is_manager(user: User) -> Bool { user.role >= Role.manager.rank() }

pub fn may_read_log(user: User, engineer_id: Str) -> Bool {
  claim result == (user.id == engineer_id or user.role >= Role.manager.rank())

  user.id == engineer_id or is_manager(user)
}

pub fn check_may_read_log(user: User, engineer_id: Str) {
  if not may_read_log(user, engineer_id) {
    fail calls.not_found("Only an engineer and their managers can read their log.")
  }
}

pub fn check_keeps_log(user: User) {
  if is_manager(user) { fail calls.forbidden("Only engineers keep a log.") }
}

// Returns none unless the user may read this entry.
pub fn open_entry(user: User, row: Private<Interruption>) -> read Interruption? {
  from row

  claim (result is not none) == (row.owner == user.id or user.role >= Role.manager.rank())

  if not may_read_log(user, row.owner) { return none }
  row.read(private_rows.read_as(row.owner))
}

// The interruptions that the user may read in an engineer's log from `since` on, with their ids,
// oldest first.
pub fn log(db: State, user: User, engineer_id: Str, since: Minute) -> List<(Text, Interruption)> {
  claim may_read_log(user, engineer_id) or result.is_empty()

  var found = List<(Text, Interruption)>()
  for (id, row) in state.log_rows(db.logs, engineer_id, since) {
    if open_entry(user, row) is some(interruption) { found.push((id, interruption)) }
  }

  found
}

// The work that the user may read in an engineer's log, of all that goes on past `since`.
pub fn work(db: State, user: User, engineer_id: Str, since: Minute, now: Minute) -> List<Span> {
  claim if may_read_log(user, engineer_id) {
    is_work_since(result, db.logs, engineer_id, now, since)
  } else {
    result.is_empty()
  }

  if not may_read_log(user, engineer_id) { return [] }
  rows = state.log_rows(db.logs, engineer_id, since - longest_span)
  pieces = rows.map(((_, row)) => (open_entry(user, row) else panic("they may read it")).span(now))
  proof rows_give_work(pieces, rows, db.logs, engineer_id, now, since)
  pieces
}

// An entry that the user may change. Someone else's is refused as if it didn't exist.
pub fn own_entry(db: State, user: User, id: Str) -> Interruption {
  if db.logs.get(id) is some(row)
      and row.owner == user.id
      and open_entry(user, row) is some(entry) {
    return entry
  }

  fail calls.not_found("That interruption isn't in your log.")
}

// The interruption that an engineer is still working on, and its id, if the user may read it.
pub fn ongoing_entry(db: State, user: User, engineer_id: Str) -> (Text, Interruption)? {
  claim may_read_log(user, engineer_id) or result is none

  (id, row) = try db.logs.find(it => it.ongoing, engineer_id)
  (id, try open_entry(user, row))
}
