// What an engineer's whole log says, row by row, with no index and no cut-off. None of this runs.
// The code that reads a log claims to agree with it.
import server/private_rows { Private }
import ../share/spans { Minute, Span }
import ./quiet { is_quiet }
import ./state { Interruption, Logs, entry_in, longest_span }

// One that's still going counts until now, for a minute at least and a day at most.
spec fn end_of(entry: Interruption, now: Minute) -> Int {
  entry.end else max(entry.start + 1, min(now, entry.start + 24 * 60))
}

// Whether nothing in an engineer's log falls between `start` and `end`.
pub spec fn was_off(logs: Logs, engineer_id: Str, now: Minute, start: Int, end: Int) -> Bool {
  every id: Text {
    if logs.row(id) is some(row) and row.owner == engineer_id {
      end_of(entry_in(row), now) <= start or end <= entry_in(row).start
    }
  }
}

// Whether an engineer is owed no rest at `time` for a night that `began` then. Either nothing has
// broken into the start of the night, or an unbroken rest has been completed since.
pub spec fn is_rested(
  logs: Logs,
  engineer_id: Str,
  now: Minute,
  began: Minute,
  needed: Int,
  time: Int,
) -> Bool {
  was_off(logs, engineer_id, now, began, began + needed)
    or any start in began..=time - needed { was_off(logs, engineer_id, now, start, start + needed) }
}

// Whether an engineer's log has an interruption with no end that's more than a day old.
pub spec fn has_unended(logs: Logs, engineer_id: Str, now: Minute) -> Bool {
  any id: Text {
    logs.row(id) is some(row)
      and row.owner == engineer_id
      and entry_in(row).end is none
      and entry_in(row).start + 24 * 60 < now
  }
}

// Whether `work` has everything in an engineer's log that goes on past `since`, and nothing that
// isn't in that log.
pub spec fn is_work_since(
  work: [Span],
  logs: Logs,
  engineer_id: Str,
  now: Minute,
  since: Minute,
) -> Bool {
  is_all_logged = every piece in work {
    any id: Text {
      logs.row(id) is some(row)
        and row.owner == engineer_id
        and is_span_of(piece, entry_in(row), now)
    }
  }

  misses_nothing = every id: Text {
    if logs.row(id) is some(row)
        and row.owner == engineer_id
        and end_of(entry_in(row), now) > since {
      any piece in work { is_span_of(piece, entry_in(row), now) }
    }
  }

  is_all_logged and misses_nothing
}

pub spec fn is_span_of(piece: Span, entry: Interruption, now: Minute) -> Bool {
  piece.start == entry.start and piece.end == end_of(entry, now)
}

// Whether these are all an engineer's own rows, and include each that starts at `since` or later.
pub spec fn are_rows_since(
  rows: [(Text, Private<Interruption>)],
  logs: Logs,
  engineer_id: Str,
  since: Int,
) -> Bool {
  are_own = every (id, row) in rows { logs.row(id) == row and row.owner == engineer_id }
  misses_none = every id: Text {
    if logs.row(id) is some(row) and row.owner == engineer_id and entry_in(row).start >= since {
      rows.has((id, row))
    }
  }

  are_own and misses_none
}

// An interruption that starts more than `longest_span` before `since` is over by then.
pub proof fn rows_give_work(
  work: [Span],
  rows: [(Text, Private<Interruption>)],
  logs: Logs,
  engineer_id: Str,
  now: Minute,
  since: Minute,
) {
  require are_rows_since(rows, logs, engineer_id, since - longest_span) and work.size == rows.size
  require every i in 0..rows.size { is_span_of(work[i], entry_in(rows[i].1), now) }
  claim is_work_since(work, logs, engineer_id, now, since)
}

// From `since` on, such a list is quiet just when the whole log is.
pub proof fn quiet_in_both(
  work: [Span],
  logs: Logs,
  engineer_id: Str,
  now: Minute,
  since: Minute,
  start: Int,
  end: Int,
) {
  require is_work_since(work, logs, engineer_id, now, since) and start >= since
  claim is_quiet(work, start, end) == was_off(logs, engineer_id, now, start, end)
}
