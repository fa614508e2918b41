// Who may see and do what. Queries and mutations get their rows from these functions, and don't
// test the user themselves.
import server/backend { User }
import server/private_rows { Private }
import ../share/spans { Minute }
import ./roles { Role }
import ./state { Interruption, State }

pub fn is_manager(user: User) -> Bool { user.role >= Role.manager.rank() }

// Returns none unless the user may read this entry.
pub fn open_entry(user: User, row: Private<Interruption>) -> read Interruption? {
  from row

  claim (result is not none) == (row.owner == user.id)

  row.read(private_rows.read_as(user.id))
}

// The interruptions that the user may read in an engineer's log from `since` on, with their ids,
// oldest first.
pub fn log(db: State, user: User, engineer_id: Str, since: Minute) -> List<(Text, Interruption)> {
  var found = List<(Text, Interruption)>()
  rows = db.logs.all_by(it => it.start).from((engineer_id, since)).through(engineer_id).to_list()
  for (id, row) in rows {
    if open_entry(user, row) is some(interruption) { found.push((id, interruption)) }
  }

  found
}
