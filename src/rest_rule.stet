// Reading and changing the rest rule.
import calls { Edit }
import text_search
import tzdata
import server/backend { Staff, User }
import ./policy { Policy }
import ./state { State }

export query current(_: User, db: State) -> Policy { db.policy }

// allow(mass-assignment): a manager may set every field of the policy.
export mutation update(_: Staff, edit db: State, change: Edit<Policy>) -> Policy {
  changed = change.over(db.policy)
  if changed.problem() is some(problem) { fail problem }
  db.policy = changed
  changed
}

export query zones_matching(_: Staff, typed: Text) -> List<Text> {
  var names = tzdata.names().filter(name => {
    text_search.contains(name.replace("_", " "), typed.replace("_", " "))
  })

  names.truncate(8)
  names
}
