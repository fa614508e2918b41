// Reading and changing the rest rule.
import calls { Edit }
import text_search
import tzdata
import server/backend { Staff, Tx, User }
import ../share/spans { Minute, minute_of }
import ./account
import ./calendar { Calendar }
import ./policy { Policy }
import ./rest
import ./state { State }

export query current(_: User, db: State) -> Policy { db.policy }

// allow(mass-assignment): a manager may set every field of the policy.
export mutation update(_: Staff, edit db: State, edit tx: Tx, change: Edit<Policy>) -> Policy {
  changed = change.over(db.policy)
  check_can_apply(db, changed, minute_of(tx.now))
  db.policy = changed
  changed
}

fn check_can_apply(db: State, changed: Policy, now: Minute) {
  if changed.problem() is some(problem) { fail problem }

  // Naming the last to return tells the manager when to try again.
  if rest.cut_short(db.policy, changed, db.logs, now).max_by(it => it.1) is some((id, back)) {
    (name, until) = (account.name_of(db, id), Calendar(db.policy.zone).minute_text(back))
    fail calls.invalid("{name} is resting until {until}, and this change would cut that short.")
  }
}

export query zones_matching(_: Staff, typed: Text) -> List<Text> {
  var names = tzdata.names().filter(name => {
    text_search.contains(name.replace("_", " "), typed.replace("_", " "))
  })

  names.truncate(8)
  names
}
