// The engineers, and whether each can be given work.
import server/members { Members }
import ../share/spans { Minute }
import ./account
import ./rest
import ./roles { Role }
import ./state { State }

// Someone has `left` the rota if their account is disabled or withdrawn, or they're now a manager.
pub type Standing = active | invited | left

pub fn standing(db: State, id: Str) -> Standing { db.standings.get(id) else :left }

// A query can't read the accounts, so call this after every change to one.
pub fn record_standing(edit db: State, accounts: Members, id: Str) {
  db.standings.put(id, account_standing(accounts, id))
}

pub fn account_standing(accounts: Members, id: Str) -> Standing {
  member = accounts.get(id) else return :left
  if member.disabled or member.role != Role.engineer.rank() { return :left }
  if member.invited { :invited } else { :active }
}

// What everyone on the team may know about an engineer.
pub data Engineer { key id: Text, name: Text, standing: Standing, resting_until: Minute? }

pub fn engineer(db: State, id: Str, now: Minute) -> Engineer {
  Engineer {
    id,
    name: account.name_of(db, id),
    standing: standing(db, id),
    resting_until: rest.resting_until(db.policy, db.logs, id, now),
  }
}

// Those who haven't left, by name.
pub fn engineers(db: State, now: Minute) -> List<Engineer> {
  claim every found in result {
    found.resting_until == rest.resting_until(db.policy, db.logs, found.id, now)
  }

  ids = db.names.all().keys().filter(id => standing(db, id) is not :left)
  ids.map(id => engineer(db, id, now)).sorted_by(found => found.name.lower_ascii())
}
