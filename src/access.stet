// Who may see and do what. Queries and mutations get their rows from these functions, and don't
// test the user themselves.
import calls
import server/backend { User }
import ./state { Family, Relative, State }

// The user's place in the family that they're in, or are waiting for.
pub data Membership { family_id: Text, family_name: Text, relative: Relative }

pub fn membership(db: State, user: User) -> Membership? {
  ((family_id, _), relative) = try db.relatives.find(it => it.current, user.id)
  Membership { family_id, family_name: family_of(db, family_id).name, relative }
}

fn family_of(db: State, id: Str) -> Family {
  db.families.get(id) else panic("a family is never removed")
}

pub fn check_has_no_family(db: State, user: User) {
  if membership(db, user) is some(current) {
    fail calls.invalid("You're already with {current.family_name}. Leave that family first.")
  }
}
