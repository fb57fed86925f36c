// Starting a family, and who is in it.
import server/backend { Tx, User }
import ./access
import ./account
import ./state { Family, Relative, State }

pub type FamilyName = state.FamilyName
pub type Standing = state.Standing

// What the frame around every screen shows. `family_name` is none until they start or ask to join
// one.
pub data Me { id: Text, name: Text, family_name: Text?, standing: Standing }

export query me(user: User, db: State) -> Me {
  membership = access.membership(db, user)
  Me {
    id: user.id,
    name: account.name_of(db, user.id),
    family_name: membership?.family_name,
    standing: membership?.relative.standing else :left,
  }
}

export mutation start(user: User, edit db: State, edit tx: Tx, name: FamilyName) {
  access.check_has_no_family(db, user)
  id = tx.new_id()
  db.families.insert(id, Family { name })
  db.relatives.insert((id, user.id), Relative { standing: :organizer })
}
