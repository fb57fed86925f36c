// Where everyone in the family has lived, for the chart of their lives.
import server/backend { Now, User }
import ./access
import ./account
import ./circle { Circle }
import ./lives { Stay }
import ./state { State }
import ./today

// Stays in the same place have the same `place_number`, whatever name they give it.
pub data Stretch { stay: Stay, place_number: Int }

pub data Lifeline {
  key id: Text,
  name: Text,
  pencilled_by: Text?,
  birth_year: Int,
  stretches: List<Stretch>,
}

pub data Lifelines { people: List<Lifeline>, this_year: Int }

export query everyone(user: User, now: Now, db: State) -> Lifelines {
  family = access.circle(db, access.viewer(db, user))
  Lifelines { people: lifelines_of(db, family), this_year: today.latest_year(now) }
}

// Gives the eldest first, and leaves out those who haven't said where they've lived.
fn lifelines_of(db: State, family: Circle) -> List<Lifeline> {
  var people = List<Lifeline>(), numbers = Map<Text, Int>()
  for id in family.eldest_first() {
    relative = family.relatives.get(id) else continue
    life = relative.life else continue
    if life.homes.is_empty() { continue }
    var stretches = List<Stretch>()
    for home in life.homes.sorted_by(it => it.moved_in) {
      next = numbers.size
      place_number = numbers.get_or_insert(family.atlas.main_key(home.place), next)
      stretches.push(Stretch { stay: lives.stay_of(home), place_number })
    }

    people.push(Lifeline {
      id,
      name: account.name_of(db, id),
      pencilled_by: account.pencilled_by(db, relative),
      birth_year: life.birth_year,
      stretches,
    })
  }

  people
}
