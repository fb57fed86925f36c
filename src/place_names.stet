// The places that a family has named.
import calls
import fields
import text_search
import server/backend { User }
import ./access
import ./circle { Circle }
import ./places { Atlas, Place, PlaceName }
import ./state { State }

// The names to offer while someone types one, so that they spell it as the others have.
export query known(user: User, db: State) -> List<Text> {
  mentioned(access.circle(db, access.viewer(db, user))).map(place => Text(place.name))
}

// Each place that a home or a question names, and its main name, once, in alphabetical order.
fn mentioned(family: Circle) -> List<Place> {
  homes = family.relatives.values().flat_map(relative => relative.life?.homes else [])
  named = homes.map(home => copy home.place)
    + family.questions.map((_, question) => copy question.topic.event.place)

  main_names = named.filter_map(place => family.atlas.main_name(place))
  var by_key = Map<Text, Place>()
  for place in named + main_names { _ = by_key.get_or_insert(place.key, place) }
  by_key.values().sorted_by(place => text_search.fold(place.name))
}

// The counts include the place's other names.
pub data NamedPlace { name: PlaceName, same_as: Text?, residents: Int, questions: Int }

pub NamedPlace is fields.Fields

pub data Gazetteer { places: List<NamedPlace>, may_link: Bool }

export query gazetteer(user: User, db: State) -> Gazetteer {
  viewer = access.viewer(db, user)
  family = access.circle(db, viewer)
  (residents, questions) = (count_residents(family), count_questions(family))
  listed = mentioned(family).map(place => NamedPlace {
    name: place.name,
    same_as: family.atlas.main_name(place).map(main => Text(main.name)),
    residents: residents.get(family.atlas.main_key(place)) else 0,
    questions: questions.get(family.atlas.main_key(place)) else 0,
  })

  Gazetteer { places: listed, may_link: viewer.may_organize() }
}

fn count_residents(family: Circle) -> Map<Text, Int> {
  var counts = Map<Text, Int>()
  for _, relative in family.relatives {
    homes = relative.life?.homes else []
    for key in Set.of(homes.map(home => family.atlas.main_key(home.place))) {
      counts.get_or_insert(key, 0) += 1
    }
  }

  counts
}

fn count_questions(family: Circle) -> Map<Text, Int> {
  var counts = Map<Text, Int>()
  for _, question in family.questions {
    counts.get_or_insert(family.atlas.main_key(question.topic.event.place), 0) += 1
  }

  counts
}

// Nobody's home or question is rewritten, so a wrong link can be undone.
export mutation link(user: User, edit db: State, other: PlaceName, main: PlaceName) {
  claim if succeeds {
    own_atlas(db, user) is some(atlas) and atlas.are_one(places.named(other), places.named(main))
  }

  viewer = access.viewer(db, user)
  var family = access.family_to_change(db, viewer)
  everywhere = mentioned(access.circle(db, viewer))
  (other_place, main_place) = (find(everywhere, other), find(everywhere, main))
  if family.atlas.main_key(other_place) == family.atlas.main_key(main_place) {
    fail calls.invalid("Those already count as one place.")
  }

  if family.atlas.main_name(other_place) is some(linked) {
    fail calls.invalid("{other} is already another name for {linked.name}. Separate those first.")
  }

  family.atlas.link(other_place, main_place)
  db.families.put(viewer.family_id, family)
}

export mutation separate(user: User, edit db: State, other: PlaceName) {
  claim if succeeds {
    own_atlas(db, user) is some(atlas) and atlas.main_name(places.named(other)) is none
  }

  viewer = access.viewer(db, user)
  var family = access.family_to_change(db, viewer)
  family.atlas.separate(places.named(other))
  db.families.put(viewer.family_id, family)
}

spec fn own_atlas(db: State, user: User) -> Atlas? {
  own = try access.membership(db, user)
  db.families.row(own.family_id)?.atlas
}

fn find(everywhere: [Place], name: PlaceName) -> Place {
  key = places.named(name).key
  everywhere.first_where(place => place.key == key)
    else fail calls.not_found("Nobody has mentioned {name}.")
}
