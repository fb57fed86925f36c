// The places that a family has named.
import text_search
import server/backend { User }
import ./access
import ./circle { Circle }
import ./places { Place }
import ./state { State }

// The names to offer while someone types one, so that they spell it as the others have.
export query known(user: User, db: State) -> List<Text> {
  mentioned(access.circle(db, access.viewer(db, user))).map(place => Text(place.name))
}

// Each place that a home or a question names, once, in alphabetical order.
fn mentioned(family: Circle) -> List<Place> {
  homes = family.relatives.values().flat_map(relative => relative.life?.homes else [])
  named = homes.map(home => copy home.place)
    + family.questions.map((_, question) => copy question.topic.event.place)

  var by_key = Map<Text, Place>()
  for place in named { _ = by_key.get_or_insert(place.key, place) }
  by_key.values().sorted_by(place => text_search.fold(place.name))
}
