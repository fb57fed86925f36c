// The places that a family has named.
import server/backend { User }
import ./access
import ./places { Place }
import ./state { State }

// The names to offer while someone types one, so that they spell it as the others have.
export query known(user: User, db: State) -> List<Text> {
  viewer = access.viewer(db, user)
  var by_key = Map<Text, Place>()
  for _, relative in access.relatives(db, viewer) {
    for home in relative.life?.homes else [] {
      _ = by_key.get_or_insert(home.place.key, home.place)
    }
  }

  by_key.values().sorted_by(place => place.key).map(place => Text(place.name))
}
