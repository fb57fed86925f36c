// Telling whether two people mean the same place.
import unicode

pub type PlaceName = Text
  where not it.is_blank() and it.char_count() <= 80, "Enter a place, in up to 80 characters."

// `key` leaves out what people type differently without meaning anything by it: capitals and
// spaces.
pub data Place { name: PlaceName, key: Text }

pub fn named(typed: PlaceName) -> Place {
  tidied = unicode.words(typed).list().join(" ")
  name = PlaceName.of(tidied) else panic("tidying keeps every word, and adds nothing")
  Place { name, key: unicode.name_key(name) }
}

// What a family knows about places that have more than one name, as Lviv was once Lwów and Lemberg.
// It maps the key of each other name to the place's main name.
pub data Atlas { main_names: Map<Text, Place> = Map() }

// Two places are the same if they have the same main key.
pub fn Atlas.main_key(self, place: Place) -> Text {
  claim result == (@main_names.get(place.key)?.key else place.key)

  @main_names.get(place.key)?.key else place.key
}

pub fn Atlas.main_name(self, place: Place) -> Place? { @main_names.get(place.key) }

// Makes `other`, and any names that it has, count as `main`.
pub fn Atlas.link(edit self, other: Place, main: Place) {
  require not @main_names.has(other.key) and @main_key(main) != other.key

  target = copy (@main_name(main) else main)
  for _, edit name in @main_names {
    if name.key == other.key { name = target }
  }

  @main_names[other.key] = target
}

pub fn Atlas.separate(edit self, other: Place) { @main_names.swap_remove(other.key) }
