// Telling whether two people mean the same place.
import unicode
import server/store

pub type PlaceName = Text
  where not it.is_blank() and it.char_count() <= 80, "Enter a place, in up to 80 characters."

// `key` leaves out what people type differently without meaning anything by it: capitals, extra
// spaces, invisible characters, and the shape of an apostrophe or a dash.
pub data Place { name: PlaceName, key: Text }

// Keys are saved, so a change to `key_of` needs a new version of this and of Atlas.
pub Place is store.Row {
  version = 2
  fn upgrade(take old: PlaceV1) -> Place { Place { name: old.name, key: key_of(old.key) } }
}

// Its key only left out capitals and spaces.
data PlaceV1 { name: PlaceName, key: Text }

pub PlaceV1 is store.Row

pub fn named(typed: PlaceName) -> Place {
  tidied = unicode.words(typed).list().join(" ")
  name = PlaceName.of(tidied) else panic("tidying keeps every word, and adds nothing")
  Place { name, key: key_of(name) }
}

fn key_of(name: Str) -> Text {
  var plain = ""
  for character in unicode.name_key(name).chars {
    match character {
      '‘' | '’' | 'ʼ' | '´' | '`' => plain.push('\'')
      '\u{2010}'..='\u{2014}' => plain.push('-')
      else => if not unicode.is_default_ignorable(character) { plain.push_char(character) }
    }
  }

  // What was left out may have stood between two spaces, or a letter and its accent.
  key = unicode.name_key(unicode.words(plain).join(" "))

  // Turkish pairs i with İ, and ı with I. So for capitals to make no difference, all four are one.
  key.replace("ı", "i").replace("i\u{307}", "i")
}

// What a family knows about places that have more than one name, as Lviv was once Lwów and Lemberg.
// It maps the key of each other name to the place's main name.
pub type Atlas { pub readonly main_names: Map<Text, Place> = Map() }
  // No main name is another name too, or two names could be linked and still count as apart.
  claim every _, main in @main_names { not @main_names.has(main.key) }

pub Atlas is store.Row {
  version = 2

  // Two of the old keys may now be one, which joins the places that each was linked to.
  fn upgrade(take old: AtlasV1) -> Atlas {
    var atlas = Atlas()
    for old_key, main in old.main_names {
      other = Place { name: main.name, key: key_of(old_key) }  // `link` only reads its key.
      first = copy (atlas.main_name(other) else other)
      if atlas.main_key(main) != first.key { atlas.link(first, main) }
    }

    atlas
  }
}

// Its keys were those of a PlaceV1.
data AtlasV1 { main_names: Map<Text, Place> = Map() }

pub AtlasV1 is store.Row

pub fn Atlas.new() -> Atlas { Atlas {} }

// Two places are the same if they have the same main key.
pub fn Atlas.main_key(self, place: Place) -> Text {
  claim result == (@main_names.get(place.key)?.key else place.key)

  @main_names.get(place.key)?.key else place.key
}

pub spec fn Atlas.are_one(self, a: Place, b: Place) -> Bool { @main_key(a) == @main_key(b) }

pub fn Atlas.main_name(self, place: Place) -> Place? { @main_names.get(place.key) }

// Makes `other`, and any names that it has, count as `main`.
pub fn Atlas.link(edit self, other: Place, main: Place) {
  require not @main_names.has(other.key) and @main_key(main) != other.key

  // The two places become one, under the main name. No others are joined, and none come apart.
  claim every a: Place {
    every b: Place {
      @are_one(a, b)
        == ((old self).are_one(a, b)
          or ((old self).are_one(a, other) and (old self).are_one(b, main))
          or ((old self).are_one(a, main) and (old self).are_one(b, other)))
    }
  }

  claim @main_key(other) == old @main_key(main)

  target = copy (@main_name(main) else main)
  for _, edit name in @main_names {
    if name.key == other.key { name = target }
  }

  @main_names[other.key] = target
}

// Makes `other` a place of its own again. It does nothing to a main name.
pub fn Atlas.separate(edit self, other: Place) {
  claim if (old @main_names).has(other.key) {
    every place: Place { @are_one(place, other) == (place.key == other.key) }
  } else {
    @main_names == old @main_names
  }

  claim every place: Place {
    place.key == other.key or @main_key(place) == old @main_key(place)
  }

  @main_names.swap_remove(other.key)
}
