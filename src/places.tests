test "any name can be tidied, and is then the same place" (name: PlaceName) {
  expect named(named(name).name) == named(name)
}

test "unusual spaces are tidied too" {
  expect named("\u{a0}New\u{3000}York\n") == Place { name: "New York", key: "new york" }
}

fn are_spelled_alike(a: PlaceName, b: PlaceName) -> Bool { named(a).key == named(b).key }

test are_spelled_alike {
  "ŁÓDŹ", "Łódź"              => true
  " Nowy  Sącz ", "Nowy Sącz" => true
  "Krako\u{301}w", "Kraków"   => true
  "St John’s", "St John's"    => true
  "\u{200e}Leeds", "Leeds"    => true
  "İZMİR", "İzmir"            => true
  "Krakow", "Kraków"          => false
  "York", "New York"          => false
  "Newport", "New Port"       => false
}

test "no character's capital, and none that's invisible, makes another place" {
  for code in 0..0x2_0000 {
    character = Char.of(code) else continue
    name = "a{character}b"
    expect key_of_typed(unicode.upper(name)) == key_of_typed(name)
    if unicode.is_default_ignorable(character) and not unicode.words("{character}").is_empty() {
      expect key_of_typed(name) == "ab"
    }
  }
}

fn key_of_typed(typed: Str) -> Text { named(PlaceName.of(typed) else panic("it's short")).key }

// Each row has ways to type what a reader takes for the same thing.
const spellings: List<List<Text>> = [
  ["'", "’", "‘", "ʼ", "´", "`"],
  ["-", "\u{2010}", "\u{2011}", "–", "—"],
  ["i", "I", "İ", "ı", "I\u{307}"],
  ["ó", "Ó", "o\u{301}", "o\u{200d}\u{301}"],
  ["o", "O"],
  [" ", "  ", "\u{a0}", " \u{200b} "],
  ["", "\u{200b}", "\u{ad}", "\u{202c}"],
]

test "two names are one place exactly if they read the same" {
  typed = spellings.flat_map(row => row.map(spelling => (copy row[0], "a{spelling}b")))
  for (reading, name) in typed {
    for (other_reading, other) in typed {
      expect (key_of_typed(name) == key_of_typed(other)) == (reading == other_reading)
    }
  }
}

test "linking a place brings its other names along, and separating frees just one" {
  (lviv, lwow, lemberg) = (named("Lviv"), named("Lwów"), named("Lemberg"))
  (leopolis, leeds) = (named("Leopolis"), named("Leeds"))
  var atlas = Atlas()
  atlas.link(lemberg, lwow)
  atlas.link(lwow, lviv)
  atlas.link(leopolis, lemberg)
  everywhere = [copy lviv, copy lwow, lemberg, leopolis, leeds]
  expect everywhere.map(place => atlas.main_key(place)) == ["lviv", "lviv", "lviv", "lviv", "leeds"]

  atlas.separate(lwow)
  expect everywhere.map(place => atlas.main_key(place)) == ["lviv", "lwów", "lviv", "lviv", "leeds"]
}

test "places that were saved with the earlier keys keep their links" {
  expect Place.upgrade(PlaceV1 { name: "St John’s", key: "st john’s" }) == named("St John’s")

  links: List<(Text, PlaceName)> = [
    ("smyrna", "İzmir"),
    ("i\u{307}zmi\u{307}r", "İzmir"),
    ("st john’s", "The Rock"),
    ("st john's", "Town"),
  ]
  atlas =
    Atlas.upgrade(AtlasV1 { main_names: Map.of(links, ((key, main)) => (copy key, named(main))) })
  names: List<PlaceName> = ["Smyrna", "İZMİR", "St John’s", "The Rock", "Town", "Leeds"]
  expect names.map(name => atlas.main_key(named(name)))
    == ["izmir", "izmir", "town", "town", "town", "leeds"]
}
