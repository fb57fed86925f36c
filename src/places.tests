test "any name can be tidied, and is then the same place" (name: PlaceName) {
  expect named(named(name).name) == named(name)
}

test "unusual spaces are tidied too" {
  expect named("\u{a0}New\u{3000}York\n") == Place { name: "New York", key: "new york" }
}

fn are_spelled_alike(a: PlaceName, b: PlaceName) -> Bool { named(a).key == named(b).key }

test are_spelled_alike {
  "ŁÓDŹ", "Łódź"              => true
  " Nowy  Sącz ", "Nowy Sącz" => true
  "Krako\u{301}w", "Kraków"   => true
  "St John’s", "St John's"    => true
  "\u{200e}Leeds", "Leeds"    => true
  "İZMİR", "İzmir"            => true
  "Krakow", "Kraków"          => false
  "York", "New York"          => false
  "Newport", "New Port"       => false
}

test "linking a place brings its other names along, and separating frees just one" {
  (lviv, lwow, lemberg) = (named("Lviv"), named("Lwów"), named("Lemberg"))
  (leopolis, leeds) = (named("Leopolis"), named("Leeds"))
  var atlas = Atlas()
  atlas.link(lemberg, lwow)
  atlas.link(lwow, lviv)
  atlas.link(leopolis, lemberg)
  everywhere = [copy lviv, copy lwow, lemberg, leopolis, leeds]
  expect everywhere.map(place => atlas.main_key(place)) == ["lviv", "lviv", "lviv", "lviv", "leeds"]

  atlas.separate(lwow)
  expect everywhere.map(place => atlas.main_key(place)) == ["lviv", "lwów", "lviv", "lviv", "leeds"]
}
