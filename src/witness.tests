import ./places { PlaceName }

fn home(place: PlaceName, moved_in: Year, moved_out: Year?) -> Home {
  Home { id: "", place: places.named(place), moved_in, moved_out }
}

fn first_year(life: Life, place: PlaceName, first: Year, last: Year) -> Int? {
  event = Event { place: places.named(place), first_year: first, last_year: last }
  first_year_witnessed(Atlas(), life, event)
}

test "someone counts from the year in which they turn five" {
  life = Life { birth_year: 1940, homes: [home("Leeds", 1940, 1960)] }
  expect first_year(life, "Leeds", 1930, 1944) is none
  expect first_year(life, "Leeds", 1930, 1945) == 1945
}

test "the years of moving in and out both count" {
  life = Life { birth_year: 1930, homes: [home("Leeds", 1950, 1960)] }
  expect first_year(life, "Leeds", 1940, 1949) is none
  expect first_year(life, "Leeds", 1940, 1950) == 1950
  expect first_year(life, "Leeds", 1960, 1970) == 1960
  expect first_year(life, "Leeds", 1961, 1970) is none
}

test "they have to be there and old enough in the same year" {
  life = Life { birth_year: 1940, homes: [home("Leeds", 1940, 1943), home("York", 1943, none)] }
  expect first_year(life, "Leeds", 1940, 1950) is none
  expect first_year(life, "York", 2020, 2021) == 2020
}

test "someone who came back missed the years between, in whatever order they list their homes" {
  life = Life { birth_year: 1930, homes: [home("Leeds", 1970, none), home("Leeds", 1930, 1950)] }
  expect first_year(life, "Leeds", 1951, 1969) is none
  expect first_year(life, "Leeds", 1948, 1975) == 1948
  expect first_year(Life { birth_year: 1930 }, "Leeds", 1948, 1975) is none
}

test "capitals and spaces make no difference to a place, but other letters do" {
  life = Life { birth_year: 1930, homes: [home("Nowy Sącz", 1930, none)] }
  expect first_year(life, "  NOWY   SĄCZ ", 1950, 1950) == 1950
  expect first_year(life, each("Nowy", "Stary Sącz", "Nowy Sacz"), 1950, 1950) is none
}
