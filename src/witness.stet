// Who could have witnessed an event. Every year here is a whole calendar year, and a range of them
// includes both its ends.
import ../share/ages { youngest_witness }
import ./places { Atlas, Place }

pub type Year = Int where 1000 <= it <= 9999, "Enter a year with four digits, such as 1952."

// `moved_out` is none if they still live there.
pub data Home { id: Text, place: Place, moved_in: Year, moved_out: Year? }
  where moved_in <= (moved_out else moved_in)

pub data Life { birth_year: Year, homes: List<Home> = [] }

// Where and when something happened.
pub data Event { place: Place, first_year: Year, last_year: Year } where first_year <= last_year

// The brief's rule, a year at a time: they lived in that place in that year, and were at least
// five.
spec fn could_remember(atlas: Atlas, life: Life, place: Place, year: Int) -> Bool {
  year - life.birth_year >= 5 and any home in life.homes {
    atlas.main_key(home.place) == atlas.main_key(place)
      and home.moved_in <= year
      and (home.moved_out is none or year <= (home.moved_out else 0))
  }
}

// Returns the first of the event's years that they could remember, or none if they aren't a
// witness.
pub fn first_year_witnessed(atlas: Atlas, life: Life, event: Event) -> Int? {
  claim if result is some(first) {
    event.first_year <= first <= event.last_year and could_remember(atlas, life, event.place, first)
  }

  claim every year in event.first_year..=event.last_year {
    if could_remember(atlas, life, event.place, year) { result is some(first) and first <= year }
  }

  var earliest: Int? = none
  for home in life.homes {
    first = max(max(event.first_year, home.moved_in), life.birth_year + youngest_witness)
    last = min(event.last_year, home.moved_out else event.last_year)
    if first <= last and is_at(atlas, home, event) { earliest = min(first, earliest else first) }
  }

  earliest
}

pub fn is_witness(atlas: Atlas, life: Life, event: Event) -> Bool {
  claim result == any year in event.first_year..=event.last_year {
    could_remember(atlas, life, event.place, year)
  }

  // Nobody is asked about what was over before they turned five, or about where they never lived.
  claim if event.last_year < life.birth_year + 5 { not result }
  claim if atlas.main_names.size == 0 and result {
    any home in life.homes { home.place.key == event.place.key }
  }

  first_year_witnessed(atlas, life, event) is not none
}

pub fn is_at(atlas: Atlas, home: Home, event: Event) -> Bool {
  atlas.main_key(home.place) == atlas.main_key(event.place)
}

// Why someone who has lived in an event's place is or isn't a witness.
pub type Verdict = witness(first_year: Int) | too_young | other_years

pub fn verdict(atlas: Atlas, life: Life, event: Event) -> Verdict {
  claim (result is :witness(_)) == is_witness(atlas, life, event)

  if first_year_witnessed(atlas, life, event) is some(year) { return :witness(year) }
  was_there = life.homes.any(home => {
    is_at(atlas, home, event)
      and home.moved_in <= event.last_year
      and event.first_year <= (home.moved_out else event.first_year)
  })

  if was_there { :too_young } else { :other_years }
}
