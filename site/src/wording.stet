// Phrases that several screens use.
import locale
import ../../src/questions { Asking, Status }
import ../../src/visits { Planned, Teller }

pub fn years(first: Int, last: Int) -> Text {
  if first == last { "{first}" } else { "{first}–{last}" }
}

pub fn stay(moved_in: Int, moved_out: Int?) -> Text {
  if moved_out is some(last) { years(moved_in, last) } else { "since {moved_in}" }
}

pub fn where_and_when(asking: Asking) -> Text {
  "{asking.place}, {years(asking.first_year, asking.last_year else asking.first_year)}"
}

// Gives "Rosa, Leo and Ida".
pub fn all_of(items: [Text]) -> Text {
  last = items.last() else return ""
  if items.size == 1 { last } else { "{items[..items.size - 1].join(", ")} and {last}" }
}

pub table status(of: Status) -> Str {
  :open      => "Unanswered"
  :answered  => "Answered"
  :set_aside => "Set aside"
}

pub fn about(teller: Teller) -> Text {
  var facts = List<Text>()
  if not teller.relation.is_blank() { facts.push(teller.relation) }
  if teller.birth_year is some(year) { facts.push("Born in {year}") }
  if teller.lives_in is some(place) { facts.push("Lives in {place}") }
  facts.join(" · ")
}

pub fn who_visits(visit: Planned) -> Text {
  "{if visit.is_mine { "You're" } else { "{visit.interviewer} is" }} visiting {visit.teller}"
}

pub fn visit_day(visit: Planned) -> Text {
  day = visit.plan.date else return "No day yet"
  "{if visit.is_overdue { "Was planned for" } else { "On" }} {locale.date(day, :long)}"
}
