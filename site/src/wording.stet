// Phrases that several screens use.
import ../../src/questions { Asking, Status }

pub fn years(first: Int, last: Int) -> Text {
  if first == last { "{first}" } else { "{first}–{last}" }
}

pub fn stay(moved_in: Int, moved_out: Int?) -> Text {
  if moved_out is some(last) { years(moved_in, last) } else { "since {moved_in}" }
}

pub fn where_and_when(asking: Asking) -> Text {
  "{asking.place}, {years(asking.first_year, asking.last_year else asking.first_year)}"
}

// Gives "Rosa, Leo and Ida".
pub fn all_of(items: [Text]) -> Text {
  last = items.last() else return ""
  if items.size == 1 { last } else { "{items[..items.size - 1].join(", ")} and {last}" }
}

pub table status(of: Status) -> Str {
  :open      => "Unanswered"
  :set_aside => "Set aside"
}
