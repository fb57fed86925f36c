// Phrases that several screens use.

pub fn years(first: Int, last: Int) -> Text {
  if first == last { "{first}" } else { "{first}–{last}" }
}

pub fn stay(moved_in: Int, moved_out: Int?) -> Text {
  if moved_out is some(last) { years(moved_in, last) } else { "since {moved_in}" }
}
