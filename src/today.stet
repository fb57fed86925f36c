// A family may be spread over any time zones, so a date is only past, or still to come, if it is so
// everywhere.
import calls
import time

pub fn latest_year(now: Moment) -> Int { time.date(now + 14h).year }

pub fn check_has_begun(now: Moment, year: Int, field: Str) {
  if year > latest_year(now) {
    fail calls.invalid("{year} hasn't happened yet.", field: field)
  }
}

pub fn has_passed(now: Moment, day: time.Date) -> Bool { day < time.date(now - 12h) }
