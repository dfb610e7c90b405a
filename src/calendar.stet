// Tests the dates that people enter.
import calls
import time { Date }
import ../share/stay { Stay, max_nights }

// The server doesn't know a camp's time zone. So a day has passed only once it's over everywhere,
// which is twelve hours after it ends in UTC.
pub fn has_passed(day: Date, now: Moment) -> Bool { day < time.date(now - 12h) }

pub fn check_trip_dates(dates: Stay, now: Moment) {
  if dates.leaves <= dates.arrives {
    fail calls.invalid("The last day has to be after the first.")
  }

  if not dates.is_valid() {
    fail calls.invalid("A trip can last up to {max_nights} nights.")
  }

  if has_passed(dates.leaves, now) { fail calls.invalid("Those dates have already passed.") }
}
