// Tests the dates that people enter.
import calls
import time { Date }
import ../share/stay { Stay, max_nights }

// The server doesn't know a camp's time zone. So a day has passed only once it's over everywhere,
// which is twelve hours after it ends in UTC.
pub fn has_passed(day: Date, now: Moment) -> Bool {
  claim if is_in_our_era(now) { result == (now >= day.start_of_day() + 36h) }

  day < first_day_left(now)
}

// The earliest day that hasn't passed.
pub fn first_day_left(now: Moment) -> Date { time.date(now - 12h) }

// A day has begun once it has anywhere, which is fourteen hours before it does in UTC.
pub fn has_begun(day: Date, now: Moment) -> Bool {
  claim if is_in_our_era(now) { result == (now >= day.start_of_day() - 14h) }

  day <= time.date(now + 14h)
}

// From 1970 until about the year 9900, since a Date ends at 9999.
spec fn is_in_our_era(now: Moment) -> Bool { 0 <= now.micros() <= 250_000_000_000_000_000 }

pub fn check_trip_dates(dates: Stay, now: Moment) {
  if dates.leaves <= dates.arrives {
    fail calls.invalid("The last day has to be after the first.")
  }

  if not dates.is_valid() {
    fail calls.invalid("A trip can last up to {max_nights} nights.")
  }

  if has_passed(dates.leaves, now) { fail calls.invalid("Those dates have already passed.") }
}

pub fn check_not_over(trip_dates: Stay, now: Moment) {
  if has_passed(trip_dates.leaves, now) { fail trip_is_over() }
}

pub fn trip_is_over() -> calls.CallError { calls.invalid("This trip is over.") }

pub fn check_stay(stay: Stay, trip_dates: Stay) {
  if stay.leaves <= stay.arrives { fail calls.invalid("Leave at least a day after you arrive.") }
  if not (stay.is_valid() and stay.is_within(trip_dates)) {
    fail calls.invalid(
      "Choose dates from {in_words(trip_dates.arrives)} to {in_words(trip_dates.leaves)}."
    )
  }
}

fn in_words(day: Date) -> Text { "{time.month_names[day.month - 1]} {day.day}" }
