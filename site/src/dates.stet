// How the screens write dates.
import locale
import time { Date }
import ../../share/stay { Stay }

// As in "Fri".
pub fn weekday(date: Date) -> Text { locale.date(date, :short_weekday) }

// As in "Jul 2".
pub fn month_and_day(date: Date) -> Text { locale.date(date, :month_and_day) }

// As in "Fri Jul 2".
pub fn day(date: Date) -> Text { "{weekday(date)} {month_and_day(date)}" }

pub fn span(stay: Stay) -> Text { "{day(stay.arrives)} – {day(stay.leaves)}" }

pub fn span_with_year(stay: Stay) -> Text { "{span(stay)}, {stay.leaves.year}" }

pub fn nights(count: Int) -> Text { count.with_noun("night", "nights") }
