// The verdict that the screens give on a trip, or on one of its needs.
import time { Date }
import ./chart { Chart, Row }
import ./plan { Plan }

// Once a trip has moved, a night may only seem covered because people are down for the old dates.
pub type Coverage = covered | short(nights: Int) | awaiting_dates(campers: Int)

pub fn Coverage.new(plan: Plan, short_nights: Int) -> Coverage {
  spec trip = plan.details.dates
  claim if short_nights > 0 { result == :short(short_nights) } else { result is not :short(_) }
  claim if short_nights == 0 {
    (result is :covered)
      == plan.campers.all(it => trip.arrives <= it.stay.arrives and it.stay.leaves <= trip.leaves)
  }

  if short_nights > 0 { return :short(short_nights) }
  awaited = plan.campers.count(it => not it.stay.is_within(plan.details.dates))
  if awaited > 0 { :awaiting_dates(awaited) } else { :covered }
}

// Whoever is told that a need or a trip is covered has enough on each night that they're down for.
pub proof fn covered_means_that_nobody_goes_short(plan: Plan, row: Row, night: Date) {
  require Chart(plan).rows.has(row)
  require plan.campers.any(it => it.stay.arrives <= night < it.stay.leaves)
  claim if Coverage(plan, row.short_nights()) is :covered
      or Coverage(plan, Chart(plan).short_nights()) is :covered {
    row.cells.any(cell => cell.night == night and cell.present >= cell.needed)
  }
}
