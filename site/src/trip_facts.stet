import icons { Icon }
import ../../share/coverage { Coverage }
import ../../share/stay { Stay }
import ./dates

// When and where a trip is, to go under its name.
pub view TripFacts(when: Stay, place: Str) {
  <p class="facts">
    <span><Icon name={icons.calendar_days}/>{dates.span_with_year(when)}</span>
    if not place.is_blank() { <span><Icon name={icons.map_pin}/>{place}</span> }
  </p>
}

pub view CoverageBadge(coverage: Coverage) {
  match coverage {
    :covered => <span class="badge success">"Covered every night"</span>
    :short(nights) => <span class="badge warning">"Short on {dates.nights(nights)}"</span>
    :awaiting_dates(_) => <span class="badge warning">"Waiting for new dates"</span>
  }
}
