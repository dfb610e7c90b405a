// Starting a trip, and changing or deleting it.
import server/backend { Tx }
import server/private_rows { Private }
import ../share/trip_details { TripDetails }
import ./calendar
import ./state { Membership, State, Trip }

// Returns the new trip's id. Its organizer is down for all of it, until they say otherwise.
export mutation start(edit db: State, edit tx: Tx, details: TripDetails) -> Text {
  calendar.check_trip_dates(details.dates, tx.now)
  trip_id = tx.new_id()
  db.trips.insert(trip_id, Private(trip_id, Trip { details, organizer_id: tx.user_id }))
  db.campers.put((trip_id, tx.user_id), Private(trip_id, Membership {
    stay: details.dates,
    party: 1,
  }))

  trip_id
}
