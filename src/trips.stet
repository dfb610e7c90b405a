// Starting a trip, and changing or deleting it.
import server/backend { Tx }
import server/private_rows { Private }
import ../share/trip_details { TripDetails }
import ./calendar
import ./limits
import ./state { Membership, State, Trip }

// Returns the new trip's id. Its organizer is down for all of it, until they say otherwise.
export mutation start(edit db: State, edit tx: Tx, details: TripDetails) -> Text {
  calendar.check_trip_dates(details.dates, tx.now)
  limits.check_room_for_trip(db, tx.user_id)
  (trip_id, invitation_code) = (tx.new_id(), tx.new_id())
  trip = Trip { details, organizer_id: tx.user_id, invitation_code }
  db.trips.insert(trip_id, Private(trip_id, trip))
  db.campers.put((trip_id, tx.user_id), Private(trip_id, Membership {
    stay: details.dates,
    party: 1,
  }))

  trip_id
}
