// Starting a trip, and changing or deleting it.
import calls { Edit, Seen }
import server/backend { Tx }
import ../share/trip_details { TripDetails }
import ../share/undoing { Custody }
import ./access
import ./calendar
import ./limits
import ./naming
import ./state { Membership, State, Trip, private_to }

// Returns the new trip's id. Its organizer is down for all of it, until they say otherwise.
export mutation start(edit db: State, edit tx: Tx, details: TripDetails) -> Text {
  naming.check_is_fit(details.name)
  calendar.check_trip_dates(details.dates, tx.now)
  limits.check_room_for_trip(db, tx.user_id)
  (trip_id, invitation_code) = (tx.new_id(), tx.new_id())
  trip = Trip { details, organizer_id: tx.user_id, invitation_code }
  db.trips.insert(trip_id, private_to(trip_id, trip))
  db.campers.insert((trip_id, tx.user_id), private_to(trip_id, Membership {
    stay: details.dates,
    party: 1,
  }))

  trip_id
}

// New dates leave each camper's as they were, since only they can say when they'll come.
export mutation update(
  edit db: State,
  edit tx: Tx,
  trip_id: Text,
  change: Edit<TripDetails>,
) -> TripDetails {
  trip = access.editor(db, tx, trip_id).trip_to_organize()
  details = change.over(trip.details)

  // An older name may break today's rules, which mustn't stop other edits.
  if details.name != trip.details.name { naming.check_is_fit(details.name) }
  if details.dates != trip.details.dates { calendar.check_trip_dates(details.dates, tx.now) }
  db.trips.put(trip_id, private_to(trip_id, Trip { ..trip, details }))
  details
}

// What the organizer saw when they chose to delete a trip.
pub data Deletion { details: TripDetails, held: List<Custody> = [] }

export mutation delete(edit db: State, edit tx: Tx, trip_id: Text, seen: Seen<Deletion>) {
  viewer = access.editor(db, tx, trip_id)
  details = viewer.trip_to_organize().details
  seen.check_unchanged(Deletion { details, held: undoing.custody_of(viewer.all_gear(db, tx.now)) })
  db.remove_trip(trip_id)
}
