// Joining a trip. Each has one invitation link, with a code that can't be guessed.
import calls
import server/backend { Now, Tx, User }
import ../share/stay { Stay }
import ./access { Viewer }
import ./calendar
import ./campers { Attendance }
import ./limits
import ./naming { as_read }
import ./state { Membership, State, Trip, UserName, private_to }

export query code(user: User, db: State, trip_id: Text) -> Text {
  access.viewer(db, user, trip_id).trip_to_organize().invitation_code
}

// Makes a new link, and the old one stops working.
export mutation renew(edit db: State, edit tx: Tx, trip_id: Text) {
  trip = access.editor(db, tx, trip_id).trip_to_organize()
  db.trips.put(trip_id, private_to(trip_id, Trip { ..trip, invitation_code: tx.new_id() }))
}

// All that a link shows. The trip's notes are left out, since they may have a gate's code.
pub data Invitation {
  name: Text,
  place: Text,
  dates: Stay,
  organizer: Text,
  is_over: Bool,
  has_joined: Bool,
}

export query preview(user: User, db: State, now: Now, trip_id: Text, code: Text) -> Invitation {
  (Trip { details, .. }, organizer) = access.invited_trip(db, trip_id, code)
  Invitation {
    name: details.name,
    place: details.place,
    dates: details.dates,
    organizer,
    is_over: calendar.has_passed(details.dates.leaves, now),
    has_joined: db.campers.has((trip_id, user.id)),
  }
}

export mutation accept(
  edit db: State,
  edit tx: Tx,
  trip_id: Text,
  code: Text,
  attendance: Attendance,
  name: UserName,
) {
  // The rules let anyone add their own row to a trip, since a rule can't see what link they had.
  claim if succeeds { (old db).opened_by_link(trip_id, code) is not none }
  claim if succeeds { db.is_told_apart(trip_id, tx.user_id) }

  (trip, _) = access.invited_trip(db, trip_id, code)
  trip_dates = trip.details.dates
  Attendance { stay, party } = attendance
  if db.campers.has((trip_id, tx.user_id)) { fail calls.invalid("You're already on this trip.") }
  calendar.check_not_over(trip_dates, tx.now)
  calendar.check_stay(stay, trip_dates)
  limits.check_room_for_camper(db, trip_id)
  limits.check_room_for_trip(db, tx.user_id)
  naming.check_is_fit(name)
  db.campers.put((trip_id, tx.user_id), private_to(trip_id, Membership { stay, party, name }))

  // Only a camper can read the others' names, so this comes last. A refusal undoes the joining.
  check_name_is_free(db, access.editor(db, tx, trip_id), name)
}

fn check_name_is_free(db: State, viewer: Viewer, name: Str) {
  claim if succeeds {
    every id: Text {
      if id != viewer.id and db.campers.has((viewer.trip_id, id)) {
        as_read(db.name_on_trip(viewer.trip_id, id)) != as_read(name)
      }
    }
  }

  if viewer.campers(db).any(it => it.id != viewer.id and as_read(it.name) == as_read(name)) {
    fail calls.invalid("Someone on this trip already has that name. Choose another.", field: "name")
  }
}
