// The rules about who changes a trip, its campers and its needs.
part of state

fn guard_organizing(before: State, after: State, edit tx: saved_state.Tx) {
  State { trips, campers, needs, .. } = after

  organizer_edits_trip = trips.all_changes(before.trips, (_, old_trip, new_trip) => {
    is_organized_by(old_trip else new_trip, tx.user_id)
  })

  kept_trips = tx.keeps_rule("only its organizer changes a trip", organizer_edits_trip)
  proved require kept_trips

  only_own_dates = campers.all_changes(before.campers, (key, _, camper) => {
    key.1 == tx.user_id or (camper is none and is_organized_by(before.trips.get(key.0), tx.user_id))
  })

  kept_dates =
    tx.keeps_rule("only you enter your dates, though the organizer can remove you", only_own_dates)
  proved require kept_dates

  organizer_lists_needs = needs.all_changes(before.needs, (key, _, _) => {
    is_organized_by(before.trips.get(key.0), tx.user_id)
  })

  kept_needs = tx.keeps_rule("only the organizer lists what's needed", organizer_lists_needs)
  proved require kept_needs
}

fn is_organized_by(trip: Private<Trip>?, user_id: Str) -> Bool {
  stored = trip else return false
  stored.read(private_rows.read_as(stored.owner)) is some(found) and found.organizer_id == user_id
}
