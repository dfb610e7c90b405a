// The rules about what people, needs and trips are called.
part of state

fn guard_names(before: State, after: State, edit tx: saved_state.Tx) {
  State { names, trips, campers, needs, .. } = after

  // The two rules about accounts are checked on every change, but aren't proved.
  only_own_name = names.all_changes(before.names, (user_id, _, _) => user_id == tx.user_id)
  tx.guard_rule("only you set your name", only_own_name)

  // Older rows may have names that aren't fit, so the names' types can't say this.
  people_are_named = names.all_new_values(before.names, name => name, name => is_fit(name))
  tx.guard_rule("an account's new name can be seen, and has no control character", people_are_named)

  campers_are_named = campers.all_changes(before.campers, (_, old_row, new_row) => {
    is_fit_if_new(chosen_name(old_row), chosen_name(new_row))
  })

  kept_chosen_names = tx.keeps_rule(
    "a camper's new name can be seen, and has no control character",
    campers_are_named,
  )
  proved require kept_chosen_names

  needs_are_named =
    needs.all_new_values(before.needs, need => need.details.name, name => is_fit(name))
  kept_need_names =
    tx.keeps_rule("a need's new name can be seen, and has no control character", needs_are_named)
  proved require kept_need_names

  trips_are_named = trips.all_changes(before.trips, (_, old_trip, new_trip) => {
    is_fit_if_new(trip_name(old_trip), trip_name(new_trip))
  })

  kept_trip_names =
    tx.keeps_rule("a trip's new name can be seen, and has no control character", trips_are_named)
  proved require kept_trip_names

  names_tell_apart = campers.all_changes(before.campers, (key, old_row, new_row) => {
    match (old_row, new_row) {
      (some(_), some(_)) => after.name_on_trip(key.0, key.1) == before.name_on_trip(key.0, key.1)
      (none, some(_)) if before.trips.has(key.0) => after.has_own_name(key.0, key.1)
      else => true
    }
  })

  kept_camper_names = tx.keeps_rule(
    "you join a trip under a visible name that nobody there has, and keep it",
    names_tell_apart,
  )
  proved require kept_camper_names
}

fn trip_name(trip: Private<Trip>?) -> Text? {
  stored = try trip
  stored.read(private_rows.read_as(stored.owner))?.details.name
}

fn chosen_name(camper: Private<Membership>?) -> Text? {
  stored = try camper
  stored.read(private_rows.read_as(stored.owner))?.name
}

fn is_fit_if_new(was: Text?, name: Text?) -> Bool {
  given = name else return true
  name == was or is_fit(given)
}

fn State.has_own_name(self, trip_id: Str, user_id: Str) -> Bool {
  claim result == @is_told_apart(trip_id, user_id)

  name = as_read(@name_on_trip(trip_id, user_id))
  name != ""
    and @campers.keys_in(:under(trip_id))
      .all(key => key.1 == user_id or as_read(@name_on_trip(trip_id, key.1)) != name)
}
