// The rules that every change has to follow, whichever mutation makes it. If one is broken, nothing
// is saved. Each `proved require` has `stet prove` show that no mutation ever breaks that rule.
part of state

pub State is saved_state.Stored {
  keeps_members = true
  keeps_jobs = true

  fn rules(before: State, after: State, edit tx: saved_state.Tx) {
    State { names, trips, campers, needs, items } = after

    only_own_name = names.all_changes(before.names, (user_id, _, _) => user_id == tx.user_id)
    tx.guard_rule("only you set your name", only_own_name)

    // Older rows may have names that aren't fit, so the names' types can't say this.
    people_are_named = names.all_new_values(before.names, name => name, name => is_fit(name))
    tx.guard_rule(
      "an account's new name can be seen, and has no control character",
      people_are_named,
    )

    campers_are_named = campers.all_changes(before.campers, (_, old_row, new_row) => {
      is_fit_if_new(chosen_name(old_row), chosen_name(new_row))
    })

    kept_chosen_names = tx.keeps_rule(
      "a camper's new name can be seen, and has no control character",
      campers_are_named,
    )
    proved require kept_chosen_names

    needs_are_named =
      needs.all_new_values(before.needs, need => need.details.name, name => is_fit(name))
    kept_need_names =
      tx.keeps_rule("a need's new name can be seen, and has no control character", needs_are_named)
    proved require kept_need_names

    trips_are_named = trips.all_changes(before.trips, (_, old_trip, new_trip) => {
      is_fit_if_new(trip_name(old_trip), trip_name(new_trip))
    })

    kept_trip_names =
      tx.keeps_rule("a trip's new name can be seen, and has no control character", trips_are_named)
    proved require kept_trip_names

    organizer_edits_trip = trips.all_changes(before.trips, (_, old_trip, new_trip) => {
      is_organized_by(old_trip else new_trip, tx.user_id)
    })

    kept_trips = tx.keeps_rule("only its organizer changes a trip", organizer_edits_trip)
    proved require kept_trips

    only_own_dates = campers.all_changes(before.campers, (key, _, camper) => {
      key.1 == tx.user_id
        or (camper is none and is_organized_by(before.trips.get(key.0), tx.user_id))
    })

    kept_dates = tx.keeps_rule(
      "only you enter your dates, though the organizer can remove you",
      only_own_dates,
    )
    proved require kept_dates

    names_tell_apart = campers.all_changes(before.campers, (key, old_row, new_row) => {
      match (old_row, new_row) {
        (some(_), some(_)) => after.name_on_trip(key.0, key.1) == before.name_on_trip(key.0, key.1)
        (none, some(_)) if before.trips.has(key.0) => after.has_own_name(key.0, key.1)
        else => true
      }
    })

    kept_camper_names = tx.keeps_rule(
      "you join a trip under a visible name that nobody there has, and keep it",
      names_tell_apart,
    )
    proved require kept_camper_names

    organizer_lists_needs = needs.all_changes(before.needs, (key, _, _) => {
      is_organized_by(before.trips.get(key.0), tx.user_id)
    })

    kept_needs = tx.keeps_rule("only the organizer lists what's needed", organizer_lists_needs)
    proved require kept_needs

    only_own_pledges = items.all_changes(before.items, (key, old_item, new_item) => {
      match (old_item, new_item) {
        (none, _) => new_item?.owner_id == tx.user_id
        (some(was), some(item)) => item.is_same_pledge(was)
        (some(was), none) if was.owner_id == tx.user_id => true
        // The organizer can only remove it along with its need or its owner.
        (some(was), none) => is_organized_by(before.trips.get(key.0), tx.user_id)
          and not (needs.has((key.0, was.need_id)) and campers.has((key.0, was.owner_id)))
      }
    })

    kept_pledges = tx.keeps_rule(
      "only you pledge your gear, and only you or the organizer removes it",
      only_own_pledges,
    )
    proved require kept_pledges

    // The rule above keeps a pledge with its need, whose name it goes by.
    pledges_keep_names = needs.all_changes(before.needs, (key, old_need, new_need) => {
      match (old_need, new_need) {
        (some(was), some(need)) if as_read(need.details.name) != as_read(was.details.name) =>
          items.all().under(key.0).values().all(item => item.need_id != key.1)
        else => true
      }
    })

    kept_things = tx.keeps_rule("a pledge never turns into a different thing", pledges_keep_names)
    proved require kept_things

    all_consent = items.all_changes(before.items, (_, old_item, new_item) => {
      if new_item is some(item) {
        has_consent(old_item else item.as_pledged(), item, tx.user_id)
      } else {
        true
      }
    })

    kept_consent =
      tx.keeps_rule("nobody becomes a keeper unless they and their giver agree", all_consent)
    proved require kept_consent

    no_unseen_nights = campers.all_changes(before.campers, (key, _, _) => {
      not after.leaves_earlier(before, key.0, key.1) or after.has_no_willing_keeper(key.0, key.1)
    })

    kept_nights = tx.keeps_rule(
      "nobody keeps an item from an earlier day than they agreed to",
      no_unseen_nights,
    )
    proved require kept_nights

    one_keeper = items.all_changes(before.items, (_, old_item, new_item) => {
      match (old_item, new_item) {
        (some(was), some(item)) => has_same_receiver(was, item)
        else => true
      }
    })

    kept_one_keeper = tx.keeps_rule(
      "while a giver has a keeper, a request or an offer, nobody else is lined up",
      one_keeper,
    )
    proved require kept_one_keeper

    kept_endings = tx.keeps_rule(
      "a handover ends only if one of its two people or the owner says so, or it can no longer happen",
      after.all_end_fairly(before, tx.user_id),
    )
    proved require kept_endings

    stays_with_keeper = items.all_changes(before.items, (key, old_item, new_item) => {
      first_ended = new_item?.keeper_ids.size else 0
      if old_item is some(was) and before.has_happened_from(key.0, was, first_ended, tx.now) {
        has_dropped_out = trips.has(key.0) and not campers.has((key.0, tx.user_id))
        has_new_dates =
          trips.has(key.0) and after.stay_of(key.0, tx.user_id) != before.stay_of(key.0, tx.user_id)
        is_taken_back = new_item is none
          and needs.has((key.0, was.need_id))
          and campers.has((key.0, was.owner_id))
        not has_dropped_out and not has_new_dates and not is_taken_back
      } else {
        true
      }
    })

    kept_custody = tx.keeps_rule(
      "no drop-out, taking back or new dates ends a handover that has happened",
      stays_with_keeper,
    )
    proved require kept_custody

    owner_calls_off = items.all_changes(before.items, (key, old_item, new_item) => {
      match (old_item, new_item) {
        (some(was), some(item))
          if before.has_happened_from(key.0, was, item.keeper_ids.size + 1, tx.now) => tx.user_id
              == was.owner_id
            or not campers.has((key.0, was.keeper_ids[item.keeper_ids.size]))
        else => true
      }
    })

    kept_earlier_handovers = tx.keeps_rule(
      "once a later handover has happened, only the item's owner calls off an earlier one",
      owner_calls_off,
    )
    proved require kept_earlier_handovers

    only_own_ticks = items.all_changes(before.items, (_, old_item, new_item) => {
      match (old_item, new_item) {
        (some(was), some(item)) => has_only_own_ticks(was, item, tx.user_id)
        (none, some(item)) => item.loaded_by is none
        (_, none) => true
      }
    })

    tx.guard_rule("only you tick your lists", only_own_ticks)

    no_old_ticks = items.all_changes(before.items, (_, old_item, new_item) => {
      match (old_item, new_item) {
        (some(was), some(item)) if has_changed_lists(was, item) => item.loaded_by is none
        else => true
      }
    })

    kept_no_old_ticks =
      tx.keeps_rule("an item isn't ticked when it moves to another list to take home", no_old_ticks)
    proved require kept_no_old_ticks

    if not tx.skips_proof {
      proved require if before.is_valid() { only_own_ticks }

      // No mutation makes the rows disagree. This comes before the checks in `invariants`, so it
      // can't rest on them.
      proved require if before.is_valid() { after.is_valid() }
    }
  }

  // These are checked after every change, and on the rows that a new release starts with.
  fn invariants(before: State, after: State, edit checks: saved_state.Checks) {
    State { trips, campers, needs, items, .. } = after

    organizers_camp = trips.all_changes(before.trips, (id, _, _) => after.is_organizer_on_trip(id))
      and campers.all_changes(before.campers, (key, _, _) => after.is_organizer_on_trip(key.0))
    checks.guard_rule("a trip's organizer is one of its campers", organizers_camp)

    trips_exist = campers.all_changes(
      before.campers,
      (key, _, row) => row is none or (row?.owner == key.0 and trips.has(key.0)),
    )
      and needs.all_changes(before.needs, (key, _, row) => row is none or trips.has(key.0))
      and trips.all_changes(
        before.trips,
        (id, _, row) => row is not none
          or (campers.count_under(id) == 0 and needs.count_under(id) == 0),
      )
    checks.guard_rule("campers and needs belong to a trip that exists", trips_exist)

    // At a start, `before` is empty. One pass then does, where the other branch would go over a
    // trip's items again for each of its campers and needs.
    nothing_dangles = if before.items.size() == 0 {
      after.are_all_items_sound()
    } else {
      items.all_changes(before.items, (key, _, new_item) => {
        if new_item is some(item) { after.is_sound(key.0, item) } else { true }
      })
        and campers.all_changes(before.campers, (key, _, _) => after.are_items_sound(key.0))
        and needs.all_changes(before.needs, (key, _, _) => after.are_items_sound(key.0))
    }

    checks.guard_rule("each item agrees with its trip's needs and campers", nothing_dangles)

    // The checks miss nothing, so a server never starts on rows that aren't valid.
    proved require if before.is_valid() and checks.have_passed() { after.is_valid() }
  }
}

fn is_organized_by(trip: Private<Trip>?, user_id: Str) -> Bool {
  stored = trip else return false
  stored.read(private_rows.read_as(stored.owner)) is some(found) and found.organizer_id == user_id
}

fn trip_name(trip: Private<Trip>?) -> Text? {
  stored = try trip
  stored.read(private_rows.read_as(stored.owner))?.details.name
}

fn chosen_name(camper: Private<Membership>?) -> Text? {
  stored = try camper
  stored.read(private_rows.read_as(stored.owner))?.name
}

fn is_fit_if_new(was: Text?, name: Text?) -> Bool {
  given = name else return true
  name == was or is_fit(given)
}

fn State.has_own_name(self, trip_id: Str, user_id: Str) -> Bool {
  claim result == @is_told_apart(trip_id, user_id)

  name = as_read(@name_on_trip(trip_id, user_id))
  name != ""
    and @campers.keys_in(:under(trip_id))
      .all(key => key.1 == user_id or as_read(@name_on_trip(trip_id, key.1)) != name)
}

pub spec fn State.is_told_apart(self, trip_id: Str, user_id: Str) -> Bool {
  name = as_read(@name_on_trip(trip_id, user_id))
  name != "" and every id: Text {
    if id != user_id and @campers.has((trip_id, id)) { as_read(@name_on_trip(trip_id, id)) != name }
  }
}

// The item as it was before anything was arranged for it.
fn Item.as_pledged(self) -> Item { Item { ..self, keeper_ids: [], next_handover: :unplanned } }

fn Item.has_same_handovers(self, other: Item) -> Bool {
  @keeper_ids == other.keeper_ids and @next_handover == other.next_handover
}

// Whether this user may take an item's handovers from what they were to what they are now. A line
// only grows at its end, by a yes, so nobody ever gets a giver that they didn't agree with.
fn has_consent(was: Item, item: Item, user_id: Str) -> Bool {
  if item.has_same_handovers(was) { return true }
  is_agreed = was.keeper_ids.starts_with(item.keeper_ids) or match was.next_handover {
    :asked(id) => user_id == id and item.keeper_ids == was.keeper_ids + [id]
    :offered(id) => user_id == was.last_in_line() and item.keeper_ids == was.keeper_ids + [id]
    :unplanned | :declined(_) | :lapsed => false
  }

  is_agreed and match item.next_handover {
    :asked(_) => user_id == item.last_in_line()
    :offered(keeper) => user_id == keeper
    :unplanned | :declined(_) | :lapsed => true  // These are for `is_fair_ending`.
  }
}

// `has_consent` covers the handovers that both lines have agreed, so this looks at the next.
fn has_same_receiver(was: Item, item: Item) -> Bool {
  step = min(was.keeper_ids.size, item.keeper_ids.size)
  match (was.receiver(step), item.receiver(step)) {
    (some(first), some(id)) => id == first
    else => true
  }
}

// The rule about earlier days, for a mutation to claim.
pub spec fn State.has_no_unseen_nights(self, before: State) -> Bool {
  every key: (Text, Text) {
    if @leaves_earlier(before, key.0, key.1) { @has_no_yes_for(key.0, key.1) }
  }
}

fn State.leaves_earlier(self, before: State, trip_id: Str, user_id: Str) -> Bool {
  before.stay_of(trip_id, user_id) is some(was)
    and @stay_of(trip_id, user_id) is some(stay)
    and stay.leaves < was.leaves
}

// Whether nobody has offered or agreed to take anything over from this giver.
fn State.has_no_willing_keeper(self, trip_id: Str, giver_id: Str) -> Bool {
  claim result == @has_no_yes_for(trip_id, giver_id)

  @items.all().under(trip_id).values().all(item => not item.has_yes_for(giver_id))
}

spec fn State.has_no_yes_for(self, trip_id: Str, giver_id: Str) -> Bool {
  every key: (Text, Text) {
    if key.0 == trip_id and @items.row(key) is some(item) { not item.has_yes_for(giver_id) }
  }
}

fn Item.has_yes_for(self, giver_id: Str) -> Bool {
  claim result
    == ((@next_handover is :offered(_) and @last_in_line() == giver_id)
      or any step in 0..@keeper_ids.size { @in_line(step) == giver_id })

  for step in 0..@keeper_ids.size {
    if @in_line(step) == giver_id { return true }
  }

  @next_handover is :offered(_) and @last_in_line() == giver_id
}

// For a mutation to claim, where the prover can't follow the rules about handovers by itself.
pub spec fn State.has_only_fair_cuts(self, before: State, user_id: Str, now: Moment) -> Bool {
  every key: (Text, Text) {
    @items.row(key) == before.items.row(key)
      or (before.items.row(key) is some(was)
        and @items.row(key) is some(item)
        and @is_fair_cut(before, key.0, was, item, user_id, now))
  }
}

// Whether this user may cut an item's line short like this, whatever else they've changed.
spec fn State.is_fair_cut(
  self,
  before: State,
  trip_id: Str,
  was: Item,
  item: Item,
  user_id: Str,
  now: Moment,
) -> Bool {
  item.is_same_pledge(was)
    and has_consent(was, item, user_id)
    and has_same_receiver(was, item)
    and @is_fair_ending(trip_id, was, item, user_id)
    and not before.has_happened_from(trip_id, was, item.keeper_ids.size, now)
    and has_only_own_ticks(was, item, user_id)
    and (if has_changed_lists(was, item) { item.loaded_by is none })
}

fn State.all_end_fairly(self, before: State, user_id: Str) -> Bool {
  claim if @has_only_fair_endings(before, user_id) { result }

  @items.all_changes(before.items, (key, old_item, new_item) => {
    match (old_item, new_item) {
      (some(was), some(item)) => @is_fair_ending(key.0, was, item, user_id)
      (none, some(item)) => item.next_handover is not :declined(_) | :lapsed
      (_, none) => true
    }
  })
}

// For a mutation to claim, where the prover can't get from fair cuts to the rule above. It's
// opaque, or it would distract the proofs for the others.
pub spec fn State.has_only_fair_endings(self, before: State, user_id: Str) -> Bool {
  opaque

  every key: (Text, Text) {
    if @items.row(key) is some(item) {
      before.items.row(key) is some(was) and @is_fair_ending(key.0, was, item, user_id)
    }
  }
}

// Like `has_consent`, for the first handover that's now off. Any later ones go with it. `self` is
// the state after the change.
fn State.is_fair_ending(self, trip_id: Str, was: Item, item: Item, user_id: Str) -> Bool {
  if item.has_same_handovers(was) { return true }
  (step, giver_id) = (item.keeper_ids.size, item.last_in_line())
  if step > was.keeper_ids.size { return item.next_handover is :unplanned }
  match (was.receiver(step), item.next_handover) {
    (_, :asked(_) | :offered(_)) => true  // These are for `has_consent`.
    (some(id), :declined(refuser)) => refuser == id and user_id == id
    (some(id), :lapsed) => not @campers.has((trip_id, id))
      or ((user_id == id or user_id == giver_id) and not @can_hand_over(trip_id, giver_id, id))
    (none, :declined(_) | :lapsed) => false
    // A refusal is forgotten when whoever gave it is off the trip.
    (none, :unplanned) if was.next_handover is :declined(id) and not @campers.has((trip_id, id)) =>
      true
    (_, :unplanned) => user_id == giver_id or user_id == item.owner_id
  }
}

// Whether this handover has happened, or any later one.
pub fn State.has_happened_from(self, trip_id: Str, item: Item, first: Size, now: Moment) -> Bool {
  claim result == any step in first..item.keeper_ids.size {
    @has_begun_to_leave(trip_id, item.in_line(step), now)
  }

  for step in first..item.keeper_ids.size {
    if @has_begun_to_leave(trip_id, item.in_line(step), now) { return true }
  }

  false
}

fn State.has_begun_to_leave(self, trip_id: Str, giver_id: Str, now: Moment) -> Bool {
  @stay_of(trip_id, giver_id) is some(stay) and calendar.has_begun(stay.leaves, now)
}

fn has_only_own_ticks(was: Item, item: Item, user_id: Str) -> Bool {
  is_owner = user_id == item.owner_id
  takes_it_home = user_id == item.last_in_line()
  is_own_load = takes_it_home and (item.loaded_by is none or item.loaded_by == user_id)
  is_cleared_by_move = has_changed_lists(was, item) and item.loaded_by is none
  (item.is_packed == was.is_packed or is_owner)
    and (item.loaded_by == was.loaded_by or is_own_load or is_cleared_by_move)
}

// Whether someone else now takes it home.
fn has_changed_lists(was: Item, item: Item) -> Bool { item.keeper_ids != was.keeper_ids }

fn Item.is_same_pledge(self, other: Item) -> Bool {
  @need_id == other.need_id and @owner_id == other.owner_id and @label == other.label
}
