// The rules that every change has to follow, whichever mutation makes it. If one is broken, nothing
// is saved. Each `proved require` has `stet prove` show that no mutation ever breaks that rule.
part of state

pub State is saved_state.Stored {
  keeps_members = true
  keeps_jobs = true

  fn rules(before: State, after: State, edit tx: saved_state.Tx) {
    State { names, trips, campers, needs, items } = after

    only_own_name = names.all_changes(before.names, (user_id, _, _) => user_id == tx.user_id)
    tx.guard_rule("only you set your name", only_own_name)

    organizer_edits_trip = trips.all_changes(before.trips, (_, old_trip, new_trip) => {
      is_organized_by(old_trip else new_trip, tx.user_id)
    })

    kept_trips = tx.keeps_rule("only its organizer changes a trip", organizer_edits_trip)
    proved require kept_trips

    only_own_dates = campers.all_changes(before.campers, (key, _, camper) => {
      key.1 == tx.user_id
        or (camper is none and is_organized_by(before.trips.get(key.0), tx.user_id))
    })

    kept_dates = tx.keeps_rule(
      "only you enter your dates, though the organizer can remove you",
      only_own_dates,
    )
    proved require kept_dates

    organizer_lists_needs = needs.all_changes(before.needs, (key, _, _) => {
      is_organized_by(before.trips.get(key.0), tx.user_id)
    })

    kept_needs = tx.keeps_rule("only the organizer lists what's needed", organizer_lists_needs)
    proved require kept_needs

    only_own_pledges = items.all_changes(before.items, (key, old_item, new_item) => {
      match (old_item, new_item) {
        (none, _) => new_item?.owner_id == tx.user_id
        (some(was), some(item)) => item.is_same_pledge(was)
        (some(was), none) =>
          was.owner_id == tx.user_id or is_organized_by(before.trips.get(key.0), tx.user_id)
      }
    })

    kept_pledges = tx.keeps_rule(
      "only you pledge your gear, and only you or the organizer removes it",
      only_own_pledges,
    )
    proved require kept_pledges

    all_consent = items.all_changes(before.items, (_, old_item, new_item) => {
      if new_item is some(item) {
        has_consent(old_item?.handover else :unplanned, item, tx.user_id)
      } else {
        true
      }
    })

    kept_consent =
      tx.keeps_rule("nobody becomes a keeper unless they and the owner agree", all_consent)
    proved require kept_consent

    one_keeper = items.all_changes(before.items, (_, old_item, new_item) => {
      match (old_item?.handover, new_item?.handover) {
        (
          some(:asked(first) | :offered(first) | :agreed(first)),
          some(:asked(id) | :offered(id) | :agreed(id)),
        ) => id == first
        else => true
      }
    })

    kept_one_keeper = tx.keeps_rule(
      "while an item has a keeper, a request or an offer, nobody else is lined up",
      one_keeper,
    )
    proved require kept_one_keeper

    all_end_fairly = items.all_changes(before.items, (key, old_item, new_item) => {
      if new_item is some(item) {
        after.is_fair_ending(key.0, old_item?.handover else :unplanned, item, tx.user_id)
      } else {
        true
      }
    })

    kept_endings = tx.keeps_rule(
      "a handover ends only if one of its two people says so, or it can no longer happen",
      all_end_fairly,
    )
    proved require kept_endings
  }

  // This is checked after every change, and on the rows that a new release starts with.
  fn invariants(before: State, after: State, edit checks: saved_state.Checks) {
    nothing_dangles = after.items.all_changes(before.items, (key, _, new_item) => {
      if new_item is some(item) { after.is_sound(key.0, item) } else { true }
    })
      and after.campers.all_changes(before.campers, (key, _, _) => after.are_items_sound(key.0))
      and after.needs.all_changes(before.needs, (key, _, _) => after.are_items_sound(key.0))
    checks.guard_rule("each item agrees with its trip's needs and campers", nothing_dangles)
  }
}

fn is_organized_by(trip: Private<Trip>?, user_id: Str) -> Bool {
  stored = trip else return false
  stored.read(private_rows.read_as(stored.owner)) is some(found) and found.organizer_id == user_id
}

// Whether this user may take an item's handover from what it `was` to what it is now.
fn has_consent(was: Handover<Text>, item: Item, user_id: Str) -> Bool {
  if item.handover == was { return true }
  match item.handover {
    :asked(_) => user_id == item.owner_id
    :offered(keeper) => user_id == keeper
    :agreed(keeper) => (was == :asked(keeper) and user_id == keeper)
      or (was == :offered(keeper) and user_id == item.owner_id)
    :unplanned | :declined(_) | :lapsed => true  // These are for `is_fair_ending`.
  }
}

pub spec fn State.has_only_fair_endings(self, before: State, user_id: Str) -> Bool {
  every key: (Text, Text) {
    was = before.items.row(key)?.handover else :unplanned
    if @items.row(key) is some(item) { @is_fair_ending(key.0, was, item, user_id) }
  }
}

// Like `has_consent`, for a handover that's now off. `self` is the state after the change.
fn State.is_fair_ending(self, trip_id: Str, was: Handover<Text>, item: Item, user_id: Str) -> Bool {
  if item.handover == was { return true }
  match (was, item.handover) {
    (_, :asked(_) | :offered(_) | :agreed(_)) => true  // These are for `has_consent`.
    (:asked(id) | :offered(id) | :agreed(id), :declined(refuser)) => refuser == id and user_id == id
    (:asked(id) | :offered(id) | :agreed(id), :lapsed) => not @campers.has((trip_id, id))
      or ((user_id == id or user_id == item.owner_id)
        and not @can_hand_over(trip_id, item.owner_id, id))
    (_, :declined(_) | :lapsed) => false
    // A refusal is forgotten when whoever gave it is off the trip.
    (:declined(id), :unplanned) if not @campers.has((trip_id, id)) => true
    (_, :unplanned) => user_id == item.owner_id
  }
}

fn Item.is_same_pledge(self, other: Item) -> Bool {
  @need_id == other.need_id and @owner_id == other.owner_id and @label == other.label
}

fn State.are_items_sound(self, trip_id: Str) -> Bool {
  @items.all().under(trip_id).values().all(item => @is_sound(trip_id, item))
}

fn State.is_sound(self, trip_id: Str, item: Item) -> Bool {
  owners_stay = @stay_of(trip_id, item.owner_id) else return false
  handover_fits = match item.handover {
    :asked(id) | :offered(id) | :agreed(id) =>
      @stay_of(trip_id, id) is some(stay) and stay.can_take_over_from(owners_stay)
    :declined(id) => @campers.has((trip_id, id))
    :unplanned | :lapsed => true
  }

  handover_fits and @needs.has((trip_id, item.need_id))
}

// This doesn't call `can_take_over_from`, or a mistake there would change the rule with the code.
pub fn State.can_hand_over(self, trip_id: Str, owner_id: Str, keeper_id: Str) -> Bool {
  @stay_of(trip_id, owner_id) is some(owner)
    and @stay_of(trip_id, keeper_id) is some(keeper)
    and keeper.arrives <= owner.leaves < keeper.leaves
}

fn State.stay_of(self, trip_id: Str, user_id: Str) -> Stay? { @membership(trip_id, user_id)?.stay }

fn State.membership(self, trip_id: Str, user_id: Str) -> Membership? {
  stored = try @campers.get((trip_id, user_id))
  copy (try stored.read(private_rows.read_as(trip_id)))
}
