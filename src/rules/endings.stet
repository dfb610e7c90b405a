// The rules about how a handover ends, which cuts its item's line short.
part of state

fn guard_endings(before: State, after: State, edit tx: saved_state.Tx) {
  State { trips, campers, needs, items, .. } = after

  kept_endings = tx.keeps_rule(
    "a handover ends only if one of its two people or the owner says so, or it can no longer happen",
    after.has_no_unfair_ending(before, tx.user_id),
  )
  proved require kept_endings

  stays_with_keeper = items.all_changes(before.items, (key, old_item, new_item) => {
    first_ended = new_item?.keeper_ids.size else 0
    if old_item is some(was) and before.has_happened_from(key.0, was, first_ended, tx.now) {
      has_dropped_out = trips.has(key.0) and not campers.has((key.0, tx.user_id))
      has_new_dates =
        trips.has(key.0) and after.stay_of(key.0, tx.user_id) != before.stay_of(key.0, tx.user_id)
      is_taken_back =
        new_item is none and needs.has((key.0, was.need_id)) and campers.has((key.0, was.owner_id))
      not has_dropped_out and not has_new_dates and not is_taken_back
    } else {
      true
    }
  })

  kept_custody = tx.keeps_rule(
    "no drop-out, taking back or new dates ends a handover that has happened",
    stays_with_keeper,
  )
  proved require kept_custody

  owner_calls_off = items.all_changes(before.items, (key, old_item, new_item) => {
    match (old_item, new_item) {
      (some(was), some(item))
        if before.has_happened_from(key.0, was, item.keeper_ids.size + 1, tx.now) => tx.user_id
            == was.owner_id
          or not campers.has((key.0, was.keeper_ids[item.keeper_ids.size]))
      else => true
    }
  })

  kept_earlier_handovers = tx.keeps_rule(
    "once a later handover has happened, only the item's owner calls off an earlier one",
    owner_calls_off,
  )
  proved require kept_earlier_handovers
}

// This rule has a function of its own so that it can have a claim, which leads the prover to it.
fn State.has_no_unfair_ending(self, before: State, user_id: Str) -> Bool {
  claim if @meets_rule_on_endings(before, user_id) { result }

  @items.all_changes(before.items, (key, old_item, new_item) => {
    match (old_item, new_item) {
      (some(was), some(item)) => @is_fair_ending(key.0, was, item, user_id)
      (none, some(item)) => item.next_handover is not :declined(_) | :lapsed
      (_, none) => true
    }
  })
}

// Like `has_consent`, for the first handover that's now off. Any later ones go with it. `self` is
// the state after the change.
fn State.is_fair_ending(self, trip_id: Str, was: Item, item: Item, user_id: Str) -> Bool {
  if item.has_same_handovers(was) { return true }
  (step, giver_id) = (item.keeper_ids.size, item.last_in_line())
  if step > was.keeper_ids.size { return item.next_handover is :unplanned }
  match (was.receiver(step), item.next_handover) {
    (_, :asked(_) | :offered(_)) => true  // These are for `has_consent`.
    (some(id), :declined(refuser)) => refuser == id and user_id == id
    (some(id), :lapsed) => not @campers.has((trip_id, id))
      or ((user_id == id or user_id == giver_id) and not @can_hand_over(trip_id, giver_id, id))
    (none, :declined(_) | :lapsed) => false
    // A refusal is forgotten when whoever gave it is off the trip.
    (none, :unplanned) if was.next_handover is :declined(id) and not @campers.has((trip_id, id)) =>
      true
    (_, :unplanned) => user_id == giver_id or user_id == item.owner_id
  }
}

// Whether this handover has happened, or any later one.
pub fn State.has_happened_from(self, trip_id: Str, item: Item, first: Size, now: Moment) -> Bool {
  claim result == any step in first..item.keeper_ids.size {
    @has_begun_to_leave(trip_id, item.in_line(step), now)
  }

  for step in first..item.keeper_ids.size {
    if @has_begun_to_leave(trip_id, item.in_line(step), now) { return true }
  }

  false
}

fn State.has_begun_to_leave(self, trip_id: Str, giver_id: Str, now: Moment) -> Bool {
  @stay_of(trip_id, giver_id) is some(stay) and calendar.has_begun(stay.leaves, now)
}
