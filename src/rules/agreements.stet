// The rules about how someone becomes a keeper, and what they have agreed to.
part of state

fn guard_agreements(before: State, after: State, edit tx: saved_state.Tx) {
  State { campers, items, .. } = after

  all_consent = items.all_changes(before.items, (_, old_item, new_item) => {
    if new_item is some(item) {
      has_consent(old_item else item.as_pledged(), item, tx.user_id)
    } else {
      true
    }
  })

  kept_consent =
    tx.keeps_rule("nobody becomes a keeper unless they and their giver agree", all_consent)
  proved require kept_consent

  no_unseen_nights = campers.all_changes(before.campers, (key, _, _) => {
    not after.leaves_earlier(before, key.0, key.1) or after.has_no_willing_keeper(key.0, key.1)
  })

  kept_nights =
    tx.keeps_rule("nobody keeps an item from an earlier day than they agreed to", no_unseen_nights)
  proved require kept_nights

  one_keeper = items.all_changes(before.items, (_, old_item, new_item) => {
    match (old_item, new_item) {
      (some(was), some(item)) => has_same_receiver(was, item)
      else => true
    }
  })

  kept_one_keeper = tx.keeps_rule(
    "while a giver has a keeper, a request or an offer, nobody else is lined up",
    one_keeper,
  )
  proved require kept_one_keeper
}

// The item as it was before anything was arranged for it.
fn Item.as_pledged(self) -> Item { Item { ..self, keeper_ids: [], next_handover: :unplanned } }

fn Item.has_same_handovers(self, other: Item) -> Bool {
  @keeper_ids == other.keeper_ids and @next_handover == other.next_handover
}

// Whether this user may take an item's handovers from what they were to what they are now. A line
// only grows at its end, by a yes, so nobody ever gets a giver that they didn't agree with.
fn has_consent(was: Item, item: Item, user_id: Str) -> Bool {
  if item.has_same_handovers(was) { return true }
  is_agreed = was.keeper_ids.starts_with(item.keeper_ids) or match was.next_handover {
    :asked(id) => user_id == id and item.keeper_ids == was.keeper_ids + [id]
    :offered(id) => user_id == was.last_in_line() and item.keeper_ids == was.keeper_ids + [id]
    :unplanned | :declined(_) | :lapsed => false
  }

  is_agreed and match item.next_handover {
    :asked(_) => user_id == item.last_in_line()
    :offered(keeper) => user_id == keeper
    :unplanned | :declined(_) | :lapsed => true  // These are for `is_fair_ending`.
  }
}

fn State.leaves_earlier(self, before: State, trip_id: Str, user_id: Str) -> Bool {
  before.stay_of(trip_id, user_id) is some(was)
    and @stay_of(trip_id, user_id) is some(stay)
    and stay.leaves < was.leaves
}

// Whether nobody has offered or agreed to take anything over from this giver.
fn State.has_no_willing_keeper(self, trip_id: Str, giver_id: Str) -> Bool {
  claim result == @has_no_yes_for(trip_id, giver_id)

  @items.all().under(trip_id).values().all(item => not item.has_yes_for(giver_id))
}

fn Item.has_yes_for(self, giver_id: Str) -> Bool {
  claim result
    == ((@next_handover is :offered(_) and @last_in_line() == giver_id)
      or any step in 0..@keeper_ids.size { @in_line(step) == giver_id })

  for step in 0..@keeper_ids.size {
    if @in_line(step) == giver_id { return true }
  }

  @next_handover is :offered(_) and @last_in_line() == giver_id
}

// `has_consent` covers the handovers that both lines have agreed, so this looks at the next.
fn has_same_receiver(was: Item, item: Item) -> Bool {
  step = min(was.keeper_ids.size, item.keeper_ids.size)
  match (was.receiver(step), item.receiver(step)) {
    (some(first), some(id)) => id == first
    else => true
  }
}
