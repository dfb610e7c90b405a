// The rules about making a pledge and removing it.
part of state

fn guard_pledges(before: State, after: State, edit tx: saved_state.Tx) {
  State { campers, needs, items, .. } = after

  only_own_pledges = items.all_changes(before.items, (key, old_item, new_item) => {
    match (old_item, new_item) {
      (none, _) => new_item?.owner_id == tx.user_id
      (some(was), some(item)) => item.is_same_pledge(was)
      (some(was), none) if was.owner_id == tx.user_id => true
      // The organizer can only remove it along with its need or its owner.
      (some(was), none) => is_organized_by(before.trips.get(key.0), tx.user_id)
        and not (needs.has((key.0, was.need_id)) and campers.has((key.0, was.owner_id)))
    }
  })

  kept_pledges = tx.keeps_rule(
    "only you pledge your gear, and only you or the organizer removes it",
    only_own_pledges,
  )
  proved require kept_pledges

  // The rule above keeps a pledge with its need, whose name it goes by.
  pledges_keep_names = needs.all_changes(before.needs, (key, old_need, new_need) => {
    match (old_need, new_need) {
      (some(was), some(need)) if as_read(need.details.name) != as_read(was.details.name) =>
        items.all().under(key.0).values().all(item => item.need_id != key.1)
      else => true
    }
  })

  kept_things = tx.keeps_rule("a pledge never turns into a different thing", pledges_keep_names)
  proved require kept_things
}

fn Item.is_same_pledge(self, other: Item) -> Bool {
  @need_id == other.need_id and @owner_id == other.owner_id and @label == other.label
}
