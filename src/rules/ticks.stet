// The rules about ticking an item off a list.
part of state

fn guard_ticks(before: State, after: State, edit tx: saved_state.Tx) {
  State { items, .. } = after

  only_own_ticks = items.all_changes(before.items, (_, old_item, new_item) => {
    match (old_item, new_item) {
      (some(was), some(item)) => has_only_own_ticks(was, item, tx.user_id)
      (none, some(item)) => item.loaded_by is none
      (_, none) => true
    }
  })

  // `set_loaded` goes by an item's carrier, who is the last in its line only if the line's dates
  // fit. So this is proved just for rows that were valid, which `keeps_rule` has no way to say.
  tx.guard_rule("only you tick your lists", only_own_ticks)
  if not tx.skips_proof {
    proved require if before.is_valid() { only_own_ticks }
  }

  no_old_ticks = items.all_changes(before.items, (_, old_item, new_item) => {
    match (old_item, new_item) {
      (some(was), some(item)) if has_changed_lists(was, item) => item.loaded_by is none
      else => true
    }
  })

  kept_no_old_ticks =
    tx.keeps_rule("an item isn't ticked when it moves to another list to take home", no_old_ticks)
  proved require kept_no_old_ticks
}

fn has_only_own_ticks(was: Item, item: Item, user_id: Str) -> Bool {
  is_owner = user_id == item.owner_id
  takes_it_home = user_id == item.last_in_line()
  is_own_load = takes_it_home and (item.loaded_by is none or item.loaded_by == user_id)
  is_cleared_by_move = has_changed_lists(was, item) and item.loaded_by is none
  (item.is_packed == was.is_packed or is_owner)
    and (item.loaded_by == was.loaded_by or is_own_load or is_cleared_by_move)
}

// Whether someone else now takes it home.
fn has_changed_lists(was: Item, item: Item) -> Bool { item.keeper_ids != was.keeper_ids }
