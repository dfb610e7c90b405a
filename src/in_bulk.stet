// For proofs: what a decision about many items at once does to the saved rows. None of this is ever
// run.
part of state

// Whether all is as it was, apart from the items of this trip that were shown.
pub spec fn State.differs_only_in(self, before: State, trip_id: Str, shown: [Terms]) -> Bool {
  identical(self, State { ..before, items: @items }) and every key: (Text, Text) {
    (key.0 == trip_id and shown.any(it => it.item_id == key.1))
      or @items.row(key) == before.items.row(key)
  }
}

// Whether the item's last handover is agreed, between the people and on the days that were shown.
pub spec fn State.has_agreed(self, trip_id: Str, shown: Terms) -> Bool {
  item = @items.row((trip_id, shown.item_id)) else return false
  (keeper_id, keepers_stay) = shown.keeper else return false
  item.keeper_ids.last() == keeper_id
    and item.in_line(item.keeper_ids.size - 1) == shown.giver_id
    and @stay_of(trip_id, shown.giver_id)?.leaves == shown.day
    and @stay_of(trip_id, keeper_id) == keepers_stay
}

pub type BulkChange = ask(keeper_id: Text) | accept

spec fn Item.is_changed_from(self, was: Item, change: BulkChange) -> Bool {
  @is_same_pledge(was) and @is_packed == was.is_packed and match change {
    :ask(keeper_id) => @keeper_ids == was.keeper_ids
      and @next_handover == :asked(keeper_id)
      and @loaded_by == was.loaded_by
    :accept => was.next_handover.partner() is some(keeper_id)
      and @keeper_ids == was.keeper_ids + [keeper_id]
      and @next_handover is :unplanned
      and @loaded_by is none
  }
}

// Whether each of these items has had this change once, and no other item has had any.
pub spec fn State.has_changed_just(
  self,
  before: State,
  trip_id: Str,
  items: [Gear],
  change: BulkChange,
) -> Bool {
  every key: (Text, Text) {
    if key.0 == trip_id and items.any(it => it.id == key.1) {
      before.items.row(key) is some(was)
        and @items.row(key) is some(item)
        and item.is_changed_from(was, change)
    } else {
      @items.row(key) == before.items.row(key)
    }
  }
}
