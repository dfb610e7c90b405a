// For proofs: what taking a camper off a trip does to the saved items. None of this is ever run.
part of state

// What becomes of an item when this camper is taken off its trip.
pub spec fn without(saved: Item?, camper_id: Str) -> Item? {
  item = try saved
  if item.owner_id == camper_id { return none }
  if item.keeper_ids.find(camper_id) is some(step) { return item.with_handover(step, :lapsed) }
  match item.next_handover {
    :asked(id) | :offered(id) if id == camper_id => Item { ..item, next_handover: :lapsed }
    :declined(id) if id == camper_id => Item { ..item, next_handover: :unplanned }
    else => item
  }
}

pub spec fn State.is_without(self, before: State, trip_id: Str, camper_id: Str) -> Bool {
  identical(@needs, before.needs) and every key: (Text, Text) {
    was = before.items.row(key)
    @items.row(key) == (if key.0 == trip_id { without(was, camper_id) } else { was })
      and identical(
        @campers.row(key),
        if key == (trip_id, camper_id) { none } else { before.campers.row(key) },
      )
  }
}

pub proof fn taking_off_keeps_items_sound(
  before: State,
  after: State,
  trip_id: Str,
  camper_id: Str,
) {
  require after.is_without(before, trip_id, camper_id)
  claim if before.items_are_sound() { after.items_are_sound() }

  prove every key: (Text, Text) {
    if before.items.row(key) is some(was)
        and after.items.row(key) is some(item)
        and before.is_sound(key.0, was) {
      after.is_sound(key.0, item)
    }
  } by {
    if before.items.row(key) is some(was) and after.items.row(key) is some(item) {
      if key.0 == trip_id {
        prove every place in 0..=item.keeper_ids.size {
          item.in_line(place) == was.in_line(place) and item.in_line(place) != camper_id
        }
      } else {
        soundness_rests_on_its_rows(after, before, key.0, item)
      }
    }
  }
}
