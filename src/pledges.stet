// Pledging gear, and taking a pledge back.
import calls { Seen }
import server/backend { Tx }
import ../share/gear { Gear, Label }
import ../share/need { Need }
import ../share/sentences
import ./access
import ./limits
import ./plans
import ./state { Item, State }

pub type Count = Int where 1 <= it <= 12, "Pledge from 1 to 12 at a time."

// Each item gets its own row, so that each can be left with a different keeper.
export mutation add(
  edit db: State,
  edit tx: Tx,
  trip_id: Text,
  seen: Seen<Need>,
  count: Count,
  label: Label,
) {
  viewer = access.planner(db, tx, trip_id)
  need = viewer.need(db, seen.value.id)
  seen.check_unchanged(need)
  if viewer.has_left(db, tx.now) {
    fail calls.invalid("By your dates, you've already left the camp.")
  }

  limits.check_room_for_items(db, trip_id, viewer.id, count)
  for _ in 0..count {
    db.items.insert((trip_id, tx.new_id()), Item { need_id: need.id, owner_id: viewer.id, label })
  }
}

export mutation withdraw(edit db: State, edit tx: Tx, trip_id: Text, seen: Seen<Gear>) {
  // Just that item goes, with the keepers and the request or offer that its owner was shown.
  claim if succeeds {
    (old db).has_gear(trip_id, seen.value)
      and db.items.differs_only_at((old db).items, (trip_id, seen.value.id))
  }

  viewer = access.editor(db, tx, trip_id)
  item_id = seen.value.id
  _ = viewer.own_item(db, item_id)
  gear = viewer.gear(db, item_id, tx.now)
  if gear.is_in_keepers_hands() {
    held = plans.pledges_for(db, viewer, tx.now).filter(it => it.gear.id == item_id)
    reason = "You can't take back your pledge until it's returned and the handover is called off."
    fail calls.invalid(sentences.join([sentences.who_has(held), reason]))
  }

  viewer.check_trip_is_not_over(tx.now)
  seen.check_unchanged(gear)
  db.items.remove((trip_id, item_id))
}
