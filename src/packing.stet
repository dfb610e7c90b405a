// Ticking items off a packing list. That still works once the trip is over.
import server/backend { Tx }
import ./access
import ./state { Item, State }

export mutation set_packed(
  edit db: State,
  edit tx: Tx,
  item_id: Text,
  trip_id: Text,
  is_packed: Bool,
) {
  item = access.editor(db, tx, trip_id).own_item(db, item_id)
  db.items.put((trip_id, item_id), Item { ..item, is_packed })
}

export mutation set_loaded(
  edit db: State,
  edit tx: Tx,
  item_id: Text,
  trip_id: Text,
  is_loaded: Bool,
) {
  item = access.editor(db, tx, trip_id).item_to_take_home(db, item_id, tx.now)
  db.items.put((trip_id, item_id), Item {
    ..item,
    loaded_by: if is_loaded { tx.user_id } else { none },
  })
}
