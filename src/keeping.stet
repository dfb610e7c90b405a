// Leaving an item with someone who stays longer. The last person in its line asks or they offer,
// and the other accepts. moves.stet says who may do which, and until when.
import calls { Seen }
import server/backend { Tx }
import ../share/camper { Camper }
import ../share/gear { Gear }
import ../share/handover { Handover, Move }
import ../share/terms { Terms }
import ./access { Viewer }
import ./moves
import ./state { State }

export mutation ask(edit db: State, edit tx: Tx, trip_id: Text, seen: Seen<Gear>, keeper_id: Text) {
  // The store's rules say this too. `asking_keeps_rows_valid` says why it's repeated here.
  claim if succeeds and (old db).is_valid() { db.is_valid() }

  viewer = access.editor(db, tx, trip_id)
  gear = gear_to_move(db, viewer, seen, :ask, tx.now)
  check_fit(gear, viewer.camper(db, keeper_id))
  prove db.can_hand_over(trip_id, gear.last_in_line().id, keeper_id)
  save(edit db, viewer, gear.id, gear.keepers.size, :asked(keeper_id))
  proof state.asking_keeps_rows_valid(old db, db, (trip_id, gear.id), keeper_id)
}

// This and `accept_all` test every item before they save any.
export mutation ask_all(
  edit db: State,
  edit tx: Tx,
  trip_id: Text,
  seen: Seen<List<Terms>>,
  keeper_id: Text,
) {
  claim if fails { identical(db, old db) }
  claim db.differs_only_in(old db, trip_id, seen.value)
  claim if succeeds {
    every shown in seen.value {
      db.items.row((trip_id, shown.item_id)) is some(item)
        and item.next_handover == :asked(keeper_id)
    }
  }

  viewer = access.editor(db, tx, trip_id)
  items = all_to_move(db, viewer, seen, :ask, tx.now)
  keeper = viewer.camper(db, keeper_id)
  for gear in items { check_fit(gear, keeper) }
  prove every gear in items { db.can_hand_over(trip_id, gear.last_in_line().id, keeper_id) }
  for done, gear in items {
    invariant db.has_changed_just(old db, trip_id, items[..done], :ask(keeper_id))

    save(edit db, viewer, gear.id, gear.keepers.size, :asked(keeper_id))
  }
}

export mutation offer(edit db: State, edit tx: Tx, trip_id: Text, seen: Seen<Gear>) {
  viewer = access.editor(db, tx, trip_id)
  gear = gear_to_move(db, viewer, seen, :offer, tx.now)
  save(edit db, viewer, gear.id, gear.keepers.size, :offered(viewer.id))
}

export mutation accept(edit db: State, edit tx: Tx, trip_id: Text, seen: Seen<Gear>) {
  viewer = access.editor(db, tx, trip_id)
  gear = gear_to_move(db, viewer, seen, :accept, tx.now)
  save_yes(edit db, viewer, gear)
}

export mutation accept_all(edit db: State, edit tx: Tx, trip_id: Text, seen: Seen<List<Terms>>) {
  claim if fails { identical(db, old db) }
  claim db.differs_only_in(old db, trip_id, seen.value)
  claim if succeeds {
    every shown in seen.value { db.has_agreed(trip_id, shown) }
  }

  viewer = access.editor(db, tx, trip_id)
  items = all_to_move(db, viewer, seen, :accept, tx.now)
  for done, gear in items {
    invariant db.has_changed_just(old db, trip_id, items[..done], :accept)

    save_yes(edit db, viewer, gear)
  }
}

// Says no to a request or an offer, takes one back, or ends an agreement.
export mutation call_off(edit db: State, edit tx: Tx, trip_id: Text, seen: Seen<Gear>, step: Size) {
  viewer = access.editor(db, tx, trip_id)
  gear = gear_to_move(db, viewer, seen, :call_off(step), tx.now)
  is_receiver = viewer.id == gear.receiver(step).id
  save(edit db, viewer, gear.id, step, if is_receiver { :declined(viewer.id) } else { :unplanned })
}

// The move is tested first, since its refusal says more than that something has changed.
fn gear_to_move(db: State, viewer: Viewer, seen: Seen<Gear>, move: Move, now: Moment) -> Gear {
  when = viewer.when(now)
  moves.check_still_possible(move, when)
  gear = viewer.gear(db, seen.value.id, now)
  moves.check_allowed(gear, viewer.me(db), move, when)
  seen.check_unchanged(gear)
  gear
}

// Gives just the items that were shown, each once. Here a change is tested first, since most of a
// move's refusals wouldn't say which item they're about.
fn all_to_move(
  db: State,
  viewer: Viewer,
  seen: Seen<List<Terms>>,
  move: Move,
  now: Moment,
) -> List<Gear> {
  claim if succeeds {
    result.all_distinct(it => it.id)
      and result.all(it => db.has_gear(viewer.trip_id, it))
      and result.map(it => Terms(it)) == seen.value
  }

  // Each is the viewer's to ask about, or to answer.
  claim if succeeds {
    every gear in result {
      is_mine = viewer.id == gear.last_in_line().id
      match (move, gear.next_handover) {
        (:ask, next) => is_mine and next.partner() is none
        (:accept, :asked(keeper)) => viewer.id == keeper.id
        (:accept, next) => is_mine and next is :offered(_)
        else => true
      }
    }
  }

  when = viewer.when(now)
  moves.check_still_possible(move, when)
  (me, shown) = (viewer.me(db), Set.of(seen.value.map(it => it.item_id)))
  items = viewer.item_ids(db).filter(id => shown.has(id)).map(id => viewer.gear(db, id, now))
  seen.check_unchanged(items.map(it => Terms(it)))
  for gear in items { moves.check_allowed(gear, me, move, when) }
  items
}

fn check_fit(gear: Gear, keeper: Camper) {
  if moves.why_unfit(gear, keeper) is some(reason) { fail calls.invalid(reason) }
}

fn save_yes(edit db: State, viewer: Viewer, gear: Gear) {
  keeper = gear.next_handover.partner() else panic("only a request or an offer can be accepted")
  db.items.put((viewer.trip_id, gear.id), viewer.item(db, gear.id).with_keeper(keeper.id))
}

pub fn save(
  edit db: State,
  viewer: Viewer,
  item_id: Str,
  step: Int,
  take handover: Handover<Text>,
) {
  item = viewer.item(db, item_id)
  db.items.put((viewer.trip_id, item_id), item.with_handover(step, handover))
}
