// Who is on a trip, and when.
import calls { Edit, Seen }
import server/backend { Tx }
import ../share/camper { Camper, PartySize }
import ../share/custody { Custody }
import ../share/stay { Stay }
import ./access { Viewer }
import ./calendar
import ./keeping
import ./plans
import ./state { Item, Membership, State, Trip, private_to }

// What a camper enters about themselves.
pub data Attendance { stay: Stay, party: PartySize }

export mutation set_dates(
  edit db: State,
  edit tx: Tx,
  trip_id: Text,
  change: Edit<Attendance>,
) -> Attendance {
  claim if succeeds { db.has_only_fair_endings(old db, tx.user_id) }
  claim if succeeds { db.has_no_unseen_nights(old db) }
  claim if succeeds and (old db).is_valid() { db.is_valid() }

  viewer = access.planner(db, tx, trip_id)
  me = viewer.me(db)
  Attendance { stay, party } = change.over(Attendance { stay: me.stay, party: me.party })
  calendar.check_stay(stay, viewer.details().dates)
  if stay.leaves < me.stay.leaves { ask_keepers_again(edit db, viewer) }
  membership = Membership { ..viewer.membership(db, viewer.id), stay, party }
  db.campers.put((trip_id, viewer.id), private_to(trip_id, membership))
  lapse_handovers(edit db, viewer, tx.now)
  prove every key: (Text, Text) {
    key == (trip_id, tx.user_id) or db.stay_of(key.0, key.1) == (old db).stay_of(key.0, key.1)
  }

  Attendance { stay, party }
}

// Calls off just those of the viewer's handovers whose dates no longer fit.
fn lapse_handovers(edit db: State, viewer: Viewer, now: Moment) {
  claim if succeeds {
    every key: (Text, Text) {
      was = (old db).items.row(key)
      db.items.row(key) == if no_longer_fits(old db, viewer, key) { lapsed(was) } else { was }
    }
  }

  me = viewer.me(db)
  lapsing = viewer.all_gear(db, now).filter(it => it.would_lapse(me.id, me.stay)).map(it => it.id)
  prove every id: Text {
    lapsing.has(id) == no_longer_fits(db, viewer, (viewer.trip_id, id))
  }

  for done, item_id in lapsing {
    invariant every key: (Text, Text) {
      was = (old db).items.row(key)
      is_done = key.0 == viewer.trip_id and lapsing[..done].has(key.1)
      db.items.row(key) == if is_done { lapsed(was) } else { was }
    }

    keeping.save(edit db, viewer, item_id, :lapsed)
  }
}

spec fn no_longer_fits(db: State, viewer: Viewer, key: (Text, Text)) -> Bool {
  item = db.items.row(key) else return false
  keeper_id = item.handover.partner() else return false
  key.0 == viewer.trip_id
    and (viewer.id == item.owner_id or viewer.id == keeper_id)
    and not db.can_hand_over(key.0, item.owner_id, keeper_id)
}

spec fn lapsed(saved: Item?) -> Item? {
  item = try saved
  loaded_by = if item.handover is :agreed(_) { none } else { item.loaded_by }
  Item { ..item, handover: :lapsed, loaded_by }
}

// Turns each offer or agreement for the viewer's gear into a request to the same person.
fn ask_keepers_again(edit db: State, viewer: Viewer) {
  claim if succeeds {
    every key: (Text, Text) {
      was = (old db).items.row(key)
      db.items.row(key) == if key.0 == viewer.trip_id { asked_again(was, viewer.id) } else { was }
    }
  }

  claim if succeeds and (old db).is_valid() { db.is_valid() }

  item_ids = viewer.item_ids(db)
  for done, item_id in item_ids {
    invariant every key: (Text, Text) {
      was = (old db).items.row(key)
      is_done = key.0 == viewer.trip_id and item_ids[..done].has(key.1)
      db.items.row(key) == if is_done { asked_again(was, viewer.id) } else { was }
    }

    item = viewer.item(db, item_id)
    if item.owner_id == viewer.id and item.handover.willing_keeper() is some(keeper_id) {
      keeping.save(edit db, viewer, item_id, :asked(keeper_id))
    }
  }
}

spec fn asked_again(saved: Item?, owner_id: Str) -> Item? {
  item = try saved
  if item.owner_id != owner_id { return item }
  match item.handover {
    :offered(id) => Item { ..item, handover: :asked(id) }
    :agreed(id) => Item { ..item, handover: :asked(id), loaded_by: none }
    else => item
  }
}

export mutation leave(edit db: State, edit tx: Tx, trip_id: Text) {
  viewer = access.editor(db, tx, trip_id)
  check_free_to_leave(db, viewer, tx.now)
  take_off_trip(edit db, viewer, viewer.id)
}

fn check_free_to_leave(db: State, viewer: Viewer, now: Moment) {
  claim if succeeds {
    every id: Text {
      if db.items.row((viewer.trip_id, id)) is some(item)
          and db.is_in_keepers_hands(viewer.trip_id, item, now) {
        item.owner_id != viewer.id and item.handover != :agreed(viewer.id)
      }
    }
  }

  held = plans.pledges_for(db, viewer, now)
    .filter(it => it.gear.is_in_keepers_hands and it.gear.is_owned_or_kept_by(viewer.id))
  if not held.is_empty() {
    fail calls.invalid(
      "{custody.who_has(held)} You can't drop out until that gear is returned and its handover is called off."
    )
  }
}

// What the organizer saw when they chose to remove someone.
pub data CamperRemoval { camper: Camper, held: List<Custody> = [] }

// This also replaces the invitation link, or they could come straight back.
export mutation remove(edit db: State, edit tx: Tx, trip_id: Text, seen: Seen<CamperRemoval>) {
  viewer = access.editor(db, tx, trip_id)
  trip = viewer.trip_to_organize()
  camper = viewer.camper(db, seen.value.camper.id)
  affected = viewer.all_gear(db, tx.now).filter(it => it.is_owned_or_kept_by(camper.id))
  seen.check_unchanged(CamperRemoval { camper, held: custody.among(affected) })
  take_off_trip(edit db, viewer, camper.id)
  db.trips.put(trip_id, private_to(trip_id, Trip { ..trip, invitation_code: tx.new_id() }))
}

fn take_off_trip(edit db: State, viewer: Viewer, camper_id: Str) {
  if camper_id == viewer.organizer_id() {
    fail calls.invalid("Make someone else the organizer first, or delete the trip.")
  }

  item_ids = viewer.item_ids(db)
  for done, item_id in item_ids {
    invariant every each: (Text, Text) {
      was = (old db).items.row(each)
      db.items.row(each)
        == if each.0 == viewer.trip_id and item_ids[..done].has(each.1) {
          without(was, camper_id)
        } else {
          was
        }
    }

    key = (viewer.trip_id, item_id)
    item = viewer.item(db, item_id)
    if item.owner_id == camper_id {
      db.items.remove(key)
    } else if item.handover.partner() == camper_id {
      db.items.put(key, item.with_handover(:lapsed))
    } else if item.handover is :declined(id) and id == camper_id {
      db.items.put(key, item.with_handover(:unplanned))
    }
  }

  db.campers.remove((viewer.trip_id, camper_id))
}

// What becomes of an item when this camper is taken off its trip.
spec fn without(saved: Item?, camper_id: Str) -> Item? {
  item = try saved
  if item.owner_id == camper_id { return none }
  match item.handover {
    :asked(id) | :offered(id) | :agreed(id) if id == camper_id => lapsed(saved)
    :declined(id) if id == camper_id => Item { ..item, handover: :unplanned }
    else => item
  }
}

export mutation make_organizer(edit db: State, edit tx: Tx, trip_id: Text, seen: Seen<Camper>) {
  viewer = access.editor(db, tx, trip_id)
  trip = viewer.trip_to_organize()
  seen.check_unchanged(viewer.camper(db, seen.value.id))
  db.trips.put(trip_id, private_to(trip_id, Trip { ..trip, organizer_id: seen.value.id }))
}
