// Who is on a trip, and when.
import calls { Edit, Seen }
import server/backend { Tx }
import ../share/camper { Camper, PartySize }
import ../share/custody { Custody }
import ../share/stay { Stay }
import ./access { Viewer }
import ./calendar
import ./keeping
import ./plans
import ./state { Item, Membership, State, Trip, private_to }

// What a camper enters about themselves.
pub data Attendance { stay: Stay, party: PartySize }

export mutation set_dates(
  edit db: State,
  edit tx: Tx,
  trip_id: Text,
  change: Edit<Attendance>,
) -> Attendance {
  claim if succeeds { db.has_only_fair_endings(old db, tx.user_id) }
  claim if succeeds { db.has_no_unseen_nights(old db) }
  claim if succeeds and (old db).is_valid() { db.is_valid() }

  viewer = access.planner(db, tx, trip_id)
  me = viewer.me(db)
  Attendance { stay, party } = change.over(Attendance { stay: me.stay, party: me.party })
  calendar.check_stay(stay, viewer.details().dates)
  check_free_to_change(db, viewer, stay, tx.now)
  refit_handovers(edit db, viewer, stay, tx.now)
  membership = Membership { ..viewer.membership(db, viewer.id), stay, party }
  db.campers.put((trip_id, viewer.id), private_to(trip_id, membership))
  prove every key: (Text, Text) {
    key == (trip_id, tx.user_id) or db.stay_of(key.0, key.1) == (old db).stay_of(key.0, key.1)
  }

  Attendance { stay, party }
}

fn check_free_to_change(db: State, viewer: Viewer, stay: Stay, now: Moment) {
  held =
    plans.pledges_for(db, viewer, now).filter(it => it.gear.would_undo_handover(viewer.id, stay))
  if not held.is_empty() {
    fail calls.invalid(
      "{custody.who_has(held)} You can't save these dates until that gear is returned and its handover is called off."
    )
  }
}

// Ends each line at the first handover that won't stand once the viewer has this stay.
fn refit_handovers(edit db: State, viewer: Viewer, stay: Stay, now: Moment) {
  for gear in viewer.all_gear(db, now) {
    (step, upset) = gear.first_upset(viewer.id, stay) else continue
    keeping.save(edit db, viewer, gear.id, step, match upset {
      :lapses => :lapsed
      :is_asked_again => :asked(gear.receiver(step).id)
    })
  }
}

export mutation leave(edit db: State, edit tx: Tx, trip_id: Text) {
  viewer = access.editor(db, tx, trip_id)
  check_free_to_leave(db, viewer, tx.now)
  take_off_trip(edit db, viewer, viewer.id)
}

fn check_free_to_leave(db: State, viewer: Viewer, now: Moment) {
  claim if succeeds {
    every id: Text {
      if db.items.row((viewer.trip_id, id)) is some(item) and item.keeper_ids.size > 0 {
        every place in 0..=item.keeper_ids.size {
          if item.in_line(place) == viewer.id {
            not db.has_happened_from(viewer.trip_id, item, max(0, place - 1), now)
          }
        }
      }
    }
  }

  held = plans.pledges_for(db, viewer, now).filter(it => it.gear.has_passed_through(viewer.id))
  if not held.is_empty() {
    fail calls.invalid(
      "{custody.who_has(held)} You can't drop out until that gear is returned and its handover is called off."
    )
  }
}

// What the organizer saw when they chose to remove someone.
pub data CamperRemoval { camper: Camper, held: List<Custody> = [] }

// This also replaces the invitation link, or they could come straight back.
export mutation remove(edit db: State, edit tx: Tx, trip_id: Text, seen: Seen<CamperRemoval>) {
  viewer = access.editor(db, tx, trip_id)
  trip = viewer.trip_to_organize()
  camper = viewer.camper(db, seen.value.camper.id)
  affected = viewer.all_gear(db, tx.now).filter(it => it.has_passed_through(camper.id))
  seen.check_unchanged(CamperRemoval { camper, held: custody.among(affected) })
  take_off_trip(edit db, viewer, camper.id)
  db.trips.put(trip_id, private_to(trip_id, Trip { ..trip, invitation_code: tx.new_id() }))
}

fn take_off_trip(edit db: State, viewer: Viewer, camper_id: Str) {
  if camper_id == viewer.organizer_id() {
    fail calls.invalid("Make someone else the organizer first, or delete the trip.")
  }

  item_ids = viewer.item_ids(db)
  for done, item_id in item_ids {
    invariant every each: (Text, Text) {
      was = (old db).items.row(each)
      db.items.row(each)
        == if each.0 == viewer.trip_id and item_ids[..done].has(each.1) {
          without(was, camper_id)
        } else {
          was
        }
    }

    key = (viewer.trip_id, item_id)
    item = viewer.item(db, item_id)
    if item.owner_id == camper_id {
      db.items.remove(key)
    } else if item.keeper_ids.find(camper_id) is some(step) {
      db.items.put(key, item.with_handover(step, :lapsed))
    } else if item.next_handover.partner() == camper_id {
      db.items.put(key, Item { ..item, next_handover: :lapsed })
    } else if item.next_handover is :declined(id) and id == camper_id {
      db.items.put(key, Item { ..item, next_handover: :unplanned })
    }
  }

  db.campers.remove((viewer.trip_id, camper_id))
}

// What becomes of an item when this camper is taken off its trip.
spec fn without(saved: Item?, camper_id: Str) -> Item? {
  item = try saved
  if item.owner_id == camper_id { return none }
  if item.keeper_ids.find(camper_id) is some(step) { return item.with_handover(step, :lapsed) }
  match item.next_handover {
    :asked(id) | :offered(id) if id == camper_id => Item { ..item, next_handover: :lapsed }
    :declined(id) if id == camper_id => Item { ..item, next_handover: :unplanned }
    else => item
  }
}

export mutation make_organizer(edit db: State, edit tx: Tx, trip_id: Text, seen: Seen<Camper>) {
  viewer = access.editor(db, tx, trip_id)
  trip = viewer.trip_to_organize()
  seen.check_unchanged(viewer.camper(db, seen.value.id))
  db.trips.put(trip_id, private_to(trip_id, Trip { ..trip, organizer_id: seen.value.id }))
}
