// Who is on a trip, and when.
import calls { Edit, Seen }
import server/backend { Tx }
import server/private_rows { Private }
import ../share/camper { Camper, PartySize }
import ../share/stay { Stay }
import ./access { Viewer }
import ./calendar
import ./keeping
import ./state { Item, Membership, State, Trip }

// What a camper enters about themselves.
pub data Attendance { stay: Stay, party: PartySize }

export mutation set_dates(
  edit db: State,
  edit tx: Tx,
  trip_id: Text,
  change: Edit<Attendance>,
) -> Attendance {
  viewer = access.planner(db, tx, trip_id)
  me = viewer.me(db)
  Attendance { stay, party } = change.over(Attendance { stay: me.stay, party: me.party })
  calendar.check_stay(stay, viewer.details().dates)
  for gear in viewer.all_gear(db).filter(it => it.would_lapse(viewer.id, stay)) {
    keeping.save(edit db, viewer, gear.id, :lapsed)
  }

  db.campers.put((trip_id, viewer.id), Private(trip_id, Membership { stay, party }))
  Attendance { stay, party }
}

export mutation leave(edit db: State, edit tx: Tx, trip_id: Text) {
  viewer = access.editor(db, tx, trip_id)
  take_off_trip(edit db, viewer, viewer.id)
}

// This also replaces the invitation link, or they could come straight back.
export mutation remove(edit db: State, edit tx: Tx, trip_id: Text, seen: Seen<Camper>) {
  viewer = access.editor(db, tx, trip_id)
  trip = viewer.trip_to_organize()
  seen.check_unchanged(viewer.camper(db, seen.value.id))
  take_off_trip(edit db, viewer, seen.value.id)
  db.trips.put(trip_id, Private(trip_id, Trip { ..trip, invitation_code: tx.new_id() }))
}

fn take_off_trip(edit db: State, viewer: Viewer, camper_id: Str) {
  if camper_id == viewer.organizer_id() {
    fail calls.invalid("Make someone else the organizer first, or delete the trip.")
  }

  for item_id in viewer.item_ids(db) {
    key = (viewer.trip_id, item_id)
    item = viewer.item(db, item_id)
    if item.owner_id == camper_id {
      db.items.remove(key)
    } else if item.handover.partner() == camper_id {
      db.items.put(key, Item { ..item, handover: :lapsed })
    } else if item.handover is :declined(id) and id == camper_id {
      db.items.put(key, Item { ..item, handover: :unplanned })
    }
  }

  db.campers.remove((viewer.trip_id, camper_id))
}

export mutation make_organizer(edit db: State, edit tx: Tx, trip_id: Text, seen: Seen<Camper>) {
  viewer = access.editor(db, tx, trip_id)
  trip = viewer.trip_to_organize()
  seen.check_unchanged(viewer.camper(db, seen.value.id))
  db.trips.put(trip_id, Private(trip_id, Trip { ..trip, organizer_id: seen.value.id }))
}
