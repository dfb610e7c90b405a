// For claims: what's saved, and whether a camper is shown just that. None of this is ever run.
part of state

pub spec fn State.has_details(self, trip_id: Str, details: TripDetails) -> Bool {
  stored = @trips.row(trip_id) else return false
  stored.read(private_rows.read_as(trip_id)) is some(saved) and saved.details == details
}

pub spec fn State.opened_by_link(self, trip_id: Str, code: Str) -> Trip? {
  stored = try @trips.row(trip_id)
  trip = try stored.read(private_rows.read_as(trip_id))
  if trip.invitation_code == code { trip } else { none }
}

pub spec fn State.has_camper(self, trip_id: Str, camper: Camper) -> Bool {
  stored = @campers.row((trip_id, camper.id)) else return false
  stored.read(private_rows.read_as(trip_id)) is some(saved)
    and saved.stay == camper.stay
    and saved.party == camper.party
    and @name_on_trip(trip_id, camper.id) == camper.name
}

pub spec fn State.has_gear(self, trip_id: Str, gear: Gear) -> Bool {
  item = @items.row((trip_id, gear.id)) else return false
  has_handover = match (item.next_handover, gear.next_handover) {
    (:unplanned, :unplanned) | (:lapsed, :lapsed) => true
    (:asked(id), :asked(person))
      | (:offered(id), :offered(person))
      | (:declined(id), :declined(person)) => person.id == id and @has_camper(trip_id, person)
    else => false
  }

  has_keepers = gear.keepers.size == item.keeper_ids.size and every step in 0..gear.keepers.size {
    gear.keepers[step].id == item.keeper_ids[step] and @has_camper(trip_id, gear.keepers[step])
  }

  has_handover
    and has_keepers
    and gear.need_id == item.need_id
    and gear.owner.id == item.owner_id
    and @has_camper(trip_id, gear.owner)
}

// A saved line always fits, so the chart and the lists follow it to its end.
pub proof fn last_in_line_takes_it_home(db: State, trip_id: Str, gear: Gear) {
  require db.has_gear(trip_id, gear)
  claim if db.is_valid() { gear.ends_at(gear.keepers.size) }

  item = db.items.row((trip_id, gear.id)) else return
  if db.is_valid() {
    prove db.is_sound(trip_id, item)
    prove every place in 0..=gear.keepers.size {
      db.stay_of(trip_id, item.in_line(place)) == gear.in_line(place).stay
    }

    prove every step in 0..gear.keepers.size {
      db.can_hand_over(trip_id, item.in_line(step), item.in_line(step + 1))
    }
  }
}

pub spec fn State.agrees_on_what_happened(self, trip_id: Str, gear: Gear, now: Moment) -> Bool {
  item = @items.row((trip_id, gear.id)) else return false
  every step: Size {
    gear.has_happened(step) == @has_happened_from(trip_id, item, step, now)
  }
}

pub spec fn State.has_just_campers(self, trip_id: Str, campers: [Camper]) -> Bool {
  campers.all(it => @has_camper(trip_id, it))
    and campers.all_distinct(it => it.id)
    and every id: Text {
      campers.any(it => it.id == id) == @campers.has((trip_id, id))
    }
}

pub spec fn State.has_just_needs(self, trip_id: Str, needs: [Need]) -> Bool {
  needs.all(it => @needs.row((trip_id, it.id))?.details == it.details)
    and needs.all_distinct(it => it.id)
    and every id: Text { needs.any(it => it.id == id) == @needs.has((trip_id, id)) }
}

pub spec fn State.has_just_gear(self, trip_id: Str, gear: [Gear]) -> Bool {
  gear.all(it => @has_gear(trip_id, it))
    and gear.all_distinct(it => it.id)
    and every id: Text { gear.any(it => it.id == id) == @items.has((trip_id, id)) }
}
