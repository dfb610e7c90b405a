// For claims: whether what a camper is shown is just what's saved. None of this is ever run.
part of state

pub spec fn State.has_camper(self, trip_id: Str, camper: Camper) -> Bool {
  stored = @campers.row((trip_id, camper.id)) else return false
  stored.read(private_rows.read_as(trip_id)) is some(saved)
    and saved.stay == camper.stay
    and saved.party == camper.party
}

pub spec fn State.has_gear(self, trip_id: Str, gear: Gear) -> Bool {
  item = @items.row((trip_id, gear.id)) else return false
  has_handover = match (item.handover, gear.handover) {
    (:unplanned, :unplanned) | (:lapsed, :lapsed) => true
    (:asked(id), :asked(person))
      | (:offered(id), :offered(person))
      | (:agreed(id), :agreed(person))
      | (:declined(id), :declined(person)) => person.id == id and @has_camper(trip_id, person)
    else => false
  }

  has_handover
    and gear.need_id == item.need_id
    and gear.owner.id == item.owner_id
    and @has_camper(trip_id, gear.owner)
}
