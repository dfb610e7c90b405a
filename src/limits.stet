// A trip's whole plan is sent to each of its campers, so nobody may make one grow without end.
import calls
import ./state { State }

const max_trips_each = 100
const max_campers = 50
const max_needs = 100
const max_items_each = 100

pub fn check_room_for_trip(db: State, user_id: Str) {
  if db.campers.count_by(it => it.user, user_id) >= max_trips_each {
    fail calls.invalid("You can be on up to {max_trips_each} trips. Leave or delete an old one.")
  }
}

pub fn check_room_for_camper(db: State, trip_id: Str) {
  if db.campers.count_under(trip_id) >= max_campers {
    fail calls.invalid("This trip is full. It can have up to {max_campers} campers.")
  }
}

pub fn check_room_for_need(db: State, trip_id: Str) {
  if db.needs.count_under(trip_id) >= max_needs {
    fail calls.invalid("The list is full. It can have up to {max_needs} needs.")
  }
}

pub fn check_room_for_items(db: State, trip_id: Str, owner_id: Str, count: Int) {
  pledged = db.items.all().under(trip_id).values().count(item => item.owner_id == owner_id)
  if pledged + count > max_items_each {
    fail calls.invalid("You can pledge up to {max_items_each} items for a trip.")
  }
}
