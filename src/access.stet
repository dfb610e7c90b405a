// Who may see and do what. Queries and mutations get a trip's rows from a Viewer, which only its
// campers can have, and don't test the caller themselves. moves.stet has the part about handovers.
import calls
import sha256
import server/backend { Tx, User }
import server/private_rows { Reader }
import ../share/camper { Camper }
import ../share/gear { Gear }
import ../share/need { Need }
import ../share/trip_details { TripDetails }
import ./account
import ./calendar
import ./moves { When }
import ./state { Item, Membership, State, Trip }

// Someone who is on a trip. Only this module can make one.
pub check Viewer { pub readonly id: Text, pub readonly trip_id: Text, trip: Trip, reader: Reader }
  where reader.owner == trip_id

const no_such_trip = "There's no such trip, or you aren't on it."

// Call `viewer` or `editor`, which know who is really asking. This is public only so that main.stet
// can name it.
pub fn admit(db: State, user_id: Str, trip_id: Str) -> Viewer {
  claim if succeeds {
    db.campers.has((trip_id, user_id)) and result.reader.owner == trip_id
  }

  if not db.campers.has((trip_id, user_id)) { fail calls.not_found(no_such_trip) }
  reader = private_rows.read_as(trip_id)
  stored = db.trips.get(trip_id) else fail calls.not_found(no_such_trip)
  trip = copy (stored.read(reader) else fail calls.not_found(no_such_trip))
  Viewer { id: user_id, trip_id, trip, reader }
}

pub fn viewer(db: State, user: User, trip_id: Str) -> Viewer { admit(db, user.id, trip_id) }

pub fn editor(db: State, tx: Tx, trip_id: Str) -> Viewer { admit(db, tx.user_id, trip_id) }

// The same, for a change that makes no sense once the trip is over. For a move, moves.stet decides.
pub fn planner(db: State, tx: Tx, trip_id: Str) -> Viewer {
  admitted = editor(db, tx, trip_id)
  admitted.check_trip_is_not_over(tx.now)
  admitted
}

// Whoever has a trip's link gets its own row and its organizer's name, but no Viewer for the rest.
pub fn invited_trip(db: State, trip_id: Str, code: Str) -> (Trip, Text) {
  claim if succeeds { result.0.invitation_code == code }

  reader = private_rows.read_as(trip_id)
  if db.trips.get(trip_id) is some(stored)
      and stored.read(reader) is some(trip)
      and sha256.constant_time_eq(trip.invitation_code, code) {
    organizer = db.campers.get((trip_id, trip.organizer_id))
    return (trip, organizer?.read(reader)?.name else account.name_of(db, trip.organizer_id))
  }

  fail calls.not_found("That invitation doesn't work. Ask the organizer for a new link.")
}

// The ids of the trips that the user is on.
pub fn own_trips(db: State, user: User) -> List<Text> {
  db.campers.all_with_key(it => it.user, user.id).keys().map(key => key.0)
}

pub fn Viewer.details(self) -> TripDetails { @trip.details }

pub fn Viewer.organizer_id(self) -> Str { @trip.organizer_id }

pub fn Viewer.is_organizer(self) -> Bool { @trip.organizer_id == @id }

pub fn Viewer.check_is_organizer(self) {
  if not @is_organizer() { fail calls.forbidden("Only the organizer can do that.") }
}

// The whole row has the invitation's code, so only the organizer gets it.
pub fn Viewer.trip_to_organize(self) -> Trip {
  @check_is_organizer()
  @trip
}

pub fn Viewer.is_trip_over(self, now: Moment) -> Bool {
  calendar.has_passed(@trip.details.dates.leaves, now)
}

pub fn Viewer.when(self, now: Moment) -> When { When { now, is_trip_over: @is_trip_over(now) } }

pub fn Viewer.check_trip_is_not_over(self, now: Moment) {
  calendar.check_not_over(@trip.details.dates, now)
}

pub fn Viewer.membership(self, db: State, id: Str) -> Membership {
  stored = db.campers.get((@trip_id, id)) else fail calls.not_found("They aren't on this trip.")
  stored.read(@reader) else panic("a camper's row belongs to their trip")
}

pub fn Viewer.camper(self, db: State, id: Str) -> Camper {
  claim if succeeds { result.id == id and db.has_camper(@trip_id, result) }

  Membership { stay, party, name } = @membership(db, id)
  Camper { id, name: name else account.name_of(db, id), stay, party }
}

pub fn Viewer.campers(self, db: State) -> List<Camper> {
  claim if succeeds { db.has_just_campers(@trip_id, result) }

  ids = db.campers.keys_in(:under(@trip_id)).map(key => key.1)
  prove ids.all_distinct(id => id)
  ids.map(id => @camper(db, id))
}

pub fn Viewer.me(self, db: State) -> Camper { @camper(db, @id) }

pub fn Viewer.has_left(self, db: State, now: Moment) -> Bool {
  calendar.has_passed(@me(db).stay.leaves, now)
}

pub fn Viewer.need(self, db: State, id: Str) -> Need {
  details =
    db.needs.get((@trip_id, id))?.details else fail calls.not_found("That's no longer on the list.")
  Need { id, details }
}

pub fn Viewer.needs(self, db: State) -> List<Need> {
  claim db.has_just_needs(@trip_id, result)

  db.needs.all()
    .under(@trip_id)
    .to_list()
    .map(((key, saved)) => Need { id: key.1, details: saved.details })
}

pub fn Viewer.has_pledges_for(self, db: State, need_id: Str) -> Bool {
  db.items.all().under(@trip_id).values().any(item => item.need_id == need_id)
}

pub fn Viewer.item(self, db: State, id: Str) -> Item {
  db.items.get((@trip_id, id)) else fail calls.not_found("That item is no longer pledged.")
}

pub fn Viewer.own_item(self, db: State, id: Str) -> Item {
  item = @item(db, id)
  if item.owner_id != @id { fail calls.forbidden("Only its owner can do that.") }
  item
}

pub fn Viewer.item_to_take_home(self, db: State, id: Str, now: Moment) -> Item {
  claim if succeeds and db.is_valid() { result.last_in_line() == @id }

  gear = @gear(db, id, now)
  proof state.last_in_line_takes_it_home(db, @trip_id, gear)
  carrier = gear.carrier()
  if carrier.id != @id { fail calls.forbidden("{carrier.name} is taking that home.") }
  @item(db, id)
}

pub fn Viewer.gear(self, db: State, id: Str, now: Moment) -> Gear {
  claim if succeeds { result.id == id and db.has_gear(@trip_id, result) }
  claim if succeeds { db.agrees_on_what_happened(@trip_id, result, now) }

  item = @item(db, id)
  (owner, keepers) = (@camper(db, item.owner_id), item.keeper_ids.map(it => @camper(db, it)))
  Gear {
    id,
    need_id: item.need_id,
    name: @need(db, item.need_id).details.name,
    label: item.label,
    owner,
    keepers,
    next_handover: match item.next_handover {
      :unplanned => :unplanned
      :asked(person) => :asked(@camper(db, person))
      :offered(person) => :offered(@camper(db, person))
      :declined(person) => :declined(@camper(db, person))
      :lapsed => :lapsed
    },
    happened: count_happened(owner, keepers, now),
  }
}

fn count_happened(owner: Camper, keepers: [Camper], now: Moment) -> Size {
  spec givers = [owner] + keepers
  claim result <= keepers.size
  claim if result > 0 { calendar.has_begun(givers[result - 1].stay.leaves, now) }
  claim every step in result..keepers.size { not calendar.has_begun(givers[step].stay.leaves, now) }

  if keepers.is_empty() { return 0 }
  passers_on = keepers[..keepers.size - 1]
  if passers_on.find_last_where(it => calendar.has_begun(it.stay.leaves, now)) is some(at) {
    return at + 2
  }

  if calendar.has_begun(owner.stay.leaves, now) { 1 } else { 0 }
}

pub fn Viewer.item_ids(self, db: State) -> List<Text> {
  claim every id: Text { result.has(id) == db.items.has((@trip_id, id)) }
  claim result.all_distinct(id => id)

  db.items.all().under(@trip_id).keys().map(key => key.1)
}

pub fn Viewer.all_gear(self, db: State, now: Moment) -> List<Gear> {
  claim if succeeds { db.has_just_gear(@trip_id, result) }
  claim if succeeds {
    result.all(it => db.agrees_on_what_happened(@trip_id, it, now))
  }

  @item_ids(db).map(id => @gear(db, id, now))
}
