// How the rows have to agree with one another. rules.stet checks this, and has it proved.
part of state

pub spec fn State.is_valid(self) -> Bool {
  @organizers_are_campers() and @trips_exist() and @items_are_sound()
}

pub proof fn new_state_is_valid() { claim State {}.is_valid() }

spec fn State.organizers_are_campers(self) -> Bool {
  every trip_id: Text { @is_organizer_on_trip(trip_id) }
}

spec fn State.trips_exist(self) -> Bool {
  every key: (Text, Text) {
    (if @campers.row(key) is some(row) { row.owner == key.0 and @trips.has(key.0) })
      and (if @needs.has(key) { @trips.has(key.0) })
  }
}

pub spec fn State.items_are_sound(self) -> Bool {
  every key: (Text, Text) {
    if @items.row(key) is some(item) { @is_sound(key.0, item) }
  }
}

// This is also true if there's no such trip.
fn State.is_organizer_on_trip(self, trip_id: Str) -> Bool {
  stored = @trips.get(trip_id) else return true
  stored.read(private_rows.read_as(trip_id)) is some(trip)
    and @campers.has((trip_id, trip.organizer_id))
}

fn State.are_items_sound(self, trip_id: Str) -> Bool {
  @items.all().under(trip_id).values().all(item => @is_sound(trip_id, item))
}

fn State.are_all_items_sound(self) -> Bool {
  claim if result { @items_are_sound() }

  @items.keys_in(:all).all(key => @items.get(key) is some(item) and @is_sound(key.0, item))
}

fn State.is_sound(self, trip_id: Str, item: Item) -> Bool {
  next_fits = match item.next_handover {
    :asked(id) | :offered(id) => @can_hand_over(trip_id, item.last_in_line(), id)
    :declined(id) => @campers.has((trip_id, id))
    :unplanned | :lapsed => true
  }

  next_fits
    and @does_line_fit(trip_id, item)
    and @campers.has((trip_id, item.owner_id))
    and @needs.has((trip_id, item.need_id))
}

fn State.does_line_fit(self, trip_id: Str, item: Item) -> Bool {
  claim result == every step in 0..item.keeper_ids.size {
    @can_hand_over(trip_id, item.in_line(step), item.keeper_ids[step])
  }

  for step, keeper_id in item.keeper_ids {
    if not @can_hand_over(trip_id, item.in_line(step), keeper_id) { return false }
  }

  true
}

// This doesn't call `can_take_over_from`, or a mistake there would change the rule with the code.
pub fn State.can_hand_over(self, trip_id: Str, giver_id: Str, keeper_id: Str) -> Bool {
  @stay_of(trip_id, giver_id) is some(giver)
    and @stay_of(trip_id, keeper_id) is some(keeper)
    and keeper.arrives <= giver.leaves < keeper.leaves
}

pub fn State.name_on_trip(self, trip_id: Str, user_id: Str) -> Text {
  stored = @campers.get((trip_id, user_id))
  stored?.read(private_rows.read_as(trip_id))?.name else @names.get(user_id) else ""
}

// This and the two above are public only for proofs. The claim in main.stet keeps exports from
// calling them.
pub fn State.stay_of(self, trip_id: Str, user_id: Str) -> Stay? {
  stored = try @campers.get((trip_id, user_id))
  stored.read(private_rows.read_as(trip_id))?.stay
}

proof fn soundness_rests_on_its_rows(one: State, other: State, trip_id: Str, item: Item) {
  require every id: Text {
    identical(one.campers.row((trip_id, id)), other.campers.row((trip_id, id)))
  }

  require one.needs.has((trip_id, item.need_id)) == other.needs.has((trip_id, item.need_id))
  claim one.is_sound(trip_id, item) == other.is_sound(trip_id, item)
}
