// What the server saves. Rows are held in memory, and each change is synced to a log on disk before
// the reply is sent.
part as_saved
part in_bulk
part new_dates
part old_rows
part rules
part rules/agreements
part rules/endings
part rules/for_proofs
part rules/names
part rules/organizing
part rules/pledges
part rules/ticks
part taking_off
part validity
part warned

import server/members
import server/private_rows { Private }
import server/saved_state
import server/store
import ../share/camper { Camper, PartySize }
import ../share/gear { Gear, Label }
import ../share/handover { Handover }
import ../share/need { Need, NeedDetails }
import ../share/plan { Pledge }
import ../share/stay { Stay }
import ../share/terms { Terms }
import ../share/trip_details { TripDetails }
import ../share/undoing { Ending, Upset, Warning }
import ./calendar
import ./naming { as_read, is_fit }

// A form shows the message that follows each `where`.
pub type UserName = Text
  where not it.is_blank() and it.char_count() <= 100, "Enter a name of up to 100 characters."

pub data Trip { details: TripDetails, organizer_id: Text, invitation_code: Text }
  where details.dates.is_valid()

// `name` is the one that they chose on joining. Without one, they go by their account's.
pub data Membership { stay: Stay, party: PartySize, name: UserName? = none } where stay.is_valid()

pub data CamperIndexes { user: store.Index<Text> }

pub CamperIndexes is store.Indexes<(Text, Text), Private<Membership>> {
  fn add_keys(edit self, key: (Text, Text), _row: Private<Membership>) { @user.add(key.1) }
}

pub data SavedNeed { details: NeedDetails }

// As in a Gear, its line is its owner, at place 0, and then its agreed keepers.
pub data Item {
  need_id: Text,
  owner_id: Text,
  label: Label,
  keeper_ids: List<Text> = [],
  next_handover: Handover<Text> = :unplanned,
  is_packed: Bool = false,
  loaded_by: Text? = none,  // who has ticked it off for the way home
}

pub fn Item.in_line(self, place: Int) -> Str {
  if place == 0 { @owner_id } else { @keeper_ids[place - 1] }
}

pub proof fn line_is_its_owner_and_then_its_keepers(item: Item) {
  claim every place, id in [item.owner_id] + item.keeper_ids { item.in_line(place) == id }
}

pub fn Item.last_in_line(self) -> Str { @in_line(@keeper_ids.size) }

// The keeper in a handover, or whoever is one answer away from being that.
pub fn Item.receiver(self, step: Int) -> Text? {
  if step == @keeper_ids.size { @next_handover.partner() } else { @keeper_ids.get(step) }
}

// Replaces one handover, and drops all the later ones. If someone else now takes it home, they have
// yet to load it.
pub fn Item.with_handover(self, step: Int, take next_handover: Handover<Text>) -> Item {
  loaded_by = if step == @keeper_ids.size { @loaded_by } else { none }
  Item { ..self, keeper_ids: @keeper_ids[..step], next_handover, loaded_by }
}

pub fn Item.with_keeper(self, take keeper_id: Text) -> Item {
  Item { ..self, keeper_ids: @keeper_ids + [keeper_id], next_handover: :unplanned, loaded_by: none }
}

pub type State {
  // By user id. Show these to others, and not email addresses.
  pub names: store.Table<Text, UserName> = store.Table(),

  // These two say when people's homes are empty, so they're private. A row's owner is its trip.
  pub trips: store.Table<Text, Private<Trip>> = store.Table(),
  // By trip and user.
  pub campers: store.Table<(Text, Text), Private<Membership>, store.InMemory, CamperIndexes> =
    store.Table(),

  pub needs: store.Table<(Text, Text), SavedNeed> = store.Table(),  // by trip and id
  pub items: store.Table<(Text, Text), Item> = store.Table(),       // by trip and id
}

pub State is store.Tables

// Makes a private row for this trip. Unlike `Private.new`, it tells proofs what's inside.
pub fn private_to<T: Copy>(trip_id: Str, row: T) -> Private<T> {
  claim result.read(private_rows.read_as(trip_id)) is some(inside) and identical(inside, row)

  Private(trip_id, row)
}

// Removes all of a trip's rows, and none of any other's.
pub fn State.remove_trip(edit self, trip_id: Str) {
  claim not @trips.has(trip_id)
  claim if (old self).is_valid() { @is_valid() }

  _ = @items.remove_range(:under(trip_id))
  _ = @needs.remove_range(:under(trip_id))
  _ = @campers.remove_range(:under(trip_id))
  @trips.remove(trip_id)
  prove every key: (Text, Text) {
    if @items.row(key) is some(item) {
      key.0 != trip_id and @is_sound(key.0, item) == (old self).is_sound(key.0, item)
    }
  } by {
    if @items.row(key) is some(item) { soundness_rests_on_its_rows(self, old self, key.0, item) }
  }
}

pub const database = saved_state.Database<State>.new()

// Users sign in with an email address that they've shown is theirs. Their session is in a cookie.
pub const store_options: saved_state.Options = saved_state.Options {
  members: members.Options { token_transport: :cookie, names: :confirmed_emails },
}
