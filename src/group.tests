// The groups that scenes begin with, and the calls that their campers make.
import calls { Edit, ExportCall, Seen }
import test_tabs { BrowserTab }
import server/scenarios { TestClient, anonymous, as_user, checkpoint, move_clock }
import ../share/camper { Camper }
import ../share/gear { Gear }
import ../share/handover { Handover }
import ../share/need { Need, NeedDetails, Rate }
import ../share/plan { Plan }
import ../share/stay { Stay, days, july }
import ../share/terms { Terms }
import ../share/trip_details { TripDetails }
import ../share/undoing { CamperRemoval }
import ./account { joined }
import ./campers { Attendance }
import ./invitations
import ./keeping
import ./needs
import ./plans
import ./pledges
import ./trips

pub data Group {
  trip: Text,
  code: Text,
  ann: TestClient,
  bo: TestClient,
  cy: TestClient,
  di: TestClient,
}

pub fn lake_trip(dates: Stay) -> TripDetails {
  TripDetails { name: "Lake week", place: "Loon Lake", dates, notes: "" }
}

// All four have accounts, and Ann has started a trip that nobody else is on yet.
fn Group.new(dates: Stay) -> Group {
  ann = joined("Ann")
  trip = ann.send(Server.trips.start(lake_trip(dates)))
  code = ann.send(Server.invitations.code(trip))
  Group { trip, code, ann, bo: joined("Bo"), cy: joined("Cy"), di: joined("Di") }
}

// Cy brings two children, and Di hasn't joined the trip.
//
//     Night   Fri 2  Sat 3  Sun 4  Mon 5
//     Ann       1      1      1      1
//     Bo        1      1
//     Cy               3      3
//     People    2      5      4      1
pub fn lake_group() -> Group {
  group = Group(days(2, 6))
  group.add_camper(group.bo, days(2, 4))
  group.add_camper(group.cy, days(3, 5), party: 3)
  group
}

// Returns the lake group, and the id of Bo's stove.
pub fn with_stove() -> (Group, Text) {
  lake = lake_group()
  (lake, lake.pledge(lake.bo, lake.add_need("Stove")))
}

// Each can take over from the one before.
//
//     Night  Fri 2  Sat 3  Sun 4  Mon 5  Tue 6  Wed 7  Thu 8
//     Bo       x      x
//     Cy              x      x      x
//     Di                            x      x      x
//     Ann                                                x
pub fn staggered_group() -> Group {
  group = Group(days(2, 9))
  group.change_stay(group.ann, days(8, 9))
  group.add_camper(group.bo, days(2, 4))
  group.add_camper(group.cy, days(3, 6))
  group.add_camper(group.di, days(5, 8))
  group
}

// This and the next two return the staggered group, and the id of Bo's stove.
pub fn asked_of_cy() -> (Group, Text) {
  group = staggered_group()
  stove = group.pledge(group.bo, group.add_need("Stove"))
  group.ask(group.bo, stove, group.cy)
  (group, stove)
}

pub fn kept_by_cy() -> (Group, Text) {
  (group, stove) = asked_of_cy()
  group.accept(group.cy, stove)
  (group, stove)
}

// The stove's line is Bo, Cy, Di and Ann.
pub fn full_line() -> (Group, Text) {
  (group, stove) = kept_by_cy()
  group.hand_over(group.cy, stove, group.di)
  group.hand_over(group.di, stove, group.ann)
  (group, stove)
}

// Skips to this time on a day in July, in UTC. Sessions don't last that long, so each signs in
// again.
pub fn Group.on_july(self, day: Int, time: Duration) -> Group {
  move_clock(Duration.from_ms((july(day).start_of_day() + time).ms() - checkpoint().at))
  Group {
    ..self,
    ann: signed_in("Ann"),
    bo: signed_in("Bo"),
    cy: signed_in("Cy"),
    di: signed_in("Di"),
  }
}

pub fn signed_in(name: Str) -> TestClient {
  signing_in = Server.account.sign_in("{name}@example.com", "a-password")
  as_user(name).with_login(anonymous().post_call(signing_in))
}

pub fn Group.add_camper(self, camper: TestClient, stay: Stay, party: Int = 1, name: Text? = none) {
  chosen = name else camper.send(Server.account.my_name())
  camper.send(Server.invitations.accept(@trip, @code, Attendance { stay, party }, chosen))
}

pub fn Group.plan(self, camper: TestClient) -> Plan { camper.send(Server.plans.one(@trip)) }

pub fn Group.open(self, camper: TestClient, screen: Str = "") -> BrowserTab {
  camper.open_tab("/trips/{@trip}{screen}")
}

// The call that saves new dates, from a form that's up to date.
pub fn Group.changing_stay(self, camper: TestClient, stay: Stay) -> ExportCall<Attendance> {
  Plan { me, pledges: all, first_day_left, .. } = @plan(camper)
  change =
    Edit.of(Attendance { stay: me.stay, party: me.party }, Attendance { stay, party: me.party })
  warned = undoing.warnings_for(all, me.id, stay, first_day_left)
  Server.campers.set_dates(@trip, Seen.of(warned), change)
}

pub fn Group.change_stay(self, camper: TestClient, stay: Stay) {
  _ = camper.send(@changing_stay(camper, stay))
}

// The call that removes a camper, from a screen that shows no gear of theirs in a keeper's hands.
pub fn Group.removing(self, camper: Camper) -> ExportCall<()> {
  warned = undoing.endings_without(@plan(@ann).pledges.map(it => it.gear), camper.id)
  Server.campers.remove(@trip, Seen.of(CamperRemoval { camper }), Seen.of(warned))
}

pub fn Group.add_need(self, name: Str, rate: Rate = :whole_camp) -> Need {
  details = NeedDetails { name, rate }
  Need { id: @ann.send(Server.needs.add(@trip, details)), details }
}

// Returns the new item's id.
pub fn Group.pledge(self, owner: TestClient, need: Need) -> Text {
  owner.send(Server.pledges.add(@trip, Seen.of(need), 1, ""))
  @plan(owner).pledges.last()?.gear.id else panic("the pledge is missing")
}

// An item as a screen that's up to date shows it.
pub fn Group.seen(self, item_id: Str) -> Seen<Gear> {
  pledged = @plan(@ann).pledges
  Seen.of(pledged.first_where(it => it.gear.id == item_id)?.gear else panic("it isn't pledged"))
}

// As in "Cy Di".
pub fn Group.keepers(self, item_id: Str) -> Text {
  @seen(item_id).value.keepers.map(it => it.name).join(" ")
}

// What's arranged for an item that has no keeper.
pub fn Group.handover(self, item_id: Str) -> Handover<Camper> {
  gear = @seen(item_id).value
  expect gear.keepers.is_empty()
  gear.next_handover
}

pub fn Group.ask(self, camper: TestClient, item_id: Str, keeper: TestClient) {
  camper.send(Server.keeping.ask(@trip, @seen(item_id), @plan(keeper).me.id))
}

pub fn Group.offer(self, camper: TestClient, item_id: Str) {
  camper.send(Server.keeping.offer(@trip, @seen(item_id)))
}

pub fn Group.accept(self, camper: TestClient, item_id: Str) {
  camper.send(Server.keeping.accept(@trip, @seen(item_id)))
}

// Several items, as a screen that's up to date shows them.
fn Group.all_seen(self, item_ids: [Text]) -> Seen<List<Terms>> {
  Seen.of(item_ids.map(id => Terms(@seen(id).value)))
}

pub fn Group.asking_all(self, item_ids: [Text], keeper: TestClient) -> ExportCall<()> {
  Server.keeping.ask_all(@trip, @all_seen(item_ids), @plan(keeper).me.id)
}

pub fn Group.accepting_all(self, item_ids: [Text]) -> ExportCall<()> {
  Server.keeping.accept_all(@trip, @all_seen(item_ids))
}

pub fn Group.call_off(self, camper: TestClient, item_id: Str, step: Int = 0) {
  camper.send(Server.keeping.call_off(@trip, @seen(item_id), step))
}

pub fn Group.hand_over(self, giver: TestClient, item_id: Str, keeper: TestClient) {
  @ask(giver, item_id, keeper)
  @accept(keeper, item_id)
}
