import calls { Edit, Seen }
import server/access_test { Customer }
import server/scenarios
import ../share/stay { days }
import ../share/trip_details { TripDetails }
import ./account { joined }
import ./group { Group }
import ./main { play }
import ./trips { lake_trip }
import ./invitations
import ./needs
import ./pledges
import ./packing
import ./campers

// This fails if one group can see or change another's trip. It finds each export by itself.
test "each route keeps groups apart" with scenarios {
  set_time_limit(5m)
  access_test.run(play, set_up_group, [
    :shared("/_calls/account/join"),
    :shared("/_calls/reset/*"),
    // An invitation link works for whoever has it. invitations.tests tries wrong codes.
    :shared_input("POST /_calls/invitations/preview", "trip_id"),
    :shared_input("POST /_calls/invitations/preview", "code"),
    :shared_input("POST /_calls/invitations/accept", "trip_id"),
    :shared_input("POST /_calls/invitations/accept", "code"),
  ])
}

// This is called for each of two groups, on one server.
fn set_up_group(name: Str) -> Customer {
  (organizer, signed_out) = (joined(name), joined("old-{name}"))
  expect signed_out.post("/_calls/sign_out", "").status() == 204
  trip = organizer.send(Server.trips.start(TripDetails {
    ..lake_trip(days(2, 6)),
    name: "{name}'s trip",
  }))

  code = organizer.send(Server.invitations.code(trip))
  group = Group { trip, code, ann: organizer, bo: joined("bo-{name}"), cy: joined("cy-{name}") }
  _ = group.bo.send(Server.invitations.preview(trip, code))
  group.add_camper(group.bo, days(2, 4))
  group.add_camper(group.cy, days(3, 5))
  group.ann.send(Server.needs.add_basics(trip))
  stove = group.add_need("{name}'s stove")
  _ = group.ann.send(Server.needs.update(trip, stove.id, Edit.of(stove.details, stove.details)))
  item = group.pledge(group.bo, stove)
  group.offer(group.ann, item)
  group.call_off(group.bo, item)
  group.hand_over(group.bo, item, group.ann)
  group.bo.send(Server.packing.set_packed(item, trip, true))
  group.ann.send(Server.packing.set_loaded(item, trip, true))
  group.bo.send(Server.pledges.withdraw(trip, group.seen(group.pledge(group.bo, stove))))

  removing_cy = group.ann.new_call(Server.campers.remove(trip, Seen.of(group.plan(group.cy).me)))
  Customer {
    people: [group.ann, group.bo],
    refused: [(signed_out, "/_calls/account/my_name")],
    leavers: [(group.cy, removing_cy)],
  }
}
