import server/access_test { Customer }
import server/scenarios
import ../share/stay { days }
import ./account { joined }
import ./main { play }
import ./trips { lake_trip }

// This fails if one group can see or change another's trip. It finds each export by itself.
test "each route keeps groups apart" with scenarios {
  set_time_limit(5m)
  access_test.run(play, set_up_group, [
    :shared("/_calls/account/join"),
    :shared("/_calls/reset/*"),
  ])
}

// This is called for each of two groups, on one server.
fn set_up_group(name: Str) -> Customer {
  (organizer, signed_out) = (joined(name), joined("old-{name}"))
  expect signed_out.post("/_calls/sign_out", "").status() == 204
  _ = organizer.send(Server.trips.start(lake_trip(days(2, 6))))
  Customer { people: [organizer], refused: [(signed_out, "/_calls/account/my_name")] }
}
