import calls { Edit, Seen }
import server/access_test { Customer }
import server/scenarios { anonymous, checkpoint }
import server/two_worlds
import ../share/stay { days }
import ../share/trip_details { TripDetails }
import ./account { joined, mailed_code }
import ./group { Group, lake_group, lake_trip }
import ./main { play }
import ./trips { Deletion }
import ./invitations
import ./needs { Removal }
import ./pledges
import ./packing
import ./campers
import ./reset

// This fails if one group can see or change another's trip. It finds each export by itself.
test "each route keeps groups apart" with scenarios {
  set_time_limit(5m)
  access_test.run(play, set_up_group, [
    :shared("/_calls/account/join"),
    :shared("/_calls/reset/*"),
    // An invitation link works for whoever has it. invitations.tests tries wrong codes.
    :shared_input("POST /_calls/invitations/preview", "trip_id"),
    :shared_input("POST /_calls/invitations/preview", "code"),
    :shared_input("POST /_calls/invitations/accept", "trip_id"),
    :shared_input("POST /_calls/invitations/accept", "code"),
  ])
}

// This plays a scene twice, changing only the secret, and fails if any route then sends an outsider
// something different.
test "even with the link, an outsider learns nothing of a trip's notes, gear or campers' dates"
    with scenarios {
  set_time_limit(5m)
  two_worlds.run(
    play,
    worlds => {
      (lake, outsider) = (lake_group(), joined("Mal"))
      _ = outsider.send(Server.invitations.preview(lake.trip, lake.code))

      // These guesses about the tent are right only in the world without the secret.
      tent = lake.pledge(lake.cy, lake.add_need("Tent"))
      guesses = [lake.asking_all([tent], lake.ann), lake.accepting_all([tent])]
      _ = worlds.secretly(owner: lake.ann, outsiders: [outsider, anonymous()], () => {
        lake.offer(lake.ann, tent)
        lake.change_stay(lake.bo, days(3, 4))
        _ = lake.pledge(lake.bo, lake.add_need("Stove"))
        details = lake_trip(days(2, 6))
        with_notes = Edit.of(details, TripDetails { ..details, notes: "The gate's code is 4471." })
        lake.ann.post_call(Server.trips.update(lake.trip, with_notes))
      })

      _ = outsider.post_call(Server.campers.leave(lake.trip))
      for caller in [outsider, anonymous()] {
        for guess in guesses { _ = caller.post_call(guess) }
      }

      // A reset signs its account out, so these use other accounts than the outsiders' own.
      for (caller, name) in [(outsider, "eve"), (anonymous(), "flo")] {
        (_, since) = (joined(name), checkpoint())
        caller.send(Server.reset.send_link("{name}@example.com"))
        caller.send(Server.reset.set_password(mailed_code(name, since), "another-password"))
      }
    },
    except: ["POST /_calls/invitations/accept"],
  )
}

// This is called for each of two groups, on one server.
fn set_up_group(name: Str) -> Customer {
  (organizer, signed_out) = (joined(name), joined("old-{name}"))
  expect signed_out.post("/_calls/sign_out", "").status() == 204
  trip = organizer.send(Server.trips.start(TripDetails {
    ..lake_trip(days(2, 6)),
    name: "{name}'s trip",
  }))

  code = organizer.send(Server.invitations.code(trip))
  group = Group {
    trip,
    code,
    ann: organizer,
    bo: joined("bo-{name}"),
    cy: joined("cy-{name}"),
    di: joined("di-{name}"),
  }

  _ = group.bo.send(Server.invitations.preview(trip, code))
  group.add_camper(group.bo, days(2, 4))
  group.add_camper(group.cy, days(3, 5))
  group.change_stay(group.cy, days(2, 5))
  plan_gear(group, name)
  wind_up_another_trip(group)

  removing_cy = group.ann.new_call(group.removing(group.plan(group.cy).me))
  Customer {
    people: [group.ann, group.bo],
    refused: [(signed_out, "/_calls/account/my_name")],
    leavers: [(group.cy, removing_cy)],
  }
}

// Sends the calls whose arguments have to agree, which the tests above can't make up.
fn plan_gear(group: Group, name: Str) {
  trip = group.trip
  group.ann.send(Server.needs.add_basics(trip))
  unwanted = Removal { need: group.add_need("{name}'s kayak"), item_ids: [] }
  group.ann.send(Server.needs.remove(trip, Seen.of(unwanted)))
  stove = group.add_need("{name}'s stove")
  _ = group.ann.send(Server.needs.update(trip, stove.id, Edit.of(stove.details, stove.details)))

  item = group.pledge(group.bo, stove)
  group.offer(group.ann, item)
  group.call_off(group.bo, item)
  group.hand_over(group.bo, item, group.ann)
  group.bo.send(Server.packing.set_packed(item, trip, true))
  group.ann.send(Server.packing.set_loaded(item, trip, true))
  group.bo.send(Server.pledges.withdraw(trip, group.seen(group.pledge(group.bo, stove))))

  spare = group.pledge(group.bo, stove)
  group.bo.send(group.asking_all([spare], group.ann))
  group.ann.send(group.accepting_all([spare]))
}

fn wind_up_another_trip(group: Group) {
  details = lake_trip(days(9, 13))
  trip = group.ann.send(Server.trips.start(details))
  other = Group { ..group, trip, code: group.ann.send(Server.invitations.code(trip)) }
  other.add_camper(other.bo, details.dates)
  other.ann.send(other.removing(other.plan(other.bo).me))
  other.ann.send(Server.trips.delete(trip, Seen.of(Deletion { details })))
}
