// What campers read: the list of their trips, and each trip's plan.
import server/backend { Now, User }
import ../share/chart { Chart }
import ../share/coverage { Coverage }
import ../share/gear { Gear, with_titles }
import ../share/plan { Plan, Pledge }
import ../share/trip_details { TripDetails }
import ./access { Viewer }
import ./calendar
import ./moves
import ./state { State }

export query one(user: User, db: State, now: Now, trip_id: Text) -> Plan {
  // The charts and lists are worked out from just what's saved, with each row in the plan once.
  claim if succeeds {
    db.has_details(trip_id, result.details)
      and db.has_just_campers(trip_id, result.campers)
      and db.has_just_needs(trip_id, result.needs)
      and db.has_just_gear(trip_id, result.pledges.map(it => it.gear))
  }

  claim if succeeds {
    result.me.id == user.id and db.has_camper(trip_id, result.me)
  }

  plan_for(db, access.viewer(db, user, trip_id), now)
}

fn plan_for(db: State, viewer: Viewer, now: Moment) -> Plan {
  Plan {
    trip_id: viewer.trip_id,
    details: viewer.details(),
    organizer_id: viewer.organizer_id(),
    is_over: viewer.is_trip_over(now),
    first_day_left: calendar.first_day_left(now),
    me: viewer.me(db),
    may_organize: viewer.is_organizer(),
    may_pledge: not viewer.is_trip_over(now) and not viewer.has_left(db, now),
    campers: viewer.campers(db).sorted_by(it => (it.stay.arrives, it.stay.leaves, it.name[..])),
    needs: viewer.needs(db),
    pledges: pledges_for(db, viewer, now),
  }
}

pub fn pledges_for(db: State, viewer: Viewer, now: Moment) -> List<Pledge> {
  claim if succeeds { db.has_just_gear(viewer.trip_id, result.map(it => it.gear)) }
  claim if succeeds {
    result.all(it => db.agrees_on_what_happened(viewer.trip_id, it.gear, now))
  }

  (me, when) = (viewer.me(db), viewer.when(now))
  with_titles(viewer.all_gear(db, now)).map(((gear, title)) => {
    item = viewer.item(db, gear.id)
    Pledge {
      gear,
      title,
      shows_take_back: not when.is_trip_over and item.owner_id == me.id,
      moves: moves.allowed(gear, me, when),
      is_too_late: moves.is_too_late(gear, when),
      is_packed: item.is_packed,
      is_loaded: item.loaded_by == me.id,
    }
  })
}

pub data TripSummary {
  key id: Text,
  details: TripDetails,
  is_over: Bool,
  people: Int,
  has_needs: Bool,
  coverage: Coverage,
  questions: Int,
}

// Lists the soonest trip first.
export query mine(user: User, db: State, now: Now) -> List<TripSummary> {
  claim if succeeds {
    every trip in result {
      db.campers.has((trip.id, user.id)) and db.has_details(trip.id, trip.details)
    }
  }

  access.own_trips(db, user)
    .map(trip_id => summary(plan_for(db, access.viewer(db, user, trip_id), now)))
    .sorted_by(trip => trip.details.dates.arrives)
}

fn summary(plan: Plan) -> TripSummary {
  TripSummary {
    id: plan.trip_id,
    details: plan.details,
    is_over: plan.is_over,
    people: plan.campers.sum(camper => camper.party),
    has_needs: not plan.needs.is_empty(),
    coverage: Coverage(plan, Chart(plan).short_nights()),
    questions: plan.questions().size,
  }
}
