// Builds plans for the tests of the chart and the packing lists.
import ./handover { Handover }
import ./need { NeedDetails, Rate }
import ./stay { days, july }

pub fn sample_camper(name: Str, arrives: Int, leaves: Int, party: Int = 1) -> Camper {
  Camper { id: name, name, stay: days(arrives, leaves), party }
}

pub fn sample_tent(
  owner: Camper,
  next_handover: Handover<Camper> = :unplanned,
  keepers: [Camper] = [],
) -> Gear {
  Gear { id: owner.id, need_id: "tent", name: "Tent", label: "", owner, keepers, next_handover }
}

// A trip for the nights of July 1 to 6, which needs only tents.
pub fn sample_plan(rate: Rate, campers: [Camper], tents: [Gear]) -> Plan {
  Plan {
    trip_id: "lake",
    details: TripDetails { name: "Lake week", place: "", dates: days(1, 7), notes: "" },
    organizer_id: "Ann",
    is_over: false,
    first_day_left: july(1),
    me: sample_camper("Ann", 1, 7),
    may_organize: true,
    may_pledge: true,
    campers,
    needs: [Need { id: "tent", details: NeedDetails { name: "Tent", rate } }],
    pledges: tents.map(tent => Pledge { gear: tent, title: tent.name }),
  }
}
