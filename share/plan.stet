// All that a camper may see of a trip. The screens work out their charts and lists from it.
import ./camper { Camper }
import ./need { Need }
import ./trip_details { TripDetails }

pub data Plan {
  trip_id: Text,
  details: TripDetails,
  organizer_id: Text,
  is_over: Bool,
  me: Camper,
  may_organize: Bool,
  campers: List<Camper>,  // in the order that they arrive
  needs: List<Need>,      // in the order that they were listed
}

pub fn Plan.may_edit_needs(self) -> Bool { @may_organize and not @is_over }
