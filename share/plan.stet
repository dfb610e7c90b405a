// All that a camper may see of a trip. The screens work out their charts and lists from it.
import json { Json }
import time { Date }
import ./camper { Camper }
import ./gear { Gear }
import ./handover { Move }
import ./need { Need }
import ./trip_details { TripDetails }

// An item, and what this camper may do about it. A decision is about `gear`, and is refused if that
// has changed since it was shown. So whatever can change harmlessly goes beside it.
pub data Pledge {
  gear: Gear,
  title: Text,                    // "Tent", or "Tent #2" if its owner brings several
  shows_take_back: Bool = false,  // even in a keeper's hands, so that its owner can read why not
  moves: List<Move> = [],
  is_too_late: Bool = false,  // It has a request or an offer that can no longer be accepted.
  is_packed: Bool = false,    // by its owner, for the way there
  is_loaded: Bool = false,    // by this camper, for the way home
}

// Tabs that are open on an earlier release know that field by its old name.
pub Pledge is Json { shows_take_back as "may_withdraw" }

pub fn Pledge.full_title(self) -> Text { "{@gear.owner.name}'s {@title}" }

pub fn Pledge.awaits_my_answer(self) -> Bool { @moves.has(:accept) }

pub data Plan {
  trip_id: Text,
  details: TripDetails,
  organizer_id: Text,
  is_over: Bool,
  first_day_left: Date,  // Earlier days have passed, by the server's clock.
  me: Camper,
  may_organize: Bool,
  may_pledge: Bool,
  campers: List<Camper>,  // in the order that they arrive
  needs: List<Need>,      // in the order that they were listed
  pledges: List<Pledge>,  // in the order that they were made
}

pub fn Plan.may_edit_needs(self) -> Bool { @may_organize and not @is_over }

pub fn Plan.may_remove(self, need: Need) -> Bool {
  @may_organize and (not @is_over or @pledges_for(need).any(it => it.gear.is_in_keepers_hands()))
}

pub fn Plan.pledges_for(self, need: Need) -> List<Pledge> {
  @pledges.filter(pledge => pledge.gear.need_id == need.id)
}

pub fn Plan.possible_keepers(self, item: Gear) -> List<Camper> {
  @who_could_take_over(item.last_in_line())
}

// Lists whoever stays longest first.
pub fn Plan.who_could_take_over(self, giver: Camper) -> List<Camper> {
  @campers
    .filter(it => it.stay.can_take_over_from(giver.stay))
    .sorted_by(it => -it.stay.leaves.day_number())
}

// It's too late to ask just when it's too late to pledge: once the trip is over, or this camper's
// leaving day has passed.
pub fn Plan.may_find_keeper(self) -> Bool {
  @may_pledge and not @who_could_take_over(@me).is_empty()
}

// The requests and offers that are waiting for this camper's answer.
pub fn Plan.questions(self) -> List<Pledge> { @pledges.filter(it => it.awaits_my_answer()) }
