// What a decision would undo. The page works that out, puts it in words in site/src/warnings.stet,
// and sends it with the decision. The server works it out again, and refuses if the two differ.
//
// - Removing a camper, a need or a trip sends a Custody for each of its items that a keeper has.
// - Removing a camper also sends an Ending for each item whose line it would cut short.
// - New dates send a Warning for each item whose line they would cut short. That takes three steps.
//   An Upset is what they do to one handover, going by dates alone. A Setback is an item's first
//   such handover, with the Outcome that it has by now. A Warning is what the form says of that.
import time { Date }
import ./camper { Camper }
import ./gear { Gear }
import ./plan { Pledge }
import ./stay { Stay }

// An item that's in a keeper's hands.
pub data Custody { item_id: Text, keeper_id: Text }

pub fn custody_of(items: [Gear]) -> List<Custody> {
  items
    .filter(it => it.is_in_keepers_hands())
    .map(it => Custody { item_id: it.id, keeper_id: it.in_hands_of().id })
}

// The gear that has to be returned before this camper can drop out.
pub fn stopping_drop_out(pledges: [Pledge], camper_id: Str) -> List<Pledge> {
  pledges.filter(it => it.gear.has_passed_through(camper_id))
}

// A camper who is to be removed, and who now has each item that they've handed over or been handed.
pub data CamperRemoval { camper: Camper, held: List<Custody> = [] }

pub fn CamperRemoval.new(camper: Camper, items: [Gear]) -> CamperRemoval {
  CamperRemoval { camper, held: custody_of(items.filter(it => it.has_passed_through(camper.id))) }
}

// An item's handovers that would end, from this giver to the end of its line. The last may be a
// request or an offer.
pub data Ending { item_id: Text, giver_id: Text, keeper_ids: List<Text>, is_last_agreed: Bool }

pub fn endings_without(items: [Gear], camper_id: Str) -> List<Ending> {
  claim every gear in items {
    if first_ended_without(gear, camper_id) is some(step) {
      result.any(it => it.covers(gear, step))
    }
  }

  items.filter_map(gear => {
    step = try first_ended_without(gear, camper_id)
    Ending {
      item_id: gear.id,
      giver_id: gear.in_line(step).id,
      keeper_ids: gear.receivers_from(step).map(it => it.id),
      is_last_agreed: gear.next_handover.partner() is none,
    }
  })
}

// The first handover that would end if this camper came off the trip. All the later ones would too.
pub fn first_ended_without(gear: Gear, camper_id: Str) -> Int? {
  claim every step in 0..(result else gear.handover_count()) {
    gear.owner.id != camper_id and gear.receiver(step).id != camper_id
  }

  claim if result is some(step) { 0 <= step < gear.handover_count() }

  for step in 0..gear.handover_count() {
    if gear.owner.id == camper_id or gear.receiver(step).id == camper_id { return step }
  }

  none
}

pub spec fn Ending.covers(self, gear: Gear, first: Int) -> Bool {
  @item_id == gear.id
    and every step in first..gear.handover_count() { @keeper_ids.has(gear.receiver(step).id) }
}

// What new dates do to a handover. Either way, all the later ones lapse.
pub type Upset = lapses | is_asked_again

pub fn upset_at(gear: Gear, step: Int, camper_id: Str, stay: Stay) -> Upset? {
  giver = gear.in_line(step)
  keeper = gear.receiver(step)
  if giver.id != camper_id and keeper.id != camper_id { return none }
  givers_stay = if giver.id == camper_id { stay } else { giver.stay }
  keepers_stay = if keeper.id == camper_id { stay } else { keeper.stay }
  if not keepers_stay.can_take_over_from(givers_stay) { return :lapses }
  has_said_yes = step < gear.keepers.size or gear.next_handover is :offered(_)
  if has_said_yes and givers_stay.leaves < giver.stay.leaves { :is_asked_again } else { none }
}

// The first handover that wouldn't stand if this camper changed to this stay.
pub fn first_upset(gear: Gear, camper_id: Str, stay: Stay) -> (Int, Upset)? {
  claim every step in 0..(result?.0 else gear.handover_count()) {
    upset_at(gear, step, camper_id, stay) is none
  }

  claim if result is some((step, upset)) {
    0 <= step < gear.handover_count() and upset_at(gear, step, camper_id, stay) == upset
  }

  for step in 0..gear.handover_count() {
    if upset_at(gear, step, camper_id, stay) is some(upset) { return (step, upset) }
  }

  none
}

// Whether this stay would end a handover that has happened, or make it a request.
pub fn would_undo_handover(gear: Gear, camper_id: Str, stay: Stay) -> Bool {
  first_upset(gear, camper_id, stay) is some((step, _)) and gear.has_happened(step)
}

// An Upset, once the clock is taken into account.
pub type Outcome =
  | lapses
  | is_asked_again
  | is_too_late  // It becomes a request, but the new leaving day has passed.
  | is_refused   // It has happened, so the dates can't be saved.

// The first of an item's handovers that wouldn't stand. All the later ones lapse.
pub data Setback { pledge: Pledge, step: Int, outcome: Outcome }

pub fn setbacks_for(
  pledges: [Pledge],
  camper_id: Str,
  stay: Stay,
  first_day_left: Date,
) -> List<Setback> {
  pledges.filter_map(it => setback_for(it, camper_id, stay, first_day_left))
}

fn setback_for(pledge: Pledge, camper_id: Str, stay: Stay, first_day_left: Date) -> Setback? {
  (step, upset) = try first_upset(pledge.gear, camper_id, stay)
  Setback {
    pledge,
    step,
    outcome: match upset {
      _ if pledge.gear.has_happened(step) => :is_refused
      :lapses => :lapses
      :is_asked_again => if stay.leaves < first_day_left { :is_too_late } else { :is_asked_again }
    },
  }
}

// If an item's only handover lapses, the form needn't say which.
pub fn Setback.names_keeper(self) -> Bool {
  @outcome is not :lapses or @pledge.gear.handover_count() > 1
}

// All that the form says of a setback. It has no more, or a change that leaves the words the same
// would stop a save.
pub data Warning { item_id: Text, outcome: Outcome, keeper_id: Text?, later_ids: List<Text> }

pub fn Warning.new(setback: Setback) -> Warning {
  (gear, step) = (setback.pledge.gear, setback.step)
  Warning {
    item_id: gear.id,
    outcome: setback.outcome,
    keeper_id: if setback.names_keeper() { gear.receiver(step).id } else { none },
    later_ids: gear.receivers_from(step + 1).map(it => it.id),
  }
}

// What the dates form has to have said, for a save to go through.
pub fn warnings_for(
  pledges: [Pledge],
  camper_id: Str,
  stay: Stay,
  first_day_left: Date,
) -> List<Warning> {
  claim every pledge in pledges {
    if first_upset(pledge.gear, camper_id, stay) is some((step, upset))
        and not pledge.gear.has_happened(step) {
      result.any(it => it.covers(pledge.gear, step, upset))
    }
  }

  pledges.filter_map(it => Warning(try setback_for(it, camper_id, stay, first_day_left)))
}

pub spec fn Warning.covers(self, gear: Gear, first: Int, upset: Upset) -> Bool {
  @item_id == gear.id
    and (if upset is :lapses {
      @outcome is :lapses
    } else {
      @outcome is :is_asked_again | :is_too_late
    })
    and (@keeper_id == gear.receiver(first).id
      or (@keeper_id is none and gear.handover_count() == 1))
    and every step in first + 1..gear.handover_count() { @later_ids.has(gear.receiver(step).id) }
}
