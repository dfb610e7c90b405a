// Who may do what about an item's handover. The plan asks this too, so the page offers only what
// the server would allow.
import ../share/camper { Camper }
import ../share/gear { Gear }
import ../share/handover { Move }
import ./calendar

// Returns why this camper may not make this move, or none if they may.
pub fn refusal(gear: Gear, camper: Camper, move: Move, now: Moment) -> Text? {
  claim (result is none) == may_move(gear, camper, move, now)

  // A late yes would have the chart count something that has really gone home. But a handover
  // that never happened can still be called off, which puts the chart right.
  if move is not :call_off and calendar.has_passed(gear.owner.stay.leaves, now) {
    return "It's too late for that, since {gear.owner.name} has already left the camp."
  }

  is_owner = camper.id == gear.owner.id
  match move {
    :ask if is_owner => why_taken(gear)
    :ask => "Only its owner can ask someone to keep it."
    :offer => if why_taken(gear) is some(reason) { reason } else { why_unfit(gear, camper) }
    :accept => why_not_accept(gear, camper)
    :call_off if gear.handover_count() == 0 => "That has already been called off."
    :call_off if is_owner or gear.receiver(0).id == camper.id => none
    :call_off => "Only the two people in a handover can call it off."
  }
}

spec fn may_move(gear: Gear, camper: Camper, move: Move, now: Moment) -> Bool {
  (is_owner, leaving_day) = (camper.id == gear.owner.id, gear.owner.stay.leaves)
  if gear.keepers.first() is some(keeper) {
    return move is :call_off and (is_owner or camper.id == keeper.id)
  }

  match (move, gear.next_handover) {
    (:call_off, :asked(keeper) | :offered(keeper)) => is_owner or camper.id == keeper.id
    _ if calendar.has_passed(leaving_day, now) => false
    (:ask, :unplanned | :declined(_) | :lapsed) => is_owner
    (:offer, :unplanned | :declined(_) | :lapsed) =>
      not is_owner and camper.stay.arrives <= leaving_day < camper.stay.leaves
    (:accept, :asked(keeper)) => camper.id == keeper.id
    (:accept, :offered(_)) => is_owner
    else => false
  }
}

// Returns why this camper can't be the item's keeper, or none if they can.
pub fn why_unfit(gear: Gear, keeper: Camper) -> Text? {
  if keeper.id == gear.owner.id { return "An item's keeper can't be its owner." }
  if keeper.stay.can_take_over_from(gear.owner.stay) { return none }
  "A keeper has to be there on the day that {gear.owner.name} leaves, and stay longer."
}

fn why_taken(gear: Gear) -> Text? {
  if gear.keepers.first() is some(keeper) { return "{keeper.name} is already keeping it." }
  match gear.next_handover {
    :asked(keeper) => "{keeper.name} has already been asked to keep it."
    :offered(keeper) => "{keeper.name} has already offered to keep it."
    :unplanned | :declined(_) | :lapsed => none
  }
}

fn why_not_accept(gear: Gear, camper: Camper) -> Text? {
  if not gear.keepers.is_empty() { return why_taken(gear) }
  answerer = match gear.next_handover {
    :asked(keeper) => keeper
    :offered(_) => gear.owner
    :unplanned | :declined(_) | :lapsed => return "That's no longer waiting for an answer."
  }

  if camper.id == answerer.id { none } else { "Only {answerer.name} can accept that." }
}
