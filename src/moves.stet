// Who may do what about an item's handovers, and until when. The plan asks this too, so the page
// offers only what the server would allow.
import calls
import ../share/camper { Camper }
import ../share/gear { Gear }
import ../share/handover { Move }
import ./calendar

// When a move is made.
pub data When { now: Moment, is_trip_over: Bool }

// The rule, which the functions below are proved to follow.
pub spec fn may_move(gear: Gear, camper: Camper, move: Move, when: When) -> Bool {
  (last, is_owner) = (gear.keepers.last() else gear.owner, camper.id == gear.owner.id)
  match (move, gear.next_handover) {
    (:call_off(step), _) if step < gear.keepers.size => {
      is_in_it =
        camper.id == gear.keepers[step].id or (step > 0 and camper.id == gear.keepers[step - 1].id)
      (is_owner or (is_in_it and gear.happened <= step + 1))
        and (step < gear.happened or not when.is_trip_over)
    }
    _ if when.is_trip_over => false
    (:call_off(step), :asked(keeper) | :offered(keeper)) =>
      step == gear.keepers.size and (is_owner or camper.id == last.id or camper.id == keeper.id)
    _ if calendar.has_passed(last.stay.leaves, when.now) => false
    (:ask, :unplanned | :declined(_) | :lapsed) => camper.id == last.id
    (:offer, :unplanned | :declined(_) | :lapsed) =>
      not is_owner and camper.stay.arrives <= last.stay.leaves < camper.stay.leaves
    (:accept, :asked(keeper)) => camper.id == keeper.id
    (:accept, :offered(_)) => camper.id == last.id
    else => false
  }
}

// Fails with the reason if this camper may not make this move.
pub fn check_allowed(gear: Gear, camper: Camper, move: Move, when: When) {
  claim succeeds == may_move(gear, camper, move, when)

  refused = refusal(gear, camper, move, when) else return
  match refused {
    :trip_is_over => fail calendar.trip_is_over()
    :forbidden(reason) => fail calls.forbidden(reason)
  }
}

// Refuses a move that has ended with the trip, whichever item it's about. Call it before looking
// any up, so that an old screen is told that the trip is over, and not that an item has changed.
pub fn check_still_possible(move: Move, when: When) {
  claim if fails {
    every gear: Gear {
      every camper: Camper { not may_move(gear, camper, move, when) }
    }
  }

  if when.is_trip_over and move is not :call_off(_) { fail calendar.trip_is_over() }
}

// The moves that this camper may make, in the order of their buttons.
pub fn allowed(gear: Gear, camper: Camper, when: When) -> List<Move> {
  claim every move: Move { result.has(move) == may_move(gear, camper, move, when) }

  var tried: List<Move> = [:ask, :offer, :accept]
  for step in 0..gear.handover_count() {
    invariant every move: Move {
      tried.has(move) == if move is :call_off(it) { it < step } else { true }
    }

    tried.push(:call_off(step))
  }

  tried.filter(move => refusal(gear, camper, move, when) is none)
}

// Whether it has a request or an offer that nobody can accept any more.
pub fn is_too_late(gear: Gear, when: When) -> Bool {
  claim result
    == (gear.next_handover is :asked(_) | :offered(_)
      and every camper: Camper { not may_move(gear, camper, :accept, when) })

  gear.next_handover is :asked(_) | :offered(_)
    and (has_ended_with_trip(gear, :accept, when) or has_giver_left(gear, when))
}

type Refusal = trip_is_over | forbidden(reason: Text)

fn refusal(gear: Gear, camper: Camper, move: Move, when: When) -> Refusal? {
  claim (result is none) == may_move(gear, camper, move, when)

  if has_ended_with_trip(gear, move, when) { return :trip_is_over }
  :forbidden(try why_forbidden(gear, camper, move, when))
}

// A keeper may give an item back after the trip, so a handover that has happened can be called off
// at any time. No other move can be made by then.
fn has_ended_with_trip(gear: Gear, move: Move, when: When) -> Bool {
  when.is_trip_over and not (move is :call_off(step) and gear.has_happened(step))
}

fn has_giver_left(gear: Gear, when: When) -> Bool {
  calendar.has_passed(gear.last_in_line().stay.leaves, when.now)
}

fn why_forbidden(gear: Gear, camper: Camper, move: Move, when: When) -> Text? {
  giver = gear.last_in_line()
  match move {
    :call_off(step) => why_not_call_off(gear, camper, step)
    // A late yes would have the chart count something that has really gone home. But a handover
    // can still be called off, which puts the chart right if the item never changed hands.
    _ if has_giver_left(gear, when) =>
      "It's too late for that, since {giver.name} has already left the camp."
    :ask if camper.id == giver.id => why_taken(gear)
    :ask if gear.keepers.is_empty() => "Only its owner can ask someone to keep it."
    :ask => "{giver.name} is its last keeper, so only they can ask someone else."
    :offer => if why_taken(gear) is some(reason) { reason } else { why_unfit(gear, camper) }
    :accept => why_not_accept(gear, camper)
  }
}

// Returns why this camper can't be the item's next keeper, or none if they can.
pub fn why_unfit(gear: Gear, keeper: Camper) -> Text? {
  giver = gear.last_in_line()
  if keeper.id == gear.owner.id { return "An item's keeper can't be its owner." }
  if keeper.stay.can_take_over_from(giver.stay) { return none }
  "A keeper has to be there on the day that {giver.name} leaves, and stay longer."
}

fn why_taken(gear: Gear) -> Text? {
  match gear.next_handover {
    :asked(keeper) => "{keeper.name} has already been asked to keep it."
    :offered(keeper) => "{keeper.name} has already offered to keep it."
    :unplanned | :declined(_) | :lapsed => none
  }
}

fn why_not_accept(gear: Gear, camper: Camper) -> Text? {
  answerer = match gear.next_handover {
    :asked(keeper) => keeper
    :offered(_) => gear.last_in_line()
    :unplanned | :declined(_) | :lapsed => return "That's no longer waiting for an answer."
  }

  if camper.id == answerer.id { none } else { "Only {answerer.name} can accept that." }
}

fn why_not_call_off(gear: Gear, camper: Camper, step: Size) -> Text? {
  if step >= gear.handover_count() { return "That has already been called off." }
  if camper.id == gear.owner.id { return none }
  if camper.id != gear.in_line(step).id and camper.id != gear.receiver(step).id {
    return "Only the two people in a handover can call it off, or the item's owner."
  }

  if not gear.has_happened(step + 1) { return none }
  "It has since been passed on to {gear.in_hands_of().name}, so only {gear.owner.name} can call that off."
}
