// The sentences that say where an item is, and what's been arranged for it.
import locale
import time { Date }
import ../../share/chart { Cell }
import ../../share/custody
import ../../share/gear { Gear }
import ../../share/need { Need }
import ../../share/plan { Pledge }
import ./dates

// What to say under an item's name. If it's waiting for this camper's answer, that's the question.
pub fn summary(pledge: Pledge) -> Text {
  Gear { owner, next_handover: handover, .. } = pledge.gear
  if pledge.awaits_my_answer() and handover.partner() is some(keeper) {
    proposal = if handover is :asked(_) { "{owner.name} asks you" } else { "{keeper.name} offers" }
    return "{proposal} to keep it from {dates.day(owner.stay.leaves)}, and take it home on {dates.day(keeper.stay.leaves)}."
  }

  "Arrives on {dates.day(owner.stay.arrives)}. {arrangement(pledge)}"
}

pub fn arrangement(pledge: Pledge) -> Text {
  gear = pledge.gear
  leaving = dates.day(gear.owner.stay.leaves)
  goes_home = "Goes home on {leaving}"
  goes_with_owner = "Goes home with {gear.owner.name} on {leaving}"
  if gear.keepers.first() is some(keeper) {
    return "{keeper.name} keeps it from {leaving} to {dates.day(keeper.stay.leaves)}."
  }

  match gear.next_handover {
    :unplanned => "{goes_home}."
    :asked(keeper) if pledge.is_too_late =>
      "{goes_with_owner}. {keeper.name} was asked to keep it, but it's too late to accept."
    :offered(keeper) if pledge.is_too_late =>
      "{goes_with_owner}. {keeper.name} offered to keep it, but it's too late to accept."
    :asked(keeper) => "{goes_home}, unless {keeper.name} agrees to keep it."
    :offered(keeper) => "{goes_home}, unless {gear.owner.name} accepts {keeper.name}'s offer."
    :declined(keeper) => "{goes_home}. {keeper.name} can't keep it."
    :lapsed => "{goes_home}. Its handover is off, because someone's plans changed."
  }
}

pub fn keepers_duty(gear: Gear) -> Text {
  deadline = dates.day(gear.owner.stay.leaves)
  "Get it from {gear.owner.name} by {deadline}, and give it back after the trip."
}

pub fn call_off_warning(pledge: Pledge) -> Text {
  owner = pledge.gear.owner.name
  if pledge.gear.is_in_keepers_hands() {
    with_custody([pledge], "Call this off only if {owner} has it back, or never left it.")
  } else {
    "It will go home with {owner}, which may leave the camp short."
  }
}

// Begins a question's detail with who has any of these items that are in a keeper's hands.
pub fn with_custody(affected: [Pledge], detail: Str) -> Text {
  "{custody.who_has(affected)} {detail}".trim()
}

// If the owner and the keeper share no night, they could miss each other.
pub fn timing_warning(pledge: Pledge) -> Text? {
  gear = pledge.gear
  if gear.handover_count() == 0 { return none }
  keeper = gear.receiver(0)
  if pledge.is_too_late or keeper.stay.arrives != gear.owner.stay.leaves { return none }
  "{keeper.name} arrives on the day that {gear.owner.name} leaves, so agree on a time."
}

pub fn whereabouts(gear: Gear, night: Date) -> Text {
  if gear.holder_on(night) is some(holder) { return "Here, with {holder.name}" }
  if gear.has_gone_home_by(night) { "Gone home with {gear.carrier().name}" } else { "Not here yet" }
}

pub fn shortage(need: Need, cell: Cell) -> Text {
  amount = if cell.present == 0 { "none" } else { "{cell.shortfall()} short" }
  "{need.details.name}: {amount} on {dates.day(cell.night)}"
}

// Says how many of these items have left by this night, and with whom.
pub fn who_took(pledges: [Pledge], night: Date) -> Text {
  carriers = pledges.filter(it => it.gear.has_gone_home_by(night)).map(it => it.gear.carrier())
  names = Map.of(carriers, it => (it.id, it.name)).values()
  "{carriers.size.with_noun("goes", "go")} home with {locale.list(names)}"
}
