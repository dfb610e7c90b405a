// The sentences that say where an item is, what's been arranged for it, and what's short.
// warnings.stet has those that come before a decision.
import locale
import time { Date }
import ../../share/chart { Cell }
import ../../share/gear { Gear }
import ../../share/need { Need }
import ../../share/plan { Pledge }
import ../../share/sentences
import ./dates

// What to say under an item's name. If it's waiting for this camper's answer, that's the question.
pub fn summary(pledge: Pledge) -> Text {
  gear = pledge.gear
  if pledge.awaits_my_answer() and gear.next_handover.partner() is some(keeper) {
    giver = gear.last_in_line()
    proposal = if gear.next_handover is :asked(_) {
      "{giver.name} asks you"
    } else {
      "{keeper.name} offers"
    }

    return sentences.join([
      agreed_line(gear),
      "{proposal} to keep it from {dates.day(giver.stay.leaves)}, and take it home on {dates.day(keeper.stay.leaves)}.",
    ])
  }

  "Arrives on {dates.day(gear.owner.stay.arrives)}. {arrangement(pledge)}"
}

pub fn arrangement(pledge: Pledge) -> Text {
  sentences.join([agreed_line(pledge.gear), outlook(pledge)])
}

fn agreed_line(gear: Gear) -> Text {
  sentences.join(List.filled_by(gear.keepers.size, step => {
    keeper = gear.keepers[step]
    "{keeper.name} keeps it from {dates.day(gear.in_line(step).stay.leaves)} to {dates.day(keeper.stay.leaves)}."
  }))
}

// What becomes of an item when the last person in its line leaves.
fn outlook(pledge: Pledge) -> Text {
  gear = pledge.gear
  giver = gear.last_in_line()
  leaving = dates.day(giver.stay.leaves)
  goes_with_giver = "Goes home with {giver.name} on {leaving}"
  goes_home = if gear.keepers.is_empty() { "Goes home on {leaving}" } else { goes_with_giver }
  match gear.next_handover {
    :unplanned => if gear.keepers.is_empty() { "{goes_home}." } else { "" }
    :asked(keeper) if pledge.is_too_late =>
      "{goes_with_giver}. {keeper.name} was asked to keep it, but it's too late to accept."
    :offered(keeper) if pledge.is_too_late =>
      "{goes_with_giver}. {keeper.name} offered to keep it, but it's too late to accept."
    :asked(keeper) => "{goes_home}, unless {keeper.name} agrees to keep it."
    :offered(keeper) => "{goes_home}, unless {giver.name} accepts {keeper.name}'s offer."
    :declined(keeper) => "{goes_home}. {keeper.name} can't keep it."
    :lapsed if gear.keepers.is_empty() =>
      "{goes_home}. Its handover is off, because someone's plans changed."
    :lapsed => "{goes_home}. Its next handover is off, because someone's plans changed."
  }
}

// What the keeper at this place in an item's line has to do.
pub fn keepers_duty(pledge: Pledge, place: Int) -> Text {
  gear = pledge.gear
  giver = gear.in_line(place - 1)
  get_it = "Get it from {giver.name} by {dates.day(giver.stay.leaves)}"
  if place < gear.keepers.size { return "{get_it}." }
  sentences.join([
    "{get_it}, and give it back to {gear.owner.name} after the trip.",
    outlook(pledge),
  ])
}

// If a giver and a keeper share no night, they could miss each other. With `only_for`, this leaves
// out the pairs that that camper isn't in.
pub fn timing_warning(pledge: Pledge, only_for: Text? = none) -> Text? {
  gear = pledge.gear
  var warnings = List<Text>()
  for step in 0..if pledge.is_too_late { gear.keepers.size } else { gear.handover_count() } {
    giver = gear.in_line(step)
    keeper = gear.receiver(step)
    if only_for is some(id) and id != giver.id and id != keeper.id { continue }
    if keeper.stay.arrives == giver.stay.leaves {
      warnings.push(
        "{keeper.name} arrives on the day that {giver.name} leaves, so agree on a time."
      )
    }
  }

  if warnings.is_empty() { none } else { sentences.join(warnings) }
}

pub fn whereabouts(gear: Gear, night: Date) -> Text {
  if gear.holder_on(night) is some(holder) { return "Here, with {holder.name}" }
  if gear.has_gone_home_by(night) { "Gone home with {gear.carrier().name}" } else { "Not here yet" }
}

pub fn shortage(need: Need, cell: Cell) -> Text {
  amount = if cell.present == 0 { "none" } else { "{cell.shortfall()} short" }
  "{need.details.name}: {amount} on {dates.day(cell.night)}"
}

// Says how many of these items have left by this night, and with whom.
pub fn who_took(pledges: [Pledge], night: Date) -> Text {
  carriers = pledges.filter(it => it.gear.has_gone_home_by(night)).map(it => it.gear.carrier())
  names = Map.of(carriers, it => (it.id, it.name)).values()
  "{carriers.size.with_noun("goes", "go")} home with {locale.list(names)}"
}
