// The sentences that say where an item is, and what's been arranged for it.
import ../../share/gear { Gear }
import ./dates

pub fn arrangement(gear: Gear) -> Text {
  leaving = dates.day(gear.owner.stay.leaves)
  goes_home = "Goes home on {leaving}"
  match gear.handover {
    :unplanned => "{goes_home}."
    :asked(keeper) => "{goes_home}, unless {keeper.name} agrees to keep it."
    :offered(keeper) => "{goes_home}, unless {gear.owner.name} accepts {keeper.name}'s offer."
    :agreed(keeper) => "{keeper.name} keeps it from {leaving} to {dates.day(keeper.stay.leaves)}."
    :declined(keeper) => "{goes_home}. {keeper.name} can't keep it."
    :lapsed => "{goes_home}. Its handover is off, because someone's plans changed."
  }
}

// If the owner and the keeper share no night, they could miss each other.
pub fn timing_warning(gear: Gear) -> Text? {
  keeper = try gear.handover.partner()
  if keeper.stay.arrives != gear.owner.stay.leaves { return none }
  "{keeper.name} arrives on the day that {gear.owner.name} leaves, so agree on a time."
}
