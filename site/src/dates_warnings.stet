// What a camper's new dates would do to handovers, for the form to say before they're saved.
import locale
import ../../share/custody
import ../../share/gear { Upset }
import ../../share/plan { Plan, Pledge }
import ../../share/stay { Stay }
import ./dates
import ./wording

// The first of an item's handovers that wouldn't stand.
data Setback { pledge: Pledge, step: Int, upset: Upset }

pub fn warnings(plan: Plan, stay: Stay) -> List<Text> {
  held = plan.pledges.filter(it => it.gear.would_undo_handover(plan.me.id, stay))
  if not held.is_empty() {
    return ["{custody.who_has(held)} These dates would undo a handover that has happened."]
  }

  setbacks = plan.pledges.filter_map(pledge => {
    (step, upset) = try pledge.gear.first_upset(plan.me.id, stay)
    Setback { pledge, step, upset }
  })

  [
    lapses(setbacks.filter(it => it.upset is :lapses)),
    requests(setbacks.filter(it => it.upset is :is_asked_again), stay),
    setbacks.filter_map(it => wording.later_handovers(it.pledge, it.step)).join(" "),
  ].filter(it => not it.is_empty())
}

fn lapses(setbacks: [Setback]) -> Text {
  if setbacks.is_empty() { return "" }
  items = setbacks.map(it => {
    (gear, title) = (it.pledge.gear, it.pledge.full_title())
    if gear.handover_count() == 1 { title } else { "{title} to {gear.receiver(it.step).name}" }
  })

  "These dates would call off the handover of {locale.list(items)}."
}

// It's the giver who reads this, so at step 0 the item is their own.
fn requests(setbacks: [Setback], stay: Stay) -> Text {
  if setbacks.is_empty() { return "" }
  by_keeper = setbacks.group_by(it => it.pledge.gear.receiver(it.step).id).map((_, theirs) => {
    keeper = theirs[0].pledge.gear.receiver(theirs[0].step)
    "{keeper.name} will be asked again to keep {item_list(theirs)}."
  })

  gear = if setbacks.all(it => it.step == 0) { "your gear" } else { "that gear" }
  "{by_keeper.join(" ")} Without a yes by {dates.day(stay.leaves)}, {gear} goes home with you."
}

// As in "your Axe, Pot and Bo's Stove".
fn item_list(setbacks: [Setback]) -> Text {
  own = setbacks.filter(it => it.step == 0).map(it => it.pledge.title)
  listed = locale.list(own + setbacks.filter(it => it.step > 0).map(it => it.pledge.full_title()))
  if own.is_empty() { listed } else { "your {listed}" }
}
