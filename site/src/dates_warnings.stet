// What a camper's new dates would do to handovers, for the form to say before they're saved.
import locale
import ../../share/custody
import ../../share/setbacks { Setback }
import ../../share/stay { Stay }
import ./dates
import ./wording

pub fn warnings(setbacks: [Setback], stay: Stay) -> List<Text> {
  held = setbacks.filter(it => it.outcome is :is_refused).map(it => it.pledge)
  if not held.is_empty() {
    return ["{custody.who_has(held)} These dates would undo a handover that has happened."]
  }

  [
    lapses(setbacks.filter(it => it.outcome is :lapses)),
    requests(setbacks.filter(it => it.outcome is :is_asked_again), stay),
    late_requests(setbacks.filter(it => it.outcome is :is_too_late)),
    setbacks.filter_map(it => wording.later_handovers(it.pledge, it.step)).join(" "),
  ].filter(it => not it.is_empty())
}

fn lapses(setbacks: [Setback]) -> Text {
  if setbacks.is_empty() { return "" }
  items = setbacks.map(it => {
    (gear, title) = (it.pledge.gear, it.pledge.full_title())
    if it.names_keeper() { "{title} to {gear.receiver(it.step).name}" } else { title }
  })

  "These dates would call off the handover of {locale.list(items)}."
}

// It's the giver who reads this, so at step 0 the item is their own.
fn requests(setbacks: [Setback], stay: Stay) -> Text {
  if setbacks.is_empty() { return "" }
  asked =
    by_keeper(setbacks, (name, theirs) => "{name} will be asked again to keep {item_list(theirs)}.")
  gear = if setbacks.all(it => it.step == 0) { "your gear" } else { "that gear" }
  "{asked} Without a yes by {dates.day(stay.leaves)}, {gear} goes home with you."
}

fn late_requests(setbacks: [Setback]) -> Text {
  if setbacks.is_empty() { return "" }
  too_late = by_keeper(setbacks, (name, theirs) => {
    held = if theirs.size == 1 { "it" } else { "any of them" }
    "It's too late for {name} to accept, so {item_list(theirs)} will count as gone home with you. If {name} has {held}, leave your dates as they are."
  })

  "That leaving day has passed. {too_late}"
}

// Joins what `words` says of each keeper, given their name and their items.
fn by_keeper(setbacks: [Setback], words: fn(Str, [Setback]) -> Text) -> Text {
  setbacks
    .group_by(it => it.pledge.gear.receiver(it.step).id)
    .map((_, theirs) => words(theirs[0].pledge.gear.receiver(theirs[0].step).name, theirs))
    .join(" ")
}

// As in "your Axe, Pot and Bo's Stove".
fn item_list(setbacks: [Setback]) -> Text {
  own = setbacks.filter(it => it.step == 0).map(it => it.pledge.title)
  listed = locale.list(own + setbacks.filter(it => it.step > 0).map(it => it.pledge.full_title()))
  if own.is_empty() { listed } else { "your {listed}" }
}
