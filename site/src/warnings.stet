// What the page says before a decision that could undo a handover: the words under each question's
// title, and the dates form's warnings.
import locale
import ../../share/camper { Camper }
import ../../share/plan { Pledge }
import ../../share/sentences
import ../../share/stay { Stay }
import ../../share/undoing { CamperRemoval, Ending, Setback }
import ./dates

pub fn for_call_off(pledge: Pledge, step: Int) -> Text {
  giver = pledge.gear.in_line(step).name
  warning = if pledge.gear.has_happened(step) {
    sentences.join([
      sentences.who_has([pledge]),
      "Call this off only if {giver} has it back, or never left it.",
    ])
  } else {
    "It will go home with {giver}, which may leave the camp short."
  }

  way_back = if step == 0 { "" } else { sentences.way_back([pledge]) }
  sentences.join([warning, later_handovers(pledge, step), way_back])
}

pub fn for_taking_back(pledge: Pledge) -> Text {
  if not pledge.gear.is_in_keepers_hands() {
    return will_be_off("The", pledge, pledge.gear.receivers_from(0))
  }

  sentences.join([
    sentences.who_has([pledge]),
    "It has to be returned, and its handover called off, before you can take back your pledge.",
  ])
}

pub fn for_drop_out(pledges: [Pledge], camper_id: Str) -> Text {
  held = undoing.stopping_drop_out(pledges, camper_id)
  if held.is_empty() {
    return "Your pledges are taken back. Anything that you were to keep goes home with whoever would have handed it to you, and its later handovers are off."
  }

  sentences.join([
    sentences.who_has(held),
    "That gear has to be returned, and its handover called off, before you can drop out.",
    sentences.way_back(held),
  ])
}

const max_items_named = 10

// This puts in words just what the removal sends. `pledges` has the titles and the names.
pub fn for_removing_camper(removal: CamperRemoval, endings: [Ending], pledges: [Pledge]) -> Text {
  held_ids = Set.of(removal.held.map(it => it.item_id))
  named = endings[..min(endings.size, max_items_named)]
  more = (endings.size - named.size).with_noun("more item", "more items")
  sentences.join([
    sentences.who_has(pledges.filter(it => held_ids.has(it.gear.id))),
    "{removal.camper.name}'s pledges go too. The invitation link is replaced, so that they can't rejoin.",
    sentences.join(named.map(it => in_words(it, pledges))),
    if named.size < endings.size { "So will those of {more}." } else { "" },
  ])
}

fn in_words(ending: Ending, pledges: [Pledge]) -> Text {
  pledge = pledges.first_where(it => it.gear.id == ending.item_id)
    else panic("an ending is about a pledged item")
  will_be_off(
    "The",
    pledge,
    pledge.gear.receivers_from(0).filter(it => ending.keeper_ids.has(it.id)),
  )
}

// `pledges` are the need's.
pub fn for_removing_need(pledges: [Pledge]) -> Text {
  if pledges.is_empty() { return "" }
  pledged = pledges.size.with_noun("pledged item", "pledged items")
  sentences.join([sentences.who_has(pledges), "That takes {pledged} off people's lists too."])
}

pub fn for_deleting_trip(pledges: [Pledge]) -> Text {
  sentences.join([
    sentences.who_has(pledges),
    "Everyone's dates, pledges and lists go with it. This can't be undone.",
  ])
}

// Each is a paragraph of its own.
pub fn for_new_dates(setbacks: [Setback], stay: Stay) -> List<Text> {
  held = setbacks.filter(it => it.outcome is :is_refused).map(it => it.pledge)
  if not held.is_empty() {
    warning = "These dates would undo a handover that has happened."
    return [sentences.join([sentences.who_has(held), warning])]
  }

  [
    lapses(setbacks.filter(it => it.outcome is :lapses)),
    requests(setbacks.filter(it => it.outcome is :is_asked_again), stay),
    late_requests(setbacks.filter(it => it.outcome is :is_too_late)),
    sentences.join(setbacks.map(it => later_handovers(it.pledge, it.step))),
  ].filter(it => not it.is_empty())
}

fn lapses(setbacks: [Setback]) -> Text {
  if setbacks.is_empty() { return "" }
  items = setbacks.map(it => {
    (gear, title) = (it.pledge.gear, it.pledge.full_title())
    if it.names_keeper() { "{title} to {gear.receiver(it.step).name}" } else { title }
  })

  "These dates would call off the handover of {locale.list(items)}."
}

// It's the giver who reads this, so at step 0 the item is their own.
fn requests(setbacks: [Setback], stay: Stay) -> Text {
  if setbacks.is_empty() { return "" }
  asked =
    by_keeper(setbacks, (name, theirs) => "{name} will be asked again to keep {item_list(theirs)}.")
  gear = if setbacks.all(it => it.step == 0) { "your gear" } else { "that gear" }
  "{asked} Without a yes by {dates.day(stay.leaves)}, {gear} goes home with you."
}

fn late_requests(setbacks: [Setback]) -> Text {
  if setbacks.is_empty() { return "" }
  too_late = by_keeper(setbacks, (name, theirs) => {
    held = if theirs.size == 1 { "it" } else { "any of them" }
    "It's too late for {name} to accept, so {item_list(theirs)} will count as gone home with you. If {name} has {held}, leave your dates as they are."
  })

  "That leaving day has passed. {too_late}"
}

// Joins what `words` says of each keeper, given their name and their items.
fn by_keeper(setbacks: [Setback], words: fn(Str, [Setback]) -> Text) -> Text {
  groups = setbacks.group_by(it => it.pledge.gear.receiver(it.step).id)
  sentences.join(
    groups.map((_, theirs) => words(theirs[0].pledge.gear.receiver(theirs[0].step).name, theirs))
  )
}

// As in "your Axe, Pot and Bo's Stove".
fn item_list(setbacks: [Setback]) -> Text {
  own = setbacks.filter(it => it.step == 0).map(it => it.pledge.title)
  listed = locale.list(own + setbacks.filter(it => it.step > 0).map(it => it.pledge.full_title()))
  if own.is_empty() { listed } else { "your {listed}" }
}

// Names those who lose an item if this handover ends or becomes a request.
fn later_handovers(pledge: Pledge, step: Int) -> Text {
  will_be_off("The later", pledge, pledge.gear.receivers_from(step + 1))
}

// As in "The handovers of Bo's Stove to Cy and Di will be off." With no keepers, it's empty.
fn will_be_off(opening: Str, pledge: Pledge, keepers: [Camper]) -> Text {
  if keepers.is_empty() { return "" }
  handovers = if keepers.size == 1 { "handover" } else { "handovers" }
  names = locale.list(keepers.map(it => it.name))
  "{opening} {handovers} of {pledge.full_title()} to {names} will be off."
}
