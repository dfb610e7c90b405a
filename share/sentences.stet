// The sentences that the server's refusals share with the page's questions, which are about gear
// that's in a keeper's hands.
import ./plan { Pledge }

// Makes a paragraph of these, leaving out any that are empty.
pub fn join(parts: [Text]) -> Text { parts.filter(it => not it.is_empty()).join(" ") }

// As in "Cy has Bo's Stove and Bo's Tent. Di has Bo's Axe." It leaves out any other pledges, so it
// may be empty.
pub fn who_has(pledges: [Pledge]) -> Text {
  by_keeper =
    pledges.filter(it => it.gear.is_in_keepers_hands()).group_by(it => it.gear.in_hands_of().id)
  join(by_keeper.map((_, held) => {
    "{held[0].gear.in_hands_of().name} has {listed(held.map(it => it.full_title()))}."
  }))
}

// Calling off a later handover puts an item in an earlier keeper's hands, which is wrong if it went
// back to its owner. So this says what to do then, for any that have reached a second keeper.
pub fn way_back(pledges: [Pledge]) -> Text {
  by_first_handover = pledges
    .filter(it => it.gear.has_happened(1))
    .group_by(it => (it.gear.owner.id, it.gear.keepers[0].id))
  join(by_first_handover.map((_, theirs) => {
    (owner, keeper) = (theirs[0].gear.owner.name, theirs[0].gear.keepers[0].name)
    items = theirs.map(it => "the {it.title}").join(" or ")
    "If {owner} has {items} back, {owner} should call off its handover to {keeper} instead."
  }))
}

// This isn't `locale.list`, which needs a browser and follows its language. The server writes these
// lists too, and a question has to read the same as its refusal.
fn listed(titles: [Text]) -> Text {
  last = titles.size - 1
  if last == 0 { titles[0] } else { "{titles[..last].join(", ")} and {titles[last]}" }
}
