// Says who has the gear that's in a keeper's hands, for refusals and for questions.
import ./gear { Gear }
import ./plan { Pledge }

// A decision that affects such gear lists these, so it's refused if its question left one out.
pub data Custody { item_id: Text, keeper_id: Text }

pub fn among(items: [Gear]) -> List<Custody> {
  items
    .filter(it => it.is_in_keepers_hands())
    .map(it => Custody { item_id: it.id, keeper_id: it.in_hands_of().id })
}

// As in "Cy has Bo's Stove and Bo's Tent. Di has Bo's Axe." It leaves out any other pledges.
pub fn who_has(pledges: [Pledge]) -> Text {
  var by_keeper = Map<Text, List<Pledge>>()
  for pledge in pledges.filter(it => it.gear.is_in_keepers_hands()) {
    by_keeper.get_or_insert(pledge.gear.in_hands_of().id, []).push(pledge)
  }

  by_keeper
    .map(
      (
        _,
        held,
      ) => "{held[0].gear.in_hands_of().name} has {listed(held.map(it => it.full_title()))}."
    )
    .join(" ")
}

// Calling off a later handover puts an item in an earlier keeper's hands, which is wrong if it went
// back to its owner. So this adds what to do then, for any that have reached a second keeper.
pub fn with_way_back(words: Str, pledges: [Pledge]) -> Text {
  advice = pledges
    .filter(it => it.gear.has_happened(1))
    .group_by(it => (it.gear.owner.id, it.gear.keepers[0].id))
    .map((_, theirs) => {
      (owner, keeper) = (theirs[0].gear.owner.name, theirs[0].gear.keepers[0].name)
      items = theirs.map(it => "the {it.title}").join(" or ")
      " If {owner} has {items} back, {owner} should call off its handover to {keeper} instead."
    })

  words + advice.join("")
}

fn listed(titles: [Text]) -> Text {
  last = titles.size - 1
  if last == 0 { titles[0] } else { "{titles[..last].join(", ")} and {titles[last]}" }
}
