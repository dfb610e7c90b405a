// Says who has the gear that's in a keeper's hands, for refusals and for questions.
import ./gear { Gear }
import ./plan { Pledge }

// A decision that affects such gear lists these, so it's refused if its question left one out.
pub data Custody { item_id: Text, keeper_id: Text }

pub fn among(items: [Gear]) -> List<Custody> {
  items
    .filter(it => it.is_in_keepers_hands())
    .map(it => Custody { item_id: it.id, keeper_id: it.in_hands_of().id })
}

// As in "Cy has Bo's Stove and Bo's Tent. Di has Bo's Axe." It leaves out any other pledges.
pub fn who_has(pledges: [Pledge]) -> Text {
  var by_keeper = Map<Text, List<Pledge>>()
  for pledge in pledges.filter(it => it.gear.is_in_keepers_hands()) {
    by_keeper.get_or_insert(pledge.gear.in_hands_of().id, []).push(pledge)
  }

  by_keeper
    .map(
      (
        _,
        held,
      ) => "{held[0].gear.in_hands_of().name} has {listed(held.map(it => it.full_title()))}."
    )
    .join(" ")
}

fn listed(titles: [Text]) -> Text {
  last = titles.size - 1
  if last == 0 { titles[0] } else { "{titles[..last].join(", ")} and {titles[last]}" }
}
