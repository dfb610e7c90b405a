// Who has the gear that's in a keeper's hands.
import ./gear { Gear }

// A decision that affects such gear lists these, so it's refused if its question left one out.
pub data Custody { item_id: Text, keeper_id: Text }

pub fn among(items: [Gear]) -> List<Custody> {
  items
    .filter(it => it.is_in_keepers_hands())
    .map(it => Custody { item_id: it.id, keeper_id: it.in_hands_of().id })
}
