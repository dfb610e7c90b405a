// The handovers that end when a camper is removed. The question names them, and the removal is
// refused if they've changed since.
import ./gear { Gear }

// One item's, from this giver to the end of its line. The last may be a request or an offer.
pub data Ending { item_id: Text, giver_id: Text, keeper_ids: List<Text>, is_last_agreed: Bool }

pub fn without(items: [Gear], camper_id: Str) -> List<Ending> {
  claim every gear in items {
    if gear.first_ended_without(camper_id) is some(step) { result.any(it => it.covers(gear, step)) }
  }

  items.filter_map(gear => {
    step = try gear.first_ended_without(camper_id)
    Ending {
      item_id: gear.id,
      giver_id: gear.in_line(step).id,
      keeper_ids: gear.receivers_from(step).map(it => it.id),
      is_last_agreed: gear.next_handover.partner() is none,
    }
  })
}

pub spec fn Ending.covers(self, gear: Gear, first: Int) -> Bool {
  @item_id == gear.id
    and every step in first..gear.handover_count() { @keeper_ids.has(gear.receiver(step).id) }
}
