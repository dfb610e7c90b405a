// What a decision about many items at once rests on, for each of them: the people and the days of
// its next handover. Sending each whole Gear would make a full trip's call too large.
import time { Date }
import ./gear { Gear }
import ./stay { Stay }

pub data Terms {
  item_id: Text,
  giver_id: Text,
  day: Date,              // when the giver leaves
  keeper: (Text, Stay)?,  // whoever has been asked or has offered
}

pub fn Terms.new(gear: Gear) -> Terms {
  giver = gear.last_in_line()
  keeper = gear.next_handover.partner().map(it => (it.id, it.stay))
  Terms { item_id: gear.id, giver_id: giver.id, day: giver.stay.leaves, keeper }
}
