// One item that someone has pledged.
import time { Date }
import ./camper { Camper }
import ./handover { Handover }
import ./stay { Stay }

// What tells an item from others of its kind, such as "Green two-burner".
pub type Label = Text where it.char_count() <= 60, "Describe it in up to 60 characters."

// `name` is its need's name.
pub data Gear {
  key id: Text,
  need_id: Text,
  name: Text,
  label: Label,
  owner: Camper,
  handover: Handover<Camper>,
  is_in_keepers_hands: Bool = false,  // It's agreed, and its owner's leaving day has begun.
}

pub fn Gear.is_owned_or_kept_by(self, camper_id: Str) -> Bool {
  @owner.id == camper_id or @handover.keeper()?.id == camper_id
}

// Who takes it home. The server calls off a handover whose dates don't fit, but testing them here
// lets the claims below hold for any Gear at all.
pub fn Gear.carrier(self) -> Camper {
  // It's the agreed keeper, if they're there to take it over, or else the owner.
  claim if @handover is :agreed(keeper)
      and keeper.stay.arrives <= @owner.stay.leaves < keeper.stay.leaves {
    result == keeper
  } else {
    result == @owner
  }

  // Nobody drives off with it while its owner is still camping.
  claim result.stay.leaves >= @owner.stay.leaves

  if @handover.keeper() is some(keeper) and keeper.stay.can_take_over_from(@owner.stay) {
    keeper
  } else {
    @owner
  }
}

pub fn Gear.has_gone_home_by(self, night: Date) -> Bool { @carrier().stay.leaves <= night }

// Who has it at the camp on this night. If nobody does, it doesn't count.
pub fn Gear.holder_on(self, night: Date) -> Camper? {
  // It counts only when its owner or an agreed keeper is there.
  claim if result is some(holder) {
    holder.stay.arrives <= night < holder.stay.leaves
      and (holder == @owner or @handover == :agreed(holder))
  }

  // It can't be there before its owner has brought it.
  claim if night < @owner.stay.arrives { result is none }

  // It does count on all of its owner's nights, and then on the rest of its keeper's.
  claim if @owner.stay.arrives <= night < @owner.stay.leaves { result == some(@owner) }
  claim if @handover is :agreed(keeper)
      and @owner.stay.arrives <= night
      and keeper.stay.arrives <= @owner.stay.leaves <= night < keeper.stay.leaves {
    result == some(keeper)
  }

  if night < @owner.stay.arrives or @has_gone_home_by(night) { return none }
  if night < @owner.stay.leaves { @owner } else { @carrier() }
}

// Whether the handover could no longer happen if this camper changed to this stay.
pub fn Gear.would_lapse(self, camper_id: Str, stay: Stay) -> Bool {
  partner = @handover.partner() else return false
  (camper_id == @owner.id and not partner.stay.can_take_over_from(stay))
    or (camper_id == partner.id and not stay.can_take_over_from(@owner.stay))
}

// Who would be asked again to keep it, if this camper changed to this stay.
pub fn Gear.would_ask_again(self, camper_id: Str, stay: Stay) -> Camper? {
  leaves_earlier = camper_id == @owner.id and stay.leaves < @owner.stay.leaves
  if not leaves_earlier or @would_lapse(camper_id, stay) { return none }
  @handover.willing_keeper()
}

// Gives each item a title, which has a number if its owner brings several of that kind.
pub fn with_titles(items: [Gear]) -> List<(Gear, Text)> {
  claim result.map(it => it.0) == items

  var totals = Map<(Text, Text), Int>(), numbers = List<Int>()
  for item in items {
    edit total = totals.get_or_insert((item.owner.id, item.need_id), 0)
    total += 1
    numbers.push(total)
  }

  List.filled_by(items.size, i => {
    item = items[i]
    is_alone = totals.get((item.owner.id, item.need_id)) == 1
    (item, if is_alone { item.name } else { "{item.name} #{numbers[i]}" })
  })
}
