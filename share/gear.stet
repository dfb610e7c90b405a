// One item that someone has pledged.
import ./camper { Camper }
import ./handover { Handover }
import ./stay { Stay }

// What tells an item from others of its kind, such as "Green two-burner".
pub type Label = Text where it.char_count() <= 60, "Describe it in up to 60 characters."

// `name` is its need's name.
pub data Gear {
  key id: Text,
  need_id: Text,
  name: Text,
  label: Label,
  owner: Camper,
  handover: Handover<Camper>,
}

// Whether the handover could no longer happen if this camper changed to this stay.
pub fn Gear.would_lapse(self, camper_id: Str, stay: Stay) -> Bool {
  partner = @handover.partner() else return false
  (camper_id == @owner.id and not partner.stay.can_take_over_from(stay))
    or (camper_id == partner.id and not stay.can_take_over_from(@owner.stay))
}

// Gives each item a title, which has a number if its owner brings several of that kind.
pub fn with_titles(items: [Gear]) -> List<(Gear, Text)> {
  var totals = Map<(Text, Text), Int>(), numbers = List<Int>()
  for item in items {
    edit total = totals.get_or_insert((item.owner.id, item.need_id), 0)
    total += 1
    numbers.push(total)
  }

  List.filled_by(items.size, i => {
    item = items[i]
    is_alone = totals.get((item.owner.id, item.need_id)) == 1
    (item, if is_alone { item.name } else { "{item.name} #{numbers[i]}" })
  })
}
