// One item that someone has pledged.
import time { Date }
import ./camper { Camper }
import ./handover { Handover }

// What tells an item from others of its kind, such as "Green two-burner".
pub type Label = Text where it.char_count() <= 60, "Describe it in up to 60 characters."

// `name` is its need's name. Its line is its owner, at place 0, and then its agreed keepers.
// Handover number `step` is from the person at that place to the next.
pub data Gear {
  key id: Text,
  need_id: Text,
  name: Text,
  label: Label,
  owner: Camper,
  keepers: List<Camper> = [],
  next_handover: Handover<Camper> = :unplanned,
  happened: Size = 0,  // how many handovers are agreed, with a giver whose leaving day has begun
} where happened <= keepers.size

pub fn Gear.in_line(self, place: Int) -> read Camper {
  if place == 0 { @owner } else { @keepers[place - 1] }
}

pub proof fn line_is_its_owner_and_then_its_keepers(gear: Gear) {
  claim every place, camper in [gear.owner] + gear.keepers { gear.in_line(place) == camper }
}

pub fn Gear.last_in_line(self) -> read Camper { @in_line(@keepers.size) }

pub fn Gear.place_of(self, camper_id: Str) -> Int? {
  if @owner.id == camper_id { return 0 }
  (try @keepers.find_where(it => it.id == camper_id)) + 1
}

// This counts an open request or offer too.
pub fn Gear.handover_count(self) -> Int {
  @keepers.size + if @next_handover is :asked(_) | :offered(_) { 1 } else { 0 }
}

// The keeper in a handover, or whoever is one answer away from being that.
pub fn Gear.receiver(self, step: Int) -> read Camper {
  if step == @keepers.size and @next_handover is :asked(it) | :offered(it) { return it }
  @keepers[step]
}

// The receivers in this handover and all the later ones.
pub fn Gear.receivers_from(self, step: Int) -> List<Camper> {
  claim every later in step..@handover_count() { result.has(@receiver(later)) }

  List.filled_by(@handover_count() - step, i => @receiver(step + i))
}

pub fn Gear.has_happened(self, step: Int) -> Bool { step < @happened }

pub fn Gear.is_in_keepers_hands(self) -> Bool { @happened > 0 }

pub fn Gear.in_hands_of(self) -> read Camper { @in_line(@happened) }

// Whether this camper is in a handover of it that has happened.
pub fn Gear.has_passed_through(self, camper_id: Str) -> Bool {
  @is_in_keepers_hands()
    and (@owner.id == camper_id or @keepers[..@happened].any(it => it.id == camper_id))
}

// Whether each handover up to this place has a keeper who is there to take it over.
pub spec fn Gear.gets_to(self, place: Int) -> Bool {
  0 <= place <= @keepers.size and every step in 0..place {
    @keepers[step].stay.arrives <= @in_line(step).stay.leaves < @keepers[step].stay.leaves
  }
}

pub spec fn Gear.ends_at(self, place: Int) -> Bool { @gets_to(place) and not @gets_to(place + 1) }

// The place of whoever takes it home. A saved handover lapses once its dates don't fit, so
// that's the last. But testing them here lets the claims below hold for any Gear at all.
pub fn Gear.last_place(self) -> Int {
  claim @ends_at(result)
  claim every later in 0..=result {
    every earlier in 0..later { @in_line(earlier).stay.leaves < @in_line(later).stay.leaves }
  }

  for step, keeper in @keepers {
    if not keeper.stay.can_take_over_from(@in_line(step).stay) { return step }
  }

  @keepers.size
}

// Who takes it home.
pub fn Gear.carrier(self) -> read Camper {
  // It's the last keeper that it gets to, or else the owner.
  claim every place in 0..=@keepers.size {
    if @ends_at(place) { result == @in_line(place) }
  }

  // Nobody drives off with it while someone who had it before them is still camping.
  claim every place in 0..=@keepers.size {
    if @gets_to(place) { result.stay.leaves >= @in_line(place).stay.leaves }
  }

  @in_line(@last_place())
}

pub fn Gear.has_gone_home_by(self, night: Date) -> Bool {
  claim result == every place in 0..=@keepers.size {
    if @gets_to(place) { @in_line(place).stay.leaves <= night }
  }

  @carrier().stay.leaves <= night
}

// It's with its owner on their nights, and then with each keeper that it gets to, from the day that
// their giver leaves.
pub spec fn Gear.is_at(self, place: Int, night: Date) -> Bool {
  @gets_to(place)
    and night < @in_line(place).stay.leaves
    and night >= if place == 0 { @owner.stay.arrives } else { @in_line(place - 1).stay.leaves }
    and night >= @owner.stay.arrives
}

// Who has it at the camp on this night. If nobody does, it doesn't count.
pub fn Gear.holder_on(self, night: Date) -> Camper? {
  // It counts only when its owner or an agreed keeper is there.
  claim if result is some(holder) {
    holder.stay.arrives <= night < holder.stay.leaves and (holder == @owner or @keepers.has(holder))
  }

  // It can't be there before its owner has brought it.
  claim if night < @owner.stay.arrives { result is none }

  // From then on it's at the camp until it goes home.
  claim (result is not none) == (@owner.stay.arrives <= night and not @has_gone_home_by(night))

  // It's with just the person whose turn it is.
  claim every place in 0..=@keepers.size {
    if @is_at(place, night) { result == some(@in_line(place)) }
  }

  claim if result is not none {
    any place in 0..=@keepers.size { @is_at(place, night) }
  }

  if night < @owner.stay.arrives or @has_gone_home_by(night) { return none }
  if night < @owner.stay.leaves {
    @owner
  } else {
    @keepers.first_where(it => night < it.stay.leaves)
  }
}

// No two people's turns with an item overlap.
pub proof fn is_with_one_person_at_most(gear: Gear, night: Date, one: Int, other: Int) {
  require gear.is_at(one, night) and gear.is_at(other, night)
  claim one == other

  prove one <= gear.last_place() and other <= gear.last_place()
}

// Gives each item a title, which has a number if its owner brings several of that kind.
pub fn with_titles(items: [Gear]) -> List<(Gear, Text)> {
  claim result.map(it => it.0) == items

  var totals = Map<(Text, Text), Int>(), numbers = List<Int>()
  for item in items {
    edit total = totals.get_or_insert((item.owner.id, item.need_id), 0)
    total += 1
    numbers.push(total)
  }

  List.filled_by(items.size, i => {
    item = items[i]
    is_alone = totals.get((item.owner.id, item.need_id)) == 1
    (item, if is_alone { item.name } else { "{item.name} #{numbers[i]}" })
  })
}
