// A plain model of one trip, written from NOTES.md. It calls none of the server's code, so that a
// mistake there isn't made here too. against_model.tests compares the two.
import ../share/handover { Move }

pub type Who = ann | bo | cy | di
pub type Kind = stove | tent | kayak
pub type Party = Int where 1 <= it <= 3

// Days of March 2027.
pub type Day = Int where 1 <= it <= 3
pub type Nights = Int where 1 <= it <= 4
pub data Days { first: Day, nights: Nights }

pub fn Days.last(self) -> Int { @first + @nights }

pub type TripStep =
  | join(Days, Party)
  | set_dates(Days, Party)
  | drop_out
  | remove(Who)
  | make_organizer(Who)
  | move_trip(Days)
  | add_need(Kind)
  | rename_need(Kind, to: Kind)
  | remove_need(Kind)

pub type ItemStep = withdraw | pack(Bool) | load(Bool)
pub type HandoverStep = ask(Who) | offer | accept | call_off
pub type Pause = twelve_hours | restart

// Each of these is drawn about as often. A number picks an item.
pub type Step =
  | on_trip(TripStep)
  | pledge(Kind)
  | on_item(u8, ItemStep)
  | on_handover(u8, HandoverStep)
  | pause(Pause)

pub data ModelCamper { days: Days, party: Party }

pub type Stage = unplanned | asked(Who) | offered(Who) | agreed(Who) | declined(Who) | lapsed

pub data ModelItem {
  kind: Kind,
  owner: Who,
  handover: Stage = :unplanned,
  is_packed: Bool = false,
  loaded_by: Who? = none,
}

pub data Model {
  days: Days,
  organizer: Who,
  campers: Map<Who, ModelCamper>,
  needs: List<Kind> = [],
  items: List<ModelItem> = [],
  hour: Int = 9,  // counted from the start of March 1, in UTC
}

pub fn Model.new(organizer: Who, days: Days) -> Model {
  Model {
    days,
    organizer,
    campers: Map.of([organizer], who => (who, ModelCamper { days, party: 1 })),
  }
}

pub fn Model.allows(self, who: Who, step: Step) -> Bool {
  match step {
    :on_trip(it) => @allows_on_trip(who, it)
    :pledge(kind) => @may_pledge(who) and @needs.has(kind)
    :on_item(number, it) =>
      @items.get(@position(number)) is some(item) and @allows_on_item(who, item, it)
    :on_handover(number, it) =>
      @items.get(@position(number)) is some(item) and @allows_on_handover(who, item, it)
    :pause(_) => true
  }
}

// Takes a step that's allowed.
pub fn Model.apply(edit self, who: Who, step: Step) {
  match step {
    :on_trip(it) => @apply_to_trip(who, it)
    :pledge(kind) => @items.push(ModelItem { kind, owner: who })
    :on_item(number, it) => @apply_to_item(who, @position(number), it)
    :on_handover(number, it) => @items[@position(number)].apply(who, it)
    :pause(it) => if it is :twelve_hours { @hour += 12 }
  }

  // A tick lasts only while the item is on that person's list.
  for edit item in @items {
    if item.loaded_by != item.driver() { item.loaded_by = none }
  }
}

pub fn Model.position(self, number: u8) -> Int { Int(number) % max(@items.size, 1) }

fn Model.allows_on_trip(self, who: Who, step: TripStep) -> Bool {
  (is_camper, is_organizer) = (@campers.has(who), who == @organizer)
  match step {
    :drop_out => is_camper
      and not is_organizer
      and not @items.any(it => @is_with_keeper(it) and (who == it.owner or who == it.driver()))
    :remove(other) => is_organizer and other != who and @campers.has(other)
    :make_organizer(other) => is_organizer and @campers.has(other)
    :move_trip(days) => is_organizer and (days == @days or not @has_passed(days.last()))
    :remove_need(kind) if @items.any(it => it.kind == kind and @is_with_keeper(it)) => is_organizer
    _ if @is_over() => false
    :join(days, _) => not is_camper and @has_days(days)
    :set_dates(days, _) => is_camper and @has_days(days)
    :add_need(kind) => is_organizer and not @needs.has(kind)
    :rename_need(kind, to) => is_organizer
      and @needs.has(kind)
      and (to == kind or not (@needs.has(to) or @items.any(it => it.kind == kind)))
    :remove_need(kind) => is_organizer and @needs.has(kind)
  }
}

fn Model.apply_to_trip(edit self, who: Who, step: TripStep) {
  match step {
    :join(days, party) | :set_dates(days, party) => @set_dates(who, ModelCamper { days, party })
    :drop_out => @take_off(who)
    :remove(other) => @take_off(other)
    :make_organizer(other) => @organizer = other
    :move_trip(days) => @days = days
    :add_need(kind) => @needs.push(kind)
    :rename_need(kind, to) => @needs = @needs.map(it => if it == kind { to } else { it })
    :remove_need(kind) => {
      @needs.retain(it => it != kind)
      @items.retain(it => it.kind != kind)
    }
  }
}

fn Model.allows_on_item(self, who: Who, item: ModelItem, step: ItemStep) -> Bool {
  match step {
    :withdraw => who == item.owner and not @is_over() and not @is_with_keeper(item)
    :pack(_) => who == item.owner
    :load(_) => who == item.driver()
  }
}

fn Model.apply_to_item(edit self, who: Who, at: Int, step: ItemStep) {
  match step {
    :withdraw => _ = @items.remove(at)
    :pack(is_packed) => @items[at].is_packed = is_packed
    :load(is_loaded) => @items[at].loaded_by = if is_loaded { who } else { none }
  }
}

fn Model.allows_on_handover(self, who: Who, item: ModelItem, step: HandoverStep) -> Bool {
  match step {
    :ask(keeper) => @allows_move(who, item, :ask) and @could_keep(keeper, item)
    :offer => @allows_move(who, item, :offer)
    :accept => @allows_move(who, item, :accept)
    :call_off => @allows_move(who, item, :call_off)
  }
}

fn ModelItem.apply(edit self, who: Who, step: HandoverStep) {
  @handover = match step {
    :ask(keeper) => :asked(keeper)
    :offer => :offered(who)
    :accept => :agreed(@lined_up() else panic("nobody is lined up"))
    :call_off => if who == @owner { :unplanned } else { :declined(who) }
  }
}

pub fn Model.allows_move(self, who: Who, item: ModelItem, move: Move) -> Bool {
  (is_owner, is_free) = (who == item.owner, item.lined_up() is none)
  match move {
    :call_off if @is_with_keeper(item) => is_owner or who == item.driver()
    _ if @is_over() => false
    :call_off => not is_free and (is_owner or item.lined_up() == who)
    _ if @has_left(item.owner) => false
    :ask => is_free and is_owner
    :offer => is_free and @could_keep(who, item)
    :accept => item.handover == :asked(who) or (is_owner and item.handover is :offered(_))
  }
}

pub fn Model.may_pledge(self, who: Who) -> Bool {
  @campers.has(who) and not @has_left(who) and not @is_over()
}

pub fn Model.is_over(self) -> Bool { @has_passed(@days.last()) }

pub fn Model.could_keep(self, who: Who, item: ModelItem) -> Bool {
  keeper = @campers.get(who) else return false
  owner = @campers.get(item.owner) else panic("an item's owner is on the trip")
  keeper.days.first <= owner.days.last() < keeper.days.last()
}

// Who takes it home.
pub fn ModelItem.driver(self) -> Who {
  if @handover is :agreed(keeper) { keeper } else { @owner }
}

fn ModelItem.lined_up(self) -> Who? {
  if @handover is :asked(who) | :offered(who) | :agreed(who) { who } else { none }
}

// The last time zone is twelve hours behind UTC.
fn Model.has_passed(self, day: Int) -> Bool { @hour >= day * 24 + 12 }

// From 10:00 UTC on the day before its owner leaves.
pub fn Model.is_with_keeper(self, item: ModelItem) -> Bool {
  owner = @campers.get(item.owner) else panic("an item's owner is on the trip")
  item.handover is :agreed(_) and @hour >= (owner.days.last() - 2) * 24 + 10
}

fn Model.has_left(self, who: Who) -> Bool {
  @campers.get(who) is some(camper) and @has_passed(camper.days.last())
}

fn Model.has_days(self, days: Days) -> Bool {
  @days.first <= days.first and days.last() <= @days.last()
}

fn Model.set_dates(edit self, who: Who, camper: ModelCamper) {
  leaves_earlier = @campers.get(who) is some(was) and camper.days.last() < was.days.last()
  @campers[who] = camper
  for at, item in copy @items {
    keeper = item.lined_up() else continue
    if not @could_keep(keeper, item) {
      @items[at].handover = :lapsed
    } else if leaves_earlier and item.owner == who {
      @items[at].handover = :asked(keeper)
    }
  }
}

fn Model.take_off(edit self, who: Who) {
  _ = @campers.swap_remove(who)
  @items.retain(item => item.owner != who)
  for edit item in @items {
    if item.lined_up() == who { item.handover = :lapsed }
    if item.handover == :declined(who) { item.handover = :unplanned }
  }
}
