// A plain model of one trip, written from NOTES.md. It calls none of the server's code, so that a
// mistake there isn't made here too. against_model.tests compares the two.
import ../share/handover { Handover, Move }

pub type Who = ann | bo | cy | di
pub type Kind = stove | tent | kayak
pub type Party = Int where 1 <= it <= 3

// Days of March 2027.
pub type Day = Int where 1 <= it <= 3
pub type Nights = Int where 1 <= it <= 4
pub data Days { first: Day, nights: Nights }

pub fn Days.last(self) -> Int { @first + @nights }

pub type TripStep =
  | join(Days, Party)
  | set_dates(Days, Party)
  | drop_out
  | remove(Who)
  | make_organizer(Who)
  | move_trip(Days)
  | add_need(Kind)
  | rename_need(Kind, to: Kind)
  | remove_need(Kind)

pub type ItemStep = withdraw | pack(Bool) | load(Bool)
pub type Place = Int where 0 <= it <= 2  // a giver's, in a line
pub type HandoverStep = ask(Who) | offer | accept | call_off(Place)
pub type BulkStep = ask_all(Who) | accept_all
pub type Pause = twelve_hours | restart

// Each of these is drawn about as often. A number picks an item.
pub type Step =
  | on_trip(TripStep)
  | pledge(Kind)
  | on_item(u8, ItemStep)
  | on_handover(u8, HandoverStep)
  | in_bulk(BulkStep)
  | pause(Pause)

pub data ModelCamper { days: Days, party: Party }

pub data ModelItem {
  kind: Kind,
  owner: Who,
  keepers: List<Who> = [],
  next: Handover<Who> = :unplanned,
  is_packed: Bool = false,
  loaded_by: Who? = none,
}

pub data Model {
  days: Days,
  organizer: Who,
  campers: Map<Who, ModelCamper>,
  needs: List<Kind> = [],
  items: List<ModelItem> = [],
  hour: Int = 9,  // counted from the start of March 1, in UTC
}

pub fn Model.new(organizer: Who, days: Days) -> Model {
  Model {
    days,
    organizer,
    campers: Map.of([organizer], who => (who, ModelCamper { days, party: 1 })),
  }
}

pub fn Model.allows(self, who: Who, step: Step) -> Bool {
  match step {
    :on_trip(it) => @allows_on_trip(who, it)
    :pledge(kind) => @may_pledge(who) and @needs.has(kind)
    :on_item(number, it) =>
      @items.get(@position(number)) is some(item) and @allows_on_item(who, item, it)
    :on_handover(number, it) =>
      @items.get(@position(number)) is some(item) and @allows_on_handover(who, item, it)
    :in_bulk(it) => @allows_in_bulk(who, it)
    :pause(_) => true
  }
}

// Takes a step that's allowed.
pub fn Model.apply(edit self, who: Who, step: Step) {
  match step {
    :on_trip(it) => @apply_to_trip(who, it)
    :pledge(kind) => @items.push(ModelItem { kind, owner: who })
    :on_item(number, it) => @apply_to_item(who, @position(number), it)
    :on_handover(number, it) => @items[@position(number)].apply(who, it)
    :in_bulk(it) => {
      before = copy self
      for edit item in @items {
        if before.is_included(who, item, it) { item.apply(who, it.for_one()) }
      }
    }
    :pause(it) => if it is :twelve_hours { @hour += 12 }
  }

  // A tick lasts only while the item is on that person's list.
  for edit item in @items {
    if item.loaded_by != item.driver() { item.loaded_by = none }
  }
}

pub fn Model.position(self, number: u8) -> Int { Int(number) % max(@items.size, 1) }

fn Model.allows_on_trip(self, who: Who, step: TripStep) -> Bool {
  (is_camper, is_organizer) = (@campers.has(who), who == @organizer)
  match step {
    :drop_out => is_camper and not is_organizer and not @items.any(it => @have_had(it).has(who))
    :remove(other) => is_organizer and other != who and @campers.has(other)
    :make_organizer(other) => is_organizer and @campers.has(other)
    :move_trip(days) => is_organizer and (days == @days or not @has_passed(days.last()))
    :remove_need(kind) if @items.any(it => it.kind == kind and @is_with_keeper(it)) => is_organizer
    _ if @is_over() => false
    :join(days, _) => not is_camper and @has_days(days)
    :set_dates(days, party) =>
      is_camper and @has_days(days) and not @would_undo(who, ModelCamper { days, party })
    :add_need(kind) => is_organizer and not @needs.has(kind)
    :rename_need(kind, to) => is_organizer
      and @needs.has(kind)
      and (to == kind or not (@needs.has(to) or @items.any(it => it.kind == kind)))
    :remove_need(kind) => is_organizer and @needs.has(kind)
  }
}

fn Model.apply_to_trip(edit self, who: Who, step: TripStep) {
  match step {
    :join(days, party) | :set_dates(days, party) => @set_dates(who, ModelCamper { days, party })
    :drop_out => @take_off(who)
    :remove(other) => @take_off(other)
    :make_organizer(other) => @organizer = other
    :move_trip(days) => @days = days
    :add_need(kind) => @needs.push(kind)
    :rename_need(kind, to) => @needs = @needs.map(it => if it == kind { to } else { it })
    :remove_need(kind) => {
      @needs.retain(it => it != kind)
      @items.retain(it => it.kind != kind)
    }
  }
}

fn Model.allows_on_item(self, who: Who, item: ModelItem, step: ItemStep) -> Bool {
  match step {
    :withdraw => who == item.owner and not @is_over() and not @is_with_keeper(item)
    :pack(_) => who == item.owner
    :load(_) => who == item.driver()
  }
}

fn Model.apply_to_item(edit self, who: Who, at: Int, step: ItemStep) {
  match step {
    :withdraw => _ = @items.remove(at)
    :pack(is_packed) => @items[at].is_packed = is_packed
    :load(is_loaded) => @items[at].loaded_by = if is_loaded { who } else { none }
  }
}

fn Model.allows_on_handover(self, who: Who, item: ModelItem, step: HandoverStep) -> Bool {
  match step {
    :ask(keeper) => @allows_move(who, item, :ask) and @could_keep(keeper, item)
    :offer => @allows_move(who, item, :offer)
    :accept => @allows_move(who, item, :accept)
    :call_off(at) => @allows_move(who, item, :call_off(at))
  }
}

// The page also wants two items or more, but the server takes any number.
fn Model.allows_in_bulk(self, who: Who, step: BulkStep) -> Bool {
  included = @items.filter(it => @is_included(who, it, step))
  not included.is_empty() and included.all(it => @allows_on_handover(who, it, step.for_one()))
}

fn Model.is_included(self, who: Who, item: ModelItem, step: BulkStep) -> Bool {
  match step {
    :ask_all(_) => who == item.driver() and item.lined_up() == item.line()
    :accept_all => @allows_move(who, item, :accept)
  }
}

fn BulkStep.for_one(self) -> HandoverStep {
  if self is :ask_all(keeper) { :ask(keeper) } else { :accept }
}

pub fn Model.may_find_keeper(self, who: Who) -> Bool {
  not @is_over() and not @has_left(who) and Who.all.any(keeper => @fit(who, keeper))
}

fn ModelItem.apply(edit self, who: Who, step: HandoverStep) {
  match step {
    :ask(keeper) => @next = :asked(keeper)
    :offer => @next = :offered(who)
    :accept => {
      @keepers = @lined_up()[1..]
      @next = :unplanned
    }
    :call_off(at) => @cut(at, if who == @lined_up()[at + 1] { :declined(who) } else { :unplanned })
  }
}

// The handover from this place ends or becomes a request, and all the later ones go.
fn ModelItem.cut(edit self, at: Int, next: Handover<Who>) {
  @keepers.truncate(at)
  @next = next
}

pub fn Model.allows_move(self, who: Who, item: ModelItem, move: Move) -> Bool {
  (is_last, is_free) = (who == item.driver(), item.lined_up() == item.line())
  match move {
    :call_off(at) => @allows_call_off(who, item, at)
    _ if @is_over() or @has_left(item.driver()) => false
    :ask => is_free and is_last
    :offer => is_free and @could_keep(who, item)
    :accept => item.next == :asked(who) or (is_last and item.next is :offered(_))
  }
}

fn Model.allows_call_off(self, who: Who, item: ModelItem, at: Int) -> Bool {
  pair = item.lined_up().slice(at, at + 2) else return false
  if @is_over() and not @has_happened(item, at) { return false }
  who == item.owner or (pair.has(who) and not @has_happened(item, at + 1))
}

pub fn Model.may_pledge(self, who: Who) -> Bool {
  @campers.has(who) and not @has_left(who) and not @is_over()
}

pub fn Model.is_over(self) -> Bool { @has_passed(@days.last()) }

pub fn Model.could_keep(self, who: Who, item: ModelItem) -> Bool { @fit(item.driver(), who) }

fn Model.fit(self, giver: Who, who: Who) -> Bool {
  @campers.get(who) is some(keeper) and keeper.days.first <= @last_day(giver) < keeper.days.last()
}

fn Model.last_day(self, who: Who) -> Int {
  @campers.get(who)?.days.last() else panic("everyone in a line is on the trip")
}

pub fn ModelItem.line(self) -> List<Who> { [@owner] + @keepers }

// Who takes it home.
pub fn ModelItem.driver(self) -> Who { @keepers.last() else @owner }

// The line, and anyone who has been asked or has offered.
pub fn ModelItem.lined_up(self) -> List<Who> {
  if @next is :asked(who) | :offered(who) { @line() + [who] } else { @line() }
}

// The last time zone is twelve hours behind UTC.
pub fn Model.has_passed(self, day: Int) -> Bool { @hour >= day * 24 + 12 }

// From 10:00 UTC on the day before its giver leaves.
fn Model.has_happened(self, item: ModelItem, at: Int) -> Bool {
  at < item.keepers.size and @hour >= (@last_day(item.line()[at]) - 2) * 24 + 10
}

pub fn Model.is_with_keeper(self, item: ModelItem) -> Bool { @has_happened(item, 0) }

// Everyone in the handovers that have happened. The last of them has the item.
pub fn Model.have_had(self, item: ModelItem) -> List<Who> {
  var people = List<Who>()
  for at in 0..item.keepers.size {
    if @has_happened(item, at) { people = item.line()[..at + 2] }
  }

  people
}

fn Model.has_left(self, who: Who) -> Bool {
  @campers.get(who) is some(camper) and @has_passed(camper.days.last())
}

fn Model.has_days(self, days: Days) -> Bool {
  @days.first <= days.first and days.last() <= @days.last()
}

// Whether these dates would leave any item without a keeper that it has reached.
fn Model.would_undo(self, who: Who, camper: ModelCamper) -> Bool {
  var tried = copy self
  tried.set_dates(who, camper)
  for number, item in @items {
    if not tried.items[number].line().starts_with(@have_had(item)) { return true }
  }

  false
}

// Those who lose their place in an item's line by these dates, or their yes, and whether the first
// of them is asked again.
pub fn Model.let_down(self, who: Who, camper: ModelCamper, number: Int) -> (List<Who>, Bool) {
  var tried = copy self
  tried.set_dates(who, camper)
  (was, item) = (@items[number], tried.items[number])
  if item == was { return ([], false) }
  (was.lined_up()[item.line().size..], item.next is :asked(_))
}

fn Model.set_dates(edit self, who: Who, camper: ModelCamper) {
  leaves_earlier = @campers.get(who) is some(was) and camper.days.last() < was.days.last()
  @campers[who] = camper
  for number, item in copy @items {
    people = item.lined_up()

    // An earlier handover comes later here, since it outweighs those that follow it.
    for at in reverse 0..people.size - 1 {
      if not @fit(people[at], people[at + 1]) {
        @items[number].cut(at, :lapsed)
      } else if leaves_earlier and people[at] == who {
        @items[number].cut(at, :asked(people[at + 1]))
      }
    }
  }
}

fn Model.take_off(edit self, who: Who) {
  _ = @campers.swap_remove(who)
  @items.retain(item => item.owner != who)
  for edit item in @items {
    if item.lined_up().find(who) is some(at) { item.cut(at - 1, :lapsed) }
    if item.next == :declined(who) { item.next = :unplanned }
  }
}
