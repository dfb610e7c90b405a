// For proofs: what a camper's new dates do to the saved items, and why that keeps the rules. None
// of this is ever run.
part of state

pub data NewDates { trip_id: Text, user_id: Text, stay: Stay, now: Moment }

spec fn NewDates.stay_of(self, before: State, id: Str) -> Stay? {
  if id == @user_id { @stay } else { before.stay_of(@trip_id, id) }
}

spec fn NewDates.upset(self, before: State, item: Item, step: Int) -> Upset? {
  (giver_id, keeper_id) = (item.in_line(step), try item.receiver(step))
  if giver_id != @user_id and keeper_id != @user_id { return none }
  (some(giver), some(keeper)) =
    (@stay_of(before, giver_id), @stay_of(before, keeper_id)) else return :lapses
  if not (keeper.arrives <= giver.leaves < keeper.leaves) { return :lapses }
  has_said_yes = step < item.keeper_ids.size or item.next_handover is :offered(_)
  leaves_earlier = before.stay_of(@trip_id, giver_id) is some(was) and giver.leaves < was.leaves
  if has_said_yes and leaves_earlier { :is_asked_again } else { none }
}

// The first handover from `step` on that's upset.
spec fn NewDates.first_upset(self, before: State, item: Item, step: Int) -> (Int, Upset)? {
  decreases item.keeper_ids.size + 1 - step
  require 0 <= step <= item.keeper_ids.size + 1
  claim every earlier in step..(result?.0 else item.keeper_ids.size + 1) {
    @upset(before, item, earlier) is none
  }

  claim if result is some((at, upset)) {
    step <= at <= item.keeper_ids.size and @upset(before, item, at) == upset
  }

  if step > item.keeper_ids.size { return none }
  if @upset(before, item, step) is some(upset) {
    (step, upset)
  } else {
    @first_upset(before, item, step + 1)
  }
}

spec fn NewDates.refitted(self, before: State, item: Item) -> Item {
  (step, upset) = @first_upset(before, item, 0) else return item
  item.with_handover(
    step,
    if upset is :is_asked_again and item.receiver(step) is some(id) { :asked(id) } else { :lapsed },
  )
}

pub spec fn NewDates.row(self, before: State, key: (Text, Text)) -> Item? {
  item = try before.items.row(key)
  if key.0 == @trip_id { @refitted(before, item) } else { item }
}

// Whether they leave alone each of the item's handovers that has happened.
pub spec fn NewDates.spares(self, before: State, item: Item) -> Bool {
  if @first_upset(before, item, 0) is some((step, _)) {
    not before.has_happened_from(@trip_id, item, step, @now)
  }
}

pub spec fn NewDates.sees_the_same(self, db: State, gear: Gear) -> Bool {
  db.items.row((@trip_id, gear.id)) is some(item)
    and undoing.first_upset(gear, @user_id, @stay) == @first_upset(db, item, 0)
}

pub proof fn gear_is_upset_as_its_row_is(dates: NewDates, db: State, gear: Gear) {
  require db.has_gear(dates.trip_id, gear)
  claim dates.sees_the_same(db, gear)

  item = db.items.row((dates.trip_id, gear.id)) else return
  prove every step in 0..gear.handover_count() {
    undoing.upset_at(gear, step, dates.user_id, dates.stay) == dates.upset(db, item, step)
  }
}

spec fn NewDates.are_saved(self, before: State, after: State) -> Bool {
  identical(after.needs, before.needs) and every key: (Text, Text) {
    after.campers.has(key) == before.campers.has(key)
      and after.stay_of(key.0, key.1)
        == if key.0 == @trip_id { @stay_of(before, key.1) } else { before.stay_of(key.0, key.1) }
  }
}

proof fn refitting_keeps_the_rules(dates: NewDates, before: State, after: State, was: Item) {
  require dates.are_saved(before, after) and dates.spares(before, was)

  spec item = dates.refitted(before, was)
  claim item == was or after.may_shorten(before, dates.trip_id, was, item, dates.user_id, dates.now)
  claim if before.is_sound(dates.trip_id, was) { after.is_sound(dates.trip_id, item) }
  claim if after.leaves_earlier(before, dates.trip_id, dates.user_id) {
    not item.has_yes_for(dates.user_id)
  }
}

pub proof fn new_dates_keep_the_rules(dates: NewDates, before: State, after: State) {
  require dates.are_saved(before, after)
  require every key: (Text, Text) { after.items.row(key) == dates.row(before, key) }
  require every id: Text {
    if before.items.row((dates.trip_id, id)) is some(item) { dates.spares(before, item) }
  }

  claim after.only_shortens_lines(before, dates.user_id, dates.now)
  claim after.meets_rule_on_endings(before, dates.user_id)
  claim after.meets_rule_on_earlier_days(before)
  claim if before.items_are_sound() { after.items_are_sound() }

  prove every key: (Text, Text) {
    if before.items.row(key) is some(was) and after.items.row(key) is some(item) {
      (item == was or after.may_shorten(before, key.0, was, item, dates.user_id, dates.now))
        and (if before.is_sound(key.0, was) { after.is_sound(key.0, item) })
        and (if key.0 == dates.trip_id and after.leaves_earlier(before, key.0, dates.user_id) {
          not item.has_yes_for(dates.user_id)
        })
    }
  } by {
    if key.0 == dates.trip_id and before.items.row(key) is some(was) {
      refitting_keeps_the_rules(dates, before, after, was)
    }
  }
}
