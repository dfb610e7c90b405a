// For claims: that a change undoes only the handovers that its caller was warned of. This goes by
// the rows before and after, and not by how a warning is worked out. None of this is ever run.
part of state

// Whether this handover, request or offer is gone from an item's row.
spec fn has_ended(was: Item, item: Item?, step: Int) -> Bool {
  was.receiver(step) is some(id) and item?.receiver(step) != id
}

spec fn has_become_request(was: Item, item: Item?, step: Int) -> Bool {
  was.receiver(step) is some(id)
    and item is some(it)
    and it.is_request_to(id, step)
    and not was.is_request_to(id, step)
}

spec fn Item.is_request_to(self, keeper_id: Str, step: Int) -> Bool {
  step == @keeper_ids.size and @next_handover is :asked(id) and id == keeper_id
}

// For a removal.
pub spec fn State.has_ended_only(self, before: State, trip_id: Str, endings: [Ending]) -> Bool {
  every key: (Text, Text) {
    every step: Size {
      if before.items.row(key) is some(was) and was.receiver(step) is some(id) {
        not has_become_request(was, @items.row(key), step)
          and if has_ended(was, @items.row(key), step) {
            key.0 == trip_id and endings.any(it => it.item_id == key.1 and it.keeper_ids.has(id))
          }
      }
    }
  }
}

// For new dates.
pub spec fn State.has_undone_only(self, before: State, trip_id: Str, warnings: [Warning]) -> Bool {
  every key: (Text, Text) {
    if before.items.row(key) is some(was) and @items.row(key) != was {
      key.0 == trip_id
        and warnings.any(it => it.item_id == key.1 and tells_of(it, was, @items.row(key)))
    }
  }
}

spec fn tells_of(warning: Warning, was: Item, item: Item?) -> Bool {
  every step: Size {
    if was.receiver(step) is some(id) {
      // An item's only handover is told of by the item alone.
      is_first = warning.keeper_id == id or (warning.keeper_id is none and was.receiver(1) is none)
      (if has_ended(was, item, step) {
        warning.later_ids.has(id) or (is_first and warning.outcome is :lapses)
      })
        and if has_become_request(was, item, step) {
          is_first and warning.outcome is :is_asked_again | :is_too_late
        }
    }
  }
}

pub proof fn removal_ends_what_is_covered(
  before: State,
  after: State,
  trip_id: Str,
  camper_id: Str,
  all_gear: [Gear],
  endings: [Ending],
) {
  require after.is_without(before, trip_id, camper_id) and before.has_just_gear(trip_id, all_gear)
  require every gear in all_gear {
    if undoing.first_ended_without(gear, camper_id) is some(step) {
      endings.any(it => it.covers(gear, step))
    }
  }

  claim after.has_ended_only(before, trip_id, endings)
}

// Whether a warning tells of what these dates do to this item, if they do anything.
pub spec fn NewDates.is_told(self, before: State, item_id: Str, warnings: [Warning]) -> Bool {
  if before.items.row((@trip_id, item_id)) is some(was) and @refitted(before, was) != was {
    warnings.any(it => it.item_id == item_id and tells_of(it, was, @refitted(before, was)))
  }
}

proof fn warning_tells_of_its_row(dates: NewDates, db: State, gear: Gear, warnings: [Warning]) {
  require db.has_gear(dates.trip_id, gear)
  require if undoing.first_upset(gear, dates.user_id, dates.stay) is some((step, upset)) {
    warnings.any(it => it.covers(gear, step, upset))
  }

  claim dates.is_told(db, gear.id, warnings)

  gear_is_upset_as_its_row_is(dates, db, gear)
}

pub proof fn covered_dates_are_told(
  dates: NewDates,
  db: State,
  pledges: [Pledge],
  warnings: [Warning],
) {
  require db.has_just_gear(dates.trip_id, pledges.map(it => it.gear))
  require every pledge in pledges {
    if undoing.first_upset(pledge.gear, dates.user_id, dates.stay) is some((step, upset)) {
      warnings.any(it => it.covers(pledge.gear, step, upset))
    }
  }

  claim every id: Text { dates.is_told(db, id, warnings) }

  prove every it in pledges { dates.is_told(db, it.gear.id, warnings) } by {
    warning_tells_of_its_row(dates, db, it.gear, warnings)
  }
}

pub proof fn new_dates_undo_what_is_told(
  dates: NewDates,
  before: State,
  after: State,
  warnings: [Warning],
) {
  require every key: (Text, Text) { after.items.row(key) == dates.row(before, key) }
  require every id: Text { dates.is_told(before, id, warnings) }
  claim after.has_undone_only(before, dates.trip_id, warnings)

  prove every key: (Text, Text) { dates.is_told(before, key.1, warnings) }
}
