// Who is on a trip, and when.
import calls { Edit, Seen }
import server/backend { Tx }
import ../share/camper { Camper, PartySize }
import ../share/sentences
import ../share/stay { Stay }
import ../share/undoing { CamperRemoval, Ending, Warning }
import ./access { Viewer }
import ./calendar
import ./keeping
import ./plans
import ./state { Item, Membership, NewDates, State, Trip, private_to }

// What a camper enters about themselves.
pub data Attendance { stay: Stay, party: PartySize }

export mutation set_dates(
  edit db: State,
  edit tx: Tx,
  trip_id: Text,
  warned: Seen<List<Warning>>,
  change: Edit<Attendance>,
) -> Attendance {
  claim if succeeds { db.has_undone_only(old db, trip_id, warned.value) }

  // These lead the prover to the store's rules, as rules/for_proofs.stet explains.
  claim if succeeds { db.only_shortens_lines(old db, tx.user_id, tx.now) }
  claim if succeeds { db.meets_rule_on_endings(old db, tx.user_id) }
  claim if succeeds { db.meets_rule_on_earlier_days(old db) }
  claim if succeeds and (old db).is_valid() { db.is_valid() }

  viewer = access.planner(db, tx, trip_id)
  me = viewer.me(db)
  Attendance { stay, party } = change.over(Attendance { stay: me.stay, party: me.party })
  calendar.check_stay(stay, viewer.details().dates)
  check_free_to_change(db, viewer, stay, warned, tx.now)
  refit_handovers(edit db, viewer, stay, tx.now)
  membership = Membership { ..viewer.membership(db, viewer.id), stay, party }
  db.campers.put((trip_id, viewer.id), private_to(trip_id, membership))
  spec dates = NewDates { trip_id, user_id: tx.user_id, stay, now: tx.now }
  proof state.new_dates_keep_the_rules(dates, old db, db)
  proof state.new_dates_undo_what_is_told(dates, old db, db, warned.value)
  Attendance { stay, party }
}

fn check_free_to_change(
  db: State,
  viewer: Viewer,
  stay: Stay,
  warned: Seen<List<Warning>>,
  now: Moment,
) {
  spec dates = NewDates { trip_id: viewer.trip_id, user_id: viewer.id, stay, now }
  claim if succeeds {
    every id: Text {
      if db.items.row((viewer.trip_id, id)) is some(item) { dates.spares(db, item) }
    }
  }

  claim if succeeds {
    every id: Text { dates.is_told(db, id, warned.value) }
  }

  pledges = plans.pledges_for(db, viewer, now)
  prove every it in pledges { dates.sees_the_same(db, it.gear) } by {
    state.gear_is_upset_as_its_row_is(dates, db, it.gear)
  }

  held = pledges.filter(it => undoing.would_undo_handover(it.gear, viewer.id, stay))
  if not held.is_empty() {
    reason =
      "You can't save these dates until that gear is returned and its handover is called off."
    fail calls.invalid(sentences.join([sentences.who_has(held), reason]))
  }

  warned.check_unchanged(
    undoing.warnings_for(pledges, viewer.id, stay, calendar.first_day_left(now)),
    message: "What these dates would do to handovers has changed, so nothing was saved. Check it, and save again.",
  )
  proof state.covered_dates_are_told(dates, db, pledges, warned.value)
}

// Ends each line at the first handover that won't stand once the viewer has this stay.
fn refit_handovers(edit db: State, viewer: Viewer, stay: Stay, now: Moment) {
  spec dates = NewDates { trip_id: viewer.trip_id, user_id: viewer.id, stay, now }
  claim if succeeds {
    every key: (Text, Text) { db.items.row(key) == dates.row(old db, key) }
  }

  all_gear = viewer.all_gear(db, now)
  for done, gear in all_gear {
    invariant every key: (Text, Text) {
      is_done = key.0 == viewer.trip_id and all_gear[..done].any(it => it.id == key.1)
      db.items.row(key) == if is_done { dates.row(old db, key) } else { (old db).items.row(key) }
    }

    proof state.gear_is_upset_as_its_row_is(dates, old db, gear)
    (step, upset) = undoing.first_upset(gear, viewer.id, stay) else continue
    keeping.save(edit db, viewer, gear.id, step, match upset {
      :lapses => :lapsed
      :is_asked_again => :asked(gear.receiver(step).id)
    })
  }
}

export mutation leave(edit db: State, edit tx: Tx, trip_id: Text) {
  viewer = access.editor(db, tx, trip_id)
  check_free_to_leave(db, viewer, tx.now)
  take_off_trip(edit db, viewer, viewer.id)
}

fn check_free_to_leave(db: State, viewer: Viewer, now: Moment) {
  claim if succeeds {
    every id: Text {
      if db.items.row((viewer.trip_id, id)) is some(item) {
        first_ended = state.without(item, viewer.id)?.keeper_ids.size else 0
        not db.has_happened_from(viewer.trip_id, item, first_ended, now)
      }
    }
  }

  held = undoing.stopping_drop_out(plans.pledges_for(db, viewer, now), viewer.id)
  if not held.is_empty() {
    reason = "You can't drop out until that gear is returned and its handover is called off."
    fail calls.invalid(sentences.join([sentences.who_has(held), reason, sentences.way_back(held)]))
  }
}

// This also replaces the invitation link, or they could come straight back.
export mutation remove(
  edit db: State,
  edit tx: Tx,
  trip_id: Text,
  seen: Seen<CamperRemoval>,
  warned: Seen<List<Ending>>,
) {
  claim if succeeds { db.has_ended_only(old db, trip_id, warned.value) }

  viewer = access.editor(db, tx, trip_id)
  trip = viewer.trip_to_organize()
  camper = viewer.camper(db, seen.value.camper.id)
  all_gear = viewer.all_gear(db, tx.now)
  seen.check_unchanged(CamperRemoval(camper, all_gear))
  warned.check_unchanged(
    undoing.endings_without(all_gear, camper.id),
    message: "The handovers that this would end have changed, so {camper.name} wasn't removed. Try again to see them.",
  )
  take_off_trip(edit db, viewer, camper.id)
  proof state.removal_ends_what_is_covered(old db, db, trip_id, camper.id, all_gear, warned.value)
  db.trips.put(trip_id, private_to(trip_id, Trip { ..trip, invitation_code: tx.new_id() }))
}

fn take_off_trip(edit db: State, viewer: Viewer, camper_id: Str) {
  claim if succeeds { db.is_without(old db, viewer.trip_id, camper_id) }
  claim if succeeds and (old db).is_valid() { db.items_are_sound() }

  if camper_id == viewer.organizer_id() {
    fail calls.invalid("Make someone else the organizer first, or delete the trip.")
  }

  item_ids = viewer.item_ids(db)
  for done, item_id in item_ids {
    invariant every each: (Text, Text) {
      was = (old db).items.row(each)
      db.items.row(each)
        == if each.0 == viewer.trip_id and item_ids[..done].has(each.1) {
          state.without(was, camper_id)
        } else {
          was
        }
    }

    key = (viewer.trip_id, item_id)
    item = viewer.item(db, item_id)
    if item.owner_id == camper_id {
      db.items.remove(key)
    } else if item.keeper_ids.find(camper_id) is some(step) {
      db.items.put(key, item.with_handover(step, :lapsed))
    } else if item.next_handover.partner() == camper_id {
      db.items.put(key, Item { ..item, next_handover: :lapsed })
    } else if item.next_handover is :declined(id) and id == camper_id {
      db.items.put(key, Item { ..item, next_handover: :unplanned })
    }
  }

  db.campers.remove((viewer.trip_id, camper_id))
  proof state.taking_off_keeps_items_sound(old db, db, viewer.trip_id, camper_id)
}

export mutation make_organizer(edit db: State, edit tx: Tx, trip_id: Text, seen: Seen<Camper>) {
  viewer = access.editor(db, tx, trip_id)
  trip = viewer.trip_to_organize()
  seen.check_unchanged(viewer.camper(db, seen.value.id))
  db.trips.put(trip_id, private_to(trip_id, Trip { ..trip, organizer_id: seen.value.id }))
}
