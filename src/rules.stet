// The rules that every change has to follow, whichever mutation makes it. If one is broken, nothing
// is saved. Each `proved require` has `stet prove` show that no mutation ever breaks that rule.
//
// rules/ has a file for each subject, with its rules first and then the helpers that they run. What
// only the prover reads is in rules/for_proofs.stet.
part of state

pub State is saved_state.Stored {
  keeps_members = true
  keeps_jobs = true

  fn rules(before: State, after: State, edit tx: saved_state.Tx) {
    // A new table won't compile until it's listed here, as a reminder to give it rules.
    State { names: _, trips: _, campers: _, needs: _, items: _ } = after

    // Each leaves its `proved require` lines to its caller. Only a function that has such a line
    // itself can pass those on to the mutations, so each is called straight from here.
    guard_names(before, after, edit tx)
    guard_organizing(before, after, edit tx)
    guard_pledges(before, after, edit tx)
    guard_agreements(before, after, edit tx)
    guard_endings(before, after, edit tx)
    guard_ticks(before, after, edit tx)

    // No mutation makes the rows disagree. This comes before the checks in `invariants`, so it
    // can't rest on them.
    if not tx.skips_proof {
      proved require if before.is_valid() { after.is_valid() }
    }
  }

  // These are checked after every change, and on the rows that a new release starts with.
  fn invariants(before: State, after: State, edit checks: saved_state.Checks) {
    State { trips, campers, needs, items, .. } = after

    organizers_camp = trips.all_changes(before.trips, (id, _, _) => after.is_organizer_on_trip(id))
      and campers.all_changes(before.campers, (key, _, _) => after.is_organizer_on_trip(key.0))
    checks.guard_rule("a trip's organizer is one of its campers", organizers_camp)

    trips_exist = campers.all_changes(
      before.campers,
      (key, _, row) => row is none or (row?.owner == key.0 and trips.has(key.0)),
    )
      and needs.all_changes(before.needs, (key, _, row) => row is none or trips.has(key.0))
      and trips.all_changes(
        before.trips,
        (id, _, row) => row is not none
          or (campers.count_under(id) == 0 and needs.count_under(id) == 0),
      )
    checks.guard_rule("campers and needs belong to a trip that exists", trips_exist)

    // At a start, `before` is empty. One pass then does, where the other branch would go over a
    // trip's items again for each of its campers and needs.
    nothing_dangles = if before.items.size() == 0 {
      after.are_all_items_sound()
    } else {
      items.all_changes(before.items, (key, _, new_item) => {
        if new_item is some(item) { after.is_sound(key.0, item) } else { true }
      })
        and campers.all_changes(before.campers, (key, _, _) => after.are_items_sound(key.0))
        and needs.all_changes(before.needs, (key, _, _) => after.are_items_sound(key.0))
    }

    checks.guard_rule("each item agrees with its trip's needs and campers", nothing_dangles)

    // The checks miss nothing, so a server never starts on rows that aren't valid.
    proved require if before.is_valid() and checks.have_passed() { after.is_valid() }
  }
}
