// For proofs: the rules in the shapes that the prover needs. None of this is ever run.
//
// A rule walks the tables, and the prover usually gets there from a mutation unaided. Where it
// can't, the mutation claims one of these, which speak of every key instead.
part of state

// What `has_own_name` works out, for joining a trip to claim.
pub spec fn State.is_told_apart(self, trip_id: Str, user_id: Str) -> Bool {
  name = as_read(@name_on_trip(trip_id, user_id))
  name != "" and every id: Text {
    if id != user_id and @campers.has((trip_id, id)) { as_read(@name_on_trip(trip_id, id)) != name }
  }
}

// That nobody keeps an item from an earlier day than they agreed to, for new dates to claim.
pub spec fn State.meets_rule_on_earlier_days(self, before: State) -> Bool {
  every key: (Text, Text) {
    if @leaves_earlier(before, key.0, key.1) { @has_no_yes_for(key.0, key.1) }
  }
}

// What `has_no_willing_keeper` works out.
spec fn State.has_no_yes_for(self, trip_id: Str, giver_id: Str) -> Bool {
  every key: (Text, Text) {
    if key.0 == trip_id and @items.row(key) is some(item) { not item.has_yes_for(giver_id) }
  }
}

// New dates edit many items in a loop, through which the prover can't follow the rules about items.
// So they claim this, which is all that those rules ask of a line that's cut short.
pub spec fn State.only_shortens_lines(self, before: State, user_id: Str, now: Moment) -> Bool {
  every key: (Text, Text) {
    @items.row(key) == before.items.row(key)
      or (before.items.row(key) is some(was)
        and @items.row(key) is some(item)
        and @may_shorten(before, key.0, was, item, user_id, now))
  }
}

// Whether this user may cut an item's line short like this, whatever else they've changed.
spec fn State.may_shorten(
  self,
  before: State,
  trip_id: Str,
  was: Item,
  item: Item,
  user_id: Str,
  now: Moment,
) -> Bool {
  item.is_same_pledge(was)
    and has_consent(was, item, user_id)
    and has_same_receiver(was, item)
    and @is_fair_ending(trip_id, was, item, user_id)
    and not before.has_happened_from(trip_id, was, item.keeper_ids.size, now)
    and has_only_own_ticks(was, item, user_id)
    and (if has_changed_lists(was, item) { item.loaded_by is none })
}

// What `has_no_unfair_ending` needs. It follows from `only_shortens_lines`, but the prover doesn't
// reliably find that, so new dates claim both. It's opaque, or it would distract the proofs of the
// other mutations.
pub spec fn State.meets_rule_on_endings(self, before: State, user_id: Str) -> Bool {
  opaque

  every key: (Text, Text) {
    if @items.row(key) is some(item) {
      before.items.row(key) is some(was) and @is_fair_ending(key.0, was, item, user_id)
    }
  }
}

// The prover finds this for the other moves by itself. For `keeping.ask`, which looks up a keeper
// of the caller's choosing, its search is so near its limit that unrelated claims have tipped it
// over. So that mutation uses this, and claims the result.
pub proof fn asking_keeps_rows_valid(
  before: State,
  after: State,
  key: (Text, Text),
  keeper_id: Str,
) {
  require identical(after, State { ..before, items: after.items })
  require after.items.differs_only_at(before.items, key)
  require before.items.row(key) is some(was)
    and before.can_hand_over(key.0, was.last_in_line(), keeper_id)
    and after.items.row(key) is some(item)
    and item.is_same_pledge(was)
    and item.keeper_ids == was.keeper_ids
    and item.next_handover is :asked(id)
    and id == keeper_id
  claim if before.is_valid() { after.is_valid() }
}
