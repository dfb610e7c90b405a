// These tests break each rule on purpose. The mutations never do, so nothing else would notice if a
// rule were weakened or removed.
import ../share/stay { days, july }
import ./group { lake_trip }

// Ann organizes the trip "lake". Bo brings the stove, and leaves before she and Cy do.
pub fn sample_state() -> State {
  var sample = State {}
  for id in ["ann", "bo", "cy", "di"] { sample.names.put(id, id) }
  put_trip(edit sample, "lake", "ann")
  put_camper(edit sample, "ann", 2, 6)
  put_camper(edit sample, "bo", 2, 4)
  put_camper(edit sample, "cy", 3, 6)
  sample.needs.put(("lake", "stove"), SavedNeed { details: NeedDetails { name: "Stove" } })
  sample.items.put(("lake", "1"), stove_of("bo"))
  sample
}

fn put_trip(edit db: State, id: Str, organizer_id: Str) {
  db.trips.put(id, Private(id, Trip {
    details: lake_trip(days(2, 6)),
    organizer_id,
    invitation_code: "code",
  }))
}

fn put_camper(edit db: State, id: Str, arrives: Int, leaves: Int) {
  db.campers.put(("lake", id), Private("lake", Membership {
    stay: days(arrives, leaves),
    party: 1,
  }))
}

fn stove_of(owner_id: Str) -> Item { Item { need_id: "stove", owner_id, label: "" } }

fn is_allowed(user_id: Str, make_edit: fn(edit State)) -> Bool {
  is_allowed_from(sample_state(), user_id, make_edit)
}

fn is_allowed_from(before: State, user_id: Str, make_edit: fn(edit State)) -> Bool {
  broken_from(before, user_id, make_edit) is none
}

// Names the first rule that this edit breaks.
fn broken_by(user_id: Str, make_edit: fn(edit State)) -> Text? {
  broken_from(sample_state(), user_id, make_edit)
}

fn broken_from(before: State, user_id: Str, make_edit: fn(edit State)) -> Text? {
  broken_at(Moment.epoch(), before, user_id, make_edit)
}

fn broken_at(now: Moment, before: State, user_id: Str, make_edit: fn(edit State)) -> Text? {
  var after = copy before, tx = saved_state.fake_tx(user_id, now)
  make_edit(edit after)
  saved_state.run_rules(before, after, edit tx)
  "{try tx.broken_rule}"
}

test "only you set your name" {
  expect is_allowed("ann", db => db.names.put("ann", "Ann"))
  expect not is_allowed("bo", db => db.names.put("ann", "Ann"))
}

pub fn name_need(edit db: State, id: Str, name: Str) {
  db.needs.put(("lake", id), SavedNeed { details: NeedDetails { name } })
}

pub fn name_trip(edit db: State, name: Str) {
  details = TripDetails { ..lake_trip(days(2, 6)), name }
  db.trips.put("lake", Private("lake", Trip {
    details,
    organizer_id: "ann",
    invitation_code: "code",
  }))
}

test "a new name can be seen, and has no control character" {
  unfit = each("\u{ad}", "\u{a0}\u{200e}", "\u{200b} \u{3164}", "\u{202e}oB", "Ed\u{1}")
  rule = "new name can be seen, and has no control character"
  expect broken_by("ann", db => db.names.put("ann", unfit)) == "an account's {rule}"
  expect broken_by("di", db => name_camper(edit db, "di", unfit)) == "a camper's {rule}"
  expect broken_by("ann", db => name_need(edit db, "tent", unfit)) == "a need's {rule}"
  expect broken_by("ann", db => name_trip(edit db, unfit)) == "a trip's {rule}"
}

test "only its organizer changes a trip" {
  expect is_allowed("ann", db => put_trip(edit db, "lake", "bo"))
  expect not is_allowed("bo", db => put_trip(edit db, "lake", "bo"))
  expect not is_allowed("bo", db => put_trip(edit db, "hills", "ann"))
}

test "only you enter your dates, though the organizer can remove you" {
  expect is_allowed("cy", db => put_camper(edit db, "cy", 2, 6))
  expect not is_allowed(each("ann", "bo"), db => put_camper(edit db, each("cy", "di"), 2, 6))
  expect is_allowed(each("ann", "cy"), db => db.campers.remove(("lake", "cy")))
  expect not is_allowed("bo", db => db.campers.remove(("lake", "cy")))
}

fn name_camper(edit db: State, id: Str, name: Str) {
  db.campers.put(("lake", id), Private("lake", Membership { stay: days(3, 6), party: 1, name }))
}

test "you join a trip under a visible name that nobody there has, and keep it" {
  rule = "you join a trip under a visible name that nobody there has, and keep it"
  var named = sample_state()
  name_camper(edit named, "cy", "Skipper")
  expect is_allowed_from(named, "di", db => name_camper(edit db, "di", "Bo K"))
  refused = each(" bo ", "SKIPPER")
  expect broken_from(named, "di", db => name_camper(edit db, "di", refused)) == rule
  expect broken_from(named, "cy", db => name_camper(edit db, "cy", "Cy")) == rule

  // Without a name of their own choosing, they'd go by their account's.
  named.names.put("di", "\u{ad}")
  expect broken_from(named, "di", db => put_camper(edit db, "di", 3, 6)) == rule
}

test "only the organizer lists what's needed" {
  tent = SavedNeed { details: NeedDetails { name: "Tent" } }
  expect is_allowed("ann", db => db.needs.put(("lake", "tent"), tent))
  expect not is_allowed("bo", db => db.needs.put(("lake", "tent"), tent))
}

test "only you pledge your gear, and only you or the organizer removes it" {
  expect is_allowed("cy", db => db.items.put(("lake", "2"), stove_of("cy")))
  expect not is_allowed("ann", db => db.items.put(("lake", "2"), stove_of("cy")))
  expect not is_allowed(each("bo", "cy"), db => db.items.put(("lake", "1"), stove_of("cy")))
  expect is_allowed("bo", db => db.items.remove(("lake", "1")))
  expect not is_allowed(each("ann", "cy"), db => db.items.remove(("lake", "1")))
  expect is_allowed("ann", db => {
    db.items.remove(("lake", "1"))
    if each(true, false) {
      db.needs.remove(("lake", "stove"))
    } else {
      db.campers.remove(("lake", "bo"))
    }
  })
}

test "a pledge never turns into a different thing" {
  expect broken_by("ann", db => name_need(edit db, "stove", each("Kayak", "Stoves", "Sto ve")))
    == "a pledge never turns into a different thing"
  expect is_allowed("ann", db => name_need(edit db, "stove", " STO\u{ad}VE"))

  var with_kayak = sample_state()
  name_need(edit with_kayak, "kayak", "Kayak")
  expect is_allowed_from(with_kayak, "ann", db => name_need(edit db, "kayak", "Canoe"))
  kayak = Item { ..stove_of("bo"), need_id: "kayak" }
  expect not is_allowed_from(
    with_kayak,
    each("ann", "bo"),
    db => db.items.put(("lake", "1"), kayak),
  )
}

test "each item is for a listed need, and its owner is on the trip" {
  expect not is_allowed("di", db => db.items.put(("lake", "2"), stove_of("di")))
  expect not is_allowed("bo", db => db.campers.remove(("lake", "bo")))
  expect not is_allowed("ann", db => db.needs.remove(("lake", "stove")))
}

test "the very first item is checked too" {
  var bare = sample_state()
  bare.items.remove(("lake", "1"))
  expect is_allowed_from(bare, "cy", db => db.items.put(("lake", "2"), stove_of("cy")))
  expect not is_allowed_from(bare, "di", db => db.items.put(("lake", "2"), stove_of("di")))
}

test "a trip's organizer is one of its campers" {
  rule = "a trip's organizer is one of its campers"
  expect broken_by("ann", db => db.campers.remove(("lake", "ann"))) == rule
  expect broken_by("ann", db => put_trip(edit db, "lake", "di")) == rule
  expect broken_by("ann", db => put_trip(edit db, "hills", "ann")) == rule
}

type Part = campers | needs

fn delete_trip(edit db: State, forgetting: Part?) {
  db.trips.remove("lake")
  db.items.remove(("lake", "1"))
  if forgetting != :campers { _ = db.campers.remove_range(:under("lake")) }
  if forgetting != :needs { db.needs.remove(("lake", "stove")) }
}

test "campers and needs belong to a trip that exists" {
  rule = "campers and needs belong to a trip that exists"
  expect is_allowed("ann", db => delete_trip(edit db, none))
  expect broken_by("ann", db => delete_trip(edit db, each(Part.campers, :needs))) == rule

  misfiled = Private("hills", Membership { stay: days(2, 4), party: 1 })
  expect broken_by("di", db => db.campers.put((each("hills", "lake"), "di"), misfiled)) == rule
}

// How far the first handover of Bo's stove has got. Earlier releases saved just this.
type Stage = HandoverV1

fn stove_at(handover: Stage) -> Item {
  Item.upgrade(ItemV1 { need_id: "stove", owner_id: "bo", label: "", handover })
}

fn with_handover(handover: Stage) -> State {
  var sample = sample_state()
  sample.items.put(("lake", "1"), stove_at(handover))
  sample
}

// Lists who may take the handover of Bo's stove from one stage to another.
fn who_may(was: Stage, handover: Stage) -> Text { who_may_save(was, stove_at(handover)) }

fn who_may_save(was: Stage, stove: Item) -> Text {
  ["ann", "bo", "cy"]
    .filter(id => is_allowed_from(with_handover(was), id, db => db.items.put(("lake", "1"), stove)))
    .join(" ")
}

test "nobody becomes a keeper unless they and the owner agree" {
  expect who_may(:unplanned, :asked("cy")) == "bo"
  expect who_may(:asked("cy"), :agreed("cy")) == "cy"
  expect who_may(:unplanned, :offered("cy")) == "cy"
  expect who_may(:offered("cy"), :agreed("cy")) == "bo"
  expect who_may(
    each(:unplanned, :lapsed, :declined("cy"), :asked("ann"), :offered("ann")),
    :agreed("cy"),
  ) == ""

  already_kept = stove_at(:agreed("cy"))
  expect not is_allowed("bo", db => db.items.put(("lake", "2"), already_kept))
}

test "nobody keeps an item from an earlier day than they agreed to" {
  willing = with_handover(each(:offered("cy"), :agreed("cy")))
  expect broken_from(willing, "bo", db => put_camper(edit db, "bo", 2, 3))
    == "nobody keeps an item from an earlier day than they agreed to"
  expect is_allowed_from(willing, "bo", db => put_camper(edit db, "bo", 3, each(4, 5)))
  expect is_allowed_from(willing, "bo", db => {
    put_camper(edit db, "bo", 2, 3)
    db.items.put(("lake", "1"), stove_at(:asked("cy")))
  })
}

test "while an item has a keeper, a request or an offer, nobody else is lined up" {
  with_cy: Stage = each(:asked("cy"), :offered("cy"), :agreed("cy"))
  expect who_may(with_cy, each(:asked("ann"), :offered("ann"), :agreed("ann"))) == ""
}

test "only the two people in a handover call it off, each in their own name" {
  with_cy: Stage = each(:asked("cy"), :offered("cy"), :agreed("cy"))
  expect who_may(with_cy, :unplanned) == "bo"
  expect who_may(with_cy, :declined("cy")) == "cy"
  expect who_may(with_cy, :declined("ann")) == ""
  expect who_may(each(:unplanned, :declined("ann")), each(:declined("cy"), :lapsed)) == ""
  expect who_may(each(:declined("cy"), :lapsed), :unplanned) == "bo"
}

// Whether this user may have Cy's agreement to keep the stove lapse, along with another edit.
fn may_lapse(user_id: Str, make_edit: fn(edit State)) -> Bool {
  is_allowed_from(with_handover(:agreed("cy")), user_id, db => {
    make_edit(edit db)
    db.items.put(("lake", "1"), stove_at(:lapsed))
  })
}

test "a handover lapses only when its dates stop fitting, or its keeper is off the trip" {
  expect who_may(each(:asked("cy"), :offered("cy"), :agreed("cy")), :lapsed) == ""
  expect may_lapse("cy", db => put_camper(edit db, "cy", 5, 6))
  expect not may_lapse("cy", db => put_camper(edit db, "cy", 4, 5))
  expect may_lapse("bo", db => put_camper(edit db, "bo", 2, 6))
  expect not may_lapse("bo", db => put_camper(edit db, "bo", 2, 5))
  expect may_lapse(each("ann", "cy"), db => db.campers.remove(("lake", "cy")))
}

test "a keeper is on the trip, is there when the owner leaves, and stays longer" {
  kept = with_handover(:agreed("cy"))
  expect is_allowed_from(kept, "cy", db => put_camper(edit db, "cy", 4, 5))
  expect not is_allowed_from(kept, "cy", db => put_camper(edit db, "cy", 5, 6))
  expect not is_allowed_from(kept, "bo", db => put_camper(edit db, "bo", 2, 6))
  expect not is_allowed_from(kept, "cy", db => db.campers.remove(("lake", "cy")))
}

test "no drop-out, taking back or new dates ends a handover that has happened" {
  rule = "no drop-out, taking back or new dates ends a handover that has happened"
  (user_id, drops_out) = each(("bo", true), ("bo", false), ("cy", true))
  is_early = each(true, false)
  now = july(3).start_of_day() + if is_early { 10h - 1ms } else { 10h }
  broken = broken_at(now, with_handover(:agreed("cy")), user_id, db => {
    if drops_out { db.campers.remove(("lake", user_id)) }
    if user_id == "bo" {
      db.items.remove(("lake", "1"))
    } else {
      db.items.put(("lake", "1"), stove_at(:lapsed))
    }
  })

  expect if is_early { broken is none } else { broken == rule }
}

test "only you tick your lists" {
  (asked, kept) = (stove_at(:asked("cy")), stove_at(:agreed("cy")))
  expect who_may_save(:agreed("cy"), Item { ..kept, is_packed: true }) == "bo"
  expect who_may_save(:agreed("cy"), Item { ..kept, loaded_by: "cy" }) == "cy"
  expect who_may_save(:agreed("cy"), Item { ..kept, loaded_by: "bo" }) == ""
  expect who_may_save(:asked("cy"), Item { ..asked, loaded_by: "bo" }) == "bo"
  expect who_may_save(:asked("cy"), Item { ..asked, loaded_by: "cy" }) == ""

  already_loaded = Item { ..stove_of("bo"), loaded_by: "cy" }
  expect not is_allowed("bo", db => db.items.put(("lake", "2"), already_loaded))
}

test "an item's tick is cleared when it moves to another list to take home, and only then" {
  loaded = Item { ..stove_at(:asked("cy")), loaded_by: "bo" }
  var before = sample_state()
  before.items.put(("lake", "1"), loaded)
  (says_yes, is_cleared) = (each(true, false), each(true, false))
  stove = Item {
    ..stove_at(if says_yes { :agreed("cy") } else { :declined("cy") }),
    loaded_by: if is_cleared { none } else { loaded.loaded_by },
  }

  expect is_allowed_from(before, "cy", db => db.items.put(("lake", "1"), stove))
    == (says_yes == is_cleared)
}

test "an item that an earlier release saved keeps its keeper, or its request, and its ticks" {
  saved = ItemV1 {
    need_id: "stove",
    owner_id: "bo",
    label: "Green",
    is_packed: true,
    loaded_by: "cy",
  }

  item = Item { need_id: "stove", owner_id: "bo", label: "Green", is_packed: true, loaded_by: "cy" }
  expect Item.upgrade(ItemV1 { ..saved, handover: :agreed("cy") })
    == Item { ..item, keeper_ids: ["cy"] }
  expect Item.upgrade(ItemV1 { ..saved, handover: :offered("cy") })
    == Item { ..item, next_handover: :offered("cy") }
  expect Item.upgrade(ItemV1 { ..saved, handover: :asked("cy") })
    == Item { ..item, next_handover: :asked("cy") }
}

fn stove_with(keeper_ids: [Text], next_handover: Handover<Text> = :unplanned) -> Item {
  Item { ..stove_of("bo"), keeper_ids, next_handover }
}

// Bo leaves on the 4th, and Cy, Di and Ann each a day later than the one before.
fn with_line(stove: Item) -> State {
  var sample = sample_state()
  for (id, leaves) in [("cy", 5), ("di", 6), ("ann", 7)] { put_camper(edit sample, id, 2, leaves) }
  sample.items.put(("lake", "1"), stove)
  sample
}

fn who_may_change(was: Item, stove: Item, now: Moment = Moment.epoch()) -> Text {
  ["ann", "bo", "cy", "di"]
    .filter(
      id => broken_at(now, with_line(was), id, db => db.items.put(("lake", "1"), stove)) is none
    )
    .join(" ")
}

test "a line only grows at its end, when its last person and the next agree" {
  (kept, passed_on) = (stove_with(["cy"]), stove_with(["cy", "di"]))
  (asked, offered) = (stove_with(["cy"], :asked("di")), stove_with(["cy"], :offered("di")))
  expect who_may_change(kept, asked) == "cy" and who_may_change(asked, passed_on) == "di"
  expect who_may_change(kept, offered) == "di" and who_may_change(offered, passed_on) == "cy"
  expect who_may_change(kept, passed_on) == ""

  // Nobody is skipped or slipped in, and an offer to one giver isn't an offer to another.
  expect who_may_change(each(asked, offered, passed_on), stove_with(["di"])) == ""
  expect who_may_change(stove_with(["di"]), passed_on) == ""
  expect who_may_change(offered, stove_with([], :offered("di"))) == ""
  expect who_may_change(asked, stove_with(["cy", "di", "ann"])) == ""
}

test "a later handover is called off by its two people or the owner, and takes the rest with it" {
  was = each(stove_with(["cy", "di", "ann"]), stove_with(["cy"], :asked("di")))
  expect who_may_change(was, stove_with(["cy"])) == "bo cy"
  expect who_may_change(was, stove_with(["cy"], :declined("di"))) == "di"
  expect who_may_change(was, stove_with(["cy"], each(:lapsed, :declined("ann"), :asked("ann"))))
    == ""
  expect who_may_change(was, stove_with([])) == "bo"
}

test "a later keeper is there when their own giver leaves, and from no earlier than they agreed" {
  before = with_line(each(stove_with(["cy", "di"]), stove_with(["cy"], :offered("di"))))
  expect is_allowed_from(before, "di", db => put_camper(edit db, "di", 5, 6))
  expect not is_allowed_from(before, "di", db => put_camper(edit db, "di", each(2, 4), 5))
  expect not is_allowed_from(before, "di", db => put_camper(edit db, "di", 6, 7))

  var later = copy before
  put_camper(edit later, "di", 2, 7)
  put_camper(edit later, "cy", 2, 6)
  expect broken_from(later, "cy", db => put_camper(edit db, "cy", 2, 5))
    == "nobody keeps an item from an earlier day than they agreed to"
}

// Cy's leaving day begins at 10:00 on the 4th.
test "a later keeper's drop-out or new dates can end just a handover that hasn't happened" {
  is_early = each(true, false)
  now = july(4).start_of_day() + if is_early { 10h - 1ms } else { 10h }
  (user_id, stay) = each(("di", some((6, 7))), ("cy", some((2, 6))), ("di", none))
  broken = broken_at(now, with_line(stove_with(["cy", "di"])), user_id, db => {
    if stay is some((arrives, leaves)) {
      put_camper(edit db, user_id, arrives, leaves)
    } else {
      db.campers.remove(("lake", user_id))
    }

    db.items.put(("lake", "1"), stove_with(["cy"], :lapsed))
  })

  expect broken
    == if is_early {
      none
    } else {
      some("no drop-out, taking back or new dates ends a handover that has happened")
    }
}

test "an earlier leaving day doesn't make a request of a handover that has happened" {
  broken = broken_at(july(4).start_of_day(), with_handover(:agreed("cy")), "bo", db => {
    put_camper(edit db, "bo", 2, 3)
    db.items.put(("lake", "1"), stove_at(:asked("cy")))
  })

  expect broken == "no drop-out, taking back or new dates ends a handover that has happened"
}

test "once a later handover has happened, only the item's owner calls off an earlier one" {
  (was, backed_out) = (stove_with(["cy", "di"]), stove_with([], :declined("cy")))
  passed_on = july(4).start_of_day() + 10h
  expect who_may_change(was, backed_out, now: passed_on - 1ms) == "cy"
  expect who_may_change(was, backed_out, now: passed_on) == ""
  expect who_may_change(was, stove_with([]), now: passed_on) == "bo"
}
