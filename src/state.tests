// These tests break each rule on purpose. The mutations never do, so nothing else would notice if a
// rule were weakened or removed.
import ../share/stay { days, july }
import ./group { lake_trip }

// Ann organizes the trip "lake". Bo brings the stove, and leaves before she and Cy do.
pub fn sample_state() -> State {
  var sample = State {}
  for id in ["ann", "bo", "cy", "di"] { sample.names.put(id, id) }
  put_trip(edit sample, "lake", "ann")
  put_camper(edit sample, "ann", 2, 6)
  put_camper(edit sample, "bo", 2, 4)
  put_camper(edit sample, "cy", 3, 6)
  sample.needs.put(("lake", "stove"), SavedNeed { details: NeedDetails { name: "Stove" } })
  put_stove(edit sample, stove_of("bo"))
  sample
}

fn put_trip(edit db: State, id: Str, organizer_id: Str) {
  db.trips.put(id, Private(id, Trip {
    details: lake_trip(days(2, 6)),
    organizer_id,
    invitation_code: "code",
  }))
}

fn put_camper(edit db: State, id: Str, arrives: Int, leaves: Int) {
  db.campers.put(("lake", id), Private("lake", Membership {
    stay: days(arrives, leaves),
    party: 1,
  }))
}

pub fn name_trip(edit db: State, name: Str) {
  details = TripDetails { ..lake_trip(days(2, 6)), name }
  db.trips.put("lake", Private("lake", Trip {
    details,
    organizer_id: "ann",
    invitation_code: "code",
  }))
}

fn name_camper(edit db: State, id: Str, name: Str) {
  db.campers.put(("lake", id), Private("lake", Membership { stay: days(3, 6), party: 1, name }))
}

pub fn name_need(edit db: State, id: Str, name: Str) {
  db.needs.put(("lake", id), SavedNeed { details: NeedDetails { name } })
}

fn put_stove(edit db: State, stove: Item) { db.items.put(("lake", "1"), stove) }

fn stove_of(owner_id: Str) -> Item { Item { need_id: "stove", owner_id, label: "" } }

fn stove_with(keeper_ids: [Text], next_handover: Handover<Text> = :unplanned) -> Item {
  Item { ..stove_of("bo"), keeper_ids, next_handover }
}

// Bo's stove, with each way that it can have someone lined up to take it from him.
fn lined_up_for(id: Str) -> List<Item> {
  [stove_with([], :asked(id)), stove_with([], :offered(id)), stove_with([id])]
}

// Bo leaves on the 4th, Cy on the 6th, Di on the 7th and Ann on the 8th.
fn with_line(stove: Item) -> State {
  var sample = sample_state()
  put_camper(edit sample, "di", 2, 7)
  put_camper(edit sample, "ann", 2, 8)
  put_stove(edit sample, stove)
  sample
}

// Names the first rule that this edit breaks, or is none if it's allowed.
fn broken_by(
  user_id: Str,
  make_edit: fn(edit State),
  before: State = sample_state(),
  now: Moment = Moment.epoch(),
) -> Text? {
  var after = copy before, tx = saved_state.fake_tx(user_id, now)
  make_edit(edit after)
  saved_state.run_rules(before, after, edit tx)
  "{try tx.broken_rule}"
}

// Lists who may change Bo's stove like this.
fn who_may(was: Item, stove: Item, now: Moment = Moment.epoch()) -> Text {
  before = with_line(was)
  ["ann", "bo", "cy", "di"]
    .filter(id => broken_by(id, db => put_stove(edit db, stove), before: before, now: now) is none)
    .join(" ")
}

test "only you set your name" {
  expect broken_by("ann", db => db.names.put("ann", "Ann")) is none
  expect broken_by("bo", db => db.names.put("ann", "Ann")) is not none
}

test "a new name can be seen, and has no control character" {
  unfit = each("\u{ad}", "\u{a0}\u{200e}", "\u{200b} \u{3164}", "\u{202e}oB", "Ed\u{1}")
  rule = "new name can be seen, and has no control character"
  expect broken_by("ann", db => db.names.put("ann", unfit)) == "an account's {rule}"
  expect broken_by("di", db => name_camper(edit db, "di", unfit)) == "a camper's {rule}"
  expect broken_by("ann", db => name_need(edit db, "tent", unfit)) == "a need's {rule}"
  expect broken_by("ann", db => name_trip(edit db, unfit)) == "a trip's {rule}"
}

test "only its organizer changes a trip" {
  expect broken_by("ann", db => put_trip(edit db, "lake", "bo")) is none
  expect broken_by("bo", db => put_trip(edit db, "lake", "bo")) is not none
  expect broken_by("bo", db => put_trip(edit db, "hills", "ann")) is not none
}

test "only you enter your dates, though the organizer can remove you" {
  expect broken_by("cy", db => put_camper(edit db, "cy", 2, 6)) is none
  expect broken_by(each("ann", "bo"), db => put_camper(edit db, each("cy", "di"), 2, 6)) is not none
  expect broken_by(each("ann", "cy"), db => db.campers.remove(("lake", "cy"))) is none
  expect broken_by("bo", db => db.campers.remove(("lake", "cy"))) is not none
}

test "you join a trip under a visible name that nobody there has, and keep it" {
  rule = "you join a trip under a visible name that nobody there has, and keep it"
  var named = sample_state()
  name_camper(edit named, "cy", "Skipper")
  expect broken_by("di", db => name_camper(edit db, "di", "Bo K"), before: named) is none
  refused = each(" bo ", "SKIPPER")
  expect broken_by("di", db => name_camper(edit db, "di", refused), before: named) == rule
  expect broken_by("cy", db => name_camper(edit db, "cy", "Cy"), before: named) == rule

  // Without a name of their own choosing, they'd go by their account's.
  named.names.put("di", "\u{ad}")
  expect broken_by("di", db => put_camper(edit db, "di", 3, 6), before: named) == rule
}

test "only the organizer lists what's needed" {
  tent = SavedNeed { details: NeedDetails { name: "Tent" } }
  expect broken_by("ann", db => db.needs.put(("lake", "tent"), tent)) is none
  expect broken_by("bo", db => db.needs.put(("lake", "tent"), tent)) is not none
}

test "only you pledge your gear, and only you or the organizer removes it" {
  expect broken_by("cy", db => db.items.put(("lake", "2"), stove_of("cy"))) is none
  expect broken_by("ann", db => db.items.put(("lake", "2"), stove_of("cy"))) is not none
  expect broken_by(each("bo", "cy"), db => put_stove(edit db, stove_of("cy"))) is not none
  expect broken_by("bo", db => db.items.remove(("lake", "1"))) is none
  expect broken_by(each("ann", "cy"), db => db.items.remove(("lake", "1"))) is not none
  expect broken_by("ann", db => {
    db.items.remove(("lake", "1"))
    if each(true, false) {
      db.needs.remove(("lake", "stove"))
    } else {
      db.campers.remove(("lake", "bo"))
    }
  }) is none
}

test "a pledge never turns into a different thing" {
  expect broken_by("ann", db => name_need(edit db, "stove", each("Kayak", "Stoves", "Sto ve")))
    == "a pledge never turns into a different thing"
  expect broken_by("ann", db => name_need(edit db, "stove", " STO\u{ad}VE")) is none

  var with_kayak = sample_state()
  name_need(edit with_kayak, "kayak", "Kayak")
  expect broken_by("ann", db => name_need(edit db, "kayak", "Canoe"), before: with_kayak) is none
  kayak = Item { ..stove_of("bo"), need_id: "kayak" }
  expect broken_by(each("ann", "bo"), db => put_stove(edit db, kayak), before: with_kayak)
    is not none
}

test "each item is for a listed need, and its owner is on the trip" {
  expect broken_by("di", db => db.items.put(("lake", "2"), stove_of("di"))) is not none
  expect broken_by("bo", db => db.campers.remove(("lake", "bo"))) is not none
  expect broken_by("ann", db => db.needs.remove(("lake", "stove"))) is not none
}

test "the very first item is checked too" {
  var bare = sample_state()
  bare.items.remove(("lake", "1"))
  expect broken_by("cy", db => db.items.put(("lake", "2"), stove_of("cy")), before: bare) is none
  expect broken_by("di", db => db.items.put(("lake", "2"), stove_of("di")), before: bare)
    is not none
}

test "a trip's organizer is one of its campers" {
  rule = "a trip's organizer is one of its campers"
  expect broken_by("ann", db => db.campers.remove(("lake", "ann"))) == rule
  expect broken_by("ann", db => put_trip(edit db, "lake", "di")) == rule
  expect broken_by("ann", db => put_trip(edit db, "hills", "ann")) == rule
}

type Part = campers | needs

fn delete_trip(edit db: State, forgetting: Part?) {
  db.trips.remove("lake")
  db.items.remove(("lake", "1"))
  if forgetting != :campers { _ = db.campers.remove_range(:under("lake")) }
  if forgetting != :needs { db.needs.remove(("lake", "stove")) }
}

test "campers and needs belong to a trip that exists" {
  rule = "campers and needs belong to a trip that exists"
  expect broken_by("ann", db => delete_trip(edit db, none)) is none
  expect broken_by("ann", db => delete_trip(edit db, each(Part.campers, :needs))) == rule

  misfiled = Private("hills", Membership { stay: days(2, 4), party: 1 })
  expect broken_by("di", db => db.campers.put((each("hills", "lake"), "di"), misfiled)) == rule
}

test "nobody becomes a keeper unless they and their giver agree" {
  (unplanned, kept) = (stove_with([]), stove_with(["cy"]))
  (asked, offered) = (stove_with([], :asked("cy")), stove_with([], :offered("cy")))
  expect who_may(unplanned, asked) == "bo" and who_may(asked, kept) == "cy"
  expect who_may(unplanned, offered) == "cy" and who_may(offered, kept) == "bo"

  was = stove_with([], each(:unplanned, :lapsed, :declined("cy"), :asked("ann"), :offered("ann")))
  expect who_may(was, kept) == ""
  expect broken_by("bo", db => db.items.put(("lake", "2"), kept)) is not none
}

test "nobody keeps an item from an earlier day than they agreed to" {
  willing = with_line(each(stove_with([], :offered("cy")), stove_with(["cy"])))
  expect broken_by("bo", db => put_camper(edit db, "bo", 2, 3), before: willing)
    == "nobody keeps an item from an earlier day than they agreed to"
  expect broken_by("bo", db => put_camper(edit db, "bo", 3, each(4, 5)), before: willing) is none
  expect broken_by("bo", db => {
    put_camper(edit db, "bo", 2, 3)
    put_stove(edit db, stove_with([], :asked("cy")))
  }, before: willing) is none
}

test "while a giver has a keeper, a request or an offer, nobody else is lined up" {
  expect who_may(each(lined_up_for("cy")), each(lined_up_for("ann"))) == ""
}

test "a first handover is called off by its keeper or the owner, each in their own name" {
  with_cy = each(lined_up_for("cy"))
  expect who_may(with_cy, stove_with([])) == "bo"
  expect who_may(with_cy, stove_with([], :declined("cy"))) == "cy"
  expect who_may(with_cy, stove_with([], :declined("ann"))) == ""

  ended = stove_with([], each(:declined("cy"), :lapsed))
  expect who_may(stove_with([], each(:unplanned, :declined("ann"))), ended) == ""
  expect who_may(ended, stove_with([])) == "bo"
}

// Whether this user may have Cy's agreement to keep the stove lapse, along with another edit.
fn may_lapse(user_id: Str, make_edit: fn(edit State)) -> Bool {
  broken_by(
    user_id,
    db => {
      make_edit(edit db)
      put_stove(edit db, stove_with([], :lapsed))
    },
    before: with_line(stove_with(["cy"])),
  ) is none
}

test "a first handover lapses only when its dates stop fitting, or its keeper is off the trip" {
  expect who_may(each(lined_up_for("cy")), stove_with([], :lapsed)) == ""
  expect may_lapse("cy", db => put_camper(edit db, "cy", 5, 6))
  expect not may_lapse("cy", db => put_camper(edit db, "cy", 4, 5))
  expect may_lapse("bo", db => put_camper(edit db, "bo", 2, 6))
  expect not may_lapse("bo", db => put_camper(edit db, "bo", 2, 5))
  expect may_lapse(each("ann", "cy"), db => db.campers.remove(("lake", "cy")))
}

test "a keeper is on the trip, is there when their giver leaves, and stays longer" {
  kept = with_line(stove_with(["cy"]))
  expect broken_by("cy", db => put_camper(edit db, "cy", 4, 5), before: kept) is none
  expect broken_by("cy", db => put_camper(edit db, "cy", 5, 6), before: kept) is not none
  expect broken_by("bo", db => put_camper(edit db, "bo", 2, 6), before: kept) is not none
  expect broken_by("cy", db => db.campers.remove(("lake", "cy")), before: kept) is not none
}

test "no drop-out, taking back or new dates ends a handover that has happened" {
  rule = "no drop-out, taking back or new dates ends a handover that has happened"
  (user_id, drops_out) = each(("bo", true), ("bo", false), ("cy", true))
  is_early = each(true, false)
  now = july(3).start_of_day() + if is_early { 10h - 1ms } else { 10h }
  broken = broken_by(
    user_id,
    db => {
      if drops_out { db.campers.remove(("lake", user_id)) }
      if user_id == "bo" {
        db.items.remove(("lake", "1"))
      } else {
        put_stove(edit db, stove_with([], :lapsed))
      }
    },
    before: with_line(stove_with(["cy"])),
    now: now,
  )

  expect if is_early { broken is none } else { broken == rule }
}

test "only you tick your lists" {
  (asked, kept) = (stove_with([], :asked("cy")), stove_with(["cy"]))
  expect who_may(kept, Item { ..kept, is_packed: true }) == "bo"
  expect who_may(kept, Item { ..kept, loaded_by: "cy" }) == "cy"
  expect who_may(kept, Item { ..kept, loaded_by: "bo" }) == ""
  expect who_may(asked, Item { ..asked, loaded_by: "bo" }) == "bo"
  expect who_may(asked, Item { ..asked, loaded_by: "cy" }) == ""

  already_loaded = Item { ..stove_of("bo"), loaded_by: "cy" }
  expect broken_by("bo", db => db.items.put(("lake", "2"), already_loaded)) is not none
}

test "an item's tick is cleared when it moves to another list to take home, and only then" {
  loaded = Item { ..stove_with([], :asked("cy")), loaded_by: "bo" }
  (says_yes, is_cleared) = (each(true, false), each(true, false))
  answered = if says_yes { stove_with(["cy"]) } else { stove_with([], :declined("cy")) }
  stove = Item { ..answered, loaded_by: if is_cleared { none } else { loaded.loaded_by } }
  expect who_may(loaded, stove) == if says_yes == is_cleared { "cy" } else { "" }
}

test "a line only grows at its end, when its last person and the next agree" {
  (kept, passed_on) = (stove_with(["cy"]), stove_with(["cy", "di"]))
  (asked, offered) = (stove_with(["cy"], :asked("di")), stove_with(["cy"], :offered("di")))
  expect who_may(kept, asked) == "cy" and who_may(asked, passed_on) == "di"
  expect who_may(kept, offered) == "di" and who_may(offered, passed_on) == "cy"
  expect who_may(kept, passed_on) == ""

  // Nobody is skipped or slipped in, and an offer to one giver isn't an offer to another.
  expect who_may(each(asked, offered, passed_on), stove_with(["di"])) == ""
  expect who_may(stove_with(["di"]), passed_on) == ""
  expect who_may(offered, stove_with([], :offered("di"))) == ""
  expect who_may(asked, stove_with(["cy", "di", "ann"])) == ""
}

test "a later handover is called off by its two people or the owner, and takes the rest with it" {
  was = each(stove_with(["cy", "di", "ann"]), stove_with(["cy"], :asked("di")))
  expect who_may(was, stove_with(["cy"])) == "bo cy"
  expect who_may(was, stove_with(["cy"], :declined("di"))) == "di"
  expect who_may(was, stove_with(["cy"], each(:lapsed, :declined("ann"), :asked("ann")))) == ""
  expect who_may(was, stove_with([])) == "bo"
}

test "a later keeper is there when their own giver leaves, and from no earlier than they agreed" {
  before = with_line(each(stove_with(["cy", "di"]), stove_with(["cy"], :offered("di"))))
  expect broken_by("di", db => put_camper(edit db, "di", 6, 7), before: before) is none
  expect broken_by("di", db => put_camper(edit db, "di", each(2, 5), 6), before: before) is not none
  expect broken_by("di", db => put_camper(edit db, "di", 7, 8), before: before) is not none

  var later = copy before
  put_camper(edit later, "di", 2, 8)
  put_camper(edit later, "cy", 2, 7)
  expect broken_by("cy", db => put_camper(edit db, "cy", 2, 6), before: later)
    == "nobody keeps an item from an earlier day than they agreed to"
}

// Cy's leaving day begins at 10:00 on the 5th.
test "a later keeper's drop-out or new dates can end just a handover that hasn't happened" {
  is_early = each(true, false)
  now = july(5).start_of_day() + if is_early { 10h - 1ms } else { 10h }
  (user_id, stay) = each(("di", some((7, 8))), ("cy", some((2, 7))), ("di", none))
  broken = broken_by(
    user_id,
    db => {
      if stay is some((arrives, leaves)) {
        put_camper(edit db, user_id, arrives, leaves)
      } else {
        db.campers.remove(("lake", user_id))
      }

      put_stove(edit db, stove_with(["cy"], :lapsed))
    },
    before: with_line(stove_with(["cy", "di"])),
    now: now,
  )

  expect broken
    == if is_early {
      none
    } else {
      some("no drop-out, taking back or new dates ends a handover that has happened")
    }
}

test "an earlier leaving day doesn't make a request of a handover that has happened" {
  broken = broken_by(
    "bo",
    db => {
      put_camper(edit db, "bo", 2, 3)
      put_stove(edit db, stove_with([], :asked("cy")))
    },
    before: with_line(stove_with(["cy"])),
    now: july(4).start_of_day(),
  )

  expect broken == "no drop-out, taking back or new dates ends a handover that has happened"
}

test "once a later handover has happened, only the item's owner calls off an earlier one" {
  (was, backed_out) = (stove_with(["cy", "di"]), stove_with([], :declined("cy")))
  passed_on = july(5).start_of_day() + 10h
  expect who_may(was, backed_out, now: passed_on - 1ms) == "cy"
  expect who_may(was, backed_out, now: passed_on) == ""
  expect who_may(was, stove_with([]), now: passed_on) == "bo"
}
