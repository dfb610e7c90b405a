// Which names are refused for an account, a newcomer, a need or a trip, and older ones that stay.
import calls { CallError, Edit, ExportCall, Seen }
import test_tabs { css }
import server/saved_state
import server/scenarios { anonymous, checkpoint }
import ../share/need { NeedDetails }
import ../share/stay { days }
import ../share/trip_details { TripDetails }
import ./access
import ./account { joined, mailed_code, post_join }
import ./campers { Attendance }
import ./group { Group, lake_group, lake_trip, with_stove }
import ./invitations
import ./main { play, race, refusal }
import ./needs
import ./plans
import ./pledges
import ./state { name_need, name_trip, sample_state }
import ./trips

const unseen = "Enter a name that people can see."
const name_is_taken = "Someone on this trip already has that name. Choose another."

const has_control =
  "That name has a hidden control character, which could garble the text around it. Type it again."

fn trip_called(name: Str) -> TripDetails { TripDetails { ..lake_trip(days(2, 6)), name } }

// What each way of giving something this name is told.
fn answers_to(name: Str) -> List<Text> {
  (lake, ed) = (lake_group(), joined("Ed"))
  stove = lake.add_need("Stove")
  attendance = Attendance { stay: days(2, 6), party: 1 }
  renamed_need = Edit.of(stove.details, NeedDetails { name })
  renamed_trip = Edit.of(trip_called("Lake week"), trip_called(name))
  other_trip = ed.send(Server.trips.start(trip_called("Hills")))
  [
    refusal(anonymous(), Server.account.join(name, "flo@example.com", "a-password", none)),
    refusal(ed, Server.invitations.accept(lake.trip, lake.code, attendance, name)),
    refusal(ed, Server.needs.add(other_trip, NeedDetails { name })),
    refusal(ed, Server.trips.start(trip_called(name))),
    refusal(lake.ann, Server.needs.update(lake.trip, stove.id, renamed_need)),
    refusal(lake.ann, Server.trips.update(lake.trip, renamed_trip)),
  ]
}

test "nothing is given a name that's blank, or has a control character" with scenarios {
  (name, reason) = each(
    ("\u{202e}oB", has_control),
    ("\u{202e}yC\u{202c}", has_control),
    ("\u{2067}Ed", has_control),
    ("Ed\u{1}", has_control),
    ("\u{7f}", has_control),
    ("\u{2800}", unseen),
    ("\u{ad}", unseen),
  )
  play(() => { expect answers_to(name) == List.filled(6, Text(reason)) })
}

test "a name can be in Hebrew, or have an accent or a joined emoji" with scenarios {
  name = each("דן", "Zoë", "👩\u{200d}🍳")
  play(() => {
    expect answers_to(name).all(it => it == "The call wasn't refused.")
  })
}

test "nobody creates an account with a name that can't be seen" with scenarios {
  play(() => {
    since = checkpoint()
    _ = post_join("ann", none)
    code: Text? = if each(true, false) { mailed_code("ann", since) } else { none }
    joining = Server.account.join("\u{ad} \u{200b}", "ann@example.com", "a-password", code)
    expect refusal(anonymous(), joining) == unseen
  })
}

test "a soft hyphen alone doesn't name a need" with scenarios, test_tabs {
  play(() => {
    lake = lake_group()
    tab = lake.open(lake.ann, "/gear")
    tab.click("Add a need")
    tab.type("Name", "\u{ad}")
    tab.click("Add to the list")
    expect lake.plan(lake.ann).needs.is_empty()
    expect tab.is_visible(unseen)
  })
}

test "a trip's forms say why its name is refused" with scenarios, test_tabs {
  play(() => {
    lake = lake_group()
    tab = lake.open(lake.ann, "/gear")
    tab.click("Edit trip")
    tab.type("Trip name", "\u{ad}")
    tab.click("Save")
    expect tab.is_visible(unseen) and lake.plan(lake.bo).details.name == "Lake week"
  })
}

// This goes by Unicode's own tables, which `is_fit` doesn't use for control characters.
test "each character is refused in a name, or as a whole name, just when it should be" {
  set_time_limit(2m)
  for code in 0..=0x10ffff {
    c = Char.of(code) else continue
    is_refused = 0x202a <= code <= 0x202e
      or 0x2066 <= code <= 0x2069
      or (unicode.category(c) is :control and not c.is_space())
    is_blank = c.is_space() or unicode.is_default_ignorable(c) or code == 0x2800
    expect is_fit("E{c}d") == not is_refused
    expect is_fit("{c}") == not (is_refused or is_blank)
  }
}

test "a second Bo joins under another name, which only that trip uses" with scenarios, test_tabs {
  set_time_limit(2m)
  play(() => {
    ((lake, _), other_bo) = (with_stove(), joined("bo-k", shown_as: "Bo"))
    tab = other_bo.open_tab("/join/{lake.trip}/{lake.code}")
    expect tab.value("Your name on this trip") == "Bo"
    tab.click("Join the trip")
    expect tab.is_visible(name_is_taken)
    tab.type("Your name on this trip", "Bo K")
    tab.click("Join the trip")
    expect tab.texts(css(".stay td:first-child")) == ["Bo", "Ann", "Bo K", "Cy +2"]
    tab.click("Campers")
    expect tab.texts(css("td strong")) == ["Bo", "Ann", "Bo K", "Cy"]
    tab.click("Gear")
    tab.click("Pledge Stove")
    tab.click("I'll bring it")
    expect tab.texts(css(".pledge strong")) == ["Bo's Stove", "Bo K's Stove"]

    own_trip = other_bo.send(Server.trips.start(lake_trip(days(9, 13))))
    expect other_bo.send(Server.plans.one(own_trip)).me.name == "Bo"
    expect other_bo.send(Server.account.my_name()) == "Bo"
  })
}

test "a name that's taken or can't be seen leaves a newcomer off the trip" with scenarios {
  play(() => {
    lake = lake_group()
    for name in ["Bo", " bo ", "B\u{ad}O", "ann"] {
      expect lake.add_camper(lake.di, days(2, 6), name: name) fails e and e.message == name_is_taken
    }

    expect lake.add_camper(lake.di, days(2, 6), name: "\u{ad}") fails e and e.message == unseen
    expect lake.plan(lake.di) fails e and e.kind is :not_found

    lake.bo.send(Server.campers.leave(lake.trip))
    lake.add_camper(lake.di, days(2, 6), name: "Bo")
    expect lake.add_camper(lake.bo, days(2, 4)) fails e and e.message == name_is_taken
    lake.add_camper(lake.bo, days(2, 4), name: "Di")
  })
}

test "a blank Braille cell doesn't make a second Bo" with scenarios {
  play(() => {
    expect lake_group().add_camper(joined("Ed"), days(2, 6), name: "Bo\u{2800}") fails e
      and e.message == name_is_taken
  })
}

test "a chosen name outlasts new dates, and is on its organizer's invitation" with scenarios {
  play(() => {
    lake = lake_group()
    lake.add_camper(lake.di, days(2, 6), name: "Skipper")
    lake.change_stay(lake.di, days(3, 6))
    lake.ann.send(Server.campers.make_organizer(lake.trip, Seen.of(lake.plan(lake.di).me)))
    expect joined("Ed").send(Server.invitations.preview(lake.trip, lake.code)).organizer
      == "Skipper"
  })
}

test "of two people who join under one name at once, just one gets it" with scenarios {
  play(() => {
    lake = lake_group()
    attendance = Attendance { stay: days(2, 6), party: 1 }
    joining = Server.invitations.accept(lake.trip, lake.code, attendance, "Skipper")
    replies = race([lake.di.new_call(joining), joined("Ed").new_call(joining)])
    expect replies.count(it => it.status() == 200) == 1 and lake.plan(lake.ann).campers.size == 4
    expect replies.count(it => it.contains(name_is_taken)) == 1
  })
}

test "nothing is listed twice, however it's spelled" with scenarios {
  play(() => {
    lake = lake_group()
    (_, tent, again) =
      (lake.add_need("Stove"), lake.add_need("Tent"), NeedDetails { name: " STOVE " })
    renaming = Server.needs.update(lake.trip, tent.id, Edit.of(tent.details, again))
    expect refusal(lake.ann, renaming) == "“Stove” is already on the list."
    expect refusal(lake.ann, Server.needs.add(lake.trip, again))
      == "“Stove” is already on the list."
  })
}

test "a doubled space doesn't make a new name" with scenarios {
  play(() => {
    lake = lake_group()
    _ = lake.add_need("Water jug")
    expect refusal(lake.ann, Server.needs.add(lake.trip, NeedDetails { name: "Water  jug" }))
      == "“Water jug” is already on the list."
  })
}

fn editing_first_need(lake: Group, details: NeedDetails) -> ExportCall<NeedDetails> {
  need = lake.plan(lake.ann).needs[0]
  Server.needs.update(lake.trip, need.id, Edit.of(need.details, details))
}

test "a need can be respelled or edited while it has a pledge, but not renamed" with scenarios {
  play(() => {
    (lake, stove) = with_stove()
    _ = lake.pledge(lake.cy, lake.add_need("Tent"))
    for name in ["Kayak", "Tent", "\u{ad}"] {
      expect refusal(lake.ann, editing_first_need(lake, NeedDetails { name }))
        == "“Stove” has been pledged, so it can't be renamed. Add a new need instead."
    }

    edited = NeedDetails { name: "STOVE", rate: :one_per(4), note: "With fuel" }
    _ = lake.ann.send(editing_first_need(lake, edited))
    expect lake.plan(lake.bo).needs[0].details == edited

    lake.bo.send(Server.pledges.withdraw(lake.trip, lake.seen(stove)))
    _ = lake.ann.send(editing_first_need(lake, NeedDetails { name: "Kayak" }))
    expect refusal(lake.ann, editing_first_need(lake, NeedDetails { name: "\u{ad}" })) == unseen
    expect lake.plan(lake.bo).needs.map(it => it.details.name) == ["Kayak", "Tent"]
  })
}

table Gap  | text: Str {
  single   | " "
  doubled  | "  "
  tab      | "\t"
  no_break | "\u{a0}"
  braille  | "\u{2800}"
}

table Unseen     | text: Str {
  nothing        | ""
  soft_hyphen    | "\u{ad}"
  zero_width     | "\u{200b}"
  direction_mark | "\u{200e}"
}

data Disguise { is_capital: Bool, gap: Gap, unseen: Unseen }

// Each character takes the next disguise, until they run out.
fn disguised(name: Str, disguises: [Disguise]) -> Text {
  var typed = "", left = disguises.reversed()
  for char in name.chars {
    it = left.pop() else Disguise { is_capital: false, gap: :single, unseen: :nothing }
    letter = if it.is_capital { unicode.upper_char(char) } else { char }
    typed.add(if char == ' ' { it.gap.text } else { "{letter}" })
    typed.add(it.unseen.text)
  }

  typed
}

test "a name is taken just when it reads the same as another" (
  first: List<Disguise>,
  second: List<Disguise>,
) {
  // The last has a Cyrillic letter that looks like an a.
  names = ["water jug", "waterjug", "water jugs", "pâté tin", "pate tin", "p\u{430}te tin"]
  for listed in names {
    for name in names {
      var db = sample_state(), tx = saved_state.fake_tx("ann", Moment.epoch())
      name_need(edit db, "1", disguised(listed, first))
      details = NeedDetails { name: disguised(name, second) }
      if name == listed {
        expect needs.add(edit db, edit tx, "lake", details) fails CallError(e)
          and e.message.ends_with("is already on the list.")
      } else {
        _ = needs.add(edit db, edit tx, "lake", details)
      }
    }
  }
}

test "a name is visible just when it has more than spaces and invisible characters" (
  disguises: List<Disguise>,
) {
  expect check_is_fit(disguised("    ", disguises)) fails _
  for name in ["  x  ", "-", "⛺"] { check_is_fit(disguised(name, disguises)) }
}

test "a trip's notes can be edited, though its older name would now be refused" {
  var db = sample_state(), tx = saved_state.fake_tx("ann", Moment.epoch())
  was = trip_called(each("\u{ad}", "\u{2800}", "\u{202e}ekaL"))
  name_trip(edit db, was.name)

  (before, edited) = (copy db, TripDetails { ..was, notes: "Turn left at the mill." })
  expect trips.update(edit db, edit tx, "lake", Edit.of(was, edited)) == edited
  saved_state.run_rules(before, db, edit tx)
  expect tx.broken_rule is none
}

test "a pledged need can be edited, though its older name would now be refused" {
  var db = sample_state(), tx = saved_state.fake_tx("ann", Moment.epoch())
  was = NeedDetails { name: each("\u{ad}", "Water  jug") }
  name_need(edit db, "stove", was.name)
  name_need(edit db, "jug", "Water jug")

  (before, edited) = (copy db, NeedDetails { ..was, note: "A big one" })
  expect needs.update(edit db, edit tx, "lake", "stove", Edit.of(was, edited)) == edited
  saved_state.run_rules(before, db, edit tx)
  expect tx.broken_rule is none
}

test "two campers who already share a name keep it, and can change their dates" {
  var db = sample_state(), tx = saved_state.fake_tx("cy", Moment.epoch())
  for id in ["bo", "cy"] { db.names.put(id, "Bo") }

  (before, was) = (copy db, Attendance { stay: days(3, 6), party: 1 })
  _ = campers.set_dates(
    edit db,
    edit tx,
    "lake",
    Seen.of([]),
    Edit.of(was, Attendance { stay: days(2, 5), party: 2 }),
  )
  saved_state.run_rules(before, db, edit tx)
  expect tx.broken_rule is none
  expect access.editor(db, tx, "lake").campers(db).map(it => it.name) == ["ann", "Bo", "Bo"]
}
