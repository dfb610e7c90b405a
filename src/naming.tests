// New names, for an account, a newcomer, a need and a trip.
import calls { Edit }
import test_tabs
import server/saved_state
import server/scenarios { anonymous }
import ../share/need { NeedDetails }
import ../share/stay { days }
import ../share/trip_details { TripDetails }
import ./account { joined }
import ./campers { Attendance }
import ./group { lake_group, lake_trip }
import ./invitations
import ./main { play, refusal }
import ./needs
import ./state { name_trip, sample_state }
import ./trips

const unseen = "Enter a name that people can see."

const has_control =
  "That name has a hidden control character, which could garble the text around it. Type it again."

fn trip_called(name: Str) -> TripDetails { TripDetails { ..lake_trip(days(2, 6)), name } }

// What each way of giving something this name is told.
fn answers_to(name: Str) -> List<Text> {
  (lake, ed) = (lake_group(), joined("Ed"))
  stove = lake.add_need("Stove")
  attendance = Attendance { stay: days(2, 6), party: 1 }
  renamed_need = Edit.of(stove.details, NeedDetails { name })
  renamed_trip = Edit.of(trip_called("Lake week"), trip_called(name))
  other_trip = ed.send(Server.trips.start(trip_called("Hills")))
  [
    refusal(anonymous(), Server.account.join(name, "flo@example.com", "a-password", none)),
    refusal(ed, Server.invitations.accept(lake.trip, lake.code, attendance, name)),
    refusal(ed, Server.needs.add(other_trip, NeedDetails { name })),
    refusal(ed, Server.trips.start(trip_called(name))),
    refusal(lake.ann, Server.needs.update(lake.trip, stove.id, renamed_need)),
    refusal(lake.ann, Server.trips.update(lake.trip, renamed_trip)),
  ]
}

test "nothing is given a name that's blank, or has a control character" with scenarios {
  (name, reason) = each(
    ("\u{202e}oB", has_control),
    ("\u{202e}yC\u{202c}", has_control),
    ("\u{2067}Ed", has_control),
    ("Ed\u{1}", has_control),
    ("\u{7f}", has_control),
    ("\u{2800}", unseen),
    ("\u{ad}", unseen),
  )
  play(() => { expect answers_to(name) == List.filled(6, Text(reason)) })
}

test "a name can be in Hebrew, or have an accent or a joined emoji" with scenarios {
  name = each("דן", "Zoë", "👩\u{200d}🍳")
  play(() => {
    expect answers_to(name).all(it => it == "The call wasn't refused.")
  })
}

test "a blank Braille cell doesn't make a second Bo" with scenarios {
  play(() => {
    expect lake_group().add_camper(joined("Ed"), days(2, 6), name: "Bo\u{2800}") fails e
      and e.message == "Someone on this trip already has that name. Choose another."
  })
}

test "a trip's forms say why its name is refused" with scenarios, test_tabs {
  play(() => {
    lake = lake_group()
    tab = lake.open(lake.ann, "/gear")
    tab.click("Edit trip")
    tab.type("Trip name", "\u{ad}")
    tab.click("Save")
    expect tab.is_visible(unseen) and lake.plan(lake.bo).details.name == "Lake week"
  })
}

test "a trip's notes can be edited, though its older name would now be refused" {
  var db = sample_state(), tx = saved_state.fake_tx("ann", Moment.epoch())
  was = trip_called(each("\u{ad}", "\u{2800}", "\u{202e}ekaL"))
  name_trip(edit db, was.name)

  (before, edited) = (copy db, TripDetails { ..was, notes: "Turn left at the mill." })
  expect trips.update(edit db, edit tx, "lake", Edit.of(was, edited)) == edited
  saved_state.run_rules(before, db, edit tx)
  expect tx.broken_rule is none
}

// This goes by Unicode's own tables, which `is_fit` doesn't use for control characters.
test "each character is refused in a name, or as a whole name, just when it should be" {
  set_time_limit(2m)
  for code in 0..=0x10ffff {
    c = Char.of(code) else continue
    is_refused = 0x202a <= code <= 0x202e
      or 0x2066 <= code <= 0x2069
      or (unicode.category(c) is :control and not c.is_space())
    is_blank = c.is_space() or unicode.is_default_ignorable(c) or code == 0x2800
    expect is_fit("E{c}d") == not is_refused
    expect is_fit("{c}") == not (is_refused or is_blank)
  }
}
