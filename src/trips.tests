import test_tabs { css }
import time { Date }
import server/scenarios { anonymous }
import ../share/stay { Stay, days, july }
import ./account { joined }
import ./group { lake_group, lake_trip, with_stove }
import ./main { play, refusal }
import ./plans

test "a trip needs an account, and from 1 to 30 nights that aren't over" with scenarios {
  play(() => {
    ann = joined("Ann")
    _ = ann.send(Server.trips.start(lake_trip(days(1, 31))))
    expect anonymous().send(Server.trips.start(lake_trip(days(2, 6)))) fails e
      and e.kind is :signed_out

    for (arrives, leaves, reason) in [
      (july(6), july(2), "The last day has to be after the first."),
      (july(2), july(2), "The last day has to be after the first."),
      (july(1), Date { year: 2027, month: 8, day: 1 }, "A trip can last up to 30 nights."),
      (
        Date { ..july(2), year: 2026 },
        Date { ..july(6), year: 2026 },
        "Those dates have already passed.",
      ),
    ] {
      expect refusal(ann, Server.trips.start(lake_trip(Stay { arrives, leaves }))) == reason
    }
  })
}

test "moving a trip redraws its chart, and tells those whose dates no longer fit"
    with scenarios, test_tabs {
  play(() => {
    (lake, _) = with_stove()
    tab = lake.open(lake.ann)
    tab.click("Edit trip")
    tab.type("First day", "2027-07-03")
    tab.type("Last day", "2027-07-07")
    tab.click("Save")
    expect tab.texts(css(".square")) == ["1 of 1", "0 of 1", "0 of 1", "–"]

    notice = "The trip's dates have changed, and you're still down for Fri Jul 2 – Sun Jul 4."
    expect lake.open(lake.bo, "/gear").is_visible(notice)
    expect not lake.open(lake.cy, "/gear").is_visible(css(".alert"))
  })
}

test "only the organizer edits or deletes a trip, and their others stay" with scenarios, test_tabs {
  play(() => {
    ((lake, stove), details) = (with_stove(), lake_trip(days(2, 6)))
    lake.hand_over(lake.bo, stove, lake.cy)
    _ = lake.ann.send(Server.trips.start(TripDetails { ..details, name: "Hills" }))
    only_organizer = "Only the organizer can do that."
    expect refusal(lake.bo, Server.trips.update(lake.trip, Edit.of(details, details)))
      == only_organizer
    expect refusal(lake.bo, Server.trips.delete(lake.trip, Seen.of(Deletion { details })))
      == only_organizer
    expect not lake.open(lake.bo, "/gear").is_visible("Edit trip")

    tab = lake.open(lake.ann, "/gear")
    tab.click("Edit trip")
    tab.click("Delete trip")
    tab.click("Delete it")
    expect tab.texts(css(".trip-card h2")) == ["Hills"]
    expect lake.bo.send(Server.plans.mine()).is_empty()
  })
}

test "a trip isn't deleted from a screen that shows its old dates" with scenarios {
  play(() => {
    (ann, details) = (joined("Ann"), lake_trip(days(2, 6)))
    trip = ann.send(Server.trips.start(details))
    _ = ann.send(Server.trips.update(trip, Edit.of(details, lake_trip(days(9, 13)))))
    expect ann.send(Server.trips.delete(trip, Seen.of(Deletion { details }))) fails e
      and e.code == "changed_elsewhere"
  })
}

test "a postponed trip isn't called covered while people are down for its old dates"
    with scenarios, test_tabs {
  play(() => {
    (lake, stove) = with_stove()
    lake.hand_over(lake.bo, stove, lake.ann)

    // Either nobody is down for the new dates, or Ann is, with a stove that Bo can't have brought.
    later = each(days(9, 13), days(5, 6))
    moving = Edit.of(lake_trip(days(2, 6)), lake_trip(later))
    _ = lake.ann.send(Server.trips.update(lake.trip, moving))
    expect lake.bo.open_tab("/").texts(css(".trip-card .badge"))
      == ["5 people", "Waiting for new dates"]
    expect lake.open(lake.bo, "/gear").texts(css(".about .badge")) == ["Waiting for new dates"]
    lake.change_stay(lake.cy, later)
    _ = lake.pledge(lake.cy, lake.plan(lake.cy).needs[0])
    expect lake.open(lake.cy).is_visible("Waiting for new dates from 2 campers")

    for camper in [lake.ann, lake.bo] { lake.change_stay(camper, later) }
    expect lake.open(lake.cy).is_visible("Every night is covered")
  })
}

test "a click beside the form doesn't throw a trip's notes away" with scenarios, test_tabs {
  play(() => {
    tab = joined("Ann").open_tab("/")
    tab.click("Start a trip")
    tab.type("Notes for the group", "Turn left at the mill.")
    tab.point_at(css("dialog"), -20.0, 0.0)
    tab.pointer_down()
    tab.pointer_up()
    tab.click("Keep editing")
    expect tab.value("Notes for the group") == "Turn left at the mill."
  })
}

// The moon is part of a picture along the bottom, which is 64 pixels high on a trip's banner, and
// 128 on its invitation's.
test "on a phone, the place's name ends above the moon" with scenarios, test_tabs {
  set_time_limit(2m)
  play(() => {
    lake = lake_group()
    (trip, invitation) = (lake.open(lake.bo), lake.bo.open_tab("/join/{lake.trip}/{lake.code}"))
    for (tab, picture_height) in [(trip, 64.0), (invitation, 128.0)] {
      tab.resize(390, 800)
      (sky, facts) = (tab.bounding_box(css(".night-sky")), tab.bounding_box(css(".facts")))
      expect facts.y + facts.height <= sky.y + sky.height - picture_height
    }
  })
}
