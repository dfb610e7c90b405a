import test_tabs { css }
import server/scenarios
import ../share/stay { days }
import ./account { joined }
import ./group { lake_group, lake_trip, with_stove }
import ./main { play, refusal }
import ./trips

test "a stranger can't tell a trip from one that doesn't exist" with scenarios {
  play(() => {
    trip = joined("Ann").send(Server.trips.start(lake_trip(days(2, 6))))
    stranger = joined("Mal")
    expect stranger.send(Server.plans.mine()).is_empty()
    for id in [trip, "no-such-id"] {
      expect refusal(stranger, Server.plans.one(id)) == "There's no such trip, or you aren't on it."
    }
  })
}

test "the first screen starts a trip, and lists the soonest first" with scenarios, test_tabs {
  play(() => {
    ann = joined("Ann")
    tab = ann.open_tab("/")
    expect tab.is_visible("No trips coming up")
    _ = ann.send(Server.trips.start(lake_trip(days(2, 6))))

    tab.click("Start a trip")
    tab.type("Trip name", "Spring hills")
    tab.type("First day", "2027-04-09")
    tab.type("Last day", "2027-04-08")
    tab.click("Start planning")
    expect tab.is_visible("The last day has to be after the first.")
    tab.type("Last day", "2027-04-11")
    tab.click("Start planning")

    tab.visit("/")
    expect tab.texts(css(".trip-card h2")) == ["Spring hills", "Lake week"]
    expect tab.texts(css(".facts span"))
      == ["Fri Apr 9 – Sun Apr 11, 2027", "Fri Jul 2 – Tue Jul 6, 2027", "Loon Lake"]
  })
}

test "a trip's card, and each need's, says how many nights are short" with scenarios, test_tabs {
  play(() => {
    lake = lake_group()
    _ = lake.pledge(lake.ann, lake.add_need("Axe"))
    _ = lake.pledge(lake.bo, lake.add_need("Stove"))  // It's missing on Sunday and Monday.
    _ = lake.pledge(lake.cy, lake.add_need("Tarp"))   // It's missing on Friday and Monday.
    expect lake.bo.open_tab("/").texts(css(".trip-card .badge"))
      == ["5 people", "Short on 3 nights"]
    expect lake.open(lake.bo, "/gear").texts(css(".about .badge"))
      == ["Covered every night", "Short on 2 nights", "Short on 2 nights"]
  })
}

test "a plan is still sent with the name that earlier releases' pages read" with scenarios {
  play(() => {
    (lake, _) = with_stove()
    expect lake.bo.post_call(Server.plans.one(lake.trip)).contains(`"may_withdraw":true`)
  })
}
