import calls { Edit, Seen }
import test_tabs { css }
import server/scenarios { becomes_true }
import ../share/stay { days, july }
import ./group { lake_group, lake_trip, with_stove }
import ./main { play }
import ./needs { Removal }
import ./screens { squares }
import ./trips

test "the chart has each night's people, and what's there of what's needed"
    with scenarios, test_tabs {
  play(() => {
    (lake, _) = with_stove()
    tent = lake.add_need("Tent", rate: :one_per(2))
    for owner in [lake.bo, lake.cy] { _ = lake.pledge(owner, tent) }
    tab = lake.open(lake.ann)

    expect tab.is_visible("Something is short on 3 of 4 nights")
    expect tab.texts(css(".night strong")) == ["Fri Jul 2", "Sat Jul 3", "Sun Jul 4", "Mon Jul 5"]
    expect tab.texts(css(".night small")) == ["2 people", "5 people", "4 people", "1 person"]
    expect squares(tab, "Stove") == ["1 of 1", "1 of 1", "0 of 1", "0 of 1"]
    expect squares(tab, "Tent") == ["1 of 1", "2 of 3", "1 of 2", "0 of 1"]
    expect squares(tab, "Tent", kind: ".is-short") == ["2 of 3"]
    expect squares(tab, "Tent", kind: ".is-gone_home") == ["1 of 2", "0 of 1"]
    expect tab.texts(css(".departure strong"))
      == ["Stove: none on Sun Jul 4", "Tent: 1 short on Sun Jul 4"]
    expect tab.texts(css(".departure small")) == ["1 goes home with Bo", "1 goes home with Bo"]

    expect tab.texts(css(".stay td:first-child")) == ["Bo", "Ann", "Cy +2"]
    expect tab.count(css(".bar")) == 8 and tab.count(css(".bar[aria-label^=Cy]")) == 2
    expect tab.count(css(".stay td:nth-child(3) .bar")) == 3
      and tab.count(css(".stay td:nth-child(5) .bar")) == 1
  })
}

test "a square says where each item is" with scenarios, test_tabs {
  play(() => {
    lake = lake_group()
    chair = lake.add_need("Chair", rate: :one_per(1))
    lake.hand_over(lake.bo, lake.pledge(lake.bo, chair), lake.ann)
    for owner in [lake.bo, lake.cy, lake.ann] { _ = lake.pledge(owner, chair) }
    tab = lake.open(lake.ann)

    tab.click("Chair on Sun Jul 4: 3 of 4. Short, and some has gone home")
    expect tab.texts(css("dialog dd")) == ["4", "4", "3", "1"]
    expect tab.texts(css("dialog .badge"))
      == ["Here, with Ann", "Gone home with Bo", "Here, with Cy", "Here, with Ann"]
    tab.click("Pledge one")
    tab.click("I'll bring it")
    expect tab.texts(css("dialog dd")) == ["4", "4", "4", "0"]

    tab.click("Close")
    tab.click("Chair on Fri Jul 2: 4 of 2. Covered")
    expect tab.texts(css("dialog dd")) == ["2", "2", "4", "0"] and tab.is_visible("Not here yet")
  })
}

test "a gap closes on everyone's chart, but only once the keeper is agreed"
    with scenarios, test_tabs {
  play(() => {
    (lake, stove) = with_stove()
    tab = lake.open(lake.ann)
    tab.click(css(".departure"))
    expect tab.texts(css("dialog dd")) == ["4", "1", "0", "1"]
    tab.click("Offer to keep it: Bo's Stove")
    tab.click("Close")
    expect tab.is_visible("Something is short on 2 of 4 nights")

    lake.accept(lake.bo, stove)
    expect becomes_true(5s, () => tab.is_visible("Every night is covered"))
    expect tab.count(css(".departure")) == 0
  })
}

test "a trip with no needs isn't called covered, and nor is one with no pledges"
    with scenarios, test_tabs {
  play(() => {
    lake = lake_group()
    tab = lake.open(lake.bo)
    expect tab.is_visible("There's no gear to chart yet")
      and not tab.is_visible("Every night is covered")
    _ = lake.add_need("Stove")
    expect becomes_true(5s, () => tab.is_visible("Something is short every night"))
  })
}

test "the three earliest departures are picked out, and the rest are counted"
    with scenarios, test_tabs {
  play(() => {
    lake = lake_group()
    for name in ["Axe", "Pot", "Tarp"] { _ = lake.pledge(lake.cy, lake.add_need(name)) }
    _ = lake.pledge(lake.bo, lake.add_need("Stove"))
    tab = lake.open(lake.ann)
    expect tab.texts(css(".departure strong"))
      == ["Stove: none on Sun Jul 4", "Axe: none on Mon Jul 5", "Pot: none on Mon Jul 5"]
    expect tab.is_visible("The chart has 1 more, in red.")
  })
}

test "a last keeper who leaves early is the one who takes the stove home"
    with scenarios, test_tabs {
  play(() => {
    (lake, stove) = with_stove()
    lake.hand_over(lake.bo, stove, lake.cy)
    tab = lake.open(lake.ann)
    expect squares(tab, "Stove") == ["1 of 1", "1 of 1", "1 of 1", "0 of 1"]
    expect tab.is_visible("Stove: none on Mon Jul 5") and tab.is_visible("1 goes home with Cy")
    tab.click(css(".departure"))
    expect tab.is_visible("Gone home with Cy")
  })
}

test "a square opens afresh after another has gone from under its dialog"
    with scenarios, test_tabs {
  play(() => {
    lake = lake_group()
    (stove, _) = (lake.add_need("Stove"), lake.add_need("Tent"))
    tab = lake.open(lake.bo)
    tab.click("Stove on Fri Jul 2: 0 of 1. Short")
    tab.click("Pledge one")
    lake.ann.send(Server.needs.remove(lake.trip, Seen.of(Removal { need: stove, item_ids: [] })))
    expect becomes_true(5s, () => tab.count(css("dialog")) == 0)

    tab.click("Tent on Fri Jul 2: 0 of 1. Short")
    expect tab.texts(css("dialog h2")) == ["Tent on Fri Jul 2"]
  })
}

test "a square's dialogs stay open just until it's first off the chart" with scenarios, test_tabs {
  play(() => {
    (lake, _) = with_stove()
    tab = lake.open(lake.bo)
    tab.click("Stove on Sat Jul 3: 1 of 1. Covered")
    var open = each(1, 2), dates = days(2, 6)
    if open == 2 { tab.click("Pledge one") }

    for moved in [days(3, 6), each(days(4, 6), days(2, 3)), days(2, 6)] {
      _ = lake.ann.send(Server.trips.update(lake.trip, Edit.of(lake_trip(dates), lake_trip(moved))))
      dates = moved
      if not moved.has_night(july(3)) { open = 0 }
      expect becomes_true(5s, () => tab.count(css(".night")) == moved.night_count())
      expect tab.count(css("dialog")) == open
    }
  })
}

test "nobody's chart counts a yes that dodged the deadline" with scenarios, test_tabs {
  set_time_limit(2m)
  play(() => {
    (early, stove) = with_stove()
    lake = early.on_july(5, 13h)
    lake.change_stay(lake.bo, days(2, 5))
    lake.hand_over(lake.bo, stove, lake.ann)
    expect lake.change_stay(lake.bo, days(2, 4)) fails e and e.kind is :invalid
    lake.call_off(lake.bo, stove)

    // An offer isn't a handover that has happened, so it still becomes a request.
    is_offered = each(true, false)
    if is_offered { lake.offer(lake.ann, stove) }
    lake.change_stay(lake.bo, days(2, 4))
    for camper in [lake.ann, lake.bo, lake.cy] {
      tab = lake.open(camper)
      expect squares(tab, "Stove") == ["1 of 1", "1 of 1", "0 of 1", "0 of 1"]
      tab.click(css(".departure"))
      expect tab.screen().contains("too late to accept") == is_offered
      expect not tab.screen().contains("unless") and not tab.screen().contains("Find a keeper")
    }
  })
}
