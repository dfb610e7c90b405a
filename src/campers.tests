import test_tabs { css }
import server/scenarios { becomes_true }
import ../share/stay { days }
import ./group { lake_group, with_stove }
import ./main { play, refusal }
import ./screens { ask_to_remove, open_drop_out }

test "a camper changes their dates, but not past the trip's or from an old screen" with scenarios {
  play(() => {
    lake = lake_group()
    lake.change_stay(lake.bo, days(3, 6))
    expect lake.change_stay(lake.bo, days(3, 7)) fails e
      and e.message == "Choose dates from July 2 to July 6."

    late =
      Edit.of(Attendance { stay: days(2, 4), party: 1 }, Attendance { stay: days(2, 4), party: 2 })
    expect lake.bo.send(Server.campers.set_dates(lake.trip, Seen.of([]), late)) fails e
      and e.code == "changed_elsewhere"
    expect lake.plan(lake.bo).me.stay == days(3, 6)
  })
}

test "the table has each camper's dates, and follows a change" with scenarios, test_tabs {
  play(() => {
    lake = lake_group()
    tab = lake.open(lake.cy, "/campers")
    tab.click("Change my dates")
    tab.type("I leave", "2027-07-06")
    tab.click("Save")
    expect tab.texts(css("td:nth-child(2)")) == ["Fri Jul 2", "Fri Jul 2", "Sat Jul 3"]
    expect tab.texts(css("td:nth-child(3)")) == ["Sun Jul 4", "Tue Jul 6", "Tue Jul 6"]
    expect tab.texts(css("td:nth-child(4)")) == ["2", "4", "3"]
    expect tab.texts(css("td:nth-child(5)")) == ["1", "1", "3"]
  })
}

test "a camper who drops out takes their pledges, and stops being a keeper"
    with scenarios, test_tabs {
  play(() => {
    (lake, stove) = with_stove()
    tent = lake.add_need("Tent")
    (bos_tent, _) = (lake.pledge(lake.bo, tent), lake.pledge(lake.cy, tent))
    lake.hand_over(lake.bo, stove, lake.cy)
    lake.ask(lake.bo, bos_tent, lake.cy)
    lake.call_off(lake.cy, bos_tent)

    tab = open_drop_out(lake, lake.cy)
    tab.click("Drop out")
    expect tab.is_visible("No trips coming up")
    expect lake.plan(lake.ann).pledges.map(it => it.full_title()) == ["Bo's Stove", "Bo's Tent"]
    expect lake.handover(stove) is :lapsed and lake.handover(bos_tent) is :unplanned
  })
}

test "a camper who is removed can't see the trip, or rejoin by the old link"
    with scenarios, test_tabs {
  play(() => {
    (lake, _) = with_stove()
    (tab, bos_tab) = (lake.open(lake.ann, "/campers"), lake.open(lake.bo, "/gear"))
    ask_to_remove(tab, "Bo")
    tab.click("Remove them")
    expect tab.texts(css("td strong")) == ["Ann", "Cy"] and lake.plan(lake.ann).pledges.is_empty()
    expect becomes_true(10s, () => bos_tab.is_visible("There's no such trip, or you aren't on it."))
    expect lake.add_camper(lake.bo, days(2, 4)) fails e and e.kind is :not_found
  })
}

test "a trip always has one organizer, who alone removes people" with scenarios, test_tabs {
  play(() => {
    lake = lake_group()
    (ann, cy) = (Seen.of(lake.plan(lake.ann).me), Seen.of(lake.plan(lake.cy).me))
    for call in [Server.campers.leave(lake.trip), lake.removing(ann.value)] {
      expect refusal(lake.ann, call) == "Make someone else the organizer first, or delete the trip."
    }

    tab = lake.open(lake.ann, "/campers")
    tab.click("Options for Bo")
    tab.click("Make organizer")
    tab.click("Hand it over")
    expect not tab.is_visible("Options for Cy") and lake.plan(lake.bo).may_organize
    for call in [lake.removing(cy.value), Server.campers.make_organizer(lake.trip, ann)] {
      expect refusal(lake.ann, call) == "Only the organizer can do that."
    }

    lake.ann.send(Server.campers.leave(lake.trip))
  })
}

test "nobody is removed or made the organizer over dates that they've since changed"
    with scenarios {
  play(() => {
    lake = lake_group()
    bo = Seen.of(lake.plan(lake.bo).me)
    lake.change_stay(lake.bo, days(3, 6))
    for call in [lake.removing(bo.value), Server.campers.make_organizer(lake.trip, bo)] {
      expect lake.ann.send(call) fails e and e.code == "changed_elsewhere"
    }
  })
}
