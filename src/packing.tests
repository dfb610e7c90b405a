import test_tabs { css }
import server/scenarios
import ./group { staggered_group, with_stove }
import ./main { play, refusal }
import ./screens { open_taking_back, to_take_home }

test "an item moves to its new keeper's list to take home when they accept"
    with scenarios, test_tabs {
  play(() => {
    (lake, stove) = with_stove()
    _ = lake.pledge(lake.bo, lake.add_need("Tent"))
    lake.ask(lake.bo, stove, lake.cy)
    expect to_take_home(lake.open(lake.bo, "/mine")) == ["Stove", "Tent"]
    expect lake.cy.open_tab("/").is_visible("1 question for you")
    expect not lake.bo.open_tab("/").is_visible("1 question for you")

    cy = lake.open(lake.cy, "/gear")
    expect cy.texts(css("nav .badge")) == ["1"]
    cy.click(css("nav a", showing: "My list"))
    expect cy.is_visible("Bo asks you to keep it from Sun Jul 4, and take it home on Mon Jul 5.")
    expect cy.is_visible("You have nothing to take home.")
    cy.click("Accept: Bo's Stove")
    expect to_take_home(cy) == ["Bo's Stove"] and cy.count(css(".bring strong")) == 0
    expect cy.is_visible("Get it from Bo by Sun Jul 4, and give it back to Bo after the trip.")
    expect cy.is_visible("Bring on Sat Jul 3") and cy.is_visible("Take home on Mon Jul 5")
    expect cy.count(css("nav .badge")) == 0

    bo = lake.open(lake.bo, "/mine")
    expect bo.is_visible("Bring on Fri Jul 2") and bo.is_visible("Take home on Sun Jul 4")
    expect bo.texts(css(".bring strong")) == ["Stove", "Tent"]
    expect to_take_home(bo) == ["Tent"]
    expect bo.texts(css(".leave-behind li")) == ["Stove to Cy"]
  })
}

test "the two lists have their own ticks, which are saved" with scenarios, test_tabs {
  play(() => {
    (lake, _) = with_stove()
    tab = lake.open(lake.bo, "/mine")
    tab.click("Packed: Stove")
    tab.reload()
    expect tab.is_checked("Packed: Stove") and not tab.is_checked("Loaded: Stove")
    tab.click("Packed: Stove")
    tab.click("Loaded: Stove")
    tab.reload()
    expect not tab.is_checked("Packed: Stove") and tab.is_checked("Loaded: Stove")
  })
}

test "nobody ticks someone else's list, and a keeper doesn't inherit a tick" with scenarios {
  play(() => {
    (lake, stove) = with_stove()
    loading = Server.packing.set_loaded(stove, lake.trip, true)
    expect refusal(lake.cy, loading) == "Bo is taking that home."
    lake.bo.send(loading)

    lake.hand_over(lake.bo, stove, lake.cy)
    expect not lake.plan(lake.cy).pledges[0].is_loaded
    expect refusal(lake.bo, loading) == "Cy is taking that home."
    expect refusal(lake.cy, Server.packing.set_packed(stove, lake.trip, true))
      == "Only its owner can do that."
  })
}

test "an item that comes back to someone's list to take home isn't still ticked" with scenarios {
  play(() => {
    (lake, stove) = with_stove()
    lake.bo.send(Server.packing.set_loaded(stove, lake.trip, true))
    lake.ask(lake.bo, stove, lake.cy)
    expect lake.plan(lake.bo).pledges[0].is_loaded

    lake.accept(lake.cy, stove)
    lake.call_off(lake.cy, stove)
    expect not lake.plan(lake.bo).pledges[0].is_loaded
  })
}

test "an item keeps its keeper and its tick when it's renumbered" with scenarios, test_tabs {
  play(() => {
    group = staggered_group()
    tent = group.add_need("Tent")
    tents = List.filled_by(3, _ => group.pledge(group.bo, tent))
    group.hand_over(group.bo, tents[1], group.cy)
    cy = group.open(group.cy, "/mine")
    cy.click("Loaded: Bo's Tent #2")

    bo = open_taking_back(group, "Bo's Tent #1")
    bo.click("Take it back")
    cy.reload()
    expect to_take_home(cy) == ["Bo's Tent #1"] and cy.is_checked("Loaded: Bo's Tent #1")
    expect to_take_home(bo) == ["Tent #2"]
  })
}
