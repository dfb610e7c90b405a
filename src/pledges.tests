import calls { Edit }
import test_tabs { css }
import server/scenarios { wait }
import ../share/need { NeedDetails }
import ./group { lake_group }
import ./main { play, refusal }
import ./needs

test "a camper pledges two tents, and takes one back" with scenarios, test_tabs {
  play(() => {
    lake = lake_group()
    _ = lake.pledge(lake.cy, lake.add_need("Tent"))
    tab = lake.open(lake.bo, "/gear")
    tab.click("Pledge Tent")
    tab.type("How many", "2")
    tab.click("I'll bring it")
    expect tab.texts(css(".pledge strong")) == ["Cy's Tent", "Bo's Tent #1", "Bo's Tent #2"]
    expect not tab.is_visible("Take back: Cy's Tent")

    tab.click("Take back: Bo's Tent #1")
    tab.click("Take it back")
    expect tab.texts(css(".pledge strong")) == ["Cy's Tent", "Bo's Tent"]
  })
}

test "not even the organizer takes back someone else's pledge" with scenarios {
  play(() => {
    lake = lake_group()
    stove = lake.pledge(lake.bo, lake.add_need("Stove"))
    expect refusal(lake.ann, Server.pledges.withdraw(lake.trip, lake.seen(stove)))
      == "Only its owner can do that."
  })
}

test "an item is pledged once, whatever the network does" with scenarios, test_tabs {
  play(() => {
    lake = lake_group()
    _ = lake.add_need("Stove")
    tab = lake.open(lake.bo, "/gear")
    tab.click("Pledge Stove")
    tab.set_network(each(:lost_request(1), :lost_reply(1), :repeat(5s)))
    tab.click("I'll bring it")
    wait(45s)
    expect lake.plan(lake.ann).pledges.size == 1 and not tab.is_visible("I'll bring it")
  })
}

test "nobody pledges a kayak when their screen says stove" with scenarios {
  play(() => {
    lake = lake_group()
    stove = lake.add_need("Stove")
    renaming = Edit.of(stove.details, NeedDetails { name: "Kayak" })
    _ = lake.ann.send(Server.needs.update(lake.trip, stove.id, renaming))
    expect lake.pledge(lake.bo, stove) fails e and e.code == "changed_elsewhere"
  })
}

test "an owner doesn't take back a pledge without seeing that it now has a keeper" with scenarios {
  play(() => {
    lake = lake_group()
    stove = lake.pledge(lake.bo, lake.add_need("Stove"))
    withdrawing = Server.pledges.withdraw(lake.trip, lake.seen(stove))
    lake.hand_over(lake.bo, stove, lake.cy)
    expect lake.bo.send(withdrawing) fails e and e.code == "changed_elsewhere"
  })
}
