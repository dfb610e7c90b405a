// Gear that's in a keeper's hands.
import test_tabs { css }
import server/scenarios { wait }
import ./campers
import ./group { Group }
import ./keeping { with_stove }
import ./main { play, refusal }
import ./pledges

// Cy has agreed to keep Bo's stove, and it's now this time on a day in July. Bo leaves on the 4th.
fn with_kept_stove(day: Int, time: Duration) -> (Group, Text) {
  (lake, stove) = with_stove()
  lake.hand_over(lake.bo, stove, lake.cy)
  (lake.on_july(day, time), stove)
}

const cant_drop_out = "Cy has Bo's Stove. You can't drop out until that gear is returned and its handover is called off."
const cant_withdraw = "Cy has Bo's Stove. You can't take back your pledge until it's returned and the handover is called off."

test "once the owner's leaving day has begun, neither drops out and the pledge stays"
    with scenarios, test_tabs {
  (day, time) = each((3, 10h), (10, 0h))
  play(() => {
    (lake, stove) = with_kept_stove(day, time)
    expect refusal(lake.bo, Server.pledges.withdraw(lake.trip, lake.seen(stove))) == cant_withdraw
    for camper in [lake.bo, lake.cy] {
      expect refusal(camper, Server.campers.leave(lake.trip)) == cant_drop_out
    }

    expect lake.open(lake.cy, "/mine").texts(css(".take-home strong")) == ["Bo's Stove"]
  })
}

test "a minute earlier, either can drop out, and the pledge can be taken back" with scenarios {
  play(() => {
    (lake, stove) = with_kept_stove(3, 9h + 59m)
    if each(true, false) {
      each(lake.bo, lake.cy).send(Server.campers.leave(lake.trip))
    } else {
      lake.bo.send(Server.pledges.withdraw(lake.trip, lake.seen(stove)))
    }

    expect lake.plan(lake.ann).pledges.all(it => it.gear.handover is :lapsed)
  })
}

test "after the trip, either calls the handover off, and the keeper can then drop out"
    with scenarios, test_tabs {
  play(() => {
    (lake, stove) = with_kept_stove(10, 0h)
    expect lake.call_off(lake.ann, stove) fails e and e.kind is :forbidden
    tab = lake.open(each(lake.bo, lake.cy), "/mine")
    tab.click("Call off: Bo's Stove")
    expect tab.is_visible(
      "Cy has Bo's Stove. Call this off only if Bo has it back, or never left it."
    )
    tab.click("Call it off")
    expect lake.open(lake.bo, "/mine").texts(css(".take-home strong")) == ["Stove"]
    lake.cy.send(Server.campers.leave(lake.trip))
  })
}

test "a screen from before the keeper had it doesn't call it off unwarned"
    with scenarios, test_tabs {
  play(() => {
    (lake, stove) = with_kept_stove(3, 9h + 59m)
    tab = lake.open(lake.bo, "/mine")
    tab.click("Call off: Bo's Stove")
    expect tab.is_visible("It will go home with Bo, which may leave the camp short.")
    wait(1m)
    tab.click("Call it off")
    expect lake.handover(stove) is :agreed(_)

    tab.click("Call off: Bo's Stove")
    expect tab.has_text(css("dialog"), "only if Bo has it back, or never left it.")
    tab.click("Call it off")
    expect lake.handover(stove) is :unplanned
  })
}
