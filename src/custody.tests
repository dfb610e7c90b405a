// Gear that's in a keeper's hands.
import test_tabs { BrowserTab, css }
import server/scenarios { wait }
import ./campers
import ./group { Group, with_stove }
import ./keeping
import ./main { play, race, refusal }
import ./pledges
import ./plans
import ./screens { to_take_home }

// Cy has agreed to keep Bo's stove, and it's now this time on a day in July. Bo leaves on the 4th.
fn with_kept_stove(day: Int, time: Duration) -> (Group, Text) {
  (lake, stove) = with_stove()
  lake.hand_over(lake.bo, stove, lake.cy)
  (lake.on_july(day, time), stove)
}

const cant_drop_out = "Cy has Bo's Stove. You can't drop out until that gear is returned and its handover is called off."
const cant_withdraw = "Cy has Bo's Stove. You can't take back your pledge until it's returned and the handover is called off."

test "once the owner's leaving day has begun, neither drops out and the pledge stays"
    with scenarios, test_tabs {
  (day, time) = each((3, 10h), (10, 0h))
  play(() => {
    (lake, stove) = with_kept_stove(day, time)
    expect refusal(lake.bo, Server.pledges.withdraw(lake.trip, lake.seen(stove))) == cant_withdraw
    for camper in [lake.bo, lake.cy] {
      expect refusal(camper, Server.campers.leave(lake.trip)) == cant_drop_out
    }

    expect to_take_home(lake.open(lake.cy, "/mine")) == ["Bo's Stove"]
  })
}

test "a minute earlier, either can drop out, and the pledge can be taken back" with scenarios {
  play(() => {
    (lake, stove) = with_kept_stove(3, 9h + 59m)
    if each(true, false) {
      each(lake.bo, lake.cy).send(Server.campers.leave(lake.trip))
    } else {
      lake.bo.send(Server.pledges.withdraw(lake.trip, lake.seen(stove)))
    }

    expect lake.plan(lake.ann).pledges
      .all(it => it.gear.keepers.is_empty() and it.gear.next_handover is :lapsed)
  })
}

test "after the trip, either calls the handover off, and the keeper can then drop out"
    with scenarios, test_tabs {
  play(() => {
    (lake, stove) = with_kept_stove(10, 0h)
    expect lake.call_off(lake.ann, stove) fails e and e.kind is :forbidden
    tab = lake.open(each(lake.bo, lake.cy), "/mine")
    tab.click("Call off: Bo's Stove")
    expect tab.is_visible(
      "Cy has Bo's Stove. Call this off only if Bo has it back, or never left it."
    )
    tab.click("Call it off")
    expect to_take_home(lake.open(lake.bo, "/mine")) == ["Stove"]
    lake.cy.send(Server.campers.leave(lake.trip))
  })
}

test "a screen from before the keeper had it doesn't call it off unwarned"
    with scenarios, test_tabs {
  play(() => {
    (lake, stove) = with_kept_stove(3, 9h + 59m)
    tab = lake.open(lake.bo, "/mine")
    tab.click("Call off: Bo's Stove")
    expect tab.is_visible("It will go home with Bo, which may leave the camp short.")
    wait(1m)
    tab.click("Call it off")
    expect lake.keepers(stove) == "Cy"

    tab.click("Call off: Bo's Stove")
    expect tab.has_text(css("dialog"), "only if Bo has it back, or never left it.")
    tab.click("Call it off")
    expect lake.handover(stove) is :unplanned
  })
}

test "of a yes and a drop-out that cross on the owner's leaving day, just one gets through"
    with scenarios {
  play(() => {
    (early, stove) = with_stove()
    early.offer(early.cy, stove)
    lake = early.on_july(4, 12h)
    replies = race([
      lake.bo.new_call(Server.keeping.accept(lake.trip, lake.seen(stove))),
      lake.cy.new_call(Server.campers.leave(lake.trip)),
    ])
    if replies[0].status() == 200 {
      expect replies[1].contains(cant_drop_out) and lake.keepers(stove) == "Cy"
    } else {
      expect replies[1].status() == 200 and lake.handover(stove) is :lapsed
    }
  })
}

// What the organizer presses to remove something, and then to go ahead.
table Target | screen: Str | menu: Str        | choice: Str            | answer: Str {
  owner      | "/campers"  | "Options for Bo" | "Remove from the trip" | "Remove them"
  keeper     | "/campers"  | "Options for Cy" | "Remove from the trip" | "Remove them"
  need       | "/gear"     | "Change Stove"   | "Remove"               | "Remove it"
  trip       | "/gear"     | "Edit trip"      | "Delete trip"          | "Delete it"
}

fn Target.open_question(self, lake: Group) -> BrowserTab {
  tab = lake.open(lake.ann, @screen)
  tab.click(@menu)
  tab.click(@choice)
  tab
}

fn is_anything_kept(lake: Group) -> Bool {
  not lake.ann.send(Server.plans.mine()).is_empty()
    and lake.plan(lake.ann).pledges.any(it => not it.gear.keepers.is_empty())
}

test "the organizer is told who has the stove, and can go ahead, even after the trip"
    with scenarios, test_tabs {
  set_time_limit(2m)
  (target, day) = (each(Target.all), each(4, 10))
  play(() => {
    (lake, _) = with_kept_stove(day, 12h)
    tab = target.open_question(lake)
    expect tab.screen().contains("Cy has Bo's Stove.")
    tab.click(target.answer)
    expect not is_anything_kept(lake)
    if target is :owner {
      plan = lake.plan(lake.ann)
      expect plan.campers.map(it => it.name) == ["Ann", "Cy"] and plan.pledges.is_empty()
    }
  })
}

test "the organizer is asked again if the keeper has taken over since the question was drawn"
    with scenarios, test_tabs {
  set_time_limit(2m)
  target = each(Target.all)
  play(() => {
    (lake, _) = with_kept_stove(3, 9h + 59m)
    tab = target.open_question(lake)
    expect not tab.screen().contains("Cy has")
    wait(1m)
    tab.click(target.answer)
    expect is_anything_kept(lake)

    if target is not :trip { tab.click(target.menu) }
    tab.click(target.choice)
    expect tab.screen().contains("Cy has Bo's Stove.")
    tab.click(target.answer)
    expect not is_anything_kept(lake)
  })
}

test "a question names just the items in keepers' hands that it affects" with scenarios, test_tabs {
  set_time_limit(2m)
  play(() => {
    (lake, _) = with_kept_stove(3, 12h)
    tent = lake.add_need("Tent")
    for keeper in [lake.cy, lake.ann, lake.cy] {
      lake.hand_over(lake.bo, lake.pledge(lake.bo, tent), keeper)
    }

    // Cy's leaving day hasn't begun, and nobody has agreed to keep the axe.
    lake.hand_over(lake.cy, lake.pledge(lake.cy, tent), lake.ann)
    lake.ask(lake.bo, lake.pledge(lake.bo, lake.add_need("Axe")), lake.cy)

    with_cy = "Cy has Bo's Stove, Bo's Tent #1 and Bo's Tent #3."
    for target in Target.all {
      beginning = match target {
        :owner => "{with_cy} Ann has Bo's Tent #2. Bo's pledges go too."
        :keeper => "{with_cy} Cy's pledges go too."
        :need => "Cy has Bo's Stove. That takes 1 pledged item"
        :trip => "{with_cy} Ann has Bo's Tent #2. Everyone's dates,"
      }

      expect target.open_question(lake).texts(css("dialog p")).any(it => it.starts_with(beginning))
    }
  })
}
