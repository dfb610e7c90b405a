// Gear that's in a keeper's hands: what's refused, and what the questions and refusals say of it.
import test_tabs { BrowserTab, css }
import server/scenarios { wait }
import ../share/stay { days }
import ./campers
import ./group { Group, full_line, kept_by_cy, with_stove }
import ./keeping
import ./main { play, race, refusal }
import ./pledges
import ./plans
import ./screens {
  buttons, open_drop_out, open_removal, open_taking_back, question, to_take_home, who_lists_it,
}

// Cy has agreed to keep Bo's stove, and it's now this time on a day in July. Bo leaves on the 4th.
fn with_kept_stove(day: Int, time: Duration) -> (Group, Text) {
  (lake, stove) = with_stove()
  lake.hand_over(lake.bo, stove, lake.cy)
  (lake.on_july(day, time), stove)
}

const cant_drop_out = "Cy has Bo's Stove. You can't drop out until that gear is returned and its handover is called off."
const cant_withdraw = "Cy has Bo's Stove. You can't take back your pledge until it's returned and the handover is called off."

test "once the giver's leaving day has begun, neither drops out and the pledge stays"
    with scenarios, test_tabs {
  (day, time) = each((3, 10h), (10, 0h))
  play(() => {
    (lake, stove) = with_kept_stove(day, time)
    expect refusal(lake.bo, Server.pledges.withdraw(lake.trip, lake.seen(stove))) == cant_withdraw
    for camper in [lake.bo, lake.cy] {
      expect refusal(camper, Server.campers.leave(lake.trip)) == cant_drop_out
    }

    expect to_take_home(lake.open(lake.cy, "/mine")) == ["Bo's Stove"]
  })
}

test "a minute earlier, either can drop out, and the pledge can be taken back" with scenarios {
  play(() => {
    (lake, stove) = with_kept_stove(3, 9h + 59m)
    if each(true, false) {
      each(lake.bo, lake.cy).send(Server.campers.leave(lake.trip))
    } else {
      lake.bo.send(Server.pledges.withdraw(lake.trip, lake.seen(stove)))
    }

    expect lake.plan(lake.ann).pledges
      .all(it => it.gear.keepers.is_empty() and it.gear.next_handover is :lapsed)
  })
}

test "an owner who can't take back a pledge isn't told that its handover will be off"
    with scenarios, test_tabs {
  play(() => {
    (early, _) = kept_by_cy()
    group = early.on_july(4, 12h)
    expect question(open_taking_back(group, "Bo's Stove"))
      == "Cy has Bo's Stove. It has to be returned, and its handover called off, before you can take back your pledge."
  })
}

test "after the trip, either calls off the only handover, and the keeper can then drop out"
    with scenarios, test_tabs {
  play(() => {
    (lake, stove) = with_kept_stove(10, 0h)
    expect lake.call_off(lake.ann, stove) fails e and e.kind is :forbidden
    tab = lake.open(each(lake.bo, lake.cy), "/mine")
    tab.click("Call off: Bo's Stove")
    expect tab.is_visible(
      "Cy has Bo's Stove. Call this off only if Bo has it back, or never left it."
    )
    tab.click("Call it off")
    expect to_take_home(lake.open(lake.bo, "/mine")) == ["Stove"]
    lake.cy.send(Server.campers.leave(lake.trip))
  })
}

test "a screen from before the keeper had it doesn't call it off unwarned"
    with scenarios, test_tabs {
  play(() => {
    (lake, stove) = with_kept_stove(3, 9h + 59m)
    tab = lake.open(lake.bo, "/mine")
    tab.click("Call off: Bo's Stove")
    expect tab.is_visible("It will go home with Bo, which may leave the camp short.")
    wait(1m)
    tab.click("Call it off")
    expect lake.keepers(stove) == "Cy"

    tab.click("Call off: Bo's Stove")
    expect tab.has_text(css("dialog"), "only if Bo has it back, or never left it.")
    tab.click("Call it off")
    expect lake.handover(stove) is :unplanned
  })
}

test "of a yes and a drop-out that cross on the giver's leaving day, just one gets through"
    with scenarios {
  play(() => {
    (early, stove) = with_stove()
    early.offer(early.cy, stove)
    lake = early.on_july(4, 12h)
    replies = race([
      lake.bo.new_call(Server.keeping.accept(lake.trip, lake.seen(stove))),
      lake.cy.new_call(Server.campers.leave(lake.trip)),
    ])
    if replies[0].status() == 200 {
      expect replies[1].contains(cant_drop_out) and lake.keepers(stove) == "Cy"
    } else {
      expect replies[1].status() == 200 and lake.handover(stove) is :lapsed
    }
  })
}

const way_back = "If Bo has the Stove back, Bo should call off its handover to Cy instead."
const di_has_it = "Di has Bo's Stove. You can't drop out until that gear is returned and its handover is called off. {way_back}"

test "once the stove has reached Di, nobody that it has been with can undo that by accident"
    with scenarios, test_tabs {
  set_time_limit(2m)
  play(() => {
    (early, stove) = full_line()
    group = early.on_july(5, 10h)
    for camper in [group.bo, group.cy, group.di] {
      expect refusal(camper, Server.campers.leave(group.trip)) == di_has_it
    }

    expect group.call_off(group.cy, stove) fails e and e.kind is :forbidden

    group.change_stay(group.di, days(6, 8))
    expect group.keepers(stove) == "Cy Di Ann"
    group.call_off(group.ann, stove, step: 2)
    expect who_lists_it(group, ".take-home") == "Di"

    ann = open_removal(group, "Cy")
    expect question(ann).starts_with("Di has Bo's Stove.")
    ann.click("Remove them")
    expect group.handover(stove) is :lapsed
  })
}

test "someone who can't drop out isn't told that the stove would go home"
    with scenarios, test_tabs {
  set_time_limit(2m)
  play(() => {
    (early, _) = full_line()
    group = early.on_july(5, 10h)
    tab = open_drop_out(group, group.cy)
    expect question(tab)
      == "Di has Bo's Stove. That gear has to be returned, and its handover called off, before you can drop out. {way_back}"
    tab.click("Drop out")
    expect tab.is_visible(di_has_it)
  })
}

test "after the trip, only the owner calls off a handover that another has followed"
    with scenarios, test_tabs {
  set_time_limit(2m)
  play(() => {
    (early, stove) = full_line()
    group = early.on_july(12, 12h)
    expect group.call_off(group.di, stove, step: 1) fails e
      and e.message == "It has since been passed on to Ann, so only Bo can call that off."
    expect buttons(group.open(group.di, "/mine")) == ["Call off Di to Ann"]

    ann = group.open(group.ann, "/mine")
    ann.click("Call off Di to Ann: Bo's Stove")
    expect question(ann)
      == "Ann has Bo's Stove. Call this off only if Di has it back, or never left it. {way_back}"
    ann.click("Cancel")

    bo = group.open(group.bo, "/mine")
    bo.click("Call off Bo to Cy: Bo's Stove")
    expect question(bo)
      == "Ann has Bo's Stove. Call this off only if Bo has it back, or never left it. The later handovers of Bo's Stove to Di and Ann will be off."
    bo.click("Call it off")
    expect who_lists_it(group, ".take-home") == "Bo"
    for camper in [group.cy, group.di] { camper.send(Server.campers.leave(group.trip)) }
  })
}

test "a second keeper who has given the stove back is told to have Bo call off the first handover"
    with scenarios, test_tabs {
  set_time_limit(2m)
  play(() => {
    (early, stove) = kept_by_cy()
    early.hand_over(early.cy, stove, early.di)
    group = early.on_july(12, 12h)
    tab = group.open(group.di, "/mine")
    tab.click("Call off Cy to Di: Bo's Stove")
    expect question(tab)
      == "Di has Bo's Stove. Call this off only if Cy has it back, or never left it. {way_back}"
    expect question(open_drop_out(group, group.di))
      == "Di has Bo's Stove. That gear has to be returned, and its handover called off, before you can drop out. {way_back}"
    expect refusal(group.di, Server.campers.leave(group.trip)) == di_has_it

    group.call_off(group.bo, stove)
    for camper in [group.cy, group.di] { camper.send(Server.campers.leave(group.trip)) }
  })
}

test "with one keeper, there's no other handover to call off instead" with scenarios, test_tabs {
  set_time_limit(2m)
  play(() => {
    (early, _) = kept_by_cy()
    group = early.on_july(12, 12h)
    expect question(open_drop_out(group, group.cy))
      == "Cy has Bo's Stove. That gear has to be returned, and its handover called off, before you can drop out."
  })
}

// By then none, one, two and all three of the stove's handovers have happened.
test "whoever would leave the stove with a keeper that it has gone past is pointed to its owner"
    with scenarios, test_tabs {
  set_time_limit(5m)
  (today, happened) = each((2, 0), (4, 1), (6, 2), (8, 3))
  play(() => {
    (early, _) = full_line()
    group = early.on_july(today, 12h)
    labels = ["Call off Bo to Cy", "Call off Cy to Di", "Call off Di to Ann"]
    for camper in [group.bo, group.cy, group.di, group.ann] {
      tab = group.open(camper, "/gear")
      for step, label in labels {
        if not group.plan(camper).pledges[0].moves.has(:call_off(step)) { continue }
        tab.click("{label}: Bo's Stove")
        expect question(tab).contains(way_back) == (happened >= 2 and step > 0)
        tab.click("Cancel")
      }
    }

    for camper in [group.di, group.cy, group.bo] {
      asked = question(open_drop_out(group, camper))
      for words in [asked, refusal(camper, Server.campers.leave(group.trip))] {
        expect words.contains(way_back) == (happened >= 2)
      }
    }
  })
}

test "a refusal to drop out covers just the items that have reached a second keeper"
    with scenarios {
  play(() => {
    (early, stove) = kept_by_cy()
    (axe, pot) = (early.add_need("Axe"), early.add_need("Pot"))
    bos_axe = early.pledge(early.bo, axe)
    for item in [bos_axe, early.pledge(early.bo, pot)] { early.hand_over(early.bo, item, early.cy) }
    for item in [stove, bos_axe, early.pledge(early.cy, axe)] {
      early.hand_over(early.cy, item, early.di)
    }

    group = early.on_july(12, 12h)
    expect refusal(group.cy, Server.campers.leave(group.trip)).ends_with(
      "is called off. If Bo has the Stove or the Axe back, Bo should call off its handover to Cy instead."
    )
  })
}

test "a refusal to drop out names each item's keeper, and then each one's first handover"
    with scenarios {
  play(() => {
    (early, stove) = kept_by_cy()
    cooler = early.pledge(early.cy, early.add_need("Cooler"))
    for item in [stove, cooler] { early.hand_over(early.cy, item, early.di) }
    early.hand_over(early.di, cooler, early.ann)
    group = early.on_july(12, 12h)
    expect refusal(group.di, Server.campers.leave(group.trip))
      == "Di has Bo's Stove. Ann has Cy's Cooler. You can't drop out until that gear is returned and its handover is called off. {way_back} If Cy has the Cooler back, Cy should call off its handover to Di instead."
  })
}

// What the organizer presses to remove something, and then to go ahead.
table Target | screen: Str | menu: Str        | choice: Str            | answer: Str {
  owner      | "/campers"  | "Options for Bo" | "Remove from the trip" | "Remove them"
  keeper     | "/campers"  | "Options for Cy" | "Remove from the trip" | "Remove them"
  need       | "/gear"     | "Change Stove"   | "Remove"               | "Remove it"
  trip       | "/gear"     | "Edit trip"      | "Delete trip"          | "Delete it"
}

fn Target.open_question(self, lake: Group) -> BrowserTab {
  tab = lake.open(lake.ann, @screen)
  tab.click(@menu)
  tab.click(@choice)
  tab
}

fn is_anything_kept(lake: Group) -> Bool {
  not lake.ann.send(Server.plans.mine()).is_empty()
    and lake.plan(lake.ann).pledges.any(it => not it.gear.keepers.is_empty())
}

test "the organizer is told who has the stove, and can go ahead, even after the trip"
    with scenarios, test_tabs {
  set_time_limit(2m)
  (target, day) = (each(Target.all), each(4, 10))
  play(() => {
    (lake, _) = with_kept_stove(day, 12h)
    tab = target.open_question(lake)
    expect tab.screen().contains("Cy has Bo's Stove.")
    tab.click(target.answer)
    expect not is_anything_kept(lake)
    if target is :owner {
      plan = lake.plan(lake.ann)
      expect plan.campers.map(it => it.name) == ["Ann", "Cy"] and plan.pledges.is_empty()
    }
  })
}

test "the organizer is asked again if the keeper has taken over since the question was drawn"
    with scenarios, test_tabs {
  set_time_limit(2m)
  target = each(Target.all)
  play(() => {
    (lake, _) = with_kept_stove(3, 9h + 59m)
    tab = target.open_question(lake)
    expect not tab.screen().contains("Cy has")
    wait(1m)
    tab.click(target.answer)
    expect is_anything_kept(lake)

    if target is not :trip { tab.click(target.menu) }
    tab.click(target.choice)
    expect tab.screen().contains("Cy has Bo's Stove.")
    tab.click(target.answer)
    expect not is_anything_kept(lake)
  })
}

test "a question names just the items in keepers' hands that it affects" with scenarios, test_tabs {
  set_time_limit(2m)
  play(() => {
    (lake, _) = with_kept_stove(3, 12h)
    tent = lake.add_need("Tent")
    for keeper in [lake.cy, lake.ann, lake.cy] {
      lake.hand_over(lake.bo, lake.pledge(lake.bo, tent), keeper)
    }

    // Cy's leaving day hasn't begun, and nobody has agreed to keep the axe.
    lake.hand_over(lake.cy, lake.pledge(lake.cy, tent), lake.ann)
    lake.ask(lake.bo, lake.pledge(lake.bo, lake.add_need("Axe")), lake.cy)

    with_cy = "Cy has Bo's Stove, Bo's Tent #1 and Bo's Tent #3."
    for target in Target.all {
      beginning = match target {
        :owner => "{with_cy} Ann has Bo's Tent #2. Bo's pledges go too."
        :keeper => "{with_cy} Cy's pledges go too."
        :need => "Cy has Bo's Stove. That takes 1 pledged item"
        :trip => "{with_cy} Ann has Bo's Tent #2. Everyone's dates,"
      }

      expect target.open_question(lake).texts(css("dialog p")).any(it => it.starts_with(beginning))
    }
  })
}
