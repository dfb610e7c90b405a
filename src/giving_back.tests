// A later keeper gives an item back to its owner, and not to whoever handed it to them.
import test_tabs
import server/scenarios
import ./campers
import ./group { full_line, kept_by_cy }
import ./main { play, refusal }
import ./passing_on { way_back }
import ./screens { open_drop_out, question }

test "a second keeper who has given the stove back is told to have Bo call off the first handover"
    with scenarios, test_tabs {
  set_time_limit(2m)
  play(() => {
    (early, stove) = kept_by_cy()
    early.hand_over(early.cy, stove, early.di)
    group = early.on_july(12, 12h)
    tab = group.open(group.di, "/mine")
    tab.click("Call off Cy to Di: Bo's Stove")
    expect question(tab)
      == "Di has Bo's Stove. Call this off only if Cy has it back, or never left it. {way_back}"
    expect question(open_drop_out(group, group.di))
      == "Di has Bo's Stove. That gear has to be returned, and its handover called off, before you can drop out. {way_back}"
    expect refusal(group.di, Server.campers.leave(group.trip))
      == "Di has Bo's Stove. You can't drop out until that gear is returned and its handover is called off. {way_back}"

    group.call_off(group.bo, stove)
    for camper in [group.cy, group.di] { camper.send(Server.campers.leave(group.trip)) }
  })
}

test "with one keeper, there's no other handover to call off instead" with scenarios, test_tabs {
  set_time_limit(2m)
  play(() => {
    (early, _) = kept_by_cy()
    group = early.on_july(12, 12h)
    expect question(open_drop_out(group, group.cy))
      == "Cy has Bo's Stove. That gear has to be returned, and its handover called off, before you can drop out."
  })
}

// By then none, one, two and all three of the stove's handovers have happened.
test "whoever would leave the stove with a keeper that it has gone past is pointed to its owner"
    with scenarios, test_tabs {
  set_time_limit(5m)
  (today, happened) = each((2, 0), (4, 1), (6, 2), (8, 3))
  play(() => {
    (early, _) = full_line()
    group = early.on_july(today, 12h)
    labels = ["Call off Bo to Cy", "Call off Cy to Di", "Call off Di to Ann"]
    for camper in [group.bo, group.cy, group.di, group.ann] {
      tab = group.open(camper, "/gear")
      for step, label in labels {
        if not group.plan(camper).pledges[0].moves.has(:call_off(step)) { continue }
        tab.click("{label}: Bo's Stove")
        expect question(tab).contains(way_back) == (happened >= 2 and step > 0)
        tab.click("Cancel")
      }
    }

    for camper in [group.di, group.cy, group.bo] {
      asked = question(open_drop_out(group, camper))
      for words in [asked, refusal(camper, Server.campers.leave(group.trip))] {
        expect words.contains(way_back) == (happened >= 2)
      }
    }
  })
}

test "a refusal to drop out covers just the items that have reached a second keeper"
    with scenarios {
  play(() => {
    (early, stove) = kept_by_cy()
    (axe, pot) = (early.add_need("Axe"), early.add_need("Pot"))
    bos_axe = early.pledge(early.bo, axe)
    for item in [bos_axe, early.pledge(early.bo, pot)] { early.hand_over(early.bo, item, early.cy) }
    for item in [stove, bos_axe, early.pledge(early.cy, axe)] {
      early.hand_over(early.cy, item, early.di)
    }

    group = early.on_july(12, 12h)
    expect refusal(group.cy, Server.campers.leave(group.trip)).ends_with(
      "is called off. If Bo has the Stove or the Axe back, Bo should call off its handover to Cy instead."
    )
  })
}
