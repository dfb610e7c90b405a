// A later keeper gives an item back to its owner, and not to whoever handed it to them.
import test_tabs
import server/scenarios
import ./campers
import ./main { play, refusal }
import ./passing_on { LongTrip, kept_by_cy, open_drop_out, question }

const advice = "If Bo has the Stove back, Bo should call off its handover to Cy instead."

test "a second keeper who has given the stove back is told to have Bo call off the first handover"
    with scenarios, test_tabs {
  set_time_limit(2m)
  play(() => {
    early = kept_by_cy()
    early.group.hand_over(early.group.cy, early.stove, early.di)
    LongTrip { group, di, stove } = early.on_july(12, 12h)
    tab = group.open(di, "/mine")
    tab.click("Call off Cy to Di: Bo's Stove")
    expect question(tab)
      == "Di has Bo's Stove. Call this off only if Cy has it back, or never left it. {advice}"
    expect question(open_drop_out(group, di))
      == "Di has Bo's Stove. That gear has to be returned, and its handover called off, before you can drop out. {advice}"
    expect refusal(di, Server.campers.leave(group.trip))
      == "Di has Bo's Stove. You can't drop out until that gear is returned and its handover is called off. {advice}"

    group.call_off(group.bo, stove)
    for camper in [group.cy, di] { camper.send(Server.campers.leave(group.trip)) }
  })
}

test "with one keeper, there's no other handover to call off instead" with scenarios, test_tabs {
  set_time_limit(2m)
  play(() => {
    LongTrip { group, .. } = kept_by_cy().on_july(12, 12h)
    expect question(open_drop_out(group, group.cy))
      == "Cy has Bo's Stove. That gear has to be returned, and its handover called off, before you can drop out."
  })
}
