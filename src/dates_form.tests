// What the dates form warns of and what a save then does, from a form that's up to date and then
// from one that isn't.
import calls { Edit }
import test_tabs { BrowserTab, css }
import server/scenarios { wait }
import ../share/stay { days }
import ./any_line { Line, Who, arrange, let_down, lined_up, with_line }
import ./group {
  Group, asked_of_cy, full_line, kept_by_cy, lake_trip, signed_in, staggered_group, with_stove,
}
import ./keeping
import ./main { play }
import ./packing
import ./screens {
  at_camp, enter_date, press_and_reconnect, squares, to_take_home, warnings, who_lists_it,
}
import ./trips

test "an owner who leaves earlier is warned, and their keeper is asked again"
    with scenarios, test_tabs {
  set_time_limit(2m)
  play(() => {
    (lake, stove) = with_stove()
    lake.offer(lake.cy, stove)
    if each(true, false) { lake.accept(lake.bo, stove) }

    bo = enter_date(lake, lake.bo, "I leave", 3)
    expect warnings(bo) == [
      "Cy will be asked again to keep your Stove. Without a yes by Sat Jul 3, your gear goes home with you.",
    ]
    bo.click("Save")
    expect to_take_home(bo) == ["Stove"]
    expect lake.accept(lake.bo, stove) fails e and e.message == "Only Cy can accept that."
    bo.click("Nights")
    expect squares(bo, "Stove") == ["1 of 1", "0 of 1", "0 of 1", "0 of 1"]

    cy = lake.open(lake.cy, "/mine")
    expect cy.is_visible("Bo asks you to keep it from Sat Jul 3, and take it home on Mon Jul 5.")
    cy.click("Accept: Bo's Stove")
    cy.click("Nights")
    expect squares(cy, "Stove") == ["1 of 1", "1 of 1", "1 of 1", "0 of 1"]
  })
}

test "an owner who stays longer keeps a keeper whose dates still fit" with scenarios, test_tabs {
  play(() => {
    (lake, stove) = with_stove()
    lake.hand_over(lake.bo, stove, lake.ann)
    bo = enter_date(lake, lake.bo, "I leave", 5)
    expect not bo.is_visible(css("dialog .alert"))
    bo.click("Save")
    bo.click("Nights")
    expect bo.is_visible("Every night is covered") and lake.keepers(stove) == "Ann"
    expect [lake.ann, lake.bo, lake.cy].all(it => lake.plan(it).questions().is_empty())
  })
}

test "a keeper is warned of dates that would end their handover" with scenarios, test_tabs {
  play(() => {
    (lake, stove) = with_stove()
    lake.change_stay(lake.cy, days(4, 6))
    lake.hand_over(lake.bo, stove, lake.cy)
    tab = lake.open(lake.cy, "/mine")
    tab.click("Change my dates")
    expect not tab.is_visible(css("dialog .alert"))
    tab.type("I arrive", "2027-07-05")
    expect tab.is_visible("These dates would call off the handover of Bo's Stove.")
    tab.click("Save")
    tab.click("Gear")
    expect tab.has_text(css(".pledge"), "Its handover is off, because someone's plans changed.")
  })
}

test "an earlier leaving day does to each handover just what the form warns of"
    with scenarios, test_tabs {
  play(() => {
    (lake, stove) = with_stove()
    lake.change_stay(lake.cy, days(4, 6))
    lake.hand_over(lake.bo, stove, lake.cy)
    items = ["Axe", "Pot", "Tarp"].map(name => lake.pledge(lake.bo, lake.add_need(name)))
    lake.hand_over(lake.bo, items[0], lake.ann)
    lake.offer(lake.ann, items[1])
    lake.ask(lake.bo, items[2], lake.ann)

    // The last keeper's own leaving day changes nothing while it fits.
    ann = enter_date(lake, lake.ann, "I leave", 5)
    expect not ann.is_visible(css("dialog .alert"))
    ann.click("Save")

    bo = enter_date(lake, lake.bo, "I leave", 3)
    expect warnings(bo) == [
      "These dates would call off the handover of Bo's Stove.",
      "Ann will be asked again to keep your Axe and Pot. Without a yes by Sat Jul 3, your gear goes home with you.",
    ]
    bo.click("Save")
    expect lake.handover(stove) is :lapsed
    expect items.all(it => lake.handover(it) == :asked(lake.plan(lake.ann).me))
  })
}

test "a keeper who leaves earlier asks the next again, and the later handover is off"
    with scenarios, test_tabs {
  set_time_limit(2m)
  play(() => {
    (group, _) = full_line()
    cy = enter_date(group, group.cy, "I leave", 5)
    expect warnings(cy) == [
      "Di will be asked again to keep Bo's Stove. Without a yes by Mon Jul 5, that gear goes home with you.",
      "The later handover of Bo's Stove to Ann will be off.",
    ]
    cy.click("Save")
    expect at_camp(group, "Stove") == "1110000" and who_lists_it(group, ".take-home") == "Cy"

    tab = group.open(group.di, "/mine")
    expect tab.has_text(css(".questions"), "Cy asks you to keep it from Mon Jul 5")
    tab.click("Accept: Bo's Stove")
    expect at_camp(group, "Stove") == "1111110"
  })
}

test "a keeper who stays longer has it for longer, and nobody is asked" with scenarios, test_tabs {
  set_time_limit(2m)
  play(() => {
    (group, _) = full_line()
    cy = enter_date(group, group.cy, "I leave", 7)
    expect not cy.is_visible(css("dialog .alert"))
    cy.click("Save")
    expect [group.ann, group.bo, group.cy, group.di].all(
      it => group.plan(it).questions().is_empty()
    )

    chart = group.open(group.ann)
    expect chart.is_visible("Every night is covered")
    chart.click("Stove on Tue Jul 6: 1 of 1. Covered")
    expect chart.is_visible("Here, with Cy")
  })
}

test "dates that don't fit name the handover that lapses, and the later ones"
    with scenarios, test_tabs {
  play(() => {
    (group, stove) = full_line()
    cy = enter_date(group, group.cy, "I leave", 8)
    expect warnings(cy) == [
      "These dates would call off the handover of Bo's Stove to Di.",
      "The later handover of Bo's Stove to Ann will be off.",
    ]
    cy.type("I arrive", "2027-07-05")
    expect warnings(cy) == [
      "These dates would call off the handover of Bo's Stove to Cy.",
      "The later handovers of Bo's Stove to Di and Ann will be off.",
    ]
    cy.click("Save")
    expect group.handover(stove) is :lapsed
  })
}

test "a line outlasts its trip's move, but not the first new dates" with scenarios, test_tabs {
  set_time_limit(2m)
  play(() => {
    (group, stove) = kept_by_cy()
    group.hand_over(group.cy, stove, group.di)
    moving = Edit.of(lake_trip(days(2, 9)), lake_trip(days(9, 16)))
    _ = group.ann.send(Server.trips.update(group.trip, moving))
    expect group.keepers(stove) == "Cy Di"

    bo = group.open(group.bo)
    bo.click("Change my dates")
    bo.type("I arrive", "2027-07-09")
    bo.type("I leave", "2027-07-11")
    expect warnings(bo) == [
      "These dates would call off the handover of Bo's Stove to Cy.",
      "The later handover of Bo's Stove to Di will be off.",
    ]
    bo.click("Save")
    group.change_stay(group.cy, days(10, 13))
    group.change_stay(group.di, days(12, 15))
    expect group.handover(stove) is :lapsed
    expect group.open(group.bo, "/gear").texts(css(".pledge small")) == [
      "Arrives on Fri Jul 9. Goes home on Sun Jul 11. Its handover is off, because someone's plans changed.",
    ]
  })
}

const cant_save = "Di has Bo's Stove. You can't save these dates until that gear is returned and its handover is called off."

test "dates that would undo a handover that has happened are warned of, and refused"
    with scenarios, test_tabs {
  set_time_limit(2m)
  play(() => {
    (early, stove) = full_line()
    group = early.on_july(5, 10h)
    expect group.change_stay(group.bo, days(2, 3)) fails e and e.message == cant_save
    tab = enter_date(group, group.di, "I arrive", 7)
    expect warnings(tab)
      == ["Di has Bo's Stove. These dates would undo a handover that has happened."]
    tab.click("Save")
    expect tab.is_visible(cant_save)
    expect group.keepers(stove) == "Cy Di Ann"
  })
}

test "a giver can put their leaving day off after a handover, if the dates fit" with scenarios {
  play(() => {
    (early, stove) = full_line()
    group = early.on_july(5, 10h)
    expect group.change_stay(group.cy, days(3, 8)) fails e and e.message == cant_save
    group.change_stay(group.bo, days(2, 5))
    group.change_stay(group.cy, days(3, 7))
    expect group.keepers(stove) == "Cy Di Ann"
  })
}

// Bo is down for July 2 to 8, and Cy, who has agreed to keep his stove, for July 2 to 9.
fn with_long_stays() -> (Group, Text) {
  group = staggered_group()
  group.change_stay(group.bo, days(2, 8))
  group.change_stay(group.cy, days(2, 9))
  stove = group.pledge(group.bo, group.add_need("Stove"))
  group.hand_over(group.bo, stove, group.cy)
  (group, stove)
}

const too_late = "That leaving day has passed. It's too late for Cy to accept, so your Stove will count as gone home with you. If Cy has it, leave your dates as they are."

test "a leaving day that has passed isn't said to bring a new request" with scenarios, test_tabs {
  set_time_limit(2m)
  play(() => {
    (early, stove) = with_long_stays()
    group = early.on_july(6, 13h)
    bo = enter_date(group, group.bo, "I leave", 6)
    expect warnings(bo) == [
      "Cy will be asked again to keep your Stove. Without a yes by Tue Jul 6, your gear goes home with you.",
    ]
    bo.type("I leave", "2027-07-04")
    expect warnings(bo) == [too_late]
    if each(true, false) {
      bo.click("Cancel")
      expect who_lists_it(group, ".take-home") == "Cy"
    } else {
      bo.click("Save")
      expect who_lists_it(group, ".take-home") == "Bo"
      expect group.accept(group.cy, stove) fails e
        and e.message == "It's too late for that, since Bo has already left the camp."
    }
  })
}

test "a leaving day that has passed is warned of once for all of a keeper's items"
    with scenarios, test_tabs {
  play(() => {
    (early, _) = with_long_stays()
    early.hand_over(early.bo, early.pledge(early.bo, early.add_need("Lantern")), early.cy)
    group = early.on_july(6, 13h)
    expect warnings(enter_date(group, group.bo, "I leave", 4)) == [
      "That leaving day has passed. It's too late for Cy to accept, so your Stove and Lantern will count as gone home with you. If Cy has any of them, leave your dates as they are.",
    ]
  })
}

// The giver is the stove's owner, or its first keeper.
test "the form holds out hope of a yes just when one can be given" with scenarios, test_tabs {
  set_time_limit(5m)
  (today, time) = each((5, 11h + 58m), (5, 12h), (6, 12h))
  (leaves, is_owner, is_agreed) = (each(4, 5), each(true, false), each(true, false))
  play(() => {
    early = staggered_group()
    early.change_stay(early.bo, days(2, if is_owner { 8 } else { 3 }))
    early.change_stay(early.cy, days(2, 8))
    early.change_stay(early.di, days(2, 9))
    stove = early.pledge(early.bo, early.add_need("Stove"))
    if not is_owner { early.hand_over(early.bo, stove, early.cy) }
    early.offer(early.di, stove)
    if is_agreed {
      early.accept(if is_owner { early.bo } else { early.cy }, stove)
    }

    group = early.on_july(today, time)
    tab = enter_date(group, if is_owner { group.bo } else { group.cy }, "I leave", leaves)
    words = warnings(tab).join(" ")
    tab.click("Save")
    expect group.seen(stove).value.next_handover is :asked(_)

    reply = group.di.post_call(Server.keeping.accept(group.trip, group.seen(stove)))
    is_open = reply.status() == 200
    expect words.contains("Di will be asked again") == is_open
    expect words.contains("too late for Di to accept") != is_open
  })
}

test "an earlier leaving day isn't saved over handovers that were agreed during a stall"
    with scenarios, test_tabs {
  set_time_limit(2m)
  play(() => {
    (group, stove) = asked_of_cy()
    bo = group.open(group.bo, "/mine")
    bo.set_network(:offline)
    group.accept(group.cy, stove)
    group.hand_over(group.cy, stove, group.di)
    bo.click("Change my dates")
    bo.type("I leave", "2027-07-03")
    expect warnings(bo).is_empty()
    press_and_reconnect(bo, "Save")
    expect group.plan(group.bo).me.stay == days(2, 4) and group.keepers(stove) == "Cy Di"
    expect bo.value("I leave") == "2027-07-03"
    expect warnings(bo) == [
      "Cy will be asked again to keep your Stove. Without a yes by Sat Jul 3, your gear goes home with you.",
      "The later handover of Bo's Stove to Di will be off.",
    ]

    bo.click("Save")
    expect group.handover(stove) == :asked(group.plan(group.cy).me)
    expect who_lists_it(group, ".take-home") == "Bo"
  })
}

test "dates that don't fit aren't saved until the form has named the later keeper"
    with scenarios, test_tabs {
  set_time_limit(2m)
  play(() => {
    (group, stove) = asked_of_cy()
    bo = enter_date(group, group.bo, "I leave", 6)
    bo.set_network(:offline)
    group.accept(group.cy, stove)
    group.hand_over(group.cy, stove, group.di)
    expect warnings(bo) == ["These dates would call off the handover of Bo's Stove."]
    press_and_reconnect(bo, "Save")
    expect group.plan(group.bo).me.stay == days(2, 4) and group.keepers(stove) == "Cy Di"
    expect warnings(bo) == [
      "These dates would call off the handover of Bo's Stove to Cy.",
      "The later handover of Bo's Stove to Di will be off.",
    ]

    bo.click("Save")
    expect group.handover(stove) is :lapsed
  })
}

test "a change that leaves the warning the same doesn't stop a save" with scenarios, test_tabs {
  set_time_limit(2m)
  play(() => {
    (group, stove) = asked_of_cy()
    bo = enter_date(group, group.bo, "I leave", 6)
    bo.set_network(:offline)
    cys_stove = group.pledge(group.cy, group.plan(group.cy).needs[0])
    group.cy.send(Server.packing.set_packed(cys_stove, group.trip, true))
    if each(true, false) { group.accept(group.cy, stove) }
    press_and_reconnect(bo, "Save")
    expect group.plan(group.bo).me.stay == days(2, 6) and group.handover(stove) is :lapsed
  })
}

test "dates aren't saved if it has become too late for a yes while they were on their way"
    with scenarios, test_tabs {
  set_time_limit(2m)
  play(() => {
    (early, stove) = with_long_stays()
    group = early.on_july(5, 11h + 59m)
    bo = enter_date(group, group.bo, "I leave", 4)
    wait(45s)
    expect warnings(bo)[0].starts_with("Cy will be asked again")
    bo.set_network(:offline)
    bo.click("Save")
    wait(20s)
    bo.set_network(:ok)
    wait(10s)
    expect group.plan(group.bo).me.stay == days(2, 8) and group.keepers(stove) == "Cy"
    expect warnings(bo) == [too_late]
  })
}

table NewDate       | who: Who | field: Str | day: Int {
  bo_leaves_earlier | :bo      | "I leave"  | 3
  bo_leaves_later   | :bo      | "I leave"  | 6
  cy_leaves_earlier | :cy      | "I leave"  | 5
  cy_arrives_later  | :cy      | "I arrive" | 5
  di_leaves_earlier | :di      | "I leave"  | 6
  ann_arrives_later | :ann     | "I arrive" | 7
}

fn NewDate.enter(self, group: Group, browser: Str) -> BrowserTab {
  tab = signed_in(@who.called).open_tab("/trips/{group.trip}/mine", browser: browser)
  tab.click("Change my dates")
  tab.type(@field, "2027-07-0{@day}")
  tab
}

test "new dates are saved just when their warning is still right, and do no more than it says" (
  shown: Line,
  real: Line,
  change: NewDate,
) with scenarios, test_tabs {
  set_time_limit(5m)
  play(() => {
    (group, stove) = with_line(shown)
    tab = change.enter(group, "phone")
    warning = warnings(tab)
    tab.set_network(:offline)
    arrange(group, stove, real)
    (before, right_warning) = (group.plan(group.ann), warnings(change.enter(group, "laptop")))

    press_and_reconnect(tab, "Save")
    if warning != right_warning {
      expect group.plan(group.ann) == before and warnings(tab) == right_warning
      tab.click("Save")
    }

    expect group.plan(group.ann).campers != before.campers

    // The form needn't say whom an item's only handover is to.
    was = before.pledges[0].gear
    names = let_down(was, group.seen(stove).value)
    words = right_warning.join(" ")
    expect words.contains("Stove") == not names.is_empty()
    if lined_up(was).size > 1 {
      for (name, _) in lined_up(was) { expect words.contains(name) == names.has(name) }
    }
  })
}
