// A stove that goes from keeper to keeper.
import test_tabs { css }
import server/scenarios
import ../share/stay { days }
import ./account { joined }
import ./group { full_line, kept_by_cy }
import ./keeping
import ./main { play, race }
import ./screens { at_camp, buttons, question, who_lists_it }

test "Cy passes the stove on to Di, who takes up Ann's offer" with scenarios, test_tabs {
  set_time_limit(2m)
  play(() => {
    (group, stove) = kept_by_cy()
    expect at_camp(group, "Stove") == "1111000"
    expect group.ask(group.bo, stove, group.di) fails e and e.kind is :forbidden
    expect group.ask(group.cy, stove, group.ann) fails e
      and e.message == "A keeper has to be there on the day that Cy leaves, and stay longer."
    expect buttons(group.open(group.bo, "/gear")) == ["Call off"]

    cy = group.open(group.cy, "/mine")
    cy.click("Find a keeper: Bo's Stove")
    expect cy.is_visible("Who could keep Bo's Stove?")
    expect question(cy)
      == "You leave on Tue Jul 6. If they accept, it stays at the camp until they go, and they take it home for Bo."
    expect cy.texts(css("dialog label")) == ["Di, until Thu Jul 8"]
    cy.click("Di, until Thu Jul 8")
    cy.click("Ask them")
    expect cy.has_text(
      css(".take-home"),
      "Goes home with Cy on Tue Jul 6, unless Di agrees to keep it.",
    )
    expect at_camp(group, "Stove") == "1111000"

    dis_tab = group.open(group.di, "/mine")
    expect dis_tab.is_visible(
      "Cy keeps it from Sun Jul 4 to Tue Jul 6. Cy asks you to keep it from Tue Jul 6, and take it home on Thu Jul 8."
    )
    dis_tab.click("Accept: Bo's Stove")
    expect at_camp(group, "Stove") == "1111110"

    ann = group.open(group.ann)
    expect ann.is_visible("1 goes home with Di")
    ann.click(css(".departure"))
    expect ann.is_visible("Gone home with Di")
    ann.click("Offer to keep it: Bo's Stove")
    for camper in [group.bo, group.cy] {
      expect group.accept(camper, stove) fails e and e.message == "Only Di can accept that."
    }

    dis_tab.reload()
    expect buttons(dis_tab) == ["Accept", "Say no", "Call off Cy to Di"]
    dis_tab.click("Accept: Bo's Stove")
    chart = group.open(group.bo)
    expect chart.is_visible("Every night is covered")
    for (night, holder) in [
      ("Sat Jul 3", "Bo"), ("Mon Jul 5", "Cy"), ("Tue Jul 6", "Di"), ("Thu Jul 8", "Ann"),
    ] {
      chart.click("Stove on {night}: 1 of 1. Covered")
      expect chart.texts(css("dialog .badge")) == ["Here, with {holder}"]
      chart.click("Close")
    }
  })
}

test "each person in the line reads their own part in it" with scenarios, test_tabs {
  set_time_limit(2m)
  play(() => {
    (group, _) = full_line()
    expect who_lists_it(group, ".bring") == "Bo" and who_lists_it(group, ".take-home") == "Ann"

    line = "Cy keeps it from Sun Jul 4 to Tue Jul 6. Di keeps it from Tue Jul 6 to Thu Jul 8. Ann keeps it from Thu Jul 8 to Fri Jul 9."
    tight = "Ann arrives on the day that Di leaves, so agree on a time."
    for (camper, handing_over, details) in [
      (group.bo, "Stove to Cy", line),
      (group.cy, "Bo's Stove to Di", "Get it from Bo by Sun Jul 4."),
      (group.di, "Bo's Stove to Ann", "Get it from Cy by Tue Jul 6. {tight}"),
      (
        group.ann,
        "",
        "Get it from Di by Thu Jul 8, and give it back to Bo after the trip. {tight}",
      ),
    ] {
      tab = group.open(camper, "/mine")
      expect tab.texts(css(".leave-behind span:has(> strong)")).join("") == handing_over
      expect tab.texts(css(".pledge small")).join(" ") == details
      expect group.open(camper, "/gear").is_visible("Arrives on Fri Jul 2. {line}")
    }
  })
}

test "calling off a handover in the middle ends the later one, and leaves the earlier"
    with scenarios, test_tabs {
  set_time_limit(2m)
  play(() => {
    (group, stove) = full_line()
    ann = group.open(group.ann, "/mine")
    ann.click("Loaded: Bo's Stove")
    expect buttons(ann) == ["Call off Di to Ann"]
    expect group.call_off(group.ann, stove, step: 1) fails e and e.kind is :forbidden

    tab = group.open(each(group.di, group.bo), "/mine")
    tab.click("Call off Cy to Di: Bo's Stove")
    expect question(tab)
      == "It will go home with Cy, which may leave the camp short. The later handover of Bo's Stove to Ann will be off."
    tab.click("Call it off")
    expect group.keepers(stove) == "Cy" and at_camp(group, "Stove") == "1111000"
    expect who_lists_it(group, ".take-home") == "Cy"
    expect not group.open(group.cy, "/mine").is_checked("Loaded: Bo's Stove")
  })
}

test "it's too late once the giver's leaving day has passed, whenever the owner left"
    with scenarios, test_tabs {
  set_time_limit(2m)
  is_in_time = each(true, false)
  play(() => {
    (early, stove) = kept_by_cy()
    early.ask(early.cy, stove, early.di)
    group = early.on_july(7, if is_in_time { 11h + 59m } else { 12h })
    if is_in_time {
      group.accept(group.di, stove)
      expect group.keepers(stove) == "Cy Di"
      return
    }

    expect group.accept(group.di, stove) fails e
      and e.message == "It's too late for that, since Cy has already left the camp."
    too_late =
      "Goes home with Cy on Tue Jul 6. Di was asked to keep it, but it's too late to accept."
    for camper in [group.ann, group.bo, group.cy, group.di] {
      expect group.open(camper, "/gear").has_text(css(".pledge"), too_late)
    }

    expect group.open(group.cy, "/mine").has_text(css(".take-home"), too_late)
  })
}

test "of a yes and an earlier call-off that cross, the line never skips a keeper" with scenarios {
  play(() => {
    (group, stove) = kept_by_cy()
    group.ask(group.cy, stove, group.di)
    replies = race([
      group.di.new_call(Server.keeping.accept(group.trip, group.seen(stove))),
      group.bo.new_call(Server.keeping.call_off(group.trip, group.seen(stove), 0)),
    ])

    // Bo's question didn't name Di as a keeper, so he's refused if he comes second.
    expect replies.count(it => it.status() == 200) == 1
    expect group.keepers(stove) == if replies[0].status() == 200 { "Cy Di" } else { "" }
  })
}

test "a button that names two people fits on a phone, however long their names"
    with scenarios, test_tabs {
  set_time_limit(2m)
  play(() => {
    ((group, stove), ed) = (kept_by_cy(), joined("Ed"))
    group.add_camper(ed, days(5, 8), name: "W".repeat(100))
    group.hand_over(group.cy, stove, ed)
    tab = group.open(group.bo, "/mine")
    tab.resize(390, 800)
    expect tab.bounding_boxes(css(".pledge button"))
      .all(it => 0.0 <= it.x and it.x + it.width <= 390.0)
  })
}

test "an owner's call-off buttons follow the line, and leave its words their room"
    with scenarios, test_tabs {
  set_time_limit(2m)
  play(() => {
    (group, stove) = kept_by_cy()
    group.hand_over(group.cy, stove, group.di)
    group.offer(group.ann, stove)
    in_order: List<Text> = ["Call off Bo to Cy", "Call off Cy to Di", "Call off Di to Ann"]
    tab = group.open(group.bo, "/gear")
    tab.resize(1200, 800)
    expect buttons(tab) == in_order
    expect tab.bounding_box(css(".pledge small.muted")).width
      >= tab.bounding_box(css(".need")).width / 2.0

    tab.visit("/trips/{group.trip}/mine")
    expect buttons(tab) == in_order
    tab.visit("/trips/{group.trip}")
    tab.click(css(".departure"))
    expect buttons(tab) == in_order
  })
}
