// Handing over a whole camp kitchen at once.
import calls { Edit, Seen }
import test_tabs { BrowserTab, css }
import server/scenarios { becomes_true, kill, start, wait }
import ../share/stay { days }
import ./account { joined }
import ./group { Group, asked_of_cy, lake_trip, staggered_group }
import ./keeping
import ./main { play, race, refusal }
import ./pledges
import ./screens { at_camp, to_take_home, warnings }
import ./trips

// The staggered group's gear. The stove and the lantern are Bo's, and the cooler is Cy's.
data Kitchen { group: Group, stove: Text, lantern: Text, cooler: Text }

fn kitchen() -> Kitchen {
  group = staggered_group()
  stove = group.pledge(group.bo, group.add_need("Stove"))
  lantern = group.pledge(group.bo, group.add_need("Lantern"))
  Kitchen { group, stove, lantern, cooler: group.pledge(group.cy, group.add_need("Cooler")) }
}

// Bo has asked Cy to keep both of his, and Di has offered to keep the cooler.
fn waiting_for_cy() -> Kitchen {
  Kitchen { group, stove, lantern, cooler } = kitchen()
  group.bo.send(group.asking_all([stove, lantern], group.cy))
  group.offer(group.di, cooler)
  Kitchen { group, stove, lantern, cooler }
}

fn waiting(tab: BrowserTab) -> List<Text> { tab.texts(css(".questions strong")) }

const leave_everything = "Leave everything with…"

// Opens the form, and reads the items and the people in it.
fn open_form(tab: BrowserTab) -> (List<Text>, List<Text>) {
  tab.click(leave_everything)
  (tab.texts(css("dialog li")), tab.texts(css("dialog label")))
}

fn send_form(tab: BrowserTab, keeper: Str) {
  tab.click(css("dialog label", showing: keeper))
  tab.click("Ask them")
}

fn chart(group: Group) -> List<Text> {
  ["Stove", "Lantern", "Cooler"].map(it => at_camp(group, it))
}

test "a kitchen goes from Bo to Cy, Di and Ann, and Bo then calls off the lantern"
    with scenarios, test_tabs {
  set_time_limit(3m)
  play(() => {
    group = kitchen().group
    bo = group.open(group.bo, "/mine")
    expect open_form(bo) == (["Bo's Stove", "Bo's Lantern"], ["Cy, until Tue Jul 6"])
    expect bo.has_text(css("dialog"), "You leave on Sun Jul 4.")
    send_form(bo, "Cy")
    expect bo.count(css("dialog")) == 0
    cy = group.open(group.cy, "/mine")
    expect waiting(cy) == ["Bo's Stove", "Bo's Lantern"]
    expect chart(group) == ["1100000", "1100000", "0111000"]
    cy.click("Accept all")
    expect chart(group) == ["1111000", "1111000", "0111000"]
    bo.reload()
    expect bo.texts(css(".leave-behind li")) == ["Stove to Cy", "Lantern to Cy"]
    expect to_take_home(cy) == ["Bo's Stove", "Bo's Lantern", "Cooler"]

    all_three: List<Text> = ["Bo's Stove", "Bo's Lantern", "Cy's Cooler"]
    cy.click("Loaded: Bo's Stove")
    expect open_form(cy) == (all_three, ["Di, until Thu Jul 8"])
    send_form(cy, "Di")
    dis_tab = group.open(group.di, "/mine")
    expect waiting(dis_tab) == all_three
    expect dis_tab.count(css(".questions li"), showing: "Cy asks you to keep it from Tue Jul 6")
      == 3
    dis_tab.click("Accept all")
    expect chart(group) == ["1111110", "1111110", "0111110"]
    cy.reload()
    expect to_take_home(cy).is_empty() and to_take_home(dis_tab) == all_three
    expect all_three.all(it => not dis_tab.is_checked("Loaded: {it}"))

    expect open_form(dis_tab) == (all_three, ["Ann, until Fri Jul 9"])
    send_form(dis_tab, "Ann")
    ann = group.open(group.ann, "/mine")
    ann.click("Accept all")
    expect chart(group) == ["1111111", "1111111", "0111111"]
    expect to_take_home(ann) == all_three and not ann.is_visible(leave_everything)

    bo.reload()
    bo.click("Call off Bo to Cy: Bo's Lantern")
    bo.click("Call it off")
    expect to_take_home(bo) == ["Lantern"] and not bo.is_visible(leave_everything)
    ann.reload()
    expect to_take_home(ann) == ["Bo's Stove", "Cy's Cooler"]
  })
}

test "the requests can be answered singly, and one alone has no Accept all"
    with scenarios, test_tabs {
  play(() => {
    group = kitchen().group
    bo = group.open(group.bo, "/mine")
    bo.click(leave_everything)
    send_form(bo, "Cy")
    cy = group.open(group.cy, "/mine")
    cy.click("Say no: Bo's Lantern")
    expect waiting(cy) == ["Bo's Stove"] and not cy.is_visible("Accept all")
    cy.click("Accept: Bo's Stove")
    bo.reload()
    expect to_take_home(cy) == ["Bo's Stove", "Cooler"] and to_take_home(bo) == ["Lantern"]
  })
}

// Bo leaves on July 4. A trip that's cut short can be over before then.
test "a form that's sent a minute too late says so, and asks nobody" with scenarios, test_tabs {
  (last_day, today, reason) = each(
    (9, 5, "It's too late for that, since Bo has already left the camp."),
    (3, 4, "This trip is over."),
  )
  play(() => {
    early = kitchen().group
    moving = Edit.of(lake_trip(days(2, 9)), lake_trip(days(2, last_day)))
    _ = early.ann.send(Server.trips.update(early.trip, moving))
    group = early.on_july(today, 11h + 59m)
    bo = group.open(group.bo, "/mine")
    bo.click(leave_everything)
    bo.click("Cy, until Tue Jul 6")
    wait(1m)
    bo.click("Ask them")
    wait(5s)
    expect bo.has_text(css("dialog"), reason)
    expect group.plan(group.cy).pledges.all(it => it.gear.next_handover is :unplanned)
    bo.reload()
    expect to_take_home(bo).size == 2 and not bo.is_visible(leave_everything)
  })
}

test "the form leaves out what has an open request or offer, but not what was refused"
    with scenarios, test_tabs {
  play(() => {
    Kitchen { group, stove, lantern, cooler } = kitchen()
    for item in [stove, lantern] { group.hand_over(group.bo, item, group.cy) }
    group.change_stay(group.ann, days(6, 9))
    group.ask(group.cy, lantern, group.di)
    group.call_off(group.di, lantern, step: 1)
    group.ask(group.cy, stove, group.ann)
    group.offer(group.ann, cooler)
    before = [stove, cooler].map(it => group.seen(it).value)

    cy = group.open(group.cy, "/mine")
    expect open_form(cy) == (["Bo's Lantern"], ["Ann, until Fri Jul 9", "Di, until Thu Jul 8"])
    expect warnings(cy) == [
      "A request or an offer is already open for Bo's Stove and your Cooler, so that gear is left out.",
    ]
    send_form(cy, "Di")
    expect waiting(group.open(group.di, "/mine")) == ["Bo's Lantern"]
    expect [stove, cooler].map(it => group.seen(it).value) == before

    expect open_form(cy) == ([], []) and not cy.is_visible("Ask them")
    expect cy.is_visible("There's nothing left to ask anyone to keep.")
    cy.click("Close")
    expect cy.count(css("dialog")) == 0
  })
}

test "if an offer comes while the form is open, the form says so before anyone is asked"
    with scenarios, test_tabs {
  play(() => {
    Kitchen { group, stove, lantern, .. } = kitchen()
    bo = group.open(group.bo, "/mine")
    bo.click(leave_everything)
    is_seen_in_time = each(true, false)
    if is_seen_in_time {
      group.offer(group.cy, lantern)
      wait(5s)
      send_form(bo, "Cy")
    } else {
      bo.set_network(:late_request(2s))
      send_form(bo, "Cy")
      group.offer(group.cy, lantern)
      bo.set_network(:ok)
      wait(10s)
    }

    expect bo.has_text(css("dialog"), "has changed since") and group.handover(stove) is :unplanned
    expect bo.texts(css("dialog li")) == ["Bo's Stove"]
    bo.click("Ask them")
    expect group.handover(stove) is :asked(_) and group.handover(lantern) is :offered(_)
  })
}

test "nobody is asked unless each item is yours to leave, and they could take over" with scenarios {
  play(() => {
    Kitchen { group, stove, lantern, cooler } = kitchen()
    before = group.plan(group.bo)
    expect refusal(group.bo, group.asking_all([stove, lantern, cooler], group.cy))
      == "Only its owner can ask someone to keep it."
    expect refusal(group.bo, group.asking_all([stove, lantern], group.di))
      == "A keeper has to be there on the day that Bo leaves, and stay longer."
    expect group.plan(group.bo) == before
  })
}

test "of a request for everything and an offer that cross, just one gets through" with scenarios {
  play(() => {
    Kitchen { group, stove, lantern, .. } = kitchen()
    replies = race([
      group.bo.new_call(group.asking_all([stove, lantern], group.cy)),
      group.cy.new_call(Server.keeping.offer(group.trip, group.seen(lantern))),
    ])
    expect replies.count(it => it.status() == 200) == 1
    expect group.plan(group.cy).questions().size == if replies[0].status() == 200 { 2 } else { 0 }
  })
}

test "one press accepts requests and offers, whoever they're from" with scenarios, test_tabs {
  play(() => {
    group = waiting_for_cy().group
    cy = group.open(group.cy, "/mine")
    expect waiting(cy) == ["Bo's Stove", "Bo's Lantern", "Cy's Cooler"]
    cy.click("Accept all")
    expect waiting(cy).is_empty() and to_take_home(cy) == ["Bo's Stove", "Bo's Lantern"]
    expect to_take_home(group.open(group.di, "/mine")) == ["Cy's Cooler"]
  })
}

test "someone can say no to one thing, and then accept the rest" with scenarios, test_tabs {
  play(() => {
    group = waiting_for_cy().group
    cy = group.open(group.cy, "/mine")
    cy.click("Say no: Bo's Lantern")
    wait(5s)
    cy.click("Accept all")
    expect waiting(cy).is_empty() and to_take_home(cy) == ["Bo's Stove"]
  })
}

test "the request that brings Accept all doesn't stop its first press" with scenarios, test_tabs {
  play(() => {
    (group, _) = asked_of_cy()
    lantern = group.pledge(group.bo, group.add_need("Lantern"))
    cy = group.open(group.cy, "/mine")
    expect not cy.is_visible("Accept all")
    group.ask(group.bo, lantern, group.cy)
    expect becomes_true(5s, () => cy.is_visible("Accept all"))
    cy.click("Accept all")
    expect to_take_home(cy) == ["Bo's Stove", "Bo's Lantern"]
  })
}

test "nobody accepts a question that has only just appeared, or is still on its way"
    with scenarios, test_tabs {
  play(() => {
    Kitchen { group, stove, lantern, cooler } = kitchen()
    for item in [stove, lantern] { group.ask(group.bo, item, group.cy) }
    cy = group.open(group.cy, "/mine")
    if each(true, false) {
      group.offer(group.di, cooler)
      wait(5s)
      cy.click("Accept all")
      expect cy.has_text(css("body"), "has changed since") and waiting(cy).size == 3
      cy.click("Accept all")
      expect waiting(cy).is_empty()
    } else {
      cy.set_network(:late_request(2s))
      cy.click("Accept all")
      group.offer(group.di, cooler)
      expect becomes_true(20s, () => waiting(cy) == ["Cy's Cooler"])
    }
  })
}

test "if one of the things has changed, none is accepted" with scenarios {
  play(() => {
    Kitchen { group, stove, lantern, cooler } = waiting_for_cy()
    accepting = group.accepting_all([stove, lantern, cooler])
    match each(0..5) {
      0 => group.call_off(group.di, cooler)
      1 => group.bo.send(Server.pledges.withdraw(group.trip, group.seen(lantern)))
      2 => group.change_stay(group.bo, days(2, 3))
      3 => group.change_stay(group.di, days(5, 7))
      else => {
        // Someone else offers, with the same dates.
        group.call_off(group.di, cooler)
        group.change_stay(group.ann, days(5, 8))
        group.offer(group.ann, cooler)
      }
    }

    before = group.plan(group.cy)
    expect group.cy.send(accepting) fails e and e.code == "changed_elsewhere"
    expect group.plan(group.cy) == before
  })
}

test "nothing is accepted along with someone else's question, or with one that's listed twice"
    with scenarios {
  play(() => {
    Kitchen { group, stove, lantern, cooler } = kitchen()
    for item in [stove, lantern] { group.ask(group.bo, item, group.cy) }
    group.ask(group.cy, cooler, group.di)
    before = group.plan(group.cy)
    expect refusal(group.cy, group.accepting_all([stove, lantern, cooler]))
      == "Only Di can accept that."
    expect group.cy.send(group.accepting_all([stove, stove])) fails e
      and e.code == "changed_elsewhere"
    expect group.plan(group.cy) == before
  })
}

test "if it has become too late for one giver, nothing is accepted" with scenarios, test_tabs {
  has_offer = each(true, false)
  play(() => {
    Kitchen { group: early, cooler, .. } = waiting_for_cy()
    if not has_offer { early.call_off(early.di, cooler) }
    group = early.on_july(5, 11h + 59m)
    cy = group.open(group.cy, "/mine")
    wait(1m)
    cy.click("Accept all")
    wait(2s)
    expect cy.is_visible("It's too late for that, since Bo has already left the camp.")
    cy.reload()
    expect waiting(cy).join("") == if has_offer { "Cy's Cooler" } else { "" }
    expect to_take_home(cy) == ["Cooler"]
  })
}

test "of a yes to all and a call-off that cross, just one gets through" with scenarios {
  play(() => {
    Kitchen { group, stove, lantern, cooler, .. } = waiting_for_cy()
    replies = race([
      group.cy.new_call(group.accepting_all([stove, lantern, cooler])),
      group.bo.new_call(Server.keeping.call_off(group.trip, group.seen(lantern), 0)),
    ])
    expect replies.count(it => it.status() == 200) == 1
    keepers = [stove, lantern, cooler].map(it => group.keepers(it)).join("")
    expect keepers == if replies[0].status() == 200 { "CyCyDi" } else { "" }
  })
}

test "a crash never saves part of a yes to all, which can safely be sent again" with scenarios {
  play(() => {
    Kitchen { group, stove, lantern, cooler, .. } = waiting_for_cy()
    accepting = group.accepting_all([stove, lantern, cooler])
    same_call = group.cy.with_header("idempotency-key", "yes")
    _ = simulate(() => same_call.post_call(accepting))
    expect group.plan(group.cy).questions().size is 0 | 3
    same_call.send(accepting)
    kill()
    start([])
    expect [stove, lantern, cooler].map(it => group.keepers(it)) == ["Cy", "Cy", "Di"]
  })
}

test "both buttons and the form fit on a phone, and neither button is printed"
    with scenarios, test_tabs {
  set_time_limit(2m)
  play(() => {
    group = waiting_for_cy().group
    group.add_camper(joined("Ed"), days(5, 8), name: "W".repeat(100))
    long_name = group.add_need("W".repeat(40))
    group.offer(group.di, group.pledge(group.cy, long_name))
    group.cy.send(Server.pledges.add(group.trip, Seen.of(long_name), 2, "W".repeat(60)))
    cy = group.open(group.cy, "/mine")
    cy.resize(320, 640)
    for button in ["Accept all", leave_everything] {
      box = cy.bounding_box(button)
      expect 0.0 <= box.x and box.x + box.width <= 320.0
    }

    cy.set_printing(true)
    expect not cy.is_visible("Accept all") and not cy.is_visible(leave_everything)
    cy.set_printing(false)
    cy.click(leave_everything)
    expect cy.bounding_box(css("dialog h2")).y >= 0.0
    expect not cy.overflows_horizontally(css("dialog"))
  })
}
