// Handing over a whole camp kitchen at once.
import tasks
import test_tabs { BrowserTab, css }
import server/scenarios { TestClient, becomes_true, kill, start, wait }
import ../share/stay { days }
import ./group { Group }
import ./keeping
import ./main { play, refusal }
import ./passing_on { staggered_group }
import ./pledges

// The dates are those in passing_on.tests. The stove and the lantern are Bo's, and the cooler Cy's.
data Kitchen { group: Group, di: TestClient, stove: Text, lantern: Text, cooler: Text }

fn kitchen() -> Kitchen {
  (group, di) = staggered_group()
  stove = group.pledge(group.bo, group.add_need("Stove"))
  lantern = group.pledge(group.bo, group.add_need("Lantern"))
  Kitchen { group, di, stove, lantern, cooler: group.pledge(group.cy, group.add_need("Cooler")) }
}

// Bo has asked Cy to keep both of his, and Di has offered to keep the cooler.
fn waiting_for_cy() -> Kitchen {
  Kitchen { group, di, stove, lantern, cooler } = kitchen()
  for item in [stove, lantern] { group.ask(group.bo, item, group.cy) }
  group.offer(di, cooler)
  Kitchen { group, di, stove, lantern, cooler }
}

fn waiting(tab: BrowserTab) -> List<Text> { tab.texts(css(".questions strong")) }

fn to_take_home(tab: BrowserTab) -> List<Text> { tab.texts(css(".take-home strong")) }

test "one press accepts requests and offers, whoever they're from" with scenarios, test_tabs {
  play(() => {
    Kitchen { group, di, .. } = waiting_for_cy()
    cy = group.open(group.cy, "/mine")
    expect waiting(cy) == ["Bo's Stove", "Bo's Lantern", "Cy's Cooler"]
    cy.click("Accept all")
    expect waiting(cy).is_empty() and to_take_home(cy) == ["Bo's Stove", "Bo's Lantern"]
    expect to_take_home(group.open(di, "/mine")) == ["Cy's Cooler"]
  })
}

test "someone can say no to one thing, and then accept the rest" with scenarios, test_tabs {
  play(() => {
    Kitchen { group, .. } = waiting_for_cy()
    cy = group.open(group.cy, "/mine")
    cy.click("Say no: Bo's Lantern")
    cy.click("Accept all")
    expect waiting(cy).is_empty() and to_take_home(cy) == ["Bo's Stove"]
  })
}

test "nobody accepts a question that has only just appeared, or is still on its way"
    with scenarios, test_tabs {
  play(() => {
    Kitchen { group, di, stove, lantern, cooler } = kitchen()
    for item in [stove, lantern] { group.ask(group.bo, item, group.cy) }
    cy = group.open(group.cy, "/mine")
    if each(true, false) {
      group.offer(di, cooler)
      wait(5s)
      cy.click("Accept all")
      expect cy.has_text(css("body"), "has changed since") and waiting(cy).size == 3
      cy.click("Accept all")
      expect waiting(cy).is_empty()
    } else {
      cy.set_network(:late_request(2s))
      cy.click("Accept all")
      group.offer(di, cooler)
      expect becomes_true(20s, () => waiting(cy) == ["Cy's Cooler"])
    }
  })
}

test "if one of the things has changed, none is accepted" with scenarios {
  play(() => {
    Kitchen { group, di, stove, lantern, cooler } = waiting_for_cy()
    accepting = group.accepting_all([stove, lantern, cooler])
    match each(0..5) {
      0 => group.call_off(di, cooler)
      1 => group.bo.send(Server.pledges.withdraw(group.trip, group.seen(lantern)))
      2 => group.change_stay(group.bo, days(2, 3))
      3 => group.change_stay(di, days(5, 7))
      else => {
        // Someone else offers, with the same dates.
        group.call_off(di, cooler)
        group.change_stay(group.ann, days(5, 8))
        group.offer(group.ann, cooler)
      }
    }

    before = group.plan(group.cy)
    expect group.cy.send(accepting) fails e and e.code == "changed_elsewhere"
    expect group.plan(group.cy) == before
  })
}

test "nothing is accepted along with someone else's question, or with one that's listed twice"
    with scenarios {
  play(() => {
    Kitchen { group, di, stove, lantern, cooler } = kitchen()
    for item in [stove, lantern] { group.ask(group.bo, item, group.cy) }
    group.ask(group.cy, cooler, di)
    before = group.plan(group.cy)
    expect refusal(group.cy, group.accepting_all([stove, lantern, cooler]))
      == "Only Di can accept that."
    expect group.cy.send(group.accepting_all([stove, stove])) fails e
      and e.code == "changed_elsewhere"
    expect group.plan(group.cy) == before
  })
}

test "if it has become too late for one giver, nothing is accepted" with scenarios, test_tabs {
  play(() => {
    group = waiting_for_cy().group.on_july(5, 11h + 59m)
    cy = group.open(group.cy, "/mine")
    wait(1m)
    cy.click("Accept all")
    expect cy.is_visible("It's too late for that, since Bo has already left the camp.")
    cy.reload()
    expect waiting(cy) == ["Cy's Cooler"] and to_take_home(cy) == ["Cooler"]
  })
}

test "of a yes to all and a call-off that cross, just one gets through" with scenarios {
  play(() => {
    Kitchen { group, stove, lantern, cooler, .. } = waiting_for_cy()
    sent = [
      (group.cy, group.accepting_all([stove, lantern, cooler])),
      (group.bo, Server.keeping.call_off(group.trip, group.seen(lantern), 0)),
    ]
    replies = simulate(only: [], () => tasks.map_index(2, i => sent[i].0.post_call(sent[i].1)))
    expect replies.count(it => it.status() == 200) == 1
    keepers = [stove, lantern, cooler].map(it => group.keepers(it)).join("")
    expect keepers == if replies[0].status() == 200 { "CyCyDi" } else { "" }
  })
}

test "a crash never saves part of a yes to all, which can safely be sent again" with scenarios {
  play(() => {
    Kitchen { group, stove, lantern, cooler, .. } = waiting_for_cy()
    accepting = group.accepting_all([stove, lantern, cooler])
    same_call = group.cy.with_header("idempotency-key", "yes")
    _ = simulate(() => same_call.post_call(accepting))
    expect group.plan(group.cy).questions().size is 0 | 3
    same_call.send(accepting)
    kill()
    start([])
    expect [stove, lantern, cooler].map(it => group.keepers(it)) == ["Cy", "Cy", "Di"]
  })
}
