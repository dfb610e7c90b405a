// Handovers, through the page.
import calls { Edit }
import test_tabs { BrowserTab, css }
import server/scenarios { becomes_true, wait }
import ../share/stay { days }
import ./group { lake_trip, with_stove }
import ./keeping
import ./main { play }
import ./pledges
import ./screens { buttons }
import ./trips

test "Bo asks Cy, who says no, and then takes up Ann's offer" with scenarios, test_tabs {
  play(() => {
    (lake, _) = with_stove()
    (ann, bo, cy) =
      (lake.open(lake.ann, "/gear"), lake.open(lake.bo, "/gear"), lake.open(lake.cy, "/gear"))
    bo.click("Find a keeper: Bo's Stove")
    expect bo.texts(css("dialog label")) == ["Ann, until Tue Jul 6", "Cy, until Mon Jul 5"]
    bo.click("Cy, until Mon Jul 5")
    bo.click("Ask them")
    wait(5s)
    expect ann.is_visible(
      "Arrives on Fri Jul 2. Goes home on Sun Jul 4, unless Cy agrees to keep it."
    )
    expect buttons(ann).is_empty()
      and buttons(bo) == ["Call off"]
      and buttons(cy) == ["Accept", "Say no"]

    cy.click("Say no: Bo's Stove")
    wait(5s)
    expect bo.has_text(css(".pledge"), "Cy can't keep it.")

    // The stove has changed while Ann's screen was open, so her first press only points that out.
    ann.click("Offer to keep it: Bo's Stove")
    expect ann.has_text(css("body"), "has changed since")
    ann.click("Offer to keep it: Bo's Stove")
    wait(5s)
    expect bo.is_visible("Ann offers to keep it from Sun Jul 4, and take it home on Tue Jul 6.")
    bo.click("Accept: Bo's Stove")
    expect bo.has_text(css(".pledge"), "Ann keeps it from Sun Jul 4 to Tue Jul 6.")

    bo.click("Call off: Bo's Stove")
    bo.click("Call it off")
    expect buttons(bo) == ["Find a keeper"]
  })
}

test "of two people who both see an item as free, the second is told who was first"
    with scenarios, test_tabs {
  play(() => {
    (lake, stove) = with_stove()
    tab = lake.open(lake.cy, "/gear")
    tab.set_network(:late_request(2s))
    tab.click("Offer to keep it: Bo's Stove")
    lake.offer(lake.ann, stove)
    expect becomes_true(10s, () => tab.is_visible("Ann has already offered to keep it."))
  })
}

test "a keeper is warned of a tight handover" with scenarios, test_tabs {
  play(() => {
    (lake, stove) = with_stove()
    lake.change_stay(lake.cy, days(4, 6))
    lake.hand_over(lake.bo, stove, lake.cy)
    tab = lake.open(lake.cy, "/gear")
    expect tab.is_visible("Cy arrives on the day that Bo leaves, so agree on a time.")

    tab.click("My list")
    expect tab.has_text(css(".take-home"), "so agree on a time.")
  })
}

test "a request that it's too late to accept says so" with scenarios, test_tabs {
  play(() => {
    (early, stove) = with_stove()
    early.ask(early.bo, stove, early.cy)
    lake = early.on_july(5, 12h)
    expect lake.open(lake.ann, "/gear").texts(css(".pledge small")) == [
      "Arrives on Fri Jul 2. Goes home with Bo on Sun Jul 4. Cy was asked to keep it, but it's too late to accept.",
    ]
  })
}

// Bo leaves on July 4. A trip that's cut short can be over before then.
test "the lists hold out hope of a handover just while it can be accepted"
    with scenarios, test_tabs {
  (last_day, today, time) =
    each((6, 5, 11h + 58m), (6, 5, 12h), (6, 10, 0h), (3, 4, 11h + 58m), (3, 4, 12h))
  is_offer = each(true, false)
  play(() => {
    (early, stove) = with_stove()
    early.change_stay(early.cy, days(4, 6))
    if is_offer { early.offer(early.cy, stove) } else { early.ask(early.bo, stove, early.cy) }
    moving = Edit.of(lake_trip(days(2, 6)), lake_trip(days(2, last_day)))
    _ = early.ann.send(Server.trips.update(early.trip, moving))

    lake = early.on_july(today, time)
    var tabs: List<BrowserTab> = [lake.open(lake.bo, "/mine")]
    for camper in [lake.ann, lake.bo, lake.cy] { tabs.push(lake.open(camper, "/gear")) }
    screens = tabs.map(tab => tab.texts(css(".pledge small")).join(" "))

    answerer = if is_offer { lake.bo } else { lake.cy }
    is_open = answerer.post_call(Server.keeping.accept(lake.trip, lake.seen(stove))).status() == 200
    for words in screens {
      expect ["unless", "asks you", "offers to"].any(it => words.contains(it)) == is_open
      expect words.contains("agree on a time") == is_open
      expect words.contains("too late to accept") != is_open
      expect words.contains("Goes home with Bo") != is_open
    }
  })
}

test "once the trip is over, a move is told that before any other reason" with scenarios {
  play(() => {
    (early, stove) = with_stove()
    tent = early.pledge(early.bo, early.add_need("Tent"))
    (gone, all_gone) = (early.seen(tent), early.asking_all([tent], early.cy))
    early.bo.send(Server.pledges.withdraw(early.trip, gone))
    early.ask(early.bo, stove, early.cy)
    lake = early.on_july(10, 0h)
    for call in [
      Server.keeping.ask(lake.trip, gone, "nobody"),
      Server.keeping.offer(lake.trip, gone),
      Server.keeping.accept(lake.trip, gone),
      Server.keeping.call_off(lake.trip, lake.seen(stove), 0),
      Server.keeping.call_off(lake.trip, lake.seen(stove), 1),
      all_gone,
      lake.accepting_all([]),
    ] {
      expect lake.ann.send(call) fails e
        and e.kind is :invalid
        and e.message == "This trip is over."
    }

    // Whether a call-off is too late depends on its item.
    expect lake.bo.send(Server.keeping.call_off(lake.trip, gone, 0)) fails e
      and e.message == "That item is no longer pledged."
  })
}
