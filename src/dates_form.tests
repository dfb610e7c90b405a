// What the dates form warns of, and saves that arrive once that's no longer right.
import test_tabs
import server/scenarios { wait }
import ../share/stay { days }
import ./group { Group, asked_of_cy, staggered_group }
import ./keeping
import ./main { play }
import ./packing
import ./screens { enter_date, press_and_reconnect, warnings, who_lists_it }

test "an earlier leaving day isn't saved over handovers that were agreed during a stall"
    with scenarios, test_tabs {
  set_time_limit(2m)
  play(() => {
    (group, stove) = asked_of_cy()
    bo = group.open(group.bo, "/mine")
    bo.set_network(:offline)
    group.accept(group.cy, stove)
    group.hand_over(group.cy, stove, group.di)
    bo.click("Change my dates")
    bo.type("I leave", "2027-07-03")
    expect warnings(bo).is_empty()
    press_and_reconnect(bo, "Save")
    expect group.plan(group.bo).me.stay == days(2, 4) and group.keepers(stove) == "Cy Di"
    expect bo.value("I leave") == "2027-07-03"
    expect warnings(bo) == [
      "Cy will be asked again to keep your Stove. Without a yes by Sat Jul 3, your gear goes home with you.",
      "The later handover of Bo's Stove to Di will be off.",
    ]

    bo.click("Save")
    expect group.handover(stove) == :asked(group.plan(group.cy).me)
    expect who_lists_it(group, ".take-home") == "Bo"
  })
}

test "dates that don't fit aren't saved until the form has named the later keeper"
    with scenarios, test_tabs {
  set_time_limit(2m)
  play(() => {
    (group, stove) = asked_of_cy()
    bo = enter_date(group, group.bo, "I leave", 6)
    bo.set_network(:offline)
    group.accept(group.cy, stove)
    group.hand_over(group.cy, stove, group.di)
    expect warnings(bo) == ["These dates would call off the handover of Bo's Stove."]
    press_and_reconnect(bo, "Save")
    expect group.plan(group.bo).me.stay == days(2, 4) and group.keepers(stove) == "Cy Di"
    expect warnings(bo) == [
      "These dates would call off the handover of Bo's Stove to Cy.",
      "The later handover of Bo's Stove to Di will be off.",
    ]

    bo.click("Save")
    expect group.handover(stove) is :lapsed
  })
}

test "a change that leaves the warning the same doesn't stop a save" with scenarios, test_tabs {
  set_time_limit(2m)
  play(() => {
    (group, stove) = asked_of_cy()
    bo = enter_date(group, group.bo, "I leave", 6)
    bo.set_network(:offline)
    cys_stove = group.pledge(group.cy, group.plan(group.cy).needs[0])
    group.cy.send(Server.packing.set_packed(cys_stove, group.trip, true))
    if each(true, false) { group.accept(group.cy, stove) }
    press_and_reconnect(bo, "Save")
    expect group.plan(group.bo).me.stay == days(2, 6) and group.handover(stove) is :lapsed
  })
}

// Bo is down for July 2 to 8, and Cy, who has agreed to keep his stove, for July 2 to 9.
fn with_long_stays() -> (Group, Text) {
  group = staggered_group()
  group.change_stay(group.bo, days(2, 8))
  group.change_stay(group.cy, days(2, 9))
  stove = group.pledge(group.bo, group.add_need("Stove"))
  group.hand_over(group.bo, stove, group.cy)
  (group, stove)
}

const too_late = "That leaving day has passed. It's too late for Cy to accept, so your Stove will count as gone home with you. If Cy has it, leave your dates as they are."

test "a leaving day that has passed isn't said to bring a new request" with scenarios, test_tabs {
  set_time_limit(2m)
  play(() => {
    (early, stove) = with_long_stays()
    group = early.on_july(6, 13h)
    bo = enter_date(group, group.bo, "I leave", 6)
    expect warnings(bo) == [
      "Cy will be asked again to keep your Stove. Without a yes by Tue Jul 6, your gear goes home with you.",
    ]
    bo.type("I leave", "2027-07-04")
    expect warnings(bo) == [too_late]
    if each(true, false) {
      bo.click("Cancel")
      expect who_lists_it(group, ".take-home") == "Cy"
    } else {
      bo.click("Save")
      expect who_lists_it(group, ".take-home") == "Bo"
      expect group.accept(group.cy, stove) fails e
        and e.message == "It's too late for that, since Bo has already left the camp."
    }
  })
}

test "dates aren't saved if it has become too late for a yes while they were on their way"
    with scenarios, test_tabs {
  set_time_limit(2m)
  play(() => {
    (early, stove) = with_long_stays()
    group = early.on_july(5, 11h + 59m)
    bo = enter_date(group, group.bo, "I leave", 4)
    wait(45s)
    expect warnings(bo)[0].starts_with("Cy will be asked again")
    bo.set_network(:offline)
    bo.click("Save")
    wait(20s)
    bo.set_network(:ok)
    wait(10s)
    expect group.plan(group.bo).me.stay == days(2, 8) and group.keepers(stove) == "Cy"
    expect warnings(bo) == [too_late]
  })
}

// The giver is the stove's owner, or its first keeper.
test "the form holds out hope of a yes just when one can be given" with scenarios, test_tabs {
  set_time_limit(5m)
  (today, time) = each((5, 11h + 58m), (5, 12h), (6, 12h))
  (leaves, is_owner, is_agreed) = (each(4, 5), each(true, false), each(true, false))
  play(() => {
    early = staggered_group()
    early.change_stay(early.bo, days(2, if is_owner { 8 } else { 3 }))
    early.change_stay(early.cy, days(2, 8))
    early.change_stay(early.di, days(2, 9))
    stove = early.pledge(early.bo, early.add_need("Stove"))
    if not is_owner { early.hand_over(early.bo, stove, early.cy) }
    early.offer(early.di, stove)
    if is_agreed {
      early.accept(if is_owner { early.bo } else { early.cy }, stove)
    }

    group = early.on_july(today, time)
    tab = enter_date(group, if is_owner { group.bo } else { group.cy }, "I leave", leaves)
    words = warnings(tab).join(" ")
    tab.click("Save")
    expect group.seen(stove).value.next_handover is :asked(_)

    reply = group.di.post_call(Server.keeping.accept(group.trip, group.seen(stove)))
    is_open = reply.status() == 200
    expect words.contains("Di will be asked again") == is_open
    expect words.contains("too late for Di to accept") != is_open
  })
}
