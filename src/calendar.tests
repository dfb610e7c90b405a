import calls { Edit }
import test_tabs { css }
import server/scenarios { wait }
import ../share/stay { days, july }
import ./group { Group, lake_trip, with_stove }
import ./main { play, refusal }
import ./needs
import ./pledges
import ./trips

test "a day has passed only once it's over in every time zone" {
  noon_next_day = july(5).start_of_day() + 12h
  expect not has_passed(july(4), noon_next_day - 1s)
  expect has_passed(july(4), noon_next_day)
}

test "a day has begun once it has in any time zone" {
  ten_the_day_before = july(3).start_of_day() + 10h
  expect not has_begun(july(4), ten_the_day_before - 1ms)
  expect has_begun(july(4), ten_the_day_before)
}

fn in_march(arrives: Int, leaves: Int) -> Stay {
  Stay { arrives: Date { ..july(arrives), month: 3 }, leaves: Date { ..july(leaves), month: 3 } }
}

// A scene starts on the morning of March 1. Bo then leaves on the next day, and the rest on the
// third.
fn move_to_today(lake: Group) {
  moving = Edit.of(lake_trip(days(2, 6)), lake_trip(in_march(1, 3)))
  _ = lake.ann.send(Server.trips.update(lake.trip, moving))
  lake.change_stay(lake.bo, in_march(1, 2))
  for camper in [lake.ann, lake.cy] { lake.change_stay(camper, in_march(1, 3)) }
}

test "once a giver has left, nobody can take over from them, though a request can be called off"
    with scenarios, test_tabs {
  play(() => {
    (lake, stove) = with_stove()
    move_to_today(lake)
    wait(36h)
    lake.ask(lake.bo, stove, lake.cy)
    wait(16h)

    too_late = "It's too late for that, since Bo has already left the camp."
    expect lake.accept(lake.cy, stove) fails e and e.message == too_late
    expect not lake.open(lake.cy, "/mine").is_visible("Accept: Bo's Stove")
    lake.call_off(lake.cy, stove)
    expect lake.offer(lake.ann, stove) fails e and e.message == too_late

    expect lake.pledge(lake.bo, lake.add_need("Axe")) fails e
      and e.message == "By your dates, you've already left the camp."
    expect not lake.open(lake.bo, "/gear").is_visible("Pledge Axe")
    expect lake.open(lake.cy, "/gear").is_visible("Pledge Axe")
  })
}

test "a trip that's over can be read and ticked off, but not joined or planned"
    with scenarios, test_tabs {
  play(() => {
    (lake, stove) = with_stove()
    move_to_today(lake)
    wait(76h)

    over = "This trip is over."
    expect lake.add_camper(lake.di, in_march(1, 3)) fails e and e.message == over
    expect lake.change_stay(lake.bo, in_march(1, 3)) fails e and e.message == over
    expect lake.add_need("Axe") fails e and e.message == over
    need = lake.plan(lake.ann).needs[0]
    editing = Server.needs.update(lake.trip, need.id, Edit.of(need.details, need.details))
    expect refusal(lake.ann, editing) == over
    expect refusal(lake.ann, Server.needs.add_basics(lake.trip)) == over
    expect lake.offer(lake.cy, stove) fails e and e.message == over
    expect refusal(lake.bo, Server.pledges.withdraw(lake.trip, lake.seen(stove))) == over

    tab = lake.open(lake.bo, "/mine")
    expect not tab.is_visible(css(".pledge button")) and not tab.is_visible("Change my dates")
    tab.click("Loaded: Stove")
    expect lake.plan(lake.bo).pledges[0].is_loaded
    tab.visit("/")
    expect tab.texts(css(".past .trip-card h2")) == ["Lake week"]
  })
}
