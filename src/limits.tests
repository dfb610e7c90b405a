import server/scenarios
import ../share/stay { days }
import ./account { joined }
import ./group { lake_group, lake_trip }
import ./main { play, refusal }
import ./trips

test "nobody is on more than 100 trips" with scenarios {
  play(() => {
    (lake, starting) = (lake_group(), Server.trips.start(lake_trip(days(2, 6))))
    for _ in 0..100 { _ = lake.di.send(starting) }
    expect refusal(lake.di, starting).contains("up to 100 trips")
    expect lake.add_camper(lake.di, days(2, 6)) fails e and e.message.contains("up to 100 trips")
  })
}

test "a trip has at most 50 campers" with scenarios {
  play(() => {
    lake = lake_group()
    for number in 4..=50 { lake.add_camper(joined("camper{number}"), days(2, 6)) }
    expect lake.add_camper(lake.di, days(2, 6)) fails e and e.message.contains("is full")
  })
}

test "a trip has at most 100 needs" with scenarios {
  play(() => {
    lake = lake_group()
    for number in 1..=100 { _ = lake.add_need("Thing {number}") }
    expect lake.add_need("Stove") fails e and e.message.contains("is full")
  })
}

test "a camper pledges at most 100 items, which doesn't stop the others" with scenarios {
  play(() => {
    lake = lake_group()
    peg = lake.add_need("Peg")
    for _ in 0..100 { _ = lake.pledge(lake.bo, peg) }
    expect lake.pledge(lake.bo, peg) fails e and e.message.contains("up to 100 items")
    _ = lake.pledge(lake.cy, peg)
  })
}
