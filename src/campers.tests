import server/scenarios
import ../share/stay { days }
import ./group { lake_group }
import ./main { play }

test "a camper changes their dates, but not past the trip's or from an old screen" with scenarios {
  play(() => {
    lake = lake_group()
    lake.change_stay(lake.bo, days(3, 6))
    expect lake.change_stay(lake.bo, days(3, 7)) fails e
      and e.message == "Choose dates from July 2 to July 6."

    late =
      Edit.of(Attendance { stay: days(2, 4), party: 1 }, Attendance { stay: days(2, 4), party: 2 })
    expect lake.bo.send(Server.campers.set_dates(lake.trip, late)) fails e
      and e.code == "changed_elsewhere"
    expect lake.plan(lake.bo).me.stay == days(3, 6)
  })
}
