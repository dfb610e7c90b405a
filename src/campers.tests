import test_tabs { css }
import server/scenarios
import ../share/stay { days }
import ./group { lake_group }
import ./main { play }

test "a camper changes their dates, but not past the trip's or from an old screen" with scenarios {
  play(() => {
    lake = lake_group()
    lake.change_stay(lake.bo, days(3, 6))
    expect lake.change_stay(lake.bo, days(3, 7)) fails e
      and e.message == "Choose dates from July 2 to July 6."

    late =
      Edit.of(Attendance { stay: days(2, 4), party: 1 }, Attendance { stay: days(2, 4), party: 2 })
    expect lake.bo.send(Server.campers.set_dates(lake.trip, late)) fails e
      and e.code == "changed_elsewhere"
    expect lake.plan(lake.bo).me.stay == days(3, 6)
  })
}

test "the table has each camper's dates, and follows a change" with scenarios, test_tabs {
  play(() => {
    lake = lake_group()
    tab = lake.open(lake.cy, "/campers")
    tab.click("Change my dates")
    tab.type("I leave", "2027-07-06")
    tab.click("Save")
    expect tab.texts(css("td:nth-child(2)")) == ["Fri Jul 2", "Fri Jul 2", "Sat Jul 3"]
    expect tab.texts(css("td:nth-child(3)")) == ["Sun Jul 4", "Tue Jul 6", "Tue Jul 6"]
    expect tab.texts(css("td:nth-child(4)")) == ["2", "4", "3"]
    expect tab.texts(css("td:nth-child(5)")) == ["1", "1", "3"]
  })
}
