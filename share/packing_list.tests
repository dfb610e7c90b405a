import ./plan { sample_camper, sample_tent }

test "a tent stays on its owner's list to take home until a keeper is agreed" {
  (bo, cy) = (sample_camper("Bo", 1, 3), sample_camper("Cy", 2, 5))
  tent = sample_tent(bo, each(:unplanned, :asked(cy), :offered(cy), :declined(cy), :lapsed))
  pledges = [Pledge { gear: tent, title: "Tent" }]
  expect PackingList(pledges, "Bo")
    == PackingList { bring: pledges, leave_behind: [], take_home: pledges }
  expect PackingList(pledges, "Cy") == PackingList { bring: [], leave_behind: [], take_home: [] }
}

test "the last in a line takes a tent home, and each earlier one hands it over" {
  keepers = [sample_camper("Cy", 2, 5), sample_camper("Di", 5, 6)]
  tent =
    sample_tent(sample_camper("Bo", 1, 3), :asked(sample_camper("Ann", 1, 7)), keepers: keepers)
  pledges = [Pledge { gear: tent, title: "Tent" }]
  expect PackingList(pledges, "Bo")
    == PackingList { bring: pledges, leave_behind: pledges, take_home: [] }
  expect PackingList(pledges, "Cy")
    == PackingList { bring: [], leave_behind: pledges, take_home: [] }
  expect PackingList(pledges, "Di")
    == PackingList { bring: [], leave_behind: [], take_home: pledges }
  expect PackingList(pledges, "Ann") == PackingList { bring: [], leave_behind: [], take_home: [] }
}
