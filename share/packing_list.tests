import ./plan { sample_camper, sample_tent }

test "a tent stays on its owner's list to take home until a keeper is agreed" {
  (bo, cy) = (sample_camper("Bo", 1, 3), sample_camper("Cy", 2, 5))
  tent = sample_tent(bo, each(:unplanned, :asked(cy), :offered(cy), :declined(cy), :lapsed))
  pledges = [Pledge { gear: tent, title: "Tent" }]
  expect PackingList(pledges, "Bo")
    == PackingList { bring: pledges, leave_behind: [], take_home: pledges }
  expect PackingList(pledges, "Cy") == PackingList { bring: [], leave_behind: [], take_home: [] }
}
