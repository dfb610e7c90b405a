import ./need { Rate }
import ./plan { sample_camper, sample_plan, sample_tent }

fn statuses(plan: Plan) -> Text {
  Chart(plan).rows[0].cells.map(it => it.status().name).join(" ")
}

test "a tent counts from its owner's first night, even if its keeper came earlier" {
  (ann, bo, cy) = (sample_camper("Ann", 1, 6), sample_camper("Bo", 2, 3), sample_camper("Cy", 1, 5))
  plan = sample_plan(:whole_camp, [ann, bo, cy], [sample_tent(bo, :agreed(cy))])
  expect statuses(plan) == "short covered covered covered gone_home nobody_there"
  expect Chart(plan).short_nights() == 2
}

test "a tent goes home with its owner unless a keeper is agreed" {
  (bo, cy) = (sample_camper("Bo", 1, 5), sample_camper("Cy", 5, 7))
  tent = sample_tent(bo, each(:unplanned, :asked(cy), :offered(cy), :declined(cy), :lapsed))
  expect statuses(sample_plan(:whole_camp, [bo, cy], [tent]))
    == "covered covered covered covered gone_home gone_home"
}

type Small = Int where 1 <= it <= 6

data DrawnCamper { arrives: Small, nights: Small, party: Small }
data DrawnTent { owner: u8, keeper: u8, is_agreed: Bool }

test "the chart matches a camp that's acted out day by day" (
  rate: Rate,
  drawn_campers: List<DrawnCamper>,
  drawn_tents: List<DrawnTent>,
) {
  var campers: List<Camper> = [sample_camper("Ann", 2, 4)]
  for i, it in drawn_campers {
    campers.push(sample_camper("{i}", it.arrives, it.arrives + it.nights, it.party))
  }

  tents = drawn_tents.map(it => {
    keeper = campers[Int(it.keeper) % campers.size]
    sample_tent(
      campers[Int(it.owner) % campers.size],
      if it.is_agreed { :agreed(keeper) } else { :asked(keeper) },
    )
  })

  cells = Chart(sample_plan(rate, campers, tents)).rows[0].cells
  expect cells.map(cell => (Int(cell.needed), Int(cell.present))) == acted_out(rate, campers, tents)
}

// Each day, people arrive with their tents. Those who are leaving then hand theirs to any agreed
// keeper whom they can find, and drive off with the rest. Returns how many tents are needed on each
// night, and how many are there.
fn acted_out(rate: Rate, campers: [Camper], tents: [Gear]) -> List<(Int, Int)> {
  var held = Map<Text, Int>(), people = 0, nights = List<(Int, Int)>()
  for day in 1..=6 {
    for arrival in campers.filter(it => it.stay.arrives.day == day) {
      held[arrival.id] = tents.count(tent => tent.owner == arrival)
      people += arrival.party
    }

    for tent in tents.filter(it => it.owner.stay.leaves.day == day) {
      if tent.handover is :agreed(keeper) and held.has(keeper.id) {
        held.get_or_insert(keeper.id, 0) += 1
      }
    }

    for leaver in campers.filter(it => it.stay.leaves.day == day) {
      _ = held.swap_remove(leaver.id)
      people -= leaver.party
    }

    nights.push((tents_to_pitch(rate, people), held.values().sum()))
  }

  nights
}

fn tents_to_pitch(rate: Rate, people: Int) -> Int {
  var outside = people, pitched = 0
  while outside > 0 {
    outside -= if rate is :one_per(sharers) { sharers } else { people }
    pitched += 1
  }

  pitched
}
