import ./need { NeedDetails }
import ./plan { sample_camper, sample_plan, sample_tent }
import ./stay { days, july }

fn statuses(plan: Plan) -> Text {
  Chart(plan).rows[0].cells.map(it => it.status().name).join(" ")
}

test "a tent counts from its owner's first night, even if its keeper came earlier" {
  (ann, bo, cy) = (sample_camper("Ann", 1, 6), sample_camper("Bo", 2, 3), sample_camper("Cy", 1, 5))
  plan = sample_plan(:whole_camp, [ann, bo, cy], [sample_tent(bo, keepers: [cy])])
  expect statuses(plan) == "short covered covered covered gone_home nobody_there"
  expect Chart(plan).short_nights() == 2
}

test "a tent goes home with its owner unless a keeper is agreed" {
  (bo, cy) = (sample_camper("Bo", 1, 5), sample_camper("Cy", 5, 7))
  tent = sample_tent(bo, each(:unplanned, :asked(cy), :offered(cy), :declined(cy), :lapsed))
  expect statuses(sample_plan(:whole_camp, [bo, cy], [tent]))
    == "covered covered covered covered gone_home gone_home"
}

test "a tent passes down its line, as far as the dates fit" {
  (bo, cy, di) = (sample_camper("Bo", 1, 3), sample_camper("Cy", 2, 4), sample_camper("Di", 4, 6))
  tent = sample_tent(bo, keepers: [cy, di])
  expect [1, 2, 3, 4, 5, 6].map(day => tent.holder_on(july(day))?.name else "-").join(" ")
    == "Bo Bo Cy Di Di -"

  // Di never meets Bo, so Ann never gets it from Di.
  ann = sample_camper("Ann", 1, 7)
  expect statuses(sample_plan(:whole_camp, [ann], [sample_tent(bo, keepers: [di, ann])]))
    == "covered covered gone_home gone_home gone_home gone_home"
}

test "a chart with no needs or no campers is never short" {
  ann = sample_camper("Ann", 1, 7)
  chart = Chart(each(sample_plan(:whole_camp, [], []), Plan {
    ..sample_plan(:whole_camp, [ann], []),
    needs: [],
  }))

  expect chart.nights.size == 6 and chart.short_nights() == 0 and chart.departures().is_empty()
}

type Small = Int where 1 <= it <= 6
type Kind = tent | stove | lantern
type Stage = asked | offered | declined | lapsed | unplanned

data DrawnCamper { arrives: Small, nights: Small, party: Small }

// `is_in_order` sorts its keepers by leaving day, so that long lines often fit.
data DrawnItem {
  kind: Kind,
  owner: u8,
  keepers: List<u8>,
  is_in_order: Bool,
  partner: u8,
  stage: Stage,
}

// The trip may have been moved, so people can arrive before its first night or stay past its last.
data DrawnCamp {
  first_night: Small,
  rates: (Rate, Rate, Rate),
  campers: List<DrawnCamper>,
  items: List<DrawnItem>,
}

test "the chart matches a camp that's acted out day by day" (camp: DrawnCamp) {
  plan = camp.plan()
  (chart, seen) = (Chart(plan), acted_out(plan))
  expect chart.nights == seen.nights and chart.rows.map(row => row.need) == plan.needs
  for row in chart.rows {
    squares = seen.squares.filter(it => it.need == row.need)
    expect row.cells.map(cell => Square {
      need: row.need,
      cell,
      status: cell.status(),
      missing: cell.shortfall(),
    }) == squares

    expect row.short_nights() == squares.count(it => it.missing > 0)
  }

  expect chart.short_nights() == seen.short_nights
  expect chart.departures() == seen.departures
}

fn DrawnCamp.plan(self) -> Plan {
  var campers: List<Camper> = [sample_camper("Ann", 2, 4)]
  for i, it in @campers {
    campers.push(sample_camper("{i}", it.arrives, it.arrives + it.nights, it.party))
  }

  var plan = sample_plan(:whole_camp, campers, @items.map(it => it.gear(campers)))
  plan.details.dates = days(@first_night, @first_night + 6)
  rates = [@rates.0, @rates.1, @rates.2]
  plan.needs = Kind.all.map(kind => Need {
    id: kind.name,
    details: NeedDetails { name: kind.name, rate: rates[Int(kind)] },
  })

  plan
}

fn DrawnItem.gear(self, campers: [Camper]) -> Gear {
  (owner, keeper) = (campers[Int(@owner) % campers.size], campers[Int(@partner) % campers.size])
  var keepers = @keepers.map(it => campers[Int(it) % campers.size])
  if @is_in_order {
    later = keepers.filter(it => it.stay.leaves > owner.stay.leaves)
    keepers = Map.of(later, it => (it.stay.leaves.day, it)).values().sorted_by(it => it.stay.leaves)
  }

  Gear {
    ..sample_tent(owner),
    need_id: @kind.name,
    keepers,
    next_handover: match @stage {
      :asked => :asked(keeper)
      :offered => :offered(keeper)
      :declined => :declined(keeper)
      :lapsed => :lapsed
      :unplanned => :unplanned
    },
  }
}

data Square { need: Need, cell: Cell, status: Status, missing: Int }

// What someone notes down who walks round the camp each evening.
data Diary {
  nights: List<Night> = [],
  squares: List<Square> = [],
  short_nights: Int = 0,
  departures: List<(Need, Cell)> = [],
}

type Place = at_home | held_by(Camper) | driven_off
data Item { gear: Gear, place: Place = :at_home, handovers_done: Int = 0 }

// Each day, people arrive with their gear. Those who are leaving then hand what they have to its
// next keeper, if they can find them and they're staying on, and drive off with the rest.
fn acted_out(plan: Plan) -> Diary {
  var here = List<Camper>(), diary = Diary {}
  var items = plan.pledges.map(it => Item { gear: it.gear })
  for day in 1..plan.details.dates.leaves.day {
    here.extend(plan.campers.filter(it => it.stay.arrives.day == day))
    for edit item in items {
      Gear { owner, keepers, .. } = copy item.gear
      if owner.stay.arrives.day == day { item.place = :held_by(owner) }
      if item.place is :held_by(holder) and holder.stay.leaves.day == day {
        if keepers.get(item.handovers_done) is some(keeper)
            and here.has(keeper)
            and keeper.stay.leaves.day != day {
          item.place = :held_by(keeper)
          item.handovers_done += 1
        } else {
          item.place = :driven_off
        }
      }
    }

    here.retain(it => it.stay.leaves.day != day)
    if day >= plan.details.dates.arrives.day {
      diary.add(Night { date: july(day), people: here.sum(it => it.party) }, plan.needs, items)
    }
  }

  diary
}

fn Diary.add(edit self, night: Night, needs: [Need], items: [Item]) {
  squares = needs.map(
    need => look_round(
      night,
      need,
      items.filter(it => it.gear.need_id == need.id).map(it => it.place),
    )
  )
  for it in squares {
    if it.status is :gone_home and not @departures.any(earlier => earlier.0 == it.need) {
      @departures.push((it.need, it.cell))
    }
  }

  if squares.any(it => it.missing > 0) { @short_nights += 1 }
  @nights.push(night)
  @squares.extend(squares)
}

fn look_round(night: Night, need: Need, places: [Place]) -> Square {
  cell = Cell {
    night: night.date,
    needed: items_to_set_up(need.details.rate, night.people),
    present: places.count(it => it is :held_by(_)),
    gone_home: places.count(it => it is :driven_off),
  }

  if night.people == 0 {
    return Square { need, cell, status: :nobody_there, missing: 0 }
  }

  missing = cell.needed - cell.present
  if missing <= 0 { return Square { need, cell, status: :covered, missing: 0 } }
  Square { need, cell, status: if places.has(:driven_off) { :gone_home } else { :short }, missing }
}

fn items_to_set_up(rate: Rate, people: Int) -> Int {
  var waiting = people, set_up = 0
  while waiting > 0 {
    waiting -= if rate is :one_per(sharers) { sharers } else { people }
    set_up += 1
  }

  set_up
}
