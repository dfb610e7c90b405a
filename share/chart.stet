// Works out what's short on each night.
import time { Date }
import ./camper { Camper }
import ./gear { Gear }
import ./need { Need }
import ./plan { Plan }

// One need on one night. `gone_home` counts the items that were at the camp, and no longer are.
pub data Cell { night: Date, needed: Size, present: Size, gone_home: Size }

pub data Row { need: Need, cells: List<Cell> }
pub data Night { date: Date, people: Size }
pub data Chart { nights: List<Night>, rows: List<Row> }

pub fn Chart.new(plan: Plan) -> Chart {
  nights = plan.details.dates.nights().map(date => Night(date, plan.campers))
  Chart { nights, rows: plan.needs.map(need => Row(need, plan, nights)) }
}

fn Night.new(date: Date, campers: [Camper]) -> Night {
  claim result.people
    == campers.sum(it => if it.stay.arrives <= date < it.stay.leaves { it.party } else { 0 })

  Night { date, people: campers.filter(it => it.stay.has_night(date)).sum(it => it.party) }
}

fn Row.new(need: Need, plan: Plan, nights: [Night]) -> Row {
  pledged = plan.pledges_for(need).map(pledge => pledge.gear)
  Row { need, cells: nights.map(night => Cell(need, pledged, night)) }
}

fn Cell.new(need: Need, pledged: [Gear], night: Night) -> Cell {
  // The chart never promises more than the people who are there have with them.
  claim result.present <= pledged.count(it => {
    it.owner.stay.has_night(night.date)
      or (it.handover is :agreed(keeper) and keeper.stay.has_night(night.date))
  })

  Cell {
    night: night.date,
    needed: need.details.rate.needed_for(night.people),
    present: pledged.count(it => it.holder_on(night.date) is not none),
    gone_home: pledged.count(it => it.has_gone_home_by(night.date)),
  }
}

// `gone_home` is a shortage on a night when some of the gear has left, so a keeper could help.
pub type Status = nobody_there | covered | short | gone_home

pub fn Cell.shortfall(self) -> Int { max(0, @needed - @present) }

pub fn Cell.status(self) -> Status {
  if @needed == 0 { return :nobody_there }
  if @shortfall() == 0 { return :covered }
  if @gone_home > 0 { :gone_home } else { :short }
}

pub fn Row.short_nights(self) -> Int { @cells.count(cell => cell.shortfall() > 0) }

// How many nights are short of anything.
pub fn Chart.short_nights(self) -> Int {
  short_cells = @rows.flat_map(row => row.cells.filter(cell => cell.shortfall() > 0))
  Set.of(short_cells.map(cell => cell.night)).size
}

// For each need, the first night that's short after some of it has gone home. The earliest is
// first.
pub fn Chart.departures(self) -> List<(Need, Cell)> {
  @rows
    .filter_map(row => (row.need, try row.cells.first_where(it => it.status() is :gone_home)))
    .sorted_by(((_, cell)) => cell.night)
}
