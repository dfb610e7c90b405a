// Works out what's short on each night.
import time { Date }
import ./camper { Camper }
import ./gear { Gear }
import ./need { Need, Rate }
import ./plan { Plan, Pledge }

// One need on one night. `gone_home` counts the items that were at the camp, and no longer are.
pub data Cell { night: Date, needed: Size, present: Size, gone_home: Size }

pub data Row { need: Need, cells: List<Cell> }
pub data Night { date: Date, people: Size }
pub data Chart { nights: List<Night>, rows: List<Row> }

pub fn Chart.new(plan: Plan) -> Chart {
  // There's a column for each of the trip's nights, in order, with the people who are there.
  claim every date: Date {
    result.nights.any(it => it.date == date)
      == (plan.details.dates.arrives <= date < plan.details.dates.leaves)
  }

  claim every i in 1..result.nights.size { result.nights[i - 1].date < result.nights[i].date }
  claim every night in result.nights { night.people == people_on(night.date, plan.campers) }

  // There's a row for each need, with a square in each column.
  claim result.rows.map(row => row.need) == plan.needs
  claim every row in result.rows {
    row.cells.map(cell => cell.night) == result.nights.map(night => night.date)
  }

  // Each square has just what its night needs, and counts just the gear that's pledged for its row.
  claim every row in result.rows {
    every cell in row.cells {
      is_just_enough(cell.needed, row.need.details.rate, people_on(cell.night, plan.campers))
        and counts_gear_for(cell, row.need, plan.pledges)
    }
  }

  nights = plan.details.dates.nights().map(date => Night(date, plan.campers))
  Chart { nights, rows: plan.needs.map(need => Row(need, plan, nights)) }
}

// These say what the chart has to show. They share no helper with the code that works it out,
// apart from `in_line`, which has its own proof.
spec fn people_on(night: Date, campers: [Camper]) -> Int {
  campers.sum(it => if it.stay.arrives <= night < it.stay.leaves { it.party } else { 0 })
}

spec fn is_just_enough(items: Int, rate: Rate, people: Int) -> Bool {
  match rate {
    :whole_camp => items == if people > 0 { 1 } else { 0 }
    :one_per(sharers) => (items - 1) * sharers < people <= items * sharers
  }
}

spec fn counts_gear_for(cell: Cell, need: Need, pledges: [Pledge]) -> Bool {
  pledged = pledges.filter(it => it.gear.need_id == need.id).map(it => it.gear)
  cell.present == pledged.count(it => is_at_camp(it, cell.night))
    and cell.gone_home == pledged.count(it => has_left_camp(it, cell.night))
}

spec fn is_at_camp(gear: Gear, night: Date) -> Bool {
  gear.owner.stay.arrives <= night and not has_left_camp(gear, night)
}

spec fn has_left_camp(gear: Gear, night: Date) -> Bool {
  every place in 0..=gear.keepers.size {
    if gear.gets_to(place) { gear.in_line(place).stay.leaves <= night }
  }
}

fn Night.new(date: Date, campers: [Camper]) -> Night {
  claim result.people
    == campers.sum(it => if it.stay.arrives <= date < it.stay.leaves { it.party } else { 0 })

  Night { date, people: campers.filter(it => it.stay.has_night(date)).sum(it => it.party) }
}

fn Row.new(need: Need, plan: Plan, nights: [Night]) -> Row {
  claim result.cells.map(cell => cell.night) == nights.map(night => night.date)
  claim every cell in result.cells { counts_gear_for(cell, need, plan.pledges) }

  pledged = plan.pledges_for(need).map(pledge => pledge.gear)
  Row { need, cells: nights.map(night => Cell(need, pledged, night)) }
}

fn Cell.new(need: Need, pledged: [Gear], night: Night) -> Cell {
  claim result.present == pledged.count(it => is_at_camp(it, night.date))
  claim result.gone_home == pledged.count(it => has_left_camp(it, night.date))

  // The chart never promises more than the people who are there have with them.
  claim result.present <= pledged.count(it => {
    it.owner.stay.has_night(night.date)
      or it.keepers.any(keeper => keeper.stay.has_night(night.date))
  })

  proof count_same(
    pledged,
    it => it.holder_on(night.date) is not none,
    it => is_at_camp(it, night.date),
  )
  proof count_same(
    pledged,
    it => it.has_gone_home_by(night.date),
    it => has_left_camp(it, night.date),
  )
  Cell {
    night: night.date,
    needed: need.details.rate.needed_for(night.people),
    present: pledged.count(it => it.holder_on(night.date) is not none),
    gone_home: pledged.count(it => it.has_gone_home_by(night.date)),
  }
}

// `gone_home` is a shortage on a night when some of the gear has left, so a keeper could help.
pub type Status = nobody_there | covered | short | gone_home

pub fn Cell.shortfall(self) -> Int {
  claim if @present < @needed { @present + result == @needed } else { result == 0 }

  max(0, @needed - @present)
}

pub fn Cell.status(self) -> Status {
  claim (result is :nobody_there) == (@needed == 0)
  claim (result is :covered) == (0 < @needed <= @present)
  claim (result is :gone_home) == (@present < @needed and @gone_home > 0)

  if @needed == 0 { return :nobody_there }
  if @shortfall() == 0 { return :covered }
  if @gone_home > 0 { :gone_home } else { :short }
}

pub fn Row.short_nights(self) -> Int {
  claim result == @cells.count(cell => cell.present < cell.needed)

  @cells.count(cell => cell.shortfall() > 0)
}

// How many nights are short of anything.
pub fn Chart.short_nights(self) -> Int {
  // A night counts once, however many of its squares are short.
  claim any short: Set<Date> { result == short.size and @is_short_on_just(short) }

  // Nobody is told that every night is covered while any square is short.
  claim (result == 0) == every row in @rows {
    every cell in row.cells { cell.present >= cell.needed }
  }

  short_cells = @rows.flat_map(row => row.cells.filter(cell => cell.shortfall() > 0))
  nights = Set.of(short_cells.map(cell => cell.night))
  prove @is_short_on_just(nights)
  nights.size
}

spec fn Chart.is_short_on_just(self, nights: Set<Date>) -> Bool {
  every night: Date {
    nights.has(night) == any row in @rows {
      any cell in row.cells { cell.night == night and cell.present < cell.needed }
    }
  }
}

// For each need, the first night that's short after some of it has gone home. The earliest is
// first.
pub fn Chart.departures(self) -> List<(Need, Cell)> {
  claim is_permutation(
    result,
    @rows.filter_map(
      row => (
        row.need,
        try row.cells.first_where(it => it.present < it.needed and it.gone_home > 0),
      )
    ),
  )
  claim every i in 1..result.size { result[i - 1].1.night <= result[i].1.night }

  @rows
    .filter_map(row => (row.need, try row.cells.first_where(it => it.status() is :gone_home)))
    .sorted_by(((_, cell)) => cell.night)
}
