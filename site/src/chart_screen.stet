// A trip's first screen shows what's short on each night.
import icons { Icon }
import ../../share/chart { Chart }
import ../../share/coverage { Coverage }
import ../../share/plan { Plan }
import ../../src/plans
import ./cell_dialog { CellDialog }
import ./chart_table { ChartTable, Spot }
import ./dates
import ./trip_layout { TripLayout }
import ./wording

view ChartScreen(trip_id: Text) at "/trips/{trip_id}" in TripLayout {
  live plan = await Server.plans.one(trip_id)
  live chart = Chart(@plan)
  var opened: Spot? = none

  <title>{@plan.details.name}</title>
  if not @plan.details.notes.is_blank() { <p class="notes muted">{@plan.details.notes}</p> }
  if @plan.needs.is_empty() {
    <FirstSteps plan={@plan}/>
  } else {
    <header>
      <hgroup>
        <h2>{headline(@plan, @chart)}</h2>
        <p>"Choose any square to see who has what on that night."</p>
      </hgroup>
    </header>
    <Departures plan={@plan} chart={@chart} on.open={@opened = value}/>
    <ChartTable chart={@chart} campers={@plan.campers} on.open={@opened = value}/>
  }
  if @opened is some(spot) {
    <CellDialog plan={@plan} chart={@chart} spot={spot} on.close={@opened = none}/>
  }
}

fn headline(plan: Plan, chart: Chart) -> Text {
  match Coverage(plan, chart.short_nights()) {
    :covered => "Every night is covered"
    :short(nights) if nights == chart.nights.size => "Something is short every night"
    :short(nights) => "Something is short on {nights} of {dates.nights(chart.nights.size)}"
    :awaiting_dates(count) => "Waiting for new dates from {count.with_noun("camper", "campers")}"
  }
}

// Any more would push the chart off the screen.
const max_departures = 3

view Departures(plan: Plan, chart: Chart, on.open: Spot) {
  live departures = chart.departures()

  <div class="departures">
    for (need, cell) in @departures[..min(@departures.size, max_departures)] key need.id {
      <button
        class="plain departure"
        on.click={on.open(Spot { need_id: need.id, night: cell.night })}
      >
        <Icon name={icons.car}/>
        <span>
          <strong>{wording.shortage(need, cell)}</strong>
          <small>{wording.who_took(plan.pledges_for(need), cell.night)}</small>
        </span>
        <Icon name={icons.chevron_right}/>
      </button>
    }
    if @departures.size > max_departures {
      <small class="muted">"The chart has {@departures.size - max_departures} more, in red."</small>
    }
  </div>
}

view FirstSteps(plan: Plan) {
  <div class="empty">
    <Icon name={icons.moon_star}/>
    <h2>"There's no gear to chart yet"</h2>
    if plan.may_edit_needs() {
      <p>"List what the camp needs, and then invite the others."</p>
      <div class="row">
        <a class="button primary" href="/trips/{plan.trip_id}/gear">"List what's needed"</a>
        <a class="button" href="/trips/{plan.trip_id}/campers">"Invite the others"</a>
      </div>
    } else {
      <p>"The organizer hasn't listed what the camp needs."</p>
    }
  </div>
}
