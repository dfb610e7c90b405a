// A trip's first screen shows what's short on each night.
import icons { Icon }
import ../../share/chart { Chart }
import ../../share/plan { Plan }
import ../../src/plans
import ./cell_dialog { CellDialog }
import ./chart_table { ChartTable, Spot }
import ./dates
import ./trip_layout { TripLayout }
import ./wording

view ChartScreen(trip_id: Text) at "/trips/{trip_id}" in TripLayout {
  live plan = await Server.plans.one(trip_id)
  live chart = Chart(@plan)
  var opened: Spot? = none

  <title>{@plan.details.name}</title>
  if not @plan.details.notes.is_blank() { <p class="notes muted">{@plan.details.notes}</p> }
  if @plan.needs.is_empty() {
    <FirstSteps plan={@plan}/>
  } else {
    <header>
      <hgroup>
        <h2>{headline(@chart)}</h2>
        <p>"Choose any square to see who has what on that night."</p>
      </hgroup>
    </header>
    <Departures plan={@plan} chart={@chart} on.open={@opened = value}/>
  }
  <ChartTable chart={@chart} campers={@plan.campers} on.open={@opened = value}/>
  if @opened is some(spot) {
    <CellDialog plan={@plan} chart={@chart} spot={spot} on.close={@opened = none}/>
  }
}

fn headline(chart: Chart) -> Text {
  if chart.short_nights() == 0 { return "Every night is covered" }
  if chart.short_nights() == chart.nights.size { return "Something is short every night" }
  "Something is short on {chart.short_nights()} of {dates.nights(chart.nights.size)}"
}

// For each need, the first shortage that comes of gear going home.
view Departures(plan: Plan, chart: Chart, on.open: Spot) {
  <div class="departures">
    for row in chart.rows key row.need.id {
      cell = row.cells.first_where(it => it.status() is :gone_home) else continue
      <button
        class="plain departure"
        on.click={on.open(Spot { need_id: row.need.id, night: cell.night })}
      >
        <Icon name={icons.car}/>
        <span>
          <strong>{wording.shortage(row.need, cell)}</strong>
          <small>{wording.who_took(plan.pledges_for(row.need), cell.night)}</small>
        </span>
        <Icon name={icons.chevron_right}/>
      </button>
    }
  </div>
}

view FirstSteps(plan: Plan) {
  <div class="empty">
    <h2>"There's no gear to chart yet"</h2>
    if plan.may_edit_needs() {
      <p>"List what the camp needs, and then invite the others."</p>
      <div class="row">
        <a class="button primary" href="/trips/{plan.trip_id}/gear">"List what's needed"</a>
        <a class="button" href="/trips/{plan.trip_id}/campers">"Invite the others"</a>
      </div>
    } else {
      <p>"The organizer hasn't listed what the camp needs."</p>
    }
  </div>
}
