// What's behind one square of the chart, and the ways to mend it.
import widgets/dialog
import ../../share/chart { Chart }
import ../../share/plan { Plan }
import ./chart_table { Spot }
import ./dates
import ./pledge_form { PledgeDialog }
import ./pledge_row { PledgeRow }
import ./wording

pub view CellDialog(plan: Plan, chart: Chart, spot: Spot, on.close) {
  var is_pledging = false

  // The organizer may remove the need, or move the trip, while this is open.
  task close_once_off_chart {
    run while not chart.rows.any(it => it.need.id == spot.need_id)
      or not chart.nights.any(it => it.date == spot.night)

    on.close()
  }

  row = chart.rows.first_where(it => it.need.id == spot.need_id) else return
  cell = row.cells.first_where(it => it.night == spot.night) else return
  night = chart.nights.first_where(it => it.date == spot.night) else return
  title = "{row.need.details.name} on {dates.day(spot.night)}"
  pledges = plan.pledges_for(row.need)

  <dialog.Dialog class="roomy" aria-label={title} on.close={on.close()}>
    <div class="stack">
      <h2 tabindex="-1" autofocus>{title}</h2>
      <dl class="stats">
        <div><dt>"People"</dt><dd>"{night.people}"</dd></div>
        <div><dt>"Needed"</dt><dd>"{cell.needed}"</dd></div>
        <div><dt>"At camp"</dt><dd>"{cell.present}"</dd></div>
        <div><dt>"Short"</dt><dd class.danger={cell.shortfall() > 0}>"{cell.shortfall()}"</dd></div>
      </dl>
      <ul class="pledges">
        for pledge in pledges key pledge.gear.id {
          <PledgeRow plan={plan} pledge={pledge}>
            <span
              class="badge"
              class.success={pledge.gear.holder_on(spot.night) is not none}
              class.danger={pledge.gear.has_gone_home_by(spot.night)}
            >
              {wording.whereabouts(pledge.gear, spot.night)}
            </span>
          </PledgeRow>
        }
        if pledges.is_empty() { <li class="muted">"Nobody has pledged one yet."</li> }
      </ul>
      <footer class="row">
        if plan.may_pledge and plan.me.stay.has_night(spot.night) {
          <button class.primary={cell.shortfall() > 0} on.click={@is_pledging = true}>
            "Pledge one"
          </button>
        }
        <button on.click={on.close()}>"Close"</button>
      </footer>
    </div>
  </dialog.Dialog>
  if @is_pledging {
    <PledgeDialog plan={plan} need={row.need} on.close={@is_pledging = false}/>
  }
}
