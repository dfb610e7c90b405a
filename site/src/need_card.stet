// One need on the gear screen.
import calls
import icons { Icon }
import widgets/dialog
import widgets/menus
import ../../share/coverage { Coverage }
import ../../share/need { Need }
import ../../share/plan { Plan }
import ../../share/undoing
import ../../src/needs { Removal }
import ./need_forms { EditNeedDialog }
import ./pledge_form { PledgeDialog }
import ./pledge_row { PledgeRow }
import ./trip_facts { CoverageBadge }
import ./warnings

pub view NeedCard(plan: Plan, need: Need, coverage: Coverage) {
  live pledges = plan.pledges_for(need)
  var is_pledging = false

  <article class="card need">
    <div class="about">
      <h3>{need.details.name}</h3>
      <p class="muted">{need.details.rate.in_words()}</p>
      if not need.details.note.is_blank() { <p class="muted note">{need.details.note}</p> }
      <CoverageBadge coverage={coverage}/>
    </div>
    <ul class="pledges">
      for pledge in @pledges key pledge.gear.id { <PledgeRow plan={plan} pledge={pledge}/> }
      if @pledges.is_empty() { <li class="muted">"Nobody has pledged one yet."</li> }
    </ul>
    <div class="row buttons">
      if plan.may_pledge {
        <button aria-label="Pledge {need.details.name}" on.click={@is_pledging = true}>
          <Icon name={icons.hand}/>"Pledge"
        </button>
      }
      if plan.may_remove(need) { <NeedMenu plan={plan} need={need}/> }
    </div>
  </article>
  if @is_pledging {
    <PledgeDialog plan={plan} need={need} on.close={@is_pledging = false}/>
  }
}

view NeedMenu(plan: Plan, need: Need) {
  live pledges = plan.pledges_for(need)
  live item_ids = @pledges.map(pledge => pledge.gear.id)
  live held = undoing.custody_of(@pledges.map(pledge => pledge.gear))
  live decision = calls.deciding_on(Removal { need, item_ids: @item_ids, held: @held })
  var is_editing = false

  fn remove() {
    if await dialog.confirm(
      "Remove “{need.details.name}”?",
      detail: warnings.for_removing_need(@pledges),
      accept: "Remove it",
      is_destructive: true,
    ) {
      await Server.needs.remove(plan.trip_id, @decision.seen)
    }
  }

  <menus.Menu aria-label="Change {need.details.name}" class="ghost icon">
    view label() { <Icon name={icons.ellipsis}/> }
    if plan.may_edit_needs() {
      <menus.MenuItem on.click={@is_editing = true}>"Edit"</menus.MenuItem>
    }
    <menus.MenuItem on.click={await remove()}>"Remove"</menus.MenuItem>
  </menus.Menu>
  if @is_editing {
    <EditNeedDialog trip_id={plan.trip_id} need={need} on.close={@is_editing = false}/>
  }
}
