// One need on the gear screen.
import icons { Icon }
import widgets/menus
import ../../share/need { Need }
import ../../share/plan { Plan }
import ./need_forms { EditNeedDialog }

pub view NeedCard(plan: Plan, need: Need) {
  <article class="card need">
    <div class="about">
      <h3>{need.details.name}</h3>
      <p class="muted">{need.details.rate.in_words()}</p>
      if not need.details.note.is_blank() { <p class="muted note">{need.details.note}</p> }
    </div>
    <div class="row buttons">
      if plan.may_edit_needs() { <NeedMenu plan={plan} need={need}/> }
    </div>
  </article>
}

view NeedMenu(plan: Plan, need: Need) {
  var is_editing = false

  <menus.Menu aria-label="Change {need.details.name}" class="ghost icon">
    view label() { <Icon name={icons.ellipsis}/> }
    <menus.MenuItem on.click={@is_editing = true}>"Edit"</menus.MenuItem>
  </menus.Menu>
  if @is_editing {
    <EditNeedDialog trip_id={plan.trip_id} need={need} on.close={@is_editing = false}/>
  }
}
