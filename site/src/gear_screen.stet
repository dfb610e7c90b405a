// What the camp needs, and who has pledged what.
import icons { Icon }
import ../../share/chart { Chart }
import ../../share/coverage { Coverage }
import ../../share/plan { Plan }
import ../../src/needs
import ../../src/plans
import ./need_card { NeedCard }
import ./need_forms { NewNeedDialog }
import ./trip_layout { TripLayout }

view GearScreen(trip_id: Text) at "/trips/{trip_id}/gear" in TripLayout {
  live plan = await Server.plans.one(trip_id)
  var is_adding = false

  <title>"Gear · {@plan.details.name}"</title>
  <header>
    <h2>"What we need"</h2>
    if @plan.may_edit_needs() {
      <button class="primary" on.click={@is_adding = true}>
        <Icon name={icons.plus}/>"Add a need"
      </button>
    }
  </header>
  if @plan.needs.is_empty() { <NoNeeds plan={@plan}/> }
  <div class="stack">
    for row in Chart(@plan).rows key row.need.id {
      <NeedCard plan={@plan} need={row.need} coverage={Coverage(@plan, row.short_nights())}/>
    }
  </div>
  if @is_adding {
    <NewNeedDialog trip_id={trip_id} on.close={@is_adding = false}/>
  }
}

view NoNeeds(plan: Plan) {
  <div class="empty">
    <Icon name={icons.cooking_pot}/>
    <h3>"Nothing is on the list yet"</h3>
    if plan.may_edit_needs() {
      <p>"Begin with a stove, tents and five other basics, and change them to suit."</p>
      <button on.click={await Server.needs.add_basics(plan.trip_id)}>"Add the basics"</button>
    } else {
      <p>"Once the organizer has listed what's needed, you can pledge gear here."</p>
    }
  </div>
}
