// One pledged item in a list, with what this camper can do about it.
import avatar { Avatar }
import ../../share/plan { Plan, Pledge }
import ./pledge_buttons { PledgeButtons }
import ./wording

// `children` goes after its name.
pub view PledgeRow(plan: Plan, pledge: Pledge, children: view()) {
  live gear = pledge.gear

  <li class="pledge">
    <Avatar name={@gear.owner.name}/>
    <div class="words">
      <p class="row">
        <strong>{pledge.full_title()}</strong>
        if not @gear.label.is_blank() { <span class="muted">{@gear.label}</span> }
        children()
      </p>
      <small class="muted">{wording.summary(pledge)}</small>
      if wording.timing_warning(pledge) is some(warning) {
        <small class="warning">{warning}</small>
      }
    </div>
    <PledgeButtons plan={plan} pledge={pledge}/>
  </li>
}
