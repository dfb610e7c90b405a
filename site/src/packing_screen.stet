// A camper's own lists: what's waiting for their answer, what to bring, and what to take home.
import calls
import icons { Icon }
import ../../share/packing_list { PackingList }
import ../../share/plan { Plan, Pledge }
import ../../share/terms { Terms }
import ../../src/keeping
import ../../src/packing
import ../../src/plans
import ./dates
import ./keeper_form { EverythingDialog }
import ./pledge_buttons { PledgeButtons }
import ./pledge_row { PledgeRow }
import ./stay_form { ChangeDatesButton }
import ./trip_layout { TripLayout }
import ./wording

view PackingScreen(trip_id: Text) at "/trips/{trip_id}/mine" in TripLayout {
  live plan = await Server.plans.one(trip_id)
  live list = PackingList(@plan.pledges, @plan.me.id)

  <title>"My list · {@plan.details.name}"</title>
  <header>
    <h2>"{@plan.me.name}'s list"</h2>
    <div class="row screen-only">
      <ChangeDatesButton plan={@plan}/>
      <button class="ghost" on.click={Window.print()}><Icon name={icons.printer}/>"Print"</button>
    </div>
  </header>
  if not @plan.questions().is_empty() { <Questions plan={@plan}/> }
  <div class="columns">
    <BringList plan={@plan} pledges={@list.bring}/>
    <LeavingList plan={@plan} list={@list}/>
  </div>
}

view Questions(plan: Plan) {
  live questions = plan.questions()
  live decision = calls.deciding_on(@questions.map(it => Terms(it.gear)))

  <div class="card stack questions screen-only">
    <h3>"Waiting for your answer"</h3>
    <ul class="pledges">
      for pledge in @questions key pledge.gear.id {
        <PledgeRow plan={plan} pledge={pledge}/>
      }
    </ul>
    if @questions.size >= 2 {
      <button
        class="primary for-all"
        on.click={await Server.keeping.accept_all(plan.trip_id, @decision.seen)}
      >
        "Accept all"
      </button>
    }
  </div>
}

view BringList(plan: Plan, pledges: [Pledge]) {
  <div class="card stack bring">
    <h3><Icon name={icons.backpack}/>"Bring on {dates.day(plan.me.stay.arrives)}"</h3>
    <ul class="pledges">
      for pledge in pledges key pledge.gear.id {
        id = pledge.gear.id
        <li class="pledge">
          <Tick
            title={pledge.title}
            plan={plan}
            pledge={pledge}
            detail={wording.arrangement(pledge)}
            aria-label="Packed: {pledge.title}"
            checked={Server.packing.set_packed.pending_for(id)?.is_packed else pledge.is_packed}
            on.change={Server.packing.set_packed(id, plan.trip_id, checked)}
          />
          if not pledge.awaits_my_answer() { <PledgeButtons plan={plan} pledge={pledge}/> }
        </li>
      }
      if pledges.is_empty() {
        <li class="muted">
          "You haven't pledged anything. "
          <a href="/trips/{plan.trip_id}/gear">"See what's needed"</a>
        </li>
      }
    </ul>
  </div>
}

view LeavingList(plan: Plan, list: PackingList) {
  <div class="card stack">
    <h3><Icon name={icons.car}/>"Take home on {dates.day(plan.me.stay.leaves)}"</h3>
    <ul class="pledges take-home">
      for pledge in list.take_home key pledge.gear.id { <TakeHomeRow plan={plan} pledge={pledge}/> }
      if list.take_home.is_empty() { <li class="muted">"You have nothing to take home."</li> }
    </ul>
    <EverythingButton plan={plan} pledges={list.take_home}/>
    if not list.leave_behind.is_empty() {
      <h3 class="second"><Icon name={icons.handshake}/>"Hand over before you go"</h3>
      <ul class="pledges leave-behind">
        for pledge in list.leave_behind key pledge.gear.id {
          <HandOverRow plan={plan} pledge={pledge}/>
        }
      </ul>
    }
  </div>
}

// The form outlasts its button, so that it can still say why it was refused.
view EverythingButton(plan: Plan, pledges: [Pledge]) {
  var is_open = false

  if pledges.size >= 2 and plan.may_find_keeper() {
    <button class="for-all screen-only" on.click={@is_open = true}>"Leave everything with…"</button>
  }
  if @is_open {
    <EverythingDialog plan={plan} pledges={pledges} on.close={@is_open = false}/>
  }
}

view TakeHomeRow(plan: Plan, pledge: Pledge) {
  live id = pledge.gear.id
  live is_own = pledge.gear.owner.id == plan.me.id

  <li class="pledge">
    title = if @is_own { pledge.title } else { pledge.full_title() }
    <Tick
      title={title}
      plan={plan}
      pledge={pledge}
      detail={if @is_own { "" } else { wording.keepers_duty(pledge, pledge.gear.keepers.size) }}
      aria-label="Loaded: {title}"
      checked={Server.packing.set_loaded.pending_for(@id)?.is_loaded else pledge.is_loaded}
      on.change={Server.packing.set_loaded(@id, plan.trip_id, checked)}
    />
    if not @is_own and not pledge.awaits_my_answer() {
      <PledgeButtons plan={plan} pledge={pledge}/>
    }
  </li>
}

// An owner has the details and the buttons on their list to bring.
view HandOverRow(plan: Plan, pledge: Pledge) {
  place = pledge.gear.place_of(plan.me.id) else return
  next = pledge.gear.receiver(place).name

  if place == 0 {
    <li class="pledge"><span><strong>{pledge.title}</strong> " to {next}"</span></li>
  } else {
    <li class="pledge">
      <div class="words">
        <span class="row">
          <span><strong>{pledge.full_title()}</strong> " to {next}"</span>
          <span class="muted">{pledge.gear.label}</span>
        </span>
        <small class="muted">{wording.keepers_duty(pledge, place)}</small>
        <TimingWarning plan={plan} pledge={pledge}/>
      </div>
      <PledgeButtons plan={plan} pledge={pledge}/>
    </li>
  }
}

view TimingWarning(plan: Plan, pledge: Pledge) {
  if wording.timing_warning(pledge, only_for: plan.me.id) is some(warning) {
    <small class="warning">{warning}</small>
  }
}

view Tick(title: Str, plan: Plan, pledge: Pledge, detail: Str, ...input) {
  <label class="tick">
    <input type="checkbox" .../>
    <span class="words">
      <span class="row">
        <strong>{title}</strong> <span class="muted">{pledge.gear.label}</span>
      </span>
      <small class="muted">{detail}</small>
      <TimingWarning plan={plan} pledge={pledge}/>
    </span>
  </label>
}
