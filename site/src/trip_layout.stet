// The frame around a trip's screens.
import icons { Icon }
import router
import ../../share/plan { Plan }
import ../../src/plans
import ./dates
import ./layout { AccountMenu, Brand, Layout }
import ./stay_form { ChangeDatesButton }
import ./trip_facts { TripFacts }
import ./trip_forms { EditTripDialog }

pub view TripLayout(trip_id: Text, children: view()) at "/trips/{trip_id}" in Layout {
  live plan = await Server.plans.one(trip_id)

  task live { await Server.follow_changes() }

  <div class="shell">
    <header>
      <Brand/>
      <nav aria-label="This trip">
        <a href="/trips/{trip_id}" aria-current={if is_on("") { "page" }}>
          <Icon name={icons.moon_star}/>"Nights"
        </a>
        <a href="/trips/{trip_id}/gear" aria-current={if is_on("gear") { "page" }}>
          <Icon name={icons.cooking_pot}/>"Gear"
        </a>
        <a href="/trips/{trip_id}/campers" aria-current={if is_on("campers") { "page" }}>
          <Icon name={icons.users}/>"Campers"
        </a>
        <a href="/trips/{trip_id}/mine" aria-current={if is_on("mine") { "page" }}>
          <Icon name={icons.list_checks}/>"My list"
          if not @plan.questions().is_empty() {
            <span class="badge danger" title="Waiting for your answer">
              "{@plan.questions().size}"
            </span>
          }
        </a>
      </nav>
      <AccountMenu name={@plan.me.name}/>
    </header>
    <main class="flow">
      <Banner plan={@plan}/>
      <DatesNotice plan={@plan}/>
      children()
    </main>
  </div>
}

fn is_on(screen: Str) -> Bool { (router.segments().get(2) else "") == screen }

view Banner(plan: Plan) {
  var is_editing = false

  <div class="night-sky banner">
    <div class="row">
      <h1>{plan.details.name}</h1>
      if plan.may_organize {
        <button class="small screen-only" on.click={@is_editing = true}>
          <Icon name={icons.pencil}/>"Edit trip"
        </button>
      }
    </div>
    <TripFacts when={plan.details.dates} place={plan.details.place}/>
  </div>
  if @is_editing {
    <EditTripDialog
      trip_id={plan.trip_id}
      details={plan.details}
      pledges={plan.pledges}
      on.close={@is_editing = false}
    />
  }
}

view DatesNotice(plan: Plan) {
  if plan.is_over {
    <p class="alert">"This trip is over. You can still see who took what home."</p>
  } else if not plan.me.stay.is_within(plan.details.dates) {
    <div class="alert warning row">
      <span>
        "The trip's dates have changed, and you're still down for {dates.span(plan.me.stay)}."
      </span>
      <ChangeDatesButton plan={plan} class="small end"/>
    </div>
  }
}
