// Where a camper says when they're there.
import editing { Draft }
import locale
import ../../share/plan { Plan }
import ../../src/campers { Attendance }
import ./dates
import ./forms { Field, FormButtons, FormDialog }
import ../../share/stay { Stay }

pub view ChangeDatesButton(plan: Plan, ...button) {
  var is_open = false

  if not plan.is_over {
    <button on.click={@is_open = true} ...>"Change my dates"</button>
  }
  if @is_open { <StayDialog plan={plan} on.close={@is_open = false}/> }
}

view StayDialog(plan: Plan, on.close) {
  var draft = Draft.of(Attendance { stay: plan.me.stay, party: plan.me.party })

  <FormDialog title="Your dates" on.close={on.close()}>
    <form
      edits={edit @draft}
      key={plan.trip_id}
      on.submit={
        await Server.campers.set_dates(plan.trip_id, form)
        on.close()
      }
    >
      <AttendanceFields attendance={edit @draft}/>
      if @draft.stay.value() is some(stay) {
        <LapseWarning plan={plan} stay={stay}/>
        <AskAgainWarning plan={plan} stay={stay}/>
      }
      <FormButtons submit="Save" on.cancel={on.close()}/>
    </form>
  </FormDialog>
}

view LapseWarning(plan: Plan, stay: Stay) {
  live items = plan.pledges
    .filter(it => it.gear.first_upset(plan.me.id, stay) is some((_, :lapses)))
    .map(it => it.full_title())

  if not @items.is_empty() {
    <p class="alert warning" role="status">
      "These dates would call off the handover of {locale.list(@items)}."
    </p>
  }
}

view AskAgainWarning(plan: Plan, stay: Stay) {
  live requests = plan.pledges.filter_map(it => {
    (step, :is_asked_again) = try it.gear.first_upset(plan.me.id, stay) else return none
    (it.title, copy it.gear.receiver(step))
  })

  live keepers = Map.of(@requests, ((_, keeper)) => (keeper.id, keeper)).values()

  if not @requests.is_empty() {
    <p class="alert warning" role="status">
      for keeper in @keepers {
        titles = @requests.filter(it => it.1.id == keeper.id).map(it => it.0)
        "{keeper.name} will be asked again to keep your {locale.list(titles)}. "
      }
      "Without a yes by {dates.day(stay.leaves)}, your gear goes home with you."
    </p>
  }
}

pub view AttendanceFields(edit attendance: Draft<Attendance>) {
  <div class="field-pair">
    <Field label="I arrive" type="date" value={edit @attendance.stay.arrives} required/>
    <Field label="I leave" type="date" value={edit @attendance.stay.leaves} required/>
  </div>
  if @attendance.stay.value() is some(stay) and stay.is_valid() {
    <output class="muted">"That's {dates.nights(stay.night_count())}, {dates.span(stay)}."</output>
  }
  <div>
    <label>
      "People in my party"
      <input type="number" value={edit @attendance.party} required/>
      <small>"Count yourself, and anyone with you who won't sign up, such as children."</small>
    </label>
  </div>
}
