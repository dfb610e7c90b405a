// Where a camper says when they're there.
import calls { Seen }
import editing { Draft }
import ../../share/plan { Plan }
import ../../share/undoing { Warning }
import ../../src/campers { Attendance }
import ./dates
import ./forms { Field, FormButtons, FormDialog }
import ./warnings

pub view ChangeDatesButton(plan: Plan, ...button) {
  var is_open = false

  if not plan.is_over {
    <button on.click={@is_open = true} ...>"Change my dates"</button>
  }
  if @is_open { <StayDialog plan={plan} on.close={@is_open = false}/> }
}

view StayDialog(plan: Plan, on.close) {
  var draft = Draft.of(Attendance { stay: plan.me.stay, party: plan.me.party })
  live shown = @draft.stay.value()
      .map(it => undoing.setbacks_for(plan.pledges, plan.me.id, it, plan.first_day_left))
    else []

  <FormDialog title="Your dates" on.close={on.close()}>
    <form
      edits={edit @draft}
      key={plan.trip_id}
      on.submit={
        // allow(unchecked-edit): the warning is right above Save, and changes as they type.
        warned = Seen.of(@shown.map(it => Warning(it)))
        await Server.campers.set_dates(plan.trip_id, warned, form)
        on.close()
      }
    >
      <AttendanceFields attendance={edit @draft}/>
      if @draft.stay.value() is some(stay) {
        for warning in warnings.for_new_dates(@shown, stay) {
          <p class="alert warning" role="status">{warning}</p>
        }
      }
      <FormButtons submit="Save" on.cancel={on.close()}/>
    </form>
  </FormDialog>
}

pub view AttendanceFields(edit attendance: Draft<Attendance>) {
  <div class="field-pair">
    <Field label="I arrive" type="date" value={edit @attendance.stay.arrives} required/>
    <Field label="I leave" type="date" value={edit @attendance.stay.leaves} required/>
  </div>
  if @attendance.stay.value() is some(stay) and stay.is_valid() {
    <output class="muted">"That's {dates.nights(stay.night_count())}, {dates.span(stay)}."</output>
  }
  <div>
    <label>
      "People in my party"
      <input type="number" value={edit @attendance.party} required/>
      <small>"Count yourself, and anyone with you who won't sign up, such as children."</small>
    </label>
  </div>
}
