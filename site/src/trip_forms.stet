// The forms that start a trip and edit one.
import editing { Draft }
import router
import ../../share/trip_details { TripDetails }
import ../../src/trips
import ./forms { Field, FormButtons, FormDialog }

pub view NewTripDialog(on.close) {
  var draft = Draft<TripDetails>.blank()

  <FormDialog title="Start a trip" on.close={on.close()}>
    <form
      edits={edit @draft}
      key={1}
      on.submit={
        trip_id = await Server.trips.start(form)
        router.push("/trips/{trip_id}")
      }
    >
      <TripFields trip={edit @draft}/>
      <FormButtons submit="Start planning" on.cancel={on.close()}/>
    </form>
  </FormDialog>
}

view TripFields(edit trip: Draft<TripDetails>) {
  <Field label="Trip name" value={edit @trip.name} required autofocus/>
  <Field label="Place" value={edit @trip.place} placeholder="Campground and site"/>
  <div class="field-pair">
    <Field label="First day" type="date" value={edit @trip.dates.arrives} required/>
    <Field label="Last day" type="date" value={edit @trip.dates.leaves} required/>
  </div>
  <div>
    <label>
      "Notes for the group"
      <textarea
        value={edit @trip.notes}
        placeholder="Directions, gate codes, fire bans…"
      ></textarea>
    </label>
  </div>
}
