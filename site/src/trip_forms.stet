// The forms that start a trip and edit one.
import calls
import editing { Draft }
import router
import widgets/dialog
import ../../share/plan { Pledge }
import ../../share/trip_details { TripDetails }
import ../../share/undoing
import ../../src/trips { Deletion }
import ./forms { Field, FormButtons, FormDialog }
import ./warnings

pub view NewTripDialog(on.close) {
  var draft = Draft<TripDetails>.blank()

  <FormDialog title="Start a trip" on.close={on.close()}>
    <form
      edits={edit @draft}
      key={1}
      on.submit={
        trip_id = await Server.trips.start(form)
        router.push("/trips/{trip_id}")
      }
    >
      <TripFields trip={edit @draft}/>
      <p class="muted">"You'll be down for every night. You can change that under Campers."</p>
      <FormButtons submit="Start planning" on.cancel={on.close()}/>
    </form>
  </FormDialog>
}

pub view EditTripDialog(trip_id: Text, details: TripDetails, pledges: [Pledge], on.close) {
  var draft = Draft.of(details)

  <FormDialog title="Edit the trip" on.close={on.close()}>
    <form
      edits={edit @draft}
      key={trip_id}
      on.submit={
        await Server.trips.update(trip_id, form)
        on.close()
      }
    >
      <TripFields trip={edit @draft}/>
      if @draft.dates.value() != details.dates {
        <p class="alert">
          "Everyone keeps the dates that they've entered, so ask them to check those."
        </p>
      }
      <FormButtons submit="Save" on.cancel={on.close()}>
        <DeleteButton trip_id={trip_id} details={details} pledges={pledges}/>
      </FormButtons>
    </form>
  </FormDialog>
}

view DeleteButton(trip_id: Text, details: TripDetails, pledges: [Pledge]) {
  live decision =
    calls.deciding_on(Deletion { details, held: undoing.custody_of(pledges.map(it => it.gear)) })

  fn delete() {
    if await dialog.confirm(
      "Delete “{details.name}”?",
      detail: warnings.for_deleting_trip(pledges),
      accept: "Delete it",
      is_destructive: true,
    ) {
      await Server.trips.delete(trip_id, @decision.seen)
      router.replace("/")
    }
  }

  <button type="button" class="ghost danger" on.click={await delete()}>"Delete trip"</button>
}

view TripFields(edit trip: Draft<TripDetails>) {
  <Field label="Trip name" value={edit @trip.name} required autofocus/>
  <Field label="Place" value={edit @trip.place} placeholder="Campground and site"/>
  <div class="field-pair">
    <Field label="First day" type="date" value={edit @trip.dates.arrives} required/>
    <Field label="Last day" type="date" value={edit @trip.dates.leaves} required/>
  </div>
  <div>
    <label>
      "Notes for the group"
      <textarea
        value={edit @trip.notes}
        placeholder="Directions, gate codes, fire bans…"
      ></textarea>
    </label>
  </div>
}
