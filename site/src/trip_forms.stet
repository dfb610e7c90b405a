// The forms that start a trip and edit one.
import calls { Seen }
import editing { Draft }
import router
import widgets/dialog
import ../../share/trip_details { TripDetails }
import ../../src/trips
import ./forms { Field, FormButtons, FormDialog }

pub view NewTripDialog(on.close) {
  var draft = Draft<TripDetails>.blank()

  <FormDialog title="Start a trip" on.close={on.close()}>
    <form
      edits={edit @draft}
      key={1}
      on.submit={
        trip_id = await Server.trips.start(form)
        router.push("/trips/{trip_id}")
      }
    >
      <TripFields trip={edit @draft}/>
      <FormButtons submit="Start planning" on.cancel={on.close()}/>
    </form>
  </FormDialog>
}

pub view EditTripDialog(trip_id: Text, details: TripDetails, on.close) {
  var draft = Draft.of(details)

  <FormDialog title="Edit the trip" on.close={on.close()}>
    <form
      edits={edit @draft}
      key={trip_id}
      on.submit={
        await Server.trips.update(trip_id, form)
        on.close()
      }
    >
      <TripFields trip={edit @draft}/>
      if @draft.dates.value() != details.dates {
        <p class="alert">
          "Everyone keeps the dates that they've entered, so ask them to check those."
        </p>
      }
      <FormButtons submit="Save" on.cancel={on.close()}>
        <button type="button" class="ghost danger" on.click={delete_trip(trip_id, details)}>
          "Delete trip"
        </button>
      </FormButtons>
    </form>
  </FormDialog>
}

// This isn't in the view, which goes as soon as its trip does.
action delete_trip(trip_id: Text, details: TripDetails) {
  skip if running

  detail = "Everyone's dates, pledges and lists go with it. This can't be undone."
  if await dialog.confirm(
    "Delete “{details.name}”?",
    detail: detail,
    accept: "Delete it",
    is_destructive: true,
  ) {
    await Server.trips.delete(trip_id, Seen.of(details))
    router.replace("/")
  }
}

view TripFields(edit trip: Draft<TripDetails>) {
  <Field label="Trip name" value={edit @trip.name} required autofocus/>
  <Field label="Place" value={edit @trip.place} placeholder="Campground and site"/>
  <div class="field-pair">
    <Field label="First day" type="date" value={edit @trip.dates.arrives} required/>
    <Field label="Last day" type="date" value={edit @trip.dates.leaves} required/>
  </div>
  <div>
    <label>
      "Notes for the group"
      <textarea
        value={edit @trip.notes}
        placeholder="Directions, gate codes, fire bans…"
      ></textarea>
    </label>
  </div>
}
